// Puts a trial into words, as the scenario of a finding or a doubt.

part of trials

fn Trial.scenario<H: Handler>(
  self,
  clean: [Exchange<H>],
  target: Size,
  has_sent_extra_copy: Bool,
) -> Text {
  var scenario = @describe(clean, target)
  if has_worker<H>() and @describe_worker(clean[target].steps) is some(aside) {
    scenario.add(" ({aside})")
  }

  if has_sent_extra_copy { scenario.add(", and then one more copy arrives") }
  scenario
}

fn Trial.describe<H: Handler>(self, clean: [Exchange<H>], target: Size) -> Text {
  match self {
    :resent(after) => "its reply is lost, and it's sent again {when(clean, target, after)}"
    :resent_at_last_moment(spare) =>
      "its reply is lost, and it's sent again {before_the_end(spare)}"
    :resent_after_delay(delay) => "its reply is lost, and it's sent again after a delay of {delay}"
    :crashed(steps) => "the handler crashes after step {steps}, and it's sent again at once"
    :crashed_and_retried_late(steps, after) =>
      "the handler crashes after step {steps}, and it's sent again {when(clean, target, after)}"
    :crashed_and_retried_at_last_moment(steps, spare) =>
      "the handler crashes after step {steps}, and it's sent again {before_the_end(spare)}"
    :crashed_and_retried_after_delay(steps, delay) =>
      "the handler crashes after step {steps}, and it's sent again after a delay of {delay}"
    :raced(steps, none) => "a duplicate arrives after step {steps}, and runs first"
    :raced(steps, some(duplicate_steps)) => "a duplicate arrives after step {steps}, and the original goes on after the duplicate's step {duplicate_steps}"
    :slow_original(steps, after) => "it stalls after step {steps} until a duplicate is answered, and goes on {when(clean, target, after)}"
    :slow_duplicate(steps, duplicate_steps, after) => "a duplicate arrives after step {steps}, stalls after its own step {duplicate_steps} until the original is answered, and goes on {when(clean, target, after)}"
    :reused(body, timing) =>
      "its key is reused with {clean[target].other_bodies[body]} {timing.describe()}"
    :resent_before_turn => "its reply is lost, and it's sent again before the worker's turn"
    :resent_during_work(steps) =>
      "its reply is lost, and it's sent again after the worker's step {steps}"
    :left_to_worker(steps, false) => "it stalls after step {steps} until the worker is done"
    :left_to_worker(steps, true) =>
      "the handler crashes after step {steps}, and it's sent again once the worker is done"
    :worker_crashed(steps) =>
      "the handler crashes after the worker's step {steps}, and the worker starts over"
    :slow_worker(steps, after, false) => "the worker stalls after its step {steps} until a second worker is done, and goes on {when(clean, target, after)}"
    :slow_worker(steps, after, true) => "the worker stalls after its step {steps}, and goes on once a second worker is done with {clean[after].request.key}"
    :interrupted_worker(steps, crashes, worker_steps, mishap) =>
      describe_interruption(steps, crashes, worker_steps, mishap)
  }
}

fn describe_interruption(steps: Int, crashes: Bool, worker_steps: Int, mishap: Mishap) -> Text {
  start = "{if crashes { "the handler crashes" } else { "it stalls" }} after step {steps}"
  crash = "the handler crashes after the worker's step {worker_steps}, the worker starts over"
  stall = "the worker stalls after its step {worker_steps}"
  request = "the request {if crashes { "is sent again" } else { "goes on" }}"
  match mishap {
    :crash => "{start}, then {crash}, and the request is sent again at once"
    :crash_and_wait =>
      "{start}, then {crash}, and the request is sent again once the worker is done"
    :stall_for_request => "{start}, then {stall} until {request} and is answered"
    :stall_for_second =>
      "{start}, then {stall} until a second worker is done, and {request} once the first is done"
  }
}

// Says what happens to the worker, unless the trial's description does.
fn Trial.describe_worker(self, all_steps: Int) -> Text? {
  match self {
    :resent(_)
      | :resent_at_last_moment(_)
      | :resent_after_delay(_)
      | :reused(_, :at_once | :at_last_moment(_)) => "after the worker's turn"
    :crashed(steps)
      | :crashed_and_retried_late(steps, _)
      | :crashed_and_retried_at_last_moment(steps, _)
      | :crashed_and_retried_after_delay(steps, _)
      | :reused(_, :crashed(steps) | :abandoned(steps, _)) => if steps == all_steps {
        "the crash comes before the worker's turn"
      } else {
        "the worker starts over, and takes its usual turns"
      }
    :raced(_, _)
      | :slow_original(_, _)
      | :slow_duplicate(_, _, _)
      | :reused(_, :running(_) | :racing(_, _)) => "the worker takes its usual turns"
    :resent_before_turn
      | :resent_during_work(_)
      | :reused(_, :during_work(_))
      | :left_to_worker(_, _)
      | :worker_crashed(_)
      | :slow_worker(_, _, _)
      | :interrupted_worker(_, _, _, _) => none
  }
}

fn Timing.describe(self) -> Text {
  match self {
    :at_once => "as soon as it's answered"
    :at_last_moment(spare) => before_the_end(spare)
    :running(steps) => "after step {steps}"
    :racing(steps, race) => "after step {steps}, and {describe_race(race)}"
    :crashed(steps) => "once the handler has crashed after step {steps}"
    :abandoned(steps, spare) =>
      "{before_the_end(spare)}, once the handler has crashed after step {steps}"
    :during_work(steps) => "after the worker's step {steps}"
  }
}

fn describe_race(race: Race) -> Text {
  match race {
    :slow_original => "the original stalls until the altered copy is answered"
    :hands_back(steps) => "the original goes on after the altered copy's step {steps}"
    :slow_impostor(steps) =>
      "the altered copy stalls after its own step {steps} until the original is answered"
  }
}

fn before_the_end(spare: Duration) -> Text {
  "{if spare == 0s { "just" } else { "{spare}" }} before the memory period ends"
}

fn when<H: Handler>(clean: [Exchange<H>], target: Size, after: Size) -> Text {
  if after == target { "at once" } else { "after {clean[after].request.key}" }
}
