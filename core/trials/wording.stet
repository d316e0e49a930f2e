// Puts a trial into words, as the scenario of a finding or a doubt.

part of trials

fn Trial.scenario<H: Handler>(
  self,
  clean: [Exchange<H>],
  target: Size,
  has_sent_extra_copy: Bool,
) -> Text {
  var scenario = @describe(clean, target)
  if has_worker<H>() and @describe_worker(clean[target].steps) is some(aside) {
    scenario.add(" ({aside})")
  }

  if has_sent_extra_copy { scenario.add(", and then one more copy arrives") }
  scenario
}

fn Trial.describe<H: Handler>(self, clean: [Exchange<H>], target: Size) -> Text {
  match self {
    :resent(timing) => "its reply is lost, and it's sent again {describe_timing(clean, timing)}"
    :retried(steps, timing) =>
      "the handler crashes after step {steps}, and it's sent again {describe_timing(clean, timing)}"
    :duplicate_race(steps, race, after) =>
      describe_duplicate_race(steps, race, when(clean, target, after))
    :reused(body, :at_once) => "{describe_reuse(clean[target], body)} as soon as it's answered"
    :reused(body, timing) =>
      "{describe_reuse(clean[target], body)} {describe_timing(clean, timing)}"
    :reused_after_crash(body, steps, timing) => {
      wait: Text = if timing == :at_once { "" } else { " {describe_timing(clean, timing)}," }
      "{describe_reuse(clean[target], body)}{wait} once the handler has crashed after step {steps}"
    }
    :altered_race(body, steps, race) =>
      "{describe_reuse(clean[target], body)} {describe_altered_race(steps, race)}"
    :left_to_worker(steps, false) => "it stalls after step {steps} until the worker is done"
    :left_to_worker(steps, true) =>
      "the handler crashes after step {steps}, and it's sent again once the worker is done"
    :worker_crashed(steps) =>
      "the handler crashes after the worker's step {steps}, and the worker starts over"
    :slow_worker(steps, after, false) => "the worker stalls after its step {steps} until a second worker is done, and goes on {when(clean, target, after)}"
    :slow_worker(steps, after, true) => "the worker stalls after its step {steps}, and goes on once a second worker is done with {clean[after].request.key}"
    :interrupted_worker(steps, crashes, worker_steps, mishap) =>
      describe_interruption(steps, crashes, worker_steps, mishap)
  }
}

fn describe_interruption(steps: Int, crashes: Bool, worker_steps: Int, mishap: Mishap) -> Text {
  start = "{if crashes { "the handler crashes" } else { "it stalls" }} after step {steps}"
  crash = "the handler crashes after the worker's step {worker_steps}, the worker starts over"
  stall = "the worker stalls after its step {worker_steps}"
  request = "the request {if crashes { "is sent again" } else { "goes on" }}"
  match mishap {
    :crash => "{start}, then {crash}, and the request is sent again at once"
    :crash_and_wait =>
      "{start}, then {crash}, and the request is sent again once the worker is done"
    :stall_for_request => "{start}, then {stall} until {request} and is answered"
    :stall_for_second =>
      "{start}, then {stall} until a second worker is done, and {request} once the first is done"
  }
}

// Says what happens to the worker, unless the trial's description does.
fn Trial.describe_worker(self, all_steps: Int) -> Text? {
  match self {
    :resent(:before_turn | :during_work(_))
      | :reused(_, :before_turn | :during_work(_))
      | :left_to_worker(_, _)
      | :worker_crashed(_)
      | :slow_worker(_, _, _)
      | :interrupted_worker(_, _, _, _) => none
    :resent(_) | :reused(_, _) => "after the worker's turn"
    :retried(steps, _) | :reused_after_crash(_, steps, _) => if steps == all_steps {
      "the crash comes before the worker's turn"
    } else {
      "the worker starts over, and takes its usual turns"
    }
    :duplicate_race(_, _, _) | :altered_race(_, _, _) => "the worker takes its usual turns"
  }
}

fn describe_timing<H: Handler>(clean: [Exchange<H>], timing: Timing) -> Text {
  match timing {
    :at_once => "at once"
    :after_request(position) => "after {clean[position].request.key}"
    :at_last_moment(spare) =>
      "{if spare == 0s { "just" } else { "{spare}" }} before the memory period ends"
    :after_delay(delay) => "after a delay of {delay}"
    :before_turn => "before the worker's turn"
    :during_work(steps) => "after the worker's step {steps}"
  }
}

fn describe_reuse<H: Handler>(exchange: Exchange<H>, body: Size) -> Text {
  "its key is reused with {exchange.other_bodies[body]}"
}

// `goes_on` says when a copy that has stalled goes on.
fn describe_duplicate_race(steps: Int, race: Race, goes_on: Str) -> Text {
  arrival = "a duplicate arrives after step {steps}"
  match race {
    :copy_runs_first => "{arrival}, and runs first"
    :original_stalls =>
      "it stalls after step {steps} until a duplicate is answered, and goes on {goes_on}"
    :copy_hands_back(copy_steps) =>
      "{arrival}, and the original goes on after the duplicate's step {copy_steps}"
    :copy_stalls(copy_steps) => "{arrival}, stalls after its own step {copy_steps} until the original is answered, and goes on {goes_on}"
  }
}

fn describe_altered_race(steps: Int, race: Race) -> Text {
  arrival = "after step {steps}"
  match race {
    :copy_runs_first => arrival
    :original_stalls => "{arrival}, and the original stalls until the altered copy is answered"
    :copy_hands_back(copy_steps) =>
      "{arrival}, and the original goes on after the altered copy's step {copy_steps}"
    :copy_stalls(copy_steps) => "{arrival}, and the altered copy stalls after its own step {copy_steps} until the original is answered"
  }
}

fn when<H: Handler>(clean: [Exchange<H>], target: Size, after: Size) -> Text {
  if after == target { "at once" } else { "after {clean[after].request.key}" }
}
