// The ways in which a request is disturbed: which are tried, and how each is played.

import ./clean { Exchange, is_valid, last_in_time }
import ./handler { Handler }
import ./judge { Problem }
import ./replay { Misgiving, Mishap, Race, Replay, Stopped }
import ./report { Doubt, DoubtKind, Finding, Report, has_doubt, is_news }
import ./run { Endless, Limits, TooLate, has_worker }

// `steps` is how many the original takes before it's disturbed, and `after` is the position of the
// last request that's answered before the late copy runs. `duplicate_steps` leaves out the steps
// at which the duplicate was blocked, and any attempts that it gave up. `spare` is how long
// before the period's last moment the late copy is sent.
pub type Trial =
  | resent(after: Size)
  | resent_at_last_moment(spare: Duration)
  | resent_after_delay(delay: Duration)
  | crashed(steps: Int)
  | crashed_and_retried_late(steps: Int, after: Size)
  | crashed_and_retried_at_last_moment(steps: Int, spare: Duration)
  | crashed_and_retried_after_delay(steps: Int, delay: Duration)
  | raced(steps: Int, duplicate_steps: Int?)
  | slow_original(steps: Int, after: Size)
  | slow_duplicate(steps: Int, duplicate_steps: Int, after: Size)
  | reused(body: Size, timing: Timing)  // `body` is a position in the exchange's `other_bodies`.
  // The rest are only for a handler with a worker.
  | resent_before_turn
  | resent_during_work(worker_steps: Int)
  | left_to_worker(steps: Int, crashes: Bool)
  | worker_crashed(worker_steps: Int)
  | slow_worker(worker_steps: Int, after: Size, waits_again: Bool)
  | interrupted_worker(steps: Int, crashes: Bool, worker_steps: Int, mishap: Mishap)

pub type Timing =
  | at_once
  | at_last_moment(spare: Duration)
  | running(steps: Int)
  | racing(steps: Int, race: Race)
  | crashed(steps: Int)
  | abandoned(steps: Int, spare: Duration)
  | during_work(worker_steps: Int)

// A trial is skipped if it turns out that it can't be played or judged fairly. One with a
// misgiving is also a doubt.
pub type Verdict = passed | failed(List<Problem>) | skipped(Misgiving?)

// Lists the trials for one request. Those for the retry delays come last, so that they never take
// the place of another's finding or doubt.
pub fn plan<H: Handler>(
  clean: [Exchange<H>],
  target: Size,
  limits: Limits,
  delays: [Duration],
) -> List<Trial> {
  claim usual_trials(clean, target, limits).is_prefix_of(result)
  claim if delays.is_empty() { result == usual_trials(clean, target, limits) }
  claim every delay in delays { has_delay(result, delay, clean[target].steps) }

  usual_trials(clean, target, limits) + delayed_trials(delays, clean[target].steps)
}

// Lists those that need no retry delay, with the simplest first.
fn usual_trials<H: Handler>(clean: [Exchange<H>], target: Size, limits: Limits) -> List<Trial> {
  // It's resent after each request that's answered in time, and at the last moment. So is a crash
  // after any step retried.
  claim has_resends(result, target, last_in_time(clean, target))
  claim has_crashes(result, target, last_in_time(clean, target), clean[target].steps)

  // Its key is reused with each other body: once it's answered, and after each of its steps.
  claim has_reuses(result, clean[target].other_bodies.size, clean[target].steps)

  // If there's a worker, it gets its trials after each of the request's steps and each of its own.
  claim if has_worker<H>() {
    has_worker_trials(result, clean[target], target, last_in_time(clean, target))
  }

  // A copy arrives after each step that it takes once the request is answered, as does each body.
  claim has_arrivals(result, clean[target].other_bodies.size, clean[target].worker_steps)

  // It gets its trials after each step that it takes once the request is left to it unfinished.
  claim if has_worker<H>() {
    has_interruptions(result, clean, target, limits, clean[target].steps)
  }

  last = last_in_time(clean, target)
  for_worker = worker_trials(clean, target, last)
  spec worker_plan = for_worker
  retries = crashes(target, last, clean[target].steps)
  spec crash_trials = retries
  altered = reuses(clean[target].other_bodies.size, clean[target].steps)
  spec reuse_trials = altered
  trials = resends(target, last)
    + for_worker
    + retries
    + overlaps(clean, target, last, limits)
    + altered
    + abandonments(clean, target, limits)

  // These are quick to show here, and take a long search once more lists have been added.
  prove has_resends(trials, target, last)
  prove every trial in worker_plan { trials.has(trial) }
  prove every trial in crash_trials { trials.has(trial) }
  prove every trial in reuse_trials { trials.has(trial) }

  spec simple_trials = trials
  planned = trials
    + trials.filter_map(trial => trial.with_enough_time(clean, target, limits))
    + intricate_trials(clean, target, limits)
  prove every trial in simple_trials { planned.has(trial) }

  // Without these steps, the proof takes a long search.
  prove has_crashes(planned, target, last, clean[target].steps) by {
    prove every trial in crash_trials { planned.has(trial) }
  }

  prove has_reuses(planned, clean[target].other_bodies.size, clean[target].steps) by {
    prove every trial in reuse_trials { planned.has(trial) }
  }

  // The worker's trials are kept in the same way.
  prove if has_worker<H>() { has_worker_trials(planned, clean[target], target, last) } by {
    prove every trial in worker_plan { planned.has(trial) }
  }

  planned
}

// The interruptions come last, so that a harm is shown with just one disturbance if it can be.
fn intricate_trials<H: Handler>(clean: [Exchange<H>], target: Size, limits: Limits) -> List<Trial> {
  claim has_arrivals(result, clean[target].other_bodies.size, clean[target].worker_steps)
  claim if has_worker<H>() {
    has_interruptions(result, clean, target, limits, clean[target].steps)
  }

  altered_races(clean, target, limits)
    + arrivals_during_work(clean[target].other_bodies.size, clean[target].worker_steps)
    + interruptions(clean, target, limits)
}

spec fn has_resends(trials: [Trial], target: Size, last: Size) -> Bool {
  trials.has(:resent_at_last_moment(0s))
    and every after in target..=last { trials.has(:resent(Size(after))) }
}

spec fn has_crashes(trials: [Trial], target: Size, last: Size, all_steps: Int) -> Bool {
  every steps in 1..=all_steps {
    trials.has(:crashed(steps))
      and trials.has(:crashed_and_retried_at_last_moment(steps, 0s))
      and every after in target + 1..=last {
        trials.has(:crashed_and_retried_late(steps, Size(after)))
      }
  }
}

spec fn has_delay(trials: [Trial], delay: Duration, all_steps: Int) -> Bool {
  trials.has(:resent_after_delay(delay))
    and every steps in 1..=all_steps { trials.has(:crashed_and_retried_after_delay(steps, delay)) }
}

spec fn has_reuses(trials: [Trial], bodies: Size, all_steps: Int) -> Bool {
  every body in 0..bodies {
    trials.has(:reused(Size(body), :at_once))
      and trials.has(:reused(Size(body), :at_last_moment(0s)))
      and (every steps in 1..all_steps { trials.has(:reused(Size(body), :running(steps))) })
      and every steps in 1..=all_steps { trials.has(:reused(Size(body), :crashed(steps))) }
  }
}

spec fn has_worker_trials<H: Handler>(
  trials: [Trial],
  exchange: Exchange<H>,
  target: Size,
  last: Size,
) -> Bool {
  trials.has(:resent_before_turn)
    and has_waits(trials, exchange.steps)
    and (every steps in 1..=exchange.worker_steps { trials.has(:worker_crashed(steps)) })
    and has_slow_workers(trials, target, last, exchange.worker_steps)
}

spec fn has_waits(trials: [Trial], all_steps: Int) -> Bool {
  every steps in 1..=all_steps {
    trials.has(:left_to_worker(steps, false)) and trials.has(:left_to_worker(steps, true))
  }
}

spec fn has_slow_workers(trials: [Trial], target: Size, last: Size, all_steps: Int) -> Bool {
  every steps in 1..=all_steps {
    every after in target..=last { trials.has(:slow_worker(steps, Size(after), false)) }
  }
}

spec fn has_arrivals(trials: [Trial], bodies: Size, all_worker_steps: Int) -> Bool {
  every steps in 1..=all_worker_steps {
    trials.has(:resent_during_work(steps))
      and every body in 0..bodies { trials.has(:reused(Size(body), :during_work(steps))) }
  }
}

spec fn has_interruptions<H: Handler>(
  trials: [Trial],
  clean: [Exchange<H>],
  target: Size,
  limits: Limits,
  all_steps: Int,
) -> Bool {
  every steps in 1..all_steps {
    has_mishaps(trials, steps, false, steps_left_to_worker(clean, target, limits, steps, false))
      and has_mishaps(trials, steps, true, steps_left_to_worker(clean, target, limits, steps, true))
  }
}

spec fn has_mishaps(trials: [Trial], steps: Int, crashes: Bool, all_worker_steps: Int) -> Bool {
  every worker_steps in 1..=all_worker_steps {
    every mishap: Mishap {
      trials.has(:interrupted_worker(steps, crashes, worker_steps, mishap))
    }
  }
}

fn resends(target: Size, last: Size) -> List<Trial> {
  claim has_resends(result, target, last)

  var trials = List<Trial>()
  for after in target..=last { trials.push(:resent(after)) }
  trials.push(:resent_at_last_moment(0s))
  trials
}

fn crashes(target: Size, last: Size, all_steps: Int) -> List<Trial> {
  claim has_crashes(result, target, last, all_steps)

  var trials = List<Trial>()
  for steps in 1..=all_steps { trials.push(:crashed(steps)) }
  for steps in 1..=all_steps {
    invariant every any_steps in 1..=all_steps { trials.has(:crashed(any_steps)) }
    invariant has_crashes(trials, target, last, steps - 1)

    for after in target + 1..=last {
      invariant every done in target + 1..after {
        trials.has(:crashed_and_retried_late(steps, Size(done)))
      }

      trials.push(:crashed_and_retried_late(steps, after))
    }

    trials.push(:crashed_and_retried_at_last_moment(steps, 0s))
  }

  trials
}

fn delayed_trials(delays: [Duration], all_steps: Int) -> List<Trial> {
  claim every delay in delays { has_delay(result, delay, all_steps) }
  claim if delays.is_empty() { result.is_empty() }

  var distinct_delays = delays.sorted()
  distinct_delays.dedup()

  var trials = List<Trial>()
  for at, delay in distinct_delays {
    invariant every done in distinct_delays[..at] { has_delay(trials, done, all_steps) }

    trials.push(:resent_after_delay(delay))
    for steps in 1..=all_steps { trials.push(:crashed_and_retried_after_delay(steps, delay)) }
  }

  trials
}

fn worker_trials<H: Handler>(clean: [Exchange<H>], target: Size, last: Size) -> List<Trial> {
  claim if has_worker<H>() {
    has_worker_trials(result, clean[target], target, last)
  } else {
    result.is_empty()
  }

  if not has_worker<H>() { return [] }

  var trials: List<Trial> = [:resent_before_turn]
  for steps in 1..=clean[target].steps {
    invariant trials.has(:resent_before_turn) and has_waits(trials, steps - 1)

    trials.push(:left_to_worker(steps, false))
    trials.push(:left_to_worker(steps, true))
  }

  for steps in 1..=clean[target].worker_steps { trials.push(:worker_crashed(steps)) }
  for steps in 1..=clean[target].worker_steps {
    invariant trials.has(:resent_before_turn) and has_waits(trials, clean[target].steps)
    invariant every done in 1..=clean[target].worker_steps { trials.has(:worker_crashed(done)) }
    invariant has_slow_workers(trials, target, last, steps - 1)

    for after in target..=last {
      invariant every done in target..after { trials.has(:slow_worker(steps, Size(done), false)) }

      trials.push(:slow_worker(steps, after, false))

      // If one turn isn't enough for a request's work, the first may go on before that work or
      // after.
      if after > target and clean[after].done_at > clean[after].answered_at {
        trials.push(:slow_worker(steps, after, true))
      }
    }
  }

  trials
}

fn arrivals_during_work(bodies: Size, all_worker_steps: Int) -> List<Trial> {
  claim has_arrivals(result, bodies, all_worker_steps)

  var trials = List<Trial>()
  for steps in 1..=all_worker_steps {
    invariant has_arrivals(trials, bodies, steps - 1)

    trials.push(:resent_during_work(steps))
    for body in 0..bodies { trials.push(:reused(body, :during_work(steps))) }
  }

  trials
}

// The clean run abandons nothing, so it doesn't show the steps that the worker takes for a request
// that's left unfinished.
fn interruptions<H: Handler>(clean: [Exchange<H>], target: Size, limits: Limits) -> List<Trial> {
  claim if has_worker<H>() {
    has_interruptions(result, clean, target, limits, clean[target].steps)
  }

  claim if not has_worker<H>() or clean[target].steps == 1 { result.is_empty() }

  if not has_worker<H>() { return [] }

  var trials = List<Trial>()
  for steps in 1..clean[target].steps {
    // The earlier steps have their mishaps. Without this, the proof takes a long search.
    invariant has_interruptions(trials, clean, target, limits, steps)

    trials += mishaps(steps, false, steps_left_to_worker(clean, target, limits, steps, false))
    trials += mishaps(steps, true, steps_left_to_worker(clean, target, limits, steps, true))
  }

  trials
}

fn mishaps(steps: Int, crashes: Bool, all_worker_steps: Int) -> List<Trial> {
  claim has_mishaps(result, steps, crashes, all_worker_steps)

  var trials = List<Trial>()
  for worker_steps in 1..=all_worker_steps {
    trials += Mishap.all.map(
      mishap => Trial.interrupted_worker(steps, crashes, worker_steps, mishap)
    )
  }

  trials
}

// Counts the steps that the worker takes, if the request stalls or crashes after that many.
fn steps_left_to_worker<H: Handler>(
  clean: [Exchange<H>],
  target: Size,
  limits: Limits,
  steps: Int,
  crashes: Bool,
) -> Int {
  var replay = Replay.new(clean, target, limits)

  // If this fails, then so does the trial that just waits for the worker, which reports it.
  replay.count_worker_steps(steps, crashes) catch _ { 0 }
}

fn overlaps<H: Handler>(
  clean: [Exchange<H>],
  target: Size,
  last: Size,
  limits: Limits,
) -> List<Trial> {
  var trials = List<Trial>()
  for steps in 1..clean[target].steps {
    trials.push(:raced(steps, none))
    for after in target..=last { trials.push(:slow_original(steps, after)) }
    for duplicate_steps in 1..=duplicate_pauses(clean, target, limits, steps) {
      trials.push(:raced(steps, duplicate_steps))
      for after in target..=last { trials.push(:slow_duplicate(steps, duplicate_steps, after)) }
    }
  }

  trials
}

fn reuses(bodies: Size, all_steps: Int) -> List<Trial> {
  claim has_reuses(result, bodies, all_steps)

  var trials = List<Trial>()
  for body in 0..bodies {
    invariant has_reuses(trials, body, all_steps)

    trials.push(:reused(body, :at_once))
    trials.push(:reused(body, :at_last_moment(0s)))
    for steps in 1..all_steps { trials.push(:reused(body, :running(steps))) }
    for steps in 1..=all_steps { trials.push(:reused(body, :crashed(steps))) }
  }

  trials
}

// Altered contents race the original as a duplicate does, but neither goes on after a later
// request. The race in which they just run first is one of the reuses.
fn altered_races<H: Handler>(clean: [Exchange<H>], target: Size, limits: Limits) -> List<Trial> {
  var trials = List<Trial>()
  for body in 0..clean[target].other_bodies.size {
    for steps in 1..clean[target].steps {
      trials.push(:reused(body, :racing(steps, :slow_original)))
      var replay = Replay.new(clean, target, limits)

      // If this fails, then so does the trial in which the original stalls, which reports it.
      pauses = replay.count_altered_pauses(body, steps) catch _ { 0 }
      for altered_steps in 1..=pauses {
        trials.push(:reused(body, :racing(steps, :hands_back(altered_steps))))
        trials.push(:reused(body, :racing(steps, :slow_impostor(altered_steps))))
      }
    }
  }

  trials
}

// These start at the original's first effect, or its first work for the worker. Until then, altered
// contents may take its place.
fn abandonments<H: Handler>(clean: [Exchange<H>], target: Size, limits: Limits) -> List<Trial> {
  // A crash that's tried with the first of the other bodies is tried with them all.
  claim has_whole_abandonments(result, clean[target].other_bodies.size, clean[target].steps)

  bodies = clean[target].other_bodies.size
  var trials = List<Trial>()
  for steps in 1..clean[target].steps {
    invariant every later in steps..clean[target].steps {
      not trials.has(:reused(0, :abandoned(later, 0s)))
    }

    var replay = Replay.new(clean, target, limits)
    original = replay.start_copy(steps, is_watched: true) catch _ {
      panic("the original goes as it did in the clean run")
    }

    if not original.had_effect and not replay.has_left_work() { continue }
    for body in 0..bodies {
      invariant every done in 0..body { trials.has(:reused(Size(done), :abandoned(steps, 0s))) }
      invariant has_whole_abandonments(trials, bodies, steps)

      trials.push(:reused(body, :abandoned(steps, 0s)))
    }
  }

  trials
}

spec fn has_whole_abandonments(trials: [Trial], bodies: Size, all_steps: Int) -> Bool {
  every steps in 1..all_steps {
    if trials.has(:reused(0, :abandoned(steps, 0s))) {
      every body in 0..bodies { trials.has(:reused(Size(body), :abandoned(steps, 0s))) }
    }
  }
}

// Counts the places where a duplicate can be paused, if it arrives after that many steps. Those
// include any that it only reaches by waiting, as it does for a lease.
fn duplicate_pauses<H: Handler>(
  clean: [Exchange<H>],
  target: Size,
  limits: Limits,
  steps: Int,
) -> Int {
  var replay = Replay.new(clean, target, limits)

  // If this fails, then so does the trial in which the original stalls, which reports it.
  duplicate = {
    _ = replay.start_copy(steps)
    replay.start_duplicate(Int.max_value())
  } catch _ {
    return 0
  }

  duplicate.furthest
}

// A copy that's sent at the last moment has no time for a wait. If this trial is skipped for that,
// returns one that sends it 1s, 2s, 4s or so on earlier, whichever is the first to be played out.
fn Trial.with_enough_time<H: Handler>(
  self,
  clean: [Exchange<H>],
  target: Size,
  limits: Limits,
) -> Trial? {
  var spare = 0s
  while spare <= clean[target].period.last_moment() - clean[target].answered_at {
    trial = try @with_spare(spare)
    played = trial.play_out(clean, target, limits)
    if played.verdict is not :skipped(_) or not played.has_run_out {
      return if spare > 0s { trial } else { none }
    }

    spare = max(spare * 2, 1s)
  }

  none
}

// Returns none unless this trial sends a copy at the last moment.
fn Trial.with_spare(self, spare: Duration) -> Trial? {
  match self {
    :resent_at_last_moment(_) => :resent_at_last_moment(spare)
    :crashed_and_retried_at_last_moment(steps, _) =>
      :crashed_and_retried_at_last_moment(steps, spare)
    :reused(body, :at_last_moment(_)) => :reused(body, :at_last_moment(spare))
    :reused(body, :abandoned(steps, _)) => :reused(body, :abandoned(steps, spare))
    else => none
  }
}

pub spec fn has_failure<H: Handler>(
  clean: [Exchange<H>],
  target: Size,
  limits: Limits,
  delays: [Duration],
) -> Bool {
  any trial in plan(clean, target, limits, delays) {
    trial.play_out(clean, target, limits).verdict is :failed(_)
  }
}

pub spec fn has_pass<H: Handler>(
  clean: [Exchange<H>],
  target: Size,
  limits: Limits,
  delays: [Duration],
) -> Bool {
  any trial in plan(clean, target, limits, delays) {
    trial.play_out(clean, target, limits).verdict is :passed
  }
}

// Whether any of those trials is skipped with that kind of doubt.
spec fn raises<H: Handler>(
  trials: [Trial],
  clean: [Exchange<H>],
  target: Size,
  limits: Limits,
  kind: DoubtKind,
) -> Bool {
  any trial in trials {
    trial.play_out(clean, target, limits).verdict is :skipped(some(misgiving))
      and misgiving.kind == kind
  }
}

// Plays each of one request's trials, and adds it to the report.
pub fn play_all<H: Handler>(
  edit outcome: Report,
  clean: [Exchange<H>],
  target: Size,
  limits: Limits,
  delays: [Duration],
) {
  claim outcome.failed >= old outcome.failed
  claim (outcome.failed > old outcome.failed) == has_failure(clean, target, limits, delays)
  claim (outcome.passed != old outcome.passed) == has_pass(clean, target, limits, delays)
  claim outcome.findings.is_empty()
    == ((old outcome.findings).is_empty() and outcome.failed == old outcome.failed)

  // The request gets a doubt of each kind that its trials raise, and no doubt is dropped.
  claim (old outcome.doubts).is_prefix_of(outcome.doubts)
  claim every kind: DoubtKind {
    has_doubt(outcome.doubts, clean[target].request.key, kind)
      == (has_doubt(old outcome.doubts, clean[target].request.key, kind)
        or raises(plan(clean, target, limits, delays), clean, target, limits, kind))
  }

  // Delays hide no failure or doubt that the trials without them have.
  claim if has_failure(clean, target, limits, []) { outcome.failed > old outcome.failed }
  claim every kind: DoubtKind {
    if raises(plan(clean, target, limits, []), clean, target, limits, kind) {
      has_doubt(outcome.doubts, clean[target].request.key, kind)
    }
  }

  trials = plan(clean, target, limits, delays)
  for at, trial in trials {
    // The report shows each kind of verdict that the trials so far have had.
    invariant (outcome.failed > old outcome.failed)
      == any done in trials[..at] { done.play_out(clean, target, limits).verdict is :failed(_) }

    // That goes for a pass too.
    invariant (outcome.passed > old outcome.passed)
      == any done in trials[..at] { done.play_out(clean, target, limits).verdict is :passed }
    invariant every kind: DoubtKind {
      has_doubt(outcome.doubts, clean[target].request.key, kind)
        == (has_doubt(old outcome.doubts, clean[target].request.key, kind)
          or raises(trials[..at], clean, target, limits, kind))
    }

    match trial.play_out(clean, target, limits).verdict {
      :passed => outcome.passed += 1
      :skipped(misgiving) => {
        outcome.skipped += 1
        if misgiving is some(raised) {
          trial.keep_doubt(edit outcome.doubts, raised, clean, target, limits)
        }
      }
      :failed(problems) => {
        outcome.failed += 1
        trial.keep_finding(edit outcome.findings, problems, clean, target, limits)
      }
    }
  }
}

// Adds a failed trial to the findings, if it shows a harm that's new for its request.
fn Trial.keep_finding<H: Handler>(
  self,
  edit findings: List<Finding>,
  problems: [Problem],
  clean: [Exchange<H>],
  target: Size,
  limits: Limits,
) {
  claim findings.is_empty() == ((old findings).is_empty() and problems.is_empty())

  key = clean[target].request.key
  if not is_news(findings, key, problems) { return }
  (scenario, trace) = @explain(clean, target, limits)
  findings.push(Finding { key, scenario, problems, trace })
}

// Adds a skipped trial to the doubts, if it's its request's first of that kind.
fn Trial.keep_doubt<H: Handler>(
  self,
  edit doubts: List<Doubt>,
  misgiving: Misgiving,
  clean: [Exchange<H>],
  target: Size,
  limits: Limits,
) {
  claim (old doubts).is_prefix_of(doubts)
  claim every kind: DoubtKind {
    has_doubt(doubts, clean[target].request.key, kind)
      == (has_doubt(old doubts, clean[target].request.key, kind) or kind == misgiving.kind)
  }

  key = clean[target].request.key
  if has_doubt(doubts, key, misgiving.kind) { return }
  (scenario, trace) = @explain(clean, target, limits)
  doubts.push(Doubt { kind: misgiving.kind, key, scenario, problems: misgiving.problems, trace })
}

// Plays a trial again, and returns its scenario and its steps. Recording those is too slow to do
// for every trial.
fn Trial.explain<H: Handler>(
  self,
  clean: [Exchange<H>],
  target: Size,
  limits: Limits,
) -> (Text, List<Text>) {
  replay = @play_out(clean, target, limits, is_traced: true).replay
  trace = replay.trace() else panic("the trial was traced")

  var scenario = @describe(clean, target)
  if has_worker<H>() and @describe_worker(clean[target].steps) is some(aside) {
    scenario.add(" ({aside})")
  }

  if replay.has_sent_extra_copy { scenario.add(", and then one more copy arrives") }
  (scenario, trace)
}

fn Trial.describe<H: Handler>(self, clean: [Exchange<H>], target: Size) -> Text {
  match self {
    :resent(after) => "its reply is lost, and it's sent again {when(clean, target, after)}"
    :resent_at_last_moment(spare) =>
      "its reply is lost, and it's sent again {before_the_end(spare)}"
    :resent_after_delay(delay) => "its reply is lost, and it's sent again after a delay of {delay}"
    :crashed(steps) => "the handler crashes after step {steps}, and it's sent again at once"
    :crashed_and_retried_late(steps, after) =>
      "the handler crashes after step {steps}, and it's sent again {when(clean, target, after)}"
    :crashed_and_retried_at_last_moment(steps, spare) =>
      "the handler crashes after step {steps}, and it's sent again {before_the_end(spare)}"
    :crashed_and_retried_after_delay(steps, delay) =>
      "the handler crashes after step {steps}, and it's sent again after a delay of {delay}"
    :raced(steps, none) => "a duplicate arrives after step {steps}, and runs first"
    :raced(steps, some(duplicate_steps)) => "a duplicate arrives after step {steps}, and the original goes on after the duplicate's step {duplicate_steps}"
    :slow_original(steps, after) => "it stalls after step {steps} until a duplicate is answered, and goes on {when(clean, target, after)}"
    :slow_duplicate(steps, duplicate_steps, after) => "a duplicate arrives after step {steps}, stalls after its own step {duplicate_steps} until the original is answered, and goes on {when(clean, target, after)}"
    :reused(body, timing) =>
      "its key is reused with {clean[target].other_bodies[body]} {timing.describe()}"
    :resent_before_turn => "its reply is lost, and it's sent again before the worker's turn"
    :resent_during_work(steps) =>
      "its reply is lost, and it's sent again after the worker's step {steps}"
    :left_to_worker(steps, false) => "it stalls after step {steps} until the worker is done"
    :left_to_worker(steps, true) =>
      "the handler crashes after step {steps}, and it's sent again once the worker is done"
    :worker_crashed(steps) =>
      "the handler crashes after the worker's step {steps}, and the worker starts over"
    :slow_worker(steps, after, false) => "the worker stalls after its step {steps} until a second worker is done, and goes on {when(clean, target, after)}"
    :slow_worker(steps, after, true) => "the worker stalls after its step {steps}, and goes on once a second worker is done with {clean[after].request.key}"
    :interrupted_worker(steps, crashes, worker_steps, mishap) =>
      describe_interruption(steps, crashes, worker_steps, mishap)
  }
}

fn describe_interruption(steps: Int, crashes: Bool, worker_steps: Int, mishap: Mishap) -> Text {
  start = "{if crashes { "the handler crashes" } else { "it stalls" }} after step {steps}"
  crash = "the handler crashes after the worker's step {worker_steps}, the worker starts over"
  stall = "the worker stalls after its step {worker_steps}"
  request = "the request {if crashes { "is sent again" } else { "goes on" }}"
  match mishap {
    :crash => "{start}, then {crash}, and the request is sent again at once"
    :crash_and_wait =>
      "{start}, then {crash}, and the request is sent again once the worker is done"
    :stall_for_request => "{start}, then {stall} until {request} and is answered"
    :stall_for_second =>
      "{start}, then {stall} until a second worker is done, and {request} once the first is done"
  }
}

// Says what happens to the worker, unless the trial's description does.
fn Trial.describe_worker(self, all_steps: Int) -> Text? {
  match self {
    :resent(_)
      | :resent_at_last_moment(_)
      | :resent_after_delay(_)
      | :reused(_, :at_once | :at_last_moment(_)) => "after the worker's turn"
    :crashed(steps)
      | :crashed_and_retried_late(steps, _)
      | :crashed_and_retried_at_last_moment(steps, _)
      | :crashed_and_retried_after_delay(steps, _)
      | :reused(_, :crashed(steps) | :abandoned(steps, _)) => if steps == all_steps {
        "the crash comes before the worker's turn"
      } else {
        "the worker starts over, and takes its usual turns"
      }
    :raced(_, _)
      | :slow_original(_, _)
      | :slow_duplicate(_, _, _)
      | :reused(_, :running(_) | :racing(_, _)) => "the worker takes its usual turns"
    :resent_before_turn
      | :resent_during_work(_)
      | :reused(_, :during_work(_))
      | :left_to_worker(_, _)
      | :worker_crashed(_)
      | :slow_worker(_, _, _)
      | :interrupted_worker(_, _, _, _) => none
  }
}

fn Timing.describe(self) -> Text {
  match self {
    :at_once => "as soon as it's answered"
    :at_last_moment(spare) => before_the_end(spare)
    :running(steps) => "after step {steps}"
    :racing(steps, race) => "after step {steps}, and {describe_race(race)}"
    :crashed(steps) => "once the handler has crashed after step {steps}"
    :abandoned(steps, spare) =>
      "{before_the_end(spare)}, once the handler has crashed after step {steps}"
    :during_work(steps) => "after the worker's step {steps}"
  }
}

fn describe_race(race: Race) -> Text {
  match race {
    :slow_original => "the original stalls until the altered copy is answered"
    :hands_back(steps) => "the original goes on after the altered copy's step {steps}"
    :slow_impostor(steps) =>
      "the altered copy stalls after its own step {steps} until the original is answered"
  }
}

fn before_the_end(spare: Duration) -> Text {
  "{if spare == 0s { "just" } else { "{spare}" }} before the memory period ends"
}

fn when<H: Handler>(clean: [Exchange<H>], target: Size, after: Size) -> Text {
  if after == target { "at once" } else { "after {clean[after].request.key}" }
}

pub spec fn Trial.is_late_retry(self) -> Bool {
  self is :crashed_and_retried_late(_, _)
    | :crashed_and_retried_at_last_moment(_, _)
    | :crashed_and_retried_after_delay(_, _)
}

// Whether altered contents race the original, and so may rightly win.
pub spec fn Trial.is_contest(self) -> Bool {
  self is :reused(_, :running(_) | :racing(_, _) | :crashed(_))
}

// Whether the trial itself holds up such a race, which may then have no time to be decided.
pub spec fn Trial.holds_up_contest(self) -> Bool { self is :reused(_, :racing(_, _)) }

// Whether the original is left half done, so that only the altered contents are judged.
pub spec fn Trial.is_abandonment(self) -> Bool { self is :reused(_, :abandoned(_, _)) }

// A trial that has been played, whether it ran out of time, and the replay as it was left.
pub data Played<H: Handler> { verdict: Verdict, has_run_out: Bool, replay: Replay<H> }

pub fn Trial.play_out<H: Handler>(
  self,
  clean: [Exchange<H>],
  target: Size,
  limits: Limits,
  is_traced: Bool = false,
) -> Played<H> {
  claim result.replay.is_of(clean, target, limits)

  // Each client is given its key's period, so no step comes that long after another for its key.
  claim if is_valid(clean, limits) {
    result.replay.is_timely() and result.replay.has_steps_within(limits.memory)
  }

  // A trial fails exactly when it has a problem, and all of its problems are reported.
  claim (result.verdict is :failed(_)) == not result.replay.problems.is_empty()
  claim if result.verdict is :failed(problems) { problems == result.replay.problems }

  // It only passes if it goes as the clean run does, or altered contents rightly win a race, or
  // they do nothing to an abandoned key.
  claim if result.verdict is :passed { @has_ended_cleanly(result.replay) }

  // No work is left undone in a trial that passes.
  claim if result.verdict is :passed { result.replay.has_finished_work() }

  // Nor does a skip hide an effect too many or a wrong step, unless it's a late retry's, or altered
  // contents were held up while they could still win.
  claim if result.verdict is :skipped(_) and not @is_late_retry() {
    (result.replay.has_no_extra_effect() and result.replay.has_right_steps())
      or (@holds_up_contest() and result.replay.has_given_way())
  }

  // A late retry that doesn't fail has no effect too many, or the rule for late retries excused it.
  claim if @is_late_retry() and is_valid(clean, limits) and result.verdict is not :failed(_) {
    result.replay.is_excused() or result.replay.has_no_extra_effect()
  }

  var replay = Replay.new(clean, target, limits)
  if is_traced { replay.start_tracing() }
  var has_ended = true, has_run_out = false
  @play(edit replay) catch e {
    has_ended = false
    match e {
      Stopped(_) => has_run_out = replay.has_unanswered_retry
      TooLate(_) => {
        has_run_out = true
        replay.judge_unfinished()
      }
      Endless(endless) => replay.judge_endless(endless)
    }
  }

  verdict: Verdict = if not replay.problems.is_empty() {
    :failed(replay.problems)
  } else if has_ended {
    :passed
  } else {
    :skipped(replay.misgiving)
  }

  Played { verdict, has_run_out, replay }
}

spec fn Trial.has_ended_cleanly<H: Handler>(self, replay: Replay<H>) -> Bool {
  (replay.matches_clean_run()
      and replay.has_right_steps()
      and (@is_late_retry() or replay.has_sent_all()))
    or (@is_contest() and replay.has_given_way())
    or (@is_abandonment() and replay.has_right_steps())
}

fn Trial.play<H: Handler>(self, edit replay: Replay<H>) {
  claim replay.is_same_trial(old replay)
  claim if (old replay).is_on_course() { replay.is_on_course() }
  claim if (old replay).is_new() and replay.problems.is_empty() {
    if succeeds {
      @has_ended_cleanly(replay)
    } else if fails TooLate(_) {
      @is_late_retry() or replay.has_right_steps()
    } else if fails Stopped(_) {
      @is_late_retry() or replay.has_given_way()
    }
  }

  claim if (old replay).is_new() and (old replay).is_on_course() and replay.problems.is_empty() {
    if @is_late_retry() and (succeeds or fails Stopped(_)) { replay.is_excused() }
  }

  claim if (old replay).is_new() and succeeds and replay.problems.is_empty() {
    replay.has_finished_work()
  }

  claim if fails Stopped(_) {
    @is_late_retry() or @holds_up_contest() or not replay.problems.is_empty()
  }

  match self {
    :resent(after) => {
      replay.send_copy()
      replay.send_through(after)
      replay.send_copy()
    }
    :resent_at_last_moment(spare) => {
      replay.send_copy()
      replay.go_to_last_moment(spare)
      replay.send_copy()
    }
    :resent_after_delay(delay) => {
      replay.send_copy()
      replay.wait_out(delay)
      replay.send_copy()
    }
    :crashed(steps) => {
      replay.crash_after(steps)
      replay.send_copy()
    }
    :crashed_and_retried_late(steps, after) => {
      replay.retry_late(steps, :after_request(after))
      return
    }
    :crashed_and_retried_at_last_moment(steps, spare) => {
      replay.retry_late(steps, :at_last_moment(spare))
      return
    }
    :crashed_and_retried_after_delay(steps, delay) => {
      replay.retry_late(steps, :after_delay(delay))
      return
    }
    :raced(steps, duplicate_steps) => {
      var original = replay.start_copy(steps), duplicate = replay.start_duplicate(duplicate_steps)
      replay.finish_both(edit original, edit duplicate)
    }
    :slow_original(steps, after) => {
      var original = replay.start_copy(steps), duplicate = replay.client()
      replay.overtake(slow: edit original, fast: edit duplicate, last: after)
    }
    :slow_duplicate(steps, duplicate_steps, after) => {
      var original = replay.start_copy(steps), duplicate = replay.start_duplicate(duplicate_steps)
      replay.overtake(slow: edit duplicate, fast: edit original, last: after)
    }
    :reused(body, :at_once) => {
      replay.send_copy()
      _ = replay.send_reuse(body)
    }
    :reused(body, :at_last_moment(spare)) => {
      replay.send_copy()
      replay.go_to_last_moment(spare)
      _ = replay.send_reuse(body)
    }
    :reused(body, :abandoned(steps, spare)) => {
      replay.reuse_abandoned(body, steps, spare)
      return
    }
    // If the impostor wins, the clean run says nothing about what should follow.
    :reused(body, :running(steps)) => if replay.contest(body, steps, crashes: false) is :impostor {
      return
    }
    :reused(body, :crashed(steps)) => if replay.contest(body, steps, crashes: true) is :impostor {
      return
    }
    :reused(body, :racing(steps, race)) => if replay.race(body, steps, race) is :impostor { return }
    :resent_before_turn => {
      replay.send_without_turn()
      replay.send_copy()
    }
    :resent_during_work(steps) => replay.send_during_work(steps)
    :reused(body, :during_work(steps)) => replay.send_during_work(steps, body)
    :left_to_worker(steps, crashes) => replay.leave_to_worker(steps, crashes)
    :worker_crashed(steps) => replay.crash_worker_after(steps)
    :slow_worker(steps, after, waits_again) => replay.overtake_worker(steps, after, waits_again)
    :interrupted_worker(steps, crashes, worker_steps, mishap) =>
      replay.interrupt_worker(steps, crashes, worker_steps, mishap)
  }

  prove if (old replay).is_new() { replay.has_missed_nothing() }
  replay.compare()
  if self is :resent_after_delay(delay) { replay.stop_where_wait_matters(delay) }

  // A plain resend goes without, so that harm from one late copy is shown by the trial that sends
  // just that.
  has_extra_copy = self is not :resent(_) | :resent_after_delay(_) | :resent_during_work(_)
  if self is :resent_during_work(_) | :reused(_, :racing(_, _) | :during_work(_)) {
    replay.stop_where_lateness_matters(has_extra_copy)
  }

  if has_extra_copy { replay.send_extra_copy() }
  replay.send_rest()
}
