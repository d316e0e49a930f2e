// Decides which trials a request gets, and in what order.

part of trials

// Lists the trials for one request. Those for the retry delays come last, so that they never take
// the place of another's finding or doubt.
pub fn plan<H: Handler>(
  clean: [Exchange<H>],
  target: Size,
  limits: Limits,
  delays: [Duration],
) -> List<Trial> {
  claim undelayed_trials(clean, target, limits).is_prefix_of(result)
  claim if delays.is_empty() { result == undelayed_trials(clean, target, limits) }
  claim every delay in delays { has_delay(result, delay, clean[target].steps) }

  undelayed_trials(clean, target, limits) + delayed_trials(delays, clean[target].steps)
}

// Lists those that need no retry delay. A harm's finding is the first trial that shows it, so the
// order is part of the answer. The simplest come first, and those with two disturbances last.
fn undelayed_trials<H: Handler>(clean: [Exchange<H>], target: Size, limits: Limits) -> List<Trial> {
  // It's resent after each request that's answered in time, and at the last moment. So is a crash
  // after any step retried.
  claim has_resends(result, target, last_in_time(clean, target))
  claim has_crashes(result, target, last_in_time(clean, target), clean[target].steps)

  // Its key is reused with each other body: once it's answered, and after each of its steps.
  claim has_reuses(result, clean[target].other_bodies.size, clean[target].steps)

  // If there's a worker, it gets its trials after each of the request's steps and each of its own.
  claim if has_worker<H>() {
    has_worker_trials(result, clean[target], target, last_in_time(clean, target))
  }

  // A copy arrives after each step that it takes once the request is answered, as does each body.
  claim has_arrivals(result, clean[target].other_bodies.size, clean[target].worker_steps)

  // It gets its trials after each step that it takes once the request is left to it unfinished.
  claim if has_worker<H>() {
    has_interruptions(result, clean, target, limits, clean[target].steps)
  }

  exchange = clean[target]
  bodies = exchange.other_bodies.size
  last = last_in_time(clean, target)
  var trials = resends(target, last)
    + worker_trials(clean, target, last)
    + crashes(target, last, exchange.steps)
    + duplicate_races(clean, target, last, limits)
    + reuses(bodies, exchange.steps)
    + abandonments(clean, target, limits)

  // Those above include all that send a copy at the last moment.
  trials += trials.filter_map(trial => trial.with_enough_time(clean, target, limits))
  trials += altered_races(clean, target, limits)
  trials += arrivals_during_work(bodies, exchange.worker_steps)
  trials += interruptions(clean, target, limits)

  // Each list is complete, so the whole is.
  proof stays_complete(resends(target, last), trials, exchange, target, last)
  proof stays_complete(crashes(target, last, exchange.steps), trials, exchange, target, last)
  proof stays_complete(reuses(bodies, exchange.steps), trials, exchange, target, last)

  // This one can be left out, but the proof then takes a long search.
  proof stays_complete(worker_trials(clean, target, last), trials, exchange, target, last)
  trials
}

fn resends(target: Size, last: Size) -> List<Trial> {
  claim has_resends(result, target, last)

  var trials: List<Trial> = [:resent(:at_once)]
  for after in target + 1..=last { trials.push(:resent(:after_request(after))) }
  trials.push(:resent(:at_last_moment(0s)))
  trials
}

fn crashes(target: Size, last: Size, all_steps: Int) -> List<Trial> {
  claim has_crashes(result, target, last, all_steps)

  var trials = List<Trial>()
  for steps in 1..=all_steps { trials.push(:retried(steps, :at_once)) }
  for steps in 1..=all_steps {
    invariant every any_steps in 1..=all_steps { trials.has(:retried(any_steps, :at_once)) }
    invariant has_crashes(trials, target, last, steps - 1)

    for after in target + 1..=last {
      invariant every done in target + 1..after {
        trials.has(:retried(steps, :after_request(Size(done))))
      }

      trials.push(:retried(steps, :after_request(after)))
    }

    trials.push(:retried(steps, :at_last_moment(0s)))
  }

  trials
}

fn delayed_trials(delays: [Duration], all_steps: Int) -> List<Trial> {
  claim every delay in delays { has_delay(result, delay, all_steps) }
  claim if delays.is_empty() { result.is_empty() }

  var distinct_delays = delays.sorted()
  distinct_delays.dedup()

  var trials = List<Trial>()
  for at, delay in distinct_delays {
    invariant every done in distinct_delays[..at] { has_delay(trials, done, all_steps) }

    trials.push(:resent(:after_delay(delay)))
    for steps in 1..=all_steps { trials.push(:retried(steps, :after_delay(delay))) }
  }

  trials
}

fn worker_trials<H: Handler>(clean: [Exchange<H>], target: Size, last: Size) -> List<Trial> {
  claim if has_worker<H>() {
    has_worker_trials(result, clean[target], target, last)
  } else {
    result.is_empty()
  }

  if not has_worker<H>() { return [] }

  var trials: List<Trial> = [:resent(:before_turn)]
  for steps in 1..=clean[target].steps {
    invariant trials.has(:resent(:before_turn)) and has_waits(trials, steps - 1)

    trials.push(:left_to_worker(steps, false))
    trials.push(:left_to_worker(steps, true))
  }

  for steps in 1..=clean[target].worker_steps { trials.push(:worker_crashed(steps)) }
  for steps in 1..=clean[target].worker_steps {
    invariant trials.has(:resent(:before_turn)) and has_waits(trials, clean[target].steps)
    invariant every done in 1..=clean[target].worker_steps { trials.has(:worker_crashed(done)) }
    invariant has_slow_workers(trials, target, last, steps - 1)

    for after in target..=last {
      invariant every done in target..after { trials.has(:slow_worker(steps, Size(done), false)) }

      trials.push(:slow_worker(steps, after, false))

      // If one turn isn't enough for a request's work, the first may go on before that work or
      // after.
      if after > target and clean[after].done_at > clean[after].answered_at {
        trials.push(:slow_worker(steps, after, true))
      }
    }
  }

  trials
}

fn arrivals_during_work(bodies: Size, all_worker_steps: Int) -> List<Trial> {
  claim has_arrivals(result, bodies, all_worker_steps)

  var trials = List<Trial>()
  for steps in 1..=all_worker_steps {
    invariant has_arrivals(trials, bodies, steps - 1)

    trials.push(:resent(:during_work(steps)))
    for body in 0..bodies { trials.push(:reused(body, :during_work(steps))) }
  }

  trials
}

// The clean run abandons nothing, so it doesn't show the steps that the worker takes for a request
// that's left unfinished.
fn interruptions<H: Handler>(clean: [Exchange<H>], target: Size, limits: Limits) -> List<Trial> {
  claim if has_worker<H>() {
    has_interruptions(result, clean, target, limits, clean[target].steps)
  }

  claim if not has_worker<H>() or clean[target].steps == 1 { result.is_empty() }

  if not has_worker<H>() { return [] }

  var trials = List<Trial>()
  for steps in 1..clean[target].steps {
    // The earlier steps have their mishaps. Without this, the proof takes a long search.
    invariant has_interruptions(trials, clean, target, limits, steps)

    trials += mishaps(steps, false, steps_left_to_worker(clean, target, limits, steps, false))
    trials += mishaps(steps, true, steps_left_to_worker(clean, target, limits, steps, true))
  }

  trials
}

fn mishaps(steps: Int, crashes: Bool, all_worker_steps: Int) -> List<Trial> {
  claim has_mishaps(result, steps, crashes, all_worker_steps)

  var trials = List<Trial>()
  for worker_steps in 1..=all_worker_steps {
    trials += Mishap.all.map(
      mishap => Trial.interrupted_worker(steps, crashes, worker_steps, mishap)
    )
  }

  trials
}

// Counts the steps that the worker takes, if the request stalls or crashes after that many.
fn steps_left_to_worker<H: Handler>(
  clean: [Exchange<H>],
  target: Size,
  limits: Limits,
  steps: Int,
  crashes: Bool,
) -> Int {
  var replay = Replay.new(clean, target, limits)

  // If this fails, then so does the trial that just waits for the worker, which reports it.
  replay.count_worker_steps(steps, crashes) catch _ { 0 }
}

fn duplicate_races<H: Handler>(
  clean: [Exchange<H>],
  target: Size,
  last: Size,
  limits: Limits,
) -> List<Trial> {
  var trials = List<Trial>()
  for steps in 1..clean[target].steps {
    trials.push(:duplicate_race(steps, :copy_runs_first, target))
    for after in target..=last { trials.push(:duplicate_race(steps, :original_stalls, after)) }
    for copy_steps in 1..=copy_pauses(clean, target, limits, steps) {
      trials.push(:duplicate_race(steps, :copy_hands_back(copy_steps), target))
      for after in target..=last {
        trials.push(:duplicate_race(steps, :copy_stalls(copy_steps), after))
      }
    }
  }

  trials
}

fn reuses(bodies: Size, all_steps: Int) -> List<Trial> {
  claim has_reuses(result, bodies, all_steps)

  var trials = List<Trial>()
  for body in 0..bodies { trials += reuses_with(body, all_steps) }
  trials
}

fn reuses_with(body: Size, all_steps: Int) -> List<Trial> {
  claim has_reuses_with(result, body, all_steps)

  var trials: List<Trial> = [:reused(body, :at_once), :reused(body, :at_last_moment(0s))]
  for steps in 1..all_steps { trials.push(:altered_race(body, steps, :copy_runs_first)) }
  for steps in 1..=all_steps { trials.push(:reused_after_crash(body, steps, :at_once)) }
  trials
}

// Altered contents race the original as a duplicate does, but neither goes on after a later
// request. The race in which they just run first is one of the reuses.
fn altered_races<H: Handler>(clean: [Exchange<H>], target: Size, limits: Limits) -> List<Trial> {
  var trials = List<Trial>()
  for body in 0..clean[target].other_bodies.size {
    for steps in 1..clean[target].steps {
      trials.push(:altered_race(body, steps, :original_stalls))
      for copy_steps in 1..=copy_pauses(clean, target, limits, steps, body) {
        trials.push(:altered_race(body, steps, :copy_hands_back(copy_steps)))
        trials.push(:altered_race(body, steps, :copy_stalls(copy_steps)))
      }
    }
  }

  trials
}

// These start at the original's first effect, or its first work for the worker. Until then, altered
// contents may take its place.
fn abandonments<H: Handler>(clean: [Exchange<H>], target: Size, limits: Limits) -> List<Trial> {
  // A crash that's tried with the first of the other bodies is tried with them all.
  claim has_whole_abandonments(result, clean[target].other_bodies.size, clean[target].steps)

  bodies = clean[target].other_bodies.size
  var trials = List<Trial>()
  for steps in 1..clean[target].steps {
    invariant every later in steps..clean[target].steps {
      not trials.has(:reused_after_crash(0, later, :at_last_moment(0s)))
    }

    var replay = Replay.new(clean, target, limits)
    original = replay.start_copy(:after_steps(steps), is_watched: true) catch _ {
      panic("the original goes as it did in the clean run")
    }

    if not original.had_effect and not replay.has_left_work() { continue }
    for body in 0..bodies {
      invariant every done in 0..body {
        trials.has(:reused_after_crash(Size(done), steps, :at_last_moment(0s)))
      }

      invariant has_whole_abandonments(trials, bodies, steps)

      trials.push(:reused_after_crash(body, steps, :at_last_moment(0s)))
    }
  }

  trials
}

// Counts the places where a duplicate can be paused, or else the altered contents at `body`, if
// that copy arrives after that many steps.
fn copy_pauses<H: Handler>(
  clean: [Exchange<H>],
  target: Size,
  limits: Limits,
  steps: Int,
  body: Size? = none,
) -> Int {
  var replay = Replay.new(clean, target, limits)

  // If this fails, then so does the trial in which the original stalls, which reports it.
  replay.count_pauses(steps, body) catch _ { 0 }
}

// A copy that's sent at the last moment has no time for a wait. If this trial is skipped for that,
// returns one that sends it 1s, 2s, 4s or so on earlier, whichever is the first to be played out.
fn Trial.with_enough_time<H: Handler>(
  self,
  clean: [Exchange<H>],
  target: Size,
  limits: Limits,
) -> Trial? {
  var spare = 0s
  while spare <= clean[target].period.last_moment() - clean[target].answered_at {
    trial = try @with_spare(spare)
    played = trial.play_out(clean, target, limits)
    if played.verdict is not :skipped(_) or not played.needs_more_time {
      return if spare > 0s { trial } else { none }
    }

    spare = max(spare * 2, 1s)
  }

  none
}

// Returns none unless this trial sends a copy at the last moment.
fn Trial.with_spare(self, spare: Duration) -> Trial? {
  match self {
    :resent(:at_last_moment(_)) => :resent(:at_last_moment(spare))
    :retried(steps, :at_last_moment(_)) => :retried(steps, :at_last_moment(spare))
    :reused(body, :at_last_moment(_)) => :reused(body, :at_last_moment(spare))
    :reused_after_crash(body, steps, :at_last_moment(_)) =>
      :reused_after_crash(body, steps, :at_last_moment(spare))
    else => none
  }
}
