// What it means for a plan to have all of its trials of each kind.

part of trials

spec fn has_resends(trials: [Trial], target: Size, last: Size) -> Bool {
  trials.has(:resent(:at_once))
    and trials.has(:resent(:at_last_moment(0s)))
    and every after in target + 1..=last { trials.has(:resent(:after_request(Size(after)))) }
}

spec fn has_crashes(trials: [Trial], target: Size, last: Size, all_steps: Int) -> Bool {
  every steps in 1..=all_steps {
    trials.has(:retried(steps, :at_once))
      and trials.has(:retried(steps, :at_last_moment(0s)))
      and every after in target + 1..=last {
        trials.has(:retried(steps, :after_request(Size(after))))
      }
  }
}

spec fn has_delay(trials: [Trial], delay: Duration, all_steps: Int) -> Bool {
  trials.has(:resent(:after_delay(delay)))
    and every steps in 1..=all_steps { trials.has(:retried(steps, :after_delay(delay))) }
}

spec fn has_reuses(trials: [Trial], bodies: Size, all_steps: Int) -> Bool {
  every body in 0..bodies { has_reuses_with(trials, Size(body), all_steps) }
}

spec fn has_reuses_with(trials: [Trial], body: Size, all_steps: Int) -> Bool {
  trials.has(:reused(body, :at_once))
    and trials.has(:reused(body, :at_last_moment(0s)))
    and (every steps in 1..all_steps { trials.has(:altered_race(body, steps, :copy_runs_first)) })
    and every steps in 1..=all_steps { trials.has(:reused_after_crash(body, steps, :at_once)) }
}

spec fn has_worker_trials<H: Handler>(
  trials: [Trial],
  exchange: Exchange<H>,
  target: Size,
  last: Size,
) -> Bool {
  trials.has(:resent(:before_turn))
    and has_waits(trials, exchange.steps)
    and (every steps in 1..=exchange.worker_steps { trials.has(:worker_crashed(steps)) })
    and has_slow_workers(trials, target, last, exchange.worker_steps)
}

spec fn has_waits(trials: [Trial], all_steps: Int) -> Bool {
  every steps in 1..=all_steps {
    trials.has(:left_to_worker(steps, false)) and trials.has(:left_to_worker(steps, true))
  }
}

spec fn has_slow_workers(trials: [Trial], target: Size, last: Size, all_steps: Int) -> Bool {
  every steps in 1..=all_steps {
    every after in target..=last { trials.has(:slow_worker(steps, Size(after), false)) }
  }
}

spec fn has_arrivals(trials: [Trial], bodies: Size, all_worker_steps: Int) -> Bool {
  every steps in 1..=all_worker_steps {
    trials.has(:resent(:during_work(steps)))
      and every body in 0..bodies { trials.has(:reused(Size(body), :during_work(steps))) }
  }
}

spec fn has_interruptions<H: Handler>(
  trials: [Trial],
  clean: [Exchange<H>],
  target: Size,
  limits: Limits,
  all_steps: Int,
) -> Bool {
  every steps in 1..all_steps {
    has_mishaps(trials, steps, false, steps_left_to_worker(clean, target, limits, steps, false))
      and has_mishaps(trials, steps, true, steps_left_to_worker(clean, target, limits, steps, true))
  }
}

spec fn has_mishaps(trials: [Trial], steps: Int, crashes: Bool, all_worker_steps: Int) -> Bool {
  every worker_steps in 1..=all_worker_steps {
    every mishap: Mishap {
      trials.has(:interrupted_worker(steps, crashes, worker_steps, mishap))
    }
  }
}

spec fn has_whole_abandonments(trials: [Trial], bodies: Size, all_steps: Int) -> Bool {
  every steps in 1..all_steps {
    if trials.has(:reused_after_crash(0, steps, :at_last_moment(0s))) {
      every body in 0..bodies {
        trials.has(:reused_after_crash(Size(body), steps, :at_last_moment(0s)))
      }
    }
  }
}

// A list that has all of another's trials is at least as complete.
proof fn stays_complete<H: Handler>(
  fewer: [Trial],
  more: [Trial],
  exchange: Exchange<H>,
  target: Size,
  last: Size,
) {
  require every trial in fewer { more.has(trial) }

  spec bodies = exchange.other_bodies.size
  spec steps = exchange.steps

  claim if has_resends(fewer, target, last) { has_resends(more, target, last) }
  claim if has_crashes(fewer, target, last, steps) { has_crashes(more, target, last, steps) }
  claim if has_reuses(fewer, bodies, steps) { has_reuses(more, bodies, steps) }
  claim if has_worker_trials(fewer, exchange, target, last) {
    has_worker_trials(more, exchange, target, last)
  }
}
