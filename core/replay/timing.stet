// When a trial's copy comes, and the moves of a replay that wait until then.

part of replay

// It's counted from the original's answer, or from the crash that cut it short.
pub type Timing =
  | at_once
  | after_request(position: Size)    // Once that later request is answered.
  | at_last_moment(spare: Duration)  // That long before the period's last moment.
  | after_delay(Duration)
  | before_turn                     // Before the worker's turn that follows the answer.
  | during_work(worker_steps: Int)  // Once the worker has taken that many steps since the answer.

// A crash loses the answer, so it can't be followed by the last two.
pub type CrashTiming = Timing where it is not :before_turn | :during_work(_)

// The position of the last request that goes ahead of a copy, and the time at which the copy is
// due, unless it just follows that request.
data Schedule { last: Size, due: Duration? = none }

// Any delay starts now. If the target's period is over when that's up, the trial ends here, so that
// nothing is blamed on a copy that can't be sent.
fn Replay.schedule(self, timing: Timing) -> Schedule {
  period = @clean[@target].period
  match timing {
    :at_once | :before_turn | :during_work(_) => Schedule { last: @target }
    :after_request(last) => Schedule { last }
    :at_last_moment(spare) => Schedule {
      last: last_in_time(@clean, @target, spare),
      due: period.shortened(spare).last_moment(),
    }
    :after_delay(delay) => {
      if delay > period.last_moment() - @run.now { fail OutOfTime {} }
      due = @run.now + delay
      Schedule { last: last_answered_by(@clean, @target, due), due }
    }
  }
}

// Sends the target, and then a copy with that timing, or else the altered contents at `body`.
pub fn Replay.send_twice(edit self, timing: Timing, body: Size? = none) {
  claim @has_judged_since(old self) or fails Endless(_)
  claim if fails FoundProblems(_) { not @problems.is_empty() }

  match timing {
    :before_turn => @send_without_turn()
    :during_work(steps) => @start_worker(steps)
    :at_once | :after_request(_) | :at_last_moment(_) | :after_delay(_) => {
      @send_copy()
      @wait_until_due(timing)
    }
  }

  meanwhile: Meanwhile = if timing is :during_work(_) { :job_is_running } else { :nothing }
  if body is some(altered) { _ = @send_reuse(altered, meanwhile) } else { @send_copy(meanwhile) }
}

// Sends the later requests that go ahead of a copy with that timing, and waits until it's due.
fn Replay.wait_until_due(edit self, timing: Timing) {
  claim if succeeds and timing is :after_delay(delay) { @has_waited(old @run.now, delay) }
  claim @has_judged_since(old self) or fails Endless(_)
  claim if fails FoundProblems(_) { not @problems.is_empty() }

  schedule = @schedule(timing)
  @send_through(schedule.last)
  if schedule.due is some(time) { @run.work_until(time) }
}
