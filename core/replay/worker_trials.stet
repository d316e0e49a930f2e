// The moves of a replay that only a handler with a worker gets.

part of replay

// Sends the target, and returns before the worker has had the turn that follows its answer.
fn Replay.send_without_turn(edit self) {
  claim @has_judged_since(old self) or fails Endless(_)

  _ = @start_copy(:after_steps(@clean[@target].steps))
}

// Stalls the target after that many steps, or crashes the handler then. Returns the attempt.
fn Replay.abandon(edit self, steps: Int, crashes: Bool) -> Client<H> {
  // After a stall, the turn that follows a blocked step is left to the wait for the worker, where
  // it can be interrupted.
  original = @start_copy(if crashes { :after_steps(steps) } else { :before_turn(steps) })
  if crashes { @run.crash() }
  original
}

// Waits for the worker once the target has taken that many steps, and then lets it go on, or sends
// it again if the handler has crashed.
pub fn Replay.leave_to_worker(edit self, steps: Int, crashes: Bool) {
  claim @has_judged_since(old self) or fails Endless(_)
  claim if fails FoundProblems(_) { not @problems.is_empty() }

  var original = @abandon(steps, crashes)
  @await_worker(if original.answer is none { :another_is_held } else { :nothing })
  if crashes { @send_copy() } else { @finish(edit original, @target) }
}

// Counts the steps that the worker takes while it's waited for there.
pub fn Replay.count_worker_steps(edit self, steps: Int, crashes: Bool) -> Int {
  _ = @abandon(steps, crashes)
  _ = @run.wait_for_worker()
  @run.worker_steps
}

// What happens to a worker that an unfinished request has been left to.
pub type Mishap =
  | crash              // The handler crashes, and the request is retried at once.
  | crash_and_wait     // It's retried once the worker has been waited for.
  | stall_for_request  // No worker runs until the request is answered.
  | stall_for_second   // A second worker is waited for, and then the first, before the request.

// Leaves the target to the worker after that many steps, which aren't all of them. The worker has
// the mishap after `worker_steps` of its own, and then the target is finished.
pub fn Replay.interrupt_worker(
  edit self,
  steps: Int,
  crashes: Bool,
  worker_steps: Int,
  mishap: Mishap,
) {
  claim @has_judged_since(old self) or fails Endless(_)
  claim if fails FoundProblems(_) { not @problems.is_empty() }

  var original = @abandon(steps, crashes)
  if not @run.wait_for_worker(pause: worker_steps) { panic("those steps were counted") }

  match mishap {
    :crash => @run.crash()
    :crash_and_wait => {
      @run.crash()
      @await_worker(:another_is_held)
    }
    :stall_for_request => {}
    :stall_for_second => {
      first = @run.stall_worker()
      @await_worker(:another_is_held)
      @run.resume_worker(first)
      @await_worker(:another_is_held)
    }
  }

  // Only a worker that's still stalled is in the request's way.
  meanwhile: Meanwhile = if mishap == :stall_for_request { :no_worker_runs } else { :nothing }
  is_lost = crashes or mishap is :crash | :crash_and_wait
  if is_lost { @send_copy(meanwhile) } else { @finish(edit original, @target, meanwhile) }
}

// Sends the target, and holds the worker still once it has taken that many steps after the answer.
fn Replay.start_worker(edit self, steps: Int) {
  claim @has_judged_since(old self) or fails Endless(_)

  @send_without_turn()
  if not @run.wait_for_worker(pause: steps) { panic("the worker goes as it did in the clean run") }
}

pub fn Replay.crash_worker_after(edit self, steps: Int) {
  claim @has_judged_since(old self) or fails Endless(_)

  @start_worker(steps)
  @run.crash()
}

// Holds the worker still after that many steps, while a second one is waited for and the requests
// through `last` are answered, and then lets it go on. With `waits_again`, the second is first
// waited for once more.
pub fn Replay.overtake_worker(edit self, steps: Int, last: Size, waits_again: Bool) {
  claim @has_judged_since(old self) or fails Endless(_)
  claim if fails FoundProblems(_) { not @problems.is_empty() }

  @start_worker(steps)
  first = @run.stall_worker()
  @await_worker(:another_is_held)
  @send_through(last, :another_is_held)
  if waits_again { @await_worker(:another_is_held) }
  @run.resume_worker(first)
}
