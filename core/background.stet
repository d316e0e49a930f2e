// The moves of a replay that only a handler with a worker gets.

part of replay

// Sends the target, and returns before the worker has had the turn that follows its answer.
pub fn Replay.send_without_turn(edit self) {
  claim @has_judged_since(old self) or fails Endless(_)

  _ = @start_copy(@clean[@target].steps)
}

// Waits for the worker once the target has taken that many steps, and then lets it go on, or sends
// it again if the handler has crashed.
pub fn Replay.leave_to_worker(edit self, steps: Int, crashes: Bool) {
  claim @has_judged_since(old self) or fails Endless(_)
  claim if fails Stopped(_) { not @problems.is_empty() }

  var original = @start_copy(steps)
  if crashes { @run.crash() }
  @is_holding = original.answer is none
  @await_worker()
  @is_holding = false
  if crashes { @send_copy() } else { @finish(edit original, @target) }
}

// Sends the target, and holds the worker still once it has taken that many steps after the answer.
fn Replay.start_worker(edit self, steps: Int) {
  claim @has_judged_since(old self) or fails Endless(_)

  @send_without_turn()
  if not @run.wait_for_worker(pause: steps) { panic("the worker goes as it did in the clean run") }
}

pub fn Replay.crash_worker_after(edit self, steps: Int) {
  claim @has_judged_since(old self) or fails Endless(_)

  @start_worker(steps)
  @run.crash()
}

// Holds the worker still after that many steps, while a second one is waited for and the requests
// through `last` are answered, and then lets it go on. With `waits_again`, the second is first
// waited for once more.
pub fn Replay.overtake_worker(edit self, steps: Int, last: Size, waits_again: Bool) {
  claim @has_judged_since(old self) or fails Endless(_)
  claim if fails Stopped(_) { not @problems.is_empty() }

  @start_worker(steps)
  first = @run.stall_worker()
  @is_holding = true
  @await_worker()
  @send_through(last)
  if waits_again { @await_worker() }
  @is_holding = false
  @run.resume_worker(first)
}
