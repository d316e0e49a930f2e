// What follows a trial's disturbance, since harm may only show in how later copies and requests are
// handled.

part of replay

// The rest of the script is sent, and compared with the clean run after each request.
pub data Sequel {
  // Whether one more copy of the target is sent too, in case its key's record has been damaged.
  has_extra_copy: Bool,
  // What a later request isn't blamed for being held up by. With none, it's blamed for any cutoff
  // that it misses.
  excuse: Holdup? = none,
}

pub type Holdup =
  | retry_delay(Duration)  // The request was held back for a copy that had this delay.
  | any_wait               // It's late for any reason.

pub fn Replay.play_sequel(edit self, sequel: Sequel) {
  claim @has_judged_since(old self) or fails Endless(_)
  claim if succeeds { @is_settled() and @has_sent_all() }
  claim if fails Skip(skip) { skip == :late_request and @is_settled() }
  claim if fails FoundProblems(_) { not @problems.is_empty() }

  @compare()

  // The trial stops short of a request that would differ just for being late.
  changed = if sequel.excuse is some(holdup) { @first_changed_by(holdup) } else { none }
  end = changed else @clean.size
  if sequel.has_extra_copy { @send_extra_copy(before: end) }
  @compare_each(before: end)
  if changed is not none { fail Skip.late_request }
}

// Returns the position of the first request that goes otherwise than in the clean run, in a run
// that has the original and that holdup, but no copy or crash.
fn Replay.first_changed_by(self, holdup: Holdup) -> Size? {
  next = try @clean.get(@sent)
  held_until = match holdup {
    :retry_delay(delay) => @clean[@target].answered_at + delay
    :any_wait => @run.now
  }

  if next.period.start >= held_until { return none }

  var control = Replay.new(@clean, @target, @run.limits)
  {
    control.send_copy()
    match holdup {
      // A delay starts at the answer, and some requests may go ahead during it.
      :retry_delay(delay) => control.wait_until_due(:after_delay(delay))
      // None has gone ahead in these trials, and the worker has been waited for.
      :any_wait => {
        control.compare()
        control.run.wait_until(held_until)
      }
    }

    control.compare_each(before: @clean.size)
  } catch _ {
    return control.sent - 1
  }

  none
}

// Sends one more copy of the target, as late in the script as it can, but ahead of that position.
fn Replay.send_extra_copy(edit self, before: Size) {
  claim @has_judged_since(old self) or fails Endless(_)
  claim if succeeds and (old self).is_settled() { @is_settled() }
  claim if fails FoundProblems(_) { not @problems.is_empty() }

  // The wait for the worker after the last request in time may outlast the period.
  last = min(last_in_time(@clean, @target), before - 1)
  is_done_in_time = not @clean[@target].period.is_over(@clean[last].done_at)
  @compare_each(before: if is_done_in_time { last + 1 } else { last })
  if @clean[@target].period.is_over(@run.now) { return }

  @has_sent_extra_copy = true
  @send_copy()
  @compare()
}

// Sends the later requests that are ahead of that position, and compares after each.
fn Replay.compare_each(edit self, before: Size) {
  claim @has_judged_since(old self) or fails Endless(_)
  claim if succeeds and (old self).is_settled() { @is_settled() }
  claim if succeeds { @sent >= before }
  claim if fails FoundProblems(_) { not @problems.is_empty() }

  for position in @sent..before {
    @send_through(position)
    @compare()
  }
}
