// When a client that's blocked tries again.

import ./period { Period }

const first_delay = 1s

pub type Pacing { delay: Duration = first_delay, progress: Int = 0 } where delay > 0s

pub fn Pacing.new() -> Pacing { Pacing {} }

// Returns the time of the next try, or none if the period has no time left. The delay doubles, so
// that a long lease takes few tries, and starts again whenever `progress` has grown.
pub fn Pacing.next_try(edit self, now: Duration, period: Period, progress: Int) -> Duration? {
  claim (result is none) == (now >= period.last_moment())
  claim if result is some(time) { now < time <= period.last_moment() }

  if now >= period.last_moment() { return none }
  if progress > @progress { self = Pacing { progress } }

  // Half of the time that's left is kept for the work that follows this wait.
  left = period.last_moment() - now
  pause = min(@delay, max(left / 2, first_delay))
  @delay = @delay * 2
  min(now + pause, period.last_moment())
}
