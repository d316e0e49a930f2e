// The time for which a handler has promised to remember a key.

// It starts when the key first arrives. Its end isn't part of it, so that a handler may forget the
// key either at that instant or just after.
pub data Period { start: Duration, length: Duration } where start >= 0s and length > 0s

pub fn Period.is_over(self, now: Duration) -> Bool {
  claim result == (now.micros() >= @start.micros() + @length.micros())

  now - @start >= @length
}

pub fn Period.last_moment(self) -> Duration {
  claim result >= @start and not @is_over(result)

  // It's also before the end as a handler would work that out, with a sum that may be clamped.
  claim result == @start or result < @start + @length

  max(@start, @start + @length - 1us)
}

// Whether more than half of it is still to come.
pub fn Period.is_early(self, now: Duration) -> Bool { now + @length / 2 <= @last_moment() }

// Returns the part of it that leaves that much time to spare.
pub fn Period.shortened(self, spare: Duration) -> Period {
  Period { start: @start, length: @length - spare }
}

// Returns the part of it whose last moment is that time.
pub fn Period.through(self, time: Duration) -> Period {
  Period { start: @start, length: time - @start + 1us }
}
