// What's claimed of the times at which a replay gives the handler its steps.

part of replay

// Whether each key's steps have one period, which has the declared length and holds them all. The
// target's is the one that it had in the clean run.
pub spec fn Replay.is_timely(self) -> Bool {
  @clean[@target].period.start <= @run.now and every step in @run.record.past {
    step.period.start <= step.at and @is_period_of(step.key, step.period)
  }
}

// Whether that key has been sent, and this is its period.
spec fn Replay.is_period_of(self, key: Str, period: Period) -> Bool {
  period.length == @run.limits.memory
    and (every step in @run.record.past { step.key != key or step.period == period })
    and if key == @clean[@target].request.key {
      period == @clean[@target].period
    } else {
      any at in @target..@sent { @clean[at].request.key == key }
    }
}

pub spec fn Replay.has_right_period(self, client: Client<H>) -> Bool {
  client.period.start <= @run.now and @is_period_of(client.key, client.period)
}

pub spec fn Replay.is_on_course(self) -> Bool { is_valid(@clean, @run.limits) and @is_timely() }

// Whether any two steps for one key were less than that long apart.
pub spec fn Replay.has_steps_within(self, memory: Duration) -> Bool {
  every first in @run.record.past {
    every second in @run.record.past {
      first.key != second.key or second.at.micros() - first.at.micros() < memory.micros()
    }
  }
}

// Whether at least that long has gone by since that time.
spec fn Replay.has_waited(self, since: Duration, delay: Duration) -> Bool {
  @run.now.micros() - since.micros() >= delay.micros()
}
