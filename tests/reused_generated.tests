// Races altered contents with the original on generated handlers, and checks each report against
// playing the races by hand.

import sendtwice { Call, Handler }
import ./booth { Booth, Look, check_booth }

type Looks = List<Look> where 2 <= it.size <= 4
type StepNumber = Int where 1 <= it <= 3
data Design { looks: Looks, records_at: StepNumber?, bills_draft: Bool, shows_bill: Bool }

fn booth_of(design: Design) -> Booth {
  // A finished key is always noticed, so that it takes a race to do harm.
  var looks: List<Look> = design.looks
  if looks[0] == :at_none { looks[0] = :at_finished }
  Booth {
    looks,
    records_at: design.records_at.map(step => Int(step)),
    bills_draft: design.bills_draft,
    shows_bill: design.shows_bill,
  }
}

// It has no stage once it's answered.
data Attempt { body: Int, stage: Int? = 1 }
data Race { booth: Booth, accepted: List<Int> = [] }

// Runs an attempt until it's answered, or has got past that step.
fn Race.run(edit self, edit attempt: Attempt, last_step: Int) {
  while attempt.stage is some(stage) and stage <= last_step {
    var call = Call<Int, Text>.new("a", attempt.body, 1s)
    step = @booth.step(edit call, stage)
    if step is :reply(_) { @accepted.push(attempt.body) }
    attempt.stage = if step is :next(next) { next } else { none }
  }
}

// The original takes some steps, and the altered contents take theirs. Then both finish, in turn.
fn race(booth: Booth, steps: Int, altered_steps: Int) -> Race {
  var played = Race { booth }, original = Attempt { body: 1 }, altered = Attempt { body: 9 }
  played.run(edit original, steps)
  played.run(edit altered, altered_steps)
  played.run(edit original, booth.looks.size)
  played.run(edit altered, booth.looks.size)
  played
}

fn races(booth: Booth) -> List<Race> {
  List.filled_by(booth.looks.size - 1, at => race(booth, at + 1, booth.looks.size))
}

fn Race.is_fair(self) -> Bool { @accepted.size == 1 and @booth.billed == @accepted }

test "a booth is safe exactly when each race accepts one body, and bills just that one" (
  design: Design,
  is_staffed: Bool,
) {
  booth = booth_of(design)
  report = check_booth(booth, is_staffed: is_staffed)
  expect report.is_safe() == races(booth).all(played => played.is_fair())
}
