// Races altered contents with the original on generated handlers, and checks each report against
// playing the races by hand.

import sendtwice { Call, Handler }
import ./handlers/booth { Booth, Look, check_booth }

type Looks = List<Look> where 2 <= it.size <= 4
type StepNumber = Int where 1 <= it <= 3

data Design {
  looks: Looks,
  records_at: StepNumber?,
  is_leasing: Bool,
  bills_draft: Bool,
  shows_bill: Bool,
}

fn booth_of(design: Design) -> Booth {
  // A finished key is always noticed, so that it takes a race to do harm.
  var looks: List<Look> = design.looks
  if looks[0] == :at_none { looks[0] = :at_finished }
  Booth {
    looks,
    records_at: design.records_at.map(step => Int(step)),
    is_leasing: design.is_leasing,
    bills_draft: design.bills_draft,
    shows_bill: design.shows_bill,
  }
}

// It has no stage once it's answered.
data Attempt { body: Int, stage: Int? = 1 }
data Race { booth: Booth, now: Duration = 1s, accepted: List<Int> = [] }

// Runs an attempt until it's answered, or has got past that step.
fn Race.run(edit self, edit attempt: Attempt, last_step: Int) {
  while attempt.stage is some(stage) and stage <= last_step {
    var call = Call<Int, Text>.new("a", attempt.body, @now)
    step = @booth.step(edit call, stage)
    if step is :reply(_) { @accepted.push(attempt.body) }
    if step is :busy { @now += 1s }
    attempt.stage = match step {
      :next(next) => next
      :busy => 1
      else => none
    }
  }
}

// The original takes some steps, and the altered contents take theirs. Then both finish, in turn.
fn race(booth: Booth, steps: Int, altered_steps: Int) -> Race {
  var played = Race { booth }, original = Attempt { body: 1 }, altered = Attempt { body: 9 }
  played.run(edit original, steps)
  played.run(edit altered, altered_steps)
  played.run(edit original, booth.looks.size)
  played.run(edit altered, booth.looks.size)
  played
}

fn races(booth: Booth) -> List<Race> {
  var played = List<Race>()
  for steps in 1..booth.looks.size {
    for altered_steps in 1..=booth.looks.size { played.push(race(booth, steps, altered_steps)) }
  }

  played
}

fn Race.is_fair(self) -> Bool { @accepted.size == 1 and @booth.billed == @accepted }

test "a booth is safe exactly when each race accepts one body, and bills just that one" (
  design: Design,
  is_staffed: Bool,
) {
  booth = booth_of(design)
  report = check_booth(booth, is_staffed: is_staffed)
  expect report.is_safe() == races(booth).all(played => played.is_fair())
  expect report.has(:accepted_reuse) == races(booth).any(played => played.accepted.size == 2)
}
