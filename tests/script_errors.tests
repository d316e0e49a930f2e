// The words of the errors in a script, and which one is given if there are several.

import sendtwice { Call, Handler, Request, State, Step, check }
import ./handlers/plain_till { PlainTill }
import ./helpers/scripts { a_alone }

fn error_of<H: Handler>(
  handler: H,
  script: [Request<H.Body>],
  memory: Duration = 24h,
  retry_delays: [Duration] = [],
) -> Text? {
  _ = check(handler, script, memory, retry_delays: retry_delays) catch e { return "{e}" }
  none
}

test "a bad period is reported before a bad delay, and that before an empty script" {
  expect error_of(PlainTill {}, [], 0s, [0s, -1s]) == "the memory period has to be longer than 0s"
  expect error_of(PlainTill {}, [], 24h, [0s, -1s])
    == "a retry delay has to be longer than 0s, and one is -1s"
  expect error_of(PlainTill {}, []) == "the script has no requests"
}

test "a repeated key, a negative pause and an unaltered body each name their request" {
  expect error_of(PlainTill {}, a_alone + a_alone)
    == "the script uses the key a twice, so it isn't a clean run"
  expect error_of(PlainTill {}, [Request { ..a_alone[0], pause: -1s }])
    == "the pause before a is negative"
  expect error_of(PlainTill {}, [Request { ..a_alone[0], altered: [1] }])
    == "one of the altered bodies of a is the same as its own"
}

type Habit = refuses | charges_and_is_busy | charges_with_a_new_id_and_is_busy

// Does the same in every step, and never replies.
data Stubborn { habit: Habit, steps: Int = 0 }

Stubborn is Handler {
  Body = Int
  Reply = Text
  Effect = Text
  Stage = Int

  first_stage = 1

  fn step(edit self, edit call: Call<Int, Text>, _stage: Int) -> Step<Int, Text> {
    @steps += 1
    match @habit {
      :refuses => return :refuse
      :charges_and_is_busy => call.emit("charge 1")
      :charges_with_a_new_id_and_is_busy => call.emit("charge 1 id {@steps}")
    }

    :busy
  }

  fn state(self) -> State { Map() }
}

test "a handler that refuses everything makes the script an error" {
  expect error_of(Stubborn { habit: :refuses }, a_alone)
    == "the handler refused a in the clean run, where no key is reused"
}

test "a request that's never answered is only called that if it repeats no effect" {
  expect check(
    Stubborn { habit: :charges_and_is_busy },
    a_alone,
    memory: 24h,
  ) fails :repeated_effect("a", "charge 1")
  expect error_of(Stubborn { habit: :charges_with_a_new_id_and_is_busy }, a_alone)
    == "a wasn't answered within the memory period in the clean run"
}
