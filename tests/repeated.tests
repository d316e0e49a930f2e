// Effects that a request repeats in the clean run itself, when it's told to send again.

import sendtwice { Call, Handler, State, Step, check }
import ./outbox { a_alone }

data Record { body: Int, attempts: Size = 0, is_finished: Bool = false }

// Charges, and then calls a service that fails on its first call only.
data Flaky {
  // How many charges each attempt at a key makes.
  charges: List<Int>,
  records: Map<Text, Record> = Map(),
  has_failed: Bool = false,
}

Flaky is Handler {
  Body = Int
  Reply = Text
  Effect = Text
  Stage = Int

  first_stage = 1

  fn step(edit self, edit call: Call<Int, Text>, _stage: Int) -> Step<Int, Text> {
    edit record = @records.get_or_insert(call.key, Record { body: call.body })
    if record.body != call.body { return :refuse }
    if record.is_finished { return :reply("ok") }

    for _ in 0..@charges[record.attempts] { call.emit("charge {call.body}") }
    record.attempts += 1
    if not replace(edit @has_failed, true) { return :busy }
    record.is_finished = true
    :reply("ok")
  }

  fn state(self) -> State { Map() }
}

test "a charge that's made again after saying busy is an error in the script" {
  message = "{check(Flaky { charges: [1, 1] }, a_alone, memory: 24h)}" catch e { "{e}" }
  expect message
    == "a was turned away as busy in the clean run, and being sent again repeated its effect charge 1"
}

test "charging in the first attempt only is safe, even if it's done twice there" {
  expect check(Flaky { charges: [each(1, 2), 0] }, a_alone, memory: 24h).is_safe()
}
