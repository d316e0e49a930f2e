import ./handler { Call, Step }

// Counts down from a request's number, and replies with how many steps it has taken in all.
data Countdown { steps: Int = 0 }

Countdown is Handler {
  Body = Int
  Reply = Int
  Effect = Int
  Stage = Int

  first_stage = 0

  fn step(edit self, edit call: Call<Int, Int>, done: Int) -> Step<Int, Int> {
    if call.body == 0 { return :busy }
    if call.body < 0 { return :refuse }
    @steps += 1
    call.emit(call.body - done)
    if done + 1 < call.body { :next(done + 1) } else { :reply(@steps) }
  }

  fn state(self) -> State { Map.of_pairs([("steps", "{@steps}")]) }
}

fn counting(requests: [(Str, Int)]) -> List<Exchange<Countdown>> {
  script = requests.map(((key, body)) => Request { key: Text(key), body })
  run_clean(Countdown {}, script, Limits { memory: 1h, max_steps: 5 })
}

test "each request's reply, effects and state are recorded, with the handler as it was before" {
  clean = counting([("a", 2), ("b", 3)])
  expect clean.map(exchange => exchange.reply) == [2, 5]
  expect clean.map(exchange => exchange.effects) == [[2, 1], [3, 2, 1]]
  expect clean.map(exchange => exchange.state_after["steps"]) == ["2", "5"]
  expect clean.map(exchange => exchange.period.start) == [1s, 2s]
  expect clean.map(exchange => exchange.handler_before.steps) == [0, 2]
}

test "a script that has no clean run is an error" {
  expect counting([]) fails :empty
  expect counting([("a", 1), ("b", 2), ("a", 1)]) fails :repeated_key("a")
  expect counting([("a", 1), ("b", 1)]) fails :nothing_to_alter("a")
  expect counting([("a", 1), ("b", -1)]) fails :refused("b")
  expect counting([("a", 1), ("b", 0)]) fails :unanswered("b")
  expect counting([("a", 5), ("b", 6)]) fails :endless("b")
}

// Reports each stage that it's given, with the time, and is busy at its second until 3s.
data Congested {}

Congested is Handler {
  Body = Int
  Reply = Bool
  Effect = Text
  Stage = Int

  first_stage = 1

  fn step(edit self, edit call: Call<Int, Text>, stage: Int) -> Step<Int, Bool> {
    call.emit("{stage} at {call.now}")
    if stage == 1 { :next(2) } else if call.now < 3s { :busy } else { :reply(true) }
  }

  fn state(self) -> State { Map() }
}

test "a request that's turned away as busy starts again, and its period doesn't" {
  script = [Request { key: "a", body: 1, altered: [2] }]
  recorded = run_clean(Congested {}, script, Limits { memory: 1h, max_steps: 5 })[0]

  expect recorded.effects == ["1 at 1s", "2 at 1s", "1 at 2s", "2 at 2s", "1 at 4s", "2 at 4s"]
  expect recorded.steps == 6
  expect recorded.period == Period { start: 1s, length: 1h } and recorded.answered_at == 4s
}
