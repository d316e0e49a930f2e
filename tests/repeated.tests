// Effects that a request repeats in the clean run itself, when it's told to send again.

import sendtwice { Call, Handler, State, Step, check }
import ./helpers/scripts { a_alone, a_and_b }

data Record { body: Int, attempts: Size = 0, is_finished: Bool = false }

// Charges, and then calls a service that fails on its first call only.
data Flaky {
  // How many charges each attempt at a key makes.
  charges: List<Int>,
  records: Map<Text, Record> = Map(),
  has_failed: Bool = false,
}

Flaky is Handler {
  Body = Int
  Reply = Text
  Effect = Text
  Stage = Int

  first_stage = 1

  fn step(edit self, edit call: Call<Int, Text>, _stage: Int) -> Step<Int, Text> {
    edit record = @records.get_or_insert(call.key, Record { body: call.body })
    if record.body != call.body { return :refuse }
    if record.is_finished { return :reply("ok") }

    for _ in 0..@charges[record.attempts] { call.emit("charge {call.body}") }
    record.attempts += 1
    if not replace(edit @has_failed, true) { return :busy }
    record.is_finished = true
    :reply("ok")
  }

  fn state(self) -> State { Map() }
}

test "a charge that's made again after saying busy is an error in the script" {
  message = "{check(Flaky { charges: [1, 1] }, a_alone, memory: 24h)}" catch e { "{e}" }
  expect message
    == "a was turned away as busy in the clean run, and being sent again repeated its effect charge 1"
}

test "charging in the first attempt only is safe, even if it's done twice there" {
  expect check(Flaky { charges: [each(1, 2), 0] }, a_alone, memory: 24h).is_safe()
}

type Notice = Int where 0 <= it <= 3
type Notices = List<Notice> where it.size <= 2
type Ending = goes_on | waits | says_busy
data Act { notices: Notices, ending: Ending }
type Acts = List<Act> where it.size <= 4

// The steps for each key follow its list of acts, and any after those just reply.
data Scripted { acts: Map<Text, List<Act>> }

Scripted is Handler {
  Body = Int
  Reply = Text
  Effect = Text
  Stage = Int

  first_stage = 1

  fn step(edit self, edit call: Call<Int, Text>, _stage: Int) -> Step<Int, Text> {
    if @acts[call.key].is_empty() { return :reply("ok") }
    act = @acts[call.key].remove(0)
    for notice in act.notices { call.emit("notice {notice}") }
    match act.ending {
      :goes_on => :next(2)
      :waits => :wait
      :says_busy => :busy
    }
  }

  fn state(self) -> State { Map() }
}

// Returns the first notice that's given both before and after a "busy".
fn repeated_notice(acts: [Act]) -> Notice? {
  for at, act in acts {
    busy = acts[..at].find_last_where(earlier => earlier.ending == :says_busy) else continue
    for notice in act.notices {
      if acts[..busy + 1].any(earlier => earlier.notices.has(notice)) { return notice }
    }
  }

  none
}

test "a script is an error exactly when two attempts of one request share an effect" (
  a: Acts,
  b: Acts,
) {
  scripted = Scripted { acts: Map.of_pairs([("a", a), ("b", b)]) }
  for key, acts in scripted.acts {
    notice = repeated_notice(acts) else continue
    message = "{check(scripted, a_and_b, memory: 1h)}" catch e { "{e}" }
    expect message.starts_with("{key} was") and message.ends_with("its effect notice {notice}")
    return
  }

  expect check(scripted, a_and_b, memory: 1h) succeeds
}
