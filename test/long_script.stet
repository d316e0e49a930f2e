// Checks a long script with retry delays in the built program. An argument gives another number of
// requests.

import sendtwice { Call, Handler, Request, State, Step }

data Record { value: Int, is_done: Bool = false }

// Takes three steps, and reports one value for each key, so that its state grows with the script.
type Register { records: Map<Text, Record> = Map(), announced: Set<Text> = Set() }

Register is Handler {
  Body = Int
  Reply = Int
  Effect = Int
  Stage = Int

  first_stage = 1

  fn step(edit self, edit call: Call<Int, Int>, stage: Int) -> Step<Int, Int> {
    edit record = @records.get_or_insert(call.key, Record { value: call.body })
    if record.value != call.body { return :refuse }
    if stage == 3 { record.is_done = true }
    if record.is_done { return :reply(record.value) }

    if stage == 2 and not @announced.has(call.key) {
      @announced.add(call.key)
      call.emit(call.body)
    }

    :next(stage + 1)
  }

  fn state(self) -> State {
    Map.of_pairs(@records.filter_map((key, record) => if record.is_done {
      (key, "{record.value}")
    } else {
      none
    }))
  }
}

fn main() {
  size = if Env.args() is [count] { count.to_int() else panic("expected a number") } else { 30 }
  script = List.filled_by(size, at => Request { key: "request-{at}", body: at })
  report = sendtwice.check(Register {}, script, memory: 24h, retry_delays: [10s, 5m, 1h])
  Console.print("{report}")
  if not report.is_safe() or report.skipped > 0 { panic("a sound handler didn't pass every trial") }
}
