// Has the package's claims proved for a handler whose types are all Text. A proof's texts have no
// limit on their size, and a proof for a sample type doesn't show that they fit where code's do.

import ./sendtwice { Call, Handler, Report, Request, State, Step, Worker, WorkerCall, WorkerStep }

pub data Echo {}

pub Echo is Handler {
  Body = Text
  Reply = Text
  Effect = Text
  Stage = Text

  first_stage = ""

  fn step(edit self, edit call: Call<Text, Text>, _stage: Text) -> Step<Text, Text> {
    call.emit(call.body)
    :reply(call.body)
  }

  fn state(self) -> State { Map() }
}

pub fn check_echo(script: [Request<Text>], memory: Duration) -> Report {
  sendtwice.check(Echo {}, script, memory)
}

// The same, with a worker.
pub data Relayed { rows: List<Text> = [] }
pub data Sending { row: Text? }

pub Sending is Worker { first_stage = Sending { row: none } }

pub Relayed is Handler {
  Body = Text
  Reply = Text
  Effect = Text
  Stage = Text
  WorkerStage = Sending

  first_stage = ""

  fn step(edit self, edit call: Call<Text, Text>, _stage: Text) -> Step<Text, Text> {
    @rows.push(call.body)
    :reply(call.body)
  }

  fn work(edit self, edit call: WorkerCall<Text>, stage: Sending) -> WorkerStep<Sending> {
    if stage.row is some(row) { call.emit(row) }
    if @rows.pop() is some(row) { :next(Sending { row }) } else { :done }
  }

  fn state(self) -> State { Map() }
}

pub fn check_relayed(script: [Request<Text>], memory: Duration) -> Report {
  sendtwice.check(Relayed {}, script, memory)
}
