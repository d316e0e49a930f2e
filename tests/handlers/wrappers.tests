// Handlers that add one thing to any other.

import sendtwice { Call, Handler, State, Step, Worker, WorkerCall, WorkerStep }

// The stage of a worker that has just one.
pub type Idler = idles

Idler is Worker { first_stage = :idles }

// Adds a worker that never has anything to do.
pub data Staffed<H: Handler> { handler: H }

pub Staffed<H: Handler> is Handler {
  Body = H.Body
  Reply = H.Reply
  Effect = H.Effect
  Stage = H.Stage
  WorkerStage = Idler

  first_stage = H.first_stage

  fn step(edit self, edit call: Call<H.Body, H.Effect>, stage: H.Stage) -> Step<H.Stage, H.Reply> {
    @handler.step(edit call, stage)
  }

  fn state(self) -> State { @handler.state() }

  fn restart(edit self) { @handler.restart() }
}

// Panics if it's given a request's step outside the key's memory period.
pub data Strict<H: Handler> {
  handler: H,
  memory: Duration,
  first_seen: Map<Text, Duration> = Map(),
}

pub Strict<H: Handler> is Handler {
  Body = H.Body
  Reply = H.Reply
  Effect = H.Effect
  Stage = H.Stage
  WorkerStage = H.WorkerStage

  first_stage = H.first_stage

  fn step(edit self, edit call: Call<H.Body, H.Effect>, stage: H.Stage) -> Step<H.Stage, H.Reply> {
    age = call.now - @first_seen.get_or_insert(call.key, call.now)
    if age < 0s or age >= @memory { panic("a key was used outside its memory period") }
    @handler.step(edit call, stage)
  }

  fn work(
    edit self,
    edit call: WorkerCall<H.Effect>,
    stage: H.WorkerStage,
  ) -> WorkerStep<H.WorkerStage> {
    @handler.work(edit call, stage)
  }

  fn state(self) -> State { @handler.state() }

  fn restart(edit self) { @handler.restart() }
}
