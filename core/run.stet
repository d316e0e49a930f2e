// Runs a handler a step at a time, on behalf of clients.

import ./handler { Call, Handler, Request }
import ./period { Period }

pub type Answer<Reply: Owned> = reply(Reply) | refused

// Someone who has sent a request, and the attempt that the handler is making at it.
pub data Client<H: Handler> {
  key: Text,
  body: H.Body,
  period: Period,
  stage: H.Stage = H.first_stage,
  answer: Answer<H.Reply>? = none,
}

// An attempt went past the limit on its steps.
pub data Endless { key: Text, max_steps: Int }

// A step was due after its key's memory period, so the trial would be unfair to the handler.
pub data TooLate {}

pub data Limits { memory: Duration, max_steps: Int } where memory > 0s

pub type Run<H: Handler> {
  pub readonly handler: H,
  pub readonly now: Duration,
  limits: Limits,
  effects: List<H.Effect> = [],
} where now >= 0s

pub fn Run.new(take handler: H, now: Duration, limits: Limits) -> Run<H> {
  Run { handler, now, limits }
}

// Moves the clock on, unless it's already later.
pub fn Run.wait_until(edit self, time: Duration) { @now = max(@now, time) }

// Returns a client for a key that arrives now for the first time.
pub fn Run.first_client(self, request: Request<H.Body>) -> Client<H> {
  period = Period { start: @now, length: @limits.memory }
  Client { key: request.key, body: request.body, period }
}

// Runs a client's attempt until it's answered.
pub fn Run.advance(edit self, edit client: Client<H>) {
  var taken = 0
  while client.answer is none {
    if taken >= @limits.max_steps {
      fail Endless { key: client.key, max_steps: @limits.max_steps }
    }

    @step(edit client)
    taken += 1
  }
}

// Returns the effects since the last call.
pub fn Run.take_effects(edit self) -> List<H.Effect> { replace(edit @effects, []) }

// This is the only place where the handler is run.
fn Run.step(edit self, edit client: Client<H>) fails TooLate {
  claim fails
    == (old @now.micros() >= old client.period.start.micros() + old client.period.length.micros())
  claim if fails { identical(self, old self) and identical(client, old client) }

  if client.period.is_over(@now) { fail TooLate {} }

  var call = Call<H.Body, H.Effect>.new(copy client.key, copy client.body, @now)
  step = @handler.step(edit call, client.stage)
  @effects.extend(call.effects)
  match take step {
    :next(stage) => client.stage = stage
    :reply(reply) => client.answer = :reply(reply)
    :refuse => client.answer = :refused
  }
}
