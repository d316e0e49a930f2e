// Runs a handler a step at a time, on behalf of clients.

import ./handler { Call, Handler }

pub type Answer<Reply: Owned> = reply(Reply) | refused

// Someone who has sent a request, and the attempt that the handler is making at it.
pub data Client<H: Handler> {
  key: Text,
  body: H.Body,
  stage: H.Stage = H.first_stage,
  answer: Answer<H.Reply>? = none,
}

// An attempt went past the limit on its steps.
pub data Endless { key: Text, max_steps: Int }

pub data Run<H: Handler> { handler: H, max_steps: Int, effects: List<H.Effect> = [] }

// Runs a client's attempt until it's answered.
pub fn Run.advance(edit self, edit client: Client<H>) {
  var taken = 0
  while client.answer is none {
    if taken >= @max_steps { fail Endless { key: client.key, max_steps: @max_steps } }
    @step(edit client)
    taken += 1
  }
}

// Returns the effects since the last call.
pub fn Run.take_effects(edit self) -> List<H.Effect> { replace(edit @effects, []) }

fn Run.step(edit self, edit client: Client<H>) {
  var call = Call<H.Body, H.Effect>.new(copy client.key, copy client.body)
  step = @handler.step(edit call, client.stage)
  @effects.extend(call.effects)
  match take step {
    :next(stage) => client.stage = stage
    :reply(reply) => client.answer = :reply(reply)
    :refuse => client.answer = :refused
  }
}
