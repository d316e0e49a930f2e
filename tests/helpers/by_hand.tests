// Drives a handler directly, for the models that reports are checked against. It mustn't use the
// package's own way of running one, or a slip there would change both.

import sendtwice { Call, Handler, Request }

// Takes up to that many of an attempt's steps, and returns their effects.
pub fn attempt<H: Handler>(
  edit handler: H,
  request: Request<H.Body>,
  now: Duration = 0s,
  steps: Int = 3,
) -> List<H.Effect> {
  var call = Call<H.Body, H.Effect>.new(request.key, request.body, now), stage = H.first_stage
  for _ in 0..steps {
    :next(next) = handler.step(edit call, stage) else break
    stage = next
  }

  call.effects
}
