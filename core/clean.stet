// The clean run, in which each request is sent once and nothing goes wrong.

import ./handler { Handler, Request }
import ./run { Client, Endless, Run }
import ./states { State }

// Why a script can't be checked. A Text is the key of the request at fault.
pub type ScriptError = empty | repeated_key(Text) | refused(Text) | endless(Text)

ScriptError is Shown {
  fn text(self) -> Text {
    match self {
      :empty => "the script has no requests"
      :repeated_key(key) => "the script uses the key {key} twice, so it isn't a clean run"
      :refused(key) => "the handler refused {key} in the clean run, where no key is reused"
      :endless(key) => "{key} took more than max_steps steps in the clean run"
    }
  }
}

// What happened to one request.
pub data Exchange<H: Handler> {
  request: Request<H.Body>,
  handler_before: H,
  reply: H.Reply,
  effects: List<H.Effect>,
  state_after: State,
}

pub fn run_clean<H: Handler>(
  handler: H,
  script: [Request<H.Body>],
  max_steps: Int,
) -> List<Exchange<H>> fails ScriptError {
  if script.is_empty() { fail :empty }

  var run = Run { handler, max_steps }, exchanges = List<Exchange<H>>()
  for request in script {
    if exchanges.any(earlier => earlier.request.key == request.key) {
      fail :repeated_key(request.key)
    }

    exchanges.push(exchange(edit run, request))
  }

  exchanges
}

fn exchange<H: Handler>(edit run: Run<H>, request: Request<H.Body>) -> Exchange<H>
    fails ScriptError {
  handler_before = run.handler
  var client = Client<H> { key: request.key, body: request.body }
  run.advance(edit client) catch Endless(_) { fail :endless(request.key) }
  some(:reply(reply)) = client.answer else fail :refused(request.key)
  Exchange {
    request,
    handler_before,
    reply,
    effects: run.take_effects(),
    state_after: run.handler.state(),
  }
}
