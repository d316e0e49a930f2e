// The clean run, in which each request is sent once and nothing goes wrong.

import ./counts { copies, first_repeat }
import ./handler { Handler, Request }
import ./period { Period }
import ./run { Answer, Client, Endless, Limits, Run, OutOfTime }
import ./states { State }

// Why a script can't be checked. A lone Text is the key of the request at fault.
pub type ScriptError =
  | no_memory
  | delay_too_short(Duration)
  | empty
  | repeated_key(Text)
  | negative_pause(Text)
  | not_altered(Text)
  | nothing_to_alter(Text)
  | repeated_effect(key: Text, effect: Text)
  | refused(Text)
  | unanswered(Text)
  | endless(Text)
  | unfinished_worker(Text)
  | endless_worker(Text)
  | nothing_checked(Text)

ScriptError is Shown {
  fn text(self) -> Text {
    match self {
      :no_memory => "the memory period has to be longer than 0s"
      :delay_too_short(delay) => "a retry delay has to be longer than 0s, and one is {delay}"
      :empty => "the script has no requests"
      :repeated_key(key) => "the script uses the key {key} twice, so it isn't a clean run"
      :negative_pause(key) => "the pause before {key} is negative"
      :not_altered(key) => "one of the altered bodies of {key} is the same as its own"
      :nothing_to_alter(key) =>
        "there's no other body to reuse {key} with, so list one in `altered`"
      :repeated_effect(key, effect) => "{key} was turned away as busy in the clean run, and being sent again repeated its effect {effect}"
      :refused(key) => "the handler refused {key} in the clean run, where no key is reused"
      :unanswered(key) => "{key} wasn't answered within the memory period in the clean run"
      :endless(key) => "{key} took more than max_steps steps in the clean run"
      :unfinished_worker(key) =>
        "the worker wasn't done within a memory period of answering {key} in the clean run"
      :endless_worker(key) =>
        "the worker took more than max_steps steps around {key} in the clean run"
      :nothing_checked(key) =>
        "every trial of {key} was skipped, since the memory period left it too little time"
    }
  }
}

// What happened to one request, from the worker's turn before it until the worker was done.
pub data Exchange<H: Handler> {
  request: Request<H.Body>,
  // The bodies that its key is to be reused with.
  other_bodies: List<H.Body>,
  handler_before: H,
  period: Period,
  answered_at: Duration,
  // When the worker was done after that.
  done_at: Duration,
  steps: Int,
  // From the answer until the worker was done.
  worker_steps: Int,
  reply: H.Reply,
  effects: List<H.Effect>,
  state_after: State,
  // The values that it or the worker changed once it was sent, even if they were changed back.
  changed: Set<Text>,
}

pub spec fn Exchange.is_for(self, key: Str, body: H.Body) -> Bool {
  key == @request.key and identical(body, @request.body)
}

// Whether this is the clean run's reply, or no answer at all.
pub spec fn Exchange.allows(self, answer: Answer<H.Reply>?) -> Bool {
  answer is none or (answer is some(:reply(reply)) and reply == @reply)
}

// Whether each request has a key of its own, and a period of the declared length.
pub spec fn is_valid<H: Handler>(clean: [Exchange<H>], limits: Limits) -> Bool {
  every at, exchange in clean {
    exchange.period.length == limits.memory
      and every earlier in 0..at { clean[earlier].request.key != exchange.request.key }
  }
}

pub fn run_clean<H: Handler>(
  handler: H,
  script: [Request<H.Body>],
  limits: Limits,
) -> List<Exchange<H>> fails ScriptError {
  claim if succeeds { is_valid(result, limits) }
  claim never fails ScriptError.nothing_checked(_)

  // No request is left out, and each has a key of its own and something to reuse it with.
  claim if succeeds {
    0 < script.size == result.size and every at, exchange in result {
      identical(exchange.request, script[at])
        and are_alterations<H>(exchange.other_bodies, script, script[at])
    }
  }

  if script.is_empty() { fail :empty }

  var run = Run.new(handler, 0s, limits), exchanges = List<Exchange<H>>()
  for request in script {
    if exchanges.any(earlier => earlier.request.key == request.key) {
      fail :repeated_key(request.key)
    }

    other_bodies = bodies_for_reuse<H>(script, request)
    exchanges.push(exchange(edit run, request, other_bodies, is_first: exchanges.is_empty()))
  }

  exchanges
}

// Whether there are some bodies, which differ from the request's own, and include all that it lists
// and the script's others.
spec fn are_alterations<H: Handler>(
  bodies: [H.Body],
  script: [Request<H.Body>],
  request: Request<H.Body>,
) -> Bool {
  bodies.size > 0
    and (every body in bodies { body != request.body })
    and (every body in request.altered { holds<H>(bodies, body) })
    and every other in script { other.body == request.body or holds<H>(bodies, other.body) }
}

// A body that holds a NaN isn't equal to itself.
spec fn holds<H: Handler>(bodies: [H.Body], body: H.Body) -> Bool {
  any held in bodies { held == body or identical(held, body) }
}

fn bodies_for_reuse<H: Handler>(script: [Request<H.Body>], request: Request<H.Body>) -> List<H.Body>
    fails ScriptError {
  claim if succeeds { are_alterations<H>(result, script, request) }

  if request.altered.has(request.body) { fail :not_altered(request.key) }

  var bodies = List<H.Body>()
  for body in request.altered { bodies.push_unique(body) }
  for other in script {
    if other.body != request.body { bodies.push_unique(other.body) }
  }

  // Otherwise a handler that never compares contents would pass.
  if bodies.is_empty() { fail :nothing_to_alter(request.key) }
  bodies
}

fn exchange<H: Handler>(
  edit run: Run<H>,
  request: Request<H.Body>,
  take other_bodies: List<H.Body>,
  is_first: Bool,
) -> Exchange<H> fails ScriptError {
  claim run.limits == old run.limits
  claim if succeeds {
    identical(result.request, request) and identical(result.other_bodies, old other_bodies)
  }

  // What's recorded is what the handler did.
  claim if succeeds {
    identical(result.handler_before, old run.handler) and result.state_after == run.handler.state()
  }

  claim if succeeds { run.has_finished_work() }
  claim if succeeds and (old run).has_taken_all() {
    run.has_taken_all() and every effect: H.Effect {
      copies(result.effects, effect)
        == copies(run.record.emitted, effect) - copies(old run.record.emitted, effect)
    }
  }

  claim if succeeds {
    every at in old run.record.past.size..run.record.past.size {
      result.is_for(run.record.past[at].key, run.record.past[at].body)
        and run.record.past[at].period == result.period
        and (run.record.past[at].answer is none
          or (run.record.past[at].answer is some(:reply(reply)) and identical(reply, result.reply)))
    }
  }

  // The period has the declared length, and starts when the request is first sent.
  claim if succeeds {
    result.period == Period { start: old run.now + request.pause, length: run.limits.memory }
  }

  if request.pause < 0s { fail :negative_pause(request.key) }

  run.wait_until(run.now + request.pause)
  handler_before = run.handler
  var client = run.first_client(request)
  endless = send_request(edit run, edit client, is_first)
  reply = clean_reply(client, run.effects, endless)
  answered_at = run.now
  is_done = run.wait_for_worker() catch Endless(_) { fail :endless_worker(request.key) }
  if not is_done { fail :unfinished_worker(request.key) }
  Exchange {
    request,
    other_bodies,
    handler_before,
    period: client.period,
    answered_at,
    done_at: run.now,
    steps: client.steps,
    worker_steps: run.worker_steps,
    reply,
    effects: run.take_effects(),
    state_after: run.handler.state(),
    changed: run.changed else panic("the changes were noted"),
  }
}

// Runs a request until it's answered or its period ends, unless it or the worker never stops.
fn send_request<H: Handler>(edit run: Run<H>, edit client: Client<H>, is_first: Bool) -> Endless? {
  {
    if not is_first { run.give_turn() }
    run.changed = Set<Text>()
    run.persist(edit client)
  } catch e {
    match e {
      Endless(endless) => return endless
      OutOfTime(_) => panic("a request is only run within the period that it starts")
    }
  }

  none
}

// Returns a request's reply, or fails with the first of its errors in this order.
fn clean_reply<H: Handler>(client: Client<H>, effects: [H.Effect], endless: Endless?) -> H.Reply
    fails ScriptError {
  // The trials are compared with this run, so none of them could show a repeat that it has too.
  if first_repeat(effects, client.attempt_ends) is some(effect) {
    fail :repeated_effect(client.key, "{effect}")
  }

  if endless is some(culprit) {
    if culprit.key is none { fail :endless_worker(client.key) }
    fail :endless(client.key)
  }

  answer = client.answer else fail :unanswered(client.key)
  :reply(reply) = answer else fail :refused(client.key)
  reply
}

// Returns the position of the last request that's answered within the target's memory period, with
// that much time to spare.
pub fn last_in_time<H: Handler>(clean: [Exchange<H>], target: Size, spare: Duration = 0s) -> Size {
  claim result < clean.size
  claim not clean[target].period.shortened(spare).is_over(clean[result].answered_at)
  claim every later in result + 1..clean.size {
    clean[target].period.shortened(spare).is_over(clean[later].answered_at)
  }

  period = clean[target].period.shortened(spare)
  clean.find_last_where(exchange => not period.is_over(exchange.answered_at))
    else panic("the target itself is answered with that much time to spare")
}

// Returns the position of the last request that's answered by that time, or the target's if no
// later one is.
pub fn last_answered_by<H: Handler>(clean: [Exchange<H>], target: Size, time: Duration) -> Size {
  claim result == target or (target < result < clean.size and clean[result].answered_at <= time)
  claim every later in result + 1..clean.size { clean[later].answered_at > time }

  for later in reverse target + 1..clean.size {
    if clean[later].answered_at <= time { return later }
  }

  target
}
