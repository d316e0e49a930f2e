// Runs a handler a step at a time, on behalf of clients.

import ./handler { Call, Handler, Request }
import ./period { Period }
import ./states { State }
import ./trace { describe_crash, describe_step }

// How long a blocked client waits. It doubles with each try, so that a long lease takes few tries.
const first_delay = 1s

pub type Answer<Reply: Owned> = reply(Reply) | refused

// Which sending of a key this is. The original is copy 1, and an impostor has different contents.
pub type Role = copy_number(Int) | impostor

// Someone who has sent a request, and the attempt that the handler is making at it.
pub data Client<H: Handler> {
  key: Text,
  body: H.Body,
  period: Period,
  role: Role = :copy_number(1),
  stage: H.Stage = H.first_stage,
  answer: Answer<H.Reply>? = none,
  steps: Int = 0,
  // If this is set, the attempt is held still once it has taken that many steps.
  pause_after: Int? = none,
  // Whether any of its steps has had an outside effect or changed the state. That can only be
  // relied on if the client is watched, since reading the state at every step is slow.
  is_watched: Bool = false,
  had_effect: Bool = false,
}

pub fn Client.is_active(self) -> Bool { @answer is none and @pause_after != @steps }

fn Client.name(self) -> Text {
  match @role {
    :copy_number(1) => @key
    :copy_number(number) => "{@key} (copy {number})"
    :impostor => "{@key} (altered)"
  }
}

// An attempt went past the limit on its steps.
pub data Endless { key: Text, max_steps: Int }

// A trial could only go on after a key's memory period, which would be unfair to the handler.
pub data TooLate {}

pub data Limits { memory: Duration, max_steps: Int } where memory > 0s

pub type Run<H: Handler> {
  pub readonly handler: H,
  pub readonly now: Duration,
  pub readonly limits: Limits,
  // Those that haven't been taken yet.
  pub readonly effects: List<H.Effect> = [],
  // A line for each step, if this starts as a list.
  pub trace: List<Text>? = none,
  // For proofs: every effect that the handler has reported, and those that have been taken.
  pub readonly emitted: ProofOnly<List<H.Effect>> = proof_only([]),
  pub readonly taken: ProofOnly<List<H.Effect>> = proof_only([]),
} where now >= 0s
  claim identical(@emitted, @taken + @effects)

pub fn Run.new(take handler: H, now: Duration, limits: Limits) -> Run<H> {
  Run { handler, now, limits }
}

// Moves the clock on, unless it's already later.
pub fn Run.wait_until(edit self, time: Duration) { @now = max(@now, time) }

// Returns a client for a key that arrives now for the first time.
pub fn Run.first_client(self, request: Request<H.Body>) -> Client<H> {
  period = Period { start: @now, length: @limits.memory }
  Client { key: request.key, body: request.body, period }
}

// Runs a client's attempt until it's answered, paused or blocked.
pub fn Run.advance(edit self, edit client: Client<H>) {
  var taken = 0
  while client.is_active() {
    if taken >= @limits.max_steps {
      fail Endless { key: client.key, max_steps: @limits.max_steps }
    }

    if @step(edit client) is :blocked { return }
    taken += 1
  }
}

// Tries again whenever the client is blocked, for as long as its key's memory period lasts.
pub fn Run.persist(edit self, edit client: Client<H>) {
  @persist_through(edit client, client.period)
}

// Does the same, but only for as long as that period lasts.
pub fn Run.persist_through(edit self, edit client: Client<H>, period: Period) {
  var delay = first_delay
  loop {
    @advance(edit client)
    if not client.is_active() or not @back_off(edit delay, period) { return }
  }
}

// Does the same for two clients of one key, which may be blocking each other.
pub fn Run.persist_both(edit self, edit first: Client<H>, edit second: Client<H>) {
  var delay = first_delay
  loop {
    @advance(edit first)
    @advance(edit second)
    if not first.is_active() or not second.is_active() { break }
    if not @back_off(edit delay, first.period) { return }
  }

  @persist(edit first)
  @persist(edit second)
}

pub fn Run.crash(edit self) {
  before = @handler.state()
  @handler.restart()
  if edit @trace is some(lines) {
    lines.push("{@now}: {describe_crash(before, @handler.state())}")
  }
}

// Returns false if there's no time left.
fn Run.back_off(edit self, edit delay: Duration, period: Period) -> Bool {
  if @now >= period.last_moment() { return false }
  @now = min(@now + delay, period.last_moment())
  delay = delay * 2
  true
}

// Returns the effects since the last call.
pub fn Run.take_effects(edit self) -> List<H.Effect> {
  @taken = proof_only(@emitted)
  replace(edit @effects, [])
}

type Progress = moved | blocked

// This is the only place where the handler takes a step.
fn Run.step(edit self, edit client: Client<H>) -> Progress fails TooLate {
  claim fails
    == (old @now.micros() >= old client.period.start.micros() + old client.period.length.micros())
  claim if fails { identical(self, old self) and identical(client, old client) }

  // No effect or change of state by a watched client goes unnoticed, or is forgotten later.
  claim if succeeds and old client.is_watched {
    client.had_effect
      == (old client.had_effect
        or @effects.size > old @effects.size
        or @handler.state() != (old @handler).state())
  }

  if client.period.is_over(@now) { fail TooLate {} }

  var call = Call<H.Body, H.Effect>.new(copy client.key, copy client.body, @now)
  before: State? = if client.is_watched or @trace is not none { @handler.state() } else { none }
  step = @handler.step(edit call, client.stage)
  @emitted = proof_only(@emitted + call.effects)
  if before is some(state) {
    after = @handler.state()
    if not call.effects.is_empty() or after != state { client.had_effect = true }
    if edit @trace is some(lines) {
      actions = describe_step(call.effects, state, after, step)
      lines.push("{@now}: {client.name()} at {client.stage}: {actions}")
    }
  }

  @effects.extend(call.effects)
  client.steps += 1
  match take step {
    :next(stage) => client.stage = stage
    :reply(reply) => client.answer = :reply(reply)
    :refuse => client.answer = :refused
    :wait => return :blocked
    :busy => {
      client.stage = H.first_stage
      return :blocked
    }
  }

  :moved
}
