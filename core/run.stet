// Runs a handler a step at a time, on behalf of clients.

part run/worker_turns

import ./counts { copies, copies_add_up }
import ./handler { Call, Handler, Request, Worker, WorkerCall }
import ./leftovers { Ending }
import ./pacing { Pacing }
import ./period { Period }
import ./states { State, changed_names }
import ./trace { describe_crash, describe_step, describe_work }

pub type Answer<Reply: Owned> = reply(Reply) | refused

// Which sending of a key this is. The original is copy 1, and an impostor has different contents.
pub type Role = copy_number(Int) | impostor

// Where an attempt is held still. Its client's steps include those that were blocked.
pub type Pause =
  | after_steps(Int)         // If the last of them was blocked, the worker first has its turn.
  | before_turn(steps: Int)  // The same, but ahead of that turn.
  | at_depth(Int)            // Once the attempt has gone on to a next stage that many times.

// What else is going on while a client is served, or the worker is waited for.
pub type Meanwhile =
  | nothing
  | another_is_held  // An attempt, or the first of two workers, is stalled or was left half done.
  | no_worker_runs   // The only worker is stalled, so it gets no turns.
  | job_is_running   // The worker is partway through the job of the client's key.

// Someone who has sent a request, and the attempt that the handler is making at it.
pub data Client<H: Handler> {
  key: Text,
  body: H.Body,
  period: Period,
  role: Role = :copy_number(1),
  stage: H.Stage = H.first_stage,
  answer: Answer<H.Reply>? = none,
  steps: Int = 0,
  // How many times this attempt has gone on to a next stage, and the most that any of them has.
  depth: Int = 0,
  furthest: Int = 0,
  // How many effects the run held each time that an attempt was turned away as busy.
  attempt_ends: List<Size> = [],
  // Whether any of its steps has had an outside effect or changed the state. That can only be
  // relied on if the client is watched, since reading the state at every step is slow.
  is_watched: Bool = false,
  had_effect: Bool = false,
}

fn Client.is_paused(self, pause: Pause?) -> Bool {
  match pause {
    none => false
    some(:after_steps(steps) | :before_turn(steps)) => @steps == steps
    some(:at_depth(depth)) => @depth == depth
  }
}

fn Client.name(self) -> Text {
  match @role {
    :copy_number(1) => @key
    :copy_number(number) => "{@key} (copy {number})"
    :impostor => "{@key} (altered)"
  }
}

// Whether this is the same client later on, with nothing forgotten.
pub spec fn Client.continues(self, earlier: Client<H>) -> Bool {
  @key == earlier.key
    and identical(@body, earlier.body)
    and @period == earlier.period
    and @is_watched == earlier.is_watched
    and (@had_effect or not earlier.had_effect)
    and (earlier.answer is none or identical(@answer, earlier.answer))
}

// What the handler was given in one step, and what it did. Only proofs keep these.
pub spec data PastStep<H: Handler> {
  key: Text,
  body: H.Body,
  period: Period,
  at: Duration,
  effects: List<H.Effect>,
  // This is known whether or not the client was watched.
  changed_state: Bool,
  answer: Answer<H.Reply>?,
}

spec fn PastStep.had_effect(self) -> Bool { not @effects.is_empty() or @changed_state }

pub spec fn PastStep.is_harmless(self) -> Bool {
  not @had_effect() and @answer is not some(:reply(_))
}

// Whether a step was this client's, and the client shows what came of it.
pub spec fn Client.shows(self, step: PastStep<H>) -> Bool {
  step.key == @key
    and identical(step.body, @body)
    and step.period == @period
    and (step.answer is none or identical(step.answer, @answer))
    and (@had_effect or not (@is_watched and step.had_effect()))
}

// An attempt went past the limit on its steps. The worker has no key.
pub data Endless { key: Text?, max_steps: Int }

// A key's memory period ended before the trial could go on, and the handler isn't to blame for
// that.
pub data OutOfTime {}

pub data Limits { memory: Duration, max_steps: Int } where memory > 0s

// What proofs know of a run: every request's step, every effect that the handler has reported, and
// those of the effects that have been taken.
pub spec data Record<H: Handler> {
  past: List<PastStep<H>> = [],
  emitted: List<H.Effect> = [],
  taken: List<H.Effect> = [],
  // Whether the last thing that the handler did was for its worker to say that it's done.
  ends_with_done: Bool = false,
}

pub type Run<H: Handler> {
  pub readonly handler: H,
  pub readonly now: Duration,
  pub readonly limits: Limits,
  // Those that haven't been taken yet: the requests', and the worker's.
  pub readonly effects: List<H.Effect> = [],
  pub readonly worker_effects: List<H.Effect> = [],
  // The workers that take turns, which is none if the handler has none.
  pub readonly workers: List<Shift<H>>,
  // When they last had a turn, unless something else has happened since.
  pub readonly last_turn: Duration? = none,
  // How many steps they've taken since a request took one, or the handler crashed.
  pub readonly worker_steps: Int = 0,
  // A line for each step, if this starts as a list.
  pub trace: List<Text>? = none,
  // The name of each value that a step has changed, if this starts as a set.
  pub changed: Set<Text>? = none,
  pub readonly record: ProofOnly<Record<H>> = proof_only(Record {}),
} where now >= 0s
  claim every effect: H.Effect {
    copies(@record.emitted, effect)
      == copies(@record.taken, effect) + copies(@effects, effect) + copies(@worker_effects, effect)
  }

  claim if @record.taken.is_empty() and @worker_effects.is_empty() {
    identical(@record.emitted, @effects)
  }

  claim if has_worker<H>() { not @workers.is_empty() }
  claim if has_worker<H>()
      and @last_turn is not none
      and (every worker in @workers { worker.is_done }) {
        @record.ends_with_done
      }

  claim every step in @record.past { not step.period.is_over(step.at) }
  claim every method except [take_effects] { identical(@record.taken, old @record.taken) }

// Whether the steps since `earlier` were all those clients'.
pub spec fn Run.has_served(self, earlier: Run<H>, first: Client<H>, second: Client<H>) -> Bool {
  earlier.now <= @now
    and earlier.record.past.size <= @record.past.size
    and (every at in 0..earlier.record.past.size {
      identical(@record.past[at], earlier.record.past[at])
    })
    and every at in earlier.record.past.size..@record.past.size {
      earlier.now <= @record.past[at].at
        and (first.shows(@record.past[at]) or second.shows(@record.past[at]))
    }
}

// Whether no step has been taken since `earlier` if the period was over by then, and if it wasn't,
// whether it still isn't.
pub spec fn Run.has_kept_time(self, earlier: Run<H>, period: Period, is_out_of_time: Bool) -> Bool {
  if period.is_over(earlier.now) {
    @record.past.size == earlier.record.past.size and @now == earlier.now
  } else {
    not period.is_over(@now) and not is_out_of_time
  }
}

// How often the steps for that key have had an effect.
pub spec fn Run.copies_for(self, key: Str, effect: H.Effect) -> Int {
  @record.past.sum(step => if step.key == key { copies(step.effects, effect) } else { 0 })
}

// Whether effects have only been added since `earlier`, and all by the steps for that key.
pub spec fn Run.has_added_for(self, earlier: Run<H>, key: Str) -> Bool {
  earlier.effects.is_prefix_of(@effects) and every effect: H.Effect {
    added = copies(@effects, effect) - copies(earlier.effects, effect)
    every other: Text {
      @copies_for(other, effect)
        == earlier.copies_for(other, effect) + if other == key { added } else { 0 }
    }
  }
}

pub fn Run.new(take handler: H, now: Duration, limits: Limits) -> Run<H> {
  Run { handler, now, limits, workers: starting_workers<H>() }
}

// Moves the clock on, unless it's already later.
pub fn Run.wait_until(edit self, time: Duration) { @now = max(@now, time) }

// Returns a client for a key that arrives now for the first time.
pub fn Run.first_client(self, request: Request<H.Body>) -> Client<H> {
  period = Period { start: @now, length: @limits.memory }
  Client { key: request.key, body: request.body, period }
}

// Runs a client's attempt until it's answered, paused or blocked. Unless it's just paused, the
// worker then has a turn.
pub fn Run.advance(
  edit self,
  edit client: Client<H>,
  pause: Pause? = none,
  meanwhile: Meanwhile = :nothing,
) {
  claim client.continues(old client) and @has_served(old self, client, client)
  claim @has_added_for(old self, client.key)
  claim if client.period.is_over(@now) {
    @record.past.size == old @record.past.size
  } else {
    never fails OutOfTime(_)
  }

  var taken = 0
  while client.answer is none and not client.is_paused(pause) {
    if taken >= @limits.max_steps {
      fail Endless { key: client.key, max_steps: @limits.max_steps }
    }

    progress = @step(edit client)

    // An attempt that's paused at its last step hasn't sent its answer, so a crash can come first.
    is_turn_due = match progress {
      :blocked => pause != :before_turn(client.steps)
      :moved => client.answer is not none and not client.is_paused(pause)
    }

    if is_turn_due and meanwhile != :no_worker_runs { @give_turn() }
    if progress is :blocked { return }
    taken += 1
  }
}

// Tries again whenever the client is blocked, for as long as its key's memory period lasts.
pub fn Run.persist(
  edit self,
  edit client: Client<H>,
  pause: Pause? = none,
  meanwhile: Meanwhile = :nothing,
) {
  @persist_through(edit client, client.period, pause, meanwhile)
}

// Does the same, but only for as long as that period lasts.
pub fn Run.persist_through(
  edit self,
  edit client: Client<H>,
  period: Period,
  pause: Pause? = none,
  meanwhile: Meanwhile = :nothing,
) {
  claim client.continues(old client) and @has_served(old self, client, client)
  claim @has_added_for(old self, client.key)
  claim if period == client.period { @has_kept_time(old self, period, fails OutOfTime(_)) }

  var pacing = Pacing.new()
  loop {
    invariant if period == client.period { @has_kept_time(old self, period, false) }

    @advance(edit client, pause, meanwhile)
    if client.answer is not none or client.is_paused(pause) { return }

    // If it waits for a job, the worker only gets a turn after each of its tries. Ever longer
    // delays would leave too few for a job with many waits, so the worker's progress counts too.
    progress = client.furthest + if meanwhile == :job_is_running { @worker_progress() } else { 0 }
    if not @back_off(edit pacing, period, progress) { return }
  }
}

// Does the same for two clients of one key, which may be blocking each other.
pub fn Run.persist_both(edit self, edit first: Client<H>, edit second: Client<H>) {
  claim first.continues(old first) and second.continues(old second)
  claim @has_served(old self, first, second)
  claim if first.period == second.period {
    @has_kept_time(old self, first.period, fails OutOfTime(_))
  }

  var pacing = Pacing.new()
  loop {
    invariant @has_served(old self, first, second)
    invariant if first.period == second.period { @has_kept_time(old self, first.period, false) }

    @advance(edit first)
    @advance(edit second)
    if first.answer is not none or second.answer is not none { break }
    if not @back_off(edit pacing, first.period, first.furthest + second.furthest) { return }
  }

  @persist(edit first)
  @persist(edit second)
}

pub fn Run.crash(edit self) {
  before = @handler.state()
  @handler.restart()
  @record = proof_only(Record { ..@record, ends_with_done: false })
  @workers = starting_workers<H>()
  @last_turn = none
  @worker_steps = 0
  if edit @trace is some(lines) {
    lines.push("{@now}: {describe_crash(before, @handler.state())}")
  }
}

// Returns false if there's no time left.
fn Run.back_off(edit self, edit pacing: Pacing, period: Period, progress: Int) -> Bool {
  // An attempt that polls in a loop keeps getting further, and would try every second for ever.
  @now = pacing.next_try(@now, period, min(progress, @limits.max_steps)) else return false
  true
}

pub spec fn Run.has_taken_all(self) -> Bool { @effects.is_empty() and @worker_effects.is_empty() }

// Returns the effects that haven't been taken yet.
pub fn Run.all_effects(self) -> List<H.Effect> {
  claim every effect: H.Effect {
    copies(result, effect) == copies(@effects, effect) + copies(@worker_effects, effect)
  }

  @effects + @worker_effects
}

// Returns the effects since the last call.
pub fn Run.take_effects(edit self) -> List<H.Effect> {
  @record = proof_only(Record { ..@record, taken: @record.emitted })
  var effects = replace(edit @effects, [])
  effects.append(replace(edit @worker_effects, []))
  effects
}

// Whether each step's changes of state are written down, whoever takes it.
fn Run.notes_changes(self) -> Bool { @trace is not none or @changed is not none }

type Progress = moved | blocked

// This is the only place where the handler takes a step for a request.
fn Run.step(edit self, edit client: Client<H>) -> Progress fails OutOfTime {
  claim fails
    == (old @now.micros() >= old client.period.start.micros() + old client.period.length.micros())
  claim if fails { identical(self, old self) and identical(client, old client) }

  // No effect or change of state by a watched client goes unnoticed, or is forgotten later.
  claim if succeeds and old client.is_watched {
    client.had_effect
      == (old client.had_effect
        or @effects.size > old @effects.size
        or @handler.state() != (old @handler).state())
  }

  claim @has_added_for(old self, client.key)
  claim if old client.answer is none {
    client.continues(old client) and @has_served(old self, client, client)
  }

  if client.period.is_over(@now) { fail OutOfTime {} }

  var call = Call<H.Body, H.Effect>.new(copy client.key, copy client.body, @now)
  before: State? = if client.is_watched or @notes_changes() { @handler.state() } else { none }
  spec given = call
  spec state_before = @handler.state()
  step = @handler.step(edit call, client.stage)
  prove every effect: H.Effect {
    copies(@record.emitted + call.effects, effect)
      == copies(@record.emitted, effect) + copies(call.effects, effect)
  } by {
    copies_add_up(@record.emitted, call.effects, effect)
  }

  spec past_step = PastStep<H> {
    key: given.key,
    body: given.body,
    period: client.period,
    at: given.now,
    effects: call.effects,
    changed_state: @handler.state() != state_before,
    answer: match step {
      :reply(reply) => :reply(reply)
      :refuse => :refused
      :next(_) | :wait | :busy => none
    },
  }

  @record = proof_only(
    Record {
      ..@record,
      past: @record.past + [past_step],
      emitted: @record.emitted + call.effects,
      ends_with_done: false,
    }
  )

  if before is some(state) {
    after = @handler.state()
    if not call.effects.is_empty() or after != state { client.had_effect = true }
    if edit @changed is some(names) { names.add_all(changed_names(state, after)) }
    if edit @trace is some(lines) {
      actions = describe_step(call.effects, state, after, step)
      lines.push("{@now}: {client.name()} at {client.stage}: {actions}")
    }
  }

  @effects.extend(call.effects)
  @last_turn = none
  @worker_steps = 0
  client.steps += 1
  match take step {
    :next(stage) => {
      client.stage = stage
      client.depth += 1
      client.furthest = max(client.furthest, client.depth)
    }
    :reply(reply) => client.answer = :reply(reply)
    :refuse => client.answer = :refused
    :wait => return :blocked
    :busy => {
      client.stage = H.first_stage
      client.depth = 0
      client.attempt_ends.push(@effects.size)
      return :blocked
    }
  }

  :moved
}
