// Sends a script again from one request on, and compares what happens with the clean run.

import ./clean { Exchange, last_in_time }
import ./handler { Handler }
import ./judge { Problem, Snapshot, effect_problems, reply_problem, reuse_problems, state_problems }
import ./run { Answer, Client, Limits, Run }

// Ends a trial at the first comparison that shows problems, since later ones would only repeat
// them.
pub data Failed { problems: List<Problem> }

// Ends a trial in which a client went unanswered through no fault of the handler's.
pub data Unfair {}

pub type Replay<H: Handler> {
  pub run: Run<H>,
  clean: [Exchange<H>],
  // The position of the request that the trial disturbs.
  target: Size,
  // The requests before these positions have been sent, and have had their effects compared.
  sent: Size,
  compared: Size,
  problems: List<Problem> = [],
  // Whether an unfinished attempt is being held up while others run.
  is_holding: Bool = false,
  pub readonly has_sent_extra_copy: Bool = false,
}

// Starts just before the target, which the caller is to send.
pub fn Replay.new(clean: [Exchange<H>], target: Size, limits: Limits) -> Replay<H> {
  run = Run.new(clean[target].handler_before, clean[target].period.start, limits)
  Replay { run, clean, target, sent: target + 1, compared: target }
}

// Returns a client with an exact copy of the target.
pub fn Replay.client(self) -> Client<H> {
  exchange = @clean[@target]
  Client { key: exchange.request.key, body: exchange.request.body, period: exchange.period }
}

// Sends the target, which has to get the clean run's reply.
pub fn Replay.send_copy(edit self) {
  var client = @client()
  @finish(edit client, @target)
}

// Sends the target, and returns its client once the attempt has taken that many steps.
pub fn Replay.start_copy(edit self, steps: Int, is_watched: Bool = false) -> Client<H> {
  var client = Client { ..@client(), pause_after: steps, is_watched }
  @run.persist(edit client)
  client.pause_after = none
  client
}

// Sends a duplicate, and returns its client after that many steps, or once it can take no more.
pub fn Replay.start_duplicate(edit self, steps: Int?) -> Client<H> {
  var client = Client { ..@client(), pause_after: steps }
  @run.advance(edit client)
  client.pause_after = none
  client
}

// Lets two copies finish, the first of them first if it can.
pub fn Replay.finish_both(edit self, edit first: Client<H>, edit second: Client<H>) {
  started = @run.now
  @run.persist_both(edit first, edit second)
  @judge_reply(first, @target, started)
  @judge_reply(second, @target, started)
}

// Holds one copy still while another finishes and the requests through `last` are answered, and
// then lets it go on.
pub fn Replay.overtake(edit self, edit slow: Client<H>, edit fast: Client<H>, last: Size) {
  @is_holding = true
  @finish(edit fast, @target)
  @send_through(last)
  @is_holding = false
  @finish(edit slow, @target)
}

pub fn Replay.crash_after(edit self, steps: Int) {
  _ = @start_copy(steps)
  @run.crash()
}

// Sends the target's key with different contents, once the target has been answered.
pub fn Replay.send_reuse(edit self, body: Size) {
  started = @run.now
  var impostor = @impostor(body)
  @run.persist(edit impostor)
  @judge_reuse(impostor, started)
}

pub type Winner = original | impostor

// Sends the target's key with different contents after the original has taken that many steps, and
// then lets the original go on, or sends it again if the handler has crashed.
pub fn Replay.contest(edit self, body: Size, steps: Int, crashes: Bool) -> Winner {
  var original = @start_copy(steps, is_watched: true), impostor = @impostor(body)
  was_finished = original.answer is not none
  if crashes {
    @run.crash()
    original = Client { ..original, stage: H.first_stage, answer: none }
    @run.persist(edit impostor)
  } else {
    @run.advance(edit impostor)
  }

  started = @run.now
  @run.persist_both(edit original, edit impostor)

  // The original may not have claimed its key yet, and then it's the one that has to be refused.
  gave_way = not was_finished and original.answer is some(:refused) and not original.had_effect
  if gave_way and impostor.answer is some(:reply(_)) { return :impostor }

  @judge_reuse(impostor, started)
  @judge_reply(original, @target, started)
  :original
}

// Returns a client with the target's key, and the body at that position in its `other_bodies`.
fn Replay.impostor(self, body: Size) -> Client<H> {
  Client { ..@client(), body: @clean[@target].other_bodies[body], is_watched: true }
}

fn Replay.judge_reuse(edit self, impostor: Client<H>, started: Duration) {
  @problems.append(reuse_problems(impostor.key, impostor.answer, impostor.had_effect))
  _ = @answer_of(impostor, started)
}

// Sends the later requests, up to and including the one at `last`.
pub fn Replay.send_through(edit self, last: Size) {
  while @sent <= last {
    position = @sent
    @run.wait_until(@clean[position].period.start)
    var client = @run.first_client(@clean[position].request)
    @finish(edit client, position)
    @sent += 1
  }
}

// Sends the later requests that fit in the target's memory period, and waits for its last moment.
pub fn Replay.go_to_last_moment(edit self) {
  @send_through(last_in_time(@clean, @target))
  @run.wait_until(@clean[@target].period.last_moment())
}

// Sends one more copy of the target, as late in the script as it can, in case the disturbance has
// damaged the key's record.
pub fn Replay.send_extra_copy(edit self) {
  @compare_each_through(last_in_time(@clean, @target))
  if @clean[@target].period.is_over(@run.now) { return }

  @has_sent_extra_copy = true
  @send_copy()
  @compare()
}

// Sends the rest of the script, since harm may only show in how later requests are handled.
pub fn Replay.send_rest(edit self) { @compare_each_through(@clean.size - 1) }

fn Replay.compare_each_through(edit self, last: Size) {
  for position in @sent..=last {
    @send_through(position)
    @compare()
  }
}

// Fails unless all that has happened so far matches the clean run.
pub fn Replay.compare(edit self) {
  @compare_effects()

  var history = List<Snapshot>()
  for exchange in @clean[@target..@sent] {
    history.push(Snapshot { key: exchange.request.key, state: exchange.state_after })
  }

  @problems.append(state_problems(history, @run.handler.state()))
  if not @problems.is_empty() { fail Failed { problems: @problems } }
}

fn Replay.compare_effects(edit self) {
  expected = effects_of(@clean[@compared..@sent])
  seen = @run.take_effects()
  if seen != expected {
    // The earlier effects matched. They're counted in, so that a repeat of one shows as doubled.
    earlier = effects_of(@clean[..@compared])
    @problems.append(effect_problems(earlier + expected, earlier + seen))
  }

  @compared = @sent
}

fn effects_of<H: Handler>(exchanges: [Exchange<H>]) -> List<H.Effect> {
  exchanges.flat_map(exchange => exchange.effects)
}

fn Replay.finish(edit self, edit client: Client<H>, position: Size) {
  started = @run.now
  @run.persist(edit client)
  @judge_reply(client, position, started)
}

fn Replay.judge_reply(edit self, client: Client<H>, position: Size, started: Duration) {
  answer = @answer_of(client, started)
  if reply_problem(client.key, @clean[position].reply, answer) is some(problem) {
    @problems.push(problem)
  }
}

// Ends the trial if a client that has been trying since `started` never got an answer.
fn Replay.answer_of(self, client: Client<H>, started: Duration) -> Answer<H.Reply> {
  if client.answer is some(answer) { return answer }

  // It's right to make others wait for an attempt that's held up. And a client that came late may
  // have run out of time during an ordinary wait.
  if @is_holding or client.period.is_over(started + client.period.length / 2) {
    if @problems.is_empty() { fail Unfair {} }
    fail Failed { problems: @problems }
  }

  detail = "{client.key} was still busy or waiting when its memory period ended"
  fail Failed { problems: @problems + [Problem { harm: :no_answer, detail }] }
}
