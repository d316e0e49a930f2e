// Sends a script again from one request on, and compares what happens with the clean run.

part replay/comparing, replay/contests, replay/period_claims, replay/racing, replay/retrying
part replay/reusing, replay/sequel, replay/timing, replay/worker_trials

import ./clean { Exchange, is_valid, last_answered_by, last_in_time }
import ./counts { copies, copies_add_up, miscounts }
import ./handler { Handler }
import ./judge {
  Problem, Snapshot, effect_problems, excess_problems, overwrites, reply_problem, reuse_problems,
  silence_problem, state_problems, value_problem, worker_problem,
}
import ./late { Forecasts, Outcome, damaged_names, late_problems, repeats_by_worker }
import ./leftovers { Ending, leftover_problem }
import ./period { Period }
import ./report { DoubtKind }
import ./run { Answer, Client, Endless, Limits, Meanwhile, Pause, Role, Run, OutOfTime, has_worker }
import ./states { changed_names }

// Ends a trial that has shown problems, since going on would only repeat them.
pub data FoundProblems {}

// Ends a trial that has been judged as far as it fairly can be, and can't pass.
pub type Skip =
  | unanswered_retry  // A late retry had no answer when the period ended.
  | different_ending  // It was answered, and may rightly have changed the outcome.
  | undecided_race    // The period ended while altered contents could still win.
  | late_request      // The next request would go otherwise just for being sent late.

// Why a trial is a doubt if it's skipped: what differed from the clean run, or who wasn't answered.
pub data Misgiving { kind: DoubtKind, problems: List<Problem> }

fn Misgiving.of_silence(kind: DoubtKind, take detail: Text) -> Misgiving {
  Misgiving { kind, problems: [Problem { harm: :no_answer, detail }] }
}

pub type Replay<H: Handler> {
  run: Run<H>,
  clean: [Exchange<H>],
  // The position of the request that the trial disturbs.
  target: Size,
  // The requests before these positions have been sent, and have had their effects compared.
  sent: Size,
  compared: Size,
  // How many exact copies of the target have been sent.
  copies: Int = 0,
  pub readonly problems: List<Problem> = [],
  pub readonly misgiving: Misgiving? = none,
  pub readonly has_sent_extra_copy: Bool = false,
  // For proofs: what a late retry's effects were judged on.
  late_runs: ProofOnly<LateRuns<H>?> = proof_only(none),
}
  claim @target <= @compared <= @sent <= @clean.size and @target < @sent

  // Effects are only taken from the run to be compared.
  claim if @problems.is_empty() {
    every effect: H.Effect {
      copies(@run.record.taken, effect) == clean_copies(@clean[@target..@compared], effect)
    }
  }

  // A problem is never forgotten.
  claim every method { (old @problems).is_prefix_of(@problems) }
  claim every method { @is_same_trial(old self) }

  // Each client is given its key's period. The moves that are handed a client claim that
  // themselves.
  claim every method except [finish, finish_both, give_head_start, overtake, send_behind] {
    if (old self).is_on_course() { @is_on_course() }
  }

pub spec fn Replay.is_of(self, clean: [Exchange<H>], target: Size, limits: Limits) -> Bool {
  identical(@clean, clean) and @target == target and @run.limits == limits
}

pub spec fn Replay.is_same_trial(self, other: Replay<H>) -> Bool {
  @is_of(other.clean, other.target, other.run.limits)
}

pub spec fn Replay.is_new(self) -> Bool {
  @problems.is_empty()
    and @run.effects.is_empty()
    and @run.record.taken.is_empty()
    and @run.record.past.is_empty()
    and @sent == @target + 1
}

// Whether a client is an exact copy of the target, with the same period.
pub spec fn Replay.is_copy(self, client: Client<H>) -> Bool {
  @is_sending(client, @target) and client.period == @clean[@target].period
}

// Whether a client is sending the request at that position, as the script has it.
pub spec fn Replay.is_sending(self, client: Client<H>, position: Int) -> Bool {
  0 <= position < @clean.size and @clean[position].is_for(client.key, client.body)
}

// Starts just before the target, which the caller is to send.
pub fn Replay.new(clean: [Exchange<H>], target: Size, limits: Limits) -> Replay<H> {
  var run = Run.new(clean[target].handler_before, clean[target].period.start, limits)
  if target > 0 {
    run.give_turn() catch Endless(_) { panic("this turn goes as it did in the clean run") }
  }

  Replay { run, clean, target, sent: target + 1, compared: target }
}

pub fn Replay.start_tracing(edit self) { @run.trace = [] }

pub fn Replay.trace(self) -> List<Text>? { @run.trace }

// Returns a client with an exact copy of the target.
fn Replay.client(edit self) -> Client<H> {
  @copies += 1
  @client_with(@clean[@target].request.body, :copy_number(@copies))
}

fn Replay.client_with(self, body: H.Body, role: Role) -> Client<H> {
  Client { key: @clean[@target].request.key, body, period: @clean[@target].period, role }
}

// Sends the target, which has to get the clean run's reply.
pub fn Replay.send_copy(edit self, meanwhile: Meanwhile = :nothing) {
  claim @has_judged_since(old self) or fails Endless(_)
  claim if fails FoundProblems(_) { not @problems.is_empty() }

  var client = @client()
  @finish(edit client, @target, meanwhile)
}

// Sends the target, and returns its client once the attempt is paused, however long it has to wait.
pub fn Replay.start_copy(edit self, pause: Pause, is_watched: Bool = false) -> Client<H> {
  claim @has_judged_since(old self) or fails Endless(_)
  claim identical(@run.record.taken, old @run.record.taken)
  claim @run.has_added_for(old @run, @clean[@target].request.key)
  claim if succeeds { @is_copy(result) and result.is_watched == is_watched }
  claim if succeeds { @run.has_served(old @run, result, result) }

  var client = Client { ..@client(), is_watched }
  @run.persist(edit client, pause)
  @judge_answer(client.answer, @target)
  client
}

pub fn Replay.crash_after(edit self, steps: Int) {
  _ = @start_copy(:after_steps(steps))
  @run.crash()
}

// Whether the state is as the clean run has it after the requests that have been sent.
fn Replay.has_clean_state(self) -> Bool { @run.handler.state() == @clean[@sent - 1].state_after }

// Sends the later requests, up to and including the one at `last`.
fn Replay.send_through(edit self, last: Size, meanwhile: Meanwhile = :nothing) {
  claim @has_judged_since(old self) or fails Endless(_)
  claim if succeeds { @sent > last }
  claim if fails FoundProblems(_) { not @problems.is_empty() }

  while @sent <= last {
    invariant @has_judged_since(old self)

    position = @sent
    var client = @next_client()
    @finish(edit client, position, meanwhile)
  }
}

fn Replay.next_client(edit self) -> Client<H> {
  claim @run.has_only_worked(old @run) and @sent == old @sent + 1
  claim if succeeds {
    result.period.start == @run.now and @is_sending(result, old @sent)
  }

  claim if succeeds and (old self).is_on_course() { @has_right_period(result) }

  exchange = @clean[@sent]
  @sent += 1
  @run.work_until(exchange.period.start)
  @run.first_client(exchange.request)
}

pub spec fn Replay.has_finished_work(self) -> Bool { @run.has_finished_work() }

pub spec fn Replay.has_sent_all(self) -> Bool { @sent == @clean.size }

// Whether no problem has been found, and nothing is yet to be compared or left to the worker.
pub spec fn Replay.is_settled(self) -> Bool {
  @problems.is_empty() and @matches_clean_run() and @run.has_finished_work()
}

fn Replay.finish(
  edit self,
  edit client: Client<H>,
  position: Size,
  meanwhile: Meanwhile = :nothing,
) {
  claim if (old self).is_on_course() and (old self).has_right_period(old client) { @is_on_course() }
  claim if @is_sending(old client, position) { @has_judged_since(old self) or fails Endless(_) }
  claim if fails FoundProblems(_) { not @problems.is_empty() }

  started = @run.now
  @run.persist(edit client, meanwhile: meanwhile)
  @judge_answer(client.answer, position)
  @stop_if_unanswered(client, started, meanwhile)
}
