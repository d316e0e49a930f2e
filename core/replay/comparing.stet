// Where a replay is compared with the clean run.

part of replay

// How often the clean run had an effect during those exchanges.
spec fn clean_copies<H: Handler>(exchanges: [Exchange<H>], effect: H.Effect) -> Int {
  exchanges.sum(exchange => copies(exchange.effects, effect))
}

// Whether each effect of the whole trial happened exactly as often as in the clean run.
pub spec fn Replay.has_clean_effects(self) -> Bool {
  every effect: H.Effect {
    copies(@run.record.emitted, effect) == clean_copies(@clean[@target..@sent], effect)
  }
}

// Whether these are all of the effects that the handler and its worker have reported, in any order.
spec fn Replay.has_emitted(self, effects: [H.Effect]) -> Bool {
  every effect: H.Effect {
    copies(effects, effect) == copies(@run.record.emitted, effect)
  }
}

pub spec fn Replay.has_no_extra_effect(self) -> Bool {
  every effect: H.Effect {
    copies(@run.record.emitted, effect) <= clean_copies(@clean[@target..@sent], effect)
  }
}

// Whether the effects and the state are as the clean run has them after the same requests.
pub spec fn Replay.matches_clean_run(self) -> Bool {
  @has_clean_effects() and every name: Text {
    @run.handler.state().get(name) == @clean[@sent - 1].state_after.get(name)
  }
}

// Whether a step was for the target's key, with one of the bodies that it's to be reused with.
spec fn Replay.is_altered(self, key: Str, body: H.Body) -> Bool {
  key == @clean[@target].request.key
    and any other in @clean[@target].other_bodies { identical(body, other) }
}

// Whether each step was either for one of the script's requests, and gave no answer but the clean
// run's, or else for altered contents, and had no effect and gave no reply.
pub spec fn Replay.has_right_steps(self) -> Bool {
  every step in @run.record.past {
    (any exchange in @clean {
      exchange.is_for(step.key, step.body) and exchange.allows(step.answer)
    }) or (@is_altered(step.key, step.body) and step.is_harmless())
  }
}

// Whether any step that wasn't right has led to a problem.
pub spec fn Replay.has_missed_nothing(self) -> Bool {
  @has_right_steps() or not @problems.is_empty()
}

spec fn Replay.has_judged_since(self, earlier: Replay<H>) -> Bool {
  @has_missed_nothing() or not earlier.has_missed_nothing()
}

// Waits for the worker, and fails unless all that has happened by then matches the clean run.
fn Replay.compare(edit self, meanwhile: Meanwhile = :nothing) {
  claim if succeeds { @is_settled() }
  claim if not has_worker<H>() {
    succeeds == ((old @problems).is_empty() and (old self).matches_clean_run())
  }

  claim if fails FoundProblems(_) { not @problems.is_empty() }
  claim @has_judged_since(old self)

  @await_worker(meanwhile)
  @compare_now()
}

// Ends the trial if the worker is never done.
fn Replay.await_worker(edit self, meanwhile: Meanwhile = :nothing) {
  claim @run.has_only_worked(old @run)
  claim if succeeds { @run.has_finished_work() }
  claim if not has_worker<H>() { succeeds and identical(self, old self) }
  claim if fails FoundProblems(_) { not @problems.is_empty() }

  if @run.wait_for_worker() { return }
  if is_in_the_way(meanwhile) { fail OutOfTime {} }

  @problems.push(worker_problem())
  @judge_unfinished()
  fail FoundProblems {}
}

fn Replay.compare_now(edit self) {
  claim succeeds == ((old @problems).is_empty() and (old self).matches_clean_run())
  claim succeeds == @problems.is_empty()
  claim @has_judged_since(old self)
  claim if succeeds { @matches_clean_run() }

  @compare_effects()
  @problems.append(state_problems(@history(), @run.handler.state()))
  if not @problems.is_empty() { fail FoundProblems {} }
}

fn Replay.history(self) -> List<Snapshot> {
  var history = List<Snapshot>()
  for exchange in @clean[@target..@sent] {
    history.push(Snapshot { key: exchange.request.key, state: exchange.state_after })
  }

  history
}

fn Replay.compare_effects(edit self) {
  claim @problems.is_empty() == ((old @problems).is_empty() and (old self).has_clean_effects())

  expected = effects_of(@clean[@compared..@sent])
  seen = @run.take_effects()
  if seen != expected {
    @problems.append(effect_problems(effects_of(@clean[..@compared]), expected, seen))
  }

  @compared = @sent
}

// Judges a trial that ran out of time. Its work may be half done, but an effect that has happened
// too often can't be taken back.
pub fn Replay.judge_unfinished(edit self) {
  claim @problems.is_empty() == ((old @problems).is_empty() and @has_no_extra_effect())

  expected = effects_of(@clean[@compared..@sent])
  @problems.append(excess_problems(effects_of(@clean[..@compared]), expected, @run.all_effects()))
}

pub fn Replay.judge_endless(edit self, endless: Endless) {
  name = endless.key else "the worker"
  detail = "{name} was still running after {endless.max_steps} steps (max_steps)"
  @problems.push(Problem { harm: :no_answer, detail })
}

fn effects_of<H: Handler>(exchanges: [Exchange<H>]) -> List<H.Effect> {
  claim every effect: H.Effect { copies(result, effect) == clean_copies(exchanges, effect) }

  exchanges.flat_map(exchange => exchange.effects)
}

// Judges an answer to the request at that position, if there is one yet. Each move does that before
// it returns, so an answer may be judged twice.
fn Replay.judge_answer(edit self, answer: Answer<H.Reply>?, position: Size) {
  claim @problems.is_empty()
    == ((old @problems).is_empty() and (answer is none or @clean[position].allows(answer)))

  given = answer else return
  exchange = @clean[position]
  if reply_problem(exchange.request.key, exchange.reply, given) is some(problem) {
    @problems.push_unique(problem)
  }
}

// Ends the trial if a client that has been trying since `started` never got an answer. So each
// answer that was given has to be judged first.
fn Replay.stop_if_unanswered(
  edit self,
  client: Client<H>,
  started: Duration,
  meanwhile: Meanwhile = :nothing,
) {
  if client.answer is not none { return }
  if excuses_silence(client.period, started, meanwhile) { fail OutOfTime {} }

  @problems.push(silence_problem(client.key))
  fail FoundProblems {}
}

// A client that came late may have run out of time during an ordinary wait.
fn excuses_silence(period: Period, started: Duration, meanwhile: Meanwhile) -> Bool {
  is_in_the_way(meanwhile) or not period.is_early(started)
}

// It's right to wait for whatever the trial itself is holding up.
table is_in_the_way(meanwhile: Meanwhile) -> Bool {
  :another_is_held or :no_worker_runs => true
  :nothing or :job_is_running         => false
}
