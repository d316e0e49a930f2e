// The moves of a replay that retry a crashed request late.

part of replay

spec data LateRuns<H: Handler> {
  clean: Outcome<H.Reply, H.Effect>,
  reordered: Outcome<H.Reply, H.Effect>,
  seen: Outcome<H.Reply, H.Effect>,
}

// Whether the effects are the clean run's, both in all and for the target, or else have been put to
// the rule for late retries, which didn't blame them.
pub spec fn Replay.is_excused(self) -> Bool {
  if @late_runs is some(runs) and @is_clean_outcome(runs.clean) and @has_outcome(runs.seen) {
    runs.seen.is_blameless(runs.clean, runs.reordered)
  } else {
    @has_clean_effects() and @has_own_effects(@clean[@target].effects)
  }
}

// Whether these are the effects that the handler has reported, in all and for the target.
spec fn Replay.has_outcome(self, outcome: Outcome<H.Reply, H.Effect>) -> Bool {
  @has_emitted(outcome.effects) and @has_own_effects(outcome.own)
}

spec fn Replay.has_own_effects(self, own: [H.Effect]) -> Bool {
  every effect: H.Effect {
    copies(own, effect) == @run.copies_for(@clean[@target].request.key, effect)
  }
}

spec fn Replay.is_clean_outcome(self, outcome: Outcome<H.Reply, H.Effect>) -> Bool {
  identical(outcome.own, @clean[@target].effects) and every effect: H.Effect {
    copies(outcome.effects, effect) == clean_copies(@clean[@target..@sent], effect)
  }
}

// Crashes the handler after that many steps, and lets the later requests that are due go before the
// target's retry. The trial only passes if it matches the clean run, and is skipped if it differs
// in ways that finishing late may explain.
pub fn Replay.retry_late(edit self, steps: Int, timing: CrashTiming) {
  claim if succeeds and (old self).is_new() { @is_settled() and @has_right_steps() }

  // Whether it then passes or is skipped, its effects have been judged.
  claim if (old self).is_new() and is_valid(@clean, @run.limits) and @problems.is_empty() {
    if succeeds or fails Skip(_) { @is_excused() }
  }

  claim if fails FoundProblems(_) { not @problems.is_empty() }

  retry = @play_late_retry(steps, timing)
  @judge_late_retry(retry)
}

// What was seen while a late retry was played.
data LateRetry<H: Handler> {
  // Whether the crash came after the target's last step.
  had_finished: Bool,
  sent_at: Duration,
  // Whether a later request was still blocked then.
  is_behind_blocked_request: Bool,
  // The values that it could overwrite.
  newer_work: Set<Text>,
  forecasts: Forecasts<H.Effect>,
  seen: Outcome<H.Reply, H.Effect>,
}

fn Replay.play_late_retry(edit self, steps: Int, timing: CrashTiming) -> LateRetry<H> {
  // What it returns is what the handler did.
  claim if succeeds and (old self).is_new() { @has_emitted(result.seen.effects) }
  claim if succeeds and (old self).is_new() and is_valid(@clean, @run.limits) {
    @has_outcome(result.seen)
  }

  claim if succeeds and (old self).is_new() and @are_right(result.seen.answers, @target) {
    @has_missed_nothing()
  }

  @crash_after(steps)
  spec crashed_at = @run.now
  schedule = @schedule(timing)
  after_crash = @forecast()

  // If the crashed attempt's writes weren't all in place, the retry is right to make them late.
  // The worker has until the next request to make them.
  if @sent <= schedule.last { @run.work_until(@clean[@sent].period.start) }
  had_written = @has_clean_writes()
  ahead = @send_ahead(schedule)
  var newer_work = if had_written { @newer_work() } else { Set<Text>() }

  // The worker's turn may finish the newer work, or may be what overwrites it.
  if schedule.due is some(time) {
    @run.work_until(time)
    if has_worker<H>() and had_written { newer_work.add_all(@newer_work()) }
  }

  // The retry is never sent before its delay is up.
  prove if timing is :after_delay(delay) { @has_waited(crashed_at, delay) }
  sent_at = @run.now
  forecasts = Forecasts { after_crash, before_retry: @forecast() }
  seen = @send_behind(ahead, @client())
  LateRetry {
    had_finished: steps == @clean[@target].steps,
    sent_at,
    is_behind_blocked_request: not ahead.is_answered(),
    newer_work,
    forecasts,
    seen,
  }
}

// Ends the trial, unless it matches the clean run.
fn Replay.judge_late_retry(edit self, retry: LateRetry<H>) {
  claim identical(@run.record.past, old @run.record.past)
  claim if succeeds { @are_right(retry.seen.answers, @target) }
  claim if succeeds and (old self).has_emitted(retry.seen.effects) { @is_settled() }
  claim if (succeeds or fails Skip(_)) and (old self).has_outcome(retry.seen) { @is_excused() }
  claim if fails FoundProblems(_) { not @problems.is_empty() }

  // A request that's still unanswered may be in the worker's way.
  seen = retry.seen
  if seen.is_answered() and not @run.is_worker_done() {
    @problems.push(worker_problem())
    fail FoundProblems {}
  }

  key = @clean[@target].request.key
  answer = seen.answers[0]
  waited_in_vain = answer is none and @clean[@target].period.is_early(retry.sent_at)

  // A request that had finished before the crash isn't late, and lateness is no reason to refuse.
  if retry.had_finished {
    if waited_in_vain and not retry.is_behind_blocked_request {
      @problems.push(silence_problem(key))
    }

    @judge_exactly(seen)
  } else if answer is some(:refused) {
    @judge_answer(answer, @target)
  } else if waited_in_vain {
    @misgiving = Misgiving.of_silence(:unanswered_retry, "the retry of {key} was never answered")
  }

  is_like_clean_run = @judge_by_both_runs(seen, retry.sent_at, retry.forecasts)
  if not retry.is_behind_blocked_request { @judge_overwrites(retry.newer_work) }
  if not @problems.is_empty() { fail FoundProblems {} }
  if answer is none { fail Skip.unanswered_retry }
  if not is_like_clean_run or not @has_clean_state() { fail Skip.different_ending }
}

// Whether each answer that was given is the clean run's, for the requests from `first` on.
spec fn Replay.are_right(self, answers: [Answer<H.Reply>?], first: Int) -> Bool {
  0 <= first
    and first + answers.size <= @clean.size
    and every at, answer in answers { @clean[first + at].allows(answer) }
}

// Fails if anything differs from the clean run, other than by being unfinished.
fn Replay.judge_exactly(edit self, seen: Outcome<H.Reply, H.Effect>) {
  claim succeeds == @problems.is_empty()
  claim @run.has_finished_work() == (old @run).has_finished_work()
  claim identical(@run.record.emitted, old @run.record.emitted)
    and identical(@run.record.past, old @run.record.past)

  for at, answer in seen.answers { @judge_answer(answer, @target + at) }
  if seen.is_answered() { @compare_now() } else { @judge_unfinished() }
  if not @problems.is_empty() { fail FoundProblems {} }
}

// Judges a late retry's effects and state, and notes any doubt about how it ended. Returns
// whether its effects and replies are the clean run's.
fn Replay.judge_by_both_runs(
  edit self,
  seen: Outcome<H.Reply, H.Effect>,
  retried_at: Duration,
  forecasts: Forecasts<H.Effect>,
) -> Bool {
  claim if succeeds and result {
    seen.answers.size == @sent - @target and @are_right(seen.answers, @target)
  }

  claim if succeeds and result and @has_emitted(seen.effects) { @has_clean_effects() }

  claim if (old self).has_outcome(seen) and @problems.is_empty() and succeeds { @is_excused() }

  // It raises a doubt exactly when all were answered, and they ended as neither run does.
  claim if succeeds and (old @misgiving) is none {
    if seen.is_answered() and not seen.is_same_ending((old self).clean_outcome()) {
      @late_runs is some(runs) and (@misgiving is none) == seen.is_same_ending(runs.reordered)
    } else {
      @misgiving is none
    }
  }

  clean = @clean_outcome()
  has_clean_effects = miscounts(clean.effects, seen.effects).is_empty()
  is_unlike_clean_run = seen.is_answered() and not seen.ends_as(clean)
  if is_unlike_clean_run
      or not has_clean_effects
      or seen.own != clean.own
      or seen.state != clean.state {
    other_order = @reordered_outcome(retried_at)
    reordered = other_order else copy clean
    @late_runs = proof_only(LateRuns { clean, reordered, seen })
    earlier = effects_of(@clean[..@target])
    @problems.append(late_problems(earlier, clean, reordered, seen))
    if has_worker<H>() {
      @add_problems(repeats_by_worker(earlier, clean, reordered, seen, forecasts))
    }

    if other_order is not none { @blame_values(damaged_names(clean, reordered, seen)) }
    if is_unlike_clean_run and not seen.ends_as(reordered) {
      @misgiving = Misgiving { kind: :unlike_both_runs, problems: @differences(clean, seen) }
    }
  }

  has_clean_effects and seen.answers == clean.answers
}

// Lists all that a late retry's trial has otherwise than the clean run.
fn Replay.differences(
  self,
  clean: Outcome<H.Reply, H.Effect>,
  seen: Outcome<H.Reply, H.Effect>,
) -> List<Problem> {
  var replies = List<Problem>()
  for at, answer in seen.answers {
    exchange = @clean[@target + at]
    given = answer else continue
    if reply_problem(exchange.request.key, exchange.reply, given) is some(problem) {
      replies.push(problem)
    }
  }

  replies
    + effect_problems(effects_of(@clean[..@target]), clean.effects, seen.effects)
    + state_problems(@history(), seen.state)
}

fn Replay.blame_values(edit self, names: Set<Text>) {
  state = @run.handler.state()
  @problems.append(names.map(name => value_problem(@history(), state, name)))
}

// Whether the values that the target changes are as the clean run has them by now. No other value
// says whether its writes, or newer ones over them, are in place.
fn Replay.has_clean_writes(self) -> Bool { not @unclean_names().has_any(@clean[@target].changed) }

// Returns the values that the target's retry could overwrite, if it were sent now.
fn Replay.newer_work(self) -> Set<Text> {
  if not @has_clean_writes() { return Set() }

  // The crashed attempt is only known to have written the values that it left changed.
  written = changed_names(@clean[@target].handler_before.state(), @clean[@target].state_after)
  written.difference(@unclean_names())
}

fn Replay.unclean_names(self) -> Set<Text> {
  changed_names(@clean[@sent - 1].state_after, @run.handler.state())
}

fn Replay.judge_overwrites(edit self, names: Set<Text>) {
  @add_problems(overwrites(@history(), @run.handler.state(), names))
}

fn Replay.add_problems(edit self, found: [Problem]) {
  for problem in found { @problems.push_unique(problem) }
}

// Returns the effects that there would be if nothing more were sent, or none without a worker.
fn Replay.forecast(self) -> List<H.Effect> {
  if has_worker<H>() { @run.ending(@run.now).effects } else { [] }
}

// Sends the later requests that go ahead, while the target is unanswered. One that's blocked is
// given up on when the retry is due, or else at the last moment at which that can be sent.
fn Replay.send_ahead(edit self, schedule: Schedule) -> Outcome<H.Reply, H.Effect> {
  claim identical(@run.record.taken, old @run.record.taken)
  claim if succeeds { identical(result.effects, @run.effects) }
  claim if succeeds
      and is_valid(@clean, @run.limits)
      and (old self).has_own_effects(old @run.effects) {
    @has_own_effects(result.own)
  }

  claim if succeeds and (old self).has_right_steps() and @are_right(result.answers, old @sent) {
    @has_right_steps()
  }

  var period = @clean[@target].period
  if schedule.due is some(time) { period = period.through(time) }
  own = @run.effects
  var answers = List<Answer<H.Reply>?>()
  while @sent <= schedule.last {
    var client = @next_client()
    @run.persist_through(edit client, period)
    answers.push(client.answer)
    if client.answer is none { break }
  }

  Outcome { answers, effects: @run.effects, own, state: @run.handler.state() }
}

// Sends the target after those, waits for the worker, and returns what came of them all.
fn Replay.send_behind(
  edit self,
  ahead: Outcome<H.Reply, H.Effect>,
  take client: Client<H>,
) -> Outcome<H.Reply, H.Effect> {
  claim if (old self).is_on_course() and @is_copy(old client) { @is_on_course() }
  claim if succeeds and (old @run.record.taken).is_empty() { @has_emitted(result.effects) }

  claim if succeeds and @is_copy(old client) and identical(ahead.effects, old @run.effects) {
    if (old self).has_own_effects(ahead.own) { @has_own_effects(result.own) }
  }

  claim if succeeds and @are_right(result.answers, @target) {
    @are_right(ahead.answers, @target + 1)
      and (not ((old self).has_right_steps() and @is_sending(old client, @target))
        or @has_right_steps())
  }

  @run.persist(edit client)
  _ = @run.wait_for_worker()
  retry_effects = @run.effects[ahead.effects.size..]
  prove every effect: H.Effect {
    copies(ahead.own + retry_effects, effect) - copies(ahead.own, effect)
      == copies(@run.effects, effect) - copies(@run.effects[..ahead.effects.size], effect)
  }

  Outcome {
    answers: [client.answer] + ahead.answers,
    effects: @run.all_effects(),
    own: ahead.own + retry_effects,
    state: @run.handler.state(),
  }
}

fn Replay.clean_outcome(self) -> Outcome<H.Reply, H.Effect> {
  claim @is_clean_outcome(result)
  claim result.answers.size == @sent - @target and @are_right(result.answers, @target)

  exchanges = @clean[@target..@sent]
  Outcome {
    answers: exchanges.map(exchange => some(Answer<H.Reply>.reply(exchange.reply))),
    effects: effects_of(exchanges),
    own: exchanges[0].effects,
    state: @clean[@sent - 1].state_after,
  }
}

// Runs the same requests with no crash, and the target first sent at that time, after the others.
// Returns none if the handler can't answer them in that order, or its worker is then never done.
fn Replay.reordered_outcome(self, sent_at: Duration) -> Outcome<H.Reply, H.Effect>? {
  var replay = Replay.new(@clean, @target, @run.limits)
  outcome = {
    ahead = replay.send_ahead(Schedule { last: @sent - 1 })
    replay.run.work_until(sent_at)
    replay.send_behind(ahead, replay.run.first_client(@clean[@target].request))
  } catch Endless(_) {
    return none
  }

  if outcome.is_answered() and replay.run.is_worker_done() { outcome } else { none }
}
