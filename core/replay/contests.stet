// Races between altered contents and the original or its retry, which either may rightly win.

part of replay

// Where the original is when the altered contents arrive.
pub type Contest = after_crash | while_running(Race)

// Whether the trial pauses the altered contents, or stalls the original while they wait. Then it
// may itself leave them half done or use up the period, and the handler isn't blamed for either.
pub fn Contest.is_held_up(self) -> Bool {
  self is :while_running(race) and race != :copy_runs_first
}

pub type Winner = original | impostor

// The original may not have claimed its key yet, and then it's the one that has to be refused.
fn can_win<H: Handler>(impostor: Client<H>, original: Client<H>) -> Bool {
  not original.had_effect
    and original.answer is not some(:reply(_))
    and impostor.answer is not some(:refused)
}

fn has_won<H: Handler>(impostor: Client<H>, original: Client<H>) -> Bool {
  can_win(impostor, original) and impostor.answer is not none and original.answer is not none
}

// Whether altered contents took the key, before the original had any effect or got a reply.
pub spec fn Replay.has_given_way(self) -> Bool {
  every step in @run.record.past { @is_altered(step.key, step.body) or step.is_harmless() }
}

// Sends the target's key with different contents after the original has taken that many steps, and
// lets them race the original, or its retry if the handler has crashed.
pub fn Replay.contest(edit self, body: Size, steps: Int, contest: Contest) -> Winner {
  claim if (old self).is_new() and not fails Endless(_) {
    if (succeeds and result == :impostor) or fails Skip(_) {
      @has_given_way()
    } else {
      @has_missed_nothing()
    }
  }

  claim if succeeds and result == :impostor and @problems.is_empty() { @run.has_finished_work() }
  claim if fails FoundProblems(_) { not @problems.is_empty() }
  claim if fails Skip(_) { contest.is_held_up() }

  var original = @start_copy(:after_steps(steps), is_watched: true), impostor = @impostor(body)
  arrived = @run.now

  // A crash may follow the original's last step. It then keeps the key, whatever its retry is told.
  // A race that's held up takes it to be unfinished, as the clean run had it after those steps.
  was_finished = original.answer is not none and not contest.is_held_up()
  if contest is :after_crash {
    @run.crash()
    original = Client { ..@client(), is_watched: true, had_effect: original.had_effect }
  }

  // The original's own work could hide theirs, so they're looked at before it goes on.
  var leftover = @give_head_start(edit impostor, original, contest)
  if contest is :while_running(:copy_stalls(_)) { @run.persist(edit original) }

  resumed = @run.now
  is_at_standstill = @is_at_standstill(original, impostor, contest)
  if not is_at_standstill {
    // If the original was answered while they were held, any steps that follow are theirs alone.
    is_overtaken = original.answer is not none and not was_finished
    without_the_rest = if is_overtaken { @control_run() } else { none }
    @run.persist_both(edit original, edit impostor)
    leftover = leftover else @leftovers(impostor, without_the_rest).problem
  }

  if not was_finished and has_won(impostor, original) {
    @judge_loser(body, arrived)
    return :impostor
  }

  meanwhile: Meanwhile = if is_at_standstill { :another_is_held } else { :nothing }

  // If the trial's own delays have used up the period, a winner's work isn't blamed for that.
  if contest.is_held_up()
      and excuses_silence(original.period, resumed, meanwhile)
      and @is_undecided(original, impostor, body, arrived) {
    fail Skip.undecided_race
  }

  @judge_reuse(impostor, leftover)
  @judge_answer(original.answer, @target)

  // A stall explains their silence, but a crash may have jammed the key for good.
  if contest is :after_crash { @doubt_if_unanswered(impostor, arrived) }

  // They may have had to wait for an unfinished original, so that time isn't counted.
  @stop_if_unanswered(impostor, if was_finished { arrived } else { resumed }, meanwhile)
  @stop_if_unanswered(original, resumed, meanwhile)
  :original
}

// Runs the altered contents while the original stands still. Returns any work that they leave.
fn Replay.give_head_start(
  edit self,
  edit impostor: Client<H>,
  original: Client<H>,
  contest: Contest,
) -> Problem? {
  claim if (old self).is_on_course() and (old self).has_right_period(old impostor) {
    @is_on_course()
  }

  without = @control_run()
  match contest {
    :after_crash | :while_running(:original_stalls) => @run.persist(edit impostor)
    :while_running(:copy_runs_first) => @run.advance(edit impostor)
    :while_running(:copy_hands_back(depth) | :copy_stalls(depth)) =>
      @run.persist(edit impostor, :at_depth(depth))
  }

  problem = try @leftovers(impostor, without).problem
  is_half_done = contest.is_held_up() and impostor.answer is none
  if is_half_done and not @would_work_in_vain(original, impostor) { none } else { problem }
}

// Whether the worker could do what half-done altered contents have left, and they'd still lose.
// Otherwise they may rightly keep it from the original's work, or win by having it do their own.
fn Replay.would_work_in_vain(self, original: Client<H>, impostor: Client<H>) -> Bool {
  var run = copy @run
  is_done = run.wait_for_worker() catch Endless(_) { false }
  has_worked =
    run.worker_effects != @run.worker_effects or run.handler.state() != @run.handler.state()
  is_done and has_worked and would_lose(impostor, original, run)
}

// Whether one copy has waited all through the period for the other, which therefore stays stalled.
fn Replay.is_at_standstill(
  self,
  original: Client<H>,
  impostor: Client<H>,
  contest: Contest,
) -> Bool {
  match contest {
    :after_crash | :while_running(:copy_runs_first | :copy_hands_back(_)) => false
    :while_running(:original_stalls) => impostor.answer is none
    :while_running(:copy_stalls(_)) =>
      original.answer is none and not has_acted_in_vain(original, impostor, @run)
  }
}

// An original that has given way may not have left work either, for the winner or the worker. The
// clean run says nothing about that, so this compares with a run of the altered contents alone.
fn Replay.judge_loser(edit self, body: Size, arrived: Duration) {
  claim @run.has_only_worked(old @run)
  claim if succeeds and @problems.is_empty() { @run.has_finished_work() }

  if not @run.wait_for_worker() {
    @problems.push(worker_problem())
    return
  }

  alone = @ending_alone(body, arrived) else return
  contents = "the refused original of {@clean[@target].request.key}"
  doer = if has_worker<H>() { "the worker" } else { "the altered copy" }
  if leftover_problem(contents, doer, alone, alone, @run.ending(@run.now)) is some(problem) {
    @problems.push(problem)
  }
}

// Returns what altered contents come to by now, if they're sent at that time with no original, or
// none if the handler can't answer them.
fn Replay.ending_alone(self, body: Size, arrived: Duration) -> Ending<H.Effect>? {
  var run = Replay.new(@clean, @target, @run.limits).run, client = @impostor(body)
  run.wait_until(arrived)
  run.persist(edit client) catch _ { return none }
  if client.answer is none { none } else { run.ending(@run.now) }
}

// Whether a race is unfinished, the altered contents may still win it, and there's been no effect
// that they wouldn't have alone.
fn Replay.is_undecided(
  self,
  original: Client<H>,
  impostor: Client<H>,
  body: Size,
  arrived: Duration,
) -> Bool {
  claim if result { can_win(impostor, original) }

  if original.answer is not none and impostor.answer is not none { return false }
  if would_lose(impostor, original, @run) { return false }
  alone = @ending_alone(body, arrived) else return true
  miscounts(alone.effects, @run.all_effects()).all((_, counts) => counts.actual < counts.expected)
}

// Whether altered contents would lose, if both copies went on from there.
fn would_lose<H: Handler>(
  take impostor: Client<H>,
  take original: Client<H>,
  take run: Run<H>,
) -> Bool {
  claim result or can_win(old impostor, old original)

  // A race that can't be played out is left as far as it got.
  run.persist_both(edit original, edit impostor) catch _ {}
  not can_win(impostor, original)
}

// Whether the original has had an effect, and would still be refused. Then its wait can't excuse
// the trial, which goes on to show that.
fn has_acted_in_vain<H: Handler>(
  take original: Client<H>,
  take impostor: Client<H>,
  take run: Run<H>,
) -> Bool {
  if not original.had_effect { return false }
  run.persist_both(edit original, edit impostor) catch _ {}
  original.answer is some(:refused)
}
