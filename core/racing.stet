// The races with altered contents in which they're interrupted too, or either copy stalls.

part of replay

// How a copy that arrives while the original is running takes turns with it. `copy_steps` leaves
// out the steps at which the copy was blocked, and any attempts that it gave up.
pub type Race =
  | copy_runs_first                   // The original goes on once it's answered or first blocked.
  | original_stalls                   // The original goes on once it's answered.
  | copy_hands_back(copy_steps: Int)  // The original then goes on first, if it can.
  | copy_stalls(copy_steps: Int)      // The copy goes on once the original is answered.

// Returns how far the copy gets before the trial pauses it, if it does.
pub fn Race.copy_steps(self) -> Int? {
  match self {
    :copy_runs_first | :original_stalls => none
    :copy_hands_back(steps) | :copy_stalls(steps) => steps
  }
}

// Sends the target's key with different contents after the original has taken that many steps,
// which aren't all of them, and lets the two race.
pub fn Replay.race(edit self, body: Size, steps: Int, race: Race) -> Winner {
  claim if (old self).is_new() and @problems.is_empty() and not fails Endless(_) {
    if (succeeds and result == :impostor) or fails Skip(_) {
      @has_given_way()
    } else {
      @has_right_steps()
    }
  }

  claim if succeeds and result == :impostor and @problems.is_empty() { @run.has_finished_work() }

  var original = @start_copy(steps, is_watched: true), impostor = @impostor(body)
  arrived = @run.now
  without = @control_run()
  if race.copy_steps() is some(depth) { impostor.pause = :at_depth(depth) }
  @run.persist(edit impostor)
  impostor.pause = none

  // The original's own work could hide theirs, so they're looked at before it goes on.
  var leftover = @leftover_so_far(original, impostor, without)
  if race is :copy_stalls(_) { @run.persist(edit original) }
  @is_holding = match race {
    :original_stalls => impostor.answer is none
    :copy_runs_first | :copy_hands_back(_) => false
    :copy_stalls(_) => original.answer is none and not has_acted_in_vain(original, impostor, @run)
  }

  resumed = @run.now
  if not @is_holding {
    // Once the original is answered, any steps that follow are theirs alone.
    without_the_rest = if original.answer is none { none } else { @control_run() }
    @run.persist_both(edit original, edit impostor)
    leftover = leftover else @leftovers(impostor, without_the_rest).problem
  }

  if has_won(impostor, original) {
    @judge_loser(body, arrived)
    return :impostor
  }

  // If the trial's own delays have used up the period, a winner's work isn't blamed for that.
  if @excuses_silence(original.period, resumed)
      and @is_undecided(original, impostor, body, arrived) {
    fail Skip.undecided_race
  }

  @problems.append(reuse_problems(impostor.key, impostor.answer, impostor.had_effect))
  if leftover is some(problem) { @problems.push(problem) }
  @judge_answer(original.answer, @target)
  @stop_if_unanswered(impostor, resumed)
  @stop_if_unanswered(original, resumed)
  :original
}

// Counts the stages that a copy gets past while the original stalls after that many steps. Those
// include any that it only reaches by waiting, as it does for a lease.
pub fn Replay.count_pauses(edit self, steps: Int, body: Size?) -> Int {
  _ = @start_copy(steps)
  var client = if body is some(altered) {
    Client { ..@impostor(altered), is_watched: false }
  } else {
    @client()
  }

  @run.persist(edit client)
  client.furthest
}

// Whether a race is unfinished, the altered contents may still win it, and there's been no effect
// that they wouldn't have alone.
fn Replay.is_undecided(
  self,
  original: Client<H>,
  impostor: Client<H>,
  body: Size,
  arrived: Duration,
) -> Bool {
  claim if result { can_win(impostor, original) }

  if original.answer is not none and impostor.answer is not none { return false }
  if would_lose(impostor, original, @run) { return false }
  alone = @ending_alone(body, arrived) else return true
  miscounts(alone.effects, @run.all_effects()).all((_, counts) => counts.actual < counts.expected)
}

// Returns the work that altered contents have left for the worker. While they're half done, they
// may rightly keep it from the original's work, or win by having it finish their own.
fn Replay.leftover_so_far(
  self,
  original: Client<H>,
  impostor: Client<H>,
  control: Run<H>?,
) -> Problem? {
  problem = try @leftovers(impostor, control).problem
  if impostor.answer is not none { return problem }

  var run = copy @run
  is_done = run.wait_for_worker() catch Endless(_) { false }
  has_worked =
    run.worker_effects != @run.worker_effects or run.handler.state() != @run.handler.state()
  if is_done and has_worked and would_lose(impostor, original, run) { problem } else { none }
}

// Whether altered contents would lose, if both copies went on from there.
fn would_lose<H: Handler>(
  take impostor: Client<H>,
  take original: Client<H>,
  take run: Run<H>,
) -> Bool {
  claim result or can_win(old impostor, old original)

  // A race that can't be played out is left as far as it got.
  run.persist_both(edit original, edit impostor) catch _ {}
  not can_win(impostor, original)
}

// Whether the original has had an effect, and would still be refused. Then its wait can't excuse
// the trial, which goes on to show that.
fn has_acted_in_vain<H: Handler>(
  take original: Client<H>,
  take impostor: Client<H>,
  take run: Run<H>,
) -> Bool {
  if not original.had_effect { return false }
  run.persist_both(edit original, edit impostor) catch _ {}
  original.answer is some(:refused)
}
