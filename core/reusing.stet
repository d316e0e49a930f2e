// The moves of a replay that reuse a key with different contents.

part of replay

// Sends the target's key with different contents, when it's too late for them to win a race.
// Returns whether they make any difference to what the worker does.
pub fn Replay.send_reuse(edit self, body: Size) -> Bool {
  claim @has_judged_since(old self) or fails Endless(_)
  claim if fails FoundProblems(_) { not @problems.is_empty() }

  started = @run.now
  without = @control_run()
  var impostor = @impostor(body)
  @run.persist(edit impostor)
  @judge_reuse(impostor, started)
  leftovers = @leftovers(impostor, without)
  if leftovers.problem is some(problem) { @problems.push(problem) }
  @stop_if_unanswered(impostor, started)
  leftovers.has_made_a_difference
}

// Crashes the handler after that many steps, and sends different contents when they're due, with no
// request between. Only they are judged, since the original is left half done.
pub fn Replay.reuse_abandoned(edit self, body: Size, steps: Int, timing: Timing) {
  claim @has_judged_since(old self) or fails Endless(_)
  claim if succeeds { @run.has_finished_work() }
  claim if fails FoundProblems(_) { not @problems.is_empty() }

  @crash_after(steps)
  if @schedule(timing).due is some(time) { @run.work_until(time) }

  // They may rightly wait for the retry.
  @is_holding = true
  has_made_a_difference = @send_reuse(body)
  @await_worker()

  // They've only had the worker do what it would do for the original. A retry shows whose it was.
  if has_made_a_difference
      and @problems.is_empty()
      and not @clean[@target].period.is_over(@run.now) {
    @has_sent_extra_copy = true
    @send_copy()
    @compare()
  }
}

pub type Winner = original | impostor

// The original may not have claimed its key yet, and then it's the one that has to be refused.
fn can_win<H: Handler>(impostor: Client<H>, original: Client<H>) -> Bool {
  not original.had_effect
    and original.answer is not some(:reply(_))
    and impostor.answer is not some(:refused)
}

fn has_won<H: Handler>(impostor: Client<H>, original: Client<H>) -> Bool {
  can_win(impostor, original) and impostor.answer is not none and original.answer is not none
}

// Whether altered contents took the key, before the original had any effect or got a reply.
pub spec fn Replay.has_given_way(self) -> Bool {
  every step in @run.record.past { @is_altered(step.key, step.body) or step.is_harmless() }
}

// Sends the target's key with different contents after the original has taken that many steps, and
// then lets the original go on, or sends it again if the handler has crashed.
pub fn Replay.contest(edit self, body: Size, steps: Int, crashes: Bool) -> Winner {
  claim if (old self).is_new() and not fails Endless(_) {
    if succeeds and result == :impostor { @has_given_way() } else { @has_missed_nothing() }
  }

  claim if succeeds and result == :impostor and @problems.is_empty() { @run.has_finished_work() }
  claim if fails FoundProblems(_) { not @problems.is_empty() }

  var original = @start_copy(steps, is_watched: true), impostor = @impostor(body)
  was_finished = original.answer is not none
  arrived = @run.now
  if crashes { @run.crash() }
  without = @control_run()
  if crashes {
    original = Client { ..@client(), is_watched: true, had_effect: original.had_effect }
    @run.persist(edit impostor)
  } else {
    @run.advance(edit impostor)
  }

  // The original's own work could hide theirs, so they're looked at before it goes on.
  leftovers = @leftovers(impostor, without)
  started = @run.now
  @run.persist_both(edit original, edit impostor)

  if not was_finished and has_won(impostor, original) {
    @judge_loser(body, arrived)
    return :impostor
  }

  @judge_reuse(impostor, arrived)
  if leftovers.problem is some(problem) { @problems.push(problem) }
  @judge_answer(original.answer, @target)

  // The impostor may have had to wait for an unfinished original, so that time isn't counted.
  @stop_if_unanswered(impostor, if was_finished { arrived } else { started })
  @stop_if_unanswered(original, started)
  :original
}

// An original that has given way may not have left work either, for the winner or the worker. The
// clean run says nothing about that, so this compares with a run of the altered contents alone.
fn Replay.judge_loser(edit self, body: Size, arrived: Duration) {
  claim @run.has_only_worked(old @run)
  claim if succeeds and @problems.is_empty() { @run.has_finished_work() }

  if not @run.wait_for_worker() {
    @problems.push(worker_problem())
    return
  }

  alone = @ending_alone(body, arrived) else return
  contents = "the refused original of {@clean[@target].request.key}"
  doer = if has_worker<H>() { "the worker" } else { "the altered copy" }
  if leftover_problem(contents, doer, alone, alone, @run.ending(@run.now)) is some(problem) {
    @problems.push(problem)
  }
}

// Returns what altered contents come to by now, if they're sent at that time with no original, or
// none if the handler can't answer them.
fn Replay.ending_alone(self, body: Size, arrived: Duration) -> Ending<H.Effect>? {
  var run = Replay.new(@clean, @target, @run.limits).run, client = @impostor(body)
  run.wait_until(arrived)
  run.persist(edit client) catch _ { return none }
  if client.answer is none { none } else { run.ending(@run.now) }
}

// Whether the worker does anything for what's been sent, if the handler crashes now and is left
// until the last moment.
pub fn Replay.has_left_work(self) -> Bool {
  var crashed = @control_run() else return false
  crashed.crash()
  last_moment = @clean[@target].period.last_moment()
  unsent = Replay.new(@clean, @target, @run.limits).run
  crashed.ending(last_moment).differs_from(unsent.ending(last_moment))
}

// Returns a client with the target's key, and the body at that position in its `other_bodies`.
fn Replay.impostor(self, body: Size) -> Client<H> {
  claim result.is_watched and @is_altered(result.key, result.body)

  Client { ..@client_with(@clean[@target].other_bodies[body], :impostor), is_watched: true }
}

fn Replay.judge_reuse(edit self, impostor: Client<H>, arrived: Duration) {
  @problems.append(reuse_problems(impostor.key, impostor.answer, impostor.had_effect))

  // This only becomes a doubt after a crash, since otherwise the silence fails the trial.
  if impostor.answer is none and impostor.period.is_early(arrived) {
    detail = "the altered contents of {impostor.key} were never answered"
    @misgiving = Misgiving.of_silence(:unanswered_reuse, detail)
  }
}

// Returns a copy of the run, to show what the worker does if altered contents aren't sent.
fn Replay.control_run(self) -> Run<H>? {
  if has_worker<H>() { @run } else { none }
}

data Leftovers { has_made_a_difference: Bool = false, problem: Problem? = none }

// Looks at what the worker would go on to do, with the altered contents and without. What it does
// for the original is in one of the control run and the clean run.
fn Replay.leftovers(self, impostor: Client<H>, control: Run<H>?) -> Leftovers {
  run = control else return Leftovers {}

  // These are blamed already.
  if impostor.had_effect or impostor.answer is some(:reply(_)) { return Leftovers {} }

  seen = @run.ending(@run.now)
  without = run.ending(@run.now)
  clean = Ending {
    effects: effects_of(@clean[@compared..@sent]),
    state: @clean[@sent - 1].state_after,
  }

  contents = "the altered contents of {impostor.key}"
  Leftovers {
    has_made_a_difference: seen.differs_from(without),
    problem: leftover_problem(contents, "the worker", without, clean, seen),
  }
}
