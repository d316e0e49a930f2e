// The moves of a replay that reuse a key with different contents.

part of replay

// Sends the target's key with different contents, when it's too late for them to win a race.
// Returns whether they make any difference to what the worker does.
fn Replay.send_reuse(edit self, body: Size, meanwhile: Meanwhile) -> Bool {
  claim @has_judged_since(old self) or fails Endless(_)
  claim if fails FoundProblems(_) { not @problems.is_empty() }

  started = @run.now
  without = @control_run()
  var impostor = @impostor(body)
  @run.persist(edit impostor, meanwhile: meanwhile)
  leftovers = @leftovers(impostor, without)
  @judge_reuse(impostor, leftovers.problem)
  @doubt_if_unanswered(impostor, started)
  @stop_if_unanswered(impostor, started, meanwhile)
  leftovers.has_made_a_difference
}

// Crashes the handler after that many steps, and sends different contents when they're due, with no
// request between. Only they are judged, since the original is left half done.
pub fn Replay.reuse_abandoned(edit self, body: Size, steps: Int, timing: CrashTiming) {
  claim @has_judged_since(old self) or fails Endless(_)
  claim if succeeds { @run.has_finished_work() }
  claim if fails FoundProblems(_) { not @problems.is_empty() }

  @crash_after(steps)
  if @schedule(timing).due is some(time) { @run.work_until(time) }

  // They and the worker may rightly wait for a retry. That goes for the whole trial, since any
  // retry comes at the end of the period, and may have no time to finish.
  has_made_a_difference = @send_reuse(body, :another_is_held)
  @await_worker(:another_is_held)

  // They've only had the worker do what it would do for the original. A retry shows whose it was.
  if has_made_a_difference
      and @problems.is_empty()
      and not @clean[@target].period.is_over(@run.now) {
    @has_sent_extra_copy = true
    @send_copy(:another_is_held)
    @compare(:another_is_held)
  }
}

// Whether the worker does anything for what's been sent, if the handler crashes now and is left
// until the last moment.
pub fn Replay.has_left_work(self) -> Bool {
  var crashed = @control_run() else return false
  crashed.crash()
  last_moment = @clean[@target].period.last_moment()
  unsent = Replay.new(@clean, @target, @run.limits).run
  crashed.ending(last_moment).differs_from(unsent.ending(last_moment))
}

// Returns a client with the target's key, and the body at that position in its `other_bodies`.
fn Replay.impostor(self, body: Size) -> Client<H> {
  claim result.is_watched and @is_altered(result.key, result.body)

  Client { ..@client_with(@clean[@target].other_bodies[body], :impostor), is_watched: true }
}

// Blames altered contents that haven't won the key for any reply or effect, or work that they left.
fn Replay.judge_reuse(edit self, impostor: Client<H>, leftover: Problem?) {
  @problems.append(reuse_problems(impostor.key, impostor.answer, impostor.had_effect))
  if leftover is some(problem) { @problems.push(problem) }
}

// This only becomes a doubt after a crash, since otherwise the silence fails the trial.
fn Replay.doubt_if_unanswered(edit self, impostor: Client<H>, arrived: Duration) {
  if impostor.answer is none and impostor.period.is_early(arrived) {
    detail = "the altered contents of {impostor.key} were never answered"
    @misgiving = Misgiving.of_silence(:unanswered_reuse, detail)
  }
}

// Returns a copy of the run, to show what the worker does if altered contents aren't sent.
fn Replay.control_run(self) -> Run<H>? {
  if has_worker<H>() { @run } else { none }
}

data Leftovers { has_made_a_difference: Bool = false, problem: Problem? = none }

// Looks at what the worker would go on to do, with the altered contents and without. What it does
// for the original is in one of the control run and the clean run.
fn Replay.leftovers(self, impostor: Client<H>, control: Run<H>?) -> Leftovers {
  run = control else return Leftovers {}

  // These are blamed already.
  if impostor.had_effect or impostor.answer is some(:reply(_)) { return Leftovers {} }

  seen = @run.ending(@run.now)
  without = run.ending(@run.now)
  clean = Ending {
    effects: effects_of(@clean[@compared..@sent]),
    state: @clean[@sent - 1].state_after,
  }

  contents = "the altered contents of {impostor.key}"
  Leftovers {
    has_made_a_difference: seen.differs_from(without),
    problem: leftover_problem(contents, "the worker", without, clean, seen),
  }
}
