// Plays one trial, and gives its verdict.

part of trials

// A trial is skipped if it turns out that it can't be played or judged fairly. One with a
// misgiving is also a doubt.
pub type Verdict = passed | failed(List<Problem>) | skipped(Misgiving?)

// `needs_more_time` says that the trial's copy might have finished if it had been sent earlier.
pub data Played<H: Handler> { verdict: Verdict, needs_more_time: Bool, replay: Replay<H> }

pub fn Trial.play_out<H: Handler>(
  self,
  clean: [Exchange<H>],
  target: Size,
  limits: Limits,
  is_traced: Bool = false,
) -> Played<H> {
  claim result.replay.is_of(clean, target, limits)

  // Each client is given its key's period, so no step comes that long after another for its key.
  claim if is_valid(clean, limits) {
    result.replay.is_timely() and result.replay.has_steps_within(limits.memory)
  }

  // A trial fails exactly when it has a problem, and all of its problems are reported.
  claim (result.verdict is :failed(_)) == not result.replay.problems.is_empty()
  claim if result.verdict is :failed(problems) { problems == result.replay.problems }

  // It only passes if it goes as the clean run does, or altered contents rightly win a race, or
  // they do nothing to an abandoned key.
  claim if result.verdict is :passed { @has_ended_cleanly(result.replay) }

  // No work is left undone in a trial that passes.
  claim if result.verdict is :passed { result.replay.has_finished_work() }

  // Nor does a skip hide an effect too many or a wrong step, unless it's a late retry's, or altered
  // contents were held up while they could still win.
  claim if result.verdict is :skipped(_) and not @is_late_retry() {
    (result.replay.has_no_extra_effect() and result.replay.has_right_steps())
      or (@holds_up_contest() and result.replay.has_given_way())
  }

  // A late retry that doesn't fail has no effect too many, or the rule for late retries excused it.
  claim if @is_late_retry() and is_valid(clean, limits) and result.verdict is not :failed(_) {
    result.replay.is_excused() or result.replay.has_no_extra_effect()
  }

  var replay = Replay.new(clean, target, limits)
  if is_traced { replay.start_tracing() }
  var has_ended = true, needs_more_time = false
  @play(edit replay) catch e {
    has_ended = false
    match e {
      FoundProblems(_) => {}
      Skip(skip) => needs_more_time = skip == :unanswered_retry
      OutOfTime(_) => {
        needs_more_time = true
        replay.judge_unfinished()
      }
      Endless(endless) => replay.judge_endless(endless)
    }
  }

  verdict: Verdict = if not replay.problems.is_empty() {
    :failed(replay.problems)
  } else if has_ended {
    :passed
  } else {
    :skipped(replay.misgiving)
  }

  Played { verdict, needs_more_time, replay }
}

spec fn Trial.has_ended_cleanly<H: Handler>(self, replay: Replay<H>) -> Bool {
  (replay.matches_clean_run()
      and replay.has_right_steps()
      and (@is_late_retry() or replay.has_sent_all()))
    or (@is_contest() and replay.has_given_way())
    or (@is_abandonment() and replay.has_right_steps())
}

fn Trial.play<H: Handler>(self, edit replay: Replay<H>) {
  claim replay.is_same_trial(old replay)
  claim if (old replay).is_on_course() { replay.is_on_course() }
  claim if (old replay).is_new() and replay.problems.is_empty() {
    if succeeds {
      @has_ended_cleanly(replay)
    } else if fails OutOfTime(_) {
      @is_late_retry() or replay.has_right_steps()
    } else if fails Skip(_) {
      @is_late_retry()
        or (@holds_up_contest() and replay.has_given_way())
        or (replay.has_no_extra_effect() and replay.has_right_steps())
    }
  }

  claim if (old replay).is_new() and (old replay).is_on_course() and replay.problems.is_empty() {
    if @is_late_retry() and (succeeds or fails Skip(_)) { replay.is_excused() }
  }

  claim if (old replay).is_new() and succeeds and replay.problems.is_empty() {
    replay.has_finished_work()
  }

  claim if fails FoundProblems(_) { not replay.problems.is_empty() }

  // If altered contents win, the clean run says nothing about what should follow.
  winner = @disturb(edit replay)
  if winner == :original and @sequel() is some(sequel) { replay.play_sequel(sequel) }
}

// Sends the target, and does to it what this trial says. Returns whose contents have the key.
fn Trial.disturb<H: Handler>(self, edit replay: Replay<H>) -> Winner {
  var winner = Winner.original
  match self {
    :resent(timing) => replay.send_twice(timing)
    :retried(steps, :at_once) => {
      replay.crash_after(steps)
      replay.send_copy()
    }
    :retried(steps, timing) => replay.retry_late(steps, timing)
    :duplicate_race(steps, race, after) => replay.race_duplicate(steps, race, after)
    :reused(body, timing) => replay.send_twice(timing, body)
    :reused_after_crash(body, steps, :at_once) => winner = replay.contest(body, steps, :after_crash)
    :reused_after_crash(body, steps, timing) => replay.reuse_abandoned(body, steps, timing)
    :altered_race(body, steps, race) => winner = replay.contest(body, steps, :while_running(race))
    :left_to_worker(steps, crashes) => replay.leave_to_worker(steps, crashes)
    :worker_crashed(steps) => replay.crash_worker_after(steps)
    :slow_worker(steps, after, waits_again) => replay.overtake_worker(steps, after, waits_again)
    :interrupted_worker(steps, crashes, worker_steps, mishap) =>
      replay.interrupt_worker(steps, crashes, worker_steps, mishap)
  }

  winner
}

// Returns what follows this trial's disturbance, if anything does.
fn Trial.sequel(self) -> Sequel? {
  match self {
    // A plain resend has no extra copy, so that harm from one late copy is shown by the trial that
    // sends just that.
    :resent(:at_once | :after_request(_)) => Sequel { has_extra_copy: false }
    :resent(:after_delay(delay)) => Sequel { has_extra_copy: false, excuse: :retry_delay(delay) }
    :resent(:during_work(_)) => Sequel { has_extra_copy: false, excuse: :any_wait }
    :reused(_, :during_work(_))
      | :altered_race(_, _, :original_stalls | :copy_hands_back(_) | :copy_stalls(_)) => Sequel {
        has_extra_copy: true,
        excuse: :any_wait,
      }

    // These can make a later request late too. README.md lists that among the false alarms.
    :resent(:at_last_moment(_) | :before_turn)
      | :retried(_, :at_once)
      | :duplicate_race(_, _, _)
      | :reused(_, _)
      | :reused_after_crash(_, _, :at_once)
      | :altered_race(_, _, :copy_runs_first)
      | :left_to_worker(_, _)
      | :worker_crashed(_)
      | :slow_worker(_, _, _)
      | :interrupted_worker(_, _, _, _) => Sequel { has_extra_copy: true }

    // A request that finishes late, or is left half done, may rightly change what follows.
    :retried(_, _) | :reused_after_crash(_, _, _) => none
  }
}
