// The moves of a replay that reuse a key with different contents.

part of replay

// Sends the target's key with different contents, when it's too late for them to win a race.
pub fn Replay.send_reuse(edit self, body: Size) {
  claim @has_judged_since(old self) or fails Endless(_)

  started = @run.now
  var impostor = @impostor(body)
  @run.persist(edit impostor)
  @judge_reuse(impostor, started)
  @stop_if_unanswered(impostor, started)
}

// Crashes the handler after that many steps, and sends different contents that long before the
// period's last moment. They're all that's sent, since the original isn't retried.
pub fn Replay.reuse_abandoned(edit self, body: Size, steps: Int, spare: Duration) {
  claim @has_judged_since(old self) or fails Endless(_)

  @crash_after(steps)
  @run.work_until(@clean[@target].period.shortened(spare).last_moment())

  // They may rightly wait for the retry.
  @is_holding = true
  @send_reuse(body)
}

pub type Winner = original | impostor

// Whether altered contents took the key, before the original had any effect or got a reply.
pub spec fn Replay.has_given_way(self) -> Bool {
  every step in @run.record.past { @is_altered(step.key, step.body) or step.is_harmless() }
}

// Sends the target's key with different contents after the original has taken that many steps, and
// then lets the original go on, or sends it again if the handler has crashed.
pub fn Replay.contest(edit self, body: Size, steps: Int, crashes: Bool) -> Winner {
  claim if (old self).is_new() and not fails Endless(_) {
    if succeeds and result == :impostor { @has_given_way() } else { @has_missed_nothing() }
  }

  var original = @start_copy(steps, is_watched: true), impostor = @impostor(body)
  was_finished = original.answer is not none
  arrived = @run.now
  if crashes {
    @run.crash()
    original = Client { ..@client(), is_watched: true, had_effect: original.had_effect }
    @run.persist(edit impostor)
  } else {
    @run.advance(edit impostor)
  }

  started = @run.now
  @run.persist_both(edit original, edit impostor)

  // The original may not have claimed its key yet, and then it's the one that has to be refused.
  gave_way = not was_finished and original.answer is some(:refused) and not original.had_effect
  if gave_way and impostor.answer is some(:reply(_)) { return :impostor }

  @judge_reuse(impostor, arrived)
  @judge_answer(original.answer, @target)

  // The impostor may have had to wait for an unfinished original, so that time isn't counted.
  @stop_if_unanswered(impostor, if was_finished { arrived } else { started })
  @stop_if_unanswered(original, started)
  :original
}

// Returns a client with the target's key, and the body at that position in its `other_bodies`.
fn Replay.impostor(self, body: Size) -> Client<H> {
  claim result.is_watched and @is_altered(result.key, result.body)

  Client { ..@client_with(@clean[@target].other_bodies[body], :impostor), is_watched: true }
}

fn Replay.judge_reuse(edit self, impostor: Client<H>, arrived: Duration) {
  @problems.append(reuse_problems(impostor.key, impostor.answer, impostor.had_effect))

  // This only becomes a doubt after a crash, since otherwise the silence fails the trial.
  if impostor.answer is none and impostor.period.is_early(arrived) {
    detail = "the altered contents of {impostor.key} were never answered"
    @misgiving = Misgiving.of_silence(:unanswered_reuse, detail)
  }
}
