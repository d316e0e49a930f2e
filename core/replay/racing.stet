// The ways in which a copy can race a running original, and the moves that race an exact duplicate.

part of replay

// How a copy that arrives while the original is running takes turns with it. `copy_steps` leaves
// out the steps at which the copy was blocked, and any attempts that it gave up.
pub type Race =
  | copy_runs_first                   // The original goes on once it's answered or first blocked.
  | original_stalls                   // The original goes on once it's answered.
  | copy_hands_back(copy_steps: Int)  // The original then goes on first, if it can.
  | copy_stalls(copy_steps: Int)      // The copy goes on once the original is answered.

// Counts the stages that a duplicate gets past, or else the altered contents at `body`, while the
// original stalls after that many steps. Those include any that it only reaches by waiting.
pub fn Replay.count_pauses(edit self, steps: Int, body: Size?) -> Int {
  _ = @start_copy(:after_steps(steps))
  var client = if body is some(altered) {
    Client { ..@impostor(altered), is_watched: false }
  } else {
    @client()
  }

  @run.persist(edit client)
  client.furthest
}

// Sends a duplicate after the original has taken that many steps, and lets the two race. If either
// stalls, the requests through `last` are answered before it goes on.
pub fn Replay.race_duplicate(edit self, steps: Int, race: Race, last: Size) {
  claim @has_judged_since(old self) or fails Endless(_)
  claim if fails FoundProblems(_) { not @problems.is_empty() }

  var original = @start_copy(:after_steps(steps)), duplicate = @start_duplicate(race)
  match race {
    :copy_runs_first | :copy_hands_back(_) => @finish_both(edit original, edit duplicate)
    :original_stalls => @overtake(slow: edit original, fast: edit duplicate, last: last)
    :copy_stalls(_) => @overtake(slow: edit duplicate, fast: edit original, last: last)
  }
}

// Returns a duplicate's client, as far on as it gets before the two copies are finished.
fn Replay.start_duplicate(edit self, race: Race) -> Client<H> {
  claim @has_judged_since(old self) or fails Endless(_)
  claim if succeeds { @is_copy(result) }

  var client = @client()
  match race {
    :copy_runs_first => @run.advance(edit client)
    :original_stalls => {}
    :copy_hands_back(depth) | :copy_stalls(depth) => @run.persist(edit client, :at_depth(depth))
  }

  @judge_answer(client.answer, @target)
  client
}

// Lets two copies finish, the first of them first if it can.
fn Replay.finish_both(edit self, edit first: Client<H>, edit second: Client<H>) {
  claim if (old self).is_on_course() and @is_copy(old first) and @is_copy(old second) {
    @is_on_course()
  }

  claim if @is_copy(old first) and @is_copy(old second) {
    @has_judged_since(old self) or fails Endless(_)
  }

  claim if fails FoundProblems(_) { not @problems.is_empty() }

  started = @run.now
  @run.persist_both(edit first, edit second)
  @judge_answer(first.answer, @target)
  @judge_answer(second.answer, @target)
  @stop_if_unanswered(first, started)
  @stop_if_unanswered(second, started)
}

// Holds one copy still while another finishes and the requests through `last` are answered, and
// then lets it go on.
fn Replay.overtake(edit self, edit slow: Client<H>, edit fast: Client<H>, last: Size) {
  claim if (old self).is_on_course() and @is_copy(old slow) and @is_copy(old fast) {
    @is_on_course()
  }

  claim if @is_copy(old slow) and @is_copy(old fast) {
    @has_judged_since(old self) or fails Endless(_)
  }

  claim if fails FoundProblems(_) { not @problems.is_empty() }

  @finish(edit fast, @target, :another_is_held)
  @send_through(last, :another_is_held)
  @finish(edit slow, @target)
}
