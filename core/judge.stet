// Decides what's wrong with what a trial saw.

import ./counts { Counts, copies, miscounts }
import ./run { Answer }
import ./states { State, changed_names, show_value }

pub type Harm =
  | doubled_effect     // An effect happened more often than in the clean run.
  | unexpected_effect  // One happened that the clean run doesn't have by then.
  | missing_effect     // One happened less often.
  | changed_reply
  | overwrote_newer_work  // A value went back to what an older request left.
  | wrong_state  // A value differs in some other way.
  | accepted_reuse  // A key was reused with different contents, and wasn't refused.
  | reuse_had_effect  // Contents that didn't win the key had an effect, changed state or left work.
  | no_answer  // A request or the worker was blocked for a whole memory period, or never stopped.

pub data Problem { harm: Harm, detail: Text }

// Compares one stretch of a trial with the same stretch of the clean run. The effects that both had
// earlier are counted in each problem, so that a repeat of one of them shows as doubled.
pub fn effect_problems<Effect: Key + Copy + Owned + Shown>(
  earlier: [Effect],
  clean: [Effect],
  seen: [Effect],
) -> List<Problem> {
  claim result.is_empty() == every effect: Effect { copies(clean, effect) == copies(seen, effect) }

  miscounts(clean, seen).map((effect, counts) => effect_problem(earlier, effect, counts))
}

// Does the same for a stretch that was cut short, in which an effect may still have been to come.
pub fn excess_problems<Effect: Key + Copy + Owned + Shown>(
  earlier: [Effect],
  clean: [Effect],
  seen: [Effect],
) -> List<Problem> {
  claim result.is_empty() == every effect: Effect { copies(seen, effect) <= copies(clean, effect) }

  miscounts(clean, seen).filter_map((effect, counts) => {
    if counts.actual > counts.expected { effect_problem(earlier, effect, counts) } else { none }
  })
}

pub fn effect_problem<Effect: Key + Owned + Shown>(
  earlier: [Effect],
  effect: Effect,
  counts: Counts,
) -> Problem {
  shared_copies = earlier.count(other => other == effect)
  expected = shared_copies + counts.expected
  actual = shared_copies + counts.actual
  harm: Harm = if actual < expected {
    :missing_effect
  } else if expected == 0 {
    :unexpected_effect
  } else {
    :doubled_effect
  }

  Problem {
    harm,
    detail: "{effect} happened {actual.with_noun("time", "times")}, and not {expected}",
  }
}

pub fn reply_problem<Reply: Equal + Owned + Shown>(
  key: Str,
  clean: Reply,
  answer: Answer<Reply>,
) -> Problem? {
  claim (result is none) == (answer is :reply(reply) and reply == clean)

  detail = match answer {
    :reply(reply) if reply == clean => return none
    :reply(reply) => "{key} got the reply {reply}, and not {clean}"
    :refused => "{key} was refused, and didn't get the reply {clean}"
  }

  Problem { harm: :changed_reply, detail }
}

pub fn silence_problem(key: Str) -> Problem {
  Problem {
    harm: :no_answer,
    detail: "{key} was still busy or waiting when its memory period ended",
  }
}

pub fn worker_problem() -> Problem {
  Problem { harm: :no_answer, detail: "the worker was still busy or waiting after a memory period" }
}

// Judges a request that reused a key with different contents. It may not have an answer yet.
pub fn reuse_problems<Reply: Owned + Shown>(
  key: Str,
  answer: Answer<Reply>?,
  had_effect: Bool,
) -> List<Problem> {
  claim result.any(problem => problem.harm == :accepted_reuse) == (answer is some(:reply(_)))
  claim result.any(problem => problem.harm == :reuse_had_effect) == had_effect

  var problems = List<Problem>()
  if answer is some(:reply(reply)) {
    detail = "{key} got the reply {reply} for different contents, and wasn't refused"
    problems.push(Problem { harm: :accepted_reuse, detail })
  }

  if had_effect {
    detail = "{key} had an effect when it was sent with different contents"
    problems.push(Problem { harm: :reuse_had_effect, detail })
  }

  problems
}

// The state that a request left in the clean run.
pub data Snapshot { key: Str, state: read State }

// `history` runs from the disturbed request to the latest that has been answered.
pub fn state_problems(history: [Snapshot], seen: State) -> List<Problem> {
  require not history.is_empty()
  spec clean = history[history.size - 1].state

  claim result.is_empty() == every name: Text { clean.get(name) == seen.get(name) }

  changed_names(history[history.size - 1].state, seen)
    .map(name => value_problem(history, seen, name))
}

// Returns just the overwrites, and just among those names.
pub fn overwrites(history: [Snapshot], seen: State, names: Set<Text>) -> List<Problem> {
  require not history.is_empty()

  changed_names(history[history.size - 1].state, seen)
    .intersection(names)
    .map(name => value_problem(history, seen, name))
    .filter(problem => problem.harm == :overwrote_newer_work)
}

pub fn value_problem(history: [Snapshot], seen: State, name: Str) -> Problem {
  oldest = history[0]
  found = show_value(seen, name)
  wanted = show_value(history[history.size - 1].state, name)
  if seen.get(name) == oldest.state.get(name) and last_writer(history, name) is some(newer) {
    return Problem {
      harm: :overwrote_newer_work,
      detail: "{name} is {found}, as {oldest.key} left it, and not {wanted}, as {newer} left it",
    }
  }

  Problem { harm: :wrong_state, detail: "{name} is {found}, and not {wanted}" }
}

// Returns the key of the last request that changed a value, not counting the first in `history`.
fn last_writer(history: [Snapshot], name: Str) -> Text? {
  for at in reverse 1..history.size {
    if history[at].state.get(name) != history[at - 1].state.get(name) {
      return Text(history[at].key)
    }
  }

  none
}
