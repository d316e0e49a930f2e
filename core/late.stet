// Decides which effects and values to blame when a request finishes late, which may rightly change
// some.

import ./counts { Counts, copies, equal_keys_agree, miscounts, outliers }
import ./judge { Problem, effect_problem }
import ./run { Answer }
import ./states { State, changed_names }

// What came of one request, and of the later ones that were sent before its retry.
pub data Outcome<Reply: Owned, Effect: Owned> {
  // In the script's order.
  answers: List<Answer<Reply>?>,
  effects: List<Effect>,
  // Those of the effects that the one request's attempts had. In the clean run, that includes the
  // worker's, since only there is it known which request they're for.
  own: List<Effect>,
  state: State,
}

pub fn Outcome.is_answered(self) -> Bool { @answers.all(answer => answer is not none) }

// Whether the replies, the counted effects and the state are all the other's.
pub fn Outcome.ends_as<Reply: Equal + Owned, Effect: Key + Copy + Owned>(
  self,
  other: Outcome<Reply, Effect>,
) -> Bool {
  claim result == @is_same_ending(other)

  @answers == other.answers
    and @state == other.state
    and miscounts(other.effects, @effects).is_empty()
}

pub spec fn Outcome.is_same_ending<Reply: Equal + Owned, Effect: Key + Owned>(
  self,
  other: Outcome<Reply, Effect>,
) -> Bool {
  @answers == other.answers
    and @state == other.state
    and every effect: Effect { copies(@effects, effect) == copies(other.effects, effect) }
}

// Whether each effect happened as often as in one of the two, or some number of times in between,
// and the one request had none more often than it did in both.
spec fn Outcome.is_between<Reply: Owned, Effect: Key + Owned>(
  self,
  first: Outcome<Reply, Effect>,
  second: Outcome<Reply, Effect>,
) -> Bool {
  every effect: Effect {
    (one, other) = (copies(first.effects, effect), copies(second.effects, effect))
    min(one, other) <= copies(@effects, effect) <= max(one, other)
      and copies(@own, effect) <= max(copies(first.own, effect), copies(second.own, effect))
  }
}

// Whether `seen` has an effect more often than both of the others, and one of them has it.
pub spec fn is_repeated<Effect: Key>(
  effect: Effect,
  first: [Effect],
  second: [Effect],
  seen: [Effect],
) -> Bool {
  0 < max(copies(first, effect), copies(second, effect)) < copies(seen, effect)
}

// The rule for late retries, as docs/trials.md gives it, with its exceptions.
pub spec fn Outcome.is_blameless<Reply: Equal + Owned, Effect: Key + Owned>(
  self,
  first: Outcome<Reply, Effect>,
  second: Outcome<Reply, Effect>,
) -> Bool {
  has_known_replies = @answers == first.answers or @answers == second.answers
  every effect: Effect {
    is_lost =
      copies(@effects, effect) < min(copies(first.effects, effect), copies(second.effects, effect))
    not is_repeated(effect, first.own, second.own, @own)
      and not (has_known_replies and is_repeated(effect, first.effects, second.effects, @effects))
      and not (@is_like(first, second) and is_lost)
  }
}

// Whether its replies are those of one of the two, and each of its effects is in one of them.
spec fn Outcome.is_like<Reply: Equal + Owned, Effect: Key + Owned>(
  self,
  first: Outcome<Reply, Effect>,
  second: Outcome<Reply, Effect>,
) -> Bool {
  (@answers == first.answers or @answers == second.answers) and every effect: Effect {
    if copies(@effects, effect) > 0 {
      copies(first.effects, effect) > 0 or copies(second.effects, effect) > 0
    }
  }
}

// Compares a late retry with two runs that have no crash: the clean one, and one in which the
// request is first sent when its retry is. `earlier` has the effects of the requests before it.
pub fn late_problems<Reply: Equal + Owned, Effect: Key + Copy + Owned + Shown>(
  earlier: [Effect],
  clean: Outcome<Reply, Effect>,
  reordered: Outcome<Reply, Effect>,
  seen: Outcome<Reply, Effect>,
) -> List<Problem> {
  claim result.is_empty() == seen.is_blameless(clean, reordered)

  // The next three follow from that one, but only while `is_blameless` is right. They state the
  // harm without it, so a slip that's made both there and in the code is still refused.

  // No repeat by the retried request is excused, whatever else has changed.
  claim every effect: Effect {
    if 0 < copies(clean.own, effect) < copies(seen.own, effect)
        and copies(reordered.own, effect) < copies(seen.own, effect) {
      not result.is_empty()
    }
  }

  // Nor is anyone's doubled or lost effect, if the replies and effects are ones that the runs have.
  claim if seen.is_like(clean, reordered) {
    every effect: Effect {
      if copies(seen.effects, effect)
            > max(copies(clean.effects, effect), copies(reordered.effects, effect))
          or copies(seen.effects, effect)
            < min(copies(clean.effects, effect), copies(reordered.effects, effect)) {
        not result.is_empty()
      }
    }
  }

  // Doing what one of the two runs does, or anything in between, is never blamed.
  claim if seen.is_between(clean, reordered) { result.is_empty() }

  totals = outliers(clean.effects, reordered.effects, seen.effects)
  own = outliers(clean.own, reordered.own, seen.own)

  // Other replies may rightly come with other effects, and a new effect may stand for a lost one.
  has_known_replies = seen.answers == clean.answers or seen.answers == reordered.answers
  has_new_effect = totals.any((_, counts) => counts.expected == 0)

  prove if seen.is_like(clean, reordered) { has_known_replies and not has_new_effect }

  prove every effect: Effect {
    is_doubled(own, effect) == is_repeated(effect, clean.own, reordered.own, seen.own)
  }

  prove every effect: Effect {
    is_doubled(totals, effect)
      == is_repeated(effect, clean.effects, reordered.effects, seen.effects)
  }

  var problems = List<Problem>()
  for effect, counts in totals {
    invariant if seen.is_blameless(clean, reordered) { problems.is_empty() }
    invariant every other: Effect {
      if is_doubled(totals, other) and is_doubled(own, other) and not _rest.has(other) {
        not problems.is_empty()
      }
    }

    invariant every other: Effect {
      if has_known_replies and is_doubled(totals, other) and not _rest.has(other) {
        not problems.is_empty()
      }
    }

    invariant every other: Effect {
      if has_known_replies and not has_new_effect and totals.has(other) and not _rest.has(other) {
        not problems.is_empty()
      }
    }

    proof equal_keys_agree(own, effect)
    is_blamed = if counts.is_doubled() {
      has_known_replies or is_doubled(own, effect)
    } else {
      has_known_replies and not has_new_effect
    }

    if is_blamed { problems.push(effect_problem(earlier, effect, counts)) }
  }

  // The totals hide a repeat if another request has lost the same effect.
  spec had_problems = not problems.is_empty()
  for effect, counts in own {
    invariant if seen.is_blameless(clean, reordered) { problems.is_empty() }
    invariant if had_problems { not problems.is_empty() }
    invariant every other: Effect {
      if is_doubled(own, other) and (is_doubled(totals, other) or not _rest.has(other)) {
        not problems.is_empty()
      }
    }

    if counts.is_doubled() and not is_doubled(totals, effect) {
      problem = effect_problem([], effect, counts)
      problems.push(Problem { ..problem, detail: "{problem.detail}, for this request" })
    }
  }

  problems
}

// The effects that a late retry's trial would come to if nothing more were sent: after the crash,
// and just before the retry. They show what each attempt has the worker do, though it has no key.
pub data Forecasts<Effect: Owned> { after_crash: List<Effect>, before_retry: List<Effect> }

// Returns each effect that happened more often than in both runs, because the retry caused it
// again. As with a request's own repeat, other replies are no excuse.
pub fn repeats_by_worker<Reply: Owned, Effect: Key + Copy + Owned + Shown>(
  earlier: [Effect],
  clean: Outcome<Reply, Effect>,
  reordered: Outcome<Reply, Effect>,
  seen: Outcome<Reply, Effect>,
  forecasts: Forecasts<Effect>,
) -> List<Problem> {
  claim result.is_empty() or any effect: Effect {
    is_repeated(effect, clean.effects, reordered.effects, seen.effects)
  }

  outliers(clean.effects, reordered.effects, seen.effects).filter_map((effect, counts) => {
    by_crashed = forecasts.after_crash.count(other => other == effect)
    by_retry = counts.actual - forecasts.before_retry.count(other => other == effect)
    is_repeat = by_crashed > 0
      and by_retry > 0
      and by_crashed + by_retry > clean.own.count(other => other == effect)
    if counts.is_doubled() and is_repeat { effect_problem(earlier, effect, counts) } else { none }
  })
}

// Returns the names of the values that a late retry is blamed for: those that don't depend on which
// of the two orders is taken, and that it left otherwise.
pub fn damaged_names<Reply: Equal + Owned, Effect: Key + Copy + Owned>(
  clean: Outcome<Reply, Effect>,
  reordered: Outcome<Reply, Effect>,
  seen: Outcome<Reply, Effect>,
) -> Set<Text> {
  claim every name: Text {
    result.has(name)
      == (seen.is_like(clean, reordered)
        and clean.state.get(name) == reordered.state.get(name)
        and seen.state.get(name) != clean.state.get(name))
  }

  // Other replies, or a new effect, may rightly come with another state.
  has_known_replies = seen.answers == clean.answers or seen.answers == reordered.answers
  totals = outliers(clean.effects, reordered.effects, seen.effects)
  if not has_known_replies or totals.any((_, counts) => counts.expected == 0) { return Set() }

  changed_names(clean.state, seen.state).difference(changed_names(clean.state, reordered.state))
}

fn is_doubled<Effect: Key + Owned>(counted: Map<Effect, Counts>, effect: Effect) -> Bool {
  counted.get(effect) is some(counts) and counts.is_doubled()
}
