// Decides which effects to blame when a request finishes late, which may rightly change some.

import ./counts { Counts, copies, outliers }
import ./judge { Problem, effect_problem }
import ./run { Answer }

// What came of one request, and of the later ones that were sent before its retry.
pub data Outcome<Reply: Owned, Effect: Owned> {
  // In the script's order.
  answers: List<Answer<Reply>?>,
  effects: List<Effect>,
  // Those of the effects that the one request's attempts had.
  own: List<Effect>,
}

pub fn Outcome.is_answered(self) -> Bool { @answers.all(answer => answer is not none) }

// Compares a late retry with two runs that have no crash: the clean one, and one in which the
// request is first sent when its retry is. `earlier` has the effects of the requests before it.
pub fn late_problems<Reply: Equal + Owned, Effect: Key + Copy + Owned + Shown>(
  earlier: [Effect],
  clean: Outcome<Reply, Effect>,
  reordered: Outcome<Reply, Effect>,
  seen: Outcome<Reply, Effect>,
) -> List<Problem> {
  totals = outliers(clean.effects, reordered.effects, seen.effects)
  own = outliers(clean.own, reordered.own, seen.own)

  // Other replies may rightly come with other effects, and a new effect may stand for a lost one.
  has_known_replies = seen.answers == clean.answers or seen.answers == reordered.answers
  has_new_effect = totals.any((_, counts) => counts.expected == 0)

  in_all = totals.filter_map((effect, counts) => {
    is_blamed = if counts.is_doubled() {
      has_known_replies or is_doubled(own, effect)
    } else {
      has_known_replies and not has_new_effect
    }

    if not is_blamed { return none }
    shared_copies = earlier.count(other => other == effect)
    effect_problem("{effect}", shared_copies + counts.expected, shared_copies + counts.actual)
  })

  // The totals hide a repeat if another request has lost the same effect.
  hidden = own.filter_map((effect, counts) => {
    if not counts.is_doubled() or is_doubled(totals, effect) { return none }
    problem = effect_problem("{effect}", counts.expected, counts.actual)
    Problem { ..problem, detail: "{problem.detail}, for this request" }
  })

  in_all + hidden
}

fn is_doubled<Effect: Key + Owned>(counted: Map<Effect, Counts>, effect: Effect) -> Bool {
  counted.get(effect) is some(counts) and counts.is_doubled()
}
