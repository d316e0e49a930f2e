// Decides whether refused contents have left work for the worker, or for the contents that won. No
// step says whose work it does, so that's told by comparing with runs that don't have them.

import ./counts { copies, miscounts, outliers }
import ./judge { Problem }
import ./states { State, changed_names, show_value }

// What a run comes to if nothing more is sent, and the worker is waited for.
pub data Ending<Effect: Owned> { effects: List<Effect>, state: State }

pub fn Ending.differs_from<Effect: Key + Copy + Owned>(self, other: Ending<Effect>) -> Bool {
  @state != other.state or not miscounts(other.effects, @effects).is_empty()
}

// Blames `contents` for each effect and value in `seen` that neither of the others explains.
pub fn leftover_problem<Effect: Key + Copy + Owned + Shown>(
  contents: Str,
  doer: Str,
  first: Ending<Effect>,
  second: Ending<Effect>,
  seen: Ending<Effect>,
) -> Problem? {
  claim (result is none)
    == ((every effect: Effect {
      copies(seen.effects, effect)
        <= max(copies(first.effects, effect), copies(second.effects, effect))
    })
      and every name: Text {
        seen.state.get(name) == first.state.get(name)
          or seen.state.get(name) == second.state.get(name)
      })

  effects = outliers(first.effects, second.effects, seen.effects).filter_map((effect, counts) => {
    if counts.actual > counts.expected { "emits {effect}" } else { none }
  })

  values = changed_names(first.state, seen.state)
    .intersection(changed_names(second.state, seen.state))
    .map(name => "leaves {name} {show_value(seen.state, name)}")

  if effects.is_empty() and values.is_empty() { return none }
  actions = (effects + values).join(", ")
  Problem { harm: :reuse_had_effect, detail: "{contents} left work for {doer}, which {actions}" }
}
