// Compares what handlers report of their state.

// Named values, such as "ann's address". They're named so that a report can say which one is wrong,
// and which request wrote it last.
pub type State = Map<Text, Text>

// Returns the names whose values differ, including those that only one side has.
pub fn changed_names(before: State, after: State) -> Set<Text> {
  claim every name: Text { result.has(name) == (before.get(name) != after.get(name)) }

  var names = Set<Text>()
  for name, value in before {
    invariant every other: Text {
      names.has(other)
        == (before.has(other) and not _rest.has(other) and before.get(other) != after.get(other))
    }

    if after.get(name) != value { names.add(name) }
  }

  for name, _ in after {
    invariant every other: Text {
      names.has(other)
        == (before.get(other) != after.get(other) and (before.has(other) or not _rest.has(other)))
    }

    if not before.has(name) { names.add(name) }
  }

  names
}

pub fn show_value(state: State, name: Str) -> Text {
  if state.get(name) is some(value) { "\"{value}\"" } else { "unset" }
}
