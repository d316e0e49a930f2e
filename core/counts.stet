// Compares two lists as counted collections, in which order doesn't matter and every copy does.

pub data Counts { expected: Int = 0, actual: Int = 0 }

pub fn Counts.is_doubled(self) -> Bool { 0 < @expected < @actual }

// Returns each item that the two lists don't have equally often.
pub fn miscounts<T: Key + Copy + Owned>(expected: [T], actual: [T]) -> Map<T, Counts> {
  claim every item: T {
    result.has(item) == (copies(expected, item) != copies(actual, item))
  }

  claim every item: T {
    if result.get(item) is some(counts) {
      counts.expected == copies(expected, item) and counts.actual == copies(actual, item)
    }
  }

  unequal(tally(expected, actual))
}

// Returns each item that `actual` has more often than both of the other lists, or less often than
// both. The nearer of their counts is the one that's expected.
pub fn outliers<T: Key + Copy + Owned>(first: [T], second: [T], actual: [T]) -> Map<T, Counts> {
  var counted = tally(first, actual)
  from_second = tally(second, actual)
  for item, edit counts in counted {
    other = from_second.get(item)?.expected else 0
    counts.expected = counts.actual.clamp(min(counts.expected, other), max(counts.expected, other))
  }

  unequal(counted)
}

fn unequal<T: Key + Copy + Owned>(counted: Map<T, Counts>) -> Map<T, Counts> {
  claim every item: T {
    result.get(item) == if differs(counted, item) { counted.get(item) } else { none }
  }

  var kept = Map<T, Counts>()
  for item, counts in counted {
    invariant every other: T {
      kept.get(other)
        == if differs(counted, other) and not _rest.has(other) { counted.get(other) } else { none }
    }

    if counts.expected != counts.actual { kept[item] = counts }
  }

  kept
}

fn tally<T: Key + Copy + Owned>(expected: [T], actual: [T]) -> Map<T, Counts> {
  claim is_tally(result, expected, actual)

  var counted = Map<T, Counts>()
  for at, item in expected {
    invariant is_tally(counted, expected[..at], actual[..0])

    counted.get_or_insert(item, Counts {}).expected += 1
  }

  for at, item in actual {
    invariant is_tally(counted, expected, actual[..at])

    counted.get_or_insert(item, Counts {}).actual += 1
  }

  counted
}

pub spec fn copies<T: Key>(items: [T], item: T) -> Int {
  if items.size == 0 { return 0 }
  copies(items[..items.size - 1], item) + if items[items.size - 1] == item { 1 } else { 0 }
}

spec fn is_tally<T: Key>(counted: Map<T, Counts>, expected: [T], actual: [T]) -> Bool {
  every item: T {
    (counted.get(item)?.expected else 0) == copies(expected, item)
      and (counted.get(item)?.actual else 0) == copies(actual, item)
  }
}

spec fn differs<T: Key>(counted: Map<T, Counts>, item: T) -> Bool {
  counted.get(item) is some(counts) and counts.expected != counts.actual
}
