// Compares two lists as counted collections, in which order doesn't matter and every copy does.

pub data Counts { expected: Int = 0, actual: Int = 0 }

// Returns each item that the two lists don't have equally often.
pub fn miscounts<T: Key + Copy + Owned>(expected: [T], actual: [T]) -> Map<T, Counts> {
  claim every item: T {
    result.has(item) == (copies(expected, item) != copies(actual, item))
  }

  claim every item, counts in result {
    counts.expected == copies(expected, item) and counts.actual == copies(actual, item)
  }

  var tally = Map<T, Counts>()
  for at, item in expected {
    invariant is_tally(tally, expected[..at], actual[..0])

    tally.get_or_insert(item, Counts {}).expected += 1
  }

  for at, item in actual {
    invariant is_tally(tally, expected, actual[..at])

    tally.get_or_insert(item, Counts {}).actual += 1
  }

  tally.retain((_, counts) => counts.expected != counts.actual)
  tally
}

pub spec fn copies<T: Key>(items: [T], item: T) -> Int { items.count(other => other == item) }

spec fn is_tally<T: Key>(tally: Map<T, Counts>, expected: [T], actual: [T]) -> Bool {
  every item: T {
    (tally.get(item)?.expected else 0) == copies(expected, item)
      and (tally.get(item)?.actual else 0) == copies(actual, item)
  }
}
