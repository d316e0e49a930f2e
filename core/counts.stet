// Compares two lists as counted collections, in which order doesn't matter and every copy does.

pub data Counts { expected: Int = 0, actual: Int = 0 }

pub fn Counts.is_doubled(self) -> Bool { 0 < @expected < @actual }

// Returns each item that the two lists don't have equally often.
pub fn miscounts<T: Key + Copy + Owned>(expected: [T], actual: [T]) -> Map<T, Counts> {
  claim every item: T {
    result.has(item) == (copies(expected, item) != copies(actual, item))
  }

  claim every item: T {
    if result.get(item) is some(counts) {
      counts.expected == copies(expected, item) and counts.actual == copies(actual, item)
    }
  }

  unequal(tally(expected, actual))
}

// Returns each item that `actual` has more often than both of the other lists, or less often than
// both. The nearer of their counts is the one that's expected.
pub fn outliers<T: Key + Copy + Owned>(first: [T], second: [T], actual: [T]) -> Map<T, Counts> {
  claim every item: T {
    result.has(item)
      == (copies(actual, item) > max(copies(first, item), copies(second, item))
        or copies(actual, item) < min(copies(first, item), copies(second, item)))
  }

  claim every item: T {
    if result.get(item) is some(counts) {
      counts.actual == copies(actual, item)
        and counts.expected
          == if counts.actual > counts.expected {
            max(copies(first, item), copies(second, item))
          } else {
            min(copies(first, item), copies(second, item))
          }
    }
  }

  on_one_side(miscounts(first, actual), miscounts(second, actual))
}

// Cuts a list at those positions, and returns the first item that an earlier part has too.
pub fn first_repeat<T: Key + Copy + Owned>(items: [T], cuts: [Size]) -> T? {
  var earlier = Set<T>(), start = 0
  for end in cuts + [items.size] {
    if items[start..end].first_where(item => earlier.has(item)) is some(repeat) { return repeat }
    earlier.extend(items[start..end])
    start = end
  }

  none
}

fn on_one_side<T: Key + Copy + Owned>(
  first: Map<T, Counts>,
  second: Map<T, Counts>,
) -> Map<T, Counts> {
  claim every item: T {
    result.get(item) == nearer(first.get(item), second.get(item))
  }

  var kept = Map<T, Counts>()
  for item, counts in first {
    invariant every other: T {
      kept.get(other)
        == if _rest.has(other) { none } else { nearer(first.get(other), second.get(other)) }
    }

    proof equal_keys_agree(first, item)
    proof equal_keys_agree(second, item)
    prove identical(first.get(item), some(counts))
    if nearer(counts, second.get(item)) is some(nearest) { kept[item] = nearest }
  }

  kept
}

// Returns the smaller of two miscounts of one item, unless they go opposite ways.
fn nearer(first: Counts?, second: Counts?) -> Counts? {
  one = try first
  other = try second
  is_over = one.actual > one.expected
  if is_over != (other.actual > other.expected) { return none }
  if is_over == (one.expected > other.expected) { one } else { other }
}

fn unequal<T: Key + Copy + Owned>(counted: Map<T, Counts>) -> Map<T, Counts> {
  claim every item: T {
    result.get(item) == if differs(counted, item) { counted.get(item) } else { none }
  }

  var kept = Map<T, Counts>()
  for item, counts in counted {
    invariant every other: T {
      kept.get(other)
        == if differs(counted, other) and not _rest.has(other) { counted.get(other) } else { none }
    }

    if counts.expected != counts.actual { kept[item] = counts }
  }

  kept
}

fn tally<T: Key + Copy + Owned>(expected: [T], actual: [T]) -> Map<T, Counts> {
  claim is_tally(result, expected, actual)

  var counted = Map<T, Counts>()
  for at, item in expected {
    invariant is_tally(counted, expected[..at], actual[..0])

    counted.get_or_insert(item, Counts {}).expected += 1
  }

  for at, item in actual {
    invariant is_tally(counted, expected, actual[..at])

    counted.get_or_insert(item, Counts {}).actual += 1
  }

  counted
}

pub spec fn copies<T: Equal + Exact>(items: [T], item: T) -> Int {
  if items.size == 0 { return 0 }
  copies(items[..items.size - 1], item) + if items[items.size - 1] == item { 1 } else { 0 }
}

spec fn is_tally<T: Key>(counted: Map<T, Counts>, expected: [T], actual: [T]) -> Bool {
  every item: T {
    (counted.get(item)?.expected else 0) == copies(expected, item)
      and (counted.get(item)?.actual else 0) == copies(actual, item)
  }
}

spec fn differs<T: Key>(counted: Map<T, Counts>, item: T) -> Bool {
  counted.get(item) is some(counts) and counts.expected != counts.actual
}

pub proof fn equal_keys_agree<T: Key + Owned>(counted: Map<T, Counts>, item: T) {
  claim every other: T {
    if other == item { identical(counted.get(other), counted.get(item)) }
  }
}

pub proof fn copies_add_up<T: Equal + Exact>(first: [T], second: [T], item: T) {
  claim copies(first + second, item) == copies(first, item) + copies(second, item)
}
