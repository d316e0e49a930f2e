test "the order of the items doesn't change their counts" {
  expect miscounts<Text>(["charge", "mail", "charge"], ["mail", "charge", "charge"]).is_empty()
}

test "one extra copy among many is noticed" {
  expect miscounts(List.filled(1000, 7), List.filled(1001, 7)).into_list()
    == [(7, Counts { expected: 1000, actual: 1001 })]
}

test "an extra copy doesn't make up for a missing item" {
  expect miscounts<Int>([1, 2], [1, 1]).into_list()
    == [(1, Counts { expected: 1, actual: 2 }), (2, Counts { expected: 1, actual: 0 })]
}

type Digit = Int where 0 <= it <= 2

test "lists match exactly when they sort to the same list" (a: List<Digit>, b: List<Digit>) {
  expect miscounts(a, b).is_empty() == (a.sorted() == b.sorted())
  expect miscounts(a, a.reversed()).is_empty()
}
