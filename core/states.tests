test "a value that's changed, added or removed is noticed, and order isn't" {
  before: State = Map.of_pairs([("kept", "1"), ("changed", "1"), ("removed", "")])
  after: State = Map.of_pairs([("added", ""), ("changed", "2"), ("kept", "1")])
  expect changed_names(before, after).keys() == ["changed", "removed", "added"]
}
