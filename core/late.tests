// Judges a retry whose run had that many mails, where the two runs with no crash had 1 and 3.
fn judge_mails(seen: Size) -> List<Text> {
  late_problems<Int, Text>([], mails(1), mails(3), mails(seen)).map(problem => problem.detail)
}

fn mails(count: Size) -> Outcome<Int, Text> {
  Outcome { answers: [:reply(1)], effects: List.filled(count, "mail"), own: [], state: Map() }
}

test "a count is only blamed if it's beyond both runs, and the nearer one is expected" {
  expect judge_mails(each(1, 2, 3)) == []
  expect judge_mails(0) == ["mail happened 0 times, and not 1"]
  expect judge_mails(4) == ["mail happened 4 times, and not 3"]
}

fn leaving(x: Str, reply: Int = 1, effect: Str = "mail") -> Outcome<Int, Text> {
  state: State = Map.of_pairs([("x", Text(x))])
  Outcome { answers: [:reply(reply)], effects: [Text(effect)], own: [], state }
}

test "a value is only blamed if both runs agree on it, and nothing else is new" {
  expect damaged_names(leaving("1"), leaving("1"), leaving("2")).keys() == ["x"]
  expect damaged_names(leaving("1"), leaving("1", reply: 2), leaving("2", reply: 2)).has("x")
  expect damaged_names(leaving("1"), leaving("3"), leaving("2")).is_empty()
  expect damaged_names(leaving("1"), leaving("1"), leaving("2", reply: 2)).is_empty()
  expect damaged_names(leaving("1"), leaving("1"), leaving("2", effect: "review")).is_empty()
}
