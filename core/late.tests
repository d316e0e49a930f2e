// Judges a retry whose run had that many mails, where the two runs with no crash had 1 and 3.
fn judge_mails(seen: Size) -> List<Text> {
  late_problems<Int, Text>([], mails(1), mails(3), mails(seen)).map(problem => problem.detail)
}

fn mails(count: Size) -> Outcome<Int, Text> {
  Outcome { answers: [:reply(1)], effects: List.filled(count, "mail"), own: [] }
}

test "a count is only blamed if it's beyond both runs, and the nearer one is expected" {
  expect judge_mails(each(1, 2, 3)) == []
  expect judge_mails(0) == ["mail happened 0 times, and not 1"]
  expect judge_mails(4) == ["mail happened 4 times, and not 3"]
}
