test "each miscounted effect is named, with what went wrong" {
  expect effect_problems<Text>([], ["charge", "mail"], ["refund", "charge", "charge"]) == [
    Problem { harm: :doubled_effect, detail: "charge happened 2 times, and not 1" },
    Problem { harm: :missing_effect, detail: "mail happened 0 times, and not 1" },
    Problem { harm: :unexpected_effect, detail: "refund happened 1 time, and not 0" },
  ]
}

test "a repeat of an earlier effect is doubled" {
  expect effect_problems<Text>(["charge", "mail"], [], ["charge"])
    == [Problem { harm: :doubled_effect, detail: "charge happened 2 times, and not 1" }]
}

test "only the clean run's reply will do" {
  expect reply_problem("a", 1, :reply(1)) is none
  expect reply_problem("a", 1, :reply(2))?.detail == "a got the reply 2, and not 1"
  expect reply_problem("a", 1, :refused)?.detail == "a was refused, and didn't get the reply 1"
}

fn with_x(value: Str) -> State {
  if value == "" { Map() } else { Map.of_pairs([("x", Text(value))]) }
}

// Judges a value of x, after requests r0, r1 and so on left these values. "" stands for unset.
fn judge_x(values: [Str], seen: Str) -> List<Text> {
  left = List.filled_by(values.size, at => ("r{at}", with_x(values[at])))
  var history = List<Snapshot>()
  for (key, state) in left { history.push(Snapshot { key, state }) }
  state_problems(history, with_x(seen)).map(problem => "{problem.harm.name}: {problem.detail}")
}

test "an overwrite names the request whose work was lost" {
  expect judge_x(["1", "2", "3", "3"], "1")
    == [`overwrote_newer_work: x is "1", as r0 left it, and not "3", as r2 left it`]
}

test "a repeated delete, and a write that undoes a delete, are overwrites" {
  expect judge_x(["", "2"], "")
    == [`overwrote_newer_work: x is unset, as r0 left it, and not "2", as r1 left it`]
  expect judge_x(["1", ""], "1")
    == [`overwrote_newer_work: x is "1", as r0 left it, and not unset, as r1 left it`]
}

test "any other difference is a wrong state" {
  expect judge_x(["1"], "2") == [`wrong_state: x is "2", and not "1"`]
  expect judge_x(["1", "2"], "3") == [`wrong_state: x is "3", and not "2"`]
  expect judge_x(["1", "2", "1"], "1").is_empty()
}

test "a late retry is only blamed for a value that went back, and that it had written" {
  first = with_x("1")
  second = with_x("2")
  history = [Snapshot { key: "r0", state: first }, Snapshot { key: "r1", state: second }]
  written = Set<Text>.of(["x"])
  expect overwrites(history, first, written).map(problem => problem.harm) == [:overwrote_newer_work]
  expect overwrites(history, with_x("3"), written) == []
  expect overwrites(history, first, Set()) == []
}
