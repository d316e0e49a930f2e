test "each miscounted effect is named, with what went wrong" {
  expect effect_problems<Text>(["charge", "mail"], ["refund", "charge", "charge"]) == [
    Problem { harm: :doubled_effect, detail: "charge happened 2 times, and not 1" },
    Problem { harm: :missing_effect, detail: "mail happened 0 times, and not 1" },
    Problem { harm: :unexpected_effect, detail: "refund happened 1 time, and not 0" },
  ]
}

test "only the clean run's reply will do" {
  expect reply_problem("a", 1, :reply(1)) is none
  expect reply_problem("a", 1, :reply(2))?.detail == "a got the reply 2, and not 1"
  expect reply_problem("a", 1, :refused)?.detail == "a was refused, and didn't get the reply 1"
}
