fn problems_of(harms: [Harm]) -> List<Problem> { harms.map(harm => Problem { harm, detail: "" }) }

test "a trial is news if any one of its harms is new for its request" {
  known = [Finding { key: "a", scenario: "", problems: problems_of([:wrong_state]), trace: [] }]
  expect is_news(known, "a", problems_of([:wrong_state, :doubled_effect]))
  expect is_news(known, "b", problems_of([:wrong_state]))
  expect not is_news(known, "a", problems_of([:wrong_state]))
}
