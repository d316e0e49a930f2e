test "a period includes its start and not its end" {
  period = Period { start: 5s, length: 10s }
  expect not period.is_over(5s) and not period.is_over(15s - 1us) and period.is_over(15s)
  expect period.last_moment() == 15s - 1us
}

test "a period that's as good as forever is never over" {
  forever = Duration.from_seconds(Int.max_value())
  expect not Period { start: 5s, length: forever }.is_over(forever)
}
