// Returns the times of a client's tries in the first 20s, if it has got that far before each.
fn tries(progress: [Int]) -> List<Duration> {
  var pacing = Pacing.new(), times: List<Duration> = [0s]
  for furthest in progress {
    time = pacing.next_try(times[times.size - 1], Period { start: 0s, length: 20s + 1us }, furthest)
    times.push(time else break)
  }

  times
}

test "the delay doubles, and then shrinks toward the last moment" {
  expect tries([0; 12]) == [0s, 1s, 3s, 7s, 13.5s, 16.75s, 18.375s, 19.375s, 20s]
}

test "the delay starts again once the attempt has got further" {
  expect tries([1, 1, 1, 2, 2]) == [0s, 1s, 3s, 7s, 8s, 10s]
}
