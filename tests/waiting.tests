// Handlers that wait for outside services.

import ./clerk { Clerk, check_clerk }

test "twenty waits of a second fit in a day" {
  expect check_clerk(Clerk { waits: List.filled(20, 1s) }).findings == []
}

test "short waits stay short after a long one for a lease" {
  expect check_clerk(Clerk { lease: 10m, waits: [1s, 1s, 1s] }, memory: 1h).findings == []
}

test "a retry has time for a wait after a lease of most of the period" {
  expect check_clerk(Clerk { lease: 40m, waits: [1s] }, memory: 1h).findings == []
}

type Minutes = Int where 0 <= it <= 55
type Seconds = Int where 1 <= it <= 9
type Waits = List<Seconds> where it.size <= 5

test "a sound handler passes if its lease and its waits fit well within the period" (
  lease: Minutes,
  waits: Waits,
) {
  clerk = Clerk { lease: lease * 1m, waits: waits.map(seconds => seconds * 1s) }
  expect check_clerk(clerk, memory: 1h).findings == []
}
