// Copies that are sent after the retry delays that the user lists.

import sendtwice { Report, Request, ScriptError, check, verify }
import ./handlers/archive { ArchivingTill, CachingCheckout, CachingTill }
import ./helpers/reports { counts, first_finding }
import ./helpers/scripts { a_alone, a_and_b }

fn check_till(retry_delays: [Duration], opens_at: Duration = 0s, memory: Duration = 24h) -> Report {
  check(CachingTill { opens_at }, a_alone, memory, retry_delays: retry_delays)
}

test "a gap between the cache and the archive isn't found without delays" {
  report = check(CachingTill {}, a_alone, memory: 24h)
  expect counts(report) == (7, 0, 0) and check_till([]) == report
}

test "a delay that falls in the gap shows the doubled charge" {
  report = check_till([5m])
  expect counts(report) == (7, 2, 0) and counts(check_till([60s])) == (7, 2, 0)
  expect first_finding(report, "a") == [
    "its reply is lost, and it's sent again after a delay of 300s",
    "doubled_effect: charge 1 happened 2 times, and not 1",
  ]

  expect report.findings[0].trace == [
    "1s: a at 1: emits charge 1, replies ok",
    "301s: a (copy 2) at 1: emits charge 1, replies ok",
  ]
}

test "verify takes delays too" {
  expect verify(CachingTill {}, a_alone, memory: 24h, retry_delays: [59s]) succeeds
  expect verify(CachingTill {}, a_alone, memory: 24h, retry_delays: [5m]) fails Report { .. }
}

test "delays don't add up, and their order and repeats don't matter" {
  expect counts(check_till([59s, 10m])) == (11, 0, 0)
  expect check_till([10m, 59s, 10m]) == check_till([59s, 10m])
  expect check_till([5m, 2m, 5m]) == check_till([2m, 5m])
  expect check_till([30s, 40s]).is_safe()
}

test "a delay starts at the answer, and not when the request arrives" {
  expect counts(check_till([59s], opens_at: 4s)) == (25, 0, 0)

  report = check_till([60s], opens_at: 4s)
  expect counts(report) == (23, 2, 0)
  expect report.findings[0].trace.last() == "64s: a (copy 2) at 1: emits charge 1, replies ok"
}

test "the worker has a turn just before a delayed copy" {
  expect counts(check(ArchivingTill {}, a_alone, memory: 24h, retry_delays: [5m])) == (16, 0, 0)
}

test "a copy that's due once the period is over is skipped" {
  forever = Duration.from_seconds(Int.max_value())
  expect counts(check_till([60s - 1us], memory: 60s)) == (9, 0, 0)
  expect check_till([each(60s, 5m, forever)], memory: 60s) == Report { passed: 7, skipped: 2 }
  expect check_till([forever], memory: forever) == Report { passed: 7, skipped: 2 }
}

test "a delay of 0s or less is an error" {
  expect check_till([0s]) fails :delay_too_short(0s)
  expect check_till([5m, -1s]) fails :delay_too_short(-1s)
  expect verify(CachingTill {}, a_alone, memory: 24h, retry_delays: [
    0s,
  ]) fails ScriptError.delay_too_short(0s)
  expect "{ScriptError.delay_too_short(-1s)}"
    == "a retry delay has to be longer than 0s, and one is -1s"
}

test "a retry that falls in the gap after a crash shows the doubled charge" {
  expect counts(check(CachingCheckout {}, a_alone, memory: 24h)) == (30, 0, 0)

  report = check(CachingCheckout {}, a_alone, memory: 24h, retry_delays: [5m])
  expect counts(report) == (33, 1, 0)
  expect first_finding(report, "a") == [
    "the handler crashes after step 2, and it's sent again after a delay of 300s",
    "doubled_effect: charge 1 happened 2 times, and not 1",
  ]
}

test "a delayed retry's second charge with a new id is a doubt" {
  checkout = CachingCheckout { numbers_charges: true }
  report = check(checkout, a_alone, memory: 24h, retry_delays: [5m])
  expect counts(report) == (33, 0, 1)
  expect report.doubts.map(doubt => doubt.kind) == [:unlike_both_runs]
  expect report.doubts[0].scenario.ends_with("after a delay of 300s")
}

test "a later request goes ahead if it's answered when the copy is due, even at that instant" {
  script = a_and_b.map(request => Request { ..request, altered: [9] })
  (retry_delays, passed, skipped) = each<(List<Duration>, Int, Int)>(
    ([], 86, 4),
    ([500ms], 94, 4),
    ([1s - 1us], 94, 4),
    ([1s], 92, 6),
    ([5m], 92, 6),
  )

  checkout = CachingCheckout { has_gap: false }
  expect check(checkout, script, memory: 24h, retry_delays: retry_delays)
    == Report { passed, skipped }
}
