// Crashes and stalls between the steps that a worker takes for an abandoned request.

import sendtwice { check }
import ./handlers/sales { Lock, Sales, check_sales }
import ./helpers/reports { problems_of }
import ./helpers/scripts { a_alone }

const a_counted_twice = `wrong_state: sales is "2", and not "1"`

test "a worker that charges and then closes is safe, with a lock or without" {
  (lock, memory) =
    each<(Lock, Duration)>((:no_lock, 24h), (:for_30s, 24h), (:for_30s, 310s), (:for_30s, 4m))
  report = check_sales(Sales { actions: [:charge, :close], lock, memory })
  expect report.is_safe() and report.doubts == []
}

test "a worker that closes and then charges loses the charge to a crash" {
  sales = Sales { actions: [:close, :charge] }
  report = check_sales(sales)
  expect problems_of(report, "a") == ["missing_effect: charge 1 happened 0 times, and not 1"]
  expect problems_of(report, "b") == ["missing_effect: charge 2 happened 0 times, and not 1"]
  expect problems_of(check(sales, a_alone, memory: 24h), "a") == problems_of(report, "a")
}

test "a worker that closes blindly counts a sale twice if the request finishes first" {
  lock = each(Lock.no_lock, :for_30s)
  report = check_sales(Sales { actions: [:charge, :close_blindly], lock })
  expect problems_of(report, "a") == [a_counted_twice]
}

test "a worker that adds the sale and marks the order in two steps counts the sale twice" {
  report = check_sales(Sales { actions: [:charge, :add_sale, :mark_finished] })
  expect problems_of(report, "a") == [a_counted_twice]
  expect problems_of(report, "b") == [`wrong_state: sales is "5", and not "3"`]
}

test "a lock that never runs out leaves the retry without an answer after a crash" {
  report = check_sales(Sales { actions: [:charge, :close], lock: :for_ever })
  expect problems_of(report, "a")
    == ["no_answer: a was still busy or waiting when its memory period ended"]
  expect not report.has(:doubled_effect)
}

fn behind_a_lock() -> Sales {
  Sales { actions: [:charge, :close_blindly], lock: :until_a_crash, requests_wait: true }
}

test "closing blindly is safe behind a lock that all wait for, and those trials are skipped" {
  report = check_sales(behind_a_lock())
  expect report.is_safe() and report.skipped > 0 and report.doubts == []
}

test "closing blindly counts a sale twice if a second worker pays no heed to the lock" {
  report = check_sales(Sales { ..behind_a_lock(), worker_heeds_lock: false })
  expect problems_of(report, "a") == [a_counted_twice]
}

test "the report shows what happened to both the request and the worker" {
  finding = check_sales(Sales { actions: [:close, :charge] }).findings[0]
  expect finding.scenario
    == "it stalls after step 1, then the handler crashes after the worker's step 11, the worker starts over, and the request is sent again at once"
  expect finding.trace.last_items(6) == [
    "256s: the worker at pick: waits",
    "512s: the worker at pick: goes on",
    `512s: the worker at act("a", 0): sets sales to "1"`,
    "512s: the handler crashes and restarts",
    "512s: a (copy 2) at 1: replies ok",
    "512s: the worker at pick: is done",
  ]
}

test "the report shows a stalled worker going on once the request is answered" {
  finding = check_sales(Sales { actions: [:charge, :close_blindly] }).findings[0]
  expect finding.scenario
    == "it stalls after step 1, then the worker stalls after its step 10 until the request goes on and is answered"
  expect finding.trace.last_items(6) == [
    "512s: the worker at pick: goes on",
    "512s: a at 2: emits charge 1",
    `512s: a at 3: sets sales to "1", replies ok`,
    `512s: the worker at act("a", 0): goes on`,
    `512s: the worker at act("a", 1): sets sales to "2"`,
    "512s: the worker at pick: is done",
  ]
}

test "a loss isn't judged if the worker only gets to the order after the period" {
  report = check_sales(Sales { actions: [:close, :charge], memory: 4m })
  expect report.is_safe() and report.skipped > 0 and report.doubts == []
}
