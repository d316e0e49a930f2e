// Retries that come late after a crash.

import sendtwice { Report, Request, check }
import ./handlers/checkout { Checkout, Wallet }
import ./helpers/reports { first_finding }

const two_orders: List<Request<Int>> = [
  Request { key: "a", body: 450 },
  Request { key: "b", body: 3200, pause: 2h },
]

const one_order: List<Request<Int>> = [Request { key: "a", body: 450, altered: [451] }]

const doubled_after_b: List<Text> = [
  "the handler crashes after step 2, and it's sent again after b",
  "doubled_effect: charge 450 happened 2 times, and not 1",
]

fn blames(report: Report, word: Str) -> Bool {
  report.findings.any(finding => finding.problems.any(problem => problem.detail.contains(word)))
}

test "a charge that's repeated after a later request is found" {
  checkout = Checkout { gateway_memory: 1h, numbers_first: each(false, true) }
  report = check(checkout, two_orders, memory: 24h)
  expect not report.is_safe() and first_finding(report, "a") == doubled_after_b
  expect report.findings[0].trace.count(line => line.contains("emits charge 450")) == 2
}

test "a charge that's repeated at the period's last moment is found" {
  expect first_finding(check(Checkout { gateway_memory: 1h }, one_order, memory: 24h), "a") == [
    "the handler crashes after step 2, and it's sent again just before the memory period ends",
    "doubled_effect: charge 450 happened 2 times, and not 1",
  ]
}

test "a gateway key that a later request takes over is found" {
  report = check(Checkout { gateway_key: :next_number }, two_orders, memory: 24h)
  expect first_finding(report, "a")
    == doubled_after_b + ["missing_effect: charge 3200 happened 0 times, and not 1"]
}

test "a repeat is found even if a lost charge of the same amount evens out the total" {
  script = ["a", "b"].map(key => Request { key: Text(key), body: 450, altered: [451] })
  report = check(Checkout { gateway_key: :next_number }, script, memory: 24h)
  expect first_finding(report, "a")[1..]
    == ["doubled_effect: charge 450 happened 2 times, and not 1, for this request"]
}

test "a gateway may forget a key when the memory period ends" {
  expect check(Checkout { gateway_memory: 1h }, two_orders, memory: 1h).is_safe()
}

test "receipt numbers may swap, in mails too" {
  expect check(Checkout { mails: true }, two_orders, memory: 24h).is_safe()
}

test "a trial in which only the replies swap is skipped, and not passed" {
  steady = check(Checkout { numbers_first: true }, two_orders, memory: 24h)
  swapped = check(Checkout {}, two_orders, memory: 24h)

  // After a's step 1 or 2, it's retried once b is answered, and at the last moment.
  expect swapped.skipped == steady.skipped + 4

  // The steady one's step 1 has an effect, so each request has one more reuse after a crash.
  expect swapped.passed == steady.passed - 4 - 2
}

test "a doubled charge is found among swapped mails, which aren't blamed" {
  report = check(Checkout { gateway_memory: 1h, mails: true }, two_orders, memory: 24h)
  expect first_finding(report, "a") == doubled_after_b
  expect not blames(report, "mail")
}

test "the newer payment may get the money first, and that trial is skipped" {
  script: List<Request<Int>> = [Request { key: "a", body: 70 }, Request { key: "b", body: 60 }]
  report = check(Wallet { balance: 100 }, script, memory: 24h)

  // After a's step 1, it's retried once b is answered, and at the last moment.
  expect report.is_safe() and report.skipped == 2
}

test "two newer payments of one amount may get the money, where only one did before" {
  amounts = [70, 60, 60]
  script = List.filled_by(3, at => Request { key: "r{at}", body: amounts[at] })
  expect check(Wallet { balance: 130 }, script, memory: 24h).is_safe()
}
