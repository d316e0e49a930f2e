// Tries late retries on generated scripts, and checks each report against playing them by hand.

import sendtwice { Handler, Request, check }
import ./handlers/checkout { Checkout, GatewayKey, Wallet }
import ./helpers/by_hand { attempt }
import ./helpers/scripts { Hours, Lines, script_of }

fn charges(effects: [Text]) -> Int { effects.count(effect => effect.starts_with("charge")) }

// Whether a crash after any step, and a retry at any of the promised times, charges a request
// twice.
fn can_charge_twice(
  start: Checkout,
  script: [Request<Int>],
  target: Size,
  memory: Duration,
) -> Bool {
  for steps in 1..=3 {
    var checkout = start, now = 0s
    for request in script[..target] {
      now += request.pause
      _ = attempt(edit checkout, request, now)
    }

    now += script[target].pause
    end = now + memory
    charged = charges(attempt(edit checkout, script[target], now, steps))
    checkout.restart()
    for request in script[target + 1..] {
      now += request.pause
      if now >= end { break }
      _ = attempt(edit checkout, request, now)
      if charged + charges_on_retry(checkout, script[target], now) > 1 { return true }
    }

    if charged + charges_on_retry(checkout, script[target], end - 1us) > 1 { return true }
  }

  false
}

fn charges_on_retry(take checkout: Checkout, request: Request<Int>, now: Duration) -> Int {
  charges(attempt(edit checkout, request, now))
}

test "a request is reported exactly when some retry within the period charges it twice" (
  lines: Lines,
  hours: Hours,
  gateway_key: GatewayKey,
  gateway_hours: Hours?,
  gateway_room: Hours?,
  numbers_first: Bool,
  mails: Bool,
) {
  checkout = Checkout {
    gateway_key,
    gateway_memory: gateway_hours.map(count => count * 1h),
    gateway_room: gateway_room.map(count => Int(count)),
    numbers_first,
    mails,
  }

  script = script_of(lines, 1h)
  report = check(checkout, script, memory: hours * 1h)
  for at, request in script {
    is_told =
      report.findings.any(finding => finding.key == request.key and finding.has(:doubled_effect))

    expect is_told == can_charge_twice(checkout, script, at, hours * 1h)
  }

  expect report.findings.all(
    finding => finding.problems.all(problem => not problem.detail.contains("mail"))
  )
}

test "a checkout whose gateway remembers for the whole period passes on any script" (
  lines: Lines,
  hours: Hours,
  numbers_first: Bool,
  mails: Bool,
) {
  checkout = Checkout { gateway_memory: hours * 1h, numbers_first, mails }
  expect check(checkout, script_of(lines, 1h), memory: hours * 1h).findings == []
}

test "a wallet passes, whichever payments get its money" (lines: Lines, balance: Hours) {
  expect check(Wallet { balance }, script_of(lines, 1h), memory: 24h).findings == []
}
