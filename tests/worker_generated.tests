// Tries workers on generated scripts, with handlers whose right verdict is known.

import sendtwice { Report, Request, check }
import ./handlers/orders { Orders }
import ./handlers/outbox { Mailing, Outbox }
import ./handlers/shop { Bug, Locking, Shop }
import ./handlers/till { Order }
import ./handlers/wrappers { Staffed, Strict }
import ./helpers/scripts { Lines, Small, script_of }

type Seconds = Int where 4 <= it <= 12

test "a sound outbox passes on any script, and gets no copy after a period has ended" (
  lines: Lines,
  seconds: Seconds,
  delay: Small,
  lease: Small,
  sweeps: Bool,
) {
  memory = seconds * 1s
  outbox = Outbox {
    mailing: each(Mailing.relay, :quick, :careful_leasing, :careful_moving),
    delay: delay * 1s,
    lease: lease * 1s,
    sweeps_at: if sweeps { memory } else { none },
  }

  report = check(Strict { handler: outbox, memory }, script_of(lines), memory)
  expect report.findings == [] and report.doubts == []
}

test "each request's doubled or lost mail is reported, and nothing else is" (
  lines: Lines,
  seconds: Seconds,
  delay: Small,
) {
  (mailing, harm) = each(
    (Mailing.relay_without_keys, sendtwice.Harm.doubled_effect),
    (:leasing, :doubled_effect),
    (:relay_that_removes_first, :missing_effect),
  )

  script = script_of(lines)
  report = check(Outbox { mailing, delay: delay * 1s, lease: 2s }, script, memory: seconds * 1s)
  expect report.findings.map(finding => finding.key) == script.map(request => request.key)
  expect report.findings.all(finding => finding.problems.all(problem => problem.harm == harm))
}

test "a worker that finishes abandoned orders is safe exactly if it uses their keys" (
  lines: Lines,
  seconds: Seconds,
) {
  script = script_of(lines, unit: 3m)
  memory = seconds * 5m
  expect check(Orders {}, script, memory).findings == []

  report = check(Orders { finishing: :with_its_own_key }, script, memory)
  expect script.all(request => {
    report.findings.any(finding => finding.key == request.key and finding.has(:doubled_effect))
  })
}

fn has_each_harm(report: Report, other: Report) -> Bool {
  other.findings.all(wanted => wanted.problems.all(problem => {
    report.findings.any(finding => finding.key == wanted.key and finding.has(problem.harm))
  }))
}

test "an idle worker hides no harm or doubt, and gets no sound handler blamed" (
  lines: Lines,
  locking: Locking,
  bug: Bug?,
) {
  script = script_of(lines).map(request => {
    body: Order = if request.body < 2 { :pay(request.body) } else { :move_to("{request.body}") }
    Request { key: request.key, body, pause: request.pause, altered: [:pay(9)] }
  })

  shop = Shop { locking, bug, memory: 1h }
  alone = check(shop, script, memory: 1h)
  staffed = check(Staffed { handler: shop }, script, memory: 1h)
  expect has_each_harm(staffed, alone) and staffed.is_safe() == alone.is_safe()
  expect staffed.doubts.map(doubt => (doubt.key, doubt.kind))
    == alone.doubts.map(doubt => (doubt.key, doubt.kind))
}
