// When the worker runs, in the clean run and in the trials that any handler gets.

import sendtwice { ScriptError, check }
import ./handlers/outbox { Mailing, Outbox, check_outbox }
import ./helpers/reports { first_finding }
import ./helpers/scripts { a_alone, a_and_b }

test "the relay and the quick worker are safe, whether or not a row is due at once" {
  report = check_outbox(Outbox { mailing: each(Mailing.relay, :quick), delay: each(0s, 5m) })
  expect report.is_safe() and report.doubts == [] and report.skipped == 0
}

test "an outbox that's only in memory loses a row to a crash just after the request's step" {
  found = first_finding(check_outbox(Outbox { mailing: :relay, is_in_memory: true }), "a")
  expect found[0] == "the handler crashes after step 1, and it's sent again once the worker is done"
  expect found[1..] == ["missing_effect: mail 1 happened 0 times, and not 1"]
}

test "a copy that's sent after the worker's turn may not add the row again" {
  report = check(Outbox { mailing: :quick, adding: :unless_queued }, a_alone, memory: 24h)
  found = first_finding(report, "a")
  expect found[0] == "its reply is lost, and it's sent again at once (after the worker's turn)"
  expect found[1..] == ["doubled_effect: mail 1 happened 2 times, and not 1"]
  expect report.findings[0].trace == [
    "1s: a at 1: replies ok",
    "1s: the worker at look: emits mail 1",
    "1s: the worker at look: is done",
    "1s: a (copy 2) at 1: replies ok",
    "1s: the worker at look: emits mail 1",
    "1s: the worker at look: is done",
  ]
}

test "a worker that sweeps keys too soon is caught at the last moment" {
  report = check_outbox(Outbox { mailing: :quick, sweeps_at: 23h })
  found = report.findings.filter(finding => finding.key == "a")
  expect found.all(finding => finding.scenario.contains("just before the memory period ends"))
  expect found[0].problems[0].detail == "mail 1 happened 2 times, and not 1"
  expect found[1].has(:accepted_reuse)
}

test "a worker that sweeps keys as their period ends is safe" {
  memory = each(23h, 24h)
  expect check(Outbox { mailing: :quick, sweeps_at: memory }, a_and_b, memory).is_safe()
}

test "a row that refused contents add is mailed, and reported" {
  outbox = Outbox { mailing: :quick, adding: :before_refusing, delay: each(0s, 5m) }
  expect first_finding(check(outbox, a_alone, memory: 24h), "a")
    .has("unexpected_effect: mail 9 happened 1 time, and not 0")
}

test "a worker that's never done in the clean run is an error that names the request" {
  expect check(Outbox { mailing: :always_waiting }, a_alone, memory: 24h) fails :unfinished_worker(
    "a"
  )
  expect check(Outbox { mailing: :spinning }, a_and_b, memory: 24h) fails :endless_worker("a")
  expect "{ScriptError.unfinished_worker("a")}"
    == "the worker wasn't done within a memory period of answering a in the clean run"
  expect "{ScriptError.endless_worker("a")}"
    == "the worker took more than max_steps steps around a in the clean run"
}

test "the worker has one memory period to be done in" {
  expect check(Outbox { mailing: :quick, delay: 1h - 1us }, a_and_b, memory: 1h).is_safe()
  expect check(Outbox { mailing: :quick, delay: 1h }, a_and_b, memory: 1h) fails :unfinished_worker(
    "a"
  )
}

test "the limit on the worker's steps is for one turn" {
  expect check(Outbox { mailing: :relay }, a_and_b, memory: 1h, max_steps: 3) fails :endless_worker(
    "a"
  )
  expect check(Outbox { mailing: :relay }, a_and_b, memory: 1h, max_steps: 4).is_safe()
}

test "the clean run only starts a pause once the worker is done" {
  // The worker is tried at 1s, 2s, 4s and 8s.
  outbox = Outbox { mailing: :quick, adding: :unless_queued, delay: 5s }
  report = check_outbox(outbox)
  finding = report.findings.first_where(finding => finding.key == "b") else panic("b is doubled")
  expect finding.trace[0] == "9s: b at 1: replies ok"
}
