// Crashes after each of the worker's steps.

import sendtwice { check }
import ./handlers/outbox { Outbox, check_outbox }
import ./helpers/reports { first_finding }
import ./helpers/scripts { a_alone }

const after_step_1 = "the handler crashes after the worker's step 1, and the worker starts over"
const after_step_2 = "the handler crashes after the worker's step 2, and the worker starts over"

test "a relay mails twice if the mailer keeps no keys, even for the last request" {
  (key, body) = each(("a", 1), ("b", 2))
  expect first_finding(check_outbox(Outbox { mailing: :relay_without_keys }), key)
    == [after_step_2, "doubled_effect: mail {body} happened 2 times, and not 1"]
}

test "a relay's second mail is found with one request, and the report shows the worker's steps" {
  report = check(Outbox { mailing: :relay_without_keys }, a_alone, memory: 24h)
  expect "{report.findings[0]}" == """
    a: the handler crashes after the worker's step 2, and the worker starts over
      doubled effect: mail 1 happened 2 times, and not 1
        1s: a at 1: replies ok
        1s: the worker at look: goes on
        1s: the worker at send(a): emits mail 1
        1s: the handler crashes and restarts
        1s: the worker at look: goes on
        1s: the worker at send(a): emits mail 1
        1s: the worker at remove(a): goes on
        1s: the worker at look: is done
    """
}

test "a relay that removes a row as it reads it loses the row" {
  expect first_finding(check_outbox(Outbox { mailing: :relay_that_removes_first }), "a")
    == [after_step_1, "missing_effect: mail 1 happened 0 times, and not 1"]
}

test "the steps that a worker only reaches by waiting are crashed after too" {
  // It's busy at 1s, 2s and 4s.
  expect first_finding(check_outbox(Outbox { mailing: :relay_without_keys, delay: 5s }), "a")[0]
    == "the handler crashes after the worker's step 5, and the worker starts over"
}

test "a lease that outlasts a crash for ever leaves the worker without an answer" {
  report = check_outbox(Outbox { mailing: :careful_leasing, lease: 1_000_000h })
  expect first_finding(report, "a")
    == [after_step_1, "no_answer: the worker was still busy or waiting after a memory period"]
  expect not report.has(:doubled_effect)
}

test "a worker that never stops after a crash is reported" {
  expect first_finding(check_outbox(Outbox { mailing: :relay, after_a_crash: :spinning }), "a")[1..]
    == ["no_answer: the worker was still running after 1000 steps (max_steps)"]
}
