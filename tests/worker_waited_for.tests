// Requests that are sent again before the worker's turn, or held up until the worker is done.

import sendtwice { check }
import ./handlers/orders { Orders, check_orders }
import ./handlers/outbox { Outbox, check_outbox }
import ./helpers/reports { first_finding }
import ./helpers/scripts { a_alone, a_and_b }

test "a copy that's sent before the worker's turn may not add the row again" {
  expect first_finding(check_outbox(Outbox { mailing: :quick, adding: :until_mailed }), "a") == [
    "its reply is lost, and it's sent again before the worker's turn",
    "doubled_effect: mail 1 happened 2 times, and not 1",
  ]
}

test "a request that stalls may not repeat what the worker did for it" {
  report = check(Orders { finishing: :with_its_own_key }, a_alone, memory: 24h)
  expect first_finding(report, "a") == [
    "it stalls after step 1 until the worker is done",
    "doubled_effect: charge 1 happened 2 times, and not 1",
  ]

  expect report.findings[0].trace.last_items(5)[..4] == [
    "512s: the worker at finish: emits charge 1",
    "512s: the worker at finish: is done",
    "512s: a at 2: emits charge 1",
    "512s: a at 3: replies ok",
  ]
}

test "a worker may wait for a half-done request, and the trial is skipped" {
  // The request stalls or crashes after either of two steps, or is abandoned after its charge.
  // In the first four, the worker is tried 33 times, and each try is followed by four mishaps. A
  // crash with a wait and a second worker are the two that wait for the half-done request again.
  report = check(Orders { finishing: :by_waiting }, a_alone, memory: 24h)
  expect report.is_safe() and report.doubts == [] and report.skipped == 5 + 4 * 33 * 2
}

test "a worker that waits for a half-done request is blamed if it already has an effect too many" {
  expect first_finding(check_orders(Orders { finishing: :by_charging_and_waiting }), "a") == [
    "it stalls after step 2 until the worker is done",
    "doubled_effect: charge 1 happened 2 times, and not 1",
  ]
}

test "a request isn't half done if the handler crashes after its last step" {
  expect first_finding(
    check_outbox(Outbox { mailing: :relay, after_a_crash: :always_waiting }),
    "a",
  )
    == [
      "the handler crashes after step 1, and it's sent again once the worker is done",
      "no_answer: the worker was still busy or waiting after a memory period",
    ]
}

test "one more copy is sent before a request whose worker would outlast the period" {
  // The second row isn't due until the first key's period is over.
  outbox = Outbox { mailing: :quick, adding: :on_the_third_copy, delay: 30m }
  expect first_finding(check(outbox, a_and_b, memory: 1h), "a") == [
    "its reply is lost, and it's sent again before the worker's turn, and then one more copy arrives",
    "doubled_effect: mail 1 happened 2 times, and not 1",
  ]
}
