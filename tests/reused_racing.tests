// Altered contents that are interrupted too, or that outwait a stalled original.

import ./handlers/booth { Booth, Look, check_booth }
import ./helpers/reports { first_finding }

const accepted = "accepted_reuse: a got the reply ok for different contents, and wasn't refused"
const had_effect = "reuse_had_effect: a had an effect when it was sent with different contents"
const charged = "unexpected_effect: charge 9 happened 1 time, and not 0"

const overwriting = Booth { looks: [:at_any, :at_finished, :at_none], records_at: 2 }

test "two contents may not both get past a gap between looking at the key and recording it" {
  report = check_booth(overwriting)
  expect first_finding(report, "a") == [
    "its key is reused with 9 after step 1, and the original goes on after the altered copy's step 2",
    accepted,
    had_effect,
    charged,
  ]

  expect report.findings[0].trace == [
    "1s: a at 1: goes on",
    "1s: a (altered) at 1: goes on",
    "1s: a (altered) at 2: goes on",
    "1s: a at 2: goes on",
    "1s: a at 3: emits charge 1, replies ok",
    "1s: a (altered) at 3: emits charge 9, replies ok",
  ]
}

test "a gap before recording the key is safe if that step compares the contents too" {
  report = check_booth(Booth { ..overwriting, looks: [:at_any, :at_any, :at_none] })
  expect report.is_safe() and report.skipped == 0
}

const leasing = Booth { looks: [:unless_lease_ran_out, :at_none], records_at: 1, is_leasing: true }

test "altered contents may not take over the lease of an original that then finishes" {
  report = check_booth(leasing)
  expect first_finding(report, "a") == [
    "its key is reused with 9 after step 1, and the original stalls until the altered copy is answered",
    accepted,
    had_effect,
    charged,
  ]

  expect report.findings[0].trace.last_items(2) == [
    "32s: a (altered) at 2: emits charge 9, replies ok",
    "32s: a at 2: emits charge 1, replies ok",
  ]
}

test "a lease is safe if its takeover refuses altered contents, or the original is then refused" {
  looks = each<List<Look>>([:at_any, :at_none], [:unless_lease_ran_out, :at_any])
  report = check_booth(Booth { ..leasing, looks })
  expect report.is_safe() and report.skipped == 0
}
