// Races that altered contents win, so that the original is the one that may have no effect.

import ./handlers/booth { Booth, check_booth }
import ./helpers/reports { first_finding }

const drafting = Booth { looks: [:at_finished, :at_finished], bills_draft: true }

const left_work =
  "reuse_had_effect: the refused original of a left work for the altered copy, which"

test "the winner may not be charged the refused original's draft" {
  expect first_finding(check_booth(drafting, 500), "a")
    == ["its key is reused with 9 after step 1", "{left_work} emits charge 500"]
}

test "the refused original's draft may not end up in a reported value" {
  expect first_finding(check_booth(Booth { ..drafting, shows_bill: true }, 500), "a")
    == ["its key is reused with 9 after step 1", "{left_work} leaves billed \"500\""]
}

test "the refused original's draft may not be charged to contents that would be refused alone" {
  expect first_finding(check_booth(Booth { ..drafting, wont_draft: 9 }, 500), "a")[1..]
    == ["{left_work} emits charge 500"]
}

test "a winner that's billed for its own body is safe" {
  booth = Booth { ..drafting, bills_draft: false, shows_bill: each(false, true) }
  report = check_booth(booth, 500, is_staffed: each(false, true))
  expect report.is_safe() and report.skipped == 0
}
