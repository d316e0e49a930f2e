// Puts each kind of fault at the end of each kind of trial, where no other trial shows it.

import sendtwice { Harm }
import ./handlers/trap { Fault, Trap, check_trap }
import ./helpers/reports { first_finding }

// `can_wait` says that the last step's client is excused if it's never answered, and
// `is_doubtful` that it's then shown as a doubt.
data Case { order: Str, scenario: Str, can_wait: Bool = false, is_doubtful: Bool = false }

const last_moment = "just before the memory period ends"

const copies: List<Case> = [
  Case { order: "a1 a2 a1", scenario: "its reply is lost, and it's sent again at once" },
  Case { order: "a1 a2 b1 b2 a1", scenario: "its reply is lost, and it's sent again after b" },
  Case { order: "a1 a2 b1 b2 a1!", scenario: last_moment, can_wait: true },
  Case { order: "a1 crash a1", scenario: "crashes after step 1, and it's sent again at once" },
  Case {
    order: "a1 crash a1 a2 b1",
    scenario: "crashes after step 1, and it's sent again at once",
  },
  Case { order: "a1 crash a1 a2 b1 b2 a1", scenario: "at once, and then one more copy arrives" },
  Case { order: "a1 a2 crash b1 b2 a1", scenario: "it's sent again after b" },
  Case { order: "a1 a2 crash b1 b2 a1!", scenario: last_moment, can_wait: true },
  Case { order: "a1 a1 a2", scenario: "a duplicate arrives after step 1, and runs first" },
  Case { order: "a1 a1 a2 a2", scenario: "a duplicate arrives after step 1, and runs first" },
  Case { order: "a1 a1 a2 b1 b2 a2", scenario: "is answered, and goes on after b" },
  Case { order: "a1 ax a2", scenario: "its key is reused with b after step 1" },
  Case { order: "a1 crash ax a1", scenario: "with b once the handler has crashed after step 1" },
]

const reuses: List<Case> = [
  Case { order: "a1 a2 ax", scenario: "its key is reused with b as soon as it's answered" },
  Case { order: "a1 a2 b1 b2 ax!", scenario: last_moment, can_wait: true },
  Case { order: "a1 ax", scenario: "its key is reused with b after step 1" },
  // These may be waiting for the crashed attempt's retry, which they put off until the last moment.
  Case {
    order: "a1 crash ax",
    scenario: "once the handler has crashed after step 1",
    can_wait: true,
    is_doubtful: true,
  },
  Case { order: "a1 a2 crash ax", scenario: "with b once the handler has crashed after step 2" },
]

fn is_found(case: Case, fault: Fault, harm: Harm) -> Bool {
  finding = check_trap(Trap { order: case.order, fault }).findings.first() else return false
  finding.scenario.ends_with(case.scenario) and finding.has(harm)
}

test "a trap that isn't sprung passes every trial" {
  report = check_trap(Trap { order: "never", fault: :hangs })
  expect report.is_safe() and report.skipped == 0
}

test "each fault of an exact copy is found, in each kind of trial" {
  case = each(copies)
  expect is_found(case, :charges_again, :doubled_effect)
  expect is_found(case, :changes_state, :wrong_state)
  expect is_found(case, :replies_wrongly, :changed_reply)
  expect is_found(case, :refuses, :changed_reply)
  expect is_found(case, :spins, :no_answer)
}

test "each fault with altered contents is found, whenever they're sent" {
  case = each(reuses)
  expect is_found(case, :charges_again, :reuse_had_effect)
  expect is_found(case, :charges_and_hangs, :reuse_had_effect)
  expect is_found(case, :changes_state, :reuse_had_effect)
  expect is_found(case, :replies_wrongly, :accepted_reuse)
  expect is_found(case, :spins, :no_answer)
}

test "a client that's never answered is reported, unless it may rightly be waiting" {
  case = each(copies + reuses)
  if case.can_wait {
    report = check_trap(Trap { order: case.order, fault: :hangs })
    expect report.is_safe() and report.skipped == 1
    expect report.doubts.size == if case.is_doubtful { 1 } else { 0 }
  } else {
    expect is_found(case, :hangs, :no_answer)
  }
}

test "a client is excused if it had half of the period or less" {
  pause = each(30m - 1us, 30m)
  order = each("a1 a2 b1 b2 a1", "a1 a2 crash b1 b2 a1")
  report = check_trap(Trap { order, fault: :hangs }, pause: pause)
  expect report.has(:no_answer) == (pause < 30m)
}

test "a repeat by a copy that runs out of time is counted with the charges that were compared" {
  report = check_trap(Trap { order: "a1 a2 b1 b2 a1! a2! a1!", fault: :charges_and_hangs })
  expect first_finding(report, "a")[1..] == ["doubled_effect: charge happened 3 times, and not 2"]
}

test "a duplicate's wrong reply is listed once" {
  expect first_finding(check_trap(Trap { order: "a1 a1", fault: :replies_wrongly }), "a")[1..]
    == ["changed_reply: a got the reply false, and not true"]
}
