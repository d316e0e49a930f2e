import sendtwice { Report, Request, ScriptError, check, verify }
import ./handlers/shop { Shop }
import ./handlers/till { Order, Till, day }

const one_payment: List<Request<Order>> = [Request { key: "a", body: :pay(5), altered: [:pay(6)] }]

test "a report shows each step that led to a problem" {
  report =
    check(Shop { locking: :lease, bug: :charges_without_a_key, lease: 2s }, one_payment, memory: 1h)
  expect "{report}" == """
    Not safe to send twice. Trials: 17 passed, 13 failed, 0 skipped.

    a: the handler crashes after step 2, and it's sent again at once
      doubled effect: charge 5 happened 2 times, and not 1
        1s: a at validate: goes on
        1s: a at charge: emits charge 5
        1s: the handler crashes and restarts
        1s: a (copy 2) at validate: says it's busy
        2s: a (copy 2) at validate: says it's busy
        4s: a (copy 2) at validate: goes on
        4s: a (copy 2) at charge: emits charge 5
        4s: a (copy 2) at commit: sets paid to "5", replies done a
    """
}

test "a trace tells the altered request from the original" {
  expect check(Till(:refuses_after_the_work), one_payment, memory: 1h).findings[0].trace == [
    `1s: a at 0: emits charge 5, sets paid to "5", replies receipt 1`,
    `1s: a (altered) at 0: emits charge 6, sets paid to "11", refuses`,
  ]
}

test "a safe handler's report is one line" {
  // It's resent twice, crashes twice, and has its key reused at three times.
  expect "{check(Till(:sound), one_payment, memory: 1h)}"
    == "Safe to send twice. Trials: 7 passed, 0 failed, 0 skipped."
}

test "verify fails with the report or the script's error" {
  expect verify(Till(:sound), day, memory: 24h) succeeds
  expect verify(Till(:ignores_keys), day, memory: 24h) fails Report { .. }
  expect verify(Till(:sound), day[..0], memory: 24h) fails ScriptError.empty
}

test "each error in a script says what to mend" {
  expect "{ScriptError.nothing_to_alter("a")}"
    == "there's no other body to reuse a with, so list one in `altered`"
  expect "{ScriptError.endless("a")}".contains("max_steps")
  expect "{ScriptError.nothing_checked("b")}"
    == "every trial of b was skipped, since the memory period left it too little time"
}
