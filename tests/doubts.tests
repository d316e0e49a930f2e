// Which skipped trials are shown as doubts, and how.

import sendtwice { Call, Handler, Request, State, Step, check, verify }
import ./handlers/grocer { Ask, Grocer, asking }
import ./handlers/trap { Trap, check_trap }
import ./helpers/reports { doubts_of }

const price_change: List<Ask> = [:order(1), :set_price(500)]
const lone_order: List<Request<Ask>> = [Request { key: "a", body: :order(1), altered: [:order(2)] }]

test "a charge at the old price and another at the new one is a doubt, and is still safe" {
  grocer = Grocer { gateway: :holds_keys_with_amounts }
  expect verify(grocer, asking(price_change), memory: 24h) succeeds
  expect "{check(grocer, asking(price_change), memory: 24h)}" == """
    Safe to send twice. Trials: 27 passed, 0 failed, 8 skipped. 1 doubt.

    Doubt about a: the handler crashes after step 2, and it's sent again after b
      unexpected effect: charge 500 happened 1 time, and not 0
        1s: a at admit: goes on
        1s: a at charge: emits charge 450
        1s: the handler crashes and restarts
        2s: b at admit: sets price to "500", replies ok
        2s: a (copy 2) at admit: goes on
        2s: a (copy 2) at charge: emits charge 500
        2s: a (copy 2) at save: replies ok
    """
}

test "a charge at just the new price is as in the reordered run, and isn't a doubt" {
  expect "{check(Grocer {}, asking(price_change), memory: 24h)}"
    == "Safe to send twice. Trials: 29 passed, 0 failed, 6 skipped."
}

test "a second charge with a new id is a doubt" {
  report = check(Grocer { gateway: :holds_keys_for_an_hour }, lone_order, memory: 24h)
  expect report.is_safe()
  expect doubts_of(report) == [
    "a: the handler crashes after step 2, and it's sent again just before the memory period ends",
    "unexpected_effect: charge 450 id 2 happened 1 time, and not 0",
  ]
}

test "each request has its own doubt" {
  script = asking([:order(1), :order(2), :set_price(500)])
  report = check(Grocer { gateway: :holds_keys_with_amounts }, script, memory: 24h)
  expect report.doubts.map(doubt => doubt.key) == ["a", "b"]
}

test "doubts are printed after the findings, and a failed trial isn't one" {
  script = asking([:order(1), :set_price(500), :order(1)])
  report = check(Grocer { gateway: :charges_every_time }, script, memory: 24h)
  expect report.findings.map(finding => finding.key) == ["a", "c"]
  expect report.doubts.map(doubt => doubt.key) == ["a"]

  parts = "{report}".split_text("\n\n").list()
  expect parts[0].starts_with("Not safe") and parts[0].ends_with(" skipped. 1 doubt.")
  expect parts[1..].map(part => part.cut(':').0) == ["a", "c", "Doubt about a"]
}

test "a late retry that's never answered is a doubt" {
  script = asking([:order(1), :order(2)])
  report = check(Grocer { yields_to_newer_keys: true }, script, memory: 24h)
  expect report.is_safe() and report.doubts[0].kind == :unanswered_retry
  expect report.doubts[0].trace.last() == "86400.999999s: a (copy 2) at save: waits"
  expect doubts_of(report) == [
    "a: the handler crashes after step 1, and it's sent again after b",
    "no_answer: the retry of a was never answered",
  ]
}

test "an unanswered late retry isn't a doubt if it had half of the period or less" {
  pause = each(30m - 1us, 30m)
  report = check_trap(Trap { order: "a1 crash b1 b2 a1", fault: :hangs }, pause: pause)
  expect report.is_safe() and report.skipped == 1
  expect report.doubts.size == if pause < 30m { 1 } else { 0 }
}

test "altered contents that are never answered after a crash are a doubt" {
  report = check(Grocer { stalling: :for_ever_after_a_crash }, lone_order, memory: 24h)
  expect report.is_safe() and report.doubts[0].kind == :unanswered_reuse
  expect report.doubts[0].trace.last() == "86400.999999s: a (altered) at admit: says it's busy"
  expect doubts_of(report) == [
    "a: its key is reused with order(2) once the handler has crashed after step 1",
    "no_answer: the altered contents of a were never answered",
  ]
}

test "altered contents that only wait for the original to finish aren't a doubt" {
  report = check(Grocer { stalling: :until_saved }, lone_order, memory: 24h)

  // The lock rules out two stalls for a duplicate, and they wait through the same two. After a
  // crash, they go unanswered at the last moment.
  expect report.is_safe() and report.skipped == 5 and report.doubts == []
}

// Opens at 1s, and then takes two steps. After a crash between those, it never answers another
// body.
data Kiosk { is_serving: Bool = false, is_jammed: Bool = false }

Kiosk is Handler {
  Body = Int
  Reply = Bool
  Effect = Text
  Stage = Bool

  first_stage = false

  fn step(edit self, edit call: Call<Int, Text>, has_begun: Bool) -> Step<Bool, Bool> {
    if call.body != 1 {
      return if @is_jammed { :wait } else { :refuse }
    }

    if call.now < 1s { return :wait }
    @is_serving = not has_begun
    if has_begun { :reply(true) } else { :next(true) }
  }

  fn state(self) -> State { Map() }

  fn restart(edit self) { @is_jammed = @is_serving }
}

test "unanswered altered contents aren't a doubt if they had half of the period or less" {
  memory = each(2s, 2s + 1us)
  report = check(Kiosk {}, [Request { key: "a", body: 1, pause: 0s, altered: [2] }], memory)
  expect report.is_safe() and report.skipped == 1
  expect report.doubts.size == if memory > 2s { 1 } else { 0 }
}

test "a request has one doubt of each kind, and the first line counts them" {
  grocer = Grocer { gateway: :holds_keys_for_an_hour, stalling: :for_ever_after_a_crash }
  report = check(grocer, lone_order, memory: 24h)
  expect report.doubts.map(doubt => doubt.kind) == [:unlike_both_runs, :unanswered_reuse]
  expect "{report}".lines()[0].ends_with(" skipped. 2 doubts.")
}
