// Retry delays among later requests, locks, workers and the end of the memory period.

import sendtwice { Call, Handler, Report, Request, State, Step, check }
import ./handlers/archive { CachingCheckout }
import ./handlers/checkout { Wallet }
import ./handlers/outbox { Outbox }
import ./handlers/trap { Fault, Trap }
import ./helpers/reports { first_finding }
import ./helpers/scripts { a_alone, a_and_b }

// Only a delay sends a copy in the hour's last minute and ahead of c.
fn check_delayed_trap(trap: Trap, retry_delays: [Duration] = [59m + 10s]) -> Report {
  script: List<Request<Text>> = [
    Request { key: "a", body: "a", pause: 0s },
    Request { key: "b", body: "b" },
    Request { key: "c", body: "c", pause: 59m + 30s },
  ]

  check(trap, script, memory: 1h, retry_delays: retry_delays)
}

test "a delayed resend is judged exactly, and so is the rest of the script" {
  order = each<Text>("a1 a2 b1 b2 a1! a2!", "a1 a2 b1 b2 a1! a2! c1! c2!")
  fault = each(Fault.charges_again, :changes_state, :replies_wrongly, :refuses, :spins)
  expect check_delayed_trap(Trap { order, fault }, []).is_safe()
  expect first_finding(check_delayed_trap(Trap { order, fault }), "a")[0]
    == "its reply is lost, and it's sent again after a delay of 3550s"
}

test "a delayed resend isn't followed by one more copy, nor a delayed retry by anything" {
  order = each<Text>(
    "a1 a2 b1 b2 a1! a2! c1! c2! a1!",
    "a1 crash b1 b2 a1! a2! a1!",
    "a1 crash b1 b2 a1! a2! c1!",
  )

  expect check_delayed_trap(Trap { order, fault: :refuses }).is_safe()
  expect check_delayed_trap(Trap { order: "a1 crash b1 b2 a1! a2!", fault: :refuses }).failed == 1
}

test "a newer payment isn't blamed for getting the money when the retry is due too late" {
  script: List<Request<Int>> = [Request { key: "a", body: 70 }, Request { key: "b", body: 60 }]
  usual = check(Wallet { balance: 100 }, script, memory: 1h)
  delayed = check(Wallet { balance: 100 }, script, memory: 1h, retry_delays: [each(1h, 2h)])
  expect delayed == Report { ..usual, skipped: usual.skipped + 6 }
}

// Serves one key at a time, so that a crashed request blocks the others until it's retried.
data OneAtATime { checkout: CachingCheckout, serving: Text? = none }

OneAtATime is Handler {
  Body = Int
  Reply = Text
  Effect = Text
  Stage = Int

  first_stage = 1

  fn step(edit self, edit call: Call<Int, Text>, stage: Int) -> Step<Int, Text> {
    if @serving is some(key) and key != call.key { return :wait }
    step = @checkout.step(edit call, stage)
    @serving = if step is :next(_) { call.key } else { none }
    step
  }

  fn state(self) -> State { Map() }
}

test "a retry is sent on time, though a later request is still blocked" {
  has_gap = each(false, true)
  handler = OneAtATime { checkout: CachingCheckout { has_gap } }
  report = check(handler, a_and_b, memory: 24h, retry_delays: [5m])
  expect report.is_safe() != has_gap and report.doubts == []
  if has_gap {
    expect report.findings[0].trace.last_items(4) == [
      "301s: b at 1: waits",
      "301s: a (copy 2) at 1: goes on",
      "301s: a (copy 2) at 2: emits charge 1",
      "301s: a (copy 2) at 3: replies receipt 1",
    ]
  }
}

// Takes two steps, and blocks an attempt for good if it starts in the second minute.
data Jamming {}

Jamming is Handler {
  Body = Int
  Reply = Text
  Effect = Text
  Stage = Int

  first_stage = 1

  fn step(edit self, edit call: Call<Int, Text>, stage: Int) -> Step<Int, Text> {
    if call.body != 1 { return :refuse }
    match stage {
      1 => :next(if 1m <= call.now < 2m { 3 } else { 2 })
      2 => :reply("ok")
      else => :wait
    }
  }

  fn state(self) -> State { Map() }
}

test "a delayed copy that's never answered is a failure, or a doubt if the request was half done" {
  report = check(Jamming {}, a_alone, memory: 24h, retry_delays: [90s])
  expect report.failed == 2 and report.has(:no_answer)
  expect report.doubts.map(doubt => doubt.kind) == [:unanswered_retry]
}

test "a harm that's found without delays keeps its finding" {
  outbox = Outbox { mailing: :quick, sweeps_at: 1m }
  usual = check(outbox, a_alone, memory: 24h)
  expect usual.has(:doubled_effect)
  expect check(outbox, a_alone, memory: 24h, retry_delays: [5m])
    == Report { ..usual, failed: usual.failed + 2 }
}
