// Tries retry delays on generated scripts.

import sendtwice { Call, Handler, Report, Request, State, Step, check }
import ./handlers/archive { CachingCheckout }
import ./handlers/checkout { Checkout, Wallet }
import ./handlers/outbox { Adding, Mailing, Outbox }
import ./handlers/sales { Lock, Sales }
import ./helpers/scripts { Lines, Small, script_of }

// There are few values, so that a copy is often due just as a request is answered or a period ends.
type Units = Int where 1 <= it <= 8
type Delays = List<Units> where it.size <= 3

// Takes two steps, and refuses a copy of r0 just if it comes at that age, once that many keys have
// arrived.
data Probe { age: Duration, keys: Int, arrivals: Map<Text, Duration> = Map() }

Probe is Handler {
  Body = Int
  Reply = Text
  Effect = Text
  Stage = Int

  first_stage = 1

  fn step(edit self, edit call: Call<Int, Text>, stage: Int) -> Step<Int, Text> {
    if call.key != "r{call.body}" { return :refuse }
    age = call.now - @arrivals.get_or_insert(call.key, call.now)
    if call.key == "r0" and age == @age and @arrivals.size == @keys { return :refuse }
    if stage == 1 { :next(2) } else { :reply("ok") }
  }

  fn state(self) -> State { Map() }
}

test "a copy comes just when a delay is up within the period, behind those answered by then" (
  lines: Lines,
  delays: Delays,
  seconds: Units,
) {
  var script = script_of(lines), answered_after: List<Duration> = [0s]
  for at, edit request in script { request.body = at }
  for at in 1..script.size {
    answered_after.push(answered_after[at - 1] + script[at].pause)
  }

  memory = seconds * 1s
  retry_delays = delays.map(delay => delay * 1s)
  for age in List.filled_by(8, at => (at + 1) * 1s) {
    for keys in 1..=script.size {
      usual = check(Probe { age, keys }, script, memory)
      delayed = check(Probe { age, keys }, script, memory, retry_delays: retry_delays)
      is_tried =
        retry_delays.has(age) and age < memory and keys == answered_after.count(time => time <= age)

      // There's a resend, and a crash after each of two steps.
      expect delayed.failed - usual.failed == if is_tried { 3 } else { 0 }
    }
  }
}

fn check_in_minutes<H: Handler>(handler: H, script: [Request<H.Body>], delays: [Units]) -> Report {
  check(handler, script, memory: 7m, retry_delays: delays.map(delay => delay * 1m))
}

fn expect_nothing_hidden<H: Handler>(handler: H, script: [Request<H.Body>], delays: [Units]) {
  usual = check_in_minutes(handler, script, [])
  delayed = check_in_minutes(handler, script, delays)
  expect usual.findings.all(finding => delayed.findings.has(finding))
  expect usual.doubts.all(doubt => delayed.doubts.has(doubt))
  expect delayed.passed >= usual.passed
    and delayed.failed >= usual.failed
    and delayed.skipped >= usual.skipped
}

test "delays keep each finding and doubt that's made without them" (
  lines: Lines,
  delays: Delays,
  numbers_charges: Bool,
  adding: Adding,
) {
  script = script_of(lines, 1m)
  expect_nothing_hidden(CachingCheckout { numbers_charges }, script, delays)
  expect_nothing_hidden(Checkout { gateway_key: :next_number, mails: true }, script, delays)
  expect_nothing_hidden(Outbox { mailing: :moving, adding, sweeps_at: 2m }, script, delays)
}

test "a sound handler passes with any delays" (
  lines: Lines,
  delays: Delays,
  amount: Small,
  locks: Bool,
) {
  script = script_of(lines, 1m)
  outbox = Outbox { mailing: :careful_leasing, delay: amount * 20s, sweeps_at: 7m }
  lock: Lock = if locks { :for_30s } else { :no_lock }
  sales = Sales { actions: [:charge, :close], lock, memory: 7m }
  expect check_in_minutes(Wallet { balance: amount }, script, delays).findings == []
  expect check_in_minutes(Checkout { gateway_memory: 7m, mails: true }, script, delays).findings
    == []
  expect check_in_minutes(outbox, script, delays).findings == []
  expect check_in_minutes(sales, script, delays).findings == []
}
