// Later requests that are sent late, because a trial has held things up.

import sendtwice { Call, Handler, State, Step, WorkerCall, WorkerStep, check }
import ./handlers/outbox { Job }
import ./helpers/reports { first_finding }
import ./helpers/scripts { a_and_b }

// What altered contents do when they've waited for a lease.
type Slip = no_slip | loses_b | forgets_the_shipment

data Order { body: Int, at: Duration }

// Ships an order today if it arrives before the cutoff. Altered contents are told that an
// unfinished order is busy for 30s, unless there's a crash.
data Shipper {
  cutoff: Duration,
  slip: Slip = :no_slip,
  orders: Map<Text, Order> = Map(),
  leased: Set<Text> = Set(),
  shipped: Set<Text> = Set(),
  is_forgetful: Bool = false,
}

Shipper is Handler {
  Body = Int
  Reply = Text
  Effect = Text
  Stage = Int

  first_stage = 1

  fn step(edit self, edit call: Call<Int, Text>, stage: Int) -> Step<Int, Text> {
    order = @orders.get_or_insert(call.key, Order { body: call.body, at: call.now })
    if order.body != call.body {
      if not @leased.has(call.key) { return :refuse }
      if call.now < order.at + 30s { return :busy }
      if @slip == :loses_b { @shipped.add("b") }
      if @slip == :forgets_the_shipment { @is_forgetful = true }
      return :refuse
    }

    if stage == 1 {
      @leased.add(call.key)
      return :next(2)
    }

    if not @shipped.has(call.key) { call.emit("ship {call.key}") }
    if not replace(edit @is_forgetful, false) { @shipped.add(call.key) }
    @leased.clear()
    :reply(if order.at < @cutoff { "ships today" } else { "ships tomorrow" })
  }

  fn state(self) -> State { Map() }

  fn restart(edit self) { @leased.clear() }
}

const stalled = "its key is reused with 2 after step 1, and the original stalls until the altered copy is answered"

test "a later request isn't blamed for missing a cutoff because a race held it up" {
  report = check(Shipper { cutoff: 20s }, a_and_b, memory: 24h)
  unhurried = check(Shipper { cutoff: 40s }, a_and_b, memory: 24h)
  expect report.is_safe() and report.doubts == [] and report.skipped == unhurried.skipped + 1
}

test "harm to a request that a race held up is found, if being late makes no difference" {
  expect first_finding(check(Shipper { cutoff: 40s, slip: :loses_b }, a_and_b, memory: 24h), "a")
    == [stalled, "missing_effect: ship b happened 0 times, and not 1"]
}

test "the trial's last copy is sent, even if the later request isn't" {
  shipper = Shipper { cutoff: each(20s, 40s), slip: :forgets_the_shipment }
  expect first_finding(check(shipper, a_and_b, memory: 24h), "a") == [
    "{stalled}, and then one more copy arrives",
    "doubled_effect: ship a happened 2 times, and not 1",
  ]
}

// Replies by the same cutoff. Its worker mails each order once it has waited for the delay.
data Mailer {
  cutoff: Duration,
  delay: Duration,
  orders: Map<Text, Order> = Map(),
  rows: List<Order> = [],
}

Mailer is Handler {
  Body = Int
  Reply = Text
  Effect = Text
  Stage = Int
  WorkerStage = Job

  first_stage = 1

  fn step(edit self, edit call: Call<Int, Text>, _stage: Int) -> Step<Int, Text> {
    fresh = Order { body: call.body, at: call.now }
    if not @orders.has(call.key) { @rows.push(fresh) }
    order = @orders.get_or_insert(call.key, fresh)
    if order.body != call.body { return :refuse }
    :reply(if order.at < @cutoff { "ships today" } else { "ships tomorrow" })
  }

  fn work(edit self, edit call: WorkerCall<Text>, _job: Job) -> WorkerStep<Job> {
    row = @rows.first() else return :done
    if call.now < row.at + @delay { return :wait }
    call.emit("mail {@rows.remove(0).body}")
    :next(:look)
  }

  fn state(self) -> State { Map() }
}

test "an outbox with a cutoff stays safe when copies arrive while its worker waits" {
  report = check(Mailer { cutoff: 40s, delay: 30s }, a_and_b, memory: 24h)
  expect report.is_safe() and report.skipped == 0
}

test "a copy between the worker's steps isn't blamed for making the next request late" {
  // That happens after one of those steps. The crash and the three stalls there are still blamed,
  // which is one of the false alarms that README.md lists.
  report = check(Mailer { cutoff: 20m, delay: 15m }, a_and_b, memory: 24h)
  expect report.failed == 4 and report.skipped == 2
}
