// A worker that stalls, while a second one takes its place.

import sendtwice { Call, Handler, State, Step, Worker, WorkerCall, WorkerStep, check }
import ./handlers/outbox { Mailing, Outbox, check_outbox }
import ./helpers/reports { first_finding }
import ./helpers/scripts { a_alone, a_and_b }

test "a worker that trusts its lease mails twice, and the report tells the two apart" {
  report = check(Outbox { mailing: :leasing, lease: 2s }, a_alone, memory: 24h)
  expect "{report.findings[0]}" == """
    a: the worker stalls after its step 1 until a second worker is done, and goes on at once
      doubled effect: mail 1 happened 2 times, and not 1
        1s: a at 1: replies ok
        1s: the worker at look: goes on
        1s: the second worker at look: says it's busy
        2s: the second worker at look: says it's busy
        4s: the second worker at look: goes on
        4s: the second worker at send(a): emits mail 1
        4s: the second worker at look: is done
        4s: the worker at send(a): emits mail 1
        4s: the worker at look: is done
    """

  expect first_finding(check_outbox(Outbox { mailing: :leasing }), "a")[1..]
    == ["doubled_effect: mail 1 happened 2 times, and not 1"]
}

test "a stalled worker that does nothing once its row is gone is safe" {
  mailing = each(Mailing.careful_leasing, :careful_moving)
  report = check_outbox(Outbox { mailing, delay: each(0s, 5m) })
  expect report.is_safe() and report.doubts == [] and report.skipped == 0
}

test "a second worker may wait for a stalled one, and the trial is skipped" {
  // Only the crash after step 1 fails, and only the stall after it is skipped.
  report = check(Outbox { mailing: :careful_leasing, lease: 1_000_000h }, a_alone, memory: 24h)
  expect report.failed == 1 and report.skipped == 1 and report.doubts == []
}

const overwrite = `overwrote_newer_work: address is "1", as a left it, and not "2", as b left it`

test "a worker that stalls until a later request is done overwrites it" {
  expect first_finding(check_outbox(Outbox { mailing: :moving }), "a") == [
    "the worker stalls after its step 1 until a second worker is done, and goes on after b",
    overwrite,
  ]
}

test "a stalled worker's overwrite is found even if the later request's row isn't due at once" {
  expect first_finding(check_outbox(Outbox { mailing: :moving, delay: 1s }), "a") == [
    "the worker stalls after its step 2, and goes on once a second worker is done with b",
    overwrite,
  ]
}

test "a stalled worker also goes on while a later request's row is still waiting" {
  outbox = Outbox { mailing: :relay_that_removes_the_oldest, delay: 1s }
  expect first_finding(check_outbox(outbox), "a") == [
    "the worker stalls after its step 2 until a second worker is done, and goes on after b",
    "missing_effect: mail 2 happened 0 times, and not 1",
  ]
}

type Errand = claim_row | deliver(body: Int, at: Duration)

Errand is Worker { first_stage = :claim_row }

// Its worker claims a row, and waits a minute for the mailer. A crash puts the row back.
data Courier { bodies: Map<Text, Int> = Map(), rows: List<Int> = [], claimed: List<Int> = [] }

Courier is Handler {
  Body = Int
  Reply = Bool
  Effect = Int
  Stage = Int
  WorkerStage = Errand

  first_stage = 1

  fn step(edit self, edit call: Call<Int, Int>, _stage: Int) -> Step<Int, Bool> {
    if not @bodies.has(call.key) { @rows.push(call.body) }
    if @bodies.get_or_insert(call.key, call.body) == call.body { :reply(true) } else { :refuse }
  }

  fn work(edit self, edit call: WorkerCall<Int>, errand: Errand) -> WorkerStep<Errand> {
    if errand is :deliver(body, at) {
      if call.now < at { return :wait }
      call.emit(body)
      @claimed.retain(other => other != body)
      return :next(:claim_row)
    }

    body = @rows.pop() else return :done
    @claimed.push(body)
    :next(:deliver(body, call.now + 1m))
  }

  fn state(self) -> State { Map() }

  fn restart(edit self) { @rows.append(replace(edit @claimed, [])) }
}

test "a second worker finishes what it has begun, after the first is back" {
  report = check(Courier {}, a_and_b, memory: 24h)
  expect report.is_safe() and report.skipped == 0
}
