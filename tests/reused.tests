import sendtwice { Call, Handler, Report, Request, State, Step, check }
import ./handlers/clerk { Clerk, check_clerk }
import ./handlers/plain_till { PlainTill }
import ./handlers/shop { Locking, Shop, check_shop }
import ./handlers/till { Order, Till, day }
import ./helpers/reports { first_finding }

test "answering different contents with the saved reply isn't a refusal" {
  expect first_finding(check(Till(:ignores_contents), day, memory: 24h), "a") == [
    `its key is reused with move_to("Oak St") as soon as it's answered`,
    "accepted_reuse: a got the reply receipt 1 for different contents, and wasn't refused",
  ]
}

test "a refusal may have no outside effect, and may not change the state" {
  report = check(Till(:refuses_after_the_work), day, memory: 24h)
  expect first_finding(report, "a")[1..] == [
    "reuse_had_effect: a had an effect when it was sent with different contents",
    `wrong_state: address is "Oak St", and not ""`,
  ]

  expect first_finding(report, "b")[1..3] == [
    "reuse_had_effect: b had an effect when it was sent with different contents",
    "doubled_effect: charge 5 happened 2 times, and not 1",
  ]
}

test "a refusal may not damage the original's record" {
  report = check(Till(:forgets_on_refusing), day, memory: 24h)
  expect first_finding(report, "a")[0]
    .ends_with("as soon as it's answered, and then one more copy arrives")
  expect report.has(:doubled_effect)
}

test "a near miss catches a handler that only compares part of a request" {
  script: List<Request<Order>> = [Request { key: "a", body: :pay(5), altered: [:pay(6)] }]
  expect check(Till(:compares_only_the_kind), script, memory: 24h).has(:accepted_reuse)
  expect check(Till(:sound), script, memory: 24h).is_safe()
}

test "an altered body has to differ" {
  script: List<Request<Order>> = [Request { key: "a", body: :pay(5), altered: [:pay(6), :pay(5)] }]
  expect check(Till(:sound), script, memory: 24h) fails :not_altered("a")
}

fn check_altered(take altered: List<Int>, later: [Request<Int>] = []) -> Report {
  check(PlainTill {}, [Request { key: "a", body: 1, altered }] + later, memory: 24h)
}

test "an altered body that's listed twice counts once" {
  expect check_altered([9, 9]) == Report { passed: 7 }
  expect check_altered([9, 8]) == Report { passed: 10 }
}

test "an altered body that's also another request's body counts once" {
  altered = each<List<Int>>([2], [])
  expect check_altered(altered, [Request { key: "b", body: 2 }]) == Report { passed: 16 }
}

test "different contents may not take over a key that's in progress" {
  expect first_finding(check_shop(:unlocked, :compares_only_finished_orders), "a")[..2] == [
    `its key is reused with move_to("Oak St") after step 1`,
    "accepted_reuse: a got the reply done a for different contents, and wasn't refused",
  ]
}

test "different contents may not take over a crashed attempt's key, however long they wait" {
  expect first_finding(
    check_shop(each(Locking.lease, :mutex), :compares_only_finished_orders),
    "a",
  )[..2]
    == [
      `its key is reused with move_to("Oak St") once the handler has crashed after step 1`,
      "accepted_reuse: a got the reply done a for different contents, and wasn't refused",
    ]
}

test "different contents may not take over a key whose lease has run out since a crash" {
  expect check_clerk(Clerk { lease: 30s, keeps_unpaid_bodies: 30s }).has(:accepted_reuse)
}

test "different contents may be kept waiting for a crashed attempt's retry" {
  report = check_clerk(Clerk { refuses_late: true })

  // They're sent at the last moment after a crash at step 2, and never answered. Nor are they while
  // the original stalls after either step.
  expect report.is_safe() and report.skipped == 3
}

test "if the original hasn't claimed its key yet, it may be the one that's refused" {
  expect check(Shop { locking: each(Locking.all), validates_first: true }, day, memory: 24h)
    .is_safe()
}

// Only takes the body 1. It shows any other for one step, and then takes it back and refuses it.
data Flicker { shown: Int = 1 }

Flicker is Handler {
  Body = Int
  Reply = Int
  Effect = Int
  Stage = Bool

  first_stage = false

  fn step(edit self, edit call: Call<Int, Int>, is_shown: Bool) -> Step<Bool, Int> {
    if call.body == 1 { return :reply(1) }
    @shown = if is_shown { 1 } else { call.body }
    if is_shown { :refuse } else { :next(true) }
  }

  fn state(self) -> State { Map.of_pairs([("shown", "{@shown}")]) }
}

test "a change that's undone before the refusal is still an effect" {
  report = check(Flicker {}, [Request { key: "a", body: 1, altered: [2] }], memory: 1h)
  expect first_finding(report, "a")[1..]
    == ["reuse_had_effect: a had an effect when it was sent with different contents"]
}

type Minutes = Int where 0 <= it <= 55
type Seconds = Int where 0 <= it <= 3

test "contents have to be refused for the whole period, whether or not the original finished" (
  is_paid: Bool,
  after: Minutes,
  lease: Minutes,
  wait: Seconds,
) {
  var clerk = Clerk { lease: lease * 1m, waits: [wait * 1s] }
  if is_paid { clerk.keeps_bodies = after * 1m } else { clerk.keeps_unpaid_bodies = after * 1m }
  expect check_clerk(clerk, memory: 1h).has(:accepted_reuse)
}
