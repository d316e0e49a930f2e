// Tries the checker on generated scripts, with handlers whose right verdict is known.

import sendtwice { Call, Handler, Request, State, Step, check }
import ./handlers/shop { Bug, Locking, Shop }
import ./handlers/till { Order, Till }
import ./handlers/wrappers { Strict }
import ./helpers/scripts { Line, Small, script_with }

type Seconds = Int where 1 <= it <= 6
type MoreLines = List<Line> where 1 <= it.size <= 5

fn orders_of(lines: [Line]) -> List<Request<Order>> {
  script_with<Order>(lines, 1s, :pay(99), line => {
    if line.is_payment { :pay(line.value) } else { :move_to("house {line.value}") }
  })
}

test "a sound handler passes on any script" (
  lines: MoreLines,
  locking: Locking,
  validates_first: Bool,
  seconds: Seconds,
  lease: Small,
) {
  memory = seconds * 1s
  shop = Shop { locking, validates_first, memory, lease: min(lease * 1s, memory - 1us) }
  expect check(Strict { handler: shop, memory }, orders_of(lines), memory).findings == []
}

test "no handler is given a step after the period, however it behaves" (
  lines: MoreLines,
  locking: Locking,
  bug: Bug,
  seconds: Seconds,
  lease: Seconds,
) {
  memory = seconds * 1s
  shop = Shop { locking, bug, memory, lease: lease * 1s }
  expect check(Strict { handler: shop, memory }, orders_of(lines), memory) succeeds
}

test "every payment that can be doubled is reported, and nothing else is" (
  lines: MoreLines,
  locking: Locking,
) {
  report = check(Shop { locking, bug: :charges_without_a_key }, orders_of(lines), memory: 1h)
  for at, line in lines {
    findings = report.findings.filter(finding => finding.key == "r{at}")
    expect findings.size == if line.is_payment { 1 } else { 0 }
    expect findings.all(finding => finding.has(:doubled_effect))
  }
}

test "an overwrite is reported exactly when a different address follows in time" (
  lines: MoreLines,
  seconds: Seconds,
) {
  report = check(Till(:stores_each_copy), orders_of(lines), memory: seconds * 1s)
  for at, line in lines {
    var age = 0, can_overwrite = false
    for later in lines[at + 1..] {
      age += later.pause
      is_other_address = not later.is_payment and later.value != line.value
      if not line.is_payment and is_other_address and age < seconds { can_overwrite = true }
    }

    findings = report.findings.filter(finding => finding.key == "r{at}")
    expect findings.size == if can_overwrite { 1 } else { 0 }
    expect findings.all(finding => finding.has(:overwrote_newer_work))
  }
}

// What a duplicate is told in the first 30s.
type Lease = no_lease | says_busy | blocks

// Takes four steps for each attempt, and only misbehaves if its steps come in one exact order.
// Those of altered contents are "x1" and so on, and end in a refusal.
data Tripwire { order: List<Text>, lease: Lease, seen: List<Text> = [] }

Tripwire is Handler {
  Body = Text
  Reply = Bool
  Effect = Text
  Stage = Int

  first_stage = 1

  fn step(edit self, edit call: Call<Text, Text>, stage: Int) -> Step<Int, Bool> {
    is_altered = call.body != call.key
    if stage == 1 and @seen.has("{call.key}1") and call.now < 30s {
      if @lease == :says_busy { return :busy }
      if @lease == :blocks { return :wait }
    }

    @seen.push(if is_altered { "x{stage}" } else { "{call.key}{stage}" })
    if @seen == @order { call.emit("tripped") }
    if stage < 4 { :next(stage + 1) } else if is_altered { :refuse } else { :reply(true) }
  }

  fn state(self) -> State { Map() }
}

fn steps(key: Str, from: Int, to: Int) -> List<Text> {
  List.filled_by(to - from, at => "{key}{from + at + 1}")
}

fn is_tried(order: List<Text>, lease: Lease = :no_lease) -> Bool {
  script: List<Request<Text>> = [Request { key: "a", body: "a" }, Request { key: "b", body: "b" }]
  check(Tripwire { order, lease }, script, memory: 1h).has(:unexpected_effect)
}

test "two copies are switched at every pair of steps, with and without a request between" {
  original = each(1..4)
  duplicate = each(1..4)
  between = steps("b", 0, each(0, 4))
  lease = each(Lease.all)
  start = steps("a", 0, original)
  expect is_tried(start + steps("a", 0, 4) + between + steps("a", original, 4), lease)
  expect is_tried(
    start + steps("a", 0, duplicate) + steps("a", original, 4) + between + steps("a", duplicate, 4),
    lease,
  )
}

test "the original and altered contents are switched at every pair of steps" {
  original = each(1..4)
  altered = each(1..=4)
  start = steps("a", 0, original) + steps("x", 0, altered)
  expect is_tried(start + steps("a", original, 4) + steps("x", altered, 4), each(Lease.all))
}

test "the tripwire isn't set off by an order that's never tried" {
  expect not is_tried(steps("b", 0, 4) + steps("a", 0, 4))
}
