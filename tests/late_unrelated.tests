// Late retries that put back an old address, beside values that have nothing to do with it.

import sendtwice { Call, Handler, Report, Request, State, Step, check }
import ./helpers/reports { first_finding }

const order = 7

data Record { body: Int, has_moved: Bool = false, number: Int? = none }

// Any body but an order's sets the address in step 1. Each request takes a number in step 2.
data Registry {
  moves_once: Bool = false,
  shows_order_numbers: Bool = true,
  shows_restarts: Bool = false,
  // Whether a request is shown as pending between its steps, so that step 2 has a write to make.
  shows_pending: Bool = false,
  restarts: Int = 0,
  address: Int = 0,
  last_number: Int = 0,
  records: Map<Text, Record> = Map(),
}

Registry is Handler {
  Body = Int
  Reply = Text
  Effect = Text
  Stage = Int

  first_stage = 1

  fn step(edit self, edit call: Call<Int, Text>, stage: Int) -> Step<Int, Text> {
    edit record = @records.get_or_insert(call.key, Record { body: call.body })
    if record.body != call.body { return :refuse }
    if record.number is not none { return :reply("ok") }
    if stage == 1 {
      if call.body != order and not (@moves_once and record.has_moved) { @address = call.body }
      record.has_moved = true
      return :next(2)
    }

    @last_number += 1
    record.number = @last_number
    :reply("ok")
  }

  fn state(self) -> State {
    var state: State = Map.of_pairs([("address", "{@address}")])
    if @shows_restarts { state["restarts"] = "{@restarts}" }
    for key, record in @records {
      if @shows_pending and record.number is none { state[key] = "pending" }
      if @shows_order_numbers and record.body == order and record.number is some(number) {
        state["{key}'s number"] = "{number}"
      }
    }

    state
  }

  fn restart(edit self) { @restarts += 1 }
}

// Checks requests with those bodies, and the keys a, b and so on.
fn check_registry(registry: Registry, bodies: [Int] = [1, order, 2]) -> Report {
  script = List.filled_by(bodies.size, at => {
    Request { key: Text("abcde"[at..at + 1]), body: bodies[at], altered: [9] }
  })

  check(registry, script, memory: 24h)
}

test "an overwrite is reported, whether or not another order's number is in the state" {
  registry = Registry { shows_order_numbers: each(false, true) }
  expect first_finding(check_registry(registry), "a") == [
    "the handler crashes after step 1, and it's sent again after c",
    `overwrote_newer_work: address is "1", as a left it, and not "2", as c left it`,
  ]
}

test "moving just once is safe, with a doubt about another order's number" {
  report = check_registry(Registry { moves_once: true })
  expect report.is_safe() and report.doubts.size == 1
  expect report.doubts[0].problems.map(problem => problem.detail)
    == [`b's number is "1", and not "2"`]
}

// A line with no address is an order.
type Address = Int where 1 <= it <= 3
type Moves = List<Address?> where 1 <= it.size <= 5

test "a move is blamed exactly if it had made its writes and another follows, whatever is shown" (
  lines: Moves,
  moves_once: Bool,
  shows_pending: Bool,
) {
  registry = Registry {
    moves_once,
    shows_pending,
    shows_order_numbers: each(false, true),
    shows_restarts: each(false, true),
  }

  report = check_registry(registry, lines.map(line => if line is some(address) {
    Int(address)
  } else {
    order
  }))

  for at, line in lines {
    is_a_move = line is not none and line != lines[..at].filter_map(earlier => earlier).last()
    is_followed = lines[at + 1..].any(later => later is not none and later != line)
    is_blamed = report.findings.any(
      finding => finding.key == "abcde"[at..at + 1] and finding.has(:overwrote_newer_work)
    )

    expect is_blamed == (is_a_move and is_followed and not moves_once and not shows_pending)
  }
}
