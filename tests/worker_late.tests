// Late retries of a handler that has a worker.

import sendtwice { Call, Handler, Report, State, Step, Worker, WorkerCall, WorkerStep, check }
import ./handlers/orders { Orders, check_orders }
import ./helpers/reports { first_finding }
import ./helpers/scripts { a_and_b }

test "a worker that finishes abandoned orders with their own keys is safe" {
  report = check_orders(Orders {})
  expect report.is_safe() and report.doubts == [] and report.skipped == 0
}

test "a worker that gives the gateway a key of its own doubles a charge" {
  expect first_finding(check_orders(Orders { finishing: :with_its_own_key }), "a")[1..]
    == ["doubled_effect: charge 1 happened 2 times, and not 1"]
}

// What goes wrong with a retry that finds a newer request's record.
type Slip = no_slip | adds_its_row_again | drops_the_rows | jams_the_worker

type Mover = moves
data Row { body: Int, due: Duration }

Mover is Worker { first_stage = :moves }

// A request records its key, adds a row and replies, in three steps. Once a row is due, the worker
// sets the address, or else sends a numbered letter.
data Removals {
  slip: Slip,
  delay: Duration = 0s,
  sends_letters: Bool = false,
  numbers_letters: Bool = false,
  bodies: Map<Text, Int> = Map(),
  queued: Set<Text> = Set(),
  answered: Set<Text> = Set(),
  rows: List<Row> = [],
  is_jammed: Bool = false,
  has_crashed: Bool = false,
  address: Int = 0,
  letters: Int = 0,
}

Removals is Handler {
  Body = Int
  Reply = Bool
  Effect = Text
  Stage = Int
  WorkerStage = Mover

  first_stage = 1

  fn step(edit self, edit call: Call<Int, Text>, stage: Int) -> Step<Int, Bool> {
    if @bodies.get_or_insert(call.key, call.body) != call.body { return :refuse }
    if stage == 3 { @answered.add(call.key) }
    if @answered.has(call.key) { return :reply(true) }
    if stage == 1 { return :next(2) }

    is_late = @has_crashed and call.key == "a" and @bodies.has("b")
    if not @queued.has(call.key) or (is_late and @slip == :adds_its_row_again) {
      @rows.push(Row { body: call.body, due: call.now + @delay })
    }

    if is_late and @slip == :drops_the_rows { @rows.clear() }
    if is_late and @slip == :jams_the_worker { @is_jammed = true }
    @queued.add(call.key)
    :next(3)
  }

  fn work(edit self, edit call: WorkerCall<Text>, _stage: Mover) -> WorkerStep<Mover> {
    if @is_jammed { return :wait }
    row = @rows.first() else return :done
    if call.now < row.due { return :wait }

    if @numbers_letters { @letters += 1 }
    if @sends_letters { call.emit("letter {@letters} to {row.body}") } else { @address = row.body }
    _ = @rows.remove(0)
    :next(:moves)
  }

  fn state(self) -> State { Map.of_pairs([("address", "{@address}")]) }

  fn restart(edit self) { @has_crashed = true }
}

fn check_removals(removals: Removals) -> Report { check(removals, a_and_b, memory: 24h) }

test "the reordered run has its worker, which explains what a late row changes" {
  sends_letters = each(false, true)
  report = check_removals(Removals {
    slip: :no_slip,
    delay: each(0s, 5m),
    sends_letters,
    numbers_letters: true,
  })

  expect report.is_safe() and report.doubts == [] and report.skipped > 0
}

test "a late retry is judged once the worker is done" {
  delay = each(0s, 5m)
  doubled = check_removals(Removals { slip: :adds_its_row_again, delay, sends_letters: true })
  expect first_finding(doubled, "a")[1..]
    == ["doubled_effect: letter 0 to 1 happened 2 times, and not 1"]

  lost = check_removals(Removals { slip: :drops_the_rows, delay, sends_letters: true })
  expect first_finding(lost, "a").has("missing_effect: letter 0 to 1 happened 0 times, and not 1")
}

test "a late retry may not have the worker write an old value again" {
  found =
    first_finding(check_removals(Removals { slip: :adds_its_row_again, delay: each(0s, 5m) }), "a")
  expect found[0].starts_with("the handler crashes after step 2")
  expect found[1..]
    == [`overwrote_newer_work: address is "1", as a left it, and not "2", as b left it`]
}

test "a worker that's never done after a late retry is reported" {
  found = first_finding(check_removals(Removals { slip: :jams_the_worker }), "a")
  expect found[0]
    == "the handler crashes after step 1, and it's sent again after b (the worker starts over, and takes its usual turns)"
  expect found[1..] == ["no_answer: the worker was still busy or waiting after a memory period"]
}

type Sweeper = sweeps
data Order { body: Int, receipt: Int, at: Duration, is_answered: Bool = false }

Sweeper is Worker { first_stage = :sweeps }

// A request takes a receipt number and adds a row, and replies in a second step. A retry that comes
// an hour later takes a new number, so its reply is that of neither run.
data Renumbering {
  adds_another_row: Bool,
  delay: Duration,
  orders: Map<Text, Order> = Map(),
  receipts: Int = 0,
  rows: List<Row> = [],
}

Renumbering is Handler {
  Body = Int
  Reply = Int
  Effect = Text
  Stage = Int
  WorkerStage = Sweeper

  first_stage = 1

  fn step(edit self, edit call: Call<Int, Text>, stage: Int) -> Step<Int, Int> {
    is_new = not @orders.has(call.key)
    edit order =
      @orders.get_or_insert(call.key, Order { body: call.body, receipt: 0, at: call.now })
    if order.body != call.body { return :refuse }
    if stage == 2 { order.is_answered = true }
    if order.is_answered { return :reply(order.receipt) }

    is_stale = call.now - order.at > 1h
    if is_new or is_stale {
      @receipts += 1
      order.receipt = @receipts
    }

    if is_new or (is_stale and @adds_another_row) {
      @rows.push(Row { body: call.body, due: call.now + @delay })
    }

    :next(2)
  }

  fn work(edit self, edit call: WorkerCall<Text>, _stage: Sweeper) -> WorkerStep<Sweeper> {
    row = @rows.first() else return :done
    if call.now < row.due { return :wait }
    call.emit("mail")
    _ = @rows.remove(0)
    :next(:sweeps)
  }

  fn state(self) -> State { Map() }
}

test "a late retry that has the worker repeat itself is blamed, whatever its reply" {
  report = check(Renumbering { adds_another_row: true, delay: each(0s, 5m) }, a_and_b, memory: 24h)
  expect first_finding(report, "a")[1..] == ["doubled_effect: mail happened 3 times, and not 2"]
}

test "a late retry whose reply is neither run's is only a doubt, if the worker repeats nothing" {
  report = check(Renumbering { adds_another_row: false, delay: each(0s, 5m) }, a_and_b, memory: 24h)
  expect report.is_safe() and report.doubts[0].kind == :unlike_both_runs
}
