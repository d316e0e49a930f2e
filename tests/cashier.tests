// A plain shop with no state, whose requests are amounts. It records the key, charges through a
// gateway, and saves its reply. By default it's sound.

import sendtwice { Call, Handler, Report, Request, State, Step, check }
import ./helpers/reports { first_finding }

type Habit =
  | plain
  | lets_larger_amounts_take_over  // They can once a record is an hour old, if it has no reply.
  | removes_the_record  // It does that after the charge, and a crash puts it back.
  | works_under_a_lock  // It locks the key for the charge, and then takes thirty steps of a second.

type Stage = admit | charge | remove | work(done: Int, until: Duration) | save

data Record { amount: Int, arrived: Duration, is_saved: Bool = false }

data Cashier {
  habit: Habit,
  records: Map<Text, Record> = Map(),
  removed: Map<Text, Record> = Map(),
  gateway_keys: Set<Text> = Set(),
  locks: Set<Text> = Set(),
}

Cashier is Handler {
  Body = Int
  Reply = Text
  Effect = Text
  Stage = Stage

  first_stage = :admit

  fn step(edit self, edit call: Call<Int, Text>, stage: Stage) -> Step<Stage, Text> {
    match stage {
      :admit => @admit(call)
      :charge => @charge(edit call)
      :remove => {
        if @records.swap_remove(call.key) is some(record) { @removed[call.key] = record }
        :next(:save)
      }
      :work(done, until) => {
        if call.now < until { return :wait }
        :next(if done + 1 < 30 { :work(done + 1, call.now + 1s) } else { :save })
      }
      :save => @save(call)
    }
  }

  fn state(self) -> State { Map() }

  fn restart(edit self) {
    for key, record in @removed { @records[key] = record }
    @removed.clear()
    @locks.clear()
  }
}

fn Cashier.admit(edit self, call: Call<Int, Text>) -> Step<Stage, Text> {
  fresh = Record { amount: call.body, arrived: call.now }
  edit record = @records.get_or_insert(call.key, fresh)
  is_stale = not record.is_saved and call.now - record.arrived >= 1h
  if @habit == :lets_larger_amounts_take_over and is_stale and call.body > record.amount {
    record = fresh
  }

  if record.amount != call.body { return :refuse }
  if record.is_saved { :reply("ok") } else { :next(:charge) }
}

fn Cashier.charge(edit self, edit call: Call<Int, Text>) -> Step<Stage, Text> {
  if @habit == :works_under_a_lock {
    if @locks.has(call.key) { return :wait }
    @locks.add(call.key)
  }

  if not @gateway_keys.has(call.key) { call.emit("charge {call.body}") }
  @gateway_keys.add(call.key)
  match @habit {
    :removes_the_record => :next(:remove)
    :works_under_a_lock => :next(:work(0, call.now + 1s))
    :plain | :lets_larger_amounts_take_over => :next(:save)
  }
}

fn Cashier.save(edit self, call: Call<Int, Text>) -> Step<Stage, Text> {
  @records[call.key] = Record { amount: call.body, arrived: call.now, is_saved: true }
  _ = @removed.swap_remove(call.key)
  _ = @locks.swap_remove(call.key)
  :reply("ok")
}

fn check_cashier(habit: Habit, take altered: List<Int> = [449, 451]) -> Report {
  check(Cashier { habit }, [Request { key: "a", body: 450, altered }], memory: 24h)
}

test "the plain shop is safe" { expect check_cashier(:plain).is_safe() }

test "each altered body is sent to an abandoned key, wherever it is in the list" {
  var altered: List<Int> = [449, 448]
  altered.insert(each(0..=2), 451)
  report = check_cashier(:lets_larger_amounts_take_over, each([449, 451], altered))
  expect report.failed == 1
  expect first_finding(report, "a") == [
    "its key is reused with 451 just before the memory period ends, once the handler has crashed after step 2",
    "accepted_reuse: a got the reply ok for different contents, and wasn't refused",
  ]
}

test "altered contents are sent to a running request after its third step too" {
  report = check_cashier(:removes_the_record)

  // Each of two bodies runs first, outwaits the original, and hands back or stalls at three places.
  expect report.failed == 2 * (2 + 3 * 2)
  expect first_finding(report, "a") == [
    "its key is reused with 449 after step 3",
    "accepted_reuse: a got the reply ok for different contents, and wasn't refused",
  ]
}

test "either copy has time for many short waits, while the other waits for its lock" {
  expect check_cashier(:works_under_a_lock).is_safe()
}
