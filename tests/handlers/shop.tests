// A handler that works in several steps: it claims the key, charges a card through a gateway, and
// commits. It has three sound ways of treating a key that's in progress, and a choice of flaws.

import sendtwice { Call, Handler, Report, State, Step, check }
import ./till { Order, day }

pub type Locking =
  | lease     // A duplicate is told that the key is busy, until the lease runs out.
  | mutex     // It waits for a lock that the process has in memory.
  | unlocked  // It does the work too, and each step is safe to repeat.

pub type Bug =
  | charges_without_a_key
  | replies_before_the_work_is_done
  | keeps_receipts_in_memory
  | never_gives_up_a_lease
  | trusts_its_lock
  | checks_and_then_locks
  | spins_on_a_lock
  | lets_go_when_busy
  | stores_again_on_taking_over
  | compares_only_finished_orders
  | stores_before_it_commits

pub type Stage = validate | arrive | lock | take_over | charge | commit

data Record { order: Order, expires: Duration, locked_until: Duration, reply: Text? = none }

pub data Shop {
  locking: Locking,
  bug: Bug? = none,
  // Whether it takes a step before it looks at the key.
  validates_first: Bool = false,
  memory: Duration = 24h,
  lease: Duration = 30s,
  paid: Int = 0,
  address: Text = "",
  records: Map<Text, Record> = Map(),
  held: Set<Text> = Set(),
  gateway_keys: Set<Text> = Set(),
}

pub Shop is Handler {
  Body = Order
  Reply = Text
  Effect = Text
  Stage = Stage

  first_stage = :validate

  fn step(edit self, edit call: Call<Order, Text>, stage: Stage) -> Step<Stage, Text> {
    match stage {
      :validate => if @validates_first { :next(:arrive) } else { @arrive(call) }
      :arrive => @arrive(call)
      :lock => @lock(call)
      :take_over => @take_over(call)
      :charge => @charge(edit call)
      :commit => @commit(call)
    }
  }

  fn state(self) -> State { Map.of_pairs([("paid", "{@paid}"), ("address", @address)]) }

  fn restart(edit self) {
    @held.clear()
    if @bug == :keeps_receipts_in_memory { @records.clear() }
  }
}

fn Shop.arrive(edit self, call: Call<Order, Text>) -> Step<Stage, Text> {
  @records.retain((_, record) => call.now < record.expires)
  if @records.get(call.key) is some(record) {
    compares = record.reply is not none or @bug != :compares_only_finished_orders
    if compares and record.order != call.body { return :refuse }
    if record.reply is some(reply) { return :reply(reply) }
    if @bug == :replies_before_the_work_is_done { return :reply("done {call.key}") }
    if @is_locked(call, record) { return @turn_away(call) }
    if @bug == :stores_again_on_taking_over { return :next(:take_over) }
  }

  if @bug == :checks_and_then_locks { :next(:lock) } else { @lock(call) }
}

fn Shop.is_locked(self, call: Call<Order, Text>, record: Record) -> Bool {
  match @locking {
    :lease => call.now < record.locked_until or @bug == :never_gives_up_a_lease
    :mutex => @held.has(call.key)
    :unlocked => false
  }
}

fn Shop.turn_away(edit self, call: Call<Order, Text>) -> Step<Stage, Text> {
  if @bug == :spins_on_a_lock { return :next(:arrive) }
  if @bug == :lets_go_when_busy { _ = @held.swap_remove(call.key) }
  if @locking == :mutex { :wait } else { :busy }
}

fn Shop.take_over(edit self, call: Call<Order, Text>) -> Step<Stage, Text> {
  if call.body is :move_to(address) { @address = address }
  @lock(call)
}

fn Shop.lock(edit self, call: Call<Order, Text>) -> Step<Stage, Text> {
  fresh = Record { order: call.body, expires: call.now + @memory, locked_until: 0s }
  @records.get_or_insert(call.key, fresh).locked_until = call.now + @lease
  @held.add(call.key)
  :next(:charge)
}

fn Shop.charge(edit self, edit call: Call<Order, Text>) -> Step<Stage, Text> {
  if call.body is :pay(cents) {
    if @bug == :charges_without_a_key or not @gateway_keys.has(call.key) {
      call.emit("charge {cents}")
    }

    @gateway_keys.add(call.key)
  }

  if @bug == :stores_before_it_commits and call.body is :move_to(address) { @address = address }
  :next(:commit)
}

fn Shop.commit(edit self, call: Call<Order, Text>) -> Step<Stage, Text> {
  _ = @held.swap_remove(call.key)
  trusts_its_lock = @bug is some(:trusts_its_lock | :checks_and_then_locks | :lets_go_when_busy)
  if not trusts_its_lock and @records[call.key].reply is some(reply) { return :reply(reply) }

  match call.body {
    :pay(cents) => @paid += cents
    :move_to(address) => @address = address
  }

  @records[call.key].reply = "done {call.key}"
  :reply("done {call.key}")
}

pub fn check_shop(locking: Locking, bug: Bug?) -> Report {
  check(Shop { locking, bug }, day, memory: 24h)
}
