// Two handlers whose requests affect each other, so that it matters which finishes first.

import sendtwice { Call, Handler, State, Step }

// What a checkout gives its gateway as the key of a charge.
pub type GatewayKey = request_key | next_number

data Order { cents: Int, number: Int? = none, reply: Text? = none }
data Charge { key: Text, at: Duration }

// Takes three steps: it locks the key, charges through a gateway, and commits.
pub data Checkout {
  gateway_key: GatewayKey = :request_key,
  // How long the gateway holds a key from its charge, and how many of the latest keys it holds.
  gateway_memory: Duration? = none,
  gateway_room: Int? = none,
  // Whether an order is counted and numbered in step 1, and not in step 3.
  numbers_first: Bool = false,
  mails: Bool = false,
  count: Int = 0,
  orders: Map<Text, Order> = Map(),
  locks: Set<Text> = Set(),
  charges: List<Charge> = [],
}

pub Checkout is Handler {
  Body = Int
  Reply = Text
  Effect = Text
  Stage = Int

  first_stage = 1

  fn step(edit self, edit call: Call<Int, Text>, stage: Int) -> Step<Int, Text> {
    match stage {
      1 => @lock(call)
      2 => @charge(edit call)
      else => @commit(edit call)
    }
  }

  fn state(self) -> State { Map.of_pairs([("orders", "{@count}")]) }

  fn restart(edit self) { @locks.clear() }
}

fn Checkout.lock(edit self, call: Call<Int, Text>) -> Step<Int, Text> {
  order = @orders.get_or_insert(call.key, Order { cents: call.body })
  if order.cents != call.body { return :refuse }
  if order.reply is some(reply) { return :reply(reply) }
  if @locks.has(call.key) { return :busy }
  @locks.add(call.key)
  if @numbers_first { _ = @number(call.key) }
  :next(2)
}

fn Checkout.charge(edit self, edit call: Call<Int, Text>) -> Step<Int, Text> {
  key: Text = match @gateway_key {
    :request_key => call.key
    :next_number => "{@count + 1}"
  }

  if @gateway_memory is some(memory) { @charges.retain(charge => call.now - charge.at < memory) }
  if not @charges.any(charge => charge.key == key) {
    call.emit("charge {call.body}")
    @charges.push(Charge { key, at: call.now })
    if @gateway_room is some(room) and @charges.size > room { _ = @charges.remove(0) }
  }

  :next(3)
}

fn Checkout.commit(edit self, edit call: Call<Int, Text>) -> Step<Int, Text> {
  reply = "receipt {@number(call.key)}"
  if @mails { call.emit("mail {call.key} {reply}") }
  @orders[call.key].reply = reply
  _ = @locks.swap_remove(call.key)
  :reply(reply)
}

// Counts an order, unless that has been done, and returns its number.
fn Checkout.number(edit self, key: Str) -> Int {
  if @orders[key].number is some(number) { return number }
  @count += 1
  @orders[key].number = @count
  @count
}

// Records the key in one step, and in the next pays if the balance allows. It's sound.
pub data Wallet { balance: Int, orders: Map<Text, Order> = Map() }

pub Wallet is Handler {
  Body = Int
  Reply = Text
  Effect = Text
  Stage = Int

  first_stage = 1

  fn step(edit self, edit call: Call<Int, Text>, stage: Int) -> Step<Int, Text> {
    edit order = @orders.get_or_insert(call.key, Order { cents: call.body })
    if order.cents != call.body { return :refuse }
    if order.reply is some(reply) { return :reply(reply) }
    if stage == 1 { return :next(2) }

    can_pay = call.body <= @balance
    if can_pay {
      @balance -= call.body
      call.emit("transfer {call.body}")
    }

    reply: Text = if can_pay { "paid" } else { "declined" }
    order.reply = reply
    :reply(reply)
  }

  fn state(self) -> State { Map.of_pairs([("balance", "{@balance}")]) }
}
