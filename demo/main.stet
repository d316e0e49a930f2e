// Checks a checkout that charges a card through a gateway and then records the order. The first
// version looks right, but can charge twice. The second passes the request's key on to the gateway.

import sendtwice { Call, Handler, Request, State, Step }

data Order { item: Text, cents: Int }
data Record { order: Order, receipt: Int? = none }
type Effect = charge(cents: Int)
type Stage = claim_key | charge_card | commit

type Checkout {
  gives_gateway_the_key: Bool,
  // In the database.
  records: Map<Text, Record> = Map(),
  orders: Int = 0,
  // In the process's memory.
  running: Set<Text> = Set(),
  // At the gateway, which ignores a charge whose key it has seen.
  charged_keys: Set<Text> = Set(),
}

Checkout is Handler {
  Body = Order
  Reply = Text
  Effect = Effect
  Stage = Stage

  first_stage = :claim_key

  fn step(edit self, edit call: Call<Order, Effect>, stage: Stage) -> Step<Stage, Text> {
    match stage {
      :claim_key => {
        record = @records.get_or_insert(call.key, Record { order: call.body })
        if record.order != call.body { return :refuse }
        if record.receipt is some(number) { return :reply("receipt {number}") }
        if @running.has(call.key) { return :busy }
        @running.add(call.key)
        :next(:charge_card)
      }
      :charge_card => {
        if not @charged_keys.has(call.key) { call.emit(:charge(call.body.cents)) }
        if @gives_gateway_the_key { @charged_keys.add(call.key) }
        :next(:commit)
      }
      :commit => {
        @orders += 1
        @records[call.key].receipt = @orders
        _ = @running.swap_remove(call.key)
        :reply("receipt {@orders}")
      }
    }
  }

  fn state(self) -> State { Map.of_pairs([("orders", "{@orders}")]) }

  fn restart(edit self) { @running.clear() }
}

const script: List<Request<Order>> = [
  Request { key: "order-1", body: Order { item: "tea", cents: 450 } },
  Request { key: "order-2", body: Order { item: "kettle", cents: 3200 }, pause: 5m },
]

fn main() {
  for gives_gateway_the_key in [false, true] {
    report = sendtwice.check(Checkout { gives_gateway_the_key }, script, memory: 24h)
    Console.print(
      "# {if gives_gateway_the_key { "With" } else { "Without" }} a key for the gateway"
    )
    Console.print("{report}\n")
  }
}
