// A shop whose requests take three steps, and whose worker finishes those that were abandoned.

import sendtwice { Call, Handler, Report, State, Step, Worker, WorkerCall, WorkerStep, check }
import ../helpers/scripts { a_and_b }

pub type Finishing =
  | with_the_same_key
  | with_its_own_key
  | by_charging_and_waiting
  | by_waiting  // It leaves them to their clients.

pub type Finisher = finish
data Record { body: Int, at: Duration, reply: Text? = none }

Finisher is Worker { first_stage = :finish }

pub data Orders {
  finishing: Finishing = :with_the_same_key,
  records: Map<Text, Record> = Map(),
  gateway: Set<Text> = Set(),
}

pub Orders is Handler {
  Body = Int
  Reply = Text
  Effect = Text
  Stage = Int
  WorkerStage = Finisher

  first_stage = 1

  fn step(edit self, edit call: Call<Int, Text>, stage: Int) -> Step<Int, Text> {
    edit record = @records.get_or_insert(call.key, Record { body: call.body, at: call.now })
    if stage == 1 {
      if record.body != call.body { return :refuse }
      if record.reply is some(reply) { return :reply(reply) }
    } else if stage == 2 {
      if not @gateway.has(call.key) { call.emit("charge {call.body}") }
      @gateway.add(call.key)
    } else {
      record.reply = "ok"
      return :reply("ok")
    }

    :next(stage + 1)
  }

  fn work(edit self, edit call: WorkerCall<Text>, _stage: Finisher) -> WorkerStep<Finisher> {
    key = @records.keys().first_where(key => @records[key].reply is none) else return :done
    edit record = @records[key]
    if call.now - record.at < 5m or @finishing == :by_waiting { return :wait }

    gateway_key: Text = if @finishing == :with_the_same_key { key } else { "worker/{key}" }
    if not @gateway.has(gateway_key) { call.emit("charge {record.body}") }
    @gateway.add(gateway_key)
    if @finishing == :by_charging_and_waiting { return :wait }
    record.reply = "ok"
    :next(:finish)
  }

  fn state(self) -> State { Map() }
}

pub fn check_orders(orders: Orders) -> Report { check(orders, a_and_b, memory: 24h) }
