// A shop whose price can change. An order takes three steps: it locks the key, charges through a
// gateway, and saves its reply. By default it's sound.

import sendtwice { Call, Handler, Request, State, Step }

pub type Ask = order(count: Int) | set_price(Int)

pub type Gateway =
  | holds_keys
  | holds_keys_with_amounts
  | holds_keys_for_an_hour  // It also gives each charge an id.
  | charges_every_time

// When different contents are told that the key is busy, in place of being refused.
pub type Stalling = until_saved | for_ever_after_a_crash

type Stage = admit | charge | save | pack(until: Duration)

data Record { ask: Ask, is_saved: Bool = false, was_cut_short: Bool = false }

pub data Grocer {
  gateway: Gateway = :holds_keys,
  // How long each attempt at an order for 10 takes, if it goes without a lock or a saved reply.
  large_order_takes: Duration? = none,
  // Whether an order waits to be saved for as long as a newer key has been recorded.
  yields_to_newer_keys: Bool = false,
  stalling: Stalling? = none,
  price: Int = 450,
  records: Map<Text, Record> = Map(),
  locks: Set<Text> = Set(),
  charged_at: Map<Text, Duration> = Map(),
  charges: Int = 0,
}

pub Grocer is Handler {
  Body = Ask
  Reply = Text
  Effect = Text
  Stage = Stage

  first_stage = :admit

  fn step(edit self, edit call: Call<Ask, Text>, stage: Stage) -> Step<Stage, Text> {
    match stage {
      :admit => @admit(call)
      :charge => {
        @charge(edit call)
        :next(:save)
      }
      :save => if @yields_to_newer_keys and @records.keys().last() != call.key {
        :wait
      } else {
        @save(call)
      }
      :pack(until) => {
        if call.now < until { return :wait }
        if not @charged_at.has(call.key) { @charge(edit call) }
        :reply("ok")
      }
    }
  }

  fn state(self) -> State { Map.of_pairs([("price", "{@price}")]) }

  fn restart(edit self) {
    @locks.clear()
    for _, edit record in @records {
      if not record.is_saved { record.was_cut_short = true }
    }
  }
}

fn Grocer.admit(edit self, call: Call<Ask, Text>) -> Step<Stage, Text> {
  record = @records.get_or_insert(call.key, Record { ask: call.body })
  if record.ask != call.body {
    stalls = (@stalling == :until_saved and not record.is_saved)
      or (@stalling == :for_ever_after_a_crash and record.was_cut_short)
    return if stalls { :busy } else { :refuse }
  }

  if record.is_saved { return :reply("ok") }
  if call.body is :set_price(price) {
    @price = price
    return @save(call)
  }

  if call.body == :order(10) and @large_order_takes is some(time) {
    return :next(:pack(call.now + time))
  }

  if @locks.has(call.key) { return :busy }
  @locks.add(call.key)
  :next(:charge)
}

fn Grocer.charge(edit self, edit call: Call<Ask, Text>) {
  :order(count) = call.body else panic("only an order is charged")
  amount = count * @price
  key: Text = if @gateway == :holds_keys_with_amounts { "{call.key} {amount}" } else { call.key }
  if @gateway == :holds_keys_for_an_hour { @charged_at.retain((_, at) => call.now - at < 1h) }
  if @gateway != :charges_every_time and @charged_at.has(key) { return }

  @charged_at[key] = call.now
  @charges += 1
  id: Text = if @gateway == :holds_keys_for_an_hour { " id {@charges}" } else { "" }
  call.emit("charge {amount}{id}")
}

fn Grocer.save(edit self, call: Call<Ask, Text>) -> Step<Stage, Text> {
  @records[call.key].is_saved = true
  _ = @locks.swap_remove(call.key)
  :reply("ok")
}

// Returns requests with the keys a, b and so on, a second apart.
pub fn asking(asks: [Ask]) -> List<Request<Ask>> {
  List.filled_by(asks.size, at => Request { key: Text("abcde"[at..at + 1]), body: asks[at] })
}
