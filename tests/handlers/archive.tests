// Handlers that lose sight of a charge once it has left their cache, until it's in their archive.

import sendtwice { Call, Handler, State, Step, Worker, WorkerCall, WorkerStep }

const cached_for = 60s
const archived_after = 10m

pub data Charge { body: Int, at: Duration, is_archived: Bool = false }

fn Charge.is_cached(self, now: Duration) -> Bool { now - @at < cached_for }

fn Charge.is_in_sight(self, now: Duration) -> Bool {
  @is_cached(now) or now - @at >= archived_after
}

// Charges in one step, but waits until it's open.
pub data CachingTill { opens_at: Duration = 0s, charges: Map<Text, Charge> = Map() }

pub CachingTill is Handler {
  Body = Int
  Reply = Text
  Effect = Text
  Stage = Int

  first_stage = 1

  fn step(edit self, edit call: Call<Int, Text>, _stage: Int) -> Step<Int, Text> {
    if call.now < @opens_at { return :wait }
    if @charges.get(call.key) is some(charge) and charge.is_in_sight(call.now) {
      return if charge.body == call.body { :reply("ok") } else { :refuse }
    }

    @charges[call.key] = Charge { body: call.body, at: call.now }
    call.emit("charge {call.body}")
    :reply("ok")
  }

  fn state(self) -> State { Map() }
}

pub type Archiver = archive

pub Archiver is Worker { first_stage = :archive }

// Its worker archives each charge that has left the cache.
pub data ArchivingTill { charges: Map<Text, Charge> = Map() }

pub ArchivingTill is Handler {
  Body = Int
  Reply = Text
  Effect = Text
  Stage = Int
  WorkerStage = Archiver

  first_stage = 1

  fn step(edit self, edit call: Call<Int, Text>, _stage: Int) -> Step<Int, Text> {
    if @charges.get(call.key) is some(charge)
        and (charge.is_cached(call.now) or charge.is_archived) {
      return if charge.body == call.body { :reply("ok") } else { :refuse }
    }

    @charges[call.key] = Charge { body: call.body, at: call.now }
    call.emit("charge {call.body}")
    :reply("ok")
  }

  fn work(edit self, edit call: WorkerCall<Text>, _stage: Archiver) -> WorkerStep<Archiver> {
    for _, edit charge in @charges {
      if not charge.is_cached(call.now) { charge.is_archived = true }
    }

    :done
  }

  fn state(self) -> State { Map() }
}

pub data Purchase { body: Int, reply: Text? = none }

// Takes three steps: it records the key, charges, and saves a receipt.
pub data CachingCheckout {
  has_gap: Bool = true,
  numbers_charges: Bool = false,
  purchases: Map<Text, Purchase> = Map(),
  charges: Map<Text, Charge> = Map(),
  charge_count: Int = 0,
  receipt_count: Int = 0,
}

pub CachingCheckout is Handler {
  Body = Int
  Reply = Text
  Effect = Text
  Stage = Int

  first_stage = 1

  fn step(edit self, edit call: Call<Int, Text>, stage: Int) -> Step<Int, Text> {
    match stage {
      1 => @record(call)
      2 => @charge(edit call)
      else => :reply(@receipt(call.key))
    }
  }

  fn state(self) -> State { Map() }
}

fn CachingCheckout.record(edit self, call: Call<Int, Text>) -> Step<Int, Text> {
  purchase = @purchases.get_or_insert(call.key, Purchase { body: call.body })
  if purchase.body != call.body { return :refuse }
  if purchase.reply is some(reply) { :reply(reply) } else { :next(2) }
}

fn CachingCheckout.charge(edit self, edit call: Call<Int, Text>) -> Step<Int, Text> {
  if @charges.get(call.key) is some(charge) and (not @has_gap or charge.is_in_sight(call.now)) {
    return :next(3)
  }

  @charges[call.key] = Charge { body: call.body, at: call.now }
  @charge_count += 1
  call.emit(
    if @numbers_charges { "charge {call.body} id {@charge_count}" } else { "charge {call.body}" }
  )
  :next(3)
}

fn CachingCheckout.receipt(edit self, key: Str) -> Text {
  if @purchases[key].reply is some(reply) { return reply }
  @receipt_count += 1
  reply = "receipt {@receipt_count}"
  @purchases[key].reply = reply
  reply
}
