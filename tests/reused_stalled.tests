// Races with altered contents that run out of time, or that the worker takes part in.

import sendtwice { Call, Handler, Report, State, Step, WorkerCall, WorkerStep, check }
import ./handlers/wrappers { Idler }
import ./helpers/reports { counts, first_finding }
import ./helpers/scripts { a_alone }

const original_stalls = "the original stalls until the altered copy is answered"

type Stage = validate | lock | charge | commit
type Impatience = patient | altered_contents_charge | original_charges

// A copy waits for the key's lock before it compares its contents. An impatient one charges once,
// when it has waited for 30s.
data Locker {
  impatience: Impatience,
  owner: Int? = none,
  is_locked: Bool = false,
  charged: Set<Int> = Set(),
}

Locker is Handler {
  Body = Int
  Reply = Bool
  Effect = Text
  Stage = Stage

  first_stage = :validate

  fn step(edit self, edit call: Call<Int, Text>, stage: Stage) -> Step<Stage, Bool> {
    match stage {
      :validate => :next(:lock)
      :lock => @lock(edit call)
      :charge => {
        @charge(edit call)
        :next(:commit)
      }
      :commit => {
        @is_locked = false
        :reply(true)
      }
    }
  }

  fn state(self) -> State { Map() }

  fn restart(edit self) { @is_locked = false }
}

fn Locker.lock(edit self, edit call: Call<Int, Text>) -> Step<Stage, Bool> {
  if @is_locked {
    own: Impatience = if call.body == 1 { :original_charges } else { :altered_contents_charge }
    if @impatience == own and call.now > 30s { @charge(edit call) }
    return :wait
  }

  @owner = @owner else call.body
  if @owner != call.body { return :refuse }
  @is_locked = true
  :next(:charge)
}

fn Locker.charge(edit self, edit call: Call<Int, Text>) {
  if not @charged.has(call.body) { call.emit("charge {call.body}") }
  @charged.add(call.body)
}

test "either copy may wait for a stalled one, even for altered contents that have been charged" {
  // With a duplicate or with altered contents, each copy stalls at two places with the lock.
  report = check(Locker { impatience: :patient }, a_alone, memory: 24h)
  expect report.is_safe() and report.skipped == 2 * 2 * 2 and report.doubts == []
}

test "altered contents that are bound to lose may have no effect while they wait" {
  report = check(Locker { impatience: :altered_contents_charge }, a_alone, memory: 24h)
  expect first_finding(report, "a") == [
    "its key is reused with 9 after step 2, and {original_stalls}",
    "reuse_had_effect: a had an effect when it was sent with different contents",
    "unexpected_effect: charge 9 happened 1 time, and not 0",
  ]
}

test "an original may have no effect while it waits for altered contents that have the key" {
  report = check(Locker { impatience: :original_charges }, a_alone, memory: 24h)
  expect first_finding(report, "a")[0]
    .ends_with("the altered copy stalls after its own step 2 until the original is answered")
}

// Saves the first body that it sees as a draft, and then works as a patient Locker does, except
// that it only ever charges once.
data Drafter {
  charges_draft: Bool,
  draft: Int? = none,
  owner: Int? = none,
  is_locked: Bool = false,
  has_charged: Bool = false,
}

Drafter is Handler {
  Body = Int
  Reply = Text
  Effect = Text
  Stage = Stage

  first_stage = :validate

  fn step(edit self, edit call: Call<Int, Text>, stage: Stage) -> Step<Stage, Text> {
    draft = @draft else call.body
    match stage {
      :validate => {
        @draft = draft
        :next(:lock)
      }
      :lock => {
        if @is_locked { return :wait }
        @owner = @owner else call.body
        if @owner != call.body { return :refuse }
        @is_locked = true
        :next(:charge)
      }
      :charge => {
        amount = if @charges_draft { draft } else { call.body }
        if not replace(edit @has_charged, true) { call.emit("charge {amount}") }
        :next(:commit)
      }
      :commit => {
        @is_locked = false
        :reply("ok")
      }
    }
  }

  fn state(self) -> State { Map() }

  fn restart(edit self) { @is_locked = false }
}

test "altered contents that stall with the lock are only skipped if they did what they would alone" {
  expect check(Drafter { charges_draft: false }, a_alone, memory: 24h)
    == Report { passed: 41, skipped: 8 }

  // The skip that's lost is the one in which 9 arrives after step 1, and stalls after its step 3.
  report = check(Drafter { charges_draft: true }, a_alone, memory: 24h)
  expect counts(report) == (36, 6, 7)
}

type Leg = arrive | settle(due: Duration)

// The first body to be settled has the key. Each attempt takes a lease, and settles 10s later.
data Slow { lease: Duration, leased_until: Duration = 0s, owner: Int? = none }

Slow is Handler {
  Body = Int
  Reply = Bool
  Effect = Text
  Stage = Leg

  first_stage = :arrive

  fn step(edit self, edit call: Call<Int, Text>, leg: Leg) -> Step<Leg, Bool> {
    if leg is :settle(due) {
      if call.now < due { return :wait }
      if @owner is none { call.emit("charge {call.body}") }
      @owner = @owner else call.body
    } else if @owner is none {
      if call.now < @leased_until { return :busy }
      @leased_until = call.now + @lease
      return :next(:settle(call.now + 10s))
    }

    // One that has overslept takes another 20s to find out who has the key.
    if leg is :settle(due) and call.now > due + 1m { return :next(:settle(call.now + 20s)) }
    if @owner == call.body { :reply(true) } else { :refuse }
  }

  fn state(self) -> State { Map() }

  fn restart(edit self) { @leased_until = 0s }
}

test "a winner isn't blamed if a long lease leaves no time for the original's refusal" {
  report = check(Slow { lease: 1h - each(1..40) * 1s }, a_alone, memory: 1h)
  expect report.is_safe() and report.doubts == []
}

// A copy puts in a bid in one step, and takes the key in the next, if nobody has. The worker sets
// the address to the owner's body. Until there's an owner, it acts on a bid that's over 5.
data Auction {
  // Whether it then gives that bid the key. Otherwise it just sets the address.
  awards_key: Bool,
  bids: List<Int> = [],
  owner: Int? = none,
  address: Int = 0,
}

Auction is Handler {
  Body = Int
  Reply = Bool
  Effect = Text
  Stage = Int
  WorkerStage = Idler

  first_stage = 1

  fn step(edit self, edit call: Call<Int, Text>, stage: Int) -> Step<Int, Bool> {
    if stage == 1 {
      @bids.push(call.body)
      return :next(2)
    }

    @owner = @owner else call.body
    if @owner == call.body { :reply(true) } else { :refuse }
  }

  fn work(edit self, edit _call: WorkerCall<Text>, _stage: Idler) -> WorkerStep<Idler> {
    if @owner is none and @bids.max() is some(bid) and bid > 5 {
      if @awards_key { @owner = bid }
      @address = bid
    }

    @address = @owner else @address
    :done
  }

  fn state(self) -> State { Map.of_pairs([("address", "{@address}")]) }
}

test "work that half-done contents leave is found, though the original's then writes over it" {
  found = first_finding(check(Auction { awards_key: false }, a_alone, memory: 24h), "a")
  expect found[0].contains("the original goes on after the altered copy's step 1")
  expect found[1..] == [
    `reuse_had_effect: the altered contents of a left work for the worker, which leaves address "9"`,
  ]
}

test "work that half-done contents leave isn't blamed if they would win by having it done" {
  expect check(Auction { awards_key: true }, a_alone, memory: 24h).is_safe()
}
