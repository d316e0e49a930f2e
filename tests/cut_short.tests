// Trials that can't be played out, and what's still reported of them.

import sendtwice { Call, Handler, Request, State, Step, check }
import ./helpers/reports { first_finding }

const one_order: List<Request<Int>> = [Request { key: "a", body: 1, altered: [2] }]

// What a duplicate does once it has waited 30s for the lock, before it waits again.
type Impatience = only_waits | charges_again | complains

type Stage = lock | queue | commit

// Charges as it takes a lock, which a crash releases. So it only misbehaves while an attempt
// stalls.
data Impatient { impatience: Impatience, locked_at: Duration? = none, has_charged: Bool = false }

Impatient is Handler {
  Body = Int
  Reply = Bool
  Effect = Text
  Stage = Stage

  first_stage = :lock

  fn step(edit self, edit call: Call<Int, Text>, stage: Stage) -> Step<Stage, Bool> {
    if call.body != 1 { return :refuse }
    if stage == :commit {
      @locked_at = none
      return :reply(true)
    }

    if @locked_at is some(since) {
      if stage == :queue or call.now - since < 30s { return :wait }
      if @impatience == :charges_again { call.emit("charge") }
      if @impatience == :complains { call.emit("complaint") }
      return :next(:queue)
    }

    @locked_at = call.now
    if not @has_charged { call.emit("charge") }
    @has_charged = true
    :next(:commit)
  }

  fn state(self) -> State { Map() }

  fn restart(edit self) { @locked_at = none }
}

test "a second charge is reported, though the duplicate that made it is never answered" {
  expect first_finding(check(Impatient { impatience: :charges_again }, one_order, 1h), "a") == [
    "it stalls after step 1 until a duplicate is answered, and goes on at once",
    "doubled_effect: charge happened 2 times, and not 1",
  ]
}

test "an unexpected effect is reported, though the duplicate that had it is never answered" {
  expect first_finding(check(Impatient { impatience: :complains }, one_order, 1h), "a")[1..]
    == ["unexpected_effect: complaint happened 1 time, and not 0"]
}

test "a duplicate that only waits for a stalled attempt is skipped" {
  report = check(Impatient { impatience: :only_waits }, one_order, memory: 1h)
  expect report.is_safe() and report.skipped == 1
}

// Makes each attempt wait for the next batch, which runs every 10 seconds.
data Batch {}

type Ticket = unissued | due_at(Duration)

Batch is Handler {
  Body = Int
  Reply = Bool
  Effect = Text
  Stage = Ticket

  first_stage = :unissued

  fn step(edit self, edit call: Call<Int, Text>, ticket: Ticket) -> Step<Ticket, Bool> {
    if call.body != 1 { return :refuse }
    :due_at(time) = ticket else return :next(:due_at(call.now - call.now % 10s + 10s))
    if call.now < time { :wait } else { :reply(true) }
  }

  fn state(self) -> State { Map() }
}

test "a script whose trials all run out of time is an error, and not a pass" {
  expect check(Batch {}, one_order, memory: 12s) fails :nothing_checked("a")
  expect check(Batch {}, one_order, memory: 1h).is_safe()
}

// After a crash, it can't take a new key. Once it has made one wait, it forgets its replies.
data Jammed { done: Set<Text> = Set(), has_crashed: Bool = false, is_jammed: Bool = false }

Jammed is Handler {
  Body = Text
  Reply = Text
  Effect = Text
  Stage = Bool

  first_stage = false

  fn step(edit self, edit call: Call<Text, Text>, _stage: Bool) -> Step<Bool, Text> {
    if call.body != call.key { return :refuse }
    if @done.has(call.key) {
      if @is_jammed { call.emit("apology") }
      return :reply(if @is_jammed { "unknown" } else { "done" })
    }

    @is_jammed = @has_crashed
    if @is_jammed { return :wait }
    @done.add(call.key)
    :reply("done")
  }

  fn state(self) -> State { Map() }

  fn restart(edit self) { @has_crashed = true }
}

test "a request that had finished before its crash is judged, though a later one is blocked" {
  script = ["a", "b"].map(key => Request { key: Text(key), body: Text(key) })
  report = check(Jammed {}, script, memory: 1h)
  expect report.findings.last()?.scenario
    == "the handler crashes after step 1, and it's sent again after b"
  expect report.findings.last()?.problems.map(problem => problem.detail)
    == ["a got the reply unknown, and not done", "apology happened 1 time, and not 0"]
}

// Opens at 10s, and then takes two steps. If two copies are between those, and the first to enter
// goes on first, it waits for ever and the other gets a wrong reply.
data Turnstile { inside: Int = 0, is_stuck: Bool = false }

type Place = outside | entered(Int) | stuck

Turnstile is Handler {
  Body = Int
  Reply = Bool
  Effect = Text
  Stage = Place

  first_stage = :outside

  fn step(edit self, edit call: Call<Int, Text>, place: Place) -> Step<Place, Bool> {
    if call.body != 1 { return :refuse }
    if call.now < 10s or place == :stuck { return :wait }
    if place == :outside {
      @inside += 1
      return :next(:entered(@inside))
    }

    @inside -= 1
    if @inside == 0 or place != :entered(1) { return :reply(not @is_stuck) }
    @is_stuck = true
    :next(:stuck)
  }

  fn state(self) -> State { Map() }

  fn restart(edit self) { @inside = 0 }
}

test "a copy's wrong reply is reported, though the other copy runs out of time" {
  expect first_finding(check(Turnstile {}, one_order, memory: 20s), "a")[1..]
    == ["changed_reply: a got the reply false, and not true"]
}
