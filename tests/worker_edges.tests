// How a blocked worker is tried again, and the turns that only show if time matters to it.

import sendtwice { Call, Handler, Request, State, Step, Worker, WorkerCall, WorkerStep, check }
import ./helpers/reports { first_finding }
import ./helpers/scripts { a_alone }

data Leg { number: Int = 0, due: Duration = 0s }

Leg is Worker { first_stage = Leg {} }

// Its worker has that many legs for a request, and each is blocked for a second after it starts.
data Rounds {
  legs: Int,
  // Whether the first block is a `busy`, and whether a crash has the worker mail and then hang.
  is_busy_once: Bool = false,
  hangs_after_a_crash: Bool = false,
  body: Int? = none,
  has_crashed: Bool = false,
  is_mailed: Bool = false,
}

Rounds is Handler {
  Body = Int
  Reply = Bool
  Effect = Text
  Stage = Int
  WorkerStage = Leg

  first_stage = 1

  fn step(edit self, edit call: Call<Int, Text>, _stage: Int) -> Step<Int, Bool> {
    @body = @body else call.body
    if @body == call.body { :reply(true) } else { :refuse }
  }

  fn work(edit self, edit call: WorkerCall<Text>, leg: Leg) -> WorkerStep<Leg> {
    if @has_crashed and @hangs_after_a_crash {
      if leg.number > 0 { return :wait }
      call.emit("mail")
      call.emit("mail")
    } else if @is_mailed {
      return :done
    } else if call.now < leg.due {
      return if replace(edit @is_busy_once, false) { :busy } else { :wait }
    } else if leg.number == @legs {
      call.emit("mail")
      @is_mailed = true
    }

    :next(Leg { number: leg.number + 1, due: call.now + 1s })
  }

  fn state(self) -> State { Map() }

  fn restart(edit self) { @has_crashed = true }
}

test "the delay starts again at 1s whenever the worker gets further" {
  expect check(Rounds { legs: 40 }, a_alone, memory: 1h).is_safe()
}

test "a worker that's busy starts over, and one that waits keeps its stage" {
  // Its leg starts at 1s. If that's lost, the leg starts again at 2s, and is tried at 4s.
  expect check(Rounds { legs: 1 }, a_alone, memory: 1500ms) succeeds
  expect check(
    Rounds { legs: 1, is_busy_once: true },
    a_alone,
    memory: 1500ms,
  ) fails :unfinished_worker("a")
  expect check(Rounds { legs: 1, is_busy_once: true }, a_alone, memory: 1h).is_safe()
}

test "a worker that's never done is also blamed for an effect too many" {
  report = check(Rounds { legs: 1, hangs_after_a_crash: true }, a_alone, memory: 1h)
  expect first_finding(report, "a")[1..] == [
    "no_answer: the worker was still busy or waiting after a memory period",
    "doubled_effect: mail happened 2 times, and not 1",
  ]
}

// A request takes two steps, and replies with the rate, which the worker brings up to date.
data Rates {
  // Whether the worker hangs if b arrives before a does.
  needs_order: Bool = false,
  rate: Int = 0,
  bodies: Map<Text, Int> = Map(),
  replies: Map<Text, Int> = Map(),
}

Rates is Handler {
  Body = Int
  Reply = Int
  Effect = Text
  Stage = Int
  WorkerStage = Leg

  first_stage = 1

  fn step(edit self, edit call: Call<Int, Text>, stage: Int) -> Step<Int, Int> {
    if @bodies.get_or_insert(call.key, call.body) != call.body { return :refuse }
    if stage == 1 { :next(2) } else { :reply(@replies.get_or_insert(call.key, @rate)) }
  }

  fn work(edit self, edit call: WorkerCall<Text>, _leg: Leg) -> WorkerStep<Leg> {
    @rate = call.now.seconds() / 600
    if @needs_order and @bodies.keys().first() == "b" { :wait } else { :done }
  }

  fn state(self) -> State { Map() }
}

const far_apart: List<Request<Int>> = [
  Request { key: "a", body: 1 },
  Request { key: "b", body: 2, pause: 15m },
]

test "a request has the same turn before it in its own trials, and in the reordered run" {
  report = check(Rates {}, far_apart, memory: 1h)
  expect report.is_safe() and report.skipped > 0 and report.doubts == []
}

test "a reordered run whose worker is never done explains nothing" {
  report = check(Rates { needs_order: true }, far_apart, memory: 1h)
  expect report.is_safe() and report.doubts.map(doubt => doubt.kind) == [:unlike_both_runs]
}
