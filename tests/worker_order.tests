// The exact orders in which the steps of requests and of the worker are tried.

import sendtwice { Call, Handler, Request, State, Step, Worker, WorkerCall, WorkerStep, check }

type Round = one | two

Round is Worker { first_stage = :one }

// A request takes two steps, and so does each of the worker's turns. It only misbehaves if they
// come in one exact order, in which "w1" is the worker's first step, "ax" is altered contents, and
// "!" marks a step in the last minute of the hour.
data Tripwire {
  order: Text,
  // Whether a request has to wait once, for the worker.
  waits: Bool = false,
  seen: List<Text> = [],
  charged: Set<Text> = Set(),
  is_tripped: Bool = false,
}

Tripwire is Handler {
  Body = Text
  Reply = Bool
  Effect = Text
  Stage = Int
  WorkerStage = Round

  first_stage = 1

  fn step(edit self, edit call: Call<Text, Text>, stage: Int) -> Step<Int, Bool> {
    is_altered = call.body != call.key
    if @sees("{call.key}{if is_altered { "x" } else { "{stage}" }}", call.now) { call.emit("trip") }
    if is_altered { return :refuse }
    if not @charged.has(call.key) { call.emit("charge") }
    @charged.add(call.key)
    if @waits and not @seen.has("w2") { return :wait }
    if stage == 1 { :next(2) } else { :reply(true) }
  }

  fn work(edit self, edit call: WorkerCall<Text>, round: Round) -> WorkerStep<Round> {
    if @sees("w{Int(round) + 1}", call.now) { call.emit("trip") }
    if round == :one { :next(:two) } else { :done }
  }

  fn state(self) -> State { Map.of_pairs([("tripped", "{@is_tripped}")]) }

  fn restart(edit self) { @seen.push("crash") }
}

fn Tripwire.sees(edit self, name: Str, now: Duration) -> Bool {
  @seen.push(if now > 59m { "{name}!" } else { name })
  is_now = @seen.join(" ") == @order
  if is_now { @is_tripped = true }
  is_now
}

// Returns the scenario of the first trial that has that order.
fn scenario_of(order: Str, waits: Bool = false) -> Text? {
  script: List<Request<Text>> = [
    Request { key: "a", body: "a", pause: 0s },
    Request { key: "b", body: "b" },
  ]
  check(Tripwire { order, waits }, script, memory: 1h).findings.first()?.scenario
}

const lost = "its reply is lost, and it's sent again"
const last_moment = "just before the memory period ends"

test "each trial has the worker's steps where its scenario says" {
  (order, scenario) = each(
    ("a1 a2 w1 w2 a1", "{lost} at once (after the worker's turn)"),
    ("a1 a2 w1 w2 w1 w2 b1 b2 w1 w2 a1", "{lost} after b (after the worker's turn)"),
    ("a1 a2 w1 w2 w1 w2 b1 b2 w1 w2 w1! w2! a1!", "{lost} {last_moment} (after the worker's turn)"),
    ("a1 a2 a1 a2 w1", "{lost} before the worker's turn"),
    ("a1 a2 w1 a1 a2 w2", "{lost} after the worker's step 1"),
    ("a1 a2 w1 ax w2", "its key is reused with b after the worker's step 1"),
    ("a1 w1 w2 a2 w1", "it stalls after step 1 until the worker is done"),
    (
      "a1 crash w1 w2 a1 a2",
      "the handler crashes after step 1, and it's sent again once the worker is done",
    ),
    (
      "a1 a2 crash w1 w2 a1",
      "the handler crashes after step 2, and it's sent again once the worker is done",
    ),
    (
      "a1 a2 crash a1",
      "the handler crashes after step 2, and it's sent again at once (the crash comes before the worker's turn)",
    ),
    (
      "a1 a2 w1 crash w1",
      "the handler crashes after the worker's step 1, and the worker starts over",
    ),
    (
      "a1 a2 w1 w2 crash w1",
      "the handler crashes after the worker's step 2, and the worker starts over",
    ),
    (
      "a1 a2 w1 w1 w2 w2",
      "the worker stalls after its step 1 until a second worker is done, and goes on at once",
    ),
    (
      "a1 a2 w1 w1 w2 w1 w2 b1 b2 w1 w2 w2",
      "the worker stalls after its step 1 until a second worker is done, and goes on after b",
    ),
    (
      "a1 a1 a2 w1 w2 a2 w1",
      "a duplicate arrives after step 1, and runs first (the worker takes its usual turns)",
    ),
    (
      "a1 crash w1! w2! ax!",
      "its key is reused with b {last_moment}, once the handler has crashed after step 1 (the worker starts over, and takes its usual turns)",
    ),
    (
      "a1 a2 w1 w2 ax w1",
      "its key is reused with b as soon as it's answered (after the worker's turn)",
    ),
  )

  expect scenario_of(order) == scenario
}

test "a worker that a request has been left to is cut short by a crash where its scenario says" {
  (start, how) = each(("a1", "it stalls"), ("a1 crash", "the handler crashes"))
  (worked, steps) = each(("w1", 1), ("w1 w2", 2))
  crash = "the handler crashes after the worker's step {steps}, the worker starts over"
  (rest, then) = each(
    ("crash a1 a2 w1", "{crash}, and the request is sent again at once"),
    ("crash w1 w2 a1 a2 w1", "{crash}, and the request is sent again once the worker is done"),
  )

  expect scenario_of("{start} {worked} {rest}") == "{how} after step 1, then {then}"
}

test "an abandoned request's worker stalls until that's answered, or a second worker is done" {
  (start, how, rest, request) = each(
    ("a1", "it stalls", "a2", "the request goes on"),
    ("a1 crash", "the handler crashes", "a1 a2", "the request is sent again"),
  )

  stall = "{how} after step 1, then the worker stalls after its step 1 until"
  expect scenario_of("{start} w1 {rest} w2") == "{stall} {request} and is answered"
  expect scenario_of("{start} w1 w1 w2 w2 {rest} w1")
    == "{stall} a second worker is done, and {request} once the first is done"
}

test "the worker is interrupted in the turn that follows a stalled request's blocked step" {
  start = "it stalls after step 1, then"
  expect scenario_of("a1 w1 crash a1", waits: true)
    == "{start} the handler crashes after the worker's step 1, the worker starts over, and the request is sent again at once"

  // A stalled worker gets no turn, however often the request is blocked.
  expect scenario_of("a1 w1 a1 a1 a1", waits: true)
    == "{start} the worker stalls after its step 1 until the request goes on and is answered"
}

test "a crash after a blocked step follows the worker's turn, and restarts the count of its steps" {
  expect scenario_of("a1 w1 w2 crash w1 a1", waits: true)
    == "the handler crashes after step 1, then the worker stalls after its step 1 until the request is sent again and is answered"
}

test "a resend before the worker's turn, a wait for it and its mishaps end with one more copy" {
  start = each(
    "a1 a2 a1 a2",
    "a1 w1 w2 a2",
    "a1 crash w1 w2 a1 a2",
    "a1 a2 w1 crash",
    "a1 w1 crash a1 a2",
    "a1 w1 crash w1 w2 a1 a2",
    "a1 w1 w1 w2 w2 a2",
  )
  scenario = scenario_of("{start} w1 w2 w1 w2 b1 b2 w1 w2 a1") else panic("that's tried")
  expect scenario.ends_with("and then one more copy arrives")
}

test "a trial in which the worker stalls until the request is answered ends with one more copy" {
  scenario = scenario_of("a1 w1 a2 w2 w1 w2 b1 b2 w1 w2 a1") else panic("that's tried")
  expect scenario.ends_with("and is answered, and then one more copy arrives")
}

test "altered contents between the worker's steps are followed by one more copy, and a copy isn't" {
  expect scenario_of("a1 a2 w1 ax w2 w1 w2 b1 b2 w1 w2 a1")
    == "its key is reused with b after the worker's step 1, and then one more copy arrives"
  expect scenario_of("a1 a2 w1 a1 a2 w2 w1 w2 b1") == "{lost} after the worker's step 1"
  expect scenario_of("a1 a2 w1 a1 a2 w2 w1 w2 b1 b2 w1 w2 a1") is none
}

test "the worker has a turn when a request is blocked" {
  expect scenario_of("a1 w1 w2 a1 a2 a1", waits: true) == "{lost} before the worker's turn"
}

test "the worker has no turn before the first request, or between a running request's steps" {
  expect scenario_of(each("w1", "a1 crash a1 w1", "a1 a2 a1 w1")) is none
}
