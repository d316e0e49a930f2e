// What the rule for late retries blames and skips, beyond a gateway that forgets.

import sendtwice { Call, Handler, Report, Request, State, Step, check }
import ./handlers/trap { Fault, Trap, check_trap }
import ./helpers/reports { first_finding }

// None of these shows unless another request or an hour comes between a crash and its retry.
type Quirk =
  | drops_others_jobs
  | redoes_others_jobs
  | refuses_old_jobs
  | expires_old_jobs
  | repeats_the_latest_reply
  | tells_of_the_queue
  | numbers_twice
  | takes_turns
  | confirms_slowly

data Job { cents: Int, arrived: Duration, ticket: Int, reply: Text? = none }

// Queues a job, charges for it and then replies. Its gateway holds keys for ever, unless it forgets
// them after an hour.
data Queue {
  quirk: Quirk,
  forgets: Bool = false,
  jobs: Map<Text, Job> = Map(),
  charged: Map<Text, Duration> = Map(),
  finished: Int = 0,
  latest_reply: Text = "",
  // The finished jobs that haven't been asked about since a crash.
  cold: Set<Text> = Set(),
}

Queue is Handler {
  Body = Int
  Reply = Text
  Effect = Text
  Stage = Int

  first_stage = 1

  fn step(edit self, edit call: Call<Int, Text>, stage: Int) -> Step<Int, Text> {
    fresh = Job { cents: call.body, arrived: call.now, ticket: @jobs.size + 1 }
    job = @jobs.get_or_insert(call.key, fresh)
    if job.cents != call.body { return :refuse }
    if job.reply is some(reply) {
      is_confused = @quirk == :repeats_the_latest_reply and @cold.has(call.key)
      _ = @cold.swap_remove(call.key)
      return :reply(if is_confused and @latest_reply != "" { @latest_reply } else { reply })
    }

    is_old = call.now - job.arrived >= 1h
    if is_old and @quirk == :refuses_old_jobs { return :refuse }
    if is_old and @quirk == :expires_old_jobs { return :reply("expired") }

    match stage {
      1 => @meet_others(edit call, job)
      2 => @charge(edit call)
      else => @finish(edit call, job)
    }
  }

  fn state(self) -> State { Map() }

  fn restart(edit self) {
    @cold = Set.of(@jobs.keys().filter(key => @jobs[key].reply is not none))
    @latest_reply = ""
  }
}

fn Queue.meet_others(edit self, edit call: Call<Int, Text>, job: Job) -> Step<Int, Text> {
  for key, other in @jobs {
    if other.reply is not none or other.ticket >= job.ticket { continue }
    match @quirk {
      :takes_turns => return :wait
      :drops_others_jobs => @charged[key] = call.now
      :redoes_others_jobs => {
        call.emit("charge {other.cents}")
        call.emit("recovered {key}")
        @charged[key] = call.now
      }
      else => {}
    }
  }

  :next(2)
}

fn Queue.charge(edit self, edit call: Call<Int, Text>) -> Step<Int, Text> {
  if @forgets { @charged.retain((_, at) => call.now - at < 1h) }
  if not @charged.has(call.key) {
    call.emit("charge {call.body}")
    @charged[call.key] = call.now
  }

  if @quirk == :confirms_slowly and call.now == @charged[call.key] { :wait } else { :next(3) }
}

fn Queue.finish(edit self, edit call: Call<Int, Text>, job: Job) -> Step<Int, Text> {
  @finished += 1
  @latest_reply = match @quirk {
    :numbers_twice => "ticket {job.ticket}, receipt {@finished}"
    else => "done {call.key}"
  }

  if @quirk == :numbers_twice { call.emit("mail {@latest_reply}") }
  if @quirk == :tells_of_the_queue {
    ahead = @jobs.count((_, other) => other.reply is none and other.ticket < job.ticket)
    call.emit("{call.key} passed {ahead} others")
  }

  @jobs[call.key].reply = @latest_reply
  :reply(@latest_reply)
}

fn check_queue(quirk: Quirk, forgets: Bool = false) -> Report {
  script: List<Request<Int>> = [Request { key: "a", body: 5 }, Request { key: "b", body: 7 }]
  check(Queue { quirk, forgets }, script, memory: 24h)
}

test "an effect that's only lost is found" {
  expect first_finding(check_queue(:drops_others_jobs), "a") == [
    "the handler crashes after step 1, and it's sent again after b",
    "missing_effect: charge 5 happened 0 times, and not 1",
  ]
}

test "an effect that the later request doubles is found, even beside a new one" {
  expect first_finding(check_queue(:redoes_others_jobs), "a") == [
    "the handler crashes after step 2, and it's sent again after b",
    "doubled_effect: charge 5 happened 2 times, and not 1",
  ]
}

test "a late retry may not be refused" {
  expect first_finding(check_queue(:refuses_old_jobs), "a") == [
    "the handler crashes after step 1, and it's sent again just before the memory period ends",
    "changed_reply: a was refused, and didn't get the reply done a",
  ]
}

test "a request that had finished before the crash has to get its reply" {
  expect first_finding(check_queue(:repeats_the_latest_reply), "a") == [
    "the handler crashes after step 3, and it's sent again after b",
    "changed_reply: a got the reply done b, and not done a",
  ]
}

test "a request that had finished before the crash can't be kept waiting all through the period" {
  expect first_finding(check_trap(Trap { order: "a1 a2 crash b1 b2 a1", fault: :hangs }), "a") == [
    "the handler crashes after step 2, and it's sent again after b",
    "no_answer: a was still busy or waiting when its memory period ended",
  ]
}

test "replies and effects that neither order has are skipped" {
  report = check_queue(each(Quirk.expires_old_jobs, :tells_of_the_queue, :numbers_twice))
  expect report.findings == [] and report.skipped > 0
}

test "a repeat is found whatever else has changed, or is still waiting" {
  quirk = each(Quirk.tells_of_the_queue, :numbers_twice, :takes_turns, :confirms_slowly)
  report = check_queue(quirk, forgets: true)
  expect first_finding(report, "a")[1..] == ["doubled_effect: charge 5 happened 2 times, and not 1"]
}

// Takes the numbers 1, 2 and so on, each only once the one before has begun, and stamps each as it
// finishes.
data Sequence { spins: Bool, begun: Map<Text, Int> = Map(), stamped: Set<Text> = Set() }

Sequence is Handler {
  Body = Int
  Reply = Bool
  Effect = Text
  Stage = Bool

  first_stage = false

  fn step(edit self, edit call: Call<Int, Text>, has_begun: Bool) -> Step<Bool, Bool> {
    if call.key != "r{call.body}" { return :refuse }
    if call.body > @begun.size + 1 {
      return if @spins { :next(false) } else { :wait }
    }

    @begun[call.key] = call.body
    if not has_begun { return :next(true) }

    if not @stamped.has(call.key) { call.emit("{call.key} follows {@stamped.size}") }
    @stamped.add(call.key)
    :reply(true)
  }

  fn state(self) -> State { Map() }
}

test "a handler isn't blamed for being unable to take the requests in the other order" {
  script = [1, 2].map(body => Request { key: "r{body}", body })
  report = check(Sequence { spins: each(false, true) }, script, memory: 1h)
  expect report.findings == [] and report.skipped == 2

  // With no reordered run, there's nothing to explain the difference.
  expect report.doubts.map(doubt => (doubt.key, doubt.kind)) == [("r1", :unlike_both_runs)]
}

test "a late repeat is counted with the charges of earlier requests" {
  report = check_trap(Trap { order: "a1 a2 b1 crash b1!", fault: :charges_again })
  expect first_finding(report, "b")[1..] == ["doubled_effect: charge happened 3 times, and not 2"]
}

test "the reordered run has just the requests that went before the retry" {
  // It's b that charges again, so only the total shows it.
  trap = Trap { order: "a1 crash b1", fault: :charges_again }
  expect first_finding(check_trap(trap, ["a", "b", "c"]), "a") == [
    "the handler crashes after step 1, and it's sent again after b",
    "doubled_effect: charge happened 3 times, and not 2",
  ]
}

test "if there's no reordered run, the effects are compared with the clean run's" {
  fault = each(Fault.charges_again, :forgets_to_charge)
  report = check_trap(Trap { order: "a1 crash b1 b2 a1", fault, needs_order: true })
  expect report.has(if fault == :charges_again { :doubled_effect } else { :missing_effect })
}

test "a wrong value is only blamed if there's a reordered run to agree with the clean one" {
  needs_order = each(false, true)
  report = check_trap(Trap { order: "a1 crash b1 b2 a1", fault: :changes_state, needs_order })
  expect report.has(:wrong_state) == not needs_order
}

// Ships an order in its second step, but only until a cutoff. It's sound.
data Courier { handled: Set<Text> = Set() }

Courier is Handler {
  Body = Int
  Reply = Bool
  Effect = Text
  Stage = Bool

  first_stage = false

  fn step(edit self, edit call: Call<Int, Text>, is_packed: Bool) -> Step<Bool, Bool> {
    if call.body != 1 { return :refuse }
    if not is_packed { return :next(true) }
    if not @handled.has(call.key) and call.now < 30m { call.emit("ship today") }
    @handled.add(call.key)
    :reply(true)
  }

  fn state(self) -> State { Map() }
}

test "an effect isn't lost if a request that came that late wouldn't have it either" {
  report = check(Courier {}, [Request { key: "a", body: 1, altered: [2] }], memory: 1h)
  expect report.is_safe() and report.skipped == 1
}
