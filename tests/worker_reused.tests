// Work that refused contents leave for the worker.

import sendtwice { Call, Handler, Report, State, Step, Worker, WorkerCall, WorkerStep, check }
import ./handlers/outbox { Outbox }
import ./helpers/reports { first_finding }
import ./helpers/scripts { a_alone }

const left_work = "reuse_had_effect: the altered contents of a left work for the worker, which"

test "the report says that it's the altered contents that left a row" {
  outbox = Outbox { mailing: :quick, adding: :before_refusing, delay: each(0s, 5m) }
  expect first_finding(check(outbox, a_alone, memory: 24h), "a")[1..]
    == ["{left_work} emits mail 9", "unexpected_effect: mail 9 happened 1 time, and not 0"]
}

type Leak =
  | no_leak
  | adds_a_row_if_abandoned  // Altered contents do, if the original has been half done for an hour.
  | adds_a_row_if_half_done
  | wakes_the_worker_if_abandoned  // They add the original's row, as its retry would have.

type Doing = mails_the_body | mails_the_same | moves
type Sender = sends
data Row { body: Int, due: Duration }
data Record { body: Int, at: Duration, has_row: Bool = false }

Sender is Worker { first_stage = :sends }

// A request records its key and charges in one step, and adds its row in another.
data Leaky {
  leak: Leak,
  doing: Doing = :mails_the_body,
  delay: Duration = 0s,
  // Whether the worker adds the row of a request that has been half done for two hours.
  recovers: Bool = false,
  record: Record? = none,
  rows: List<Row> = [],
  address: Int = 0,
}

Leaky is Handler {
  Body = Int
  Reply = Bool
  Effect = Text
  Stage = Int
  WorkerStage = Sender

  first_stage = 1

  fn step(edit self, edit call: Call<Int, Text>, stage: Int) -> Step<Int, Bool> {
    if @record is none { call.emit("charge") }
    record = @record else Record { body: call.body, at: call.now }
    @record = record
    if record.body == call.body {
      if stage == 1 { return :next(2) }
      @add_row_once(call.now)
      return :reply(true)
    }

    is_abandoned = not record.has_row and call.now - record.at > 1h
    if (@leak == :adds_a_row_if_abandoned and is_abandoned)
        or (@leak == :adds_a_row_if_half_done and not record.has_row and not is_abandoned) {
      @rows.push(Row { body: call.body, due: call.now + @delay })
    }

    if @leak == :wakes_the_worker_if_abandoned and is_abandoned { @add_row_once(call.now) }
    :refuse
  }

  fn work(edit self, edit call: WorkerCall<Text>, _stage: Sender) -> WorkerStep<Sender> {
    if @recovers and @record is some(record) and not record.has_row {
      if call.now - record.at < 2h { return :wait }
      @add_row_once(call.now)
    }

    row = @rows.first() else return :done
    if call.now < row.due { return :wait }
    match @doing {
      :mails_the_body => call.emit("mail {row.body}")
      :mails_the_same => call.emit("mail")
      :moves => @address = row.body
    }

    _ = @rows.remove(0)
    :next(:sends)
  }

  fn state(self) -> State { Map.of_pairs([("address", "{@address}")]) }
}

fn Leaky.add_row_once(edit self, now: Duration) {
  edit record = @record else return
  if not record.has_row { @rows.push(Row { body: record.body, due: now + @delay }) }
  record.has_row = true
}

fn check_leaky(leaky: Leaky) -> Report { check(leaky, a_alone, memory: 24h) }

const when_abandoned = "its key is reused with 9 just before the memory period ends, once the handler has crashed after step 1"

test "a row that altered contents only add to an abandoned request is found" {
  delay = each(0s, 5m)
  (doing, action) = each((Doing.mails_the_body, "emits mail 9"), (:moves, `leaves address "9"`))
  report = check_leaky(Leaky { leak: :adds_a_row_if_abandoned, doing, delay })
  found = first_finding(report, "a")
  expect found[0].starts_with(when_abandoned) and found[1..] == ["{left_work} {action}"]
  expect report.findings[0].trace.any(line => line.contains("the worker") and line.contains("9"))
}

test "an altered row that looks just like the original's is found once the original is retried" {
  found = first_finding(
    check_leaky(Leaky { leak: :adds_a_row_if_abandoned, doing: :mails_the_same }),
    "a",
  )
  expect found[0].starts_with(when_abandoned)
  expect found[1..] == ["doubled_effect: mail happened 2 times, and not 1"]
}

test "a value that altered contents leave is found, though the original's work writes over it" {
  leaky = Leaky { leak: :adds_a_row_if_half_done, doing: :moves, delay: each(0s, 5m) }
  found = first_finding(check_leaky(leaky), "a")
  expect found[0] == "its key is reused with 9 after step 1 (the worker takes its usual turns)"
  expect found[1..] == ["{left_work} leaves address \"9\""]
}

test "what the worker does for the original isn't blamed on altered contents" {
  report = check_leaky(Leaky {
    leak: each(Leak.no_leak, :wakes_the_worker_if_abandoned),
    doing: each(Doing.all),
    delay: each(0s, 5m),
    recovers: each(false, true),
  })

  expect report.is_safe() and report.doubts == []
}

// When a request adds its row: before it claims the key, as it does, or whether or not it gets it.
type Order = row_then_claim | together | claim_or_not
type Pass = passes

Pass is Worker { first_stage = :passes }

// A request looks at the key in one step, claims it in the next, and replies in a third.
data Racing {
  order: Order,
  // How long a claim lasts, if its request is never answered.
  claim_lasts: Duration = 24h,
  jams_on_a_lost_race: Bool = false,
  owner: Record? = none,
  is_answered: Bool = false,
  is_jammed: Bool = false,
  queued: Set<Int> = Set(),
  rows: List<Int> = [],
}

Racing is Handler {
  Body = Int
  Reply = Bool
  Effect = Text
  Stage = Int
  WorkerStage = Pass

  first_stage = 1

  fn step(edit self, edit call: Call<Int, Text>, stage: Int) -> Step<Int, Bool> {
    is_taken = @owner is some(owner)
      and owner.body != call.body
      and (@is_answered or call.now - owner.at < @claim_lasts)
    adds_row = match @order {
      :row_then_claim => stage == 1 and not is_taken
      :together => stage == 2 and not is_taken
      :claim_or_not => stage == 2
    }

    if adds_row and not @queued.has(call.body) {
      @queued.add(call.body)
      @rows.push(call.body)
    }

    if is_taken and stage == 2 and @jams_on_a_lost_race { @is_jammed = true }
    if is_taken { return :refuse }
    if stage == 2 { @owner = Record { body: call.body, at: call.now } }
    if stage < 3 { return :next(stage + 1) }
    @is_answered = true
    :reply(true)
  }

  fn work(edit self, edit call: WorkerCall<Text>, _stage: Pass) -> WorkerStep<Pass> {
    if @is_jammed { return :wait }
    body = @rows.pop() else return :done
    call.emit("mail {body}")
    :next(:passes)
  }

  fn state(self) -> State { Map() }
}

test "altered contents may win a race, and have the worker do their work" {
  report = check(Racing { order: :together }, a_alone, memory: 24h)
  expect report.is_safe() and report.skipped == 0
}

test "an original that loses a race may not have left work for the worker" {
  order = each(Order.row_then_claim, :claim_or_not)
  found = first_finding(check(Racing { order }, a_alone, memory: 24h), "a")
  expect found[0].starts_with("its key is reused with 9 after step 1")
  expect found[1..]
    == ["reuse_had_effect: the refused original of a left work for the worker, which emits mail 1"]
}

test "the worker has to be done after a race that altered contents win" {
  racing = Racing { order: :together, jams_on_a_lost_race: true }
  expect first_finding(check(racing, a_alone, memory: 24h), "a")[1..]
    == ["no_answer: the worker was still busy or waiting after a memory period"]
}

test "altered contents may not take the key of an abandoned request that has only left work" {
  report = check(Racing { order: :together, claim_lasts: 1h }, a_alone, memory: 24h)
  found = first_finding(report, "a")
  expect found[0].contains(
    "before the memory period ends, once the handler has crashed after step 2"
  )
  expect found[1].starts_with("accepted_reuse")
}
