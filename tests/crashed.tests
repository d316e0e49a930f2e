import sendtwice { Call, Handler, Request, State, Step, check }
import ./handlers/plain_till { PlainTill }
import ./handlers/shop { Locking, Shop, check_shop }
import ./handlers/till { Order, day }
import ./helpers/reports { counts, first_finding }
import ./helpers/scripts { a_alone }

test "each sound way of locking passes" { expect check_shop(each(Locking.all), none).is_safe() }

test "an outside call that's repeated after a crash is found" {
  expect first_finding(check_shop(each(Locking.all), :charges_without_a_key), "a") == [
    "the handler crashes after step 2, and it's sent again at once",
    "doubled_effect: charge 5 happened 2 times, and not 1",
  ]
}

test "a retry that takes half-finished work for finished is found" {
  expect first_finding(check_shop(:mutex, :replies_before_the_work_is_done), "a") == [
    "the handler crashes after step 1, and it's sent again at once",
    "missing_effect: charge 5 happened 0 times, and not 1",
    `wrong_state: paid is "0", and not "5"`,
  ]
}

test "a crash between the last step and the reply loses receipts that were only in memory" {
  expect first_finding(check_shop(:mutex, :keeps_receipts_in_memory), "a") == [
    "the handler crashes after step 3, and it's sent again at once",
    `wrong_state: paid is "10", and not "5"`,
  ]
}

test "a trace shows the values that a crash removes" {
  report = check(PlainTill { forgets_in_a_crash: true }, a_alone, memory: 24h)
  expect not report.is_safe() and counts(report) == (4, 3, 0)
  expect report.findings[0].trace == [
    `1s: a at 1: emits charge 1, sets a to "1", replies ok`,
    "1s: the handler crashes and restarts, removes a",
    `1s: a (copy 2) at 1: emits charge 1, sets a to "1", replies ok`,
  ]
}

test "a key that stays busy after a crash is found" {
  expect first_finding(check_shop(:lease, :never_gives_up_a_lease), "a") == [
    "the handler crashes after step 1, and it's sent again at once",
    "no_answer: a was still busy or waiting when its memory period ended",
  ]
}

test "a write that a late retry makes again is found" {
  expect first_finding(check_shop(:mutex, :stores_before_it_commits), "b") == [
    "the handler crashes after step 2, and it's sent again after d",
    `overwrote_newer_work: address is "Oak St", as b left it, and not "Elm St", as d left it`,
  ]
}

test "a late retry may make a write that the crashed attempt never made" {
  // The second request changes nothing in the clean run, so its work seems done from the start.
  script: List<Request<Order>> = [
    Request { key: "a", body: :move_to("Oak St") },
    Request { key: "b", body: :move_to("Oak St") },
    Request { key: "c", body: :move_to("Elm St") },
  ]

  expect check(Shop { locking: each(Locking.all) }, script, memory: 24h).is_safe()
}

test "a client keeps trying until the last moment of the period, and no longer" {
  lease = each(24h - 1us, 24h)
  report = check(Shop { locking: :lease, lease }, day, memory: 24h)
  expect report.has(:no_answer) == (lease == 24h)
  expect report.is_safe() == (lease < 24h)
}

// Makes every attempt wait for 5 seconds, and panics if it's given a step after the period.
data Slow { memory: Duration = 1h, first_seen: Map<Text, Duration> = Map() }

type Timer = unset | rings_at(Duration)

Slow is Handler {
  Body = Int
  Reply = Int
  Effect = Int
  Stage = Timer

  first_stage = :unset

  fn step(edit self, edit call: Call<Int, Int>, timer: Timer) -> Step<Timer, Int> {
    age = call.now - @first_seen.get_or_insert(call.key, call.now)
    if age >= @memory { panic("a key was used after its memory period") }
    if call.body != 1 { return :refuse }
    :rings_at(time) = timer else return :next(:rings_at(call.now + 5s))
    if call.now < time { :wait } else { :reply(call.body) }
  }

  fn state(self) -> State { Map() }
}

test "a duplicate that comes too late to finish an ordinary wait is skipped" {
  report = check(Slow {}, [Request { key: "a", body: 1, altered: [2] }], memory: 1h)

  // These send a copy at the last moment: a plain resend, one that follows a reused key, and a
  // retry after a crash at each of the five steps.
  expect report.is_safe() and report.skipped == 7
}

test "a copy that delays have pushed past the period is never run, and isn't a failure" {
  // In the clean run, b is answered 15s after a arrives. In some trials it's later.
  memory = each(15..25) * 1s
  script = ["a", "b"].map(key => Request { key: Text(key), body: 1, altered: [2] })
  expect check(Slow { memory }, script, memory).is_safe()
}

// What a request does if another has been left unfinished.
type Policy = goes_ahead | waits | declines

// Stores a request's two numbers in two steps, and after a crash resumes at the step that it was
// on.
data Resumer { policy: Policy, stored: List<Int> = [0, 0], jobs: Map<Text, Job> = Map() }
data Job { body: List<Int>, done: Int = 0 }

Resumer is Handler {
  Body = List<Int>
  Reply = Bool
  Effect = Int
  Stage = Int

  first_stage = 0

  fn step(edit self, edit call: Call<List<Int>, Int>, _stage: Int) -> Step<Int, Bool> {
    if @jobs.any((key, other) => key != call.key and other.done < 2) {
      if @policy == :waits { return :wait }
      if @policy == :declines { return :reply(false) }
    }

    edit job = @jobs.get_or_insert(call.key, Job { body: call.body })
    if job.body != call.body { return :refuse }
    if job.done == 2 { return :reply(true) }
    @stored[job.done] = job.body[job.done]
    job.done += 1
    :next(0)
  }

  fn state(self) -> State { Map.of_pairs([("x", "{@stored[0]}"), ("y", "{@stored[1]}")]) }
}

test "a late retry may also finish with a write that changed nothing in the clean run" {
  script: List<Request<List<Int>>> = [
    Request { key: "a", body: [1, 0] },
    Request { key: "b", body: [1, 2] },
  ]

  report = check(Resumer { policy: :goes_ahead }, script, memory: 1h)
  expect report.findings == []

  // Only the state differs, in the two late retries after a's step 1, and that isn't a pass.
  expect report.skipped == 2
}

test "newer requests may wait for a crashed one's retry, or be declined until then" {
  script: List<Request<List<Int>>> = [
    Request { key: "a", body: [1, 0] },
    Request { key: "b", body: [2, 2] },
  ]

  report = check(Resumer { policy: each(Policy.waits, :declines) }, script, memory: 1h)

  // After a's step 1, it's retried once b has been sent, and at the last moment.
  expect report.is_safe() and report.skipped == 2
}
