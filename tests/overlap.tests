import sendtwice { Call, Handler, Request, State, Step, check }
import ./handlers/shop { check_shop }
import ./helpers/reports { first_finding }

test "a gap between checking a key and locking it is found" {
  expect first_finding(check_shop(:mutex, :checks_and_then_locks), "a") == [
    "a duplicate arrives after step 1, and runs first",
    `wrong_state: paid is "10", and not "5"`,
  ]
}

test "a mutex can be trusted, and trials that it rules out are skipped" {
  report = check_shop(:mutex, :trusts_its_lock)
  expect report.is_safe() and report.skipped > 0
}

test "a lease can't be trusted, since its holder may outlive it" {
  report = check_shop(:lease, :trusts_its_lock)
  expect first_finding(report, "a") == [
    "it stalls after step 1 until a duplicate is answered, and goes on at once",
    `wrong_state: paid is "10", and not "5"`,
  ]

  expect first_finding(report, "b") == [
    "it stalls after step 1 until a duplicate is answered, and goes on after d",
    `overwrote_newer_work: address is "Oak St", as b left it, and not "Elm St", as d left it`,
  ]
}

test "a blocked duplicate that releases the original's lock is found" {
  expect first_finding(check_shop(:mutex, :lets_go_when_busy), "a") == [
    "it stalls after step 1 until a duplicate is answered, and goes on at once",
    `wrong_state: paid is "10", and not "5"`,
  ]
}

test "a slow duplicate that overwrites newer work is found" {
  expect first_finding(check_shop(:unlocked, :stores_again_on_taking_over), "b") == [
    "a duplicate arrives after step 1, stalls after its own step 1 until the original is answered, "
      + "and goes on after d",
    `overwrote_newer_work: address is "Oak St", as b left it, and not "Elm St", as d left it`,
  ]
}

test "a slow duplicate's overwrite is found even if it had to wait for a lease to take over" {
  expect first_finding(check_shop(:lease, :stores_again_on_taking_over), "b")
    == first_finding(check_shop(:unlocked, :stores_again_on_taking_over), "b")
}

test "a duplicate that spins on a lock is reported" {
  expect first_finding(check_shop(:mutex, :spins_on_a_lock), "a") == [
    "a duplicate arrives after step 1, and runs first",
    "no_answer: a was still running after 1000 steps (max_steps)",
  ]
}

// Each attempt signs in, and then waits until it's the only one that's signed in.
data Polite { signed_in: Int = 0 }

Polite is Handler {
  Body = Int
  Reply = Int
  Effect = Int
  Stage = Bool

  first_stage = false

  fn step(edit self, edit call: Call<Int, Int>, is_signed_in: Bool) -> Step<Bool, Int> {
    if call.body != 1 { return :refuse }
    if not is_signed_in {
      @signed_in += 1
      return :next(true)
    }

    if @signed_in > 1 { return :wait }
    @signed_in = 0
    :reply(call.body)
  }

  fn state(self) -> State { Map() }

  fn restart(edit self) { @signed_in = 0 }
}

test "two copies that wait for each other are reported" {
  expect first_finding(
    check(Polite {}, [Request { key: "a", body: 1, altered: [2] }], memory: 1h),
    "a",
  )
    == [
      "a duplicate arrives after step 1, and runs first",
      "no_answer: a was still busy or waiting when its memory period ended",
    ]
}
