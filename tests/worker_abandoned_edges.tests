// When a trial that interrupts the worker is skipped, and the blocked steps that it follows.

import sendtwice { Call, Handler, Report, State, Step, Worker, WorkerCall, WorkerStep, check }
import ./helpers/reports { first_finding }
import ./helpers/scripts { a_alone }

type Flaw =
  | hangs_if_overtaken     // It waits for ever if the request has shipped the order that it picked.
  | closes_while_blocked   // It closes the order in one blocked step, and ships it in the next.
  | ships_again_and_hangs  // It does that after a crash that comes once it has picked the order.
  | spins                  // It never stops once it has picked the order.

type Task = pick | ship

Task is Worker { first_stage = :pick }

// A request records its order in one step, and ships it in the next. The worker ships it too.
data Depot {
  flaw: Flaw,
  body: Int? = none,
  is_picked: Bool = false,
  is_closed: Bool = false,
  is_shipped: Bool = false,
  is_answered: Bool = false,
  was_cut_short: Bool = false,
}

Depot is Handler {
  Body = Int
  Reply = Bool
  Effect = Text
  Stage = Int
  WorkerStage = Task

  first_stage = 1

  fn step(edit self, edit call: Call<Int, Text>, stage: Int) -> Step<Int, Bool> {
    @body = @body else call.body
    if @body != call.body { return :refuse }
    if stage == 1 { return :next(2) }

    was_closed = replace(edit @is_closed, true)
    if not was_closed and not replace(edit @is_shipped, true) { call.emit("ship") }
    @is_answered = true
    :reply(true)
  }

  fn work(edit self, edit call: WorkerCall<Text>, task: Task) -> WorkerStep<Task> {
    if task == :pick {
      if @flaw == :ships_again_and_hangs and @was_cut_short {
        call.emit("ship")
        return :wait
      }

      if @is_closed { return :done }
      @is_picked = true
      return :next(:ship)
    }

    if @flaw == :spins { return :next(:ship) }
    if @flaw == :hangs_if_overtaken and @is_answered { return :wait }

    was_closed = replace(edit @is_closed, true)
    if @flaw == :closes_while_blocked and not was_closed { return :wait }
    if replace(edit @is_shipped, true) { return :done }
    call.emit("ship")
    if @flaw == :closes_while_blocked { :wait } else { :done }
  }

  fn state(self) -> State { Map() }

  fn restart(edit self) { @was_cut_short = @is_picked }
}

fn check_depot(flaw: Flaw) -> Report { check(Depot { flaw }, a_alone, memory: 1h) }

test "a worker that has gone on is no longer excused, and has to be done" {
  expect first_finding(check_depot(:hangs_if_overtaken), "a") == [
    "it stalls after step 1, then the worker stalls after its step 1 until the request goes on and is answered",
    "no_answer: the worker was still busy or waiting after a memory period",
  ]
}

test "a crash follows a blocked step too, since it may have changed what the state doesn't show" {
  expect first_finding(check_depot(:closes_while_blocked), "a") == [
    "it stalls after step 1, then the handler crashes after the worker's step 2, the worker starts over, and the request is sent again at once",
    "missing_effect: ship happened 0 times, and not 1",
  ]
}

test "a worker that waits for the request after a crash is still blamed for an effect too many" {
  // The request stalls or crashes, and each of the worker's two steps is followed by two crashes.
  report = check_depot(:ships_again_and_hangs)
  expect report.has(:doubled_effect) and report.failed == 2 * 2 * 2 and report.skipped == 0
}

test "a worker that never stops is reported without being interrupted" {
  expect first_finding(check_depot(:spins), "a") == [
    "it stalls after step 1 until the worker is done",
    "no_answer: the worker was still running after 1000 steps (max_steps)",
  ]
}
