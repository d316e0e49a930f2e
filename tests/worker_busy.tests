// Copies and altered contents that arrive while the worker is on an answered request's job.

import sendtwice { Call, Handler, State, Step, Worker, WorkerCall, WorkerStep, check }
import ./handlers/pipeline { Pipeline }
import ./helpers/reports { first_finding }
import ./helpers/scripts { a_alone }

type Status = queued | running | finished
type Chore = pick | run(Size)
data Job { key: Text, body: Int, status: Status = :queued }

// What a request does about a running job for its key.
type Handling = overlooks_it | looks_at_it | waits_for_it | jams_it

Chore is Worker { first_stage = :pick }

data Queue { handling: Handling, jobs: List<Job> = [], is_jammed: Bool = false }

Queue is Handler {
  Body = Int
  Reply = Text
  Effect = Text
  Stage = Int
  WorkerStage = Chore

  first_stage = 1

  fn step(edit self, edit call: Call<Int, Text>, _stage: Int) -> Step<Int, Text> {
    for job in @jobs {
      if job.key != call.key or (job.status == :running and @handling == :overlooks_it) { continue }
      if job.status == :running and @handling != :looks_at_it {
        @is_jammed = @handling == :jams_it
        return :wait
      }

      return if job.body == call.body { :reply("ok") } else { :refuse }
    }

    @jobs.push(Job { key: call.key, body: call.body })
    :reply("ok")
  }

  fn work(edit self, edit call: WorkerCall<Text>, chore: Chore) -> WorkerStep<Chore> {
    if @is_jammed { return :wait }
    if chore is :run(at) {
      if @jobs[at].status != :finished { call.emit("charge {@jobs[at].body}") }
      @jobs[at].status = :finished
      return :next(:pick)
    }

    first = @jobs.find_where(job => job.status != :finished) else return :done
    @jobs[first].status = :running
    :next(:run(first))
  }

  fn state(self) -> State { Map() }
}

const doubled = "doubled_effect: charge 1 happened 2 times, and not 1"

test "a queue that overlooks running jobs charges a copy again, and accepts altered contents" {
  report = check(Queue { handling: :overlooks_it }, a_alone, memory: 24h)
  expect first_finding(report, "a")
    == ["its reply is lost, and it's sent again after the worker's step 1", doubled]
  expect report.findings[0].trace[..4] == [
    "1s: a at 1: replies ok",
    "1s: the worker at pick: goes on",
    "1s: a (copy 2) at 1: replies ok",
    "1s: the worker at run(0): emits charge 1",
  ]

  expect report.findings[1].scenario == "its key is reused with 9 after the worker's step 1"
  expect report.findings[1].has(:accepted_reuse)
}

test "a queue is safe if it looks at running jobs, or its copies wait for them" {
  report = check(Queue { handling: each(Handling.looks_at_it, :waits_for_it) }, a_alone, 24h)
  expect report.is_safe() and report.skipped == 0
}

const archiving = Pipeline { waits: [30s, 30s, 9m] }

test "a till that charges a copy between evicting a charge and archiving it is caught" {
  till = Pipeline { ..archiving, quirk: :charges_a_copy, odd_place: 2 }
  expect first_finding(check(till, a_alone, memory: 24h), "a")
    == ["its reply is lost, and it's sent again after the worker's step 12", doubled]
}

test "an archiving till that never charges a copy is safe" {
  report = check(archiving, a_alone, memory: 24h)
  expect report.is_safe() and report.skipped == 0
}

test "a copy that waits for the job leaves the worker time for many short waits" {
  till = Pipeline { waits: List.filled(40, 1s), quirk: :waits, odd_place: 3, odd_places: 37 }
  report = check(till, a_alone, memory: 1h)
  expect report.is_safe() and report.skipped == 0
}

test "a copy and a job that wait for each other are reported" {
  expect first_finding(check(Queue { handling: :jams_it }, a_alone, memory: 24h), "a") == [
    "its reply is lost, and it's sent again after the worker's step 1",
    "no_answer: a was still busy or waiting when its memory period ended",
  ]
}
