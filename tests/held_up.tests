// Trials in which a later request is held up by a crash, or the reordered run has to wait.

import sendtwice { Call, Handler, Report, Request, State, Step, check }
import ./helpers/reports { first_finding }

type Habit =
  | takes_turns           // It writes, and starts again if an older job is unfinished.
  | warms_up              // After a crash, the first new job holds up every request for 50m.
  | warms_up_and_slips    // It does the same, and then mails c by mistake.
  | ships_until_a_cutoff  // A new job waits for a second, and is only shipped in the first 30m.
  | restores_its_number

data Job { number: Int, arrived: Duration, is_done: Bool = false }

data Desk {
  habit: Habit,
  jobs: Map<Text, Job> = Map(),
  shown: Text = "",
  is_cold: Bool = false,
  has_crashed: Bool = false,
  warm_at: Duration = 0s,
}

Desk is Handler {
  Body = Text
  Reply = Bool
  Effect = Text
  Stage = Int

  first_stage = 1

  fn step(edit self, edit call: Call<Text, Text>, stage: Int) -> Step<Int, Bool> {
    if call.body != call.key { return :refuse }
    if @is_cold and not @jobs.has(call.key) {
      @is_cold = false
      @warm_at = call.now + 50m
    }

    if call.now < @warm_at { return :wait }
    job = @jobs.get_or_insert(call.key, Job { number: @jobs.size + 1, arrived: call.now })
    if job.is_done { return :reply(true) }
    if stage == 1 { @begin(call, job) } else { @finish(edit call, job) }
  }

  fn state(self) -> State { Map.of_pairs([("shown", @shown)]) }

  fn restart(edit self) {
    @has_crashed = true
    @is_cold = @habit is :warms_up | :warms_up_and_slips
  }
}

fn Desk.begin(edit self, call: Call<Text, Text>, job: Job) -> Step<Int, Bool> {
  match @habit {
    :takes_turns => {
      if call.key == "c" and not @jobs["a"].is_done { panic("c was sent while b was blocked") }
      @shown = call.key
    }
    :ships_until_a_cutoff => if call.now < job.arrived + 1s { return :wait }
    :restores_its_number => @shown = "{job.number}"
    :warms_up | :warms_up_and_slips => {}
  }

  :next(2)
}

fn Desk.finish(edit self, edit call: Call<Text, Text>, job: Job) -> Step<Int, Bool> {
  match @habit {
    :takes_turns => if @jobs.any((_, other) => other.number < job.number and not other.is_done) {
      return :busy
    }
    :ships_until_a_cutoff => if call.now < 30m { call.emit("ship today") }
    :warms_up_and_slips => if @has_crashed and call.key == "c" { call.emit("mail") }
    :warms_up | :restores_its_number => {}
  }

  @jobs[call.key].is_done = true
  :reply(true)
}

// Checks a at 0s, b at 20m and c at 2h, with a period of an hour.
fn check_desk(habit: Habit, last_pause: Duration = 100m) -> Report {
  script: List<Request<Text>> = [
    Request { key: "a", body: "a", pause: 0s },
    Request { key: "b", body: "b", pause: 20m },
    Request { key: "c", body: "c", pause: last_pause },
  ]

  check(Desk { habit }, script, memory: 1h)
}

test "a blocked request's write isn't newer work, and no more are sent behind it" {
  expect check_desk(:takes_turns, last_pause: 1s).findings == []
}

test "a finished request's retry may wait for a later one that's still at work" {
  expect check_desk(:warms_up).findings == []
}

test "the rest of the script is sent, even if it's too late for the extra copy" {
  expect first_finding(check_desk(:warms_up_and_slips), "a") == [
    "the handler crashes after step 1, and it's sent again at once",
    "unexpected_effect: mail happened 1 time, and not 0",
  ]
}

test "in the reordered run, the request has a whole period to wait in" {
  expect first_finding(check_desk(:ships_until_a_cutoff), "a") == []
}

test "an overwrite that neither order explains is listed once" {
  expect first_finding(check_desk(:restores_its_number), "a")[1..]
    == [`overwrote_newer_work: shown is "1", as a left it, and not "2", as b left it`]
}
