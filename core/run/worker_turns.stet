// Runs a handler's background worker, between the steps of its requests.

part of run

// How far a worker has got since it was last done.
pub data Shift<H: Handler> {
  stage: H.WorkerStage,
  // Whether it was started because the first one stalled.
  is_second: Bool = false,
  is_done: Bool = false,
  // As for a client.
  depth: Int = 0,
  furthest: Int = 0,
}

pub fn has_worker<H: Handler>() -> Bool { first_worker_stage<H.WorkerStage>() is not none }

fn first_worker_stage<Stage: Worker>() -> Stage? { Stage.first_stage }

fn starting_workers<H: Handler>() -> List<Shift<H>> {
  stage = first_worker_stage<H.WorkerStage>() else return []
  [Shift { stage }]
}

fn Shift.start_over(edit self) {
  @stage = first_worker_stage<H.WorkerStage>() else panic("a worker has a first stage")
  @depth = 0
}

// Whether the worker has said that it's done, and nothing has happened since.
pub fn Run.is_worker_done(self) -> Bool {
  claim if result { @has_finished_work() }

  not has_worker<H>() or (@last_turn == @now and @workers.all(worker => worker.is_done))
}

// Whether no step or crash has followed one in which the worker said that it's done.
pub spec fn Run.has_finished_work(self) -> Bool { not has_worker<H>() or @record.ends_with_done }

// Whether no request has taken a step since `earlier`.
pub spec fn Run.has_only_worked(self, earlier: Run<H>) -> Bool {
  earlier.now <= @now
    and identical(@record.past, earlier.record.past)
    and identical(@effects, earlier.effects)
}

// Runs the worker until it's done or blocked, unless it has just had its turn. It stops once
// `worker_steps` reaches `pause`.
pub fn Run.give_turn(edit self, pause: Int? = none) {
  claim @has_only_worked(old self) and @now == old @now

  if not has_worker<H>() or @last_turn == @now { return }

  for at in 0..@workers.size {
    // The turn's last step is the last worker's, so it's a `done` if they're all done.
    invariant at == 0 or @record.ends_with_done == @workers[at - 1].is_done

    var taken = 0
    loop {
      if pause == @worker_steps { return }
      if taken >= @limits.max_steps { fail Endless { key: none, max_steps: @limits.max_steps } }
      if @work(at) is :blocked or @workers[at].is_done { break }
      taken += 1
    }
  }

  @retire_second_worker()
  @last_turn = @now
}

// Holds the worker still, and returns it. A second one takes its turns.
pub fn Run.stall_worker(edit self) -> Shift<H> {
  first = replace(edit @workers, starting_workers<H>())[0]
  @workers[0].is_second = true
  @last_turn = none
  first
}

// Lets the first worker go on, ahead of the second.
pub fn Run.resume_worker(edit self, take first: Shift<H>) {
  @last_turn = none
  @workers.insert(0, first)
  @retire_second_worker()
}

// Once the first is back, the second only stays to finish what it has begun.
fn Run.retire_second_worker(edit self) {
  if @workers.size > 1 and @workers[1].is_done { _ = @workers.remove(1) }
}

// Waits until it's time to send something, and gives the worker a turn just before that.
pub fn Run.work_until(edit self, time: Duration) {
  claim @has_only_worked(old self) and @now == max(old @now, time)

  @wait_until(time)
  @give_turn()
}

// Tries the worker again whenever it's blocked, for up to one memory period. Returns whether it's
// done, or has got to `pause`.
pub fn Run.wait_for_worker(edit self, pause: Int? = none) -> Bool {
  claim @has_only_worked(old self)
  claim if not has_worker<H>() { succeeds and result and identical(self, old self) }
  claim if succeeds and result and pause is none { @has_finished_work() }

  if not has_worker<H>() { return true }

  period = Period { start: @now, length: @limits.memory }
  var pacing = Pacing.new()
  loop {
    @give_turn(pause)
    if @is_worker_done() or pause == @worker_steps { return true }
    if not @back_off(edit pacing, period, @worker_progress()) { return false }
  }
}

fn Run.worker_progress(self) -> Int { @workers.sum(worker => worker.furthest) }

// Returns what this run would come to, if the worker were waited for from that time on. One that's
// never done is left to the trials that wait for it.
pub fn Run.ending(self, from: Duration) -> Ending<H.Effect> {
  var run = copy self
  run.wait_until(from)
  _ = run.wait_for_worker() catch Endless(_) { false }
  Ending { effects: run.all_effects(), state: run.handler.state() }
}

// This is the only place where the worker takes a step.
fn Run.work(edit self, at: Size) -> Progress {
  claim @has_only_worked(old self) and @now == old @now and @workers.size == old @workers.size
  claim @record.ends_with_done == @workers[at].is_done

  var call = WorkerCall<H.Effect>.new(@now)
  before: State? = if @notes_changes() { @handler.state() } else { none }
  step = @handler.work(edit call, @workers[at].stage)
  @record = proof_only(
    Record { ..@record, emitted: @record.emitted + call.effects, ends_with_done: step is :done }
  )
  @worker_effects.extend(call.effects)
  @worker_steps += 1
  if before is some(state) and edit @changed is some(names) {
    names.add_all(changed_names(state, @handler.state()))
  }

  edit worker = @workers[at]
  if before is some(state) and edit @trace is some(lines) {
    actions = describe_work(call.effects, state, @handler.state(), step)
    name = if worker.is_second { "the second worker" } else { "the worker" }
    lines.push("{@now}: {name} at {worker.stage}: {actions}")
  }

  worker.is_done = step is :done
  match take step {
    :next(stage) => {
      worker.stage = stage
      worker.depth += 1
      worker.furthest = max(worker.furthest, worker.depth)
    }
    :done => {
      worker.start_over()
      worker.furthest = 0
    }
    :wait => return :blocked
    :busy => {
      worker.start_over()
      return :blocked
    }
  }

  :moved
}
