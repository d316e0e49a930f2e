// A shop whose worker finishes orders that were abandoned five minutes ago, by a given list of
// steps.

import sendtwice { Call, Handler, Report, State, Step, Worker, WorkerCall, WorkerStep, check }
import ../helpers/scripts { a_and_b }

pub type Action =
  | charge         // Unless the gateway already holds the order's key.
  | close          // Adds the sale and marks the order finished, unless it's finished already.
  | close_blindly  // Does both without looking.
  | add_sale
  | mark_finished

// How long the worker locks the order that it picks. Any lock ends once the order is finished.
pub type Lock = no_lock | for_30s | for_ever | until_a_crash

pub type Chore = pick | act(key: Text, at: Int)
data Record { body: Int, at: Duration, is_finished: Bool = false, locked_at: Duration? = none }

Chore is Worker { first_stage = :pick }

pub data Sales {
  actions: List<Action>,
  lock: Lock = :no_lock,
  worker_heeds_lock: Bool = true,
  // Whether each step of a request waits for a lock. Otherwise the first says that it's busy.
  requests_wait: Bool = false,
  // It panics if it's given a request's step after this.
  memory: Duration = 24h,
  records: Map<Text, Record> = Map(),
  gateway: Set<Text> = Set(),
  sales: Int = 0,
}

pub Sales is Handler {
  Body = Int
  Reply = Text
  Effect = Text
  Stage = Int
  WorkerStage = Chore

  first_stage = 1

  fn step(edit self, edit call: Call<Int, Text>, stage: Int) -> Step<Int, Text> {
    record = @records.get_or_insert(call.key, Record { body: call.body, at: call.now })
    if call.now - record.at >= @memory { panic("a key was used outside its memory period") }
    if record.body != call.body { return :refuse }
    if @is_locked(record, call.now) {
      if @requests_wait { return :wait }
      if stage == 1 { return :busy }
    }

    if stage == 1 {
      return if record.is_finished { :reply("ok") } else { :next(2) }
    }

    if @act(if stage == 2 { :charge } else { :close }, call.key) is some(effect) {
      call.emit(effect)
    }

    if stage == 2 { :next(3) } else { :reply("ok") }
  }

  fn work(edit self, edit call: WorkerCall<Text>, chore: Chore) -> WorkerStep<Chore> {
    if chore is :act(key, at) {
      if @act(@actions[at], key) is some(effect) { call.emit(effect) }
      return :next(if at + 1 < @actions.size { :act(key, at + 1) } else { :pick })
    }

    key = @records.keys().first_where(key => not @records[key].is_finished) else return :done
    if call.now - @records[key].at < 5m { return :wait }
    if @worker_heeds_lock and @is_locked(@records[key], call.now) { return :busy }
    if @lock != :no_lock { @records[key].locked_at = call.now }
    :next(:act(key, 0))
  }

  fn state(self) -> State { Map.of_pairs([("sales", "{@sales}")]) }

  fn restart(edit self) {
    if @lock != :until_a_crash { return }
    for key in @records.keys() { @records[key].locked_at = none }
  }
}

fn Sales.is_locked(self, record: Record, now: Duration) -> Bool {
  since = record.locked_at else return false
  not record.is_finished and (@lock != :for_30s or now - since < 30s)
}

// Returns the action's effect, if it has one.
fn Sales.act(edit self, action: Action, key: Str) -> Text? {
  edit record = @records[key]
  if action == :charge {
    if @gateway.has(key) { return none }
    @gateway.add(key)
    return "charge {record.body}"
  }

  if action == :close and record.is_finished { return none }
  if action != :mark_finished { @sales += record.body }
  if action != :add_sale { record.is_finished = true }
  none
}

pub fn check_sales(sales: Sales) -> Report { check(sales, a_and_b, sales.memory) }
