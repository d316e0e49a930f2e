// Checks a worker that finishes abandoned orders on a long script in the built program. An argument
// gives another number of requests.

import sendtwice { Call, Handler, Request, State, Step, Worker, WorkerCall, WorkerStep }

type Chore = pick | charge(key: Text) | close(key: Text)

Chore is Worker { first_stage = :pick }

data Order { body: Int, at: Duration, is_charged: Bool = false }

// Reports one value for each key, so that its state grows with the script.
type Shop { orders: Map<Text, Order> = Map(), open: List<Text> = [] }

Shop is Handler {
  Body = Int
  Reply = Int
  Effect = Int
  Stage = Int
  WorkerStage = Chore

  first_stage = 1

  fn step(edit self, edit call: Call<Int, Int>, stage: Int) -> Step<Int, Int> {
    if not @orders.has(call.key) { @open.push(call.key) }
    edit order = @orders.get_or_insert(call.key, Order { body: call.body, at: call.now })
    if order.body != call.body { return :refuse }
    if stage == 2 and not replace(edit order.is_charged, true) { call.emit(call.body) }
    if stage < 3 { return :next(stage + 1) }

    @open.retain(other => other != call.key)
    :reply(call.body)
  }

  fn work(edit self, edit call: WorkerCall<Int>, chore: Chore) -> WorkerStep<Chore> {
    match chore {
      :pick => {
        key = @open.first() else return :done
        if call.now - @orders[key].at < 5m { :wait } else { :next(:charge(key)) }
      }
      :charge(key) => {
        edit order = @orders[key]
        if not replace(edit order.is_charged, true) { call.emit(order.body) }
        :next(:close(key))
      }
      :close(key) => {
        @open.retain(other => other != key)
        :next(:pick)
      }
    }
  }

  fn state(self) -> State {
    Map.of_pairs(@orders.map((key, order) => (key, "{order.body}")))
  }
}

fn main() {
  size = if Env.args() is [count] { count.to_int() else panic("expected a number") } else { 30 }
  script = List.filled_by(size, at => Request { key: "request-{at}", body: at })
  report = sendtwice.check(Shop {}, script, memory: 24h)
  Console.print("{report}")
  if not report.is_safe() or report.skipped > 0 { panic("a sound worker didn't pass every trial") }
}
