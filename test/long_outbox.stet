// Checks an outbox on a long script in the built program. An argument gives another number of
// requests.

import sendtwice { Call, Handler, Request, State, Step, Worker, WorkerCall, WorkerStep }

type Relay = look | mail(key: Text) | remove(key: Text)

Relay is Worker { first_stage = :look }

// Reports one value for each key, so that its state grows with the script.
type Shop { orders: Map<Text, Int> = Map(), outbox: List<Text> = [], mailed: Set<Text> = Set() }

Shop is Handler {
  Body = Int
  Reply = Int
  Effect = Int
  Stage = Int
  WorkerStage = Relay

  first_stage = 1

  fn step(edit self, edit call: Call<Int, Int>, _stage: Int) -> Step<Int, Int> {
    if not @orders.has(call.key) { @outbox.push(call.key) }
    if @orders.get_or_insert(call.key, call.body) == call.body {
      :reply(call.body)
    } else {
      :refuse
    }
  }

  fn work(edit self, edit call: WorkerCall<Int>, stage: Relay) -> WorkerStep<Relay> {
    match stage {
      :look => if @outbox.first() is some(key) { :next(:mail(key)) } else { :done }
      :mail(key) => {
        if not @mailed.has(key) { call.emit(@orders[key]) }
        @mailed.add(key)
        :next(:remove(key))
      }
      :remove(key) => {
        @outbox.retain(other => other != key)
        :next(:look)
      }
    }
  }

  fn state(self) -> State { Map.of_pairs(@orders.map((key, body) => (key, "{body}"))) }
}

fn main() {
  size = if Env.args() is [count] { count.to_int() else panic("expected a number") } else { 30 }
  script = List.filled_by(size, at => Request { key: "request-{at}", body: at })
  report = sendtwice.check(Shop {}, script, memory: 24h)
  Console.print("{report}")
  if not report.is_safe() or report.skipped > 0 { panic("a sound outbox didn't pass every trial") }
}
