// A handler whose work takes time: it takes a lease on the key, waits for some outside services,
// charges through a gateway and commits. By default it's sound.

import sendtwice { Call, Handler, Report, Request, State, Step, check }

type Stage = claim_key | waiting(service: Int, until: Duration) | charge | commit

data Record { cents: Int, arrived: Duration, leased_until: Duration = 0s, is_paid: Bool = false }

pub data Clerk {
  lease: Duration = 30s,
  // How long each service takes to respond.
  waits: List<Duration> = [],
  // How long a key is held from when it arrives: by the clerk, by its gateway, and with its body.
  keeps_keys: Duration = 24h,
  gateway_keeps_keys: Duration = 24h,
  keeps_bodies: Duration = 24h,
  // How long an unpaid record is defended against other contents.
  keeps_unpaid_bodies: Duration = 24h,
  // Whether other contents are told that the key is busy until it's paid.
  refuses_late: Bool = false,
  // Whether a new key waits until the others are paid.
  takes_turns: Bool = false,
  paid: Int = 0,
  records: Map<Text, Record> = Map(),
  charged: Set<Text> = Set(),
}

pub Clerk is Handler {
  Body = Int
  Reply = Text
  Effect = Text
  Stage = Stage

  first_stage = :claim_key

  fn step(edit self, edit call: Call<Int, Text>, stage: Stage) -> Step<Stage, Text> {
    match stage {
      :claim_key => @claim_key(call)
      :waiting(service, until) => if call.now < until { :wait } else { @ask(call, service + 1) }
      :charge => @charge(edit call)
      :commit => @commit(call)
    }
  }

  fn state(self) -> State { Map.of_pairs([("paid", "{@paid}")]) }
}

fn Clerk.claim_key(edit self, call: Call<Int, Text>) -> Step<Stage, Text> {
  is_behind = not @records.has(call.key) and @records.any((_, other) => not other.is_paid)
  if @takes_turns and is_behind { return :wait }

  edit record = @records.get_or_insert(call.key, Record { cents: call.body, arrived: call.now })
  age = call.now - record.arrived
  if age >= @gateway_keeps_keys { _ = @charged.swap_remove(call.key) }
  if age >= @keeps_keys { record.is_paid = false }
  if record.cents != call.body {
    if @refuses_late and not record.is_paid { return :busy }
    if age < if record.is_paid { @keeps_bodies } else { @keeps_unpaid_bodies } { return :refuse }
    record.is_paid = false
  }

  if record.is_paid { return :reply("paid") }
  if call.now < record.leased_until { return :busy }
  record.leased_until = call.now + @lease
  @ask(call, 0)
}

// Asks that service, or goes on to the charge if there are no more.
fn Clerk.ask(self, call: Call<Int, Text>, service: Int) -> Step<Stage, Text> {
  wait = @waits.get(service) else return :next(:charge)
  :next(:waiting(service, call.now + wait))
}

fn Clerk.charge(edit self, edit call: Call<Int, Text>) -> Step<Stage, Text> {
  if not @charged.has(call.key) { call.emit("charge {call.body}") }
  @charged.add(call.key)
  :next(:commit)
}

fn Clerk.commit(edit self, call: Call<Int, Text>) -> Step<Stage, Text> {
  edit record = @records[call.key]
  if not record.is_paid { @paid += call.body }
  record.is_paid = true
  :reply("paid")
}

// Checks the request a, and then b if there's a pause for it.
pub fn check_clerk(clerk: Clerk, memory: Duration = 24h, pause: Duration? = none) -> Report {
  var script: List<Request<Int>> = [Request { key: "a", body: 5, altered: [6] }]
  if pause is some(time) { script.push(Request { key: "b", body: 6, pause: time }) }
  check(clerk, script, memory)
}
