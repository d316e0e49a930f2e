// Handlers that wait for outside services.

import sendtwice { Call, Handler, Request, State, Step, check }
import ./handlers/clerk { Clerk, check_clerk }

test "twenty waits of a second fit in a day" {
  expect check_clerk(Clerk { waits: List.filled(20, 1s) }).findings == []
}

test "twenty waits of a second fit in two minutes, with two copies waiting side by side" {
  expect check_clerk(Clerk { lease: 0s, waits: List.filled(20, 1s) }, memory: 2m).findings == []
}

test "short waits stay short after a long one for a lease" {
  expect check_clerk(Clerk { lease: 10m, waits: [1s, 1s, 1s] }, memory: 1h).findings == []
}

test "a retry has time for a wait after a lease of most of the period" {
  expect check_clerk(Clerk { lease: 40m, waits: [1s] }, memory: 1h).findings == []
}

test "a key that's forgotten early is found, though its copy has to wait before it does harm" {
  expect check_clerk(Clerk { waits: [1s], keeps_keys: 1h }).has(:wrong_state)
}

test "a gateway that forgets early is found, though the retry has to wait before it charges" {
  expect check_clerk(Clerk { waits: [1s], gateway_keeps_keys: 1h }).has(:doubled_effect)
}

test "contents that are forgotten early are found, though altered ones have to wait for a reply" {
  expect check_clerk(Clerk { waits: [1s], keeps_bodies: 1h }).has(:accepted_reuse)
}

test "a copy is sent as late as it can be and still finish" {
  report = check_clerk(Clerk { waits: [3s], keeps_keys: 24h - 5s })
  expect report.findings[0].scenario
    == "its reply is lost, and it's sent again 4s before the memory period ends"
}

test "a period that's as good as forever excuses a copy at its last moment too" {
  forever = Duration.from_seconds(Int.max_value())
  clerk = Clerk {
    waits: [1s],
    refuses_late: each(false, true),
    keeps_keys: forever,
    gateway_keeps_keys: forever,
    keeps_bodies: forever,
    keeps_unpaid_bodies: forever,
  }

  expect check_clerk(clerk, memory: forever, pause: 1h).findings == []
}

type Minutes = Int where 0 <= it <= 55
type Seconds = Int where 1 <= it <= 9
type Waits = List<Seconds> where it.size <= 5

test "a sound handler passes if its lease and its waits fit well within the period" (
  lease: Minutes,
  waits: Waits,
) {
  clerk = Clerk { lease: lease * 1m, waits: waits.map(seconds => seconds * 1s) }
  expect check_clerk(clerk, memory: 1h).findings == []
}

type Forgotten = key | gateway_key | body
type FewWaits = List<Seconds> where it.size <= 2

test "whatever is forgotten early is found, wherever the next request comes" (
  forgotten: Forgotten,
  after: Minutes,
  waits: FewWaits,
  pause: Minutes?,
  takes_turns: Bool,
) {
  var clerk = Clerk { waits: waits.map(seconds => seconds * 1s), takes_turns }
  match forgotten {
    :key => clerk.keeps_keys = after * 1m
    :gateway_key => clerk.gateway_keeps_keys = after * 1m
    :body => clerk.keeps_bodies = after * 1m
  }

  report = check_clerk(clerk, memory: 1h, pause: pause.map(minutes => minutes * 1m))
  expect report.findings.any(finding => finding.key == "a")
}

// After a crash, it polls for ever: it sleeps for a second, and then looks again.
data Poller { has_crashed: Bool = false }

type Nap = awake | until(Duration)

Poller is Handler {
  Body = Int
  Reply = Int
  Effect = Int
  Stage = Nap

  first_stage = :awake

  fn step(edit self, edit call: Call<Int, Int>, nap: Nap) -> Step<Nap, Int> {
    if call.body != 1 { return :refuse }
    if not @has_crashed { return :reply(1) }
    :until(time) = nap else return :next(:until(call.now + 1s))
    if call.now < time { :wait } else { :next(:awake) }
  }

  fn state(self) -> State { Map() }

  fn restart(edit self) { @has_crashed = true }
}

test "an attempt that polls for ever is reported, without a try for each second of a year" {
  report = check(Poller {}, [Request { key: "a", body: 1, altered: [2] }], memory: 365 * 24h)
  expect report.has(:no_answer) and report.findings[0].trace.size < 2000
}
