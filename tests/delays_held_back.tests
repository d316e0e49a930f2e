// A later request that the clean run has sent but not answered when a delayed copy is due.

import sendtwice { Call, Handler, Report, Request, State, Step, check }
import ./helpers/reports { first_finding }

// Ships an order today if it arrives before the cutoff, and keeps b waiting until 10s.
data Shipper {
  cutoff: Duration,
  // Whether a copy that comes at 6s makes it lose b.
  is_flawed: Bool = false,
  arrivals: Map<Text, Duration> = Map(),
  shipped: Set<Text> = Set(),
}

Shipper is Handler {
  Body = Text
  Reply = Text
  Effect = Text
  Stage = Int

  first_stage = 1

  fn step(edit self, edit call: Call<Text, Text>, _stage: Int) -> Step<Int, Text> {
    if call.body != call.key { return :refuse }
    if @shipped.has(call.key) {
      if @is_flawed and call.now == 6s { @shipped.add("b") }
      return :reply("ok")
    }

    arrival = @arrivals.get_or_insert(call.key, call.now)
    if call.key == "b" and call.now < 10s { return :wait }
    @shipped.add(call.key)
    call.emit("ship {call.key} {if arrival < @cutoff { "today" } else { "tomorrow" }}")
    :reply("ok")
  }

  fn state(self) -> State { Map() }
}

// The clean run sends a at 1s, b at 2s and c at 18s. With a copy of a at 6s, b is sent then, and c
// at 21s.
fn check_shipper(shipper: Shipper, retry_delays: [Duration] = [5s]) -> Report {
  script = ["a", "b", "c"].map(key => Request { key: Text(key), body: Text(key) })
  check(shipper, script, memory: 24h, retry_delays: retry_delays)
}

test "a request isn't blamed for missing a cutoff because it was held back for a copy" {
  expect check_shipper(Shipper { cutoff: 5s }, []).is_safe()

  unhurried = check_shipper(Shipper { cutoff: 48h })
  expect check_shipper(Shipper { cutoff: 5s })
    == Report { passed: unhurried.passed - 1, skipped: unhurried.skipped + 1 }
}

test "harm to a held-back request is found, even if one behind it would miss the cutoff" {
  report = check_shipper(Shipper { cutoff: each(20s, 48h), is_flawed: true })
  expect first_finding(report, "a") == [
    "its reply is lost, and it's sent again after a delay of 5s",
    "missing_effect: ship b today happened 0 times, and not 1",
  ]
}
