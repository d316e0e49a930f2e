# Retry delays
If your clients retry on a schedule, list its delays as `retry_delays`, in `check` or `verify`. This till
loses sight of a key that has left its cache and isn't in its archive yet, which only a delay finds:

```stet
import local/sendtwice { Call, Handler, Request, State, Step }

type Charge { amount: Int, at: Duration }
type Till { charges: Map<Text, Charge> = Map() }

// A charge is cached for a minute, and reaches the archive after ten.
fn Charge.is_in_sight(self, now: Duration) -> Bool { now - @at < 1m or now - @at >= 10m }

Till is Handler {
  Body = Int
  Reply = Text
  Effect = Text
  Stage = Int

  first_stage = 1

  fn step(edit self, edit call: Call<Int, Text>, _stage: Int) -> Step<Int, Text> {
    if @charges.get(call.key) is some(charge) and charge.is_in_sight(call.now) {
      return if charge.amount == call.body { :reply("ok") } else { :refuse }
    }

    @charges[call.key] = Charge { amount: call.body, at: call.now }
    call.emit("charge {call.body}")
    :reply("ok")
  }

  fn state(self) -> State { Map() }
}

fn main() {
  script = [Request { key: "a", body: 1, altered: [9] }]
  Console.print("{sendtwice.check(Till {}, script, memory: 24h)}")
  Console.print("{sendtwice.check(Till {}, script, memory: 24h, retry_delays: [30s, 5m, 1h])}")
}
```

It prints:

```text
Safe to send twice. Trials: 7 passed, 0 failed, 0 skipped.
Not safe to send twice. Trials: 11 passed, 2 failed, 0 skipped.

a: its reply is lost, and it's sent again after a delay of 300s
  doubled effect: charge 1 happened 2 times, and not 1
    1s: a at 1: emits charge 1, replies ok
    301s: a (copy 2) at 1: emits charge 1, replies ok
```

## What's added
For each request and each delay, these trials are added:

- **Its reply is lost,** and it's sent again that long after it was answered. The rest of the script
  follows, and all is compared exactly with the clean run.
- **The handler crashes** after each of its steps, and it's retried that long after the crash. That's a
  [late retry](trials.md#late-retries), so it ends the trial, and may be a [doubt](trials.md#doubts).

**Delays don't add up.** If a client waits 30s and then five minutes more, list `30s` and `330s`. Their
order doesn't matter, and one that's listed twice counts once. A delay of 0s or less is the script error
`delay_too_short`. If the memory period is over when a delay is up, that trial is skipped.

## Later requests
Later requests go ahead of the copy if the clean run has answered them by the time that it's due, even at
that very instant. The worker then gets a turn, and the copy is sent. It's never sent early. If one of
those requests is still blocked, a retry after a crash is sent on time, and a resend waits for the answer.
A request that the clean run has sent but not yet answered is held back until after a resend. If that
wait alone would change how it or a later one goes, as by missing a cutoff, the trial stops short of that
one, and is skipped unless it has already failed.

Each finding and doubt that you get without delays is still there with them.

[README.md](../README.md#limits) lists the harm that can be missed, and the sound handlers that can be blamed.
