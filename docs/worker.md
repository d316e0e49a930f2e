# A background worker
A handler may have one worker, to send an outbox, finish abandoned orders or sweep old keys. Give the
handler a `work` function, and give its stages a `Worker` line that names the first. This shop's relay
looks right, but mails twice unless the mailer is given a key:

```stet
import local/sendtwice { Call, Handler, Request, State, Step, Worker, WorkerCall, WorkerStep }

type Relay = look | mail(key: Text) | remove(key: Text)

Relay is Worker { first_stage = :look }

type Shop {
  gives_mailer_the_key: Bool,
  // In the database.
  orders: Map<Text, Text> = Map(),
  outbox: List<Text> = [],
  // At the mailer, which ignores a mail whose key it has seen.
  mailed_keys: Set<Text> = Set(),
}

Shop is Handler {
  Body = Text
  Reply = Text
  Effect = Text
  Stage = Int
  WorkerStage = Relay

  first_stage = 1

  // One transaction saves the order and its row.
  fn step(edit self, edit call: Call<Text, Text>, _stage: Int) -> Step<Int, Text> {
    if @orders.get(call.key) is some(item) {
      return if item == call.body { :reply("ok") } else { :refuse }
    }

    @orders[call.key] = call.body
    @outbox.push(call.key)
    :reply("ok")
  }

  fn work(edit self, edit call: WorkerCall<Text>, stage: Relay) -> WorkerStep<Relay> {
    match stage {
      :look => if @outbox.first() is some(key) { :next(:mail(key)) } else { :done }
      :mail(key) => {
        if not @mailed_keys.has(key) { call.emit("mail about {@orders[key]}") }
        if @gives_mailer_the_key { @mailed_keys.add(key) }
        :next(:remove(key))
      }
      :remove(key) => {
        @outbox.retain(other => other != key)
        :next(:look)
      }
    }
  }

  fn state(self) -> State { Map.of_pairs([("orders", "{@orders.size}")]) }
}

fn main() {
  script: List<Request<Text>> = [Request { key: "a", body: "tea", altered: ["milk"] }]
  for gives_mailer_the_key in [true, false] {
    Console.print("{sendtwice.check(Shop { gives_mailer_the_key }, script, memory: 24h)}")
  }
}
```

It prints:

```text
Safe to send twice. Trials: 26 passed, 0 failed, 0 skipped.
Not safe to send twice. Trials: 23 passed, 3 failed, 0 skipped.

a: the handler crashes after the worker's step 2, and the worker starts over
  doubled effect: mail about tea happened 2 times, and not 1
    1s: a at 1: sets orders to "1", replies ok
    1s: the worker at look: goes on
    1s: the worker at mail("a"): emits mail about tea
    1s: the handler crashes and restarts
    1s: the worker at look: goes on
    1s: the worker at mail("a"): emits mail about tea
    1s: the worker at remove("a"): goes on
    1s: the worker at look: is done
```

## Writing one
`work` reads `call.now`, changes the handler and reports effects with `call.emit`. It has no key, body
or reply, and a crash loses its stage.

| Its step returns | Meaning |
|-|-|
| `:next(stage)` | It goes on. |
| `:done` | Nothing is left to do. **Work that's leased or not yet due calls for `:wait` or `:busy`,** or it looks lost. |
| `:busy` | It starts over later. |
| `:wait` | It's blocked, and tries the same step again later. |

## When it runs
It gets a turn whenever a request is answered or blocked, and just before a later request, a last-moment
copy or a delayed one is sent. A turn lasts until it's done or blocked.

Before each comparison it's waited for, which means that it's tried again as a client is, until it's
done, for up to one memory period. That may take it past the end of a key's period, but no copy is sent
then.

The clean run waits for it after each answer, and only then starts the next pause. If it isn't done there,
the script's error is `unfinished_worker`. If it takes more than `max_steps` steps in one turn, the error
is `endless_worker`. Both name the request.

## Its trials
A handler with a worker gets [the ordinary trials](trials.md), and these as well for each request:

- Its reply is lost, and it's sent again before the worker's turn.
- Once it's answered, a copy arrives after each of the worker's steps, and so do altered contents. The worker
  goes on from where it was, once they're answered or blocked. These are judged and ended as if they'd been
  sent at once, and are skipped if the period is over by that step.
- After each of its steps, it stalls or the handler crashes. The worker is waited for, and then the
  request goes on or is retried. In any trial, a crash after its last step comes before the worker's turn.
- Once it's answered, the handler crashes after each of the worker's steps, and the worker starts over.
- After each of those steps, the worker stalls, and a second one is waited for and takes its turns. The
  first goes on at once, or after each later request within the period. If that request's work takes
  more than one turn, it goes on both before and after that's done.

A request that stalls or crashes before its last step is left to the worker. After each step that the
worker then takes, even one that's blocked, these are tried too:

- The handler crashes, and the worker starts over. The request is retried at once, or in another trial
  once the worker has been waited for.
- The worker stalls, and no worker runs, until the request has gone on or been retried, and is answered.
  Then the worker goes on. If the request waits for it instead, the trial is skipped.
- The worker stalls, and a second one is waited for. Then the first goes on and is waited for, and the
  request goes on or is retried.

They end with one more copy and the rest of the script, are compared exactly with the clean run, and
raise no doubt. If the period is over before the request can go on, the trial is skipped, unless an effect
has already happened too often.

## How it's judged
Its effects and changes of state are compared together with the requests', with the
same harms. A late retry is judged once the worker is done, and the reordered run has its worker too.
Work that refused contents leave for the worker fails the trial, but what it does for the original isn't
blamed on them. A worker that's never done is `no_answer`. If a half-done request or a stalled worker may
be in its way, the trial is skipped instead, unless it already has a wrong reply or an effect too many.
That skip isn't a doubt. Each scenario says what happened to the worker, and its steps are shown as
those of "the worker" or "the second worker".

[README.md](../README.md#limits) lists the harm that can be missed, and the sound handlers that can be blamed.
