# The trials, and how they're judged
This page has the trials that every handler gets. [A worker](worker.md) and
[retry delays](retry-delays.md) add more.

## What's tried
Within its memory period, each request in turn is:

- **Resent after a lost reply:** at once, after each later request, at the period's last moment, and
  after each of your [retry delays](retry-delays.md).
- **Cut short by a crash** after each step, and retried at each of those times.
- **Duplicated while it's running,** after each step. The duplicate runs first, or hands back after
  each of its own steps, even if it has to wait for a lease to get that far. Either copy may also stall
  until the other is answered, even past a lease, and go on after each later request.
- **Sent with altered contents:** once it's answered, at the last moment, while it's running and after
  each crash. If a crash left it half done, with some effect or work for the worker, they're also sent at the last moment,
  with no request between. The contents are its `altered` bodies, and the script's other bodies. They
  have to be refused without any effect, unless they get in before the original has done anything, and
  the original is refused in their place. They may wait behind a crash that left the original half
  done. If they're then never answered, the trial is skipped, and may be a [doubt](#doubts).

Altered contents race a running request as a duplicate does. They run first, or hand back after each of
their own steps, and either copy may stall until the other is answered, even past a lease. Neither goes on
after a later request. If they win, the trial is compared with sending them alone. An extra effect or a
different value is then an effect of the refused original, with a worker or without.

A copy that's sent at the last moment has no time to wait. If it has to, it's also sent 1s, 2s, 4s or
so on earlier, whichever first lets it finish.

## Late retries
A request that crashes halfway and finishes late may rightly change things: receipt numbers swap, or
the newer payment gets the money first. So a late retry is also compared with a *reordered run*, which
has no crash, and in which the request is first sent when its retry is.

**The rule: an effect is doubled if it happened more often than in both runs, and lost if it happened
less often than in both. A value is wrong if both runs agree on it, and the retry leaves another.**
Any other difference from the clean run counts as skipped, and not as passed, unless the retry is
refused or undoes newer work. Such a skip may be a [doubt](#doubts). A request that had finished before
the crash isn't late, and is compared exactly.

The two runs only show two of the ways in which things may rightly go, so the rule has these exceptions:

- An effect that neither run has isn't blamed. No effect is then called lost and no value wrong, since
  the new one may stand for it.
- If the replies are those of neither run, only an effect that the retried request itself doubled is
  blamed. That's always reported, even if another request's lost effect evens out the total. A repeat
  that the retry leaves to the worker is blamed too, but only if the total shows it.

A retry that starts over may put back an old value, as it does in the reordered run. That's skipped if
the crashed attempt hadn't made all of its writes. If it had, values that the request never changes make
no difference to whether its overwrite is reported.

## Skipped trials
A trial is skipped if it can't be played out, as when a lock rightly makes others wait for a stalled
attempt, and so far has no wrong reply and no effect too many. It's also skipped if a late retry may
rightly have changed the outcome, or if it holds up a race that altered contents could still win until
there's no time to decide it. If a pause in such a race, or an arrival after a worker's step, makes a
later request so late that this alone would change it, the trial is skipped from there. The same goes for a
request that's [held back for a delayed resend](retry-delays.md#later-requests).

## Doubts
A doubt is a skipped trial that may have done harm which only you can judge. A charge at the old price
and another at the new one look, to the checker, just like two notices that are both due.

| Kind | Meaning |
|-|-|
| `unlike_both_runs` | A late retry and the requests sent ahead of it were all answered, and the replies, counted effects and state, taken together, are neither the clean run's nor the reordered run's. |
| `unanswered_retry` | A late retry was sent with more than half of the period left, and was never answered. |
| `unanswered_reuse` | Altered contents were sent after a crash, with more than half of the period left, and were never answered. |

No other skip is a doubt. The report keeps the first of each kind for each request. Each has a `kind`, a
`key`, a `scenario`, a `trace`, and `problems` that say what differed from the clean run, or who was never
answered. They're counted in the report's first line, and printed after any findings, as "Doubt about
KEY: …".

## Errors in a script
A script that can't be checked fails with a `ScriptError`, whose text says what's wrong.

- The memory period and each retry delay have to be longer than 0s.
- The script needs at least one request, and may have no repeated key and no negative pause.
- Each request needs another body to reuse its key with, and may not list its own body as altered.
- Each request has to get a reply in the clean run, within its period and within `max_steps` steps in a row.
- The clean run sends a request again if it's told `:busy`. If one of those attempts has an effect that an
  earlier one had, the error is `repeated_effect`, even if the request then gets no reply. Equal effects
  within one attempt are allowed, even in a step that's tried again after `:wait`.
- If no trial failed and some request had all of its trials skipped, the error is `nothing_checked`, and
  names the first such request. That can happen if a request takes about half of the period or more.

[README.md](../README.md#limits) lists the harm that can be missed, and the sound handlers that can be blamed.
