# Notes

## Open questions
- Is a duplicate that arrives at the very end of the memory period "after" it? It's taken to be, so
  that a handler may forget a key with either `>` or `>=`. The period starts when the key first
  arrives, and duplicates don't extend it. Later duplicates aren't sent at all.
- The spec doesn't say where altered contents come from. They're the script's other bodies, and any
  that the user lists for the request.
- Must altered contents be refused even if they overtake an original that hasn't looked at its key
  yet? No handler could tell, so either may win. The original then has to be refused, and to have
  had no effect.
- There's a single clean run, so a timestamp or a counter's id that rightly differs on a retry is
  reported as a difference. Should users be able to say which differences are allowed?

## Rules that must always hold
1. If my handler does something once more, or once less, than in the clean run, I'm told. The order
   of the effects doesn't matter.
2. I'm never blamed for a duplicate that arrives after the memory period that I declared.
3. If a reused key with different contents isn't refused, or has any effect, I'm told.
4. If a duplicate gets a different reply, or an old request undoes newer work, I'm told.
5. A handler that is safe to send twice passes, whether it makes a duplicate wait, turns it away as
   busy or lets it take over.
6. A pass means that something was checked. A script that can't be checked is an error.

## Other rules
- A trial is compared with the clean run once its copies have finished, and again after each later
  request. It stops at the first comparison that differs, so an effect can't be left for a later
  request to make.
- A client that's blocked or told "busy" tries again after 1s, 2s, 4s and so on, and a last time 1us
  before the period ends. Later requests keep their times, unless that has made them late.
- A client that's never answered is only a problem if it had more than half of the period to try in,
  and no stalled attempt was in its way. Otherwise the trial is skipped.
- Most trials end with one more exact copy, in case the key's record was damaged. A plain resend, a
  late retry after a crash and a race that the altered contents won don't.
- A late retry after a crash is only judged on whether it overwrites a value that the crashed attempt
  had already changed.
- Refusing an exact duplicate is a changed reply. Answering altered contents with the saved reply
  isn't a refusal, and a change of state that's undone before the refusal is still an effect.
- These scripts are errors: an empty one, one that repeats a key or has a negative pause, one whose
  altered body equals the request's own, and one with a request that's refused or never answered in
  the clean run. So is a memory period of 0s or less.
