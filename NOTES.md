# Notes

## Open questions
These can call a harmful handler safe:
- Should a late retry be blamed if it has both runs' effects, or a new one? A charge at the old price
  and another at the new one can't be told from two notices that are both due. That trial is skipped.
- Should a late retry be blamed for repeating a write, if the crashed attempt hadn't made all of its
  writes? It may put back an old address, but starting over can also be the only way to leave its
  values consistent. That trial is skipped, unless both runs agree on the value.
- Should the late retry of a half-done request be blamed if it's never answered? It may be stuck, or
  rightly waiting for something that a newer request took. That trial is skipped.
- Should altered contents be blamed if they're never refused, after a crash left the original half
  done? They may rightly be waiting for its retry, which they put off until the last moment. That
  trial is skipped, unless they had an effect.

These can blame a sound handler, against rule 5:
- Should an effect or a value be blamed if it differs only because two requests overlap, and the
  replies don't show it? A charge that's lost that way can't be told from a "queue is empty" notice
  that's rightly left out. Both are reported, since a skip would call the lost charge safe.
- Should a late retry be blamed for an overwrite if its own reply has changed? An order that expires
  and gives back one item, after a newer order took one, leaves the stock just as an overwrite would.
  It's reported, since a skip would hide real overwrites. Different amounts in the script avoid it.
- Should a copy count as late if it was sent at once, and then held up by a lease or by altered
  contents? It's compared exactly, so one that rightly misses a cutoff for "ship today" is reported.

## Rules that must always hold
1. If my handler does something once more, or once less, than in the clean run, I'm told. The order
   of the effects doesn't matter. The one exception is what a late retry may rightly have changed,
   and that trial is skipped.
2. I'm never blamed for a duplicate or a retry that arrives after the memory period that I declared.
3. If a reused key with different contents isn't refused, or has any effect, I'm told.
4. If a duplicate gets a different reply, or an old request undoes newer work, I'm told, with the
   same exception as in 1.
5. A handler that is safe to send twice passes, whether it makes a duplicate wait, turns it away as
   busy or lets it take over, and even when a late retry changes the order in which requests finish.
6. "Safe" means that each request in my script passed at least one trial. A script that can't be
   checked is an error.
7. If a retry within the memory period repeats an effect, I'm told, however late it comes after a
   crash.

## Other rules
- The memory period starts when the key first arrives, and duplicates don't extend it. Its very end
  is after it, so a handler may forget a key with either `>` or `>=`.
- A trial is compared with the clean run once its copies have finished, and again after each later
  request. It stops at the first comparison that differs, so an effect can't be left for a later
  request to make.
- A client that's blocked or told "busy" tries again after 1s, 2s, 4s and so on, and a last time 1us
  before the period ends. It starts again at 1s whenever its attempt gets further than before, for
  up to `max_steps` stages. No delay over 1s takes more than half of the time that's left.
- Later requests keep their times, unless a wait has made them late.
- A client that's never answered is only a problem if it had more than half of the period to try in,
  and no stalled attempt was in its way. Otherwise the trial is skipped, as it always is with the
  late retry of a half-done request. An attempt that crashed halfway counts as in the way of altered
  contents, and a later request that's still blocked as in the way of a retry.
- Altered contents only win a race once they're answered and the original is refused. If time runs
  out first, any effect that they had is blamed.
- A trial that runs out of time still fails if a reply was wrong, or an effect has already happened
  more often than in the clean run. Its state and its missing effects aren't judged, since its work
  may be half done.
- Most trials end with one more exact copy, in case the key's record was damaged. A plain resend, a
  late retry or late altered contents after a crash, and a race that the altered contents won don't.
- A late retry's trial ends with the retry, so the rest of the script isn't sent. If a later request
  is still blocked at the crashed one's last moment, the retry is sent then.
- If the handler can't answer the requests in the reordered run, a late retry's effects are compared
  with the clean run alone, and its state is only judged for overwrites.
- If the two runs disagree on a value, a late retry is only blamed for overwriting it if the crashed
  attempt had changed it, and had made all of its writes.
- Refusing an exact duplicate is a changed reply. Answering altered contents with the saved reply
  isn't a refusal, and a change of state that's undone before the refusal is still an effect.
- These scripts are errors: an empty one, one that repeats a key or has a negative pause, one whose
  altered body equals the request's own, and one with a request that's refused or never answered in
  the clean run. So is a memory period of 0s or less.
