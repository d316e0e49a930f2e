# Notes

## Open questions
None.

## Rules that must always hold
1. If my handler or its worker does something once more, or once less, than in the clean run, I'm
   told. That holds after the last request too, however late a retry comes within the period, and
   when a crash or a stall interrupts the worker on an abandoned request. The order of the effects
   doesn't matter. The exceptions are rules 2 and 7, and the
   [harm that can be missed](README.md#harm-that-can-be-missed).
2. I'm never blamed for a duplicate or a retry that arrives after the memory period that I declared.
   If the period is over before a request can go on, only an effect too many or a wrong reply is blamed.
3. If a reused key with different contents isn't refused, or has any effect, I'm told. If they win a
   race, that goes for the original in their place, even through their steps. So two contents can't
   both get a reply under one key unnoticed. Work that they leave for the worker is an effect, but
   what it does for the original is never blamed on them. They may wait behind a crash that left the
   original half done, and that trial is skipped.
4. If a duplicate gets a different reply, or an old request undoes newer work, I'm told, with the
   same exceptions as in rule 1.
5. A handler that is safe to send twice passes, whether it makes a duplicate wait, turns it away as
   busy or lets it take over, and even when a late retry changes the order in which requests finish.
   So does a sound outbox, with a lease or without, and a sound worker that finishes abandoned
   orders, with a lock or without. I'd rather have a false alarm than miss harm, and
   [six things](README.md#sound-handlers-that-can-be-blamed) can be blamed even so:
   - an effect or a value that depends on another request being half done, if the replies don't show it
   - an item that a late retry gives back, if that looks like an overwrite
   - a copy that misses a cutoff because a lease or altered contents held it up
   - a later request that goes otherwise because a trial sent it late
   - work that's undone because a waiting worker got no turns during a pause
   - a worker whose effects depend on when it runs, such as a digest
6. "Safe" means that each request in my script passed at least one trial. A script that can't be
   checked is an error. So is one in whose clean run a request's attempt repeats an earlier one's effect.
7. A trial is skipped if a late retry may rightly have changed it. But if that retry and the requests
   sent ahead of it are answered, and end as neither the clean run nor the reordered run does, I'm
   told, by a finding or a doubt.
8. A copy is never sent before its retry delay is up, and listing a delay never hides a harm or a doubt.

## Other rules
These aren't in SPEC.md, README.md or the pages in docs/.

- Duplicates don't extend the memory period. Its very end is after it, so a handler may forget a key
  with either `>` or `>=`.
- A trial is compared with the clean run once its copies have finished, and again after each later
  request. It stops at the first comparison that differs, so an effect can't be left for a later
  request to make.
- A client that's blocked or told "busy" tries again after 1s, 2s, 4s and so on, and a last time 1us
  before the period ends. It starts again at 1s whenever its attempt gets further than before, for
  up to `max_steps` stages. No delay over 1s takes more than half of the time that's left. If it
  was sent after one of the worker's steps, it also starts again whenever the worker gets further.
- Later requests keep their times, unless a wait has made them late.
- A client that's never answered is only a problem if it had more than half of the period to try in,
  and no stalled attempt or worker was in its way. Otherwise the trial is skipped, as it always is
  with the late retry of a half-done request, though that may be a doubt. A later request that's still
  blocked counts as in the way of a retry, and an attempt that crashed halfway as in the way of
  altered contents.
- Altered contents only win a race once they're answered and the original is refused. If time runs
  out first, any effect that they had is blamed, unless the trial paused them or stalled the original.
  That trial is skipped, with no doubt, if the silence is excused, they wouldn't lose if both went on
  at once, and there's been no effect that they wouldn't have alone.
- If the original has had an effect, and waits for stalled altered contents until the last moment, both
  go on then if that gets it refused.
- Work that half-done altered contents have left counts against them if the worker could finish it
  while both copies stood still, and they would then lose.
- Most trials end with one more exact copy, in case the key's record was damaged. A plain or delayed
  resend, a resend after one of the worker's steps, a late retry or late altered contents after a crash,
  and a race that the altered contents won don't.
- If a later request is still blocked at a crashed one's last moment, the retry is sent then. A resend
  after a lost reply waits for that request's answer.
- If a delay is only up once the memory period is over, its trial sends no later request.
- A trial that stops short of a later request, because that would be late, still sends any last copy.
- A request's delayed trials come after its others, with the shortest delay first. So a finding or a
  doubt only names a delay if no other trial of that request shows it.
- If the handler can't answer the requests in the reordered run, or its worker is never done there, a
  late retry's effects are compared with the clean run alone, and its state is only judged for
  overwrites.
- A value that the worker writes for a crashed attempt, by the time that the next request is sent,
  counts as that attempt's write.
- If the two runs disagree on a value, a late retry is only blamed for overwriting it if the crashed
  attempt had changed it, and had made all of its writes. That goes by the values that the request, or
  the worker until it's done, changes at any step of the clean run. They have to be as in the clean run
  both after the crash and before the retry.
- If there's no reordered run, an answered late retry that differs from the clean run and isn't
  blamed is a doubt.
- Only a trial that's counted can be a doubt. A last-moment copy's earlier sendings aren't counted
  unless one is played out, so those that go unanswered raise none.
- Refusing an exact duplicate is a changed reply. Answering altered contents with the saved reply
  isn't a refusal, and a change of state that's undone before the refusal is still an effect.
- The worker has no turn before the script's first request. Nor does it get two turns at one instant
  if nothing has happened in between, so a wait that follows a turn starts with its 1s delay.
- The worker's steps that a crash, a stall or a copy follows are those from the request's answer until
  it's done in the clean run, including any that are blocked.
- For an unfinished request, they're the worker's steps from the stall or the crash until it's done
  or its time is up, and are numbered from there. A worker that passes `max_steps` there is reported,
  and isn't interrupted.
- A request's blocked step counts as one of its steps. A stall after it comes before the worker's
  turn, and a crash after it follows that turn.
- When a stalled worker goes on, it goes ahead of the second, which stays until it's next done. If
  the clean run had to wait for the worker after a later request, the first goes on in two trials:
  as soon as that request is answered, and once the second is done with it.
- The last copy of a trial comes before a later request if the wait for the worker after that one
  would outlast the period.
- A request that's been answered isn't half done, even if a crash lost its reply or an earlier
  attempt. A trial in which the worker is never done is judged as one that ran out of time.
- A late retry's own repeats are compared with all that the request and the worker did for it in the
  clean run. A worker's repeat counts as the retry's if the total is above both runs', the crashed
  attempt alone would have led to that effect, and the retry adds to it.
- Altered contents have left work if the worker then has an effect more often, or leaves a value
  otherwise, than both without them and in the clean run. If they make some other difference to an
  abandoned request, it's retried, and compared with the clean run.
- Altered contents that win a race are compared with sending them alone at the time when they arrived.
  If they're never answered alone, nothing is compared.
- A crash has left a request "with some effect" if the worker then does something that it wouldn't
  have done without the request.
