# Reviews

## 2027-01-08, at 19904bb
I tried the package from a program that imports it:
- sound and flawed handlers with retry delays, locks, cutoffs, and workers that wait once or several times
- delays at the ends of a gap and of the period, and 1us short of them, and periods from 1us to the
  largest Duration
- empty and odd keys, equal bodies and pauses of 0s
- 100 requests with 60 delays (3 s), and 10 requests with 3,600 delays (0.6 s)

Nothing panicked or was slow. I found three bugs, all with a worker that waits. Below, the period is 24h,
and a is sent at 1s.

### Bugs
Each handler here has one step, which gives a known key its saved reply, and refuses other contents.

**1. "Safe", though a copy at a listed delay is charged twice.**
- Input: a till emits "charge 1" for a (body 1, altered body 9), and reports no state. Its worker moves
  each charge on three times, returning `:wait` until a move is due. It marks the charge 30s after it's
  made, evicts it 30s after marking it, and archives it 9m after evicting it. An exact copy that comes
  between the eviction and the archiving is charged again. The delays are `[30s, 5m, 1h]`.
- Right answer: not safe, with "charge 1" doubled (rule 7 in NOTES.md). This is the harm that delays were
  added to find. Driven by hand, with a worker's step each second, the till charges at 1s and at 301s.
- What it did: "Safe", with 64 passed, 0 failed, 0 skipped and no doubt. With every second up to an hour
  listed, it's still "Safe": 7258, 0, 0. A worker that evicts after one wait of 1m is caught.
- README.md and the ticket do say that the worker gets "a turn" before the copy. Neither says that harm
  can be missed that way.

**2. A sound bank is said to change a reply and overwrite newer work.**
- Input: a deposits 50, and b withdraws 30 after a pause of 1h, or is "declined" if the balance is short.
  The worker submits a deposit at once, waits until 10s after that, and then credits it and removes it in
  one step. The state is the balance. There are no delays.
- Right answer: safe (rule 5). Nothing can happen twice, the worker credits the same 50 whenever it runs,
  and it has an hour for 10s of work.
- What it did: "Not safe": 43, 2, 0, with `changed_reply` and `overwrote_newer_work`. After a crash at 1s,
  the trace has no step of the worker's until 3616s, and b is declined then, before a's copy is sent. If the
  worker also waits 10s before it submits, a lost reply with no crash fails too: 52, 5, 0. With one wait
  that's counted from the request, it's "Safe".

**3. Listing a delay makes a sound outbox "Not safe".**
- Input: a and b have the bodies 1 and 2, and the default pause. A new order's reply is "ships today"
  before 40s, and "ships tomorrow" from then on. The worker waits until 30s after an order, and then mails it
  and removes its row in one step. No state is reported. The delays are `[10s]`.
- Right answer: safe, as it is without the delay (64, 0, 0). None of rule 5's four exceptions fits: b isn't
  a copy, nothing is leased, and the mail is the same whenever it's sent.
- What it did: "Not safe": 67, 1, 0, with "b got the reply ships tomorrow, and not ships today". The copy of
  a is answered at 11s and changes nothing, and its mail is due at 31s. Yet b, which the clean run sends at
  33s, is sent at 42s.
- It can happen without delays too. With mail after 15m and a cutoff at 20m, a crash of the waiting worker
  gets b blamed: 90, 4, 0.

### Gaps for the owner to decide
README.md or NOTES.md allows each of these, but each could hurt a user. The *checkout* is the one in the
ticket on retry delays: it has three steps, and loses sight of a charge that's from 1m to 10m old. The delay
is 5m unless others are given, and b follows a by 1s.

1. **A blocked request hides a double debit, with no doubt.** A checkout debits a reported balance, and only
   a's kind of order has the gap. That's caught: 68, 1, 5. If it also serves one key at a time, so that b
   waits behind the crashed a, it's "Safe": 68, 0, 6. A second charge with a new id raises no doubt there either.
2. **A harmless doubt hides a harmful one.** A checkout numbers its charges, and charges a twice in the gap.
   Its counts (68, 0, 6) and its one doubt, about swapped receipts, are those of a checkout with no gap,
   since only a request's first doubt of each kind is kept.
3. **A double debit is only a doubt if the reply shows the balance.** With a alone, the balance ends at 98,
   and both runs have 99. With a receipt for a reply, that fails. With "balance 98", it's "Safe" with a
   doubt: 31, 0, 1.
4. **Altered contents aren't sent at the delays.** A checkout that accepts them while its charge is out of
   sight is "Safe": 32, 0, 0 for a alone. SPEC.md says that they must be refused.
5. **A schedule is never played in a row.** A till drops a key's record when a copy comes at 30s, so it would
   charge that client's next retry. With `[30s, 5m, 1h]`, it's "Safe": 13, 0, 0 for a alone.
6. **Harm to a held-back request may be skipped.** A copy of a makes the handler lose b, which waits until
   10m. That's caught: 89, 1, 0. If being held back also makes b miss a cutoff, it's "Safe": 89, 0, 1, with no doubt.
7. **A resend that waits behind a blocked request may miss the gap, and pass.** This is the open question in
   NOTES.md. With b blocked at 301s and a gap that ends at 305s, only the retry after a crash found the
   second charge.

## 2027-01-08, a second review, at 65327fe
The first review was mostly about delays and waiting workers. From a program that imports the package,
I tried:
- races with altered contents, late retries in a mixed script, leases, polling, and a job queue
- a request that spans the end of another's period, and `max_steps` from -1 to the largest Int
- 200,000 generated handlers of two to four steps, with one request and no worker, against a search of
  my own through every interleaving of two copies, with and without a crash. It agreed with all 115,718
  verdicts of "Not safe". It found harm in 990 of the 77,625 that were called "Safe". In 905 of those,
  altered contents do it with each copy interrupted once at most. No harm from exact copies was missed
  within that limit. The other scripts were errors.

I found six bugs. Unless a case says otherwise, the period is 24h, the script is a at 1s with the body 1 and
the altered body 9, and there's no worker or reported state. Counts are passed, failed and skipped. No
"Safe" below had a doubt. I saw the harm in bugs 1 to 4 by calling the handler's steps by hand.

Bugs 1 to 4 and gap 1 have since been fixed, and the till in the first review's bug 1 is now caught.

### Bugs
**1. "Safe", though one key is accepted and charged with two different contents.**
- Input: step 1 refuses contents that differ from the key's record, and replies "ok" if that's finished.
  Step 2 does the same for a finished record, and otherwise writes an unfinished one over whatever is there.
  Step 3 emits "charge BODY" unless the gateway has seen that key and body, finishes the record and replies "ok".
- Right answer: not safe (SPEC.md, and rule 3 in NOTES.md). The original takes step 1, the altered contents
  take steps 1 and 2, the original finishes, and they finish. Both get "ok", and 1 and 9 are both charged.
  Each copy is interrupted once, which is within README.md's limit.
- What it did: "Safe": 27, 0, 0.
- A second input is also "Safe": 15, 0, 0. Its step 1 says busy while the key has a 30s lease, which a crash
  frees. It compares contents, except when it takes over an expired lease. Step 2 is step 3 above. If the
  original stalls after step 1, altered contents are accepted at 32s, and both are charged.

**2. "Safe", though a refused request's amount is charged.**
- Input: a's body is 500. Both steps reply "ok" or refuse if the key is finished. Otherwise step 1 saves the
  body as the key's draft, unless it has one. Step 2 finishes the key with its own body, emits "charge DRAFT"
  and replies "ok".
- Right answer: not safe, since the contents that are refused may have no effect (SPEC.md). If 9 arrives after
  step 1, it gets "ok", 500 is refused, and the only effect is "charge 500".
- What it did: "Safe": 15, 0, 0. Given a worker that only returns `:done`, the same handler is caught: 28, 2, 0.

**3. An unrelated value hides an overwrite of newer work.**
- Input: a sets the address to 1, b is an order, and c sets the address to 2. Both steps refuse other contents,
  and give any saved reply. Step 1 writes the address, for a and c. Step 2 takes the next number from an
  unreported counter, and saves and gives "ok". The state is the address, and the number that b took.
- Right answer: not safe, with `overwrote_newer_work` (rule 4). If a crashes after step 1 and is retried
  after c, the address goes back to 1. The crashed attempt had made all of its writes to the state, so the
  exception in README.md and NOTES.md doesn't apply.
- What it did: "Safe": 74, 0, 5. With b's number left out of the state, the overwrite is reported: 77, 2, 0.

**4. "Safe", though the checker's own retry is charged again.**
- Input: the one step refuses other contents, and replies "ok" to a finished key. Otherwise it emits
  "charge 1" and calls a stand-in service. That fails on its first call only, and the step then returns
  `:busy`. If the call works, the step finishes the key and replies "ok".
- Right answer: not safe, or an error in the script (rule 7). The client is charged at 1s, is told to send the
  request again, and is charged at 2s. That happens in the clean run too, and nothing says so.
- What it did: "Safe": 14, 0, 0. With three failures, and so four charges, it's "Safe": 28, 0, 2.

**5. A sound handler is blamed because the checker sends a later request late.** This is like the first
review's bug 3, but needs no worker or delay.
- Input: the one step records a key's arrival, refuses other contents, and gives any saved reply. It charges
  once, and replies "ships today" if the key arrived before 24h, or else "ships tomorrow". Request b has
  the body 2 and a pause of 86395s, and waits until 10s after its arrival.
- Right answer: safe (rule 5), as it is with a pause of 86340s or 86405s. a's copy changes nothing, and b
  isn't a copy.
- What it did: "Not safe": 36, 2, 0, with `changed_reply`. In the trial of a's last-moment copy, b is sent at
  86400.999999s and not at 86396s.
- A second input is also "Not safe": 28, 7, 0. Step 1 takes a 30s lease on its key. Step 2 pays once, or replies
  "too soon" within 5s of the last payment, and b follows a by 20s. After a crash, a's retry pays at 32s. Then b,
  which was due at 21s and needs no lease of a's, is sent at 32s, and is "too soon".

**6. A pause of 0s turns a script's error into a panic.**
- Input: the one step saves a new order and an outbox row. If there's a row, the worker mails it and is done.
  On a turn with no mail, it sweeps 1,000 old rows, one in each step. Request b has the body 2 and a pause of 0s.
- Right answer: a report, or the error `endless_worker`, which a pause of 1s gives.
- What it did: `check` panicked with "this turn goes as it did in the clean run".

### More gaps for the owner to decide
README.md or NOTES.md allows each of these, but each could hurt a user.

1. **No copy of an answered request arrives while the worker is on its job.** A handler looks for the key among
   queued and finished jobs, but not running ones. A copy between the worker's two steps is charged twice.
   It's "Safe": 16, 0, 0, and also with delays from 1us to 5m.
2. **Damage from a late retry counts as a pass,** since nothing follows it. A retry that finishes a minute or more late
   drops the key's record, so the next copy is charged again. Or it leaves a lock that blocks b for ever.
   With b an hour after a and a delay of 5m, both are "Safe": 41, 0, 0.
3. **Reporting a counter hides an overwrite.** With just a and c from bug 3, it's caught: 35, 2, 0. If the
   state also has step 2's counter, it's "Safe": 35, 0, 2.
4. **Copies may hang for three quarters of the period.** If they wait for ever once a key is 5h old, that's
   `no_answer`. At 6h, it's "Safe": 15, 0, 4, unless a delay such as 7h is listed.
5. **A handler that polls takes minutes to check.** One has a stage that polls and another that sleeps 1s, for
   a job of ten minutes. Two requests took 266 s, for 5,164,037 trials. With a plain `:wait`, they took
   under 1 ms. README.md doesn't say that the time grows with the cube of a request's steps.
