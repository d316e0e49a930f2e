# Reviews

## 2027-01-08, at 19904bb
I tried the package from a program that imports it:
- sound and flawed handlers with retry delays, locks, cutoffs, and workers that wait once or several times
- delays at the ends of a gap and of the period, and 1us short of them, and periods from 1us to the
  largest Duration
- empty and odd keys, equal bodies and pauses of 0s
- 100 requests with 60 delays (3 s), and 10 requests with 3,600 delays (0.6 s)

Nothing panicked or was slow. I found three bugs, all with a worker that waits. Below, the period is 24h,
and a is sent at 1s.

### Bugs
Each handler here has one step, which gives a known key its saved reply, and refuses other contents.

**1. "Safe", though a copy at a listed delay is charged twice.**
- Input: a till emits "charge 1" for a (body 1, altered body 9), and reports no state. Its worker moves
  each charge on three times, returning `:wait` until a move is due. It marks the charge 30s after it's
  made, evicts it 30s after marking it, and archives it 9m after evicting it. An exact copy that comes
  between the eviction and the archiving is charged again. The delays are `[30s, 5m, 1h]`.
- Right answer: not safe, with "charge 1" doubled (rule 7 in NOTES.md). This is the harm that delays were
  added to find. Driven by hand, with a worker's step each second, the till charges at 1s and at 301s.
- What it did: "Safe", with 64 passed, 0 failed, 0 skipped and no doubt. With every second up to an hour
  listed, it's still "Safe": 7258, 0, 0. A worker that evicts after one wait of 1m is caught.
- README.md and the ticket do say that the worker gets "a turn" before the copy. Neither says that harm
  can be missed that way.

**2. A sound bank is said to change a reply and overwrite newer work.**
- Input: a deposits 50, and b withdraws 30 after a pause of 1h, or is "declined" if the balance is short.
  The worker submits a deposit at once, waits until 10s after that, and then credits it and removes it in
  one step. The state is the balance. There are no delays.
- Right answer: safe (rule 5). Nothing can happen twice, the worker credits the same 50 whenever it runs,
  and it has an hour for 10s of work.
- What it did: "Not safe": 43, 2, 0, with `changed_reply` and `overwrote_newer_work`. After a crash at 1s,
  the trace has no step of the worker's until 3616s, and b is declined then, before a's copy is sent. If the
  worker also waits 10s before it submits, a lost reply with no crash fails too: 52, 5, 0. With one wait
  that's counted from the request, it's "Safe".

**3. Listing a delay makes a sound outbox "Not safe".**
- Input: a and b have the bodies 1 and 2, and the default pause. A new order's reply is "ships today"
  before 40s, and "ships tomorrow" from then on. The worker waits until 30s after an order, and then mails it
  and removes its row in one step. No state is reported. The delays are `[10s]`.
- Right answer: safe, as it is without the delay (64, 0, 0). None of rule 5's four exceptions fits: b isn't
  a copy, nothing is leased, and the mail is the same whenever it's sent.
- What it did: "Not safe": 67, 1, 0, with "b got the reply ships tomorrow, and not ships today". The copy of
  a is answered at 11s and changes nothing, and its mail is due at 31s. Yet b, which the clean run sends at
  33s, is sent at 42s.
- It can happen without delays too. With mail after 15m and a cutoff at 20m, a crash of the waiting worker
  gets b blamed: 90, 4, 0.

### Gaps for the owner to decide
README.md or NOTES.md allows each of these, but each could hurt a user. The *checkout* is the one in the
ticket on retry delays: it has three steps, and loses sight of a charge that's from 1m to 10m old. The delay
is 5m unless others are given, and b follows a by 1s.

1. **A blocked request hides a double debit, with no doubt.** A checkout debits a reported balance, and only
   a's kind of order has the gap. That's caught: 68, 1, 5. If it also serves one key at a time, so that b
   waits behind the crashed a, it's "Safe": 68, 0, 6. A second charge with a new id raises no doubt there either.
2. **A harmless doubt hides a harmful one.** A checkout numbers its charges, and charges a twice in the gap.
   Its counts (68, 0, 6) and its one doubt, about swapped receipts, are those of a checkout with no gap,
   since only a request's first doubt of each kind is kept.
3. **A double debit is only a doubt if the reply shows the balance.** With a alone, the balance ends at 98,
   and both runs have 99. With a receipt for a reply, that fails. With "balance 98", it's "Safe" with a
   doubt: 31, 0, 1.
4. **Altered contents aren't sent at the delays.** A checkout that accepts them while its charge is out of
   sight is "Safe": 32, 0, 0 for a alone. SPEC.md says that they must be refused.
5. **A schedule is never played in a row.** A till drops a key's record when a copy comes at 30s, so it would
   charge that client's next retry. With `[30s, 5m, 1h]`, it's "Safe": 13, 0, 0 for a alone.
6. **Harm to a held-back request may be skipped.** A copy of a makes the handler lose b, which waits until
   10m. That's caught: 89, 1, 0. If being held back also makes b miss a cutoff, it's "Safe": 89, 0, 1, with no doubt.
7. **A resend that waits behind a blocked request may miss the gap, and pass.** This is the open question in
   NOTES.md. With b blocked at 301s and a gap that ends at 305s, only the retry after a crash found the
   second charge.
