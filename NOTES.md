# Notes

## Open questions
- Is a duplicate that arrives at the very end of the memory period "after" it? It's taken to be, so
  that a handler may forget a key with either `>` or `>=`. The period starts when the key first
  arrives, and duplicates don't extend it.
- The spec doesn't say where altered contents come from. They're the script's other bodies, and any
  that the user lists for the request.

## Rules that must always hold
1. If my handler does something once more, or once less, than in the clean run, I'm told. The order
   of the effects doesn't matter.
2. I'm never blamed for a duplicate that arrives after the memory period that I declared.
3. If a reused key with different contents isn't refused, or has any effect, I'm told.
4. If a duplicate gets a different reply, or an old request undoes newer work, I'm told.
5. A handler that is safe to send twice passes, whether it makes a duplicate wait, turns it away as
   busy or lets it take over.
6. A pass means that something was checked. A script that can't be checked is an error.
