# Notes

## Open questions about the spec
None.

## What must always hold
1. Tables are compared only when their sizes and hours match, and two systems agree only if their tables are the same. A difference that's too large to decode is unresolved.
2. The entries that are named are the whole difference between two systems, each on the right side.
3. An entry that turns up in the adjacent hour is delayed, and is never called missing.
4. A reconciliation accounts for every sending and arrival in its range exactly once: in one match, or on one `missing`, `extra` or `pending` line. It calls a pair `clear` only if every hour of the range was decoded, and each of those has a match of its own.
5. Once a table has been accepted, it's kept forever and never changed, even if it was sent by mistake.
6. No table is accepted with a cell that counts 2^32 entries or more. One that's correctly built from fewer entries than that is never called damaged.
7. Once a table has had `OK`, `SENT` calls its system's hour `sent`, with that table's count, hash total and size. It lists no size that wasn't accepted.
8. Only a system itself can send its tables, and only an auditor can read the findings.
9. Given a count, `summarize` prints a table only if it read exactly that many different identifiers, and only a count of 0 lets it print an empty one. It never prints a table if the last identifier had no line break after it.
10. A request that's given up gives no findings, and changes no other request's findings.

## Other rules
### Entries
- An identifier names one entry, so a system has it in just one hour. Rule 3 rests on that, and it's up to the senders. If a system does have one in several hours, a reconciliation wants a match for each. So it may call one `missing` or `extra` that a report calls delayed, but only if the one in the adjacent hour is matched with another.
- A repeat within an hour is no finding. `summarize` tells only the sender how many it left out, and does so even if it then refuses the count.
- `summarize` reports a line that isn't an identifier, or else a last one with no line break, whatever the count. A line of just spaces isn't blank, and a byte order mark at the start is dropped.
- A count of 2^63 or more is a bad setting, since the command line's numbers have 64 bits.

### Tables
- Hours before 1970 are refused.
- A system's tables for one hour all have to hold the same entries. So one at a new size is refused unless, for each earlier one, the larger of the two folds to exactly the smaller. Folding adds up the cells that would be one cell at the smaller size.
- A larger table that's false in a way that the smaller ones can't show is accepted. It then shuts out that system's true tables for the hour, with `ERR conflict`: at its own size, at every larger one, and at each smaller one where it doesn't fold to the true table. That can be every size above the largest true one that was accepted. So with either neighbor, an hour that needed one of those sizes may stay unresolved for good, or, if the table was forged on purpose, name made-up entries in place of the real ones.
- A table that an older version saved with a count of 2^32 or more is reported on, but sending it again gets `ERR damaged`.
- A system has no quota, so one that runs wild can fill the disk and stop the others' uploads.

### Findings
- An unresolved hour names no entries, even if some could be peeled out.
- A report lists a delayed entry in both of its hours, even if it was received in the hour before it was sent.
- Entries that differ in the first hour ever sent stay pending until both systems send the hour before it, which may be an empty table.
- An entry in the hour before or after a reconciliation's range can be the match of one in the range, even if a wider range would match it with another.
- Old hours are compared along the chain that the server was started with. After a system is added between two others, their old hours are `waiting`. After one is taken out, an entry that was an hour late at each step is `missing`, and `SENT` gets `ERR system` for that name, though its tables are kept.
- A table that arrives while a report or an overview is being made may show in some of its lines and not in others. In a reconciliation, it may count for one of its system's two pairs and not for the other.

### Sharing the server
- A reconciliation waits for memory before each hour, and an overview between hours once it has worked for a tenth of a second. If memory stays short, either gets `ERR busy` partway through its work.
- If a table arrives that's larger than those that memory was reserved for, a report or an overview starts again, and a reconciliation starts that hour again. It may then have to wait for more.
- Reconciliations that could keep more than a sixth of the memory between them take turns, and so do overviews, in a sixth of their own. A request waits as long as it has to for its turn. In 128 MB, reconciliations that could list 200,000 entries run one at a time.
- Once its caller has closed the sending side, an overview or a reconciliation gets `ERR busy` when it has been under way for 3 seconds beside a later request, or 6 beside an earlier one. So does a report that's still waiting for memory. Any request counts, even an upload that's slow to arrive, but a connection that's between requests doesn't. One that's waiting for its turn is given up only when the turn comes.
- A connection is closed after 5 idle minutes, or 30 silent seconds within a request, and a request has 2 minutes to arrive.

### Callers
- A request's form is checked before its caller. `SENT` then checks that the caller has signed in, that the name is in the chain, and last that the caller may ask about it. So a system gets `ERR system` too, and can tell which names are in the chain.
- The server doesn't start if SYSTEM_TOKENS names a system that isn't in the chain, or shares a token with AUDITOR_TOKENS.
