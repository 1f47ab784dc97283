# Notes

## Open questions about the spec
None.

## What must always hold
1. I'm told that two systems agree only if their tables are the same. A difference that's too large to decode is unresolved.
2. The entries that I'm given are the whole difference between two systems, each on the right side.
3. An entry that turns up in the adjacent hour is delayed, and is never called missing.
4. Tables are compared only when their sizes and hours match.
5. Once a table has been accepted, it's never lost or changed.
6. Only a system itself can send its tables, and only an auditor can read the findings.
7. If I give `summarize` a count, it prints a table only when it read exactly that many different identifiers.
8. `summarize` never prints an empty table unless I said that the hour had no entries.
9. A reconciliation calls a pair `clear` only if every hour of the range was decoded, and every sending and arrival in it has a match of its own.
10. A reconciliation accounts for every sending and arrival in the range exactly once: in one match, or on one `missing`, `extra` or `pending` line.
11. Once I've had `OK` for a table, `SENT` calls its hour `sent` and lists its size. No size is listed that wasn't accepted.
12. The count and the hash total on a `sent` line are those of the accepted table, for the system and hour on that line.
13. `summarize` never prints a table if the last identifier that it read had no line break after it.
14. No table is accepted with a cell that counts 2^32 entries or more. One that's correctly built from fewer entries than that is never called damaged.
15. A request that's given up gives no findings, and changes no other request's findings.

## Other rules
- A period is a whole UTC hour.
- An identifier names one entry, so a system has it in just one hour. Rule 3 rests on that, and it's up to the senders. If a system does have one in several hours, a reconciliation wants a match for each. So it may call one `missing` or `extra` that a report calls delayed, but only if the one in the adjacent hour is matched with another.
- A repeat within an hour is no finding. A table holds an identifier once, and `summarize` leaves out repeats and tells only the sender how many.
- `summarize` checks the count last. So a line that isn't an identifier, or a last one with no line break, is reported whatever the count, and repeats are reported even if the count is then refused. A last line with both faults is reported as not being an identifier.
- A count of 2^63 or more is a bad setting, since the command line's numbers have 64 bits.
- No table is ever corrected or withdrawn, even one that was sent by mistake. So a table that's already on file with a count of 2^32 or more is still reported on, though sending it again gets `ERR damaged`.
- A system's tables for one hour all have to hold the same entries. So one at a new size is refused unless, for each earlier one, the larger of the two folds to exactly the smaller. Folding adds up the cells that would be one cell at the smaller size.
- A larger table that's false in a way that the smaller ones can't show is accepted. It then shuts out that system's true tables for the hour, with `ERR conflict`: at its own size, at every larger one, and at each smaller one where it doesn't fold to the true table. That can be every size above the largest true one that was accepted. So with either neighbor, an hour that needed one of those sizes may stay unresolved for good, or, if the table was forged on purpose, name made-up entries in place of the real ones.
- Neighbors are compared at the smallest size that both have sent, and if that doesn't decode, at each larger one. So once an hour has been decoded, a larger table changes nothing that it names.
- Old hours are compared along the chain that the server was started with. After a system is added between two others, their old hours are `waiting`. After one is taken out, an entry that was an hour late at each step is `missing`.
- An unresolved hour names no entries, even if some could be peeled out.
- An hour with more than about 50,000 differences, counting the delayed entries at both ends, is too much for the largest table. It's unresolved for good, and differences in the hours beside it may stay pending.
- A delayed entry is listed in both of its hours. One that was received in the hour before it was sent is delayed too. One that's two or more hours late is `missing` in one hour's report and `extra` in another's, and `late` in a reconciliation that covers both.
- A reconciliation looks no further than the hour before its range and the hour after. An entry in one of those can be the match of one in the range, even if a wider range would match it with another. That match counts as delayed.
- Entries that differ in the first hour ever sent stay pending until both systems send the hour before it, which may be an empty table.
- A table that arrives while a report or an overview is being made may show in some of its lines and not in others. A reconciliation uses one result for each pair and hour, so such a table may count for one of its system's two pairs and not for the other. If it's larger than those that memory was reserved for, the request starts again, or a reconciliation starts that hour again, and may have to wait for more.
- A reconciliation waits for memory before each hour, and an overview between hours once it has worked for a tenth of a second, so uploads and other requests get their turns. If memory stays short, either gets `ERR busy` partway through its work.
- Once its caller has closed the sending side, an overview or a reconciliation gets `ERR busy` when it has been under way for 3 seconds beside a later request, or 6 beside an earlier one. So does a report that's still waiting for memory. Any request counts, even an upload that's slow to arrive, but a connection that's between requests doesn't. One that's waiting for its turn is given up only when the turn comes.
- Reconciliations that could keep more than a sixth of the memory between them take turns, and one waits as long as it has to for its turn. In 128 MB, those that could list 200,000 entries run one at a time. Overviews take turns in the same way, in a sixth of their own, so in 128 MB those of the largest tables run one at a time.
- `SENT` checks the request's form, then that the caller has signed in, then that the name is in the chain, and last that the caller may ask about it. So a system gets `ERR system` too, and can tell which names are in the chain. The name of a system that was taken out of the chain gets it too, though its tables are kept.
- Tables are kept forever, and hours before 1970 are refused.
- A system has no quota, so one that runs wild can fill the disk and stop the others' uploads.
- The server doesn't start if SYSTEM_TOKENS names a system that isn't in the chain, or shares a token with AUDITOR_TOKENS.
- A connection is closed after 5 idle minutes, or 30 silent seconds within a request, and a request has 2 minutes to arrive.
