# Notes

## Open questions about the spec
- **What if the adjacent hour can't be read yet?** The spec has missing and delayed entries, but an entry can't be called either while the hour before or after is unsent or unresolved. It's reported as `pending`, with the hour that it's waiting for.
- **Does "adjacent" include the hour before?** It's taken to, since two systems' clocks may differ. An entry that's two or more hours late is `missing` in one hour and `extra` in another.
- **Is a period ever anything but an hour?** It's taken to be a whole UTC hour, so two periods match exactly when they're the same hour.
- **May a system correct a table?** It may not, because it could then hide a loss from the auditors. It can send the same entries again in a larger table.
- **What if a larger table is false in a way that the smaller ones can't show?** It's accepted, and then shuts out that system's true tables for the hour, as conflicts: at its own size, at every larger one, and at each smaller one where it doesn't fold to the true table. That can be every size above the largest true one that was accepted. It can't change what a smaller table named. But an hour that needed the larger size may stay unresolved, or, if the table was forged on purpose, name made-up entries in place of the real ones. The alternative is a way to withdraw a table, and checksums with a key that the sender can't search against.
- **Should a first table that was sent by mistake stand forever?** It does, so an export that came out empty and was piped to `summarize` spoils that hour for good. The alternative is to let an auditor withdraw a table, and keep a record of that.
- **Can an identifier appear in more than one hour at the same system?** It's taken not to. If branch records x at 09:00 and again at 10:00, and core has it at 10:00, x is called `missing` at 09:00. If one system has it at 08:00 and 10:00, and the other at 09:00, all three are `delayed`, so a loss or a double posting raises no alarm. Tables can't show the first case, so senders would have to make their identifiers unique.
- **Is an entry that's copied twice within an hour a finding?** It's taken not to be, so the two systems `agree`. `summarize` leaves out the repeat, and tells only the sender. The alternative is for it to refuse such a list.
- **Should old hours be compared along the chain of their day?** They're compared along the one that the server was started with. After a system is added between two others, their old hours are `waiting` and their findings aren't shown. After one is taken out, an entry that was an hour late at each step is `missing`. The alternative is to save the chain with the hour from which it applies.
- **What if an hour has more differences than the largest table names?** Above about 50,000, counting the delayed entries at both ends of the hour, it's unresolved for good, and differences in the hours beside it may stay pending. The alternative is larger tables, which need more memory.
- **Should a system have a quota?** It has none, and may send any hour since 1970, so one that runs wild can fill the disk and stop the others' uploads.

## What must always hold
1. I'm told that two systems agree only if their tables are the same. A difference that's too large to decode is unresolved.
2. The entries that I'm given are the whole difference between two systems, each on the right side.
3. An entry that turns up in the adjacent hour is delayed, and is never called missing.
4. Tables are compared only when their sizes and hours match.
5. Once a table has been accepted, it's never lost or changed.
6. Only a system itself can send its tables, and only an auditor can read the findings.
7. If I give `summarize` a count, it prints a table only when it read exactly that many different identifiers.
8. `summarize` never prints an empty table unless I said that the hour had no entries.

## Other rules
- An identifier names one entry, so a system has it in just one hour, and a table holds it once. Rule 3 rests on that. `summarize` leaves out repeats and says how many.
- `summarize` checks the count last. So a line that isn't an identifier is reported whatever the count, and repeats are reported even if the count is then refused.
- A system's tables for one hour all have to hold the same entries. So one at a new size is refused unless, for each earlier one, the larger of the two folds to exactly the smaller. Folding adds up the cells that would be one cell at the smaller size.
- Neighbors are compared at the smallest size that both have sent, and if that doesn't decode, at each larger one. So once an hour has been decoded, a larger table changes nothing that it names.
- An unresolved hour names no entries, even if some could be peeled out.
- A delayed entry is listed in both of its hours. One that was received in the hour before it was sent is delayed too.
- Entries that differ in the first hour ever sent stay pending until both systems send the hour before it, which may be an empty table.
- A table that arrives while a report or an overview is being made may show in some of its lines and not in others. If it's larger than those that memory was reserved for, the request starts again, and may have to wait for more.
- Tables are kept forever, and hours before 1970 are refused.
- The server doesn't start if SYSTEM_TOKENS names a system that isn't in the chain, or shares a token with AUDITOR_TOKENS.
- A connection is closed after 5 idle minutes, or 30 silent seconds within a request, and a request has 2 minutes to arrive.
