# Notes

## Open questions about the spec
- **What if the adjacent hour can't be read yet?** The spec has missing and delayed entries, but an entry can't be called either while the hour before or after is unsent or unresolved. It's reported as `pending`, with the hour that it's waiting for.
- **Does "adjacent" include the hour before?** It's taken to, since two systems' clocks may differ. An entry that's two or more hours late is `missing` in one hour and `extra` in another.
- **Is a period ever anything but an hour?** It's taken to be a whole UTC hour, so two periods match exactly when they're the same hour.
- **May a system correct a table?** It may not, because it could then hide a loss from the auditors. It can send the same entries again in a larger table.
- **What if a larger table is false in a way that the smaller ones can't show?** Cells that fold to the same place can be swapped, and the server can't tell. That table is accepted, and the true one of that size is then refused as a conflict. It can't hide what a smaller table named, but an hour that needed the larger size may stay unresolved. Mending that would take a way to withdraw a table.

## What must always hold
1. I'm told that two systems agree only if their tables are the same. A difference that's too large to decode is unresolved.
2. The entries that I'm given are the whole difference between two systems, each on the right side.
3. An entry that turns up in the adjacent hour is delayed, and is never called missing.
4. Tables are compared only when their sizes and hours match.
5. Once a table has been accepted, it's never lost or changed.
6. Only a system itself can send its tables, and only an auditor can read the findings.

## Other rules
- An identifier names one entry, and a table holds it once. `summarize` leaves out repeats and says how many, so an entry that's copied twice within an hour isn't a finding. If a system reuses an identifier in another hour, a loss can pass for a delay, or an entry that it does have can be called missing.
- A system's tables for one hour all have to hold the same entries. So one at a new size is refused unless, for each earlier one, the larger of the two folds to exactly the smaller. Folding adds up the cells that would be one cell at the smaller size.
- Neighbors are compared at the smallest size that both have sent, and if that doesn't decode, at each larger one. So once an hour has been decoded, a larger table changes nothing that it names.
- An unresolved hour names no entries, even if some could be peeled out.
- A delayed entry is listed in both of its hours. One that was received in the hour before it was sent is delayed too.
- Entries that differ in the first hour ever sent stay pending until both systems send the hour before it, which may be an empty table.
- A table that arrives while a report or an overview is being made may show in some of its lines and not in others.
- Findings are worked out for each request, from the chain that the server was started with. So after `--chain` changes, old hours are compared along the new one.
- Tables are kept forever, and hours before 1970 are refused.
- The server doesn't start if SYSTEM_TOKENS names a system that isn't in the chain, or shares a token with AUDITOR_TOKENS.
- A connection is closed after 5 idle minutes, or 30 silent seconds within a request, and a request has 2 minutes to arrive.
