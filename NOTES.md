# Notes

## Open questions about the spec
- **What if the adjacent hour can't be read yet?** The spec has missing and delayed entries, but an entry can't be called either while the hour before or after is unsent or unresolved. It's reported as `pending`, with the hour that it's waiting for.
- **Does "adjacent" include the hour before?** It's taken to, since two systems' clocks may differ. An entry that's two or more hours late is `missing` in one hour and `extra` in another.
- **Is a period ever anything but an hour?** It's taken to be a whole UTC hour, so two periods match exactly when they're the same hour.
- **May a system correct a table?** It may not, because it could then hide a loss from the auditors. It can send the same entries again in a larger table.

## What must always hold
1. I'm told that two systems agree only if their tables are the same. A difference that's too large to decode is unresolved.
2. The entries that I'm given are the whole difference between two systems, each on the right side.
3. An entry that turns up in the adjacent hour is delayed, and is never called missing.
4. Tables are compared only when their sizes and hours match.
5. Once a table has been accepted, it's never lost or changed.
6. Only a system itself can send its tables, and only an auditor can read the findings.
