# Reviews

## 2027-01-07, at 7e49942
**I found no bug.**

### What I tried, on the built program
- **Answers.** 10,800 replies to `REPORT`, `OVERVIEW`, `RECONCILE` and `SENT` matched a model that I wrote, line for line. The cases had repeated and odd identifiers, unsent hours and mixed sizes. I also tried the calendar's ends, the current hour, malformed lines and README.md's examples.
- **`summarize`.** CR LF, a byte order mark, UTF-16, odd counts, its own output, a full disk, a 500 MB line and 20 million identifiers. It refuses a line of just spaces, and doesn't take it for a blank one.
- **Callers, in 128 MB.** Racing and conflicting uploads, the fullest reports and reconciliations beside them, stalled senders and readers, 300 wrong tokens, 3,000 strangers' connections, a year's backlog, and chains of 2 to 16 systems. Some large reports got `ERR busy`, as README.md allows.
- **The store.** No confirmed table was lost in 14 kills and shutdowns during uploads. A second server on the same folder, through a link, is refused. With a full disk (mimicked by a limit on file size), or a folder that was removed or replaced while in use, uploads get `ERR down`. I cut short, removed or changed a byte of each kind of file, and never got a wrong finding.

### Gaps for the owner to decide
README.md or NOTES.md names the first seven, and NOTES.md keeps most of them as the owner's rules. I tried each of them. The worst come first.

1. **An outage of real size can't be reconciled.** Branch has 60,000 entries at 22:00, and core gets them all three hours later. Both hours are `unresolved` at the largest size, for good, so the range is `incomplete` and names none of them. An entry that was really lost at 20:00 is `pending` in that range, and not `missing`. At the spec's millions of entries, a short outage may be enough.
2. **An export that's cut inside its last line passes `--entries`, and stands for good.** Core's list is JE-101, JE-102 and JE-103, but the export ends with `JE-1` and no line break. `summarize --entries 3` prints the table, and the report says `missing JE-103` and `extra JE-1`. The true table then gets `ERR conflict`.
3. **A double posting or a reused identifier can raise no alarm.** If core has b twice in one hour and branch has it once, they `agree`. If branch has x at 05:00 and 07:00, and core only at 06:00, both reports say `delayed`, and each of the two hours reconciles as `clear`. Only a range with both says `missing`.
4. **Different lists can be made to agree.** In under 30 seconds of plain Python, I found two lists of 64 eight-digit identifiers with none in common. At 16 cells they `agree`, and they have the same count and hash total, which are the same at every size. I didn't try to make larger tables agree.
5. **One false larger table spoils an hour.** After an unresolved hour at 16 cells, branch sent 1,024 cells with two of them swapped, and got `OK`. Its true tables at 1,024 and 65,536 cells then got `ERR conflict`, so the hour stays unresolved.
6. **Changing the chain changes old findings.** With core taken out, an entry that was an hour late at each step became `missing`. With a system added after branch, an old hour's `missing` entry was no longer shown.
7. **There's no quota.** Each system could send a year of old hours in 24 seconds, and nothing stops one from going on until the disk is full.
8. **Sending a table again doesn't mend damage on the disk.** I changed one byte in each of the store's table files. Of a month's 744 reports, 41 got `ERR down`, as did the month's overview and reconciliation, while `SENT` still answered. When I sent those hours' tables again, 17 connections were reset with no reply, and 41 reports still failed. Separately, with the journal cut in half after a kill, the server started without the last confirmed table, and only its log said so. README.md says nothing of backups.
9. **README.md's command for the hours still to send doesn't check that the reply is whole.** If the connection ends before the reply, it prints nothing and exits with 0, as it does when every hour has been sent.

### What's called proved
In a scratch copy, I made the server answer `OK` to a refused table, and refuse a table whenever ledger had sent that hour. `stet prove` still passed. The program does neither, but README.md read as if the proofs ruled both out. The next commit corrects that.
