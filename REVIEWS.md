# Reviews

## 2027-01-07, at 7e49942
**I found no bug.**

### What I tried, on the built program
- **Answers.** 10,800 replies to `REPORT`, `OVERVIEW`, `RECONCILE` and `SENT` matched a model that I wrote, line for line. The cases had repeated and odd identifiers, unsent hours and mixed sizes. I also tried the calendar's ends, the current hour, malformed lines and README.md's examples.
- **`summarize`.** CR LF, a byte order mark, UTF-16, odd counts, its own output, a full disk, a 500 MB line and 20 million identifiers. It refuses a line of just spaces, and doesn't take it for a blank one.
- **Callers, in 128 MB.** Racing and conflicting uploads, the fullest reports and reconciliations beside them, stalled senders and readers, 300 wrong tokens, 3,000 strangers' connections, a year's backlog, and chains of 2 to 16 systems. Some large reports got `ERR busy`, as README.md allows.
- **The store.** No confirmed table was lost in 14 kills and shutdowns during uploads. A second server on the same folder, through a link, is refused. With a full disk (mimicked by a limit on file size), or a folder that was removed or replaced while in use, uploads get `ERR down`. I cut short, removed or changed a byte of each kind of file, and never got a wrong finding.

### Gaps for the owner to decide
README.md or NOTES.md names the first seven, and NOTES.md keeps most of them as the owner's rules. I tried each of them. The worst come first.

1. **An outage of real size can't be reconciled.** Branch has 60,000 entries at 22:00, and core gets them all three hours later. Both hours are `unresolved` at the largest size, for good, so the range is `incomplete` and names none of them. An entry that was really lost at 20:00 is `pending` in that range, and not `missing`. At the spec's millions of entries, a short outage may be enough.
2. **An export that's cut inside its last line passes `--entries`, and stands for good.** Core's list is JE-101, JE-102 and JE-103, but the export ends with `JE-1` and no line break. `summarize --entries 3` prints the table, and the report says `missing JE-103` and `extra JE-1`. The true table then gets `ERR conflict`.
3. **A double posting or a reused identifier can raise no alarm.** If core has b twice in one hour and branch has it once, they `agree`. If branch has x at 05:00 and 07:00, and core only at 06:00, both reports say `delayed`, and each of the two hours reconciles as `clear`. Only a range with both says `missing`.
4. **Different lists can be made to agree.** In under 30 seconds of plain Python, I found two lists of 64 eight-digit identifiers with none in common. At 16 cells they `agree`, and they have the same count and hash total, which are the same at every size. I didn't try to make larger tables agree.
5. **One false larger table spoils an hour.** After an unresolved hour at 16 cells, branch sent 1,024 cells with two of them swapped, and got `OK`. Its true tables at 1,024 and 65,536 cells then got `ERR conflict`, so the hour stays unresolved.
6. **Changing the chain changes old findings.** With core taken out, an entry that was an hour late at each step became `missing`. With a system added after branch, an old hour's `missing` entry was no longer shown.
7. **There's no quota.** Each system could send a year of old hours in 24 seconds, and nothing stops one from going on until the disk is full.
8. **Sending a table again doesn't mend damage on the disk.** I changed one byte in each of the store's table files. Of a month's 744 reports, 41 got `ERR down`, as did the month's overview and reconciliation, while `SENT` still answered. When I sent those hours' tables again, 17 connections were reset with no reply, and 41 reports still failed. Separately, with the journal cut in half after a kill, the server started without the last confirmed table, and only its log said so. README.md says nothing of backups.
9. **README.md's command for the hours still to send doesn't check that the reply is whole.** If the connection ends before the reply, it prints nothing and exits with 0, as it does when every hour has been sent.

### What's called proved
In a scratch copy, I made the server answer `OK` to a refused table, and refuse a table whenever ledger had sent that hour. `stet prove` still passed. The program does neither, but README.md read as if the proofs ruled both out. The next commit corrects that.

## 2027-01-07, second review, at 561a7bb
**I found one bug, which costs time.** I saw no wrong finding and no lost table. I looked where the review above didn't, and didn't check what README.md calls proved.

### Bug: a reconciliation waits minutes for ones whose callers have gone
- **Input.** Run the server in README.md's 128 MB (`STET_MEMORY=128M`), with the chain branch,core,ledger. Save 746 hours from 2024-01-01T00:00Z at 65,536 cells, much as slow/month.py does. Every table has the same 200,000 identifiers. Branch and ledger have 49,000 more in the even hours, and core has those in the odd ones. With README.md's `talk`, ask `RECONCILE 2024-01-01T01:00Z 2024-02-01T00:00Z`, and press Ctrl-C after 5 seconds. Do that once more. Then ask `RECONCILE 2024-01-01T05:00Z 2024-01-01T05:00Z`.
- **Right answer.** The reply within seconds. That request takes 0.45 s by itself, and nobody else is connected. NOTES.md has reconciliations take turns, but these turns are for replies that nobody can read. A user could well do this, since a month gives no sign of life for two minutes, and README.md says to send a request again after no reply.
- **What it did.** It gave the right reply after 172 s, with a processor busy throughout. After three abandoned months, it took 309 s.
- **When it doesn't happen.** In 512 MB the reply took 0.6 s. A reconciliation of 1,024-cell tables for one hour didn't wait. Nor did the request above, once a large `REPORT` had been asked for in between.
- **Overviews too.** After Ctrl-C on one `OVERVIEW` of that month, `REPORT 2024-01-01T05:00Z` waited 30 s and got `ERR busy`. README.md allows that beside an overview, but this one's caller had gone.

A client that only closes its sending side, as `nc -N` does, gets its reply today, and test/edges.py expects that.

### What else I tried, on the built program
- **Older data.** A store written by the build at 0f6b261, and then killed or shut down, gave the same reports and the right `SENT` lines. The old build could open it again afterwards.
- **Time.** An hour's table got `ERR early` half a second before the hour ended, and `OK` just after, with the time zone set to India's. The limits of 30 seconds, 2 minutes and 5 minutes are as NOTES.md says. They cut off neither a slow backlog that took 5½ minutes on one connection, nor four queued reconciliations, of which the last took nearly 8.
- **Connections, in 128 MB.** 90 left open after the largest uploads and reports, three backlogs at once that ended in a half-close, a conflict in the middle of a backlog, and ten of the largest reports sent together.
- **`SENT` on a month of the largest tables.** It took 0.01 s with the store's files out of the system's cache, and under a second on an open connection beside 16 overviews and reconciliations, or 48 reports. With no memory limit set, a new connection then waited up to 7 s to sign in, which is the server library holding off callers.
- **Uploads.** A flipped bit in each byte of a small table, a table that's three bytes short, and one that's cut off and begun again all got `ERR damaged`.
- **Settings.** Two tokens for one system, one token for two, and odd tokens. A data folder that's a file, holds other files or is inside another store. A token with a space in it, or of 2,000 bytes, is taken at startup but can never sign in.
- **`summarize`.** Empty, repeated and misspelled options, closed and non-blocking streams, an input that's reset partway, and signals. It never printed a table after a failed read.
- **The chances of decoding.** README.md's figures match a simulation of my own, with up to 200,000 trials at a size.

### More gaps for the owner to decide
The nine above still stand.

10. **A sender's slip in the format can be accepted, and stands for good.** Core sent its 1,024-cell table of the one entry `a` after a line that said 16 cells. It got `OK`, and the hour is on file as empty. A table with little-endian words got `OK` too, with `entries=72057594037927936`. Each time, the true table then got `ERR conflict`. `summarize` makes neither slip, but README.md invites other senders.
11. **A plain copy of the running server's folder isn't a backup.** I made six with `cp -a` during steady uploads, and for three of them `cp` exited with 0. The server refused all six as damaged. Its log names `stet deploy backup`, but README.md doesn't (see gap 8).
12. **A mistyped or moved `--data` starts an empty store.** Only the log says so. `SENT` then called an accepted hour `unsent`, and a different table for it got `OK`. With `DATA_THERE=1` the server refuses to start, but README.md doesn't mention that.
