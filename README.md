# Missing Journal Entry Finder

A TCP server that names the journal entries that went astray as they were copied down a chain of systems. Each system sends a small table that summarizes one hour's identifiers. The server subtracts neighbors' tables, and tells auditors which entries are missing, between which two systems, and which only crossed into an adjacent hour. Over a range of hours, it also matches those that came later than that.

A table's size depends on how many differences it has to name, and not on how many entries there are. Count the delayed entries among those. Decoding is a matter of chance, and succeeds at least 99 times in 100 at these loads:

| Cells | 16 | 32 | 64 | 128 | 256 or more |
|-|-|-|-|-|-|
| Differences | 2 | 6 | 24 | 64 | two for every three cells |

So the default of 1,024 cells, which takes 56 KB, names 682. Small tables need the extra room: with two differences for every three cells, only about 57% of hours decode at 16 cells, 70% at 32 and 90% at 64.

## Try it
Build the program with `stet build`, and start the server. Real tokens should be 16 or more random bytes.

    export SYSTEM_TOKENS=branch:branch-token-for-a-demo,core:core-token-for-a-demo
    export AUDITOR_TOKENS=ann:ann-token-for-a-demo
    tmp/main serve --listen 127.0.0.1:7000 --chain branch,core --data data

Then, in bash, send three hours from each system, and ask about the middle one. `summarize` reads an identifier from each line, and prints the request that uploads their table. `--entries` is the system's own count of that hour's entries.

    talk() { exec 3<> /dev/tcp/127.0.0.1/7000; { echo "$1"; cat; echo QUIT; } >&3; cat <&3; }
    send() {
      tmp/main summarize --system $1 --hour 2026-03-02T$2:00Z --entries "$3" > tmp/request &&
        talk "SYSTEM $1-token-for-a-demo" < tmp/request
    }

    seq 1 1000 | send branch 08 1000
    seq 1 1000 | send core 08 1000
    seq 1001 1001000 | send branch 09 1000000
    seq 1001 1000999 | grep -vx 4711 | send core 09 999998
    seq 1001001 1002000 | send branch 10 1000
    seq 1001000 1002000 | send core 10 1001
    echo REPORT 2026-03-02T09:00Z | talk "AUDITOR ann-token-for-a-demo"

After the `OK` for signing in, the report is:

    OK 3
    differ 2026-03-02T09:00Z branch>core entries=1000000/999998 cells=1024/1024 missing=1 extra=0 delayed=1 pending=0
    delayed 1001000 branch>core sent=2026-03-02T09:00Z received=2026-03-02T10:00Z
    missing 4711 branch>core

The protocol isn't encrypted, so run it on a private network or through a TLS tunnel. Reports on the largest tables need about 128 MB of memory for three systems, and 20 MB more for each further one. An overview needs 128 MB for up to 16 systems, and 1 MB more for each further one. For a month of such tables it can take a minute for each pair. With that little memory, other large reports wait for it, and may get `ERR busy`.

## Reconciling an outage
A report looks no further than the adjacent hours, so after an outage it calls the replayed entries `missing` in one hour and `extra` in another. `RECONCILE` follows them through a range of up to 31 days. To go on with the example, say that core is down at 12:00, and gets that hour's entries at 15:00, but for one:

    for hour in 11 13 14 15 16; do send branch $hour 0 < /dev/null; done
    for hour in 11 12 13 14 16; do send core $hour 0 < /dev/null; done
    seq 2000001 2000003 | send branch 12 3
    seq 2000001 2000002 | send core 15 2
    echo RECONCILE 2026-03-02T12:00Z 2026-03-02T15:00Z | talk "AUDITOR ann-token-for-a-demo"

The reply is:

    OK 4
    open 2026-03-02T12:00Z 2026-03-02T15:00Z branch>core hours=4/4 missing=1 extra=0 pending=0 late=2 delayed=0
    missing 2000003 branch>core sent=2026-03-02T12:00Z
    late 2000001 branch>core sent=2026-03-02T12:00Z received=2026-03-02T15:00Z
    late 2000002 branch>core sent=2026-03-02T12:00Z received=2026-03-02T15:00Z

**`missing` and `extra` are relative to the range, so a wider range may find the match.** Here, one that ended at 14:00 would call all three missing.

A month of the largest tables takes up to about a minute for each pair, and the reply begins only when all are done. The server needs 128 MB of memory for three systems, even for the longest reply, and while they upload a table a second each. That's with a month of such tables saved, which is 9 GB. The store's indexes grow, and with 37 GB it took 160 MB. In so little memory, large reconciliations take turns. With too little memory, or a flood of uploads, a reconciliation may get `ERR busy` partway through, and an upload may be cut off.

## Seeing what's on file
`SENT system first last` gives a line for each hour of up to 31 days. An auditor may ask about any system in the chain, and a system only about itself. It reads no table's cells, so a month takes well under a second, however large the tables are. To go on with the example:

    echo SENT core 2026-03-02T15:00Z 2026-03-02T17:00Z | talk "SYSTEM core-token-for-a-demo"

The reply is:

    OK 3
    sent 2026-03-02T15:00Z core entries=2 total=d0fa9420bb98c24e cells=1024
    sent 2026-03-02T16:00Z core entries=0 total=0000000000000000 cells=1024
    unsent 2026-03-02T17:00Z core

An hour is `sent` once a table for it has been accepted, even an empty one. `entries=` is its count, and `cells=` has all of its sizes, smallest first. A table that arrives during the request may show or not.

### The hours that are still to be sent
These are the `unsent` ones. An hour that hasn't ended is `unsent` too, and its table would get `ERR early`, so end the range at the last hour that has. This prints that day's hours from 00:00 to 07:00, and from 17:00 on:

    echo SENT core 2026-03-02T00:00Z 2026-03-02T23:00Z | talk "SYSTEM core-token-for-a-demo" > tmp/reply
    awk '$1 == "unsent" { print $2 } $1 == "ERR" { print > "/dev/stderr"; exit 1 }' tmp/reply

A `sent` hour may still be needed at another size, if an auditor finds it `unresolved` or a `mismatch`.

### An export's hash total
`total=` is the hour's *hash total*, which is the same at every size. Take bytes 16 to 23 of each different identifier's SHA-256, counting from 0, as a big-endian number. Add these modulo 2^64, and write the sum as 16 lower-case hexadecimal digits. This does that for an export with an identifier on each line:

    hash_total() {
      python3 -c '
    import hashlib, sys
    ids = set(sys.stdin.buffer.read().decode("utf-8-sig").split())
    total = sum(int.from_bytes(hashlib.sha256(entry.encode()).digest()[16:24], "big") for entry in ids)
    print(f"entries={len(ids)} total={total % 2**64:016x}")'
    }

    seq 2000001 2000002 | hash_total

It prints `entries=2 total=d0fa9420bb98c24e`, as on core's line for 15:00. If either figure differs, the table isn't of that list. If both match, a wrong list is all but ruled out, unless it was made on purpose: the total has no key, so someone who can choose identifiers or forge a table can match it.

## Stopping a failed export
An accepted table stands for good, so `summarize` has to stop a failed export before it's sent. With `--entries N`, it prints a table only if it read exactly N different identifiers, which is the figure that a report shows after `entries=`. Blank lines and repeats don't count. Without `--entries`, it refuses an input that has no identifier. A refusal exits with 1, says why on standard error, and prints nothing on standard output. A count that isn't a whole number, 0 or more, exits with 2.

To send an hour that had no entries, give `--entries 0` and an empty input. In the example above, that's `send core 07 0 < /dev/null`.

The check has limits:
- The count has to come from the system's records, and not from the export. One that's taken from the export agrees with it however early it stopped.
- Without `--entries`, a partial export isn't noticed.
- A wrong list of the right length isn't noticed. Once it has been sent, its [hash total](#an-exports-hash-total) can show that it's wrong.
- The server makes no such check, and accepts an empty table. So a sender that doesn't use `summarize` needs its own.

## The protocol
A request is a line of words. The reply is `OK`, or `OK n` and then n lines, or `ERR reason`, after which the server closes the connection. [src/rejection.stet](src/rejection.stet) explains each reason but `down`, which means that the store failed. After `ERR down`, `ERR busy` or no reply, send the request again, which is always safe.

| Request | Who | What it does |
|-|-|-|
| `SYSTEM token`, `AUDITOR token` | anyone | Signs in |
| `TABLE system hour cells` | that system | Uploads the table that follows the line, once the hour has ended. `OK` means that it's on disk |
| `REPORT hour` | an auditor | Gives a line for each pair of neighbors, followed by one for each entry that only one of them has |
| `OVERVIEW first last` | an auditor | Gives just the neighbors' lines, for each hour of up to 31 days |
| `RECONCILE first last` | an auditor | Matches each pair's entries over up to 31 days, as [below](#reconciliations) |
| `SENT system first last` | that system, or an auditor | Says what's on file for each hour of up to 31 days, as [above](#seeing-whats-on-file) |
| `QUIT` | anyone | Closes the connection |

| A pair's line begins | When |
|-|-|
| `agree` | Their tables are the same |
| `differ` | They differ, and every entry that only one has is named |
| `unresolved` | They differ by too much to decode. Both should send that hour again in a larger table |
| `mismatch` | They haven't sent tables of the same size, so nothing was compared |
| `waiting` | One or both haven't sent that hour |

| An entry's line begins | When |
|-|-|
| `missing` | The first system has it, and the second doesn't in that hour or either adjacent one |
| `extra` | The other way around |
| `delayed` | The other system has it in an adjacent hour |
| `pending` | It can't be classed until the hour after `needs=` has been sent and decoded |

### Reconciliations
Each pair is reconciled separately, from the entries that its reports name. One that only the first system has in some hour is a *sending*, and one that only the second has is an *arrival*. An hour is *decoded* if it's `agree` or `differ`. A match is a sending and an arrival of the same identifier, and neither is used twice.

1. Those in adjacent hours are matched, whichever came first, earliest hours first. These are `delayed`. The hours just before and after the range take part in this step only.
2. Each arrival that's left, earliest first, is matched with the earliest sending that's left before it. These are `late`.
3. A sending that's still left is `missing`, and an arrival is `extra`. But it's `pending` if an hour that could hold its match isn't decoded. Those are the two adjacent to its own, and the range's later hours for a sending, or its earlier hours for an arrival. `needs=` gives the latest that isn't decoded.

Each pair begins with a line of counts, in which a match counts once:

    VERDICT first last a>b hours=DECODED/ALL missing=N extra=N pending=N late=N delayed=N

The verdict is `incomplete` if any hour of the range isn't decoded, else `open` if anything is missing, extra or pending, and else `clear`. Next comes an overview's line for each hour that isn't decoded. Then come the entries, by kind in this order, then by their first hour, and then by identifier:

    missing ID a>b sent=HOUR
    extra ID a>b received=HOUR
    pending ID a>b only=SYSTEM hour=HOUR needs=HOUR
    late ID a>b sent=HOUR received=HOUR

If the whole reply would list more than 200,000 entries, it's `ERR large` instead. Delayed entries aren't listed, and have no limit.

### Tables
An identifier is 1 to 40 printable ASCII characters, with no spaces. A table has a power of two of cells, from 16 to 65,536. A cell is seven big-endian 64-bit words, which start at 0. For each different identifier, with `digest` as its SHA-256:

1. Make seven words: the number 1, the identifier padded with zero bytes to 40, and bytes 16 to 23 of `digest`.
2. For each quarter `q` of the table, from 0 to 3, read bytes `4q` to `4q + 3` of `digest` as a big-endian number `h`. Add the words, each modulo 2^64, to cell `q * cells/4 + h mod (cells/4)`.

[test/sender.py](test/sender.py) does this in ten lines.

## How sure you can be
### Proved
**Tables**
- A table that's built by adding identifiers has the cells described above, and `summarize` adds each different identifier once. An identifier comes back out of its words, and a table out of its bytes.
- Two tables are compared exactly when their sizes and hours match.
- They agree exactly when they're the same, so a difference that can't be decoded is never agreement. Tables of the same entries agree, in whatever order those were added.
- The entries that are named account for the whole difference. If each system were given those that are named on the other's side, their entries would make the same table.

**Summarizing**
- If `--entries` is given, a table is printed only when exactly that many different identifiers were read. It's the table of those identifiers, and its own count of entries is that number.
- An empty table is printed only with `--entries 0`.
- Once the whole input has been read as identifiers, it isn't refused if the count is right, or if there's no count and at least one identifier.

These start from the options and the identifiers as they were parsed. That every line is read is only tested, and so are the request's first line, the messages and the exit codes.

**Reports**
- A report covers each pair of neighbors in order, for the hour that was asked for, and an overview covers each of its hours too.
- A pair's result comes from those two systems' tables for that hour, as they were saved at some time during the request, at the smallest shared size that decodes. It's unresolved only if no shared size decodes, and nothing is compared only if they share none.
- Once some size has decoded, no larger table changes which entries are named for that hour, even a forged one.
- Each named entry gets one finding and one line. It's delayed exactly when the same pair's decoded difference for the hour before or after has it on the other side, and the finding says which. It's missing or extra only when both of those hours were decoded.

These stop at the values that a line is written from. The wording is only tested, including its counts and the hours after `sent=`, `received=` and `needs=`. So is that every line is sent back in the reply.

**Reconciliations**
- A reconciliation covers each pair in order, for the range that was asked for. It uses one result for each pair and hour, which comes from the saved tables as a report's does.
- Every sending and arrival in the range is accounted for exactly once: in a delayed match, or in one listed entry. No entry is listed that isn't one of them.
- A pair is `clear` only if every hour of the range was decoded, and every sending and arrival in it has a match of its own.
- The matches are those of the first two steps above, and the delayed ones are counted exactly. What's left is missing, extra or pending as the third step says, and on the hour that it says.
- No reply lists more than 200,000 entries.

These too stop at the values that a line is written from. The wording and the other counts, the order of the lines, and the lines for hours that aren't decoded are only tested. So is that a pair is `clear` whenever it should be, which other verdict it gets, and that a reply within the limit isn't refused.

Two tables are compared only after the request has reserved memory for their size, even if they arrived after it began. That the amount is enough is only tested.

**What's on file**
- `SENT` covers each hour of the range in order, for the system that was asked for. Each line is written from what's on file for that system and hour, as it was saved at one time during the request.
- Accepting a table puts its size on file for its system and hour, and no other size. A refused table puts none there, and no size is ever taken off.
- The count and the hash total on file are those of each table that was accepted for that system and hour, and never change. If the table is of some entries, they're the number of those entries, and their hash total as described above.

These stop at the values that a line is written from. The wording is only tested, including `sent` or `unsent`, the figures and the order of the sizes. So is that a request sees every table that was confirmed before it began.

**Uploads**
- An accepted table is filed under the system and hour in its request, with the cells that arrived.
- Unless the store fails, a table that has arrived is refused exactly when it's early, damaged or in conflict with that system's own tables for the hour. So neither that answer nor its reason depends on what another system has sent.
- A true table isn't taken for a damaged one. If the larger of two tables is of some entries, the two are consistent exactly when the smaller is of those entries too. But a larger table can be false in a way that a smaller one can't show (see NOTES.md).
- No request changes or removes a saved table's cells, adds to them, or takes a table off the list that reports use. That's checked at each save too.

**Callers**
- A table is saved only for a system whose token was given on that connection, and found among SYSTEM_TOKENS under its name.
- A report, an overview or a reconciliation is made only if a token was given on that connection and found among AUDITOR_TOKENS.
- `SENT` is answered only after such a token, or after the token of the system that it names. A connection has no other way to read the tables.

These stop at the library's check of a token. That `main` hands the tokens and the chain to each connection is only tested.

### Checked at run time
- A saved table has all of its pages when it's read. If not, that request ends with no findings.

### Only tested
- That a small enough difference does decode. The loads at the top are measured with drawn identifiers: on 1,000 pairs of tables at each size up to 128 cells, on at least 100 up to 1,024, and on 1 to 10 above that.
- Reading a request's line, the settings and `summarize`'s input, and working out whether an hour has ended.
- That a caller with the right token is served, and that a damaged table is noticed.
- That no reply to a stranger or a system depends on another system's tables, over the whole server. Timing isn't covered.
- That a confirmed table survives a crash, a power loss or a failing disk, and that of two conflicting tables that race, just one is accepted.
- That the fullest reports fit in the memory given above, for chains of 3, 5 and 16 systems, and that an overview can go on for minutes while tables arrive, or meet larger ones than it began with.
- That a month of the fullest tables is reconciled in the memory given above while tables arrive, for three systems.
- That `SENT` lists a month of the largest tables in under a second, even during a reconciliation and uploads.
- The whole server, against plain lists in small drawn cases, and against plain sets of two million entries.

### Assumed
- That different sets of entries don't give the same table. That won't happen by chance. But the checksums have no key and are only added up, so someone who can choose identifiers can find such sets on purpose, in minutes for a small table.
- That a system has each identifier in just one hour. If not, a loss can pass for a delay, or an entry that turned up can be called missing.
- That the store's library saves and returns rows as it says.
- That a system's table is true to its own records, which the server can't tell.

The proofs say nothing of a request that panics, or runs out of time or memory, except that it can't get round the rules on callers and saved tables.
