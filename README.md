# Missing Journal Entry Finder

A bank copies its journal entries down a chain of systems, say from `branch` to `core` and on to `ledger`. This TCP server tells an auditor which entries went astray, between which two systems, and which were only late. The systems don't have to send it their millions of entries, but only a small summary of each hour.

## How it works
Each entry has an *identifier*, such as `JE-4711`. When a UTC hour has ended, each system sums up the identifiers that it recorded in that hour in a *table*, and sends that to the server. A table is an invertible Bloom lookup table. It has a fixed number of *cells*, which is its *size*, and each cell holds a count and the sum of some of the identifiers.

The server subtracts the tables of each *pair* of neighbors in the chain. The entries that both have cancel out, and the server *decodes* what's left into the identifiers that only one has. If too much is left to decode, it calls the hour *unresolved*, and both systems can send a [larger table](#choosing-a-tables-size).

The program has two commands. `serve` runs the server, and `summarize` turns a system's list of identifiers into the request that uploads their table.

## Try it
Build the program, and start a server for two systems and one auditor. Each of them signs in with a token. Leave the server running once it says that it's listening.

    stet build
    export SYSTEM_TOKENS=branch:branch-token-for-a-demo,core:core-token-for-a-demo
    export AUDITOR_TOKENS=ann:ann-token-for-a-demo
    tmp/main serve --listen 127.0.0.1:7000 --chain branch,core --data data

Open bash in another terminal, in the same folder, and define two helpers. `talk` signs in, sends its input and prints the replies. `send` takes a system, an hour and that system's own count of the hour's entries. It reads an identifier from each line of its input, and uploads their table.

    talk() { exec 3<> /dev/tcp/127.0.0.1/7000; { echo "$1"; cat; echo QUIT; } >&3; cat <&3; }
    send() {
      tmp/main summarize --system $1 --hour 2026-03-02T$2:00Z --entries "$3" > tmp/request &&
        talk "SYSTEM $1-token-for-a-demo" < tmp/request
    }

**This `send` only prints the reply, and can succeed even after `ERR` or no reply. A real sender has to check that its table got `OK`.** That's the second `OK`, since the first is for signing in.

Now send three hours from each system, and ask about the middle one. Of branch's million entries for 09:00, core never gets 4711, and gets 1001000 an hour late.

    seq 1 1000 | send branch 08 1000
    seq 1 1000 | send core 08 1000
    seq 1001 1001000 | send branch 09 1000000
    seq 1001 1000999 | grep -vx 4711 | send core 09 999998
    seq 1001001 1002000 | send branch 10 1000
    seq 1001000 1002000 | send core 10 1001
    echo REPORT 2026-03-02T09:00Z | talk "AUDITOR ann-token-for-a-demo"

Each `send` prints `OK` twice. After the auditor's `OK` for signing in, the report is:

    OK 3
    differ 2026-03-02T09:00Z branch>core entries=1000000/999998 cells=1024/1024 missing=1 extra=0 delayed=1 pending=0
    delayed 1001000 branch>core sent=2026-03-02T09:00Z received=2026-03-02T10:00Z
    missing 4711 branch>core

`OK 3` says that three lines follow. The first says that the pair's tables differ, and each of the others names an entry. [The protocol](#the-protocol) explains every kind of line.

## Reconciling an outage
A report looks no further than the adjacent hours, so after an outage it calls the replayed entries `missing` in one hour and `extra` in another. `RECONCILE` follows them through a range of up to 31 days. To go on with the example, say that core is down at 12:00, and gets that hour's entries at 15:00, but for one:

    for hour in 11 13 14 15 16; do send branch $hour 0 < /dev/null; done
    for hour in 11 12 13 14 16; do send core $hour 0 < /dev/null; done
    seq 2000001 2000003 | send branch 12 3
    seq 2000001 2000002 | send core 15 2
    echo RECONCILE 2026-03-02T12:00Z 2026-03-02T15:00Z | talk "AUDITOR ann-token-for-a-demo"

The reply is:

    OK 4
    open 2026-03-02T12:00Z 2026-03-02T15:00Z branch>core hours=4/4 missing=1 extra=0 pending=0 late=2 delayed=0
    missing 2000003 branch>core sent=2026-03-02T12:00Z
    late 2000001 branch>core sent=2026-03-02T12:00Z received=2026-03-02T15:00Z
    late 2000002 branch>core sent=2026-03-02T12:00Z received=2026-03-02T15:00Z

**`missing` and `extra` are relative to the range, so a wider range may find the match.** Here, one that ended at 14:00 would call all three missing.

## Seeing what's on file
`SENT system first last` gives a line for each hour of up to 31 days. An auditor may ask about any system in the chain, and a system only about itself. To go on with the example:

    echo SENT core 2026-03-02T15:00Z 2026-03-02T17:00Z | talk "SYSTEM core-token-for-a-demo"

The reply is:

    OK 3
    sent 2026-03-02T15:00Z core entries=2 total=d0fa9420bb98c24e cells=1024
    sent 2026-03-02T16:00Z core entries=0 total=0000000000000000 cells=1024
    unsent 2026-03-02T17:00Z core

An hour is `sent` once a table for it has been accepted, even an empty one. `entries=` is its count, and `cells=` has all of its sizes, smallest first. A table that arrives during the request may show or not.

### The hours that are still to be sent
These are the `unsent` ones. An hour that hasn't ended is `unsent` too, and its table would get `ERR early`, so end the range at the last hour that has. This prints that day's hours from 00:00 to 07:00, and from 17:00 on:

    echo SENT core 2026-03-02T00:00Z 2026-03-02T23:00Z | talk "SYSTEM core-token-for-a-demo" > tmp/reply
    awk -v arrived="$(wc -l < tmp/reply)" '
      NR == 2 && $1 == "OK" { is_whole = (arrived + 0 == $2 + 2) }
      $1 == "unsent" { hours = hours $2 "\n" }
      $1 == "ERR" { print > "/dev/stderr" }
      END {
        if (!is_whole) { print "the whole reply did not arrive" > "/dev/stderr"; exit 1 }
        printf "%s", hours
      }' tmp/reply

The reply is whole if both `OK` lines and as many more as the second one gives have arrived, each with its line break. If not, the command prints no hours, says so on standard error, and exits with 1.

A `sent` hour may still be needed at another size, if an auditor finds it `unresolved` or a `mismatch`.

### An export's hash total
An *export* is the list of identifiers that a system gives to `summarize`. A `sent` line lets you check one against what's on file. Its `total=` is the hour's *hash total*, which is the same at every size. Take bytes 16 to 23 of each different identifier's SHA-256, counting from 0, as a big-endian number. Add these modulo 2^64, and write the sum as 16 lower-case hexadecimal digits. This does that for an export with an identifier on each line:

    hash_total() {
      python3 -c '
    import hashlib, sys
    ids = set(sys.stdin.buffer.read().decode("utf-8-sig").split())
    total = sum(int.from_bytes(hashlib.sha256(entry.encode()).digest()[16:24], "big") for entry in ids)
    print(f"entries={len(ids)} total={total % 2**64:016x}")'
    }

    seq 2000001 2000002 | hash_total

It prints `entries=2 total=d0fa9420bb98c24e`, as on core's line for 15:00. If either figure differs, the table isn't of that list. If both match, a wrong list is all but ruled out, unless it was made on purpose: the total has no key, so someone who can choose identifiers or forge a table can match it.

## Choosing a table's size
A table's size depends on how many differences it has to name, and not on how many entries there are. Count the delayed entries among those. `summarize --cells` sets the size, and neighbors have to send the same one. Decoding is a matter of chance, and succeeds at least 99 times in 100 at these loads:

| Cells | 16 | 32 | 64 | 128 | 256 or more |
|-|-|-|-|-|-|
| Differences | 2 | 6 | 24 | 64 | two for every three cells |

So the default of 1,024 cells, which takes 56 KB, names 682. Small tables need the extra room: with two differences for every three cells, only about 57% of hours decode at 16 cells, 70% at 32 and 90% at 64.

The largest table has 65,536 cells. An hour with more than about 50,000 differences, counting the delayed entries at both ends, is too much for it. That hour is unresolved for good, and the entries that differ in the hours beside it may stay `pending`.

## Stopping a failed export
An accepted table stands for good, so `summarize` has to stop a failed export before it's sent. With `--entries N`, it prints a table only if it read exactly N different identifiers, which is the figure that a report shows after `entries=`. Blank lines and repeats don't count. Without `--entries`, it refuses an input that has no identifier. With or without it, the last identifier has to be followed by LF or CR LF, since nothing else shows that it's whole. A refusal exits with 1, says why on standard error, and prints nothing on standard output. A count that isn't a whole number, 0 or more, exits with 2.

To send an hour that had no entries, give `--entries 0` and an empty input. In the example above, that's `send core 07 0 < /dev/null`.

The check has limits:
- The count has to come from the system's records, and not from the export. One that's taken from the export agrees with it however early it stopped.
- Without `--entries`, a partial export isn't noticed.
- **A filter that adds the missing line break hides a cut inside the last line.** `grep`, `sort` and `awk` all do. So give `summarize` the export itself, or check that it ends with a line break before you filter it.
- A wrong list of the right length isn't noticed. Once it has been sent, its [hash total](#an-exports-hash-total) can show that it's wrong.
- The server makes no such check, and accepts an empty table. So a sender that doesn't use `summarize` needs its own.

## Running the server
`--chain` lists the systems in order. SYSTEM_TOKENS and AUDITOR_TOKENS each hold `name:token` pairs, with commas between them. Real tokens should be 16 or more random bytes. **The protocol isn't encrypted,** so run it on a private network or through a TLS tunnel.

### The data folder
The server keeps every table in the folder that `--data` names.
- **A mistyped `--data` starts an empty store, unless `DATA_THERE=1` is set.** With that environment variable, the server exits with 2 instead. So set it once the folder has been created.
- **A plain copy of the folder is a backup if it's made while the server is stopped.** A running server's copy may be refused as damaged.
- **Sending a table again doesn't mend damage on the disk,** and that upload may get no reply.
- Only one server can use a folder at a time. A second one exits with 3.

### Memory and time
These figures are for the largest tables, with as many differences as they can name.

| Request | Memory that the server needs | Time for a month |
|-|-|-|
| `REPORT` | About 128 MB for three systems, and 20 MB more for each further one | It covers just one hour |
| `OVERVIEW` | 128 MB for up to 16 systems, and 1 MB more for each further one | Up to about a minute for each pair |
| `RECONCILE` | 128 MB for three systems, even for the longest reply, and while they upload a table a second each | Up to about a minute for each pair |
| `SENT` | Hardly any, since it reads no table's cells | Well under a second |

The figure for `RECONCILE` is with a month of such tables saved, which is 9 GB. The store's indexes grow, and with 37 GB it took 160 MB. Its reply begins only when all pairs are done.

Uploads and reports go ahead between an overview's hours, so an upload of any size gets `OK` within 10 seconds. With as little memory as above, large overviews run one at a time, large reconciliations take turns, and a crowd of large reports may get `ERR busy`. With too little memory, or a flood of uploads, a reconciliation may get `ERR busy` partway through, and an upload may be cut off.

## The protocol
A request is a line of words, and an hour is written as in `2026-03-02T09:00Z`. The reply is `OK`, or `OK n` and then n lines, or `ERR reason`, after which the server closes the connection. [src/rejection.stet](src/rejection.stet) explains each reason but `down`, which means that the store failed. After `ERR down`, `ERR busy` or no reply, send the request again, which is always safe.

**Keep your side of the connection open until a long reply has come.** The server can't tell a caller who has gone from one who has only closed its sending side, as `nc -N` does, so it has one rule for both. Such a caller's overview or reconciliation gets its reply if it's the only request. But it keeps no other request waiting for more than 10 seconds, and may get `ERR busy` instead, with no findings.

| Request | Who | What it does |
|-|-|-|
| `SYSTEM token`, `AUDITOR token` | anyone | Signs in |
| `TABLE system hour cells` | that system | Uploads the table that follows the line, once the hour has ended. `OK` means that it's on disk |
| `REPORT hour` | an auditor | Gives a line for each pair of neighbors, followed by one for each entry that only one of them has |
| `OVERVIEW first last` | an auditor | Gives just the neighbors' lines, for each hour of up to 31 days |
| `RECONCILE first last` | an auditor | Matches each pair's entries over up to 31 days, as [below](#reconciliations) |
| `SENT system first last` | that system, or an auditor | Says what's on file for each hour of up to 31 days, as [above](#seeing-whats-on-file) |
| `QUIT` | anyone | Closes the connection |

| A pair's line begins | When |
|-|-|
| `agree` | Their tables are the same |
| `differ` | They differ, and every entry that only one has is named |
| `unresolved` | They differ by too much to decode. Both should send that hour again in a larger table |
| `mismatch` | They haven't sent tables of the same size, so nothing was compared |
| `waiting` | One or both haven't sent that hour |

| An entry's line begins | When |
|-|-|
| `missing` | The first system has it, and the second doesn't in that hour or either adjacent one |
| `extra` | The other way around |
| `delayed` | The other system has it in an adjacent hour |
| `pending` | It can't be classed until the hour after `needs=` has been sent and decoded |

### Reconciliations
Each pair is reconciled separately, from the entries that its reports name. One that only the first system has in some hour is a *sending*, and one that only the second has is an *arrival*. An hour is *decoded* if it's `agree` or `differ`. A match is a sending and an arrival of the same identifier, and neither is used twice.

1. Those in adjacent hours are matched, whichever came first, earliest hours first. These are `delayed`. The hours just before and after the range take part in this step only.
2. Each arrival that's left, earliest first, is matched with the earliest sending that's left before it. These are `late`.
3. A sending that's still left is `missing`, and an arrival is `extra`. But it's `pending` if an hour that could hold its match isn't decoded. Those are the two adjacent to its own, and the range's later hours for a sending, or its earlier hours for an arrival. `needs=` gives the latest that isn't decoded.

Each pair begins with a line of counts, in which a match counts once:

    VERDICT first last a>b hours=DECODED/ALL missing=N extra=N pending=N late=N delayed=N

The verdict is `incomplete` if any hour of the range isn't decoded, else `open` if anything is missing, extra or pending, and else `clear`. Next comes an overview's line for each hour that isn't decoded. Then come the entries, by kind in this order, then by their first hour, and then by identifier:

    missing ID a>b sent=HOUR
    extra ID a>b received=HOUR
    pending ID a>b only=SYSTEM hour=HOUR needs=HOUR
    late ID a>b sent=HOUR received=HOUR

If the whole reply would list more than 200,000 entries, it's `ERR large` instead. Delayed entries aren't listed, and have no limit.

### Tables
An identifier is 1 to 40 printable ASCII characters, with no spaces. A table has a power of two of cells, from 16 to 65,536. A cell is seven big-endian 64-bit words, which start at 0. For each different identifier, with `digest` as its SHA-256:

1. Make seven words: the number 1, the identifier padded with zero bytes to 40, and bytes 16 to 23 of `digest`.
2. For each quarter `q` of the table, from 0 to 3, read bytes `4q` to `4q + 3` of `digest` as a big-endian number `h`. Add the words, each modulo 2^64, to cell `q * cells/4 + h mod (cells/4)`.

[test/sender.py](test/sender.py) does this in ten lines.

A table gets `ERR damaged` if its quarters don't all have the same sum, or if any cell's first word is 2^32 or more, as it is with little-endian words. Other slips can get `OK`, and then stand for good. In particular, **the server can't tell if a `TABLE` line gives too small a size.** It reads only that many cells, which may well pass for an empty table. So before a new sender sends anything, compare its bytes with those that `summarize` prints for the same entries.

## How sure you can be
### Proved
The proofs cover what the program works out, and not the text that it reads and writes. So a rule below about a reply is proved of the facts that its lines are written from. Putting those into words and sending them is [only tested](#only-tested).

**Tables**
- A table that's built by adding identifiers has the cells described above. An identifier or a table that's encoded and read back is unchanged.
- Two tables are compared exactly when their sizes and hours match.
- They agree exactly when they're the same, so a difference that can't be decoded is never agreement. Tables of the same entries agree, in whatever order those were added.
- The entries that are named account for the whole difference. If each system added those that it's said to lack, the two would have the same table.

**Summarizing**
- The table that's printed has each different identifier that was read, once. Each came from a line that ended in LF or CR LF.
- With `--entries N`, it's printed only if exactly N different identifiers were read, and its own count is N.
- An empty table is printed only with `--entries 0`.
- A list of valid identifiers isn't refused if its count is right, or if no count is given and it isn't empty.

**Reports**
- A report covers each pair of neighbors in order, for the hour that was asked for. An overview does so for each of its hours.
- A pair's result comes from those two systems' tables for that hour, as they were saved at some time during the request.
- It comes from the smallest size that both have sent and that decodes. So once an hour has decoded, no larger table changes which entries are named, even a forged one.
- A pair is `unresolved` only if no size that both have sent decodes. It's `waiting` or a `mismatch` only if they have no size in common.
- Each named entry gets one finding. It's `delayed` exactly when the hour before or after was decoded and only the other system has the entry there, and the finding says which hour. It's `missing` or `extra` only if both of those hours were decoded.

**Reconciliations**
- A reconciliation covers each pair in order, for the range that was asked for. It uses one result for each pair and hour, which comes from the saved tables as a report's does.
- Every sending and arrival in the range's decoded hours is accounted for exactly once: in a delayed match, or in one listed entry. No other entry is listed.
- A pair is `clear` only if every hour of the range was decoded, and every sending and arrival in it has a match of its own.
- Entries are matched and classed by the [three steps](#reconciliations) above, including the hour that a pending one needs. The delayed matches are counted exactly.
- No reply lists more than 200,000 entries.

**What's on file**
- `SENT` covers each hour of the range in order, for the system that was asked for. Each line comes from what was on file for that system and hour, at one moment during the request.
- Accepting a table puts its size on file for its system and hour, and no other size. One that's early, damaged or in conflict puts none there, and no size is ever taken off.
- The count and the hash total on file are those of every table that was accepted for that system and hour, and never change. For a table that was built from a list, they're that list's count and hash total.

**Uploads**
- An accepted table is filed under the system and hour in its request, with the cells that arrived.
- The check that files a table refuses it exactly when it's early, damaged or in conflict with that system's own tables for the hour. That nothing else refuses it, and that the sender gets `OK` only if it was accepted, are only tested. After `ERR down` or no reply, it may or may not have been accepted.
- No table is accepted with a cell that counts 2^32 entries or more. One that was built correctly from fewer entries than that is never called damaged.
- If the larger of a system's two tables was built from a list, the two conflict exactly when the smaller isn't that list's table too. But a larger table can be false in a way that a smaller one can't show (see NOTES.md).
- No request changes or removes a saved table, or takes it off the list that reports use. That's checked at each save too.

**Callers**
- A table is saved only for a system whose own token, from SYSTEM_TOKENS, was given on that connection.
- A report, an overview or a reconciliation is made only if a token from AUDITOR_TOKENS was given on that connection.
- `SENT` is answered only after an auditor's token, or the token of the system that it names.
- The only other request that reads what's saved is an upload. That it tells the sender nothing about another system's tables is only tested.

**Memory**
- A request compares two tables only after it has reserved memory for their size, even if they arrived after it began. That the amount is enough is only tested.

### Checked at run time
- A saved table has all of its pages when it's read. If not, that request ends with no findings.

### Only tested
Tests check each of these, but no proof does.

**Answers**
- A small enough difference does decode. The [loads above](#choosing-a-tables-size) are measured with drawn identifiers: on 1,000 pairs of tables at each size up to 128 cells, on at least 100 up to 1,024, and on 1 to 10 above that.
- The program correctly reads a request's line, the settings and every line of `summarize`'s input, and works out whether an hour has ended.
- `summarize` refuses a last line with no line break, and doesn't just skip it. The `TABLE` line that it prints is right, and so are its messages and exit codes.
- Every reply has the right words (including `sent` or `unsent`), counts, hash totals, sizes and hours, and every line is sent, in order.
- A reconciliation is `clear` whenever it should be, otherwise gets the right verdict, and lists the hours that aren't decoded. A reply within the limit isn't refused.
- A request sees every table that was confirmed before it began.
- The whole server gives the answers that plain lists do in small drawn cases, and that plain sets of two million entries do.
- The examples on this page print what's shown, and the command for the hours still to send gives them only from a whole reply.

**Callers and saved tables**
- Each connection is given the server's tokens and chain, and a caller with the right token is served.
- No reply to a stranger or a system depends on another system's tables, over the whole server. Timing isn't covered.
- A damaged table is noticed, and of two conflicting tables that race, just one is accepted.
- A confirmed table survives a crash, a power loss or a failing disk, and is in a copy of the stopped server's folder.

**Memory and time**
- The fullest reports fit in the [memory given above](#memory-and-time), for chains of 3, 5 and 16 systems. An overview can go on for minutes while tables arrive, or meet larger ones than it began with.
- A month of the fullest tables is reconciled in that memory while tables arrive, for three systems.
- Uploads get `OK` within 10 seconds during a month's overview of those tables.
- A request whose caller has closed its side gives way within 10 seconds, gives no findings if it does, changes no other request's, and is answered if it's alone.
- `SENT` lists a month of the largest tables in under a second, even during a reconciliation and uploads.

### Assumed
The rules above take these for granted.
- Different sets of entries don't give the same table. It won't happen by chance. But the checksums have no key and are only added up, so someone who can choose identifiers can find such sets on purpose, in under a minute for the smallest table.
- A system has each identifier in just one hour. If not, a loss can pass for a delay, or an entry that turned up can be called missing.
- The libraries check a token, and save and return rows, as they say.
- A system's table is true to its own records, which the server can't tell.

The proofs say nothing of a request that panics, or runs out of time or memory, except that it can't get round the rules on callers and saved tables.
