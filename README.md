# Missing Journal Entry Finder

A TCP server that names the journal entries that went astray as they were copied down a chain of systems. Each system sends a small table that summarizes one hour's identifiers. The server subtracts neighbors' tables, and tells auditors which entries are missing, between which two systems, and which only crossed into an adjacent hour.

A table's size depends on how many differences it has to name, and not on how many entries there are. Count the delayed entries among those. Decoding is a matter of chance, and succeeds at least 99 times in 100 at these loads:

| Cells | 16 | 32 | 64 | 128 | 256 or more |
|-|-|-|-|-|-|
| Differences | 2 | 6 | 24 | 64 | two for every three cells |

So the default of 1,024 cells, which takes 56 KB, names 682. Small tables need the extra room: with two differences for every three cells, only about 57% of hours decode at 16 cells, 70% at 32 and 90% at 64.

## Try it
Build the program with `stet build`, and start the server. Real tokens should be 16 or more random bytes.

    export SYSTEM_TOKENS=branch:branch-token-for-a-demo,core:core-token-for-a-demo
    export AUDITOR_TOKENS=ann:ann-token-for-a-demo
    tmp/main serve --listen 127.0.0.1:7000 --chain branch,core --data data

Then, in bash, send three hours from each system, and ask about the middle one. `summarize` reads an identifier from each line, and prints the request that uploads their table.

    talk() { exec 3<> /dev/tcp/127.0.0.1/7000; { echo "$1"; cat; echo QUIT; } >&3; cat <&3; }
    send() { tmp/main summarize --system $1 --hour 2026-03-02T$2:00Z | talk "SYSTEM $1-token-for-a-demo"; }

    seq 1 1000 | send branch 08
    seq 1 1000 | send core 08
    seq 1001 1001000 | send branch 09
    seq 1001 1000999 | grep -vx 4711 | send core 09
    seq 1001001 1002000 | send branch 10
    seq 1001000 1002000 | send core 10
    echo REPORT 2026-03-02T09:00Z | talk "AUDITOR ann-token-for-a-demo"

The report is:

    OK 3
    differ 2026-03-02T09:00Z branch>core entries=1000000/999998 cells=1024/1024 missing=1 extra=0 delayed=1 pending=0
    delayed 1001000 branch>core sent=2026-03-02T09:00Z received=2026-03-02T10:00Z
    missing 4711 branch>core

The protocol isn't encrypted, so run it on a private network or through a TLS tunnel. Reports on the largest tables need about 128 MB of memory for three systems, and 20 MB more for each further one.

## The protocol
A request is a line of words. The reply is `OK`, or `OK n` and then n lines, or `ERR reason`, after which the server closes the connection. [src/rejection.stet](src/rejection.stet) explains each reason but `down`, which means that the store failed. After `ERR down`, `ERR busy` or no reply, send the request again, which is always safe.

| Request | Who | What it does |
|-|-|-|
| `SYSTEM token`, `AUDITOR token` | anyone | Signs in |
| `TABLE system hour cells` | that system | Uploads the table that follows the line, once the hour has ended. `OK` means that it's on disk |
| `REPORT hour` | an auditor | Gives a line for each pair of neighbors, followed by one for each entry that only one of them has |
| `OVERVIEW first last` | an auditor | Gives just the neighbors' lines, for each hour of up to 31 days |
| `QUIT` | anyone | Closes the connection |

| A pair's line begins | When |
|-|-|
| `agree` | Their tables are the same |
| `differ` | They differ, and every entry that only one has is named |
| `unresolved` | They differ by too much to decode. Both should send that hour again in a larger table |
| `mismatch` | They haven't sent tables of the same size, so nothing was compared |
| `waiting` | One or both haven't sent that hour |

| An entry's line begins | When |
|-|-|
| `missing` | The first system has it, and the second doesn't in that hour or either adjacent one |
| `extra` | The other way around |
| `delayed` | The other system has it in an adjacent hour |
| `pending` | It can't be classed until the hour after `needs=` has been sent and decoded |

### Tables
An identifier is 1 to 40 printable ASCII characters, with no spaces. A table has a power of two of cells, from 16 to 65,536. A cell is seven big-endian 64-bit words, which start at 0. For each different identifier, with `digest` as its SHA-256:

1. Make seven words: the number 1, the identifier padded with zero bytes to 40, and bytes 16 to 23 of `digest`.
2. For each quarter `q` of the table, from 0 to 3, read bytes `4q` to `4q + 3` of `digest` as a big-endian number `h`. Add the words, each modulo 2^64, to cell `q * cells/4 + h mod (cells/4)`.

[test/sender.py](test/sender.py) does this in ten lines.

## How sure you can be
**Proved,** for any two tables:
- They're compared exactly when their sizes and hours match.
- They're found to agree exactly when they're the same, so a difference that can't be decoded is never agreement.
- The entries that are named, each on its side, account for the whole difference in every cell.

**Also proved:**
- Each of those entries gets one finding. It's delayed exactly when an adjacent hour's decoded difference has it on the other side, and missing or extra only when both adjacent hours were decoded.
- A table is received, or a report or an overview is made, only after the caller's check has passed.
- No request changes or removes a saved table's cells. That's checked at each save too, and relies on the store's library.

**Only tested:**
- That a small enough difference does decode, and that tables are built as described above.
- That the right tables and hours are fetched for a comparison, and how its result is worded.
- Which callers pass the checks.
- That a confirmed table survives a crash, a power loss or a failing disk, and that a conflicting one is refused.
- The whole server, against plain sets of two million entries.

**Assumed:** that different sets of entries don't give the same table. That takes a collision of 64-bit checksums, which won't happen by chance. The server can't tell whether a system's table is true to its own records.
