#!/usr/bin/env python3
"""Checks that a reconciliation lists 200,000 entries and no more, in 128 MB, while tables arrive."""
import itertools
import shutil
from concurrent.futures import ThreadPoolExecutor

from collector import Refused, ask, hour, send, server
from sender import table_of

CELLS = 65536
AUDITORS = 6
EMPTY = table_of(CELLS, [])


def reconcile(first, last):
    try:
        return ask(f"RECONCILE {hour(first)} {hour(last)}")
    except Refused as refusal:
        return " ".join(refusal.args)


def heading(verdict, first, last, link, missing=0, late=0, delayed=0):
    hours = last - first + 1
    counts = f"missing={missing} extra=0 pending=0 late={late} delayed={delayed}"
    return f"{verdict} {hour(first)} {hour(last)} {link} hours={hours}/{hours} {counts}"


lost = {number: sorted(f"{number}-{n}" for n in range(1, 40_001)) for number in range(1, 6)}
with server(memory="128M", chain=["branch", "core"]):
    for number in range(10):
        send("branch", number, table_of(CELLS, {**lost, 6: ["a"]}.get(number, [])))
        send("core", number, EMPTY)

    assert reconcile(1, 6) == "ERR large"
    assert reconcile(1, 5) == [heading("open", 1, 5, "branch>core", missing=200_000)] + [
        f"missing {entry} branch>core sent={hour(number)}" for number, ids in lost.items() for entry in ids
    ]

shutil.rmtree("data")

# This takes the most memory: the first pair's 200,000 entries have the longest identifiers, and
# they're all held while both pairs' fullest tables are decoded.
batches = [[f"{letter}{n:039}" for n in range(count)] for letter, count in zip("abcdef", [49_000] * 4 + [4_000, 49_000])]
*outage, delay = [table_of(CELLS, ids) for ids in batches]
branch = {**dict(enumerate(outage, 1)), 12: delay}
core = {**dict(enumerate(outage, 7)), 13: delay, 16: table_of(CELLS, ["a"])}
branch[16] = core[16]
ledger = {**dict(enumerate(outage, 7)), 14: delay}
expected = [
    heading("clear", 1, 15, "branch>core", late=200_000, delayed=49_000),
    *(
        f"late {entry} branch>core sent={hour(number)} received={hour(number + 6)}"
        for number, ids in enumerate(batches[:5], 1)
        for entry in ids
    ),
    heading("clear", 1, 15, "core>ledger", delayed=49_000),
]

with server(memory="128M"), ThreadPoolExecutor(AUDITORS) as pool:
    for system, tables in (("branch", branch), ("core", core), ("ledger", ledger)):
        for number in range(17):
            send(system, number, tables.get(number, EMPTY))

    # The limit is on the whole reply. Hour 16 adds just one entry, and it's the second pair's.
    replies = pool.submit(lambda: [reconcile(1, 15), reconcile(1, 15), reconcile(1, 16)])
    for number in itertools.takewhile(lambda _: not replies.done(), range(100, 200)):
        send("branch", number, EMPTY)
    assert replies.result() == [expected, expected, "ERR large"]

    # These don't fit in memory together, so they have to take turns.
    assert list(pool.map(lambda _: reconcile(1, 15), range(AUDITORS))) == [expected] * AUDITORS
