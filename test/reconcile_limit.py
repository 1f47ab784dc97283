#!/usr/bin/env python3
"""Checks that a reconciliation lists 200,000 entries and no more, in 128 MB, while tables arrive."""
import itertools
import shutil
from concurrent.futures import ThreadPoolExecutor

from collector import Refused, ask, hour, send, server
from fullest import STRAYS, Outage, heading, largest_table, longest_ids

AUDITORS = 6
EMPTY = largest_table([])


def reconcile(first, last):
    try:
        return ask(f"RECONCILE {hour(first)} {hour(last)}")
    except Refused as refusal:
        return " ".join(refusal.args)


lost = {number: sorted(f"{number}-{n}" for n in range(1, 40_001)) for number in range(1, 6)}
with server(memory="128M", chain=["branch", "core"]):
    for number in range(10):
        send("branch", number, largest_table({**lost, 6: ["a"]}.get(number, [])))
        send("core", number, EMPTY)

    assert reconcile(1, 6) == "ERR large"
    assert reconcile(1, 5) == [heading("open", 1, 5, "branch>core", missing=200_000)] + [
        f"missing {entry} branch>core sent={hour(number)}" for number, ids in lost.items() for entry in ids
    ]

shutil.rmtree("data")

# After the outage, each pair has a full table of delayed entries to decode.
outage, delay, just_a = Outage(), largest_table(longest_ids("f")), largest_table(["a"])
branch = {**outage.tables_by_hour("branch"), 12: delay, 16: just_a}
core = {**outage.tables_by_hour("core"), 13: delay, 16: just_a}
ledger = {**outage.tables_by_hour("ledger"), 14: delay}
expected = [
    heading("clear", 1, 15, "branch>core", late=200_000, delayed=STRAYS),
    *outage.late_lines(),
    heading("clear", 1, 15, "core>ledger", delayed=STRAYS),
]

with server(memory="128M"), ThreadPoolExecutor(AUDITORS) as pool:
    for system, tables in (("branch", branch), ("core", core), ("ledger", ledger)):
        for number in range(17):
            send(system, number, tables.get(number, EMPTY))

    # The limit is on the whole reply. Hour 16 adds just one entry, and it's the second pair's.
    replies = pool.submit(lambda: [reconcile(1, 15), reconcile(1, 15), reconcile(1, 16)])
    for number in itertools.takewhile(lambda _: not replies.done(), range(100, 200)):
        send("branch", number, EMPTY)
    assert replies.result() == [expected, expected, "ERR large"]

    # These don't fit in memory together, so they have to take turns.
    assert list(pool.map(lambda _: reconcile(1, 15), range(AUDITORS))) == [expected] * AUDITORS
