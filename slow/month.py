#!/usr/bin/env python3
"""Checks that a month of the largest tables is reconciled in 128 MB, while more keep arriving.

The reply has as many entries as it may, with the longest identifiers, and they're held from the
first day on. Every later hour has as many delayed entries as a table can name, for both pairs.
Meanwhile, SENT has to list the month in under a second.

It takes about five minutes and 12 GB of disk. Run it in an empty folder, with PROGRAM and PORT set
as for test/'s scripts.
"""
import itertools
import os
import sys
import time
from concurrent.futures import ThreadPoolExecutor

sys.path.insert(0, os.path.join(os.path.dirname(os.path.abspath(__file__)), "..", "test"))
from collector import CHAIN, ask, hour, send, server
from sender import hash_total, table_of

CELLS = 65536
MONTH = 31 * 24
STRAYS = 49_000

# Every system has these in every hour. They fill the cells, so that the store can't compress them.
COMMON = [os.urandom(20).hex() for _ in range(200_000)]


batches = [[f"{letter}{n:039}" for n in range(count)] for letter, count in zip("abcdef", [STRAYS] * 4 + [4_000, STRAYS])]
quiet, *outage, delay = [table_of(CELLS, COMMON + ids) for ids in [[]] + batches]
even, odd = ({number: delay for number in range(start, MONTH + 2, 2)} for start in (12, 13))
tables = {
    "branch": {**dict(enumerate(outage, 1)), **even},
    "core": {**dict(enumerate(outage, 7)), **odd},
    "ledger": {**dict(enumerate(outage, 7)), **even},
}


def heading(link, late):
    counts = f"missing=0 extra=0 pending=0 late={late} delayed={STRAYS * len(even)}"
    return f"clear {hour(1)} {hour(MONTH)} {link} hours={MONTH}/{MONTH} {counts}"


late = [
    f"late {entry} branch>core sent={hour(number)} received={hour(number + 6)}"
    for number, ids in enumerate(batches[:5], 1)
    for entry in ids
]

totals = {
    cells: f"entries={len(COMMON + ids)} total={hash_total(COMMON + ids)}"
    for cells, ids in zip([quiet, *outage, delay], [[]] + batches)
}


def check_on_file(system):
    start = time.monotonic()
    lines = ask(f"SENT {system} {hour(1)} {hour(MONTH)}")
    assert time.monotonic() - start < 1, "SENT was too slow"
    assert lines == [
        f"sent {hour(number)} {system} {totals[tables[system].get(number, quiet)]} cells={CELLS}"
        for number in range(1, MONTH + 1)
    ]


with server(memory="128M"), ThreadPoolExecutor(len(CHAIN) + 1) as pool:
    for number in range(MONTH + 2):
        for system in CHAIN:
            send(system, number, tables[system].get(number, quiet))

    start = time.monotonic()
    reply = pool.submit(ask, f"RECONCILE {hour(1)} {hour(MONTH)}")

    def keep_sending(system):
        for number in itertools.takewhile(lambda _: not reply.done(), range(1000, 1300)):
            send(system, number, quiet)
            check_on_file(system)
            time.sleep(1)

    list(pool.map(keep_sending, CHAIN))
    assert reply.result() == [heading("branch>core", len(late)), *late, heading("core>ledger", 0)]
    print(f"reconciled in {time.monotonic() - start:.0f} s")
