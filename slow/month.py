#!/usr/bin/env python3
"""Checks that a month of the largest tables is reconciled in 128 MB, while more keep arriving.

The reply has as many entries as it may, with the longest identifiers, and they're held from the
first day on. Every later hour has as many delayed entries as a table can name, for both pairs.
Meanwhile, SENT has to list the month in under a second.

It takes about five minutes and 12 GB of disk. Run it in an empty folder, with PROGRAM and PORT set
as for test/'s scripts.
"""
import itertools
import os
import sys
import time
from concurrent.futures import ThreadPoolExecutor

sys.path.insert(0, os.path.join(os.path.dirname(os.path.abspath(__file__)), "..", "test"))
from collector import CHAIN, ask, hour, send, server
from fullest import CELLS, MONTH, STRAYS, Outage, heading, largest_table, longest_ids
from sender import hash_total

# Every system has these in every hour. They fill the cells, so that the store can't compress them.
COMMON = [os.urandom(20).hex() for _ in range(200_000)]
DELAYED = longest_ids("f")

outage, quiet, delay = Outage(COMMON), largest_table(COMMON), largest_table(COMMON + DELAYED)
even, odd = ({number: delay for number in range(start, MONTH + 2, 2)} for start in (12, 13))
tables = {
    "branch": {**outage.tables_by_hour("branch"), **even},
    "core": {**outage.tables_by_hour("core"), **odd},
    "ledger": {**outage.tables_by_hour("ledger"), **even},
}

expected = [
    heading("clear", 1, MONTH, "branch>core", late=200_000, delayed=STRAYS * len(even)),
    *outage.late_lines(),
    heading("clear", 1, MONTH, "core>ledger", delayed=STRAYS * len(even)),
]

totals = {
    table: f"entries={len(COMMON + ids)} total={hash_total(COMMON + ids)}"
    for table, ids in [(quiet, []), (delay, DELAYED), *zip(outage.tables, outage.batches)]
}


def check_on_file(system):
    start = time.monotonic()
    lines = ask(f"SENT {system} {hour(1)} {hour(MONTH)}")
    assert time.monotonic() - start < 1, "SENT was too slow"
    assert lines == [
        f"sent {hour(number)} {system} {totals[tables[system].get(number, quiet)]} cells={CELLS}"
        for number in range(1, MONTH + 1)
    ]


with server(memory="128M"), ThreadPoolExecutor(len(CHAIN) + 1) as pool:
    for number in range(MONTH + 2):
        for system in CHAIN:
            send(system, number, tables[system].get(number, quiet))

    start = time.monotonic()
    reply = pool.submit(ask, f"RECONCILE {hour(1)} {hour(MONTH)}")

    def keep_sending(system):
        for number in itertools.takewhile(lambda _: not reply.done(), range(1000, 1300)):
            send(system, number, quiet)
            check_on_file(system)
            time.sleep(1)

    list(pool.map(keep_sending, CHAIN))
    assert reply.result() == expected
    print(f"reconciled in {time.monotonic() - start:.0f} s")
