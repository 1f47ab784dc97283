#!/usr/bin/env python3
"""Checks that overviews which began on small tables are answered when large ones arrive meanwhile."""
import time
from concurrent.futures import ThreadPoolExecutor

from collector import ask, hour, server, upload
from sender import table_request

AUDITORS = 5
SMALL_HOURS = range(300)
LARGE_HOURS = range(300, 304)


def table(cells, entries):
    ids = (f"{n:040}" for n in range(entries))
    return cells, table_request("any", hour(0), cells, ids).split(b"\n", 1)[1]


def send(numbers, sent, received):
    for number in numbers:
        for system, (cells, body) in (("branch", sent), ("core", received)):
            upload(system, f"TABLE {system} {hour(number)} {cells}\n".encode() + body)


SMALL = table(2048, 1300), table(2048, 0)
LARGE = table(65536, 49_000), table(65536, 0)

with server(memory="128M", chain=["branch", "core"]), ThreadPoolExecutor(AUDITORS) as pool:
    send(SMALL_HOURS, *SMALL)
    overviews = [pool.submit(ask, f"OVERVIEW {hour(0)} {hour(LARGE_HOURS[-1])}") for _ in range(AUDITORS)]
    time.sleep(0.2)
    send(LARGE_HOURS, *LARGE)

    for overview in overviews:
        lines = [" ".join(line.split()[:4]) for line in overview.result()]
        assert len(lines) == len(SMALL_HOURS) + len(LARGE_HOURS)
        for number in SMALL_HOURS:
            assert lines[number] == f"differ {hour(number)} branch>core entries=1300/0"

        # An overview may get to one of these hours before its tables do.
        for number in LARGE_HOURS:
            stages = [("waiting", "-/-"), ("waiting", "49000/-"), ("differ", "49000/0")]
            assert lines[number] in [f"{word} {hour(number)} branch>core entries={counts}" for word, counts in stages]
