#!/usr/bin/env python3
"""Checks that overviews which began on small tables are answered when large ones arrive meanwhile."""
import time
from concurrent.futures import ThreadPoolExecutor

from collector import ask, hour, send, server
from fullest import largest_table, longest_ids
from sender import table_of

AUDITORS = 5
SMALL_HOURS = range(300)
LARGE_HOURS = range(300, 304)


def send_losses(numbers, sent, received):
    for number in numbers:
        send("branch", number, sent)
        send("core", number, received)


SMALL = table_of(2048, longest_ids("0", 1300)), table_of(2048, [])
LARGE = largest_table(longest_ids("0")), largest_table([])

with server(memory="128M", chain=["branch", "core"]), ThreadPoolExecutor(AUDITORS) as pool:
    send_losses(SMALL_HOURS, *SMALL)
    overviews = [pool.submit(ask, f"OVERVIEW {hour(0)} {hour(LARGE_HOURS[-1])}") for _ in range(AUDITORS)]
    time.sleep(0.2)
    send_losses(LARGE_HOURS, *LARGE)

    for overview in overviews:
        lines = [" ".join(line.split()[:4]) for line in overview.result()]
        assert len(lines) == len(SMALL_HOURS) + len(LARGE_HOURS)
        for number in SMALL_HOURS:
            assert lines[number] == f"differ {hour(number)} branch>core entries=1300/0"

        # An overview may get to one of these hours before its tables do.
        for number in LARGE_HOURS:
            stages = [("waiting", "-/-"), ("waiting", "49000/-"), ("differ", "49000/0")]
            assert lines[number] in [f"{word} {hour(number)} branch>core entries={counts}" for word, counts in stages]
