#!/usr/bin/env python3
"""Checks that a long request keeps no other waiting, in 128 MB and on the fullest tables.

slow/month_of_waits.sh runs it at full size, by giving the number of hours and of common entries.
"""
import contextlib
import itertools
import os
import random
import sys
import time
from concurrent.futures import ThreadPoolExecutor

from collector import CHAIN, ask, hour, send, server
from fullest import CELLS, STRAYS, heading, largest_table
from sender import table_of

HOURS, COMMON = map(int, sys.argv[1:] or (96, 0))
MAX_WAIT = 10
LINKS = [f"{upstream}>{downstream}" for upstream, downstream in zip(CHAIN, CHAIN[1:])]


def has_strays(system, number):
    return (system == "core") == (number % 2 == 1)


def overview_line(link, number):
    counts = "/".join(str(COMMON + STRAYS * has_strays(system, number)) for system in link.split(">"))
    tally = f"missing=0 extra=0 delayed={STRAYS} pending=0"
    return f"differ {hour(number)} {link} entries={counts} cells={CELLS}/{CELLS} {tally}"


def overview(last):
    """The request for the hours from 1 to `last`, and its reply."""
    lines = [overview_line(link, number) for link in LINKS for number in range(1, last + 1)]
    return f"OVERVIEW {hour(1)} {hour(last)}", lines


def reconciliation(last):
    # Each even hour's strays are matched with the next one's, which leaves hour 1's for hour 0.
    lines = [heading("clear", 1, last, link, delayed=STRAYS * (last // 2 + 1)) for link in LINKS]
    return f"RECONCILE {hour(1)} {hour(last)}", lines


ids = [random.Random(n).randbytes(20).hex() for n in range(STRAYS + COMMON)]
FULL, QUIET = largest_table(ids), largest_table(ids[STRAYS:])
UPLOADS = [FULL, FULL, *(table_of(size, ["a"]) for size in (32768, 4096, 16))]
new_hours = itertools.count(1000)


@contextlib.contextmanager
def full_server():
    """Runs a server that has every hour's tables. They're sent unless an earlier script has left them."""
    is_new = not os.path.exists("data")
    with server(memory="128M"):
        for number in range(HOURS + 2 if is_new else 0):
            for system in CHAIN:
                send(system, number, FULL if has_strays(system, number) else QUIET)
        yield


def promptly(action, *arguments):
    start = time.monotonic()
    result = action(*arguments)
    assert time.monotonic() - start < MAX_WAIT, f"waited {time.monotonic() - start:.0f} s"
    return result


def check_uploads_during(*questions):
    """Each system keeps filing until the replies, and none of its tables has to wait for those."""
    requests, expected = zip(*questions)
    with ThreadPoolExecutor(len(requests) + len(CHAIN)) as pool:
        replies = [pool.submit(ask, request) for request in requests]

        def count_uploads(system):
            for count, table in enumerate(itertools.cycle(UPLOADS)):
                time.sleep(min(3, HOURS / 200))
                promptly(send, system, next(new_hours), table)
                if all(reply.done() for reply in replies):
                    return count

        assert all(pool.map(count_uploads, CHAIN)), f"the uploads waited for {requests}"
        assert tuple(reply.result() for reply in replies) == expected


def check_quick_overview():
    """An overview with hardly a table to decode doesn't wait for a long request at each of its hours."""
    request, expected = reconciliation(HOURS // 3)
    with ThreadPoolExecutor(1) as pool:
        reply = pool.submit(ask, request)
        assert len(promptly(ask, f"OVERVIEW {hour(-744)} {hour(-1)}")) == 744 * len(LINKS)
        assert not reply.done() and reply.result() == expected


if __name__ == "__main__":
    with full_server():
        check_uploads_during(overview(HOURS))

        # These don't fit in memory together, but each has to be answered, and not at the uploads' cost.
        check_uploads_during(*[overview(HOURS // 16)] * 6, *[reconciliation(HOURS // 16)] * 2)
        check_quick_overview()
