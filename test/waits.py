#!/usr/bin/env python3
"""Checks that a long request keeps no other waiting, in 128 MB and on the fullest tables.

slow/month_of_waits.sh runs it at full size, by giving the number of hours and of common entries.
"""
import itertools
import sys
import time
from concurrent.futures import ThreadPoolExecutor

from collector import CHAIN, ask, hour, send
from long_requests import LINKS, FullHours, promptly
from sender import table_of

saved = FullHours(*map(int, sys.argv[1:]))
UPLOADS = [saved.full_table] * 2 + [table_of(size, ["a"]) for size in (32768, 4096, 16)]
new_hours = itertools.count(1000)


def check_uploads_during(*questions):
    """Each system keeps filing until the replies, and none of its tables has to wait for those."""
    requests, expected = zip(*questions)
    with ThreadPoolExecutor(len(requests) + len(CHAIN)) as pool:
        replies = [pool.submit(ask, request) for request in requests]

        def count_uploads(system):
            for count, table in enumerate(itertools.cycle(UPLOADS)):
                time.sleep(min(3, saved.hours / 200))
                promptly(send, system, next(new_hours), table)
                if all(reply.done() for reply in replies):
                    return count

        assert all(pool.map(count_uploads, CHAIN)), f"the uploads waited for {requests}"
        assert tuple(reply.result() for reply in replies) == expected


def check_quick_overview():
    """An overview with hardly a table to decode doesn't wait for a long request at each of its hours."""
    request, expected = saved.reconciliation(saved.hours // 3)
    with ThreadPoolExecutor(1) as pool:
        reply = pool.submit(ask, request)
        assert len(promptly(ask, f"OVERVIEW {hour(-744)} {hour(-1)}")) == 744 * len(LINKS)
        assert not reply.done() and reply.result() == expected


with saved.server():
    check_uploads_during(saved.overview(saved.hours))

    # These don't fit in memory together, but each has to be answered, and not at the uploads' cost.
    check_uploads_during(*[saved.overview(saved.hours // 16)] * 6, *[saved.reconciliation(saved.hours // 16)] * 2)
    check_quick_overview()
