#!/usr/bin/env python3
"""Checks that a request whose caller has closed its side keeps no other waiting.

slow/month_of_waits.sh runs it at full size, by giving the number of hours and of common entries.
"""
import socket
import struct
import sys
import time
from concurrent.futures import ThreadPoolExecutor

from collector import AUDITOR, ask, half_close, hour, send, sign_in
from long_requests import FullHours, promptly

BUSY = ["ERR busy"]
saved = FullHours(*map(int, sys.argv[1:]))


def begin(request):
    """Sends an auditor's request, and returns the connection."""
    connection = sign_in(AUDITOR)
    connection.sendall(f"{request}\n".encode())
    return connection


def ask_half_closed(request):
    return half_close(sign_in(AUDITOR), f"{request}\n".encode())


def whole(lines):
    return [f"OK {len(lines)}", *lines]


def abandon_thrice(request):
    """One caller hangs up, one does so after more requests, and one resets its connection."""
    for more, resets in (("", False), (f"\n{request}\nQUIT", False), ("", True)):
        with begin(request + more) as connection:
            time.sleep(saved.hours / 150)
            connection.setsockopt(socket.SOL_SOCKET, socket.SO_LINGER, struct.pack("ii", resets, 0))


with saved.server(), ThreadPoolExecutor(2) as pool:
    short_requests = [f"RECONCILE {hour(5)} {hour(5)}", f"REPORT {hour(5)}", f"OVERVIEW {hour(5)} {hour(5)}"]
    when_idle = {request: ask(request) for request in short_requests}

    for long_request, _ in (saved.reconciliation(saved.hours), saved.overview(saved.hours)):
        abandon_thrice(long_request)
        promptly(send, "core", 900, saved.full_table)
        for request in short_requests:
            assert promptly(ask, request) == when_idle[request], (long_request, request)

    # A request gives way even if the other only shares its time, and it then gives no findings.
    given_up = pool.submit(ask_half_closed, saved.overview(saved.hours)[0])
    time.sleep(0.5)
    request, expected = saved.reconciliation(saved.hours // 2)
    answered = pool.submit(ask, request)
    assert promptly(given_up.result) == BUSY
    assert answered.result() == expected

    # By itself it's answered, and so it is if the only other is an earlier one that was abandoned.
    abandon_thrice(saved.overview(saved.hours)[0])
    request, expected = saved.reconciliation(saved.hours)
    assert ask_half_closed(request) == whole(expected)

    # A connection that's between requests doesn't count as another, and nor does one that was refused.
    assert ask_half_closed(f"SENT vault {hour(0)} {hour(0)}") == ["ERR system"]
    with begin(f"SENT core {hour(0)} {hour(0)}"):
        request, expected = saved.overview(saved.hours // 2)
        assert ask_half_closed(request) == whole(expected)
