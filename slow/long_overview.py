#!/usr/bin/env python3
"""Checks that an overview is answered however long it takes, while tables keep arriving.

New tables make the store merge its files, and an older snapshot then lasts only about a minute. A
month of the largest tables takes longer than that. So that this needs fewer of them, the server is
paused for most of each second.

It takes two minutes. Run it in an empty folder, with PROGRAM and PORT set as for test/'s scripts.
"""
import os
import signal
import sys
import time
from concurrent.futures import ThreadPoolExecutor

sys.path.insert(0, os.path.join(os.path.dirname(os.path.abspath(__file__)), "..", "test"))
from collector import ask, hour, send, server
from fullest import largest_table

HOURS = 96
SECONDS = 100
OVERVIEW = f"OVERVIEW {hour(0)} {hour(HOURS - 1)}"
FULL, EMPTY = largest_table(f"JE-{n}" for n in range(40_000)), largest_table([])

with server(memory="128M", chain=["branch", "core"]) as process, ThreadPoolExecutor(2) as pool:
    for number in range(HOURS):
        send("branch", number, FULL)
        send("core", number, EMPTY)

    start = time.monotonic()
    expected = ask(OVERVIEW)
    share = (time.monotonic() - start) / SECONDS
    assert [line.split()[:2] for line in expected] == [["differ", hour(number)] for number in range(HOURS)]

    start = time.monotonic()
    overview = pool.submit(ask, OVERVIEW)
    uploads = pool.submit(lambda: [send("branch", number, FULL) for number in range(1000, 1030)])
    while not overview.done():
        time.sleep(share)
        process.send_signal(signal.SIGSTOP)
        time.sleep(1 - share)
        process.send_signal(signal.SIGCONT)

    assert overview.result() == expected
    assert time.monotonic() - start > 75, "the overview was too quick to show anything"
    uploads.result()
