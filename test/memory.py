#!/usr/bin/env python3
"""Checks that the largest reports are answered in the memory that README.md says they need."""
import shutil

from collector import ask, hour, send, server
from fullest import MONTH, STRAYS, largest_table, longest_ids

EMPTY = largest_table([])
EARLY, LATE = (largest_table(longest_ids(letter)) for letter in "ab")


def check(systems, name_size):
    chain = [f"{n:0{name_size}}" for n in range(systems)]
    links = systems - 1
    with server(memory=f"{128 + 20 * (systems - 3)}M", chain=chain):
        # Every pair differs as much as it can in all three hours, and in the longest kind of line.
        for at, system in enumerate(chain):
            for number, table in enumerate([EARLY, EMPTY, LATE] if at % 2 else [EMPTY, LATE, EMPTY]):
                send(system, number, table)

        # The first report fills the store's cache, which leaves less for the second.
        for _ in range(2):
            lines = ask(f"REPORT {hour(1)}")
            assert len(set(lines)) == len(lines) == (1 + STRAYS) * links
            assert sum(line.startswith("delayed ") for line in lines) == STRAYS * links

    # An overview lists no entries, so these chains need no more for it, even over a month.
    with server(memory="128M", chain=chain):
        assert ask(f"OVERVIEW {hour(1)} {hour(1)}") == lines[:: 1 + STRAYS]
        assert ask(f"OVERVIEW {hour(2 - MONTH)} {hour(1)}")[MONTH - 1 :: MONTH] == lines[:: 1 + STRAYS]

    shutil.rmtree("data")


for systems, name_size in [(3, 64), (5, 64), (16, 8)]:
    check(systems, name_size)

# In a very long chain, the overview's own lines are what take the memory.
with server(memory=f"{128 + (200 - 16)}M", chain=[f"{n:064}" for n in range(200)]):
    assert len(set(ask(f"OVERVIEW {hour(1)} {hour(MONTH)}"))) == 199 * MONTH
