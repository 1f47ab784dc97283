#!/usr/bin/env python3
"""Checks that the largest reports are answered in the memory that README.md says they need."""
from collector import ask, hour, server, upload
from sender import table_request

CELLS = 65536
STRAYS = 49_000  # This is about as many as the largest table can name.


def cells_of(ids):
    return table_request("any", hour(0), CELLS, ids).split(b"\n", 1)[1]


EMPTY = cells_of([])
EARLY, LATE = (cells_of(f"{letter}{n:039}" for n in range(STRAYS)) for letter in "ab")

chain = [f"system-{n}" for n in range(16)]
with server(memory="388M", chain=chain):
    # Every pair differs as much as it can in all three hours, and in the longest kind of line.
    for at, system in enumerate(chain):
        for number, cells in enumerate([EARLY, EMPTY, LATE] if at % 2 else [EMPTY, LATE, EMPTY]):
            upload(system, f"TABLE {system} {hour(number)} {CELLS}\n".encode() + cells)

    # The first report fills the store's cache, which leaves less for the second.
    for _ in range(2):
        lines = ask(f"REPORT {hour(1)}")
        assert sum(line.startswith("delayed ") for line in lines) == STRAYS * (len(chain) - 1)
