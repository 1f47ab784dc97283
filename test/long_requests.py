"""Sets up a server whose requests take a long time, for waits.py and abandoned.py."""
import contextlib
import os
import random
import time

from collector import CHAIN, hour, send, server
from fullest import CELLS, STRAYS, heading, largest_table

MAX_WAIT = 10
LINKS = [f"{upstream}>{downstream}" for upstream, downstream in zip(CHAIN, CHAIN[1:])]


def promptly(action, *arguments):
    start = time.monotonic()
    result = action(*arguments)
    assert time.monotonic() - start < MAX_WAIT, f"waited {time.monotonic() - start:.0f} s"
    return result


def has_strays(system, number):
    return (system == "core") == (number % 2 == 1)


class FullHours:
    """Hours in which each pair has as many delayed entries as a table can name."""

    def __init__(self, hours=96, common=0):
        """Every table also has `common` entries that all systems share."""
        self.hours, self.common = hours, common
        ids = [random.Random(n).randbytes(20).hex() for n in range(STRAYS + common)]
        self.full_table, self.quiet_table = largest_table(ids), largest_table(ids[STRAYS:])

    @contextlib.contextmanager
    def server(self):
        """Runs a server that has every hour's tables. They're sent unless an earlier script has left them."""
        is_new = not os.path.exists("data")
        with server(memory="128M"):
            for number in range(self.hours + 2 if is_new else 0):
                for system in CHAIN:
                    send(system, number, self.full_table if has_strays(system, number) else self.quiet_table)
            yield

    def overview(self, last):
        """The request for the hours from 1 to `last`, and its reply."""
        lines = [self.overview_line(link, number) for link in LINKS for number in range(1, last + 1)]
        return f"OVERVIEW {hour(1)} {hour(last)}", lines

    def overview_line(self, link, number):
        counts = "/".join(str(self.common + STRAYS * has_strays(system, number)) for system in link.split(">"))
        tally = f"missing=0 extra=0 delayed={STRAYS} pending=0"
        return f"differ {hour(number)} {link} entries={counts} cells={CELLS}/{CELLS} {tally}"

    def reconciliation(self, last):
        """The request for the hours from 1 to `last`, and its reply."""
        # Each even hour's strays are matched with the next one's, which leaves hour 1's for hour 0.
        lines = [heading("clear", 1, last, link, delayed=STRAYS * (last // 2 + 1)) for link in LINKS]
        return f"RECONCILE {hour(1)} {hour(last)}", lines
