"""Builds the fullest tables and the longest reply, for the scripts that test memory and time."""
from collector import hour
from sender import table_of

CELLS = 65536
STRAYS = 49_000  # This is about as many as the largest table can name.
MONTH = 31 * 24


def longest_ids(letter, count=STRAYS):
    return [f"{letter}{n:039}" for n in range(count)]


def largest_table(ids):
    return table_of(CELLS, ids)


def heading(verdict, first, last, link, missing=0, late=0, delayed=0):
    """A pair's first line, in a reconciliation whose hours were all decoded."""
    hours = last - first + 1
    counts = f"missing={missing} extra=0 pending=0 late={late} delayed={delayed}"
    return f"{verdict} {hour(first)} {hour(last)} {link} hours={hours}/{hours} {counts}"


class Outage:
    """The case that takes a reconciliation the most memory.

    Branch records 200,000 entries with the longest identifiers in hours 1 to 5, and the others get
    them six hours later. So they're all held while the later hours' tables are decoded.
    """

    def __init__(self, common=()):
        """Every table has the `common` entries too."""
        self.batches = [longest_ids(letter, count) for letter, count in zip("abcde", [STRAYS] * 4 + [4_000])]
        self.tables = [largest_table([*common, *ids]) for ids in self.batches]

    def tables_by_hour(self, system):
        return dict(enumerate(self.tables, 1 if system == "branch" else 7))

    def late_lines(self):
        return [
            f"late {entry} branch>core sent={hour(number)} received={hour(number + 6)}"
            for number, ids in enumerate(self.batches, 1)
            for entry in ids
        ]
