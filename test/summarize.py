#!/usr/bin/env python3
"""Checks that `summarize` writes the same bytes as a sender in another language."""
import os
import subprocess

from sender import table_of, table_request

HOUR = "2027-01-05T09:00Z"


def summarize(text, hour=HOUR, cells=16, entries=None):
    command = [os.environ["PROGRAM"], "summarize", "--system", "core", "--hour", hour, "--cells", str(cells)]
    if entries is not None:
        command += ["--entries", str(entries)]
    return subprocess.run(command, input=text.encode(), capture_output=True, timeout=30)


def expected_request(cells, ids):
    return table_request("core", HOUR, table_of(cells, ids))


ids = [f"JE-{n}" for n in range(5000)] + ["~" * size for size in range(1, 41)]
for cells in (16, 1024, 65536):
    for entries in (None, len(ids)):
        assert summarize("\n".join(ids) + "\n", cells=cells, entries=entries).stdout == expected_request(cells, ids), cells

assert summarize("", entries=0).stdout == expected_request(16, [])

for lines, entries, message in (
    (0, None, "read no identifiers; if the hour had no entries, give --entries 0"),
    (30_000, 100_000, "expected 100000 identifiers, but read 30000"),
):
    failed = summarize("".join(f"JE-{n}\n" for n in range(lines)), cells=65536, entries=entries)
    assert (failed.returncode, failed.stdout) == (1, b""), failed
    # The tests' build follows an error with a trace of its calls.
    assert failed.stderr.startswith(f"error: {message}\n".encode()), failed

cut = summarize("\n".join(ids), entries=len(ids))
assert (cut.returncode, cut.stdout) == (1, b"") and b"the last line has no line break" in cut.stderr, cut

untidy = summarize("a\r\n\r\nb\na\n")
assert untidy.stdout == expected_request(16, ["a", "b"])
assert b"repeated identifiers left out: 1\n" in untidy.stderr, untidy.stderr

for bad in ("a b", "x" * 41, "é"):
    refused = summarize(f"a\n{bad}\n")
    assert (refused.returncode, refused.stdout) == (1, b"") and b"line 2" in refused.stderr, refused

assert summarize("a", hour="2027-01-05T09:30Z").returncode == 2
assert summarize("a", cells=100).returncode == 2
