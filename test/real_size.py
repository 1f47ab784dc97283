#!/usr/bin/env python3
"""Copies millions of entries down a chain in the largest tables, loses and delays some of them, and
compares the built server's replies with what the full lists say."""
import os
import random
import subprocess
from concurrent.futures import ThreadPoolExecutor

from collector import CHAIN, ask, exchange, hour, server
from sender import hash_total

CELLS = 65536
HOURS = range(5)
ENTRIES = [0, 100_000, 2_000_000, 100_000, 0]
rng = random.Random(1)


def copied(hours, label):
    """What the next system records. The busy hour has about 45,000 differences."""
    result = [set(entries) for entries in hours]
    for number in (1, 2, 3):
        victims = rng.sample(sorted(hours[number]), len(hours[number]) // 50)
        result[number] -= set(victims)
        for entry in victims:
            shift = rng.choice([None, None, 1, 1, 1, -1, 2])
            if shift is not None and number + shift in HOURS:
                result[number + shift].add(entry)
        result[number] |= {f"{label}-{number}-{n}" for n in range(3000)}
    return result


def expected_report(records, number):
    lines = []
    for upstream, downstream in zip(CHAIN, CHAIN[1:]):
        sent, received, link = records[upstream], records[downstream], f"{upstream}>{downstream}"
        found = []
        for entry in sorted(sent[number] ^ received[number]):
            sent_in, received_in = (
                next((near for near in (number - 1, number, number + 1) if entry in side[near]), None)
                for side in (sent, received)
            )
            if received_in is None:
                found.append(f"missing {entry} {link}")
            elif sent_in is None:
                found.append(f"extra {entry} {link}")
            else:
                found.append(f"delayed {entry} {link} sent={hour(sent_in)} received={hour(received_in)}")
        tally = " ".join(
            f"{fate}={sum(line.startswith(fate) for line in found)}" for fate in ("missing", "extra", "delayed", "pending")
        )
        counts = f"entries={len(sent[number])}/{len(received[number])} cells={CELLS}/{CELLS}"
        lines += [f"differ {hour(number)} {link} {counts} {tally}"] + found
    return lines


def summarize_and_send(system, number, entries):
    command = [os.environ["PROGRAM"], "summarize", "--system", system, "--hour", hour(number), "--cells", str(CELLS)]
    command += ["--entries", str(len(entries))]
    export = "".join(f"{entry}\n" for entry in entries)
    exchange(system, subprocess.run(command, input=export.encode(), stdout=subprocess.PIPE, check=True).stdout)


records = {"branch": [{f"JE-{number}-{n:035}" for n in range(ENTRIES[number])} for number in HOURS]}
records["core"] = copied(records["branch"], "core")
records["ledger"] = copied(records["core"], "ledger")
reports = {number: expected_report(records, number) for number in (1, 2, 3)}

with server(), ThreadPoolExecutor(3) as pool:
    jobs = [(name, number, records[name][number]) for number in HOURS for name in CHAIN]
    list(pool.map(lambda job: summarize_and_send(*job), jobs))

    # A whole hour's batch that went nowhere is far more than a table can decode.
    summarize_and_send("branch", 10, records["branch"][3])
    summarize_and_send("core", 10, [])

# A server with too little memory for the largest reports still answers about other hours.
with server(memory="48M"):
    assert ask(f"REPORT {hour(20)}")[0] == f"waiting {hour(20)} branch>core entries=-/- cells=-/-"

# The server was killed, so all of this is read back from its disk.
with server() as process, ThreadPoolExecutor(12) as pool:
    numbers = [1, 2, 3] * 4
    for number, lines in zip(numbers, pool.map(lambda number: ask(f"REPORT {hour(number)}"), numbers)):
        assert lines == reports[number], f"hour {number} is wrong"

    overview = ask(f"OVERVIEW {hour(0)} {hour(743)}")
    assert len(overview) == 2 * 744
    assert all(line in overview for lines in reports.values() for line in lines if line.startswith("differ"))
    assert overview[10] == f"unresolved {hour(10)} branch>core entries=100000/0 cells={CELLS}/{CELLS}"

    on_file = [f"unsent {hour(number)} core" for number in range(744)]
    for number, entries in [*enumerate(records["core"]), (10, [])]:
        on_file[number] = f"sent {hour(number)} core entries={len(entries)} total={hash_total(entries)} cells={CELLS}"
    assert ask(f"SENT core {hour(0)} {hour(743)}") == on_file

    process.terminate()
    assert process.wait(10) == 0
