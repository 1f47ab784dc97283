#!/usr/bin/env python3
"""Checks that a data folder has one server at a time, can be backed up, and can be required to exist."""
import shutil

from collector import CHAIN, ask, failed_start, half_close, hour, send, server, sign_in
from sender import table_of, table_request

REPORT = [
    f"differ {hour(1)} branch>core entries=1/0 cells=1024/1024 missing=0 extra=0 delayed=1 pending=0",
    f"delayed x branch>core sent={hour(1)} received={hour(2)}",
    f"agree {hour(1)} core>ledger entries=0/0 cells=1024/1024",
]

with server() as process:
    for hour_of_x, system in enumerate(CHAIN, 1):
        for number in range(5):
            send(system, number, table_of(1024, ["x"] if number == hour_of_x else []))

    assert failed_start().returncode == 3
    assert ask(f"REPORT {hour(1)}") == REPORT
    process.terminate()
    assert process.wait(10) == 0

shutil.copytree("data", "backup")
shutil.rmtree("data")
with server(data="backup", DATA_THERE="1"):
    assert ask(f"REPORT {hour(1)}") == REPORT
    assert half_close(sign_in("core"), table_request("core", hour(2), table_of(1024, ["y"]))) == ["ERR conflict"]

assert failed_start(data="mistyped", DATA_THERE="1").returncode == 2
with server(data="mistyped"):
    assert ask(f"SENT core {hour(2)} {hour(2)}") == [f"unsent {hour(2)} core"]
