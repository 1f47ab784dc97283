#!/usr/bin/env python3
"""Checks what only real sockets and a real process show: bad settings, and clients that don't wait."""
from collector import AUDITOR, connect, failed_start, half_close, hour, server, sign_in_line, token
from sender import table_of, table_request


def refusal(chain, **variables):
    result = failed_start(chain.split(","), **{"SYSTEM_TOKENS": f"core:{token('core')}", **variables})
    assert result.returncode == 2, result
    return result.stderr


assert "--chain needs" in refusal("core")
assert "isn't in --chain" in refusal("branch,ledger")
assert "in both" in refusal("branch,core", AUDITOR_TOKENS=f"ann:{token('core')}")
assert "AUDITOR_TOKENS" in refusal("branch,core", AUDITOR_TOKENS=None)


def send_at_once(*requests):
    """Sends everything, even the sign-in, before it reads anything."""
    return half_close(connect(timeout=30), b"".join(requests))


with server():
    for system in ("branch", "core"):
        largest = table_request(system, hour(0), table_of(65536, ["a"]))
        assert send_at_once(sign_in_line("ledger"), largest) == ["OK", "ERR denied"]
        assert send_at_once(sign_in_line(system), largest) == ["OK", "OK"]

    lines = send_at_once(sign_in_line(AUDITOR), f"REPORT {hour(0)}\n".encode())
    assert lines[:3] == ["OK", "OK 2", f"agree {hour(0)} branch>core entries=1/1 cells=65536/65536"], lines

    # Another sender's tables fold to each other at every size, so each is accepted after the rest.
    ids = [f"JE-{n}" for n in range(3000)]
    sizes = [16 << n for n in range(13)]
    for system, order in (("branch", sizes), ("core", sizes[::-1])):
        tables = b"".join(table_request(system, hour(1), table_of(size, ids)) for size in order)
        assert send_at_once(sign_in_line(system), tables) == ["OK"] * 14

    assert send_at_once(b"SYSTEM " + b"x" * 2000 + b"\n") == ["ERR command"]
