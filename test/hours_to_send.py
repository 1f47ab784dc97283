#!/usr/bin/env python3
"""Runs README.md's own command for the hours that are still to be sent."""
import os
import pathlib
import re
import socket
import subprocess
from concurrent.futures import ThreadPoolExecutor

from collector import hour, send, server, token
from sender import table_of

README = (pathlib.Path(__file__).resolve().parent.parent / "README.md").read_text()
TALK = re.search(r"^    talk\(\) .*\n", README, re.MULTILINE)[0]
COMMAND = re.search(r"### The hours that are still to be sent\n.*\n\n((    .*\n)+)", README)[1]
os.mkdir("tmp")


def hours_to_send(first, last, port=os.environ["PORT"], secret=token("core")):
    """Returns the exit code and the hours, having checked that any failure is explained."""
    command = re.sub(r"SENT core \S+ \S+", f"SENT core {hour(first)} {hour(last)}", COMMAND)
    script = TALK.replace("7000", str(port)) + command.replace("core-token-for-a-demo", secret)
    result = subprocess.run(["bash", "-c", script], capture_output=True, text=True, timeout=30)
    assert bool(result.stderr) == bool(result.returncode), result
    return result.returncode, result.stdout.splitlines()


def hours_after(arrived):
    """Runs the command against a server that sends just these bytes, and then hangs up."""
    with socket.create_server(("127.0.0.1", 0)) as listener, ThreadPoolExecutor(1) as pool:
        listener.settimeout(30)
        outcome = pool.submit(hours_to_send, 0, 3, listener.getsockname()[1])
        with listener.accept()[0] as connection, connection.makefile("rb") as requests:
            assert [requests.readline() for _ in range(3)][-1] == b"QUIT\n"
            connection.sendall(arrived)
        return outcome.result()


with server():
    for number in (1, 2):
        send("core", number, table_of(16, ["a"]))

    assert hours_to_send(1, 2) == (0, [])
    assert hours_to_send(0, 3) == (0, [hour(0), hour(3)])
    reply = pathlib.Path("tmp/reply").read_bytes()
    assert hours_to_send(0, 3, secret="a-wrong-guess") == (1, [])
    assert hours_to_send(3, 0) == (1, [])

assert hours_after(reply) == (0, [hour(0), hour(3)])
trusted = [size for size in range(len(reply)) if hours_after(reply[:size]) != (1, [])]
assert not trusted, f"{len(trusted)} of {len(reply)} partial replies passed for whole ones"

assert hours_to_send(0, 3) == (1, []), "no server is running"
