#!/usr/bin/env python3
"""Checks that a request whose caller has closed its side keeps no other waiting.

It has the server and the arguments of waits.py.
"""
import os
import socket
import time

from collector import ask, hour, token
from waits import HOURS, full_server, promptly, reconciliation


def begin(request):
    """Sends an auditor's request, and returns the connection."""
    connection = socket.create_connection(("127.0.0.1", int(os.environ["PORT"])), timeout=600)
    connection.sendall(f"AUDITOR {token('ann')}\n".encode())
    assert connection.recv(3) == b"OK\n"
    connection.sendall(f"{request}\n".encode())
    return connection


def abandon(request):
    with begin(request):
        time.sleep(HOURS / 150)


with full_server():
    one_hour = f"RECONCILE {hour(5)} {hour(5)}"
    expected = ask(one_hour)
    for _ in range(3):
        abandon(reconciliation(HOURS)[0])
    assert promptly(ask, one_hour) == expected
