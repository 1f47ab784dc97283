"""Starts the built server and talks to it, for the scripts beside it."""
import contextlib
import datetime
import os
import socket
import subprocess

CHAIN = ["branch", "core", "ledger"]


def hour(number):
    return (datetime.datetime(2024, 1, 1) + datetime.timedelta(hours=number)).strftime("%Y-%m-%dT%H:00Z")


def token(name):
    return f"{name}-0123456789abcdef"


@contextlib.contextmanager
def server(memory="512M", chain=CHAIN):
    """Runs the server on the folder data, and kills it at the end."""
    environment = dict(
        os.environ,
        STET_MEMORY=memory,
        SYSTEM_TOKENS=",".join(f"{name}:{token(name)}" for name in chain),
        AUDITOR_TOKENS=f"ann:{token('ann')}",
    )
    command = [os.environ["PROGRAM"], "serve", "--listen", f"127.0.0.1:{os.environ['PORT']}", "--chain", ",".join(chain)]
    with subprocess.Popen(command, env=environment, stdout=subprocess.PIPE) as process:
        try:
            assert process.stdout.readline().startswith(b"listening on"), "the server didn't start"
            yield process
        finally:
            process.kill()


class Refused(Exception):
    """The reply wasn't OK. The arguments are its words."""


def exchange(sign_in, request):
    """Returns the lines that follow the reply's OK."""
    with socket.create_connection(("127.0.0.1", int(os.environ["PORT"])), timeout=300) as connection:
        replies = connection.makefile("r")
        connection.sendall(sign_in.encode() + b"\n")
        assert replies.readline() == "OK\n"
        connection.sendall(request)
        status = replies.readline().split()
        if status[:1] != ["OK"]:
            raise Refused(*status)
        return [replies.readline().rstrip("\n") for _ in range(int(status[1]) if status[1:] else 0)]


def upload(system, request):
    exchange(f"SYSTEM {token(system)}", request)


def ask(request):
    return exchange(f"AUDITOR {token('ann')}", request.encode() + b"\n")
