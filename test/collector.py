"""Starts the built server and talks to it, for the scripts beside it."""
import contextlib
import datetime
import os
import socket
import subprocess

from sender import table_request

CHAIN = ["branch", "core", "ledger"]
AUDITOR = "ann"


def hour(number):
    return (datetime.datetime(2024, 1, 1) + datetime.timedelta(hours=number)).strftime("%Y-%m-%dT%H:00Z")


def token(name):
    return f"{name}-0123456789abcdef"


def serve_arguments(chain, port, data, variables):
    """What subprocess needs to start a server. A variable that's None is left unset."""
    tokens = {
        "SYSTEM_TOKENS": ",".join(f"{name}:{token(name)}" for name in chain),
        "AUDITOR_TOKENS": f"{AUDITOR}:{token(AUDITOR)}",
    }
    return {
        "args": [os.environ["PROGRAM"], "serve", "--listen", f"127.0.0.1:{port}", "--chain", ",".join(chain), "--data", data],
        "env": {name: value for name, value in {**os.environ, **tokens, **variables}.items() if value is not None},
    }


def failed_start(chain=CHAIN, data="data", **variables):
    """Runs a server that's expected to exit at once, on a port of its own, and returns how it ended."""
    return subprocess.run(**serve_arguments(chain, 0, data, variables), capture_output=True, text=True, timeout=30)


@contextlib.contextmanager
def server(memory="512M", chain=CHAIN, data="data", **variables):
    """Runs the server, and kills it at the end."""
    arguments = serve_arguments(chain, os.environ["PORT"], data, {"STET_MEMORY": memory, **variables})
    with subprocess.Popen(**arguments, stdout=subprocess.PIPE) as process:
        try:
            assert process.stdout.readline().startswith(b"listening on"), "the server didn't start"
            yield process
        finally:
            process.kill()


def connect(timeout=300):
    return socket.create_connection(("127.0.0.1", int(os.environ["PORT"])), timeout=timeout)


def sign_in_line(caller):
    return f"{'AUDITOR' if caller == AUDITOR else 'SYSTEM'} {token(caller)}\n".encode()


def sign_in(caller):
    """Returns a new connection, on which the auditor or a system has signed in."""
    connection = connect()
    connection.sendall(sign_in_line(caller))
    assert connection.recv(3) == b"OK\n"
    return connection


class Refused(Exception):
    """The reply wasn't OK. The arguments are its words."""


def exchange(caller, request):
    """Returns the lines that follow the reply's OK."""
    with sign_in(caller) as connection, connection.makefile("r") as replies:
        connection.sendall(request)
        status = replies.readline().split()
        if status[:1] != ["OK"]:
            raise Refused(*status)
        return [replies.readline().rstrip("\n") for _ in range(int(status[1]) if status[1:] else 0)]


def send(system, number, table):
    exchange(system, table_request(system, hour(number), table))


def ask(line):
    return exchange(AUDITOR, f"{line}\n".encode())


def half_close(connection, requests):
    """Sends the bytes, closes just the sending side as `nc -N` does, and returns every line that arrives."""
    with connection:
        connection.sendall(requests)
        connection.shutdown(socket.SHUT_WR)
        return connection.makefile("r").read().splitlines()
