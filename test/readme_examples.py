#!/usr/bin/env python3
"""Runs README.md's examples in order, as they're written, and checks that they print what it shows."""
import os
import pathlib
import re
import subprocess
import textwrap

README = (pathlib.Path(__file__).resolve().parent.parent / "README.md").read_text()
EXAMPLES = README[README.index("## Try it") : README.index("## Choosing")].replace(":7000", ":$PORT").replace("/7000", "/$PORT")
serve, *blocks = [textwrap.dedent(block) for block in re.findall(r"(?:^    .*\n)+", EXAMPLES, re.MULTILINE)]
commands = [block for block in blocks if not block.startswith("OK ")]
replies = [block for block in blocks if block.startswith("OK ")]

# The program has been built already. With exec, killing the shell kills the server.
os.mkdir("tmp")
os.symlink(os.environ["PROGRAM"], "tmp/main")
serve = serve.replace("stet build\n", "").replace("tmp/main", "exec tmp/main")

with subprocess.Popen(["bash", "-c", serve], stdout=subprocess.PIPE) as server:
    try:
        assert server.stdout.readline().startswith(b"listening on"), "the server didn't start"
        result = subprocess.run(["bash", "-ec", "".join(commands)], capture_output=True, text=True, timeout=120)
    finally:
        server.kill()

assert (result.returncode, result.stderr) == (0, ""), result
hours_to_send = [f"2026-03-02T{hour:02}:00Z\n" for hour in [*range(8), *range(17, 24)]]
hash_total = re.search(r"It prints `(.*?)`", EXAMPLES)[1]
assert result.stdout.replace("OK\n", "") == "".join([*replies, *hours_to_send, hash_total, "\n"]), result.stdout
