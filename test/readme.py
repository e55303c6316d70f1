#!/usr/bin/env python3
# Runs README.md's example with the built program, $PROGRAM, and checks that it prints what's shown.
import os
import pathlib
import re
import socket
import subprocess
import textwrap
import time

PROJECT = pathlib.Path(__file__).resolve().parent.parent
PORT = os.environ["PORT"]


def wait_for_forum():
    deadline = time.monotonic() + 60
    while True:
        try:
            return socket.create_connection(("127.0.0.1", int(PORT))).close()
        except ConnectionError:
            assert time.monotonic() < deadline
            time.sleep(0.05)


example = (PROJECT / "README.md").read_text().partition("## Try it")[2].partition("\n## ")[0]
blocks = re.findall(r"(?m)(?:^    .*\n)+", example.replace(":8000/", f":{PORT}/"))
serve, rescue, message, abandoned, last_line = map(textwrap.dedent, blocks)
_, url, folder, *options = rescue.splitlines()[-1].split()

with subprocess.Popen([*serve.split(), PORT], cwd=PROJECT) as forum:
    try:
        wait_for_forum()
        done = subprocess.run([os.environ["PROGRAM"], url, folder, *options], capture_output=True, text=True)
    finally:
        forum.terminate()

assert (done.returncode, done.stdout, done.stderr) == (0, message, ""), done
report = pathlib.Path(folder, "report.txt").read_text()
assert abandoned in report and report.endswith(last_line), report
