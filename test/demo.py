#!/usr/bin/env python3
"""Runs README.md's example through the built server, with the demo's own box, layout and receipts.

It's run with the program's path in PROGRAM and a free port in PORT.
"""
import json
import os
import subprocess
import textwrap
from pathlib import Path

project = Path(__file__).resolve().parent.parent
demo = project / "demo"
readme = (project / "README.md").read_text(encoding="utf-8")


def run_demo():
    address = f"127.0.0.1:{os.environ['PORT']}"
    server = subprocess.Popen([os.environ["PROGRAM"], "--listen", address], stdout=subprocess.PIPE)
    try:
        server.stdout.readline()  # It says when it's listening.
        return subprocess.check_output(
            [demo / "box.py", address, demo / "layout.json"],
            input=(demo / "receipts.txt").read_bytes(),
            timeout=60,
        ).decode().splitlines()
    finally:
        server.terminate()
        server.wait()


def is_shown(text):
    return textwrap.indent(text, "    ") in readme


ready, *lines = run_demo()
assert ready == '{"type":"ready"}'

# README.md shows the layout and the first receipt as they are, and breaks the reply into lines.
assert is_shown((demo / "layout.json").read_text(encoding="utf-8"))
assert is_shown((demo / "receipts.txt").read_text(encoding="utf-8").split("\n\n")[0])
assert lines[0] in "".join(line.strip() for line in readme.splitlines())

sale, reprint, practice, garbled = map(json.loads, lines)
assert sale["status"] == "good"
assert reprint == {**sale, "status": "reprint"}
assert (practice["status"], practice["number"]) == ("practice", "42")
assert (garbled["status"], garbled["number"]) == ("review", "43")
assert [problem["kind"] for problem in garbled["problems"]] == ["unread_line", "total_mismatch"]
assert (garbled["total_cents"], garbled["computed_cents"]) == (350, 200)
