#!/usr/bin/env python3
"""Checks on real snapshots that one buffer is accused, however many handlers add to it."""
import os
import subprocess
import sys

SERVICE = """\
import sys, tracemalloc
log = bytearray()
def audit():
    log.extend(bytes(1_000_000))
handlers = [eval(compile("lambda: audit()", f"handler{n}.py", "eval")) for n in range(int(sys.argv[1]))]
tracemalloc.start(25)
for hour in range(1, 13):
    handlers[hour % len(handlers)]()
    tracemalloc.take_snapshot().dump(f"{sys.argv[1]}/{hour}.snap")
"""

for handlers in ["1", "2", "8", "12"]:
    os.mkdir(handlers)
    subprocess.run([sys.executable, "-c", SERVICE, handlers], check=True)
    text = subprocess.run([os.environ["PROGRAM"], handlers], check=True, capture_output=True, text=True).stdout
    headings = [line for line in text.splitlines() if line[:1].isdigit() and "<string>:4 " in line]
    assert len(headings) == 1 and headings[0].startswith("1. <string>:4 leaks about "), text
