#!/usr/bin/env python3
"""Checks on real snapshots that imports which come late, and in turn, aren't taken for leaks."""
import os
import subprocess
import sys

SERVICE = """\
import tracemalloc
log = []
def serve(hour):
    log.append(bytearray(500))
    if hour == 5: import decimal
    if hour == 7: import email.message
    if hour == 9: import xml.dom.minidom
    if hour == 11: import unittest
tracemalloc.start(25)
for hour in range(1, 13):
    serve(hour)
    tracemalloc.take_snapshot().dump(f"snapshots/{hour}.snap")
"""

os.mkdir("snapshots")
subprocess.run([sys.executable, "-c", SERVICE], check=True)
text = subprocess.run([os.environ["PROGRAM"], "snapshots"], check=True, capture_output=True, text=True).stdout
accused = [line.split(" leaks ")[0] for line in text.splitlines() if " leaks " in line and line[0].isdigit()]
assert accused == ["1. <string>:4"], text
assert "on paths that each filled once" in text, text
