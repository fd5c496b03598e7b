#!/usr/bin/env python3
"""Checks on real snapshots that imports which come late, and in turn, aren't taken for leaks."""
from harness import places, report, snapshots_of

SERVICE = """\
import sys, tracemalloc
log = []
def serve(hour):
    log.append(bytearray(500))
    if hour == 5: import decimal
    if hour == 7: import email.message
    if hour == 9: import xml.dom.minidom
    if hour == 11: import unittest
tracemalloc.start(25)
for hour in range(1, 13):
    serve(hour)
    tracemalloc.take_snapshot().dump(f"{sys.argv[1]}/{hour}.snap")
"""

text = report(snapshots_of(SERVICE))
assert places(text) == ["1. <string>:4"], text
assert "on paths that each filled once" in text, text
