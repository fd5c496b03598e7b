#!/usr/bin/env python3
"""Checks on real snapshots that a backlog which clears doesn't hide the leak on its path."""
from harness import service_headings

SERVICE = """\
import sys, tracemalloc
kept = []
tracemalloc.start(25)
for hour in range(12):
    for _ in range(301 if hour == 5 else 1): kept.append(bytearray(100_000))  # line 5
    if hour == 7: del kept[-300:]
    tracemalloc.take_snapshot().dump(f"{sys.argv[1]}/{hour}.snap")
"""

found = service_headings(SERVICE)
assert found[0].startswith("<string>:5 leaks about 97."), found
