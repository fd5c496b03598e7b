#!/usr/bin/env python3
"""Checks on real snapshots that a leak which had a busy spell isn't said to have leveled off."""
from harness import service_headings

SERVICE = """\
import sys, tracemalloc
kept = []
tracemalloc.start(25)
for hour in range(3, 27):
    for _ in range(1000 if 9 <= hour < 17 else 100): kept.append(bytearray(1000))  # line 5
    tracemalloc.take_snapshot().dump(f"{sys.argv[1]}/{hour}.snap")
"""

found = service_headings(SERVICE)
assert found[0].startswith("<string>:5 kept ") and found[0].endswith("is slowing down"), found
