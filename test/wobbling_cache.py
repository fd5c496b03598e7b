#!/usr/bin/env python3
"""Checks on real snapshots that a cache which fills at once, and then wobbles, isn't accused."""
from harness import service_headings

SERVICE = """\
import random, sys, tracemalloc
rng, kept = random.Random(1), []
tracemalloc.start(25)
for hour in range(96):
    kept.append(bytearray(500))  # line 5
    if hour >= 48: cache = [bytearray(rng.randrange(10_000, 30_000)) for _ in range(500)]
    tracemalloc.take_snapshot().dump(f"{sys.argv[1]}/{hour}.snap")
"""

found = service_headings(SERVICE)
accused = [heading.split()[0] for heading in found if " leaks about " in heading]
assert accused == ["<string>:5"] and found[1].startswith("<string>:6 rose once, by 9."), found
