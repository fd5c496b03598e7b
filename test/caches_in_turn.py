#!/usr/bin/env python3
"""Checks on real snapshots that wobbling caches which fill in turn don't add up to a leak."""
from harness import service_headings

SERVICE = """\
import random, sys, tracemalloc
rng, kept, caches = random.Random(1), [], {}
def load(): return [bytearray(rng.randrange(10_000, 30_000)) for _ in range(10)]
loaders = [eval(compile("lambda: load()", f"feature{n}.py", "eval")) for n in range(24)]
tracemalloc.start(25)
for hour in range(24):
    kept.append(bytearray(500))  # line 7
    for n in range(hour): caches[n] = loaders[n]()
    tracemalloc.take_snapshot().dump(f"{sys.argv[1]}/{hour}.snap")
"""

found = service_headings(SERVICE)
accused = [heading.split()[0] for heading in found if " leaks about " in heading]
assert accused == ["<string>:7"], found
