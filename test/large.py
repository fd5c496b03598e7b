#!/usr/bin/env python3
"""Finds one slow leak among many deep and noisy tracebacks. Takes [SNAPSHOTS [TRACEBACKS]]."""
import os
import random
import sys
import time
import tracemalloc

from harness import headings, report

snapshots = int(sys.argv[1]) if len(sys.argv) > 1 else 24
tracebacks = int(sys.argv[2]) if len(sys.argv) > 2 else 5000
rng = random.Random(1)
frames = [(f"module{n % 200}.py", n) for n in range(5000)]

# Each path branches off an earlier one. tracemalloc stores the innermost frame first.
paths = [tuple(frames[:25])]
while len(paths) < tracebacks:
    shared = rng.randrange(10, 25)
    paths.append(tuple(rng.choices(frames, k=25 - shared)) + rng.choice(paths)[-shared:])
leak = (("leak.py", 1),) + paths[-1][1:]

os.mkdir("snapshots")
for at in range(snapshots):
    traces = [(0, 500 + (rng.randrange(5000) if n % 10 == 0 else 0), path, 25) for n, path in enumerate(paths)]
    traces.append((0, 300 * (at + 1), leak, 25))
    tracemalloc.Snapshot(traces, 25).dump(f"snapshots/{at}.snap")

# The second run gives most paths an own line, but only the leak has that one.
for options in [[], ["--mine", "module1", "--not-mine", "module19", "--mine", "leak.py"]]:
    start = time.monotonic()
    text = report("snapshots", *options)
    print(f"{snapshots} snapshots of {tracebacks} tracebacks took {time.monotonic() - start:.1f} s", *options)
    leaks = [heading for heading in headings(text) if "leaks about" in heading]
    assert leaks == ["1. leak.py:1 leaks about 300 B per snapshot"], text
