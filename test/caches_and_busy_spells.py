#!/usr/bin/env python3
"""Checks on real snapshots that wobbling caches aren't accused, and that busy spells hide no leak."""
import os
import subprocess
import sys
import tempfile

PRELUDE = """\
import random, sys, tracemalloc
rng, kept, caches = random.Random(1), [], {}
def save(hour): tracemalloc.take_snapshot().dump(f"{sys.argv[1]}/{hour}.snap")
"""

ONE_CACHE = """\
tracemalloc.start(25)
for hour in range(96):
    kept.append(bytearray(500))  # line 6
    if hour >= 48: cache = [bytearray(rng.randrange(10_000, 30_000)) for _ in range(500)]
    save(hour)
"""

MANY_CACHES = """\
def load(): return [bytearray(rng.randrange(10_000, 30_000)) for _ in range(10)]  # line 4
loaders = [eval(compile("lambda: load()", f"feature{n}.py", "eval")) for n in range(24)]
tracemalloc.start(25)
for hour in range(24):
    kept.append(bytearray(500))  # line 8
    for n in range(hour): caches[n] = loaders[n]()
    save(hour)
"""

BACKLOG = """\
tracemalloc.start(25)
for hour in range(12):
    for _ in range(301 if hour == 5 else 1): kept.append(bytearray(100_000))  # line 6
    if hour == 7: del kept[-300:]
    save(hour)
"""

OFFICE_HOURS = """\
tracemalloc.start(25)
for hour in range(3, 27):
    for _ in range(1000 if 9 <= hour < 17 else 100): kept.append(bytearray(1000))  # line 6
    save(hour)
"""


def headings(service):
    """Returns the headings of the findings at the service's own lines, without their ranks."""
    with tempfile.TemporaryDirectory(dir=".") as folder:
        subprocess.run([sys.executable, "-c", PRELUDE + service, folder], check=True)
        text = subprocess.run([os.environ["PROGRAM"], folder], check=True, capture_output=True, text=True).stdout
    return [line.split(" ", 1)[1] for line in text.splitlines() if line[:1].isdigit() and " <string>:" in line]


def accused(found):
    return [heading.split()[0] for heading in found if " leaks about " in heading]


found = headings(ONE_CACHE)
assert accused(found) == ["<string>:6"] and found[1].startswith("<string>:7 rose once, by 9."), found

found = headings(MANY_CACHES)
assert accused(found) == ["<string>:8"], found

found = headings(BACKLOG)
assert found[0].startswith("<string>:6 leaks about 97."), found

found = headings(OFFICE_HOURS)
assert found[0].startswith("<string>:6 kept ") and found[0].endswith("is slowing down"), found
