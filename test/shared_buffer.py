#!/usr/bin/env python3
"""Checks on real snapshots that one buffer is accused, however many handlers add to it."""
from harness import headings, report, snapshots_of

SERVICE = """\
import sys, tracemalloc
log = bytearray()
def audit():
    log.extend(bytes(1_000_000))
handlers = [eval(compile("lambda: audit()", f"handler{n}.py", "eval")) for n in range(int(sys.argv[1]))]
tracemalloc.start(25)
for hour in range(1, 13):
    handlers[hour % len(handlers)]()
    tracemalloc.take_snapshot().dump(f"{sys.argv[1]}/{hour}.snap")
"""

for handlers in ["1", "2", "8", "12"]:
    text = report(snapshots_of(SERVICE, folder=handlers))
    found = [heading for heading in headings(text) if "<string>:4 " in heading]
    assert len(found) == 1 and found[0].startswith("1. <string>:4 leaks about "), text
