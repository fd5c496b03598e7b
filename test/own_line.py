#!/usr/bin/env python3
"""Checks on real snapshots that a line which leaks through a library is one finding with --mine."""
import os
from pathlib import Path

from harness import places, python, report

SERVICE = """\
import copy, tracemalloc
job = {"steps": [{"args": [[n], {"retry": [n]}]} for n in range(20)], "owner": {"teams": [[1], [2]]}}
copies, log = [None] * 1200, [None] * 1200
def handle(request):
    copies[request] = copy.deepcopy(job)
    log[request] = bytearray(8000)
tracemalloc.start(25)
for hour in range(12):
    for request in range(100):
        handle(hour * 100 + request)
    tracemalloc.take_snapshot().dump(f"snapshots/{hour}.snap")
"""
APP = Path("app").resolve()

os.mkdir("snapshots")
APP.mkdir()
(APP / "jobs.py").write_text(SERVICE)
python(APP / "jobs.py")

apart = places(report("snapshots", "--top", "99"))
assert apart[0] == f"1. {APP}/jobs.py:6" and sum("copy.py:" in place for place in apart) > 2, apart
together = places(report("snapshots", "--top", "99", "--mine", f"{APP}/"))
assert together == [f"1. {APP}/jobs.py:5", f"2. {APP}/jobs.py:6"], together
