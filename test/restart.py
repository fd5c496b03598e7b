#!/usr/bin/env python3
"""Checks --from on real snapshots of leaky_service.py, which restarts after 24 and saves 12 more."""
import os
import shutil
from pathlib import Path

from harness import LEAKY_SERVICE, places, python, report, run


def serve(folder, hours, first):
    """Numbers the run's snapshots from `first`."""
    python(LEAKY_SERVICE, folder, hours, 25)
    saved = sorted(Path(folder).iterdir(), key=lambda path: int(path.stem.split("-")[1]))
    for number, path in enumerate(saved, first):
        path.rename(f"{folder}/{number}.snap")


serve("both", 24, first=0)
serve("later", 12, first=24)
shutil.copytree("later", "both", dirs_exist_ok=True)
assert "No steady leak was found." in report("both")

later = report("later")
assert len(places(later)) == 2, later
expected = later.splitlines()
expected.insert(2, "Skipped 24 snapshots before 24.snap.")

# The service died while it was saving its last snapshot.
os.truncate("both/23.snap", 100)
assert run("both").returncode == 1
result = run("--from", "24.snap", "both")
assert result.returncode == 0 and result.stdout.splitlines() == expected, result

result = run("both", "--from", "both/24.snap")
assert (result.returncode, result.stdout) == (2, "") and "both/24.snap" in result.stderr, result

os.rename("both/24.snap", b"both/24\xe9.snap")
result = run("both", "--from", b"24\xe9.snap")
assert result.returncode == 0 and result.stdout.startswith("12 snapshots"), result

assert "--from NAME" in run("--help").stdout
