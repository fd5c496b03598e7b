#!/usr/bin/env python3
"""Checks that the built program finds the leaks planted in leaky_service.py, from real snapshots."""
import os
import re
import subprocess
import sys
from pathlib import Path

SERVICE = Path(__file__).resolve().with_name("leaky_service.py")
MARKS = {
    number: line.split("  # ")[1]
    for number, line in enumerate(SERVICE.read_text().splitlines(), 1)
    if "  # " in line
}


def report(hours, frames):
    folder = f"snapshots-{hours}-{frames}"
    subprocess.run([sys.executable, SERVICE, folder, str(hours), str(frames)], check=True)
    return subprocess.run([os.environ["PROGRAM"], folder], check=True, capture_output=True, text=True).stdout


def marked(text, verb):
    """Returns the mark of each finding whose headline has the verb, or its place if that has no mark."""
    places = re.findall(rf"^\d+\. (.*) {verb}", text, re.MULTILINE)
    return [MARKS.get(int(place.split(":")[-1]), place) if SERVICE.name in place else place for place in places]


for hours, frames in [(12, 25), (12, 1), (12, 2), (40, 25)]:
    text = report(hours, frames)
    assert marked(text, "leaks about") == ["fast leak", "slow leak"], text
    assert marked(text, "rose once") == ["cache that fills"], text
    assert marked(text, "spiked by")[0] == "spike" and "peaked at hour-7.snap" in text, text
    assert ("Call paths were cut" in text) == (frames < 25), text

text = report(5, 25)
assert text.startswith("Too few snapshots") and SERVICE.name not in text, text
