#!/usr/bin/env python3
"""Checks that the built program finds the leaks planted in leaky_service.py, from real snapshots."""
from harness import LEAKY_SERVICE, places, python, report

MARKS = {
    number: line.split("  # ")[1]
    for number, line in enumerate(LEAKY_SERVICE.read_text().splitlines(), 1)
    if "  # " in line
}


def report_on(hours, frames):
    folder = f"snapshots-{hours}-{frames}"
    python(LEAKY_SERVICE, folder, hours, frames)
    return report(folder)


def marked(text, verb):
    """Returns the mark of each finding whose headline has the verb, or its place if that has no mark."""
    found = places(text, verb)
    return [MARKS.get(int(place.split(":")[-1]), place) if LEAKY_SERVICE.name in place else place for place in found]


for hours, frames in [(12, 25), (12, 1), (12, 2), (40, 25)]:
    text = report_on(hours, frames)
    assert marked(text, "leaks about") == ["fast leak", "slow leak"], text
    assert marked(text, "rose once") == ["cache that fills"], text
    assert marked(text, "spiked by")[0] == "spike" and "peaked at hour-7.snap" in text, text
    assert ("Call paths were cut" in text) == (frames < 25), text

text = report_on(5, 25)
assert text.startswith("Too few snapshots") and LEAKY_SERVICE.name not in text, text
