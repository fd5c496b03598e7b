"""What the scripts here share: running the built program and a service, and reading a report."""
import os
import re
import subprocess
import sys
from pathlib import Path

LEAKY_SERVICE = Path(__file__).resolve().with_name("leaky_service.py")


def run(*arguments):
    return subprocess.run([os.environ["PROGRAM"], *arguments], capture_output=True, text=True)


def report(*arguments):
    """Returns the report of a run that has to succeed."""
    result = run(*arguments)
    assert result.returncode == 0, result
    return result.stdout


def python(*arguments):
    subprocess.run([sys.executable, *map(str, arguments)], check=True)


def snapshots_of(source, folder="snapshots"):
    """Runs a service that saves snapshots in the folder sys.argv[1]. Its file is called <string>."""
    os.mkdir(folder)
    python("-c", source, folder)
    return folder


def headings(text):
    """Returns the findings' headings in order, each with its rank."""
    return re.findall(r"^\d+\. .*", text, re.MULTILINE)


def places(text, verb="leaks about"):
    """Returns the place of each finding whose heading has the verb, as in "1. app.py:9"."""
    return [heading.split(f" {verb}")[0] for heading in headings(text) if f" {verb}" in heading]


def service_headings(source):
    """Runs a service, and returns the headings at its own lines, without their ranks."""
    found = headings(report(snapshots_of(source)))
    return [heading.split(" ", 1)[1] for heading in found if " <string>:" in heading]
