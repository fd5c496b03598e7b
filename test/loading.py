#!/usr/bin/env python3
"""Gives the built program odd and damaged files, to try what crosses from Python."""
import os
import pickle
import tracemalloc

from harness import run


def pickled(size, file="app.py"):
    return pickle.dumps(tracemalloc.Snapshot([(0, size, ((file, 7),), 1)], 5))


def folder_of(name, contents):
    os.mkdir(name)
    for number, content in enumerate(contents):
        with open(f"{name}/{number}.snap", "wb") as file:
            file.write(content)
    return name


def expect_refusal(name, content, reason):
    result = run(folder_of(name, [content]))
    assert (result.returncode, result.stdout) == (1, ""), result
    assert "0.snap" in result.stderr and reason in result.stderr, result


expect_refusal("text", b"not a pickle", "can't be loaded")
expect_refusal("empty", b"", "can't be loaded")
expect_refusal("cut", pickled(10)[:-9], "can't be loaded")
expect_refusal("other", pickle.dumps({}), "it holds a pickled dict")
expect_refusal("negative", pickled(-1), "negative or impossibly large")
expect_refusal("huge", pickled(2**62), "negative or impossibly large")
expect_refusal("enormous", pickled(2**70), "can't be loaded")
expect_refusal("fraction", pickled(1.5), "can't be loaded")

result = run(folder_of("odd", [pickled(5000 * n, "caf\udce9\x1b[2J.py") for n in range(6)]))
assert result.returncode == 0 and "1. caf\\udce9\ufffd[2J.py:7 leaks" in result.stdout, result

os.rename("odd/5.snap", b"odd/5\xe9.snap")
os.rename("odd", b"odd\xe9")
result = run(b"odd\xe9")
assert result.returncode == 0 and result.stdout.startswith("6 snapshots"), result

os.symlink("5.snap", folder_of("linked", [pickled(5000 * n) for n in range(6)]) + "/latest.snap")
result = run("linked")
assert "Left out: latest.snap." in result.stdout and "1. app.py:7 leaks" in result.stdout, result

folder_of("late", [pickled(5000 * n) for n in range(6)])
for number, seconds in enumerate([0, 10, 20, 14.999, 40, 50]):
    os.utime(f"late/{number}.snap", (0, 1_800_000_000 + seconds))
result = run("late")
assert result.returncode == 0 and "\n3.snap was saved before 2.snap. " in result.stdout, result

assert "unpickles" in run("--help").stdout
