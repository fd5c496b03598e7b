"""The Python side of loader.stet."""
import os
import tracemalloc

from stet import Figures, FileTotal, Frame, Traceback


def as_utf8(file_name):
    """Python holds a name's undecodable bytes as lone surrogates, which Stet's text can't."""
    return file_name.encode("utf-8", "backslashreplace").decode("utf-8")


def path_bytes(path):
    """Stet holds each undecodable byte of a path as U+10FE00 plus that byte."""
    return b"".join(
        bytes([ord(char) - 0x10FE00]) if "\U0010fe80" <= char <= "\U0010feff" else char.encode() for char in path
    )


def as_int(number):
    """A damaged pickle can hold any value, and one that isn't an Int would be a panic in Stet."""
    if type(number) is not int or number.bit_length() > 63:
        raise ValueError(f"{number!r} isn't a 64-bit whole number")
    return number


def load(folder, name):
    snapshot = tracemalloc.Snapshot.load(path_bytes(os.path.join(folder, name)))
    if not isinstance(snapshot, tracemalloc.Snapshot):
        raise TypeError(f"it holds a pickled {type(snapshot).__name__}")

    # Most frames are in many tracebacks, so each is sent once and then named by its position.
    positions = {}
    tracebacks = [
        Traceback(
            [positions.setdefault((frame.filename, frame.lineno), len(positions)) for frame in statistic.traceback],
            as_int(statistic.size),
        )
        for statistic in snapshot.statistics("traceback")
    ]
    frames = [Frame(as_utf8(file), as_int(line)) for file, line in positions]
    files = [
        FileTotal(as_utf8(statistic.traceback[0].filename), as_int(statistic.size))
        for statistic in snapshot.statistics("filename")
    ]
    return Figures(frames, tracebacks, files, as_int(snapshot.traceback_limit))
