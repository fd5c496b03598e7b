"""The Python side of loader.stet."""
import os
import tracemalloc

from stet import Figures, FileTotal, Frame, Traceback


def as_utf8(file_name):
    """Python holds a name's undecodable bytes as lone surrogates, which Stet's text can't."""
    return file_name.encode("utf-8", "backslashreplace").decode("utf-8")


def load(folder, name):
    snapshot = tracemalloc.Snapshot.load(os.path.join(folder, name))
    if not isinstance(snapshot, tracemalloc.Snapshot):
        raise TypeError(f"it holds a pickled {type(snapshot).__name__}")

    # Most frames are in many tracebacks, so each is sent once and then named by its position.
    positions = {}
    tracebacks = [
        Traceback(
            [positions.setdefault((frame.filename, frame.lineno), len(positions)) for frame in statistic.traceback],
            statistic.size,
        )
        for statistic in snapshot.statistics("traceback")
    ]
    frames = [Frame(as_utf8(file), line) for file, line in positions]
    files = [
        FileTotal(as_utf8(statistic.traceback[0].filename), statistic.size)
        for statistic in snapshot.statistics("filename")
    ]
    return Figures(frames, tracebacks, files, snapshot.traceback_limit)
