// Builds snapshots for tests. A path is written "main serve leak", and each word is a frame's file.
// A word may give its line too, as in "app.py:9".
import ./history { History }
import ./loader { Figures, FileTotal, Frame, Traceback }
import ./snapshot { Snapshot }

fn frame_of(word: Str) -> Frame {
  (file, some(digits)) = word.cut(':') else return Frame { file: word, line: 1 }
  Frame { file, line: digits.to_int() else panic("a line is a number") }
}

pub fn snapshot_of(paths: [(Text, Int)], depth_limit: Int = 25) -> Snapshot {
  var frames = List<Frame>(), tracebacks = List<Traceback>(), files = List<FileTotal>()
  for (path, bytes) in paths {
    first = frames.size
    frames.append(path.words().map(frame_of))
    positions = List<Size>.filled_by(frames.size - first, at => first + at)
    tracebacks.push(Traceback { frames: positions, bytes })
    files.push(FileTotal { file: frames[frames.size - 1].file, bytes })
  }

  Snapshot.reconcile(Figures { frames, tracebacks, files, depth_limit })
}

// `paths_at` returns the paths of the snapshot at a position, with their sizes.
pub fn history_of(snapshots: Size, paths_at: fn(Int) -> List<(Text, Int)>) -> History {
  var history = History(snapshots)
  for at in 0..snapshots { history.add(at, snapshot_of(paths_at(at))) }
  history
}

pub fn path_text(path: [Frame]) -> Text { path.map(frame => frame.file).join(" ") }
