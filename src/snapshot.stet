// Checks that tracemalloc's two views of a snapshot agree.
import ./loader { Figures, FileTotal, Traceback }

// Figures that reconcile. Only this module can make one.
pub type Snapshot { pub readonly figures: Figures, pub readonly total: Size }

pub type Problem = impossible_size | mismatch(file: Text, by_traceback: Int, by_file: Int)

pub fn Problem.message(self) -> Text {
  match self {
    :impossible_size => "a size is negative or impossibly large"
    :mismatch(file, by_traceback, by_file) =>
      "{file} has {by_traceback} bytes by traceback, but {by_file} by file"
  }
}

// A traceback's bytes count toward the file of its innermost frame, as they do in tracemalloc.
pub fn Snapshot.reconcile(take figures: Figures) -> Snapshot {
  traced = Tally.of(figures.tracebacks.map(traceback => by_allocating_file(figures, traceback)))
  listed = Tally.of(figures.files)
  for file in traced.by_file.keys() + listed.by_file.keys() {
    if traced.bytes_in(file) != listed.bytes_in(file) {
      fail Problem.mismatch(file, traced.bytes_in(file), listed.bytes_in(file))
    }
  }

  Snapshot { figures, total: traced.total }
}

fn by_allocating_file(figures: Figures, traceback: Traceback) -> FileTotal {
  innermost = traceback.frames[traceback.frames.size - 1]
  FileTotal { file: figures.frames[innermost].file, bytes: traceback.bytes }
}

type Tally { by_file: Map<Text, Int>, total: Size }

fn Tally.of(entries: [FileTotal]) -> Tally {
  var by_file = Map<Text, Int>(), total: Size = 0
  for entry in entries {
    bytes = Size.of(entry.bytes) else fail Problem.impossible_size
    total = Size.of(total + bytes) else fail Problem.impossible_size
    by_file.get_or_insert(entry.file, 0) += bytes
  }

  Tally { by_file, total }
}

fn Tally.bytes_in(self, file: Str) -> Int { @by_file.get(file) else 0 }
