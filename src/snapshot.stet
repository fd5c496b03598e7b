// Checks that tracemalloc's two views of a snapshot agree.
import ./loader { Figures, FileTotal }

// Figures that reconcile. Only this module can make one.
pub type Snapshot { pub readonly figures: Figures, pub readonly total: Size }
  claim reconciles(@figures)
  claim @total == @figures.tracebacks.sum(traceback => traceback.bytes)

pub spec fn reconciles(figures: Figures) -> Bool {
  every file: Text {
    listed_in(by_traceback(figures), file) == listed_in(figures.files, file)
  }
    and are_possible(by_traceback(figures))
    and are_possible(figures.files)
}

pub spec fn listed_in(entries: [FileTotal], file: Str) -> Int {
  entries.sum(entry => if entry.file == file { entry.bytes } else { 0 })
}

pub spec fn are_possible(entries: [FileTotal]) -> Bool {
  entries.all(entry => entry.bytes >= 0) and entries.sum(entry => entry.bytes) <= 1 << 56
}

pub type Problem = impossible_size | mismatch(file: Text, traced: Int, listed: Int)

pub fn Problem.message(self) -> Text {
  match self {
    :impossible_size => "a size is negative or impossibly large"
    :mismatch(file, traced, listed) =>
      "{file} has {traced} bytes by traceback, but {listed} by file"
  }
}

// A traceback's bytes count toward the file of its innermost frame, as they do in tracemalloc.
pub fn Snapshot.reconcile(take figures: Figures) -> Snapshot {
  claim succeeds == reconciles(old figures)
  claim if succeeds { result.figures == old figures }

  traced = Tally.of(by_traceback(figures))
  listed = Tally.of(figures.files)
  for file in traced.by_file.keys() + listed.by_file.keys() {
    if traced.bytes_in(file) != listed.bytes_in(file) {
      fail Problem.mismatch(file, traced.bytes_in(file), listed.bytes_in(file))
    }
  }

  Snapshot { figures, total: traced.total }
}

// Lists each traceback's bytes under the file that allocated them.
pub fn by_traceback(figures: Figures) -> List<FileTotal> {
  claim result.size == figures.tracebacks.size
  claim every at, traceback in figures.tracebacks {
    result[at].bytes == traceback.bytes
      and result[at].file == figures.frames[traceback.frames[traceback.frames.size - 1]].file
  }

  figures.tracebacks.map(traceback => {
    innermost = traceback.frames[traceback.frames.size - 1]
    FileTotal { file: figures.frames[innermost].file, bytes: traceback.bytes }
  })
}

type Tally { by_file: Map<Text, Int>, total: Size }

fn Tally.of(entries: [FileTotal]) -> Tally {
  claim succeeds == are_possible(entries)
  claim if succeeds { result.total == entries.sum(entry => entry.bytes) }
  claim if succeeds {
    every file: Text { result.bytes_in(file) == listed_in(entries, file) }
  }

  var by_file = Map<Text, Int>(), total: Size = 0
  for entry in entries {
    bytes = Size.of(entry.bytes) else fail Problem.impossible_size
    total = Size.of(total + bytes) else fail Problem.impossible_size
    by_file.get_or_insert(entry.file, 0) += bytes
  }

  Tally { by_file, total }
}

fn Tally.bytes_in(self, file: Str) -> Int { @by_file.get(file) else 0 }
