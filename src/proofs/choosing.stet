// The terms for the paths that the passes choose and group.
part of blame

// The frame that a path ends in.
spec fn end_of(path: Int, history: History) -> FrameId? {
  history.tree.nodes.get(Int(try history.ends.get(path)))?.call?.frame
}

proof fn ends_in(line: FrameId, history: History) {
  require 0 <= Int(line) < history.tree.frames.size

  claim every path in 0..history.ends.size {
    (history.path_of(path).last() == history.tree.frames[Int(line)])
      == (end_of(path, history) == line)
  }
}

// The group has just those of the paths that end in the line.
spec fn is_group(group: [Int], line: FrameId, paths: [Int], history: History) -> Bool {
  0 <= Int(line) < history.tree.frames.size and every path: Int {
    group.count_of(path) == if end_of(path, history) == line { paths.count_of(path) } else { 0 }
  }
}

spec fn is_summable(path: Int, books: Ledger, history: History, filled: Bool) -> Bool {
  not books.blamed.has(path)
    and books.filled.has(path) == filled
    and history.accounts.get(path) is some(sizes)
    and changes(sizes)
}
