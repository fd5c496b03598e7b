// Why the pass over lines misses no leak at one.
part of blame

// The unfilled paths that are left are just those that aren't accused by themselves.
spec fn leaves_the_suspects(books: Ledger, history: History, min_growth: MinGrowth) -> Bool {
  every path in 0..history.ends.size {
    is_suspect(path, history, min_growth) == not (books.blamed.has(path) or books.filled.has(path))
  }
}

// The paths are just those of the line's suspects that change, once each.
spec fn are_the_suspects(
  paths: [Int],
  line: FrameId,
  history: History,
  min_growth: MinGrowth,
) -> Bool {
  history.tree.frames.get(Int(line)) is some(frame) and every path, sizes in history.accounts {
    paths.count_of(path)
      == Int(suspects_at(frame, history, min_growth).has(path) and changes(sizes))
  }
}

proof fn group_is_the_suspects(
  group: [Int],
  line: FrameId,
  summable: [Int],
  books: Ledger,
  history: History,
  min_growth: MinGrowth,
) {
  require is_group(group, line, summable, history), leaves_the_suspects(books, history, min_growth)
  require every path: Int {
    summable.count_of(path) == Int(is_summable(path, books, history, filled: false))
  }

  claim are_the_suspects(group, line, history, min_growth)

  ends_in(line, history)
}

proof fn sum_leaks_as_suspects_do(
  sum: Sum,
  line: FrameId,
  history: History,
  min_growth: MinGrowth,
) {
  require sum.adds_up(history), 0 <= Int(line) < history.tree.frames.size

  spec suspects = suspects_at(history.tree.frames[Int(line)], history, min_growth)
  claim if are_the_suspects(sum.paths, line, history, min_growth)
      and leak_together(suspects, history, min_growth) {
    is_leaking(sum.sizes, min_growth)
  }

  if are_the_suspects(sum.paths, line, history, min_growth) {
    leak_alike(suspects, sum.paths, sum.sizes, history, min_growth)
  }
}

// If it leaked by itself, it would have been accused already.
proof fn one_suspect_is_no_leak(
  paths: [Int],
  line: FrameId,
  history: History,
  min_growth: MinGrowth,
) {
  require paths.size <= 1, 0 <= Int(line) < history.tree.frames.size
  require every path in paths {
    history.accounts.get(path) is some(sizes) and not is_leaking(sizes, min_growth)
  }

  spec suspects = suspects_at(history.tree.frames[Int(line)], history, min_growth)
  claim if are_the_suspects(paths, line, history, min_growth) {
    not leak_together(suspects, history, min_growth)
  }

  if are_the_suspects(paths, line, history, min_growth) {
    if paths is [path] {
      leak_alike(suspects, paths, history.accounts[path], history, min_growth)
    } else {
      level_paths_are_no_leak(suspects, history, min_growth)
    }
  }
}
