// Chooses and groups the paths that the passes add up.
part of blame

// Returns the paths that are in no finding yet, either the filled ones or the others. It leaves out
// any that doesn't change after the warm-up, and so can be no part of a leak.
fn summable_paths(books: Ledger, history: History, filled: Bool) -> List<Int> {
  claim every path: Int {
    result.count_of(path) == Int(is_summable(path, books, history, filled))
  }

  var paths = List<Int>()
  for done, sizes in history.accounts {
    invariant every path: Int {
      paths.count_of(path) == Int(path < done and is_summable(path, books, history, filled))
    }

    if not books.blamed.has(done)
        and books.filled.has(done) == filled
        and changes_after_warm_up(sizes) {
      paths.push(done)
    }
  }

  paths
}

fn changes_after_warm_up(sizes: [Size]) -> Bool {
  claim result == changes(sizes)

  if sizes.size < trend.min_snapshots { return false }

  settled = sizes[trend.warm_up(sizes.size)..]
  settled.any(size => size != settled[0])
}

// Groups the paths by the line that they end in. The lines and their paths stay in order.
fn group_by_line(paths: [Int], history: History) -> Map<FrameId, List<Int>> {
  claim every line, group in result { is_group(group, line, paths, history) }
  claim every path in paths { end_of(path, history) is some(line) and result.has(line) }

  var by_line = Map<FrameId, List<Int>>()
  for done, next in paths {
    invariant every line, group in by_line { is_group(group, line, paths[..done], history) }
    invariant every path in paths[..done] {
      end_of(path, history) is some(line) and by_line.has(line)
    }

    by_line.get_or_insert(history.tree.line(history.ends[next]), []).push(next)
  }

  by_line
}
