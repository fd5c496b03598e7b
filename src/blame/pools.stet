// Adds paths together, for the passes over lines, buffers and callers.
part of blame

fn changes_after_warm_up(sizes: [Size]) -> Bool {
  claim result == changes(sizes)

  if sizes.size < trend.min_snapshots { return false }

  settled = sizes[trend.warm_up(sizes.size)..]
  settled.any(size => size != settled[0])
}

// Returns the paths that are in no finding yet, either the filled ones or the others. It leaves out
// any that doesn't change after the warm-up, and so can be no part of a leak.
fn summable_paths(books: Ledger, history: History, filled: Bool) -> List<Int> {
  claim every path: Int {
    result.count_of(path) == Int(is_summable(path, books, history, filled))
  }

  var paths = List<Int>()
  for done, sizes in history.ledger.accounts {
    invariant every path: Int {
      paths.count_of(path) == Int(path < done and is_summable(path, books, history, filled))
    }

    if books.is_left(done) and books.filled.has(done) == filled and changes_after_warm_up(sizes) {
      paths.push(done)
    }
  }

  paths
}
