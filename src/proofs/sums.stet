// Why no leak is missed in a sum of paths: the sums that are judged rise just as the paths
// in its claims do.
part of blame

proof fn chosen_once(count: Int, is_chosen: fn(Int) -> Bool) {
  claim every path in 0..count {
    range_list(0, count).filter(is_chosen).count_of(path) == Int(is_chosen(path))
  }

  claim every path in 0..count {
    range_list(0, count).filter(is_chosen).has(path) == is_chosen(path)
  }

  claim every path in range_list(0, count).filter(is_chosen) { 0 <= path < count }

  if count > 0 { chosen_once(count - 1, is_chosen) }
}

// Neither list repeats a path, and they differ only in paths that don't change.
spec fn change_alike(a: [Int], b: [Int], recorded: [List<Size>]) -> Bool {
  every path, sizes in recorded {
    a.count_of(path) <= 1
      and b.count_of(path) <= 1
      and (a.count_of(path) == b.count_of(path) or not changes(sizes))
  }
}

proof fn gain_alike(a: [Int], b: [Int], recorded: [List<Size>], snapshots: Int, at: Int) {
  require change_alike(a, b, recorded), every sizes in recorded { sizes.size == snapshots }
  require snapshots >= 6, trend.warm_up_end(snapshots) <= at < snapshots - 1

  claim gain(recorded, a, at) == gain(recorded, b, at)

  if recorded.size > 0 {
    gain_alike(a, b, recorded[..recorded.size - 1], snapshots, at)
    ledger.last_path_counts_once(recorded, a, at)
  }
}

proof fn leak_alike(paths: [Int], held: [Int], sizes: [Size], history: History, min_growth: Int) {
  require change_alike(paths, held, history.accounts)
  require ledger.is_sum(sizes, history.accounts, held), sizes.size == history.totals.size

  claim if leak_together(paths, history, min_growth) { is_leaking(sizes, min_growth) }

  if sizes.size >= 6 {
    prove every at in trend.warm_up_end(sizes.size)..sizes.size - 1 {
      trend.rise(sizes, at) == gain(history.accounts, paths, at)
    } by {
      gain_alike(paths, held, history.accounts, sizes.size, at)
    }
  }
}

proof fn level_paths_are_no_leak(paths: [Int], history: History, min_growth: Int) {
  require change_alike(paths, [], history.accounts)

  claim not leak_together(paths, history, min_growth)

  snapshots = history.totals.size
  if snapshots >= 6 {
    gain_alike(paths, [], history.accounts, snapshots, snapshots - 2)
  }
}

spec fn has_no_lone_leak(books: Ledger, min_growth: Int) -> Bool {
  every path, sizes in books.recorded {
    books.blamed.has(path) or not is_leaking(sizes, min_growth)
  }
}
