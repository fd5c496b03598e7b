// Why no leak is missed in a sum of paths: the pools that are judged rise just as the paths
// in its claims do.
part of blame

proof fn chosen_once(count: Int, is_chosen: fn(Int) -> Bool) {
  claim every path in 0..count {
    range_list(0, count).filter(is_chosen).count_of(path) == Int(is_chosen(path))
  }

  claim every path in 0..count {
    range_list(0, count).filter(is_chosen).has(path) == is_chosen(path)
  }

  claim every path in range_list(0, count).filter(is_chosen) { 0 <= path < count }

  if count > 0 { chosen_once(count - 1, is_chosen) }
}

// Neither list repeats a path, and they differ only in paths that don't change.
spec fn change_alike(a: [Int], b: [Int], recorded: [List<Size>]) -> Bool {
  every path, sizes in recorded {
    a.count_of(path) <= 1
      and b.count_of(path) <= 1
      and (a.count_of(path) == b.count_of(path) or not changes(sizes))
  }
}

proof fn gain_alike(a: [Int], b: [Int], recorded: [List<Size>], snapshots: Int, at: Int) {
  require change_alike(a, b, recorded), every sizes in recorded { sizes.size == snapshots }
  require snapshots >= 6, trend.warm_up_end(snapshots) <= at < snapshots - 1

  claim gain(recorded, a, at) == gain(recorded, b, at)

  if recorded.size > 0 {
    gain_alike(a, b, recorded[..recorded.size - 1], snapshots, at)
    ledger.last_path_counts_once(recorded, a, at)
  }
}

proof fn leak_alike(paths: [Int], held: [Int], sizes: [Size], history: History, min_growth: Int) {
  require change_alike(paths, held, history.ledger.accounts)
  require ledger.is_sum(sizes, history.ledger.accounts, held),
    sizes.size == history.ledger.totals.size

  claim if leak_together(paths, history, min_growth) { is_leaking(sizes, min_growth) }

  if sizes.size >= 6 {
    prove every at in trend.warm_up_end(sizes.size)..sizes.size - 1 {
      trend.rise(sizes, at) == gain(history.ledger.accounts, paths, at)
    } by {
      gain_alike(paths, held, history.ledger.accounts, sizes.size, at)
    }
  }
}

proof fn level_paths_are_no_leak(paths: [Int], history: History, min_growth: Int) {
  require change_alike(paths, [], history.ledger.accounts)

  claim not leak_together(paths, history, min_growth)

  snapshots = history.ledger.totals.size
  if snapshots >= 6 {
    gain_alike(paths, [], history.ledger.accounts, snapshots, snapshots - 2)
  }
}

spec fn accounts_of(pools: [Pool]) -> [Int] { pools.map(pool => Int(pool.account)) }

proof fn accounts_come_once(pools: [Pool], path: Int) {
  require are_apart(pools)

  claim accounts_of(pools).count_of(path) == Int(has_account(pools, path))

  if pools.size > 0 { accounts_come_once(pools[..pools.size - 1], path) }
}

// A path of this kind that hasn't been blamed has a pool at its line if it changes, and only then.
spec fn groups_what_changes(
  by_line: Map<FrameId, List<Pool>>,
  books: Ledger,
  history: History,
  filled: Bool,
) -> Bool {
  (every line, pools in by_line {
    0 <= Int(line) < history.tree.frames.size and every pool in pools {
      history.ledger.accounts.get(pool.account) is some(sizes) and changes(sizes)
    }
  })
    and every path, sizes in history.ledger.accounts {
      if books.holders.get(path) is some(some(_))
          and books.filled.has(path) == filled
          and changes(sizes) {
        line_of(books.filled, history, path) is some(line)
          and by_line.get(line.0) is some(pools)
          and has_account(pools, path)
      }
    }
}

// The unfilled paths that are left are just those that aren't accused by themselves.
spec fn leaves_the_suspects(books: Ledger, history: History, min_growth: MinGrowth) -> Bool {
  every path, holder in books.holders {
    is_suspect(path, history, min_growth) == (holder is not none and not books.filled.has(path))
  }
}

spec fn are_the_suspects(
  pools: [Pool],
  line: FrameId,
  history: History,
  min_growth: MinGrowth,
) -> Bool {
  history.tree.frames.get(Int(line)) is some(frame)
    and every path, sizes in history.ledger.accounts {
      has_account(pools, path)
        == (suspects_at(frame, history, min_growth).has(path) and changes(sizes))
    }
}

proof fn groups_are_the_suspects(
  by_line: Map<FrameId, List<Pool>>,
  books: Ledger,
  history: History,
  min_growth: MinGrowth,
  line: FrameId,
) {
  require follows(books, history), groups_what_changes(by_line, books, history, filled: false)
  require every key, pools in by_line {
    are_on_line(pools, (key, false), books.holders, books.filled, history)
  }

  require leaves_the_suspects(books, history, min_growth)
  require 0 <= Int(line) < history.tree.frames.size

  spec pools = by_line.get(line) else []
  claim are_the_suspects(pools, line, history, min_growth)
}

proof fn pools_leak_as_suspects_do(
  pools: [Pool],
  sizes: [Size],
  line: FrameId,
  history: History,
  min_growth: MinGrowth,
) {
  require are_apart(pools), are_the_suspects(pools, line, history, min_growth)
  require ledger.is_sum(sizes, history.ledger.accounts, accounts_of(pools)),
    sizes.size == history.ledger.totals.size

  spec paths = suspects_at(history.tree.frames[Int(line)], history, min_growth)
  claim if leak_together(paths, history, min_growth) { is_leaking(sizes, min_growth) }

  prove every path in 0..history.ends.size {
    accounts_of(pools).count_of(path) == Int(has_account(pools, path))
  } by {
    accounts_come_once(pools, path)
  }

  leak_alike(paths, accounts_of(pools), sizes, history, min_growth)
}

// If it leaked by itself, it would have been accused already.
proof fn one_suspect_is_no_leak(
  pools: [Pool],
  line: FrameId,
  history: History,
  min_growth: MinGrowth,
) {
  require pools.size <= 1, are_the_suspects(pools, line, history, min_growth)
  require every pool in pools {
    pool.account < history.ends.size
      and not is_leaking(history.ledger.accounts[pool.account], min_growth)
  }

  spec paths = suspects_at(history.tree.frames[Int(line)], history, min_growth)
  claim not leak_together(paths, history, min_growth)

  if pools is [pool] {
    sizes = history.ledger.accounts[pool.account]
    pools_leak_as_suspects_do(pools, sizes, line, history, min_growth)
  } else {
    level_paths_are_no_leak(paths, history, min_growth)
  }
}

spec fn has_no_lone_leak(books: Ledger, min_growth: Int) -> Bool {
  every path, sizes in books.recorded {
    books.holders[path] is none or not is_leaking(sizes, min_growth)
  }
}

proof fn line_is_ready(
  pools: [Pool],
  line: (FrameId, Bool),
  books: Ledger,
  history: History,
  min_growth: MinGrowth,
) {
  require follows(books, history), is_unmerged(books), has_no_lone_leak(books, min_growth)
  require are_on_line(pools, line, books.holders, books.filled, history)

  spec are_suspects = not line.1 and are_the_suspects(pools, line.0, history, min_growth)
  claim if are_suspects and pools.size == 1 {
    misses_no_leak_at(history.tree.frames[Int(line.0)], [], history, min_growth)
  }

  claim every pool in pools {
    is_pool(pool, books.holders, history)
      and books.accounts[pool.account] == history.ledger.accounts[pool.account]
  } by {
    ledger.is_own_or_empty(books, pool.account)
  }

  if are_suspects and pools.size == 1 { one_suspect_is_no_leak(pools, line.0, history, min_growth) }
}

proof fn line_leaks_as_pooled(
  pools: [Pool],
  line: (FrameId, Bool),
  pooled: [Size],
  books: Ledger,
  history: History,
  min_growth: MinGrowth,
) {
  require are_apart(pools)
  require every pool in pools {
    pool.account < history.ends.size
      and books.accounts.get(pool.account) == history.ledger.accounts[pool.account]
  }

  require pooled.size == history.ledger.totals.size
  require every at, size in pooled {
    size == pools.sum(pool => books.accounts.get(pool.account)?.get(at) else 0)
  }

  claim not are_the_suspects(pools, line.0, history, min_growth)
    or is_leaking(pooled, min_growth)
    or misses_no_leak_at(history.tree.frames[Int(line.0)], [], history, min_growth)

  if are_the_suspects(pools, line.0, history, min_growth) {
    pools_leak_as_suspects_do(pools, pooled, line.0, history, min_growth)
  }
}

proof fn merged_is_on_line(
  pools: [Pool],
  line: (FrameId, Bool),
  merged: Pool,
  before: Ledger,
  after: Ledger,
  history: History,
) {
  require follows(before, history),
    is_unmerged(before),
    is_merged(pools, merged, before, after, history)
  require are_on_line(pools, line, before.holders, before.filled, history)

  spec paths = held_by(after.holders, merged.account)
  claim is_place_of(:shared_line(merged.spread), paths, history)
  claim every path in 0..history.ends.size { paths.has(path) == has_account(pools, path) }

  line_is_place(merged, line.0, after.holders, history)
  ledger.holdings_are_exact(after.holders, merged.account)
}
