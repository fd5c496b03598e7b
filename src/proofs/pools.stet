// What the passes of blame keep true of the ledger and of their pools.
part of blame

spec fn is_unmerged(books: Ledger) -> Bool {
  every path, holder in books.holders { holder is none or holder == path }
}

spec fn leaves_others(before: Ledger, after: Ledger, filled: Bool) -> Bool {
  every path, holder in before.holders {
    before.filled.has(path) == filled or after.holders.get(path) == some(holder)
  }
}

spec fn has_account(pools: [Pool], account: Int) -> Bool {
  any pool in pools { pool.account == account }
}

spec fn are_apart(pools: [Pool]) -> Bool { pools.all_distinct(pool => pool.account) }

// The pool's account is its busiest path's, and holds as many paths as the pool says.
spec fn is_pool(pool: Pool, holders: [Int?], history: History) -> Bool {
  pool.account < holders.size
    and holders[pool.account] == pool.account
    and history.ends.get(pool.account) == pool.spread.busiest
    and pool.spread.paths == held_by(holders, pool.account).size
}

// The pools' paths and bytes have gone to `merged`, and no other account has changed.
spec fn is_merged(
  pools: [Pool],
  merged: Pool,
  before: Ledger,
  after: Ledger,
  history: History,
) -> Bool {
  has_account(pools, merged.account)
    and is_pool(merged, after.holders, history)
    and after.holders.size == before.holders.size
    and (every path, holder in before.holders {
      after.holders[path]
        == if holder is some(account) and has_account(pools, account) {
          some(merged.account)
        } else {
          holder
        }
    })
    and (every account, sizes in before.accounts {
      has_account(pools, account)
        or (after.accounts[account] == sizes
          and held_by(after.holders, account) == held_by(before.holders, account))
    })
    and every at, size in after.accounts[merged.account] {
      size == pools.sum(pool => before.accounts.get(pool.account)?.get(at) else 0)
    }
}

proof fn sum_around(pools: [Pool], one: Pool, amount: fn(Pool) -> Int) {
  require are_apart(pools)

  claim if pools.has(one) {
    pools.sum(amount)
      == amount(one) + pools.sum(pool => if pool.account == one.account { 0 } else { amount(pool) })
  }

  claim if not has_account(pools, one.account) {
    pools.sum(amount)
      == pools.sum(pool => if pool.account == one.account { 0 } else { amount(pool) })
  }

  if pools.size > 0 { sum_around(pools[..pools.size - 1], one, amount) }
}

// The frame that a path ends in.
spec fn end_of(path: Int, history: History) -> FrameId? {
  history.tree.nodes.get(Int(try history.ends.get(path)))?.call?.frame
}

proof fn ends_in(line: FrameId, history: History) {
  require 0 <= Int(line) < history.tree.frames.size

  claim every path in 0..history.ends.size {
    (history.path_of(path).last() == history.tree.frames[Int(line)])
      == (end_of(path, history) == line)
  }
}

// The group has just those of the paths that end in the line.
spec fn is_group(group: [Int], line: FrameId, paths: [Int], history: History) -> Bool {
  0 <= Int(line) < history.tree.frames.size and every path: Int {
    group.count_of(path) == if end_of(path, history) == line { paths.count_of(path) } else { 0 }
  }
}

spec fn is_summable(path: Int, books: Ledger, history: History, filled: Bool) -> Bool {
  not books.is_blamed(path)
    and books.filled.has(path) == filled
    and history.ledger.accounts.get(path) is some(sizes)
    and changes(sizes)
}

spec fn marks_the_filled(books: Ledger, min_growth: MinGrowth) -> Bool {
  every path, sizes in books.recorded {
    books.filled.has(path) == trend.counts_as_filled(sizes, min_growth)
      and not (books.filled.has(path) and is_leaking(sizes, min_growth))
  }
}
