// Adds paths together, for the passes over lines, buffers and callers.
part of blame

// An account that holds the bytes of one or more paths. The busiest is the one that kept the most
// without counting a single jump, and then the one that grew the most.
data Pool { account: Size, spread: Spread, busiest_growth: (Int, Int) }

fn Pool.new(books: Ledger, node: NodeId, account: Size) -> Pool {
  claim result.account == account and result.spread == Spread { paths: 1, busiest: node }

  growth = growth_of(books.accounts[account])
  Pool { account, spread: Spread { paths: 1, busiest: node }, busiest_growth: growth }
}

fn growth_of(sizes: [Size]) -> (Int, Int) {
  (trend.kept(sizes), sizes[sizes.size - 1] - sizes[trend.warm_up(sizes.size)])
}

// Returns none if the path doesn't change after the warm-up, and so can be no part of a leak.
fn Pool.of(books: Ledger, node: NodeId, account: Size) -> Pool? {
  claim (result is not none) == (books.accounts.get(account) is some(all) and changes(all))
    or account >= books.accounts.size
  claim if result is some(pool) {
    pool.account == account and pool.spread == Spread { paths: 1, busiest: node }
  }

  if changes_after_warm_up(books.accounts[account]) { Pool(books, node, account) } else { none }
}

fn changes_after_warm_up(sizes: [Size]) -> Bool {
  claim result == changes(sizes)

  if sizes.size < trend.min_snapshots { return false }

  settled = sizes[trend.warm_up(sizes.size)..]
  settled.any(size => size != settled[0])
}

fn busiest_of(pools: [Pool]) -> Pool {
  claim pools.has(result)

  pools.max_by(pool => pool.busiest_growth) else panic("there's a pool")
}

// Moves all the pools' bytes into one of their accounts.
fn merge(edit books: Ledger, pools: [Pool], history: ProofOnly<History>) -> Pool {
  proved require any filled: Bool {
    every pool in pools { books.filled.has(pool.account) == filled }
  }

  proved require are_apart(pools), every pool in pools { is_pool(pool, books.holders, history) }

  claim is_merged(pools, result, old books, books, history)

  busiest = busiest_of(pools)
  spec into = busiest.account
  for done, pool in pools {
    invariant books.holders.size == (old books).holders.size
    invariant every path, holder in (old books).holders {
      books.holders[path]
        == if holder is some(account) and has_account(pools[..done], account) {
          some(into)
        } else {
          holder
        }
    }

    invariant every account, sizes in (old books).accounts {
      account == into
        or has_account(pools[..done], account)
        or (books.accounts[account] == sizes
          and held_by(books.holders, account) == held_by((old books).holders, account))
    }

    invariant held_by(books.holders, into).size
      == busiest.spread.paths
        + pools[..done].sum(each => if each.account == into { 0 } else { each.spread.paths })
    invariant every at, size in books.accounts[into] {
      size
        == (old books).accounts[into][at] + pools[..done].sum(each => if each.account == into {
          0
        } else {
          (old books).accounts.get(each.account)?.get(at) else 0
        })
    }

    if pool.account != busiest.account {
      prove not has_account(pools[..done], pool.account)
      proof ledger.all_holdings_move(books.holders, pool.account, into)
      books.transfer(pool.account, busiest.account)
    }
  }

  paths = pools.sum(pool => pool.spread.paths)
  prove paths == held_by(books.holders, into).size by {
    sum_around(pools, busiest, pool => pool.spread.paths)
  }

  prove every at, size in books.accounts[into] {
    size == pools.sum(pool => (old books).accounts.get(pool.account)?.get(at) else 0)
  } by {
    sum_around(pools, busiest, pool => (old books).accounts.get(pool.account)?.get(at) else 0)
  }

  Pool { ..busiest, spread: Spread { ..busiest.spread, paths } }
}

// Returns the paths that are in no finding yet, either the filled ones or the others. It leaves out
// any that doesn't change after the warm-up, and so can be no part of a leak.
fn summable_paths(books: Ledger, history: History, filled: Bool) -> List<Int> {
  claim every path: Int {
    result.count_of(path) == Int(is_summable(path, books, history, filled))
  }

  var paths = List<Int>()
  for done, sizes in history.ledger.accounts {
    invariant every path: Int {
      paths.count_of(path) == Int(path < done and is_summable(path, books, history, filled))
    }

    if books.is_left(done) and books.filled.has(done) == filled and changes_after_warm_up(sizes) {
      paths.push(done)
    }
  }

  paths
}
