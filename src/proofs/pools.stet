// What the passes of blame keep true of the ledger and of their pools.
part of blame

// The books are for this history, and what they've found so far is in the right place.
spec fn follows(books: Ledger, history: History) -> Bool {
  books.recorded == history.ledger.accounts
    and books.totals == history.ledger.totals
    and are_placed(books.findings, history)
}

spec fn is_unmerged(books: Ledger) -> Bool {
  every path, holder in books.holders { holder is none or holder == path }
}

spec fn leaves_others(before: Ledger, after: Ledger, filled: Bool) -> Bool {
  every path, holder in before.holders {
    before.is_filled(path) == filled or after.holders.get(path) == some(holder)
  }
}

spec fn has_account(pools: [Pool], account: Int) -> Bool {
  any pool in pools { pool.account == account }
}

spec fn are_apart(pools: [Pool]) -> Bool { pools.all_distinct(pool => pool.account) }

// The pool's account is its busiest path's, and holds as many paths as the pool says.
spec fn is_pool(pool: Pool, holders: [Int?], history: History) -> Bool {
  pool.account < holders.size
    and holders[pool.account] == pool.account
    and history.ends.get(pool.account) == pool.spread.busiest
    and pool.spread.paths == held_by(holders, pool.account).size
}

// The pools' paths and bytes have gone to `merged`, and no other account has changed.
spec fn is_merged(
  pools: [Pool],
  merged: Pool,
  before: Ledger,
  after: Ledger,
  history: History,
) -> Bool {
  has_account(pools, merged.account)
    and is_pool(merged, after.holders, history)
    and after.holders.size == before.holders.size
    and (every path, holder in before.holders {
      after.holders[path]
        == if holder is some(account) and has_account(pools, account) {
          some(merged.account)
        } else {
          holder
        }
    })
    and (every account, sizes in before.accounts {
      has_account(pools, account)
        or (after.accounts[account] == sizes
          and held_by(after.holders, account) == held_by(before.holders, account))
    })
    and every at, size in after.accounts[merged.account] {
      size == pools.sum(pool => before.accounts.get(pool.account)?.get(at) else 0)
    }
}

proof fn sum_around(pools: [Pool], one: Pool, amount: fn(Pool) -> Int) {
  require are_apart(pools)

  claim if pools.has(one) {
    pools.sum(amount)
      == amount(one) + pools.sum(pool => if pool.account == one.account { 0 } else { amount(pool) })
  }

  claim if not has_account(pools, one.account) {
    pools.sum(amount)
      == pools.sum(pool => if pool.account == one.account { 0 } else { amount(pool) })
  }

  if pools.size > 0 { sum_around(pools[..pools.size - 1], one, amount) }
}

// The line that a path ends in, and whether it's filled.
spec fn line_of(marked: Set<Size>, history: History, path: Int) -> (FrameId, Bool)? {
  call = try (try history.tree.nodes.get(Int(try history.ends.get(path)))).call
  (call.frame, Size.of(path) is some(account) and marked.has(account))
}

spec fn are_on_line(
  pools: [Pool],
  line: (FrameId, Bool),
  holders: [Int?],
  marked: Set<Size>,
  history: History,
) -> Bool {
  are_apart(pools) and every pool in pools {
    pool.account < holders.size
      and holders[pool.account] == pool.account
      and history.ends.get(pool.account) == pool.spread.busiest
      and pool.spread.paths == 1
      and line_of(marked, history, pool.account) == line
  }
}

proof fn line_is_place(pool: Pool, frame: FrameId, holders: [Int?], history: History) {
  require is_pool(pool, holders, history)
  require every path, holder in holders {
    if holder == pool.account {
      history.ends.get(path) is some(end) and history.tree.nodes[Int(end)].call?.frame == frame
    }
  }

  claim is_place_of(:shared_line(pool.spread), held_by(holders, pool.account), history)

  ledger.holdings_are_exact(holders, pool.account)
}

proof fn caller_is_place(pool: Pool, node: NodeId, holders: [Int?], history: History) {
  require is_pool(pool, holders, history)
  require every path, holder in holders {
    if holder == pool.account { history.is_beneath(path, Int(node)) }
  }

  claim is_place_of(:beneath(node, pool.spread), held_by(holders, pool.account), history)

  ledger.holdings_are_exact(holders, pool.account)
}

// blame_callers visits the nodes from the last to the first. While `left` of them remain, a path
// that it takes waits at the nearest of those on its way to the root. Otherwise this is -1.
spec fn stop_of(marked: Set<Size>, history: History, filled: Bool, path: Int, left: Int) -> Int {
  opaque

  end = history.ends.get(path) else return -1
  if is_taken(marked, history, filled, path) { nearest(history.tree, Int(end), left) } else { -1 }
}

spec fn is_taken(marked: Set<Size>, history: History, filled: Bool, path: Int) -> Bool {
  Size.of(path) is some(account)
    and marked.has(account) == filled
    and history.ledger.accounts.get(path) is some(sizes)
    and changes(sizes)
}

spec fn nearest(tree: call_tree.CallTree, node: Int, left: Int) -> Int {
  decreases node + 1

  if node < left or node < 0 { node } else { nearest(tree, caller_of(tree, node), left) }
}

spec fn caller_of(tree: call_tree.CallTree, node: Int) -> Int {
  claim result >= -1 and (result < node or node < 0)

  if tree.nodes.get(node)?.call is some(call) { Int(call.caller) } else { -1 }
}

spec fn are_waiting(
  waiting: Map<NodeId, List<Pool>>,
  books: Ledger,
  history: History,
  filled: Bool,
  left: Int,
) -> Bool {
  (every stop, pools in waiting { wait_at(Int(stop), pools, books, history, filled, left) })
    and every path, holder in books.holders {
      if holder is some(account) {
        stop_of(books.filled, history, filled, path, left)
          == stop_of(books.filled, history, filled, account, left)
      }
    }
}

spec fn wait_at(
  stop: Int,
  pools: [Pool],
  books: Ledger,
  history: History,
  filled: Bool,
  left: Int,
) -> Bool {
  0 <= stop < left and are_apart(pools) and every pool in pools {
    is_pool(pool, books.holders, history)
      and books.filled.has(pool.account) == filled
      and stop_of(books.filled, history, filled, pool.account, left) == stop
  }
}

proof fn begins_at_its_end(marked: Set<Size>, history: History, filled: Bool, path: Int) {
  require 0 <= path < history.ends.size

  claim stop_of(marked, history, filled, path, history.tree.nodes.size)
    == if is_taken(marked, history, filled, path) { Int(history.ends[path]) } else { -1 }
}

proof fn nearest_moves_up(tree: call_tree.CallTree, from: Int, node: Int) {
  require -1 <= from < tree.nodes.size, 0 <= node < tree.nodes.size
  decreases from + 1

  spec stop = nearest(tree, from, node + 1)
  claim nearest(tree, from, node) == if stop == node { caller_of(tree, node) } else { stop }
  claim (stop == node) == tree.is_beneath(from, node)

  if from >= 0 {
    nearest_moves_up(tree, caller_of(tree, from), node)
    call_tree.beneath_by_callers(tree, from, node)
  }
}

// The paths that wait at a node are just those beneath it, and they go on to its caller.
proof fn stops_move_up(marked: Set<Size>, history: History, filled: Bool, node: Int) {
  require 0 <= node < history.tree.nodes.size

  claim every path in 0..history.ends.size { moves_up(marked, history, filled, path, node) }

  prove every path in 0..history.ends.size { moves_up(marked, history, filled, path, node) } by {
    nearest_moves_up(history.tree, Int(history.ends[path]), node)
  }
}

spec fn moves_up(marked: Set<Size>, history: History, filled: Bool, path: Int, node: Int) -> Bool {
  spec stop = stop_of(marked, history, filled, path, node + 1)
  stop_of(marked, history, filled, path, node)
      == (if stop == node { caller_of(history.tree, node) } else { stop })
    and (stop == node)
      == (is_taken(marked, history, filled, path) and history.is_beneath(path, node))
}

proof fn faster_is_larger(fast: Finding, slow: Finding) {
  claim if fast.trend.shape.tier == :leak
      and slow.trend.shape.tier == :leak
      and fast.sizes.size == slow.sizes.size
      and outpaces(fast.sizes, slow.sizes) {
    fast.trend.bytes > slow.trend.bytes
  }
}
