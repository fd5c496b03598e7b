// Why the pass over callers leaves no leak beneath any of them.
part of blame

// blame_callers visits the nodes from the last to the first. While `left` of them remain, a path
// that it takes waits at the nearest of those on its way to the root. Otherwise this is -1.
spec fn stop_of(marked: Set<Int>, history: History, filled: Bool, path: Int, left: Int) -> Int {
  opaque

  end = history.ends.get(path) else return -1
  if is_taken(marked, history, filled, path) { nearest(history.tree, Int(end), left) } else { -1 }
}

spec fn is_taken(marked: Set<Int>, history: History, filled: Bool, path: Int) -> Bool {
  Size.of(path) is some(account)
    and marked.has(account) == filled
    and history.ledger.accounts.get(path) is some(sizes)
    and changes(sizes)
}

spec fn nearest(tree: call_tree.CallTree, node: Int, left: Int) -> Int {
  decreases node + 1

  if node < left or node < 0 { node } else { nearest(tree, caller_of(tree, node), left) }
}

spec fn caller_of(tree: call_tree.CallTree, node: Int) -> Int {
  claim result >= -1 and (result < node or node < 0)

  if tree.nodes.get(node)?.call is some(call) { Int(call.caller) } else { -1 }
}

spec fn are_waiting(
  waiting: Map<NodeId, List<Pool>>,
  books: Ledger,
  history: History,
  filled: Bool,
  left: Int,
) -> Bool {
  (every stop, pools in waiting { wait_at(Int(stop), pools, books, history, filled, left) })
    and every path, holder in books.holders {
      if holder is some(account) {
        stop_of(books.filled, history, filled, path, left)
          == stop_of(books.filled, history, filled, account, left)
      }
    }
}

spec fn wait_at(
  stop: Int,
  pools: [Pool],
  books: Ledger,
  history: History,
  filled: Bool,
  left: Int,
) -> Bool {
  0 <= stop < left and are_apart(pools) and every pool in pools {
    is_pool(pool, books.holders, history)
      and books.filled.has(pool.account) == filled
      and stop_of(books.filled, history, filled, pool.account, left) == stop
  }
}

proof fn begins_at_its_end(marked: Set<Int>, history: History, filled: Bool, path: Int) {
  require 0 <= path < history.ends.size

  claim stop_of(marked, history, filled, path, history.tree.nodes.size)
    == if is_taken(marked, history, filled, path) { Int(history.ends[path]) } else { -1 }
}

proof fn nearest_moves_up(tree: call_tree.CallTree, from: Int, node: Int) {
  require -1 <= from < tree.nodes.size, 0 <= node < tree.nodes.size
  decreases from + 1

  spec stop = nearest(tree, from, node + 1)
  claim nearest(tree, from, node) == if stop == node { caller_of(tree, node) } else { stop }
  claim (stop == node) == tree.is_beneath(from, node)

  if from >= 0 {
    nearest_moves_up(tree, caller_of(tree, from), node)
    call_tree.beneath_by_callers(tree, from, node)
  }
}

// The paths that wait at a node are just those beneath it, and they go on to its caller.
proof fn stops_move_up(marked: Set<Int>, history: History, filled: Bool, node: Int) {
  require 0 <= node < history.tree.nodes.size

  claim every path in 0..history.ends.size { moves_up(marked, history, filled, path, node) }

  prove every path in 0..history.ends.size { moves_up(marked, history, filled, path, node) } by {
    nearest_moves_up(history.tree, Int(history.ends[path]), node)
  }
}

spec fn moves_up(marked: Set<Int>, history: History, filled: Bool, path: Int, node: Int) -> Bool {
  spec stop = stop_of(marked, history, filled, path, node + 1)
  stop_of(marked, history, filled, path, node)
      == (if stop == node { caller_of(history.tree, node) } else { stop })
    and (stop == node)
      == (is_taken(marked, history, filled, path) and history.is_beneath(path, node))
}

proof fn caller_is_place(pool: Pool, node: NodeId, holders: [Int?], history: History) {
  require is_pool(pool, holders, history)
  require every path, holder in holders {
    if holder == pool.account { history.is_beneath(path, Int(node)) }
  }

  claim is_place_of(:beneath(node, pool.spread), held_by(holders, pool.account), history)

  ledger.holdings_are_exact(holders, pool.account)
}

// The path is of this kind, is beneath the node and hasn't been blamed.
spec fn is_left(path: Int, node: Int, filled: Bool, books: Ledger, history: History) -> Bool {
  history.is_beneath(path, node)
    and books.filled.has(path) == filled
    and books.holders.get(path) is some(some(_))
}

spec fn left_beneath(node: Int, filled: Bool, books: Ledger, history: History) -> [Int] {
  opaque

  range_list(0, history.ends.size).filter(path => is_left(path, node, filled, books, history))
}

spec fn leaves_no_leak(
  from: Int,
  filled: Bool,
  books: Ledger,
  history: History,
  min_growth: Int,
) -> Bool {
  every node in from..history.tree.nodes.size {
    not leak_together(left_beneath(node, filled, books, history), history, min_growth)
  }
}

// What holds once the pass has visited every node but the first `left`.
spec fn has_reached(
  left: Int,
  waiting: Map<NodeId, List<Pool>>,
  books: Ledger,
  history: History,
  filled: Bool,
  min_growth: Int,
) -> Bool {
  are_waiting(waiting, books, history, filled, left)
    and all_wait(waiting, books, history, filled, left)
    and are_judged(waiting, books, min_growth)
    and has_no_lone_leak(books, min_growth)
    and leaves_no_leak(left, filled, books, history, min_growth)
}

// Each path that the pass takes is in a pool at its stop, until it's blamed or has passed the root.
spec fn all_wait(
  waiting: Map<NodeId, List<Pool>>,
  books: Ledger,
  history: History,
  filled: Bool,
  left: Int,
) -> Bool {
  every path in 0..history.ends.size { is_waiting(path, waiting, books, history, filled, left) }
}

spec fn is_waiting(
  path: Int,
  waiting: Map<NodeId, List<Pool>>,
  books: Ledger,
  history: History,
  filled: Bool,
  left: Int,
) -> Bool {
  opaque

  some(some(account)) = books.holders.get(path) else return true
  stop = stop_of(books.filled, history, filled, path, left)
  not 0 <= stop < history.tree.nodes.size
    or (waiting.get(NodeId.at(history.tree.nodes, stop)) is some(pools)
      and has_account(pools, account))
}

spec fn are_judged(waiting: Map<NodeId, List<Pool>>, books: Ledger, min_growth: Int) -> Bool {
  every _, pools in waiting {
    every pool in pools {
      books.accounts.get(pool.account) is some(sizes) and not is_leaking(sizes, min_growth)
    }
  }
}

proof fn pass_begins(
  waiting: Map<NodeId, List<Pool>>,
  books: Ledger,
  history: History,
  filled: Bool,
  min_growth: Int,
) {
  require books.is_unmerged(filled), has_no_lone_leak(books, min_growth)
  require are_waiting(waiting, books, history, filled, history.tree.nodes.size)

  claim are_judged(waiting, books, min_growth)

  prove every _, pools in waiting {
    every pool in pools {
      books.accounts.get(pool.account) is some(sizes) and not is_leaking(sizes, min_growth)
    }
  } by {
    ledger.is_own_or_empty(books, pool.account)
  }
}

proof fn pools_hold_what_is_left(
  waiting: Map<NodeId, List<Pool>>,
  books: Ledger,
  history: History,
  filled: Bool,
  node: NodeId,
) {
  require follows(books, history), history.tree.has(node)
  require are_waiting(waiting, books, history, filled, Int(node) + 1)
  require all_wait(waiting, books, history, filled, Int(node) + 1)

  claim every path, holder in books.holders {
    (holder is some(account) and waiting.get(node) is some(pools) and has_account(pools, account))
      == (is_left(path, Int(node), filled, books, history)
        and changes(history.ledger.accounts[path]))
  }

  stops_move_up(books.filled, history, filled, Int(node))
}

proof fn same_are_left(node: Int, filled: Bool, before: Ledger, after: Ledger, history: History) {
  require every path in 0..history.ends.size {
    is_left(path, node, filled, before, history) == is_left(path, node, filled, after, history)
  }

  claim left_beneath(node, filled, before, history) == left_beneath(node, filled, after, history)

  filter_same(
    range_list(0, history.ends.size),
    path => is_left(path, node, filled, before, history),
    path => is_left(path, node, filled, after, history),
  )
}

proof fn nothing_is_left(
  node: Int,
  filled: Bool,
  books: Ledger,
  history: History,
  min_growth: Int,
) {
  require every path, sizes in history.ledger.accounts {
    not (is_left(path, node, filled, books, history) and changes(sizes))
  }

  claim not leak_together(left_beneath(node, filled, books, history), history, min_growth)

  level_paths_are_no_leak(left_beneath(node, filled, books, history), history, min_growth)
}

// A node that was visited earlier is either beneath this one, and has nothing left, or is
// untouched.
proof fn blame_uncovers_no_leak(
  node: Int,
  filled: Bool,
  before: Ledger,
  after: Ledger,
  history: History,
  min_growth: Int,
) {
  require 0 <= node < history.tree.nodes.size,
    follows(before, history),
    follows(after, history),
    after.filled == before.filled
  require leaves_no_leak(node + 1, filled, before, history, min_growth)
  require every path, sizes in history.ledger.accounts {
    (after.holders[path] is none)
      == (before.holders[path] is none
        or (is_left(path, node, filled, before, history) and changes(sizes)))
  }

  claim leaves_no_leak(node, filled, after, history, min_growth)

  prove every lower in node..history.tree.nodes.size {
    not leak_together(left_beneath(lower, filled, after, history), history, min_growth)
  } by {
    prove every path in 0..history.ends.size {
      if history.is_beneath(path, lower) {
        history.is_beneath(path, node) == history.tree.is_beneath(lower, node)
      }
    } by {
      call_tree.beneath_both(history.tree, Int(history.ends[path]), node, lower)
    }

    if history.tree.is_beneath(lower, node) {
      nothing_is_left(lower, filled, after, history, min_growth)
    } else {
      same_are_left(lower, filled, before, after, history)
    }
  }
}

proof fn judged_is_no_leak(
  node: Int,
  filled: Bool,
  account: Size,
  before: Ledger,
  after: Ledger,
  history: History,
  min_growth: Int,
) {
  require 0 <= node < history.tree.nodes.size,
    follows(before, history),
    follows(after, history),
    after.filled == before.filled
  require leaves_no_leak(node + 1, filled, before, history, min_growth)
  require account < after.accounts.size, not is_leaking(after.accounts[account], min_growth)
  require every path, sizes in history.ledger.accounts {
    (after.holders[path] is none) == (before.holders[path] is none)
      and (after.holders[path] == account)
        == (is_left(path, node, filled, before, history) and changes(sizes))
  }

  claim leaves_no_leak(node, filled, after, history, min_growth)

  leak_alike(
    left_beneath(node, filled, before, history),
    held_by(after.holders, account),
    after.accounts[account],
    history,
    min_growth,
  )
  prove every lower in node..history.tree.nodes.size {
    left_beneath(lower, filled, after, history) == left_beneath(lower, filled, before, history)
  } by {
    same_are_left(lower, filled, before, after, history)
  }
}

proof fn unlisted_are_left(
  node: Int,
  filled: Bool,
  findings: [Finding],
  books: Ledger,
  history: History,
  min_growth: MinGrowth,
) {
  require books.holders.size == history.ends.size
  require every path, holder in books.holders {
    books.filled.has(path) == path_counts_as_filled(path, history, min_growth)
      and (books.filled.has(path) != filled
        or ledger.times_blamed(findings, path) == Int(holder is none))
  }

  claim unlisted_beneath(node, filled, findings, history, min_growth)
    == left_beneath(node, filled, books, history)
}

proof fn visit_begins(
  node: NodeId,
  waiting: Map<NodeId, List<Pool>>,
  books: Ledger,
  history: History,
  filled: Bool,
  min_growth: Int,
) {
  require follows(books, history), history.tree.has(node)
  require has_reached(Int(node) + 1, waiting, books, history, filled, min_growth)

  claim if waiting.get(node) is some(pools) {
    wait_at(Int(node), pools, books, history, filled, Int(node) + 1)
  } else {
    has_reached(Int(node), waiting, books, history, filled, min_growth)
  }

  if not waiting.has(node) {
    stops_move_up(books.filled, history, filled, Int(node))
    nothing_is_left(Int(node), filled, books, history, min_growth)
  }
}

proof fn merged_is_beneath(
  node: NodeId,
  merged: Pool,
  waiting: Map<NodeId, List<Pool>>,
  before: Ledger,
  pooled: Ledger,
  history: History,
  filled: Bool,
) {
  require follows(before, history), history.tree.has(node)
  require are_waiting(waiting, before, history, filled, Int(node) + 1)
  require all_wait(waiting, before, history, filled, Int(node) + 1)
  require waiting.get(node) is some(pools) and is_merged(pools, merged, before, pooled, history)

  claim is_place_of(:beneath(node, merged.spread), held_by(pooled.holders, merged.account), history)
  claim every path, holder in pooled.holders {
    (holder == merged.account)
        == (is_left(path, Int(node), filled, before, history)
          and changes(history.ledger.accounts[path]))
      and (holder == merged.account or holder == before.holders[path])
  }

  pools_hold_what_is_left(waiting, before, history, filled, node)
  caller_is_place(merged, node, pooled.holders, history)
}

// A visit to a node that has pools. `pooled` is the ledger between the merge and any blame.
spec data Visit {
  node: NodeId,
  pools: List<Pool>,
  merged: Pool,
  is_blamed: Bool,
  before: Ledger,
  pooled: Ledger,
  after: Ledger,
}

spec fn Visit.is_valid(self, history: History, min_growth: Int) -> Bool {
  history.tree.has(@node)
    and follows(@before, history)
    and follows(@after, history)
    and @after.filled == @before.filled
    and @pooled.totals == @before.totals
    and is_merged(@pools, @merged, @before, @pooled, history)
    and @after.holders
      == (if @is_blamed {
        ledger.moved(@pooled.holders, @merged.account, none)
      } else {
        @pooled.holders
      })
    and (every account, sizes in @pooled.accounts {
      @after.accounts[account] == sizes or (@is_blamed and account == @merged.account)
    })
    and (@is_blamed
      or @pools.size <= 1
      or not is_leaking(@pooled.accounts[@merged.account], min_growth))
}

// The pools that wait at the node have left, and gone on together to its caller unless they were
// blamed.
spec fn Visit.passes_on(
  self,
  before: Map<NodeId, List<Pool>>,
  after: Map<NodeId, List<Pool>>,
  history: History,
) -> Bool {
  before.get(@node) == @pools and every stop: NodeId {
    after.get(stop)
      == if stop == @node {
        none
      } else if not @is_blamed
          and Int(stop) == caller_of(history.tree, Int(@node))
          and Int(stop) >= 0 {
            some((before.get(stop) else []) + [@merged])
          } else {
            before.get(stop)
          }
  }
}

proof fn visit_ends(
  visit: Visit,
  had: Map<NodeId, List<Pool>>,
  waiting: Map<NodeId, List<Pool>>,
  history: History,
  filled: Bool,
  min_growth: Int,
) {
  require visit.is_valid(history, min_growth), visit.passes_on(had, waiting, history)
  require has_reached(Int(visit.node) + 1, had, visit.before, history, filled, min_growth)

  claim has_reached(Int(visit.node), waiting, visit.after, history, filled, min_growth)

  node = Int(visit.node)
  account = visit.merged.account
  merged_is_beneath(visit.node, visit.merged, had, visit.before, visit.pooled, history, filled)
  prove if visit.pools.size == 1 {
    visit.pooled.accounts[account] == visit.before.accounts[account]
  }

  prove visit.is_blamed or not is_leaking(visit.after.accounts[account], min_growth)
  if visit.is_blamed {
    blame_uncovers_no_leak(node, filled, visit.before, visit.after, history, min_growth)
  } else {
    judged_is_no_leak(node, filled, account, visit.before, visit.after, history, min_growth)
  }

  prove every stop, pools in waiting {
    wait_at(Int(stop), pools, visit.after, history, filled, node) and every pool in pools {
      not is_leaking(visit.after.accounts[pool.account], min_growth)
    }
  } by {
    pools_still_wait(visit, had, waiting, history, filled, min_growth, stop)
  }

  prove every path in 0..history.ends.size {
    is_waiting(path, waiting, visit.after, history, filled, node)
      and if visit.after.holders[path] is some(holder) {
        stop_of(visit.after.filled, history, filled, path, node)
          == stop_of(visit.after.filled, history, filled, holder, node)
      }
  } by {
    path_still_waits(visit, had, waiting, history, filled, min_growth, path)
  }
}

proof fn pools_still_wait(
  visit: Visit,
  had: Map<NodeId, List<Pool>>,
  waiting: Map<NodeId, List<Pool>>,
  history: History,
  filled: Bool,
  min_growth: Int,
  stop: NodeId,
) {
  require visit.is_valid(history, min_growth),
    visit.passes_on(had, waiting, history),
    waiting.has(stop)
  require are_waiting(had, visit.before, history, filled, Int(visit.node) + 1),
    are_judged(had, visit.before, min_growth)
  require visit.is_blamed or not is_leaking(visit.after.accounts[visit.merged.account], min_growth)

  claim wait_at(Int(stop), waiting[stop], visit.after, history, filled, Int(visit.node))
  claim every pool in waiting[stop] {
    not is_leaking(visit.after.accounts[pool.account], min_growth)
  }

  node = Int(visit.node)
  earlier = had.get(stop) else []
  stops_move_up(visit.before.filled, history, filled, node)
  ledger.all_holdings_move(visit.pooled.holders, visit.merged.account, none)
  prove wait_at(node, visit.pools, visit.before, history, filled, node + 1)
  prove wait_at(Int(stop), earlier, visit.before, history, filled, node + 1)
  prove every pool in earlier {
    not has_account(visit.pools, pool.account) and pool.account != visit.merged.account
  }

  prove every pool in earlier { is_pool(pool, visit.pooled.holders, history) }
  prove wait_at(Int(stop), earlier, visit.after, history, filled, node)
  prove every pool in earlier {
    not is_leaking(visit.after.accounts[pool.account], min_growth)
  }

  if waiting[stop] != earlier {
    prove waiting[stop] == earlier + [visit.merged]
    prove wait_at(Int(stop), [visit.merged], visit.after, history, filled, node)
  }
}

proof fn path_still_waits(
  visit: Visit,
  had: Map<NodeId, List<Pool>>,
  waiting: Map<NodeId, List<Pool>>,
  history: History,
  filled: Bool,
  min_growth: Int,
  path: Int,
) {
  require visit.is_valid(history, min_growth),
    visit.passes_on(had, waiting, history),
    0 <= path < history.ends.size
  require are_waiting(had, visit.before, history, filled, Int(visit.node) + 1)
  require is_waiting(path, had, visit.before, history, filled, Int(visit.node) + 1)

  spec node = Int(visit.node)
  claim is_waiting(path, waiting, visit.after, history, filled, node)
  claim if visit.after.holders[path] is some(holder) {
    stop_of(visit.after.filled, history, filled, path, node)
      == stop_of(visit.after.filled, history, filled, holder, node)
  }

  stops_move_up(visit.before.filled, history, filled, node)
  prove wait_at(node, visit.pools, visit.before, history, filled, node + 1)
  if visit.before.holders[path] is some(account) {
    stop = stop_of(visit.before.filled, history, filled, path, node + 1)
    prove has_account(visit.pools, account) == (stop == node)
    if stop == node {
      if not visit.is_blamed and history.tree.nodes[node].call is some(call) {
        prove waiting.get(call.caller) == some((had.get(call.caller) else []) + [visit.merged])
        prove has_account(waiting[call.caller], visit.merged.account)
      }
    } else if 0 <= stop < history.tree.nodes.size {
      id = NodeId.at(history.tree.nodes, stop)
      prove visit.after.holders[path] == account
      prove waiting.get(id) is some(pools) and had[id].is_prefix_of(pools)
      prove has_account(waiting[id], account)
    }
  }
}
