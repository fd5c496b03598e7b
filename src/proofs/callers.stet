// Why the pass over callers leaves no leak beneath any of them.
part of blame

spec fn leaves_others(before: Ledger, after: Ledger, filled: Bool) -> Bool {
  every path: Int {
    before.filled.has(path) == filled or after.blamed.has(path) == before.blamed.has(path)
  }
}

// blame_callers visits the nodes from the last to the first. While `left` of them remain, a path
// waits at the nearest of those on its way to the root. Past the root, this is -1.
spec fn stop_of(history: History, path: Int, left: Int) -> Int {
  opaque

  end = history.ends.get(path) else return -1
  nearest(history.tree, Int(end), left)
}

spec fn nearest(tree: call_tree.CallTree, node: Int, left: Int) -> Int {
  decreases node + 1

  if node < left or node < 0 { node } else { nearest(tree, caller_of(tree, node), left) }
}

spec fn caller_of(tree: call_tree.CallTree, node: Int) -> Int {
  claim result >= -1 and (result < node or node < 0)

  if tree.nodes.get(node)?.call is some(call) { Int(call.caller) } else { -1 }
}

proof fn nearest_moves_up(tree: call_tree.CallTree, from: Int, node: Int) {
  require -1 <= from < tree.nodes.size, 0 <= node < tree.nodes.size
  decreases from + 1

  spec stop = nearest(tree, from, node + 1)
  claim nearest(tree, from, node) == if stop == node { caller_of(tree, node) } else { stop }
  claim (stop == node) == tree.is_beneath(from, node)

  if from >= 0 {
    nearest_moves_up(tree, caller_of(tree, from), node)
    call_tree.beneath_by_callers(tree, from, node)
  }
}

proof fn paths_begin_at_their_ends(history: History) {
  claim every path, end in history.ends {
    stop_of(history, path, history.tree.nodes.size) == Int(end)
  }
}

// The paths that wait at a node are just those beneath it, and they go on to its caller.
proof fn stops_move_up(history: History, node: Int) {
  require 0 <= node < history.tree.nodes.size

  claim every path in 0..history.ends.size { moves_up(history, path, node) }

  prove every path in 0..history.ends.size { moves_up(history, path, node) } by {
    nearest_moves_up(history.tree, Int(history.ends[path]), node)
  }
}

spec fn moves_up(history: History, path: Int, node: Int) -> Bool {
  spec stop = stop_of(history, path, node + 1)
  stop_of(history, path, node) == (if stop == node { caller_of(history.tree, node) } else { stop })
    and (stop == node) == history.is_beneath(path, node)
}

// The path is of this kind, is beneath the node and hasn't been blamed.
spec fn is_left(path: Int, node: Int, filled: Bool, books: Ledger, history: History) -> Bool {
  history.is_beneath(path, node) and books.filled.has(path) == filled and not books.blamed.has(path)
}

spec fn left_beneath(node: Int, filled: Bool, books: Ledger, history: History) -> [Int] {
  opaque

  range_list(0, history.ends.size).filter(path => is_left(path, node, filled, books, history))
}

spec fn leaves_no_leak(
  from: Int,
  filled: Bool,
  books: Ledger,
  history: History,
  min_growth: Int,
) -> Bool {
  every node in from..history.tree.nodes.size {
    not leak_together(left_beneath(node, filled, books, history), history, min_growth)
  }
}

// What holds once the pass has visited every node but the first `left`.
spec fn has_reached(
  left: Int,
  waiting: Map<NodeId, Pool>,
  books: Ledger,
  history: History,
  filled: Bool,
  min_growth: Int,
) -> Bool {
  are_waiting(waiting, books, history, filled, left)
    and are_true_pools(waiting, history, min_growth)
    and leaves_no_leak(left, filled, books, history, min_growth)
}

spec fn paths_at(waiting: Map<NodeId, Pool>, stop: NodeId) -> [Int] {
  if waiting.get(stop) is some(pool) { pool.sum.paths } else { [] }
}

// Each path that the pass takes is in the pool at its stop, once, and no other path is.
spec fn are_waiting(
  waiting: Map<NodeId, Pool>,
  books: Ledger,
  history: History,
  filled: Bool,
  left: Int,
) -> Bool {
  opaque

  every stop: NodeId {
    every path: Int {
      not 0 <= Int(stop) < left
        or paths_at(waiting, stop).count_of(path) == Int(
          is_summable(path, books, history, filled) and stop_of(history, path, left) == Int(stop)
        )
    }
  }
}

spec fn are_true_pools(waiting: Map<NodeId, Pool>, history: History, min_growth: Int) -> Bool {
  every _, pool in waiting {
    pool.sum.adds_up(history) and not (pool.is_judged and is_leaking(pool.sum.sizes, min_growth))
  }
}

proof fn same_are_left(node: Int, filled: Bool, before: Ledger, after: Ledger, history: History) {
  require every path in 0..history.ends.size {
    is_left(path, node, filled, before, history) == is_left(path, node, filled, after, history)
  }

  claim left_beneath(node, filled, before, history) == left_beneath(node, filled, after, history)

  filter_same(
    range_list(0, history.ends.size),
    path => is_left(path, node, filled, before, history),
    path => is_left(path, node, filled, after, history),
  )
}

proof fn nothing_is_left(
  node: Int,
  filled: Bool,
  books: Ledger,
  history: History,
  min_growth: Int,
) {
  require every path, sizes in history.accounts {
    not (is_left(path, node, filled, books, history) and changes(sizes))
  }

  claim not leak_together(left_beneath(node, filled, books, history), history, min_growth)

  level_paths_are_no_leak(left_beneath(node, filled, books, history), history, min_growth)
}

// A node that was visited earlier is either beneath this one, and has nothing left, or is
// untouched.
proof fn blame_uncovers_no_leak(
  node: Int,
  filled: Bool,
  before: Ledger,
  after: Ledger,
  history: History,
  min_growth: Int,
) {
  require 0 <= node < history.tree.nodes.size,
    follows(before, history),
    follows(after, history),
    after.filled == before.filled
  require leaves_no_leak(node + 1, filled, before, history, min_growth)
  require every path, sizes in history.accounts {
    after.blamed.has(path)
      == (before.blamed.has(path)
        or (is_left(path, node, filled, before, history) and changes(sizes)))
  }

  claim leaves_no_leak(node, filled, after, history, min_growth)

  prove every lower in node..history.tree.nodes.size {
    not leak_together(left_beneath(lower, filled, after, history), history, min_growth)
  } by {
    prove every path in 0..history.ends.size {
      if history.is_beneath(path, lower) {
        history.is_beneath(path, node) == history.tree.is_beneath(lower, node)
      }
    } by {
      call_tree.beneath_both(history.tree, Int(history.ends[path]), node, lower)
    }

    if history.tree.is_beneath(lower, node) {
      nothing_is_left(lower, filled, after, history, min_growth)
    } else {
      same_are_left(lower, filled, before, after, history)
    }
  }
}

proof fn unlisted_are_left(
  node: Int,
  filled: Bool,
  findings: [Finding],
  books: Ledger,
  history: History,
  min_growth: MinGrowth,
) {
  require every path in 0..history.ends.size {
    books.filled.has(path) == path_counts_as_filled(path, history, min_growth)
      and (books.filled.has(path) != filled
        or ledger.times_blamed(findings, path) == Int(books.blamed.has(path)))
  }

  claim unlisted_beneath(node, filled, findings, history, min_growth)
    == left_beneath(node, filled, books, history)
}

// The paths are just those beneath the node that the pass takes, once each.
spec fn are_all_beneath(
  paths: [Int],
  node: Int,
  books: Ledger,
  history: History,
  filled: Bool,
) -> Bool {
  every path: Int {
    paths.count_of(path)
      == Int(is_summable(path, books, history, filled) and history.is_beneath(path, node))
  }
}

proof fn visit_begins(
  node: NodeId,
  waiting: Map<NodeId, Pool>,
  books: Ledger,
  history: History,
  filled: Bool,
  min_growth: Int,
) {
  require follows(books, history), history.tree.has(node)
  require has_reached(Int(node) + 1, waiting, books, history, filled, min_growth)

  claim are_all_beneath(paths_at(waiting, node), Int(node), books, history, filled)
  claim waiting.has(node) or has_reached(Int(node), waiting, books, history, filled, min_growth)

  stops_move_up(history, Int(node))
  if not waiting.has(node) {
    nothing_is_left(Int(node), filled, books, history, min_growth)
  }
}

// The node's pool has become a finding, and the other pools are as they were.
proof fn visit_blames(
  node: NodeId,
  had: Map<NodeId, Pool>,
  waiting: Map<NodeId, Pool>,
  before: Ledger,
  after: Ledger,
  history: History,
  filled: Bool,
  min_growth: Int,
) {
  require follows(before, history), follows(after, history), after.filled == before.filled
  require history.tree.has(node),
    has_reached(Int(node) + 1, had, before, history, filled, min_growth)
  require every stop: NodeId {
    stop == node or paths_at(waiting, stop) == paths_at(had, stop)
  }

  require every path: Int {
    after.blamed.has(path) == (before.blamed.has(path) or paths_at(had, node).has(path))
  }

  claim are_waiting(waiting, after, history, filled, Int(node))
  claim leaves_no_leak(Int(node), filled, after, history, min_growth)

  visit_begins(node, had, before, history, filled, min_growth)
  stops_move_up(history, Int(node))
  blame_uncovers_no_leak(Int(node), filled, before, after, history, min_growth)
}

// The node's pool is no leak, and has joined the one at its caller.
proof fn visit_passes_on(
  node: NodeId,
  sum: Sum,
  had: Map<NodeId, Pool>,
  waiting: Map<NodeId, Pool>,
  books: Ledger,
  history: History,
  filled: Bool,
  min_growth: Int,
) {
  require follows(books, history), history.tree.has(node)
  require has_reached(Int(node) + 1, had, books, history, filled, min_growth)
  require sum.paths == paths_at(had, node),
    sum.adds_up(history),
    not is_leaking(sum.sizes, min_growth)
  require every stop: NodeId {
    not 0 <= Int(stop) < Int(node)
      or paths_at(waiting, stop)
        == paths_at(had, stop)
          + if Int(stop) == caller_of(history.tree, Int(node)) { sum.paths } else { [] }
  }

  claim are_waiting(waiting, books, history, filled, Int(node))
  claim leaves_no_leak(Int(node), filled, books, history, min_growth)

  visit_begins(node, had, books, history, filled, min_growth)
  stops_move_up(history, Int(node))
  leak_alike(
    left_beneath(Int(node), filled, books, history),
    sum.paths,
    sum.sizes,
    history,
    min_growth,
  )
}
