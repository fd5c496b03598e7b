// The pass over callers.
part of blame

// The paths that have come up the tree as far as one node. Until two pools meet, there's nothing
// new to judge: a single path has been judged by itself, and any other sum further down.
data Pool { sum: Sum, is_judged: Bool }

// Passes what's left up the tree, and blames the first caller at which it adds up to a leak. It
// takes either the filled paths or the others.
fn blame_callers(edit books: Ledger, history: History, min_growth: MinGrowth, filled: Bool) {
  proved require follows(books, history), has_no_lone_leak(books, min_growth)

  claim leaves_no_leak(0, filled, books, history, min_growth)
  claim has_no_lone_leak(books, min_growth)
  claim follows(books, history) and adds_findings(old books, books, min_growth)
  claim leaves_others(old books, books, filled)

  var waiting = pools_by_node(books, history, filled, proof_only(min_growth))
  for node: NodeId, _ in reverse history.tree.nodes {
    // Each path waits at its nearest node that's left, and the visited nodes hide no leak.
    invariant has_reached(Int(node), waiting, books, history, filled, min_growth)
    invariant follows(books, history) and adds_findings(old books, books, min_growth)
    invariant leaves_others(old books, books, filled)

    blame_caller(edit books, history, edit waiting, node, min_growth, proof_only(filled))
  }
}

fn pools_by_node(
  books: Ledger,
  history: History,
  filled: Bool,
  min_growth: ProofOnly<MinGrowth>,
) -> Map<NodeId, Pool> {
  proved require follows(books, history), has_no_lone_leak(books, min_growth)

  claim are_waiting(result, books, history, filled, history.tree.nodes.size)
  claim are_true_pools(result, history, min_growth)

  var waiting = Map<NodeId, Pool>()
  paths = summable_paths(books, history, filled)
  for done, next in paths {
    invariant are_true_pools(waiting, history, min_growth)
    invariant every stop: NodeId {
      every path: Int {
        paths_at(waiting, stop).count_of(path)
          == Int(paths[..done].has(path) and history.ends.get(path) == stop)
      }
    }

    sum = Sum.of([next], history)
    prove sum.sizes == history.accounts[next]
    waiting[history.ends[next]] = Pool { sum, is_judged: true }
  }

  proof paths_begin_at_their_ends(history)
  waiting
}

// Either blames the pool that waits at the node, or passes it to the node's caller.
fn blame_caller(
  edit books: Ledger,
  history: History,
  edit waiting: Map<NodeId, Pool>,
  node: NodeId,
  min_growth: MinGrowth,
  filled: ProofOnly<Bool>,
) {
  proved require follows(books, history), history.tree.has(node)
  proved require has_reached(Int(node) + 1, waiting, books, history, filled, min_growth)

  claim follows(books, history) and adds_findings(old books, books, min_growth)
  claim leaves_others(old books, books, filled)
  claim has_reached(Int(node), waiting, books, history, filled, min_growth)

  proof visit_begins(node, waiting, books, history, filled, min_growth)
  Pool { sum, is_judged } = waiting.swap_remove(node) else return
  leaks = Criteria { min_growth, listed: :leaks }
  if not is_judged and books.blame(sum, :beneath(node), leaks, history) {
    proof visit_blames(node, old waiting, waiting, old books, books, history, filled, min_growth)
    return
  }

  spec judged = sum
  if history.tree.nodes[node].call is some(call) {
    pass_up(edit waiting, call.caller, sum, proof_only(history), proof_only(min_growth))
  }

  proof visit_passes_on(node, judged, old waiting, waiting, books, history, filled, min_growth)
}

fn pass_up(
  edit waiting: Map<NodeId, Pool>,
  caller: NodeId,
  take sum: Sum,
  history: ProofOnly<History>,
  min_growth: ProofOnly<MinGrowth>,
) {
  proved require are_true_pools(waiting, history, min_growth)
  proved require sum.adds_up(history), not is_leaking(sum.sizes, min_growth)

  claim are_true_pools(waiting, history, min_growth)
  claim every stop: NodeId {
    paths_at(waiting, stop)
      == paths_at(old waiting, stop) + if stop == caller { (old sum).paths } else { [] }
  }

  if edit waiting.get(caller) is some(pool) {
    pool.sum.add(sum, history)
    pool.is_judged = false
  } else {
    waiting[caller] = Pool { sum, is_judged: true }
  }
}
