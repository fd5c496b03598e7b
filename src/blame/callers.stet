// The pass over callers.
part of blame

// Passes what's left up the tree, and blames the first caller at which it adds up to a leak. It
// takes either the filled paths or the others.
fn blame_callers(edit books: Ledger, history: History, criteria: Criteria, filled: Bool) {
  proved require follows(books, history), books.is_unmerged(filled)
  proved require criteria.listed == :leaks, has_no_lone_leak(books, criteria.min_growth)

  claim leaves_no_leak(0, filled, books, history, criteria.min_growth)
  claim has_no_lone_leak(books, criteria.min_growth)
  claim follows(books, history)
  claim adds_findings(old books, books, criteria.min_growth)
  claim leaves_others(old books, books, filled)

  var waiting = pools_by_node(books, history, filled)
  proof pass_begins(waiting, books, history, filled, criteria.min_growth)
  for node: NodeId, _ in reverse history.tree.nodes {
    // Each path waits at its nearest node that's left, and the visited nodes hide no leak.
    invariant has_reached(Int(node), waiting, books, history, filled, criteria.min_growth)

    blame_caller(edit books, history, edit waiting, node, criteria, proof_only(filled))
  }
}

fn pools_by_node(books: Ledger, history: History, filled: Bool) -> Map<NodeId, List<Pool>> {
  proved require follows(books, history), books.is_unmerged(filled)

  claim are_waiting(result, books, history, filled, history.tree.nodes.size)
  claim all_wait(result, books, history, filled, history.tree.nodes.size)

  var waiting = Map<NodeId, List<Pool>>()
  for node, account in history.accounts {
    invariant every path, holder in books.holders {
      if holder is not none
          and not _rest.has(history.ends[path])
          and is_taken(books.filled, history, filled, path) {
        waiting.get(history.ends[path]) is some(pools) and has_account(pools, path)
      }
    }

    invariant every stop, pools in waiting {
      wait_at(Int(stop), pools, books, history, filled, history.tree.nodes.size)
    }

    if books.filled.has(account) != filled { continue }
    proof ledger.is_own_or_empty(books, account)
    proof begins_at_its_end(books.filled, history, filled, account)
    if Pool.of(books, node, account) is some(pool) { waiting[node] = [pool] }
  }

  prove every path, holder in books.holders {
    if holder is some(account) {
      stop_of(books.filled, history, filled, path, history.tree.nodes.size)
        == stop_of(books.filled, history, filled, account, history.tree.nodes.size)
    }
  } by {
    begins_at_its_end(books.filled, history, filled, path)
    if holder is some(account) { begins_at_its_end(books.filled, history, filled, account) }
  }

  prove every path in 0..history.ends.size {
    is_waiting(path, waiting, books, history, filled, history.tree.nodes.size)
  } by {
    begins_at_its_end(books.filled, history, filled, path)
  }

  waiting
}

// Merges the pools that wait at the node, and either blames them there or passes them to its
// caller.
fn blame_caller(
  edit books: Ledger,
  history: History,
  edit waiting: Map<NodeId, List<Pool>>,
  node: NodeId,
  criteria: Criteria,
  filled: ProofOnly<Bool>,
) {
  proved require criteria.listed == :leaks, follows(books, history), history.tree.has(node)
  proved require has_reached(Int(node) + 1, waiting, books, history, filled, criteria.min_growth)

  claim follows(books, history) and adds_findings(old books, books, criteria.min_growth)
  claim leaves_others(old books, books, filled)
  claim has_reached(Int(node), waiting, books, history, filled, criteria.min_growth)

  proof visit_begins(node, waiting, books, history, filled, criteria.min_growth)
  pools = waiting.swap_remove(node) else return
  merged = merge(edit books, pools, proof_only(history))
  spec pooled = books
  proof merged_is_beneath(node, merged, old waiting, old books, pooled, history, filled)

  // A pool that arrives alone has been judged further down.
  is_blamed =
    pools.size > 1 and books.blame(merged.account, :beneath(node, merged.spread), criteria)
  if not is_blamed and history.tree.nodes[node].call is some(call) {
    waiting.get_or_insert(call.caller, []).push(merged)
  }

  proof visit_ends(
    Visit { node, pools, merged, is_blamed, before: old books, pooled, after: books },
    old waiting,
    waiting,
    history,
    filled,
    criteria.min_growth,
  )
}
