// Decides where to place the blame, which is as deep as the evidence allows, and ranks the
// findings.
import ./call_tree { FrameId, NodeId }
import ./history { History }
import ./ledger { Criteria, Finding, Ledger, Spread, accuses, is_leaking, keeps_findings }
import ./trend { MinGrowth }

// Returns the leaks, then the unclear findings and then the one-time ones, each largest first.
pub fn rank(history: History, min_growth: MinGrowth) -> List<Finding> {
  claim if history.ledger.totals.size < 6 { result.is_empty() }

  // A finding is the sum of its paths, and no path is in two findings, or twice in one.
  claim every finding in result {
    ledger.is_sum(finding.sizes, history.ledger.accounts, finding.paths)
  }

  claim every path in 0..history.ledger.accounts.size { ledger.times_blamed(result, path) <= 1 }

  // No accusation has a filled path in it.
  claim every finding in result {
    every path, sizes in history.ledger.accounts {
      if finding.trend.shape.tier == :leak and finding.paths.has(path) {
        not trend.counts_as_filled(sizes, min_growth)
      }
    }
  }

  // The findings together never hold more of a snapshot than there was.
  claim every at, total in history.ledger.totals { ledger.blamed(result, at) <= total }

  // Caches that each filled once add nothing to what can be accused, wherever they are.
  claim every at in 0..history.ledger.totals.size {
    ledger.accused(result, at) <= ledger.held_outside_caches(history.ledger.accounts, at)
  }

  // A path that leaks steadily is accused by itself, of just its own bytes.
  claim every account, sizes in history.ledger.accounts {
    if history.accounts.values().has(account) and is_leaking(sizes, min_growth) {
      accuses(result, sizes)
    }
  }

  // A cache, a spike or a jump comes after every leak, whatever their sizes.
  claim every i, innocent in result {
    every j, leak in result {
      if trend.is_innocent(innocent.sizes) and leak.trend.shape.tier == :leak { j < i }
    }
  }

  // So does everything else that isn't accused, such as a sum of caches.
  claim every i, finding in result {
    if finding.trend.shape.tier == :leak {
      result[..i].all(above => above.trend.shape.tier == :leak)
    }
  }

  // Each kind comes before the next, and has its largest first.
  claim is_ranked(result)

  // Of two leaks that are even, the faster comes first if it's over half as fast again.
  claim every i, slow in result {
    every j, fast in result {
      if slow.trend.shape.tier == :leak
          and fast.trend.shape.tier == :leak
          and outpaces(fast.sizes, slow.sizes) {
        j < i
      }
    }
  }

  leaks = Criteria { min_growth, leaks_only: true }
  anything = Criteria { min_growth, leaks_only: false }

  // Each pass sees only the bytes that the earlier ones left. Lines are tried before single paths
  // are listed, so that a line's paths can make one finding. Callers come after, and so only gather
  // what wasn't worth listing alone.
  var books = copy history.ledger
  books.mark_filled(min_growth)
  blame_paths(edit books, history, leaks)
  blame_lines(edit books, history, leaks)
  blame_paths(edit books, history, anything)
  blame_callers(edit books, history, leaks, filled: false)
  blame_callers(edit books, history, leaks, filled: true)

  prove every at in 0..history.ledger.totals.size {
    ledger.accused(books.findings, at) <= ledger.held_outside_caches(history.ledger.accounts, at)
  } by {
    ledger.caches_are_spared(books, at)
  }

  books.findings.sorted_by(finding => (Int(finding.trend.shape.tier), -finding.trend.bytes))
}

pub spec fn is_ranked(findings: [Finding]) -> Bool {
  every j, below in findings {
    every above in findings[..j] {
      if above.trend.shape.tier == below.trend.shape.tier {
        above.trend.bytes >= below.trend.bytes
      } else {
        Int(above.trend.shape.tier) < Int(below.trend.shape.tier)
      }
    }
  }
}

spec fn outpaces(fast: [Size], slow: [Size]) -> Bool {
  any pace: Int {
    trend.climbs_at(fast, pace)
      and any less: Int { trend.climbs_at(slow, less) and less * 3 < pace * 2 }
  }
}

fn blame_paths(edit books: Ledger, history: History, criteria: Criteria) {
  claim keeps_findings(old books, books)
  claim every account, sizes in (old books).accounts {
    if criteria.leaks_only
        and history.accounts.values().has(account)
        and not books.filled.has(account)
        and is_leaking(sizes, criteria.min_growth) {
      accuses(books.findings, sizes)
    }
  }

  for node, account in history.accounts {
    invariant every other, sizes in (old books).accounts {
      if criteria.leaks_only and not books.filled.has(other) {
        books.accounts[other] == sizes or accuses(books.findings, sizes)
      }
    }

    _ = books.blame(account, :one_path(node), criteria)
  }
}

// Blames a line whose paths leak together, though none does by itself. Its filled paths are summed
// apart from the others.
fn blame_lines(edit books: Ledger, history: History, criteria: Criteria) {
  claim keeps_findings(old books, books)

  var by_line = Map<(FrameId, Bool), List<Pool>>()
  for node, account in history.accounts {
    invariant every line, pools in by_line { are_all(pools, books.filled, line.1) }

    pool = Pool.of(books, node, account) else continue
    call = history.tree.nodes[node].call else panic("no traceback is empty")
    by_line.get_or_insert((call.frame, books.filled.has(account)), []).push(pool)
  }

  for _, pools in by_line {
    if pools.size == 1 { continue }
    if criteria.judge(books.pooled(pools.map(pool => pool.account))) is none { continue }

    merged = merge(edit books, pools)
    _ = books.blame(merged.account, :shared_line(merged.spread), criteria)
  }
}

// Passes what's left up the tree, and blames the first caller at which it adds up to a leak. It
// takes either the filled paths or the others.
fn blame_callers(edit books: Ledger, history: History, criteria: Criteria, filled: Bool) {
  claim keeps_findings(old books, books)

  var waiting = Map<NodeId, List<Pool>>()
  for node, account in history.accounts {
    if books.filled.has(account) != filled { continue }
    if Pool.of(books, node, account) is some(pool) { waiting[node] = [pool] }
  }

  for node: NodeId, entry in reverse history.tree.nodes {
    invariant every _, pools in waiting { are_all(pools, books.filled, filled) }

    pools = waiting.swap_remove(node) else continue
    merged = merge(edit books, pools)

    // A pool that arrives alone has been judged further down.
    is_blamed =
      pools.size > 1 and books.blame(merged.account, :beneath(node, merged.spread), criteria)
    if not is_blamed and entry.call is some(call) {
      waiting.get_or_insert(call.caller, []).push(merged)
    }
  }
}

// An account that holds the bytes of one or more paths. The busiest is the one that kept the most
// without counting a single jump, and then the one that grew the most.
data Pool { account: Size, spread: Spread, busiest_growth: (Int, Int) }

// Returns none if the path doesn't change after the warm-up, and so can be no part of a leak.
fn Pool.of(books: Ledger, node: NodeId, account: Size) -> Pool? {
  if books.totals.size < trend.min_snapshots { return none }

  sizes = books.accounts[account][trend.warm_up(books.totals.size)..]
  if sizes.all(size => size == sizes[0]) { return none }

  growth = (trend.kept(books.accounts[account]), sizes[sizes.size - 1] - sizes[0])
  Pool { account, spread: Spread { paths: 1, busiest: node }, busiest_growth: growth }
}

spec fn are_all(pools: [Pool], marked: Set<Size>, filled: Bool) -> Bool {
  every pool in pools { marked.has(pool.account) == filled }
}

// Moves all the pools' bytes into one of their accounts.
fn merge(edit books: Ledger, pools: [Pool]) -> Pool {
  proved require any filled: Bool { are_all(pools, books.filled, filled) }

  claim pools.any(pool => pool.account == result.account)

  busiest = pools.max_by(pool => pool.busiest_growth) else panic("there's a pool to merge")
  for pool in pools {
    if pool.account != busiest.account { books.transfer(pool.account, busiest.account) }
  }

  paths = pools.sum(pool => pool.spread.paths)
  Pool { ..busiest, spread: Spread { ..busiest.spread, paths } }
}
