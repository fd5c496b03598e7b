// Decides where to place the blame, which is as deep as the evidence allows, and ranks the
// findings.
import ./call_tree { FrameId, NodeId }
import ./history { History }
import ./ledger {
  Criteria, Finding, Ledger, Place, Spread, accuses, adds_findings, held_by, is_leaking,
}
import ./loader { Frame }
import ./trend { MinGrowth }

part proofs/pools, proofs/sums, proofs/callers

// Returns the leaks, then the unclear findings and then the one-time ones, each largest first.
pub fn rank(history: History, min_growth: MinGrowth) -> List<Finding> {
  claim if history.ledger.totals.size < 6 { result.is_empty() }

  // A finding is the sum of its paths, and no path is in two findings, or twice in one.
  claim every finding in result {
    ledger.is_sum(finding.sizes, history.ledger.accounts, finding.paths)
  }

  claim every path in 0..history.ledger.accounts.size { ledger.times_blamed(result, path) <= 1 }

  // Each finding stands out by its own sizes, and is called what they're judged to be.
  claim every finding in result { ledger.is_as_judged(finding, min_growth) }

  // A finding names the path, line or caller that holds all of its bytes.
  claim are_placed(result, history)

  // No accusation has a filled path in it.
  claim every finding in result {
    every path, sizes in history.ledger.accounts {
      if finding.trend.shape.tier == :leak and finding.paths.has(path) {
        not trend.counts_as_filled(sizes, min_growth)
      }
    }
  }

  // The findings together never hold more of a snapshot than there was.
  claim every at, total in history.ledger.totals { ledger.blamed(result, at) <= total }

  // The rest is exactly what's on the paths that are in no finding.
  claim leaves_just_the_unlisted(result, history)

  // Caches that each filled once add nothing to what can be accused, wherever they are.
  claim every at in 0..history.ledger.totals.size {
    ledger.accused(result, at) <= ledger.held_outside_caches(history.ledger.accounts, at)
  }

  // A path that leaks steadily is accused by itself, of just its own bytes.
  claim every sizes in history.ledger.accounts {
    if is_leaking(sizes, min_growth) { accuses(result, sizes) }
  }

  // So is a line whose other paths leak steadily together, leaving out the filled ones.
  claim every line in history.tree.frames { misses_no_leak_at(line, result, history, min_growth) }

  // Beneath any caller, the paths that are in no finding don't add up to a steady leak. That's so
  // of the filled ones, and of the others.
  claim every node in 0..history.tree.nodes.size {
    every filled: Bool {
      not leak_together(
        unlisted_beneath(node, filled, result, history, min_growth),
        history,
        min_growth,
      )
    }
  }

  // Nor is such a leak listed without being accused, since any other finding is one path that's
  // judged alone, or has only filled paths.
  claim every finding in result { is_judged_fairly(finding, history, min_growth) }

  // A cache, a spike or a jump comes after every leak, whatever their sizes.
  claim every i, innocent in result {
    every j, leak in result {
      if trend.is_innocent(innocent.sizes) and leak.trend.shape.tier == :leak { j < i }
    }
  }

  // So does everything else that isn't accused, such as a sum of caches.
  claim every i, finding in result {
    if finding.trend.shape.tier == :leak {
      result[..i].all(above => above.trend.shape.tier == :leak)
    }
  }

  // Each kind comes before the next, and has its largest first.
  claim is_ranked(result)

  // Of two leaks that are even, the faster comes first if it's over half as fast again.
  claim every i, slow in result {
    every j, fast in result {
      if slow.trend.shape.tier == :leak
          and fast.trend.shape.tier == :leak
          and outpaces(fast.sizes, slow.sizes) {
        j < i
      }
    }
  } by {
    faster_is_larger(fast, slow)
  }

  leaks = Criteria { min_growth, leaks_only: true }
  anything = Criteria { min_growth, leaks_only: false }

  // Each pass sees only the bytes that the earlier ones left. Lines are tried before single paths
  // are listed, so that a line's paths can make one finding. Callers come after, and so only gather
  // what wasn't worth listing alone.
  var books = copy history.ledger
  books.mark_filled(min_growth)
  blame_paths(edit books, history, leaks)
  blame_lines(edit books, history, leaks)
  blame_paths(edit books, history, anything)
  blame_callers(edit books, history, leaks, filled: false)
  spec with_callers = books
  blame_callers(edit books, history, leaks, filled: true)

  prove every at in 0..history.ledger.totals.size {
    ledger.accused(books.findings, at) <= ledger.held_outside_caches(history.ledger.accounts, at)
  } by {
    ledger.caches_are_spared(books, at)
  }

  prove every sizes in history.ledger.accounts {
    if is_leaking(sizes, min_growth) { accuses(books.findings, sizes) }
  }

  prove every line in history.tree.frames {
    misses_no_leak_at(line, books.findings, history, min_growth)
  }

  prove every finding in books.findings { ledger.is_as_judged(finding, min_growth) }
  ranked = in_order(books.findings)
  prove every path, holder in books.holders {
    ledger.times_blamed(ranked, path) == Int(holder is none)
  }

  prove every path in 0..history.ends.size {
    books.is_filled(path) == is_filled(path, history, min_growth)
  }

  prove every node in 0..history.tree.nodes.size {
    every filled: Bool {
      not leak_together(
        unlisted_beneath(node, filled, ranked, history, min_growth),
        history,
        min_growth,
      )
    }
  } by {
    unlisted_are_left(
      node,
      filled,
      ranked,
      if filled { books } else { with_callers },
      history,
      min_growth,
    )
  }

  prove every finding in books.findings { is_judged_fairly(finding, history, min_growth) } by {
    prove ledger.is_fair(finding, books.filled)
    prove every path in finding.paths { 0 <= path < history.ends.size }
  }

  prove every at, total in history.ledger.totals {
    ledger.blamed(ranked, at)
        + ledger.sum_at(history.ledger.accounts, unlisted(ranked, history), at)
      == total
  } by {
    the_rest_is_unlisted(ranked, history, at)
  }

  ranked
}

fn in_order(findings: [Finding]) -> List<Finding> {
  claim is_permutation(result, findings) and is_ranked(result)
  claim every finding in findings { result.has(finding) }

  findings.sorted_by(finding => (Int(finding.trend.shape.tier), -finding.trend.bytes))
}

pub spec fn leaves_just_the_unlisted(findings: [Finding], history: History) -> Bool {
  (every finding in findings { finding.sizes.size == history.ledger.totals.size })
    and every at, total in history.ledger.totals {
      ledger.blamed(findings, at)
          + ledger.sum_at(history.ledger.accounts, unlisted(findings, history), at)
        == total
    }
}

pub spec fn unlisted(findings: [Finding], history: History) -> [Int] {
  opaque

  range_list(0, history.ends.size).filter(path => ledger.times_blamed(findings, path) == 0)
}

spec fn are_placed(findings: [Finding], history: History) -> Bool {
  every finding in findings { is_place_of(finding.place, finding.paths, history) }
}

pub spec fn is_place_of(place: Place, paths: [Int], history: History) -> Bool {
  opaque

  match place {
    :one_path(node) => paths.size == 1 and history.ends.get(paths[0]) == node
    :shared_line(spread) => describes(spread, paths, history)
      and history.tree.paths.get(Int(spread.busiest))?.last() is some(line)
      and every path in paths { history.path_of(path).last() == line }
    :beneath(node, spread) => describes(spread, paths, history)
      and every path in paths { history.is_beneath(path, Int(node)) }
  }
}

// The count is right, and the path that's shown is one of them.
spec fn describes(spread: Spread, paths: [Int], history: History) -> Bool {
  spread.paths == paths.size and any path in paths { history.ends.get(path) == spread.busiest }
}

// If the line's suspects leak together, one accusation has just those that change at all.
spec fn misses_no_leak_at(
  line: Frame,
  findings: [Finding],
  history: History,
  min_growth: MinGrowth,
) -> Bool {
  spec paths = suspects_at(line, history, min_growth)
  not leak_together(paths, history, min_growth)
    or any finding in findings { accuses_all(finding, paths, history) }
}

spec fn accuses_all(finding: Finding, paths: [Int], history: History) -> Bool {
  opaque

  finding.trend.shape.tier == :leak
    and finding.place is :shared_line(_)
    and every path, sizes in history.ledger.accounts {
      finding.paths.has(path) == (paths.has(path) and changes(sizes))
    }
}

spec fn suspects_at(line: Frame, history: History, min_growth: MinGrowth) -> [Int] {
  opaque

  range_list(0, history.ends.size)
    .filter(path => history.path_of(path).last() == line and is_suspect(path, history, min_growth))
}

// The path isn't filled, and isn't accused by itself.
spec fn is_suspect(path: Int, history: History, min_growth: MinGrowth) -> Bool {
  opaque

  history.ledger.accounts.get(path) is some(sizes)
    and not trend.counts_as_filled(sizes, min_growth)
    and trend.judge(sizes, min_growth)?.shape.tier != :leak
}

spec fn unlisted_beneath(
  node: Int,
  filled: Bool,
  findings: [Finding],
  history: History,
  min_growth: MinGrowth,
) -> [Int] {
  opaque

  range_list(0, history.ends.size).filter(
    path => history.is_beneath(path, node)
      and is_filled(path, history, min_growth) == filled
      and ledger.times_blamed(findings, path) == 0
  )
}

spec fn is_judged_fairly(finding: Finding, history: History, min_growth: MinGrowth) -> Bool {
  opaque

  finding.trend.shape.tier == :leak
    or finding.place is :one_path(_)
    or every path in finding.paths { is_filled(path, history, min_growth) }
}

spec fn is_filled(path: Int, history: History, min_growth: MinGrowth) -> Bool {
  history.ledger.accounts.get(path) is some(sizes) and trend.counts_as_filled(sizes, min_growth)
}

// The paths' sum rises as evenly, and as far, as `is_leaking` asks of one path.
spec fn leak_together(paths: [Int], history: History, min_growth: Int) -> Bool {
  opaque

  spec snapshots = history.ledger.totals.size
  spec judged = snapshots / 3 * 2
  snapshots >= 6 and any pace: Int {
    pace > 0 and pace * judged >= min_growth and every at in snapshots - 1 - judged..snapshots - 1 {
      trend.is_near(gain(history.ledger.accounts, paths, at), pace)
    }
  }
}

spec fn gain(recorded: [List<Size>], paths: [Int], at: Int) -> Int {
  ledger.sum_at(recorded, paths, at + 1) - ledger.sum_at(recorded, paths, at)
}

// The series isn't level after the warm-up.
spec fn changes(sizes: [Size]) -> Bool {
  spec start = sizes.size - 1 - sizes.size / 3 * 2
  sizes.size >= 6 and any at in start..sizes.size { sizes[at] != sizes[start] }
}

pub spec fn is_ranked(findings: [Finding]) -> Bool {
  every j, below in findings {
    every above in findings[..j] {
      if above.trend.shape.tier == below.trend.shape.tier {
        above.trend.bytes >= below.trend.bytes
      } else {
        Int(above.trend.shape.tier) < Int(below.trend.shape.tier)
      }
    }
  }
}

spec fn outpaces(fast: [Size], slow: [Size]) -> Bool {
  opaque

  any pace: Int {
    trend.climbs_at(fast, pace)
      and any less: Int { trend.climbs_at(slow, less) and less * 3 < pace * 2 }
  }
}

fn blame_paths(edit books: Ledger, history: History, criteria: Criteria) {
  proved require follows(books, history), is_unmerged(books)

  claim follows(books, history) and is_unmerged(books)
  claim has_no_lone_leak(books, criteria.min_growth)
  claim adds_findings(old books, books, criteria.min_growth)
  claim every account, sizes in (old books).accounts {
    if criteria.leaks_only
        and not books.filled.has(account)
        and is_leaking(sizes, criteria.min_growth) {
      accuses(books.findings, sizes)
    }
  }

  claim every path, sizes in history.ledger.accounts {
    (books.holders[path] is none)
      == ((old books).holders[path] is none or criteria.judge(sizes) is not none)
  }

  for node, account in history.accounts {
    invariant every path, sizes in history.ledger.accounts {
      _rest.has(history.ends[path])
        or books.holders[path] is none
        or not is_leaking(sizes, criteria.min_growth)
    }

    invariant every path, sizes in history.ledger.accounts {
      (books.holders[path] is none)
        == ((old books).holders[path] is none
          or (not _rest.has(history.ends[path]) and criteria.judge(sizes) is not none))
    }

    invariant follows(books, history) and is_unmerged(books)
    invariant every other, sizes in (old books).accounts {
      if criteria.leaks_only and not books.filled.has(other) {
        books.accounts[other] == sizes or accuses(books.findings, sizes)
      }
    }

    invariant every other, sizes in (old books).accounts {
      if criteria.leaks_only
          and not books.filled.has(other)
          and is_leaking(sizes, criteria.min_growth) {
        _rest.has(history.ends[other]) or accuses(books.findings, sizes)
      }
    }

    proof ledger.is_own_or_empty(books, account)
    prove if books.holders[account] is not none {
      is_place_of(:one_path(node), held_by(books.holders, account), history)
    }

    _ = books.blame(account, :one_path(node), criteria)
  }
}

// Blames a line whose paths leak together, though none does by itself. Its filled paths are summed
// apart from the others.
fn blame_lines(edit books: Ledger, history: History, criteria: Criteria) {
  proved require follows(books, history), is_unmerged(books)
  proved require criteria.leaks_only, has_no_lone_leak(books, criteria.min_growth)
  proved require every path, holder in books.holders {
    is_suspect(path, history, criteria.min_growth)
      == (holder is not none and not books.is_filled(path))
  }

  claim follows(books, history) and is_unmerged(books)
  claim adds_findings(old books, books, criteria.min_growth)
  claim every line in history.tree.frames {
    misses_no_leak_at(line, books.findings, history, criteria.min_growth)
  }

  by_line = pools_by_line(books, history)
  prove every line, pools in by_line {
    line.1 or are_the_suspects(pools, line.0, history, criteria.min_growth)
  } by {
    groups_are_the_suspects(by_line, books, history, criteria.min_growth, line.0)
  }

  prove every at, line in history.tree.frames {
    by_line.has((FrameId.at(history.tree.frames, at), false))
      or misses_no_leak_at(line, [], history, criteria.min_growth)
  } by {
    id = FrameId.at(history.tree.frames, at)
    groups_are_the_suspects(by_line, books, history, criteria.min_growth, id)
    if not by_line.has((id, false)) { one_suspect_is_no_leak([], id, history, criteria.min_growth) }
  }

  for line, pools in by_line {
    invariant adds_findings(old books, books, criteria.min_growth)
      and has_no_lone_leak(books, criteria.min_growth)
    invariant every done, _ in by_line {
      done.1
        or _rest.has(done)
        or misses_no_leak_at(
          history.tree.frames[Int(done.0)],
          books.findings,
          history,
          criteria.min_growth,
        )
    }

    invariant follows(books, history) and is_unmerged(books)
    invariant every path, holder in (old books).holders {
      books.holders[path] == holder
        or (line_of(books.filled, history, path) is some(its) and not _rest.has(its))
    }

    blame_line(edit books, history, pools, proof_only(line), criteria)
  }
}

fn pools_by_line(books: Ledger, history: History) -> Map<(FrameId, Bool), List<Pool>> {
  proved require follows(books, history), is_unmerged(books)

  claim every line, pools in result {
    are_on_line(pools, line, books.holders, books.filled, history)
  }

  claim groups_what_changes(result, books, history)

  var by_line = Map<(FrameId, Bool), List<Pool>>()
  for node, account in history.accounts {
    invariant every line, pools in by_line {
      0 <= Int(line.0) < history.tree.frames.size
        and every pool in pools { changes(history.ledger.accounts[pool.account]) }
    }

    invariant every path, sizes in history.ledger.accounts {
      if not _rest.has(history.ends[path]) and books.holders[path] is not none and changes(sizes) {
        line_of(books.filled, history, path) is some(line)
          and by_line.get(line) is some(pools)
          and has_account(pools, path)
      }
    }

    invariant every line, pools in by_line {
      are_on_line(pools, line, books.holders, books.filled, history)
    }

    invariant every _, pools in by_line {
      every pool in pools { not _rest.has(pool.spread.busiest) }
    }

    proof ledger.is_own_or_empty(books, account)
    pool = Pool.of(books, node, account) else continue
    call = history.tree.nodes[node].call else panic("no traceback is empty")
    by_line.get_or_insert((call.frame, books.filled.has(account)), []).push(pool)
  }

  by_line
}

fn blame_line(
  edit books: Ledger,
  history: History,
  pools: [Pool],
  line: ProofOnly<(FrameId, Bool)>,
  criteria: Criteria,
) {
  proved require follows(books, history), is_unmerged(books)
  proved require are_on_line(pools, line, books.holders, books.filled, history)
  proved require criteria.leaks_only, has_no_lone_leak(books, criteria.min_growth)
  proved require line.1 or are_the_suspects(pools, line.0, history, criteria.min_growth)

  claim line.1
    or misses_no_leak_at(
      history.tree.frames[Int(line.0)],
      books.findings,
      history,
      criteria.min_growth,
    )
  claim follows(books, history)
  claim adds_findings(old books, books, criteria.min_growth)
  claim every path, holder in (old books).holders {
    books.holders[path] == holder or (books.holders[path] is none and has_account(pools, path))
  }

  prove if not line.1 and pools.size == 1 {
    misses_no_leak_at(history.tree.frames[Int(line.0)], [], history, criteria.min_growth)
  } by {
    one_suspect_is_no_leak(pools, line.0, history, criteria.min_growth)
  }

  if pools.size == 1 { return }
  pooled = books.pooled(pools.map(pool => pool.account))
  prove every pool in pools {
    books.accounts[pool.account] == history.ledger.accounts[pool.account]
  } by {
    ledger.is_own_or_empty(books, pool.account)
  }

  prove ledger.is_sum(pooled, history.ledger.accounts, accounts_of(pools))
  prove if not line.1
      and leak_together(
        suspects_at(history.tree.frames[Int(line.0)], history, criteria.min_growth),
        history,
        criteria.min_growth,
      ) {
    is_leaking(pooled, criteria.min_growth)
  } by {
    pools_leak_as_suspects_do(pools, pooled, line.0, history, criteria.min_growth)
  }

  if criteria.judge(pooled) is none { return }

  prove every pool in pools { is_pool(pool, books.holders, history) } by {
    ledger.is_own_or_empty(books, pool.account)
  }

  merged = merge(edit books, pools, proof_only(history))
  prove books.accounts[merged.account] == pooled
  proof line_is_place(merged, line.0, books.holders, history)
  proof ledger.holdings_are_exact(books.holders, merged.account)
  prove every path in 0..history.ends.size {
    held_by(books.holders, merged.account).has(path) == has_account(pools, path)
  }

  _ = books.blame(merged.account, :shared_line(merged.spread), criteria)
  prove line.1
    or accuses_all(
      books.findings[books.findings.size - 1],
      suspects_at(history.tree.frames[Int(line.0)], history, criteria.min_growth),
      history,
    )
}

// Passes what's left up the tree, and blames the first caller at which it adds up to a leak. It
// takes either the filled paths or the others.
fn blame_callers(edit books: Ledger, history: History, criteria: Criteria, filled: Bool) {
  proved require follows(books, history), books.is_unmerged(filled)
  proved require criteria.leaks_only, has_no_lone_leak(books, criteria.min_growth)

  claim leaves_no_leak(0, filled, books, history, criteria.min_growth)
  claim has_no_lone_leak(books, criteria.min_growth)
  claim follows(books, history)
  claim adds_findings(old books, books, criteria.min_growth)
  claim leaves_others(old books, books, filled)

  var waiting = pools_by_node(books, history, filled)
  proof pass_begins(waiting, books, history, filled, criteria.min_growth)
  for node: NodeId, _ in reverse history.tree.nodes {
    // Each path waits at its nearest node that's left, and the visited nodes hide no leak.
    invariant has_reached(Int(node), waiting, books, history, filled, criteria.min_growth)

    blame_caller(edit books, history, edit waiting, node, criteria, proof_only(filled))
  }
}

fn pools_by_node(books: Ledger, history: History, filled: Bool) -> Map<NodeId, List<Pool>> {
  proved require follows(books, history), books.is_unmerged(filled)

  claim are_waiting(result, books, history, filled, history.tree.nodes.size)
  claim all_wait(result, books, history, filled, history.tree.nodes.size)

  var waiting = Map<NodeId, List<Pool>>()
  for node, account in history.accounts {
    invariant every path, holder in books.holders {
      if holder is not none
          and not _rest.has(history.ends[path])
          and is_taken(books.filled, history, filled, path) {
        waiting.get(history.ends[path]) is some(pools) and has_account(pools, path)
      }
    }

    invariant every stop, pools in waiting {
      wait_at(Int(stop), pools, books, history, filled, history.tree.nodes.size)
    }

    if books.filled.has(account) != filled { continue }
    proof ledger.is_own_or_empty(books, account)
    proof begins_at_its_end(books.filled, history, filled, account)
    if Pool.of(books, node, account) is some(pool) { waiting[node] = [pool] }
  }

  prove every path, holder in books.holders {
    if holder is some(account) {
      stop_of(books.filled, history, filled, path, history.tree.nodes.size)
        == stop_of(books.filled, history, filled, account, history.tree.nodes.size)
    }
  } by {
    begins_at_its_end(books.filled, history, filled, path)
    if holder is some(account) { begins_at_its_end(books.filled, history, filled, account) }
  }

  prove every path in 0..history.ends.size {
    is_waiting(path, waiting, books, history, filled, history.tree.nodes.size)
  } by {
    begins_at_its_end(books.filled, history, filled, path)
  }

  waiting
}

// Merges the pools that wait at the node, and either blames them there or passes them to its
// caller.
fn blame_caller(
  edit books: Ledger,
  history: History,
  edit waiting: Map<NodeId, List<Pool>>,
  node: NodeId,
  criteria: Criteria,
  filled: ProofOnly<Bool>,
) {
  proved require criteria.leaks_only, follows(books, history), history.tree.has(node)
  proved require has_reached(Int(node) + 1, waiting, books, history, filled, criteria.min_growth)

  claim follows(books, history) and adds_findings(old books, books, criteria.min_growth)
  claim leaves_others(old books, books, filled)
  claim has_reached(Int(node), waiting, books, history, filled, criteria.min_growth)

  proof visit_begins(node, waiting, books, history, filled, criteria.min_growth)
  pools = waiting.swap_remove(node) else return
  merged = merge(edit books, pools, proof_only(history))
  spec pooled = books
  proof merged_is_beneath(node, merged, old waiting, old books, pooled, history, filled)

  // A pool that arrives alone has been judged further down.
  is_blamed =
    pools.size > 1 and books.blame(merged.account, :beneath(node, merged.spread), criteria)
  if not is_blamed and history.tree.nodes[node].call is some(call) {
    waiting.get_or_insert(call.caller, []).push(merged)
  }

  proof visit_ends(
    Visit { node, pools, merged, is_blamed, before: old books, pooled, after: books },
    old waiting,
    waiting,
    history,
    filled,
    criteria.min_growth,
  )
}

// An account that holds the bytes of one or more paths. The busiest is the one that kept the most
// without counting a single jump, and then the one that grew the most.
data Pool { account: Size, spread: Spread, busiest_growth: (Int, Int) }

// Returns none if the path doesn't change after the warm-up, and so can be no part of a leak.
fn Pool.of(books: Ledger, node: NodeId, account: Size) -> Pool? {
  claim (result is not none) == (books.accounts.get(account) is some(all) and changes(all))
    or account >= books.accounts.size
  claim if result is some(pool) {
    pool.account == account and pool.spread == Spread { paths: 1, busiest: node }
  }

  if books.totals.size < trend.min_snapshots { return none }

  sizes = books.accounts[account][trend.warm_up(books.totals.size)..]
  if sizes.all(size => size == sizes[0]) { return none }

  growth = (trend.kept(books.accounts[account]), sizes[sizes.size - 1] - sizes[0])
  Pool { account, spread: Spread { paths: 1, busiest: node }, busiest_growth: growth }
}

// Moves all the pools' bytes into one of their accounts.
fn merge(edit books: Ledger, pools: [Pool], history: ProofOnly<History>) -> Pool {
  proved require any filled: Bool {
    every pool in pools { books.filled.has(pool.account) == filled }
  }

  proved require are_apart(pools), every pool in pools { is_pool(pool, books.holders, history) }

  claim is_merged(pools, result, old books, books, history)

  busiest = pools.max_by(pool => pool.busiest_growth) else panic("there's a pool to merge")
  spec into = busiest.account
  for done, pool in pools {
    invariant books.holders.size == (old books).holders.size
    invariant every path, holder in (old books).holders {
      books.holders[path]
        == if holder is some(account) and has_account(pools[..done], account) {
          some(into)
        } else {
          holder
        }
    }

    invariant every account, sizes in (old books).accounts {
      account == into
        or has_account(pools[..done], account)
        or (books.accounts[account] == sizes
          and held_by(books.holders, account) == held_by((old books).holders, account))
    }

    invariant held_by(books.holders, into).size
      == busiest.spread.paths
        + pools[..done].sum(each => if each.account == into { 0 } else { each.spread.paths })
    invariant every at, size in books.accounts[into] {
      size
        == (old books).accounts[into][at] + pools[..done].sum(each => if each.account == into {
          0
        } else {
          (old books).accounts.get(each.account)?.get(at) else 0
        })
    }

    if pool.account != busiest.account {
      prove not has_account(pools[..done], pool.account)
      proof ledger.all_holdings_move(books.holders, pool.account, into)
      books.transfer(pool.account, busiest.account)
    }
  }

  paths = pools.sum(pool => pool.spread.paths)
  prove paths == held_by(books.holders, into).size by {
    sum_around(pools, busiest, pool => pool.spread.paths)
  }

  prove every at, size in books.accounts[into] {
    size == pools.sum(pool => (old books).accounts.get(pool.account)?.get(at) else 0)
  } by {
    sum_around(pools, busiest, pool => (old books).accounts.get(pool.account)?.get(at) else 0)
  }

  Pool { ..busiest, spread: Spread { ..busiest.spread, paths } }
}
