// Decides where to place the blame, which is as deep as the evidence allows, and ranks the
// findings.
import ./call_tree { FrameId, NodeId }
import ./history { History, held }
import ./ledger { Criteria, Finding, Ledger, Listed, Sum, accuses, adds_findings, follows }
import ./loader { Frame }
import ./own { Prefixes }
import ./place { Grouping, Place, Spread, is_place_of }
import ./trend { MinGrowth, is_leaking }

part blame/terms, blame/lines, blame/buffers, blame/own_lines, blame/callers, blame/choosing
part proofs/choosing
part proofs/sums
part proofs/lines
part proofs/buffers
part proofs/own_lines
part proofs/callers
part proofs/ranking

// Returns the leaks, then the unclear findings and then the one-time ones, each largest first.
pub fn rank(
  history: History,
  min_growth: MinGrowth,
  prefixes: Prefixes = Prefixes {},
) -> List<Finding> {
  // What each finding is
  // --------------------
  // With too few snapshots there are none.
  claim if history.totals.size < 6 { result.is_empty() }

  // A finding is the sum of its paths, and no path is in two findings, or twice in one.
  claim every finding in result {
    ledger.is_sum(finding.sizes, history.accounts, finding.paths)
  }

  claim every path in 0..history.accounts.size { ledger.times_blamed(result, path) <= 1 }

  // The rest of each snapshot is exactly what's on the paths that are in no finding. So the
  // findings never hold more than there was.
  claim leaves_just_the_unlisted(result, history)

  // Each finding stands out by its own sizes, and is called what they're judged to be.
  claim every finding in result { ledger.is_as_judged(finding, min_growth) }

  // A finding names the path, line or caller that holds all of its bytes.
  claim are_placed(result, history)

  // A buffer is all of one line's large paths, no two of which are large at once. So caches that
  // fill in turn, and stay full, are never one.
  claim are_true_buffers(result, history, min_growth)

  // An own line's sum is accused, or its paths are all filled, or each is unclear by itself. They
  // do share an own line, so there's no such sum without `--mine`.
  claim are_own_sums(result, history, min_growth, prefixes)

  // What's never accused
  // --------------------
  // No accusation has a filled path in it, unless it's of one buffer.
  claim every finding in result {
    every path, sizes in history.accounts {
      if ledger.accuses_paths(finding) and finding.paths.has(path) {
        not trend.counts_as_filled(sizes, min_growth)
      }
    }
  }

  // Adding paths up never accuses one that jumped, unless it's a leak by itself. This doesn't rely
  // on what counts as filled.
  claim every finding in result {
    every path, sizes in history.accounts {
      if ledger.accuses_paths(finding) and finding.paths.has(path) and trend.has_jumped(sizes) {
        trend.judge(sizes, min_growth)?.shape.tier == :leak
      }
    }
  }

  // What's never missed
  // -------------------
  // Whatever the prefixes, a path that leaks evenly is in an accusation, even beneath a spike.
  claim accuse_each_leak(result, history, min_growth)

  // Without `--mine`, it's accused by itself, of just its own bytes.
  claim every sizes in history.accounts {
    if prefixes.own.is_empty() and is_leaking(sizes, min_growth) { accuses(result, sizes) }
  }

  // So is a line whose other paths leak evenly together, leaving out the filled ones.
  claim every line in history.tree.frames {
    if prefixes.own.is_empty() { misses_no_leak_at(line, result, history, min_growth) }
  }

  // A line is accused too if one buffer leaks evenly there, however many callers add to it.
  claim every line in history.tree.frames { misses_no_buffer_at(line, result, history, min_growth) }

  // The prefixes don't change the accusations and buffers at lines whose large paths take turns.
  spec kept = kept_for_buffers(blame_allocators(history, min_growth).findings, history, min_growth)
  claim every finding in kept { result.has(finding) }

  // If an own line's other unfilled paths leak evenly together, they're one accusation.
  claim every line: Frame {
    misses_no_own_leak(line, kept, result, history, min_growth, prefixes)
  }

  // Beneath any caller, the paths that are in no finding don't add up to an even leak. That's so of
  // the filled ones, and of the others.
  claim every node in 0..history.tree.nodes.size {
    every filled: Bool {
      not leak_together(
        unlisted_beneath(node, filled, result, history, min_growth),
        history,
        min_growth,
      )
    }
  }

  // Nor is such a leak listed without being accused, since any other finding is one path or
  // buffer that's judged alone, or has only filled paths, or is an own line's sum.
  claim every finding in result { is_judged_fairly(finding, history, min_growth) }

  // A path that grew a lot, and held it all along or for the last third, is in a finding.
  claim every path, sizes in history.accounts {
    if trend.grew_for_good(sizes, min_growth) { ledger.times_blamed(result, path) == 1 }
  }

  // The order
  // ---------
  // Each kind comes before the next, and has its largest first.
  claim is_ranked(result)

  // A cache, a spike or a burst comes after every leak, whatever their sizes.
  claim every i, innocent in result {
    every j, leak in result {
      if trend.is_innocent(innocent.sizes) and leak.trend.shape.tier == :leak { j < i }
    }
  }

  // Of two leaks that are even, the faster comes first if it's over half as fast again.
  claim every i, slow in result {
    every j, fast in result {
      if slow.trend.shape.tier == :leak
          and fast.trend.shape.tier == :leak
          and outpaces(fast.sizes, slow.sizes) {
        j < i
      }
    }
  } by {
    faster_is_larger(fast, slow)
  }

  // Each pass sees only the paths that the earlier ones left. Own lines come before all but
  // buffers. Lines are tried before single paths are listed, so that a line's paths can make one
  // finding. Callers come last, and so only gather what wasn't worth listing alone.
  var books = blame_allocators(history, min_growth)
  if not prefixes.own.is_empty() {
    books = blame_own_lines_first(books, history, min_growth, prefixes)
  }

  spec accusing = books
  blame_lines(edit books, history, min_growth, filled: true)
  blame_own_lines(edit books, history, :unclear, min_growth, prefixes)
  blame_paths(edit books, history, Criteria { min_growth, listed: :anything })
  spec with_paths = books
  blame_callers(edit books, history, min_growth, filled: false)
  spec with_callers = books
  blame_callers(edit books, history, min_growth, filled: true)

  prove every path, sizes in history.accounts {
    if trend.grew_for_good(sizes, min_growth) { books.blamed.has(path) }
  } by {
    ledger.stays_blamed(with_paths, books, min_growth, path)
  }

  ranked = in_order(books.findings)
  prove ranked.is_empty() or books.findings[0].sizes.size == history.totals.size
  proof accusations_stay(accusing.findings, ranked, history, min_growth)
  proof own_leaks_stay_accused(kept, accusing.findings, ranked, history, min_growth, prefixes)

  prove every node in 0..history.tree.nodes.size {
    every filled: Bool {
      not leak_together(
        unlisted_beneath(node, filled, ranked, history, min_growth),
        history,
        min_growth,
      )
    }
  } by {
    unlisted_are_left(
      node,
      filled,
      ranked,
      if filled { books } else { with_callers },
      history,
      min_growth,
    )
  }

  prove every finding in books.findings { is_judged_fairly(finding, history, min_growth) } by {
    prove ledger.is_fair(finding, books.filled)
    prove every path in finding.paths { 0 <= path < history.ends.size }
  }

  prove every at, total in history.totals {
    ledger.bytes_blamed(ranked, at) + ledger.sum_at(history.accounts, unlisted(ranked, history), at)
      == total
  } by {
    the_rest_is_unlisted(ranked, history, at)
  }

  ranked
}

// Returns the books after the passes that accuse an allocating line. A buffer gives way to its
// line's other accusations.
fn blame_allocators(history: History, min_growth: MinGrowth) -> Ledger {
  claim are_sound(result, history, min_growth) and has_no_lone_leak(result, min_growth)
  claim accuse_each_leak(result.findings, history, min_growth)
  claim every finding in result.findings { finding.place is not :own_line(_) }
  claim every sizes in history.accounts {
    if is_leaking(sizes, min_growth) { accuses(result.findings, sizes) }
  }

  claim every line in history.tree.frames {
    misses_no_leak_at(line, result.findings, history, min_growth)
  }

  claim every line in history.tree.frames {
    misses_no_buffer_at(line, result.findings, history, min_growth)
  }

  leaks = Criteria { min_growth, listed: :leaks }
  var books = Ledger(history, min_growth)
  blame_paths(edit books, history, leaks)
  blame_lines(edit books, history, min_growth, filled: false)
  blame_buffers(edit books, history, min_growth)
  books
}

// Begins again with just those of `first`'s findings that may be buffers. Own lines come next, and
// paths and allocating lines are then accused of what's left.
fn blame_own_lines_first(
  first: Ledger,
  history: History,
  min_growth: MinGrowth,
  prefixes: Prefixes,
) -> Ledger {
  proved require are_sound(first, history, min_growth)
  proved require accuse_each_leak(first.findings, history, min_growth)
  proved require every finding in first.findings { finding.place is not :own_line(_) }
  proved require every line in history.tree.frames {
    misses_no_buffer_at(line, first.findings, history, min_growth)
  }

  claim are_sound(result, history, min_growth) and has_no_lone_leak(result, min_growth)
  claim accuse_each_leak(result.findings, history, min_growth)
  claim are_own_sums(result.findings, history, min_growth, prefixes)
  claim every line in history.tree.frames {
    misses_no_buffer_at(line, result.findings, history, min_growth)
  }

  spec kept = kept_for_buffers(first.findings, history, min_growth)
  claim every finding in kept { result.findings.has(finding) }
  claim every line: Frame {
    misses_no_own_leak(line, kept, result.findings, history, min_growth, prefixes)
  }

  proof leaks_are_only_accused(first, history, min_growth)
  proof buffers_stay_accused(first.findings, history, min_growth)
  var books = keep_buffers(first, history, min_growth)
  blame_own_lines(edit books, history, :changing, min_growth, prefixes)
  blame_own_lines(edit books, history, :leaking, min_growth, prefixes)
  blame_own_lines(edit books, history, :filled, min_growth, prefixes)
  proof blamed_leaks_are_accused(books, history, min_growth)

  leaks = Criteria { min_growth, listed: :leaks }
  blame_paths(edit books, history, leaks)
  blame_lines(edit books, history, min_growth, filled: false)
  prove every at, finding in kept { books.findings.get(at) == finding }
  books
}

fn in_order(findings: [Finding]) -> List<Finding> {
  claim is_permutation(result, findings) and is_ranked(result)
  claim every finding in findings { result.has(finding) }

  findings.sorted_by(finding => (Int(finding.trend.shape.tier), -finding.trend.bytes))
}

// Judges each path that's left by itself.
fn blame_paths(edit books: Ledger, history: History, criteria: Criteria) {
  spec min_growth = criteria.min_growth
  proved require follows(books, history), criteria.listed is :leaks | :anything
  proved require ledger.marks_the_filled(books, min_growth)

  claim follows(books, history) and adds_findings(old books, books, min_growth)
  claim has_no_lone_leak(books, min_growth)
  claim if criteria.listed == :leaks and only_accuses_lines((old books).findings) {
    only_accuses_lines(books.findings)
  }

  claim every path, sizes in history.accounts {
    books.blamed.has(path) == ((old books).blamed.has(path) or criteria.judge(sizes) is not none)
  }

  claim every path, sizes in history.accounts {
    if criteria.listed == :anything and trend.grew_for_good(sizes, min_growth) {
      books.blamed.has(path)
    }
  }

  claim every path, sizes in history.accounts {
    if is_leaking(sizes, min_growth) and not (old books).blamed.has(path) {
      accuses_path(books.findings, path) and accuses(books.findings, sizes)
    }
  }

  for done in 0..history.ends.size {
    invariant follows(books, history) and adds_findings(old books, books, min_growth)
    invariant if criteria.listed == :leaks and only_accuses_lines((old books).findings) {
      only_accuses_lines(books.findings)
    }

    invariant every path, sizes in history.accounts {
      books.blamed.has(path)
        == ((old books).blamed.has(path) or (path < done and criteria.judge(sizes) is not none))
    }

    invariant every path, sizes in history.accounts[..done] {
      if criteria.listed == :anything and trend.grew_for_good(sizes, min_growth) {
        books.blamed.has(path)
      }
    }

    invariant every path, sizes in history.accounts[..done] {
      if is_leaking(sizes, min_growth) and not (old books).blamed.has(path) {
        books.blamed.has(path)
          and accuses_path(books.findings, path)
          and accuses(books.findings, sizes)
      }
    }

    if books.blamed.has(done) { continue }
    sum = Sum.of([done], history)
    prove sum.sizes == history.accounts[done]
    _ = books.blame(sum, :one_path, criteria, history)
  }
}
