// The pass over lines.
part of blame

// Blames a line whose paths leak together, though none does by itself. It takes either the filled
// paths or the others.
fn blame_lines(edit books: Ledger, history: History, criteria: Criteria, filled: Bool) {
  proved require follows(books, history), is_unmerged(books)
  proved require criteria.listed == :leaks, has_no_lone_leak(books, criteria.min_growth)

  claim follows(books, history) and is_unmerged(books)
  claim adds_findings(old books, books, criteria.min_growth)
  claim has_no_lone_leak(books, criteria.min_growth)
  claim if not filled and only_accuses_lines((old books).findings) {
    only_accuses_lines(books.findings)
  }

  // Once own lines have taken some of a line's suspects, this says nothing about the others.
  spec is_partial = filled or not leaves_the_suspects(old books, history, criteria.min_growth)
  claim is_partial or every line in history.tree.frames {
    misses_no_leak_at(line, books.findings, history, criteria.min_growth)
  }

  by_line = pools_by_line(books, history, filled)
  prove every line, pools in by_line {
    is_partial or are_the_suspects(pools, line, history, criteria.min_growth)
  } by {
    if not is_partial {
      groups_are_the_suspects(by_line, books, history, criteria.min_growth, line)
    }
  }

  prove every at, line in history.tree.frames {
    is_partial
      or by_line.has(FrameId.at(history.tree.frames, at))
      or misses_no_leak_at(line, [], history, criteria.min_growth)
  } by {
    id = FrameId.at(history.tree.frames, at)
    if not is_partial and not by_line.has(id) {
      groups_are_the_suspects(by_line, books, history, criteria.min_growth, id)
      one_suspect_is_no_leak([], id, history, criteria.min_growth)
    }
  }

  for line, pools in by_line {
    invariant adds_findings(old books, books, criteria.min_growth)
      and has_no_lone_leak(books, criteria.min_growth)
    invariant every done, _ in by_line {
      is_partial
        or _rest.has(done)
        or misses_no_leak_at(
          history.tree.frames[Int(done)],
          books.findings,
          history,
          criteria.min_growth,
        )
    }

    invariant follows(books, history) and is_unmerged(books)
    invariant if not filled and only_accuses_lines((old books).findings) {
      only_accuses_lines(books.findings)
    }

    invariant every path, holder in (old books).holders {
      books.holders[path] == holder
        or (line_of(books.filled, history, path) is some(its) and not _rest.has(its.0))
    }

    blame_line(edit books, history, pools, proof_only((line, filled)), criteria)
  }
}

fn pools_by_line(books: Ledger, history: History, filled: Bool) -> Map<FrameId, List<Pool>> {
  proved require follows(books, history), is_unmerged(books)

  claim every line, pools in result {
    are_on_line(pools, (line, filled), books.holders, books.filled, history)
  }

  claim groups_what_changes(result, books, history, filled)

  var by_line = Map<FrameId, List<Pool>>()
  for node, account in history.accounts {
    invariant every line, pools in by_line {
      0 <= Int(line) < history.tree.frames.size
        and every pool in pools { changes(history.ledger.accounts[pool.account]) }
    }

    invariant every path, sizes in history.ledger.accounts {
      if not _rest.has(history.ends[path])
          and books.holders[path] is not none
          and books.filled.has(path) == filled
          and changes(sizes) {
        line_of(books.filled, history, path) is some(line)
          and by_line.get(line.0) is some(pools)
          and has_account(pools, path)
      }
    }

    invariant every line, pools in by_line {
      are_on_line(pools, (line, filled), books.holders, books.filled, history)
    }

    invariant every _, pools in by_line {
      every pool in pools { not _rest.has(pool.spread.busiest) }
    }

    if books.filled.has(account) != filled { continue }
    proof ledger.is_own_or_empty(books, account)
    pool = Pool.of(books, node, account) else continue
    by_line.get_or_insert(history.tree.line(node), []).push(pool)
  }

  by_line
}

fn blame_line(
  edit books: Ledger,
  history: History,
  pools: [Pool],
  line: ProofOnly<(FrameId, Bool)>,
  criteria: Criteria,
) {
  proved require follows(books, history), is_unmerged(books)
  proved require are_on_line(pools, line, books.holders, books.filled, history)
  proved require criteria.listed == :leaks, has_no_lone_leak(books, criteria.min_growth)

  claim line.1
    or not are_the_suspects(pools, line.0, history, criteria.min_growth)
    or misses_no_leak_at(
      history.tree.frames[Int(line.0)],
      books.findings,
      history,
      criteria.min_growth,
    )
  claim if not line.1 and only_accuses_lines((old books).findings) {
    only_accuses_lines(books.findings)
  }

  claim follows(books, history)
  claim adds_findings(old books, books, criteria.min_growth)
  claim every path, holder in (old books).holders {
    books.holders[path] == holder or (books.holders[path] is none and has_account(pools, path))
  }

  proof line_is_ready(pools, line, books, history, criteria.min_growth)
  if pools.size == 1 { return }

  pooled = books.pooled(pools.map(pool => pool.account))
  proof line_leaks_as_pooled(pools, line, pooled, books, history, criteria.min_growth)
  if criteria.judge(pooled) is none { return }

  prove every pool in pools { books.filled.has(pool.account) == line.1 }
  merged = merge(edit books, pools, proof_only(history))
  prove books.accounts[merged.account] == pooled
  proof merged_is_on_line(pools, line, merged, old books, books, history)
  _ = books.blame(merged.account, :shared_line(merged.spread), criteria)
}

// Groups the paths by the line that they end in. The lines and their paths stay in order.
fn group_by_line(paths: [Int], history: History) -> Map<FrameId, List<Int>> {
  claim every line, group in result { is_group(group, line, paths, history) }
  claim every path in paths { end_of(path, history) is some(line) and result.has(line) }

  var by_line = Map<FrameId, List<Int>>()
  for done, next in paths {
    invariant every line, group in by_line { is_group(group, line, paths[..done], history) }
    invariant every path in paths[..done] {
      end_of(path, history) is some(line) and by_line.has(line)
    }

    by_line.get_or_insert(history.tree.line(history.ends[next]), []).push(next)
  }

  by_line
}
