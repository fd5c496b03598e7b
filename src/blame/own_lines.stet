// The passes over own lines. Paths with the same own line belong together, whatever their callers
// and wherever they allocate.
part of blame

// Which of an own line's paths a pass adds up, and which of those sums are findings.
table Summed | listed: Listed {
  changing   | :leaks
  leaking    | :leaks
  filled     | :all_but_spikes
  unclear    | :unclear
}

fn Summed.takes(self, sizes: [Size], filled: Bool, min_growth: MinGrowth) -> Bool {
  claim result == @is_for(sizes, filled, min_growth)

  match self {
    :changing => not filled and changes_after_warm_up(sizes)
    :leaking => not filled and trend.judge(sizes, min_growth)?.shape.tier == :leak
    :filled => filled
    :unclear => not filled and trend.judge(sizes, min_growth)?.shape.tier == :unclear
  }
}

fn blame_own_lines(
  edit books: Ledger,
  history: History,
  summed: Summed,
  min_growth: MinGrowth,
  prefixes: Prefixes,
) {
  proved require are_sound(books, history, min_growth)

  claim are_sound(books, history, min_growth)
  claim adds_own_sums(old books, books, history, min_growth, prefixes)
  claim every line: Frame {
    summed != :changing
      or misses_no_own_leak(
        line,
        (old books).findings,
        books.findings,
        history,
        min_growth,
        prefixes,
      )
  } by {
    unowned_is_no_leak(line, (old books).findings, history, min_growth, prefixes)
  }

  by_line = paths_by_own_line(history, prefixes)
  for line, paths in by_line {
    invariant every done, _ in by_line {
      summed != :changing
        or _rest.has(done)
        or misses_no_own_leak(
          done,
          (old books).findings,
          books.findings,
          history,
          min_growth,
          prefixes,
        )
    }

    invariant every path: Int {
      books.blamed.has(path) == (old books).blamed.has(path)
        or (own_line_of(path, history, prefixes) is some(its) and not _rest.has(its))
    }

    invariant are_sound(books, history, min_growth)
    invariant adds_own_sums(old books, books, history, min_growth, prefixes)

    chosen = choose(books, history, paths, summed, min_growth)
    proof chosen_are_suspects(chosen, line, old books, history, min_growth, prefixes)
    prove every path in 0..history.ends.size {
      chosen.count_of(path) == Int(
        own_line_of(path, history, prefixes) == line
          and is_chosen(path, old books, summed, min_growth)
      )
    }

    proof chosen_leak_as_suspects_do(
      chosen,
      line,
      (old books).findings,
      history,
      min_growth,
      prefixes,
    )
    blame_own_line(
      edit books,
      history,
      chosen,
      summed,
      min_growth,
      proof_only(line),
      proof_only(prefixes),
    )
  }
}

fn paths_by_own_line(history: History, prefixes: Prefixes) -> Map<Frame, List<Int>> {
  claim every line, paths in result {
    are_owned_by(paths, line, history.ends.size, history, prefixes)
  }

  claim every path in 0..history.ends.size {
    if own_line_of(path, history, prefixes) is some(line) { result.has(line) }
  }

  var by_line = Map<Frame, List<Int>>()
  if prefixes.own.is_empty() { return by_line }

  for done in 0..history.ends.size {
    invariant every line, paths in by_line { are_owned_by(paths, line, done, history, prefixes) }

    invariant every path in 0..done {
      if own_line_of(path, history, prefixes) is some(line) { by_line.has(line) }
    }

    line = history.own_line(done, prefixes) else continue
    by_line.get_or_insert(line, []).push(done)
  }

  by_line
}

// Returns the paths that are left, and that the pass adds up.
fn choose(
  books: Ledger,
  history: History,
  paths: [Int],
  summed: Summed,
  min_growth: MinGrowth,
) -> List<Int> {
  proved require follows(books, history), every path in paths { 0 <= path < history.ends.size }

  claim every path in result {
    paths.has(path) and is_chosen(path, books, summed, min_growth)
  }

  claim every path: Int {
    result.count_of(path)
      == if is_chosen(path, books, summed, min_growth) { paths.count_of(path) } else { 0 }
  }

  var chosen = List<Int>()
  for next in paths {
    sizes = history.accounts[next]
    if not books.blamed.has(next) and summed.takes(sizes, books.filled.has(next), min_growth) {
      chosen.push(next)
    }
  }

  chosen
}

fn blame_own_line(
  edit books: Ledger,
  history: History,
  paths: [Int],
  summed: Summed,
  min_growth: MinGrowth,
  line: ProofOnly<Frame>,
  prefixes: ProofOnly<Prefixes>,
) {
  proved require are_sound(books, history, min_growth)
  proved require every path: Int { paths.count_of(path) <= 1 }
  proved require every path in paths {
    is_chosen(path, books, summed, min_growth) and own_line_of(path, history, prefixes) == line
  }

  claim are_sound(books, history, min_growth)
  claim adds_own_sums(old books, books, history, min_growth, prefixes)
  claim every path: Int {
    books.blamed.has(path) == (old books).blamed.has(path)
      or own_line_of(path, history, prefixes) == line
  }

  claim if summed == :changing and leak_together(paths, history, min_growth) {
    any finding in books.findings { finding.trend.shape.tier == :leak and finding.paths == paths }
  }

  if paths.is_empty() { return }

  sum = Sum.of(paths, history)
  proof leak_alike(paths, paths, sum.sizes, history, min_growth)
  grouping: Grouping = if paths.size == 1 { :one_path } else { :own_line }
  if books.blame(sum, grouping, Criteria { min_growth, listed: summed.listed }, history) {
    spec finding = books.findings[books.findings.size - 1]
    proof sum_is_fair(finding, old books, history, summed, min_growth, line, prefixes)
  }
}
