// The passes over own lines. Paths with the same own line belong together, whatever their callers
// and wherever they allocate.
part of blame

// Which of an own line's paths a pass adds up.
type Summed = changing | leaking | filled | unclear

fn Summed.takes(self, sizes: [Size], filled: Bool, min_growth: MinGrowth) -> Bool {
  claim result == @is_for(sizes, filled, min_growth)

  match self {
    :changing => not filled and changes_after_warm_up(sizes)
    :leaking => not filled and trend.judge(sizes, min_growth)?.shape.tier == :leak
    :filled => filled
    :unclear => not filled and trend.judge(sizes, min_growth)?.shape.tier == :unclear
  }
}

// Returns true if a sum of that shape is a finding.
fn Summed.lists(self, shape: Shape) -> Bool {
  match self {
    :changing | :leaking => shape.tier == :leak
    :filled => shape != :spike
    :unclear => shape.tier == :unclear
  }
}

fn blame_own_lines(
  edit books: Ledger,
  history: History,
  summed: Summed,
  min_growth: MinGrowth,
  prefixes: Prefixes,
) {
  proved require are_sound(books, history, min_growth)

  claim are_sound(books, history, min_growth)
  claim adds_own_sums(old books, books, history, min_growth, prefixes)
  claim every line: Frame {
    summed != :changing
      or misses_no_own_leak(
        line,
        (old books).findings,
        books.findings,
        history,
        min_growth,
        prefixes,
      )
  } by {
    unowned_is_no_leak(line, (old books).findings, history, min_growth, prefixes)
  }

  by_line = accounts_by_own_line(history, prefixes)
  for line, accounts in by_line {
    invariant every done, _ in by_line {
      summed != :changing
        or _rest.has(done)
        or misses_no_own_leak(
          done,
          (old books).findings,
          books.findings,
          history,
          min_growth,
          prefixes,
        )
    }

    invariant every path, holder in (old books).holders {
      books.holders[path] == holder
        or (own_line_of(path, history, prefixes) is some(its) and not _rest.has(its))
    }

    invariant are_sound(books, history, min_growth)
    invariant adds_own_sums(old books, books, history, min_growth, prefixes)

    chosen = choose(books, accounts, summed, min_growth)
    proof chosen_are_suspects(as_paths(chosen), line, old books, history, min_growth, prefixes)
    prove every path in 0..history.ends.size {
      as_paths(chosen).count_of(path) == Int(
        own_line_of(path, history, prefixes) == line
          and is_chosen(path, old books, summed, min_growth)
      )
    }

    proof chosen_leak_as_suspects_do(
      as_paths(chosen),
      line,
      (old books).findings,
      history,
      min_growth,
      prefixes,
    )
    blame_own_line(
      edit books,
      history,
      chosen,
      summed,
      min_growth,
      proof_only(line),
      proof_only(prefixes),
    )
  }
}

fn accounts_by_own_line(history: History, prefixes: Prefixes) -> Map<Frame, List<Size>> {
  claim every line, accounts in result {
    are_owned_by(accounts, line, history.ends.size, history, prefixes)
  }

  claim every path in 0..history.ends.size {
    if own_line_of(path, history, prefixes) is some(line) { result.has(line) }
  }

  var by_line = Map<Frame, List<Size>>()
  if prefixes.own.is_empty() { return by_line }

  for account in 0..history.ends.size {
    invariant every line, accounts in by_line {
      are_owned_by(accounts, line, account, history, prefixes)
    }

    invariant every path in 0..account {
      if own_line_of(path, history, prefixes) is some(line) { by_line.has(line) }
    }

    line = history.own_line(account, prefixes) else continue
    by_line.get_or_insert(line, []).push(account)
  }

  by_line
}

// Returns the accounts that are left, and that the pass adds up.
fn choose(books: Ledger, accounts: [Size], summed: Summed, min_growth: MinGrowth) -> List<Size> {
  proved require is_unmerged(books), every account in accounts { account < books.holders.size }

  claim every account in result {
    accounts.has(account) and is_chosen(account, books, summed, min_growth)
  }

  claim every path in 0..books.holders.size {
    as_paths(result).count_of(path)
      == if is_chosen(path, books, summed, min_growth) {
        as_paths(accounts).count_of(path)
      } else {
        0
      }
  }

  var chosen = List<Size>()
  for done, account in accounts {
    invariant every path in 0..books.holders.size {
      as_paths(chosen).count_of(path)
        == if is_chosen(path, books, summed, min_growth) {
          as_paths(accounts[..done]).count_of(path)
        } else {
          0
        }
    }

    proof ledger.is_own_or_empty(books, account)
    if books.is_left(account)
        and summed.takes(books.accounts[account], books.filled.has(account), min_growth) {
      chosen.push(account)
    }
  }

  chosen
}

fn blame_own_line(
  edit books: Ledger,
  history: History,
  accounts: [Size],
  summed: Summed,
  min_growth: MinGrowth,
  line: ProofOnly<Frame>,
  prefixes: ProofOnly<Prefixes>,
) {
  proved require are_sound(books, history, min_growth)
  proved require every path in 0..history.ends.size { as_paths(accounts).count_of(path) <= 1 }
  proved require every account in accounts {
    is_chosen(account, books, summed, min_growth)
      and own_line_of(account, history, prefixes) == line
  }

  claim are_sound(books, history, min_growth)
  claim adds_own_sums(old books, books, history, min_growth, prefixes)
  claim every path, holder in (old books).holders {
    books.holders[path] == holder or own_line_of(path, history, prefixes) == line
  }

  claim if summed == :changing and leak_together(as_paths(accounts), history, min_growth) {
    any finding in books.findings {
      finding.trend.shape.tier == :leak and finding.paths == as_paths(accounts)
    }
  }

  if accounts.is_empty() or books.totals.size < trend.min_snapshots { return }

  spec sizes = books.pooled(accounts)
  proof ledger.pooled_is_sum(books, accounts, sizes)
  proof leak_alike(as_paths(accounts), as_paths(accounts), sizes, history, min_growth)
  finding = books.judge_sum(accounts, own_place(accounts, history), min_growth) else return
  if summed.lists(finding.trend.shape) {
    proof sum_is_fair(finding, books, history, summed, min_growth, line, prefixes)
    books.add(finding)
  }
}

// A sum of one path is just that path.
fn own_place(accounts: [Size], history: History) -> Place {
  claim is_place_of(result, as_paths(accounts), history)
  claim if accounts.size == 1 { result is :one_path(_) } else { result is :own_line(_) }

  busiest = accounts.max_by(account => {
    sizes = history.ledger.accounts[account]
    (growth_of(sizes), sizes[sizes.size - 1] - sizes[0])
  }) else panic("there's a path")

  node = history.ends[busiest]
  if accounts.size == 1 { return :one_path(node) }
  :own_line(Spread { paths: accounts.size, busiest: node })
}
