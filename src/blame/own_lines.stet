// The passes over own lines. Paths with the same own line belong together, whatever their callers
// and wherever they allocate.
part of blame

// Which of an own line's paths a pass adds up.
type Summed = changing | leaking | filled | unclear

fn Summed.takes(self, sizes: [Size], filled: Bool, min_growth: MinGrowth) -> Bool {
  match self {
    :changing => not filled and changes_after_warm_up(sizes)
    :leaking => not filled and trend.judge(sizes, min_growth)?.shape.tier == :leak
    :filled => filled
    :unclear => not filled and trend.judge(sizes, min_growth)?.shape.tier == :unclear
  }
}

// Returns true if a sum of that shape is a finding.
fn Summed.lists(self, shape: Shape) -> Bool {
  match self {
    :changing | :leaking => shape.tier == :leak
    :filled => shape != :spike
    :unclear => shape.tier == :unclear
  }
}

fn accounts_by_own_line(history: History, prefixes: Prefixes) -> Map<Frame, List<Size>> {
  var by_line = Map<Frame, List<Size>>()
  if prefixes.mine.is_empty() { return by_line }

  for account in 0..history.ends.size {
    line = history.own_line(account, prefixes) else continue
    by_line.get_or_insert(line, []).push(account)
  }

  by_line
}

fn blame_own_lines(
  edit books: Ledger,
  history: History,
  by_line: Map<Frame, List<Size>>,
  summed: Summed,
  min_growth: MinGrowth,
) {
  for _, accounts in by_line {
    blame_own_line(edit books, history, accounts, summed, min_growth)
  }
}

fn blame_own_line(
  edit books: Ledger,
  history: History,
  at_line: [Size],
  summed: Summed,
  min_growth: MinGrowth,
) {
  accounts = at_line.filter(
    account => not books.holdings[account].is_empty()
      and summed.takes(books.accounts[account], books.filled.has(account), min_growth)
  )
  if accounts.is_empty() or books.totals.size < trend.min_snapshots { return }

  finding = books.judge_sum(accounts, own_place(accounts, history), min_growth) else return
  if summed.lists(finding.trend.shape) { books.add(finding) }
}

// A sum of one path is just that path.
fn own_place(accounts: [Size], history: History) -> Place {
  busiest = accounts.max_by(account => {
    sizes = history.ledger.accounts[account]
    (growth_of(sizes), sizes[sizes.size - 1] - sizes[0])
  }) else panic("there's a path")

  node = history.ends[busiest]
  if accounts.size == 1 { return :one_path(node) }
  :own_line(Spread { paths: accounts.size, busiest: node })
}
