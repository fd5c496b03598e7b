// What holds of the books until own lines are done, and why those passes keep it.
part of blame

spec fn are_sound(books: Ledger, history: History, min_growth: MinGrowth) -> Bool {
  follows(books, history)
    and ledger.marks_the_filled(books, min_growth)
    and (every finding in books.findings { ledger.is_as_judged(finding, min_growth) })
    and are_true_buffers(books.findings, history, min_growth)
}

// No path that leaks by itself is in a finding that isn't an accusation.
spec fn excuse_no_leak(findings: [Finding], history: History, min_growth: MinGrowth) -> Bool {
  every finding in findings { excuses_no_leak(finding, history, min_growth) }
}

spec fn excuses_no_leak(finding: Finding, history: History, min_growth: MinGrowth) -> Bool {
  opaque

  finding.trend.shape.tier == :leak or every path, sizes in history.accounts {
    not (finding.paths.has(path) and is_leaking(sizes, min_growth))
  }
}

// A path that's accused, and is blamed just once, is in no other kind of finding.
proof fn is_only_accused(findings: [Finding], path: Int) {
  claim ledger.times_blamed(findings, path) >= 0
  claim every finding in findings {
    finding.paths.count_of(path) <= ledger.times_blamed(findings, path)
  }

  claim if accuses_path(findings, path) and ledger.times_blamed(findings, path) <= 1 {
    every finding in findings {
      finding.trend.shape.tier == :leak or not finding.paths.has(path)
    }
  }

  if findings.size > 0 { is_only_accused(findings[..findings.size - 1], path) }
}

proof fn leaks_are_only_accused(books: Ledger, history: History, min_growth: MinGrowth) {
  require follows(books, history)
  require accuse_each_leak(books.findings, history, min_growth)

  claim excuse_no_leak(books.findings, history, min_growth)

  prove every path, sizes in history.accounts {
    every finding in books.findings {
      finding.trend.shape.tier == :leak
        or not (finding.paths.has(path) and is_leaking(sizes, min_growth))
    }
  } by {
    is_only_accused(books.findings, path)
  }
}

// The paths are just those before `end` that have this own line, once each.
spec fn are_owned_by(
  paths: [Int],
  line: Frame,
  end: Int,
  history: History,
  prefixes: Prefixes,
) -> Bool {
  (every path in paths {
    0 <= path < end and own_line_of(path, history, prefixes) == line
  })
    and every path in 0..end {
      paths.count_of(path) == Int(own_line_of(path, history, prefixes) == line)
    }
}

spec fn is_chosen(path: Int, books: Ledger, summed: Summed, min_growth: MinGrowth) -> Bool {
  not books.blamed.has(path)
    and books.recorded.get(path) is some(sizes)
    and summed.is_for(sizes, books.filled.has(path), min_growth)
}

spec fn Summed.is_for(self, sizes: [Size], filled: Bool, min_growth: MinGrowth) -> Bool {
  opaque

  filled == (self == :filled) and match self {
    :changing => changes(sizes)
    :leaking => trend.judge(sizes, min_growth)?.shape.tier == :leak
    :filled => true
    :unclear => trend.judge(sizes, min_growth)?.shape.tier == :unclear
  }
}

// The earlier findings stay, and each new one is a single path or a fair sum at an own line.
spec fn adds_own_sums(
  before: Ledger,
  after: Ledger,
  history: History,
  min_growth: MinGrowth,
  prefixes: Prefixes,
) -> Bool {
  before.findings.size <= after.findings.size
    and (every at, finding in before.findings { after.findings[at] == finding })
    and every at in before.findings.size..after.findings.size {
      excuses_no_leak(after.findings[at], history, min_growth)
        and (after.findings[at].place is :one_path(_)
          or is_own_sum(after.findings[at], history, min_growth, prefixes))
    }
}

proof fn sum_is_fair(
  finding: Finding,
  books: Ledger,
  history: History,
  summed: Summed,
  min_growth: MinGrowth,
  line: Frame,
  prefixes: Prefixes,
) {
  require are_sound(books, history, min_growth),
    summed.listed.has(finding.trend.shape)
      or (summed == :filled and finding.trend.shape == :filled_in_turn)
  require every path in finding.paths {
    is_chosen(path, books, summed, min_growth) and own_line_of(path, history, prefixes) == line
  }

  claim excuses_no_leak(finding, history, min_growth)
  claim finding.paths.size < 2 or is_own_sum(finding, history, min_growth, prefixes)
}

proof fn blamed_leaks_are_accused(books: Ledger, history: History, min_growth: MinGrowth) {
  require follows(books, history), excuse_no_leak(books.findings, history, min_growth)

  claim every path, sizes in history.accounts {
    if is_leaking(sizes, min_growth) and books.blamed.has(path) {
      accuses_path(books.findings, path)
    }
  }
}

// The paths are just those of the own line's suspects that change, once each.
spec fn are_own_suspects(
  paths: [Int],
  line: Frame,
  kept: [Finding],
  history: History,
  min_growth: MinGrowth,
  prefixes: Prefixes,
) -> Bool {
  every path, sizes in history.accounts {
    paths.count_of(path)
      == Int(is_own_suspect(path, line, kept, history, min_growth, prefixes) and changes(sizes))
  }
}

proof fn chosen_are_suspects(
  chosen: [Int],
  line: Frame,
  books: Ledger,
  history: History,
  min_growth: MinGrowth,
  prefixes: Prefixes,
) {
  require are_sound(books, history, min_growth)

  spec are_chosen = every path in 0..history.ends.size {
    chosen.count_of(path) == Int(
      own_line_of(path, history, prefixes) == line and is_chosen(path, books, :changing, min_growth)
    )
  }

  claim if are_chosen {
    are_own_suspects(chosen, line, books.findings, history, min_growth, prefixes)
  }
}

// The suspects that don't change add nothing to how the sum rises.
proof fn chosen_leak_as_suspects_do(
  chosen: [Int],
  line: Frame,
  kept: [Finding],
  history: History,
  min_growth: MinGrowth,
  prefixes: Prefixes,
) {
  spec paths = own_suspects(line, kept, history, min_growth, prefixes)
  claim if are_own_suspects(chosen, line, kept, history, min_growth, prefixes)
      and leak_together(paths, history, min_growth) {
    leak_together(chosen, history, min_growth) and every path, sizes in history.accounts {
      chosen.has(path) == (paths.has(path) and changes(sizes))
    }
  }

  chosen_once(
    history.ends.size,
    path => is_own_suspect(path, line, kept, history, min_growth, prefixes),
  )
  snapshots = history.totals.size
  if are_own_suspects(chosen, line, kept, history, min_growth, prefixes) and snapshots >= 6 {
    prove every at in trend.warm_up_end(snapshots)..snapshots - 1 {
      gain(history.accounts, chosen, at) == gain(history.accounts, paths, at)
    } by {
      gain_alike(chosen, paths, history.accounts, snapshots, at)
    }
  }
}

proof fn unowned_is_no_leak(
  line: Frame,
  kept: [Finding],
  history: History,
  min_growth: MinGrowth,
  prefixes: Prefixes,
) {
  spec paths = own_suspects(line, kept, history, min_growth, prefixes)
  claim if leak_together(paths, history, min_growth) {
    any path in 0..history.ends.size { own_line_of(path, history, prefixes) == line }
  }

  level_paths_are_no_leak([], history, min_growth)
}

proof fn own_leaks_stay_accused(
  kept: [Finding],
  before: [Finding],
  after: [Finding],
  history: History,
  min_growth: MinGrowth,
  prefixes: Prefixes,
) {
  require every finding in before { after.has(finding) }
  require prefixes.own.is_empty() or every line: Frame {
    misses_no_own_leak(line, kept, before, history, min_growth, prefixes)
  }

  claim every line: Frame {
    misses_no_own_leak(line, kept, after, history, min_growth, prefixes)
  } by {
    unowned_is_no_leak(line, kept, history, min_growth, prefixes)
  }
}
