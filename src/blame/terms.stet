// The terms that the claims of `rank` use. None of this is built into the program.
part of blame

pub spec fn leaves_just_the_unlisted(findings: [Finding], history: History) -> Bool {
  (every finding in findings { finding.sizes.size == history.totals.size })
    and every at, total in history.totals {
      ledger.bytes_blamed(findings, at)
          + ledger.sum_at(history.accounts, unlisted(findings, history), at)
        == total
    }
}

pub spec fn unlisted(findings: [Finding], history: History) -> [Int] {
  opaque

  range_list(0, history.ends.size).filter(path => ledger.times_blamed(findings, path) == 0)
}

spec fn are_placed(findings: [Finding], history: History) -> Bool {
  every finding in findings { is_place_of(finding.place, finding.paths, history) }
}

// If the line's suspects leak together, one accusation has just those that change at all.
spec fn misses_no_leak_at(
  line: Frame,
  findings: [Finding],
  history: History,
  min_growth: MinGrowth,
) -> Bool {
  spec paths = suspects_at(line, history, min_growth)
  not leak_together(paths, history, min_growth)
    or any finding in findings { accuses_all(finding, paths, history) }
}

spec fn accuses_all(finding: Finding, paths: [Int], history: History) -> Bool {
  opaque

  finding.trend.shape.tier == :leak
    and finding.place is :shared_line(_)
    and every path, sizes in history.accounts {
      finding.paths.has(path) == (paths.has(path) and changes(sizes))
    }
}

spec fn suspects_at(line: Frame, history: History, min_growth: MinGrowth) -> [Int] {
  opaque

  range_list(0, history.ends.size)
    .filter(path => history.path_of(path).last() == line and is_suspect(path, history, min_growth))
}

// The path isn't filled, and isn't accused by itself.
spec fn is_suspect(path: Int, history: History, min_growth: MinGrowth) -> Bool {
  opaque

  history.accounts.get(path) is some(sizes)
    and not trend.counts_as_filled(sizes, min_growth)
    and trend.judge(sizes, min_growth)?.shape.tier != :leak
}

// If the line's large paths take turns to hold an even leak, an accusation names the line.
spec fn misses_no_buffer_at(
  line: Frame,
  findings: [Finding],
  history: History,
  min_growth: Int,
) -> Bool {
  spec paths = large_at(line, history, min_growth)
  not (take_turns(paths, history, min_growth) and leak_together(paths, history, min_growth))
    or any finding in findings { accuses_line(finding, line, history) }
}

spec fn accuses_line(finding: Finding, line: Frame, history: History) -> Bool {
  opaque

  finding.trend.shape.tier == :leak
    and finding.place is :one_path(_) | :shared_line(_) | :one_buffer(_)
    and any path in finding.paths { history.path_of(path).last() == line }
}

spec fn are_true_buffers(findings: [Finding], history: History, min_growth: Int) -> Bool {
  every finding in findings {
    if finding.place is :one_buffer(_) {
      finding.trend.shape.tier != :one_time and is_buffer(finding.paths, history, min_growth)
    }
  }
}

// The paths are just the large ones of some line, and take turns.
spec fn is_buffer(paths: [Int], history: History, min_growth: Int) -> Bool {
  opaque

  take_turns(paths, history, min_growth) and any line in history.tree.frames {
    every path in 0..history.ends.size {
      paths.has(path) == is_large_at(path, line, history, min_growth)
    }
  }
}

// The findings that come before any own line's.
spec fn kept_for_buffers(findings: [Finding], history: History, min_growth: Int) -> [Finding] {
  findings.filter(finding => may_be_buffer(finding, history, min_growth))
}

// This is for a finding whose paths all end in one line.
spec fn may_be_buffer(finding: Finding, history: History, min_growth: Int) -> Bool {
  opaque

  finding.paths.first() is some(path)
    and history.path_of(path).last() is some(line)
    and is_large_in_turn(line, history, min_growth)
}

spec fn is_large_in_turn(line: Frame, history: History, min_growth: Int) -> Bool {
  take_turns(large_at(line, history, min_growth), history, min_growth)
}

spec fn large_at(line: Frame, history: History, min_growth: Int) -> [Int] {
  opaque

  range_list(0, history.ends.size).filter(path => is_large_at(path, line, history, min_growth))
}

spec fn is_large_at(path: Int, line: Frame, history: History, min_growth: Int) -> Bool {
  history.path_of(path).last() == line and is_large(path, history, min_growth)
}

spec fn is_large(path: Int, history: History, min_growth: Int) -> Bool {
  history.accounts.get(path) is some(sizes) and any size in sizes { size >= min_growth }
}

// There are two or more paths, and no two of them are large in the same snapshot.
spec fn take_turns(paths: [Int], history: History, min_growth: Int) -> Bool {
  opaque

  (any a in paths {
    any b in paths { a != b }
  }) and every at in 0..history.totals.size { at_most_one_is_large(paths, at, history, min_growth) }
}

spec fn at_most_one_is_large(paths: [Int], at: Int, history: History, min_growth: Int) -> Bool {
  every a in paths {
    every b in paths {
      a == b or size_at(a, at, history) < min_growth or size_at(b, at, history) < min_growth
    }
  }
}

spec fn size_at(path: Int, at: Int, history: History) -> Int {
  history.accounts.get(path)?.get(at) else 0
}

spec fn accuse_each_leak(findings: [Finding], history: History, min_growth: Int) -> Bool {
  every path, sizes in history.accounts {
    if is_leaking(sizes, min_growth) { accuses_path(findings, path) }
  }
}

spec fn accuses_path(findings: [Finding], path: Int) -> Bool {
  any finding in findings {
    finding.trend.shape.tier == :leak and finding.paths.has(path)
  }
}

spec fn own_line_of(path: Int, history: History, prefixes: Prefixes) -> Frame? {
  prefixes.own_line(history.path_of(path))
}

// If the own line's unfilled paths leak together, leaving out those that `kept` has, one accusation
// has just those of them that change at all.
spec fn misses_no_own_leak(
  line: Frame,
  kept: [Finding],
  findings: [Finding],
  history: History,
  min_growth: MinGrowth,
  prefixes: Prefixes,
) -> Bool {
  spec paths = own_suspects(line, kept, history, min_growth, prefixes)
  not leak_together(paths, history, min_growth)
    or any finding in findings { accuses_what_changes(finding, paths, history) }
}

spec fn accuses_what_changes(finding: Finding, paths: [Int], history: History) -> Bool {
  opaque

  finding.trend.shape.tier == :leak and every path, sizes in history.accounts {
    finding.paths.has(path) == (paths.has(path) and changes(sizes))
  }
}

spec fn own_suspects(
  line: Frame,
  kept: [Finding],
  history: History,
  min_growth: MinGrowth,
  prefixes: Prefixes,
) -> [Int] {
  opaque

  range_list(0, history.ends.size)
    .filter(path => is_own_suspect(path, line, kept, history, min_growth, prefixes))
}

spec fn is_own_suspect(
  path: Int,
  line: Frame,
  kept: [Finding],
  history: History,
  min_growth: MinGrowth,
  prefixes: Prefixes,
) -> Bool {
  own_line_of(path, history, prefixes) == line
    and not path_counts_as_filled(path, history, min_growth)
    and ledger.times_blamed(kept, path) == 0
}

spec fn are_own_sums(
  findings: [Finding],
  history: History,
  min_growth: MinGrowth,
  prefixes: Prefixes,
) -> Bool {
  every finding in findings {
    if finding.place is :own_line(_) { is_own_sum(finding, history, min_growth, prefixes) }
  }
}

// It has two or more paths, with one own line. It's an accusation, or they're filled and it isn't a
// spike, or it's unclear and so is each of them.
spec fn is_own_sum(
  finding: Finding,
  history: History,
  min_growth: MinGrowth,
  prefixes: Prefixes,
) -> Bool {
  opaque

  spec shape = finding.trend.shape
  finding.paths.size >= 2
    and own_line_of(finding.paths[0], history, prefixes) is some(line)
    and (every path in finding.paths { own_line_of(path, history, prefixes) == line })
    and (shape.tier == :leak
      or (shape != :spike
        and every path in finding.paths { path_counts_as_filled(path, history, min_growth) })
      or (shape.tier == :unclear
        and every path in finding.paths { is_unclear(path, history, min_growth) }))
}

spec fn is_unclear(path: Int, history: History, min_growth: MinGrowth) -> Bool {
  history.accounts.get(path) is some(sizes)
    and trend.judge(sizes, min_growth)?.shape.tier == :unclear
}

spec fn unlisted_beneath(
  node: Int,
  filled: Bool,
  findings: [Finding],
  history: History,
  min_growth: MinGrowth,
) -> [Int] {
  opaque

  range_list(0, history.ends.size).filter(
    path => history.is_beneath(path, node)
      and path_counts_as_filled(path, history, min_growth) == filled
      and ledger.times_blamed(findings, path) == 0
  )
}

spec fn is_judged_fairly(finding: Finding, history: History, min_growth: MinGrowth) -> Bool {
  opaque

  finding.trend.shape.tier == :leak
    or finding.place is :one_path(_) | :one_buffer(_) | :own_line(_)
    or every path in finding.paths { path_counts_as_filled(path, history, min_growth) }
}

spec fn path_counts_as_filled(path: Int, history: History, min_growth: MinGrowth) -> Bool {
  history.accounts.get(path) is some(sizes) and trend.counts_as_filled(sizes, min_growth)
}

// The paths' sum leaks evenly. Unlike `is_leaking`, this allows no spike.
spec fn leak_together(paths: [Int], history: History, min_growth: Int) -> Bool {
  opaque

  spec snapshots = history.totals.size
  snapshots >= 6 and any pace: Int {
    pace > 0
      and pace * trend.intervals_after_warm_up(snapshots) >= min_growth
      and every at in trend.warm_up_end(snapshots)..snapshots - 1 {
        trend.is_near(gain(history.accounts, paths, at), pace)
      }
  }
}

spec fn gain(recorded: [List<Size>], paths: [Int], at: Int) -> Int {
  ledger.sum_at(recorded, paths, at + 1) - ledger.sum_at(recorded, paths, at)
}

// The series isn't level after the warm-up.
spec fn changes(sizes: [Size]) -> Bool {
  spec start = trend.warm_up_end(sizes.size)
  sizes.size >= 6 and any at in start..sizes.size { sizes[at] != sizes[start] }
}

pub spec fn is_ranked(findings: [Finding]) -> Bool {
  every j, below in findings {
    every above in findings[..j] {
      if above.trend.shape.tier == below.trend.shape.tier {
        above.trend.bytes >= below.trend.bytes
      } else {
        Int(above.trend.shape.tier) < Int(below.trend.shape.tier)
      }
    }
  }
}

spec fn outpaces(fast: [Size], slow: [Size]) -> Bool {
  opaque

  any pace: Int {
    trend.climbs_at(fast, pace)
      and any less: Int { trend.climbs_at(slow, less) and less * 3 < pace * 2 }
  }
}
