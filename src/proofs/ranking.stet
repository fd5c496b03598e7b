// Why the findings that `rank` returns, once they're in order, are as its claims say.
part of blame

proof fn faster_is_larger(fast: Finding, slow: Finding) {
  claim if fast.trend.shape.tier == :leak
      and slow.trend.shape.tier == :leak
      and fast.sizes.size == slow.sizes.size
      and outpaces(fast.sizes, slow.sizes) {
    fast.trend.bytes > slow.trend.bytes
  }
}

// More findings, or another order, undo no accusation.
proof fn accusations_stay(
  before: [Finding],
  after: [Finding],
  history: History,
  min_growth: MinGrowth,
) {
  require every finding in before { after.has(finding) }

  claim if accuse_each_leak(before, history, min_growth) {
    accuse_each_leak(after, history, min_growth)
  }

  claim every sizes in history.accounts { not accuses(before, sizes) or accuses(after, sizes) }

  claim every line in history.tree.frames {
    if misses_no_leak_at(line, before, history, min_growth) {
      misses_no_leak_at(line, after, history, min_growth)
    }
  }

  claim every line in history.tree.frames {
    if misses_no_buffer_at(line, before, history, min_growth) {
      misses_no_buffer_at(line, after, history, min_growth)
    }
  }
}

proof fn the_rest_is_unlisted(findings: [Finding], history: History, at: Int) {
  require 0 <= at < history.totals.size
  require every finding in findings {
    at < finding.sizes.size and ledger.is_sum(finding.sizes, history.accounts, finding.paths)
  }

  require every path in 0..history.ends.size { ledger.times_blamed(findings, path) <= 1 }

  claim ledger.bytes_blamed(findings, at)
      + ledger.sum_at(history.accounts, unlisted(findings, history), at)
    == history.totals[at]

  paths_of_findings(findings, history.accounts, at)
  each_path_once(history.accounts, listed(findings), unlisted(findings, history), at)
}

spec fn listed(findings: [Finding]) -> [Int] {
  last = findings.last() else return []
  listed(findings[..findings.size - 1]) + last.paths
}

proof fn paths_of_findings(findings: [Finding], recorded: [List<Size>], at: Int) {
  require every finding in findings {
    0 <= at < finding.sizes.size and ledger.is_sum(finding.sizes, recorded, finding.paths)
  }

  claim ledger.bytes_blamed(findings, at) == ledger.sum_at(recorded, listed(findings), at)
  claim every path in 0..recorded.size {
    listed(findings).count_of(path) == ledger.times_blamed(findings, path)
  }

  if findings.size > 0 {
    paths_of_findings(findings[..findings.size - 1], recorded, at)
  }
}

proof fn each_path_once(recorded: [List<Size>], a: [Int], b: [Int], at: Int) {
  require every path in 0..recorded.size { a.count_of(path) + b.count_of(path) == 1 }

  claim ledger.sum_at(recorded, a, at) + ledger.sum_at(recorded, b, at) == held(recorded, at)

  if recorded.size > 0 {
    each_path_once(recorded[..recorded.size - 1], a, b, at)
    ledger.last_path_counts_once(recorded, a, at)
  }
}
