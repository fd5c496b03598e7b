// How often a path counts, in a sum and among the findings.
part of ledger

pub proof fn last_path_counts_once(recorded: [List<Size>], paths: [Int], at: Int) {
  require recorded.size > 0, paths.count_of(recorded.size - 1) <= 1

  spec last = recorded.size - 1
  claim sum_at(recorded, paths, at)
    == sum_at(recorded[..last], paths, at)
      + if paths.count_of(last) == 1 { recorded[last].get(at) else 0 } else { 0 }

  if paths.size > 0 { last_path_counts_once(recorded, paths[..paths.size - 1], at) }
}

// Adding findings takes no path out of one.
pub proof fn stays_blamed(before: Ledger, after: Ledger, min_growth: MinGrowth, path: Int) {
  require adds_findings(before, after, min_growth)

  claim if before.blamed.has(path) { after.blamed.has(path) }
}

// A finding has each of its paths once, and no earlier finding has any of them.
pub proof fn paths_are_new(books: Ledger, at: Int) {
  require 0 <= at < books.findings.size

  claim every path in books.findings[at].paths { 0 <= path < books.recorded.size }
  claim every path: Int {
    times_blamed(books.findings[..at], path) + books.findings[at].paths.count_of(path) <= 1
  }
}
