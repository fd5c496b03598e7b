// How the paths that an account holds, and their sums, change as bytes move.
part of ledger

pub proof fn holdings_are_exact(holders: [Int?], account: Int) {
  claim every path in held_by(holders, account) {
    0 <= path < holders.size and holders[path] == account
  }

  claim every path, holder in holders {
    held_by(holders, account).count_of(path) == Int(holder == account)
  }

  claim every path, holder in holders {
    if holder == account { held_by(holders, account).has(path) }
  }

  if holders.size > 0 { holdings_are_exact(holders[..holders.size - 1], account) }
}

proof fn last_holding(holders: [Int?], account: Int) {
  require holders.size > 0

  spec last = holders.size - 1
  claim held_by(holders, account)
    == held_by(holders[..last], account) + if holders[last] == account { [last] } else { [] }

  earlier = holders[..last]
  prove range_list(0, holders.size) == range_list(0, last) + [last]
  prove range_list(0, last).filter(path => holders.get(path) == some(some(account)))
    == held_by(earlier, account)
}

pub proof fn holds_only_its_own(holders: [Int?], account: Int) {
  require every path, holder in holders { (holder == account) == (path == account) }
  require account >= 0

  claim held_by(holders, account) == if account < holders.size { [account] } else { [] }

  if holders.size > 0 {
    holds_only_its_own(holders[..holders.size - 1], account)
    last_holding(holders, account)
  }
}

proof fn each_holds_its_own(accounts: [List<Size>], holders: [Int?]) {
  require holders.size == accounts.size, every path, holder in holders { holder == path }

  claim every account, sizes in accounts { is_sum(sizes, accounts, held_by(holders, account)) }
}

pub proof fn last_path_counts_once(recorded: [List<Size>], paths: [Int], at: Int) {
  require recorded.size > 0, paths.count_of(recorded.size - 1) <= 1

  spec last = recorded.size - 1
  claim sum_at(recorded, paths, at)
    == sum_at(recorded[..last], paths, at)
      + if paths.count_of(last) == 1 { recorded[last].get(at) else 0 } else { 0 }

  if paths.size > 0 { last_path_counts_once(recorded, paths[..paths.size - 1], at) }
}

// An account that has never been merged has its own path's sizes, or nothing if they were blamed.
pub proof fn is_own_or_empty(books: Ledger, account: Size) {
  require account < books.accounts.size, books.is_unmerged(books.filled.has(account))

  claim if books.holders[account] is none {
    books.accounts[account].all(size => size == 0)
  } else {
    held_by(books.holders, account) == [account]
      and books.accounts[account] == books.recorded[account]
  }

  prove is_sum(books.accounts[account], books.recorded, held_by(books.holders, account))

  if books.holders[account] is not none { holds_only_its_own(books.holders, account) }
}

// Adding findings takes no path out of one.
pub proof fn stays_blamed(before: Ledger, after: Ledger, min_growth: MinGrowth, path: Int) {
  require adds_findings(before, after, min_growth)
  require 0 <= path < before.holders.size == after.holders.size

  claim if before.holders[path] is none { after.holders[path] is none }
}

proof fn holdings_are_released(holders: [Int?], accounts: [Int], account: Int) {
  claim held_by(released(holders, accounts), account)
    == if accounts.has(account) { [] } else { held_by(holders, account) }

  if holders.size > 0 {
    earlier = holders[..holders.size - 1]
    holdings_are_released(earlier, accounts, account)
    last_holding(holders, account)
    last_holding(released(holders, accounts), account)
  }
}

proof fn holdings_are_listed(paths: [Int], holders: [Int?], account: Int) {
  require are_held_by(paths, holders, account)

  claim every path in paths { holders.get(path) == some(some(account)) }

  claim every path, holder in holders { holder != account or paths.has(path) }
}

// A finding has each of its paths once, and no earlier finding has any of them.
pub proof fn paths_are_new(books: Ledger, at: Int) {
  require 0 <= at < books.findings.size

  claim every path in books.findings[at].paths { 0 <= path < books.holders.size }
  claim every path in 0..books.holders.size {
    times_blamed(books.findings[..at], path) + books.findings[at].paths.count_of(path) <= 1
  }
}
