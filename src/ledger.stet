// Keeps every byte of every snapshot in exactly one place: an account, or a finding that's blamed
// for it. Each account begins with one path's bytes, and a path is known by that account's
// position.
import ./history { History }
import ./place { Grouping, Place, Spread, is_place_of }
import ./trend { MinGrowth, Shape, Trend, is_leaking }

part proofs/holders

pub type Finding {
  pub readonly place: Place,
  pub readonly trend: Trend,
  pub readonly sizes: List<Size>,
  // The paths whose bytes these are.
  pub readonly paths: List<Int>,
}
  claim @sizes.size >= 6
  claim if trend.is_innocent(@sizes) { @trend.shape.tier != :leak }
  claim if @trend.shape.tier == :leak { trend.is_measured(@sizes, @trend.bytes) }

// Which verdicts a pass makes a finding of.
pub type Listed = leaks | unclear | leaks_or_unclear | all_but_spikes | anything

pub fn Listed.has(self, shape: Shape) -> Bool {
  match self {
    :leaks => shape.tier == :leak
    :unclear => shape.tier == :unclear
    :leaks_or_unclear => shape.tier != :one_time
    :all_but_spikes => shape != :spike
    :anything => true
  }
}

pub data Criteria { min_growth: MinGrowth, listed: Listed }

pub fn Criteria.judge(self, sizes: [Size]) -> Trend? {
  found = try trend.judge(sizes, @min_growth)
  if @listed.has(found.shape) { found } else { none }
}

// What some paths held together in each snapshot.
pub data Sum { paths: List<Int>, sizes: List<Size> }

pub fn Sum.of(paths: [Int], history: History) -> Sum {
  claim result.paths == paths and result.adds_up(history)

  accounts = history.ledger.accounts
  snapshots = history.ledger.totals.size
  Sum { paths, sizes: List.filled_by(snapshots, at => paths.sum(path => accounts[path][at])) }
}

pub fn Sum.add(edit self, other: Sum, history: ProofOnly<History>) {
  proved require @adds_up(history), other.adds_up(history)

  claim @paths == old @paths + other.paths and @adds_up(history)

  @paths.extend(other.paths)
  for at, size in other.sizes {
    invariant @sizes.size == other.sizes.size
    invariant every i, total in @sizes {
      total == (old @sizes)[i] + if i < at { other.sizes[i] } else { 0 }
    }

    @sizes[at] += size
  }
}

pub spec fn Sum.adds_up(self, history: History) -> Bool {
  @sizes.size == history.ledger.totals.size and is_sum(@sizes, history.ledger.accounts, @paths)
}

pub type Ledger {
  // Each list of sizes has one for each snapshot.
  pub readonly totals: List<Size>,
  pub readonly accounts: List<List<Size>> = [],
  pub readonly findings: List<Finding> = [],
  // The paths whose bytes each account holds now.
  holdings: List<List<Int>> = [],
  // The accounts of filled paths. Except in a buffer, they never mix with the others, and are never
  // accused.
  pub readonly filled: Set<Int> = Set(),
  // The sizes that were recorded for each path.
  pub readonly recorded: ProofOnly<List<List<Size>>> = proof_only([]),
  // The account that holds each path's bytes now, or none once they've been blamed.
  pub readonly holders: ProofOnly<List<Int?>> = proof_only([]),
}
  claim @recorded.size == @holders.size == @holdings.size == @accounts.size
  claim every sizes in @recorded { sizes.size == @totals.size }
  claim every sizes in @accounts { sizes.size == @totals.size }
  claim every finding in @findings { finding.sizes.size == @totals.size }

  // No byte is counted twice, and none is lost.
  claim every at in 0..@totals.size { held(@accounts, at) + blamed(@findings, at) == @totals[at] }

  // An account or a finding is the sum of whole paths, and no path is in two of them.
  claim every account, sizes in @accounts { is_sum(sizes, @recorded, held_by(@holders, account)) }
  claim every account, paths in @holdings { are_held_by(paths, @holders, account) }
  claim every finding in @findings { is_sum(finding.sizes, @recorded, finding.paths) }
  claim every path, holder in @holders { times_blamed(@findings, path) == Int(holder is none) }

  // A finding that isn't an accusation is a path, a buffer or an own line's sum that's judged as
  // one path, or has only filled paths.
  claim every finding in @findings { is_fair(finding, @filled) }

  // A filled path stays among its own kind, and is in no accusation but a buffer's.
  claim every path, holder in @holders {
    if holder is some(account) {
      0 <= account < @accounts.size and @filled.has(account) == @filled.has(path)
    }
  }
  claim every finding in @findings {
    if accuses_paths(finding) {
      every path in finding.paths { not @filled.has(path) }
    }
  }

// It's an accusation, and not of a buffer.
pub spec fn accuses_paths(finding: Finding) -> Bool {
  finding.trend.shape.tier == :leak and finding.place is not :one_buffer(_)
}

pub spec fn is_fair(finding: Finding, filled: Set<Int>) -> Bool {
  opaque

  finding.trend.shape.tier == :leak
    or finding.place is :one_path(_) | :one_buffer(_) | :own_line(_)
    or every path in finding.paths { filled.has(path) }
}

pub spec fn Ledger.is_blamed(self, path: Int) -> Bool { @holders.get(path) == some(none) }

// Each of the paths comes once, and is in no finding yet.
pub spec fn Ledger.are_left(self, paths: [Int]) -> Bool {
  every path: Int { paths.count_of(path) <= Int(not @is_blamed(path)) }
}

// The books are for this history, and what they've found so far is in the right place.
pub spec fn follows(books: Ledger, history: History) -> Bool {
  books.recorded == history.ledger.accounts and every finding in books.findings {
    finding.sizes.size == history.ledger.totals.size
      and is_place_of(finding.place, finding.paths, history)
  }
}

// Each account still holds its own path.
pub spec fn Ledger.is_untouched(self) -> Bool {
  @findings.is_empty()
    and @recorded == @accounts
    and every path, holder in @holders { holder == path }
}

// Among the filled paths, or else among the others, none has gone to another's account.
pub spec fn Ledger.is_unmerged(self, filled: Bool) -> Bool {
  every path, holder in @holders {
    @filled.has(path) != filled or holder is none or holder == path
  }
}

// `sizes` is what the paths held together in each snapshot.
pub spec fn is_sum(sizes: [Size], recorded: [List<Size>], paths: [Int]) -> Bool {
  opaque

  (every path in paths { 0 <= path < recorded.size })
    and every at, size in sizes { size == sum_at(recorded, paths, at) }
}

pub spec fn sum_at(recorded: [List<Size>], paths: [Int], at: Int) -> Int {
  paths.sum(path => recorded.get(path)?.get(at) else 0)
}

pub spec fn held_by(holders: [Int?], account: Int) -> [Int] {
  opaque

  range_list(0, holders.size).filter(path => holders[path] == account)
}

// The paths are just those that the account holds, once each, in any order.
spec fn are_held_by(paths: [Int], holders: [Int?], account: Int) -> Bool {
  opaque

  every path: Int {
    paths.count_of(path) == Int(holders.get(path) == some(some(account)))
  }
}

// The holders after several accounts' bytes have gone to a finding.
pub spec fn released(holders: [Int?], accounts: [Int]) -> [Int?] {
  holders.map(holder => unless_among(holder, accounts))
}

spec fn unless_among(holder: Int?, accounts: [Int]) -> Int? {
  if holder is some(account) and accounts.has(account) { none } else { holder }
}

pub spec fn times_blamed(findings: [Finding], path: Int) -> Int {
  findings.sum(finding => finding.paths.count_of(path))
}

pub spec fn held(accounts: [List<Size>], at: Int) -> Int {
  accounts.sum(sizes => sizes.get(at) else 0)
}

pub spec fn blamed(findings: [Finding], at: Int) -> Int {
  findings.sum(finding => finding.sizes.get(at) else 0)
}

pub spec fn accuses(findings: [Finding], sizes: [Size]) -> Bool {
  any finding in findings { finding.sizes == sizes and finding.trend.shape.tier == :leak }
}

pub spec fn adds_findings(before: Ledger, after: Ledger, min_growth: MinGrowth) -> Bool {
  adds(before, after, min_growth, buffers: false)
}

pub spec fn adds_buffers(before: Ledger, after: Ledger, min_growth: MinGrowth) -> Bool {
  adds(before, after, min_growth, buffers: true)
}

// The earlier findings stay, and each new one is what its sizes are judged to be.
spec fn adds(before: Ledger, after: Ledger, min_growth: MinGrowth, buffers: Bool) -> Bool {
  before.findings.size <= after.findings.size
    and (every at, finding in before.findings { after.findings[at] == finding })
    and every at in before.findings.size..after.findings.size {
      is_as_judged(after.findings[at], min_growth)
        and (after.findings[at].place is :one_buffer(_)) == buffers
        and after.findings[at].place is not :own_line(_)
    }
}

pub spec fn is_as_judged(finding: Finding, min_growth: MinGrowth) -> Bool {
  opaque

  trend.judge(finding.sizes, min_growth) is some(found)
    and (finding.trend == found
      or (finding.trend.shape == :filled_in_turn and found.shape.tier == :leak))
}

pub fn Ledger.new(snapshots: Size) -> Ledger { Ledger { totals: List.filled(snapshots, 0) } }

// Returns the new account's position.
pub fn Ledger.open_account(edit self) -> Size {
  proved require @is_untouched()

  claim @is_untouched()

  @holdings.push([@accounts.size])
  @accounts.push(List.filled(@totals.size, 0))
  @recorded = proof_only(@accounts)
  @holders = proof_only(@holders + [some(@holders.size)])
  proof each_holds_its_own(@accounts, @holders)
  @accounts.size - 1
}

pub fn Ledger.record(edit self, account: Size, snapshot: Size, bytes: Size) {
  proved require @is_untouched()

  claim @is_untouched()

  @totals[snapshot] += bytes
  @accounts[account][snapshot] += bytes
  @recorded = proof_only(@accounts)
  proof each_holds_its_own(@accounts, @holders)
}

// Call this while each account still holds one path, since a sum of filled paths can look like a
// leak.
pub fn Ledger.mark_filled(edit self, min_growth: MinGrowth) {
  proved require @is_untouched()

  claim every account, sizes in @accounts {
    @filled.has(account) == trend.counts_as_filled(sizes, min_growth)
  }

  claim every account, sizes in @accounts {
    if is_leaking(sizes, min_growth) { not @filled.has(account) }
  }

  var filled = Set<Int>()
  for account, sizes in @accounts {
    if trend.is_filled(sizes, min_growth) { filled.add(account) }
  }

  @filled = filled
}

// Returns false if the account's own path has been blamed.
pub fn Ledger.is_left(self, account: Size) -> Bool {
  require account < @accounts.size
  proved require @is_unmerged(true), @is_unmerged(false)

  claim result == (@holders[account] is not none)

  proof holdings_are_listed(@holdings[account], @holders, account)
  not @holdings[account].is_empty()
}

fn filled_in_turn(sizes: [Size]) -> Trend {
  Trend { shape: :filled_in_turn, bytes: sizes[sizes.size - 1] - sizes[0] }
}

// Judges the sum as if it were one path. If it meets the criteria, makes it a finding and returns
// true. Filled paths that climb like a leak meet the criteria for one, but unless they're one
// buffer, their finding is unclear.
pub fn Ledger.blame_sum(
  edit self,
  sum: Sum,
  grouping: Grouping,
  criteria: Criteria,
  history: History,
) -> Bool {
  spec has_filled = any path in sum.paths { (old @filled).has(path) }
  spec are_all_filled = every path in sum.paths { (old @filled).has(path) }
  proved require follows(self, history), sum.adds_up(history), @are_left(sum.paths)
  proved require grouping.fits(sum.paths, history)
  proved require if grouping is :shared_line | :beneath(_) {
    criteria.listed == :leaks and (are_all_filled or not has_filled)
  }

  claim follows(self, history)
  claim result == (criteria.judge(sum.sizes) is not none)
  claim if is_leaking(sum.sizes, criteria.min_growth) and criteria.listed != :unclear {
    result and criteria.judge(sum.sizes)?.shape == :steady
  }

  claim if trend.grew_for_good(sum.sizes, criteria.min_growth) and criteria.listed == :anything {
    result
  }

  claim every path: Int {
    @is_blamed(path) == ((old self).is_blamed(path) or (result and sum.paths.has(path)))
  }

  claim if result {
    @findings.last() is some(finding)
      and @findings == old @findings + [finding]
      and finding.paths == sum.paths
      and finding.sizes == sum.sizes
      and finding.place.grouping() == grouping
      and is_as_judged(finding, criteria.min_growth)
      and (finding.trend == criteria.judge(sum.sizes)
        or (has_filled and grouping != :one_buffer and finding.trend.shape == :filled_in_turn))
  } else {
    @findings == old @findings
  }

  var found = criteria.judge(sum.sizes) else return false
  if found.shape.tier == :leak
      and grouping != :one_buffer
      and sum.paths.any(path => @filled.has(path)) {
    found = filled_in_turn(sum.sizes)
  }

  place = grouping.place(sum.paths, history)
  @add(Finding { place, trend: found, sizes: sum.sizes, paths: sum.paths })
  true
}

// Empties the finding's paths into it. Each has to be in its own account still.
pub fn Ledger.add(edit self, finding: Finding) {
  proved require @is_unmerged(true), @is_unmerged(false)
  proved require every path in finding.paths { @holders.get(path) == some(some(path)) }
  proved require every path in 0..@holders.size { finding.paths.count_of(path) <= 1 }
  proved require finding.sizes.size == @totals.size, is_sum(finding.sizes, @recorded, finding.paths)
  proved require is_fair(finding, @filled)
  proved require if accuses_paths(finding) {
    every path in finding.paths { not @filled.has(path) }
  }

  claim @findings == old @findings + [finding]
  claim @holders == released(old @holders, finding.paths)

  paths = finding.paths
  prove every path in paths { @accounts[path] == @recorded[path] } by {
    is_own_or_empty(self, path)
  }

  for done, path in paths {
    invariant @accounts.size == @holdings.size == (old @accounts).size
    invariant every other, left in @accounts {
      left.size == @totals.size
        and if paths[..done].has(other) {
          left.all(size => size == 0)
        } else {
          left == (old @accounts)[other]
        }
    }

    invariant every other, left in @holdings {
      if paths[..done].has(other) { left.is_empty() } else { left == (old @holdings)[other] }
    }

    invariant every at in 0..@totals.size {
      held(@accounts, at) + sum_at(@recorded, paths[..done], at) == held(old @accounts, at)
    }

    prove not paths[..done].has(path) by {
      prove paths[..done] + [path] + paths[done + 1..] == paths
      prove paths[..done].count_of(path) + 1 <= paths.count_of(path)
    }

    @accounts[path] = List.filled(@totals.size, 0)
    @holdings[path] = []
  }

  @findings.push(finding)
  @holders = proof_only(released(@holders, paths))
  prove every other, left in @accounts { is_sum(left, @recorded, held_by(@holders, other)) } by {
    holdings_are_released(old @holders, paths, other)
  }
}
