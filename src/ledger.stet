// Keeps every byte of every snapshot in exactly one place: an account, or a finding that's blamed
// for it.
import ./call_tree { NodeId }
import ./trend { MinGrowth, Trend }

pub type Place =
  | one_path(NodeId)
  | shared_line(Spread)      // Several paths end in the same line.
  | beneath(NodeId, Spread)  // Several paths have this caller in common.

// How many paths a finding covers, and which of them did most to make it grow.
pub data Spread { paths: Int, busiest: NodeId }

pub type Finding {
  pub readonly place: Place,
  pub readonly trend: Trend,
  pub readonly sizes: List<Size>,
}
  claim @sizes.size >= 6
  claim if trend.is_innocent(@sizes) { @trend.shape.tier != :leak }
  claim if @trend.shape.tier == :leak { trend.is_measured(@sizes, @trend.bytes) }

pub data Criteria { min_growth: MinGrowth, leaks_only: Bool }

pub fn Criteria.judge(self, sizes: [Size]) -> Trend? {
  found = try trend.judge(sizes, @min_growth)
  if @leaks_only and found.shape.tier != :leak { none } else { found }
}

pub type Ledger {
  // Each list of sizes has one for each snapshot.
  pub readonly totals: List<Size>,
  pub readonly accounts: List<List<Size>> = [],
  pub readonly findings: List<Finding> = [],
  // The accounts of filled paths. They never mix with the others, and are never accused.
  pub readonly filled: Set<Size> = Set(),
}
  claim every sizes in @accounts { sizes.size == @totals.size }
  claim every finding in @findings { finding.sizes.size == @totals.size }

  // No byte is counted twice, and none is lost.
  claim every at in 0..@totals.size { held(@accounts, at) + blamed(@findings, at) == @totals[at] }

pub spec fn held(accounts: [List<Size>], at: Int) -> Int {
  accounts.sum(sizes => sizes.get(at) else 0)
}

pub spec fn blamed(findings: [Finding], at: Int) -> Int {
  findings.sum(finding => finding.sizes.get(at) else 0)
}

pub spec fn accused(findings: [Finding], at: Int) -> Int {
  findings.sum(finding => if finding.trend.shape.tier == :leak {
    finding.sizes.get(at) else 0
  } else {
    0
  })
}

pub spec fn held_outside_caches(accounts: [List<Size>], at: Int) -> Int {
  accounts.sum(sizes => if trend.filled_once(sizes) { 0 } else { sizes.get(at) else 0 })
}

pub spec fn accuses(findings: [Finding], sizes: [Size]) -> Bool {
  any finding in findings { finding.sizes == sizes and finding.trend.shape.tier == :leak }
}

pub spec fn is_leaking(sizes: [Size], min_growth: Int) -> Bool {
  any pace: Int { trend.is_steady_leak(sizes, pace, min_growth) }
}

pub spec fn keeps_findings(before: Ledger, after: Ledger) -> Bool {
  before.findings.size <= after.findings.size
    and every at, finding in before.findings { after.findings[at] == finding }
}

spec fn held_outside(filled: Set<Size>, accounts: [List<Size>], at: Int) -> Int {
  range_list(0, accounts.size)
    .sum(account => if filled.has(account) { 0 } else { accounts[account].get(at) else 0 })
}

// The bytes that have been accused, or still could be.
spec fn suspected(books: Ledger, at: Int) -> Int {
  accused(books.findings, at) + held_outside(books.filled, books.accounts, at)
}

pub spec fn spares_filled(before: Ledger, after: Ledger) -> Bool {
  after.filled == before.filled
    and every at in 0..before.totals.size { suspected(after, at) <= suspected(before, at) }
}

pub fn Ledger.new(snapshots: Size) -> Ledger { Ledger { totals: List.filled(snapshots, 0) } }

// Returns the new account's position.
pub fn Ledger.open_account(edit self) -> Size {
  @accounts.push(List.filled(@totals.size, 0))
  @accounts.size - 1
}

pub fn Ledger.record(edit self, account: Size, snapshot: Size, bytes: Size) {
  @totals[snapshot] += bytes
  @accounts[account][snapshot] += bytes
}

// Call this while each account still holds one path, since a sum of filled paths can look like a
// leak.
pub fn Ledger.mark_filled(edit self, min_growth: MinGrowth) {
  claim every account, sizes in @accounts {
    if is_leaking(sizes, min_growth) { not @filled.has(account) }
  }

  claim every at in 0..@totals.size {
    held_outside(@filled, @accounts, at) <= held_outside_caches(@accounts, at)
  }

  var filled = Set<Size>()
  for account, sizes in @accounts {
    if trend.is_filled(sizes, min_growth) { filled.add(account) }
  }

  @filled = filled
  prove every at in 0..@totals.size {
    held_outside(@filled, @accounts, at) <= held_outside_caches(@accounts, at)
  } by {
    caches_are_left_out(@filled, @accounts, at)
  }
}

proof fn caches_are_left_out(filled: Set<Size>, accounts: [List<Size>], at: Int) {
  require every account, sizes in accounts {
    if trend.filled_once(sizes) { filled.has(account) }
  }

  claim held_outside(filled, accounts, at) <= held_outside_caches(accounts, at)

  if accounts.size > 0 {
    caches_are_left_out(filled, accounts[..accounts.size - 1], at)
  }
}

// Returns what the accounts hold together.
pub fn Ledger.pooled(self, accounts: [Size]) -> List<Size> {
  List<Size>.filled_by(@totals.size, at => accounts.sum(account => @accounts[account][at]))
}

pub fn Ledger.transfer(edit self, from: Size, to: Size) {
  require from != to
  proved require @filled.has(from) == @filled.has(to)

  claim spares_filled(old self, self)

  for at in 0..@totals.size {
    bytes = @accounts[from][at]
    spec before = @accounts
    @accounts[from][at] = 0
    spec between = @accounts
    @accounts[to][at] += bytes
    prove every other in 0..@totals.size {
      held_outside(@filled, @accounts, other) == held_outside(@filled, before, other)
    } by {
      one_account_changed(@filled, before, between, from, other)
      one_account_changed(@filled, between, @accounts, to, other)
    }
  }
}

proof fn one_account_changed(
  filled: Set<Size>,
  before: [List<Size>],
  after: [List<Size>],
  changed: Size,
  at: Int,
) {
  require changed < before.size == after.size
  require every account, sizes in before { account == changed or after[account] == sizes }

  claim held_outside(filled, after, at) - held_outside(filled, before, at)
    == if filled.has(changed) {
      0
    } else {
      (after[changed].get(at) else 0) - (before[changed].get(at) else 0)
    }
}

// If the account meets the criteria, empties it into a new finding and returns true. If filled
// paths climb like a leak, they meet the criteria for one, but their finding is unclear.
pub fn Ledger.blame(edit self, account: Size, place: Place, criteria: Criteria) -> Bool {
  claim keeps_findings(old self, self)
  claim spares_filled(old self, self)
  claim @accounts.size == (old @accounts).size
  claim every other, sizes in old @accounts {
    @accounts[other] == sizes or (other == account and result)
  }

  claim if result and criteria.leaks_only and not @filled.has(account) {
    accuses(@findings, (old @accounts)[account])
  }

  claim if is_leaking((old @accounts)[account], criteria.min_growth) { result }

  var found = criteria.judge(@accounts[account]) else return false
  sizes = replace(edit @accounts[account], List.filled(@totals.size, 0))
  if found.shape.tier == :leak and @filled.has(account) {
    found = Trend { shape: :filled_in_turn, bytes: sizes[sizes.size - 1] - sizes[0] }
  }

  @findings.push(Finding { place, trend: found, sizes })
  true
}
