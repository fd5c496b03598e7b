// Keeps every byte of every snapshot in exactly one place: an account, or a finding that's blamed
// for it.
import ./call_tree { NodeId }
import ./trend { MinGrowth, Trend }

pub type Place =
  | one_path(NodeId)
  | shared_line(Spread)      // Several paths end in the same line.
  | beneath(NodeId, Spread)  // Several paths have this caller in common.

// How many paths a finding covers, and which of them did most to make it grow.
pub data Spread { paths: Int, busiest: NodeId }

pub type Finding {
  pub readonly place: Place,
  pub readonly trend: Trend,
  pub readonly sizes: List<Size>,
}
  claim @sizes.size >= 6
  claim if trend.is_innocent(@sizes) { @trend.shape.tier != :leak }

pub data Criteria { min_growth: MinGrowth, leaks_only: Bool }

pub fn Criteria.judge(self, sizes: [Size]) -> Trend? {
  found = try trend.judge(sizes, @min_growth)
  if @leaks_only and found.shape.tier != :leak { none } else { found }
}

pub type Ledger {
  // Each list of sizes has one for each snapshot.
  pub readonly totals: List<Size>,
  pub readonly accounts: List<List<Size>> = [],
  pub readonly findings: List<Finding> = [],
}
  claim every sizes in @accounts { sizes.size == @totals.size }
  claim every finding in @findings { finding.sizes.size == @totals.size }

  // No byte is counted twice, and none is lost.
  claim every at in 0..@totals.size { held(@accounts, at) + blamed(@findings, at) == @totals[at] }

pub spec fn held(accounts: [List<Size>], at: Int) -> Int {
  accounts.sum(sizes => sizes.get(at) else 0)
}

pub spec fn blamed(findings: [Finding], at: Int) -> Int {
  findings.sum(finding => finding.sizes.get(at) else 0)
}

pub spec fn accused(findings: [Finding], at: Int) -> Int {
  findings.sum(finding => if finding.trend.shape.tier == :leak {
    finding.sizes.get(at) else 0
  } else {
    0
  })
}

pub spec fn held_outside_caches(accounts: [List<Size>], at: Int) -> Int {
  accounts.sum(sizes => if trend.filled_once(sizes) { 0 } else { sizes.get(at) else 0 })
}

pub spec fn accuses(findings: [Finding], sizes: [Size]) -> Bool {
  any finding in findings { finding.sizes == sizes and finding.trend.shape.tier == :leak }
}

pub spec fn is_leaking(sizes: [Size], min_growth: Int) -> Bool {
  any pace: Int { trend.is_steady_leak(sizes, pace, min_growth) }
}

pub spec fn keeps_findings(before: Ledger, after: Ledger) -> Bool {
  before.findings.size <= after.findings.size
    and every at, finding in before.findings { after.findings[at] == finding }
}

pub fn Ledger.new(snapshots: Size) -> Ledger { Ledger { totals: List.filled(snapshots, 0) } }

// Returns the new account's position.
pub fn Ledger.open_account(edit self) -> Size {
  @accounts.push(List.filled(@totals.size, 0))
  @accounts.size - 1
}

pub fn Ledger.record(edit self, account: Size, snapshot: Size, bytes: Size) {
  @totals[snapshot] += bytes
  @accounts[account][snapshot] += bytes
}

// Returns what the accounts hold together.
pub fn Ledger.pooled(self, accounts: [Size]) -> List<Size> {
  List<Size>.filled_by(@totals.size, at => accounts.sum(account => @accounts[account][at]))
}

pub fn Ledger.transfer(edit self, from: Size, to: Size) {
  require from != to

  for at in 0..@totals.size {
    bytes = @accounts[from][at]
    @accounts[from][at] = 0
    @accounts[to][at] += bytes
  }
}

// If the account meets the criteria, empties it into a new finding and returns true.
pub fn Ledger.blame(edit self, account: Size, place: Place, criteria: Criteria) -> Bool {
  claim keeps_findings(old self, self)
  claim @accounts.size == (old @accounts).size
  claim every other, sizes in old @accounts {
    @accounts[other] == sizes or (other == account and result)
  }

  claim if result and criteria.leaks_only { accuses(@findings, (old @accounts)[account]) }
  claim if is_leaking((old @accounts)[account], criteria.min_growth) { result }

  found = criteria.judge(@accounts[account]) else return false
  sizes = replace(edit @accounts[account], List.filled(@totals.size, 0))
  @findings.push(Finding { place, trend: found, sizes })
  true
}
