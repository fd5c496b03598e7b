// Turns sums of paths into findings, and keeps each path in at most one of them.
import ./history { History }
import ./place { Grouping, Place, is_place_of }
import ./trend { MinGrowth, Shape, Trend, is_leaking }

part proofs/ledger

pub type Finding {
  pub readonly place: Place,
  pub readonly trend: Trend,
  pub readonly sizes: List<Size>,
  // The paths whose bytes these are.
  pub readonly paths: List<Int>,
}
  claim @sizes.size >= 6
  claim if trend.is_innocent(@sizes) { @trend.shape.tier != :leak }
  claim if @trend.shape.tier == :leak { trend.is_measured(@sizes, @trend.bytes) }

// Which verdicts a pass makes a finding of.
pub type Listed = leaks | unclear | leaks_or_unclear | all_but_spikes | anything

pub fn Listed.has(self, shape: Shape) -> Bool {
  match self {
    :leaks => shape.tier == :leak
    :unclear => shape.tier == :unclear
    :leaks_or_unclear => shape.tier != :one_time
    :all_but_spikes => shape != :spike
    :anything => true
  }
}

pub data Criteria { min_growth: MinGrowth, listed: Listed }

pub fn Criteria.judge(self, sizes: [Size]) -> Trend? {
  found = try trend.judge(sizes, @min_growth)
  if @listed.has(found.shape) { found } else { none }
}

// What some paths held together in each snapshot.
pub data Sum { paths: List<Int>, sizes: List<Size> }

pub fn Sum.of(paths: [Int], history: History) -> Sum {
  proved require every path in paths { 0 <= path < history.ends.size }

  claim result.paths == paths and result.adds_up(history)

  sizes =
    List<Size>.filled_by(history.totals.size, at => paths.sum(path => history.accounts[path][at]))
  Sum { paths, sizes }
}

pub fn Sum.add(edit self, other: Sum, history: ProofOnly<History>) {
  proved require @adds_up(history), other.adds_up(history)

  claim @paths == old @paths + other.paths and @adds_up(history)

  @paths.extend(other.paths)
  for at, size in other.sizes { @sizes[at] += size }
}

pub spec fn Sum.adds_up(self, history: History) -> Bool {
  @sizes.size == history.totals.size and is_sum(@sizes, history.accounts, @paths)
}

pub type Ledger {
  pub readonly findings: List<Finding> = [],
  // The paths that are in a finding.
  pub readonly blamed: Set<Int> = Set(),
  // Except in a buffer, these paths are never accused.
  pub readonly filled: Set<Int>,
  // The history's sizes for each path.
  pub readonly recorded: ProofOnly<List<List<Size>>>,
}
  // A finding is the sum of whole paths, and no path is in two of them, or twice in one.
  claim every finding in @findings { is_sum(finding.sizes, @recorded, finding.paths) }
  claim every path: Int { times_blamed(@findings, path) == Int(@blamed.has(path)) }

  // A finding that isn't an accusation is a path, a buffer or an own line's sum that's judged as
  // one path, or has only filled paths.
  claim every finding in @findings { is_fair(finding, @filled) }

  // A filled path is in no accusation but a buffer's.
  claim every finding in @findings {
    if accuses_paths(finding) {
      every path in finding.paths { not @filled.has(path) }
    }
  }

// It's an accusation, and not of a buffer.
pub spec fn accuses_paths(finding: Finding) -> Bool {
  finding.trend.shape.tier == :leak and finding.place is not :one_buffer(_)
}

pub spec fn is_fair(finding: Finding, filled: Set<Int>) -> Bool {
  opaque

  finding.trend.shape.tier == :leak
    or finding.place is :one_path(_) | :one_buffer(_) | :own_line(_)
    or every path in finding.paths { filled.has(path) }
}

// Each of the paths comes once, and is in no finding yet.
pub spec fn Ledger.are_left(self, paths: [Int]) -> Bool {
  every path: Int { paths.count_of(path) <= Int(not @blamed.has(path)) }
}

// The books are for this history, and what they've found so far is in the right place.
pub spec fn follows(books: Ledger, history: History) -> Bool {
  books.recorded == history.accounts and every finding in books.findings {
    finding.sizes.size == history.totals.size and is_place_of(finding.place, finding.paths, history)
  }
}

pub spec fn marks_the_filled(books: Ledger, min_growth: MinGrowth) -> Bool {
  every path, sizes in books.recorded {
    books.filled.has(path) == trend.counts_as_filled(sizes, min_growth)
      and not (books.filled.has(path) and is_leaking(sizes, min_growth))
  }
}

// `sizes` is what the paths held together in each snapshot.
pub spec fn is_sum(sizes: [Size], recorded: [List<Size>], paths: [Int]) -> Bool {
  opaque

  (every path in paths { 0 <= path < recorded.size })
    and every at, size in sizes { size == sum_at(recorded, paths, at) }
}

pub spec fn sum_at(recorded: [List<Size>], paths: [Int], at: Int) -> Int {
  paths.sum(path => recorded.get(path)?.get(at) else 0)
}

pub spec fn times_blamed(findings: [Finding], path: Int) -> Int {
  findings.sum(finding => finding.paths.count_of(path))
}

pub spec fn bytes_blamed(findings: [Finding], at: Int) -> Int {
  findings.sum(finding => finding.sizes.get(at) else 0)
}

pub spec fn accuses(findings: [Finding], sizes: [Size]) -> Bool {
  any finding in findings { finding.sizes == sizes and finding.trend.shape.tier == :leak }
}

pub spec fn adds_findings(before: Ledger, after: Ledger, min_growth: MinGrowth) -> Bool {
  adds(before, after, min_growth, buffers: false)
}

pub spec fn adds_buffers(before: Ledger, after: Ledger, min_growth: MinGrowth) -> Bool {
  adds(before, after, min_growth, buffers: true)
}

// The earlier findings stay, and each new one is what its sizes are judged to be.
spec fn adds(before: Ledger, after: Ledger, min_growth: MinGrowth, buffers: Bool) -> Bool {
  before.findings.size <= after.findings.size
    and (every at, finding in before.findings { after.findings[at] == finding })
    and every at in before.findings.size..after.findings.size {
      is_as_judged(after.findings[at], min_growth)
        and (after.findings[at].place is :one_buffer(_)) == buffers
        and after.findings[at].place is not :own_line(_)
    }
}

pub spec fn is_as_judged(finding: Finding, min_growth: MinGrowth) -> Bool {
  opaque

  trend.judge(finding.sizes, min_growth) is some(found)
    and (finding.trend == found
      or (finding.trend.shape == :filled_in_turn and found.shape.tier == :leak))
}

// Returns books with no findings yet. Whether a path is filled goes by its own sizes, since a sum
// of filled paths can look like a leak.
pub fn Ledger.new(history: History, min_growth: MinGrowth) -> Ledger {
  claim result.findings.is_empty() and follows(result, history)
  claim marks_the_filled(result, min_growth)

  var filled = Set<Int>()
  for done, next in history.accounts {
    invariant every path in filled { path < done }

    if trend.is_filled(next, min_growth) { filled.add(done) }
  }

  Ledger { filled, recorded: proof_only(history.accounts) }
}

// Judges the sum as if it were one path. If it meets the criteria, makes it a finding and returns
// true. Filled paths that climb like a leak meet the criteria for one, but unless they're one
// buffer, their finding is unclear.
pub fn Ledger.blame(
  edit self,
  sum: Sum,
  grouping: Grouping,
  criteria: Criteria,
  history: History,
) -> Bool {
  spec has_filled = any path in sum.paths { (old @filled).has(path) }
  spec are_all_filled = every path in sum.paths { (old @filled).has(path) }
  proved require follows(self, history), sum.adds_up(history), @are_left(sum.paths)
  proved require grouping.fits(sum.paths, history)
  proved require if grouping is :shared_line | :beneath(_) {
    criteria.listed == :leaks and (are_all_filled or not has_filled)
  }

  claim follows(self, history)
  claim result == (criteria.judge(sum.sizes) is not none)
  claim if is_leaking(sum.sizes, criteria.min_growth) and criteria.listed != :unclear {
    result and criteria.judge(sum.sizes)?.shape == :steady
  }

  claim if trend.grew_for_good(sum.sizes, criteria.min_growth) and criteria.listed == :anything {
    result
  }

  claim every path: Int {
    @blamed.has(path) == ((old @blamed).has(path) or (result and sum.paths.has(path)))
  }

  claim if result {
    @findings.last() is some(finding)
      and @findings == old @findings + [finding]
      and finding.paths == sum.paths
      and finding.sizes == sum.sizes
      and finding.place.grouping() == grouping
      and is_as_judged(finding, criteria.min_growth)
      and (finding.trend == criteria.judge(sum.sizes)
        or (has_filled and grouping != :one_buffer and finding.trend.shape == :filled_in_turn))
  } else {
    @findings == old @findings
  }

  var found = criteria.judge(sum.sizes) else return false
  if found.shape.tier == :leak
      and grouping != :one_buffer
      and sum.paths.any(path => @filled.has(path)) {
    found = Trend { shape: :filled_in_turn, bytes: trend.change(sum.sizes) }
  }

  place = grouping.place(sum.paths, history)
  @add(Finding { place, trend: found, sizes: sum.sizes, paths: sum.paths })
  true
}

// Adds a finding that has been made already.
pub fn Ledger.add(edit self, take finding: Finding) {
  proved require @are_left(finding.paths), is_sum(finding.sizes, @recorded, finding.paths)
  proved require is_fair(finding, @filled)
  proved require if accuses_paths(finding) {
    every path in finding.paths { not @filled.has(path) }
  }

  claim @findings == old @findings + [old finding]

  @blamed.extend(finding.paths)
  @findings.push(finding)
}
