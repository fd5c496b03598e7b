// Notices when the snapshots' names and times disagree about their order.
part of folder

// Returns the position of the first snapshot, skipped or not, that was modified over 5 seconds
// before the one just ahead of it. It only looks in an order by name, among enough snapshots to
// show a trend.
pub fn Listing.find_out_of_order(self) -> Int? {
  claim every at: Int {
    (result == at)
      == (@order == :by_name and @snapshots.size >= 6 and first_goes_back(@snapshots, at))
  }

  if @order != :by_name or @snapshots.size < trend.min_snapshots { return none }

  for at in 1..@snapshots.size {
    ahead = @snapshots[at - 1].modified
    time = @snapshots[at].modified
    gap = (i128(ahead.seconds) - time.seconds) * 1_000_000_000
      + ahead.subsecond_nanos
      - time.subsecond_nanos
    if gap > 5_000_000_000 { return at }
  }

  none
}

// The time at this position is the first that's over 5 seconds before the one just ahead of it.
pub spec fn first_goes_back(entries: [Entry], at: Int) -> Bool {
  goes_back(entries, at) and every earlier in 1..at { not goes_back(entries, earlier) }
}

spec fn goes_back(entries: [Entry], at: Int) -> Bool {
  0 < at < entries.size
    and nanos(entries[at - 1].modified) - nanos(entries[at].modified) > 5_000_000_000
}

spec fn nanos(time: FileTime) -> Int { time.seconds * 1_000_000_000 + time.subsecond_nanos }
