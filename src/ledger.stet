// Keeps every byte of every snapshot in exactly one place.

pub type Ledger {
  // Each list of sizes has one for each snapshot.
  pub readonly totals: List<Size>,
  pub readonly accounts: List<List<Size>> = [],
}

pub fn Ledger.new(snapshots: Size) -> Ledger { Ledger { totals: List.filled(snapshots, 0) } }

// Returns the new account's position.
pub fn Ledger.open_account(edit self) -> Size {
  @accounts.push(List.filled(@totals.size, 0))
  @accounts.size - 1
}

pub fn Ledger.record(edit self, account: Size, snapshot: Size, bytes: Size) {
  @totals[snapshot] += bytes
  @accounts[account][snapshot] += bytes
}
