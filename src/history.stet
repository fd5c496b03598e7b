// Merges a series of snapshots into one call tree, with an account of sizes for each traceback.
import ./call_tree { Call, CallTree, FrameId, NodeId }
import ./ledger { Ledger }
import ./snapshot { Snapshot }

pub type History {
  pub readonly tree: CallTree = CallTree(),
  pub readonly ledger: Ledger,
  // A node has an account if a traceback ends there. That holds none of its callees' bytes.
  pub readonly accounts: Map<NodeId, Size> = Map(),
  pub readonly depth_limit: Int? = none,
  // Whether any traceback reached the limit, and so may lack its outer callers.
  pub readonly may_be_cut: Bool = false,
}
  claim @ledger.findings.is_empty()

// The same call would have a different path in each snapshot, so they can't be compared.
pub data DepthChanged { before: Int, now: Int }

pub fn History.new(snapshots: Size) -> History { History { ledger: Ledger(snapshots) } }

// Adds the snapshot that's at position `at` in the series.
pub fn History.add(edit self, at: Size, snapshot: Snapshot) {
  require at < @ledger.totals.size

  claim if succeeds {
    @ledger.totals == (old @ledger.totals).with_item_at(at, @ledger.totals[at])
  }

  claim if succeeds {
    @ledger.totals[at] == (old @ledger.totals)[at] + snapshot.total
  }

  figures = snapshot.figures
  if @depth_limit is some(before) and before != figures.depth_limit {
    fail DepthChanged { before, now: figures.depth_limit }
  }

  @depth_limit = figures.depth_limit
  var frame_ids = List<FrameId>()
  for frame in figures.frames { frame_ids.push(@tree.add_frame(frame)) }

  for done, traceback in figures.tracebacks {
    invariant @ledger.totals[at]
      == (old @ledger.totals)[at] + figures.tracebacks[..done].sum(each => each.bytes)

    var node = @tree.root()
    for position in traceback.frames {
      node = @tree.add_call(Call { caller: node, frame: frame_ids[position] })
    }

    account = @accounts.get(node) else @ledger.open_account()
    @accounts[node] = account
    @ledger.record(account, at, traceback.bytes)
    if traceback.frames.size >= figures.depth_limit { @may_be_cut = true }
  }
}
