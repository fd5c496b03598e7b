// Merges a series of snapshots into one call tree, with an account of sizes for each traceback.
import ./call_tree { Call, CallTree, FrameId, NodeId }
import ./loader { Figures, Frame, Traceback }
import ./own { Prefixes }
import ./snapshot { Snapshot }
import ./trend

pub type History {
  pub readonly tree: CallTree = CallTree(),
  // Each list of sizes has one for each snapshot. A path is known by its account's position.
  pub readonly totals: List<Size>,
  pub readonly accounts: List<List<Size>> = [],
  // A node has an account if a traceback ends there. That holds none of its callees' bytes.
  pub readonly account_ids: Map<NodeId, Size> = Map(),
  pub readonly depth_limit: Int? = none,
  // Whether any traceback reached the limit, and so may lack its outer callers.
  pub readonly may_be_cut: Bool = false,
  // The node of each account.
  pub readonly ends: List<NodeId> = [],
  // The tracebacks that were added for each snapshot.
  pub readonly added: ProofOnly<List<List<Traced>>>,
}
  claim every sizes in @accounts { sizes.size == @totals.size }
  claim @ends.size == @accounts.size and @added.size == @totals.size
  claim every node, account in @account_ids { @ends.get(account) == node }
  claim every account, node in @ends { @tree.has(node) and @account_ids.get(node) == account }

  // No byte is counted twice, and none is lost.
  claim every at, total in @totals { held(@accounts, at) == total }

  // Each traceback has an account, and each account has just the bytes of its own path.
  claim every tracebacks in @added {
    every traced in tracebacks {
      any account in 0..@ends.size { @path_of(account) == traced.path }
    }
  }
  claim every account, sizes in @accounts {
    every at, tracebacks in @added { sizes.get(at) == bytes_on(@path_of(account), tracebacks) }
  }

pub spec fn held(accounts: [List<Size>], at: Int) -> Int {
  accounts.sum(sizes => sizes.get(at) else 0)
}

pub spec data Traced { path: List<Frame>, bytes: Int }

pub spec fn traced_in(figures: Figures) -> [Traced] {
  figures.tracebacks.map(traceback => as_traced(traceback, figures.frames))
}

spec fn as_traced(traceback: Traceback, frames: [Frame]) -> Traced {
  Traced { path: frames_at(traceback.frames, frames), bytes: traceback.bytes }
}

// Figures have no position that's out of range, so the blank frame is never used.
spec fn frames_at(positions: [Size], frames: [Frame]) -> [Frame] {
  positions.map(position => frames.get(position) else Frame { file: "", line: 0 })
}

spec fn bytes_on(path: [Frame], tracebacks: [Traced]) -> Int {
  tracebacks.sum(each => if each.path == path { each.bytes } else { 0 })
}

// The call path that an account is for, outermost first.
pub spec fn History.path_of(self, account: Int) -> [Frame] {
  if @ends.get(account) is some(node) { @tree.paths.get(Int(node)) else [] } else { [] }
}

// True if the account's path passes through the node, or ends there.
pub spec fn History.is_beneath(self, account: Int, node: Int) -> Bool {
  @ends.get(account) is some(end) and @tree.is_beneath(Int(end), node)
}

// Returns the innermost frame that's the user's on the account's path, if there is one.
pub fn History.own_line(self, account: Int, prefixes: Prefixes) -> Frame? {
  claim result == prefixes.own_line(@path_of(account))

  path = @tree.path(@ends[account])
  path[try prefixes.find_own_line(path)]
}

// Returns true if no path changed between the last two snapshots, as when one is a copy of the
// other.
pub fn History.may_end_in_copy(self) -> Bool {
  claim result == @ends_unchanged()

  last = @totals.size - 1
  last >= 1 and @accounts.all(sizes => sizes[last] == sizes[last - 1])
}

pub spec fn History.ends_unchanged(self) -> Bool {
  @totals.size >= 2 and every sizes in @accounts { trend.rise(sizes, sizes.size - 2) == 0 }
}

// No call path has two accounts.
pub proof fn paths_have_one_account(history: History, a: Size, b: Size) {
  require a < history.ends.size, b < history.ends.size

  claim if history.path_of(a) == history.path_of(b) { a == b }

  call_tree.paths_differ(history.tree, Int(history.ends[a]), Int(history.ends[b]))
}

// The same call would have a different path in each snapshot, so they can't be compared.
pub data DepthChanged { before: Int, now: Int }

pub fn History.new(snapshots: Size) -> History {
  claim result.added.size == snapshots and result.added.all(tracebacks => tracebacks.is_empty())

  History {
    totals: List.filled(snapshots, 0),
    added: proof_only(range_list(0, snapshots).map(_ => [])),
  }
}

// Adds the snapshot that's at position `at` in the series.
pub fn History.add(edit self, at: Size, snapshot: Snapshot) {
  require at < @totals.size

  claim if succeeds { @totals == (old @totals).with_item_at(at, @totals[at]) }

  claim if succeeds { @totals[at] == (old @totals)[at] + snapshot.total }

  claim if succeeds {
    @added == (old @added).with_item_at(at, (old @added)[at] + traced_in(snapshot.figures))
  }

  figures = snapshot.figures
  if @depth_limit is some(before) and before != figures.depth_limit {
    fail DepthChanged { before, now: figures.depth_limit }
  }

  @depth_limit = figures.depth_limit
  var frame_ids = List<FrameId>()
  for done, frame in figures.frames {
    invariant are_ids_of(frame_ids, figures.frames[..done], @tree)

    frame_ids.push(@tree.add_frame(frame))
  }

  for done, traceback in figures.tracebacks {
    invariant @added == (old @added).with_item_at(at, (old @added)[at] + traced_in(figures)[..done])
    invariant @totals[at] == (old @totals)[at] + figures.tracebacks[..done].sum(each => each.bytes)

    node = @add_path(traceback.frames, frame_ids, proof_only(figures.frames))
    account = @account_of(node)
    @record(account, at, traceback.bytes)
    if traceback.frames.size >= figures.depth_limit { @may_be_cut = true }
  }
}

spec fn are_ids_of(ids: [FrameId], frames: [Frame], tree: CallTree) -> Bool {
  ids.size == frames.size and every at, id in ids { tree.frames.get(Int(id)) == frames[at] }
}

// Returns the node that a traceback ends at.
fn History.add_path(
  edit self,
  positions: [Size],
  frame_ids: [FrameId],
  frames: ProofOnly<List<Frame>>,
) -> NodeId {
  proved require are_ids_of(frame_ids, frames, @tree)

  claim @tree.paths.get(Int(result)) == frames_at(positions, frames)
  claim @tree.frames == (old @tree).frames

  var node = @tree.root()
  for done, position in positions {
    invariant @tree.paths.get(Int(node)) == frames_at(positions[..done], frames)

    node = @tree.add_call(Call { caller: node, frame: frame_ids[position] })
  }

  node
}

// Opens the account if it's new.
fn History.account_of(edit self, node: NodeId) -> Size {
  proved require @tree.has(node)

  claim @ends.get(result) == node

  if @account_ids.get(node) is some(known) { return known }

  prove every account in 0..@ends.size { @path_of(account) != @tree.paths[Int(node)] } by {
    call_tree.paths_differ(@tree, Int(@ends[account]), Int(node))
  }

  prove every tracebacks in @added { bytes_on(@tree.paths[Int(node)], tracebacks) == 0 }

  account: Size = @accounts.size
  @accounts.push(List.filled(@totals.size, 0))
  @account_ids[node] = account
  @ends.push(node)
  prove every other in 0..account { @path_of(other) == (old self).path_of(other) }
  account
}

fn History.record(edit self, account: Size, at: Size, bytes: Size) {
  require at < @totals.size

  claim @added
    == (old @added).with_item_at(at, (old @added)[at] + [Traced { path: @path_of(account), bytes }])
  claim @totals == (old @totals).with_item_at(at, (old @totals)[at] + bytes)

  prove every other in 0..@ends.size {
    if account < @ends.size and other != account { @path_of(other) != @path_of(account) }
  } by {
    paths_have_one_account(self, account, other)
  }

  spec traced = Traced { path: @path_of(account), bytes }
  @totals[at] += bytes
  @accounts[account][at] += bytes
  @added = proof_only(@added.with_item_at(at, @added[at] + [traced]))
}
