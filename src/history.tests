import ./planted { history_of, path_text, snapshot_of }

fn History.lines(self) -> List<Text> {
  @accounts.map((node, account) => "{path_text(@tree.path(node))}: {@ledger.accounts[account]}")
}

test "paths share their common callers, and each is followed through time" {
  var history = History(2)
  history.add(0, snapshot_of([("main a x", 1), ("main a", 2), ("main b x", 4)]))
  history.add(1, snapshot_of([("main c", 8), ("main a x", 16)]))
  expect history.lines()
    == ["main a x: [1, 16]", "main a: [2, 0]", "main b x: [4, 0]", "main c: [0, 8]"]
  expect history.tree.nodes.size == 7 and history.ledger.totals == [7, 24]
}

test "each level of a recursion is a node of its own" {
  history = history_of(1, _ => [("f", 1), ("f f", 2), ("f f f", 4)])
  expect history.lines() == ["f: [1]", "f f: [2]", "f f f: [4]"]
}

test "tracebacks that reach the depth limit are noticed, and the limit can't change" {
  var history = History(3)
  history.add(0, snapshot_of([("a", 1)], depth_limit: 2))
  expect not history.may_be_cut
  history.add(1, snapshot_of([("a b", 1)], depth_limit: 2))
  expect history.may_be_cut
  expect history.add(2, snapshot_of([], depth_limit: 3)) fails DepthChanged { before: 2, now: 3 }
}
