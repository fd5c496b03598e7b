import ./planted { history_of, path_text, snapshot_of }

fn History.lines(self) -> List<Text> {
  @account_ids.map((node, account) => "{path_text(@tree.path(node))}: {@accounts[account]}")
}

test "paths share their common callers, and each is followed through time" {
  var history = History(2)
  history.add(0, snapshot_of([("main a x", 1), ("main a", 2), ("main b x", 4)]))
  history.add(1, snapshot_of([("main c", 8), ("main a x", 16)]))
  expect history.lines()
    == ["main a x: [1, 16]", "main a: [2, 0]", "main b x: [4, 0]", "main c: [0, 8]"]
  expect history.tree.nodes.size == 7 and history.totals == [7, 24]
}

test "each level of a recursion is a node of its own" {
  history = history_of(1, _ => [("f", 1), ("f f", 2), ("f f f", 4)])
  expect history.lines() == ["f: [1]", "f f: [2]", "f f f: [4]"]
}

test "tracebacks that reach the depth limit are noticed, and the limit can't change" {
  var history = History(3)
  history.add(0, snapshot_of([("a", 1)], depth_limit: 2))
  expect not history.may_be_cut
  history.add(1, snapshot_of([("a b", 1)], depth_limit: 2))
  expect history.may_be_cut
  expect history.add(2, snapshot_of([], depth_limit: 3)) fails DepthChanged { before: 2, now: 3 }
}

// Two of these differ only by line, and two only by file.
table Word | text: Str {
  a1       | "a:1"
  a2       | "a:2"
  b1       | "b:1"
}

data Sample { callers: [Word?; 2], line: Word, sizes: [u8?; 3] }

fn Sample.path(self) -> Text {
  (@callers.filter_map(caller => caller) + [@line]).map(word => word.text).join(" ")
}

test "each path has one account, with just its own bytes" (samples: List<Sample>) {
  history = history_of(3, at => {
    samples.filter_map(sample => sample.sizes[at].map(bytes => (sample.path(), Int(bytes))))
  })

  var expected = Map<Text, List<Size>>()
  for sample in samples {
    for at, size in sample.sizes {
      if size is some(bytes) {
        expected.get_or_insert(sample.path(), [0, 0, 0])[at] += bytes
      }
    }
  }

  found = history.account_ids.map((node, account) => {
    frames = history.tree.path(node).map(frame => "{frame.file}:{frame.line}")
    (frames.join(" "), history.accounts[account])
  })

  expect found.size == expected.size and Map.of_pairs(found) == expected
}
