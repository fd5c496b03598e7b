import ./loader { Frame, Traceback }

// a.py allocates 10 bytes itself, and calls b.py, which allocates 20 and 30.
fn with_totals(totals: [(Str, Int)]) -> Figures {
  Figures {
    frames: [
      Frame { file: "a.py", line: 1 },
      Frame { file: "b.py", line: 2 },
      Frame { file: "b.py", line: 3 },
    ],
    tracebacks: [
      Traceback { frames: [0], bytes: 10 },
      Traceback { frames: [0, 1], bytes: 20 },
      Traceback { frames: [0, 2], bytes: 30 },
    ],
    files: totals.map(((file, bytes)) => FileTotal { file, bytes }),
    depth_limit: 2,
  }
}

fn total(totals: [(Str, Int)]) -> Int { Snapshot.reconcile(with_totals(totals)).total }

test "figures that agree are accepted" {
  expect total([("b.py", 50), ("a.py", 10)]) == 60
  expect Snapshot.reconcile(Figures { ..with_totals([]), tracebacks: [] }).total == 0
}

test "the same grand total isn't enough" {
  expect total([("a.py", 50), ("b.py", 10)]) fails :mismatch("a.py", 10, 50)
}

test "a file that only one side has is a mismatch" {
  expect total([("a.py", 10)]) fails :mismatch("b.py", 50, 0)
  expect total([("a.py", 10), ("b.py", 50), ("c.py", 1)]) fails :mismatch("c.py", 0, 1)
}

test "impossible sizes are refused" {
  expect total([("a.py", -1)]) fails :impossible_size
  expect total([("a.py", 1 << 56), ("b.py", 1)]) fails :impossible_size
}
