import ./planted { history_of, path_text }

// Returns a line for each finding among 12 snapshots, in the order of their rank.
fn findings(paths_at: fn(Int) -> List<(Text, Int)>) -> List<Text> {
  history = history_of(12, paths_at)
  rank(history, 1000).map(finding => {
    place = match finding.place {
      :one_path(node) => path_text(history.tree.path(node))
      :shared_line(spread) => "{spread.paths} like {path_text(history.tree.path(spread.busiest))}"
      :beneath(node, spread) => "{spread.paths} beneath [{path_text(history.tree.path(node))}]"
    }

    "{finding.trend.shape.name} {finding.trend.bytes}: {place}"
  })
}

test "a slow leak outranks a huge cache and a huge spike" {
  expect findings(at => [
    ("main cache", min(at, 4) * 1_000_000),
    ("main export", if at == 7 { 9_000_000 } else { 0 }),
    ("main serve slow", at * 200),
    ("main serve fast", at * 900),
    ("main config", 50_000),
  ])
    == [
      "steady 7200: main serve fast",
      "steady 1600: main serve slow",
      "spike 9000000: main export",
      "rose_once 4000000: main cache",
    ]
}

test "a slow leak outranks a cache that has only just filled" {
  expect findings(at => [("cache", min(at, 10) * 1_000_000), ("leak", at * 200)])
    == ["steady 1600: leak", "stalled 7000000: cache"]
}

test "a leak is blamed once, on its own line and not on its callers" {
  expect findings(at => [("a", 10), ("a b", 10), ("a b c", 10), ("a b c d", at * 500)])
    == ["steady 4000: a b c d"]
}

test "a caller that leaks too is blamed only for its own bytes" {
  expect findings(at => [("a b", at * 300), ("a b c", at * 500)])
    == ["steady 4000: a b c", "steady 2400: a b"]
}

test "a helper's leaking caller is told from its innocent one" {
  expect findings(at => [("main good helper", 9000), ("main bad helper", at * 500)])
    == ["steady 4000: main bad helper"]
}
