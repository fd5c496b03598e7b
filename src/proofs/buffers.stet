// Why the pass over buffers takes just the paths that are one buffer, and misses no leak in one.
part of blame

// So far, every finding is an accusation of a path or of a line's sum.
spec fn only_accuses_lines(findings: [Finding]) -> Bool {
  every finding in findings {
    finding.trend.shape.tier == :leak and finding.place is :one_path(_) | :shared_line(_)
  }
}

// The frame that a path ends in.
spec fn end_of(path: Int, history: History) -> FrameId? {
  history.tree.nodes.get(Int(try history.ends.get(path)))?.call?.frame
}

// Each pool is one of the line's large paths, and none comes twice.
spec fn are_large_at(pools: [Pool], line: FrameId, history: History, min_growth: Int) -> Bool {
  0 <= Int(line) < history.tree.frames.size and are_apart(pools) and every pool in pools {
    history.ends.get(pool.account) == pool.spread.busiest
      and end_of(pool.account, history) == line
      and is_large(pool.account, history, min_growth)
  }
}

spec fn are_all_the_large(pools: [Pool], line: FrameId, history: History, min_growth: Int) -> Bool {
  every path in 0..history.ends.size {
    if end_of(path, history) == line and is_large(path, history, min_growth) {
      has_account(pools, path)
    }
  }
}

proof fn ends_in(line: FrameId, history: History) {
  require 0 <= Int(line) < history.tree.frames.size

  claim every path in 0..history.ends.size {
    (history.path_of(path).last() == history.tree.frames[Int(line)])
      == (end_of(path, history) == line)
  }
}

proof fn large_are_exact(line: Frame, history: History, min_growth: Int) {
  spec paths = large_at(line, history, min_growth)
  claim every path in 0..history.ends.size {
    paths.count_of(path) == Int(paths.has(path))
      and paths.has(path) == is_large_at(path, line, history, min_growth)
  }

  claim every path in paths { 0 <= path < history.ends.size }
}

proof fn accuses_just_its_line(finding: Finding, node: NodeId, history: History) {
  require finding.trend.shape.tier == :leak, is_place_of(finding.place, finding.paths, history)
  require finding.place == :one_path(node)
    or (finding.place is :shared_line(spread) and spread.busiest == node)

  claim every at, line in history.tree.frames {
    accuses_line(finding, line, history)
      == (history.tree.nodes.get(Int(node))?.call?.frame == FrameId.at(history.tree.frames, at))
  }
}

proof fn unaccused_are_left(line: FrameId, books: Ledger, history: History) {
  require follows(books, history), only_accuses_lines(books.findings)
  require 0 <= Int(line) < history.tree.frames.size
  require every finding in books.findings {
    not accuses_line(finding, history.tree.frames[Int(line)], history)
  }

  claim every path, holder in books.holders { end_of(path, history) != line or holder is not none }

  ends_in(line, history)
}

proof fn large_are_counted(pools: [Pool], at: Int, history: History, min_growth: Int) {
  require are_apart(pools)

  spec large = pools.count(pool => size_at(pool.account, at, history) >= min_growth)
  claim (large <= 1) == at_most_one_is_large(accounts_of(pools), at, history, min_growth)

  if pools.size > 0 {
    large_are_counted(pools[..pools.size - 1], at, history, min_growth)
  }
}

// What the claims say of a line's large paths is so of its pools.
proof fn pools_are_the_buffer(pools: [Pool], line: FrameId, history: History, min_growth: Int) {
  require are_large_at(pools, line, history, min_growth)
  require are_all_the_large(pools, line, history, min_growth)

  spec paths = accounts_of(pools)
  spec large = large_at(history.tree.frames[Int(line)], history, min_growth)
  claim every path in 0..history.ends.size {
    paths.count_of(path) == large.count_of(path) == Int(has_account(pools, path))
  }

  claim take_turns(large, history, min_growth) == take_turns(paths, history, min_growth)
  claim if take_turns(paths, history, min_growth) { is_buffer(paths, history, min_growth) }

  ends_in(line, history)
  large_are_exact(history.tree.frames[Int(line)], history, min_growth)
  prove every path in 0..history.ends.size { paths.count_of(path) == Int(has_account(pools, path)) }

  prove every path in 0..history.ends.size { paths.has(path) == large.has(path) }
  prove every path in paths { large.has(path) }
  prove every path in large { paths.has(path) }
}

proof fn buffer_is_place(
  pools: [Pool],
  spread: Spread,
  line: FrameId,
  history: History,
  min_growth: Int,
) {
  require are_large_at(pools, line, history, min_growth)
  require spread.paths == pools.size, any pool in pools { pool.spread.busiest == spread.busiest }

  claim is_place_of(:one_buffer(spread), accounts_of(pools), history)
  claim any path in accounts_of(pools) {
    history.path_of(path).last() == history.tree.frames[Int(line)]
  }
}

proof fn buffers_stay_accused(findings: [Finding], history: History, min_growth: Int) {
  require are_placed(findings, history)
  require every line in history.tree.frames {
    misses_no_buffer_at(line, findings, history, min_growth)
  }

  claim every line in history.tree.frames {
    misses_no_buffer_at(line, kept_for_buffers(findings, history, min_growth), history, min_growth)
  }
}
