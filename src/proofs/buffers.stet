// Why the pass over buffers takes just the paths that are one buffer, and misses no leak in one.
part of blame

// So far, every finding is an accusation of a path or of a line's sum.
spec fn only_accuses_lines(findings: [Finding]) -> Bool {
  every finding in findings {
    finding.trend.shape.tier == :leak and finding.place is :one_path(_) | :shared_line(_)
  }
}

// The paths are just the line's large ones, once each.
spec fn are_the_large(paths: [Int], line: FrameId, history: History, min_growth: Int) -> Bool {
  0 <= Int(line) < history.tree.frames.size and every path: Int {
    paths.count_of(path)
      == Int(end_of(path, history) == line and is_large(path, history, min_growth))
  }
}

proof fn large_are_exact(line: Frame, history: History, min_growth: Int) {
  spec paths = large_at(line, history, min_growth)
  claim every path in 0..history.ends.size {
    paths.count_of(path) == Int(paths.has(path))
      and paths.has(path) == is_large_at(path, line, history, min_growth)
  }

  claim every path in paths { 0 <= path < history.ends.size }
}

proof fn accuses_just_its_line(finding: Finding, node: NodeId, history: History) {
  require finding.trend.shape.tier == :leak, is_place_of(finding.place, finding.paths, history)
  require finding.place == :one_path(node)
    or (finding.place is :shared_line(spread) and spread.busiest == node)

  claim every at, line in history.tree.frames {
    accuses_line(finding, line, history)
      == (history.tree.nodes.get(Int(node))?.call?.frame == FrameId.at(history.tree.frames, at))
  }
}

proof fn unaccused_are_left(line: FrameId, books: Ledger, history: History) {
  require follows(books, history), only_accuses_lines(books.findings)
  require 0 <= Int(line) < history.tree.frames.size
  require every finding in books.findings {
    not accuses_line(finding, history.tree.frames[Int(line)], history)
  }

  claim every path: Int { end_of(path, history) != line or not books.blamed.has(path) }

  ends_in(line, history)
}

proof fn large_are_counted(paths: [Int], at: Int, history: History, min_growth: Int) {
  require every path: Int { paths.count_of(path) <= 1 }

  spec large = paths.count(path => size_at(path, at, history) >= min_growth)
  claim (large <= 1) == at_most_one_is_large(paths, at, history, min_growth)

  if paths.size > 0 {
    large_are_counted(paths[..paths.size - 1], at, history, min_growth)
  }
}

// What the claims say of a line's large paths is so of the ones that the pass found.
proof fn paths_are_the_buffer(paths: [Int], line: FrameId, history: History, min_growth: Int) {
  require are_the_large(paths, line, history, min_growth)

  spec frame = history.tree.frames[Int(line)]
  spec large = large_at(frame, history, min_growth)
  claim every path in 0..history.ends.size { paths.count_of(path) == large.count_of(path) }
  claim every path in paths { history.path_of(path).last() == frame }
  claim take_turns(large, history, min_growth) == take_turns(paths, history, min_growth)
  claim if take_turns(paths, history, min_growth) { is_buffer(paths, history, min_growth) }

  ends_in(line, history)
  large_are_exact(frame, history, min_growth)
  prove every path in paths { large.has(path) }
  prove every path in large { paths.has(path) }
}

proof fn buffers_stay_accused(findings: [Finding], history: History, min_growth: Int) {
  require are_placed(findings, history)
  require every line in history.tree.frames {
    misses_no_buffer_at(line, findings, history, min_growth)
  }

  claim every line in history.tree.frames {
    misses_no_buffer_at(line, kept_for_buffers(findings, history, min_growth), history, min_growth)
  }
}
