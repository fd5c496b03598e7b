// The pass over buffers. tracemalloc files a whole buffer under the last path that resized it, so
// one that has several callers moves between its line's paths, and none of them climbs by itself.
part of blame

// Judges each line's large paths as one, if they're one buffer.
fn blame_buffers(edit books: Ledger, history: History, min_growth: MinGrowth) {
  proved require follows(books, history), only_accuses_lines(books.findings)

  claim follows(books, history)
  claim ledger.adds_buffers(old books, books, min_growth)
  claim are_true_buffers(books.findings, history, min_growth)
  claim every line in history.tree.frames {
    misses_no_buffer_at(line, books.findings, history, min_growth)
  }

  if history.totals.size < trend.min_snapshots { return }

  accused = accused_lines(books.findings, history)
  by_line = large_by_line(history, min_growth)
  prove every at, line in history.tree.frames {
    by_line.has(FrameId.at(history.tree.frames, at))
      or misses_no_buffer_at(line, [], history, min_growth)
  } by {
    large_are_exact(line, history, min_growth)
  }

  for line, paths in by_line {
    invariant follows(books, history)
    invariant ledger.adds_buffers(old books, books, min_growth)
    invariant are_true_buffers(books.findings, history, min_growth)
    invariant every done, _ in by_line {
      _rest.has(done)
        or misses_no_buffer_at(history.tree.frames[Int(done)], books.findings, history, min_growth)
    }

    invariant every path: Int {
      books.blamed.has(path) == (old books).blamed.has(path)
        or (end_of(path, history) is some(its) and not _rest.has(its))
    }

    if accused.has(line) { continue }
    proof unaccused_are_left(line, old books, history)
    blame_buffer(edit books, history, paths, proof_only(line), min_growth)
  }
}

fn accused_lines(findings: [Finding], history: History) -> Set<FrameId> {
  proved require are_placed(findings, history), only_accuses_lines(findings)

  claim every at, line in history.tree.frames {
    result.has(FrameId.at(history.tree.frames, at))
      == any finding in findings { accuses_line(finding, line, history) }
  }

  var lines = Set<FrameId>()
  for done, finding in findings {
    invariant every at, line in history.tree.frames {
      lines.has(FrameId.at(history.tree.frames, at))
        == any earlier in findings[..done] { accuses_line(earlier, line, history) }
    }

    node = match finding.place {
      :one_path(node) => node
      :shared_line(spread) => spread.busiest
      :one_buffer(_) | :own_line(_) | :beneath(_, _) => panic("those passes come later")
    }

    proof accuses_just_its_line(finding, node, history)
    lines.add(history.tree.line(node))
  }

  lines
}

// A path is large if it holds `min_growth` bytes in some snapshot, even just in the warm-up.
fn large_by_line(history: History, min_growth: MinGrowth) -> Map<FrameId, List<Int>> {
  claim every line, paths in result { are_the_large(paths, line, history, min_growth) }
  claim every path in 0..history.ends.size {
    if is_large(path, history, min_growth) {
      end_of(path, history) is some(line) and result.has(line)
    }
  }

  var large = List<Int>()
  for done, sizes in history.accounts {
    invariant every path: Int {
      large.count_of(path) == Int(path < done and is_large(path, history, min_growth))
    }

    if sizes.any(size => size >= min_growth) { large.push(done) }
  }

  group_by_line(large, history)
}

fn blame_buffer(
  edit books: Ledger,
  history: History,
  paths: [Int],
  line: ProofOnly<FrameId>,
  min_growth: MinGrowth,
) {
  proved require follows(books, history), are_the_large(paths, line, history, min_growth)
  proved require every path in paths { not books.blamed.has(path) }

  claim follows(books, history)
  claim ledger.adds_buffers(old books, books, min_growth)
  claim if are_true_buffers((old books).findings, history, min_growth) {
    are_true_buffers(books.findings, history, min_growth)
  }

  claim misses_no_buffer_at(history.tree.frames[Int(line)], books.findings, history, min_growth)
  claim every path: Int {
    books.blamed.has(path) == (old books).blamed.has(path) or end_of(path, history) == line
  }

  proof paths_are_the_buffer(paths, line, history, min_growth)
  if not are_large_in_turn(paths, history, min_growth) { return }

  sum = Sum.of(paths, history)
  spec large = large_at(history.tree.frames[Int(line)], history, min_growth)
  proof leak_alike(large, paths, sum.sizes, history, min_growth)
  _ = books.blame(sum, :one_buffer, Criteria { min_growth, listed: :leaks_or_unclear }, history)

  // Without this, the search takes half a minute.
  prove if is_leaking(sum.sizes, min_growth) {
    books.findings.last() is some(finding)
      and accuses_line(finding, history.tree.frames[Int(line)], history)
  }
}

fn are_large_in_turn(paths: [Int], history: History, min_growth: MinGrowth) -> Bool {
  proved require every path: Int { paths.count_of(path) <= 1 }

  claim result == take_turns(paths, history, min_growth)

  for at in 0..history.totals.size {
    holders = paths.count(path => history.accounts[path][at] >= min_growth)
    proof large_are_counted(paths, at, history, min_growth)
    if holders > 1 { return false }
  }

  paths.size >= 2
}

// Returns new books with just the findings at lines whose large paths take turns. Any of those may
// be a buffer, which would be torn apart if each of its paths went to its own line.
fn keep_buffers(books: Ledger, history: History, min_growth: MinGrowth) -> Ledger {
  proved require are_sound(books, history, min_growth)

  claim result.findings == kept_for_buffers(books.findings, history, min_growth)
  claim are_sound(result, history, min_growth)

  lines = lines_large_in_turn(history, min_growth)
  var kept = Ledger(history, min_growth)
  prove every path in 0..history.ends.size { kept.filled.has(path) == books.filled.has(path) }
  for done, finding in books.findings {
    invariant kept.findings == kept_for_buffers(books.findings[..done], history, min_growth)
    invariant every path: Int {
      Int(kept.blamed.has(path)) <= ledger.times_blamed(books.findings[..done], path)
    }

    line = history.tree.line(history.ends[finding.paths[0]])
    prove lines.has(line) == may_be_buffer(finding, history, min_growth)
    proof ledger.paths_are_new(books, done)
    if lines.has(line) { kept.add(finding) }
  }

  kept
}

fn lines_large_in_turn(history: History, min_growth: MinGrowth) -> Set<FrameId> {
  claim history.totals.size < 6 or every at, line in history.tree.frames {
    result.has(FrameId.at(history.tree.frames, at)) == is_large_in_turn(line, history, min_growth)
  }

  var lines = Set<FrameId>()
  if history.totals.size < trend.min_snapshots { return lines }

  by_line = large_by_line(history, min_growth)
  prove every at, line in history.tree.frames {
    by_line.has(FrameId.at(history.tree.frames, at))
      or not is_large_in_turn(line, history, min_growth)
  } by {
    ends_in(FrameId.at(history.tree.frames, at), history)
  }

  for line, paths in by_line {
    invariant every at, frame in history.tree.frames {
      lines.has(FrameId.at(history.tree.frames, at))
        == (not _rest.has(FrameId.at(history.tree.frames, at))
          and is_large_in_turn(frame, history, min_growth))
    }

    proof paths_are_the_buffer(paths, line, history, min_growth)
    if are_large_in_turn(paths, history, min_growth) { lines.add(line) }
  }

  lines
}
