// The pass over lines.
part of blame

// Blames a line whose paths leak together, though none does by itself. It takes either the filled
// paths or the others.
fn blame_lines(edit books: Ledger, history: History, min_growth: MinGrowth, filled: Bool) {
  proved require follows(books, history), has_no_lone_leak(books, min_growth)

  claim follows(books, history) and adds_findings(old books, books, min_growth)
  claim has_no_lone_leak(books, min_growth)
  claim if not filled and only_accuses_lines((old books).findings) {
    only_accuses_lines(books.findings)
  }

  // Once own lines have taken some of a line's suspects, this says nothing about the others.
  spec is_partial = filled or not leaves_the_suspects(old books, history, min_growth)
  claim is_partial or every line in history.tree.frames {
    misses_no_leak_at(line, books.findings, history, min_growth)
  }

  summable = summable_paths(books, history, filled)
  by_line = group_by_line(summable, history)
  prove every line, paths in by_line {
    is_partial or are_the_suspects(paths, line, history, min_growth)
  } by {
    if not is_partial {
      group_is_the_suspects(paths, line, summable, books, history, min_growth)
    }
  }

  prove every at, line in history.tree.frames {
    is_partial
      or by_line.has(FrameId.at(history.tree.frames, at))
      or misses_no_leak_at(line, [], history, min_growth)
  } by {
    id = FrameId.at(history.tree.frames, at)
    if not is_partial and not by_line.has(id) {
      group_is_the_suspects([], id, summable, books, history, min_growth)
      one_suspect_is_no_leak([], id, history, min_growth)
    }
  }

  for line, paths in by_line {
    invariant follows(books, history) and adds_findings(old books, books, min_growth)
    invariant has_no_lone_leak(books, min_growth)
    invariant every done, _ in by_line {
      is_partial
        or _rest.has(done)
        or misses_no_leak_at(history.tree.frames[Int(done)], books.findings, history, min_growth)
    }

    invariant if not filled and only_accuses_lines((old books).findings) {
      only_accuses_lines(books.findings)
    }

    invariant every path: Int {
      books.blamed.has(path) == (old books).blamed.has(path)
        or (end_of(path, history) is some(its) and not _rest.has(its))
    }

    blame_line(edit books, history, paths, min_growth, proof_only(line), proof_only(filled))
  }
}

fn blame_line(
  edit books: Ledger,
  history: History,
  paths: [Int],
  min_growth: MinGrowth,
  line: ProofOnly<FrameId>,
  filled: ProofOnly<Bool>,
) {
  proved require follows(books, history), has_no_lone_leak(books, min_growth)
  proved require 0 <= Int(line) < history.tree.frames.size, books.are_left(paths)
  proved require every path in paths {
    end_of(path, history) == line and books.filled.has(path) == filled
  }

  claim follows(books, history) and adds_findings(old books, books, min_growth)
  claim if not filled and are_the_suspects(paths, line, history, min_growth) {
    misses_no_leak_at(history.tree.frames[Int(line)], books.findings, history, min_growth)
  }

  claim if not filled and only_accuses_lines((old books).findings) {
    only_accuses_lines(books.findings)
  }

  claim has_no_lone_leak(books, min_growth)
  claim every path: Int {
    books.blamed.has(path) == (old books).blamed.has(path) or end_of(path, history) == line
  }

  // One path has been judged by itself already.
  if paths.size < 2 {
    proof one_suspect_is_no_leak(paths, line, history, min_growth)
    return
  }

  sum = Sum.of(paths, history)
  proof ends_in(line, history)
  proof sum_leaks_as_suspects_do(sum, line, history, min_growth)
  _ = books.blame(sum, :shared_line, Criteria { min_growth, listed: :leaks }, history)
}
