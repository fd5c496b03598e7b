// A slow, plain version of the README's rules of blame, with no tree, ledger or pools. It shares
// only the trend measure with the program.
import ./trend { MinGrowth, Shape, Trend }

pub data CallPath { words: List<Text>, sizes: List<Size> }

// `place` is "path", "line", "buffer", "own" or "beneath", and then its words.
pub data Verdict { place: Text, trend: Trend, sizes: List<Size>, paths: List<CallPath> }

// Returns the findings in no particular order. No two of the paths may have the same words.
// `own_lines` has the words that are the user's lines.
pub fn verdicts(paths: [CallPath], min_growth: MinGrowth, own_lines: [Text]) -> List<Verdict> {
  var work = Work { left: copy paths, found: [], min_growth }
  lines = Set.of(paths.map(path => path.line())).keys()

  first = lines.filter(
    line => own_lines.is_empty() or take_turns(large_at(line, paths, min_growth), min_growth)
  )
  for line in first {
    work.accuse_at(line)
    work.try_buffer(line, large_at(line, paths, min_growth))
  }

  for line in own_lines {
    work.try_own(
      line,
      own_lines,
      path => not trend.is_filled(path.sizes, min_growth) and path.changes(),
      shape => shape == :steady,
    )
    work.try_own(
      line,
      own_lines,
      path => trend.judge(path.sizes, min_growth)?.shape == :steady,
      shape => shape == :steady,
    )
    work.try_own(
      line,
      own_lines,
      path => trend.is_filled(path.sizes, min_growth),
      shape => shape != :spike,
    )
  }

  for line in lines {
    if not own_lines.is_empty() { work.accuse_at(line) }
    work.try_sum("line {line}", filled: true, is_there: path => path.line() == line)
  }

  for line in own_lines {
    work.try_own(
      line,
      own_lines,
      path => not trend.is_filled(path.sizes, min_growth)
        and trend.judge(path.sizes, min_growth)?.shape.tier == :unclear,
      shape => shape.tier == :unclear,
    )
  }

  for path in copy work.left { work.list_alone(path) }

  // The deepest callers come first.
  callers = paths.flat_map(path => List.filled_by(path.words.size + 1, n => copy path.words[..n]))
  for caller in callers.sorted_by(words => -words.size) {
    for filled in [false, true] {
      work.try_sum(
        "beneath {caller.join(" ")}",
        filled,
        path => path.words.first_items(caller.size) == caller,
      )
    }
  }

  work.found
}

fn CallPath.line(self) -> Text { @words[@words.size - 1] }

fn CallPath.changes(self) -> Bool {
  settled = @sizes[trend.warm_up(@sizes.size)..]
  settled.min() != settled.max()
}

fn large_at(line: Str, paths: [CallPath], min_growth: MinGrowth) -> List<CallPath> {
  paths.filter(path => path.line() == line and path.sizes.any(size => size >= min_growth))
}

fn take_turns(paths: [CallPath], min_growth: MinGrowth) -> Bool {
  if paths.size < 2 { return false }

  for at in 0..paths[0].sizes.size {
    if paths.count(path => path.sizes[at] >= min_growth) > 1 { return false }
  }

  true
}

type Work { left: List<CallPath>, found: List<Verdict>, min_growth: MinGrowth }

fn Work.list_alone(edit self, path: CallPath) {
  found = trend.judge(path.sizes, @min_growth) else return
  @add(Verdict {
    place: "path {path.words.join(" ")}",
    trend: found,
    sizes: path.sizes,
    paths: [path],
  })
}

fn Work.accuse_at(edit self, line: Str) {
  for path in @left.filter(path => path.line() == line) {
    if trend.judge(path.sizes, @min_growth)?.shape == :steady { @list_alone(path) }
  }

  @try_sum("line {line}", filled: false, is_there: path => path.line() == line)
}

fn Work.try_sum(edit self, place: Str, filled: Bool, is_there: fn(CallPath) -> Bool) {
  paths = @left.filter(
    path => is_there(path) and trend.is_filled(path.sizes, @min_growth) == filled and path.changes()
  )

  if paths.size < 2 { return }
  sizes = sum_of(paths)
  found = trend.judge(sizes, @min_growth) else return
  if found.shape != :steady { return }

  @add(Verdict { place, trend: if filled { in_turn(sizes) } else { found }, sizes, paths })
}

// `paths` is all of the line's large paths, whether or not they're in a finding.
fn Work.try_buffer(edit self, line: Str, paths: [CallPath]) {
  if not take_turns(paths, @min_growth) { return }
  if @found.any(each => each.trend.shape == :steady and each.paths[0].line() == line) { return }

  sizes = sum_of(paths)
  found = trend.judge(sizes, @min_growth) else return
  if found.shape.tier != :one_time {
    @add(Verdict { place: "buffer {line}", trend: found, sizes, paths })
  }
}

fn Work.try_own(
  edit self,
  line: Str,
  own_lines: [Text],
  is_summed: fn(CallPath) -> Bool,
  is_listed: fn(Shape) -> Bool,
) {
  paths = @left.filter(
    path => path.words.filter(word => own_lines.has(word)).last() == line and is_summed(path)
  )
  if paths.is_empty() { return }

  sizes = sum_of(paths)
  found = trend.judge(sizes, @min_growth) else return
  if not is_listed(found.shape) { return }
  if paths is [path] {
    @list_alone(path)
  } else if found.shape == :steady and trend.is_filled(paths[0].sizes, @min_growth) {
    @add(Verdict { place: "own {line}", trend: in_turn(sizes), sizes, paths })
  } else {
    @add(Verdict { place: "own {line}", trend: found, sizes, paths })
  }
}

fn in_turn(sizes: [Size]) -> Trend {
  Trend { shape: :filled_in_turn, bytes: sizes[sizes.size - 1] - sizes[0] }
}

fn sum_of(paths: [CallPath]) -> List<Size> {
  List<Size>.filled_by(paths[0].sizes.size, at => paths.sum(path => path.sizes[at]))
}

fn Work.add(edit self, verdict: Verdict) {
  @left.retain(path => not verdict.paths.has(path))
  @found.push(verdict)
}
