// A slow, plain version of the README's rules of blame, with no tree, ledger or pools. It shares
// only the trend measure with the program.
import ./trend { MinGrowth, Trend }

pub data CallPath { words: List<Text>, sizes: List<Size> }

// `place` is "path", "line", "buffer" or "beneath", and then its words.
pub data Verdict { place: Text, trend: Trend, sizes: List<Size>, paths: List<CallPath> }

// Returns the findings in no particular order. No two of the paths may have the same words.
pub fn verdicts(paths: [CallPath], min_growth: MinGrowth) -> List<Verdict> {
  var work = Work { left: copy paths, found: [], min_growth }
  for path in paths {
    if trend.judge(path.sizes, min_growth)?.shape == :steady { work.list_alone(path) }
  }

  for line in Set.of(paths.map(path => path.words[path.words.size - 1])) {
    place = "line {line}"
    work.try_sum(place, filled: false, is_there: path => path.words.last() == line)
    work.try_buffer("buffer {line}", paths.filter(path => path.words.last() == line))
    work.try_sum(place, filled: true, is_there: path => path.words.last() == line)
  }

  for path in copy work.left { work.list_alone(path) }

  // The deepest callers come first.
  callers = paths.flat_map(path => List.filled_by(path.words.size + 1, n => copy path.words[..n]))
  for caller in callers.sorted_by(words => -words.size) {
    for filled in [false, true] {
      work.try_sum(
        "beneath {caller.join(" ")}",
        filled,
        path => path.words.first_items(caller.size) == caller,
      )
    }
  }

  work.found
}

type Work { left: List<CallPath>, found: List<Verdict>, min_growth: MinGrowth }

fn Work.list_alone(edit self, path: CallPath) {
  found = trend.judge(path.sizes, @min_growth) else return
  @add(Verdict {
    place: "path {path.words.join(" ")}",
    trend: found,
    sizes: path.sizes,
    paths: [path],
  })
}

fn Work.try_sum(edit self, place: Str, filled: Bool, is_there: fn(CallPath) -> Bool) {
  paths = @left.filter(path => {
    settled = path.sizes[trend.warm_up(path.sizes.size)..]
    is_there(path)
      and trend.is_filled(path.sizes, @min_growth) == filled
      and settled.min() != settled.max()
  })

  if paths.size < 2 { return }
  sizes = sum_of(paths)
  found = trend.judge(sizes, @min_growth) else return
  if found.shape != :steady { return }

  rise = Trend { shape: :filled_in_turn, bytes: sizes[sizes.size - 1] - sizes[0] }
  @add(Verdict { place, trend: if filled { rise } else { found }, sizes, paths })
}

// `at_line` is all of a line's paths, whether or not they're in a finding.
fn Work.try_buffer(edit self, place: Str, at_line: [CallPath]) {
  paths = at_line.filter(path => path.sizes.any(size => size >= @min_growth))
  if paths.size < 2 { return }

  sizes = sum_of(paths)
  for at in 0..sizes.size {
    if paths.count(path => path.sizes[at] >= @min_growth) > 1 { return }
  }

  if @found.any(each => each.trend.shape == :steady and at_line.has(each.paths[0])) { return }

  found = trend.judge(sizes, @min_growth) else return
  if found.shape.tier != :one_time { @add(Verdict { place, trend: found, sizes, paths }) }
}

fn sum_of(paths: [CallPath]) -> List<Size> {
  List<Size>.filled_by(paths[0].sizes.size, at => paths.sum(path => path.sizes[at]))
}

fn Work.add(edit self, verdict: Verdict) {
  @left.retain(path => not verdict.paths.has(path))
  @found.push(verdict)
}
