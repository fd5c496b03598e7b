import random

fn told(sizes: [Size]) -> List<Text> {
  found = trend.judge(sizes, 1) else panic("the series stands out")
  [headline(found, sizes.size)] + describe(found, sizes, at => "s{at}")
}

test "a leak's pace leaves out its warm-up" {
  expect told([0, 90_000, 92_048, 94_096, 96_144, 98_192])[..2]
    == ["leaks about 2.0 KiB per snapshot", "It rose in 5 of 5 intervals, and never fell."]
}

test "a pace of less than a byte isn't rounded to nothing" {
  expect told(List<Size>.filled_by(12, at => (at + 1) / 2))[0] == "leaks about 4 B in 8 snapshots"
}

test "a cache's description says when it filled" {
  expect told([0, 500, 950, 1000, 990, 1000, 1000]) == [
    "rose once, by 1000 B",
    "It rose in 4 of 6 intervals, and fell in 1.",
    "It was within a tenth of that by s2, and then leveled off.",
  ]
}

test "a cache that dipped is dated from its first arrival, unless it had fallen far" {
  expect told([0, 0, 0, 1000, 800, 1000, 1000])[2].contains(" by s3, ")
  expect told([0, 2000, 0, 2000, 899, 1000, 1000])[2].contains(" by s5, ")
  expect told([0, 1000, 0, 1000, 1000, 899, 1000])[2].contains("too early")
}

test "a jump at the very end isn't said to have leveled off" {
  expect told([0, 0, 0, 0, 0, 700])[2].contains("too early")
}

test "a spike's description says when it peaked" {
  expect told([0, 0, 0, 900, 100, 100])[2] == "It peaked at s3, and has given back 800 B."
}

test "an unclear finding says why it isn't accused, and is never said to leak" {
  cases: List<(List<Size>, Str, Str)> = [
    ([0, 100, 200, 300, 400, 500, 600, 700, 800, 800], "and then paused", "longest pause"),
    ([0, 300, 540, 730, 880, 1000, 1090, 1160, 1210, 1250], "is slowing down", "gained less"),
    ([0, 0, 0, 0, 0, 0, 0, 100, 200, 300], "most of it lately", "for long enough"),
    ([0, 100, 200, 420, 400, 500, 660], "with setbacks", "rule out chance"),
    ([0, 100, 100, 300, 300, 300, 700, 700, 700, 700], "in separate steps", "between steps"),
  ]

  (sizes, ending, reason) = cases[each(0..cases.size)]
  lines = told(sizes)
  expect lines[0].ends_with(ending) and not lines[0].contains("leak") and lines[2].contains(reason)
}

test "whatever came before, a last third that keeps rising hasn't leveled off" (seed: u32) {
  var rng = random.new(seed), sizes: List<Size> = [10_000]
  count = 6 + rng.below(30)
  for at in 1..count {
    steps = if at < count - count / 3 { [-200, 0, 30, 9000] } else { [1, 5, 30, 700] }
    sizes.push(sizes[at - 1] + steps[rng.below(4)])
  }

  expect trend.judge(sizes, 1) is none or not told(sizes)[2].contains("and then leveled off")
}
