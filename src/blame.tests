import random
import ./plain { CallPath }
import ./planted { history_of, path_text }

// Returns a line for each finding among 12 snapshots, in the order of their rank.
fn findings(
  paths_at: fn(Int) -> List<(Text, Int)>,
  prefixes: Prefixes = Prefixes {},
) -> List<Text> {
  history = history_of(12, paths_at)
  rank(history, 1000, prefixes).map(finding => {
    place = match finding.place {
      :one_path(node) => path_text(history.tree.path(node))
      :shared_line(spread) => "{spread.paths} like {path_text(history.tree.path(spread.busiest))}"
      :one_buffer(spread) =>
        "{spread.paths} in turn like {path_text(history.tree.path(spread.busiest))}"
      :own_line(spread) =>
        "{spread.paths} at an own line like {path_text(history.tree.path(spread.busiest))}"
      :beneath(node, spread) => "{spread.paths} beneath [{path_text(history.tree.path(node))}]"
    }

    "{finding.trend.shape.name} {finding.trend.bytes}: {place}"
  })
}

const app_is_own = Prefixes { own: ["app"] }

// Four caches that fill in turn after the warm-up. `path` is given each one's number.
fn in_turn(at: Int, bytes: Int, path: fn(Int) -> Text) -> List<(Text, Int)> {
  List.filled_by(4, n => (path(n), if at >= 4 + n * 2 { bytes } else { 0 }))
}

// A buffer that gains 2000 bytes in each interval, and moves to a new caller each time.
fn moving_buffer(at: Int) -> (Text, Int) { ("main h{at} audit", (at + 1) * 2000) }

// Few names, so that paths often share callers and lines.
type Name = a | b | c

data Growth { caller: Name?, line: Name, start: u8, steps: [u8; 8] }

fn Growth.path(self) -> Text { "main {@caller?.name else ""} {@line.name}" }

fn Growth.size(self, at: Int) -> Int { @steps[..at].sum(step => Int(step)) + @start }

type Position = Int where 1 <= it <= 11

// The ways to fill once in 12 snapshots. The last third begins at position 7.
type Filling =
  | jump(Position)
  | two_jumps(Position, Position)
  | ramp(full: Position)  // It's level for the last third.
  | wobbling(full: Position)  // It's never quite level, but by itself it "rose once".
  | churning(full: Position, noise: [u8; 12])  // It jumps, and then goes up and down in turn.

data Cache { caller: Name?, line: Name, filling: Filling, scale: Scale, start: u8 }

// On either side of what's large enough to list alone.
table Scale | bytes: Int {
  small     | 400
  large     | 5000
  huge      | 1 << 40
}

fn Cache.size(self, at: Int) -> Int {
  step = @scale.bytes
  @start + match @filling {
    :jump(when) => if at >= when { step } else { 0 }
    :two_jumps(first, second) => [first, second].count(when => at >= when) * step
    :ramp(full) => min(at, min(full, 7)) * step
    :wobbling(full) => min(at, min(full, 7)) * (step + 1000) + at
    :churning(full, noise) => {
      swing = step * (at % 2 * 256 + noise[at]) / 1100
      if at >= max(full, 4) { step + swing } else { 0 }
    }
  }
}

// A path that leaks at a pace, with some noise. The pace may be too slow to list it alone.
data Drip { caller: Name?, line: Name, pace: u8, noise: [Bool; 12] }

fn Drip.size(self, at: Int) -> Int {
  at * @pace + if @noise[at] { 20 } else { 0 }
}

// The ranking
// -----------

test "a slow leak outranks a huge cache and a huge spike" {
  expect findings(at => [
    ("main cache", min(at, 4) * 1_000_000),
    ("main export", if at == 7 { 9_000_000 } else { 0 }),
    ("main serve slow", at * 200),
    ("main serve fast", at * 900),
    ("main config", 50_000),
  ])
    == [
      "steady 7200: main serve fast",
      "steady 1600: main serve slow",
      "spike 9000000: main export",
      "rose_once 4000000: main cache",
    ]
}

test "leaks are ranked by pace, and not by size or by their warm-up" {
  expect findings(at => [
    ("large", 9_000_000 + at * 200),
    ("warm", min(at, 3) * 1_000_000 + at * 300),
    ("fast", at * 400),
  ]) == ["steady 3200: fast", "steady 2400: warm", "steady 1600: large"]
}

test "a slow leak outranks a cache that has only just filled" {
  expect findings(at => [("cache", min(at, 10) * 1_000_000), ("leak", at * 200)])
    == ["steady 1600: leak", "stalled 7000000: cache"]
}

test "a sum of filled paths is ranked by its whole rise, among the other unclear findings" {
  expect findings(at => {
    in_turn(at, 5000, n => "main a{n} decode") + [
      ("main early decode", min(at, 1) * 9000 + if at >= 5 { 10 } else { 0 }),
      ("main larger", min(at, 10) * 5000),
      ("main smaller", min(at, 10) * 4000),
    ]
  })
    == [
      "stalled 35000: main larger",
      "filled_in_turn 29010: 5 like main a0 decode",
      "stalled 28000: main smaller",
    ]
}

// Where the blame goes
// --------------------

test "a leak is blamed once, on its own line and not on its callers" {
  expect findings(at => [("a", 10), ("a b", 10), ("a b c", 10), ("a b c d", at * 500)])
    == ["steady 4000: a b c d"]
}

test "a caller that leaks too is blamed only for its own bytes" {
  expect findings(at => [("a b", at * 300), ("a b c", at * 500)])
    == ["steady 4000: a b c", "steady 2400: a b"]
}

test "a helper's leaking caller is told from its innocent one" {
  expect findings(at => [("main good helper", 9000), ("main bad helper", at * 500)])
    == ["steady 4000: main bad helper"]
}

test "small leaks are blamed together on their nearest caller, without its cache" {
  expect findings(at => [
    ("main serve parse a", at * 70),
    ("main serve parse b", at * 80),
    ("main serve parse cache", min(at, 5) * 10_000),
    ("main serve parse constant", 10_000),
    ("main serve other", at * 10),
  ]) == ["steady 1200: 2 beneath [main serve parse]", "rose_once 50000: main serve parse cache"]
}

test "a caller isn't blamed for a callee's leak on top of a little growth of its own" {
  expect findings(at => [("main a", at * 10), ("main b", at * 10), ("main leak", at * 500)])
    == ["steady 4000: main leak"]
}

test "small leaks with no caller in common are still found" {
  expect findings(at => [("a", at * 70), ("b", at * 80)]) == ["steady 1200: 2 beneath []"]
}

test "if every path only leaks, the findings hold each byte exactly once" (paths: List<Growth>) {
  history = history_of(8, at => paths.map(path => (path.path(), path.size(at) + at * 2000)))
  ranked = rank(history, 1)
  for at in 0..8 {
    expect ranked.sum(finding => finding.sizes[at]) == paths.sum(path => path.size(at) + at * 2000)
  }
}

test "a finding never holds more than its place does" (paths: List<Growth>, min_growth: u8) {
  history = history_of(8, at => paths.map(path => (path.path(), path.size(at))))
  ranked = rank(history, Int(min_growth) * 4 + 1)
  expect ranked.sum(finding => finding.sizes[7]) <= paths.sum(path => path.size(7))
  for finding in ranked {
    held = paths.filter(path => {
      words = path.path().words().list().join(" ")
      match finding.place {
        :one_path(node) => words == path_text(history.tree.path(node))
        :shared_line(spread) | :one_buffer(spread) =>
          path_text(history.tree.path(spread.busiest)).ends_with(path.line.name)
        :own_line(_) => panic("no path has an own line")
        :beneath(node, _) => words.starts_with(path_text(history.tree.path(node)))
      }
    })

    expect finding.sizes[7] <= held.sum(path => path.size(7))
  }
}

// The busiest path
// ----------------

test "a cache that shares a leaking line isn't shown as the busiest path" {
  expect findings(at => [
    ("main a helper", at * 70),
    ("main b helper", at * 80),
    ("main cache helper", if at > 5 { 900_000 } else { 0 }),
  ])[0].ends_with("like main b helper")
}

test "a path that isn't filled, but mostly jumped, isn't shown as the busiest" {
  // With a first size of 0 it has jumped, and so is filled.
  (first, expected) = each((500, "steady 1280: 3"), (0, "steady 1200: 2"))
  expect findings(at => [
    ("main a helper", at * 70),
    ("main b helper", at * 80),
    ("main jump helper", at * 10 + if at > 5 { 800 } else if at == 0 { first } else { 0 }),
  ]) == ["{expected} like main b helper"]
}

test "only a tie for the busiest path goes to the larger last size less first" {
  is_reversed = each(false, true)
  (late, busiest) = each((0, "large"), (10, "small"))
  expect findings(at => {
    paths: List<(Text, Int)> = [
      ("app small", 90_000 + min(at, 1) * 2000 + if at >= 6 { late } else { 0 }),
      ("app large", min(at, 1) * 9000),
    ]

    if is_reversed { paths.reversed() } else { paths }
  }, app_is_own) == ["rose_once {11_000 + late}: 2 at an own line like app {busiest}"]
}

// Filled paths
// ------------

test "a line that leaks through many rare callers is one finding, and is unclear" {
  expect findings(at => {
    List.filled_by(8, caller => ("main h{caller} audit", if at > 3 + caller { 5000 } else { 0 }))
  }) == ["filled_in_turn 40000: 8 like main h0 audit"]
}

test "caches that fill in turn don't add up to a leak in their caller" {
  expect findings(at => {
    List.filled_by(11, cache => ("main cache{cache}", if at > cache { 5000 } else { 0 }))
  }).all(line => line.starts_with("rose_once"))
}

test "a cache that was full by the end of the warm-up stays out of its line's sum" {
  expect findings(at => {
    in_turn(at, 5000, n => "main a{n} decode") + [("main early decode", min(at, 3) * 9000)]
  }) == ["filled_in_turn 20000: 4 like main a0 decode", "rose_once 27000: main early decode"]
}

test "one caller can have a spread leak, a sum of small caches and a large cache" {
  expect findings(at => {
    in_turn(at, 400, n => "main serve small{n}") + [
      ("main serve a", at * 70),
      ("main serve b", at * 80),
      ("main serve large", if at >= 6 { 1000 } else { 0 }),
    ]
  })
    == [
      "steady 1200: 2 beneath [main serve]",
      "filled_in_turn 1600: 4 beneath [main serve]",
      "rose_once 1000: main serve large",
    ]
}

test "small caches don't lift growth that's too small into a leak" {
  line = each("same", "other")
  expect findings(at => {
    in_turn(at, 200, n => "main a{n} {line}") + [("main b same", at * 50), ("main c same", at * 50)]
  }).is_empty()
}

test "caches that each fill once change no accusation, and rank below them all" (
  drips: List<Drip>,
  caches: List<Cache>,
) {
  // The numbers keep the paths apart, though they share callers and lines.
  ranked = [0, caches.size].map(count => findings(at => {
    var paths: List<(Text, Int)> = [("main slow_leak", at * 125)]
    for n, drip in drips {
      paths.push(("main {drip.caller?.name else ""} drip{n} {drip.line.name}", drip.size(at)))
    }

    for n, cache in caches[..count] {
      paths.push(("main {cache.caller?.name else ""} cache{n} {cache.line.name}", cache.size(at)))
    }

    paths
  }))

  leaks = ranked[0].filter(line => line.starts_with("steady"))
  expect leaks.has("steady 1000: main slow_leak")
  expect ranked[1].first_items(leaks.size) == leaks
  expect ranked[1].count(line => line.starts_with("steady")) == leaks.size
}

// Buffers
// -------

test "a buffer that leaks evenly is accused at its line, whoever adds to it" (callers: [u8; 12]) {
  handlers = each(1, 2, 8, 256)
  expect findings(at => [("main h{Int(callers[at]) % handlers} audit", (at + 1) * 2000)])
    .any(line => line.starts_with("steady") and line.ends_with(" audit"))
}

test "paths aren't one buffer if one of them, or a sum at their line, is accused already" {
  expect findings(at => [
    (if at < 2 { "main early audit" } else { "main a audit" }, (at + 1) * 2000),
  ]) == ["steady 16000: main a audit", "spike 2000: main early audit"]
  expect findings(at => [
    (if at < 2 { "main early audit" } else { "main h{at % 2} audit" }, (at + 1) * 2000),
  ]) == ["steady 16000: 2 like main h1 audit", "spike 2000: main early audit"]
}

test "a buffer doesn't hide the small leaks at its line" {
  expect findings(at => [moving_buffer(at), ("main a audit", at * 70), ("main b audit", at * 80)])
    == ["steady 16000: 12 in turn like main h11 audit", "steady 1200: 2 beneath [main]"]
}

test "a buffer leaves its line's small paths to be summed as before" {
  expect findings(at => in_turn(at, 400, n => "main small{n} audit") + [moving_buffer(at)]) == [
    "steady 16000: 12 in turn like main h11 audit",
    "filled_in_turn 1600: 4 like main small0 audit",
  ]
}

// Own lines
// ---------

test "with --mine and too few snapshots, there are no findings" {
  history = history_of(each(0..6), at => [("app a", at * 9000), ("app b", min(at, 1) * 9000)])
  expect rank(history, 1000, app_is_own).is_empty()
}

test "a buffer is accused whichever own lines add to it" (callers: [u8; 12]) {
  handlers = each(1, 2, 8, 256)
  expect findings(at => {
    line = Int(callers[at]) % handlers
    [("app:{line} audit", (at + 1) * 2000), ("app:{line} noise", at % 3 * 900_000)]
  }, app_is_own).any(line => line.starts_with("steady") and line.ends_with(" audit"))
}

test "an accusation at a line whose large paths take turns is kept out of its own line's" {
  expect findings(
    at => [
      (if at < 2 { "early audit" } else { "app audit" }, (at + 1) * 2000),
      ("app a", at * 70),
      ("app b", at * 80),
    ],
    app_is_own,
  )
    == [
      "steady 16000: app audit",
      "steady 1200: 2 at an own line like app b",
      "spike 2000: early audit",
    ]
}

test "an own line's filled paths aren't one finding if together they spike" {
  expect findings(
    at => [
      ("app cache", min(at, 1) * 5000),
      ("app export", if at == 5 { 90_000 } else { min(at, 1) * 10 }),
    ],
    app_is_own,
  ) == ["spike 89990: app export", "rose_once 5000: app cache"]
}

test "unclear paths whose sum isn't unclear are listed alone" {
  // Their sum is steady, and the noise keeps their own line from being accused.
  expect findings(
    at => [
      ("app early", min(at, 8) * 2000),
      ("app late", max(at - 8, 0) * 2000),
      ("app noise", at % 3 * 900_000),
    ],
    app_is_own,
  ) == ["stalled 10000: app early", "recent 6000: app late"]
}

test "caches that each fill once don't join or outrank a slow leak at their own line" (
  caches: List<Cache>,
) {
  ranked = findings(at => {
    var paths: List<(Text, Int)> = [("app seep", at * 60), ("app drip", at * 65)]
    for n, cache in caches {
      paths.push(("app cache{n} {cache.line.name}", cache.size(at)))
    }

    paths
  }, app_is_own)

  expect ranked[0] == "steady 1000: 2 at an own line like app drip"
  expect ranked.count(line => line.starts_with("steady")) == 1
}

// Drawn services, compared with the plain version
// -----------------------------------------------

// Returns a series that drips, fills, spikes, shrinks or wobbles, and is often too small to list
// alone.
fn drawn_sizes(edit rng: random.Rng, snapshots: Size) -> List<Size> {
  kind = rng.below(8)
  scale = [30, 60, 120, 600][rng.below(4)]
  when = rng.below(snapshots)
  List<Size>.filled_by(snapshots, at => match kind {
    0 | 1 => at * scale
    2 => at * scale + rng.below(scale * 2)
    3 | 4 => if at >= when { scale * 6 } else { 0 }
    5 => min(at, when) * scale
    6 => if at == when { scale * 6 } else { scale }
    else => (snapshots - at) * scale / 3 + rng.below(scale)
  })
}

// Returns the paths of a buffer that moves between its callers, and may leave a little with each.
fn drawn_buffer(edit rng: random.Rng, snapshots: Size) -> List<CallPath> {
  sizes = drawn_sizes(edit rng, snapshots)
  line = "line{rng.below(12)}"
  left_behind: Size = [0, 64][rng.below(2)]
  var paths = List<CallPath>.filled_by(2 + rng.below(6), handler => CallPath {
    words: ["caller{rng.below(2)}", "handler{handler}", line],
    sizes: List.filled(snapshots, left_behind),
  })

  for at, size in sizes { paths[rng.below(paths.size)].sizes[at] = size * 10 }
  paths
}

// Each of these prefixes matches just one word of a drawn service.
const drawn_prefixes = [
  Prefixes { own: ["caller0"] },
  Prefixes { own: ["caller0", "caller1"] },
  Prefixes { own: ["caller1", "handler0", "handler1", "line2", "line3"] },
  Prefixes { own: ["line4"] },
]

// Ranks a drawn service, compares that with the plain version, and returns the kinds of finding.
fn agrees_with_plain(seed: Int, prefixes: Prefixes = Prefixes {}) -> List<Text> {
  var rng = random.new(seed), paths = List<CallPath>()
  snapshots: Size = 6 + rng.below(10)
  for _ in 0..rng.below(40) {
    var words = List<Text>.filled_by(rng.below(4), _ => "caller{rng.below(2)}")
    words.push(if rng.below(4) == 0 { "caller{rng.below(2)}" } else { "line{rng.below(8)}" })
    sizes = drawn_sizes(edit rng, snapshots)
    if paths.all(path => path.words != words) { paths.push(CallPath { words, sizes }) }
  }

  for _ in 0..rng.below(3) {
    for drawn in drawn_buffer(edit rng, snapshots) {
      if paths.all(path => path.words != drawn.words) { paths.push(drawn) }
    }
  }

  history =
    history_of(snapshots, at => paths.map(path => (path.words.join(" "), Int(path.sizes[at]))))
  ranked = rank(history, 1000, prefixes)
  var verdicts = plain.verdicts(paths, 1000, prefixes.own.map(word => "{word}"))
  var kinds = List<Text>()
  for finding in ranked {
    (place, spread) = match finding.place {
      :one_path(node) =>
        ("path {path_text(history.tree.path(node))}", Spread { paths: 1, busiest: node })
      :shared_line(spread) =>
        ("line {path_text(history.tree.path(spread.busiest).last_items(1))}", spread)
      :one_buffer(spread) =>
        ("buffer {path_text(history.tree.path(spread.busiest).last_items(1))}", spread)
      :own_line(spread) => {
        line = history.own_line(finding.paths[0], prefixes) else panic("it has an own line")
        ("own {line.file}", spread)
      }
      :beneath(node, spread) => ("beneath {path_text(history.tree.path(node))}", spread)
    }

    at = verdicts.find_where(each => each.place == place and each.trend == finding.trend)
      else panic("the plain version has no {finding.trend.shape.name} at {place}")
    verdict = verdicts.remove(at)
    expect finding.sizes == verdict.sizes and spread.paths == verdict.paths.size
    expect finding.paths.map(path => path_text(history.tree.path(history.ends[path]))).sorted()
      == verdict.paths.map(path => path.words.join(" ")).sorted()

    shown = path_text(history.tree.path(spread.busiest))
    expect verdict.paths.first_where(path => path.words.join(" ") == shown) is some(busiest)
      and verdict.paths.all(path => trend.kept(path.sizes) <= trend.kept(busiest.sizes))
    kinds.push("{place.cut(' ').0} {finding.trend.shape.tier.name}")
  }

  expect verdicts.is_empty()
  expect ranked.map(each => (Int(each.trend.shape.tier), -each.trend.bytes)).is_sorted()
  kinds
}

test "the findings are the plain version's" (seed: u32) { _ = agrees_with_plain(seed) }

test "the drawn services have every kind of finding, at every kind of place" {
  set_time_limit(120s)
  var kinds = Set<Text>()
  for seed in 0..400 { kinds.extend(agrees_with_plain(seed)) }
  expect kinds.keys().sorted() == [
    "beneath leak", "beneath unclear", "buffer leak", "buffer unclear", "line leak", "line unclear",
    "path leak", "path one_time", "path unclear",
  ]
}

test "with --mine, the findings are the plain version's too" (seed: u32) {
  for prefixes in drawn_prefixes { _ = agrees_with_plain(seed, prefixes) }
}

test "with --mine, the drawn services have every kind of finding too" {
  set_time_limit(120s)
  var kinds = Set<Text>()
  for seed in 0..400 {
    kinds.extend(agrees_with_plain(seed, drawn_prefixes[seed % 4]))
  }

  expect kinds.keys().sorted() == [
    "beneath leak", "beneath unclear", "buffer leak", "buffer unclear", "line leak", "line unclear",
    "own leak", "own one_time", "own unclear", "path leak", "path one_time", "path unclear",
  ]
}
