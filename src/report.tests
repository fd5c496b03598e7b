import system { FileTime }
import ./blame
import ./planted { history_of }

fn listing_of(count: Size, left_out: List<Text> = []) -> Listing {
  Listing {
    snapshots: List.filled_by(count, at => Entry {
      name: "s{at}",
      modified: FileTime.from_seconds(at),
    }),
    skipped: 0,
    left_out,
    order: :by_name,
  }
}

fn report(
  count: Size,
  paths_at: fn(Int) -> List<(Text, Int)>,
  prefixes: Prefixes = Prefixes {},
) -> Text {
  history = history_of(count, paths_at)
  write(listing_of(count), history, blame.rank(history, 1000, prefixes), 2, prefixes)
}

test "with no growth, the report says that it found no leak" {
  expect report(9, _ => [("main", 5000)]).ends_with("\n\nNo steady leak was found.\n")
}

test "each tier is cut to the top few, and ranks count the ones that aren't shown" {
  text =
    report(9, at => [("a", at * 900), ("b", at * 800), ("c", at * 700), ("d", min(at, 1) * 5000)])
  expect text.lines().filter(line => line.get(1) == '.' or line.starts_with("And")) == [
    "1. a:1 leaks about 900 B per snapshot",
    "2. b:1 leaks about 800 B per snapshot",
    "And 1 more, which a larger --top shows.",
    "4. d:1 rose once, by 4.9 KiB",
  ]
}

test "a spread leak names its caller, and shows its busiest path" {
  text = report(9, at => [("main a", at * 90), ("main b", at * 110)])
  expect text.contains("1. Code beneath main:1 leaks about 200 B per snapshot\n")
  expect text.ends_with("2 call paths. The busiest, outermost first:\n     main:1\n     b:1\n")
  expect report(9, at => [("a", at * 90), ("b", at * 110)]).contains("no caller in common leaks")
  expect report(9, at => [("a x", at * 90), ("b x", at * 110)]).contains("1. x:1 leaks")
}

test "a leak behind a large warm-up gets a second chart" {
  expect report(9, at => [("a", min(at, 1) * 1_000_000 + at * 1024)])
    .contains("   ▁▂▃▄▆▇█  978.6 KiB to 984.6 KiB, after the warm-up\n")
}

test "a chart's caption gives a peak that its ends don't show" {
  expect chart_line([0, 2048, 10]) == "▁█▁  0 B to 10 B, with a peak of 2.0 KiB"
}

test "every file that's left out is named or counted, however few the snapshots" {
  count = each(0, 9)
  listing = listing_of(count, left_out: ["a", "b", "c", "d", "e"])
  expect write(listing, history_of(count, _ => []), [], 2, Prefixes {})
    .contains("\nLeft out: a, b, c and 2 more.\n")
}

test "a large count of skipped snapshots has no comma, like the count of the series" {
  listing = Listing { ..listing_of(1209), skipped: 1200 }
  expect write(listing, history_of(9, _ => []), [], 2, Prefixes {})
    .contains("\nSkipped 1200 snapshots before s1200.\n")
}

test "everywhere else has what no finding does, even if --top hides the finding" {
  text = report(9, at => [
    ("a", at * 9000),
    ("b", at * 8000),
    ("hidden", at * 7000),
    ("stalled", min(at, 7) * 1024),
    ("cache", min(at, 1) * 2048),
    ("shrinking", 900 - at * 100),
    ("drip", at * 10),
  ])

  expect text.lines()[4..8] == [
    "  on leaking paths   +187.5 KiB",
    "  on unclear paths   +7.0 KiB",
    "  on one-time paths  +2.0 KiB",
    "  everywhere else    -720 B",
  ]
}

test "findings are shown under their own titles, in the order of their rank" {
  text = report(9, at => [
    ("small_cache", min(at, 1) * 2048),
    ("small_stall", min(at, 7) * 1024),
    ("slow", at * 200),
    ("spike", if at == 4 { 1 << 20 } else { 0 }),
    ("large_stall", min(at, 7) * 4096),
    ("tiny_cache", min(at, 1) * 1024),
    ("fast", at * 300),
  ])

  expect text.lines()[8..].filter(line => not line.is_empty() and not line.starts_with(" ")) == [
    "== Steady leaks ==",
    "1. fast:1 leaks about 300 B per snapshot",
    "2. slow:1 leaks about 200 B per snapshot",
    "== Unclear, and not accused ==",
    "3. large_stall:1 kept 20.0 KiB after the warm-up, and then paused",
    "4. small_stall:1 kept 5.0 KiB after the warm-up, and then paused",
    "== One-time rises and spikes, not accused ==",
    "5. spike:1 spiked by 1.0 MiB",
    "6. small_cache:1 rose once, by 2.0 KiB",
    "And 1 more, which a larger --top shows.",
  ]
}

test "the same total on different paths, or an earlier repeat, isn't taken for a copy" {
  expect not report(9, at => [("a x", at), ("b x", 8 - at)]).contains("copy")
  expect not report(9, at => [(if at == 8 { "a" } else { "b" }, 500)]).contains("copy")
  expect not report(9, at => [("a", at / 2 * 500)]).contains("copy")
}

const app_is_own = Prefixes { own: ["app"] }

test "a sum is headed by an own line only if all of its paths have it" {
  (other, heading) = each(
    ("main app:1 b", "app:1"),
    ("main app:2 b", "Code beneath main:1"),
    ("main b", "Code beneath main:1"),
    ("main app:1 app:2 b", "Code beneath app:1"),
    ("main app:2 a", "a:1"),
  )

  expect report(9, at => [("main app:1 a", at * 110), (other, at * 90)], app_is_own)
    .contains("\n1. {heading} leaks about 200 B per snapshot\n")
}

test "two or more frames between the own line and the last frame become one line" {
  (path, shown) = each(
    ("a b c app", "a:1, b:1, c:1, app:1"),
    ("app z", "app:1, z:1"),
    ("app a z", "app:1, a:1, z:1"),
    ("app a b z", "app:1, ... 2 frames of other code, z:1"),
    ("app a b app a b c z", "app:1, a:1, b:1, app:1, ... 3 frames of other code, z:1"),
    ("a b c z", "a:1, b:1, c:1, z:1"),
  )

  frames = path.words().map(file => Frame { file, line: 1 })
  expect path_lines(frames, app_is_own).join(", ") == shown
}

test "changes on paths with no own line that add up to 0 get no note" {
  expect not report(9, at => [("a", at), ("b", 8 - at), ("app", at)], app_is_own).contains("yours")
}
