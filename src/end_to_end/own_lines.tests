// Blaming own lines, with --mine and --not-mine.
import system { FakeDisk, FakeEnv, FakeLog, FakeStdout }
import /src/loader { Loader }
import /src/main {
  FakeLoader, complaint, leak_and_cache, leakrank, leakrank_with, loaded, printed, report_on,
  save_series, slow_leak_and_cache,
}

with Env = FakeEnv.new(),
  Fs, Disk, FileInfo, FileControl = FakeDisk.new(),
  Log = FakeLog.new(),
  Stdout, Console = FakeStdout.new(),
  Loader = FakeLoader {}

test "--not-mine without --mine is refused" {
  save_series(slow_leak_and_cache, count: 6, first: 5)
  expect leakrank("snaps --not-mine lib/") == 2 and Stdout.out == ""
  expect complaint().contains("--not-mine needs a --mine")
}

test "an empty prefix is refused" {
  save_series(slow_leak_and_cache, count: 6, first: 5)
  option = each("--mine", "--not-mine")
  expect leakrank_with(["snaps", "--mine", "app/", option, ""]) == 2 and Stdout.out == ""
  expect complaint().contains(option) and complaint().contains("can't be empty")
}

test "a prefix that matches no file is named once, and so is the change on paths with no own line" {
  text = report_on(
    at => [
      ("lib/thread.py:1 lib/pool.py:2 lib/pool.py:3 lib/db.py:4", (at + 1) * 2000),
      ("app/main.py:1 lib/db.py:4", (at + 1) * 700),
    ],
    "--mine ap/ --mine app/ --mine main.py --mine ap/",
  )

  expect text == """
    12 snapshots, from 1.snap to 12.snap, by name.
    In each, the sizes by traceback add up to the totals by file.
    No file in the snapshots begins with ap/.
    No file in the snapshots begins with main.py.
    Call paths with no line of yours changed by +21.5 KiB.

    All traced memory  ▁▁▂▃▃▄▅▆▆▇██  2.6 KiB to 31.6 KiB
      on leaking paths   +29.0 KiB
      on unclear paths   +0 B
      on one-time paths  +0 B
      everywhere else    +0 B

    == Steady leaks ==

    1. lib/db.py:4 leaks about 2.0 KiB per snapshot
       ▁▁▂▃▃▄▅▆▆▇██  2.0 KiB to 23.4 KiB
       It rose in 11 of 11 intervals, and never fell.
       What it never gave back kept climbing after the warm-up, and hasn't leveled off.
       Call path, outermost first:
         lib/thread.py:1
         lib/pool.py:2
         lib/pool.py:3
         lib/db.py:4

    2. app/main.py:1 leaks about 700 B per snapshot
       ▁▁▂▃▃▄▅▆▆▇██  700 B to 8.2 KiB
       It rose in 11 of 11 intervals, and never fell.
       What it never gave back kept climbing after the warm-up, and hasn't leveled off.
       Call path, outermost first:
         app/main.py:1
         lib/db.py:4

    """
}

test "the notes on prefixes follow all the others, and take enough snapshots" {
  count = each(5, 6)
  save_series(at => leak_and_cache(100 - min(at, 1), 0), count, first: 0, depth_limit: 2)
  text = printed("snaps --mine src/ --not-mine lib/")
  lines = text.lines()
  if count == 5 {
    expect lines.size == 1 and lines[0].starts_with("Too few snapshots")
  } else {
    expect lines[4..8] == [
      "Call paths were cut to 2 frames. Give tracemalloc.start a larger number for more.",
      "No file in the snapshots begins with src/.",
      "Call paths with no line of yours changed by -1 B.",
      "",
    ]
  }
}

test "the longest prefix says whose a line is" {
  nested = "--mine app/venv/ours/ --mine app/ --not-mine app/venv/"
  text = report_on(
    at => [
      ("app/main.py:1 app/b.py:3 app/venv/ours/db.py:4 app/venv/json.py:30", (at + 1) * 700),
      ("app/main.py:2 tools/t.py:5", (at + 1) * 300),
      ("app/main.py:1 app/a.py:2 app/venv/json.py:9", (at + 1) * 110),
      ("app/main.py:1 app/a.py:2 app/venv/json.py:12", (at + 1) * 90),
      ("app/main.py:1 app/b.py:3 app/venv/json.py:9", (at + 1) * 80),
      ("app/main.py:1 app/b.py:3 app/venv/json.py:12", (at + 1) * 70),
    ],
    "{nested} --not-mine tools/ --mine tools/",
  )

  expect text == """
    12 snapshots, from 1.snap to 12.snap, by name.
    In each, the sizes by traceback add up to the totals by file.

    All traced memory  ▁▁▂▃▃▄▅▆▆▇██  1.3 KiB to 15.8 KiB
      on leaking paths   +14.5 KiB
      on unclear paths   +0 B
      on one-time paths  +0 B
      everywhere else    +0 B

    == Steady leaks ==

    1. app/venv/ours/db.py:4 leaks about 700 B per snapshot
       ▁▁▂▃▃▄▅▆▆▇██  700 B to 8.2 KiB
       It rose in 11 of 11 intervals, and never fell.
       What it never gave back kept climbing after the warm-up, and hasn't leveled off.
       Call path, outermost first:
         app/main.py:1
         app/b.py:3
         app/venv/ours/db.py:4
         app/venv/json.py:30

    2. app/main.py:2 leaks about 300 B per snapshot
       ▁▁▂▃▃▄▅▆▆▇██  300 B to 3.5 KiB
       It rose in 11 of 11 intervals, and never fell.
       What it never gave back kept climbing after the warm-up, and hasn't leveled off.
       Call path, outermost first:
         app/main.py:2
         tools/t.py:5

    3. app/a.py:2 leaks about 200 B per snapshot
       ▁▁▂▃▃▄▅▆▆▇██  200 B to 2.3 KiB
       It rose in 11 of 11 intervals, and never fell.
       What it never gave back kept climbing after the warm-up, and hasn't leveled off.
       It's the sum of 2 call paths. The busiest, outermost first:
         app/main.py:1
         app/a.py:2
         app/venv/json.py:9

    4. app/b.py:3 leaks about 150 B per snapshot
       ▁▁▂▃▃▄▅▆▆▇██  150 B to 1.8 KiB
       It rose in 11 of 11 intervals, and never fell.
       What it never gave back kept climbing after the warm-up, and hasn't leveled off.
       It's the sum of 2 call paths. The busiest, outermost first:
         app/main.py:1
         app/b.py:3
         app/venv/json.py:9

    """
}

test "a line that leaks through a library is one finding, with its whole pace" {
  copying = "lib/copy.py:146 lib/copy.py:231"
  serving = "app/main.py:6 lib/web.py:7 lib/web.py:8"
  text = report_on(
    at => [
      ("app/main.py:5 app/jobs.py:34 {copying} {copying}", (at + 1) * 3000),
      ("app/main.py:5 app/jobs.py:34 {copying}", (at + 1) * 2000),
      ("{serving} app/jobs.py:34 lib/copy.py:146 lib/copy.py:228", (at + 1) * 1000),
      ("app/main.py:5 app/jobs.py:34", (at + 1) * 100),
      ("{serving} app/jobs.py:40", (at + 1) * 4000),
      ("app/main.py:5 app/jobs.py:36 lib/xml.py:10 lib/xml.py:20", (at + 1) * 500),
    ],
    "--mine app/",
  )

  expect text == """
    12 snapshots, from 1.snap to 12.snap, by name.
    In each, the sizes by traceback add up to the totals by file.

    All traced memory  ▁▁▂▃▃▄▅▆▆▇██  10.4 KiB to 124.2 KiB
      on leaking paths   +113.9 KiB
      on unclear paths   +0 B
      on one-time paths  +0 B
      everywhere else    +0 B

    == Steady leaks ==

    1. app/jobs.py:34 leaks about 6.0 KiB per snapshot
       ▁▁▂▃▃▄▅▆▆▇██  6.0 KiB to 71.5 KiB
       It rose in 11 of 11 intervals, and never fell.
       What it never gave back kept climbing after the warm-up, and hasn't leveled off.
       It's the sum of 4 call paths. The busiest, outermost first:
         app/main.py:5
         app/jobs.py:34
         ... 3 frames of other code
         lib/copy.py:231

    2. app/jobs.py:40 leaks about 3.9 KiB per snapshot
       ▁▁▂▃▃▄▅▆▆▇██  3.9 KiB to 46.9 KiB
       It rose in 11 of 11 intervals, and never fell.
       What it never gave back kept climbing after the warm-up, and hasn't leveled off.
       Call path, outermost first:
         app/main.py:6
         lib/web.py:7
         lib/web.py:8
         app/jobs.py:40

    3. app/jobs.py:36 leaks about 500 B per snapshot
       ▁▁▂▃▃▄▅▆▆▇██  500 B to 5.9 KiB
       It rose in 11 of 11 intervals, and never fell.
       What it never gave back kept climbing after the warm-up, and hasn't leveled off.
       Call path, outermost first:
         app/main.py:5
         app/jobs.py:36
         lib/xml.py:10
         lib/xml.py:20

    """
}

test "a noisy path doesn't split the leaks at its own line" {
  noise = [500, 900, 100, 800, 200, 900, 300, 700, 100, 900, 400, 50]
  text = report_on(
    at => [
      ("app/main.py:1 app/api.py:7 lib/db.py:50", noise[at] * 1000),
      ("app/main.py:1 app/api.py:7 lib/db.py:10", (at + 1) * 2000),
      ("app/main.py:1 app/api.py:7 lib/db.py:11", (at + 1) * 1000),
    ],
    "--mine app/",
  )

  expect text == """
    12 snapshots, from 1.snap to 12.snap, by name.
    In each, the sizes by traceback add up to the totals by file.

    All traced memory  ▄█▁▇▂█▃▇▁█▄▁  491.2 KiB to 84.0 KiB, with a peak of 908.2 KiB
      on leaking paths   +32.2 KiB
      on unclear paths   +0 B
      on one-time paths  +0 B
      everywhere else    -439.5 KiB

    == Steady leaks ==

    1. app/api.py:7 leaks about 2.9 KiB per snapshot
       ▁▁▂▃▃▄▅▆▆▇██  2.9 KiB to 35.2 KiB
       It rose in 11 of 11 intervals, and never fell.
       What it never gave back kept climbing after the warm-up, and hasn't leveled off.
       It's the sum of 2 call paths. The busiest, outermost first:
         app/main.py:1
         app/api.py:7
         lib/db.py:10

    """
}

test "a buffer or a small leak that several own lines share is headed by the library's line" {
  text = report_on(
    at => [
      ("app/main.py:1 app/h.py:1 lib/db.py:4", (at + 1) * 3_000_000),
      ("app/main.py:1 app/h.py:{at % 3 + 1} lib/log.py:88", (at + 1) * 100_000),
      ("app/main.py:1 app/x.py:1 lib/text.py:6", (at + 1) * 100),
      ("app/main.py:1 app/x.py:2 lib/text.py:6", (at + 1) * 90),
    ],
    "--mine app/",
  )

  expect text == """
    12 snapshots, from 1.snap to 12.snap, by name.
    In each, the sizes by traceback add up to the totals by file.

    All traced memory  ▁▁▂▃▃▄▅▆▆▇██  3.0 MiB to 35.5 MiB
      on leaking paths   +32.5 MiB
      on unclear paths   +0 B
      on one-time paths  +0 B
      everywhere else    +0 B

    == Steady leaks ==

    1. app/h.py:1 leaks about 2.9 MiB per snapshot
       ▁▁▂▃▃▄▅▆▆▇██  2.9 MiB to 34.3 MiB
       It rose in 11 of 11 intervals, and never fell.
       What it never gave back kept climbing after the warm-up, and hasn't leveled off.
       Call path, outermost first:
         app/main.py:1
         app/h.py:1
         lib/db.py:4

    2. lib/log.py:88 leaks about 97.7 KiB per snapshot
       ▁▁▂▃▃▄▅▆▆▇██  97.7 KiB to 1.1 MiB
       It rose in 11 of 11 intervals, and never fell.
       What it never gave back kept climbing after the warm-up, and hasn't leveled off.
       It's the sum of 3 call paths. The busiest, outermost first:
         app/main.py:1
         app/h.py:3
         lib/log.py:88

    3. lib/text.py:6 leaks about 190 B per snapshot
       ▁▁▂▃▃▄▅▆▆▇██  190 B to 2.2 KiB
       It rose in 11 of 11 intervals, and never fell.
       What it never gave back kept climbing after the warm-up, and hasn't leveled off.
       It's the sum of 2 call paths. The busiest, outermost first:
         app/main.py:1
         app/x.py:1
         lib/text.py:6

    """
}

test "an own line's filled paths are one finding, apart from its leak" {
  importing = "app/main.py:20 lib/imp.py:1 lib/imp.py:2"
  text = report_on(at => {
    tables = List.filled_by(4, n => {
      bytes = loaded(at, 5 + n * 2, 1_000_000 + n * 1000)
      ("app/main.py:{n + 1} app/load.py:5 lib/json.py:353", bytes)
    })

    tables + [
      ("app/main.py:9 app/load.py:5 lib/json.py:353", (at + 1) * 500),
      ("{importing} lib/imp.py:3", loaded(at, 2, 200_000)),
      ("{importing} lib/mail.py:8", loaded(at, 3, 300_000)),
      ("app/main.py:20 lib/imp.py:4", loaded(at, 3, 600)),
    ]
  }, "--mine app/")

  expect text == """
    12 snapshots, from 1.snap to 12.snap, by name.
    In each, the sizes by traceback add up to the totals by file.

    All traced memory  ▁▁▁▁▃▃▅▅▇▇██  500 B to 4.3 MiB
      on leaking paths   +5.4 KiB
      on unclear paths   +3.8 MiB
      on one-time paths  +488.9 KiB
      everywhere else    +0 B

    == Steady leaks ==

    1. app/load.py:5 leaks about 500 B per snapshot
       ▁▁▂▃▃▄▅▆▆▇██  500 B to 5.9 KiB
       It rose in 11 of 11 intervals, and never fell.
       What it never gave back kept climbing after the warm-up, and hasn't leveled off.
       Call path, outermost first:
         app/main.py:9
         app/load.py:5
         lib/json.py:353

    == Unclear, and not accused ==

    2. app/load.py:5 rose by 3.8 MiB, on paths that each filled once
       ▁▁▁▁▂▂▄▄▆▆██  0 B to 3.8 MiB
       It rose in 4 of 11 intervals, and never fell.
       No path in it keeps growing, so it may be caches that filled in turn.
       It's the sum of 4 call paths. The busiest, outermost first:
         app/main.py:4
         app/load.py:5
         lib/json.py:353

    == One-time rises and spikes, not accused ==

    3. app/main.py:20 rose once, by 488.9 KiB
       ▁▄██████████  0 B to 488.9 KiB
       It rose in 2 of 11 intervals, and never fell.
       It was within a tenth of that by 3.snap, and then leveled off.
       It's the sum of 3 call paths. The busiest, outermost first:
         app/main.py:20
         ... 2 frames of other code
         lib/mail.py:8

    """
}

test "an own line's unclear paths are one finding, apart from its spike" {
  zipping = "lib/zip.py:1 lib/zip.py:2 lib/zip.py:3"
  text = report_on(
    at => [
      ("app/main.py:1 app/cache.py:14 lib/json.py:1", min(at + 1, 10) * 5000),
      ("app/main.py:2 app/cache.py:14 lib/json.py:2", min(at + 1, 10) * 3000),
      ("app/main.py:1 app/cache.py:14 {zipping}", if at == 5 { 900_000 } else { 0 }),
    ],
    "--mine app/",
  )

  expect text == """
    12 snapshots, from 1.snap to 12.snap, by name.
    In each, the sizes by traceback add up to the totals by file.
    The last two snapshots have the same sizes. If 12.snap is a copy, remove it: it makes leaks look paused.

    All traced memory  ▁▁▁▁▁█▁▁▁▁▁▁  7.8 KiB to 78.1 KiB, with a peak of 925.8 KiB
      on leaking paths   +0 B
      on unclear paths   +70.3 KiB
      on one-time paths  +0 B
      everywhere else    +0 B

    No steady leak was found.

    == Unclear, and not accused ==

    1. app/cache.py:14 kept 46.9 KiB after the warm-up, and then paused
       ▁▁▂▃▄▅▆▇████  7.8 KiB to 78.1 KiB
       It rose in 9 of 11 intervals, and never fell.
       It ends in its longest pause, so it may be a cache that has just filled.
       It's the sum of 2 call paths. The busiest, outermost first:
         app/main.py:1
         app/cache.py:14
         lib/json.py:1

    == One-time rises and spikes, not accused ==

    2. app/cache.py:14 spiked by 878.9 KiB
       ▁▁▁▁▁█▁▁▁▁▁▁  0 B to 0 B, with a peak of 878.9 KiB
       It rose in 1 of 11 intervals, and fell in 1.
       It peaked at 6.snap, and has given back 878.9 KiB.
       Call path, outermost first:
         app/main.py:1
         app/cache.py:14
         ... 2 frames of other code
         lib/zip.py:3

    """
}
