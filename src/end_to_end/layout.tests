// What a whole report looks like, and the options that limit it.
import io
import system { FakeDisk, FakeEnv, FakeLog, FakeStdout }
import /src/loader { Loader }
import /src/main {
  FakeLoader, leak_and_cache, leakrank, loaded, report_on, save_series, slow_leak_and_cache,
}

with Env = FakeEnv.new(),
  Fs, Disk, FileInfo, FileControl = FakeDisk.new(),
  Log = FakeLog.new(),
  Stdout, Console = FakeStdout.new(),
  Loader = FakeLoader {}

test "the report ranks a slow leak above a cache" {
  save_series(slow_leak_and_cache, count: 8, first: 5)
  Fs.files["snaps/notes.txt"] = []
  expect leakrank("snaps --suffix .snap") == 0
  expect Stdout.out == """
    8 snapshots, from 5.snap to 12.snap, by name.
    In each, the sizes by traceback add up to the totals by file.
    Left out: notes.txt.
    With under 9 snapshots, noise can pass for a leak.

    All traced memory  ▁▄██████  0 B to 2.0 MiB
      on leaking paths   +7.0 KiB
      on unclear paths   +0 B
      on one-time paths  +2.0 MiB
      everywhere else    +0 B

    == Steady leaks ==

    1. leak.py:2 leaks about 1.0 KiB per snapshot
       ▁▂▃▄▅▆▇█  0 B to 7.0 KiB
       It rose in 7 of 7 intervals, and never fell.
       What it never gave back kept climbing after the warm-up, and hasn't leveled off.
       Call path, outermost first:
         app.py:1
         leak.py:2

    == One-time rises and spikes, not accused ==

    2. cache.py:3 rose once, by 2.0 MiB
       ▁▄██████  0 B to 2.0 MiB
       It rose in 2 of 7 intervals, and never fell.
       It was within a tenth of that by 7.snap, and then leveled off.
       Call path, outermost first:
         app.py:1
         cache.py:3

    """
}

test "with too few snapshots, the program says so and accuses nothing" {
  count = each(0..6)
  io.make_folders("snaps")
  save_series(slow_leak_and_cache, count: count, first: 5)
  expect leakrank("snaps") == 0
  expect Stdout.out
    == "Too few snapshots to show a trend: found {count}, and at least 6 are needed. Nothing is accused.\n"
}

test "--min-growth hides a small leak" {
  save_series(slow_leak_and_cache, count: 6, first: 5)
  expect leakrank("snaps --min-growth 5000") == 0 and Stdout.out.contains("No steady leak")
}

test "--top limits how many findings of a kind are shown" {
  save_series(at => leak_and_cache(at * 1024, at * 2048), count: 6, first: 0)
  expect leakrank("snaps --top 1") == 0 and Stdout.out.contains("\n1. cache.py:3 leaks")
  expect Stdout.out.contains("\nAnd 1 more,") and not Stdout.out.contains("leak.py")
}

test "--top cuts each kind of finding, and the ranks count those that it hides" {
  text = report_on(
    at => [
      ("main.py:1 a.py:1", at * 900),
      ("main.py:2 b.py:2", at * 700),
      ("main.py:3 c.py:3", at * 300),
      ("main.py:4 d.py:4", min(at, 10) * 5000),
      ("main.py:5 e.py:5", min(at, 10) * 3000),
      ("main.py:6 f.py:6", loaded(at, 3, 80_000)),
      ("main.py:7 g.py:7", if at == 6 { 40_000 } else { 0 }),
    ],
    "--top 1",
  )

  expect text == """
    12 snapshots, from 1.snap to 12.snap, by name.
    In each, the sizes by traceback add up to the totals by file.

    All traced memory  ▁▁▅▅▆▆█▇████  0 B to 176.7 KiB
      on leaking paths   +20.4 KiB
      on unclear paths   +78.1 KiB
      on one-time paths  +78.1 KiB
      everywhere else    +0 B

    == Steady leaks ==

    1. a.py:1 leaks about 900 B per snapshot
       ▁▁▂▃▃▄▅▆▆▇██  0 B to 9.7 KiB
       It rose in 11 of 11 intervals, and never fell.
       What it never gave back kept climbing after the warm-up, and hasn't leveled off.
       Call path, outermost first:
         main.py:1
         a.py:1

    And 2 more, which a larger --top shows.

    == Unclear, and not accused ==

    4. d.py:4 kept 34.2 KiB after the warm-up, and then paused
       ▁▁▂▃▄▄▅▆▇███  0 B to 48.8 KiB
       It rose in 10 of 11 intervals, and never fell.
       It ends in its longest pause, so it may be a cache that has just filled.
       Call path, outermost first:
         main.py:4
         d.py:4

    And 1 more, which a larger --top shows.

    == One-time rises and spikes, not accused ==

    6. f.py:6 rose once, by 78.1 KiB
       ▁▁██████████  0 B to 78.1 KiB
       It rose in 1 of 11 intervals, and never fell.
       It was within a tenth of that by 3.snap, and then leveled off.
       Call path, outermost first:
         main.py:6
         f.py:6

    And 1 more, which a larger --top shows.

    """
}

test "a limit of zero is refused" {
  expect leakrank(each("snaps --top 0", "snaps --min-growth 0")) == 2
}

test "a leak of under a byte per snapshot has its pace over the whole stretch" {
  text = report_on(at => [("main.py:1 drip.py:2", 100 + (at + 1) / 2)], "--min-growth 1")
  expect text == """
    12 snapshots, from 1.snap to 12.snap, by name.
    In each, the sizes by traceback add up to the totals by file.

    All traced memory  ▁▂▂▃▃▄▄▅▅▆▆▇  100 B to 106 B
      on leaking paths   +6 B
      on unclear paths   +0 B
      on one-time paths  +0 B
      everywhere else    +0 B

    == Steady leaks ==

    1. drip.py:2 leaks about 4 B in 8 snapshots
       ▁▂▂▃▃▄▄▅▅▆▆▇  100 B to 106 B
       It rose in 6 of 11 intervals, and never fell.
       What it never gave back kept climbing after the warm-up, and hasn't leveled off.
       Call path, outermost first:
         main.py:1
         drip.py:2

    """
}

test "a long series keeps its spike in the chart, and the report says that paths were cut" {
  save_series(
    at => [
      ("jobs.py:4 log.py:5", (at + 1) * 500),
      ("jobs.py:6 export.py:3", if at == 33 { 2_000_000 } else { 0 }),
    ],
    count: 60,
    depth_limit: 2,
  )

  expect leakrank("snaps") == 0
  expect Stdout.out == """
    60 snapshots, from 1.snap to 60.snap, by name.
    In each, the sizes by traceback add up to the totals by file.
    Call paths were cut to 2 frames. Give tracemalloc.start a larger number for more.

    All traced memory  ▁▁▁▁▁▁▁▁▁▁▁▁▁▁▁▁▁▁▁▁▁▁▁▁▁▁▁█▁▁▁▁▁▁▁▁▁▁▁▁▁▁▁▁▁▁▁▁  500 B to 29.3 KiB, with a peak of 1.9 MiB
      on leaking paths   +28.8 KiB
      on unclear paths   +0 B
      on one-time paths  +0 B
      everywhere else    +0 B

    == Steady leaks ==

    1. log.py:5 leaks about 500 B per snapshot
       ▁▁▁▁▁▁▁▂▂▂▂▂▃▃▃▃▃▃▃▄▄▄▄▄▅▅▅▅▅▅▆▆▆▆▆▆▇▇▇▇▇▇██████  500 B to 29.3 KiB
       It rose in 59 of 59 intervals, and never fell.
       What it never gave back kept climbing after the warm-up, and hasn't leveled off.
       Call path, outermost first:
         jobs.py:4
         log.py:5

    == One-time rises and spikes, not accused ==

    2. export.py:3 spiked by 1.9 MiB
       ▁▁▁▁▁▁▁▁▁▁▁▁▁▁▁▁▁▁▁▁▁▁▁▁▁▁▁█▁▁▁▁▁▁▁▁▁▁▁▁▁▁▁▁▁▁▁▁  0 B to 0 B, with a peak of 1.9 MiB
       It rose in 1 of 59 intervals, and fell in 1.
       It peaked at 34.snap, and has given back 1.9 MiB.
       Call path, outermost first:
         jobs.py:6
         export.py:3

    """
}
