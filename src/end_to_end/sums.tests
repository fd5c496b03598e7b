// Paths that are summed at a line or beneath a caller, and the caches among them.
import system { FakeDisk, FakeEnv, FakeLog, FakeStdout }
import /src/loader { Loader }
import /src/main { FakeLoader, loaded, log_leak, report_on }

with Env = FakeEnv.new(),
  Fs, Disk, FileInfo, FileControl = FakeDisk.new(),
  Log = FakeLog.new(),
  Stdout, Console = FakeStdout.new(),
  Loader = FakeLoader {}

fn decoder_path(caller: Int) -> Text { "main.py:1 app.py:{caller} decoder.py:353" }

test "a leaking line is judged without the table that it also loads" {
  text = report_on(at => [
    (decoder_path(21), at * 70),
    (decoder_path(22), at * 80),
    (decoder_path(23), loaded(at, 7, 9 << 20)),
  ])

  expect text == """
    12 snapshots, from 1.snap to 12.snap, by name.
    In each, the sizes by traceback add up to the totals by file.

    All traced memory  ▁▁▁▁▁▁██████  0 B to 9.0 MiB
      on leaking paths   +1.6 KiB
      on unclear paths   +0 B
      on one-time paths  +9.0 MiB
      everywhere else    +0 B

    == Steady leaks ==

    1. decoder.py:353 leaks about 150 B per snapshot
       ▁▁▂▃▃▄▅▆▆▇██  0 B to 1.6 KiB
       It rose in 11 of 11 intervals, and never fell.
       What it never gave back kept climbing after the warm-up, and hasn't leveled off.
       It's the sum of 2 call paths. The busiest, outermost first:
         main.py:1
         app.py:22
         decoder.py:353

    == One-time rises and spikes, not accused ==

    2. decoder.py:353 rose once, by 9.0 MiB
       ▁▁▁▁▁▁██████  0 B to 9.0 MiB
       It rose in 1 of 11 intervals, and never fell.
       It was within a tenth of that by 7.snap, and then leveled off.
       Call path, outermost first:
         main.py:1
         app.py:23
         decoder.py:353

    """
}

test "bytes that only move between a line's paths aren't a leak" {
  text = report_on(at => [
    (decoder_path(21), at * 70),
    (decoder_path(22), at * 80),
    (decoder_path(23), 1650 - at * 150),
  ])

  expect text == """
    12 snapshots, from 1.snap to 12.snap, by name.
    In each, the sizes by traceback add up to the totals by file.

    All traced memory  ▁▁▁▁▁▁▁▁▁▁▁▁  1.6 KiB to 1.6 KiB
      on leaking paths   +0 B
      on unclear paths   +0 B
      on one-time paths  +0 B
      everywhere else    +0 B

    No steady leak was found.

    """
}

test "a cache that's nearly full is listed, and doesn't hide the small leaks beside it" {
  mebibytes = [0, 0, 0, 0, 20, 40, 60, 80, 85, 89, 92, 95]
  text = report_on(at => [
    ("main.py:1 app.py:9 cache.py:3", mebibytes[at] << 20),
    ("main.py:1 app.py:9 audit.py:4", at * 70),
    ("main.py:1 app.py:9 trace.py:5", at * 80),
  ])

  expect text.contains("\n1. Code beneath app.py:9 leaks about 150 B per snapshot\n")
  expect text.contains("\n2. cache.py:3 kept 95.0 MiB after the warm-up, but is slowing down\n")
}

test "a leak behind a large warm-up outranks small leaks that have no caller in common" {
  text = report_on(at => [
    ("main.py:1 warm.py:2", loaded(at, 2, 1_000_000) + at * 1024),
    ("web.py:1 a.py:7", at * 70),
    ("cron.py:1 b.py:8", at * 80),
  ])

  expect text == """
    12 snapshots, from 1.snap to 12.snap, by name.
    In each, the sizes by traceback add up to the totals by file.

    All traced memory  ▁███████████  0 B to 989.2 KiB
      on leaking paths   +989.2 KiB
      on unclear paths   +0 B
      on one-time paths  +0 B
      everywhere else    +0 B

    == Steady leaks ==

    1. warm.py:2 leaks about 1.0 KiB per snapshot
       ▁███████████  0 B to 987.6 KiB
       ▁▁▂▃▄▅▆▇█  979.6 KiB to 987.6 KiB, after the warm-up
       It rose in 11 of 11 intervals, and never fell.
       What it never gave back kept climbing after the warm-up, and hasn't leveled off.
       Call path, outermost first:
         main.py:1
         warm.py:2

    2. Code with no caller in common leaks about 150 B per snapshot
       ▁▁▂▃▃▄▅▆▆▇██  0 B to 1.6 KiB
       It rose in 11 of 11 intervals, and never fell.
       What it never gave back kept climbing after the warm-up, and hasn't leveled off.
       It's the sum of 2 call paths. The busiest, outermost first:
         cron.py:1
         b.py:8

    """
}

test "tables that load in turn through one line are unclear, and rank below a slow leak" {
  text = report_on(at => [
    ("main.py:1 app.py:9", at * 500),
    (decoder_path(21), loaded(at, 5, 8 << 20)),
    (decoder_path(22), loaded(at, 7, 11 << 20)),
    (decoder_path(23), loaded(at, 9, 9 << 20)),
    (decoder_path(24), loaded(at, 11, 10 << 20)),
  ])

  expect text == """
    12 snapshots, from 1.snap to 12.snap, by name.
    In each, the sizes by traceback add up to the totals by file.

    All traced memory  ▁▁▁▁▂▂▅▅▆▆██  0 B to 38.0 MiB
      on leaking paths   +5.4 KiB
      on unclear paths   +38.0 MiB
      on one-time paths  +0 B
      everywhere else    +0 B

    == Steady leaks ==

    1. app.py:9 leaks about 500 B per snapshot
       ▁▁▂▃▃▄▅▆▆▇██  0 B to 5.4 KiB
       It rose in 11 of 11 intervals, and never fell.
       What it never gave back kept climbing after the warm-up, and hasn't leveled off.
       Call path, outermost first:
         main.py:1
         app.py:9

    == Unclear, and not accused ==

    2. decoder.py:353 rose by 38.0 MiB, on paths that each filled once
       ▁▁▁▁▂▂▄▄▆▆██  0 B to 38.0 MiB
       It rose in 4 of 11 intervals, and never fell.
       No path in it keeps growing, so it may be caches that filled in turn.
       It's the sum of 4 call paths. The busiest, outermost first:
         main.py:1
         app.py:22
         decoder.py:353

    """
}

test "one line can have both a leak and tables that load in turn" {
  text = report_on(at => [
    ("main.py:1 app.py:9", at * 500),
    (decoder_path(21), at * 70),
    (decoder_path(22), at * 80),
    (decoder_path(23), loaded(at, 5, 8 << 20)),
    (decoder_path(24), loaded(at, 7, 11 << 20)),
    (decoder_path(25), loaded(at, 9, 9 << 20)),
    (decoder_path(26), loaded(at, 11, 10 << 20)),
  ])

  expect text == """
    12 snapshots, from 1.snap to 12.snap, by name.
    In each, the sizes by traceback add up to the totals by file.

    All traced memory  ▁▁▁▁▂▂▅▅▆▆██  0 B to 38.0 MiB
      on leaking paths   +7.0 KiB
      on unclear paths   +38.0 MiB
      on one-time paths  +0 B
      everywhere else    +0 B

    == Steady leaks ==

    1. app.py:9 leaks about 500 B per snapshot
       ▁▁▂▃▃▄▅▆▆▇██  0 B to 5.4 KiB
       It rose in 11 of 11 intervals, and never fell.
       What it never gave back kept climbing after the warm-up, and hasn't leveled off.
       Call path, outermost first:
         main.py:1
         app.py:9

    2. decoder.py:353 leaks about 150 B per snapshot
       ▁▁▂▃▃▄▅▆▆▇██  0 B to 1.6 KiB
       It rose in 11 of 11 intervals, and never fell.
       What it never gave back kept climbing after the warm-up, and hasn't leveled off.
       It's the sum of 2 call paths. The busiest, outermost first:
         main.py:1
         app.py:22
         decoder.py:353

    == Unclear, and not accused ==

    3. decoder.py:353 rose by 38.0 MiB, on paths that each filled once
       ▁▁▁▁▂▂▄▄▆▆██  0 B to 38.0 MiB
       It rose in 4 of 11 intervals, and never fell.
       No path in it keeps growing, so it may be caches that filled in turn.
       It's the sum of 4 call paths. The busiest, outermost first:
         main.py:1
         app.py:24
         decoder.py:353

    """
}

test "a path that leaks by itself in bursts is accused" {
  text = report_on(at => [
    ("main.py:1 app.py:9", at * 500),
    (decoder_path(21), max(at / 2 - 1, 0) << 20),
  ])

  expect text == """
    12 snapshots, from 1.snap to 12.snap, by name.
    In each, the sizes by traceback add up to the totals by file.

    All traced memory  ▁▁▁▁▃▃▅▅▆▇██  0 B to 4.0 MiB
      on leaking paths   +4.0 MiB
      on unclear paths   +0 B
      on one-time paths  +0 B
      everywhere else    +0 B

    == Steady leaks ==

    1. decoder.py:353 leaks about 512.0 KiB per snapshot
       ▁▁▁▁▂▂▄▄▆▆██  0 B to 4.0 MiB
       It rose in 4 of 11 intervals, and never fell.
       What it never gave back kept climbing after the warm-up, and hasn't leveled off.
       Call path, outermost first:
         main.py:1
         app.py:21
         decoder.py:353

    2. app.py:9 leaks about 500 B per snapshot
       ▁▁▂▃▃▄▅▆▆▇██  0 B to 5.4 KiB
       It rose in 11 of 11 intervals, and never fell.
       What it never gave back kept climbing after the warm-up, and hasn't leveled off.
       Call path, outermost first:
         main.py:1
         app.py:9

    """
}

test "tables that don't climb together are listed alone" {
  text = report_on(at => [
    ("main.py:1 app.py:9", at * 500),
    (decoder_path(21), loaded(at, 5, 8 << 20)),
    (decoder_path(22), loaded(at, 9, 11 << 20)),
  ])

  expect text == """
    12 snapshots, from 1.snap to 12.snap, by name.
    In each, the sizes by traceback add up to the totals by file.

    All traced memory  ▁▁▁▁▄▄▄▄████  0 B to 19.0 MiB
      on leaking paths   +5.4 KiB
      on unclear paths   +0 B
      on one-time paths  +19.0 MiB
      everywhere else    +0 B

    == Steady leaks ==

    1. app.py:9 leaks about 500 B per snapshot
       ▁▁▂▃▃▄▅▆▆▇██  0 B to 5.4 KiB
       It rose in 11 of 11 intervals, and never fell.
       What it never gave back kept climbing after the warm-up, and hasn't leveled off.
       Call path, outermost first:
         main.py:1
         app.py:9

    == One-time rises and spikes, not accused ==

    2. decoder.py:353 rose once, by 11.0 MiB
       ▁▁▁▁▁▁▁▁████  0 B to 11.0 MiB
       It rose in 1 of 11 intervals, and never fell.
       It was within a tenth of that by 9.snap, and then leveled off.
       Call path, outermost first:
         main.py:1
         app.py:22
         decoder.py:353

    3. decoder.py:353 rose once, by 8.0 MiB
       ▁▁▁▁████████  0 B to 8.0 MiB
       It rose in 1 of 11 intervals, and never fell.
       It was within a tenth of that by 5.snap, and then leveled off.
       Call path, outermost first:
         main.py:1
         app.py:21
         decoder.py:353

    """
}

test "small imports that come in turn beneath one caller are unclear" {
  text = report_on(at => List.filled_by(8, n => {
    ("main.py:1 app.py:30 module{n}.py:1", loaded(at, 5 + n, if n == 2 { 640 } else { 600 }))
  }))

  expect text == """
    12 snapshots, from 1.snap to 12.snap, by name.
    In each, the sizes by traceback add up to the totals by file.

    All traced memory  ▁▁▁▁▁▂▄▅▆▇██  0 B to 4.7 KiB
      on leaking paths   +0 B
      on unclear paths   +4.7 KiB
      on one-time paths  +0 B
      everywhere else    +0 B

    No steady leak was found.

    == Unclear, and not accused ==

    1. Code beneath app.py:30 rose by 4.7 KiB, on paths that each filled once
       ▁▁▁▁▁▂▄▅▆▇██  0 B to 4.7 KiB
       It rose in 8 of 11 intervals, and never fell.
       No path in it keeps growing, so it may be caches that filled in turn.
       It's the sum of 8 call paths. The busiest, outermost first:
         main.py:1
         app.py:30
         module2.py:1

    """
}

test "caches that fill in turn at one line, and wobble, aren't summed into a leak" {
  // Each cache's kilobytes, from the snapshot in which it filled.
  caches: List<List<Int>> = [
    [206, 172, 197, 200, 206, 170, 183, 199, 222, 201, 222, 187],
    [211, 221, 180, 172, 203, 201, 190, 174, 185, 230, 230],
    [217, 193, 172, 196, 225, 178, 208, 192, 194, 196],
    [188, 222, 213, 186, 199, 181, 213, 189, 212],
    [193, 178, 199, 219, 225, 185, 198, 209],
    [194, 172, 207, 170, 185, 178, 182],
    [230, 228, 189, 204, 193, 219],
    [227, 185, 190, 212, 205],
    [198, 197, 200, 174],
    [211, 207, 190],
    [224, 202],
    [180],
  ]

  text = report_on(
    at => [log_leak(at)] + caches.map(kilobytes => {
      full = 18 - kilobytes.size
      bytes = if at < full { 0 } else { kilobytes[at - full] * 1000 }
      ("main.py:4 feature{full}.py:1 cache.py:3", bytes)
    }),
    count: 18,
  )

  expect text == """
    18 snapshots, from 1.snap to 18.snap, by name.
    In each, the sizes by traceback add up to the totals by file.

    All traced memory  ▁▁▁▁▁▁▁▂▃▃▄▄▅▆▆▇██  500 B to 2.3 MiB
      on leaking paths   +8.3 KiB
      on unclear paths   +2.3 MiB
      on one-time paths  +0 B
      everywhere else    +0 B

    == Steady leaks ==

    1. log.py:5 leaks about 500 B per snapshot
       ▁▁▁▂▂▃▃▄▄▅▅▆▆▇▇███  500 B to 8.8 KiB
       It rose in 17 of 17 intervals, and never fell.
       What it never gave back kept climbing after the warm-up, and hasn't leveled off.
       Call path, outermost first:
         main.py:3
         log.py:5

    == Unclear, and not accused ==

    2. cache.py:3 rose by 2.3 MiB, on paths that each filled once
       ▁▁▁▁▁▁▁▂▃▃▄▄▅▆▆▇██  0 B to 2.3 MiB
       It rose in 12 of 17 intervals, and never fell.
       No path in it keeps growing, so it may be caches that filled in turn.
       It's the sum of 12 call paths. The busiest, outermost first:
         main.py:4
         feature7.py:1
         cache.py:3

    """
}

test "wobbling caches that are each too small to list aren't summed into a leak" {
  text = report_on(
    at => [log_leak(at)] + List.filled_by(4, cache => {
      bytes = if at < 8 + cache * 4 { 0 } else { [800, 840, 880, 820][at % 4] }
      ("main.py:4 feature{cache}.py:1 cache.py:3", bytes)
    }),
    count: 24,
  )

  expect text.lines().filter(line => line.get(1) == '.') == [
    "1. log.py:5 leaks about 500 B per snapshot",
    "2. cache.py:3 rose by 3.2 KiB, on paths that each filled once",
  ]
}

test "caches that are still rising count as filled, and aren't summed into a leak" {
  text = report_on(at => {
    caches = [6, 8, 10].map(first => {
      filled = (at + 1 - first).clamp(0, 2) * (1_000_000 + first * 1000)
      ("main.py:4 feature{first}.py:1 cache.py:3", filled + max(at - 1 - first, 0) * (300 + first))
    })

    [log_leak(at)] + caches + [("main.py:4 feature12.py:1 cache.py:3", max(at - 11, 0) * 1_000_000)]
  }, count: 18)

  expect text == """
    18 snapshots, from 1.snap to 18.snap, by name.
    In each, the sizes by traceback add up to the totals by file.

    All traced memory  ▁▁▁▁▁▁▁▂▃▃▄▅▅▆▇▇██  500 B to 11.5 MiB
      on leaking paths   +8.3 KiB
      on unclear paths   +11.5 MiB
      on one-time paths  +0 B
      everywhere else    +0 B

    == Steady leaks ==

    1. log.py:5 leaks about 500 B per snapshot
       ▁▁▁▂▂▃▃▄▄▅▅▆▆▇▇███  500 B to 8.8 KiB
       It rose in 17 of 17 intervals, and never fell.
       What it never gave back kept climbing after the warm-up, and hasn't leveled off.
       Call path, outermost first:
         main.py:3
         log.py:5

    == Unclear, and not accused ==

    2. cache.py:3 kept 5.7 MiB after the warm-up, most of it lately
       ▁▁▁▁▁▁▁▁▁▁▁▁▂▃▄▆▇█  0 B to 5.7 MiB
       It rose in 6 of 17 intervals, and never fell.
       It hasn't grown at this pace for long enough to call it a leak.
       Call path, outermost first:
         main.py:4
         feature12.py:1
         cache.py:3

    3. cache.py:3 kept 1.9 MiB after the warm-up, but is slowing down
       ▁▁▁▁▁▁▁▁▁▁▄███████  0 B to 1.9 MiB
       It rose in 8 of 17 intervals, and never fell.
       It gained less in the last third than in the middle one, as a filling cache would.
       Call path, outermost first:
         main.py:4
         feature10.py:1
         cache.py:3

    4. cache.py:3 kept 1.9 MiB after the warm-up, but is slowing down
       ▁▁▁▁▁▁▁▁▄█████████  0 B to 1.9 MiB
       It rose in 10 of 17 intervals, and never fell.
       It gained less in the last third than in the middle one, as a filling cache would.
       Call path, outermost first:
         main.py:4
         feature8.py:1
         cache.py:3

    5. cache.py:3 kept 1.9 MiB after the warm-up, but is slowing down
       ▁▁▁▁▁▁▄███████████  0 B to 1.9 MiB
       It rose in 12 of 17 intervals, and never fell.
       It gained less in the last third than in the middle one, as a filling cache would.
       Call path, outermost first:
         main.py:4
         feature6.py:1
         cache.py:3

    """
}
