// Single paths that leak, fill, jump or spike.
import system { FakeDisk, FakeEnv, FakeLog, FakeStdout }
import /src/loader { Loader }
import /src/main { FakeLoader, loaded, log_leak, report_on }

with Env = FakeEnv.new(),
  Fs, Disk, FileInfo, FileControl = FakeDisk.new(),
  Log = FakeLog.new(),
  Stdout, Console = FakeStdout.new(),
  Loader = FakeLoader {}

test "a leak is accused beneath a backlog or a low spike, and a backlog alone isn't" {
  expect report_on(at => [
    ("main.py:4 queue.py:5", (at + 1) * 100_000 + if at is 5 | 6 { 30_000_000 } else { 0 }),
    ("main.py:5 jobs.py:8", (at + 1) * 50_000 + if at == 5 { 250_000 } else { 0 }),
    ("main.py:6 batch.py:2", 4000 + if at is 8 | 9 { 20_000_000 } else { 0 }),
  ]) == """
    12 snapshots, from 1.snap to 12.snap, by name.
    In each, the sizes by traceback add up to the totals by file.

    All traced memory  ▁▁▁▁▁██▁▆▆▁▁  150.4 KiB to 1.7 MiB, with a peak of 29.7 MiB
      on leaking paths   +1.6 MiB
      on unclear paths   +0 B
      on one-time paths  +0 B
      everywhere else    +0 B

    == Steady leaks ==

    1. queue.py:5 leaks about 97.7 KiB per snapshot
       ▁▁▁▁▁██▁▁▁▁▁  97.7 KiB to 1.1 MiB, with a peak of 29.3 MiB
       It rose in 10 of 11 intervals, and fell in 1.
       What it never gave back kept climbing after the warm-up, and hasn't leveled off.
       Call path, outermost first:
         main.py:4
         queue.py:5

    2. jobs.py:8 leaks about 48.8 KiB per snapshot
       ▁▁▂▃▃█▅▆▆▇██  48.8 KiB to 585.9 KiB
       It rose in 10 of 11 intervals, and fell in 1.
       What it never gave back kept climbing after the warm-up, and hasn't leveled off.
       Call path, outermost first:
         main.py:5
         jobs.py:8

    == One-time rises and spikes, not accused ==

    3. batch.py:2 spiked by 19.1 MiB
       ▁▁▁▁▁▁▁▁██▁▁  3.9 KiB to 3.9 KiB, with a peak of 19.1 MiB
       It rose in 1 of 11 intervals, and fell in 1.
       It peaked at 9.snap, and has given back 19.1 MiB.
       Call path, outermost first:
         main.py:6
         batch.py:2

    """
}

test "a backlog may build up and drain over a sixth of the snapshots" {
  backlog = List.filled(19, 0) + [8_000_000, 30_000_000, 22_000_000, 5_000_000, 0]
  text = report_on(
    at => [log_leak(at), ("main.py:4 queue.py:5", (at + 1) * 100_000 + backlog[at])],
    count: 24,
  )

  expect text == """
    24 snapshots, from 1.snap to 24.snap, by name.
    In each, the sizes by traceback add up to the totals by file.

    All traced memory  ▁▁▁▁▁▁▁▁▁▁▁▁▁▁▁▁▁▁▁▃█▇▂▁  98.1 KiB to 2.3 MiB, with a peak of 30.6 MiB
      on leaking paths   +2.2 MiB
      on unclear paths   +0 B
      on one-time paths  +0 B
      everywhere else    +0 B

    == Steady leaks ==

    1. queue.py:5 leaks about 97.7 KiB per snapshot
       ▁▁▁▁▁▁▁▁▁▁▁▁▁▁▁▁▁▁▁▃█▇▂▁  97.7 KiB to 2.3 MiB, with a peak of 30.6 MiB
       It rose in 20 of 23 intervals, and fell in 3.
       What it never gave back kept climbing after the warm-up, and hasn't leveled off.
       Call path, outermost first:
         main.py:4
         queue.py:5

    2. log.py:5 leaks about 500 B per snapshot
       ▁▁▁▂▂▂▃▃▃▄▄▄▅▅▅▆▆▆▇▇▇███  500 B to 11.7 KiB
       It rose in 23 of 23 intervals, and never fell.
       What it never gave back kept climbing after the warm-up, and hasn't leveled off.
       Call path, outermost first:
         main.py:3
         log.py:5

    """
}

test "a leak that jumped, and has dipped since, is still accused" {
  var stored = List.filled_by(24, at => (at + 1) * 10_000 + if at >= 10 { 5_000_000 } else { 0 })
  stored[16] -= 12_000
  text = report_on(at => [log_leak(at), ("main.py:4 store.py:9", stored[at])], count: 24)
  expect text == """
    24 snapshots, from 1.snap to 24.snap, by name.
    In each, the sizes by traceback add up to the totals by file.

    All traced memory  ▁▁▁▁▁▁▁▁▁▁██████████████  10.3 KiB to 5.0 MiB
      on leaking paths   +5.0 MiB
      on unclear paths   +0 B
      on one-time paths  +0 B
      everywhere else    +0 B

    == Steady leaks ==

    1. store.py:9 leaks about 10.5 KiB per snapshot
       ▁▁▁▁▁▁▁▁▁▁██████████████  9.8 KiB to 5.0 MiB
       It rose in 22 of 23 intervals, and fell in 1.
       What it never gave back kept climbing after the warm-up, and hasn't leveled off.
       Call path, outermost first:
         main.py:4
         store.py:9

    2. log.py:5 leaks about 500 B per snapshot
       ▁▁▁▂▂▂▃▃▃▄▄▄▅▅▅▆▆▆▇▇▇███  500 B to 11.7 KiB
       It rose in 23 of 23 intervals, and never fell.
       What it never gave back kept climbing after the warm-up, and hasn't leveled off.
       Call path, outermost first:
         main.py:3
         log.py:5

    """
}

test "a leak that had a busy spell is slowing down, and hasn't leveled off" {
  text = report_on(
    at => [("main.py:4 web.py:6", (at + 1) * 100_000 + (at.clamp(5, 13) - 5) * 900_000)],
    count: 24,
  )

  expect text == """
    24 snapshots, from 1.snap to 24.snap, by name.
    In each, the sizes by traceback add up to the totals by file.

    All traced memory  ▁▁▁▁▁▁▂▃▃▄▅▆▇███████████  97.7 KiB to 9.2 MiB
      on leaking paths   +0 B
      on unclear paths   +9.1 MiB
      on one-time paths  +0 B
      everywhere else    +0 B

    No steady leak was found.

    == Unclear, and not accused ==

    1. web.py:6 kept 6.7 MiB after the warm-up, but is slowing down
       ▁▁▁▁▁▁▂▃▃▄▅▆▇███████████  97.7 KiB to 9.2 MiB
       It rose in 23 of 23 intervals, and never fell.
       It gained less in the last third than in the middle one, as a filling cache would.
       Call path, outermost first:
         main.py:4
         web.py:6

    """
}

test "a path is still rising if its last third gained --min-growth in all" {
  text = report_on(
    at => [
      ("main.py:4 decoder.py:353", (at + 1) * 100_000 + (at.clamp(9, 11) - 9) * 10_000_000),
      ("main.py:5 names.py:2", (at.clamp(8, 11) - 8) * 1_000_000 + max((at - 15) * 128, 0)),
      ("main.py:6 rates.py:7", (at.clamp(8, 11) - 8) * 2_000_000 + max((at - 15) * 128 - 1, 0)),
    ],
    count: 24,
  )

  expect text == """
    24 snapshots, from 1.snap to 24.snap, by name.
    In each, the sizes by traceback add up to the totals by file.

    All traced memory  ▁▁▁▁▁▁▁▁▁▁▅█████████████  97.7 KiB to 29.9 MiB
      on leaking paths   +0 B
      on unclear paths   +24.1 MiB
      on one-time paths  +5.7 MiB
      everywhere else    +0 B

    No steady leak was found.

    == Unclear, and not accused ==

    1. decoder.py:353 kept 20.6 MiB after the warm-up, but is slowing down
       ▁▁▁▁▁▁▁▁▁▁▄█████████████  97.7 KiB to 21.4 MiB
       It rose in 23 of 23 intervals, and never fell.
       It gained less in the last third than in the middle one, as a filling cache would.
       Call path, outermost first:
         main.py:4
         decoder.py:353

    2. names.py:2 kept 2.9 MiB after the warm-up, but is slowing down
       ▁▁▁▁▁▁▁▁▁▃▆█████████████  0 B to 2.9 MiB
       It rose in 11 of 23 intervals, and never fell.
       It gained less in the last third than in the middle one, as a filling cache would.
       Call path, outermost first:
         main.py:5
         names.py:2

    == One-time rises and spikes, not accused ==

    3. rates.py:7 rose once, by 5.7 MiB
       ▁▁▁▁▁▁▁▁▁▃▆█████████████  0 B to 5.7 MiB
       It rose in 11 of 23 intervals, and never fell.
       It was within a tenth of that by 12.snap, and then leveled off.
       Call path, outermost first:
         main.py:6
         rates.py:7

    """
}

test "a table that doubles, and a cache that's rising again, are each unclear" {
  doubling = [1, 2, 2, 4, 4, 4, 8, 8, 8, 8, 8, 8]
  cached = [0, 900, 900, 900, 900, 899, 900, 900, 901, 902, 903, 904]
  text = report_on(at => [
    ("main.py:5 table.py:9", doubling[at] * 1000),
    ("main.py:4 names.py:2", cached[at] * 1000),
  ])

  expect text == """
    12 snapshots, from 1.snap to 12.snap, by name.
    In each, the sizes by traceback add up to the totals by file.

    All traced memory  ▁███████████  1000 B to 890.6 KiB
      on leaking paths   +0 B
      on unclear paths   +889.6 KiB
      on one-time paths  +0 B
      everywhere else    +0 B

    No steady leak was found.

    == Unclear, and not accused ==

    1. table.py:9 rose by 6.8 KiB, in separate steps
       ▁▂▂▄▄▄██████  1000 B to 7.8 KiB
       It rose in 3 of 11 intervals, and never fell.
       It's between steps now, as a leaking dict is until it next doubles its table.
       Call path, outermost first:
         main.py:5
         table.py:9

    2. names.py:2 kept 4.9 KiB after the warm-up, most of it lately
       ▁███████████  0 B to 882.8 KiB
       ▂▂▁▂▂▄▅▇█  878.9 KiB to 882.8 KiB, after the warm-up
       It rose in 6 of 11 intervals, and fell in 1.
       It hasn't grown at this pace for long enough to call it a leak.
       Call path, outermost first:
         main.py:4
         names.py:2

    """
}

test "a cache that spiked before it filled rose once" {
  text = report_on(at => [
    ("main.py:1 app.py:9", at * 500),
    ("main.py:1 cache.py:3", if at == 2 { 30 << 20 } else { loaded(at, 7, 100 << 20) }),
  ])

  expect text == """
    12 snapshots, from 1.snap to 12.snap, by name.
    In each, the sizes by traceback add up to the totals by file.

    All traced memory  ▁▁▃▁▁▁██████  0 B to 100.0 MiB
      on leaking paths   +5.4 KiB
      on unclear paths   +0 B
      on one-time paths  +100.0 MiB
      everywhere else    +0 B

    == Steady leaks ==

    1. app.py:9 leaks about 500 B per snapshot
       ▁▁▂▃▃▄▅▆▆▇██  0 B to 5.4 KiB
       It rose in 11 of 11 intervals, and never fell.
       What it never gave back kept climbing after the warm-up, and hasn't leveled off.
       Call path, outermost first:
         main.py:1
         app.py:9

    == One-time rises and spikes, not accused ==

    2. cache.py:3 rose once, by 100.0 MiB
       ▁▁▃▁▁▁██████  0 B to 100.0 MiB
       It rose in 2 of 11 intervals, and fell in 1.
       It was within a tenth of that by 7.snap, and then leveled off.
       Call path, outermost first:
         main.py:1
         cache.py:3

    """
}

test "a refilled cache may dip by a quarter, and is nearly full from when it last came back" {
  full = 8 << 20
  before: List<Int> = [0, 0, full, 0, 0, 0, full, full]
  text = report_on(at => [
    ("main.py:1 app.py:9", at * 500),
    ("main.py:1 cache.py:3", if at == 8 { 6 << 20 } else { before.get(at) else full }),
    ("main.py:1 pool.py:4", if at == 8 { (6 << 20) - 1 } else { before.get(at) else full }),
  ])

  expect text == """
    12 snapshots, from 1.snap to 12.snap, by name.
    In each, the sizes by traceback add up to the totals by file.

    All traced memory  ▁▁█▁▁▁██▆███  0 B to 16.0 MiB
      on leaking paths   +5.4 KiB
      on unclear paths   +0 B
      on one-time paths  +8.0 MiB
      everywhere else    +8.0 MiB

    == Steady leaks ==

    1. app.py:9 leaks about 500 B per snapshot
       ▁▁▂▃▃▄▅▆▆▇██  0 B to 5.4 KiB
       It rose in 11 of 11 intervals, and never fell.
       What it never gave back kept climbing after the warm-up, and hasn't leveled off.
       Call path, outermost first:
         main.py:1
         app.py:9

    == One-time rises and spikes, not accused ==

    2. cache.py:3 rose once, by 8.0 MiB
       ▁▁█▁▁▁██▆███  0 B to 8.0 MiB
       It rose in 3 of 11 intervals, and fell in 2.
       It was within a tenth of that by 10.snap, and then leveled off.
       Call path, outermost first:
         main.py:1
         cache.py:3

    """
}

test "a cache that fills at once, and then wobbles, rose once" {
  kilobytes = List.filled(12, 0) + [
    10_029, 10_135, 10_070, 10_173, 10_115, 10_263, 10_390, 10_023, 10_172, 10_297, 10_396, 10_250,
  ]

  text = report_on(at => [log_leak(at), ("main.py:4 cache.py:6", kilobytes[at] * 1000)], count: 24)
  expect text == """
    24 snapshots, from 1.snap to 24.snap, by name.
    In each, the sizes by traceback add up to the totals by file.

    All traced memory  ▁▁▁▁▁▁▁▁▁▁▁▁████████████  500 B to 9.8 MiB, with a peak of 9.9 MiB
      on leaking paths   +11.2 KiB
      on unclear paths   +0 B
      on one-time paths  +9.8 MiB
      everywhere else    +0 B

    == Steady leaks ==

    1. log.py:5 leaks about 500 B per snapshot
       ▁▁▁▂▂▂▃▃▃▄▄▄▅▅▅▆▆▆▇▇▇███  500 B to 11.7 KiB
       It rose in 23 of 23 intervals, and never fell.
       What it never gave back kept climbing after the warm-up, and hasn't leveled off.
       Call path, outermost first:
         main.py:3
         log.py:5

    == One-time rises and spikes, not accused ==

    2. cache.py:6 rose once, by 9.8 MiB
       ▁▁▁▁▁▁▁▁▁▁▁▁████████████  0 B to 9.8 MiB, with a peak of 9.9 MiB
       It rose in 8 of 23 intervals, and fell in 4.
       It was within a tenth of that by 13.snap, and then leveled off.
       Call path, outermost first:
         main.py:4
         cache.py:6

    """
}

test "a noisy cache that overshot for several snapshots is unclear, and isn't accused" {
  text = report_on(at => {
    cached = if at < 28 { 0 } else if at < 35 { 10_000_000 } else { 1_000_000 }
    [log_leak(at), ("main.py:4 cache.py:6", cached + at % 3 * 9000)]
  }, count: 48)

  expect text == """
    48 snapshots, from 1.snap to 48.snap, by name.
    In each, the sizes by traceback add up to the totals by file.

    All traced memory  ▁▁▁▁▁▁▁▁▁▁▁▁▁▁▁▁▁▁▁▁▁▁▁▁▁▁▁▁███████▁▁▁▁▁▁▁▁▁▁▁▁▁  500 B to 1017.6 KiB, with a peak of 9.6 MiB
      on leaking paths   +22.9 KiB
      on unclear paths   +994.1 KiB
      on one-time paths  +0 B
      everywhere else    +0 B

    == Steady leaks ==

    1. log.py:5 leaks about 500 B per snapshot
       ▁▁▁▁▁▁▂▂▂▂▂▂▃▃▃▃▃▃▄▄▄▄▄▄▅▅▅▅▅▅▆▆▆▆▆▆▇▇▇▇▇▇██████  500 B to 23.4 KiB
       It rose in 47 of 47 intervals, and never fell.
       What it never gave back kept climbing after the warm-up, and hasn't leveled off.
       Call path, outermost first:
         main.py:3
         log.py:5

    == Unclear, and not accused ==

    2. cache.py:6 kept 994.1 KiB after the warm-up, with setbacks
       ▁▁▁▁▁▁▁▁▁▁▁▁▁▁▁▁▁▁▁▁▁▁▁▁▁▁▁▁███████▁▁▁▁▁▁▁▁▁▁▁▁▁  0 B to 994.1 KiB, with a peak of 9.6 MiB
       It rose in 31 of 47 intervals, and fell in 16.
       It goes up and down too much to rule out chance.
       Call path, outermost first:
         main.py:4
         cache.py:6

    """
}
