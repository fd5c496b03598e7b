// One buffer that moves between its callers' paths.
import system { FakeDisk, FakeEnv, FakeLog, FakeStdout }
import /src/loader { Loader }
import /src/main { FakeLoader, Paths, loaded, report_on }

with Env = FakeEnv.new(),
  Fs, Disk, FileInfo, FileControl = FakeDisk.new(),
  Log = FakeLog.new(),
  Stdout, Console = FakeStdout.new(),
  Loader = FakeLoader {}

fn audit_path(handler: Int) -> Text { "main.py:1 handlers.py:{handler} audit.py:7" }

// One snapshot has 1024 bytes on another path at the buffer's line.
fn buffer_with_neighbor(at: Int) -> Paths {
  handlers = [10, 10, 10, 10, 20, 20, 20, 20, 30, 30, 30, 40]
  [(audit_path(handlers[at]), (at + 1) << 20), (audit_path(60), if at == 5 { 1024 } else { 0 })]
}

test "a buffer that several handlers add to is accused, though the last one's path is filled" {
  handlers = [50, 50, 10, 20, 30, 10, 20, 30, 10, 20, 40, 40]
  text = report_on(at => [
    (audit_path(handlers[at]), (at + 1) << 20),
    ("main.py:1 app.py:9", at * 500),
    ("main.py:1 cache.py:3", loaded(at, 7, 40 << 20)),
  ])

  expect text == """
    12 snapshots, from 1.snap to 12.snap, by name.
    In each, the sizes by traceback add up to the totals by file.

    All traced memory  ▁▁▁▁▁▁██████  1.0 MiB to 52.0 MiB
      on leaking paths   +11.0 MiB
      on unclear paths   +0 B
      on one-time paths  +40.0 MiB
      everywhere else    +0 B

    == Steady leaks ==

    1. audit.py:7 leaks about 1.0 MiB per snapshot
       ▁▁▂▃▃▄▅▆▆▇██  1.0 MiB to 12.0 MiB
       It rose in 11 of 11 intervals, and never fell.
       What it never gave back kept climbing after the warm-up, and hasn't leveled off.
       It's the sum of 5 call paths. The busiest, outermost first:
         main.py:1
         handlers.py:40
         audit.py:7

    2. app.py:9 leaks about 500 B per snapshot
       ▁▁▂▃▃▄▅▆▆▇██  0 B to 5.4 KiB
       It rose in 11 of 11 intervals, and never fell.
       What it never gave back kept climbing after the warm-up, and hasn't leveled off.
       Call path, outermost first:
         main.py:1
         app.py:9

    == One-time rises and spikes, not accused ==

    3. cache.py:3 rose once, by 40.0 MiB
       ▁▁▁▁▁▁██████  0 B to 40.0 MiB
       It rose in 1 of 11 intervals, and never fell.
       It was within a tenth of that by 7.snap, and then leveled off.
       Call path, outermost first:
         main.py:1
         cache.py:3

    """
}

test "a buffer that has paused is one unclear finding, without its line's small path" {
  holders = [10, 20, 10, 20, 10, 20, 10, 20, 10, 20, 30, 30]
  text = report_on(at => {
    size = min(at + 2, 12) * 10_000
    [
      (audit_path(10), if holders[at] == 10 { size } else { 64 }),
      (audit_path(20), if holders[at] == 20 { size } else { loaded(at, 2, 64) }),
      (audit_path(30), if holders[at] == 30 { size } else { 0 }),
      (audit_path(60), loaded(at, 8, 300)),
      ("main.py:1 app.py:9", at * 500),
    ]
  })

  expect text == """
    12 snapshots, from 1.snap to 12.snap, by name.
    In each, the sizes by traceback add up to the totals by file.

    All traced memory  ▁▁▂▃▄▄▅▆▇███  19.5 KiB to 123.0 KiB
      on leaking paths   +5.4 KiB
      on unclear paths   +97.8 KiB
      on one-time paths  +0 B
      everywhere else    +300 B

    == Steady leaks ==

    1. app.py:9 leaks about 500 B per snapshot
       ▁▁▂▃▃▄▅▆▆▇██  0 B to 5.4 KiB
       It rose in 11 of 11 intervals, and never fell.
       What it never gave back kept climbing after the warm-up, and hasn't leveled off.
       Call path, outermost first:
         main.py:1
         app.py:9

    == Unclear, and not accused ==

    2. audit.py:7 kept 68.4 KiB after the warm-up, and then paused
       ▁▁▂▃▄▄▅▆▇███  19.5 KiB to 117.3 KiB
       It rose in 10 of 11 intervals, and never fell.
       It ends in its longest pause, so it may be a cache that has just filled.
       It's the sum of 3 call paths. The busiest, outermost first:
         main.py:1
         handlers.py:30
         audit.py:7

    """
}

test "a buffer that rose once has its paths listed alone" {
  text = report_on(at => [
    (audit_path(min(at / 2 + 1, 3) * 10), min(at + 1, 6) << 20),
    ("main.py:1 app.py:9", at * 500),
  ])

  expect text == """
    12 snapshots, from 1.snap to 12.snap, by name.
    In each, the sizes by traceback add up to the totals by file.

    All traced memory  ▁▂▄▅▇███████  1.0 MiB to 6.0 MiB
      on leaking paths   +5.4 KiB
      on unclear paths   +0 B
      on one-time paths  +5.0 MiB
      everywhere else    +0 B

    == Steady leaks ==

    1. app.py:9 leaks about 500 B per snapshot
       ▁▁▂▃▃▄▅▆▆▇██  0 B to 5.4 KiB
       It rose in 11 of 11 intervals, and never fell.
       What it never gave back kept climbing after the warm-up, and hasn't leveled off.
       Call path, outermost first:
         main.py:1
         app.py:9

    == One-time rises and spikes, not accused ==

    2. audit.py:7 rose once, by 6.0 MiB
       ▁▁▁▁▇███████  0 B to 6.0 MiB
       It rose in 2 of 11 intervals, and never fell.
       It was within a tenth of that by 6.snap, and then leveled off.
       Call path, outermost first:
         main.py:1
         handlers.py:30
         audit.py:7

    3. audit.py:7 spiked by 4.0 MiB
       ▁▁▆█▁▁▁▁▁▁▁▁  0 B to 0 B, with a peak of 4.0 MiB
       It rose in 2 of 11 intervals, and fell in 1.
       It peaked at 4.snap, and has given back 4.0 MiB.
       Call path, outermost first:
         main.py:1
         handlers.py:20
         audit.py:7

    4. audit.py:7 spiked by 1.0 MiB
       ▄█▁▁▁▁▁▁▁▁▁▁  1.0 MiB to 0 B, with a peak of 2.0 MiB
       It rose in 1 of 11 intervals, and fell in 1.
       It peaked at 2.snap, and has given back 2.0 MiB.
       Call path, outermost first:
         main.py:1
         handlers.py:10
         audit.py:7

    """
}

test "paths aren't one buffer if two of them are large at once" {
  expect report_on(buffer_with_neighbor) == """
    12 snapshots, from 1.snap to 12.snap, by name.
    In each, the sizes by traceback add up to the totals by file.

    All traced memory  ▁▁▂▃▃▄▅▆▆▇██  1.0 MiB to 12.0 MiB
      on leaking paths   +0 B
      on unclear paths   +0 B
      on one-time paths  +11.0 MiB
      everywhere else    +0 B

    No steady leak was found.

    == One-time rises and spikes, not accused ==

    1. audit.py:7 rose once, by 12.0 MiB
       ▁▁▁▁▁▁▁▁▁▁▁█  0 B to 12.0 MiB
       It rose in 1 of 11 intervals, and never fell.
       The rise ran into the last snapshot, so it's too early to say more.
       Call path, outermost first:
         main.py:1
         handlers.py:40
         audit.py:7

    2. audit.py:7 spiked by 11.0 MiB
       ▁▁▁▁▁▁▁▁▇██▁  0 B to 0 B, with a peak of 11.0 MiB
       It rose in 3 of 11 intervals, and fell in 1.
       It peaked at 11.snap, and has given back 11.0 MiB.
       Call path, outermost first:
         main.py:1
         handlers.py:30
         audit.py:7

    3. audit.py:7 spiked by 8.0 MiB
       ▁▁▁▁▅▆▇█▁▁▁▁  0 B to 0 B, with a peak of 8.0 MiB
       It rose in 4 of 11 intervals, and fell in 1.
       It peaked at 8.snap, and has given back 8.0 MiB.
       Call path, outermost first:
         main.py:1
         handlers.py:20
         audit.py:7

    4. audit.py:7 spiked by 3.0 MiB
       ▂▄▆█▁▁▁▁▁▁▁▁  1.0 MiB to 0 B, with a peak of 4.0 MiB
       It rose in 3 of 11 intervals, and fell in 1.
       It peaked at 4.snap, and has given back 4.0 MiB.
       Call path, outermost first:
         main.py:1
         handlers.py:10
         audit.py:7

    5. audit.py:7 spiked by 1.0 KiB
       ▁▁▁▁▁█▁▁▁▁▁▁  0 B to 0 B, with a peak of 1.0 KiB
       It rose in 1 of 11 intervals, and fell in 1.
       It peaked at 6.snap, and has given back 1.0 KiB.
       Call path, outermost first:
         main.py:1
         handlers.py:60
         audit.py:7

    """
}

test "--min-growth says which paths are large" {
  expect report_on(buffer_with_neighbor, "--min-growth 1025") == """
    12 snapshots, from 1.snap to 12.snap, by name.
    In each, the sizes by traceback add up to the totals by file.

    All traced memory  ▁▁▂▃▃▄▅▆▆▇██  1.0 MiB to 12.0 MiB
      on leaking paths   +11.0 MiB
      on unclear paths   +0 B
      on one-time paths  +0 B
      everywhere else    +0 B

    == Steady leaks ==

    1. audit.py:7 leaks about 1.0 MiB per snapshot
       ▁▁▂▃▃▄▅▆▆▇██  1.0 MiB to 12.0 MiB
       It rose in 11 of 11 intervals, and never fell.
       What it never gave back kept climbing after the warm-up, and hasn't leveled off.
       It's the sum of 4 call paths. The busiest, outermost first:
         main.py:1
         handlers.py:40
         audit.py:7

    """
}
