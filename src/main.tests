// These tests run main with a fake in Python's place. The scripts in test/ use the real one.
import file_details
import glue
import grants
import system { FakeDisk, FakeEnv, FakeLog, FakeStdout }
import tasks
import ./loader { Figures }
import ./planted { snapshot_of }

shared type FakeLoader { snapshots: Map<Text, Figures> = Map() }

FakeLoader is Loader {
  fn load(self, _folder: grants.Readable, name: Str) -> Figures fails glue.LibraryError {
    @snapshots.get(name) else fail glue.LibraryError { message: "invalid load key" }
  }
}

with Env = FakeEnv.new(),
  Fs, Disk, FileInfo, FileControl = FakeDisk.new(),
  Log = FakeLog.new(),
  Stdout, Console = FakeStdout.new(),
  Loader = FakeLoader {}

// A snapshot's call paths, written as for `snapshot_of`, with their sizes.
type Paths = List<(Text, Int)>

const second = 1_000_000_000

fn save(name: Str, paths: Paths, depth_limit: Int = 25) {
  Fs.files["snaps/{name}"] = []
  Loader.snapshots[name] = snapshot_of(paths, depth_limit).figures
}

// Saves snapshots that are numbered from `first`. `paths_at` is given 0 for the first of them.
fn save_series(paths_at: fn(Int) -> Paths, count: Int, first: Int = 1, depth_limit: Int = 25) {
  for at in 0..count { save("{first + at}.snap", paths_at(at), depth_limit) }
}

// Saves a leak's snapshots in turn, each with its name and its time in nanoseconds.
fn save_timed(files: [(Str, Int)]) {
  for at, (name, nanos) in files {
    save(name, leak_and_cache(at * 1024, 0))
    time = system.FileTime.from_nanos(nanos)
    file_details.set_times("snaps/{name}", time, time)
  }
}

fn save_link(name: Str, target: Str) {
  file_details.make_symlink_below(io.Folder.open_to_edit("snaps"), name, target)
  Loader.snapshots[name] = Loader.snapshots.get(target) else panic("the target was saved")
}

fn damage(name: Str) { _ = Loader.snapshots.swap_remove(name) }

fn leakrank(arguments: Str) -> u8 {
  Env.arguments = arguments.words().map(word => "{word}")
  main()
}

fn complaint() -> Text { Log.lines.join("\n") }

// Returns the report of a run that has to succeed.
fn printed(arguments: Str) -> Text {
  Stdout.out.clear()
  expect leakrank(arguments) == 0
  Stdout.out.utf8() else panic("the report is text")
}

fn report_on(paths_at: fn(Int) -> Paths, options: Str = "", count: Int = 12) -> Text {
  save_series(paths_at, count)
  printed("snaps {options}")
}

fn leak_and_cache(leaked: Int, cached: Int) -> Paths {
  [("app.py:1 leak.py:2", leaked), ("app.py:1 cache.py:3", cached)]
}

fn slow_leak_and_cache(at: Int) -> Paths { leak_and_cache(at * 1024, min(at, 2) << 20) }

// The size of something that's loaded once, and is first seen in the snapshot with that number.
fn loaded(at: Int, number: Int, bytes: Int) -> Int {
  if at + 1 >= number { bytes } else { 0 }
}

fn log_leak(at: Int) -> (Text, Int) { ("main.py:3 log.py:5", (at + 1) * 500) }

test "the report ranks a slow leak above a cache" {
  save_series(slow_leak_and_cache, count: 8, first: 5)
  Fs.files["snaps/notes.txt"] = []
  expect leakrank("snaps --suffix .snap") == 0
  expect Stdout.out == """
    8 snapshots, from 5.snap to 12.snap, by name.
    In each, the sizes by traceback add up to the totals by file.
    Left out: notes.txt.
    With under 9 snapshots, noise can pass for a leak.

    All traced memory  ▁▄██████  0 B to 2.0 MiB
      on leaking paths   +7.0 KiB
      on unclear paths   +0 B
      on one-time paths  +2.0 MiB
      everywhere else    +0 B

    == Steady leaks ==

    1. leak.py:2 leaks about 1.0 KiB per snapshot
       ▁▂▃▄▅▆▇█  0 B to 7.0 KiB
       It rose in 7 of 7 intervals, and never fell.
       What it never gave back kept climbing after the warm-up, and hasn't leveled off.
       Call path, outermost first:
         app.py:1
         leak.py:2

    == One-time rises and spikes, not accused ==

    2. cache.py:3 rose once, by 2.0 MiB
       ▁▄██████  0 B to 2.0 MiB
       It rose in 2 of 7 intervals, and never fell.
       It was within a tenth of that by 7.snap, and then leveled off.
       Call path, outermost first:
         app.py:1
         cache.py:3

    """
}

test "with too few snapshots, the program says so and accuses nothing" {
  count = each(0..6)
  io.make_folders("snaps")
  save_series(slow_leak_and_cache, count: count, first: 5)
  expect leakrank("snaps") == 0
  expect Stdout.out
    == "Too few snapshots to show a trend: found {count}, and at least 6 are needed. Nothing is accused.\n"
}

test "--min-growth hides a small leak" {
  save_series(slow_leak_and_cache, count: 6, first: 5)
  expect leakrank("snaps --min-growth 5000") == 0 and Stdout.out.contains("No steady leak")
}

test "--top limits how many findings of a kind are shown" {
  save_series(at => leak_and_cache(at * 1024, at * 2048), count: 6, first: 0)
  expect leakrank("snaps --top 1") == 0 and Stdout.out.contains("\n1. cache.py:3 leaks")
  expect Stdout.out.contains("\nAnd 1 more,") and not Stdout.out.contains("leak.py")
}

test "a limit of zero is refused" {
  expect leakrank(each("snaps --top 0", "snaps --min-growth 0")) == 2
}

test "a file that isn't a snapshot is named" {
  Fs.files["snaps/notes.txt"] = []
  expect leakrank("snaps") == 1 and Stdout.out == ""
  expect complaint().contains("notes.txt can't be loaded as a tracemalloc snapshot")
}

test "one bad snapshot stops the run, wherever it comes" {
  save_series(slow_leak_and_cache, count: 8, first: 5)
  name = "{each(5..13)}.snap"
  if each(false, true) {
    damage(name)
  } else {
    save(name, leak_and_cache(10, 20))
    Loader.snapshots[name].files = []
  }

  expect leakrank("snaps") == 1 and Stdout.out == "" and complaint().contains(" {name} ")
}

test "--by-time finds a leak that shrinks in the order of the names" {
  io.make_folders("snaps")
  for at, name in ["f", "e", "d", "c", "b", "a"] {
    io.save("snaps/{name}", "")
    Loader.snapshots[name] = snapshot_of(leak_and_cache(at * 1024, 0)).figures
    _ = tasks.sleep(1h)
  }

  (arguments, series, verdict) = each(
    ("snaps --by-time", "from f to a, by modification time.", "1. leak.py:2 leaks about 1.0 KiB"),
    ("snaps", "from a to f, by name.", "No steady leak was found."),
  )

  expect leakrank(arguments) == 0 and Stdout.out.contains(series) and Stdout.out.contains(verdict)
}

test "a missing folder is an error" {
  expect leakrank("snaps") == 1 and complaint().contains("no such file or folder")
}

test "a snapshot that doesn't reconcile stops the run" {
  save("1.snap", leak_and_cache(10, 20))
  Loader.snapshots["1.snap"].files[1].bytes = 21
  expect leakrank("snaps") == 1 and Stdout.out == ""
  expect complaint()
    .contains("1.snap doesn't reconcile: cache.py has 20 bytes by traceback, but 21 by file")
}

test "snapshots with different traceback limits aren't compared" {
  save("1.snap", leak_and_cache(10, 20))
  save("2.snap", leak_and_cache(10, 20), depth_limit: 2)
  expect leakrank("snaps") == 1 and complaint().contains("2.snap has a traceback limit of 2")
}

fn decoder_path(caller: Int) -> Text { "main.py:1 app.py:{caller} decoder.py:353" }

test "tables that load in turn through one line are unclear, and rank below a slow leak" {
  text = report_on(at => [
    ("main.py:1 app.py:9", at * 500),
    (decoder_path(21), loaded(at, 5, 8 << 20)),
    (decoder_path(22), loaded(at, 7, 11 << 20)),
    (decoder_path(23), loaded(at, 9, 9 << 20)),
    (decoder_path(24), loaded(at, 11, 10 << 20)),
  ])

  expect text == """
    12 snapshots, from 1.snap to 12.snap, by name.
    In each, the sizes by traceback add up to the totals by file.

    All traced memory  ▁▁▁▁▂▂▅▅▆▆██  0 B to 38.0 MiB
      on leaking paths   +5.4 KiB
      on unclear paths   +38.0 MiB
      on one-time paths  +0 B
      everywhere else    +0 B

    == Steady leaks ==

    1. app.py:9 leaks about 500 B per snapshot
       ▁▁▂▃▃▄▅▆▆▇██  0 B to 5.4 KiB
       It rose in 11 of 11 intervals, and never fell.
       What it never gave back kept climbing after the warm-up, and hasn't leveled off.
       Call path, outermost first:
         main.py:1
         app.py:9

    == Unclear, and not accused ==

    2. decoder.py:353 rose by 38.0 MiB, on paths that each filled once
       ▁▁▁▁▂▂▄▄▆▆██  0 B to 38.0 MiB
       It rose in 4 of 11 intervals, and never fell.
       No path in it keeps growing, so it may be caches that filled in turn.
       It's the sum of 4 call paths. The busiest, outermost first:
         main.py:1
         app.py:22
         decoder.py:353

    """
}

test "small imports that come in turn beneath one caller are unclear" {
  text = report_on(at => List.filled_by(8, n => {
    ("main.py:1 app.py:30 module{n}.py:1", loaded(at, 5 + n, if n == 2 { 640 } else { 600 }))
  }))

  expect text == """
    12 snapshots, from 1.snap to 12.snap, by name.
    In each, the sizes by traceback add up to the totals by file.

    All traced memory  ▁▁▁▁▁▂▄▅▆▇██  0 B to 4.7 KiB
      on leaking paths   +0 B
      on unclear paths   +4.7 KiB
      on one-time paths  +0 B
      everywhere else    +0 B

    No steady leak was found.

    == Unclear, and not accused ==

    1. Code beneath app.py:30 rose by 4.7 KiB, on paths that each filled once
       ▁▁▁▁▁▂▄▅▆▇██  0 B to 4.7 KiB
       It rose in 8 of 11 intervals, and never fell.
       No path in it keeps growing, so it may be caches that filled in turn.
       It's the sum of 8 call paths. The busiest, outermost first:
         main.py:1
         app.py:30
         module2.py:1

    """
}

test "a leaking line is judged without the table that it also loads" {
  text = report_on(at => [
    (decoder_path(21), at * 70),
    (decoder_path(22), at * 80),
    (decoder_path(23), loaded(at, 7, 9 << 20)),
  ])

  expect text == """
    12 snapshots, from 1.snap to 12.snap, by name.
    In each, the sizes by traceback add up to the totals by file.

    All traced memory  ▁▁▁▁▁▁██████  0 B to 9.0 MiB
      on leaking paths   +1.6 KiB
      on unclear paths   +0 B
      on one-time paths  +9.0 MiB
      everywhere else    +0 B

    == Steady leaks ==

    1. decoder.py:353 leaks about 150 B per snapshot
       ▁▁▂▃▃▄▅▆▆▇██  0 B to 1.6 KiB
       It rose in 11 of 11 intervals, and never fell.
       What it never gave back kept climbing after the warm-up, and hasn't leveled off.
       It's the sum of 2 call paths. The busiest, outermost first:
         main.py:1
         app.py:22
         decoder.py:353

    == One-time rises and spikes, not accused ==

    2. decoder.py:353 rose once, by 9.0 MiB
       ▁▁▁▁▁▁██████  0 B to 9.0 MiB
       It rose in 1 of 11 intervals, and never fell.
       It was within a tenth of that by 7.snap, and then leveled off.
       Call path, outermost first:
         main.py:1
         app.py:23
         decoder.py:353

    """
}

test "one line can have both a leak and tables that load in turn" {
  text = report_on(at => [
    ("main.py:1 app.py:9", at * 500),
    (decoder_path(21), at * 70),
    (decoder_path(22), at * 80),
    (decoder_path(23), loaded(at, 5, 8 << 20)),
    (decoder_path(24), loaded(at, 7, 11 << 20)),
    (decoder_path(25), loaded(at, 9, 9 << 20)),
    (decoder_path(26), loaded(at, 11, 10 << 20)),
  ])

  expect text == """
    12 snapshots, from 1.snap to 12.snap, by name.
    In each, the sizes by traceback add up to the totals by file.

    All traced memory  ▁▁▁▁▂▂▅▅▆▆██  0 B to 38.0 MiB
      on leaking paths   +7.0 KiB
      on unclear paths   +38.0 MiB
      on one-time paths  +0 B
      everywhere else    +0 B

    == Steady leaks ==

    1. app.py:9 leaks about 500 B per snapshot
       ▁▁▂▃▃▄▅▆▆▇██  0 B to 5.4 KiB
       It rose in 11 of 11 intervals, and never fell.
       What it never gave back kept climbing after the warm-up, and hasn't leveled off.
       Call path, outermost first:
         main.py:1
         app.py:9

    2. decoder.py:353 leaks about 150 B per snapshot
       ▁▁▂▃▃▄▅▆▆▇██  0 B to 1.6 KiB
       It rose in 11 of 11 intervals, and never fell.
       What it never gave back kept climbing after the warm-up, and hasn't leveled off.
       It's the sum of 2 call paths. The busiest, outermost first:
         main.py:1
         app.py:22
         decoder.py:353

    == Unclear, and not accused ==

    3. decoder.py:353 rose by 38.0 MiB, on paths that each filled once
       ▁▁▁▁▂▂▄▄▆▆██  0 B to 38.0 MiB
       It rose in 4 of 11 intervals, and never fell.
       No path in it keeps growing, so it may be caches that filled in turn.
       It's the sum of 4 call paths. The busiest, outermost first:
         main.py:1
         app.py:24
         decoder.py:353

    """
}

test "a path that leaks by itself in bursts is accused" {
  text = report_on(at => [
    ("main.py:1 app.py:9", at * 500),
    (decoder_path(21), max(at / 2 - 1, 0) << 20),
  ])

  expect text == """
    12 snapshots, from 1.snap to 12.snap, by name.
    In each, the sizes by traceback add up to the totals by file.

    All traced memory  ▁▁▁▁▃▃▅▅▆▇██  0 B to 4.0 MiB
      on leaking paths   +4.0 MiB
      on unclear paths   +0 B
      on one-time paths  +0 B
      everywhere else    +0 B

    == Steady leaks ==

    1. decoder.py:353 leaks about 512.0 KiB per snapshot
       ▁▁▁▁▂▂▄▄▆▆██  0 B to 4.0 MiB
       It rose in 4 of 11 intervals, and never fell.
       What it never gave back kept climbing after the warm-up, and hasn't leveled off.
       Call path, outermost first:
         main.py:1
         app.py:21
         decoder.py:353

    2. app.py:9 leaks about 500 B per snapshot
       ▁▁▂▃▃▄▅▆▆▇██  0 B to 5.4 KiB
       It rose in 11 of 11 intervals, and never fell.
       What it never gave back kept climbing after the warm-up, and hasn't leveled off.
       Call path, outermost first:
         main.py:1
         app.py:9

    """
}

test "tables that don't climb together are listed alone" {
  text = report_on(at => [
    ("main.py:1 app.py:9", at * 500),
    (decoder_path(21), loaded(at, 5, 8 << 20)),
    (decoder_path(22), loaded(at, 9, 11 << 20)),
  ])

  expect text == """
    12 snapshots, from 1.snap to 12.snap, by name.
    In each, the sizes by traceback add up to the totals by file.

    All traced memory  ▁▁▁▁▄▄▄▄████  0 B to 19.0 MiB
      on leaking paths   +5.4 KiB
      on unclear paths   +0 B
      on one-time paths  +19.0 MiB
      everywhere else    +0 B

    == Steady leaks ==

    1. app.py:9 leaks about 500 B per snapshot
       ▁▁▂▃▃▄▅▆▆▇██  0 B to 5.4 KiB
       It rose in 11 of 11 intervals, and never fell.
       What it never gave back kept climbing after the warm-up, and hasn't leveled off.
       Call path, outermost first:
         main.py:1
         app.py:9

    == One-time rises and spikes, not accused ==

    2. decoder.py:353 rose once, by 11.0 MiB
       ▁▁▁▁▁▁▁▁████  0 B to 11.0 MiB
       It rose in 1 of 11 intervals, and never fell.
       It was within a tenth of that by 9.snap, and then leveled off.
       Call path, outermost first:
         main.py:1
         app.py:22
         decoder.py:353

    3. decoder.py:353 rose once, by 8.0 MiB
       ▁▁▁▁████████  0 B to 8.0 MiB
       It rose in 1 of 11 intervals, and never fell.
       It was within a tenth of that by 5.snap, and then leveled off.
       Call path, outermost first:
         main.py:1
         app.py:21
         decoder.py:353

    """
}

test "bytes that only move between a line's paths aren't a leak" {
  text = report_on(at => [
    (decoder_path(21), at * 70),
    (decoder_path(22), at * 80),
    (decoder_path(23), 1650 - at * 150),
  ])

  expect text == """
    12 snapshots, from 1.snap to 12.snap, by name.
    In each, the sizes by traceback add up to the totals by file.

    All traced memory  ▁▁▁▁▁▁▁▁▁▁▁▁  1.6 KiB to 1.6 KiB
      on leaking paths   +0 B
      on unclear paths   +0 B
      on one-time paths  +0 B
      everywhere else    +0 B

    No steady leak was found.

    """
}

test "a cache that's nearly full is listed, and doesn't hide the small leaks beside it" {
  mebibytes = [0, 0, 0, 0, 20, 40, 60, 80, 85, 89, 92, 95]
  text = report_on(at => [
    ("main.py:1 app.py:9 cache.py:3", mebibytes[at] << 20),
    ("main.py:1 app.py:9 audit.py:4", at * 70),
    ("main.py:1 app.py:9 trace.py:5", at * 80),
  ])

  expect text.contains("\n1. Code beneath app.py:9 leaks about 150 B per snapshot\n")
  expect text.contains("\n2. cache.py:3 kept 95.0 MiB after the warm-up, but is slowing down\n")
}

test "a link to a snapshot isn't another snapshot" {
  save_series(slow_leak_and_cache, count: 12, first: 5)
  (link, target) = each(("latest.snap", "16.snap"), ("baseline.snap", "5.snap"), ("0", "9.snap"))
  save_link(link, target)
  expect leakrank(each("snaps", "snaps --by-time")) == 0
  expect Stdout.out.starts_with("12 snapshots, from 5.snap to 16.snap")
  expect Stdout.out.contains("\nLeft out: {link}.\n") and Stdout.out.contains("1. leak.py:2 leaks")
}

test "a link doesn't make up for too few snapshots" {
  save_series(slow_leak_and_cache, count: 5, first: 5)
  save_link("0.snap", "5.snap")
  expect leakrank("snaps") == 0 and Stdout.out.starts_with("Too few snapshots")
}

test "two names for one file stop the run, if neither is just a link to the other" {
  save_series(slow_leak_and_cache, count: 12, first: 5)
  file_details.make_hard_link("snaps/16.snap", "snaps/latest.snap")
  Loader.snapshots["latest.snap"] = Loader.snapshots.get("16.snap") else panic("it was saved")
  expect leakrank("snaps") == 1 and Stdout.out == ""
  expect complaint().contains("16.snap and latest.snap are the same file")
}

test "names that go round the clock get a warning, and keep their order" {
  names = List<Text>.filled_by(24, at => "{((at + 9) % 24).zero_pad(2)}00.snap")
  save_timed(List.filled_by(24, at => (names[at][..], at * 3600 * second)))
  Fs.files["snaps/.notes"] = []
  expect leakrank("snaps") == 0 and Stdout.out.starts_with("""
    24 snapshots, from 0000.snap to 2300.snap, by name.
    In each, the sizes by traceback add up to the totals by file.
    Left out: .notes.
    0900.snap was saved before 0800.snap. Unless the folder was copied, use --by-time.

    All traced
    """)
}

test "of several pairs that are out of order, only the first is named" {
  names: List<Str> = ["1.snap", "1.25.snap", "1.5.snap", "2.snap", "2.25.snap", "2.5.snap"]
  save_timed(List.filled_by(6, at => (names[at], at * 900 * second)))
  expect leakrank("snaps") == 0 and Stdout.out.contains("""
    totals by file.
    1.25.snap was saved before 1.5.snap. Unless the folder was copied, use --by-time.
    With under 9 snapshots
    """)
}

test "the warning takes a gap of over 5 seconds, an order by name and enough snapshots" {
  (count, gap, arguments, is_warned) = each(
    (6, 5 * second + 1, "snaps", true),
    (6, 5 * second, "snaps", false),
    (6, 60 * second, "snaps --by-time", false),
    (5, 60 * second, "snaps", false),
  )

  start = each(100 * second, 2 * second - 1)
  names: List<Str> = ["a", "b", "c", "d", "e", "f"]
  save_timed(List.filled_by(count, at => (names[at], if at < 4 { start } else { start - gap })))
  expect leakrank(arguments) == 0 and Stdout.out.contains(" was saved before ") == is_warned
}

test "a copy of the last snapshot is counted, and is named" {
  save("latest.snap", [("main.py:1 app.py:9", 5500)])
  Fs.files["snaps/.notes"] = []
  expect report_on(at => [("main.py:1 app.py:9", at * 500)]) == """
    13 snapshots, from 1.snap to latest.snap, by name.
    In each, the sizes by traceback add up to the totals by file.
    Left out: .notes.
    The last two snapshots have the same sizes. If latest.snap is a copy, remove it: it makes leaks look paused.

    All traced memory  ▁▁▂▃▃▄▅▆▆▇███  0 B to 5.4 KiB
      on leaking paths   +0 B
      on unclear paths   +5.4 KiB
      on one-time paths  +0 B
      everywhere else    +0 B

    No steady leak was found.

    == Unclear, and not accused ==

    1. app.py:9 kept 3.4 KiB after the warm-up, and then paused
       ▁▁▂▃▃▄▅▆▆▇███  0 B to 5.4 KiB
       It rose in 11 of 12 intervals, and never fell.
       It ends in its longest pause, so it may be a cache that has just filled.
       Call path, outermost first:
         main.py:1
         app.py:9

    """
}

test "the warning of a copy comes after the one about the order, and takes enough snapshots" {
  count = each(5, 6)
  names: List<Str> = ["a", "b", "c", "d", "e", "f"]
  save_timed(List.filled_by(count, at => (names[at], if at == 0 { 60 * second } else { 0 })))
  Loader.snapshots[names[count - 1]] = snapshot_of(leak_and_cache((count - 2) * 1024, 0)).figures
  expect leakrank("snaps") == 0
  if count == 5 {
    expect Stdout.out.starts_with("Too few snapshots") and not Stdout.out.contains("copy")
  } else {
    expect Stdout.out.contains("""
      use --by-time.
      The last two snapshots have the same sizes. If f is a copy, remove it: it makes leaks look paused.
      With under 9 snapshots
      """)
  }
}

test "a cache that spiked before it filled rose once" {
  text = report_on(at => [
    ("main.py:1 app.py:9", at * 500),
    ("main.py:1 cache.py:3", if at == 2 { 30 << 20 } else { loaded(at, 7, 100 << 20) }),
  ])

  expect text == """
    12 snapshots, from 1.snap to 12.snap, by name.
    In each, the sizes by traceback add up to the totals by file.

    All traced memory  ▁▁▃▁▁▁██████  0 B to 100.0 MiB
      on leaking paths   +5.4 KiB
      on unclear paths   +0 B
      on one-time paths  +100.0 MiB
      everywhere else    +0 B

    == Steady leaks ==

    1. app.py:9 leaks about 500 B per snapshot
       ▁▁▂▃▃▄▅▆▆▇██  0 B to 5.4 KiB
       It rose in 11 of 11 intervals, and never fell.
       What it never gave back kept climbing after the warm-up, and hasn't leveled off.
       Call path, outermost first:
         main.py:1
         app.py:9

    == One-time rises and spikes, not accused ==

    2. cache.py:3 rose once, by 100.0 MiB
       ▁▁▃▁▁▁██████  0 B to 100.0 MiB
       It rose in 2 of 11 intervals, and fell in 1.
       It was within a tenth of that by 7.snap, and then leveled off.
       Call path, outermost first:
         main.py:1
         cache.py:3

    """
}

test "a refilled cache may dip by a quarter, and is nearly full from when it last came back" {
  full = 8 << 20
  before: List<Int> = [0, 0, full, 0, 0, 0, full, full]
  text = report_on(at => [
    ("main.py:1 app.py:9", at * 500),
    ("main.py:1 cache.py:3", if at == 8 { 6 << 20 } else { before.get(at) else full }),
    ("main.py:1 pool.py:4", if at == 8 { (6 << 20) - 1 } else { before.get(at) else full }),
  ])

  expect text == """
    12 snapshots, from 1.snap to 12.snap, by name.
    In each, the sizes by traceback add up to the totals by file.

    All traced memory  ▁▁█▁▁▁██▆███  0 B to 16.0 MiB
      on leaking paths   +5.4 KiB
      on unclear paths   +0 B
      on one-time paths  +8.0 MiB
      everywhere else    +8.0 MiB

    == Steady leaks ==

    1. app.py:9 leaks about 500 B per snapshot
       ▁▁▂▃▃▄▅▆▆▇██  0 B to 5.4 KiB
       It rose in 11 of 11 intervals, and never fell.
       What it never gave back kept climbing after the warm-up, and hasn't leveled off.
       Call path, outermost first:
         main.py:1
         app.py:9

    == One-time rises and spikes, not accused ==

    2. cache.py:3 rose once, by 8.0 MiB
       ▁▁█▁▁▁██▆███  0 B to 8.0 MiB
       It rose in 3 of 11 intervals, and fell in 2.
       It was within a tenth of that by 10.snap, and then leveled off.
       Call path, outermost first:
         main.py:1
         cache.py:3

    """
}

fn audit_path(handler: Int) -> Text { "main.py:1 handlers.py:{handler} audit.py:7" }

test "a buffer that several handlers add to is accused, though the last one's path is filled" {
  handlers = [50, 50, 10, 20, 30, 10, 20, 30, 10, 20, 40, 40]
  text = report_on(at => [
    (audit_path(handlers[at]), (at + 1) << 20),
    ("main.py:1 app.py:9", at * 500),
    ("main.py:1 cache.py:3", loaded(at, 7, 40 << 20)),
  ])

  expect text == """
    12 snapshots, from 1.snap to 12.snap, by name.
    In each, the sizes by traceback add up to the totals by file.

    All traced memory  ▁▁▁▁▁▁██████  1.0 MiB to 52.0 MiB
      on leaking paths   +11.0 MiB
      on unclear paths   +0 B
      on one-time paths  +40.0 MiB
      everywhere else    +0 B

    == Steady leaks ==

    1. audit.py:7 leaks about 1.0 MiB per snapshot
       ▁▁▂▃▃▄▅▆▆▇██  1.0 MiB to 12.0 MiB
       It rose in 11 of 11 intervals, and never fell.
       What it never gave back kept climbing after the warm-up, and hasn't leveled off.
       It's the sum of 5 call paths. The busiest, outermost first:
         main.py:1
         handlers.py:40
         audit.py:7

    2. app.py:9 leaks about 500 B per snapshot
       ▁▁▂▃▃▄▅▆▆▇██  0 B to 5.4 KiB
       It rose in 11 of 11 intervals, and never fell.
       What it never gave back kept climbing after the warm-up, and hasn't leveled off.
       Call path, outermost first:
         main.py:1
         app.py:9

    == One-time rises and spikes, not accused ==

    3. cache.py:3 rose once, by 40.0 MiB
       ▁▁▁▁▁▁██████  0 B to 40.0 MiB
       It rose in 1 of 11 intervals, and never fell.
       It was within a tenth of that by 7.snap, and then leveled off.
       Call path, outermost first:
         main.py:1
         cache.py:3

    """
}

test "a buffer that has paused is one unclear finding, without its line's small path" {
  holders = [10, 20, 10, 20, 10, 20, 10, 20, 10, 20, 30, 30]
  text = report_on(at => {
    size = min(at + 2, 12) * 10_000
    [
      (audit_path(10), if holders[at] == 10 { size } else { 64 }),
      (audit_path(20), if holders[at] == 20 { size } else { loaded(at, 2, 64) }),
      (audit_path(30), if holders[at] == 30 { size } else { 0 }),
      (audit_path(60), loaded(at, 8, 300)),
      ("main.py:1 app.py:9", at * 500),
    ]
  })

  expect text == """
    12 snapshots, from 1.snap to 12.snap, by name.
    In each, the sizes by traceback add up to the totals by file.

    All traced memory  ▁▁▂▃▄▄▅▆▇███  19.5 KiB to 123.0 KiB
      on leaking paths   +5.4 KiB
      on unclear paths   +97.8 KiB
      on one-time paths  +0 B
      everywhere else    +300 B

    == Steady leaks ==

    1. app.py:9 leaks about 500 B per snapshot
       ▁▁▂▃▃▄▅▆▆▇██  0 B to 5.4 KiB
       It rose in 11 of 11 intervals, and never fell.
       What it never gave back kept climbing after the warm-up, and hasn't leveled off.
       Call path, outermost first:
         main.py:1
         app.py:9

    == Unclear, and not accused ==

    2. audit.py:7 kept 68.4 KiB after the warm-up, and then paused
       ▁▁▂▃▄▄▅▆▇███  19.5 KiB to 117.3 KiB
       It rose in 10 of 11 intervals, and never fell.
       It ends in its longest pause, so it may be a cache that has just filled.
       It's the sum of 3 call paths. The busiest, outermost first:
         main.py:1
         handlers.py:30
         audit.py:7

    """
}

// One snapshot has 1024 bytes on another path at the buffer's line.
fn buffer_with_neighbor(at: Int) -> Paths {
  handlers = [10, 10, 10, 10, 20, 20, 20, 20, 30, 30, 30, 40]
  [(audit_path(handlers[at]), (at + 1) << 20), (audit_path(60), if at == 5 { 1024 } else { 0 })]
}

test "paths aren't one buffer if two of them are large at once" {
  expect report_on(buffer_with_neighbor) == """
    12 snapshots, from 1.snap to 12.snap, by name.
    In each, the sizes by traceback add up to the totals by file.

    All traced memory  ▁▁▂▃▃▄▅▆▆▇██  1.0 MiB to 12.0 MiB
      on leaking paths   +0 B
      on unclear paths   +0 B
      on one-time paths  +11.0 MiB
      everywhere else    +0 B

    No steady leak was found.

    == One-time rises and spikes, not accused ==

    1. audit.py:7 rose once, by 12.0 MiB
       ▁▁▁▁▁▁▁▁▁▁▁█  0 B to 12.0 MiB
       It rose in 1 of 11 intervals, and never fell.
       The rise ran into the last snapshot, so it's too early to say more.
       Call path, outermost first:
         main.py:1
         handlers.py:40
         audit.py:7

    2. audit.py:7 spiked by 11.0 MiB
       ▁▁▁▁▁▁▁▁▇██▁  0 B to 0 B, with a peak of 11.0 MiB
       It rose in 3 of 11 intervals, and fell in 1.
       It peaked at 11.snap, and has given back 11.0 MiB.
       Call path, outermost first:
         main.py:1
         handlers.py:30
         audit.py:7

    3. audit.py:7 spiked by 8.0 MiB
       ▁▁▁▁▅▆▇█▁▁▁▁  0 B to 0 B, with a peak of 8.0 MiB
       It rose in 4 of 11 intervals, and fell in 1.
       It peaked at 8.snap, and has given back 8.0 MiB.
       Call path, outermost first:
         main.py:1
         handlers.py:20
         audit.py:7

    4. audit.py:7 spiked by 3.0 MiB
       ▂▄▆█▁▁▁▁▁▁▁▁  1.0 MiB to 0 B, with a peak of 4.0 MiB
       It rose in 3 of 11 intervals, and fell in 1.
       It peaked at 4.snap, and has given back 4.0 MiB.
       Call path, outermost first:
         main.py:1
         handlers.py:10
         audit.py:7

    5. audit.py:7 spiked by 1.0 KiB
       ▁▁▁▁▁█▁▁▁▁▁▁  0 B to 0 B, with a peak of 1.0 KiB
       It rose in 1 of 11 intervals, and fell in 1.
       It peaked at 6.snap, and has given back 1.0 KiB.
       Call path, outermost first:
         main.py:1
         handlers.py:60
         audit.py:7

    """
}

test "--min-growth says which paths are large" {
  expect report_on(buffer_with_neighbor, "--min-growth 1025") == """
    12 snapshots, from 1.snap to 12.snap, by name.
    In each, the sizes by traceback add up to the totals by file.

    All traced memory  ▁▁▂▃▃▄▅▆▆▇██  1.0 MiB to 12.0 MiB
      on leaking paths   +11.0 MiB
      on unclear paths   +0 B
      on one-time paths  +0 B
      everywhere else    +0 B

    == Steady leaks ==

    1. audit.py:7 leaks about 1.0 MiB per snapshot
       ▁▁▂▃▃▄▅▆▆▇██  1.0 MiB to 12.0 MiB
       It rose in 11 of 11 intervals, and never fell.
       What it never gave back kept climbing after the warm-up, and hasn't leveled off.
       It's the sum of 4 call paths. The busiest, outermost first:
         main.py:1
         handlers.py:40
         audit.py:7

    """
}

test "a buffer that rose once has its paths listed alone" {
  text = report_on(at => [
    (audit_path(min(at / 2 + 1, 3) * 10), min(at + 1, 6) << 20),
    ("main.py:1 app.py:9", at * 500),
  ])

  expect text == """
    12 snapshots, from 1.snap to 12.snap, by name.
    In each, the sizes by traceback add up to the totals by file.

    All traced memory  ▁▂▄▅▇███████  1.0 MiB to 6.0 MiB
      on leaking paths   +5.4 KiB
      on unclear paths   +0 B
      on one-time paths  +5.0 MiB
      everywhere else    +0 B

    == Steady leaks ==

    1. app.py:9 leaks about 500 B per snapshot
       ▁▁▂▃▃▄▅▆▆▇██  0 B to 5.4 KiB
       It rose in 11 of 11 intervals, and never fell.
       What it never gave back kept climbing after the warm-up, and hasn't leveled off.
       Call path, outermost first:
         main.py:1
         app.py:9

    == One-time rises and spikes, not accused ==

    2. audit.py:7 rose once, by 6.0 MiB
       ▁▁▁▁▇███████  0 B to 6.0 MiB
       It rose in 2 of 11 intervals, and never fell.
       It was within a tenth of that by 6.snap, and then leveled off.
       Call path, outermost first:
         main.py:1
         handlers.py:30
         audit.py:7

    3. audit.py:7 spiked by 4.0 MiB
       ▁▁▆█▁▁▁▁▁▁▁▁  0 B to 0 B, with a peak of 4.0 MiB
       It rose in 2 of 11 intervals, and fell in 1.
       It peaked at 4.snap, and has given back 4.0 MiB.
       Call path, outermost first:
         main.py:1
         handlers.py:20
         audit.py:7

    4. audit.py:7 spiked by 1.0 MiB
       ▄█▁▁▁▁▁▁▁▁▁▁  1.0 MiB to 0 B, with a peak of 2.0 MiB
       It rose in 1 of 11 intervals, and fell in 1.
       It peaked at 2.snap, and has given back 2.0 MiB.
       Call path, outermost first:
         main.py:1
         handlers.py:10
         audit.py:7

    """
}

test "--not-mine without --mine is refused" {
  save_series(slow_leak_and_cache, count: 6, first: 5)
  expect leakrank("snaps --not-mine lib/") == 2 and Stdout.out == ""
  expect complaint().contains("--not-mine needs a --mine")
}

test "an empty prefix is refused" {
  save_series(slow_leak_and_cache, count: 6, first: 5)
  option = each("--mine", "--not-mine")
  Env.arguments = ["snaps", "--mine", "app/", option, ""]
  expect main() == 2 and Stdout.out == ""
  expect complaint().contains(option) and complaint().contains("can't be empty")
}

test "a prefix that matches no file is named once, and so is the change on paths with no own line" {
  text = report_on(
    at => [
      ("lib/thread.py:1 lib/pool.py:2 lib/pool.py:3 lib/db.py:4", (at + 1) * 2000),
      ("app/main.py:1 lib/db.py:4", (at + 1) * 700),
    ],
    "--mine ap/ --mine app/ --mine main.py --mine ap/",
  )

  expect text == """
    12 snapshots, from 1.snap to 12.snap, by name.
    In each, the sizes by traceback add up to the totals by file.
    No file in the snapshots begins with ap/.
    No file in the snapshots begins with main.py.
    Call paths with no line of yours changed by +21.5 KiB.

    All traced memory  ▁▁▂▃▃▄▅▆▆▇██  2.6 KiB to 31.6 KiB
      on leaking paths   +29.0 KiB
      on unclear paths   +0 B
      on one-time paths  +0 B
      everywhere else    +0 B

    == Steady leaks ==

    1. lib/db.py:4 leaks about 2.0 KiB per snapshot
       ▁▁▂▃▃▄▅▆▆▇██  2.0 KiB to 23.4 KiB
       It rose in 11 of 11 intervals, and never fell.
       What it never gave back kept climbing after the warm-up, and hasn't leveled off.
       Call path, outermost first:
         lib/thread.py:1
         lib/pool.py:2
         lib/pool.py:3
         lib/db.py:4

    2. app/main.py:1 leaks about 700 B per snapshot
       ▁▁▂▃▃▄▅▆▆▇██  700 B to 8.2 KiB
       It rose in 11 of 11 intervals, and never fell.
       What it never gave back kept climbing after the warm-up, and hasn't leveled off.
       Call path, outermost first:
         app/main.py:1
         lib/db.py:4

    """
}

test "the notes on prefixes follow all the others, and take enough snapshots" {
  count = each(5, 6)
  save_series(at => leak_and_cache(100 - min(at, 1), 0), count, first: 0, depth_limit: 2)
  text = printed("snaps --mine src/ --not-mine lib/")
  lines = text.lines()
  if count == 5 {
    expect lines.size == 1 and lines[0].starts_with("Too few snapshots")
  } else {
    expect lines[4..8] == [
      "Call paths were cut to 2 frames. Give tracemalloc.start a larger number for more.",
      "No file in the snapshots begins with src/.",
      "Call paths with no line of yours changed by -1 B.",
      "",
    ]
  }
}

test "a line that leaks through a library is one finding, with its whole pace" {
  copying = "lib/copy.py:146 lib/copy.py:231"
  serving = "app/main.py:6 lib/web.py:7 lib/web.py:8"
  text = report_on(
    at => [
      ("app/main.py:5 app/jobs.py:34 {copying} {copying}", (at + 1) * 3000),
      ("app/main.py:5 app/jobs.py:34 {copying}", (at + 1) * 2000),
      ("{serving} app/jobs.py:34 lib/copy.py:146 lib/copy.py:228", (at + 1) * 1000),
      ("app/main.py:5 app/jobs.py:34", (at + 1) * 100),
      ("{serving} app/jobs.py:40", (at + 1) * 4000),
      ("app/main.py:5 app/jobs.py:36 lib/xml.py:10 lib/xml.py:20", (at + 1) * 500),
    ],
    "--mine app/",
  )

  expect text == """
    12 snapshots, from 1.snap to 12.snap, by name.
    In each, the sizes by traceback add up to the totals by file.

    All traced memory  ▁▁▂▃▃▄▅▆▆▇██  10.4 KiB to 124.2 KiB
      on leaking paths   +113.9 KiB
      on unclear paths   +0 B
      on one-time paths  +0 B
      everywhere else    +0 B

    == Steady leaks ==

    1. app/jobs.py:34 leaks about 6.0 KiB per snapshot
       ▁▁▂▃▃▄▅▆▆▇██  6.0 KiB to 71.5 KiB
       It rose in 11 of 11 intervals, and never fell.
       What it never gave back kept climbing after the warm-up, and hasn't leveled off.
       It's the sum of 4 call paths. The busiest, outermost first:
         app/main.py:5
         app/jobs.py:34
         ... 3 frames of other code
         lib/copy.py:231

    2. app/jobs.py:40 leaks about 3.9 KiB per snapshot
       ▁▁▂▃▃▄▅▆▆▇██  3.9 KiB to 46.9 KiB
       It rose in 11 of 11 intervals, and never fell.
       What it never gave back kept climbing after the warm-up, and hasn't leveled off.
       Call path, outermost first:
         app/main.py:6
         lib/web.py:7
         lib/web.py:8
         app/jobs.py:40

    3. app/jobs.py:36 leaks about 500 B per snapshot
       ▁▁▂▃▃▄▅▆▆▇██  500 B to 5.9 KiB
       It rose in 11 of 11 intervals, and never fell.
       What it never gave back kept climbing after the warm-up, and hasn't leveled off.
       Call path, outermost first:
         app/main.py:5
         app/jobs.py:36
         lib/xml.py:10
         lib/xml.py:20

    """
}

test "the longest prefix says whose a line is" {
  nested = "--mine app/venv/ours/ --mine app/ --not-mine app/venv/"
  text = report_on(
    at => [
      ("app/main.py:1 app/b.py:3 app/venv/ours/db.py:4 app/venv/json.py:30", (at + 1) * 700),
      ("app/main.py:2 tools/t.py:5", (at + 1) * 300),
      ("app/main.py:1 app/a.py:2 app/venv/json.py:9", (at + 1) * 110),
      ("app/main.py:1 app/a.py:2 app/venv/json.py:12", (at + 1) * 90),
      ("app/main.py:1 app/b.py:3 app/venv/json.py:9", (at + 1) * 80),
      ("app/main.py:1 app/b.py:3 app/venv/json.py:12", (at + 1) * 70),
    ],
    "{nested} --not-mine tools/ --mine tools/",
  )

  expect text == """
    12 snapshots, from 1.snap to 12.snap, by name.
    In each, the sizes by traceback add up to the totals by file.

    All traced memory  ▁▁▂▃▃▄▅▆▆▇██  1.3 KiB to 15.8 KiB
      on leaking paths   +14.5 KiB
      on unclear paths   +0 B
      on one-time paths  +0 B
      everywhere else    +0 B

    == Steady leaks ==

    1. app/venv/ours/db.py:4 leaks about 700 B per snapshot
       ▁▁▂▃▃▄▅▆▆▇██  700 B to 8.2 KiB
       It rose in 11 of 11 intervals, and never fell.
       What it never gave back kept climbing after the warm-up, and hasn't leveled off.
       Call path, outermost first:
         app/main.py:1
         app/b.py:3
         app/venv/ours/db.py:4
         app/venv/json.py:30

    2. app/main.py:2 leaks about 300 B per snapshot
       ▁▁▂▃▃▄▅▆▆▇██  300 B to 3.5 KiB
       It rose in 11 of 11 intervals, and never fell.
       What it never gave back kept climbing after the warm-up, and hasn't leveled off.
       Call path, outermost first:
         app/main.py:2
         tools/t.py:5

    3. app/a.py:2 leaks about 200 B per snapshot
       ▁▁▂▃▃▄▅▆▆▇██  200 B to 2.3 KiB
       It rose in 11 of 11 intervals, and never fell.
       What it never gave back kept climbing after the warm-up, and hasn't leveled off.
       It's the sum of 2 call paths. The busiest, outermost first:
         app/main.py:1
         app/a.py:2
         app/venv/json.py:9

    4. app/b.py:3 leaks about 150 B per snapshot
       ▁▁▂▃▃▄▅▆▆▇██  150 B to 1.8 KiB
       It rose in 11 of 11 intervals, and never fell.
       What it never gave back kept climbing after the warm-up, and hasn't leveled off.
       It's the sum of 2 call paths. The busiest, outermost first:
         app/main.py:1
         app/b.py:3
         app/venv/json.py:9

    """
}

test "a noisy path doesn't split the leaks at its own line" {
  noise = [500, 900, 100, 800, 200, 900, 300, 700, 100, 900, 400, 50]
  text = report_on(
    at => [
      ("app/main.py:1 app/api.py:7 lib/db.py:50", noise[at] * 1000),
      ("app/main.py:1 app/api.py:7 lib/db.py:10", (at + 1) * 2000),
      ("app/main.py:1 app/api.py:7 lib/db.py:11", (at + 1) * 1000),
    ],
    "--mine app/",
  )

  expect text == """
    12 snapshots, from 1.snap to 12.snap, by name.
    In each, the sizes by traceback add up to the totals by file.

    All traced memory  ▄█▁▇▂█▃▇▁█▄▁  491.2 KiB to 84.0 KiB, with a peak of 908.2 KiB
      on leaking paths   +32.2 KiB
      on unclear paths   +0 B
      on one-time paths  +0 B
      everywhere else    -439.5 KiB

    == Steady leaks ==

    1. app/api.py:7 leaks about 2.9 KiB per snapshot
       ▁▁▂▃▃▄▅▆▆▇██  2.9 KiB to 35.2 KiB
       It rose in 11 of 11 intervals, and never fell.
       What it never gave back kept climbing after the warm-up, and hasn't leveled off.
       It's the sum of 2 call paths. The busiest, outermost first:
         app/main.py:1
         app/api.py:7
         lib/db.py:10

    """
}

test "a buffer or a small leak that several own lines share is headed by the library's line" {
  text = report_on(
    at => [
      ("app/main.py:1 app/h.py:1 lib/db.py:4", (at + 1) * 3_000_000),
      ("app/main.py:1 app/h.py:{at % 3 + 1} lib/log.py:88", (at + 1) * 100_000),
      ("app/main.py:1 app/x.py:1 lib/text.py:6", (at + 1) * 100),
      ("app/main.py:1 app/x.py:2 lib/text.py:6", (at + 1) * 90),
    ],
    "--mine app/",
  )

  expect text == """
    12 snapshots, from 1.snap to 12.snap, by name.
    In each, the sizes by traceback add up to the totals by file.

    All traced memory  ▁▁▂▃▃▄▅▆▆▇██  3.0 MiB to 35.5 MiB
      on leaking paths   +32.5 MiB
      on unclear paths   +0 B
      on one-time paths  +0 B
      everywhere else    +0 B

    == Steady leaks ==

    1. app/h.py:1 leaks about 2.9 MiB per snapshot
       ▁▁▂▃▃▄▅▆▆▇██  2.9 MiB to 34.3 MiB
       It rose in 11 of 11 intervals, and never fell.
       What it never gave back kept climbing after the warm-up, and hasn't leveled off.
       Call path, outermost first:
         app/main.py:1
         app/h.py:1
         lib/db.py:4

    2. lib/log.py:88 leaks about 97.7 KiB per snapshot
       ▁▁▂▃▃▄▅▆▆▇██  97.7 KiB to 1.1 MiB
       It rose in 11 of 11 intervals, and never fell.
       What it never gave back kept climbing after the warm-up, and hasn't leveled off.
       It's the sum of 3 call paths. The busiest, outermost first:
         app/main.py:1
         app/h.py:3
         lib/log.py:88

    3. lib/text.py:6 leaks about 190 B per snapshot
       ▁▁▂▃▃▄▅▆▆▇██  190 B to 2.2 KiB
       It rose in 11 of 11 intervals, and never fell.
       What it never gave back kept climbing after the warm-up, and hasn't leveled off.
       It's the sum of 2 call paths. The busiest, outermost first:
         app/main.py:1
         app/x.py:1
         lib/text.py:6

    """
}

test "an own line's filled paths are one finding, apart from its leak" {
  importing = "app/main.py:20 lib/imp.py:1 lib/imp.py:2"
  text = report_on(at => {
    tables = List.filled_by(4, n => {
      bytes = loaded(at, 5 + n * 2, 1_000_000 + n * 1000)
      ("app/main.py:{n + 1} app/load.py:5 lib/json.py:353", bytes)
    })

    tables + [
      ("app/main.py:9 app/load.py:5 lib/json.py:353", (at + 1) * 500),
      ("{importing} lib/imp.py:3", loaded(at, 2, 200_000)),
      ("{importing} lib/mail.py:8", loaded(at, 3, 300_000)),
      ("app/main.py:20 lib/imp.py:4", loaded(at, 3, 600)),
    ]
  }, "--mine app/")

  expect text == """
    12 snapshots, from 1.snap to 12.snap, by name.
    In each, the sizes by traceback add up to the totals by file.

    All traced memory  ▁▁▁▁▃▃▅▅▇▇██  500 B to 4.3 MiB
      on leaking paths   +5.4 KiB
      on unclear paths   +3.8 MiB
      on one-time paths  +488.9 KiB
      everywhere else    +0 B

    == Steady leaks ==

    1. app/load.py:5 leaks about 500 B per snapshot
       ▁▁▂▃▃▄▅▆▆▇██  500 B to 5.9 KiB
       It rose in 11 of 11 intervals, and never fell.
       What it never gave back kept climbing after the warm-up, and hasn't leveled off.
       Call path, outermost first:
         app/main.py:9
         app/load.py:5
         lib/json.py:353

    == Unclear, and not accused ==

    2. app/load.py:5 rose by 3.8 MiB, on paths that each filled once
       ▁▁▁▁▂▂▄▄▆▆██  0 B to 3.8 MiB
       It rose in 4 of 11 intervals, and never fell.
       No path in it keeps growing, so it may be caches that filled in turn.
       It's the sum of 4 call paths. The busiest, outermost first:
         app/main.py:4
         app/load.py:5
         lib/json.py:353

    == One-time rises and spikes, not accused ==

    3. app/main.py:20 rose once, by 488.9 KiB
       ▁▄██████████  0 B to 488.9 KiB
       It rose in 2 of 11 intervals, and never fell.
       It was within a tenth of that by 3.snap, and then leveled off.
       It's the sum of 3 call paths. The busiest, outermost first:
         app/main.py:20
         ... 2 frames of other code
         lib/mail.py:8

    """
}

test "an own line's unclear paths are one finding, apart from its spike" {
  zipping = "lib/zip.py:1 lib/zip.py:2 lib/zip.py:3"
  text = report_on(
    at => [
      ("app/main.py:1 app/cache.py:14 lib/json.py:1", min(at + 1, 10) * 5000),
      ("app/main.py:2 app/cache.py:14 lib/json.py:2", min(at + 1, 10) * 3000),
      ("app/main.py:1 app/cache.py:14 {zipping}", if at == 5 { 900_000 } else { 0 }),
    ],
    "--mine app/",
  )

  expect text == """
    12 snapshots, from 1.snap to 12.snap, by name.
    In each, the sizes by traceback add up to the totals by file.
    The last two snapshots have the same sizes. If 12.snap is a copy, remove it: it makes leaks look paused.

    All traced memory  ▁▁▁▁▁█▁▁▁▁▁▁  7.8 KiB to 78.1 KiB, with a peak of 925.8 KiB
      on leaking paths   +0 B
      on unclear paths   +70.3 KiB
      on one-time paths  +0 B
      everywhere else    +0 B

    No steady leak was found.

    == Unclear, and not accused ==

    1. app/cache.py:14 kept 46.9 KiB after the warm-up, and then paused
       ▁▁▂▃▄▅▆▇████  7.8 KiB to 78.1 KiB
       It rose in 9 of 11 intervals, and never fell.
       It ends in its longest pause, so it may be a cache that has just filled.
       It's the sum of 2 call paths. The busiest, outermost first:
         app/main.py:1
         app/cache.py:14
         lib/json.py:1

    == One-time rises and spikes, not accused ==

    2. app/cache.py:14 spiked by 878.9 KiB
       ▁▁▁▁▁█▁▁▁▁▁▁  0 B to 0 B, with a peak of 878.9 KiB
       It rose in 1 of 11 intervals, and fell in 1.
       It peaked at 6.snap, and has given back 878.9 KiB.
       Call path, outermost first:
         app/main.py:1
         app/cache.py:14
         ... 2 frames of other code
         lib/zip.py:3

    """
}

// One run of a service with a leak and a cache.
fn one_run(at: Int) -> Paths {
  [
    ("app/main.py:5 app/jobs.py:34", (at + 1) * 2048),
    ("app/main.py:5 app/cache.py:12", 1024 + min(at, 2) * 102_400),
  ]
}

test "--from begins at the snapshot after a restart" {
  save_series(at => one_run(at) + [("app/main.py:5 old/feed.py:8", (at + 1) * 50_000)], count: 8)
  save_series(one_run, count: 12, first: 9)
  expect leakrank("snaps --from 9.snap") == 0
  expect Stdout.out == """
    12 snapshots, from 9.snap to 20.snap, by name.
    In each, the sizes by traceback add up to the totals by file.
    Skipped 8 snapshots before 9.snap.

    All traced memory  ▁▄██████████  3.0 KiB to 225.0 KiB
      on leaking paths   +22.0 KiB
      on unclear paths   +0 B
      on one-time paths  +200.0 KiB
      everywhere else    +0 B

    == Steady leaks ==

    1. app/jobs.py:34 leaks about 2.0 KiB per snapshot
       ▁▁▂▃▃▄▅▆▆▇██  2.0 KiB to 24.0 KiB
       It rose in 11 of 11 intervals, and never fell.
       What it never gave back kept climbing after the warm-up, and hasn't leveled off.
       Call path, outermost first:
         app/main.py:5
         app/jobs.py:34

    == One-time rises and spikes, not accused ==

    2. app/cache.py:12 rose once, by 200.0 KiB
       ▁▄██████████  1.0 KiB to 201.0 KiB
       It rose in 2 of 11 intervals, and never fell.
       It was within a tenth of that by 11.snap, and then leveled off.
       Call path, outermost first:
         app/main.py:5
         app/cache.py:12

    """
}

// The report on nine snapshots of one run, with these notes after its first two lines.
fn report_of_nine(first: Int, notes: Str) -> Text {
  """
    9 snapshots, from {first}.snap to {first + 8}.snap, by name.
    In each, the sizes by traceback add up to the totals by file.
    {notes}
    All traced memory  ▁▄███████  3.0 KiB to 219.0 KiB
      on leaking paths   +16.0 KiB
      on unclear paths   +0 B
      on one-time paths  +200.0 KiB
      everywhere else    +0 B

    == Steady leaks ==

    1. app/jobs.py:34 leaks about 2.0 KiB per snapshot
       ▁▁▂▃▄▅▆▇█  2.0 KiB to 18.0 KiB
       It rose in 8 of 8 intervals, and never fell.
       What it never gave back kept climbing after the warm-up, and hasn't leveled off.
       Call path, outermost first:
         app/main.py:5
         app/jobs.py:34

    == One-time rises and spikes, not accused ==

    2. app/cache.py:12 rose once, by 200.0 KiB
       ▁▄███████  1.0 KiB to 201.0 KiB
       It rose in 2 of 8 intervals, and never fell.
       It was within a tenth of that by {first + 2}.snap, and then leveled off.
       Call path, outermost first:
         app/main.py:5
         app/cache.py:12

    """
}

test "a skipped snapshot isn't loaded, so it may be damaged" {
  Fs.files["snaps/1.snap"] = []
  save_series(one_run, count: 9, first: 2)
  expect leakrank("snaps --from 2.snap") == 0 and Loader.load(name: "1.snap") never called
  expect Stdout.out == report_of_nine(2, "Skipped 1 snapshot before 2.snap.\n")
}

test "--from the first snapshot changes nothing" {
  save_series(one_run, count: 9)
  expect leakrank(each("snaps --from 1.snap", "snaps")) == 0 and Stdout.out == report_of_nine(1, "")
}

test "a file that's left out doesn't count as skipped" {
  save_series(one_run, count: 3)
  save_series(one_run, count: 9, first: 4)
  Fs.files["snaps/2.txt"] = []
  expect leakrank("snaps --suffix .snap --from 4.snap") == 0
  expect Stdout.out == report_of_nine(4, "Skipped 3 snapshots before 4.snap.\nLeft out: 2.txt.\n")
}

test "a link to a skipped snapshot is still left out" {
  save_series(one_run, count: 3)
  save_series(one_run, count: 9, first: 4)
  link = each("0.snap", "baseline.snap")
  save_link(link, "1.snap")
  expect leakrank("snaps --from 4.snap") == 0
  expect Stdout.out == report_of_nine(4, "Skipped 3 snapshots before 4.snap.\nLeft out: {link}.\n")
}

test "a skipped snapshot's traceback limit and files don't reach the report" {
  job = "app/main.py:5 app/jobs.py:34"
  save_series(_ => [("old/feed.py:8", 9000)], count: 4, depth_limit: 1)
  save_series(
    at => [(job, (at + 1) * 1024), ("{job} lib/copy.py:231", (at + 1) * 3072)],
    count: 6,
    first: 5,
  )
  expect leakrank("snaps --from 5.snap --mine app/ --mine old/") == 0
  expect Stdout.out == """
    6 snapshots, from 5.snap to 10.snap, by name.
    In each, the sizes by traceback add up to the totals by file.
    Skipped 4 snapshots before 5.snap.
    With under 9 snapshots, noise can pass for a leak.
    No file in the snapshots begins with old/.

    All traced memory  ▁▂▄▅▇█  4.0 KiB to 24.0 KiB
      on leaking paths   +20.0 KiB
      on unclear paths   +0 B
      on one-time paths  +0 B
      everywhere else    +0 B

    == Steady leaks ==

    1. app/jobs.py:34 leaks about 4.0 KiB per snapshot
       ▁▂▄▅▇█  4.0 KiB to 24.0 KiB
       It rose in 5 of 5 intervals, and never fell.
       What it never gave back kept climbing after the warm-up, and hasn't leveled off.
       It's the sum of 2 call paths. The busiest, outermost first:
         app/main.py:5
         app/jobs.py:34
         lib/copy.py:231

    """
}

test "a damaged snapshot in the series still stops the run" {
  save_series(one_run, count: 12)
  name = each("4.snap", "7.snap")
  damage("2.snap")
  damage(name)
  expect leakrank("snaps --from 4.snap") == 1 and Stdout.out == ""
  expect complaint().contains(" {name} can't be loaded")
}

test "--from has to be the whole name of a snapshot" {
  save_series(one_run, count: 9)
  for other in ["2.txt", ".3.snap", "old.snap/1.snap"] { Fs.files["snaps/{other}"] = [] }
  save_link("latest.snap", "9.snap")
  name = each(
    "03.snap",
    "3",
    "3.SNAP",
    "snaps/3.snap",
    "./3.snap",
    "10.snap",
    "2.txt",
    ".3.snap",
    "old.snap",
    "latest.snap",
  )

  expect leakrank("snaps --suffix .snap --from {name}") == 2 and Stdout.out == ""
  expect complaint().contains(" {name} isn't one of the folder's snapshots")
}

test "an empty --from is refused" {
  save_series(one_run, count: 9)
  Env.arguments = ["snaps", "--from", ""]
  expect main() == 2 and Stdout.out == ""
  expect complaint().contains("--from") and complaint().contains("can't be empty")
}

test "a series that --from leaves too short accuses nothing, and says what was skipped" {
  save_series(one_run, count: 12)
  Fs.files["snaps/.notes"] = []
  first = each(8..=12)
  expect leakrank("snaps --from {first}.snap") == 0
  expect Stdout.out == """
    Too few snapshots to show a trend: found {13 - first}, and at least 6 are needed. Nothing is accused.
    Skipped {first - 1} snapshots before {first}.snap.
    Left out: .notes.

    """
}

test "with --by-time, --from skips the snapshots that were saved earlier" {
  names: List<Str> = ["h", "a", "g", "f", "e", "d", "c", "b"]
  save_timed(List.filled_by(8, at => (names[at], at * 60 * second)))
  expect leakrank("snaps --by-time --from g") == 0 and Stdout.out.starts_with("""
    6 snapshots, from g to b, by modification time.
    In each, the sizes by traceback add up to the totals by file.
    Skipped 2 snapshots before g.
    """)
}

test "--from keeps the warning about names that go round the clock, even with too few left" {
  names = List<Text>.filled_by(24, at => "{((at + 9) % 24).zero_pad(2)}00.snap")
  save_timed(List.filled_by(24, at => (names[at][..], at * 3600 * second)))
  Fs.files["snaps/.notes"] = []
  hour = each(12, 22)
  expect leakrank("snaps --from {hour}00.snap") == 0 and Stdout.out.contains("""
    Skipped {hour} snapshots before {hour}00.snap.
    Left out: .notes.
    0900.snap was saved before 0800.snap. Unless the folder was copied, use --by-time.
    """)
}

test "the warning about the order looks at the skipped snapshots too" {
  late = each(0..7)
  names: List<Str> = ["a", "b", "c", "d", "e", "f", "g", "h"]
  save_timed(List.filled_by(8, at => (names[at], if at == late { 60 * second } else { 0 })))
  expect leakrank("snaps --from c") == 0
  expect Stdout.out.contains("before c.\n{names[late + 1]} was saved before {names[late]}. ")
}

test "two names for one file don't stop the run if both are skipped" {
  save_series(one_run, count: 1)
  file_details.make_hard_link("snaps/1.snap", "snaps/2.snap")
  save_series(one_run, count: 9, first: 3)
  expect leakrank("snaps --from 3.snap") == 0
  expect Stdout.out == report_of_nine(3, "Skipped 2 snapshots before 3.snap.\n")
}

test "two names for one file stop the run if either is in the series" {
  save_series(one_run, count: 11)
  (original, link) = each(("1.snap", "first.snap"), ("3.snap", "0.snap"), ("9.snap", "last.snap"))
  file_details.make_hard_link("snaps/{original}", "snaps/{link}")
  expect leakrank("snaps --from 3.snap") == 1 and Stdout.out == ""
  expect complaint().contains(" are the same file")
  expect complaint().contains(original) and complaint().contains(link)
}

data Saved { second: u8, leaked: u8, cached: u8, depth_limit: u8, is_damaged: Bool }

fn report_lines(arguments: Str) -> List<Text> { printed(arguments).lines().map(line => "{line}") }

fn is_order_warning(line: Str) -> Bool { line.contains(" was saved before ") }

test "the warning on order is the same with any --from as with none" (seconds: [u8; 9]) {
  names: List<Str> = ["a", "b", "c", "d", "e", "f", "g", "h", "i"]
  count = each(5, 6, 9)
  save_timed(List.filled_by(count, at => (names[at], Int(seconds[at] % 12) * second)))
  options = each("", "--by-time")
  warnings = report_lines("snaps {options}").filter(is_order_warning)
  for name in names[..count] {
    expect report_lines("snaps {options} --from {name}").filter(is_order_warning) == warnings
  }
}

test "--from reports what a folder of just that series would" (drawn: [Saved; 14], start: u8) {
  by_time = each(false, true)
  options = "{if by_time { "--by-time" } else { "" }} {each("", "--mine app.py --top 1")}"

  // Few times are possible, so there are ties, which the names settle.
  var numbers = List<Int>.filled_by(14, at => at)
  if by_time {
    numbers.sort_by(number => (drawn[number].second % 16, number))
  }

  skipped = Int(start) % 14
  for at, number in numbers {
    saved = drawn[number]
    name = "{number}.snap"
    depth_limit = if at < skipped { Int(saved.depth_limit) } else { 25 }
    save(name, leak_and_cache(at * 1024 + saved.leaked, Int(saved.cached) * 100), depth_limit)
    if at < skipped and saved.is_damaged { damage(name) }
    time = system.FileTime.from_seconds(saved.second % 16)
    file_details.set_times("snaps/{name}", time, time)
  }

  first = "{numbers[skipped]}.snap"
  with_from = report_lines("snaps --from {first} {options}")

  // The warning on order is that of the whole folder.
  for number in numbers[..skipped] {
    Loader.snapshots["{number}.snap"] = snapshot_of(leak_and_cache(0, 0)).figures
  }

  warning = report_lines("snaps {options}").first_where(is_order_warning)

  for number in numbers[..skipped] { io.remove("snaps/{number}.snap") }
  var expected = report_lines("snaps {options}").filter(line => not is_order_warning(line))
  notes_at = if 14 - skipped < 6 { 1 } else { 2 }
  if warning is some(line) { expected.insert(notes_at, line) }
  if skipped > 0 {
    note = "Skipped {skipped} {if skipped == 1 { "snapshot" } else { "snapshots" }} before {first}."
    expected.insert(notes_at, note)
  }

  expect with_from == expected
}

test "a leak is accused beneath a backlog or a low spike, and a backlog alone isn't" {
  expect report_on(at => [
    ("main.py:4 queue.py:5", (at + 1) * 100_000 + if at is 5 | 6 { 30_000_000 } else { 0 }),
    ("main.py:5 jobs.py:8", (at + 1) * 50_000 + if at == 5 { 250_000 } else { 0 }),
    ("main.py:6 batch.py:2", 4000 + if at is 8 | 9 { 20_000_000 } else { 0 }),
  ]) == """
    12 snapshots, from 1.snap to 12.snap, by name.
    In each, the sizes by traceback add up to the totals by file.

    All traced memory  ▁▁▁▁▁██▁▆▆▁▁  150.4 KiB to 1.7 MiB, with a peak of 29.7 MiB
      on leaking paths   +1.6 MiB
      on unclear paths   +0 B
      on one-time paths  +0 B
      everywhere else    +0 B

    == Steady leaks ==

    1. queue.py:5 leaks about 97.7 KiB per snapshot
       ▁▁▁▁▁██▁▁▁▁▁  97.7 KiB to 1.1 MiB, with a peak of 29.3 MiB
       It rose in 10 of 11 intervals, and fell in 1.
       What it never gave back kept climbing after the warm-up, and hasn't leveled off.
       Call path, outermost first:
         main.py:4
         queue.py:5

    2. jobs.py:8 leaks about 48.8 KiB per snapshot
       ▁▁▂▃▃█▅▆▆▇██  48.8 KiB to 585.9 KiB
       It rose in 10 of 11 intervals, and fell in 1.
       What it never gave back kept climbing after the warm-up, and hasn't leveled off.
       Call path, outermost first:
         main.py:5
         jobs.py:8

    == One-time rises and spikes, not accused ==

    3. batch.py:2 spiked by 19.1 MiB
       ▁▁▁▁▁▁▁▁██▁▁  3.9 KiB to 3.9 KiB, with a peak of 19.1 MiB
       It rose in 1 of 11 intervals, and fell in 1.
       It peaked at 9.snap, and has given back 19.1 MiB.
       Call path, outermost first:
         main.py:6
         batch.py:2

    """
}

test "a backlog may build up and drain over a sixth of the snapshots" {
  backlog = List.filled(19, 0) + [8_000_000, 30_000_000, 22_000_000, 5_000_000, 0]
  text = report_on(
    at => [log_leak(at), ("main.py:4 queue.py:5", (at + 1) * 100_000 + backlog[at])],
    count: 24,
  )

  expect text == """
    24 snapshots, from 1.snap to 24.snap, by name.
    In each, the sizes by traceback add up to the totals by file.

    All traced memory  ▁▁▁▁▁▁▁▁▁▁▁▁▁▁▁▁▁▁▁▃█▇▂▁  98.1 KiB to 2.3 MiB, with a peak of 30.6 MiB
      on leaking paths   +2.2 MiB
      on unclear paths   +0 B
      on one-time paths  +0 B
      everywhere else    +0 B

    == Steady leaks ==

    1. queue.py:5 leaks about 97.7 KiB per snapshot
       ▁▁▁▁▁▁▁▁▁▁▁▁▁▁▁▁▁▁▁▃█▇▂▁  97.7 KiB to 2.3 MiB, with a peak of 30.6 MiB
       It rose in 20 of 23 intervals, and fell in 3.
       What it never gave back kept climbing after the warm-up, and hasn't leveled off.
       Call path, outermost first:
         main.py:4
         queue.py:5

    2. log.py:5 leaks about 500 B per snapshot
       ▁▁▁▂▂▂▃▃▃▄▄▄▅▅▅▆▆▆▇▇▇███  500 B to 11.7 KiB
       It rose in 23 of 23 intervals, and never fell.
       What it never gave back kept climbing after the warm-up, and hasn't leveled off.
       Call path, outermost first:
         main.py:3
         log.py:5

    """
}

test "a cache that fills at once, and then wobbles, rose once" {
  kilobytes = List.filled(12, 0) + [
    10_029, 10_135, 10_070, 10_173, 10_115, 10_263, 10_390, 10_023, 10_172, 10_297, 10_396, 10_250,
  ]

  text = report_on(at => [log_leak(at), ("main.py:4 cache.py:6", kilobytes[at] * 1000)], count: 24)
  expect text == """
    24 snapshots, from 1.snap to 24.snap, by name.
    In each, the sizes by traceback add up to the totals by file.

    All traced memory  ▁▁▁▁▁▁▁▁▁▁▁▁████████████  500 B to 9.8 MiB, with a peak of 9.9 MiB
      on leaking paths   +11.2 KiB
      on unclear paths   +0 B
      on one-time paths  +9.8 MiB
      everywhere else    +0 B

    == Steady leaks ==

    1. log.py:5 leaks about 500 B per snapshot
       ▁▁▁▂▂▂▃▃▃▄▄▄▅▅▅▆▆▆▇▇▇███  500 B to 11.7 KiB
       It rose in 23 of 23 intervals, and never fell.
       What it never gave back kept climbing after the warm-up, and hasn't leveled off.
       Call path, outermost first:
         main.py:3
         log.py:5

    == One-time rises and spikes, not accused ==

    2. cache.py:6 rose once, by 9.8 MiB
       ▁▁▁▁▁▁▁▁▁▁▁▁████████████  0 B to 9.8 MiB, with a peak of 9.9 MiB
       It rose in 8 of 23 intervals, and fell in 4.
       It was within a tenth of that by 13.snap, and then leveled off.
       Call path, outermost first:
         main.py:4
         cache.py:6

    """
}

test "a leak that jumped, and has dipped since, is still accused" {
  var stored = List.filled_by(24, at => (at + 1) * 10_000 + if at >= 10 { 5_000_000 } else { 0 })
  stored[16] -= 12_000
  text = report_on(at => [log_leak(at), ("main.py:4 store.py:9", stored[at])], count: 24)
  expect text == """
    24 snapshots, from 1.snap to 24.snap, by name.
    In each, the sizes by traceback add up to the totals by file.

    All traced memory  ▁▁▁▁▁▁▁▁▁▁██████████████  10.3 KiB to 5.0 MiB
      on leaking paths   +5.0 MiB
      on unclear paths   +0 B
      on one-time paths  +0 B
      everywhere else    +0 B

    == Steady leaks ==

    1. store.py:9 leaks about 10.5 KiB per snapshot
       ▁▁▁▁▁▁▁▁▁▁██████████████  9.8 KiB to 5.0 MiB
       It rose in 22 of 23 intervals, and fell in 1.
       What it never gave back kept climbing after the warm-up, and hasn't leveled off.
       Call path, outermost first:
         main.py:4
         store.py:9

    2. log.py:5 leaks about 500 B per snapshot
       ▁▁▁▂▂▂▃▃▃▄▄▄▅▅▅▆▆▆▇▇▇███  500 B to 11.7 KiB
       It rose in 23 of 23 intervals, and never fell.
       What it never gave back kept climbing after the warm-up, and hasn't leveled off.
       Call path, outermost first:
         main.py:3
         log.py:5

    """
}

test "caches that fill in turn at one line, and wobble, aren't summed into a leak" {
  // Each cache's kilobytes, from the snapshot in which it filled.
  caches: List<List<Int>> = [
    [206, 172, 197, 200, 206, 170, 183, 199, 222, 201, 222, 187],
    [211, 221, 180, 172, 203, 201, 190, 174, 185, 230, 230],
    [217, 193, 172, 196, 225, 178, 208, 192, 194, 196],
    [188, 222, 213, 186, 199, 181, 213, 189, 212],
    [193, 178, 199, 219, 225, 185, 198, 209],
    [194, 172, 207, 170, 185, 178, 182],
    [230, 228, 189, 204, 193, 219],
    [227, 185, 190, 212, 205],
    [198, 197, 200, 174],
    [211, 207, 190],
    [224, 202],
    [180],
  ]

  text = report_on(
    at => [log_leak(at)] + caches.map(kilobytes => {
      full = 18 - kilobytes.size
      bytes = if at < full { 0 } else { kilobytes[at - full] * 1000 }
      ("main.py:4 feature{full}.py:1 cache.py:3", bytes)
    }),
    count: 18,
  )

  expect text == """
    18 snapshots, from 1.snap to 18.snap, by name.
    In each, the sizes by traceback add up to the totals by file.

    All traced memory  ▁▁▁▁▁▁▁▂▃▃▄▄▅▆▆▇██  500 B to 2.3 MiB
      on leaking paths   +8.3 KiB
      on unclear paths   +2.3 MiB
      on one-time paths  +0 B
      everywhere else    +0 B

    == Steady leaks ==

    1. log.py:5 leaks about 500 B per snapshot
       ▁▁▁▂▂▃▃▄▄▅▅▆▆▇▇███  500 B to 8.8 KiB
       It rose in 17 of 17 intervals, and never fell.
       What it never gave back kept climbing after the warm-up, and hasn't leveled off.
       Call path, outermost first:
         main.py:3
         log.py:5

    == Unclear, and not accused ==

    2. cache.py:3 rose by 2.3 MiB, on paths that each filled once
       ▁▁▁▁▁▁▁▂▃▃▄▄▅▆▆▇██  0 B to 2.3 MiB
       It rose in 12 of 17 intervals, and never fell.
       No path in it keeps growing, so it may be caches that filled in turn.
       It's the sum of 12 call paths. The busiest, outermost first:
         main.py:4
         feature7.py:1
         cache.py:3

    """
}

test "wobbling caches that are each too small to list aren't summed into a leak" {
  text = report_on(
    at => [log_leak(at)] + List.filled_by(4, cache => {
      bytes = if at < 8 + cache * 4 { 0 } else { [800, 840, 880, 820][at % 4] }
      ("main.py:4 feature{cache}.py:1 cache.py:3", bytes)
    }),
    count: 24,
  )

  expect text.lines().filter(line => line.get(1) == '.') == [
    "1. log.py:5 leaks about 500 B per snapshot",
    "2. cache.py:3 rose by 3.2 KiB, on paths that each filled once",
  ]
}

test "a leak that had a busy spell is slowing down, and hasn't leveled off" {
  text = report_on(
    at => [("main.py:4 web.py:6", (at + 1) * 100_000 + (at.clamp(5, 13) - 5) * 900_000)],
    count: 24,
  )

  expect text == """
    24 snapshots, from 1.snap to 24.snap, by name.
    In each, the sizes by traceback add up to the totals by file.

    All traced memory  ▁▁▁▁▁▁▂▃▃▄▅▆▇███████████  97.7 KiB to 9.2 MiB
      on leaking paths   +0 B
      on unclear paths   +9.1 MiB
      on one-time paths  +0 B
      everywhere else    +0 B

    No steady leak was found.

    == Unclear, and not accused ==

    1. web.py:6 kept 6.7 MiB after the warm-up, but is slowing down
       ▁▁▁▁▁▁▂▃▃▄▅▆▇███████████  97.7 KiB to 9.2 MiB
       It rose in 23 of 23 intervals, and never fell.
       It gained less in the last third than in the middle one, as a filling cache would.
       Call path, outermost first:
         main.py:4
         web.py:6

    """
}

test "a path is still rising if its last third gained --min-growth in all" {
  text = report_on(
    at => [
      ("main.py:4 decoder.py:353", (at + 1) * 100_000 + (at.clamp(9, 11) - 9) * 10_000_000),
      ("main.py:5 names.py:2", (at.clamp(8, 11) - 8) * 1_000_000 + max((at - 15) * 128, 0)),
      ("main.py:6 rates.py:7", (at.clamp(8, 11) - 8) * 2_000_000 + max((at - 15) * 128 - 1, 0)),
    ],
    count: 24,
  )

  expect text == """
    24 snapshots, from 1.snap to 24.snap, by name.
    In each, the sizes by traceback add up to the totals by file.

    All traced memory  ▁▁▁▁▁▁▁▁▁▁▅█████████████  97.7 KiB to 29.9 MiB
      on leaking paths   +0 B
      on unclear paths   +24.1 MiB
      on one-time paths  +5.7 MiB
      everywhere else    +0 B

    No steady leak was found.

    == Unclear, and not accused ==

    1. decoder.py:353 kept 20.6 MiB after the warm-up, but is slowing down
       ▁▁▁▁▁▁▁▁▁▁▄█████████████  97.7 KiB to 21.4 MiB
       It rose in 23 of 23 intervals, and never fell.
       It gained less in the last third than in the middle one, as a filling cache would.
       Call path, outermost first:
         main.py:4
         decoder.py:353

    2. names.py:2 kept 2.9 MiB after the warm-up, but is slowing down
       ▁▁▁▁▁▁▁▁▁▃▆█████████████  0 B to 2.9 MiB
       It rose in 11 of 23 intervals, and never fell.
       It gained less in the last third than in the middle one, as a filling cache would.
       Call path, outermost first:
         main.py:5
         names.py:2

    == One-time rises and spikes, not accused ==

    3. rates.py:7 rose once, by 5.7 MiB
       ▁▁▁▁▁▁▁▁▁▃▆█████████████  0 B to 5.7 MiB
       It rose in 11 of 23 intervals, and never fell.
       It was within a tenth of that by 12.snap, and then leveled off.
       Call path, outermost first:
         main.py:6
         rates.py:7

    """
}

test "caches that are still rising count as filled, and aren't summed into a leak" {
  text = report_on(at => {
    caches = [6, 8, 10].map(first => {
      filled = (at + 1 - first).clamp(0, 2) * (1_000_000 + first * 1000)
      ("main.py:4 feature{first}.py:1 cache.py:3", filled + max(at - 1 - first, 0) * (300 + first))
    })

    [log_leak(at)] + caches + [("main.py:4 feature12.py:1 cache.py:3", max(at - 11, 0) * 1_000_000)]
  }, count: 18)

  expect text == """
    18 snapshots, from 1.snap to 18.snap, by name.
    In each, the sizes by traceback add up to the totals by file.

    All traced memory  ▁▁▁▁▁▁▁▂▃▃▄▅▅▆▇▇██  500 B to 11.5 MiB
      on leaking paths   +8.3 KiB
      on unclear paths   +11.5 MiB
      on one-time paths  +0 B
      everywhere else    +0 B

    == Steady leaks ==

    1. log.py:5 leaks about 500 B per snapshot
       ▁▁▁▂▂▃▃▄▄▅▅▆▆▇▇███  500 B to 8.8 KiB
       It rose in 17 of 17 intervals, and never fell.
       What it never gave back kept climbing after the warm-up, and hasn't leveled off.
       Call path, outermost first:
         main.py:3
         log.py:5

    == Unclear, and not accused ==

    2. cache.py:3 kept 5.7 MiB after the warm-up, most of it lately
       ▁▁▁▁▁▁▁▁▁▁▁▁▂▃▄▆▇█  0 B to 5.7 MiB
       It rose in 6 of 17 intervals, and never fell.
       It hasn't grown at this pace for long enough to call it a leak.
       Call path, outermost first:
         main.py:4
         feature12.py:1
         cache.py:3

    3. cache.py:3 kept 1.9 MiB after the warm-up, but is slowing down
       ▁▁▁▁▁▁▁▁▁▁▄███████  0 B to 1.9 MiB
       It rose in 8 of 17 intervals, and never fell.
       It gained less in the last third than in the middle one, as a filling cache would.
       Call path, outermost first:
         main.py:4
         feature10.py:1
         cache.py:3

    4. cache.py:3 kept 1.9 MiB after the warm-up, but is slowing down
       ▁▁▁▁▁▁▁▁▄█████████  0 B to 1.9 MiB
       It rose in 10 of 17 intervals, and never fell.
       It gained less in the last third than in the middle one, as a filling cache would.
       Call path, outermost first:
         main.py:4
         feature8.py:1
         cache.py:3

    5. cache.py:3 kept 1.9 MiB after the warm-up, but is slowing down
       ▁▁▁▁▁▁▄███████████  0 B to 1.9 MiB
       It rose in 12 of 17 intervals, and never fell.
       It gained less in the last third than in the middle one, as a filling cache would.
       Call path, outermost first:
         main.py:4
         feature6.py:1
         cache.py:3

    """
}

test "with too few left, the report counts what was skipped and names three files that were left out" {
  save_series(at => [log_leak(at)], count: 8)
  for name in ["a", "b", "c", "d", "e"] { Fs.files["snaps/{name}.txt"] = [] }
  expect leakrank("snaps --suffix .snap --from 4.snap") == 0
  expect Stdout.out == """
    Too few snapshots to show a trend: found 5, and at least 6 are needed. Nothing is accused.
    Skipped 3 snapshots before 4.snap.
    Left out: a.txt, b.txt, c.txt and 2 more.

    """
}

test "--top cuts each kind of finding, and the ranks count those that it hides" {
  text = report_on(
    at => [
      ("main.py:1 a.py:1", at * 900),
      ("main.py:2 b.py:2", at * 700),
      ("main.py:3 c.py:3", at * 300),
      ("main.py:4 d.py:4", min(at, 10) * 5000),
      ("main.py:5 e.py:5", min(at, 10) * 3000),
      ("main.py:6 f.py:6", loaded(at, 3, 80_000)),
      ("main.py:7 g.py:7", if at == 6 { 40_000 } else { 0 }),
    ],
    "--top 1",
  )

  expect text == """
    12 snapshots, from 1.snap to 12.snap, by name.
    In each, the sizes by traceback add up to the totals by file.

    All traced memory  ▁▁▅▅▆▆█▇████  0 B to 176.7 KiB
      on leaking paths   +20.4 KiB
      on unclear paths   +78.1 KiB
      on one-time paths  +78.1 KiB
      everywhere else    +0 B

    == Steady leaks ==

    1. a.py:1 leaks about 900 B per snapshot
       ▁▁▂▃▃▄▅▆▆▇██  0 B to 9.7 KiB
       It rose in 11 of 11 intervals, and never fell.
       What it never gave back kept climbing after the warm-up, and hasn't leveled off.
       Call path, outermost first:
         main.py:1
         a.py:1

    And 2 more, which a larger --top shows.

    == Unclear, and not accused ==

    4. d.py:4 kept 34.2 KiB after the warm-up, and then paused
       ▁▁▂▃▄▄▅▆▇███  0 B to 48.8 KiB
       It rose in 10 of 11 intervals, and never fell.
       It ends in its longest pause, so it may be a cache that has just filled.
       Call path, outermost first:
         main.py:4
         d.py:4

    And 1 more, which a larger --top shows.

    == One-time rises and spikes, not accused ==

    6. f.py:6 rose once, by 78.1 KiB
       ▁▁██████████  0 B to 78.1 KiB
       It rose in 1 of 11 intervals, and never fell.
       It was within a tenth of that by 3.snap, and then leveled off.
       Call path, outermost first:
         main.py:6
         f.py:6

    And 1 more, which a larger --top shows.

    """
}

test "a noisy cache that overshot for several snapshots is unclear, and isn't accused" {
  text = report_on(at => {
    cached = if at < 28 { 0 } else if at < 35 { 10_000_000 } else { 1_000_000 }
    [log_leak(at), ("main.py:4 cache.py:6", cached + at % 3 * 9000)]
  }, count: 48)

  expect text == """
    48 snapshots, from 1.snap to 48.snap, by name.
    In each, the sizes by traceback add up to the totals by file.

    All traced memory  ▁▁▁▁▁▁▁▁▁▁▁▁▁▁▁▁▁▁▁▁▁▁▁▁▁▁▁▁███████▁▁▁▁▁▁▁▁▁▁▁▁▁  500 B to 1017.6 KiB, with a peak of 9.6 MiB
      on leaking paths   +22.9 KiB
      on unclear paths   +994.1 KiB
      on one-time paths  +0 B
      everywhere else    +0 B

    == Steady leaks ==

    1. log.py:5 leaks about 500 B per snapshot
       ▁▁▁▁▁▁▂▂▂▂▂▂▃▃▃▃▃▃▄▄▄▄▄▄▅▅▅▅▅▅▆▆▆▆▆▆▇▇▇▇▇▇██████  500 B to 23.4 KiB
       It rose in 47 of 47 intervals, and never fell.
       What it never gave back kept climbing after the warm-up, and hasn't leveled off.
       Call path, outermost first:
         main.py:3
         log.py:5

    == Unclear, and not accused ==

    2. cache.py:6 kept 994.1 KiB after the warm-up, with setbacks
       ▁▁▁▁▁▁▁▁▁▁▁▁▁▁▁▁▁▁▁▁▁▁▁▁▁▁▁▁███████▁▁▁▁▁▁▁▁▁▁▁▁▁  0 B to 994.1 KiB, with a peak of 9.6 MiB
       It rose in 31 of 47 intervals, and fell in 16.
       It goes up and down too much to rule out chance.
       Call path, outermost first:
         main.py:4
         cache.py:6

    """
}

test "a table that doubles, and a cache that's rising again, are each unclear" {
  doubling = [1, 2, 2, 4, 4, 4, 8, 8, 8, 8, 8, 8]
  cached = [0, 900, 900, 900, 900, 899, 900, 900, 901, 902, 903, 904]
  text = report_on(at => [
    ("main.py:5 table.py:9", doubling[at] * 1000),
    ("main.py:4 names.py:2", cached[at] * 1000),
  ])

  expect text == """
    12 snapshots, from 1.snap to 12.snap, by name.
    In each, the sizes by traceback add up to the totals by file.

    All traced memory  ▁███████████  1000 B to 890.6 KiB
      on leaking paths   +0 B
      on unclear paths   +889.6 KiB
      on one-time paths  +0 B
      everywhere else    +0 B

    No steady leak was found.

    == Unclear, and not accused ==

    1. table.py:9 rose by 6.8 KiB, in separate steps
       ▁▂▂▄▄▄██████  1000 B to 7.8 KiB
       It rose in 3 of 11 intervals, and never fell.
       It's between steps now, as a leaking dict is until it next doubles its table.
       Call path, outermost first:
         main.py:5
         table.py:9

    2. names.py:2 kept 4.9 KiB after the warm-up, most of it lately
       ▁███████████  0 B to 882.8 KiB
       ▂▂▁▂▂▄▅▇█  878.9 KiB to 882.8 KiB, after the warm-up
       It rose in 6 of 11 intervals, and fell in 1.
       It hasn't grown at this pace for long enough to call it a leak.
       Call path, outermost first:
         main.py:4
         names.py:2

    """
}

test "a leak behind a large warm-up outranks small leaks that have no caller in common" {
  text = report_on(at => [
    ("main.py:1 warm.py:2", loaded(at, 2, 1_000_000) + at * 1024),
    ("web.py:1 a.py:7", at * 70),
    ("cron.py:1 b.py:8", at * 80),
  ])

  expect text == """
    12 snapshots, from 1.snap to 12.snap, by name.
    In each, the sizes by traceback add up to the totals by file.

    All traced memory  ▁███████████  0 B to 989.2 KiB
      on leaking paths   +989.2 KiB
      on unclear paths   +0 B
      on one-time paths  +0 B
      everywhere else    +0 B

    == Steady leaks ==

    1. warm.py:2 leaks about 1.0 KiB per snapshot
       ▁███████████  0 B to 987.6 KiB
       ▁▁▂▃▄▅▆▇█  979.6 KiB to 987.6 KiB, after the warm-up
       It rose in 11 of 11 intervals, and never fell.
       What it never gave back kept climbing after the warm-up, and hasn't leveled off.
       Call path, outermost first:
         main.py:1
         warm.py:2

    2. Code with no caller in common leaks about 150 B per snapshot
       ▁▁▂▃▃▄▅▆▆▇██  0 B to 1.6 KiB
       It rose in 11 of 11 intervals, and never fell.
       What it never gave back kept climbing after the warm-up, and hasn't leveled off.
       It's the sum of 2 call paths. The busiest, outermost first:
         cron.py:1
         b.py:8

    """
}

test "a long series keeps its spike in the chart, and the report says that paths were cut" {
  save_series(
    at => [
      ("jobs.py:4 log.py:5", (at + 1) * 500),
      ("jobs.py:6 export.py:3", if at == 33 { 2_000_000 } else { 0 }),
    ],
    count: 60,
    depth_limit: 2,
  )

  expect leakrank("snaps") == 0
  expect Stdout.out == """
    60 snapshots, from 1.snap to 60.snap, by name.
    In each, the sizes by traceback add up to the totals by file.
    Call paths were cut to 2 frames. Give tracemalloc.start a larger number for more.

    All traced memory  ▁▁▁▁▁▁▁▁▁▁▁▁▁▁▁▁▁▁▁▁▁▁▁▁▁▁▁█▁▁▁▁▁▁▁▁▁▁▁▁▁▁▁▁▁▁▁▁  500 B to 29.3 KiB, with a peak of 1.9 MiB
      on leaking paths   +28.8 KiB
      on unclear paths   +0 B
      on one-time paths  +0 B
      everywhere else    +0 B

    == Steady leaks ==

    1. log.py:5 leaks about 500 B per snapshot
       ▁▁▁▁▁▁▁▂▂▂▂▂▃▃▃▃▃▃▃▄▄▄▄▄▅▅▅▅▅▅▆▆▆▆▆▆▇▇▇▇▇▇██████  500 B to 29.3 KiB
       It rose in 59 of 59 intervals, and never fell.
       What it never gave back kept climbing after the warm-up, and hasn't leveled off.
       Call path, outermost first:
         jobs.py:4
         log.py:5

    == One-time rises and spikes, not accused ==

    2. export.py:3 spiked by 1.9 MiB
       ▁▁▁▁▁▁▁▁▁▁▁▁▁▁▁▁▁▁▁▁▁▁▁▁▁▁▁█▁▁▁▁▁▁▁▁▁▁▁▁▁▁▁▁▁▁▁▁  0 B to 0 B, with a peak of 1.9 MiB
       It rose in 1 of 59 intervals, and fell in 1.
       It peaked at 34.snap, and has given back 1.9 MiB.
       Call path, outermost first:
         jobs.py:6
         export.py:3

    """
}

test "a leak of under a byte per snapshot has its pace over the whole stretch" {
  text = report_on(at => [("main.py:1 drip.py:2", 100 + (at + 1) / 2)], "--min-growth 1")
  expect text == """
    12 snapshots, from 1.snap to 12.snap, by name.
    In each, the sizes by traceback add up to the totals by file.

    All traced memory  ▁▂▂▃▃▄▄▅▅▆▆▇  100 B to 106 B
      on leaking paths   +6 B
      on unclear paths   +0 B
      on one-time paths  +0 B
      everywhere else    +0 B

    == Steady leaks ==

    1. drip.py:2 leaks about 4 B in 8 snapshots
       ▁▂▂▃▃▄▄▅▅▆▆▇  100 B to 106 B
       It rose in 6 of 11 intervals, and never fell.
       What it never gave back kept climbing after the warm-up, and hasn't leveled off.
       Call path, outermost first:
         main.py:1
         drip.py:2

    """
}

test "the snapshot at which the traceback limit changes is named, and nothing is printed" {
  save_series(at => [log_leak(at)], count: 4)
  save_series(at => [log_leak(at + 4)], count: 4, first: 5, depth_limit: 10)
  expect leakrank("snaps") == 1 and Stdout.out == "" and complaint().contains(" 5.snap ")
}
