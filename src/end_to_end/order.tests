// The snapshots' order, and the warning when their names and times disagree.
import io
import system { FakeDisk, FakeEnv, FakeLog, FakeStdout }
import tasks
import /src/loader { Loader }
import /src/main { FakeLoader, leak_and_cache, leakrank, save_timed, second }
import /src/planted { snapshot_of }

with Env = FakeEnv.new(),
  Fs, Disk, FileInfo, FileControl = FakeDisk.new(),
  Log = FakeLog.new(),
  Stdout, Console = FakeStdout.new(),
  Loader = FakeLoader {}

test "--by-time finds a leak that shrinks in the order of the names" {
  io.make_folders("snaps")
  for at, name in ["f", "e", "d", "c", "b", "a"] {
    io.save("snaps/{name}", "")
    Loader.snapshots[name] = snapshot_of(leak_and_cache(at * 1024, 0)).figures
    _ = tasks.sleep(1h)
  }

  (arguments, series, verdict) = each(
    ("snaps --by-time", "from f to a, by modification time.", "1. leak.py:2 leaks about 1.0 KiB"),
    ("snaps", "from a to f, by name.", "No steady leak was found."),
  )

  expect leakrank(arguments) == 0 and Stdout.out.contains(series) and Stdout.out.contains(verdict)
}

test "names that go round the clock get a warning, and keep their order" {
  names = List<Text>.filled_by(24, at => "{((at + 9) % 24).zero_pad(2)}00.snap")
  save_timed(List.filled_by(24, at => (names[at][..], at * 3600 * second)))
  Fs.files["snaps/.notes"] = []
  expect leakrank("snaps") == 0 and Stdout.out.starts_with("""
    24 snapshots, from 0000.snap to 2300.snap, by name.
    In each, the sizes by traceback add up to the totals by file.
    Left out: .notes.
    0900.snap was saved before 0800.snap. Unless the folder was copied, use --by-time.

    All traced
    """)
}

test "of several pairs that are out of order, only the first is named" {
  names: List<Str> = ["1.snap", "1.25.snap", "1.5.snap", "2.snap", "2.25.snap", "2.5.snap"]
  save_timed(List.filled_by(6, at => (names[at], at * 900 * second)))
  expect leakrank("snaps") == 0 and Stdout.out.contains("""
    totals by file.
    1.25.snap was saved before 1.5.snap. Unless the folder was copied, use --by-time.
    With under 9 snapshots
    """)
}

test "the warning takes a gap of over 5 seconds, an order by name and enough snapshots" {
  (count, gap, arguments, is_warned) = each(
    (6, 5 * second + 1, "snaps", true),
    (6, 5 * second, "snaps", false),
    (6, 60 * second, "snaps --by-time", false),
    (5, 60 * second, "snaps", false),
  )

  start = each(100 * second, 2 * second - 1)
  names: List<Str> = ["a", "b", "c", "d", "e", "f"]
  save_timed(List.filled_by(count, at => (names[at], if at < 4 { start } else { start - gap })))
  expect leakrank(arguments) == 0 and Stdout.out.contains(" was saved before ") == is_warned
}

test "the warning of a copy comes after the one about the order, and takes enough snapshots" {
  count = each(5, 6)
  names: List<Str> = ["a", "b", "c", "d", "e", "f"]
  save_timed(List.filled_by(count, at => (names[at], if at == 0 { 60 * second } else { 0 })))
  Loader.snapshots[names[count - 1]] = snapshot_of(leak_and_cache((count - 2) * 1024, 0)).figures
  expect leakrank("snaps") == 0
  if count == 5 {
    expect Stdout.out.starts_with("Too few snapshots") and not Stdout.out.contains("copy")
  } else {
    expect Stdout.out.contains("""
      use --by-time.
      The last two snapshots have the same sizes. If f is a copy, remove it: it makes leaks look paused.
      With under 9 snapshots
      """)
  }
}
