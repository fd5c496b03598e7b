// Beginning at a later snapshot, with --from.
import file_details
import io
import system { FakeDisk, FakeEnv, FakeLog, FakeStdout }
import /src/loader { Loader }
import /src/main {
  FakeLoader, Paths, complaint, damage, leak_and_cache, leakrank, leakrank_with, log_leak, printed,
  save, save_link, save_series, save_timed, second,
}
import /src/planted { snapshot_of }

with Env = FakeEnv.new(),
  Fs, Disk, FileInfo, FileControl = FakeDisk.new(),
  Log = FakeLog.new(),
  Stdout, Console = FakeStdout.new(),
  Loader = FakeLoader {}

// One run of a service with a leak and a cache.
fn one_run(at: Int) -> Paths {
  [
    ("app/main.py:5 app/jobs.py:34", (at + 1) * 2048),
    ("app/main.py:5 app/cache.py:12", 1024 + min(at, 2) * 102_400),
  ]
}

// The report on nine snapshots of one run, with these notes after its first two lines.
fn report_of_nine(first: Int, notes: Str) -> Text {
  """
    9 snapshots, from {first}.snap to {first + 8}.snap, by name.
    In each, the sizes by traceback add up to the totals by file.
    {notes}
    All traced memory  ▁▄███████  3.0 KiB to 219.0 KiB
      on leaking paths   +16.0 KiB
      on unclear paths   +0 B
      on one-time paths  +200.0 KiB
      everywhere else    +0 B

    == Steady leaks ==

    1. app/jobs.py:34 leaks about 2.0 KiB per snapshot
       ▁▁▂▃▄▅▆▇█  2.0 KiB to 18.0 KiB
       It rose in 8 of 8 intervals, and never fell.
       What it never gave back kept climbing after the warm-up, and hasn't leveled off.
       Call path, outermost first:
         app/main.py:5
         app/jobs.py:34

    == One-time rises and spikes, not accused ==

    2. app/cache.py:12 rose once, by 200.0 KiB
       ▁▄███████  1.0 KiB to 201.0 KiB
       It rose in 2 of 8 intervals, and never fell.
       It was within a tenth of that by {first + 2}.snap, and then leveled off.
       Call path, outermost first:
         app/main.py:5
         app/cache.py:12

    """
}

fn report_lines(arguments: Str) -> List<Text> { printed(arguments).lines().map(line => "{line}") }

fn is_order_warning(line: Str) -> Bool { line.contains(" was saved before ") }

data Saved { second: u8, leaked: u8, cached: u8, depth_limit: u8, is_damaged: Bool }

test "--from begins at the snapshot after a restart" {
  save_series(at => one_run(at) + [("app/main.py:5 old/feed.py:8", (at + 1) * 50_000)], count: 8)
  save_series(one_run, count: 12, first: 9)
  expect leakrank("snaps --from 9.snap") == 0
  expect Stdout.out == """
    12 snapshots, from 9.snap to 20.snap, by name.
    In each, the sizes by traceback add up to the totals by file.
    Skipped 8 snapshots before 9.snap.

    All traced memory  ▁▄██████████  3.0 KiB to 225.0 KiB
      on leaking paths   +22.0 KiB
      on unclear paths   +0 B
      on one-time paths  +200.0 KiB
      everywhere else    +0 B

    == Steady leaks ==

    1. app/jobs.py:34 leaks about 2.0 KiB per snapshot
       ▁▁▂▃▃▄▅▆▆▇██  2.0 KiB to 24.0 KiB
       It rose in 11 of 11 intervals, and never fell.
       What it never gave back kept climbing after the warm-up, and hasn't leveled off.
       Call path, outermost first:
         app/main.py:5
         app/jobs.py:34

    == One-time rises and spikes, not accused ==

    2. app/cache.py:12 rose once, by 200.0 KiB
       ▁▄██████████  1.0 KiB to 201.0 KiB
       It rose in 2 of 11 intervals, and never fell.
       It was within a tenth of that by 11.snap, and then leveled off.
       Call path, outermost first:
         app/main.py:5
         app/cache.py:12

    """
}

test "--from the first snapshot changes nothing" {
  save_series(one_run, count: 9)
  expect leakrank(each("snaps --from 1.snap", "snaps")) == 0 and Stdout.out == report_of_nine(1, "")
}

test "a skipped snapshot isn't loaded, so it may be damaged" {
  Fs.files["snaps/1.snap"] = []
  save_series(one_run, count: 9, first: 2)
  expect leakrank("snaps --from 2.snap") == 0 and Loader.load(name: "1.snap") never called
  expect Stdout.out == report_of_nine(2, "Skipped 1 snapshot before 2.snap.\n")
}

test "a skipped snapshot's traceback limit and files don't reach the report" {
  job = "app/main.py:5 app/jobs.py:34"
  save_series(_ => [("old/feed.py:8", 9000)], count: 4, depth_limit: 1)
  save_series(
    at => [(job, (at + 1) * 1024), ("{job} lib/copy.py:231", (at + 1) * 3072)],
    count: 6,
    first: 5,
  )
  expect leakrank("snaps --from 5.snap --mine app/ --mine old/") == 0
  expect Stdout.out == """
    6 snapshots, from 5.snap to 10.snap, by name.
    In each, the sizes by traceback add up to the totals by file.
    Skipped 4 snapshots before 5.snap.
    With under 9 snapshots, noise can pass for a leak.
    No file in the snapshots begins with old/.

    All traced memory  ▁▂▄▅▇█  4.0 KiB to 24.0 KiB
      on leaking paths   +20.0 KiB
      on unclear paths   +0 B
      on one-time paths  +0 B
      everywhere else    +0 B

    == Steady leaks ==

    1. app/jobs.py:34 leaks about 4.0 KiB per snapshot
       ▁▂▄▅▇█  4.0 KiB to 24.0 KiB
       It rose in 5 of 5 intervals, and never fell.
       What it never gave back kept climbing after the warm-up, and hasn't leveled off.
       It's the sum of 2 call paths. The busiest, outermost first:
         app/main.py:5
         app/jobs.py:34
         lib/copy.py:231

    """
}

test "a damaged snapshot in the series still stops the run" {
  save_series(one_run, count: 12)
  name = each("4.snap", "7.snap")
  damage("2.snap")
  damage(name)
  expect leakrank("snaps --from 4.snap") == 1 and Stdout.out == ""
  expect complaint().contains(" {name} can't be loaded")
}

test "a file that's left out doesn't count as skipped" {
  save_series(one_run, count: 3)
  save_series(one_run, count: 9, first: 4)
  Fs.files["snaps/2.txt"] = []
  expect leakrank("snaps --suffix .snap --from 4.snap") == 0
  expect Stdout.out == report_of_nine(4, "Skipped 3 snapshots before 4.snap.\nLeft out: 2.txt.\n")
}

test "a link to a skipped snapshot is still left out" {
  save_series(one_run, count: 3)
  save_series(one_run, count: 9, first: 4)
  link = each("0.snap", "baseline.snap")
  save_link(link, "1.snap")
  expect leakrank("snaps --from 4.snap") == 0
  expect Stdout.out == report_of_nine(4, "Skipped 3 snapshots before 4.snap.\nLeft out: {link}.\n")
}

test "two names for one file don't stop the run if both are skipped" {
  save_series(one_run, count: 1)
  file_details.make_hard_link("snaps/1.snap", "snaps/2.snap")
  save_series(one_run, count: 9, first: 3)
  expect leakrank("snaps --from 3.snap") == 0
  expect Stdout.out == report_of_nine(3, "Skipped 2 snapshots before 3.snap.\n")
}

test "two names for one file stop the run if either is in the series" {
  save_series(one_run, count: 11)
  (original, link) = each(("1.snap", "first.snap"), ("3.snap", "0.snap"), ("9.snap", "last.snap"))
  file_details.make_hard_link("snaps/{original}", "snaps/{link}")
  expect leakrank("snaps --from 3.snap") == 1 and Stdout.out == ""
  expect complaint().contains(" are the same file")
  expect complaint().contains(original) and complaint().contains(link)
}

test "--from has to be the whole name of a snapshot" {
  save_series(one_run, count: 9)
  for other in ["2.txt", ".3.snap", "old.snap/1.snap"] { Fs.files["snaps/{other}"] = [] }
  save_link("latest.snap", "9.snap")
  name = each(
    "03.snap",
    "3",
    "3.SNAP",
    "snaps/3.snap",
    "./3.snap",
    "10.snap",
    "2.txt",
    ".3.snap",
    "old.snap",
    "latest.snap",
  )

  expect leakrank("snaps --suffix .snap --from {name}") == 2 and Stdout.out == ""
  expect complaint().contains(" {name} isn't one of the folder's snapshots")
}

test "an empty --from is refused" {
  save_series(one_run, count: 9)
  expect leakrank_with(["snaps", "--from", ""]) == 2 and Stdout.out == ""
  expect complaint().contains("--from") and complaint().contains("can't be empty")
}

test "a series that --from leaves too short accuses nothing, and says what was skipped" {
  save_series(one_run, count: 12)
  Fs.files["snaps/.notes"] = []
  first = each(8..=12)
  expect leakrank("snaps --from {first}.snap") == 0
  expect Stdout.out == """
    Too few snapshots to show a trend: found {13 - first}, and at least 6 are needed. Nothing is accused.
    Skipped {first - 1} snapshots before {first}.snap.
    Left out: .notes.

    """
}

test "with too few left, the report counts what was skipped and names three files that were left out" {
  save_series(at => [log_leak(at)], count: 8)
  for name in ["a", "b", "c", "d", "e"] { Fs.files["snaps/{name}.txt"] = [] }
  expect leakrank("snaps --suffix .snap --from 4.snap") == 0
  expect Stdout.out == """
    Too few snapshots to show a trend: found 5, and at least 6 are needed. Nothing is accused.
    Skipped 3 snapshots before 4.snap.
    Left out: a.txt, b.txt, c.txt and 2 more.

    """
}

test "with --by-time, --from skips the snapshots that were saved earlier" {
  names: List<Str> = ["h", "a", "g", "f", "e", "d", "c", "b"]
  save_timed(List.filled_by(8, at => (names[at], at * 60 * second)))
  expect leakrank("snaps --by-time --from g") == 0 and Stdout.out.starts_with("""
    6 snapshots, from g to b, by modification time.
    In each, the sizes by traceback add up to the totals by file.
    Skipped 2 snapshots before g.
    """)
}

test "--from keeps the warning about names that go round the clock, even with too few left" {
  names = List<Text>.filled_by(24, at => "{((at + 9) % 24).zero_pad(2)}00.snap")
  save_timed(List.filled_by(24, at => (names[at][..], at * 3600 * second)))
  Fs.files["snaps/.notes"] = []
  hour = each(12, 22)
  expect leakrank("snaps --from {hour}00.snap") == 0 and Stdout.out.contains("""
    Skipped {hour} snapshots before {hour}00.snap.
    Left out: .notes.
    0900.snap was saved before 0800.snap. Unless the folder was copied, use --by-time.
    """)
}

test "the warning about the order looks at the skipped snapshots too" {
  late = each(0..7)
  names: List<Str> = ["a", "b", "c", "d", "e", "f", "g", "h"]
  save_timed(List.filled_by(8, at => (names[at], if at == late { 60 * second } else { 0 })))
  expect leakrank("snaps --from c") == 0
  expect Stdout.out.contains("before c.\n{names[late + 1]} was saved before {names[late]}. ")
}

test "the warning on order is the same with any --from as with none" (seconds: [u8; 9]) {
  names: List<Str> = ["a", "b", "c", "d", "e", "f", "g", "h", "i"]
  count = each(5, 6, 9)
  save_timed(List.filled_by(count, at => (names[at], Int(seconds[at] % 12) * second)))
  options = each("", "--by-time")
  warnings = report_lines("snaps {options}").filter(is_order_warning)
  for name in names[..count] {
    expect report_lines("snaps {options} --from {name}").filter(is_order_warning) == warnings
  }
}

test "--from reports what a folder of just that series would" (drawn: [Saved; 14], start: u8) {
  by_time = each(false, true)
  options = "{if by_time { "--by-time" } else { "" }} {each("", "--mine app.py --top 1")}"

  // Few times are possible, so there are ties, which the names settle.
  var numbers = List<Int>.filled_by(14, at => at)
  if by_time {
    numbers.sort_by(number => (drawn[number].second % 16, number))
  }

  skipped = Int(start) % 14
  for at, number in numbers {
    saved = drawn[number]
    name = "{number}.snap"
    depth_limit = if at < skipped { Int(saved.depth_limit) } else { 25 }
    save(name, leak_and_cache(at * 1024 + saved.leaked, Int(saved.cached) * 100), depth_limit)
    if at < skipped and saved.is_damaged { damage(name) }
    time = system.FileTime.from_seconds(saved.second % 16)
    file_details.set_times("snaps/{name}", time, time)
  }

  first = "{numbers[skipped]}.snap"
  with_from = report_lines("snaps --from {first} {options}")

  // The warning on order is that of the whole folder.
  for number in numbers[..skipped] {
    Loader.snapshots["{number}.snap"] = snapshot_of(leak_and_cache(0, 0)).figures
  }

  warning = report_lines("snaps {options}").first_where(is_order_warning)

  for number in numbers[..skipped] { io.remove("snaps/{number}.snap") }
  var expected = report_lines("snaps {options}").filter(line => not is_order_warning(line))
  notes_at = if 14 - skipped < 6 { 1 } else { 2 }
  if warning is some(line) { expected.insert(notes_at, line) }
  if skipped > 0 {
    note = "Skipped {skipped} {if skipped == 1 { "snapshot" } else { "snapshots" }} before {first}."
    expected.insert(notes_at, note)
  }

  expect with_from == expected
}
