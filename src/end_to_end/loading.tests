// Files that stop the run, and links and copies among the snapshots.
import file_details
import system { FakeDisk, FakeEnv, FakeLog, FakeStdout }
import /src/loader { Loader }
import /src/main {
  FakeLoader, complaint, damage, leak_and_cache, leakrank, log_leak, report_on, save, save_link,
  save_series, slow_leak_and_cache,
}

with Env = FakeEnv.new(),
  Fs, Disk, FileInfo, FileControl = FakeDisk.new(),
  Log = FakeLog.new(),
  Stdout, Console = FakeStdout.new(),
  Loader = FakeLoader {}

test "a missing folder is an error" {
  expect leakrank("snaps") == 1 and complaint().contains("no such file or folder")
}

test "a file that isn't a snapshot is named" {
  Fs.files["snaps/notes.txt"] = []
  expect leakrank("snaps") == 1 and Stdout.out == ""
  expect complaint().contains("notes.txt can't be loaded as a tracemalloc snapshot")
}

test "a snapshot that doesn't reconcile stops the run" {
  save("1.snap", leak_and_cache(10, 20))
  Loader.snapshots["1.snap"].files[1].bytes = 21
  expect leakrank("snaps") == 1 and Stdout.out == ""
  expect complaint()
    .contains("1.snap doesn't reconcile: cache.py has 20 bytes by traceback, but 21 by file")
}

test "one bad snapshot stops the run, wherever it comes" {
  save_series(slow_leak_and_cache, count: 8, first: 5)
  name = "{each(5..13)}.snap"
  if each(false, true) {
    damage(name)
  } else {
    save(name, leak_and_cache(10, 20))
    Loader.snapshots[name].files = []
  }

  expect leakrank("snaps") == 1 and Stdout.out == "" and complaint().contains(" {name} ")
}

test "snapshots with different traceback limits aren't compared" {
  save("1.snap", leak_and_cache(10, 20))
  save("2.snap", leak_and_cache(10, 20), depth_limit: 2)
  expect leakrank("snaps") == 1 and complaint().contains("2.snap has a traceback limit of 2")
}

test "the snapshot at which the traceback limit changes is named, and nothing is printed" {
  save_series(at => [log_leak(at)], count: 4)
  save_series(at => [log_leak(at + 4)], count: 4, first: 5, depth_limit: 10)
  expect leakrank("snaps") == 1 and Stdout.out == "" and complaint().contains(" 5.snap ")
}

test "a link to a snapshot isn't another snapshot" {
  save_series(slow_leak_and_cache, count: 12, first: 5)
  (link, target) = each(("latest.snap", "16.snap"), ("baseline.snap", "5.snap"), ("0", "9.snap"))
  save_link(link, target)
  expect leakrank(each("snaps", "snaps --by-time")) == 0
  expect Stdout.out.starts_with("12 snapshots, from 5.snap to 16.snap")
  expect Stdout.out.contains("\nLeft out: {link}.\n") and Stdout.out.contains("1. leak.py:2 leaks")
}

test "a link doesn't make up for too few snapshots" {
  save_series(slow_leak_and_cache, count: 5, first: 5)
  save_link("0.snap", "5.snap")
  expect leakrank("snaps") == 0 and Stdout.out.starts_with("Too few snapshots")
}

test "two names for one file stop the run, if neither is just a link to the other" {
  save_series(slow_leak_and_cache, count: 12, first: 5)
  file_details.make_hard_link("snaps/16.snap", "snaps/latest.snap")
  Loader.snapshots["latest.snap"] = Loader.snapshots.get("16.snap") else panic("it was saved")
  expect leakrank("snaps") == 1 and Stdout.out == ""
  expect complaint().contains("16.snap and latest.snap are the same file")
}

test "a copy of the last snapshot is counted, and is named" {
  save("latest.snap", [("main.py:1 app.py:9", 5500)])
  Fs.files["snaps/.notes"] = []
  expect report_on(at => [("main.py:1 app.py:9", at * 500)]) == """
    13 snapshots, from 1.snap to latest.snap, by name.
    In each, the sizes by traceback add up to the totals by file.
    Left out: .notes.
    The last two snapshots have the same sizes. If latest.snap is a copy, remove it: it makes leaks look paused.

    All traced memory  ▁▁▂▃▃▄▅▆▆▇███  0 B to 5.4 KiB
      on leaking paths   +0 B
      on unclear paths   +5.4 KiB
      on one-time paths  +0 B
      everywhere else    +0 B

    No steady leak was found.

    == Unclear, and not accused ==

    1. app.py:9 kept 3.4 KiB after the warm-up, and then paused
       ▁▁▂▃▃▄▅▆▆▇███  0 B to 5.4 KiB
       It rose in 11 of 12 intervals, and never fell.
       It ends in its longest pause, so it may be a cache that has just filled.
       Call path, outermost first:
         main.py:1
         app.py:9

    """
}
