// These tests run main with a fake in Python's place. The scripts in test/ use the real one.
import glue
import grants
import system { FakeDisk, FakeEnv, FakeLog, FakeStdout }
import ./loader { Figures, FileTotal, Frame, Traceback }

shared type FakeLoader { snapshots: Map<Text, Figures> = Map() }

FakeLoader is Loader {
  fn load(self, _folder: grants.Readable, name: Str) -> Figures fails glue.LibraryError {
    @snapshots.get(name) else fail glue.LibraryError { message: "invalid load key" }
  }
}

with Env = FakeEnv.new(),
  Fs, Disk, FileInfo, FileControl = FakeDisk.new(),
  Log = FakeLog.new(),
  Stdout, Console = FakeStdout.new(),
  Loader = FakeLoader {}

// A snapshot in which app.py:1 calls a leak at leak.py:2 and a cache at cache.py:3.
fn figures(leaked: Int, cached: Int) -> Figures {
  Figures {
    frames: [
      Frame { file: "app.py", line: 1 },
      Frame { file: "leak.py", line: 2 },
      Frame { file: "cache.py", line: 3 },
    ],
    tracebacks: [
      Traceback { frames: [0, 1], bytes: leaked },
      Traceback { frames: [0, 2], bytes: cached },
    ],
    files: [
      FileTotal { file: "leak.py", bytes: leaked },
      FileTotal { file: "cache.py", bytes: cached },
    ],
    depth_limit: 25,
  }
}

fn save(name: Str, snapshot: Figures) {
  Fs.files["snaps/{name}"] = []
  Loader.snapshots[name] = snapshot
}

fn leakrank(arguments: Str) -> u8 {
  Env.arguments = arguments.words().map(word => "{word}")
  main()
}

fn complaint() -> Text { Log.lines.join("\n") }

fn save_series(count: Int) {
  for at in 0..count { save("{at + 5}.snap", figures(at * 1024, min(at, 2) << 20)) }
}

test "the report ranks a slow leak above a cache" {
  save_series(8)
  Fs.files["snaps/notes.txt"] = []
  expect leakrank("snaps --suffix .snap") == 0
  expect Stdout.out == """
    8 snapshots, from 5.snap to 12.snap, by name.
    In each, the sizes by traceback add up to the totals by file.
    Left out: notes.txt.
    With under 9 snapshots, noise can pass for a leak.

    All traced memory  ▁▄██████  0 B to 2.0 MiB
      on leaking paths   +7.0 KiB
      on unclear paths   +0 B
      on one-time paths  +2.0 MiB
      everywhere else    +0 B

    == Steady leaks ==

    1. leak.py:2 leaks about 1.0 KiB per snapshot
       ▁▂▃▄▅▆▇█  0 B to 7.0 KiB
       It rose in 7 of 7 intervals, and never fell.
       What it never gave back kept climbing after the warm-up, and hasn't leveled off.
       Call path, outermost first:
         app.py:1
         leak.py:2

    == One-time rises and spikes, not accused ==

    2. cache.py:3 rose once, by 2.0 MiB
       ▁▄██████  0 B to 2.0 MiB
       It rose in 2 of 7 intervals, and never fell.
       It was within a tenth of that by 7.snap, and then leveled off.
       Call path, outermost first:
         app.py:1
         cache.py:3

    """
}

test "with too few snapshots, the program says so and accuses nothing" {
  count = each(0..6)
  io.make_folders("snaps")
  save_series(count)
  expect leakrank("snaps") == 0
  expect Stdout.out
    == "Too few snapshots to show a trend: found {count}, and at least 6 are needed. Nothing is accused.\n"
}

test "--min-growth hides a small leak" {
  save_series(6)
  expect leakrank("snaps --min-growth 5000") == 0 and Stdout.out.contains("No steady leak")
}

test "a limit of zero is refused" {
  expect leakrank(each("snaps --top 0", "snaps --min-growth 0")) == 2
}

test "a file that isn't a snapshot is named" {
  Fs.files["snaps/notes.txt"] = []
  expect leakrank("snaps") == 1 and Stdout.out == ""
  expect complaint().contains("notes.txt can't be loaded as a tracemalloc snapshot")
}

test "a missing folder is an error" {
  expect leakrank("snaps") == 1 and complaint().contains("no such file or folder")
}

test "a snapshot that doesn't reconcile stops the run" {
  save("1.snap", Figures { ..figures(10, 20), files: figures(10, 21).files })
  expect leakrank("snaps") == 1 and Stdout.out == ""
  expect complaint()
    .contains("1.snap doesn't reconcile: cache.py has 20 bytes by traceback, but 21 by file")
}

test "snapshots with different traceback limits aren't compared" {
  save("1.snap", figures(10, 20))
  save("2.snap", Figures { ..figures(10, 20), depth_limit: 2 })
  expect leakrank("snaps") == 1 and complaint().contains("2.snap has a traceback limit of 2")
}
