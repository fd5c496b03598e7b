// These tests run main with a fake in Python's place. The scripts in test/ use the real one.
import glue
import grants
import system { FakeDisk, FakeEnv, FakeLog, FakeStdout }
import ./loader { Figures, FileTotal, Frame, Traceback }

shared type FakeLoader { snapshots: Map<Text, Figures> = Map() }

FakeLoader is Loader {
  fn load(self, _folder: grants.Readable, name: Str) -> Figures fails glue.LibraryError {
    @snapshots.get(name) else fail glue.LibraryError { message: "invalid load key" }
  }
}

with Env = FakeEnv.new(),
  Fs, Disk, FileInfo, FileControl = FakeDisk.new(),
  Log = FakeLog.new(),
  Stdout, Console = FakeStdout.new(),
  Loader = FakeLoader {}

// A snapshot in which app.py:1 calls a leak at leak.py:2 and a cache at cache.py:3.
fn figures(leaked: Int, cached: Int) -> Figures {
  Figures {
    frames: [
      Frame { file: "app.py", line: 1 },
      Frame { file: "leak.py", line: 2 },
      Frame { file: "cache.py", line: 3 },
    ],
    tracebacks: [
      Traceback { frames: [0, 1], bytes: leaked },
      Traceback { frames: [0, 2], bytes: cached },
    ],
    files: [
      FileTotal { file: "leak.py", bytes: leaked },
      FileTotal { file: "cache.py", bytes: cached },
    ],
    depth_limit: 25,
  }
}

fn save(name: Str, snapshot: Figures) {
  Fs.files["snaps/{name}"] = []
  Loader.snapshots[name] = snapshot
}

fn leakrank(arguments: Str) -> u8 {
  Env.arguments = arguments.words().map(word => "{word}")
  main()
}

fn complaint() -> Text { Log.lines.join("\n") }

test "each snapshot in the folder is loaded, in order" {
  save("10.snap", figures(20, 20))
  save("9.snap", figures(10, 20))
  Fs.files["snaps/notes.txt"] = []
  expect leakrank("snaps --suffix .snap") == 0
  expect Stdout.out == "9.snap: 30 bytes\n10.snap: 40 bytes\n"
}

test "a file that isn't a snapshot is named" {
  Fs.files["snaps/notes.txt"] = []
  expect leakrank("snaps") == 1 and Stdout.out == ""
  expect complaint().contains("notes.txt can't be loaded as a tracemalloc snapshot")
}

test "a missing folder is an error" {
  expect leakrank("snaps") == 1 and complaint().contains("no such file or folder")
}

test "a snapshot that doesn't reconcile stops the run" {
  save("1.snap", Figures { ..figures(10, 20), files: figures(10, 21).files })
  expect leakrank("snaps") == 1 and Stdout.out == ""
  expect complaint()
    .contains("1.snap doesn't reconcile: cache.py has 20 bytes by traceback, but 21 by file")
}

test "snapshots with different traceback limits aren't compared" {
  save("1.snap", figures(10, 20))
  save("2.snap", Figures { ..figures(10, 20), depth_limit: 2 })
  expect leakrank("snaps") == 1 and complaint().contains("2.snap has a traceback limit of 2")
}
