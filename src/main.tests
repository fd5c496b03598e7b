// Runs main with a fake in Python's place, for the tests in src/end_to_end/. The scripts in test/
// use the real one.
import file_details
import glue
import grants
import system { FakeDisk, FakeEnv, FakeLog, FakeStdout }
import ./loader { Figures }
import ./planted { snapshot_of }

pub shared type FakeLoader { pub snapshots: Map<Text, Figures> = Map() }

pub FakeLoader is Loader {
  fn load(self, _folder: grants.Readable, name: Str) -> Figures fails glue.LibraryError {
    @snapshots.get(name) else fail glue.LibraryError { message: "invalid load key" }
  }
}

with Env = FakeEnv.new(),
  Fs, Disk, FileInfo, FileControl = FakeDisk.new(),
  Log = FakeLog.new(),
  Stdout, Console = FakeStdout.new(),
  Loader = FakeLoader {}

// A snapshot's call paths, written as for `snapshot_of`, with their sizes.
pub type Paths = List<(Text, Int)>

pub const second = 1_000_000_000

pub fn save(name: Str, paths: Paths, depth_limit: Int = 25) {
  Fs.files["snaps/{name}"] = []
  Loader.snapshots[name] = snapshot_of(paths, depth_limit).figures
}

// Saves snapshots that are numbered from `first`. `paths_at` is given 0 for the first of them.
pub fn save_series(paths_at: fn(Int) -> Paths, count: Int, first: Int = 1, depth_limit: Int = 25) {
  for at in 0..count { save("{first + at}.snap", paths_at(at), depth_limit) }
}

// Saves a leak's snapshots in turn, each with its name and its time in nanoseconds.
pub fn save_timed(files: [(Str, Int)]) {
  for at, (name, nanos) in files {
    save(name, leak_and_cache(at * 1024, 0))
    time = system.FileTime.from_nanos(nanos)
    file_details.set_times("snaps/{name}", time, time)
  }
}

pub fn save_link(name: Str, target: Str) {
  file_details.make_symlink_below(io.Folder.open_to_edit("snaps"), name, target)
  Loader.snapshots[name] = Loader.snapshots.get(target) else panic("the target was saved")
}

pub fn damage(name: Str) { _ = Loader.snapshots.swap_remove(name) }

// Takes the arguments as a list, so that one can be empty.
pub fn leakrank_with(arguments: List<Text>) -> u8 {
  Env.arguments = arguments
  main()
}

pub fn leakrank(arguments: Str) -> u8 { leakrank_with(arguments.words().map(word => "{word}")) }

pub fn complaint() -> Text { Log.lines.join("\n") }

// Returns the report of a run that has to succeed.
pub fn printed(arguments: Str) -> Text {
  Stdout.out.clear()
  expect leakrank(arguments) == 0
  Stdout.out.utf8() else panic("the report is text")
}

pub fn report_on(paths_at: fn(Int) -> Paths, options: Str = "", count: Int = 12) -> Text {
  save_series(paths_at, count)
  printed("snaps {options}")
}

pub fn leak_and_cache(leaked: Int, cached: Int) -> Paths {
  [("app.py:1 leak.py:2", leaked), ("app.py:1 cache.py:3", cached)]
}

pub fn slow_leak_and_cache(at: Int) -> Paths { leak_and_cache(at * 1024, min(at, 2) << 20) }

// The size of something that's loaded once, and is first seen in the snapshot with that number.
pub fn loaded(at: Int, number: Int, bytes: Int) -> Int {
  if at + 1 >= number { bytes } else { 0 }
}

pub fn log_leak(at: Int) -> (Text, Int) { ("main.py:3 log.py:5", (at + 1) * 500) }
