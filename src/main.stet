// leakrank FOLDER
//
// Loads a folder of tracemalloc snapshots, and reports the call paths that keep growing.
import cli
import grants
import io
import system
import ./blame
import ./folder
import ./history { History }
import ./loader { Loader }
import ./report
import ./snapshot { Snapshot }
import ./trend

// Ranks the call paths that keep growing in a folder of Python tracemalloc snapshots.
// Use only your own snapshots: loading one unpickles it, which can run code.
data Options {
  folder: cli.File,
  suffix: Text = "",                   // load only the files whose names end in this
  by_time: Bool,                       // order the snapshots by modification time, and not by name
  top: report.Top = 5,                 // how many findings of each kind to show
  min_growth: trend.MinGrowth = 1024,  // ignore growth of fewer bytes than this
}

Options is cli.Cli {
  folder as "FOLDER", suffix as "--suffix TEXT", min_growth as "--min-growth BYTES"
}

type Failure { message: Text }

fn load(files: grants.Readable, name: Str) -> Snapshot {
  figures = Loader.load(files, name) catch e {
    fail Failure { message: "{name} can't be loaded as a tracemalloc snapshot: {e.message}" }
  }

  Snapshot.reconcile(figures) catch problem {
    fail Failure { message: "{name} doesn't reconcile: {problem.message()}" }
  }
}

// Only one snapshot is in memory at a time.
fn load_history(files: grants.Readable, names: [Text]) -> History {
  var history = History(names.size)
  for at, name in names {
    snapshot = load(files, name)
    history.add(at, snapshot) catch e {
      depths = "a traceback limit of {e.now}, and the snapshots before it have {e.before}"
      fail Failure { message: "{name} has {depths}, so their call paths can't be compared" }
    }
  }

  history
}

fn run(options: Options) {
  order: folder.Order = if options.by_time { :by_time } else { :by_name }
  listing = folder.list(options.folder.path(), options.suffix, order) catch e {
    fail Failure { message: "{e}" }
  }

  history = load_history(grants.readable(options.folder.path()), listing.names)
  ranked = blame.rank(history, options.min_growth)
  io.write_stdout(report.write(listing, history, ranked, options.top)) catch e {
    fail Failure { message: "the report is incomplete: {e}" }
  }
}

fn main() -> u8 {
  options = cli.read<Options>("leakrank") catch e { return cli.report(e) }
  run(options) catch failure {
    return io.report(1, "leakrank: {system.unquoted_line(failure.message)}")
  }

  0
}
