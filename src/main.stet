// leakrank FOLDER
//
// Loads a folder of tracemalloc snapshots, and reports the call paths that keep growing.
import cli
import grants
import io
import system
import ./loader { Loader }
import ./snapshot { Snapshot }

// Ranks the call paths that keep growing in a folder of Python tracemalloc snapshots.
// Use only your own snapshots: loading one unpickles it, which can run code.
data Options { folder: cli.File }

Options is cli.Cli { folder as "FOLDER" }

type Failure { message: Text }

fn load(folder: grants.Readable, name: Str) -> Snapshot {
  figures = Loader.load(folder, name) catch e {
    fail Failure { message: "{name} can't be loaded as a tracemalloc snapshot: {e.message}" }
  }

  Snapshot.reconcile(figures) catch problem {
    fail Failure { message: "{name} doesn't reconcile: {problem.message()}" }
  }
}

fn run(options: Options) {
  folder = grants.readable(options.folder.path())
  names = io.list_names(options.folder.path()) catch e { fail Failure { message: "{e}" } }
  for name in names { Console.print("{name}: {load(folder, name).total} bytes") }
}

fn main() -> u8 {
  options = cli.read<Options>("leakrank") catch e { return cli.report(e) }
  run(options) catch failure {
    return io.report(1, "leakrank: {system.unquoted_line(failure.message)}")
  }

  0
}
