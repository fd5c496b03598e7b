// leakrank FOLDER
//
// Loads a folder of tracemalloc snapshots, and reports the call paths that keep growing.
import cli
import grants
import io
import system
import ./blame
import ./folder
import ./history { History, Traced, traced_in }
import ./loader { Loader }
import ./outline
import ./own { Prefix, Prefixes }
import ./report
import ./snapshot { Snapshot }
import ./trend

// Ranks the call paths that keep growing in a folder of Python tracemalloc snapshots.
// Use only your own snapshots: loading one unpickles it, which can run code.
data Options {
  folder: cli.File,
  suffix: Text = "",  // load only the files whose names end in this
  by_time: Bool,  // order the snapshots by modification time, and not by name
  from: folder.Name?,  // begin at the snapshot with this file name, and skip those before it
  top: outline.Top = 5,  // how many findings of each kind to show
  min_growth: trend.MinGrowth = 1024,  // ignore growth of fewer bytes than this
  mine: List<Prefix>,  // blame your own lines, in the files whose names begin with this
  not_mine: List<Prefix>,  // but not in those that begin with this: the longest prefix decides
}

Options is cli.Cli {
  folder as "FOLDER",
  suffix as "--suffix TEXT",
  from as "--from NAME",
  min_growth as "--min-growth BYTES",
  mine as "--mine PREFIX",
  not_mine as "--not-mine PREFIX"
}

type Failure { message: Text, exit_code: u8 = 1 }

fn load(files: grants.Readable, name: Str) -> Snapshot {
  figures = Loader.load(files, name) catch e {
    fail Failure { message: "{name} can't be loaded as a tracemalloc snapshot: {e.message}" }
  }

  Snapshot.reconcile(figures) catch problem {
    fail Failure { message: "{name} doesn't reconcile: {problem.message()}" }
  }
}

// Only one snapshot is in memory at a time.
fn load_history(files: grants.Readable, names: [Text]) -> History {
  // Each name is loaded once and in turn, and its tracebacks take that position in the series. None
  // is skipped because it failed to load or to reconcile.
  claim if succeeds { are_loaded(Loader.load.calls, names, result.added) }

  var history = History(names.size)
  for at, name in names {
    invariant history.added.size == names.size
    invariant are_loaded(Loader.load.calls, names[..at], history.added[..at])
    invariant every later in at..names.size { history.added[later].is_empty() }

    snapshot = load(files, name)
    history.add(at, snapshot) catch e {
      depths = "a traceback limit of {e.now}, and the snapshots before it have {e.before}"
      fail Failure { message: "{name} has {depths}, so their call paths can't be compared" }
    }
  }

  history
}

spec fn are_loaded(calls: [CallOf<Loader.load>], names: [Text], added: [List<Traced>]) -> Bool {
  calls.size == names.size == added.size
    and every at in 0..calls.size { is_loaded(calls[at], names[at], added[at]) }
}

spec fn is_loaded(call: CallOf<Loader.load>, name: Str, added: [Traced]) -> Bool {
  opaque

  call.args.name == name
    and call.result is some(figures)
    and snapshot.reconciles(figures)
    and added == traced_in(figures)
}

fn Options.prefixes(self) -> Prefixes {
  claim result.own == @mine and result.not_own == @not_mine

  Prefixes { own: @mine, not_own: @not_mine }
}

fn run(options: Options) {
  // What's printed is the report on the folder's snapshots, loaded in the order that was asked for,
  // and ranked with the options that were given.
  claim before io.write_stdout(text) {
    any folder.list(_, suffix, order, from) returned listing {
      suffix == options.suffix
        and (order == :by_time) == options.by_time
        and from == options.from
        and any load_history(_, names) returned history {
          names == folder.names_of(listing.series())
            and any blame.rank(of, min_growth, prefixes) returned ranked {
              identical(of, history)
                and min_growth == options.min_growth
                and prefixes == options.prefixes()
                and text
                  == report.write(listing, history, ranked, options.top, options.prefixes()).bytes
            }
        }
    }
  }

  // Loading runs a file's code, so nothing outside the series is loaded, even in a run that fails.
  claim before Loader.load(_, name) {
    any folder.list(_, _, _, _) returned listing { folder.names_of(listing.series()).has(name) }
  }

  // It's printed once, and the run only succeeds if it was.
  claim io.write_stdout.calls.size <= 1
  claim if succeeds { io.write_stdout returned _ }
  claim never uses Stdout except [io.write_stdout]

  order: folder.Order = if options.by_time { :by_time } else { :by_name }
  listing = folder.list(options.folder.path(), options.suffix, order, options.from) catch e {
    (message, exit_code) = match e {
      folder.NoSuchSnapshot(missing) =>
        ("--from: {missing.name} isn't one of the folder's snapshots", u8(2))
      folder.SameFile(same) =>
        ("{same.first} and {same.second} are the same file, so remove one name", u8(1))
      io.Error(error) => ("{error}", u8(1))
    }

    fail Failure { message, exit_code }
  }

  history = load_history(grants.readable(options.folder.path()), folder.names_of(listing.series()))
  ranked = blame.rank(history, options.min_growth, options.prefixes())
  io.write_stdout(report.write(listing, history, ranked, options.top, options.prefixes())) catch e {
    fail Failure { message: "the report is incomplete: {e}" }
  }
}

fn main() -> u8 {
  options = cli.read<Options>("leakrank") catch e { return cli.report(e) }

  // With a `where` on Options, the compiler couldn't tell that only FOLDER is read.
  if options.mine.is_empty() and not options.not_mine.is_empty() {
    return cli.report(cli.invalid("leakrank", "--not-mine needs a --mine"))
  }

  run(options) catch failure {
    return io.report(failure.exit_code, "leakrank: {system.unquoted_line(failure.message)}")
  }

  0
}
