// Finds the snapshots in a folder, and puts them in the order they were taken.
import file_details
import io
import system { FileTime }
import ./trend

part folder/times, proofs/names

pub table Order | words: Str {
  by_name       | "name"
  by_time       | "modification time"
}

pub type Name = Text where not it.is_empty(), "can't be empty"

pub data Entry { name: Text, modified: FileTime }

// `snapshots` has all that the folder holds, in order. The first `skipped` of them come before the
// series.
pub data Listing { snapshots: List<Entry>, skipped: Size, left_out: List<Text>, order: Order }
  where skipped <= snapshots.size

pub fn Listing.series(self) -> [Entry] {
  claim @snapshots[..@skipped] + result == @snapshots

  @snapshots[@skipped..]
}

pub fn names_of(entries: [Entry]) -> List<Text> {
  claim result.size == entries.size and every at, entry in entries { result[at] == entry.name }

  entries.map(entry => entry.name)
}

// Either name could be the one that gives the snapshot's place in the series.
pub data SameFile { first: Text, second: Text }

pub data NoSuchSnapshot { name: Text }

// Each file whose name ends in `suffix` is a snapshot, unless it's hidden or a link to one. The
// series begins at the one named `from`, or else at the first.
pub fn list(folder: Path, suffix: Str, order: Order, from: Name? = none) -> Listing {
  // Each name in the folder is either taken, skipped or left out, once.
  claim if succeeds {
    any io.list_names(path) returned names {
      path == folder and every name: Text {
        names_of(result.snapshots).count_of(name) + result.left_out.count_of(name)
          == names.count_of(name)
      }
    }
  }

  // A name that's wanted is only left out if it isn't a file, or is a link to a snapshot.
  claim if succeeds {
    every name in result.left_out {
      name.starts_with(".")
        or not name.ends_with(suffix)
        or find_file(folder, name) returned none
        or any find_file(_, _) returned some(link) {
          link.name == name
            and link.is_link
            and any in_order(_, _) returned files { files.any(file => file.id == link.id) }
        }
    }
  }

  claim if succeeds {
    result.order == order and any in_order(_, by) returned files {
      by == order and names_of(result.snapshots) == files.map(file => file.name)
    }
  }

  // The series begins at `from`. Without it, nothing is skipped.
  claim if succeeds {
    if from is some(name) { result.series().first()?.name == name } else { result.skipped == 0 }
  }

  // A name is only refused if no snapshot has it.
  claim if fails NoSuchSnapshot(_) {
    from is some(name)
      and any in_order(_, _) returned files { not files.any(file => file.name == name) }
  }

  // Each name, skipped or not, comes with its own file's time.
  claim if succeeds {
    every entry in result.snapshots {
      any find_file(_, asked) returned some(file) {
        asked == entry.name and entry.modified == file.modified
      }
    }
  }

  // No file is taken twice, or both skipped and taken, whatever its names.
  claim if succeeds {
    any in_order(_, _) returned files {
      names_of(result.snapshots) == files.map(file => file.name)
        and has_no_repeat_from(files, result.skipped)
    }
  }

  var files = List<File>(), left_out = List<Text>()
  names = io.list_names(folder)
  for done, name in names {
    invariant every file in files { find_file(folder, file.name) returned some(file) }
    invariant every other: Text {
      files.map(file => file.name).count_of(other) + left_out.count_of(other)
        == names[..done].count_of(other)
    }

    if name.starts_with(".") or not name.ends_with(suffix) {
      left_out.push(name)
    } else if find_file(folder, name) is some(file) {
      files.push(file)
    } else {
      left_out.push(name)
    }
  }

  (taken, aliases) = without_aliases(files)
  left_out.append(aliases.map(alias => alias.name))
  ordered = in_order(taken, order)
  start = find_start(ordered, from)
  refuse_repeats(ordered, start)
  snapshots = ordered.map(file => Entry { name: file.name, modified: file.modified })

  // Without this, only the longer search finds that no name is lost.
  prove names_of(snapshots) == ordered.map(file => file.name)
  Listing { snapshots, skipped: start, left_out, order }
}

fn find_start(files: [File], from: Name?) -> Size {
  name = from else return 0
  files.find_where(file => file.name == name) else fail NoSuchSnapshot { name }
}

// All the names of a file, and all the links to it, have the same id.
data FileId { device: Int, inode: Int }

type File { name: Text, key: List<Int>, modified: FileTime, id: FileId, is_link: Bool }
  claim @key == key_of(@name.bytes)

fn find_file(folder: Path, name: Str) -> File? {
  claim if succeeds and result is some(file) { file.name == name }
  claim if succeeds {
    any io.stat(_) returned stat {
      result?.modified == if stat?.kind == :file { stat?.modified } else { none }
        and if result is some(file) {
          file.id.device == stat?.device and file.id.inode == stat?.inode
        }
    }
  }

  path: Path = "{folder}/{name}"
  stat = try io.stat(path)
  if stat.kind == :file {
    id = FileId { device: stat.device, inode: stat.inode }
    is_link = file_details.metadata(path, follow: false)?.kind == :link
    File { name, key: name_key(name), modified: stat.modified, id, is_link }
  } else {
    none
  }
}

// True for a link, such as "latest", to a file that's among the others by its own name.
fn is_alias(file: File, files: [File]) -> Bool {
  file.is_link and files.any(other => not other.is_link and other.id == file.id)
}

// Returns the files that stay, and then the aliases.
fn without_aliases(files: [File]) -> (List<File>, List<File>) {
  claim every name: Text {
    result.0.map(file => file.name).count_of(name) + result.1.map(file => file.name).count_of(name)
      == files.map(file => file.name).count_of(name)
  }

  claim every alias in result.1 { files.has(alias) and is_alias(alias, result.0) }

  (files.filter(file => not is_alias(file, files)), files.filter(file => is_alias(file, files)))
}

spec fn has_no_repeat_from(files: [File], start: Int) -> Bool {
  every at, file in files {
    at < start or every earlier in 0..at { files[earlier].id != file.id }
  }
}

// A file may have two names if both are before `start`, since it's skipped either way.
fn refuse_repeats(files: [File], start: Size) {
  claim succeeds == has_no_repeat_from(files, start)

  for at in start..files.size {
    file = files[at]
    if files[..at].first_where(earlier => earlier.id == file.id) is some(earlier) {
      fail SameFile { first: earlier.name, second: file.name }
    }
  }
}

fn in_order(take files: List<File>, order: Order) -> List<File> {
  claim is_permutation(result, old files)
  claim every j in 0..result.size {
    every i in 0..j {
      if order == :by_time and result[i].modified != result[j].modified {
        result[i].modified < result[j].modified
      } else {
        result[i].key <= result[j].key
      }
    }
  }

  // Sorts are stable, so names settle a tie between times.
  proof keys_can_be_sorted(files)
  files.sort_by(file => file.key[..])

  if order == :by_time { files.sort_by(file => file.modified) }
  files
}

// Compares each run of digits as a number of any length, so that snap-9 comes before snap-10.
fn name_key(name: Str) -> List<Int> {
  claim result == key_of(name.bytes)

  var key = List<Int>()
  runs = name.bytes.chunks_by(byte => byte.is_digit())
  for done, run in runs {
    invariant key == runs[..done].flat_map(each => key_of_run(each))

    if run[0].is_digit() {
      digits = run[run.skip(0, "0")..]
      key.extend([Int('0'), digits.size])
      key.append(digits.map(byte => Int(byte)))
    } else {
      key.append(run.map(byte => Int(byte)))
    }
  }

  key
}

// If two names begin alike, and then have different numbers, the smaller number comes first,
// whatever their lengths or leading zeros, and whatever follows.
pub proof fn smaller_number_is_first(stem: [u8], a: [u8], a_rest: [u8], b: [u8], b_rest: [u8]) {
  require is_whole_number(stem, a, a_rest), is_whole_number(stem, b, b_rest)
  require value_of_digits(a, 10) < value_of_digits(b, 10)

  claim key_of(stem + a + a_rest) < key_of(stem + b + b_rest)

  key_around_number(stem, a, a_rest)
  number_keys_are_ordered(a, key_of(a_rest), b, key_of(b_rest))
}

spec fn is_whole_number(stem: [u8], digits: [u8], rest: [u8]) -> Bool {
  is_number(digits)
    and (stem.is_empty() or not stem[stem.size - 1].is_digit())
    and (rest.is_empty() or not rest[0].is_digit())
}

spec fn is_number(digits: [u8]) -> Bool { digits.size > 0 and are_digits(digits) }

spec fn are_digits(bytes: [u8]) -> Bool {
  every byte in bytes { byte.is_digit() }
}

spec fn key_of(name: [u8]) -> [Int] {
  name.chunks_by(byte => byte.is_digit()).flat_map(run => key_of_run(run))
}

spec fn key_of_run(run: [u8]) -> [Int] {
  if run.is_empty() or not run[0].is_digit() { return run.map(byte => Int(byte)) }

  digits = run[run.skip(0, "0")..]
  [Int('0'), digits.size] + digits.map(byte => Int(byte))
}
