// Finds the snapshots in a folder, and puts them in the order they were taken.
import io

pub table Order | words: Str {
  by_name       | "name"
  by_time       | "modification time"
}

pub data Listing { names: List<Text>, left_out: List<Text>, order: Order }

// Takes every file whose name ends in `suffix`, unless it's hidden.
pub fn list(folder: Path, suffix: Str, order: Order) -> Listing {
  var files = List<io.Entry>(), left_out = List<Text>()
  for name in io.list_names(folder) {
    if name.starts_with(".") or not name.ends_with(suffix) {
      left_out.push(name)
    } else if io.stat("{folder}/{name}") is some(stat) and stat.kind == :file {
      files.push(io.Entry { name, stat })
    } else {
      left_out.push(name)
    }
  }

  // Sorts are stable, so names settle a tie between times.
  files.sort_by(file => name_key(file.name))
  if order == :by_time { files.sort_by(file => file.stat.modified) }
  Listing { names: files.map(file => file.name), left_out, order }
}

// Compares each run of digits as a number of any length, so that snap-9 comes before snap-10.
fn name_key(name: Str) -> List<Int> {
  var key = List<Int>()
  for run in name.bytes.chunks_by(byte => byte.is_digit()) {
    if run[0].is_digit() {
      digits = run[run.skip(0, "0")..]
      key.extend([Int('0'), digits.size])
      key.append(digits.map(byte => Int(byte)))
    } else {
      key.append(run.map(byte => Int(byte)))
    }
  }

  key
}
