// Tells the user's own code from other code, by how the names of its files begin.
import ./loader { Frame }

pub type Prefix = Text where not it.is_empty(), "can't be empty"

// These come from `--mine` and `--not-mine`. Everywhere but in those options' names, the user's
// code is called "own".
pub data Prefixes { own: List<Prefix> = [], not_own: List<Prefix> = [] }

// The longest prefix that the name begins with is one of `own`, and isn't in `not_own` too.
pub spec fn Prefixes.is_own_file(self, file: Str) -> Bool {
  opaque

  any prefix in @own {
    file.starts_with(prefix)
      and every other in @not_own { not file.starts_with(other) or other.size < prefix.size }
  }
}

// The path's innermost frame that's in an own file.
pub spec fn Prefixes.own_line(self, path: [Frame]) -> Frame? {
  claim if @own.is_empty() { result is none }

  last = try path.last()
  if @is_own_file(last.file) { last } else { @own_line(path[..path.size - 1]) }
}

fn Prefixes.owns(self, file: Str) -> Bool {
  claim result == @is_own_file(file)

  longest_match(@own, file) > longest_match(@not_own, file)
}

// Returns the size of the longest prefix that the name begins with, or 0 if there's none.
fn longest_match(prefixes: [Prefix], file: Str) -> Int {
  claim every prefix in prefixes { not file.starts_with(prefix) or prefix.size <= result }
  claim result == 0 or any prefix in prefixes { file.starts_with(prefix) and prefix.size == result }

  var longest = 0
  for prefix in prefixes {
    if file.starts_with(prefix) { longest = max(longest, prefix.size) }
  }

  longest
}

// Returns the position of the path's own line. If that line comes twice, it's the later one.
pub fn Prefixes.find_own_line(self, path: [Frame]) -> Int? {
  claim if result is some(at) {
    0 <= at < path.size and @own_line(path) == path[at]
  } else {
    @own_line(path) is none
  }

  for at, frame in reverse path {
    if @owns(frame.file) { return at }
  }

  none
}
