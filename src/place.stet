// Says where a finding's bytes were allocated, and picks the path that the report shows for it.
import ./call_tree { NodeId }
import ./history { History }
import ./trend

pub type Place =
  | one_path(NodeId)
  | shared_line(Spread)      // Several paths end in the same line.
  | one_buffer(Spread)       // A line's large paths take turns to hold the bytes.
  | own_line(Spread)         // Several paths have the same innermost line of the user's.
  | beneath(NodeId, Spread)  // Several paths have this caller in common.

// How many paths a finding covers, and which of them did most to make it grow.
pub data Spread { paths: Int, busiest: NodeId }

// Why some paths are judged together. It becomes a Place if they make a finding.
pub type Grouping = one_path | shared_line | one_buffer | own_line | beneath(NodeId)

pub fn Grouping.place(self, paths: [Int], history: History) -> Place {
  claim result.grouping() == self
  claim if @fits(paths, history) { is_place_of(result, paths, history) }

  match self {
    :one_path => :one_path(history.ends[paths[0]])
    :shared_line => :shared_line(@spread(paths, history))
    :one_buffer => :one_buffer(@spread(paths, history))
    :own_line => :own_line(@spread(paths, history))
    :beneath(node) => :beneath(node, @spread(paths, history))
  }
}

// The busiest path is the one that kept the most without counting a single jump, and then the one
// that grew the most after the warm-up. An own line's sum may have paths that filled before that,
// so there a tie goes to the larger change overall. Any tie that's left goes to the first.
fn Grouping.spread(self, paths: [Int], history: History) -> Spread {
  claim describes(result, paths, history)

  busiest = paths.max_by(path => {
    sizes = history.accounts[path]
    settled = sizes[trend.warm_up(sizes.size)..]
    overall = if self == :own_line { trend.change(sizes) } else { 0 }
    (trend.kept(sizes), trend.change(settled), overall)
  }) else panic("a finding has a path")

  Spread { paths: paths.size, busiest: history.ends[busiest] }
}

pub spec fn Place.grouping(self) -> Grouping {
  match self {
    :one_path(_) => :one_path
    :shared_line(_) => :shared_line
    :one_buffer(_) => :one_buffer
    :own_line(_) => :own_line
    :beneath(node, _) => :beneath(node)
  }
}

pub spec fn Grouping.fits(self, paths: [Int], history: History) -> Bool {
  match self {
    :one_path => paths.size == 1
    :shared_line | :one_buffer => paths.first() is some(first)
      and history.path_of(first).last() is some(line)
      and every path in paths { history.path_of(path).last() == line }
    :own_line => true
    :beneath(node) => every path in paths { history.is_beneath(path, Int(node)) }
  }
}

pub spec fn is_place_of(place: Place, paths: [Int], history: History) -> Bool {
  opaque

  match place {
    :one_path(node) => paths.size == 1 and history.ends.get(paths[0]) == node
    :shared_line(spread) | :one_buffer(spread) => describes(spread, paths, history)
      and history.tree.paths.get(Int(spread.busiest))?.last() is some(line)
      and every path in paths { history.path_of(path).last() == line }
    :own_line(spread) => describes(spread, paths, history)
    :beneath(node, spread) => describes(spread, paths, history)
      and every path in paths { history.is_beneath(path, Int(node)) }
  }
}

// The count is right, and the path that's shown is one of them.
spec fn describes(spread: Spread, paths: [Int], history: History) -> Bool {
  spread.paths == paths.size and any path in paths { history.ends.get(path) == spread.busiest }
}
