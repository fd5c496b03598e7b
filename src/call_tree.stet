// A prefix tree of tracebacks, from the outermost caller inward. Paths that begin alike share
// nodes.
import ./loader { Frame }

pub type NodeId = index of CallTree.nodes
pub type FrameId = index of CallTree.frames

// The root stands for the empty path, and is the only node that has no call.
pub data Node { call: Call? }
pub data Call { caller: NodeId, frame: FrameId }

pub type CallTree {
  pub readonly nodes: List<Node> = [Node { call: none }],
  pub readonly frames: List<Frame> = [],
  // The frames that lead to each node, outermost first.
  pub readonly paths: ProofOnly<List<List<Frame>>> = proof_only([[]]),
  node_ids: Map<Call, NodeId> = Map(),
  frame_ids: Map<Frame, FrameId> = Map(),
}
  claim @paths.size == @nodes.size > 0 and @nodes[0].call is none and @paths[0].is_empty()

  // A caller comes before the nodes that it calls, and their paths are its own and one more frame.
  claim every at in 1..@nodes.size {
    @nodes[at].call is some(call)
      and 0 <= Int(call.caller) < at
      and 0 <= Int(call.frame) < @frames.size
      and @paths[at] == @paths[Int(call.caller)] + [@frames[Int(call.frame)]]
  }

  // The maps know every node and every frame, so none is added twice.
  claim every at, node in @nodes {
    if node.call is some(call) { @node_ids.get(call) is some(id) and Int(id) == at }
  }
  claim every call, id in @node_ids { @nodes.get(Int(id)) is some(node) and node.call == call }
  claim every at, frame in @frames { @frame_ids.get(frame) is some(id) and Int(id) == at }
  claim every frame, id in @frame_ids { @frames.get(Int(id)) == frame }

pub spec fn CallTree.has(self, node: NodeId) -> Bool { 0 <= Int(node) < @nodes.size }

// No two nodes have the same path.
pub proof fn paths_differ(tree: CallTree, a: Int, b: Int) {
  require 0 <= a < tree.nodes.size, 0 <= b < tree.nodes.size
  decreases a

  claim if tree.paths[a] == tree.paths[b] { a == b }

  if tree.nodes[a].call is some(to_a) and tree.nodes[b].call is some(to_b) {
    paths_differ(tree, Int(to_a.caller), Int(to_b.caller))
  }
}

pub proof fn frames_differ(tree: CallTree, a: Int, b: Int) {
  require 0 <= a < tree.frames.size, 0 <= b < tree.frames.size

  claim if tree.frames[a] == tree.frames[b] { a == b }
}

// True if the node is `top`, or is reached through it.
pub spec fn CallTree.is_beneath(self, node: Int, top: Int) -> Bool {
  opaque

  @paths.get(node) is some(path) and @paths.get(top) is some(start) and start.is_prefix_of(path)
}

// What's beneath a node is the node itself, and whatever has a caller that's beneath it.
pub proof fn beneath_by_callers(tree: CallTree, node: Int, top: Int) {
  require 0 <= node < tree.nodes.size, 0 <= top < tree.nodes.size

  claim tree.is_beneath(node, top)
    == (node == top
      or (tree.nodes[node].call is some(call) and tree.is_beneath(Int(call.caller), top)))

  paths_differ(tree, node, top)
}

// Two nodes that a third is beneath are on one branch.
pub proof fn beneath_both(tree: CallTree, node: Int, top: Int, lower: Int) {
  require 0 <= node < tree.nodes.size, 0 <= top <= lower < tree.nodes.size
  decreases node

  claim if tree.is_beneath(node, lower) {
    lower <= node and tree.is_beneath(node, top) == tree.is_beneath(lower, top)
  }

  beneath_by_callers(tree, node, top)
  if tree.nodes[node].call is some(call) { beneath_both(tree, Int(call.caller), top, lower) }
}

pub fn CallTree.new() -> CallTree { CallTree {} }

pub fn CallTree.root(self) -> NodeId { NodeId.at(@nodes, 0) }

// Returns the frame's id, and adds the frame if it's new.
pub fn CallTree.add_frame(edit self, frame: Frame) -> FrameId {
  claim @frames.get(Int(result)) == frame
  claim (old @frames).is_prefix_of(@frames) and @paths == old @paths

  if @frame_ids.get(frame) is some(known) { return known }

  @frames.push(frame)
  id = FrameId.at(@frames, @frames.size - 1)
  @frame_ids[frame] = id
  id
}

// Returns the node that the call leads to, and adds the node if it's new.
pub fn CallTree.add_call(edit self, call: Call) -> NodeId {
  proved require @has(call.caller) and 0 <= Int(call.frame) < @frames.size

  claim @has(result)
  claim @paths[Int(result)] == @paths[Int(call.caller)] + [@frames[Int(call.frame)]]
  claim (old @paths).is_prefix_of(@paths) and @frames == old @frames

  if @node_ids.get(call) is some(known) { return known }

  @nodes.push(Node { call })
  @paths = proof_only(@paths + [@paths[Int(call.caller)] + [@frames[Int(call.frame)]]])
  id = NodeId.at(@nodes, @nodes.size - 1)
  @node_ids[call] = id
  id
}

// Returns the frame that a traceback which ends at the node allocates in.
pub fn CallTree.line(self, node: NodeId) -> FrameId {
  call = @nodes[node].call else panic("no traceback is empty")
  call.frame
}

// Returns the frames that lead to the node, outermost first.
pub fn CallTree.path(self, node: NodeId) -> List<Frame> {
  claim @has(node) and result == @paths[Int(node)]

  var path = List<Frame>(), current = node
  while @nodes[current].call is some(call) {
    invariant if @has(node) {
      @has(current) and @paths[Int(node)] == @paths[Int(current)] + path.reversed()
    }

    path.push(@frames[call.frame])
    current = call.caller
  }

  path.reverse()
  path
}
