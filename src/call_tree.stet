// A prefix tree of tracebacks, from the outermost caller inward. Paths that begin alike share
// nodes.
import ./loader { Frame }

pub type NodeId = index of CallTree.nodes
pub type FrameId = index of CallTree.frames

// The root stands for the empty path, and is the only node that has no call.
pub data Node { call: Call? }
pub data Call { caller: NodeId, frame: FrameId }

pub type CallTree {
  // A caller always comes before the nodes that it calls.
  pub readonly nodes: List<Node> = [Node { call: none }],
  pub readonly frames: List<Frame> = [],
  node_ids: Map<Call, NodeId> = Map(),
  frame_ids: Map<Frame, FrameId> = Map(),
}

pub fn CallTree.new() -> CallTree { CallTree {} }

pub fn CallTree.root(self) -> NodeId { NodeId.at(@nodes, 0) }

// Returns the frame's id, and adds the frame if it's new.
pub fn CallTree.add_frame(edit self, frame: Frame) -> FrameId {
  if @frame_ids.get(frame) is some(known) { return known }

  @frames.push(frame)
  id = FrameId.at(@frames, @frames.size - 1)
  @frame_ids[frame] = id
  id
}

// Returns the node that the call leads to, and adds the node if it's new.
pub fn CallTree.add_call(edit self, call: Call) -> NodeId {
  if @node_ids.get(call) is some(known) { return known }

  @nodes.push(Node { call })
  id = NodeId.at(@nodes, @nodes.size - 1)
  @node_ids[call] = id
  id
}

// Returns the frames that lead to the node, outermost first.
pub fn CallTree.path(self, node: NodeId) -> List<Frame> {
  var path = List<Frame>(), current = node
  while @nodes[current].call is some(call) {
    path.push(@frames[call.frame])
    current = call.caller
  }

  path.reverse()
  path
}
