// Merges sequences into a tree. There's a node only where sequences part or one of them ends, since
// a snapshot anywhere else would do better at the next such place.

part of snapwalk

type NodeId = index of Tree.nodes

// A node stands for the state after the first `length` steps of the sequence `example`.
data Node {
  example: Size,
  length: Size,

  // What it costs to run those steps.
  run_cost: Cost,

  // The sequences that end here.
  ends: List<Size>,

  parent: NodeId?,

  // How many nodes are above this one.
  depth: Size,

  // These are in the order of their first sequences.
  children: List<NodeId> = [],
}

// The root comes first, and each node comes after its parent. With no sequences, there's no root.
data Tree { nodes: List<Node> }

// Some sequences, at least one, that share the steps up to their parent and one more.
data Group { members: List<Size>, parent: NodeId? }

// Each sequence's cost has to fit in an Int.
fn merge<Step: Key + Copy + Owned>(
  sequences: [List<Step>],
  run_cost: pure fn(Step) -> Cost uses nothing,
) -> Tree {
  var tree = Tree { nodes: [] }, branches = Deque<Group>()
  if sequences.is_empty() { return tree }

  branches.push_back(Group { members: List.filled_by(sequences.size, i => i), parent: none })
  while branches.pop_front() is some(Group { members, parent }) {
    example = members[0]
    start = parent.map(id => tree.nodes[id].length) else 0
    length = shared_length(sequences, members, start)
    cost_before = parent.map(id => tree.nodes[id].run_cost) else 0
    tree.nodes.push(Node {
      example,
      length,
      run_cost: cost_before + sequences[example][start..length].sum(run_cost),
      ends: members.filter(member => sequences[member].size == length),
      parent,
      depth: parent.map(id => tree.nodes[id].depth + 1) else 0,
    })

    id = NodeId.at(tree.nodes, tree.nodes.size - 1)
    if parent is some(above) { tree.nodes[above].children.push(id) }

    longer = members.filter(member => sequences[member].size > length)
    for _, group in longer.group_by(member => sequences[member][length]) {
      branches.push_back(Group { members: group, parent: id })
    }
  }

  tree
}

// Counts the opening steps that all the members share, given that they share the first `start`.
fn shared_length<Step: Equal>(sequences: [List<Step>], members: [Size], start: Size) -> Size {
  // This goes a step at a time, and not a member at a time, so that it never reads past the fork.
  example = sequences[members[0]]
  for at in start..example.size {
    if members.any(member => at == sequences[member].size or sequences[member][at] != example[at]) {
      return at
    }
  }

  example.size
}

// The nodes above this one, from the root down.
fn Tree.ancestors(self, node: NodeId) -> List<NodeId> {
  var found = List<NodeId>(), at = node
  while @nodes[at].parent is some(parent) {
    found.push(parent)
    at = parent
  }

  found.reverse()
  found
}
