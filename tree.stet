// Merges sequences into a tree. There's a node only where sequences part or one of them ends, since
// a snapshot anywhere else would do better at the next such place.

part of snapwalk

type NodeId = index of Tree.nodes

// A tree has fewer than two nodes for each sequence, and a NodeId has 32 bits.
const max_sequences = 1 << 31

// A node stands for the state after the first `length` steps of the sequence `example`.
data Node {
  example: Size,
  length: Size,

  // What it costs to run those steps.
  run_cost: Cost,

  // The sequences that end here.
  ends: List<Size>,

  parent: NodeId?,

  // How many nodes are above this one.
  depth: Size,

  // These are in the order of their first sequences.
  children: List<NodeId> = [],
}

// The root comes first, and each node comes after its parent. With no sequences, there's no root.
type Tree { nodes: List<Node> }
  claim is_linked(@nodes) and @nodes.size <= 1 << 32

fn merge<Step: Key + Copy + Owned>(
  sequences: [List<Step>],
  run_cost: pure fn(Step) -> Cost uses nothing,
) -> Tree {
  proved require sequences.size <= max_sequences, each_cost_fits(sequences, run_cost)
  claim never panics
  claim terminates
  claim is_tree_of(result.nodes, sequences), node_costs_add_up(result.nodes, sequences, run_cost)
  claim are_needed(result.nodes)

  if sequences.is_empty() { return Tree { nodes: [] } }

  // A node's members are the sequences that pass through it. They're kept until it's been split.
  everyone: List<Size> = List.filled_by(sequences.size, i => i)
  var nodes: List<Node> = [new_node(sequences, everyone, 0, 0, run_cost)]
  var members_of: List<List<Size>> = [everyone], at = 0
  while at < nodes.size {
    invariant is_linked(nodes) and node_costs_add_up(nodes, sequences, run_cost)
    invariant is_merged_up_to(at, nodes, members_of, sequences)
    invariant are_needed(nodes[..at])
    invariant nodes.size + members_of.sum(members => most_nodes_below(members)) < 2 * sequences.size
    decreases 2 * sequences.size - at

    spec nodes_before = nodes
    spec members_before = members_of
    proof is_ready_to_split(at, nodes, members_of, sequences)
    groups = split(sequences, nodes[at], replace(edit members_of[at], []))
    children = new_children(sequences, nodes[at], NodeId(at), groups, run_cost)
    spec new_groups = groups
    spec new_nodes = children
    members_of.append(groups)

    first = nodes.size
    prove members_of.sum(members => most_nodes_below(members)) >= 0
    nodes[at].children = List.filled_by(children.size, i => NodeId(first + i))
    nodes.append(children)
    proof {
      graft_keeps_links(at, nodes_before, new_nodes, nodes)
      graft_merges_one_more(
        at, nodes_before, members_before, new_nodes, new_groups, nodes, members_of, sequences,
      )
    }

    at += 1
  }

  Tree { nodes }
}

// Groups the members that go on past a node by their next step.
fn split<Step: Key + Copy + Owned>(
  sequences: [List<Step>],
  node: Node,
  members: [Size],
) -> List<List<Size>> {
  proved require is_node_for(node, members, sequences)
  claim never panics
  claim terminates
  claim are_groups_after(opening(node, sequences), result, sequences)
  claim result.size + result.sum(group => most_nodes_below(group)) <= most_nodes_below(members)
  claim node.ends.size > 0 or result.size >= 2

  spec steps = opening(node, sequences)
  proof members_start_with(members, steps, sequences)
  longer = members.filter(member => sequences[member].size > node.length)
  by_step = longer.group_by(member => sequences[member][node.length])
  groups = by_step.values()
  proof {
    next = by_step.keys()
    prove every i, group in groups {
      group == longer.filter(member => sequences[member][node.length] == next[i])
    }

    prove every group in groups { group.size > 0 }
    prove every i, group in groups { are_members(group, steps + [next[i]], sequences) } by {
      narrows_members(members, steps, next[i], longer, group, sequences)
    }

    prove every j in 0..next.size {
      every i in 0..j { next[i] != next[j] }
    }

    prove every member in longer { next.has(sequences[member][node.length]) }
    makes_groups(members, steps, next, groups, sequences)

    groups_are_apart(longer, node.length, next, groups, sequences)
    prove groups.size + groups.sum(group => most_nodes_below(group))
      == 2 * groups.sum(group => group.size) - groups.size
    prove longer.size < members.size or groups.size >= 2
  }

  groups
}

fn new_children<Step: Key + Copy + Owned>(
  sequences: [List<Step>],
  parent: Node,
  id: NodeId,
  groups: [List<Size>],
  run_cost: pure fn(Step) -> Cost uses nothing,
) -> List<Node> {
  spec steps = opening(parent, sequences)
  proved require is_sound(parent, sequences), parent.depth <= Int(id)
  proved require are_groups_after(steps, groups, sequences)
  proved require each_cost_fits(sequences, run_cost),
    parent.run_cost == steps.sum(step => meaning.price(step, run_cost))
  claim never panics
  claim terminates
  claim result.size == groups.size
  claim every child in result { is_new_child(child, parent, id) }
  claim node_costs_add_up(result, sequences, run_cost)
  claim every i, child in result { is_node_for(child, groups[i], sequences) }

  var children = List<Node>()
  for group in groups {
    cost = parent.run_cost + run_cost(sequences[group[0]][parent.length])
    node = new_node(sequences, group, parent.length + 1, cost, run_cost)
    children.push(Node { ..node, parent: id, depth: parent.depth + 1 })
  }

  children
}

// The members are all the sequences with some opening, which has `start` steps and costs so much.
fn new_node<Step: Key + Copy + Owned>(
  sequences: [List<Step>],
  members: [Size],
  start: Size,
  cost_so_far: Cost,
  run_cost: pure fn(Step) -> Cost uses nothing,
) -> Node {
  proved require members.size > 0
    and members[0] < sequences.size
    and start <= sequences[members[0]].size
  proved require are_members(members, sequences[members[0]][..start], sequences)
  proved require each_cost_fits(sequences, run_cost)
  proved require cost_so_far
    == sequences[members[0]][..start].sum(step => meaning.price(step, run_cost))
  claim never panics
  claim terminates
  claim is_node_for(result, members, sequences)
  claim result.run_cost == opening(result, sequences).sum(step => meaning.price(step, run_cost))
  claim result.length >= start and result.run_cost >= cost_so_far
  claim result.parent is none and result.depth == 0 and result.children.is_empty()

  example = members[0]
  length = shared_length(sequences, members, start)

  var cost = cost_so_far
  for at in start..length {
    invariant cost >= cost_so_far
      and cost == sequences[example][..at].sum(step => meaning.price(step, run_cost))

    cost += run_cost(sequences[example][at])
  }

  ends = members.filter(member => sequences[member].size == length)
  proof finds_ends(members, sequences[example][..length], ends, sequences)
  Node { example, length, run_cost: cost, ends, parent: none, depth: 0 }
}

// Counts the opening steps that all the members share, given that they share the first `start`.
fn shared_length<Step: Key + Copy + Owned>(
  sequences: [List<Step>],
  members: [Size],
  start: Size,
) -> Size {
  proved require members.size > 0 and every member in members { member < sequences.size }
  proved require every member in members {
    agree_up_to(start, sequences[members[0]], sequences[member])
  }

  claim never panics
  claim terminates
  claim result >= start and is_fork(members, result, sequences)
  claim every member in members {
    agree_up_to(result, sequences[members[0]], sequences[member])
  }

  // This goes a step at a time, and not a member at a time, so that it never reads past the fork.
  example = sequences[members[0]]
  for at in start..example.size {
    if members.any(member => at == sequences[member].size or sequences[member][at] != example[at]) {
      return at
    }
  }

  example.size
}

// Returns none, for a restart, and then the nodes above this one, from the root down.
fn Tree.anchors_above(self, node: NodeId) -> List<Anchor> {
  proved require Int(node) < @nodes.size
  claim never panics
  claim terminates
  claim result == @anchors(node)

  var found = List<Anchor>(), at = node
  while @nodes[at].parent is some(parent) {
    invariant Int(at) < @nodes.size and @anchors(at) + found.reversed() == @anchors(node)
    decreases Int(at)

    found.push(parent)
    at = parent
  }

  found.push(none)
  found.reverse()
  found
}
