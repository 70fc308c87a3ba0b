// Says what makes a tree the tree of some sequences, and proves that `merge` builds one.

part of snapwalk

// The steps that lead to a node.
spec fn opening<Step: Key + Copy + Owned>(node: Node, sequences: [List<Step>]) -> [Step] {
  if node.example < sequences.size and node.length <= sequences[node.example].size {
    sequences[node.example][..node.length]
  } else {
    []
  }
}

// Whether parents and children agree. This is all that a strategy needs to know of a tree.
spec fn is_linked(nodes: [Node]) -> Bool {
  opaque
  every at in 0..nodes.size { is_linked_at(nodes, at) }
}

spec fn is_linked_at(nodes: [Node], at: Int) -> Bool {
  require 0 <= at < nodes.size

  node = nodes[at]
  node.depth <= at
    and (if node.parent is some(parent) {
      Int(parent) < at
        and is_below(node, nodes[Int(parent)])
        and any child in nodes[Int(parent)].children { Int(child) == at }
    } else {
      at == 0
    })
    and every i, child in node.children {
      at < Int(child) < nodes.size
        and Int(child) == Int(node.children[0]) + i
        and nodes[Int(child)].parent is some(parent)
        and Int(parent) == at
    }
}

spec fn is_below(child: Node, parent: Node) -> Bool {
  child.depth == parent.depth + 1
    and child.length > parent.length
    and child.run_cost >= parent.run_cost
}

// The anchors that there could be on arriving at a node, in the order of a table's columns.
spec fn Tree.anchors(self, node: NodeId) -> List<Anchor> {
  opaque

  decreases Int(node)

  if Int(node) < @nodes.size and @nodes[node].parent is some(parent) and parent < node {
    @anchors(parent) + [some(parent)]
  } else {
    [none]
  }
}

spec fn Tree.column(self, anchor: Anchor) -> Int {
  if anchor is some(id) and Int(id) < @nodes.size { @nodes[id].depth + 1 } else { 0 }
}

// Whether an anchor is a restart, or a node on the way to this one.
spec fn Tree.is_above(self, anchor: Anchor, node: NodeId) -> Bool {
  opaque

  decreases Int(node)
  claim if anchor is none { result }

  anchor is none
    or (Int(node) < @nodes.size
      and @nodes[node].parent is some(parent)
      and parent < node
      and (anchor == parent or @is_above(anchor, parent)))
}

proof fn Tree.links_of(self, node: NodeId) {
  require Int(node) < @nodes.size
  claim every child in @nodes[node].children {
    node < child
      and Int(child) < @nodes.size
      and @nodes[child].parent == node
      and is_below(@nodes[child], @nodes[node])
  }

  claim if @nodes[node].parent is some(parent) {
    parent < node and is_below(@nodes[node], @nodes[parent]) and @nodes[parent].children.has(node)
  } else {
    Int(node) == 0 and @nodes[node].depth == 0
  }
}

proof fn Tree.above_children(self, anchor: Anchor, node: NodeId) {
  require Int(node) < @nodes.size, anchor == node or @is_above(anchor, node)
  claim every child in @nodes[node].children { @is_above(anchor, child) }
}

proof fn Tree.above_is_earlier(self, anchor: Anchor, node: NodeId) {
  require Int(node) < @nodes.size, @is_above(anchor, node)
  decreases Int(node)
  claim if anchor is some(id) {
    id < node
      and @nodes[id].depth < @nodes[node].depth
      and @nodes[id].length < @nodes[node].length
      and @nodes[id].run_cost <= @nodes[node].run_cost
  }

  if @nodes[node].parent is some(parent) and anchor != parent { @above_is_earlier(anchor, parent) }
}

proof fn Tree.anchors_are_above(self, node: NodeId) {
  require Int(node) < @nodes.size
  decreases Int(node)
  claim @anchors(node).size == @nodes[node].depth + 1
  claim every anchor in @anchors(node) { @is_above(anchor, node) }

  if @nodes[node].parent is some(parent) { @anchors_are_above(parent) }
}

proof fn Tree.above_has_column(self, anchor: Anchor, node: NodeId) {
  require Int(node) < @nodes.size, @is_above(anchor, node)
  decreases Int(node)
  claim @anchors(node).get(@column(anchor)) == some(anchor)

  if @nodes[node].parent is some(parent) {
    @anchors_are_above(parent)
    if anchor != parent { @above_has_column(anchor, parent) }
  }
}

// Whether every sequence starts at the root, and goes down by just one way to where it ends.
spec fn is_tree_of<Step: Key + Copy + Owned>(nodes: [Node], sequences: [List<Step>]) -> Bool {
  opaque
  has_root(nodes, sequences) and every node in nodes {
    is_sound(node, sequences) and is_split(node, nodes, sequences)
  }
}

spec fn has_root<Step: Key + Copy + Owned>(nodes: [Node], sequences: [List<Step>]) -> Bool {
  if nodes.size == 0 { return sequences.size == 0 }
  sequences.size > 0
    and every sequence in sequences { opening(nodes[0], sequences).is_prefix_of(sequence) }
}

// Whether a node has an opening, and lists each sequence that ends there once.
spec fn is_sound<Step: Key + Copy + Owned>(node: Node, sequences: [List<Step>]) -> Bool {
  node.example < sequences.size
    and node.length <= sequences[node.example].size
    and are_ends(node.ends, opening(node, sequences), sequences)
}

spec fn are_ends<Step: Key + Copy + Owned>(
  ends: [Size],
  steps: [Step],
  sequences: [List<Step>],
) -> Bool {
  opaque
  every index: Size {
    ends.count_of(index) == Int(index < sequences.size and sequences[index] == steps)
  }
}

spec fn opening_at<Step: Key + Copy + Owned>(
  id: NodeId,
  nodes: [Node],
  sequences: [List<Step>],
) -> [Step] {
  if Int(id) < nodes.size { opening(nodes[Int(id)], sequences) } else { [] }
}

// Whether each child goes on by a different step, and no sequence goes on by any other.
spec fn is_split<Step: Key + Copy + Owned>(
  node: Node,
  nodes: [Node],
  sequences: [List<Step>],
) -> Bool {
  opaque
  steps = opening(node, sequences)
  (every child in node.children { goes_past(steps, opening_at(child, nodes, sequences)) })
    and (every j in 0..node.children.size {
      every i in 0..j {
        opening_at(node.children[i], nodes, sequences).get(steps.size)
          != opening_at(node.children[j], nodes, sequences).get(steps.size)
      }
    })
    and every sequence in sequences {
      if goes_past(steps, sequence) {
        any child in node.children { opening_at(child, nodes, sequences).is_prefix_of(sequence) }
      }
    }
}

spec fn goes_past<Step: Key + Copy + Owned>(steps: [Step], longer: [Step]) -> Bool {
  steps.size < longer.size and steps.is_prefix_of(longer)
}

// Whether each node is a fork or an end.
spec fn are_needed(nodes: [Node]) -> Bool {
  every node in nodes { node.ends.size > 0 or node.children.size >= 2 }
}

// Whether each node's `run_cost` is that of all the steps that lead to it.
spec fn node_costs_add_up<Step: Key + Copy + Owned>(
  nodes: [Node],
  sequences: [List<Step>],
  run_cost: pure fn(Step) -> Cost uses nothing,
) -> Bool {
  every node in nodes {
    node.run_cost == opening(node, sequences).sum(step => meaning.price(step, run_cost))
  }
}

spec fn each_cost_fits<Step: Key + Copy + Owned>(
  sequences: [List<Step>],
  run_cost: pure fn(Step) -> Cost uses nothing,
) -> Bool {
  every sequence in sequences {
    sequence.sum(step => meaning.price(step, run_cost)) <= Int.max_value()
  }
}

// The members of one node.

// Whether `members` lists each sequence that starts with these steps once, and no others.
spec fn are_members<Step: Key + Copy + Owned>(
  members: [Size],
  steps: [Step],
  sequences: [List<Step>],
) -> Bool {
  opaque
  every index: Size {
    members.count_of(index) == Int(index < sequences.size and steps.is_prefix_of(sequences[index]))
  }
}

spec fn agree_up_to<Step: Key + Copy + Owned>(length: Int, a: [Step], b: [Step]) -> Bool {
  0 <= length <= a.size and a[..length].is_prefix_of(b)
}

// Whether one of the members ends after this many steps, or two of them part there.
spec fn is_fork<Step: Key + Copy + Owned>(
  members: [Size],
  length: Int,
  sequences: [List<Step>],
) -> Bool {
  any member in members {
    member < sequences.size
      and members[0] < sequences.size
      and (sequences[member].size == length
        or sequences[member].get(length) != sequences[members[0]].get(length))
  }
}

spec fn is_node_for<Step: Key + Copy + Owned>(
  node: Node,
  members: [Size],
  sequences: [List<Step>],
) -> Bool {
  members.size > 0
    and node.example == members[0]
    and is_sound(node, sequences)
    and are_members(members, opening(node, sequences), sequences)
    and is_fork(members, node.length, sequences)
}

spec fn most_nodes_below(members: [Size]) -> Int { max(2 * members.size - 2, 0) }

proof fn members_start_with<Step: Key + Copy + Owned>(
  members: [Size],
  steps: [Step],
  sequences: [List<Step>],
) {
  require are_members(members, steps, sequences)
  claim every member in members {
    member < sequences.size and steps.is_prefix_of(sequences[member])
  }

  claim every index: Size {
    if index < sequences.size and steps.is_prefix_of(sequences[index]) { members.has(index) }
  }
}

proof fn finds_ends<Step: Key + Copy + Owned>(
  members: [Size],
  steps: [Step],
  ends: [Size],
  sequences: [List<Step>],
) {
  require are_members(members, steps, sequences)
  require ends
    == members.filter(member => member < sequences.size and sequences[member].size == steps.size)
  claim are_ends(ends, steps, sequences)
}

// Splitting a node's members by their next step.

spec fn is_group_after<Step: Key + Copy + Owned>(
  steps: [Step],
  group: [Size],
  sequences: [List<Step>],
) -> Bool {
  group.size > 0
    and group[0] < sequences.size
    and goes_past(steps, sequences[group[0]])
    and are_members(group, sequences[group[0]][..steps.size + 1], sequences)
}

spec fn are_groups_after<Step: Key + Copy + Owned>(
  steps: [Step],
  groups: [List<Size>],
  sequences: [List<Step>],
) -> Bool {
  (every group in groups { is_group_after(steps, group, sequences) })
    and (every j in 0..groups.size {
      every i in 0..j {
        sequences[groups[i][0]][steps.size] != sequences[groups[j][0]][steps.size]
      }
    })
    and every index in 0..sequences.size {
      if goes_past(steps, sequences[index]) {
        any group in groups { group.has(index) }
      }
    }
}

spec fn has_step<Step: Key + Copy + Owned>(
  member: Size,
  at: Int,
  step: Step,
  sequences: [List<Step>],
) -> Bool {
  member < sequences.size and sequences[member].get(at) == step
}

proof fn narrows_members<Step: Key + Copy + Owned>(
  members: [Size],
  steps: [Step],
  next: Step,
  longer: [Size],
  group: [Size],
  sequences: [List<Step>],
) {
  require are_members(members, steps, sequences)
  require longer
    == members.filter(member => member < sequences.size and sequences[member].size > steps.size)
  require group == longer.filter(member => has_step(member, steps.size, next, sequences))
  claim are_members(group, steps + [next], sequences)
}

proof fn makes_groups<Step: Key + Copy + Owned>(
  members: [Size],
  steps: [Step],
  next: [Step],
  groups: [List<Size>],
  sequences: [List<Step>],
) {
  require are_members(members, steps, sequences), next.size == groups.size
  require every i, group in groups {
    group.size > 0 and are_members(group, steps + [next[i]], sequences)
  }

  require every j in 0..next.size {
    every i in 0..j { next[i] != next[j] }
  }

  require every member in members {
    if member < sequences.size and sequences[member].size > steps.size {
      any group in groups { group.has(member) }
    }
  }

  claim are_groups_after(steps, groups, sequences)
}

// Each member has one next step, so it's counted in at most one group.
proof fn groups_are_apart<Step: Key + Copy + Owned>(
  members: [Size],
  length: Int,
  next: [Step],
  groups: [List<Size>],
  sequences: [List<Step>],
) {
  require next.size == groups.size
  require every i, group in groups {
    group == members.filter(member => has_step(member, length, next[i], sequences))
  }

  require every j in 0..next.size {
    every i in 0..j { next[i] != next[j] }
  }

  claim groups.sum(group => group.size) <= members.size

  prove every j in 0..groups.size {
    every i in 0..j {
      every member in groups[i] { not groups[j].has(member) }
    }
  }

  prove every group in groups { group.size <= members.count(member => group.has(member)) }

  apart_groups_fit(members, groups)
}

// This induction leaves the steps out. A user's release proves each generic lemma again for their
// type of step, and a long search that passes for one type may fail for another.
proof fn apart_groups_fit(members: [Size], groups: [List<Size>]) {
  require every j in 0..groups.size {
    every i in 0..j {
      every member in groups[i] { not groups[j].has(member) }
    }
  }

  require every group in groups { group.size <= members.count(member => group.has(member)) }

  decreases groups.size
  claim groups.sum(group => group.size)
    <= members.count(member => groups.any(group => group.has(member)))

  if groups.size > 0 { apart_groups_fit(members, groups[..groups.size - 1]) }
}

// The loop in `merge`.

// Whether the nodes before `done` have been split, and the rest are waiting with their members.
spec fn is_merged_up_to<Step: Key + Copy + Owned>(
  done: Int,
  nodes: [Node],
  members_of: [List<Size>],
  sequences: [List<Step>],
) -> Bool {
  opaque
  members_of.size == nodes.size and has_root(nodes, sequences) and every at, node in nodes {
    if at < done {
      is_sound(node, sequences) and is_split(node, nodes, sequences)
    } else {
      is_node_for(node, members_of[at], sequences) and node.children.is_empty()
    }
  }
}

spec fn is_new_child(child: Node, parent: Node, id: NodeId) -> Bool {
  child.parent == id and is_below(child, parent) and child.children.is_empty()
}

// Whether `after` is `before` with some children added to one node.
spec fn is_grafted(at: Int, before: [Node], children: [Node], after: [Node]) -> Bool {
  0 <= at < before.size
    and after.size == before.size + children.size
    and (every i, node in before { i == at or after[i] == node })
    and after[at] == Node { ..before[at], children: after[at].children }
    and after[at].children.size == children.size
    and (every i, id in after[at].children { Int(id) == before.size + i })
    and every i in before.size..after.size { after[i] == children[i - before.size] }
}

proof fn is_ready_to_split<Step: Key + Copy + Owned>(
  at: Int,
  nodes: [Node],
  members_of: [List<Size>],
  sequences: [List<Step>],
) {
  require 0 <= at < nodes.size,
    members_of.size == nodes.size,
    is_linked(nodes),
    is_merged_up_to(at, nodes, members_of, sequences)
  claim is_node_for(nodes[at], members_of[at], sequences),
    nodes[at].depth <= at,
    nodes[at].children.is_empty()
}

proof fn graft_keeps_links(at: Int, before: [Node], children: [Node], after: [Node]) {
  require is_grafted(at, before, children, after),
    is_linked(before),
    at < 1 << 32,
    before[at].children.is_empty()
  require every child in children { is_new_child(child, before[at], NodeId(at)) }
  claim is_linked(after)

  prove every i in 0..after.size { is_linked_at(after, i) } by {
    if i >= before.size { prove Int(after[at].children[i - before.size]) == i }
  }
}

proof fn groups_split<Step: Key + Copy + Owned>(
  node: Node,
  groups: [List<Size>],
  children: [Node],
  nodes: [Node],
  sequences: [List<Step>],
) {
  steps = opening(node, sequences)

  require are_groups_after(steps, groups, sequences),
    children.size == groups.size,
    node.children.size == groups.size
  require every i, child in children {
    is_node_for(child, groups[i], sequences)
      and child.length > steps.size
      and opening_at(node.children[i], nodes, sequences) == opening(child, sequences)
  }

  claim is_split(node, nodes, sequences)
}

proof fn stays_split<Step: Key + Copy + Owned>(
  node: Node,
  before: [Node],
  after: [Node],
  sequences: [List<Step>],
) {
  require is_split(node, before, sequences)
  require every child in node.children {
    opening_at(child, before, sequences) == opening_at(child, after, sequences)
  }

  claim is_split(node, after, sequences)
}

proof fn graft_merges_one_more<Step: Key + Copy + Owned>(
  at: Int,
  before: [Node],
  members_before: [List<Size>],
  children: [Node],
  groups: [List<Size>],
  after: [Node],
  members_after: [List<Size>],
  sequences: [List<Step>],
) {
  require is_grafted(at, before, children, after), is_linked(before)
  require members_before.size == before.size, is_merged_up_to(at, before, members_before, sequences)
  require are_groups_after(opening(before[at], sequences), groups, sequences),
    children.size == groups.size
  require every i, child in children {
    is_node_for(child, groups[i], sequences)
      and child.length > before[at].length
      and child.children.is_empty()
  }

  require members_after == members_before.with_item_at(at, []) + groups
  claim is_merged_up_to(at + 1, after, members_after, sequences)

  prove every i in 0..at {
    is_sound(after[i], sequences) and is_split(after[i], after, sequences)
  } by {
    stays_split(before[i], before, after, sequences)
  }

  groups_split(after[at], groups, children, after, sequences)
}
