// Proves that a traversal always has the state that it needs, finishes each sequence once, and
// ends.

part of snapwalk

spec fn Strategy.slot_limit(self) -> Int { min(@slots, @tree.useful_slots(NodeId(0))) }

// The visits that follow from a decision.

spec fn has_slots(visit: Visit, branch: Branch) -> Bool {
  Int(branch.way_back is not none) <= visit.first_free_slot + Int(branch.holds_near) <= 1 << 32
}

spec fn is_approach(approach: Approach, visit: Visit, branches: [Branch], at: Int) -> Bool {
  earlier = branches.get(at - 1) else return approach == :from_parent(visit.node)
  match approach {
    :from_parent(_) => false
    :from_restart => earlier.way_back is none
    :from_snapshot(snapshot) => earlier.way_back == snapshot.node
      and snapshot.slot == visit.first_free_slot + Int(earlier.holds_near) - 1
  }
}

spec fn are_visits_for(visit: Visit, branches: [Branch], visits: [Visit]) -> Bool {
  visits.size <= branches.size and every at, next in visits {
    next.node == branches[at].node
      and next.situation == branches[at].situation
      and next.first_free_slot == visit.first_free_slot + Int(branches[at].holds_near)
      and is_approach(next.approach, visit, branches, at)
  }
}

spec fn Strategy.follows(self, visit: Visit, decision: Decision, visits: [Visit]) -> Bool {
  @tree.can_arrive(visit.node, visit.situation, @slots)
    and @tree.is_decision(@costs, visit.node, visit.situation, decision)
    and visits.size == decision.branches.size
    and are_visits_for(visit, decision.branches, visits)
}

// Whether `after` is the stack once its top visit has been replaced by those that follow from it.
spec fn Strategy.is_step(
  self,
  before: [Visit],
  decision: Decision,
  visits: [Visit],
  after: [Visit],
) -> Bool {
  before.size > 0
    and @follows(before[before.size - 1], decision, visits)
    and after == before[..before.size - 1] + visits.reversed()
}

proof fn Strategy.visits_are_children(self, visit: Visit, decision: Decision, visits: [Visit]) {
  nodes = visits.map(each => each.node)

  require @follows(visit, decision, visits)

  claim is_permutation(nodes, @tree.children(visit.node))

  prove every id: NodeId {
    nodes.count_of(id) == decision.branches.count(branch => branch.node == id)
  }
}

// A step takes a node's value off the stack's total, and puts its children's on.
proof fn Strategy.step_moves_total(
  self,
  before: [Visit],
  decision: Decision,
  visits: [Visit],
  after: [Visit],
  value: fn(NodeId) -> Int,
) {
  node = before[before.size - 1].node

  require @is_step(before, decision, visits, after)

  claim after.sum(visit => value(visit.node))
    == before.sum(visit => value(visit.node)) - value(node) + @tree.children(node).sum(value)

  @visits_are_children(before[before.size - 1], decision, visits)
  permutation_sum(visits.map(each => each.node), @tree.children(node), value)
  prove visits.reversed().sum(visit => value(visit.node))
    == visits.sum(visit => value(visit.node))
    == @tree.children(node).sum(value)
}

// The slots.

// Whether a snapshot of this anchor is worth going back to, and is in this slot.
spec fn Strategy.is_held(self, anchor: Anchor, slot: Int, held: [NodeId]) -> Bool {
  anchor is none or (held.get(slot) == anchor and @tree.head_start(@costs, anchor) > 0)
}

// The node whose steps have been applied once the traversal has gone back for a visit.
spec fn start_of(visit: Visit) -> Anchor {
  match visit.approach {
    :from_parent(parent) => parent
    :from_restart => none
    :from_snapshot(snapshot) => snapshot.node
  }
}

spec fn Strategy.is_ready(self, visit: Visit, held: [NodeId]) -> Bool {
  Visit { node, situation, first_free_slot, .. } = visit
  @tree.can_arrive(node, situation, @slots)
    and @tree.is_above(start_of(visit), node)
    and first_free_slot + min(situation.free_slots, @tree.useful_slots(node)) <= @slot_limit()
    and first_free_slot <= held.size
    and @is_held(situation.anchor, first_free_slot - 1 + Int(situation.owns_anchor), held)
    and if visit.approach is :from_snapshot(snapshot) {
      snapshot.slot <= first_free_slot and @is_held(snapshot.node, snapshot.slot, held)
    }
}

// A visit relies on the slots below this.
spec fn slots_needed(visit: Visit) -> Int {
  visit.first_free_slot + Int(
    visit.situation.owns_anchor
      or (visit.approach is :from_snapshot(snapshot) and snapshot.slot == visit.first_free_slot)
  )
}

// Whether each visit has its snapshots, and none that's made sooner can replace them.
spec fn Strategy.are_ready(self, pending: [Visit], held: [NodeId]) -> Bool {
  opaque
  (every visit in pending { @is_ready(visit, held) }) and every j in 0..pending.size {
    every i in 0..j { slots_needed(pending[i]) <= pending[j].first_free_slot }
  }
}

proof fn Strategy.decision_fits(self, visit: Visit, held: [NodeId], decision: Decision) {
  require @is_ready(visit, held), @tree.is_decision(@costs, visit.node, visit.situation, decision)
  claim every branch in decision.branches { has_slots(visit, branch) }
  claim visit.first_free_slot + Int(decision.should_save) <= @slot_limit()
}

spec fn is_held_after(visit: Visit, decision: Decision, before: [NodeId], after: [NodeId]) -> Bool {
  visit.first_free_slot <= before.size
    and after
      == if decision.should_save { before[..visit.first_free_slot] + [visit.node] } else { before }
}

proof fn Strategy.next_is_ready(
  self,
  visit: Visit,
  held: [NodeId],
  decision: Decision,
  visits: [Visit],
  held_after: [NodeId],
  at: Int,
) {
  require @is_ready(visit, held),
    @follows(visit, decision, visits),
    is_held_after(visit, decision, held, held_after)
  require 0 <= at < visits.size
  claim @is_ready(visits[at], held_after)

  anchors = @tree.anchors_at(visit.node, visit.situation, decision.should_save)
  @tree.branches_can_arrive(@costs, @slots, visit.node, visit.situation, decision)
  @tree.above_children(visit.node, visit.node)
  @tree.above_children(anchors.far, visit.node)

  if at > 0 {
    earlier = decision.branches[at - 1]
    prove earlier.way_back == if earlier.holds_near { anchors.near } else { anchors.far }
  }
}

proof fn Strategy.next_keep_apart(
  self,
  visit: Visit,
  decision: Decision,
  visits: [Visit],
  sooner: Int,
  later: Int,
) {
  require @follows(visit, decision, visits), 0 <= sooner < later < visits.size
  claim slots_needed(visits[later]) <= visits[sooner].first_free_slot
}

proof fn Strategy.step_keeps_ready(
  self,
  before: [Visit],
  held: [NodeId],
  decision: Decision,
  visits: [Visit],
  after: [Visit],
  held_after: [NodeId],
) {
  top = before.size - 1

  require @is_step(before, decision, visits, after), @are_ready(before, held)
  require is_held_after(before[top], decision, held, held_after)

  claim @are_ready(after, held_after)

  visit = before[top]
  prove every i in 0..after.size { @is_ready(after[i], held_after) } by {
    if i < top {} else {
      @next_is_ready(visit, held, decision, visits, held_after, after.size - 1 - i)
    }
  }

  prove every j in 0..after.size {
    every i in 0..j { slots_needed(after[i]) <= after[j].first_free_slot }
  } by {
    if i >= top {
      @next_keep_apart(visit, decision, visits, after.size - 1 - j, after.size - 1 - i)
    }
  }
}

// The states.

// Whether the slots hold what `held` says, and a visit that runs on from its parent comes at once.
spec fn has_states<Step: Key + Copy + Owned>(
  tree: Tree,
  done: [Instruction<Step>],
  pending: [Visit],
  held: [NodeId],
  sequences: [List<Step>],
) -> Bool {
  opaque
  (every slot: Size {
    if held.get(slot) is some(node) { is_in(:slot(slot), done, tree.opening_of(node, sequences)) }
  })
    and every at, visit in pending {
      if visit.approach is :from_parent(parent) {
        at == pending.size - 1 and is_in(:live, done, tree.opening_of(parent, sequences))
      }
    }
}

proof fn above_is_opening<Step: Key + Copy + Owned>(
  tree: Tree,
  anchor: NodeId,
  node: NodeId,
  sequences: [List<Step>],
) {
  require is_tree_of(tree.nodes, sequences),
    Int(node) < tree.nodes.size,
    tree.is_above(anchor, node)
  decreases Int(node)
  claim tree.opening_of(anchor, sequences).is_prefix_of(tree.opening_of(node, sequences))

  if tree.nodes[node].parent is some(parent) {
    facts_of(tree, parent, sequences)
    if anchor != parent { above_is_opening(tree, anchor, parent, sequences) }
  }
}

proof fn is_ready_to_visit<Step: Key + Copy + Owned>(
  strategy: Strategy,
  pending: [Visit],
  held: [NodeId],
  done: [Instruction<Step>],
  sequences: [List<Step>],
) {
  tree = strategy.tree
  visit = pending[pending.size - 1]
  steps = tree.opening_of(visit.node, sequences)

  require is_tree_of(tree.nodes, sequences), pending.size > 0
  require strategy.are_ready(pending, held), has_states(tree, done, pending, held, sequences)

  claim strategy.is_ready(visit, held), is_sound(tree.nodes[visit.node], sequences)
  claim if start_of(visit) is some(start) { Int(start) < tree.nodes.size }
  claim tree.start_length(visit) <= steps.size
    and state_for(visit.approach, done) is some(state)
    and state == steps[..tree.start_length(visit)]
  claim every index in tree.nodes[visit.node].ends {
    index < sequences.size and sequences[index] == steps
  }

  tree.above_is_earlier(start_of(visit), visit.node)
  if start_of(visit) is some(start) { above_is_opening(tree, start, visit.node, sequences) }
}

spec fn Tree.start_length(self, visit: Visit) -> Int {
  if start_of(visit) is some(start) and Int(start) < @nodes.size { @nodes[start].length } else { 0 }
}

proof fn step_keeps_states<Step: Key + Copy + Owned>(
  strategy: Strategy,
  before: [Visit],
  held: [NodeId],
  done: [Instruction<Step>],
  decision: Decision,
  visits: [Visit],
  after: [Visit],
  held_after: [NodeId],
  out: [Instruction<Step>],
  sequences: [List<Step>],
) {
  tree = strategy.tree
  top = before.size - 1
  steps = tree.opening_of(before[top].node, sequences)

  require strategy.is_step(before, decision, visits, after),
    has_states(tree, done, before, held, sequences)
  require is_held_after(before[top], decision, held, held_after), is_in(:live, out, steps)
  require every slot: Size {
    if decision.should_save and slot == before[top].first_free_slot {
      is_in(:slot(slot), out, steps)
    } else {
      meaning.steps_in(:slot(slot), out) == meaning.steps_in(:slot(slot), done)
    }
  }

  claim has_states(tree, out, after, held_after, sequences)
}

// The sequences.

// Whether each sequence has been finished, or else is below just one of the visits to come.
spec fn will_finish_each<Step: Key + Copy + Owned>(
  tree: Tree,
  done: [Instruction<Step>],
  pending: [Visit],
  sequences: [List<Step>],
) -> Bool {
  opaque
  every index in 0..sequences.size {
    meaning.times_finished(index, done)
        + pending.sum(visit => Int(tree.is_on_way(visit.node, sequences, index)))
      == 1
  }
}

proof fn root_of<Step: Key + Copy + Owned>(tree: Tree, sequences: [List<Step>]) {
  require is_tree_of(tree.nodes, sequences)
  claim has_root(tree.nodes, sequences)
}

proof fn starts_at_root<Step: Key + Copy + Owned>(
  strategy: Strategy,
  pending: [Visit],
  out: [Instruction<Step>],
  sequences: [List<Step>],
) {
  require has_root(strategy.tree.nodes, sequences),
    strategy.tree.nodes.size > 0,
    out.is_empty(),
    pending.size == 1
  require pending[0] == Visit {
    node: NodeId(0),
    approach: :from_restart,
    situation: Situation { anchor: none, free_slots: strategy.slots },
    first_free_slot: 0,
  }

  claim strategy.are_ready(pending, []), has_states(strategy.tree, out, pending, [], sequences)
  claim will_finish_each(strategy.tree, out, pending, sequences)
}

proof fn ends_or_goes_on<Step: Key + Copy + Owned>(
  tree: Tree,
  node: NodeId,
  sequences: [List<Step>],
  index: Size,
) {
  require is_tree_of(tree.nodes, sequences), Int(node) < tree.nodes.size, index < sequences.size
  claim Int(tree.is_on_way(node, sequences, index))
    == tree.nodes[node].ends.count_of(index)
      + tree.children(node).sum(child => Int(tree.is_on_way(child, sequences, index)))

  takes_one_way(tree, node, sequences, sequences[index])
}

proof fn step_finishes_ends<Step: Key + Copy + Owned>(
  strategy: Strategy,
  before: [Visit],
  done: [Instruction<Step>],
  decision: Decision,
  visits: [Visit],
  after: [Visit],
  out: [Instruction<Step>],
  sequences: [List<Step>],
) {
  tree = strategy.tree
  node = before[before.size - 1].node

  require strategy.is_step(before, decision, visits, after), is_tree_of(tree.nodes, sequences)
  require will_finish_each(tree, done, before, sequences), sequences.size <= 1 << 56
  require every index: Size {
    meaning.times_finished(index, out)
      == meaning.times_finished(index, done) + tree.nodes[node].ends.count_of(index)
  }

  claim will_finish_each(tree, out, after, sequences)

  prove every index in 0..sequences.size {
    meaning.times_finished(index, out)
        + after.sum(visit => Int(tree.is_on_way(visit.node, sequences, index)))
      == 1
  } by {
    ends_or_goes_on(tree, node, sequences, index)
    strategy.step_moves_total(
      before,
      decision,
      visits,
      after,
      id => Int(tree.is_on_way(id, sequences, index)),
    )
  }
}

// The end.

// Counts the nodes below the first `count` children of a node, and those children.
spec fn Tree.nodes_below(self, node: NodeId, count: Int) -> Int {
  decreases (@nodes_after(node), max(count, 0))
  claim result >= 0

  if not 0 < count <= @children(node).size { return 0 }
  child = @children(node)[count - 1]
  @nodes_below(node, count - 1) + 1 + @nodes_below(child, @children(child).size)
}

spec fn Tree.visits_from(self, node: NodeId) -> Int {
  opaque

  claim result > 0

  1 + @nodes_below(node, @children(node).size)
}

spec fn Tree.visits_left(self, pending: [Visit]) -> Int {
  claim result >= 0

  pending.sum(visit => @visits_from(visit.node))
}

proof fn Tree.unfold_nodes_below(self, node: NodeId, count: Int) {
  require 0 <= count <= @children(node).size
  decreases count
  claim @nodes_below(node, count) == @children(node)[..count].sum(child => @visits_from(child))

  if count > 0 { @unfold_nodes_below(node, count - 1) }
}

proof fn Strategy.step_leaves_fewer(
  self,
  before: [Visit],
  decision: Decision,
  visits: [Visit],
  after: [Visit],
) {
  require @is_step(before, decision, visits, after)
  claim @tree.visits_left(after) < @tree.visits_left(before)

  node = before[before.size - 1].node
  @step_moves_total(before, decision, visits, after, id => @tree.visits_from(id))
  @tree.unfold_nodes_below(node, @tree.children(node).size)
}
