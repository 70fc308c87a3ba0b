// Proves that a fresh plan costs the same in marks as it does in the user's own steps.

part of snapwalk

spec fn are_marks_for<Step: Key + Copy + Owned>(
  marks: [List<Mark>],
  sequences: [List<Step>],
  entries: [Entry<Step>],
  run_cost: pure fn(Step) -> Cost uses nothing,
) -> Bool {
  are_paths(marks, sequences, entries)
    and are_distinct(entries)
    and entry_costs_match(entries, run_cost)
}

proof fn node_opens_the_same<Step: Key + Copy + Owned>(
  node: Node,
  marks: [List<Mark>],
  sequences: [List<Step>],
  entries: [Entry<Step>],
) {
  require are_paths(marks, sequences, entries), are_distinct(entries), is_sound(node, sequences)
  claim spells(opening(node, marks), opening(node, sequences), entries)
  claim every index in 0..marks.size {
    marks[index].size == sequences[index].size
      and opening(node, marks).is_prefix_of(marks[index])
        == opening(node, sequences).is_prefix_of(sequences[index])
  }

  claim is_sound(node, marks)

  opens_the_same(opening(node, marks), opening(node, sequences), marks, sequences, entries)
}

proof fn splits_the_same<Step: Key + Copy + Owned>(
  tree: Tree,
  id: NodeId,
  marks: [List<Mark>],
  sequences: [List<Step>],
  entries: [Entry<Step>],
) {
  node = tree.nodes[id]

  require are_paths(marks, sequences, entries), are_distinct(entries)
  require is_tree_of(tree.nodes, sequences), Int(id) < tree.nodes.size

  claim is_split(node, tree.nodes, marks)

  facts_of(tree, id, sequences)
  node_opens_the_same(node, marks, sequences, entries)
  prove every child in node.children {
    spells(tree.opening_of(child, marks), tree.opening_of(child, sequences), entries)
      and goes_past(opening(node, marks), tree.opening_of(child, marks))
      and every index in 0..marks.size {
        tree.opening_of(child, marks).is_prefix_of(marks[index])
          == tree.opening_of(child, sequences).is_prefix_of(sequences[index])
      }
  } by {
    node_opens_the_same(tree.nodes[child], marks, sequences, entries)
  }
}

proof fn Tree.is_for_marks_too<Step: Key + Copy + Owned>(
  self,
  marks: [List<Mark>],
  sequences: [List<Step>],
  entries: [Entry<Step>],
  run_cost: pure fn(Step) -> Cost uses nothing,
) {
  require are_marks_for(marks, sequences, entries, run_cost), are_needed(@nodes)
  require is_tree_of(@nodes, sequences), node_costs_add_up(@nodes, sequences, run_cost)
  claim @is_for(marks)

  prove every at in 0..@nodes.size {
    is_sound(@nodes[at], marks)
      and is_split(@nodes[at], @nodes, marks)
      and @nodes[at].run_cost == opening(@nodes[at], marks).sum(mark => mark.cost)
  } by {
    node_opens_the_same(@nodes[at], marks, sequences, entries)
    splits_the_same(self, NodeId(at), marks, sequences, entries)
    marks_cost_the_same(
      opening(@nodes[at], marks),
      opening(@nodes[at], sequences),
      entries,
      run_cost,
    )
  }

  if @nodes.size > 0 { node_opens_the_same(@nodes[0], marks, sequences, entries) }
}

proof fn plans_cost_alike<Step: Key + Copy + Owned>(
  marked: Plan<Mark>,
  spelled: Plan<Step>,
  marks: [List<Mark>],
  sequences: [List<Step>],
  entries: [Entry<Step>],
  slots: Size,
  costs: Costs,
  run_cost: pure fn(Step) -> Cost uses nothing,
) {
  require are_marks_for(marks, sequences, entries, run_cost)
  claim every left: Tree {
    every right: Tree {
      if left.gives(marked, marks, slots, costs, cost_of_mark)
          and right.gives(spelled, sequences, slots, costs, run_cost) {
        marked.cost == spelled.cost
      }
    }
  } by {
    right.is_for_marks_too(marks, sequences, entries, run_cost)
    Trees { left, right, marks }.cost_alike(slots, costs)
  }
}

// Whether the plan costs no more than a fresh one for the marks that are left.
spec fn Walk.is_within_marked_plan(self) -> Bool {
  opaque
  marks = meaning.sequences_left(@progress.sequences, @progress.past)
  @progress.fresh_plan(marks) returns _
    and if @progress.fresh_plan(marks) returns marked { @plan.cost <= marked.cost }
}

// Whether the plan costs no more than what `plan` gives for the sequences that are left.
internal spec fn Walk.is_within_fresh_plan(
  self,
  run_cost: pure fn(Step) -> Cost uses nothing,
) -> Bool {
  left = meaning.sequences_left(@given.sequences, @past)
  if plan(left, @progress.slots, @progress.costs, run_cost) returns afresh {
    @plan.cost <= afresh.cost
  }
}

internal proof fn Walk.stays_within_fresh_plan(self, run_cost: pure fn(Step) -> Cost uses nothing) {
  (slots, costs) = (@progress.slots, @progress.costs)
  marks = meaning.sequences_left(@progress.sequences, @progress.past)
  left = meaning.sequences_left(@given.sequences, @past)

  require @uses_run_cost(run_cost), @is_within_marked_plan()

  claim @is_within_fresh_plan(run_cost)

  leaves_the_same(@progress.sequences, @progress.past, @given.sequences, @past, @entries)
  if @progress.fresh_plan(marks) returns marked
      and plan(left, slots, costs, run_cost) returns afresh {
    plans_cost_alike(marked, afresh, marks, left, @entries, slots, costs, run_cost)
  }
}
