// Proves how many steps a plan runs and how often it saves. Those counts are the part of its weight
// that settles ties, and their bounds show that its weight fixes its cost.

part of snapwalk

spec fn runs_in<Step: Owned>(instructions: [Instruction<Step>]) -> Int {
  instructions.count(instruction => instruction is :run(_))
}

spec fn saves_in<Step: Owned>(instructions: [Instruction<Step>]) -> Int {
  instructions.count(instruction => instruction is :save(_))
}

// Whether a plan runs at least one step for each node but the root, runs no more than separate runs
// would, and saves at most once for each node.
spec fn Tree.bounds_counts<Step: Key + Copy + Owned>(
  self,
  instructions: [Instruction<Step>],
  sequences: [List<Step>],
) -> Bool {
  nodes = @visits_from(NodeId(0))
  nodes - 1 <= runs_in(instructions) <= sequences.sum(sequence => sequence.size)
    and saves_in(instructions) <= nodes
}

spec fn Tree.fewest_runs(self, node: NodeId) -> Int { @visits_from(node) - Int(Int(node) == 0) }

spec fn lengths_of<Step: Owned>(sequences: [List<Step>]) -> [Int] {
  sequences.map(sequence => sequence.size)
}

// How many steps the next visit takes over from the live state.
spec fn Tree.steps_taken_over(self, pending: [Visit]) -> Int {
  claim result >= 0

  if pending.last() is some(visit) and visit.approach is :from_parent(_) {
    @start_length(visit)
  } else {
    0
  }
}

// Whether those bounds will hold, however the visits to come are made.
spec fn Tree.will_bound_counts<Step: Key + Copy + Owned>(
  self,
  done: [Instruction<Step>],
  pending: [Visit],
  sequences: [List<Step>],
) -> Bool {
  opaque
  lengths = lengths_of(sequences)
  runs_in(done) + pending.sum(visit => @fewest_runs(visit.node)) >= @fewest_runs(NodeId(0))
    and runs_in(done) + pending.sum(visit => @total_through(visit.node, sequences, lengths))
      <= lengths.sum() + @steps_taken_over(pending)
    and saves_in(done) + @visits_left(pending) <= @visits_from(NodeId(0))
}

proof fn Tree.starts_counting<Step: Key + Copy + Owned>(
  self,
  out: [Instruction<Step>],
  pending: [Visit],
  sequences: [List<Step>],
) {
  require is_tree_of(@nodes, sequences), @nodes.size > 0
  require out.is_empty(), pending.size == 1, pending[0].node == NodeId(0)
  claim @will_bound_counts(out, pending, sequences)

  children_share_total(self, NodeId(0), sequences, lengths_of(sequences))
}

proof fn arrival_counts<Step: Key + Copy + Owned>(
  before: [Instruction<Step>],
  after: [Instruction<Step>],
  approach: Approach,
  steps: [Step],
  ends: [Size],
) {
  require is_arrival(before, after, approach, steps, ends)
  decreases after.size
  claim runs_in(after) == runs_in(before) + steps.size and saves_in(after) == saves_in(before)

  if ends.size > 0 {
    arrival_counts(before, after[..after.size - 1], approach, steps, ends[..ends.size - 1])
  } else if steps.size > 0 {
    arrival_counts(before, after[..after.size - 1], approach, steps[..steps.size - 1], ends)
  }
}

// A visit runs at least one step, unless it's to the root.
proof fn Strategy.step_has_a_run(
  self,
  before: [Visit],
  decision: Decision,
  visits: [Visit],
  after: [Visit],
) {
  visit = before[before.size - 1]

  require @is_step(before, decision, visits, after), @tree.is_above(start_of(visit), visit.node)

  claim before.sum(each => @tree.fewest_runs(each.node))
    <= after.sum(each => @tree.fewest_runs(each.node))
      + @tree.nodes[visit.node].length
      - @tree.start_length(visit)

  children = @tree.children(visit.node)
  @step_moves_total(before, decision, visits, after, id => @tree.fewest_runs(id))
  @tree.unfold_nodes_below(visit.node, children.size)
  prove children.sum(id => @tree.fewest_runs(id)) == children.sum(id => @tree.visits_from(id))
  @tree.above_is_earlier(start_of(visit), visit.node)
}

// A node's steps are either taken over by its first child, or are those of a sequence through it.
proof fn Strategy.step_passes_steps_on<Step: Key + Copy + Owned>(
  self,
  before: [Visit],
  decision: Decision,
  visits: [Visit],
  after: [Visit],
  sequences: [List<Step>],
) {
  node = before[before.size - 1].node
  lengths = lengths_of(sequences)

  require @is_step(before, decision, visits, after), is_tree_of(@tree.nodes, sequences)

  claim after.sum(each => @tree.total_through(each.node, sequences, lengths))
      + @tree.nodes[node].length
    <= before.sum(each => @tree.total_through(each.node, sequences, lengths))
      + @tree.steps_taken_over(after)

  @step_moves_total(
    before,
    decision,
    visits,
    after,
    id => @tree.total_through(id, sequences, lengths),
  )
  children_share_total(@tree, node, sequences, lengths)
  if @tree.children(node).size > 0 {
    @visits_are_children(before[before.size - 1], decision, visits)

    // The first child is visited next, and runs on from this node.
    prove after[after.size - 1] == visits[0]
  }
}

proof fn Strategy.step_keeps_counts<Step: Key + Copy + Owned>(
  self,
  before: [Visit],
  done: [Instruction<Step>],
  decision: Decision,
  visits: [Visit],
  after: [Visit],
  out: [Instruction<Step>],
  sequences: [List<Step>],
) {
  visit = before[before.size - 1]

  require @is_step(before, decision, visits, after), is_tree_of(@tree.nodes, sequences)
  require @tree.is_above(start_of(visit), visit.node),
    @tree.will_bound_counts(done, before, sequences)
  require runs_in(out) == runs_in(done) + @tree.nodes[visit.node].length - @tree.start_length(visit)
  require saves_in(out) <= saves_in(done) + 1

  claim @tree.will_bound_counts(out, after, sequences)

  @step_has_a_run(before, decision, visits, after)
  @step_passes_steps_on(before, decision, visits, after, sequences)
  @step_leaves_fewer(before, decision, visits, after)
}

proof fn Tree.has_bounded_counts<Step: Key + Copy + Owned>(
  self,
  out: [Instruction<Step>],
  pending: [Visit],
  sequences: [List<Step>],
) {
  require pending.is_empty(), @will_bound_counts(out, pending, sequences)
  claim @bounds_counts(out, sequences)
}
