// Proves that a traversal whose visits are all direct runs each step in the tree once.

part of snapwalk

proof fn runs_complete<Step: Key + Copy + Owned>(
  before: [Instruction<Step>],
  after: [Instruction<Step>],
  steps: [Step],
  applied: Int,
  prefix: [Step],
  sequences: [List<Step>],
) {
  require 0 <= applied <= steps.size, adds_runs(before, after, steps[applied..])
  require plays(before, sequences), is_in(:live, before, steps[..applied])
  decreases steps.size
  claim meaning.times_run(prefix, after)
    == meaning.times_run(prefix, before) + Int(prefix.size > applied and prefix.is_prefix_of(steps))

  if applied < steps.size {
    runs_complete(
      before,
      after[..after.size - 1],
      steps[..steps.size - 1],
      applied,
      prefix,
      sequences,
    )
    after_runs(before, after, steps, applied, sequences)
  }
}

proof fn others_complete_nothing<Step: Key + Copy + Owned>(
  before: [Instruction<Step>],
  after: [Instruction<Step>],
  prefix: [Step],
) {
  require before.size <= after.size, after[..before.size] == before
  require every at in before.size..after.size { after[at] is not :run(_) }
  decreases after.size
  claim meaning.times_run(prefix, after) == meaning.times_run(prefix, before)

  if before.size < after.size {
    others_complete_nothing(before, after[..after.size - 1], prefix)
  }
}

proof fn arrival_completes<Step: Key + Copy + Owned>(
  before: [Instruction<Step>],
  after: [Instruction<Step>],
  approach: Approach,
  steps: [Step],
  applied: Int,
  ends: [Size],
  prefix: [Step],
  sequences: [List<Step>],
) {
  require 0 <= applied <= steps.size, is_arrival(before, after, approach, steps[applied..], ends)
  require plays(before, sequences),
    state_for(approach, before) is some(state) and state == steps[..applied]
  claim meaning.times_run(prefix, after)
    == meaning.times_run(prefix, before) + Int(prefix.size > applied and prefix.is_prefix_of(steps))

  ran = after[..after.size - ends.size]
  went_back = after[..after.size - ends.size - (steps.size - applied)]

  runs_complete(went_back, ran, steps, applied, prefix, sequences)
}

// A sequence that takes the first step toward a node goes all the way there.
proof fn has_no_turning<Step: Key + Copy + Owned>(
  tree: Tree,
  node: NodeId,
  sequences: [List<Step>],
  index: Int,
  length: Int,
) {
  require is_tree_of(tree.nodes, sequences),
    Int(node) < tree.nodes.size,
    0 <= index < sequences.size
  require tree.length_above(node) < length <= sequences[index].size,
    sequences[index][..length].is_prefix_of(tree.opening_of(node, sequences))
  claim tree.is_on_way(node, sequences, index)

  if tree.nodes[node].parent is some(parent) {
    steps = tree.opening_of(parent, sequences)
    next = tree.opening_of(node, sequences).get(steps.size)
    prove goes_past(steps, sequences[index]) and sequences[index].get(steps.size) == next
  }
}

// Whether a sequence's step, counting from 1, is on the way from a node's parent to it or below.
spec fn Tree.leads_to<Step: Key + Copy + Owned>(
  self,
  node: NodeId,
  sequences: [List<Step>],
  index: Int,
  length: Int,
) -> Bool {
  @is_on_way(node, sequences, index) and @length_above(node) < length
}

proof fn is_here_or_below<Step: Key + Copy + Owned>(
  tree: Tree,
  node: NodeId,
  sequences: [List<Step>],
  index: Int,
  length: Int,
) {
  require is_tree_of(tree.nodes, sequences),
    Int(node) < tree.nodes.size,
    0 <= index < sequences.size,
    0 < length <= sequences[index].size

  is_here = length > tree.length_above(node)
    and sequences[index][..length].is_prefix_of(tree.opening_of(node, sequences))
  claim Int(tree.leads_to(node, sequences, index, length))
    == Int(is_here)
      + tree.children(node).sum(child => Int(tree.leads_to(child, sequences, index, length)))

  if is_here { has_no_turning(tree, node, sequences, index, length) }
  if length > tree.nodes[node].length { takes_one_way(tree, node, sequences, sequences[index]) }
}

// How often a step has been run, and will be by the visits to come if they're direct.
spec fn times_in_all<Step: Key + Copy + Owned>(
  tree: Tree,
  done: [Instruction<Step>],
  pending: [Visit],
  sequences: [List<Step>],
  index: Int,
  length: Int,
) -> Int {
  opaque
  if not (0 <= index < sequences.size and 0 < length <= sequences[index].size) { return 1 }
  meaning.times_run(sequences[index][..length], done)
    + pending.sum(visit => Int(tree.leads_to(visit.node, sequences, index, length)))
}

spec fn will_run_each_once<Step: Key + Copy + Owned>(
  strategy: Strategy,
  done: [Instruction<Step>],
  pending: [Visit],
  sequences: [List<Step>],
) -> Bool {
  opaque
  (every visit in pending { strategy.is_direct(visit) }) and every index, sequence in sequences {
    every length in 1..=sequence.size {
      times_in_all(strategy.tree, done, pending, sequences, index, length) == 1
    }
  }
}

proof fn starts_direct<Step: Key + Copy + Owned>(
  strategy: Strategy,
  pending: [Visit],
  out: [Instruction<Step>],
  sequences: [List<Step>],
) {
  tree = strategy.tree

  require has_root(tree.nodes, sequences), tree.nodes.size > 0, out.is_empty(), pending.size == 1
  require pending[0] == Visit {
    node: NodeId(0),
    approach: :from_restart,
    situation: Situation { anchor: none, free_slots: strategy.slots },
    first_free_slot: 0,
  }

  claim if strategy.is_roomy() { will_run_each_once(strategy, out, pending, sequences) }

  if not strategy.is_roomy() { return }
  tree.gain_is_at_most_ideal(strategy.costs, NodeId(0), pending[0].situation)
  tree.enough_slots_reach_ideal(strategy.costs, NodeId(0), pending[0].situation)
  prove every index, sequence in sequences {
    every length in 1..=sequence.size {
      times_in_all(tree, out, pending, sequences, index, length) == 1
    }
  }
}

proof fn step_runs_new_steps<Step: Key + Copy + Owned>(
  strategy: Strategy,
  before: [Visit],
  done: [Instruction<Step>],
  arrived: [Instruction<Step>],
  decision: Decision,
  visits: [Visit],
  after: [Visit],
  out: [Instruction<Step>],
  sequences: [List<Step>],
) {
  tree = strategy.tree
  visit = before[before.size - 1]
  steps = tree.opening_of(visit.node, sequences)
  applied = tree.start_length(visit)
  ends = tree.nodes[visit.node].ends

  require is_free(strategy.costs),
    strategy.is_step(before, decision, visits, after),
    is_tree_of(tree.nodes, sequences)
  require will_run_each_once(strategy, done, before, sequences), plays(done, sequences)
  require applied <= steps.size, is_arrival(done, arrived, visit.approach, steps[applied..], ends)
  require state_for(visit.approach, done) is some(state) and state == steps[..applied]
  require arrived.size <= out.size,
    out[..arrived.size] == arrived,
    every at in arrived.size..out.size { out[at] is :save(_) }

  claim will_run_each_once(strategy, out, after, sequences)

  strategy.next_are_direct(visit, decision, visits)
  prove every index, sequence in sequences {
    every length in 1..=sequence.size {
      times_in_all(tree, out, after, sequences, index, length) == 1
    }
  } by {
    prove times_in_all(tree, done, before, sequences, index, length) == 1
    arrival_completes(
      done,
      arrived,
      visit.approach,
      steps,
      applied,
      ends,
      sequence[..length],
      sequences,
    )
    others_complete_nothing(arrived, out, sequence[..length])
    is_here_or_below(tree, visit.node, sequences, index, length)
    strategy.step_moves_total(
      before,
      decision,
      visits,
      after,
      id => Int(tree.leads_to(id, sequences, index, length)),
    )
  }
}

proof fn has_run_each_once<Step: Key + Copy + Owned>(
  strategy: Strategy,
  out: [Instruction<Step>],
  pending: [Visit],
  sequences: [List<Step>],
) {
  require pending.is_empty(), will_run_each_once(strategy, out, pending, sequences)
  claim meaning.runs_each_step_once(out, sequences)
}
