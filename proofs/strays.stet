// Proves that the traversal never runs a step that isn't in the tree.

part of snapwalk

proof fn runs_stay_in_tree<Step: Key + Copy + Owned>(
  before: [Instruction<Step>],
  after: [Instruction<Step>],
  steps: [Step],
  applied: Int,
  example: Size,
  sequences: [List<Step>],
) {
  require example < sequences.size, steps.is_prefix_of(sequences[example])
  require 0 <= applied <= steps.size, adds_runs(before, after, steps[applied..])
  require plays(before, sequences), is_in(:live, before, steps[..applied])
  require meaning.stays_in_tree(before, sequences)
  decreases steps.size
  claim meaning.stays_in_tree(after, sequences)

  if applied < steps.size {
    runs_stay_in_tree(
      before,
      after[..after.size - 1],
      steps[..steps.size - 1],
      applied,
      example,
      sequences,
    )
    after_runs(before, after, steps, applied, sequences)
  }
}

proof fn others_stay_in_tree<Step: Key + Copy + Owned>(
  before: [Instruction<Step>],
  after: [Instruction<Step>],
  sequences: [List<Step>],
) {
  require before.size <= after.size, after[..before.size] == before
  require every at in before.size..after.size { after[at] is not :run(_) }
  require meaning.stays_in_tree(before, sequences)
  decreases after.size
  claim meaning.stays_in_tree(after, sequences)

  if before.size < after.size {
    others_stay_in_tree(before, after[..after.size - 1], sequences)
  }
}

proof fn arrival_stays_in_tree<Step: Key + Copy + Owned>(
  tree: Tree,
  visit: Visit,
  before: [Instruction<Step>],
  after: [Instruction<Step>],
  sequences: [List<Step>],
) {
  node = tree.nodes[visit.node]
  steps = opening(node, sequences)
  applied = tree.start_length(visit)

  require Int(visit.node) < tree.nodes.size, is_sound(node, sequences)
  require 0 <= applied <= steps.size,
    is_arrival(before, after, visit.approach, steps[applied..], node.ends)
  require plays(before, sequences),
    state_for(visit.approach, before) is some(state) and state == steps[..applied]
  require meaning.stays_in_tree(before, sequences)

  claim meaning.stays_in_tree(after, sequences)

  ran = after[..after.size - node.ends.size]
  went_back = after[..after.size - node.ends.size - (steps.size - applied)]

  runs_stay_in_tree(went_back, ran, steps, applied, node.example, sequences)
}
