// Proves that a plan weighs just what its strategy promised, and so costs no more than separate
// runs.

part of snapwalk

// What the instructions take, weighed as a Gain is.
spec fn weight_of<Step: Key + Copy + Owned>(
  instructions: [Instruction<Step>],
  costs: Costs,
  run_cost: pure fn(Step) -> Cost uses nothing,
) -> Int {
  decreases instructions.size

  last = instructions.last() else return 0
  weight_of(instructions[..instructions.size - 1], costs, run_cost) + match last {
    :restart => weigh(costs.restart, 0)
    :run(step) => weigh(meaning.price(step, run_cost), 1)
    :save(_) => weight_of_save(costs)
    :restore(_) => weigh(costs.restore, 0)
    :finish(_) => 0
  }
}

proof fn weight_is_cost_and_counts<Step: Key + Copy + Owned>(
  instructions: [Instruction<Step>],
  costs: Costs,
  run_cost: pure fn(Step) -> Cost uses nothing,
) {
  decreases instructions.size
  claim weight_of(instructions, costs, run_cost)
    == weigh(meaning.total_cost(instructions, costs, run_cost), runs_in(instructions))
      + saves_in(instructions)

  if instructions.size > 0 {
    weight_is_cost_and_counts(instructions[..instructions.size - 1], costs, run_cost)
  }
}

proof fn runs_weigh<Step: Key + Copy + Owned>(
  before: [Instruction<Step>],
  after: [Instruction<Step>],
  steps: [Step],
  costs: Costs,
  run_cost: pure fn(Step) -> Cost uses nothing,
) {
  require adds_runs(before, after, steps)
  decreases steps.size
  claim weight_of(after, costs, run_cost)
    == weight_of(before, costs, run_cost)
      + weigh(steps.sum(step => meaning.price(step, run_cost)), steps.size)

  if steps.size > 0 {
    runs_weigh(before, after[..after.size - 1], steps[..steps.size - 1], costs, run_cost)
  }
}

proof fn finishes_weigh_nothing<Step: Key + Copy + Owned>(
  before: [Instruction<Step>],
  after: [Instruction<Step>],
  ends: [Size],
  costs: Costs,
  run_cost: pure fn(Step) -> Cost uses nothing,
) {
  require adds_finishes(before, after, ends)
  decreases ends.size
  claim weight_of(after, costs, run_cost) == weight_of(before, costs, run_cost)

  if ends.size > 0 {
    finishes_weigh_nothing(before, after[..after.size - 1], ends[..ends.size - 1], costs, run_cost)
  }
}

// How much less it takes to get to a node this way than by a restart.
spec fn Tree.credit(self, costs: Costs, visit: Visit) -> Int {
  if visit.approach is :from_parent(parent) {
    @reach(costs, parent)
  } else {
    @head_start(costs, start_of(visit))
  }
}

// What a visit will weigh, with all those that follow from it.
spec fn Strategy.weight_to_come(self, visit: Visit) -> Int {
  @tree.baseline(@costs, visit.node) - @spared(visit)
}

spec fn Strategy.spared(self, visit: Visit) -> Int {
  @tree.gain(@costs, visit.node, visit.situation) + @tree.credit(@costs, visit)
}

proof fn arrival_weighs<Step: Key + Copy + Owned>(
  strategy: Strategy,
  visit: Visit,
  held: [NodeId],
  before: [Instruction<Step>],
  after: [Instruction<Step>],
  sequences: [List<Step>],
  run_cost: pure fn(Step) -> Cost uses nothing,
) {
  tree = strategy.tree
  costs = strategy.costs
  steps = tree.opening_of(visit.node, sequences)
  applied = tree.start_length(visit)
  ends = tree.nodes[visit.node].ends

  require is_tree_of(tree.nodes, sequences),
    node_costs_add_up(tree.nodes, sequences, run_cost),
    strategy.is_ready(visit, held)
  require applied <= steps.size, is_arrival(before, after, visit.approach, steps[applied..], ends)

  claim weight_of(after, costs, run_cost)
    == weight_of(before, costs, run_cost)
      + tree.reach(costs, visit.node)
      - tree.credit(costs, visit)

  ran = after[..after.size - ends.size]
  went_back = after[..after.size - ends.size - (steps.size - applied)]
  finishes_weigh_nothing(ran, after, ends, costs, run_cost)
  runs_weigh(went_back, ran, steps[applied..], costs, run_cost)
  tree.above_is_earlier(start_of(visit), visit.node)
  if start_of(visit) is some(start) { above_is_opening(tree, start, visit.node, sequences) }
}

// Each branch pays for the trip back to the next one, so the sum is shifted by one.
proof fn Strategy.visits_spare(
  self,
  visit: Visit,
  branches: [Branch],
  visits: [Visit],
  count: Int,
) {
  require are_visits_for(visit, branches, visits), 0 < count <= visits.size
  decreases count
  claim visits[..count].sum(each => @spared(each))
    == @tree.reach(@costs, visit.node)
      + branches[..count].sum(branch => @tree.branch_gain(@costs, branch))
      - @tree.head_start(@costs, branches[count - 1].way_back)

  if count > 1 { @visits_spare(visit, branches, visits, count - 1) }
}

proof fn Strategy.step_keeps_weight(
  self,
  before: [Visit],
  decision: Decision,
  visits: [Visit],
  after: [Visit],
) {
  visit = before[before.size - 1]

  require @is_step(before, decision, visits, after)

  claim before.sum(each => @weight_to_come(each))
    == after.sum(each => @weight_to_come(each))
      + @tree.reach(@costs, visit.node)
      - @tree.credit(@costs, visit)
      + if decision.should_save { weight_of_save(@costs) } else { 0 }

  @visits_are_children(visit, decision, visits)
  permutation_size(visits.map(each => each.node), @tree.children(visit.node))
  permutation_sum(
    visits.map(each => each.node),
    @tree.children(visit.node),
    id => @tree.baseline(@costs, id),
  )
  @tree.unfold_baseline(@costs, visit.node)
  prove after.sum(each => @weight_to_come(each))
    == before.sum(each => @weight_to_come(each))
      - @weight_to_come(visit)
      + visits.sum(each => @weight_to_come(each))
  if visits.size > 0 {
    @visits_spare(visit, decision.branches, visits, visits.size)
    prove decision.branches[visits.size - 1].way_back
      == @tree.anchors_at(visit.node, visit.situation, decision.should_save).far

    // The prover can do without this, but only by a long search that each user would repeat.
    sums_subtract(
      visits,
      each => @weight_to_come(each),
      each => @tree.baseline(@costs, each.node),
      each => @spared(each),
    )
  } else {
    @tree.shares_useful_slots(visit.node)
    unfold @tree.gain(@costs, visit.node, visit.situation)
  }
}

proof fn sums_subtract(
  visits: [Visit],
  gap: fn(Visit) -> Int,
  high: fn(Visit) -> Int,
  low: fn(Visit) -> Int,
) {
  require every visit in visits { gap(visit) == high(visit) - low(visit) }
  decreases visits.size
  claim visits.sum(gap) == visits.sum(high) - visits.sum(low)

  if visits.size > 0 { sums_subtract(visits[..visits.size - 1], gap, high, low) }
}

// What lets a proof compare two plans.

// What a plan for this tree weighs.
spec fn Tree.least_weight(self, slots: Size, costs: Costs) -> Int {
  if @nodes.is_empty() { return 0 }
  @baseline(costs, NodeId(0))
    - @gain(costs, NodeId(0), Situation { anchor: none, free_slots: slots })
}

// What it costs. Its counts of runs and saves could weigh more than a unit of cost. But by
// `bounds_counts`, they're within one unit of the number of nodes, so that's taken off first.
spec fn Tree.planned_cost(self, slots: Size, costs: Costs) -> Int {
  (@least_weight(slots, costs) - (@visits_from(NodeId(0)) - 1)) / cost_weight
}

proof fn Tree.weight_fixes_cost<Step: Key + Copy + Owned>(
  self,
  instructions: [Instruction<Step>],
  sequences: [List<Step>],
  slots: Size,
  costs: Costs,
  run_cost: pure fn(Step) -> Cost uses nothing,
) {
  cost = meaning.total_cost(instructions, costs, run_cost)

  require weight_of(instructions, costs, run_cost) == @least_weight(slots, costs)
  require @bounds_counts(instructions, sequences),
    sequences.sum(sequence => sequence.size) <= max_steps

  claim cost == @planned_cost(slots, costs)
  claim weigh(cost, 0) <= @least_weight(slots, costs)

  weight_is_cost_and_counts(instructions, costs, run_cost)
}

// Whether this is a tree of the sequences, and a plan costs what its strategy says.
spec fn Tree.gives<Step: Key + Copy + Owned>(
  self,
  made: Plan<Step>,
  sequences: [List<Step>],
  slots: Size,
  costs: Costs,
  run_cost: pure fn(Step) -> Cost uses nothing,
) -> Bool {
  is_tree_of(@nodes, sequences)
    and node_costs_add_up(@nodes, sequences, run_cost)
    and are_needed(@nodes)
    and made.cost == @planned_cost(slots, costs)
}

spec fn has_planned_cost<Step: Key + Copy + Owned>(
  made: Plan<Step>,
  sequences: [List<Step>],
  slots: Size,
  costs: Costs,
  run_cost: pure fn(Step) -> Cost uses nothing,
) -> Bool {
  any tree: Tree { tree.gives(made, sequences, slots, costs, run_cost) }
}
