// Plans a walk over a tree of irreversible steps, using a limited number of saved states.
//
// Give `plan` your sequences of steps, your snapshot slots and your costs, and then carry out the
// instructions that it returns, in order. If steps may fail or states be lost, start a `Walk`
// instead, which takes your reports and plans the rest. It's in walk.stet.

pub module

import ./check
import ./meaning

// These are parts, and not modules, so that their functions stay private. A `proved require` on a
// `pub` one would have to be proved again by every program that imports this package.
part tree, strategy, traversal
part walk, catalog, progress, rest, afresh, route, legs

// Each of these builds only on those before it. First come the proofs of `plan`, and then of
// `Walk`.
part proofs/tree, proofs/gains, proofs/strategy, proofs/shares, proofs/instructions
part proofs/traversal, proofs/counts, proofs/cost, proofs/slots, proofs/ideal, proofs/once
part proofs/strays
part proofs/progress, proofs/afresh, proofs/route, proofs/legs
part proofs/catalog, proofs/spelling, proofs/twins, proofs/alike

// A cost, in whatever unit you like, such as milliseconds.
pub type Cost = Int where it >= 0

// What it costs to save a snapshot, to restore one, and to get a fresh state with no steps applied.
pub data Costs { save: Cost, restore: Cost, restart: Cost = 0 }

// There's one live state, and each slot holds one snapshot. Slots and sequences count from 0.
pub type Instruction<Step: Owned> =
  | restart        // Replace the live state with a fresh one.
  | run(Step)      // Apply this step to the live state.
  | save(Size)     // Copy the live state into this slot, in place of whatever it held.
  | restore(Size)  // Replace the live state with a copy of this slot, which may be used again.
  | finish(Size)   // The live state is the end of this sequence. Look at it, but don't change it.

// Without this, another package couldn't print an instruction whose step is a Text.
Instruction<Step: Owned + Shown> is Shown {
  fn text(self) -> Text {
    match self {
      :restart => "restart"
      :run(step) => "run({step})"
      :save(slot) => "save({slot})"
      :restore(slot) => "restore({slot})"
      :finish(sequence) => "finish({sequence})"
    }
  }
}

pub data Plan<Step: Owned> {
  instructions: List<Instruction<Step>>,

  // What the instructions cost in all.
  cost: Cost,

  // What it would cost to restart for each sequence and run all of its steps.
  separate_cost: Cost,

  // Every slot in the instructions is below this. It may be fewer than you allowed.
  slots_used: Size,
}

// Running the sequences separately would cost more than an Int can hold.
pub data CostOverflow {}

CostOverflow is Shown {
  fn text(self) -> LogLine {
    "the sequences' total cost doesn't fit in an Int, so use a larger unit"
  }
}

// Returns a plan that reaches the end of each sequence, and holds at most `slots` snapshots. Two
// sequences share their opening steps for as long as those are equal.
pub fn plan<Step: Key + Copy + Owned>(
  sequences: [List<Step>],
  slots: Size,
  costs: Costs,
  run_cost: pure fn(Step) -> Cost uses nothing,
) -> Plan<Step> fails CostOverflow {
  // The only panic is for more sequences or steps than the planner can count. The limits are
  // README.md's, and aren't the code's constants, so that lowering one of those breaks the claim.
  claim never panics except [refuse_size]
  claim before refuse_size() {
    sequences.size > 1 << 31 or sequences.sum(sequence => sequence.size) >= 1 << 40
  }

  claim if succeeds {
    sequences.size <= 1 << 31 and sequences.sum(sequence => sequence.size) < 1 << 40
  }

  claim terminates
  spec separately = meaning.separate_cost(sequences, costs, run_cost)
  claim fails == (separately > Int.max_value())
  claim if succeeds {
    meaning.is_valid_plan(result.instructions, sequences, result.slots_used)
      and result.slots_used <= slots
  }

  // A step can't be undone, so none is run in a state where no sequence has it.
  claim if succeeds { meaning.stays_in_tree(result.instructions, sequences) }

  claim if succeeds {
    result.cost == meaning.total_cost(result.instructions, costs, run_cost)
      and result.separate_cost == separately
      and result.cost <= separately
  }

  claim if succeeds { result.slots_used <= meaning.log2(sequences.size) }

  claim if succeeds
      and slots >= meaning.log2(sequences.size)
      and costs.save == 0
      and costs.restore == 0 {
    meaning.runs_each_step_once(result.instructions, sequences)
  }

  // The saving is what the caller is really spared, and is never a loss.
  claim if succeeds {
    0 <= result.saving() == separately - meaning.total_cost(result.instructions, costs, run_cost)
  }

  // This is what lets a proof compare two plans.
  claim if succeeds { has_planned_cost(result, sequences, slots, costs, run_cost) }

  if not is_countable(sequences) { refuse_size() }
  separate_cost = cost_of_separate_runs(sequences, costs, run_cost) else fail CostOverflow {}

  tree = merge(sequences, run_cost)
  proof baselines_fit(tree, sequences, costs, run_cost)
  proof few_slots_are_useful(tree, sequences)
  strategy = Strategy.new(tree, slots, costs)
  instructions = write_instructions(strategy, sequences, run_cost)
  proof names_only_its_slots(instructions, sequences)
  slots_used = count_slots(instructions)
  proof is_valid_in_slots(slots_used, instructions, sequences)
  proof strategy.tree.weight_fixes_cost(instructions, sequences, slots, costs, run_cost)

  // So the first check below can't fail, for the types of step that are proved.
  prove slots_used <= slots and meaning.is_valid_plan(instructions, sequences, slots_used)

  // Nor can the second.
  prove meaning.total_cost(instructions, costs, run_cost) <= separately

  // A wrong plan would silently spoil the caller's results, so none leaves here unchecked.
  if slots_used > slots or not check.is_valid(instructions, sequences, slots_used) {
    panic("the planner made an invalid plan")
  }

  cost = check.cost_within(separate_cost, instructions, costs, run_cost)
    else panic("the planner made a plan that costs more than separate runs")

  Plan { instructions, cost, separate_cost, slots_used }
}

// How much less the plan costs than running each sequence separately.
pub fn Plan.saving(self) -> Int {
  claim never panics
  claim @cost + result == @separate_cost

  @separate_cost - @cost
}

// This isn't a `require` of `plan`, since each caller would get a warning about its loop.
fn is_countable<Step>(sequences: [List<Step>]) -> Bool {
  claim result
    == (sequences.size <= max_sequences and sequences.sum(sequence => sequence.size) <= max_steps)

  var steps = 0
  for sequence in sequences {
    steps += sequence.size
    if steps > max_steps { return false }
  }

  sequences.size <= max_sequences
}

fn refuse_size() -> never {
  panic("a plan can have at most {max_sequences} sequences, and {max_steps} steps in all")
}

// Restores count too, since a plan that answers a report may restore a slot that it never saves in.
fn count_slots<Step: Owned>(instructions: [Instruction<Step>]) -> Size {
  proved require meaning.names_slots_below(1 << 56, instructions)
  claim never panics
  claim meaning.names_slots_below(result, instructions)
  claim result == 0 or not meaning.names_slots_below(result - 1, instructions)

  var count: Size = 0
  for instruction in instructions {
    if instruction is :save(slot) | :restore(slot) { count = max(count, slot + 1) }
  }

  count
}

// Returns none if the cost doesn't fit in an Int.
fn cost_of_separate_runs<Step>(
  sequences: [List<Step>],
  costs: Costs,
  run_cost: pure fn(Step) -> Cost uses nothing,
) -> Cost? {
  spec exact = meaning.separate_cost(sequences, costs, run_cost)
  claim if result is some(total) { total == exact } else { exact > Int.max_value() }

  var total: Cost = 0
  for sequence in sequences {
    total = try total.checked_add(costs.restart)
    for step in sequence { total = try total.checked_add(run_cost(step)) }
  }

  total
}
