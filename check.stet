// Checks a finished plan by playing it against the caller's own sequences. It knows nothing of how
// the plan was made, and it guards the types of step that the planner isn't proved for.

import ./meaning
import ./snapwalk { Cost, Costs, Instruction }

// Whether every instruction can be carried out with this many slots, and each sequence is finished
// once, with exactly its own steps applied.
pub fn is_valid<Step: Equal + Copy + Owned>(
  instructions: [Instruction<Step>],
  sequences: [List<Step>],
  slots: Size,
) -> Bool {
  claim never panics
  claim result == meaning.is_valid_plan(instructions, sequences, slots)

  // A state is the list of the steps that have been applied. There's none before the first restart.
  var live: List<Step>? = none, snapshots = Map<Size, List<Step>>()
  var is_finished = List.filled(sequences.size, false)
  for at, instruction in instructions {
    spec done = instructions[..at]

    invariant live == meaning.steps_in(:live, done)
    invariant every slot: Size { snapshots.get(slot) == meaning.steps_in(:slot(slot), done) }
    invariant every i in 0..at {
      meaning.may_follow(instructions[i], instructions[..i], sequences, slots)
    }

    invariant every i in 0..sequences.size {
      meaning.times_finished(i, done) == Int(is_finished[i])
    }

    match instruction {
      :restart => live = List<Step>()
      :run(step) => {
        edit applied = live else return false
        applied.push(step)
      }
      :save(slot) => {
        if slot >= slots { return false }
        snapshots[slot] = live else return false
      }
      :restore(slot) => live = copy snapshots.get(slot) else return false
      :finish(sequence) => {
        prove meaning.times_finished(sequence, instructions)
          == meaning.times_finished(sequence, done)
            + 1
            + meaning.times_finished(sequence, instructions[at + 1..])
        if sequence >= sequences.size or is_finished[sequence] { return false }
        if live != sequences[sequence] { return false }
        is_finished[sequence] = true
      }
    }
  }

  not is_finished.has(false)
}

// Returns what the instructions cost, or none if that's over the budget.
pub fn cost_within<Step: Owned>(
  budget: Cost,
  instructions: [Instruction<Step>],
  costs: Costs,
  run_cost: pure fn(Step) -> Cost uses nothing,
) -> Cost? {
  spec exact = meaning.total_cost(instructions, costs, run_cost)
  claim if result is some(cost) { cost == exact and cost <= budget } else { exact > budget }

  var total: Cost = 0
  for instruction in instructions {
    cost = match instruction {
      :restart => costs.restart
      :run(step) => run_cost(step)
      :save(_) => costs.save
      :restore(_) => costs.restore
      :finish(_) => 0
    }

    if cost > budget - total { return none }
    total += cost
  }

  total
}
