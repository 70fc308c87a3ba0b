// Keeps track of which sequences are left, and of the states that the user has.

part of snapwalk

// The steps that have been applied to each state that the user has.
data States<Step: Owned> { live: List<Step>?, slots: Map<Size, List<Step>> }

type Progress<Step: Key + Copy + Owned> {
  sequences: List<List<Step>>,
  slots: Size,
  costs: Costs,
  run_cost: fn(Step) -> Cost,
  is_left: List<Bool>,
  states: States<Step>,
}

fn Progress.new(
  take sequences: List<List<Step>>,
  slots: Size,
  costs: Costs,
  take run_cost: fn(Step) -> Cost,
) -> Progress<Step> {
  is_left = List.filled(sequences.size, true)
  states = States<Step> { live: none, slots: Map() }
  Progress { sequences, slots, costs, run_cost, is_left, states }
}

// Takes in a report on a plan's instructions, and returns what it blocks.
fn Progress.record(edit self, report: Report, instructions: [Instruction<Step>]) -> Blocked? {
  play(instructions[..report.completed], edit @states, edit @is_left)

  var blocked: Blocked? = none
  if report.step_failed {
    :run(step) = instructions[report.completed] else panic("a step failed outside a run")
    earlier = @states.live else panic("a step was run with no live state")
    blocked = block(earlier + [step], @sequences, edit @is_left)
  }

  if report.step_failed or report.lost_live { @states.live = none }
  for slot in report.lost_slots { _ = @states.slots.swap_remove(slot) }

  blocked
}

// Works out what the user has, and has finished, after these instructions.
fn play<Step: Key + Copy + Owned>(
  instructions: [Instruction<Step>],
  edit states: States<Step>,
  edit is_left: List<Bool>,
) {
  for instruction in instructions {
    match instruction {
      :restart => states.live = List<Step>()
      :run(step) => {
        edit applied = states.live else panic("a step was run with no live state")
        applied.push(step)
      }
      :save(slot) => states.slots[slot] = states.live else panic("there was no state to save")
      :restore(slot) => states.live = copy states.slots[slot]
      :finish(sequence) => is_left[sequence] = false
    }
  }
}

// Blocks the sequences that are left and open with these steps, of which the last one failed.
fn block<Step: Key + Copy + Owned>(
  steps: [Step],
  sequences: [List<Step>],
  edit is_left: List<Bool>,
) -> Blocked {
  var blocked = List<Size>()
  for index, sequence in sequences {
    if is_left[index] and opens_with(sequence, steps) {
      is_left[index] = false
      blocked.push(index)
    }
  }

  Blocked { sequences: blocked, position: steps.size - 1 }
}

fn opens_with<Step: Key + Copy + Owned>(sequence: [Step], steps: [Step]) -> Bool {
  if steps.size > sequence.size { return false }

  // This goes backward, since two states of a walk usually differ only in their later steps.
  for at in reverse 0..steps.size {
    if steps[at] != sequence[at] { return false }
  }

  true
}
