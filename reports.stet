// Keeps track of a walk in which steps fail and states are lost, and plans what's left of it.

part of snapwalk

// What happened to the latest plan.
pub data Report {
  // How many of its instructions you completed.
  completed: Size,

  // The next instruction ran a step, and it failed. That spoils the live state.
  step_failed: Bool = false,

  // The states that you no longer have, or no longer trust.
  lost_live: Bool = false,
  lost_slots: List<Size> = [],
}

// The sequences that a failed step blocks, in rising order, and its position in them, from 0.
pub data Blocked { sequences: List<Size>, position: Size }

// Why a report can't be true. Each case holds the number at fault.
pub type Refusal = too_many_completed(Size) | no_step_to_fail(Size) | slot_not_allowed(Size)

Refusal is Shown {
  fn text(self) -> LogLine {
    match self {
      :too_many_completed(count) => "the plan has fewer instructions than the {count} completed"
      :no_step_to_fail(count) =>
        "no step can have failed, since no run follows the {count} completed"
      :slot_not_allowed(slot) => "slot {slot} is beyond those that were allowed, which count from 0"
    }
  }
}

// The steps that have been applied to each state that the user has.
data States<Step: Owned> { live: List<Step>?, slots: Map<Size, List<Step>> }

// A walk over your sequences, from its first plan to its last.
pub type Walk<Step: Key + Copy + Owned> {
  // What to do next. It's empty once every sequence is finished or blocked.
  pub readonly plan: Plan<Step>,

  sequences: List<List<Step>>,
  slots: Size,
  costs: Costs,
  run_cost: fn(Step) -> Cost,

  // These are as they were at the start of the plan.
  is_left: List<Bool>,
  states: States<Step>,
}

// Starts a walk, with the plan that `plan` gives. `run_cost` is kept, so it's a named function, or
// a call such as `look_up(_, prices)`, and not a closure.
pub fn Walk.new(
  take sequences: List<List<Step>>,
  slots: Size,
  costs: Costs,
  take run_cost: fn(Step) -> Cost,
) -> Walk<Step> fails CostOverflow {
  first = plan(sequences, slots, costs, run_cost)
  is_left = List.filled(sequences.size, true)
  states = States<Step> { live: none, slots: Map() }
  Walk { plan: first, sequences, slots, costs, run_cost, is_left, states }
}

// Replaces the plan with one for the sequences that are left. If a step failed, this returns what
// it blocks. A report that's refused changes nothing.
pub fn Walk.report(edit self, report: Report) -> Blocked? fails Refusal {
  instructions = @plan.instructions
  if refusal(report, instructions, @slots) is some(reason) { fail reason }

  play(instructions[..report.completed], edit @states, edit @is_left)

  var blocked: Blocked? = none
  if report.step_failed {
    :run(step) = instructions[report.completed] else panic("a step failed outside a run")
    earlier = @states.live else panic("a step was run with no live state")
    blocked = block(earlier + [step], @sequences, edit @is_left)
  }

  if report.step_failed or report.lost_live { @states.live = none }
  for slot in report.lost_slots { _ = @states.slots.swap_remove(slot) }

  @plan = @plan_rest(instructions[report.completed..])
  blocked
}

fn refusal<Step: Owned>(
  report: Report,
  instructions: [Instruction<Step>],
  slots: Size,
) -> Refusal? {
  if report.completed > instructions.size { return :too_many_completed(report.completed) }
  if report.step_failed and instructions.get(report.completed) is not some(:run(_)) {
    return :no_step_to_fail(report.completed)
  }

  :slot_not_allowed(try report.lost_slots.first_where(slot => slot >= slots))
}

// Works out what the user has, and has finished, after these instructions.
fn play<Step: Key + Copy + Owned>(
  instructions: [Instruction<Step>],
  edit states: States<Step>,
  edit is_left: List<Bool>,
) {
  for instruction in instructions {
    match instruction {
      :restart => states.live = List<Step>()
      :run(step) => {
        edit applied = states.live else panic("a step was run with no live state")
        applied.push(step)
      }
      :save(slot) => states.slots[slot] = states.live else panic("there was no state to save")
      :restore(slot) => states.live = copy states.slots[slot]
      :finish(sequence) => is_left[sequence] = false
    }
  }
}

// Blocks the sequences that are left and open with these steps, of which the last one failed.
fn block<Step: Key + Copy + Owned>(
  steps: [Step],
  sequences: [List<Step>],
  edit is_left: List<Bool>,
) -> Blocked {
  var blocked = List<Size>()
  for index, sequence in sequences {
    if is_left[index] and opens_with(sequence, steps) {
      is_left[index] = false
      blocked.push(index)
    }
  }

  Blocked { sequences: blocked, position: steps.size - 1 }
}

fn opens_with<Step: Key + Copy + Owned>(sequence: [Step], steps: [Step]) -> Bool {
  if steps.size > sequence.size { return false }

  // This goes backward, since two states of a walk usually differ only in their later steps.
  for at in reverse 0..steps.size {
    if steps[at] != sequence[at] { return false }
  }

  true
}
