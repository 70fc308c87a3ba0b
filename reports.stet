// Takes the user's reports on a walk in which steps fail and states are lost, and answers each one
// with a plan for the rest.

part of snapwalk

// What happened to the latest plan.
pub data Report {
  // How many of its instructions you completed.
  completed: Size,

  // The next instruction ran a step, and it failed. That spoils the live state.
  step_failed: Bool = false,

  // The states that you no longer have, or no longer trust.
  lost_live: Bool = false,
  lost_slots: List<Size> = [],
}

// The sequences that a failed step blocks, in rising order, and its position in them, from 0.
pub data Blocked { sequences: List<Size>, position: Size }

// Why a report can't be true. Each case holds the number at fault.
pub type Refusal = too_many_completed(Size) | no_step_to_fail(Size) | slot_not_allowed(Size)

Refusal is Shown {
  fn text(self) -> LogLine {
    match self {
      :too_many_completed(count) => "the plan has fewer instructions than the {count} completed"
      :no_step_to_fail(count) =>
        "no step can have failed, since no run follows the {count} completed"
      :slot_not_allowed(slot) => "slot {slot} is beyond those that were allowed, which count from 0"
    }
  }
}

// A walk over your sequences, from its first plan to its last.
pub type Walk<Step: Key + Copy + Owned> {
  // What to do next. It's empty once every sequence is finished or blocked.
  pub readonly plan: Plan<Step>,

  // How things stood at the start of that plan.
  progress: Progress<Step>,
}

// Starts a walk, with the plan that `plan` gives. `run_cost` is kept, so it's a named function, or
// a call such as `look_up(_, prices)`, and not a closure.
pub fn Walk.new(
  take sequences: List<List<Step>>,
  slots: Size,
  costs: Costs,
  take run_cost: fn(Step) -> Cost,
) -> Walk<Step> fails CostOverflow {
  first = plan(sequences, slots, costs, run_cost)
  Walk { plan: first, progress: Progress.new(sequences, slots, costs, run_cost) }
}

// Replaces the plan with one for the sequences that are left. If a step failed, this returns what
// it blocks. A report that's refused changes nothing.
pub fn Walk.report(edit self, report: Report) -> Blocked? fails Refusal {
  instructions = @plan.instructions
  if refusal(report, instructions, @progress.slots) is some(reason) { fail reason }

  blocked = @progress.record(report, instructions)
  @plan = @progress.plan_rest(instructions, report.completed)
  blocked
}

fn refusal<Step: Owned>(
  report: Report,
  instructions: [Instruction<Step>],
  slots: Size,
) -> Refusal? {
  if report.completed > instructions.size { return :too_many_completed(report.completed) }
  if report.step_failed and instructions.get(report.completed) is not some(:run(_)) {
    return :no_step_to_fail(report.completed)
  }

  :slot_not_allowed(try report.lost_slots.first_where(slot => slot >= slots))
}
