// Takes the user's reports on a walk in which steps fail and states are lost, and answers each one
// with a plan for the rest.

part of snapwalk

// What happened to the latest plan.
pub data Report {
  // How many of its instructions you completed.
  completed: Size,

  // The next instruction ran a step, and it failed. That spoils the live state.
  step_failed: Bool = false,

  // The states that you no longer have, or no longer trust.
  lost_live: Bool = false,
  lost_slots: List<Size> = [],
}

// The sequences that a failed step blocks, in rising order, and its position in them, from 0.
pub data Blocked { sequences: List<Size>, position: Size }

// Why a report can't be true. Each case holds the number at fault.
pub type Refusal = too_many_completed(Size) | no_step_to_fail(Size) | slot_not_allowed(Size)

Refusal is Shown {
  fn text(self) -> LogLine {
    match self {
      :too_many_completed(count) => "the plan has fewer instructions than the {count} completed"
      :no_step_to_fail(count) =>
        "no step can have failed, since no run follows the {count} completed"
      :slot_not_allowed(slot) => "slot {slot} is beyond those that were allowed, which count from 0"
    }
  }
}

// A walk over your sequences, from its first plan to its last.
pub type Walk<Step: Key + Copy + Owned> {
  // What to do next. It's empty once every sequence is finished or blocked.
  pub readonly plan: Plan<Step>,

  // The same plan in marks, how things stood at its start, and the step that each mark stands for.
  marked: Plan<Mark>,
  progress: Progress,
  entries: List<Entry<Step>>,

  // What the user gave, and all that has happened, in their own steps. These are only there for the
  // claims, and take no memory.
  given: ProofOnly<Given<Step>>,
  past: ProofOnly<List<meaning.Round<Step>>>,
}
  // The marks stand for the user's steps, so the rules below follow from those on the marks.
  claim spells_progress(@progress, @given.sequences, @past, @entries)
  claim @progress.is_plannable() and @progress.is_plan_for_rest(@marked)
  claim spells_plan(@marked, @plan, @entries)

  // The user has every state that the plan needs, a `finish` tells the truth, and a step is only
  // run where a sequence that's left has it.
  claim meaning.can_carry_out(@plan.instructions, @past, @given.sequences)

  // With the plan and all that came before it, each sequence is finished or blocked just once.
  claim meaning.settles_each_once(@plan.instructions, @past, @given.sequences.size)

  // Every plan of a walk draws on the same few slots.
  claim meaning.names_slots_below(@plan.slots_used, @plan.instructions)
    and @plan.slots_used <= min(@progress.slots, meaning.log2(@given.sequences.size))

  claim @plan.cost == meaning.total_cost(@marked.instructions, @progress.costs, cost_of_mark)
  claim @plan.cost <= @plan.separate_cost

// A claim can't read a bare `ProofOnly` list as code's own, with its limits on size.
data Given<Step: Owned> { sequences: List<List<Step>> }

// Whether each step costs what `run_cost` says. proved.stet shows that the plan's figures are then
// true. No claim on Walk says so, since every release has to prove those, and couldn't for a
// `run_cost` that may panic.
internal spec fn Walk.uses_run_cost(self, run_cost: pure fn(Step) -> Cost uses nothing) -> Bool {
  entry_costs_match(@entries, run_cost)
}

// Starts a walk, with the plan that `plan` gives. `run_cost` is a named function, or a call such as
// `look_up(_, prices)`, and not a closure. It's only called here, on your own steps.
pub fn Walk.new(
  take sequences: List<List<Step>>,
  slots: Size,
  costs: Costs,
  take run_cost: fn(Step) -> Cost,
) -> Walk<Step> fails CostOverflow {
  claim never panics except [refuse_size]
  claim before refuse_size() {
    sequences.size > 1 << 31 or sequences.sum(sequence => sequence.size) >= 1 << 40
  }

  claim terminates
  claim fails == (meaning.separate_cost(sequences, costs, run_cost) > Int.max_value())
  claim if succeeds { result.uses_run_cost(run_cost) }
  claim if succeeds {
    identical(
      (result.given.sequences, result.progress.slots, result.progress.costs),
      (sequences, slots, costs),
    ) and result.past.is_empty()
  }

  spec given = Given { sequences }
  (marks, entries) = mark_steps(sequences, run_cost)
  progress = Progress.new(marks, slots, costs)
  marked = progress.plan_everything()
  proof progress.runs_known_marks(marked.instructions, given.sequences, entries)
  first = spell_out(marked, entries)
  proof progress.keeps_rules_spelled(marked, first, given.sequences, [], entries)
  Walk { plan: first, marked, progress, entries, given: proof_only(given), past: proof_only([]) }
}

// Replaces the plan with one for the sequences that are left. If a step failed, this returns what
// it blocks. A report that's refused changes nothing.
//
// Give `slots` to change the number that you allow, from the new plan on. Any snapshot in a slot
// beyond those is given up for good. `report` is still read by the number that you allowed before.
pub fn Walk.report(edit self, report: Report, slots: Size? = none) -> Blocked? fails Refusal {
  spec before = old @progress
  spec allowed = slots else before.slots
  spec old_plan = old @plan.instructions
  claim never panics
  claim terminates
  claim fails
    == (report.completed > old_plan.size
      or (report.step_failed and old_plan.get(report.completed) is not some(:run(_)))
      or any slot in report.lost_slots { slot >= before.slots })

  claim if fails { identical(self, old self) }
  claim identical((@given, @entries), (old @given, old @entries))
    and @progress.costs == before.costs
  claim @progress.slots == if succeeds { allowed } else { before.slots }

  // The claims on Walk go by this record of what has happened.
  claim if succeeds {
    @past == old @past + [meaning.round_of(report, allowed, old_plan, result)]
  }

  claim if succeeds {
    meaning.is_answer(result, report, old_plan, old @past, @given.sequences)
  }

  // Going on never costs more than planning what's left afresh, with the slots now allowed. This is
  // in marks, and proved.stet has it in the user's own steps.
  claim if succeeds { @is_within_marked_plan() }

  if refusal(report, @marked.instructions, @progress.slots) is some(reason) { fail reason }

  blocked = @progress.record(report, slots else @progress.slots, @marked.instructions)
  @marked = @progress.plan_rest(@marked.instructions, report.completed)
  proof @progress.runs_known_marks(@marked.instructions, @given.sequences, @entries)
  @plan = spell_out(@marked, @entries)

  // The rest is only for the proofs.
  @past = proof_only(@past + [meaning.round_of(report, allowed, old_plan, blocked)])
  proof {
    (old self).spells_report(report, allowed, blocked)
    @progress.keeps_rules_spelled(@marked, @plan, @given.sequences, @past, @entries)
  }

  blocked
}

// This is for proved.stet, which can't see a walk's progress.
internal fn Walk.slots_allowed(self) -> Size { @progress.slots }

fn refusal(report: Report, instructions: [Instruction<Mark>], slots: Size) -> Refusal? {
  if report.completed > instructions.size { return :too_many_completed(report.completed) }
  if report.step_failed and instructions.get(report.completed) is not some(:run(_)) {
    return :no_step_to_fail(report.completed)
  }

  :slot_not_allowed(try report.lost_slots.first_where(slot => slot >= slots))
}
