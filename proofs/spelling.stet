// Proves that a walk in marks, once it's spelled out, keeps the same rules in the user's own steps.

part of snapwalk

spec fn spells_state<Step: Key + Copy + Owned>(
  marks: [Mark]?,
  steps: [Step]?,
  entries: [Entry<Step>],
) -> Bool {
  applied = marks else return steps is none
  steps is some(spelled) and spells(applied, spelled, entries)
}

spec fn spells_instruction<Step: Key + Copy + Owned>(
  marked: Instruction<Mark>,
  spelled: Instruction<Step>,
  entries: [Entry<Step>],
) -> Bool {
  match marked {
    :restart => spelled is :restart
    :run(mark) => spelled is :run(step) and stands_for(mark, step, entries)
    :save(slot) => spelled == :save(slot)
    :restore(slot) => spelled == :restore(slot)
    :finish(sequence) => spelled == :finish(sequence)
  }
}

spec fn spells_instructions<Step: Key + Copy + Owned>(
  marked: [Instruction<Mark>],
  spelled: [Instruction<Step>],
  entries: [Entry<Step>],
) -> Bool {
  marked.size == spelled.size
    and every at in 0..marked.size { spells_instruction(marked[at], spelled[at], entries) }
}

spec fn spells_plan<Step: Key + Copy + Owned>(
  marked: Plan<Mark>,
  spelled: Plan<Step>,
  entries: [Entry<Step>],
) -> Bool {
  spells_instructions(marked.instructions, spelled.instructions, entries)
    and marked.cost == spelled.cost
    and marked.separate_cost == spelled.separate_cost
    and marked.slots_used == spelled.slots_used
}

spec fn spells_round<Step: Key + Copy + Owned>(
  marked: meaning.Round<Mark>,
  spelled: meaning.Round<Step>,
  entries: [Entry<Step>],
) -> Bool {
  spells_instructions(marked.done, spelled.done, entries)
    and marked.lost_live == spelled.lost_live
    and marked.lost_slots == spelled.lost_slots
    and marked.blocked == spelled.blocked
    and marked.slots == spelled.slots
}

spec fn spells_past<Step: Key + Copy + Owned>(
  marked: [meaning.Round<Mark>],
  spelled: [meaning.Round<Step>],
  entries: [Entry<Step>],
) -> Bool {
  opaque

  claim if marked.is_empty() and spelled.is_empty() { result }

  marked.size == spelled.size
    and every at in 0..marked.size { spells_round(marked[at], spelled[at], entries) }
}

spec fn can_spell<Step: Key + Copy + Owned>(
  marked: Instruction<Mark>,
  entries: [Entry<Step>],
) -> Bool {
  if marked is :run(mark) {
    mark.id < entries.size and entries[mark.id].cost == mark.cost
  }
}

// A plan only runs the steps of its sequences, so each of its marks has an entry.
proof fn Progress.runs_known_marks<Step: Key + Copy + Owned>(
  self,
  marked: [Instruction<Mark>],
  sequences: [List<Step>],
  entries: [Entry<Step>],
) {
  require meaning.can_carry_out(marked, @past, @sequences),
    are_paths(@sequences, sequences, entries)
  claim every at in 0..marked.size { can_spell(marked[at], entries) }
}

proof fn states_are_spelled<Step: Key + Copy + Owned>(
  place: meaning.Place,
  marked_past: [meaning.Round<Mark>],
  marked: [Instruction<Mark>],
  past: [meaning.Round<Step>],
  done: [Instruction<Step>],
  entries: [Entry<Step>],
) {
  require spells_past(marked_past, past, entries), spells_instructions(marked, done, entries)
  decreases (past.size, done.size)
  claim spells_state(
    meaning.steps_after(place, marked_past, marked),
    meaning.steps_after(place, past, done),
    entries,
  )

  if done.size > 0 {
    last = done.size - 1
    source: meaning.Place = match done[last] {
      :restore(slot) if place == :live => :slot(slot)
      :save(slot) if place == :slot(slot) => :live
      else => place
    }

    states_are_spelled(source, marked_past, marked[..last], past, done[..last], entries)
  } else if past.size > 0 {
    last = past.size - 1
    states_are_spelled(
      place,
      marked_past[..last],
      marked_past[last].done,
      past[..last],
      past[last].done,
      entries,
    )
  }
}

proof fn finishes_the_same<Step: Key + Copy + Owned>(
  marked: [Instruction<Mark>],
  spelled: [Instruction<Step>],
  entries: [Entry<Step>],
) {
  require spells_instructions(marked, spelled, entries)
  decreases marked.size
  claim every index: Int {
    meaning.times_finished(index, marked) == meaning.times_finished(index, spelled)
  }

  if marked.size > 0 {
    finishes_the_same(marked[..marked.size - 1], spelled[..marked.size - 1], entries)
  }
}

proof fn settles_the_same<Step: Key + Copy + Owned>(
  marked: [meaning.Round<Mark>],
  past: [meaning.Round<Step>],
  entries: [Entry<Step>],
) {
  last = marked.size - 1

  require spells_past(marked, past, entries)
  decreases marked.size

  claim every index: Int {
    meaning.times_settled(index, marked) == meaning.times_settled(index, past)
  }

  if marked.size > 0 {
    finishes_the_same(marked[last].done, past[last].done, entries)
    settles_the_same(marked[..last], past[..last], entries)
  }
}

proof fn leaves_the_same<Step: Key + Copy + Owned>(
  marks: [List<Mark>],
  marked_past: [meaning.Round<Mark>],
  sequences: [List<Step>],
  past: [meaning.Round<Step>],
  entries: [Entry<Step>],
) {
  last = marks.size - 1

  require are_paths(marks, sequences, entries), spells_past(marked_past, past, entries)
  decreases marks.size

  claim are_paths(
    meaning.sequences_left(marks, marked_past),
    meaning.sequences_left(sequences, past),
    entries,
  )

  settles_the_same(marked_past, past, entries)
  if marks.size > 0 {
    leaves_the_same(marks[..last], marked_past, sequences[..last], past, entries)
  }
}

// Whether a walk's progress is that of the user's own sequences, after all that has happened.
spec fn spells_progress<Step: Key + Copy + Owned>(
  marked: Progress,
  sequences: [List<Step>],
  past: [meaning.Round<Step>],
  entries: [Entry<Step>],
) -> Bool {
  are_distinct(entries)
    and are_paths(marked.sequences, sequences, entries)
    and spells_past(marked.past, past, entries)
}

proof fn Progress.may_come_spelled<Step: Key + Copy + Owned>(
  self,
  at: Int,
  marked: [Instruction<Mark>],
  spelled: [Instruction<Step>],
  sequences: [List<Step>],
  past: [meaning.Round<Step>],
  entries: [Entry<Step>],
) {
  require spells_progress(self, sequences, past, entries),
    spells_instructions(marked, spelled, entries)
  require 0 <= at < marked.size, meaning.can_carry_out(marked, @past, @sequences)
  claim meaning.may_come_after(spelled[at], past, spelled[..at], sequences)

  may_come_at(at, marked, @past, @sequences)
  settles_the_same(@past, past, entries)
  place: meaning.Place = if marked[at] is :restore(slot) { :slot(slot) } else { :live }
  states_are_spelled(place, @past, marked[..at], past, spelled[..at], entries)
}

// The claims on Walk.
proof fn Progress.keeps_rules_spelled<Step: Key + Copy + Owned>(
  self,
  marked: Plan<Mark>,
  spelled: Plan<Step>,
  sequences: [List<Step>],
  past: [meaning.Round<Step>],
  entries: [Entry<Step>],
) {
  require spells_progress(self, sequences, past, entries)
  require @is_plan_for_rest(marked), spells_plan(marked, spelled, entries)

  claim meaning.can_carry_out(spelled.instructions, past, sequences)
  claim meaning.settles_each_once(spelled.instructions, past, sequences.size)
  claim meaning.names_slots_below(spelled.slots_used, spelled.instructions)

  prove every at in 0..spelled.instructions.size {
    meaning.may_come_after(spelled.instructions[at], past, spelled.instructions[..at], sequences)
  } by {
    @may_come_spelled(at, marked.instructions, spelled.instructions, sequences, past, entries)
  }

  settles_the_same(@past, past, entries)
  finishes_the_same(marked.instructions, spelled.instructions, entries)
}

// Whether the plan's figures are what its instructions, and separate runs of what's left, cost.
internal spec fn Walk.has_true_costs(self, run_cost: pure fn(Step) -> Cost uses nothing) -> Bool {
  left = meaning.sequences_left(@given.sequences, @past)
  @plan.cost == meaning.total_cost(@plan.instructions, @progress.costs, run_cost)
    and @plan.separate_cost == meaning.separate_cost(left, @progress.costs, run_cost)
}

// Don't cite this from `new` or `report`, or give it an `about`. A user's release would then have
// to prove it for their `run_cost`.
internal proof fn Walk.costs_are_true(self, run_cost: pure fn(Step) -> Cost uses nothing) {
  require @uses_run_cost(run_cost)
  claim @has_true_costs(run_cost)

  marks = meaning.sequences_left(@progress.sequences, @progress.past)
  left = meaning.sequences_left(@given.sequences, @past)
  leaves_the_same(@progress.sequences, @progress.past, @given.sequences, @past, @entries)
  paths_cost_the_same(marks, left, @entries, @progress.costs, run_cost)
}

// Marks that open one sequence open just the sequences that their steps do.
proof fn opens_the_same<Step: Key + Copy + Owned>(
  opening: [Mark],
  steps: [Step],
  marks: [List<Mark>],
  sequences: [List<Step>],
  entries: [Entry<Step>],
) {
  require are_paths(marks, sequences, entries),
    are_distinct(entries),
    spells(opening, steps, entries)
  require any index in 0..marks.size { opening.is_prefix_of(marks[index]) }
  claim every index in 0..marks.size {
    opening.is_prefix_of(marks[index]) == steps.is_prefix_of(sequences[index])
  }

  if marks.find_where(each => opening.is_prefix_of(each)) is some(example) {
    prove every index in 0..marks.size {
      opening.is_prefix_of(marks[index]) == steps.is_prefix_of(sequences[index])
    } by {
      paths_agree(steps.size, example, index, marks, sequences, entries)
    }
  }
}

proof fn Progress.blocks_the_same<Step: Key + Copy + Owned>(
  self,
  answer: Blocked?,
  report: Report,
  marked: [Instruction<Mark>],
  spelled: [Instruction<Step>],
  sequences: [List<Step>],
  past: [meaning.Round<Step>],
  entries: [Entry<Step>],
) {
  at = report.completed

  require spells_progress(self, sequences, past, entries),
    spells_instructions(marked, spelled, entries)
  require meaning.can_carry_out(marked, @past, @sequences)
  require meaning.is_answer(answer, report, marked, @past, @sequences)

  claim meaning.is_answer(answer, report, spelled, past, sequences)

  if report.step_failed and marked[at] is :run(mark) and spelled[at] is :run(step) {
    states_are_spelled(:live, @past, marked[..at], past, spelled[..at], entries)
    settles_the_same(@past, past, entries)
    finishes_the_same(marked[..at], spelled[..at], entries)
    opens_the_same(
      (meaning.steps_after(:live, @past, marked[..at]) else []) + [mark],
      (meaning.steps_after(:live, past, spelled[..at]) else []) + [step],
      @sequences,
      sequences,
      entries,
    )
  }
}

// A walk has one past in marks and one in the user's steps, and a report adds a round to each.
proof fn Walk.spells_report(self, report: Report, slots: Size, answer: Blocked?) {
  (marked, spelled) = (@marked.instructions, @plan.instructions)

  require meaning.is_answer(answer, report, marked, @progress.past, @progress.sequences)

  claim meaning.is_answer(answer, report, spelled, @past, @given.sequences)
  claim spells_past(
    @progress.past + [meaning.round_of(report, slots, marked, answer)],
    @past + [meaning.round_of(report, slots, spelled, answer)],
    @entries,
  )

  @progress.blocks_the_same(answer, report, marked, spelled, @given.sequences, @past, @entries)
}
