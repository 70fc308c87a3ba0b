// Says how a walk's account of its states and sequences matches what the user has really done.

part of snapwalk

// Whether `plan` can take these sequences, and so any part of them.
spec fn Progress.is_plannable(self) -> Bool {
  @sequences.size <= max_sequences
    and @sequences.sum(sequence => sequence.size) <= max_steps
    and meaning.separate_cost(@sequences, @costs, cost_of_mark) <= Int.max_value()
}

spec fn Progress.slot_limit(self) -> Int { min(@slots, meaning.log2(@sequences.size)) }

spec fn States.are_after(self, past: [meaning.Round<Mark>], done: [Instruction<Mark>]) -> Bool {
  @live == meaning.steps_after(:live, past, done) and every slot: Size {
    @slots.get(slot) == meaning.steps_after(:slot(slot), past, done)
  }
}

spec fn States.fit_in(self, limit: Int) -> Bool {
  every slot: Size {
    if @slots.has(slot) { slot < limit }
  }
}

spec fn are_left_after(
  is_left: [Bool],
  past: [meaning.Round<Mark>],
  done: [Instruction<Mark>],
) -> Bool {
  every index in 0..is_left.size {
    meaning.times_settled(index, past) + meaning.times_finished(index, done)
      == Int(not is_left[index])
  }
}

// Whether these instructions are a plan for the rest of the walk.
spec fn Progress.is_finished_by(self, instructions: [Instruction<Mark>]) -> Bool {
  meaning.can_carry_out(instructions, @past, @sequences)
    and meaning.names_slots_below(@slot_limit(), instructions)
    and meaning.settles_each_once(instructions, @past, @sequences.size)
}

// Whether a plan can be carried out now, and its figures are true of it and of these sequences.
spec fn Progress.is_true_plan(self, plan: Plan<Mark>, sequences: [List<Mark>]) -> Bool {
  meaning.can_carry_out(plan.instructions, @past, @sequences)
    and meaning.names_slots_below(plan.slots_used, plan.instructions)
    and plan.slots_used <= @slot_limit()
    and plan.cost == meaning.total_cost(plan.instructions, @costs, cost_of_mark)
    and plan.cost <= plan.separate_cost == meaning.separate_cost(sequences, @costs, cost_of_mark)
}

spec fn Progress.is_plan_for_rest(self, rest: Plan<Mark>) -> Bool {
  opaque
  @is_true_plan(rest, meaning.sequences_left(@sequences, @past))
    and meaning.settles_each_once(rest.instructions, @past, @sequences.size)
}

proof fn may_come_at(
  at: Int,
  instructions: [Instruction<Mark>],
  past: [meaning.Round<Mark>],
  sequences: [List<Mark>],
) {
  require 0 <= at < instructions.size, meaning.can_carry_out(instructions, past, sequences)
  claim meaning.may_come_after(instructions[at], past, instructions[..at], sequences)
}

proof fn starts_next_round(
  past: [meaning.Round<Mark>],
  round: meaning.Round<Mark>,
  next: [meaning.Round<Mark>],
) {
  require next == past + [round]
  claim meaning.steps_after(:live, next, [])
    == if round.lost_live { none } else { meaning.steps_after(:live, past, round.done) }
  claim every slot: Size {
    meaning.steps_after(:slot(slot), next, [])
      == if round.loses(:slot(slot)) {
        none
      } else {
        meaning.steps_after(:slot(slot), past, round.done)
      }
  }

  claim every index: Int {
    meaning.times_settled(index, next)
      == meaning.times_settled(index, past)
        + meaning.times_finished(index, round.done)
        + round.blocked.count(each => each == index)
  }
}

proof fn plays_opening(
  count: Int,
  instructions: [Instruction<Mark>],
  past: [meaning.Round<Mark>],
  sequences: [List<Mark>],
) {
  require 0 <= count <= instructions.size, meaning.can_carry_out(instructions, past, sequences)
  claim meaning.can_carry_out(instructions[..count], past, sequences)
  claim every index: Int {
    meaning.times_finished(index, instructions[..count])
      <= meaning.times_finished(index, instructions)
  }
}
