// Says what a traversal's instructions do to the states, the slots and the sequences.

part of snapwalk

// Whether each instruction can be carried out, given any number of slots.
spec fn plays<Step: Key + Copy + Owned>(
  instructions: [Instruction<Step>],
  sequences: [List<Step>],
) -> Bool {
  opaque

  claim if instructions.is_empty() { result }

  every at in 0..instructions.size {
    meaning.may_follow(instructions[at], instructions[..at], sequences, 1 << 57)
  }
}

// One more than the highest slot that's saved in.
spec fn slots_in<Step: Owned>(instructions: [Instruction<Step>]) -> Int {
  decreases instructions.size
  claim result >= 0

  last = instructions.last() else return 0
  earlier = slots_in(instructions[..instructions.size - 1])
  if last is :save(slot) { max(earlier, slot + 1) } else { earlier }
}

spec fn is_in<Step: Key + Copy + Owned>(
  place: meaning.Place,
  done: [Instruction<Step>],
  steps: [Step],
) -> Bool {
  meaning.steps_in(place, done) is some(found) and found == steps
}

spec fn keeps_slots<Step: Key + Copy + Owned>(
  before: [Instruction<Step>],
  after: [Instruction<Step>],
) -> Bool {
  slots_in(after) == slots_in(before) and every slot: Size {
    meaning.steps_in(:slot(slot), after) == meaning.steps_in(:slot(slot), before)
  }
}

proof fn adds_one<Step: Key + Copy + Owned>(
  before: [Instruction<Step>],
  after: [Instruction<Step>],
  sequences: [List<Step>],
) {
  last = after[before.size]

  require after.size == before.size + 1, after[..before.size] == before
  require plays(before, sequences), meaning.may_follow(last, before, sequences, 1 << 57)

  claim plays(after, sequences)
  claim last is :save(_) or keeps_slots(before, after)
  claim if last is :save(saved) {
    slots_in(after) == max(slots_in(before), saved + 1)
      and meaning.steps_in(:live, after) == meaning.steps_in(:live, before)
      and every slot: Size {
        meaning.steps_in(:slot(slot), after)
          == meaning.steps_in(if slot == saved { :live } else { :slot(slot) }, before)
      }
  }

  claim every index: Size {
    meaning.times_finished(index, after)
      == meaning.times_finished(index, before)
        + Int(last is :finish(finished) and finished == index)
  }
}

proof fn was_saved<Step: Key + Copy + Owned>(slot: Size, done: [Instruction<Step>]) {
  require meaning.steps_in(:slot(slot), done) is not none
  decreases done.size
  claim any at in 0..done.size { done[at] is :save(saved) and saved == slot }

  if done[done.size - 1] != :save(slot) { was_saved(slot, done[..done.size - 1]) }
}

proof fn names_only_its_slots<Step: Key + Copy + Owned>(
  instructions: [Instruction<Step>],
  sequences: [List<Step>],
) {
  require plays(instructions, sequences)
  claim meaning.names_slots_below(slots_in(instructions), instructions)

  prove every at in 0..instructions.size {
    if instructions[at] is :restore(slot) { slot < slots_in(instructions) }
  } by {
    if instructions[at] is :restore(slot) { was_saved(slot, instructions[..at]) }
  }
}

proof fn is_valid_in_slots<Step: Key + Copy + Owned>(
  slots: Int,
  instructions: [Instruction<Step>],
  sequences: [List<Step>],
) {
  require plays(instructions, sequences), meaning.names_slots_below(slots, instructions)
  require every index in 0..sequences.size { meaning.times_finished(index, instructions) == 1 }
  claim meaning.is_valid_plan(instructions, sequences, slots)
}

// Arriving at a node.

spec fn adds_runs<Step: Key + Copy + Owned>(
  before: [Instruction<Step>],
  after: [Instruction<Step>],
  steps: [Step],
) -> Bool {
  after.size == before.size + steps.size
    and after[..before.size] == before
    and every at in before.size..after.size {
      after[at] is :run(step) and step == steps[at - before.size]
    }
}

spec fn adds_finishes<Step: Key + Copy + Owned>(
  before: [Instruction<Step>],
  after: [Instruction<Step>],
  ends: [Size],
) -> Bool {
  after.size == before.size + ends.size
    and after[..before.size] == before
    and every at in before.size..after.size {
      after[at] is :finish(index) and index == ends[at - before.size]
    }
}

spec fn goes_back<Step: Key + Copy + Owned>(
  before: [Instruction<Step>],
  after: [Instruction<Step>],
  approach: Approach,
) -> Bool {
  after.size == before.size + Int(approach is not :from_parent(_))
    and after[..before.size] == before
    and match approach {
      :from_parent(_) => true
      :from_restart => after[before.size] is :restart
      :from_snapshot(snapshot) => after[before.size] is :restore(slot) and slot == snapshot.slot
    }
}

spec fn is_arrival<Step: Key + Copy + Owned>(
  before: [Instruction<Step>],
  after: [Instruction<Step>],
  approach: Approach,
  steps: [Step],
  ends: [Size],
) -> Bool {
  ran = after.size - ends.size
  went_back = ran - steps.size
  went_back >= 0
    and goes_back(before, after[..went_back], approach)
    and adds_runs(after[..went_back], after[..ran], steps)
    and adds_finishes(after[..ran], after, ends)
}

spec fn state_for<Step: Key + Copy + Owned>(
  approach: Approach,
  done: [Instruction<Step>],
) -> [Step]? {
  match approach {
    :from_parent(_) => meaning.steps_in(:live, done)
    :from_restart => some([])
    :from_snapshot(snapshot) => meaning.steps_in(:slot(snapshot.slot), done)
  }
}

proof fn after_runs<Step: Key + Copy + Owned>(
  before: [Instruction<Step>],
  after: [Instruction<Step>],
  steps: [Step],
  applied: Int,
  sequences: [List<Step>],
) {
  require 0 <= applied <= steps.size, adds_runs(before, after, steps[applied..])
  require plays(before, sequences), is_in(:live, before, steps[..applied])
  decreases steps.size
  claim plays(after, sequences) and keeps_slots(before, after) and is_in(:live, after, steps)
  claim every index: Size {
    meaning.times_finished(index, after) == meaning.times_finished(index, before)
  }

  if applied < steps.size {
    after_runs(before, after[..after.size - 1], steps[..steps.size - 1], applied, sequences)
  }
}

proof fn after_finishes<Step: Key + Copy + Owned>(
  before: [Instruction<Step>],
  after: [Instruction<Step>],
  ends: [Size],
  sequences: [List<Step>],
) {
  require adds_finishes(before, after, ends), plays(before, sequences)
  require every index in ends {
    index < sequences.size and is_in(:live, before, sequences[index])
  }

  decreases ends.size
  claim plays(after, sequences) and keeps_slots(before, after)
  claim meaning.steps_in(:live, after) == meaning.steps_in(:live, before)
  claim every index: Size {
    meaning.times_finished(index, after)
      == meaning.times_finished(index, before) + ends.count_of(index)
  }

  if ends.size > 0 {
    after_finishes(before, after[..after.size - 1], ends[..ends.size - 1], sequences)
  }
}

proof fn arrives<Step: Key + Copy + Owned>(
  before: [Instruction<Step>],
  after: [Instruction<Step>],
  approach: Approach,
  steps: [Step],
  applied: Int,
  ends: [Size],
  sequences: [List<Step>],
) {
  require 0 <= applied <= steps.size, is_arrival(before, after, approach, steps[applied..], ends)
  require plays(before, sequences),
    state_for(approach, before) is some(state) and state == steps[..applied]
  require every index in ends { index < sequences.size and sequences[index] == steps }
  claim plays(after, sequences) and keeps_slots(before, after) and is_in(:live, after, steps)
  claim every index: Size {
    meaning.times_finished(index, after)
      == meaning.times_finished(index, before) + ends.count_of(index)
  }

  ran = after[..after.size - ends.size]
  went_back = after[..after.size - ends.size - (steps.size - applied)]

  after_runs(went_back, ran, steps, applied, sequences)
  after_finishes(ran, after, ends, sequences)
}
