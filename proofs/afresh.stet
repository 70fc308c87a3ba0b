// Proves that any of the sequences that are left can be planned afresh, and that a fresh plan for
// them can be carried out in the walk once it has their numbers.

part of snapwalk

// Whether these are the numbers of some sequences that are left, in rising order.
spec fn Progress.are_left(self, indexes: [Size]) -> Bool {
  (every index in indexes { index < @sequences.size and @is_left[index] })
    and every j in 0..indexes.size {
      every i in 0..j { indexes[i] < indexes[j] }
    }
}

// The sequences with these numbers.
spec fn Progress.chosen(self, indexes: [Size]) -> [List<Mark>] {
  indexes.map(index => @sequences.get(index) else [])
}

// Whether these are the numbers of all that are left.
spec fn Progress.is_listing(self, left: [Size]) -> Bool {
  @are_left(left)
    and @chosen(left) == meaning.sequences_left(@sequences, @past)
    and every index in 0..@sequences.size {
      left.count(each => each == index) == Int(@is_left[index])
    }
}

spec fn Progress.finishes_just(self, indexes: [Size], instructions: [Instruction<Mark>]) -> Bool {
  every index in 0..@sequences.size {
    meaning.times_finished(index, instructions) == indexes.count(each => each == index)
  }
}

// Some of the first `count` sequences take no more than all of those.
proof fn Progress.fewer_cost_less(self, indexes: [Size], count: Int) {
  chosen = @chosen(indexes)

  require @are_left(indexes),
    0 <= count <= @sequences.size,
    every index in indexes { index < count }
  decreases count

  claim chosen.size <= count
  claim chosen.sum(sequence => sequence.size) <= @sequences[..count].sum(sequence => sequence.size)
  claim meaning.separate_cost(chosen, @costs, cost_of_mark)
    <= meaning.separate_cost(@sequences[..count], @costs, cost_of_mark)

  if indexes.last() is some(last) {
    @fewer_cost_less(
      if last == count - 1 { indexes[..indexes.size - 1] } else { indexes },
      count - 1,
    )
  }
}

// What `plan` claims of its answer for these sequences.
spec fn Progress.is_fresh_plan(self, fresh: Plan<Mark>, sequences: [List<Mark>]) -> Bool {
  meaning.is_valid_plan(fresh.instructions, sequences, fresh.slots_used)
    and meaning.stays_in_tree(fresh.instructions, sequences)
    and fresh.slots_used <= min(@slots, meaning.log2(sequences.size))
    and fresh.cost == meaning.total_cost(fresh.instructions, @costs, cost_of_mark)
    and fresh.cost <= fresh.separate_cost == meaning.separate_cost(sequences, @costs, cost_of_mark)
}

spec fn is_renumbered(
  fresh: [Instruction<Mark>],
  indexes: [Size],
  renumbered: [Instruction<Mark>],
) -> Bool {
  renumbered.size == fresh.size and every at, instruction in fresh {
    if instruction is :finish(place) {
      place < indexes.size and renumbered[at] == :finish(indexes[place])
    } else {
      renumbered[at] == instruction
    }
  }
}

// A fresh plan only uses the states that it makes, so it doesn't matter what came before it.
proof fn makes_same_state(
  place: meaning.Place,
  fresh: [Instruction<Mark>],
  indexes: [Size],
  renumbered: [Instruction<Mark>],
  past: [meaning.Round<Mark>],
) {
  require is_renumbered(fresh, indexes, renumbered), meaning.steps_in(place, fresh) is not none
  decreases fresh.size
  claim meaning.steps_after(place, past, renumbered) == meaning.steps_in(place, fresh)

  last = fresh.size - 1
  source: meaning.Place = match fresh[last] {
    :restore(slot) if place == :live => :slot(slot)
    :save(slot) if place == :slot(slot) => :live
    else => place
  }

  if meaning.steps_in(source, fresh[..last]) is not none {
    makes_same_state(source, fresh[..last], indexes, renumbered[..last], past)
  }
}

proof fn stays_in_tree_at(at: Int, done: [Instruction<Mark>], sequences: [List<Mark>]) {
  require 0 <= at < done.size, meaning.stays_in_tree(done, sequences)
  decreases done.size
  claim meaning.stays_in_tree(done[..at + 1], sequences)

  if at + 1 < done.size { stays_in_tree_at(at, done[..done.size - 1], sequences) }
}

proof fn Progress.may_come_renumbered(
  self,
  at: Int,
  fresh: [Instruction<Mark>],
  indexes: [Size],
  renumbered: [Instruction<Mark>],
  slots: Int,
) {
  chosen = @chosen(indexes)

  require @are_left(indexes), is_renumbered(fresh, indexes, renumbered)
  require 0 <= at < fresh.size, meaning.may_follow(fresh[at], fresh[..at], chosen, slots)
  require meaning.stays_in_tree(fresh, chosen)

  claim meaning.may_come_after(renumbered[at], @past, renumbered[..at], @sequences)

  prove is_renumbered(fresh[..at], indexes, renumbered[..at])

  match fresh[at] {
    :restart => {}
    :restore(slot) => makes_same_state(:slot(slot), fresh[..at], indexes, renumbered[..at], @past)
    :run(_) => {
      // The step is run in the same state, which opens a chosen sequence, and those are all left.
      makes_same_state(:live, fresh[..at], indexes, renumbered[..at], @past)
      stays_in_tree_at(at, fresh, chosen)
    }
    else => makes_same_state(:live, fresh[..at], indexes, renumbered[..at], @past)
  }
}

proof fn Progress.finishes_renumbered(
  self,
  fresh: [Instruction<Mark>],
  indexes: [Size],
  renumbered: [Instruction<Mark>],
) {
  require @are_left(indexes), is_renumbered(fresh, indexes, renumbered)
  decreases fresh.size
  claim every place, index in indexes {
    meaning.times_finished(index, renumbered) == meaning.times_finished(place, fresh)
      and indexes.count(each => each == index) == 1
  }

  claim every index in 0..@sequences.size {
    indexes.has(index) or meaning.times_finished(index, renumbered) == 0
  }

  if fresh.size > 0 {
    @finishes_renumbered(fresh[..fresh.size - 1], indexes, renumbered[..fresh.size - 1])
  }
}

proof fn Progress.goes_on_afresh(
  self,
  fresh: [Instruction<Mark>],
  indexes: [Size],
  renumbered: [Instruction<Mark>],
  slots: Int,
) {
  chosen = @chosen(indexes)

  require @are_left(indexes), is_renumbered(fresh, indexes, renumbered)
  require meaning.is_valid_plan(fresh, chosen, slots), meaning.stays_in_tree(fresh, chosen)

  claim meaning.can_carry_out(renumbered, @past, @sequences)
  claim meaning.names_slots_below(slots, renumbered)
  claim @finishes_just(indexes, renumbered)

  prove every at in 0..renumbered.size {
    meaning.may_come_after(renumbered[at], @past, renumbered[..at], @sequences)
  } by {
    @may_come_renumbered(at, fresh, indexes, renumbered, slots)
  }

  prove every at in 0..fresh.size {
    if fresh[at] is :restore(slot) { slot < slots }
  } by {
    if fresh[at] is :restore(slot) { was_saved(slot, fresh[..at]) }
  }

  @finishes_renumbered(fresh, indexes, renumbered)
}

proof fn Progress.renumbered_plan_is_true(
  self,
  fresh: Plan<Mark>,
  indexes: [Size],
  renumbered: Plan<Mark>,
) {
  require @are_left(indexes),
    indexes.size <= @sequences.size,
    @is_fresh_plan(fresh, @chosen(indexes))
  require is_renumbered(fresh.instructions, indexes, renumbered.instructions)
  require renumbered == Plan { ..fresh, instructions: renumbered.instructions }
  claim @is_true_plan(renumbered, @chosen(indexes))
  claim @finishes_just(indexes, renumbered.instructions)

  @goes_on_afresh(fresh.instructions, indexes, renumbered.instructions, fresh.slots_used)
  log2_grows(indexes.size, @sequences.size)
}

proof fn all_are_left(sequences: [List<Mark>], past: [meaning.Round<Mark>]) {
  require past.is_empty()
  decreases sequences.size
  claim meaning.sequences_left(sequences, past) == sequences

  if sequences.size > 0 { all_are_left(sequences[..sequences.size - 1], past) }
}

// A walk's first plan is made afresh too, and its numbers are already right.
proof fn Progress.starts_with(self, first: Plan<Mark>) {
  require @past.is_empty(), @is_fresh_plan(first, @sequences)
  claim @is_plan_for_rest(first)

  all_are_left(@sequences, @past)
  everyone: List<Size> = List.filled_by(@sequences.size, i => i)
  prove @chosen(everyone) == @sequences
  @goes_on_afresh(first.instructions, everyone, first.instructions, first.slots_used)
}
