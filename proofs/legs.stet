// Proves that any route gives a plan for the rest of a walk, whatever the user still has.

part of snapwalk

// The steps that have been applied to the state in a place, after these legs.
spec fn Progress.steps_at(self, place: meaning.Place, legs: [Leg]) -> [Mark]? {
  decreases legs.size

  last = legs.last() else return meaning.steps_after(place, @past, [])
  if place is :slot(slot) and last.stop.slot != slot {
    @steps_at(place, legs[..legs.size - 1])
  } else {
    @target(last.stop)
  }
}

spec fn Progress.are_at(self, legs: [Leg], live: [Mark]?, slots: Map<Size, [Mark]>) -> Bool {
  live == @steps_at(:live, legs) and every slot: Size {
    slots.get(slot) == @steps_at(:slot(slot), legs) and if slots.has(slot) { slot < @slot_limit() }
  }
}

// Whether a leg starts from a state that's there after the earlier ones, and is on its way.
spec fn Progress.may_take(self, leg: Leg, earlier: [Leg]) -> Bool {
  @is_stop(leg.stop) and leg.applied <= leg.stop.opening.length and match leg.start {
    :from_live =>
      @steps_at(:live, earlier) is some(steps) and steps == @target(leg.stop)[..leg.applied]
    :from_restart => leg.applied == 0
    :from_slot(slot) => slot < @slot_limit()
      and @steps_at(:slot(slot), earlier) is some(steps)
      and steps == @target(leg.stop)[..leg.applied]
  }
}

spec fn Progress.can_take(self, legs: [Leg]) -> Bool {
  opaque

  claim if legs.is_empty() { result }

  every at in 0..legs.size { @may_take(legs[at], legs[..at]) }
}

spec fn Progress.is_finished_along(self, legs: [Leg]) -> Bool {
  @can_take(legs) and every index in 0..@sequences.size {
    legs.count(leg => leg.stop.finishes(index)) == Int(@is_left[index])
  }
}

proof fn Progress.takes_one_more(self, legs: [Leg], leg: Leg) {
  require @can_take(legs), @may_take(leg, legs)
  claim @can_take(legs + [leg])
}

proof fn Progress.steps_fit(self, stop: Stop, first: Int, last: Int) {
  require @is_plannable(), @is_stop(stop), 0 <= first <= last <= stop.opening.length
  claim @target(stop)[first..last].sum(step => step.cost) <= Int.max_value()

  sequence = @sequences[stop.opening.sequence]
  prove sequence.sum(step => step.cost) <= Int.max_value()
  prove sequence[first..last].sum(step => step.cost) <= sequence.sum(step => step.cost)
}

// Writing out the legs.

// Whether these instructions do the first legs, and then part of the next, which leaves this state.
spec fn Progress.has_written(self, out: [Instruction<Mark>], legs: [Leg], live: [Mark]?) -> Bool {
  opaque
  meaning.can_carry_out(out, @past, @sequences)
    and meaning.names_slots_below(@slot_limit(), out)
    and meaning.steps_after(:live, @past, out) == live
    and (every slot: Size {
      meaning.steps_after(:slot(slot), @past, out) == @steps_at(:slot(slot), legs)
    })
    and every index in 0..@sequences.size {
      meaning.times_finished(index, out) == legs.count(leg => leg.stop.finishes(index))
    }
}

proof fn Progress.writes_start(
  self,
  before: [Instruction<Mark>],
  after: [Instruction<Mark>],
  legs: [Leg],
  leg: Leg,
) {
  require @may_take(leg, legs), @has_written(before, legs, @steps_at(:live, legs))
  require match leg.start {
    :from_live => after == before
    :from_restart => after == before + [:restart]
    :from_slot(slot) => after == before + [:restore(slot)]
  }

  claim @has_written(after, legs, @target(leg.stop)[..leg.applied])
}

proof fn Progress.writes_run(self, before: [Instruction<Mark>], legs: [Leg], stop: Stop, at: Int) {
  target = @target(stop)

  require @is_stop(stop), 0 <= at < target.size, @has_written(before, legs, target[..at])

  claim @has_written(before + [:run(target[at])], legs, target[..at + 1])
}

proof fn Progress.writes_stop(
  self,
  before: [Instruction<Mark>],
  last: Instruction<Mark>,
  legs: [Leg],
  leg: Leg,
) {
  require @is_stop(leg.stop), @has_written(before, legs, @target(leg.stop))
  require if leg.stop.slot is some(slot) {
    last == :save(slot)
  } else {
    last == :finish(leg.stop.opening.sequence)
  }

  claim @has_written(before + [last], legs + [leg], @steps_at(:live, legs + [leg]))
}
