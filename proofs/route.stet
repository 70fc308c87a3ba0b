// Says what makes a list of stops a route for the sequences that are left.

part of snapwalk

spec fn Progress.has_opening(self, opening: Opening) -> Bool {
  opening.sequence < @sequences.size
    and @is_left[opening.sequence]
    and opening.length <= @sequences[opening.sequence].size
}

spec fn Progress.is_stop(self, stop: Stop) -> Bool {
  @has_opening(stop.opening)
    and if stop.slot is some(slot) {
      slot < @slot_limit()
    } else {
      stop.opening.length == @sequences[stop.opening.sequence].size
    }
}

spec fn Progress.target(self, stop: Stop) -> [Mark] {
  Opening { sequence, length } = stop.opening
  if sequence < @sequences.size and length <= @sequences[sequence].size {
    @sequences[sequence][..length]
  } else {
    []
  }
}

spec fn Stop.finishes(self, index: Int) -> Bool { @slot is none and @opening.sequence == index }

// Whether these stops finish each sequence that's left once, and are all on the way to one.
spec fn Progress.is_route(self, route: [Stop]) -> Bool {
  (every stop in route { @is_stop(stop) }) and every index in 0..@sequences.size {
    route.count(stop => stop.finishes(index)) == Int(@is_left[index])
  }
}

spec fn Progress.finishes_left(self, instructions: [Instruction<Mark>]) -> Bool {
  every index in 0..@sequences.size {
    if @is_left[index] { meaning.times_finished(index, instructions) == 1 }
  }
}

// Whether an opening has as many steps as the state in this place, so that it can be traced back.
spec fn Progress.is_in_place(
  self,
  opening: Opening,
  place: meaning.Place,
  past: [meaning.Round<Mark>],
  done: [Instruction<Mark>],
) -> Bool {
  @has_opening(opening)
    and meaning.steps_after(place, past, done) is some(steps)
    and steps.size == opening.length
}
