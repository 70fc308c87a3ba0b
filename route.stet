// Builds routes. A *route* is a list of stops, at each of which a state is saved or a sequence is
// finished. It doesn't say how to get from one to the next, so it can be followed whatever has been
// lost.

part of snapwalk

// The state after the first `length` steps of a sequence.
data Opening { sequence: Size, length: Size }

// Where to get to, and the slot to save in there. With no slot, the sequence is finished there.
data Stop { opening: Opening, slot: Size? }

// Returns the route that finishes each sequence in turn, and saves nothing.
fn Progress.one_by_one(self, left: [Size]) -> List<Stop> {
  proved require @is_listing(left)
  claim never panics
  claim @is_route(result)

  route = left.map(index => Stop { opening: @end_of(index), slot: none })
  prove every index in 0..@sequences.size {
    route.count(stop => stop.finishes(index)) == left.count(each => each == index)
  }

  route
}

// Returns the route of a fresh plan for the sequences that begin with the live state's steps, and
// then of one for the others. It's none if that's just a fresh plan for all that are left.
fn Progress.live_state_first(self, left: [Size]) -> List<Stop>? {
  proved require @is_plannable(), @is_listing(left)
  claim never panics
  claim terminates
  claim if result is some(route) { @is_route(route) }

  live = try @states.live
  ahead = left.filter(index => opens_with(@sequences[index], live))
  others = left.filter(index => not opens_with(@sequences[index], live))
  prove @are_left(ahead) and @are_left(others)
  prove every index in 0..@sequences.size {
    ahead.count(each => each == index) + others.count(each => each == index) == Int(@is_left[index])
  }

  if ahead.is_empty() or others.is_empty() { return none }
  @route_of(@plan_chosen(ahead).instructions, 0, @past)
    + @route_of(@plan_chosen(others).instructions, 0, @past)
}

// Returns the stops that a plan makes for the sequences that are left, from its instruction `first`
// on, less its saves in slots that are no longer allowed. `past` is what came before that plan.
fn Progress.route_of(
  self,
  instructions: [Instruction<Mark>],
  first: Size,
  past: ProofOnly<List<meaning.Round<Mark>>>,
) -> List<Stop> {
  proved require first <= instructions.size, meaning.can_carry_out(instructions, past, @sequences)
  proved require meaning.names_slots_below(meaning.log2(@sequences.size), instructions)
  claim never panics
  claim every stop in result { @is_stop(stop) }
  claim every index in 0..@sequences.size {
    result.count(stop => stop.finishes(index))
      == if @is_left[index] { meaning.times_finished(index, instructions[first..]) } else { 0 }
  }

  // This goes backward, and keeps each state that a later stop depends on.
  var live: Opening? = none, slots = Map<Size, Opening>(), route = List<Stop>()
  for at in reverse first..instructions.size {
    invariant if live is some(opening) { @is_in_place(opening, :live, past, instructions[..at]) }
    invariant every slot: Size {
      if slots.get(slot) is some(opening) {
        @is_in_place(opening, :slot(slot), past, instructions[..at])
      }
    }

    invariant every stop in route { @is_stop(stop) }
    invariant every index in 0..@sequences.size {
      route.count(stop => stop.finishes(index))
        == if @is_left[index] { meaning.times_finished(index, instructions[at..]) } else { 0 }
    }

    proof may_come_at(at, instructions, past, @sequences)
    match instructions[at] {
      :restart => live = none
      :run(_) => if edit live is some(opening) { opening.length -= 1 }
      :save(slot) => if slots.swap_remove(slot) is some(opening) {
        if slot < @slots { route.push(Stop { opening, slot }) }
        live = copy opening
      }
      :restore(slot) => if live.take() is some(opening) { slots[slot] = opening }
      :finish(sequence) => if @is_left[sequence] {
        route.push(Stop { opening: @end_of(sequence), slot: none })
        live = @end_of(sequence)
      }
    }
  }

  route.reverse()
  route
}

fn Progress.end_of(self, sequence: Size) -> Opening {
  Opening { sequence, length: @sequences[sequence].size }
}
