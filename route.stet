// Plans the sequences that are left, from the states that the user still has.
//
// A *route* is a list of stops, at each of which a state is saved or a sequence is finished. It
// doesn't say how to get from one to the next, so it can be followed whatever has been lost.

part of snapwalk

// The state after the first `length` steps of a sequence.
data Opening { sequence: Size, length: Size }

// Where to get to, and the slot to save in there. With no slot, the sequence is finished there.
data Stop { opening: Opening, slot: Size? }

// How to get to a stop: from a state that has some of its steps applied, by running the others.
data Leg { start: Start, applied: Size, stop: Stop }
type Start = from_live | from_restart | from_slot(Size)

// Follows four routes, and returns the best plan. Each is there for one of the limits on cost,
// since following a route costs no more than the plan that it's taken from, if that still works.
fn Progress.plan_rest(self, old_plan: [Instruction<Mark>], completed: Size) -> Plan<Mark> {
  spec earlier = @past[..@past.size - 1]
  proved require @is_plannable(), @past.size > 0, completed <= old_plan.size
  proved require meaning.can_carry_out(old_plan, earlier, @sequences)
  proved require meaning.names_slots_below(meaning.log2(@sequences.size), old_plan)
  proved require @finishes_left(old_plan[completed..])
  claim never panics
  claim terminates
  claim @is_plan_for_rest(result)
  claim @fresh_plan(meaning.sequences_left(@sequences, @past)) returns _
  claim result.cost <= @fresh_plan(meaning.sequences_left(@sequences, @past)).cost

  left = @left()
  afresh = @plan_chosen(left)
  prove @chosen(left) == meaning.sequences_left(@sequences, @past)
  one_by_one = left.map(index => Stop { opening: @end_of(index), slot: none })
  prove every index in 0..@sequences.size {
    one_by_one.count(stop => stop.finishes(index)) == left.count(each => each == index)
  }

  var routes: List<List<Stop>> = [@route_of(afresh.instructions, 0, @past), one_by_one]
  if @live_state_first(left) is some(route) { routes.push(route) }

  // The old plan's route is first, so that it wins a tie.
  var best = @follow(@route_of(old_plan, completed, proof_only(earlier))), best_score = @score(best)
  for route in routes {
    legs = @follow(route)
    score = @score(legs)
    if score < best_score {
      best = legs
      best_score = score
    }
  }

  // The plan made afresh is there to be had, so the limit that it sets doesn't rest on the routes.
  instructions = @write(best)
  cost = check.cost_within(afresh.cost, instructions, @costs, cost_of_mark) else return afresh
  slots_used = count_named_slots(instructions)
  Plan { instructions, cost, separate_cost: afresh.separate_cost, slots_used }
}

// Returns the route of a fresh plan for the sequences that begin with the live state's steps, and
// then of one for the others. It's none if that's just a fresh plan for all that are left.
fn Progress.live_state_first(self, left: [Size]) -> List<Stop>? {
  proved require @is_plannable(), @is_listing(left)
  claim never panics
  claim terminates
  claim if result is some(route) { @is_route(route) }

  live = try @states.live
  ahead = left.filter(index => opens_with(@sequences[index], live))
  others = left.filter(index => not opens_with(@sequences[index], live))
  prove @are_left(ahead) and @are_left(others)
  prove every index in 0..@sequences.size {
    ahead.count(each => each == index) + others.count(each => each == index) == Int(@is_left[index])
  }

  if ahead.is_empty() or others.is_empty() { return none }
  @route_of(@plan_chosen(ahead).instructions, 0, @past)
    + @route_of(@plan_chosen(others).instructions, 0, @past)
}

// Plans some of the sequences that are left as if there were no others, but under their own
// numbers.
fn Progress.plan_chosen(self, indexes: [Size]) -> Plan<Mark> {
  proved require @is_plannable(), @are_left(indexes)
  claim never panics
  claim terminates
  claim @is_plan_for(indexes, result)
  claim @fresh_plan(@chosen(indexes)) returns _
  claim result.cost == @fresh_plan(@chosen(indexes)).cost

  chosen = indexes.map(index => @sequences[index])
  prove chosen == @chosen(indexes)
  proof @fewer_cost_less(indexes, @sequences.size)
  var afresh = @fresh_plan(chosen) catch _ {
    panic("some of the sequences cost more than all of them")
  }

  spec fresh = afresh.instructions
  prove every at in 0..fresh.size {
    meaning.may_follow(fresh[at], fresh[..at], chosen, afresh.slots_used)
  }

  for at, edit instruction in afresh.instructions {
    invariant afresh.instructions.size == fresh.size
    invariant is_renumbered(fresh[..at], indexes, afresh.instructions[..at])
    invariant every i in at..fresh.size { afresh.instructions[i] == fresh[i] }

    if instruction is :finish(place) { instruction = :finish(indexes[place]) }
  }

  proof {
    @goes_on_afresh(fresh, indexes, chosen, afresh.instructions, afresh.slots_used)
    costs_the_same(fresh, indexes, afresh.instructions, @costs)
    log2_grows(chosen.size, @sequences.size)
  }

  afresh
}

// The claims call this too, since a proof can't tell that two calls of `plan` pass the same
// function.
fn Progress.fresh_plan(self, sequences: [List<Mark>]) -> Plan<Mark> fails CostOverflow {
  claim if succeeds {
    weighs_least(result, sequences, @slots, @costs, cost_of_mark)
  }

  plan(sequences, @slots, @costs, cost_of_mark)
}

// Returns the stops that a plan makes for the sequences that are left, from its instruction `first`
// on, less its saves in slots that are no longer allowed. `past` is what came before that plan.
fn Progress.route_of(
  self,
  instructions: [Instruction<Mark>],
  first: Size,
  past: ProofOnly<List<meaning.Round<Mark>>>,
) -> List<Stop> {
  proved require first <= instructions.size, meaning.can_carry_out(instructions, past, @sequences)
  proved require meaning.names_slots_below(meaning.log2(@sequences.size), instructions)
  claim never panics
  claim every stop in result { @is_stop(stop) }
  claim every index in 0..@sequences.size {
    result.count(stop => stop.finishes(index))
      == if @is_left[index] { meaning.times_finished(index, instructions[first..]) } else { 0 }
  }

  // This goes backward, and keeps each state that a later stop depends on.
  var live: Opening? = none, slots = Map<Size, Opening>(), route = List<Stop>()
  for at in reverse first..instructions.size {
    invariant if live is some(opening) { @is_in_place(opening, :live, past, instructions[..at]) }
    invariant every slot: Size {
      if slots.get(slot) is some(opening) {
        @is_in_place(opening, :slot(slot), past, instructions[..at])
      }
    }

    invariant every stop in route { @is_stop(stop) }
    invariant every index in 0..@sequences.size {
      route.count(stop => stop.finishes(index))
        == if @is_left[index] { meaning.times_finished(index, instructions[at..]) } else { 0 }
    }

    proof may_come_at(at, instructions, past, @sequences)
    match instructions[at] {
      :restart => live = none
      :run(_) => if edit live is some(opening) { opening.length -= 1 }
      :save(slot) => if slots.swap_remove(slot) is some(opening) {
        if slot < @slots { route.push(Stop { opening, slot }) }
        live = copy opening
      }
      :restore(slot) => if live.take() is some(opening) { slots[slot] = opening }
      :finish(sequence) => if @is_left[sequence] {
        route.push(Stop { opening: @end_of(sequence), slot: none })
        live = @end_of(sequence)
      }
    }
  }

  route.reverse()
  route
}

fn Progress.end_of(self, sequence: Size) -> Opening {
  Opening { sequence, length: @sequences[sequence].size }
}

fn Progress.steps_to(self, stop: Stop) -> [Mark] {
  proved require @has_opening(stop.opening)
  claim never panics
  claim result == @target(stop)

  @sequences[stop.opening.sequence][..stop.opening.length]
}

// Finds the cheapest way to each stop in turn, and skips a save whose slot already has its state.
// No steps are copied here, since that would take longer than the rest of a report.
fn Progress.follow(self, route: [Stop]) -> List<Leg> {
  proved require @is_plannable(), @is_route(route)
  claim never panics
  claim terminates
  claim @is_finished_along(result)

  var live: [Mark]? = none, slots = Map<Size, [Mark]>()
  if @states.live is some(steps) { live = steps[..] }
  for slot, steps in @states.slots { slots[slot] = steps[..] }

  var legs = List<Leg>()
  prove every slot: Size { slots.get(slot) == @states.slots.get(slot) }
  for at, stop in route {
    invariant @can_take(legs) and @are_at(legs, live, slots)
    invariant every index in 0..@sequences.size {
      legs.count(leg => leg.stop.finishes(index)) == route[..at].count(each => each.finishes(index))
    }

    target = @steps_to(stop)
    if stop.slot is some(slot) and slots.get(slot) == target { continue }

    leg = @cheapest_leg(stop, live, slots)
    proof @takes_one_more(legs, leg)
    legs.push(leg)
    live = target
    if stop.slot is some(slot) { slots[slot] = target }
  }

  legs
}

fn Progress.cheapest_leg(self, stop: Stop, live: [Mark]?, slots: Map<Size, [Mark]>) -> Leg {
  proved require @is_plannable(), @is_stop(stop)
  claim never panics
  claim terminates
  claim result.stop == stop and result.applied <= stop.opening.length
  claim match result.start {
    :from_live => live is some(steps) and steps == @target(stop)[..result.applied]
    :from_restart => result.applied == 0
    :from_slot(slot) => slots.get(slot) is some(steps) and steps == @target(stop)[..result.applied]
  }

  target = @steps_to(stop)
  without_snapshot = if live is some(steps) and opens_with(target, steps) {
    Leg { start: :from_live, applied: steps.size, stop }
  } else {
    Leg { start: :from_restart, applied: 0, stop }
  }

  Leg { start, applied, .. } = without_snapshot
  (slot, length) = latest_snapshot(target, slots) else return without_snapshot
  if length < applied { return without_snapshot }

  proof @steps_fit(stop, applied, length)

  // A restore that only breaks even is taken if it spares a step.
  spared = i128(@cost_of_start(start)) + @cost_of_runs(target[applied..length])
  if @costs.restore < spared or (@costs.restore == spared and length > applied) {
    Leg { start: :from_slot(slot), applied: length, stop }
  } else {
    without_snapshot
  }
}

// Returns the slot that's furthest along the way to a state, and how many steps it has applied.
fn latest_snapshot(target: [Mark], slots: Map<Size, [Mark]>) -> (Size, Size)? {
  claim never panics
  claim terminates
  claim if result is some((slot, length)) {
    slots.get(slot) is some(steps) and steps.size == length and steps.is_prefix_of(target)
  }

  // Testing a snapshot that's on the way reads all of its steps, so this does that only once.
  var snapshots = slots.entry_list()
  snapshots.sort_by(snapshot => -snapshot.value.size)
  latest = try snapshots.first_where(snapshot => opens_with(target, snapshot.value))
  (latest.key, latest.value.size)
}

fn Progress.cost_of_start(self, start: Start) -> Cost {
  match start {
    :from_live => 0
    :from_restart => @costs.restart
    :from_slot(_) => @costs.restore
  }
}

fn Progress.cost_of_runs(self, steps: [Mark]) -> Cost {
  proved require steps.sum(step => step.cost) <= Int.max_value()
  claim never panics
  claim result == steps.sum(step => step.cost)

  steps.sum(step => step.cost)
}

// Returns the cost, the steps that are run and the saves. Each settles a tie in those before it.
fn Progress.score(self, legs: [Leg]) -> (i128, i128, i128) {
  proved require @is_plannable(), @can_take(legs)
  claim never panics

  var cost: i128 = 0, runs: i128 = 0, saves: i128 = 0
  for leg in legs {
    steps = @steps_to(leg.stop)[leg.applied..]
    cost += i128(@cost_of_start(leg.start)) + @cost_of_runs(steps)
    runs += steps.size
    if leg.stop.slot is not none {
      cost += @costs.save
      saves += 1
    }
  }

  (cost, runs, saves)
}

fn Progress.write(self, legs: [Leg]) -> List<Instruction<Mark>> {
  proved require @is_finished_along(legs)
  claim never panics
  claim @is_finished_by(result)

  var out = List<Instruction<Mark>>()
  for done, leg in legs {
    // The instructions so far are sound, and leave the same states as the legs so far.
    invariant @has_written(out, legs[..done], @steps_at(:live, legs[..done]))

    spec before = out
    match leg.start {
      :from_live => {}
      :from_restart => out.push(:restart)
      :from_slot(slot) => out.push(:restore(slot))
    }

    proof @writes_start(before, out, legs[..done], leg)
    steps = @steps_to(leg.stop)
    for at in leg.applied..steps.size {
      proof @writes_run(out, legs[..done], leg.stop, at)
      out.push(:run(steps[at]))
    }

    Stop { opening, slot } = leg.stop
    last: Instruction<Mark> = if slot is some(number) {
      :save(number)
    } else {
      :finish(opening.sequence)
    }

    proof @writes_stop(out, last, legs[..done], leg)
    out.push(last)
  }

  out
}

// Unlike a first plan, these may restore a slot that they never save in.
fn count_named_slots(instructions: [Instruction<Mark>]) -> Size {
  proved require meaning.names_slots_below(1 << 56, instructions)
  claim never panics
  claim meaning.names_slots_below(result, instructions)
  claim result == 0 or not meaning.names_slots_below(result - 1, instructions)

  var count: Size = 0
  for instruction in instructions {
    if instruction is :save(slot) | :restore(slot) { count = max(count, slot + 1) }
  }

  count
}
