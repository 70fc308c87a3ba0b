// Follows a route from the states that the user has, in one *leg* for each stop. The legs can then
// be scored, and written out as instructions.

part of snapwalk

// How to get to a stop: from a state that has some of its steps applied, by running the others.
data Leg { start: Start, applied: Size, stop: Stop }
type Start = from_live | from_restart | from_slot(Size)

// What legs are judged by. A later field only settles a tie in the earlier ones.
data Score { cost: i128 = 0, runs: i128 = 0, saves: i128 = 0 }
Score is Ordered

fn Progress.steps_to(self, stop: Stop) -> [Mark] {
  proved require @has_opening(stop.opening)
  claim never panics
  claim result == @target(stop)

  @sequences[stop.opening.sequence][..stop.opening.length]
}

// Finds the cheapest way to each stop in turn, and skips a save whose slot already has its state.
// No steps are copied here, since that would take longer than the rest of a report.
fn Progress.follow(self, route: [Stop]) -> List<Leg> {
  proved require @is_plannable(), @is_route(route)
  claim never panics
  claim terminates
  claim @is_finished_along(result)

  var live: [Mark]? = none, slots = Map<Size, [Mark]>()
  if @states.live is some(steps) { live = steps[..] }
  for slot, steps in @states.slots { slots[slot] = steps[..] }

  var legs = List<Leg>()
  prove every slot: Size { slots.get(slot) == @states.slots.get(slot) }
  for at, stop in route {
    invariant @can_take(legs) and @are_at(legs, live, slots)
    invariant every index in 0..@sequences.size {
      legs.count(leg => leg.stop.finishes(index)) == route[..at].count(each => each.finishes(index))
    }

    target = @steps_to(stop)
    if stop.slot is some(slot) and slots.get(slot) == target { continue }

    leg = @cheapest_leg(stop, live, slots)
    proof @takes_one_more(legs, leg)
    legs.push(leg)
    live = target
    if stop.slot is some(slot) { slots[slot] = target }
  }

  legs
}

fn Progress.cheapest_leg(self, stop: Stop, live: [Mark]?, slots: Map<Size, [Mark]>) -> Leg {
  proved require @is_plannable(), @is_stop(stop)
  claim never panics
  claim terminates
  claim result.stop == stop and result.applied <= stop.opening.length
  claim match result.start {
    :from_live => live is some(steps) and steps == @target(stop)[..result.applied]
    :from_restart => result.applied == 0
    :from_slot(slot) => slots.get(slot) is some(steps) and steps == @target(stop)[..result.applied]
  }

  target = @steps_to(stop)
  without_snapshot = if live is some(steps) and opens_with(target, steps) {
    Leg { start: :from_live, applied: steps.size, stop }
  } else {
    Leg { start: :from_restart, applied: 0, stop }
  }

  Leg { start, applied, .. } = without_snapshot
  (slot, length) = latest_snapshot(target, slots) else return without_snapshot
  if length < applied { return without_snapshot }

  proof @steps_fit(stop, applied, length)

  // A restore that only breaks even is taken if it spares a step.
  spared = i128(@cost_of_start(start)) + cost_of_runs(target[applied..length])
  if @costs.restore < spared or (@costs.restore == spared and length > applied) {
    Leg { start: :from_slot(slot), applied: length, stop }
  } else {
    without_snapshot
  }
}

// Returns the slot that's furthest along the way to a state, and how many steps it has applied.
fn latest_snapshot(target: [Mark], slots: Map<Size, [Mark]>) -> (Size, Size)? {
  claim never panics
  claim terminates
  claim if result is some((slot, length)) {
    slots.get(slot) is some(steps) and steps.size == length and steps.is_prefix_of(target)
  }

  // Testing a snapshot that's on the way reads all of its steps, so this does that only once.
  var snapshots = slots.entry_list()
  snapshots.sort_by(snapshot => -snapshot.value.size)
  latest = try snapshots.first_where(snapshot => opens_with(target, snapshot.value))
  (latest.key, latest.value.size)
}

fn Progress.cost_of_start(self, start: Start) -> Cost {
  match start {
    :from_live => 0
    :from_restart => @costs.restart
    :from_slot(_) => @costs.restore
  }
}

fn cost_of_runs(steps: [Mark]) -> Cost {
  proved require steps.sum(step => step.cost) <= Int.max_value()
  claim never panics
  claim result == steps.sum(step => step.cost)

  steps.sum(step => step.cost)
}

fn Progress.score(self, legs: [Leg]) -> Score {
  proved require @is_plannable(), @can_take(legs)
  claim never panics

  var score = Score {}
  for leg in legs {
    steps = @steps_to(leg.stop)[leg.applied..]
    score.cost += i128(@cost_of_start(leg.start)) + cost_of_runs(steps)
    score.runs += steps.size
    if leg.stop.slot is not none {
      score.cost += @costs.save
      score.saves += 1
    }
  }

  score
}

fn Progress.write(self, legs: [Leg]) -> List<Instruction<Mark>> {
  proved require @is_finished_along(legs)
  claim never panics
  claim @is_finished_by(result)

  var out = List<Instruction<Mark>>()
  for done, leg in legs {
    // The instructions so far are sound, and leave the same states as the legs so far.
    invariant @has_written(out, legs[..done], @steps_at(:live, legs[..done]))

    spec before = out
    match leg.start {
      :from_live => {}
      :from_restart => out.push(:restart)
      :from_slot(slot) => out.push(:restore(slot))
    }

    proof @writes_start(before, out, legs[..done], leg)
    steps = @steps_to(leg.stop)
    for at in leg.applied..steps.size {
      proof @writes_run(out, legs[..done], leg.stop, at)
      out.push(:run(steps[at]))
    }

    Stop { opening, slot } = leg.stop
    last: Instruction<Mark> = if slot is some(number) {
      :save(number)
    } else {
      :finish(opening.sequence)
    }

    proof @writes_stop(out, last, legs[..done], leg)
    out.push(last)
  }

  out
}
