// Plans the sequences that are left, from the states that the user still has.

part of snapwalk

// Returns the plan for the best of the routes, once `completed` instructions of the old one are
// done.
fn Progress.plan_rest(self, old_plan: [Instruction<Mark>], completed: Size) -> Plan<Mark> {
  spec earlier = @past[..@past.size - 1]
  proved require @is_plannable(), @past.size > 0, completed <= old_plan.size
  proved require meaning.can_carry_out(old_plan, earlier, @sequences)
  proved require meaning.names_slots_below(meaning.log2(@sequences.size), old_plan)
  proved require @finishes_left(old_plan[completed..])
  claim never panics
  claim terminates
  claim @is_plan_for_rest(result)
  claim @fresh_plan(meaning.sequences_left(@sequences, @past)) returns _
  claim result.cost <= @fresh_plan(meaning.sequences_left(@sequences, @past)).cost

  left = @left()
  afresh = @plan_chosen(left)

  // Each route is there for one of the limits on cost, since following a route costs no more than
  // the plan that it's taken from, if that still works. `live_first` takes the most memory to make,
  // so it's made before the others are held.
  live_first = @live_state_first(left)
  as_before = @route_of(old_plan, completed, proof_only(earlier))
  as_afresh = @route_of(afresh.instructions, 0, @past)
  in_turn = @one_by_one(left)

  // The old plan's route is first, so that it wins a tie.
  best = @follow_best([as_before, as_afresh, in_turn, live_first])
  instructions = @write(best)
  if check.cost_within(afresh.cost, instructions, @costs, cost_of_mark) is some(cost) {
    slots_used = count_slots(instructions)
    Plan { instructions, cost, separate_cost: afresh.separate_cost, slots_used }
  } else {
    // The fresh plan's own route should never let this happen, but that isn't proved. So the proof
    // that going on costs no more than a fresh plan rests on falling back to it.
    afresh
  }
}

// Returns the legs of the first route with the best score. A route that's none is left out.
fn Progress.follow_best(self, take routes: List<List<Stop>?>) -> List<Leg> {
  proved require @is_plannable(), routes.first() is some(some(_))
  proved require every route in routes {
    if route is some(stops) { @is_route(stops) }
  }

  claim never panics
  claim terminates
  claim @is_finished_along(result)

  var best = List<Leg>(), best_score: Score? = none
  for at, route in take routes {
    invariant if at > 0 { @is_finished_along(best) } else { best_score is none }

    legs = @follow(route else continue)
    score = @score(legs)
    if best_score is some(least) and least <= score { continue }
    best = legs
    best_score = score
  }

  best
}
