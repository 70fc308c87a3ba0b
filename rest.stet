// Plans the sequences that are left, from the states that the user still has.

part of snapwalk

// Follows four routes, and returns the best plan. Each is there for one of the limits on cost,
// since following a route costs no more than the plan that it's taken from, if that still works.
fn Progress.plan_rest(self, old_plan: [Instruction<Mark>], completed: Size) -> Plan<Mark> {
  spec earlier = @past[..@past.size - 1]
  proved require @is_plannable(), @past.size > 0, completed <= old_plan.size
  proved require meaning.can_carry_out(old_plan, earlier, @sequences)
  proved require meaning.names_slots_below(meaning.log2(@sequences.size), old_plan)
  proved require @finishes_left(old_plan[completed..])
  claim never panics
  claim terminates
  claim @is_plan_for_rest(result)
  claim @fresh_plan(meaning.sequences_left(@sequences, @past)) returns _
  claim result.cost <= @fresh_plan(meaning.sequences_left(@sequences, @past)).cost

  left = @left()
  afresh = @plan_chosen(left)
  prove @chosen(left) == meaning.sequences_left(@sequences, @past)
  one_by_one = left.map(index => Stop { opening: @end_of(index), slot: none })
  prove every index in 0..@sequences.size {
    one_by_one.count(stop => stop.finishes(index)) == left.count(each => each == index)
  }

  var routes: List<List<Stop>> = [@route_of(afresh.instructions, 0, @past), one_by_one]
  if @live_state_first(left) is some(route) { routes.push(route) }

  // The old plan's route is first, so that it wins a tie.
  var best = @follow(@route_of(old_plan, completed, proof_only(earlier))), best_score = @score(best)
  for route in routes {
    legs = @follow(route)
    score = @score(legs)
    if score < best_score {
      best = legs
      best_score = score
    }
  }

  // The plan made afresh is there to be had, so the limit that it sets doesn't rest on the routes.
  instructions = @write(best)
  cost = check.cost_within(afresh.cost, instructions, @costs, cost_of_mark) else return afresh
  slots_used = count_named_slots(instructions)
  Plan { instructions, cost, separate_cost: afresh.separate_cost, slots_used }
}

// Unlike a first plan, these may restore a slot that they never save in.
fn count_named_slots(instructions: [Instruction<Mark>]) -> Size {
  proved require meaning.names_slots_below(1 << 56, instructions)
  claim never panics
  claim meaning.names_slots_below(result, instructions)
  claim result == 0 or not meaning.names_slots_below(result - 1, instructions)

  var count: Size = 0
  for instruction in instructions {
    if instruction is :save(slot) | :restore(slot) { count = max(count, slot + 1) }
  }

  count
}
