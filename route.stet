// Plans the sequences that are left, from the states that the user still has.
//
// A *route* is a list of stops, at each of which a state is saved or a sequence is finished. It
// doesn't say how to get from one to the next, so it can be followed whatever has been lost.

part of snapwalk

// The state after the first `length` steps of a sequence.
data Opening { sequence: Size, length: Size }

type Stop = save(Size, Opening) | finish(Size)

// What a plan is judged by. A later field only settles a tie in the earlier ones.
data Score { cost: Cost, runs: Size, saves: Size }
Score is Ordered

// Follows a few routes, and returns the best plan. Each route is there for one of the limits on
// cost, since following it costs no more than the plan that it's taken from.
fn Walk.plan_rest(self, old_rest: [Instruction<Step>]) -> Plan<Step> {
  everyone: List<Size> = List.filled_by(@sequences.size, i => i)
  left = everyone.filter(index => @is_left[index])
  var best = plan_afresh(left, @sequences, @slots, @costs, @run_cost)

  // The old plan's route is last, so that it wins a tie.
  one_by_one = left.map(index => Stop.finish(index))
  for route in [one_by_one, @route_of(best.instructions), @route_of(old_rest)] {
    instructions = @follow(route)
    cost = check.cost_within(best.cost, instructions, @costs, @run_cost) else continue
    if score(cost, instructions) <= score(best.cost, best.instructions) {
      slots_used = count_named_slots(instructions)
      best = Plan { instructions, cost, separate_cost: best.separate_cost, slots_used }
    }
  }

  best
}

// Plans some of the sequences as if there were no others, but under their own numbers.
fn plan_afresh<Step: Key + Copy + Owned>(
  left: [Size],
  sequences: [List<Step>],
  slots: Size,
  costs: Costs,
  run_cost: pure fn(Step) -> Cost uses nothing,
) -> Plan<Step> {
  var afresh = plan(left.map(index => sequences[index]), slots, costs, run_cost) catch _ {
    panic("some of the sequences cost more than all of them")
  }

  for edit instruction in afresh.instructions {
    if instruction is :finish(place) { instruction = :finish(left[place]) }
  }

  afresh
}

// Returns the stops that these instructions make for the sequences that are left.
fn Walk.route_of(self, instructions: [Instruction<Step>]) -> List<Stop> {
  // This goes backward, and keeps each state that a later stop depends on.
  var live: Opening? = none, slots = Map<Size, Opening>(), route = List<Stop>()
  for instruction in reverse instructions {
    match instruction {
      :restart => live = none
      :run(_) => if edit live is some(opening) { opening.length -= 1 }
      :save(slot) => if slots.swap_remove(slot) is some(opening) {
        route.push(:save(slot, opening))
        live = copy opening
      }
      :restore(slot) => if live.take() is some(opening) { slots[slot] = opening }
      :finish(sequence) => if @is_left[sequence] {
        route.push(:finish(sequence))
        live = Opening { sequence, length: @sequences[sequence].size }
      }
    }
  }

  route.reverse()
  route
}

// Writes the instructions for a route, and gets to each stop in the cheapest way.
fn Walk.follow(self, route: [Stop]) -> List<Instruction<Step>> {
  // These are slices, since copying a state at each stop would take longer than all the rest.
  var live: [Step]? = none, slots = Map<Size, [Step]>()
  if @states.live is some(steps) { live = steps[..] }
  for slot, steps in @states.slots { slots[slot] = steps[..] }

  var out = List<Instruction<Step>>()
  for stop in route {
    match stop {
      :save(slot, opening) => {
        target = @sequences[opening.sequence][..opening.length]
        if slots.get(slot) == target { continue }
        @go_to(target, live, slots, edit out)
        out.push(:save(slot))
        live = target
        slots[slot] = target
      }
      :finish(sequence) => {
        target = @sequences[sequence][..]
        @go_to(target, live, slots, edit out)
        out.push(:finish(sequence))
        live = target
      }
    }
  }

  out
}

// Writes the instructions that leave exactly these steps applied to the live state.
fn Walk.go_to(
  self,
  target: [Step],
  live: [Step]?,
  slots: Map<Size, [Step]>,
  edit out: List<Instruction<Step>>,
) {
  // The live state beats a restart, and a snapshot has to beat the better of those.
  var way_back: Instruction<Step>? = :restart, price = @costs.restart, applied = 0
  if live is some(steps) and opens_with(target, steps) {
    way_back = none
    price = 0
    applied = steps.size
  }

  if latest_snapshot(target, slots) is some((slot, length)) and length >= applied {
    spared = price + target[applied..length].sum(step => @run_cost(step))
    if @costs.restore < spared or (@costs.restore == spared and length > applied) {
      way_back = :restore(slot)
      applied = length
    }
  }

  if way_back is some(instruction) { out.push(instruction) }
  for step in target[applied..] { out.push(:run(step)) }
}

// Returns the slot that's furthest along the way to a state, and how many steps it has applied.
fn latest_snapshot<Step: Key + Copy + Owned>(
  target: [Step],
  slots: Map<Size, [Step]>,
) -> (Size, Size)? {
  var latest: (Size, Size)? = none
  for slot, steps in slots {
    if latest is some((_, length)) and length >= steps.size { continue }
    if opens_with(target, steps) { latest = (slot, steps.size) }
  }

  latest
}

fn score<Step: Owned>(cost: Cost, instructions: [Instruction<Step>]) -> Score {
  runs = instructions.count(instruction => instruction is :run(_))
  Score { cost, runs, saves: instructions.count(instruction => instruction is :save(_)) }
}

// Unlike a first plan, these may restore a slot that they never save in.
fn count_named_slots<Step: Owned>(instructions: [Instruction<Step>]) -> Size {
  var count: Size = 0
  for instruction in instructions {
    if instruction is :save(slot) | :restore(slot) { count = max(count, slot + 1) }
  }

  count
}
