// Compares plans with the cheapest there are, which a search of every list of instructions finds.
import random
import snapwalk { Costs, Instruction }
import ./rigs { play }
import ./worlds { Score, Step, World }

// A state is its position in the list of openings. `finished` has a bit for each sequence.
data Position { live: Int, held: List<Int>, finished: u64 }

fn Score.plus(self, other: Score) -> Score {
  Score { cost: @cost + other.cost, runs: @runs + other.runs, saves: @saves + other.saves }
}

// Plays a plan, which has to finish each sequence once, and scores it.
fn score_of(instructions: [Instruction<Step>], world: World) -> Score {
  expect play(instructions, world).finished.sorted() == world.indexes()
  world.score(instructions)
}

// This is Dijkstra's search, where a move is any one instruction.
fn best_score(world: World) -> Score {
  states = [List<Step>()] + world.openings().keys()
  next_states = states.map(state => states.filter_map(next => {
    if next.size != state.size + 1 or next[..state.size] != state { return none }
    (try states.find(next), Score { cost: next[state.size].cost, runs: 1 })
  }))

  ends = states.map(state => {
    var bits: u64 = 0
    for index, sequence in world.sequences {
      if sequence == state { bits |= u64(1) << index }
    }

    bits
  })

  restart = Score { cost: world.costs.restart }
  restore = Score { cost: world.costs.restore }
  save = Score { cost: world.costs.save, saves: 1 }

  var queue = Heap<(Score, Position)>(), seen = Set<Position>()
  queue.push((restart, Position { live: 0, held: [], finished: ends[0] }), is_better)
  while queue.pop(is_better) is some((score, at)) {
    if at.finished == (u64(1) << world.sequences.size) - 1 { return score }
    if not seen.add(at) { continue }

    var moves = next_states[at.live] + [(0, restart)]
    for snapshot in at.held { moves.push((snapshot, restore)) }
    for (live, price) in moves {
      next = Position { ..at, live, finished: at.finished | ends[live] }
      queue.push((score.plus(price), next), is_better)
    }

    for slot in 0..min(at.held.size + 1, world.slots) {
      var held = at.held
      if slot < held.size { held[slot] = at.live } else { held.push(at.live) }
      queue.push((score.plus(save), Position { ..at, held: held.sorted() }), is_better)
    }
  }

  panic("separate runs always finish")
}

fn is_better(a: (Score, Position), b: (Score, Position)) -> Bool { a.0 < b.0 }

fn least_cost(world: World) -> Int { best_score(world).cost }

// Grows a tree by splitting a leaf in two, or now and then by adding a branch to an older fork.
fn random_world(seed: Int, size: Size, slots: Size) -> World {
  var rng = random.new(u64(seed))
  var sequences: List<List<Step>> = [[Step { name: 0, cost: rng.below(20) }]]
  for name in 1..size {
    at = rng.below(sequences.size)
    var sequence = sequences[at]
    if rng.below(5) == 0 {
      sequence.truncate(rng.below(sequence.size))
    } else {
      sequences[at].push(Step { name: -name, cost: rng.below(20) })
    }

    sequences.push(sequence + [Step { name, cost: rng.below(20) }])
  }

  costs = Costs { save: rng.below(15), restore: rng.below(10), restart: rng.below(10) }
  World { sequences, slots, costs }
}

test "if saving is free, the plan is the cheapest" {
  var world = random_world(each(0..60), 7, each(0, 1))
  world.costs.save = 0
  expect world.plan().cost == least_cost(world)
}

test "with enough slots, the plan is the cheapest" {
  world = random_world(each(0..60), 6, 2)
  expect world.plan().cost == least_cost(world)
}

test "two slots are shared out in the cheapest way on a tree that could use three" {
  set_time_limit(120s)
  var rng = random.new(u64(each(0..3)))
  prices = List.filled_by(16, _ => rng.below(20))
  sequences = List.filled_by(8, leaf => List.filled_by(3, level => {
    name = (8 + leaf) >> (2 - level)
    Step { name, cost: prices[name] }
  }))

  world = World { sequences, slots: 2, costs: Costs { save: 3, restore: 1, restart: 9 } }
  expect world.plan().cost == least_cost(world)
}

// The planner finishes one branch before it starts the next, and that isn't always best. Random
// trees seldom show it, so the three tests after this one have trees that are made to.
test "with one slot and a price on saving, plans for random trees are within 2% of the cheapest" {
  set_time_limit(120s)
  for seed in 0..100 {
    world = random_world(seed, 9, 1)
    least = least_cost(world)
    expect least <= world.plan().cost <= least * 102 / 100
  }
}

// Sequences that part just after this opening, each by a step that's free.
fn fan(opening: [Step], count: Size) -> List<List<Step>> {
  List.filled_by(count, name => opening + [Step { name: -1 - name, cost: 0 }])
}

// After a shared step come several branches. Each has some quick ends of its own, and then a step
// that some more sequences share. The other steps are free.
fn combs(
  branches: Size,
  quick_ends: Size,
  teeth: Size,
  first_cost: Int,
  second_cost: Int,
) -> List<List<Step>> {
  var sequences = List<List<Step>>()
  for name in 0..branches {
    start: List<Step> = [Step { name: 0, cost: first_cost }, Step { name, cost: 0 }]
    sequences.append(fan(start, quick_ends))
    sequences.append(fan(start + [Step { name: 0, cost: second_cost }], teeth))
  }

  sequences
}

// Plays a plan that finishes the sequences in this order, each from the latest snapshot on its way.
// After running a step, it saves if `slot_for` gives a slot for the sequence and the steps so far.
fn cost_by_hand(world: World, order: [Size], slot_for: fn([Step], Size) -> Size?) -> Int {
  var instructions = List<Instruction<Step>>(), held = Map<Size, List<Step>>()
  for index in order {
    sequence = world.sequences[index]
    var way_back: Instruction<Step> = :restart, applied = 0
    for slot, steps in held {
      if steps.size > applied and sequence.first_items(steps.size) == steps {
        way_back = :restore(slot)
        applied = steps.size
      }
    }

    instructions.push(way_back)
    for at in applied..sequence.size {
      instructions.push(:run(sequence[at]))
      if slot_for(sequence, at + 1) is some(slot) {
        instructions.push(:save(slot))
        held[slot] = copy sequence[..at + 1]
      }
    }

    instructions.push(:finish(index))
  }

  score_of(instructions, world).cost
}

// One snapshot serves the quick ends of every branch, and then each branch is run again.
fn cost_of_quick_ends_first(world: World) -> Int {
  order = world.indexes().sorted_by(index => world.sequences[index].size)
  cost_by_hand(world, order, (sequence, length) => match (length, sequence.size) {
    (1, 3) | (3, 4) => 0
    else => none
  })
}

// README.md quotes figures from the next three tests, so change it if the planner gets better.
test "six sequences can cost 9% more than the cheapest plan" {
  costs = Costs { save: 10, restore: 0, restart: 4 }
  world = World { sequences: combs(2, 1, 2, 6, 30), slots: 1, costs }
  expect world.plan().cost == 120 and least_cost(world) == 110
}

test "larger trees of that shape can cost 46% and 91% more than plans that are made by hand" {
  costs = Costs { save: 10, restore: 0 }
  large = World { sequences: combs(40, 1, 40, 10, 1), slots: 1, costs }
  expect large.plan().cost == 1240 and cost_of_quick_ends_first(large) == 850

  larger = World {
    sequences: combs(40, 100, 200, 1, 1),
    slots: 1,
    costs: Costs { ..costs, save: 100 },
  }

  expect larger.plan().cost == 8002 and cost_of_quick_ends_first(larger) == 4180
}

// The plan by hand completes one branch at a time, as the planner does. But where one snapshot
// serves two forks in a row, the planner loses sight of any that's above it.
test "with two slots, overlooking an earlier snapshot can cost 17% more" {
  var sequences = List<List<Step>>()
  for name in 0..10 {
    upper: List<Step> = [Step { name: 0, cost: 9 }, Step { name, cost: 1 }]
    lower = upper + [Step { name: 0, cost: 0 }]
    sequences.append(fan(upper, 20) + fan(lower, 20))
    for side in 0..2 {
      sequences.append(fan(lower + [Step { name: side, cost: 1 }], 20))
    }
  }

  world = World { sequences, slots: 2, costs: Costs { save: 10, restore: 0 } }
  by_hand = cost_by_hand(
    world,
    world.indexes(),
    (sequence, length) => match (length, sequence.size) {
      (1, _) => 0
      (2, 3) | (4, 5) => 1
      else => none
    },
  )

  expect world.plan().cost == 420 and by_hand == 359
}

// Ties are rare among varied prices, so these are all 0, 1 or 2.
fn world_of_ties(seed: Int, size: Size, slots: Size) -> World {
  var world = random_world(seed, size, slots)
  for edit sequence in world.sequences {
    for edit step in sequence { step.cost %= 1 + seed % 3 }
  }

  Costs { save, restore, restart } = world.costs
  world.costs = Costs { save: save % 2, restore: restore % 2, restart: restart % 2 }
  world
}

test "of the cheapest plans, it's one with the fewest steps, and then the fewest saves" {
  set_time_limit(120s)
  world = world_of_ties(each(0..60), 6, each(0, 1, 2))
  expect score_of(world.plan().instructions, world) == best_score(world)
}
