// Compares plans with the cheapest there are, which a search of every list of instructions finds.
import random
import snapwalk { Costs }
import ./worlds { Step, World }

// A state is its position in the list of openings. `finished` has a bit for each sequence.
data Position { live: Int, held: List<Int>, finished: u64 }

// This is Dijkstra's search, where a move is any one instruction.
fn least_cost(world: World) -> Int {
  states = [List<Step>()] + world.openings().keys()
  next_states = states.map(state => states.filter_map(next => {
    if next.size != state.size + 1 or next[..state.size] != state { return none }
    (try states.find(next), next[state.size].cost)
  }))

  ends = states.map(state => {
    var bits: u64 = 0
    for index, sequence in world.sequences {
      if sequence == state { bits |= u64(1) << index }
    }

    bits
  })

  var queue = Heap<(Int, Position)>(), seen = Set<Position>()
  queue.push((world.costs.restart, Position { live: 0, held: [], finished: ends[0] }), is_cheaper)
  while queue.pop(is_cheaper) is some((cost, at)) {
    if at.finished == (u64(1) << world.sequences.size) - 1 { return cost }
    if not seen.add(at) { continue }

    var moves = next_states[at.live] + [(0, world.costs.restart)]
    for snapshot in at.held { moves.push((snapshot, world.costs.restore)) }
    for (live, price) in moves {
      queue.push(
        (cost + price, Position { ..at, live, finished: at.finished | ends[live] }),
        is_cheaper,
      )
    }

    for slot in 0..min(at.held.size + 1, world.slots) {
      var held = at.held
      if slot < held.size { held[slot] = at.live } else { held.push(at.live) }
      queue.push((cost + world.costs.save, Position { ..at, held: held.sorted() }), is_cheaper)
    }
  }

  panic("separate runs always finish")
}

fn is_cheaper(a: (Int, Position), b: (Int, Position)) -> Bool { a.0 < b.0 }

// Grows a tree by splitting a leaf in two, or now and then by adding a branch to an older fork.
fn random_world(seed: Int, size: Size, slots: Size) -> World {
  var rng = random.new(u64(seed))
  var sequences: List<List<Step>> = [[Step { name: 0, cost: rng.below(20) }]]
  for name in 1..size {
    at = rng.below(sequences.size)
    var sequence = sequences[at]
    if rng.below(5) == 0 {
      sequence.truncate(rng.below(sequence.size))
    } else {
      sequences[at].push(Step { name: -name, cost: rng.below(20) })
    }

    sequences.push(sequence + [Step { name, cost: rng.below(20) }])
  }

  costs = Costs { save: rng.below(15), restore: rng.below(10), restart: rng.below(10) }
  World { sequences, slots, costs }
}

test "if saving is free, the plan is the cheapest" {
  var world = random_world(each(0..60), 7, each(0, 1))
  world.costs.save = 0
  expect world.plan().cost == least_cost(world)
}

test "with enough slots, the plan is the cheapest" {
  world = random_world(each(0..60), 6, 2)
  expect world.plan().cost == least_cost(world)
}

test "two slots are shared out in the cheapest way on a tree that could use three" {
  set_time_limit(120s)
  var rng = random.new(u64(each(0..3)))
  prices = List.filled_by(16, _ => rng.below(20))
  sequences = List.filled_by(8, leaf => List.filled_by(3, level => {
    name = (8 + leaf) >> (2 - level)
    Step { name, cost: prices[name] }
  }))

  world = World { sequences, slots: 2, costs: Costs { save: 3, restore: 1, restart: 9 } }
  expect world.plan().cost == least_cost(world)
}

// The planner finishes one branch before it starts the next, and that isn't always best.
test "with one slot and a price on saving, the plan is within 2% of the cheapest" {
  set_time_limit(120s)
  for seed in 0..100 {
    world = random_world(seed, 9, 1)
    least = least_cost(world)
    expect least <= world.plan().cost <= least * 102 / 100
  }
}
