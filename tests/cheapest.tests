// Compares plans with the cheapest there are, which a search of every list of instructions finds.
import random
import snapwalk { Costs, Instruction, Plan }
import ./worlds { Step, World }

// A state is its position in the list of openings. `finished` has a bit for each sequence.
data Position { live: Int, held: List<Int>, finished: u64 }

// What a plan is judged by. A later field only settles a tie in the earlier ones.
data Score { cost: Int, runs: Int = 0, saves: Int = 0 }
Score is Ordered

fn Score.plus(self, other: Score) -> Score {
  Score { cost: @cost + other.cost, runs: @runs + other.runs, saves: @saves + other.saves }
}

fn score_of_plan(world: World) -> Score {
  outcome = world.play(world.plan())
  Score { cost: outcome.cost, runs: outcome.runs, saves: outcome.saves }
}

// This is Dijkstra's search, where a move is any one instruction.
fn best_score(world: World) -> Score {
  states = [List<Step>()] + world.openings().keys()
  next_states = states.map(state => states.filter_map(next => {
    if next.size != state.size + 1 or next[..state.size] != state { return none }
    (try states.find(next), Score { cost: next[state.size].cost, runs: 1 })
  }))

  ends = states.map(state => {
    var bits: u64 = 0
    for index, sequence in world.sequences {
      if sequence == state { bits |= u64(1) << index }
    }

    bits
  })

  restart = Score { cost: world.costs.restart }
  restore = Score { cost: world.costs.restore }
  save = Score { cost: world.costs.save, saves: 1 }

  var queue = Heap<(Score, Position)>(), seen = Set<Position>()
  queue.push((restart, Position { live: 0, held: [], finished: ends[0] }), is_better)
  while queue.pop(is_better) is some((score, at)) {
    if at.finished == (u64(1) << world.sequences.size) - 1 { return score }
    if not seen.add(at) { continue }

    var moves = next_states[at.live] + [(0, restart)]
    for snapshot in at.held { moves.push((snapshot, restore)) }
    for (live, price) in moves {
      next = Position { ..at, live, finished: at.finished | ends[live] }
      queue.push((score.plus(price), next), is_better)
    }

    for slot in 0..min(at.held.size + 1, world.slots) {
      var held = at.held
      if slot < held.size { held[slot] = at.live } else { held.push(at.live) }
      queue.push((score.plus(save), Position { ..at, held: held.sorted() }), is_better)
    }
  }

  panic("separate runs always finish")
}

fn is_better(a: (Score, Position), b: (Score, Position)) -> Bool { a.0 < b.0 }

fn least_cost(world: World) -> Int { best_score(world).cost }

// Grows a tree by splitting a leaf in two, or now and then by adding a branch to an older fork.
fn random_world(seed: Int, size: Size, slots: Size) -> World {
  var rng = random.new(u64(seed))
  var sequences: List<List<Step>> = [[Step { name: 0, cost: rng.below(20) }]]
  for name in 1..size {
    at = rng.below(sequences.size)
    var sequence = sequences[at]
    if rng.below(5) == 0 {
      sequence.truncate(rng.below(sequence.size))
    } else {
      sequences[at].push(Step { name: -name, cost: rng.below(20) })
    }

    sequences.push(sequence + [Step { name, cost: rng.below(20) }])
  }

  costs = Costs { save: rng.below(15), restore: rng.below(10), restart: rng.below(10) }
  World { sequences, slots, costs }
}

test "if saving is free, the plan is the cheapest" {
  var world = random_world(each(0..60), 7, each(0, 1))
  world.costs.save = 0
  expect world.plan().cost == least_cost(world)
}

test "with enough slots, the plan is the cheapest" {
  world = random_world(each(0..60), 6, 2)
  expect world.plan().cost == least_cost(world)
}

test "two slots are shared out in the cheapest way on a tree that could use three" {
  set_time_limit(120s)
  var rng = random.new(u64(each(0..3)))
  prices = List.filled_by(16, _ => rng.below(20))
  sequences = List.filled_by(8, leaf => List.filled_by(3, level => {
    name = (8 + leaf) >> (2 - level)
    Step { name, cost: prices[name] }
  }))

  world = World { sequences, slots: 2, costs: Costs { save: 3, restore: 1, restart: 9 } }
  expect world.plan().cost == least_cost(world)
}

// The planner finishes one branch before it starts the next, and that isn't always best. Random
// trees seldom show it, so the two tests after this one have trees that are made to.
test "with one slot and a price on saving, plans for random trees are within 2% of the cheapest" {
  set_time_limit(120s)
  for seed in 0..100 {
    world = random_world(seed, 9, 1)
    least = least_cost(world)
    expect least <= world.plan().cost <= least * 102 / 100
  }
}

// After a shared step come several branches. Each has an end of its own, and then a step that some
// more sequences share. The other steps are free.
fn combs(branches: Size, teeth: Size, first_cost: Int, second_cost: Int) -> List<List<Step>> {
  var sequences = List<List<Step>>()
  for name in 0..branches {
    start: List<Step> = [Step { name: 0, cost: first_cost }, Step { name, cost: 0 }]
    sequences.push(start + [Step { name: 0, cost: 0 }])
    for tooth in 0..teeth {
      sequences.push(start + [Step { name: 1, cost: second_cost }, Step { name: tooth, cost: 0 }])
    }
  }

  sequences
}

// README.md quotes the figures in these two tests, so change it if the planner gets better.
test "six sequences can cost 9% more than the cheapest plan" {
  costs = Costs { save: 10, restore: 0, restart: 4 }
  world = World { sequences: combs(2, 2, 6, 30), slots: 1, costs }
  expect world.plan().cost == 120 and least_cost(world) == 110
}

test "a larger tree of that shape can cost 44% more than a plan that's made by hand" {
  branches = 40
  teeth = 40
  costs = Costs { save: 10, restore: 0 }
  world = World { sequences: combs(branches, teeth, 10, 1), slots: 1, costs }

  // One snapshot serves the first end of every branch, and then each branch is run again.
  var instructions: List<Instruction<Step>> = [:restart, :run(world.sequences[0][0]), :save(0)]
  for branch in 0..branches {
    first = branch * (teeth + 1)
    instructions.push(:restore(0))
    for step in world.sequences[first][1..] { instructions.push(:run(step)) }
    instructions.push(:finish(first))
  }

  for branch in 0..branches {
    first = branch * (teeth + 1) + 1
    instructions.push(:restart)
    for step in world.sequences[first][..3] { instructions.push(:run(step)) }
    instructions.push(:save(0))
    for index in first..first + teeth {
      instructions.extend([:restore(0), :run(world.sequences[index][3]), :finish(index)])
    }
  }

  found = world.plan()
  by_hand = world.play(Plan { ..found, instructions })
  for index, sequence in world.sequences { expect by_hand.ends.get(index) == [sequence] }
  expect found.cost == 1240 and by_hand.cost == 860
}

// Ties are rare among varied prices, so these are all 0, 1 or 2.
fn world_of_ties(seed: Int, size: Size, slots: Size) -> World {
  var world = random_world(seed, size, slots)
  for edit sequence in world.sequences {
    for edit step in sequence { step.cost %= 1 + seed % 3 }
  }

  Costs { save, restore, restart } = world.costs
  world.costs = Costs { save: save % 2, restore: restore % 2, restart: restart % 2 }
  world
}

test "of the cheapest plans, it's one with the fewest steps, and then the fewest saves" {
  set_time_limit(120s)
  world = world_of_ties(each(0..60), 6, each(0, 1, 2))
  expect score_of_plan(world) == best_score(world)
}
