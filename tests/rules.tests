// The rules in NOTES.md, tried on generated trees through the public interface.
import snapwalk { Costs }
import ./rigs { play }
import ./worlds { Price, Prices, Sketch, Slots, Step, World }

test "each sequence is finished once, with its own steps" (
  sketches: List<Sketch>,
  slots: Slots,
  prices: Prices,
) {
  world = World.sketched(sketches, slots, prices)
  expect play(world.plan().instructions, world).finished.sorted() == world.indexes()
}

test "a step is only run where a sequence has it" (
  sketches: List<Sketch>,
  slots: Slots,
  prices: Prices,
) {
  world = World.sketched(sketches, slots, prices)
  expect Set.of(play(world.plan().instructions, world).runs) == world.openings()
}

test "the costs are true, and never above separate runs" (
  sketches: List<Sketch>,
  slots: Slots,
  prices: Prices,
) {
  world = World.sketched(sketches, slots, prices)
  found = world.plan()
  _ = play(found.instructions, world)
  cost = world.score(found.instructions).cost
  separate = world.sequences.sum(sequence => prices.restart + sequence.sum(step => step.cost))
  expect found.cost == cost and found.separate_cost == separate
  expect found.saving() == separate - cost and cost <= separate
}

test "with log2(sequences) free snapshots, each step runs once" (
  sketches: List<Sketch>,
  restart: Price,
) {
  world = World.roomy(sketches, restart)
  expect play(world.plan().instructions, world).runs.size == world.openings().size
}

test "however many slots are allowed, at most log2(sequences) are used, from 0 up" (
  sketches: List<Sketch>,
  slots: Size,
  prices: Prices,
) {
  found = World.sketched(sketches, slots, prices).plan()
  var used = Set<Int>()
  for instruction in found.instructions {
    if instruction is :save(slot) { used.add(slot) }
  }

  expect used == Set.of(List.filled_by(found.slots_used, slot => slot))
  expect found.slots_used <= slots and 1 << found.slots_used <= max(sketches.size, 1)
}

test "a full binary tree needs a slot for each fork on the way down" {
  height = each(1..7)
  opening: List<Step> = [Step { name: 0, cost: 1 }]
  sequences = worlds.full_binary(height).map(sequence => opening + sequence)
  enough = World { sequences, slots: height, costs: Costs { save: 0, restore: 0 } }
  expect play(enough.plan().instructions, enough).runs.size == enough.openings().size

  too_few = World { ..enough, slots: height - 1 }
  expect play(too_few.plan().instructions, too_few).runs.size == enough.openings().size + 1
}

test "another slot never makes the plan dearer" (
  sketches: List<Sketch>,
  slots: Slots,
  prices: Prices,
) {
  world = World.sketched(sketches, slots, prices)
  expect World { ..world, slots: slots + 1 }.plan().cost <= world.plan().cost
}

test "every snapshot is restored before it's replaced" (
  sketches: List<Sketch>,
  slots: Slots,
  prices: Prices,
) {
  var unused = Set<Size>()
  for instruction in World.sketched(sketches, slots, prices).plan().instructions {
    if instruction is :save(slot) { expect unused.add(slot) }
    if instruction is :restore(slot) { _ = unused.swap_remove(slot) }
  }

  expect unused.is_empty()
}
