// Plans large trees of several shapes, each with few slots and with plenty. Planning checks its own
// answer, so this looks at the rest: that it ends, and that plenty of slots run each step once.
import snapwalk { Costs }

// Every sequence of so many choices between two steps.
fn bushy(height: Size) -> List<List<Int>> {
  List.filled_by(1 << height, leaf => List.filled_by(height, level => (leaf >> level) & 1))
}

// One long run, with a side branch after each step that then forks again.
fn deep(length: Size) -> List<List<Int>> {
  List.filled_by(2 * length, i => List.filled(i / 2 + 1, 0) + [1, i % 2])
}

fn wide(width: Size) -> List<List<Int>> { List.filled_by(width, i => [0, i]) }

fn long(length: Size) -> List<List<Int>> { List.filled_by(2, i => List.filled(length, 0) + [i]) }

fn try_shape(name: Str, sequences: [List<Int>], steps_in_tree: Int) {
  start = Clock.monotonic()
  tight = snapwalk.plan(sequences, 1, Costs { save: 50, restore: 5 }, _ => 10)
  middle = Clock.monotonic()
  roomy = snapwalk.plan(sequences, 64, Costs { save: 0, restore: 0 }, _ => 1)
  end = Clock.monotonic()
  if roomy.cost != steps_in_tree { panic("{name}: ran {roomy.cost} steps of {steps_in_tree}") }
  if tight.saving() == 0 { panic("{name}: one slot saved nothing") }

  Console.print("{name}: {middle - start} with one slot, {end - middle} with {roomy.slots_used}")
}

fn main() {
  try_shape("bushy", bushy(17), (1 << 18) - 2)
  try_shape("deep", deep(2_000), 4 * 2_000)
  try_shape("wide", wide(500_000), 500_001)
  try_shape("long", long(2_000_000), 2_000_002)
}
