// Plans large trees of several shapes, each with few slots and with plenty. Planning checks its own
// answer, so this looks at the rest: that it ends, and that plenty of slots run each step once.
// It then reports on a walk of each, and times the answers against the first planning. Some of
// those reports change the number of slots.
import snapwalk { Cost, Costs, Report, Walk }

// Every sequence of so many choices between two steps.
fn bushy(height: Size) -> List<List<Int>> {
  List.filled_by(1 << height, leaf => List.filled_by(height, level => (leaf >> level) & 1))
}

// One long run, with a side branch after each step that then forks again.
fn deep(length: Size) -> List<List<Int>> {
  List.filled_by(2 * length, i => List.filled(i / 2 + 1, 0) + [1, i % 2])
}

fn wide(width: Size) -> List<List<Int>> { List.filled_by(width, i => [0, i]) }

fn long(length: Size) -> List<List<Int>> { List.filled_by(2, i => List.filled(length, 0) + [i]) }

fn try_shape(name: Str, sequences: [List<Int>], steps_in_tree: Int) {
  start = Clock.monotonic()
  tight = snapwalk.plan(sequences, 1, Costs { save: 50, restore: 5 }, _ => 10)
  middle = Clock.monotonic()
  roomy = snapwalk.plan(sequences, 64, Costs { save: 0, restore: 0 }, _ => 1)
  end = Clock.monotonic()
  if roomy.cost != steps_in_tree { panic("{name}: ran {roomy.cost} steps of {steps_in_tree}") }
  if tight.saving() == 0 { panic("{name}: one slot saved nothing") }

  Console.print("{name}: {middle - start} with one slot, {end - middle} with {roomy.slots_used}")
  try_reports(name, sequences, 3)
  try_live_state(name, sequences)
  try_changes(name, sequences, steps_in_tree)
}

fn ten(_step: Int) -> Cost { 10 }

// Each report comes a little way into its plan. They take turns to fail a step, lose the live
// state, and lose everything.
fn try_reports(name: Str, sequences: [List<Int>], count: Size) {
  start = Clock.monotonic()
  var walk = Walk.new(sequences, 2, Costs { save: 50, restore: 5 }, ten)
  planning = Clock.monotonic() - start

  var times = List<Duration>()
  for turn in 0..count {
    // The step before a `finish` is the last of its sequence, so its failure blocks few.
    first_end = walk.plan.instructions.find_where(instruction => instruction is :finish(_))
      else panic("{name}: nothing is left after {turn} reports")
    report = Report {
      completed: max(first_end - 1, 0),
      step_failed: turn % 3 == 0,
      lost_live: true,
      lost_slots: if turn % 3 == 2 { [0, 1] } else { [] },
    }

    before = Clock.monotonic()
    _ = walk.report(report)
    times.push(Clock.monotonic() - before)
  }

  // A busy machine can hold up any one of them, so this goes by the middle of the last three.
  answering = times.last_items(3).sorted()[1]
  if answering > planning * 8 {
    panic("{name}: {answering} for a report, and {planning} to plan")
  }

  Console.print("{name}: {planning} to plan, and {answering} for the last of {count} reports")
}

// Stops just before the first `finish`. The live state then opens some of the sequences and not the
// others, so the report plans them all twice.
fn try_live_state(name: Str, sequences: [List<Int>]) {
  start = Clock.monotonic()
  var walk = Walk.new(sequences, 2, Costs { save: 50, restore: 5 }, ten)
  middle = Clock.monotonic()
  completed = walk.plan.instructions.find_where(instruction => instruction is :finish(_))
    else panic("{name}: the plan finishes nothing")
  _ = walk.report(Report { completed })
  (planning, answering) = (middle - start, Clock.monotonic() - middle)

  if answering > planning * 8 {
    panic("{name}: {answering} to go on, and {planning} to plan")
  }

  Console.print("{name}: {planning} to plan, and {answering} to go on from a live state")
}

// Starts with no slots, and raises and lowers the number before any step is run. Each answer is
// compared with a first plan for that number, in its cost and in how long it takes.
fn try_changes(name: Str, sequences: [List<Int>], steps_in_tree: Int) {
  costs = Costs { save: 0, restore: 0 }
  var walk = Walk.new(sequences, 0, costs, ten), planning = 0s, answering = 0s
  for slots in [1 << 56, 1, 0] {
    start = Clock.monotonic()
    first_cost = Walk.new(copy sequences, slots, costs, ten).plan.cost
    middle = Clock.monotonic()
    _ = walk.report(Report { completed: 0 }, slots)
    planning += middle - start
    answering += Clock.monotonic() - middle

    if walk.plan.cost > first_cost or (slots > 1 and walk.plan.cost != 10 * steps_in_tree) {
      panic(
        "{name}: with {slots} slots, going on costs {walk.plan.cost}, and starting {first_cost}"
      )
    }
  }

  if answering > planning * 8 {
    panic("{name}: {answering} for changes, and {planning} to plan")
  }

  Console.print("{name}: {planning} to plan with three numbers, and {answering} to change to them")
}

fn main() {
  try_shape("bushy", bushy(17), (1 << 18) - 2)
  try_shape("deep", deep(2_000), 4 * 2_000)
  try_shape("wide", wide(500_000), 500_001)
  try_shape("long", long(2_000_000), 2_000_002)
  try_reports("many", bushy(10), 1_000)
}
