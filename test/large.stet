// Plans large trees of several shapes, each with few slots and with plenty. Planning checks its own
// answer, so this looks at the rest: that it ends, and that plenty of slots run each step once.
// It then reports on a walk of each, and times the answers against the first planning. Some of
// those reports change the number of slots.
import snapwalk { Cost, Costs, Report, Walk }
import ./timing { first_end, median, require_quick, timed }

// Every sequence of so many choices between two steps.
fn bushy(height: Size) -> List<List<Int>> {
  List.filled_by(1 << height, leaf => List.filled_by(height, level => (leaf >> level) & 1))
}

// One long run, with a side branch after each step that then forks again.
fn deep(length: Size) -> List<List<Int>> {
  List.filled_by(2 * length, i => List.filled(i / 2 + 1, 0) + [1, i % 2])
}

fn wide(width: Size) -> List<List<Int>> { List.filled_by(width, i => [0, i]) }

fn long(length: Size) -> List<List<Int>> { List.filled_by(2, i => List.filled(length, 0) + [i]) }

const priced = Costs { save: 50, restore: 5 }
const free = Costs { save: 0, restore: 0 }

fn try_shape(name: Str, sequences: [List<Int>], steps_in_tree: Int) {
  (tight, tight_time) = timed(() => snapwalk.plan(sequences, 1, priced, _ => 10))
  (roomy, roomy_time) = timed(() => snapwalk.plan(sequences, 64, free, _ => 1))
  if roomy.cost != steps_in_tree { panic("{name}: ran {roomy.cost} steps of {steps_in_tree}") }
  if tight.saving() == 0 { panic("{name}: one slot saved nothing") }

  Console.print("{name}: {tight_time} with one slot, {roomy_time} with {roomy.slots_used}")
  try_reports(name, sequences, 3)
  try_live_state(name, sequences)
  try_changes(name, sequences, steps_in_tree)
}

fn ten(_step: Int) -> Cost { 10 }

// Each report comes a little way into its plan. They take turns to fail a step, lose the live
// state, and lose everything.
fn try_reports(name: Str, sequences: [List<Int>], count: Size) {
  var (walk, planning) = timed(() => Walk.new(sequences, 2, priced, ten))
  var times = List<Duration>()
  for turn in 0..count {
    // The step before a `finish` is the last of its sequence, so its failure blocks few.
    report = Report {
      completed: max(first_end(walk.plan) - 1, 0),
      step_failed: turn % 3 == 0,
      lost_live: true,
      lost_slots: if turn % 3 == 2 { [0, 1] } else { [] },
    }

    times.push(timed(() => walk.report(report)).1)
  }

  require_quick("{name}, the last of {count} reports", median(times.last_items(3)), planning)
}

// Stops just before the first `finish`. The live state then opens some of the sequences and not the
// others, so the report plans them all twice.
fn try_live_state(name: Str, sequences: [List<Int>]) {
  var (walk, planning) = timed(() => Walk.new(sequences, 2, priced, ten))
  (_, answering) = timed(() => walk.report(Report { completed: first_end(walk.plan) }))
  require_quick("{name}, from a live state", answering, planning)
}

// Starts with no slots, and raises and lowers the number before any step is run. Each answer is
// compared with a first plan for that number, in its cost and in how long it takes.
fn try_changes(name: Str, sequences: [List<Int>], steps_in_tree: Int) {
  var walk = Walk.new(sequences, 0, free, ten), planning = 0s, answering = 0s
  for slots in [1 << 56, 1, 0] {
    (first_cost, starting) = timed(() => Walk.new(copy sequences, slots, free, ten).plan.cost)
    planning += starting
    answering += timed(() => walk.report(Report { completed: 0 }, slots)).1

    if walk.plan.cost > first_cost or (slots > 1 and walk.plan.cost != 10 * steps_in_tree) {
      panic(
        "{name}: with {slots} slots, going on costs {walk.plan.cost}, and starting {first_cost}"
      )
    }
  }

  require_quick("{name}, with three numbers of slots", answering, planning)
}

fn main() {
  try_shape("bushy", bushy(17), (1 << 18) - 2)
  try_shape("deep", deep(2_000), 4 * 2_000)
  try_shape("wide", wide(500_000), 500_001)
  try_shape("long", long(2_000_000), 2_000_002)
  try_reports("many", bushy(10), 1_000)
}
