// Times reports on walks whose steps are slow to compare, copy or price, against the first
// planning.
import snapwalk { Cost, Costs, Report, Walk }
import ./timing { first_end, median, require_quick, timed }

const costs = Costs { save: 4, restore: 2 }

fn ten(_step: Frozen<Text>) -> Cost { 10 }

fn word(take text: Text) -> Frozen<Text> { Frozen.of(text) }

// Each call makes a new one, as if a file were read again.
fn read_script(ending: Str) -> Frozen<Text> { word("x".repeat(10_000_000) + ending) }

// For each script, so many sequences: its seed, that script, and a check.
fn seeded(scripts: [Frozen<Text>], checks: Size) -> List<List<Frozen<Text>>> {
  var sequences = List<List<Frozen<Text>>>()
  for seed, script in scripts {
    for i in 0..checks {
      sequences.push([word("seed {seed}"), script, word("check {i}")])
    }
  }

  sequences
}

fn try_seeds() {
  var walk = Walk.new(seeded([read_script(""), read_script("")], 50_000), 1, costs, ten)
  if walk.plan.cost != 1_200_044 { panic("the first plan costs {walk.plan.cost}") }

  for completed in [4, 0] {
    (_, answering) = timed(() => walk.report(Report { completed }))
    if walk.plan.cost != 1_200_020 { panic("going on costs {walk.plan.cost}") }
    if answering > 1s { panic("a report of {completed} completed took {answering}") }
  }
}

// The reports take turns to finish a sequence and to fail the last step of one.
fn try_reports<Step: Key + Copy + Owned>(
  name: Str,
  take sequences: List<List<Step>>,
  take run_cost: fn(Step) -> Cost,
) {
  start = Clock.monotonic()
  var walk = Walk<Step>.new(sequences, 1, costs, run_cost)
  planning = Clock.monotonic() - start

  var times = List<Duration>()
  for turn in 0..5 {
    end = first_end(walk.plan)
    report = if turn % 2 == 0 {
      Report { completed: end + 1 }
    } else {
      Report { completed: end - 1, step_failed: true }
    }

    times.push(timed(() => walk.report(report)).1)
  }

  require_quick(name, median(times), planning)
}

fn by_reading(step: Frozen<Text>) -> Cost { step.count("x") }

fn by_size(step: Text) -> Cost { step.size }

fn main() {
  try_seeds()

  script = read_script("")
  equal = seeded([script, read_script("")], 20_000)
  unequal = seeded([read_script("a"), read_script("b")], 20_000)

  // The first planning compares each of the few copies once. Any of them may come to be the first.
  var copies = seeded([script], 20_000)
  for i in 1..6 { copies[i][1] = read_script("") }

  texts = seeded([script], 20).map(sequence => sequence.map(step => step.value))
  try_reports("equal scripts in two branches", equal, ten)
  try_reports("scripts that differ at their ends", unequal, ten)
  try_reports("a few copies of one script", copies, ten)
  try_reports("a price that's slow to work out", seeded([script], 20), by_reading)
  try_reports("scripts that aren't frozen", texts, by_size)
}
