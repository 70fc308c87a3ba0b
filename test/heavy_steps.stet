// Times reports on walks whose steps are slow to compare, against the first planning.
import snapwalk { Cost, Costs, Report, Walk }

const costs = Costs { save: 4, restore: 2 }

fn ten(_step: Frozen<Text>) -> Cost { 10 }

fn word(take text: Text) -> Frozen<Text> { Frozen.of(text) }

// Each call makes an equal one, as if a file were read again.
fn read_script() -> Frozen<Text> { word("x".repeat(10_000_000)) }

fn script_for_each_seed() -> List<List<Frozen<Text>>> {
  var sequences = List<List<Frozen<Text>>>()
  for seed in 0..2 {
    script = read_script()
    for i in 0..50_000 {
      sequences.push([word("seed {seed}"), script, word("check {i}")])
    }
  }

  sequences
}

fn try_seeds() {
  var walk = Walk.new(script_for_each_seed(), 1, costs, ten)
  if walk.plan.cost != 1_200_044 { panic("the first plan costs {walk.plan.cost}") }

  for completed in [4, 0] {
    start = Clock.monotonic()
    _ = walk.report(Report { completed })
    answering = Clock.monotonic() - start
    if walk.plan.cost != 1_200_020 { panic("going on costs {walk.plan.cost}") }
    if answering > 1s { panic("a report of {completed} completed took {answering}") }
  }
}

fn main() { try_seeds() }
