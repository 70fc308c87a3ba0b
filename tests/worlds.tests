// Small problems, and a way to carry out a plan for one as a user would.
import snapwalk { Costs, Plan }

pub data Step { name: Int, cost: Int }
pub data World { sequences: List<List<Step>>, slots: Size, costs: Costs }

// Generated sequences seldom share more than a step or two. So each one here takes the opening of
// an earlier one, and adds a few steps of its own.
pub data Sketch { earlier: u8, shared: u8, own: List<(Bool, Price)> }
pub type Price = Int where 0 <= it <= 20

pub fn sequences_from(sketches: [Sketch]) -> List<List<Step>> {
  var sequences = List<List<Step>>()
  for sketch in sketches {
    var sequence = List<Step>()
    if not sequences.is_empty() {
      earlier = sequences[Int(sketch.earlier) % sequences.size]
      sequence.extend(earlier[..earlier.size - Int(sketch.shared) % (earlier.size + 1)])
    }

    for (name, cost) in sketch.own { sequence.push(Step { name: Int(name), cost }) }
    sequences.push(sequence)
  }

  sequences
}

pub fn World.plan(self) -> Plan<Step> {
  snapwalk.plan(@sequences, @slots, @costs, step => step.cost) catch e { panic("{e}") }
}

// `reached` has each state that a `run` led to.
pub data Outcome {
  ends: Map<Size, List<List<Step>>>,
  reached: Set<List<Step>>,
  cost: Int,
  runs: Int,
  saves: Int,
}

// This panics if the plan uses a slot that it wasn't given, or a state that doesn't exist.
pub fn World.play(self, found: Plan<Step>) -> Outcome {
  var outcome = Outcome { ends: Map(), reached: Set(), cost: 0, runs: 0, saves: 0 }
  var live = List<Step>(), slots = List<List<Step>?>.filled(@slots, none)
  for instruction in found.instructions {
    match instruction {
      :restart => {
        live = []
        outcome.cost += @costs.restart
      }
      :run(step) => {
        live.push(step)
        outcome.reached.add(live)
        outcome.cost += step.cost
        outcome.runs += 1
      }
      :save(slot) => {
        slots[slot] = live
        outcome.cost += @costs.save
        outcome.saves += 1
      }
      :restore(slot) => {
        live = slots[slot] else panic("slot {slot} is empty")
        outcome.cost += @costs.restore
      }
      :finish(sequence) => outcome.ends.get_or_insert(sequence, []).push(live)
    }
  }

  outcome
}

// Each step in the tree is the last of a different opening.
pub fn World.openings(self) -> Set<List<Step>> {
  var openings = Set<List<Step>>()
  for sequence in @sequences {
    for length in 1..=sequence.size { openings.add(copy sequence[..length]) }
  }

  openings
}

// Every sequence of `height` choices between two steps, which needs the most slots for its size.
pub fn full_binary(height: Size) -> List<List<Step>> {
  List.filled_by(1 << height, leaf => {
    List.filled_by(height, level => Step { name: (leaf >> level) & 1, cost: 1 })
  })
}
