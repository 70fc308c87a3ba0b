// Small problems, and what a plan for one costs.
import snapwalk { Costs, Instruction, Plan }

pub data Step { name: Int, cost: Int }
pub data World { sequences: List<List<Step>>, slots: Size, costs: Costs }

// Generated sequences seldom share more than a step or two. So each one here takes the opening of
// an earlier one, and adds a few steps of its own.
pub data Sketch { earlier: u8, shared: u8, own: List<(Bool, Price)> }
pub type Price = Int where 0 <= it <= 20
pub data Prices { save: Price, restore: Price, restart: Price }
pub type Slots = Int where 0 <= it <= 4

pub fn World.sketched(sketches: [Sketch], slots: Size, prices: Prices) -> World {
  costs = Costs { save: prices.save, restore: prices.restore, restart: prices.restart }
  World { sequences: sequences_from(sketches), slots, costs }
}

// Its snapshots are free, and it has log2(sequences) slots.
pub fn World.roomy(sketches: [Sketch], restart: Price) -> World {
  var slots = 0
  while 2 << slots <= sketches.size { slots += 1 }

  World.sketched(sketches, slots, Prices { save: 0, restore: 0, restart })
}

fn sequences_from(sketches: [Sketch]) -> List<List<Step>> {
  var sequences = List<List<Step>>()
  for sketch in sketches {
    var sequence = List<Step>()
    if not sequences.is_empty() {
      earlier = sequences[Int(sketch.earlier) % sequences.size]
      sequence.extend(earlier[..earlier.size - Int(sketch.shared) % (earlier.size + 1)])
    }

    for (name, cost) in sketch.own { sequence.push(Step { name: Int(name), cost }) }
    sequences.push(sequence)
  }

  sequences
}

pub fn World.plan(self) -> Plan<Step> {
  snapwalk.plan(@sequences, @slots, @costs, step => step.cost) catch e { panic("{e}") }
}

// The number of each sequence.
pub fn World.indexes(self) -> List<Size> { List.filled_by(@sequences.size, index => index) }

// What a plan is judged by. A later field only settles a tie in the earlier ones.
pub data Score { cost: Int, runs: Int = 0, saves: Int = 0 }
Score is Ordered

pub fn World.score(self, instructions: [Instruction<Step>]) -> Score {
  Score {
    cost: instructions.sum(instruction => @price(instruction)),
    runs: instructions.count(instruction => instruction is :run(_)),
    saves: instructions.count(instruction => instruction is :save(_)),
  }
}

fn World.price(self, instruction: Instruction<Step>) -> Int {
  match instruction {
    :restart => @costs.restart
    :run(step) => step.cost
    :save(_) => @costs.save
    :restore(_) => @costs.restore
    :finish(_) => 0
  }
}

// Each step in the tree is the last of a different opening.
pub fn World.openings(self) -> Set<List<Step>> {
  var openings = Set<List<Step>>()
  for sequence in @sequences {
    for length in 1..=sequence.size { openings.add(copy sequence[..length]) }
  }

  openings
}

// Every sequence of `height` choices between two steps, which needs the most slots for its size.
pub fn full_binary(height: Size) -> List<List<Step>> {
  List.filled_by(1 << height, leaf => {
    List.filled_by(height, level => Step { name: (leaf >> level) & 1, cost: 1 })
  })
}
