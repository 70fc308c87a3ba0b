// Says what a list of instructions does and costs, for the claims to use. None of this is compiled.

import ./snapwalk { Cost, Costs, Instruction }

pub type Place = live | slot(Size)

// The steps that have been applied to the state in a place once the instructions are done, or none
// if there's no state there.
pub spec fn steps_in<Step: Owned + Copy>(place: Place, done: [Instruction<Step>]) -> [Step]? {
  decreases done.size

  last = done.last() else return none
  before = done[..done.size - 1]
  match last {
    :restart if place == :live => some([])
    :run(step) if place == :live => (try steps_in(:live, before)) + [step]
    :restore(slot) if place == :live => steps_in(:slot(slot), before)
    :save(slot) if place == :slot(slot) => steps_in(:live, before)
    else => steps_in(place, before)
  }
}

// Whether an instruction has the state or the slot that it needs, and a `finish` tells the truth.
pub spec fn may_follow<Step: Owned + Copy + Equal>(
  next: Instruction<Step>,
  done: [Instruction<Step>],
  sequences: [List<Step>],
  slots: Int,
) -> Bool {
  match next {
    :restart => true
    :run(_) => steps_in(:live, done) is not none
    :save(slot) => slot < slots and steps_in(:live, done) is not none
    :restore(slot) => steps_in(:slot(slot), done) is not none
    :finish(sequence) => sequence < sequences.size
      and steps_in(:live, done) is some(steps)
      and steps == sequences[sequence]
  }
}

pub spec fn times_finished<Step: Owned>(sequence: Int, done: [Instruction<Step>]) -> Int {
  done.count(instruction => instruction is :finish(finished) and finished == sequence)
}

// Whether the instructions can be carried out in this many slots, and finish each sequence once.
pub spec fn walks<Step: Owned + Copy + Equal>(
  instructions: [Instruction<Step>],
  sequences: [List<Step>],
  slots: Int,
) -> Bool {
  (every at in 0..instructions.size {
    may_follow(instructions[at], instructions[..at], sequences, slots)
  }) and every sequence in 0..sequences.size { times_finished(sequence, instructions) == 1 }
}

// Whether every `run` leaves the live state at an opening of one of the sequences.
pub spec fn stays_in_tree<Step: Owned + Copy + Equal>(
  done: [Instruction<Step>],
  sequences: [List<Step>],
) -> Bool {
  decreases done.size

  last = done.last() else return true
  stays_in_tree(done[..done.size - 1], sequences)
    and if last is :run(_) {
      steps_in(:live, done) is some(steps)
        and any sequence in sequences { steps.is_prefix_of(sequence) }
    }
}

// Each step in the tree is the last of a different opening. This counts the `run`s that complete
// one.
pub spec fn times_run<Step: Owned + Copy + Equal>(
  opening: [Step],
  done: [Instruction<Step>],
) -> Int {
  decreases done.size

  last = done.last() else return 0
  times_run(opening, done[..done.size - 1])
    + Int(last is :run(_) and steps_in(:live, done) is some(steps) and steps == opening)
}

pub spec fn runs_each_step_once<Step: Owned + Copy + Equal>(
  instructions: [Instruction<Step>],
  sequences: [List<Step>],
) -> Bool {
  every sequence in sequences {
    every length in 1..=sequence.size { times_run(sequence[..length], instructions) == 1 }
  }
}

pub spec fn total_cost<Step: Owned>(
  instructions: [Instruction<Step>],
  costs: Costs,
  run_cost: pure fn(Step) -> Cost uses nothing,
) -> Int {
  instructions.sum(instruction => match instruction {
    :restart => costs.restart
    :run(step) => run_cost(step)
    :save(_) => costs.save
    :restore(_) => costs.restore
    :finish(_) => 0
  })
}

pub spec fn separate_cost<Step>(
  sequences: [List<Step>],
  costs: Costs,
  run_cost: pure fn(Step) -> Cost uses nothing,
) -> Int {
  sequences.sum(sequence => costs.restart + sequence.sum(step => run_cost(step)))
}

// The base 2 logarithm, rounded down, or 0 for 0.
pub spec fn log2(number: Int) -> Int {
  decreases max(number, 0)
  claim result >= 0

  if number <= 1 { 0 } else { 1 + log2(number / 2) }
}
