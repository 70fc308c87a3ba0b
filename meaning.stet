// Says what a list of instructions does and costs, for the claims to use. None of this is compiled.

import ./snapwalk { Blocked, Cost, Costs, Instruction, Report }

pub type Place = live | slot(Size)

// A walk's *past* has a round for each report so far: the instructions that were completed, the
// states that were then spoiled or lost, the sequences that were reported blocked, and the number
// of slots that were allowed from then on.
pub spec data Round<Step: Owned> {
  done: List<Instruction<Step>>,
  lost_live: Bool,
  lost_slots: List<Size>,
  blocked: List<Size>,
  slots: Size,
}

// A snapshot in a slot that's no longer allowed is as good as lost.
pub spec fn Round.loses(self, place: Place) -> Bool {
  if place is :slot(slot) { @lost_slots.has(slot) or slot >= @slots } else { @lost_live }
}

// The steps that have been applied to the state in a place, after the rounds of the past and then
// these instructions, or none if there's no state there.
pub spec fn steps_after<Step: Owned + Copy>(
  place: Place,
  past: [Round<Step>],
  done: [Instruction<Step>],
) -> [Step]? {
  decreases (past.size, done.size)

  if done.is_empty() {
    round = past.last() else return none
    if round.loses(place) { return none }
    return steps_after(place, past[..past.size - 1], round.done)
  }

  before = done[..done.size - 1]
  match done[done.size - 1] {
    :restart if place == :live => some([])
    :run(step) if place == :live => (try steps_after(:live, past, before)) + [step]
    :restore(slot) if place == :live => steps_after(:slot(slot), past, before)
    :save(slot) if place == :slot(slot) => steps_after(:live, past, before)
    else => steps_after(place, past, before)
  }
}

// Whether the user has the state that an instruction needs, and a `finish` tells the truth.
spec fn has_its_state<Step: Owned + Copy + Equal>(
  next: Instruction<Step>,
  past: [Round<Step>],
  done: [Instruction<Step>],
  sequences: [List<Step>],
) -> Bool {
  live = steps_after(:live, past, done)
  match next {
    :restart => true
    :run(_) | :save(_) => live is not none
    :restore(slot) => steps_after(:slot(slot), past, done) is not none
    :finish(index) => index < sequences.size and live is some(steps) and steps == sequences[index]
  }
}

// A fresh plan, which has no past.

pub spec fn steps_in<Step: Owned + Copy>(place: Place, done: [Instruction<Step>]) -> [Step]? {
  steps_after(place, [], done)
}

// A fresh plan's instruction also has to save below its limit on slots. That covers restores too,
// since every slot starts empty. Where its steps may run is a rule by itself, `stays_in_tree`,
// because check.stet doesn't test that.
pub spec fn may_follow<Step: Owned + Copy + Equal>(
  next: Instruction<Step>,
  done: [Instruction<Step>],
  sequences: [List<Step>],
  slots: Int,
) -> Bool {
  has_its_state(next, [], done, sequences) and if next is :save(slot) { slot < slots }
}

pub spec fn times_finished<Step: Owned>(sequence: Int, done: [Instruction<Step>]) -> Int {
  done.count(instruction => instruction is :finish(finished) and finished == sequence)
}

// Whether the instructions can be carried out in this many slots, and finish each sequence once.
pub spec fn is_valid_plan<Step: Owned + Copy + Equal>(
  instructions: [Instruction<Step>],
  sequences: [List<Step>],
  slots: Int,
) -> Bool {
  (every at in 0..instructions.size {
    may_follow(instructions[at], instructions[..at], sequences, slots)
  }) and every sequence in 0..sequences.size { times_finished(sequence, instructions) == 1 }
}

// Whether every `run` leaves the live state at an opening of one of the sequences.
pub spec fn stays_in_tree<Step: Owned + Copy + Equal>(
  done: [Instruction<Step>],
  sequences: [List<Step>],
) -> Bool {
  decreases done.size

  last = done.last() else return true
  stays_in_tree(done[..done.size - 1], sequences)
    and if last is :run(_) {
      steps_in(:live, done) is some(steps)
        and any sequence in sequences { steps.is_prefix_of(sequence) }
    }
}

// Each step in the tree is the last of a different opening. This counts the `run`s that complete
// one.
pub spec fn times_run<Step: Owned + Copy + Equal>(
  opening: [Step],
  done: [Instruction<Step>],
) -> Int {
  decreases done.size

  last = done.last() else return 0
  times_run(opening, done[..done.size - 1])
    + Int(last is :run(_) and steps_in(:live, done) is some(steps) and steps == opening)
}

pub spec fn runs_each_step_once<Step: Owned + Copy + Equal>(
  instructions: [Instruction<Step>],
  sequences: [List<Step>],
) -> Bool {
  every sequence in sequences {
    every length in 1..=sequence.size { times_run(sequence[..length], instructions) == 1 }
  }
}

// What a step costs. Claims go through this, since they need a value even where `run_cost` panics,
// or no program with such a function could be released. The default never gets into a plan, since
// planning would have stopped at that step.
pub spec fn price<Step>(step: Step, run_cost: pure fn(Step) -> Cost uses nothing) -> Cost {
  returned_cost(step, run_cost) else 0
}

// To a proof, an optional result is none if the call doesn't return.
fn returned_cost<Step>(step: Step, run_cost: pure fn(Step) -> Cost uses nothing) -> Cost? {
  run_cost(step)
}

pub spec fn total_cost<Step: Owned>(
  instructions: [Instruction<Step>],
  costs: Costs,
  run_cost: pure fn(Step) -> Cost uses nothing,
) -> Int {
  instructions.sum(instruction => match instruction {
    :restart => costs.restart
    :run(step) => price(step, run_cost)
    :save(_) => costs.save
    :restore(_) => costs.restore
    :finish(_) => 0
  })
}

pub spec fn separate_cost<Step>(
  sequences: [List<Step>],
  costs: Costs,
  run_cost: pure fn(Step) -> Cost uses nothing,
) -> Int {
  sequences.sum(sequence => costs.restart + sequence.sum(step => price(step, run_cost)))
}

// The base 2 logarithm, rounded down, or 0 for 0.
pub spec fn log2(number: Int) -> Int {
  decreases max(number, 0)
  claim result >= 0

  if number <= 1 { 0 } else { 1 + log2(number / 2) }
}

// A walk of several plans.

pub spec fn round_of<Step: Owned + Copy>(
  report: Report,
  slots: Size,
  instructions: [Instruction<Step>],
  answer: Blocked?,
) -> Round<Step> {
  Round {
    done: instructions[..min(report.completed, instructions.size)],
    lost_live: report.step_failed or report.lost_live,
    lost_slots: report.lost_slots,
    blocked: if answer is some(blocked) { blocked.sequences } else { [] },
    slots,
  }
}

// How often a sequence has been finished or reported blocked.
pub spec fn times_settled<Step: Owned>(sequence: Int, past: [Round<Step>]) -> Int {
  past.sum(round => {
    times_finished(sequence, round.done) + round.blocked.count(index => index == sequence)
  })
}

// A walk's instruction also has to run its step where a sequence that's left has it. Its limit on
// slots is a rule by itself, `names_slots_below`, because it may restore what an earlier plan
// saved.
pub spec fn may_come_after<Step: Owned + Copy + Equal>(
  next: Instruction<Step>,
  past: [Round<Step>],
  done: [Instruction<Step>],
  sequences: [List<Step>],
) -> Bool {
  has_its_state(next, past, done, sequences)
    and if next is :run(step) {
      steps_after(:live, past, done) is some(steps) and any index in 0..sequences.size {
        times_settled(index, past) == 0 and (steps + [step]).is_prefix_of(sequences[index])
      }
    }
}

pub spec fn can_carry_out<Step: Owned + Copy + Equal>(
  instructions: [Instruction<Step>],
  past: [Round<Step>],
  sequences: [List<Step>],
) -> Bool {
  opaque

  claim if instructions.is_empty() { result }

  every at in 0..instructions.size {
    may_come_after(instructions[at], past, instructions[..at], sequences)
  }
}

pub spec fn names_slots_below<Step: Owned>(limit: Int, instructions: [Instruction<Step>]) -> Bool {
  every instruction in instructions {
    if instruction is :save(slot) | :restore(slot) { slot < limit }
  }
}

// Whether, once these instructions are done too, each sequence is finished or blocked just once.
pub spec fn settles_each_once<Step: Owned>(
  instructions: [Instruction<Step>],
  past: [Round<Step>],
  count: Int,
) -> Bool {
  every index in 0..count {
    times_settled(index, past) + times_finished(index, instructions) == 1
  }
}

// Whether a report on these instructions blocks just the sequences that the answer says.
pub spec fn is_answer<Step: Owned + Copy + Equal>(
  answer: Blocked?,
  report: Report,
  instructions: [Instruction<Step>],
  past: [Round<Step>],
  sequences: [List<Step>],
) -> Bool {
  if not report.step_failed { return answer is none }
  blocked = answer else return false
  some(:run(step)) = instructions.get(report.completed) else return false
  done = instructions[..report.completed]
  earlier = steps_after(:live, past, done) else return false

  blocked.position == earlier.size
    and is_rising(blocked.sequences)
    and (every index in blocked.sequences { index < sequences.size })
    and every index in 0..sequences.size {
      is_left = times_settled(index, past) + times_finished(index, done) == 0
      blocked.sequences.count(each => each == index)
        == Int(is_left and (earlier + [step]).is_prefix_of(sequences[index]))
    }
}

pub spec fn is_rising(indexes: [Size]) -> Bool {
  every at in 1..indexes.size { indexes[at - 1] < indexes[at] }
}

// The sequences that are neither finished nor blocked, in their order.
pub spec fn sequences_left<Step: Owned + Copy>(
  sequences: [List<Step>],
  past: [Round<Step>],
) -> [List<Step>] {
  decreases sequences.size
  claim result.size <= sequences.size

  last = sequences.last() else return []
  earlier = sequences_left(sequences[..sequences.size - 1], past)
  if times_settled(sequences.size - 1, past) == 0 { earlier + [last] } else { earlier }
}
