// A user who carries out a walk's plans and reports on them. It keeps its own account of its states
// and of what's left, by the rules in NOTES.md and README.md, and expects the walk to agree.
import snapwalk { Blocked, Cost, Instruction, Plan, Report, Walk }
import ./rigs { Rig }
import ./worlds { Step, World }

pub data User {
  // Its `slots` is the number that's allowed now.
  world: World,

  walk: Walk<Step>,

  // Its `runs` include those that failed.
  rig: Rig = Rig {},

  blocked: List<Size> = [],
}

fn cost_of(step: Step) -> Cost { step.cost }

pub fn User.new(take world: World) -> User {
  walk = Walk.new(world.sequences, world.slots, world.costs, cost_of) catch e { panic("{e}") }
  User { world, walk }
}

pub fn User.left(self) -> List<Size> {
  @world.indexes().filter(index => not @rig.finished.has(index) and not @blocked.has(index))
}

fn User.left_with(self, opening: [Step]) -> List<Size> {
  @left().filter(index => @world.sequences[index].first_items(opening.size) == opening)
}

fn User.carry_out(edit self, instruction: Instruction<Step>) {
  if instruction is :finish(index) { expect @left().has(index) }
  if instruction is :save(slot) | :restore(slot) {
    expect slot < @walk.plan.slots_used <= @world.slots
  }

  @rig.carry_out(instruction, @world)
  if instruction is :run(_) {
    expect @rig.live is some(steps) and not @left_with(steps).is_empty()
  }
}

// Makes the report true, and then gives it, with any new number of slots.
pub fn User.report(edit self, report: Report, slots: Size? = none) -> Blocked? {
  instructions = copy @walk.plan.instructions
  for instruction in instructions[..report.completed] { @carry_out(instruction) }

  var expected: Blocked? = none
  if report.step_failed {
    @carry_out(instructions[report.completed])
    spoiled = @rig.live.take() else panic("no step was run")
    sequences = @left_with(spoiled)
    @blocked.extend(sequences)
    expected = Blocked { sequences, position: spoiled.size - 1 }
  }

  if report.lost_live { @rig.live = none }
  @rig.snapshots.retain((slot, _) => not report.lost_slots.has(slot))

  is_lowered = slots is some(number) and number < @world.slots
  if slots is some(number) {
    @world.slots = number
    @rig.snapshots.retain((slot, _) => slot < number)
  }

  blocked = @walk.report(report, slots) catch e { panic("{e}") }
  expect blocked == expected
  @judge_plan()
  if not report.lost_live and report.lost_slots.is_empty() and not is_lowered {
    // The old plan wins a tie, so its sequences keep their order unless there's something to gain.
    needed = @needed(instructions[report.completed..])
    (score, limit) = (@world.score(@walk.plan.instructions), @world.score(needed))
    expect score < limit
      or (score == limit and finishes(@walk.plan.instructions) == finishes(needed))
  }

  blocked
}

// Completes the plan.
pub fn User.finish(edit self) {
  _ = @report(Report { completed: @walk.plan.instructions.size })
  expect @left().is_empty()
}

// Tries the whole of the new plan, however much of it will really be carried out.
fn User.judge_plan(self) {
  Plan { instructions, cost, separate_cost, .. } = @walk.plan
  var trial = copy self
  for instruction in instructions { trial.carry_out(instruction) }
  expect trial.left().is_empty()
  expect instructions.is_empty() == @left().is_empty()

  afresh = @fresh_plan(@left())
  score = @world.score(instructions)
  expect cost == score.cost
  expect separate_cost == afresh.separate_cost
  expect cost <= afresh.cost and score <= @world.score(afresh.instructions)
  expect cost <= @left().sum(index => @cost_alone(@world.sequences[index]))
  if @rig.live is some(steps) { expect score <= @world.score(@live_state_first(steps)) }
}

fn User.fresh_plan(self, indexes: [Size]) -> Plan<Step> {
  World { ..@world, sequences: indexes.map(index => @world.sequences[index]) }.plan()
}

// A fresh plan for the sequences that begin with the live state's steps, less its restart and those
// steps, and then a fresh plan for the others.
fn User.live_state_first(self, steps: [Step]) -> List<Instruction<Step>> {
  ahead = @left_with(steps)
  others = @fresh_plan(@left().filter(index => not ahead.has(index))).instructions
  if ahead.is_empty() { return others }
  @fresh_plan(ahead).instructions[1 + steps.size..] + others
}

// What a sequence costs from its best held snapshot, or a restart.
fn User.cost_alone(self, sequence: [Step]) -> Int {
  var least = @world.costs.restart + sequence.sum(step => step.cost)
  for _, steps in @rig.snapshots {
    if sequence.first_items(steps.size) == steps {
      least = min(least, @world.costs.restore + sequence[steps.size..].sum(step => step.cost))
    }
  }

  least
}

// These instructions, less each one that no sequence that's left depends on.
fn User.needed(self, rest: [Instruction<Step>]) -> List<Instruction<Step>> {
  // Each state is the positions of the instructions that went into it.
  var live = List<Int>(), slots = Map<Size, List<Int>>(), needed = Set<Int>()
  for at, instruction in rest {
    match instruction {
      :restart => live = [at]
      :run(_) => live.push(at)
      :save(slot) => slots[slot] = live + [at]
      :restore(slot) => live = if slots.get(slot) is some(saved) { saved + [at] } else { [at] }
      :finish(index) => if not @blocked.has(index) { needed.extend(live + [at]) }
    }
  }

  needed.keys().sorted().map(at => rest[at])
}

fn finishes(instructions: [Instruction<Step>]) -> List<Instruction<Step>> {
  instructions.filter(instruction => instruction is :finish(_))
}
