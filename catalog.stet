// Numbers and prices the steps in the tree, once, when a walk starts. From then on the walk plans
// with those marks, so a report never compares the user's steps or calls their `run_cost`.

part of snapwalk

// Stands for a step at one place in the tree. An equal step after other ones has another mark.
data Mark { id: Size, cost: Cost }

// `from` is the state that the step is run in: 0 for a fresh one, or else one more than the id of
// the step before it.
data Entry<Step: Owned> { step: Step, cost: Cost, from: Size }

// A mark's id is its entry's index.
data Catalog<Step: Key + Copy + Owned> {
  entries: List<Entry<Step>> = [],

  // The id of each entry that doesn't come straight after the step before it. Only these are found
  // by hashing, which can be far slower than seeing that two steps are equal.
  branches: Map<(Size, Step), Size> = Map(),
}

// Returns the marks for a sequence, and adds the steps that it doesn't share with an earlier one.
fn Catalog.add(
  edit self,
  take sequence: List<Step>,
  run_cost: pure fn(Step) -> Cost uses nothing,
) -> List<Mark> {
  var marks = List<Mark>(), from: Size = 0
  marks.reserve(sequence.size)
  for step in take sequence {
    id = @find_or_add(step, from, run_cost)
    marks.push(Mark { id, cost: @entries[id].cost })
    from = id + 1
  }

  marks
}

fn Catalog.find_or_add(
  edit self,
  take step: Step,
  from: Size,
  run_cost: pure fn(Step) -> Cost uses nothing,
) -> Size {
  id = @entries.size
  if @entries.get(from) is some(next) {
    if next.from == from and next.step == step { return from }

    key = (from, step)
    if @branches.get(key) is some(found) { return found }
    @branches[key] = id
  }

  @entries.push(Entry { cost: run_cost(step), step, from })
  id
}

// Puts the user's own steps in a plan.
fn Catalog.spell_out(self, marked: Plan<Mark>) -> Plan<Step> {
  instructions = marked.instructions.map(instruction => @instruction_for(instruction))
  Plan {
    instructions,
    cost: marked.cost,
    separate_cost: marked.separate_cost,
    slots_used: marked.slots_used,
  }
}

fn Catalog.instruction_for(self, marked: Instruction<Mark>) -> Instruction<Step> {
  match marked {
    :restart => :restart
    :run(mark) => :run(@entries[mark.id].step)
    :save(slot) => :save(slot)
    :restore(slot) => :restore(slot)
    :finish(sequence) => :finish(sequence)
  }
}

fn cost_of_mark(mark: Mark) -> Cost { mark.cost }
