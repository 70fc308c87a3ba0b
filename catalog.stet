// Numbers and prices the steps in the tree, once, when a walk starts. From then on the walk plans
// with those marks, so a report never compares the user's steps or calls their `run_cost`.

part of snapwalk

// Stands for a step at one place in the tree. An equal step after other ones has another mark.
data Mark { id: Size, cost: Cost }

// `from` is the state that the step is run in: 0 for a fresh one, or else one more than the id of
// the step before it.
data Entry<Step: Owned> { step: Step, cost: Cost, from: Size }

// A mark's id is its entry's index.
type Catalog<Step: Key + Copy + Owned> {
  prices: Prices<Step>,
  entries: List<Entry<Step>> = [],

  // The id of each entry that doesn't come straight after the step before it. Only these are found
  // by hashing, which can be far slower than seeing that two steps are equal.
  branches: Map<(Size, Step), Size> = Map(),
}
  claim are_distinct(@entries) and @prices.are_in(@entries) and @is_indexed()

data Prices<Step: Key + Copy + Owned> { run_cost: fn(Step) -> Cost }

// What a step costs, for the claims. A claim on a type needs a value even where `run_cost` panics,
// or no program with such a function could be released. No walk has a step for which this gives
// the default, since `Walk.new` would have stopped at it.
spec fn Prices.of(self, step: Step) -> Cost { @returned_for(step) else 0 }

// To a proof, an optional result is none if the call doesn't return.
fn Prices.returned_for(self, step: Step) -> Cost? { @run_cost(step) }

// Returns the marks for a sequence, and adds the steps that it doesn't share with an earlier one.
fn Catalog.add(edit self, take sequence: List<Step>) -> List<Mark> {
  claim is_path(result, old sequence, @entries)
  claim (old @entries).is_prefix_of(@entries) and identical(@prices, old @prices)

  var marks = List<Mark>(), from: Size = 0
  marks.reserve(sequence.size)
  for at, step in take sequence {
    invariant is_path(marks, (old sequence)[..at], @entries)
    invariant from == state_after(marks) and from <= @entries.size
    invariant (old @entries).is_prefix_of(@entries) and identical(@prices, old @prices)

    id = @find_or_add(step, from)
    marks.push(Mark { id, cost: @entries[id].cost })
    from = id + 1
  }

  marks
}

fn Catalog.find_or_add(edit self, take step: Step, from: Size) -> Size {
  proved require from <= @entries.size
  claim @entries.get(result) is some(entry) and entry.step == step and entry.from == from
  claim (old @entries).is_prefix_of(@entries) and identical(@prices, old @prices)

  id = @entries.size
  if @entries.get(from) is some(next) {
    if next.from == from and next.step == step { return from }

    key = (from, step)
    if @branches.get(key) is some(found) { return found }
    @branches[key] = id
  }

  @entries.push(Entry { cost: @prices.run_cost(step), step, from })
  id
}

// Puts the user's own steps in a plan.
fn spell_out<Step: Key + Copy + Owned>(marked: Plan<Mark>, entries: [Entry<Step>]) -> Plan<Step> {
  proved require every instruction in marked.instructions { can_spell(instruction, entries) }
  claim never panics
  claim spells_plan(marked, result, entries)

  instructions = marked.instructions.map(instruction => instruction_for(instruction, entries))
  Plan {
    instructions,
    cost: marked.cost,
    separate_cost: marked.separate_cost,
    slots_used: marked.slots_used,
  }
}

fn instruction_for<Step: Key + Copy + Owned>(
  marked: Instruction<Mark>,
  entries: [Entry<Step>],
) -> Instruction<Step> {
  proved require can_spell(marked, entries)
  claim spells_instruction(marked, result, entries)

  match marked {
    :restart => :restart
    :run(mark) => :run(entries[mark.id].step)
    :save(slot) => :save(slot)
    :restore(slot) => :restore(slot)
    :finish(sequence) => :finish(sequence)
  }
}

fn cost_of_mark(mark: Mark) -> Cost { mark.cost }
