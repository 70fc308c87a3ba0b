// Numbers and prices the steps in the tree, once, when a walk starts. From then on the walk plans
// with those marks, so a report never compares the user's steps or calls their `run_cost`.

part of snapwalk

// Stands for a step at one place in the tree. An equal step after other ones has another mark.
data Mark { id: Size, cost: Cost }

// `from` is the state that the step is run in: 0 for a fresh one, or else one more than the id of
// the step before it.
data Entry<Step: Owned> { step: Step, cost: Cost, from: Size }

// A mark's id is its entry's index.
type Catalog<Step: Key + Copy + Owned> {
  entries: List<Entry<Step>> = [],

  // The id of each entry that doesn't come straight after the step before it. Only these are found
  // by hashing, which can be far slower than seeing that two steps are equal.
  branches: Map<(Size, Step), Size> = Map(),
}
  claim are_distinct(@entries) and @is_indexed()

// Returns the marks for each sequence, and the entry for each mark.
fn mark_steps<Step: Key + Copy + Owned>(
  take sequences: List<List<Step>>,
  run_cost: pure fn(Step) -> Cost uses nothing,
) -> (List<List<Mark>>, List<Entry<Step>>) {
  claim are_paths(result.0, old sequences, result.1) and are_distinct(result.1)
  claim result.0.sum(marks => marks.size) == (old sequences).sum(sequence => sequence.size)
  claim entry_costs_match(result.1, run_cost)
  claim every costs: Costs {
    meaning.separate_cost(result.0, costs, cost_of_mark)
      == meaning.separate_cost(old sequences, costs, run_cost)
  }

  var catalog = Catalog<Step> {}, marks = List<List<Mark>>()
  for at, sequence in take sequences {
    invariant are_paths(marks, (old sequences)[..at], catalog.entries)

    marks.push(catalog.add(sequence, run_cost))
  }

  (marks, catalog.entries)
}

// Returns the marks for a sequence, and adds the steps that it doesn't share with an earlier one.
fn Catalog.add(
  edit self,
  take sequence: List<Step>,
  run_cost: pure fn(Step) -> Cost uses nothing,
) -> List<Mark> {
  claim is_path(result, old sequence, @entries) and (old @entries).is_prefix_of(@entries)
  claim if entry_costs_match(old @entries, run_cost) { entry_costs_match(@entries, run_cost) }

  var marks = List<Mark>(), from: Size = 0
  marks.reserve(sequence.size)
  for at, step in take sequence {
    // The marks so far are those of the steps so far, and no earlier entry has changed.
    invariant is_path(marks, (old sequence)[..at], @entries)
      and (old @entries).is_prefix_of(@entries)
    invariant from == state_after(marks) and from <= @entries.size

    id = @find(step, from) else @push(Entry { cost: run_cost(step), step, from })
    marks.push(Mark { id, cost: @entries[id].cost })
    from = id + 1
  }

  marks
}

fn Catalog.find(self, step: Step, from: Size) -> Size? {
  claim if result is some(id) {
    id < @entries.size and @entries[id].step == step and @entries[id].from == from
  } else {
    not has_entry(step, from, @entries)
  }

  next = try @entries.get(from)
  if next.from == from and next.step == step { from } else { @branches.get((from, step)) }
}

// Returns the new entry's id.
fn Catalog.push(edit self, take entry: Entry<Step>) -> Size {
  proved require entry.from <= @entries.size, not has_entry(entry.step, entry.from, @entries)
  claim result == old @entries.size and @entries == old @entries + [old entry]

  id = @entries.size
  if entry.from != id { @branches[(entry.from, entry.step)] = id }
  @entries.push(entry)
  id
}

// Puts the user's own steps in a plan.
fn spell_out<Step: Key + Copy + Owned>(marked: Plan<Mark>, entries: [Entry<Step>]) -> Plan<Step> {
  proved require every instruction in marked.instructions { can_spell(instruction, entries) }
  claim never panics
  claim spells_plan(marked, result, entries)

  instructions = marked.instructions.map(instruction => instruction_for(instruction, entries))
  Plan {
    instructions,
    cost: marked.cost,
    separate_cost: marked.separate_cost,
    slots_used: marked.slots_used,
  }
}

fn instruction_for<Step: Key + Copy + Owned>(
  marked: Instruction<Mark>,
  entries: [Entry<Step>],
) -> Instruction<Step> {
  proved require can_spell(marked, entries)
  claim spells_instruction(marked, result, entries)

  match marked {
    :restart => :restart
    :run(mark) => :run(entries[mark.id].step)
    :save(slot) => :save(slot)
    :restore(slot) => :restore(slot)
    :finish(sequence) => :finish(sequence)
  }
}

fn cost_of_mark(mark: Mark) -> Cost { mark.cost }
