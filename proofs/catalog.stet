// Says how marks stand for steps, and proves that sequences share marks just where they share
// steps.

part of snapwalk

spec fn stands_for<Step: Key + Copy + Owned>(
  mark: Mark,
  step: Step,
  entries: [Entry<Step>],
) -> Bool {
  mark.id < entries.size and entries[mark.id].step == step and entries[mark.id].cost == mark.cost
}

spec fn spells<Step: Key + Copy + Owned>(
  marks: [Mark],
  steps: [Step],
  entries: [Entry<Step>],
) -> Bool {
  marks.size == steps.size
    and every at in 0..marks.size { stands_for(marks[at], steps[at], entries) }
}

// The state that these marks lead to, as an entry's `from` counts it.
spec fn state_after(marks: [Mark]) -> Int {
  if marks.last() is some(mark) { mark.id + 1 } else { 0 }
}

// Whether these are the marks for a sequence, each at its own place in the tree.
spec fn is_path<Step: Key + Copy + Owned>(
  marks: [Mark],
  steps: [Step],
  entries: [Entry<Step>],
) -> Bool {
  spells(marks, steps, entries)
    and every at in 0..marks.size { entries[marks[at].id].from == state_after(marks[..at]) }
}

spec fn are_paths<Step: Key + Copy + Owned>(
  marks: [List<Mark>],
  sequences: [List<Step>],
  entries: [Entry<Step>],
) -> Bool {
  opaque

  claim if result { marks.size == sequences.size }

  marks.size == sequences.size
    and every index in 0..marks.size { is_path(marks[index], sequences[index], entries) }
}

spec fn has_entry<Step: Key + Copy + Owned>(
  step: Step,
  from: Size,
  entries: [Entry<Step>],
) -> Bool {
  any entry in entries { entry.step == step and entry.from == from }
}

// Whether no step has two entries for the same state.
spec fn are_distinct<Step: Key + Copy + Owned>(entries: [Entry<Step>]) -> Bool {
  every j in 0..entries.size {
    every i in 0..j {
      entries[i].from != entries[j].from or entries[i].step != entries[j].step
    }
  }
}

// Whether each entry has the cost that `run_cost` gives its step.
spec fn entry_costs_match<Step: Key + Copy + Owned>(
  entries: [Entry<Step>],
  run_cost: pure fn(Step) -> Cost uses nothing,
) -> Bool {
  every entry in entries { entry.cost == meaning.price(entry.step, run_cost) }
}

// Whether `find` finds each entry, and nothing else.
spec fn Catalog.is_indexed(self) -> Bool {
  (every id, entry in @entries {
    entry.from == id or (entry.from < id and @branches.get((entry.from, entry.step)) == id)
  })
    and every key, id in @branches {
      id < @entries.size and @entries[id].from == key.0 and @entries[id].step == key.1
    }
}

proof fn paths_agree<Step: Key + Copy + Owned>(
  length: Int,
  first: Int,
  second: Int,
  marks: [List<Mark>],
  sequences: [List<Step>],
  entries: [Entry<Step>],
) {
  require are_paths(marks, sequences, entries), are_distinct(entries)
  require 0 <= first < marks.size, 0 <= second < marks.size
  decreases max(length, 0)
  claim agree_up_to(length, marks[first], marks[second])
    == agree_up_to(length, sequences[first], sequences[second])

  if length > 0 {
    paths_agree(length - 1, first, second, marks, sequences, entries)
  }
}

proof fn marks_cost_the_same<Step: Key + Copy + Owned>(
  marks: [Mark],
  steps: [Step],
  entries: [Entry<Step>],
  run_cost: pure fn(Step) -> Cost uses nothing,
) {
  require spells(marks, steps, entries), entry_costs_match(entries, run_cost)
  decreases marks.size
  claim marks.sum(mark => mark.cost) == steps.sum(step => meaning.price(step, run_cost))

  if marks.size > 0 {
    marks_cost_the_same(marks[..marks.size - 1], steps[..steps.size - 1], entries, run_cost)
  }
}

proof fn paths_cost_the_same<Step: Key + Copy + Owned>(
  marks: [List<Mark>],
  sequences: [List<Step>],
  entries: [Entry<Step>],
  costs: Costs,
  run_cost: pure fn(Step) -> Cost uses nothing,
) {
  last = marks.size - 1

  require are_paths(marks, sequences, entries), entry_costs_match(entries, run_cost)
  decreases marks.size

  claim meaning.separate_cost(marks, costs, cost_of_mark)
    == meaning.separate_cost(sequences, costs, run_cost)

  if marks.size > 0 {
    marks_cost_the_same(marks[last], sequences[last], entries, run_cost)
    paths_cost_the_same(marks[..last], sequences[..last], entries, costs, run_cost)
  }
}
