const sequences: List<List<Int>> = [[1, 2], [1, 3]]

const valid: List<Instruction<Int>> = [
  :restart,
  :run(1),
  :save(0),
  :run(2),
  :finish(0),
  :restore(0),
  :run(3),
  :finish(1),
]

test "a valid plan needs its slot" {
  expect is_valid(valid, sequences, 1)
  expect not is_valid(valid, sequences, 0)
}

test "a plan that lacks any of its instructions is rejected" {
  var broken = valid
  _ = broken.remove(each(0..valid.size))
  expect not is_valid(broken, sequences, 1)
}

test "a plan with two instructions swapped is rejected" {
  var broken = valid
  at = each(1..valid.size)
  broken.swap(at - 1, at)
  expect not is_valid(broken, sequences, 1)
}

test "a plan can't end with a stray finish, an empty slot or a slot too many" {
  stray: Instruction<Int> = each(:finish(1), :finish(2), :restore(1), :save(2))
  expect not is_valid(valid + [stray], sequences, 2)
}

test "steps have to be applied in order" {
  expect not is_valid<Int>([:restart, :run(2), :run(1), :finish(0)], [[1, 2]], 0)
}

test "there's no state to use before the first restart" {
  early: Instruction<Int> = each(:run(1), :save(0), :restore(0))
  expect not is_valid([early] + valid, sequences, 1)
  expect not is_valid<Int>([:finish(0)], [[]], 0)
}

test "each kind of instruction has its own cost, and the total has to fit the budget" {
  costs = Costs { save: 10, restore: 100, restart: 1000 }
  expect cost_within(1116, valid, costs, step => step.abs()) == 1116
  expect cost_within(1115, valid, costs, step => step.abs()) is none
}
