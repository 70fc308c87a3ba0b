const free = Costs { save: 0, restore: 0 }

// Each word is a sequence, and each of its letters is a step.
fn spelled(words: Str) -> List<List<Char>> { words.split(' ').map(word => word.char_list()) }

// Writes a plan on one line: `!` restarts, `+0` saves in slot 0, `<0` restores it, and `#0`
// finishes sequence 0.
fn brief(found: Plan<Char>) -> Text {
  words = found.instructions.map(instruction => match instruction {
    :restart => "!"
    :run(step) => "{step}"
    :save(slot) => "+{slot}"
    :restore(slot) => "<{slot}"
    :finish(sequence) => "#{sequence}"
  })

  words.join(" ")
}

test "sequences with nothing in common are run separately" {
  found = plan(spelled("ab c"), Costs { ..free, restart: 5 }, _ => 10)
  expect brief(found) == "! a b #0 ! c #1"
  expect found.cost == 40 and found.separate_cost == 40 and found.saving() == 0
}

test "no sequences need no instructions" {
  found = plan(List<List<Char>>(), Costs { ..free, restart: 5 }, _ => 1)
  expect found.instructions.is_empty() and found.cost == 0 and found.separate_cost == 0
}

test "costs may add up to the largest Int, and no more" {
  most = Int.max_value()
  expect plan(spelled("a"), free, _ => most).cost == most
  expect plan(spelled("ab"), free, _ => most) fails CostOverflow {}
  expect plan(spelled("a"), Costs { ..free, restart: 1 }, _ => most) fails CostOverflow {}
}
