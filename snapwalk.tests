const free = Costs { save: 0, restore: 0 }

// Each word is a sequence, and each of its letters is a step.
fn spelled(words: Str) -> List<List<Char>> { words.split(' ').map(word => word.char_list()) }

// Writes a plan on one line: `!` restarts, `+0` saves in slot 0, `<0` restores it, and `#0`
// finishes sequence 0.
fn brief(found: Plan<Char>) -> Text {
  words = found.instructions.map(instruction => match instruction {
    :restart => "!"
    :run(step) => "{step}"
    :save(slot) => "+{slot}"
    :restore(slot) => "<{slot}"
    :finish(sequence) => "#{sequence}"
  })

  words.join(" ")
}

test "sequences with nothing in common are run separately" {
  found = plan(spelled("ab c"), 1, Costs { save: 5, restore: 5, restart: 5 }, _ => 10)
  expect brief(found) == "! a b #0 ! c #1"
  expect found.cost == 40 and found.separate_cost == 40 and found.saving() == 0
}

test "no sequences need no instructions" {
  found = plan(List<List<Char>>(), 1, Costs { ..free, restart: 5 }, _ => 1)
  expect found.instructions.is_empty() and found.cost == 0 and found.separate_cost == 0
}

test "costs may add up to the largest Int, and no more" {
  most = Int.max_value()
  expect plan(spelled("a"), 1, free, _ => most).cost == most
  expect plan(spelled("ab"), 1, free, _ => most) fails CostOverflow {}
  expect plan(spelled("a"), 1, Costs { ..free, restart: 1 }, _ => most) fails CostOverflow {}
}

test "a shared opening is run once, and restored" {
  found = plan(spelled("abc abd abe"), 1, Costs { save: 3, restore: 2 }, _ => 10)
  expect brief(found) == "! a b +0 c #0 <0 d #1 <0 e #2"
  expect found.cost == 57 and found.separate_cost == 90 and found.saving() == 33
}

test "with no slots, the opening is replayed" {
  expect brief(plan(spelled("ab ac"), 0, free, _ => 1)) == "! a b #0 ! a c #1"
}

test "a snapshot is taken only if it pays for itself" {
  pays = plan(spelled("ab ac"), 1, Costs { save: 5, restore: 4 }, _ => 10)
  expect brief(pays) == "! a +0 b #0 <0 c #1"
  too_dear = plan(spelled("ab ac"), 1, Costs { save: 5, restore: 6 }, _ => 10)
  expect brief(too_dear) == "! a b #0 ! a c #1"
}

test "the fresh state is saved if a restart is slow" {
  found = plan(spelled("a b"), 1, Costs { save: 1, restore: 1, restart: 100 }, _ => 1)
  expect brief(found) == "! +0 a #0 <0 b #1"
}

test "empty, repeated and shorter sequences are finished in passing" {
  expect brief(plan(spelled("abc a  abc"), 1, free, _ => 1)) == "! #2 a #1 b c #0 #3"
}

test "the deepest branch goes last, so that it can have the slot" {
  found = plan(spelled("abx aby ac"), 1, free, _ => 1)
  expect brief(found) == "! a +0 c #2 <0 b +0 x #0 <0 y #1"
}

test "a step that's free isn't run twice if snapshots are free too" {
  expect brief(plan(spelled("ab ac"), 1, free, _ => 0)) == "! a +0 b #0 <0 c #1"
}

test "a save that only breaks even is taken if it spares a step, and not otherwise" {
  spares_a_step = plan(spelled("ab ac"), 1, Costs { save: 5, restore: 5 }, _ => 10)
  expect brief(spares_a_step) == "! a +0 b #0 <0 c #1"
  spares_none = plan(spelled("a b"), 1, Costs { save: 5, restore: 5, restart: 10 }, _ => 10)
  expect brief(spares_none) == "! a #0 ! b #1"
}

// Restarting and then saving after `b` would replay `a` in place of `b`, for one save more.
test "of two plans with the same cost and steps, the one with fewer saves is chosen" {
  found = plan(spelled("abx aby acx acy ad"), 1, free, _ => 1)
  expect brief(found) == "! a +0 b x #0 <0 b y #1 <0 d #4 <0 c +0 x #2 <0 y #3"
}

test "huge costs and slot counts don't overflow" {
  most = Int.max_value()
  costs = Costs { save: each(0, most), restore: each(0, most) }
  found = plan(spelled("abx aby acx acy"), 1 << 56, costs, _ => most / 12)
  expect found.cost == most / 12 * if costs == free { 7 } else { 12 }
}

test "one slot moves down a long run, and is saved only as often as pays" {
  words = "a1 ab2 abc3 abcD4 abcDe5 abcDef6 abcDef7"
  found = plan(spelled(words), 1, Costs { save: 5, restore: 0 }, step => match step {
    'a' | 'D' => 10
    else => 1
  })

  expect brief(found)
    == "! a +0 1 #0 <0 b 2 #1 <0 b c 3 #2 <0 b c D +0 4 #3 <0 e 5 #4 <0 e f 6 #5 <0 e f 7 #6"
}

test "instructions can be printed" {
  sequences: List<List<Text>> = [["boot", "buy"], ["boot", "browse"]]
  lines = plan(sequences, 1, free, _ => 1).instructions.map(instruction => "{instruction}")
  expect lines.join(" ")
    == "restart run(boot) save(0) run(buy) finish(0) restore(0) run(browse) finish(1)"
}
