fn marked(words: Str) -> List<List<Size>> {
  var catalog = Catalog<Char> {}
  words.split(' ').map(word => catalog.add(word.char_list(), _ => 10).map(mark => mark.id))
}

test "sequences share marks for as long as they share steps" {
  expect marked("abcd abe abcf abe") == [[0, 1, 2, 3], [0, 1, 4], [0, 1, 2, 5], [0, 1, 4]]
}

test "a sequence may be empty, or go on from the end of an earlier one" {
  expect marked("a  ab c abd ab") == [[0], [], [0, 1], [2], [0, 1, 3], [0, 1]]
}

test "the same step after different ones has another mark" {
  expect marked("ax bx xx") == [[0, 1], [2, 3], [4, 5]]
}

fn by_side(step: Bool) -> Cost {
  if step { 7 } else { 1 }
}

test "each distinct opening has one mark, with its last step and that step's cost" (
  sequences: List<List<Bool>>,
) {
  var catalog = Catalog<Bool> {}
  var ids = Map<List<Bool>, Size>()
  for sequence in sequences {
    marks = catalog.add(sequence, by_side)
    expect marks.size == sequence.size
    for at, mark in marks {
      expect ids.get_or_insert(copy sequence[..=at], ids.size) == mark.id
      expect catalog.entries[mark.id].step == sequence[at] and mark.cost == by_side(sequence[at])
    }
  }
}

test "a plan for the marks, spelled out, is the plan for the steps" (
  sequences: List<List<Bool>>,
  slots: u8,
) {
  costs = Costs { save: 4, restore: 2 }
  (marks, entries) = mark_steps(sequences, by_side)
  expect spell_out(plan(marks, slots % 4, costs, cost_of_mark), entries)
    == plan(sequences, slots % 4, costs, by_side)
}
