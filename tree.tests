fn merged(words: Str) -> Tree {
  merge(words.split(' ').map(word => word.char_list()), _ => 10)
}

test "a node is where sequences part" {
  tree = merged("abcd abe abcf")
  expect tree.nodes.map(node => node.length) == [2, 3, 3, 4, 4]
  expect tree.nodes.map(node => node.run_cost) == [20, 30, 30, 40, 40]
  expect tree.nodes.map(node => node.ends) == [[], [], [1], [0], [2]]
  expect tree.nodes.map(node => node.children.map(id => Int(id))) == [[1, 2], [3, 4], [], [], []]
}

test "a sequence may be empty, repeated or the start of another" {
  tree = merged("abc a  abc")
  expect tree.nodes.map(node => node.length) == [0, 1, 3]
  expect tree.nodes.map(node => node.ends) == [[2], [1], [0, 3]]
}

test "the same step after different ones isn't shared" {
  expect merged("ax bx").nodes.map(node => node.length) == [0, 2, 2]
}

test "the tree has each distinct opening once" (sequences: List<List<Bool>>) {
  var openings = Set<List<Bool>>()
  for sequence in sequences {
    for length in 1..=sequence.size { openings.add(copy sequence[..length]) }
  }

  tree = merge(sequences, _ => 1)
  steps =
    tree.nodes.sum(node => node.length - (node.parent.map(id => tree.nodes[id].length) else 0))
  expect steps == openings.size
}
