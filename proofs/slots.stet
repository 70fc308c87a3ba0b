// Proves that no tree has a use for more slots than log2 of the number of its sequences.

part of snapwalk

proof fn log2_grows(low: Int, high: Int) {
  require low <= high
  decreases max(high, 0)
  claim meaning.log2(low) <= meaning.log2(high)

  if low > 1 { log2_grows(low / 2, high / 2) }
}

proof fn log2_of_sum(a: Int, b: Int, total: Int) {
  require a >= 1, b >= 1, a + b <= total
  claim min(meaning.log2(a), meaning.log2(b)) < meaning.log2(total)
}

// A fork only needs a slot more if two of its branches need the most, and that doubles the count.
proof fn slots_for_counts(needs: [Int], counts: [Int], total: Int) {
  require needs.size == counts.size, counts.sum() <= total
  require every i, count in counts { count >= 1 and needs[i] <= meaning.log2(count) }
  claim slots_for(needs) <= meaning.log2(total)

  if needs.size > 0 {
    first = place_of_max(needs)
    most = largest(needs)
    log2_grows(counts[first], total)
    if needs.count(need => need == most) > 1 {
      prove every i, need in needs {
        if i != first and need == most { most < meaning.log2(total) }
      } by {
        log2_of_sum(counts[first], counts[i], total)
      }
    }
  }
}

proof fn useful_slots_are_few<Step: Key + Copy + Owned>(
  tree: Tree,
  node: NodeId,
  sequences: [List<Step>],
  ones: [Int],
) {
  require is_tree_of(tree.nodes, sequences), Int(node) < tree.nodes.size
  require ones.size == sequences.size, every one in ones { one == 1 }
  decreases tree.nodes_after(node)
  claim 1 <= tree.total_through(node, sequences, ones) <= sequences.size
  claim tree.useful_slots(node) <= meaning.log2(tree.total_through(node, sequences, ones))

  children_share_total(tree, node, sequences, ones)
  prove every child in tree.children(node) {
    count = tree.total_through(child, sequences, ones)
    count >= 1 and tree.useful_slots(child) <= meaning.log2(count)
  } by {
    useful_slots_are_few(tree, child, sequences, ones)
  }

  tree.unfold_useful_slots(node)
  slots_for_counts(
    tree.children(node).map(child => tree.useful_slots(child)),
    tree.children(node).map(child => tree.total_through(child, sequences, ones)),
    tree.total_through(node, sequences, ones),
  )
}

proof fn few_slots_are_useful<Step: Key + Copy + Owned>(tree: Tree, sequences: [List<Step>]) {
  require is_tree_of(tree.nodes, sequences)
  claim tree.useful_slots(NodeId(0)) <= meaning.log2(sequences.size)

  if tree.nodes.size > 0 {
    ones = sequences.map(_ => 1)
    useful_slots_are_few(tree, NodeId(0), sequences, ones)
  }
}
