// Proves that a node's children share out its sequences, so that totals over the tree are bounded
// by totals over the sequences.

part of snapwalk

spec fn Tree.opening_of<Step: Key + Copy + Owned>(
  self,
  node: NodeId,
  sequences: [List<Step>],
) -> [Step] {
  opening_at(node, @nodes, sequences)
}

proof fn facts_of<Step: Key + Copy + Owned>(tree: Tree, node: NodeId, sequences: [List<Step>]) {
  require is_tree_of(tree.nodes, sequences), Int(node) < tree.nodes.size
  claim is_sound(tree.nodes[node], sequences), is_split(tree.nodes[node], tree.nodes, sequences)
  claim tree.opening_of(node, sequences).size == tree.nodes[node].length
  claim every child in tree.children(node) {
    goes_past(tree.opening_of(node, sequences), tree.opening_of(child, sequences))
  }
}

// A sequence that goes past a node goes through just one of its children.
proof fn takes_one_way<Step: Key + Copy + Owned>(
  tree: Tree,
  node: NodeId,
  sequences: [List<Step>],
  sequence: [Step],
) {
  require is_tree_of(tree.nodes, sequences), Int(node) < tree.nodes.size
  require any each in sequences { each == sequence }
  claim tree.children(node).count(child => tree.opening_of(child, sequences).is_prefix_of(sequence))
    == Int(goes_past(tree.opening_of(node, sequences), sequence))

  steps = tree.opening_of(node, sequences)
  facts_of(tree, node, sequences)
  prove every child in tree.children(node) {
    way = tree.opening_of(child, sequences)
    if way.is_prefix_of(sequence) {
      goes_past(steps, sequence) and way.get(steps.size) == sequence.get(steps.size)
    }
  }
}

// Adds up the weights of the sequences that pass through a node.
spec fn Tree.total_through<Step: Key + Copy + Owned>(
  self,
  node: NodeId,
  sequences: [List<Step>],
  weights: [Int],
) -> Int {
  opaque
  range_list(0, sequences.size).sum(index => @share(node, sequences, weights, index))
}

spec fn Tree.share<Step: Key + Copy + Owned>(
  self,
  node: NodeId,
  sequences: [List<Step>],
  weights: [Int],
  index: Int,
) -> Int {
  if @is_on_way(node, sequences, index) { weights.get(index) else 0 } else { 0 }
}

spec fn Tree.is_on_way<Step: Key + Copy + Owned>(
  self,
  node: NodeId,
  sequences: [List<Step>],
  index: Int,
) -> Bool {
  0 <= index < sequences.size and @opening_of(node, sequences).is_prefix_of(sequences[index])
}

proof fn counts_as_sum<T: Exact>(items: [T], test: fn(T) -> Bool, weight: Int) {
  require items.count(test) <= 1
  claim items.sum(item => if test(item) { weight } else { 0 })
    == if items.count(test) == 1 { weight } else { 0 }
}

proof fn children_share_one<Step: Key + Copy + Owned>(
  tree: Tree,
  node: NodeId,
  sequences: [List<Step>],
  weights: [Int],
  index: Int,
) {
  require is_tree_of(tree.nodes, sequences), Int(node) < tree.nodes.size
  require weights.size == sequences.size, 0 <= index < sequences.size, weights[index] >= 0
  claim tree.children(node).sum(child => tree.share(child, sequences, weights, index))
    <= tree.share(node, sequences, weights, index)

  takes_one_way(tree, node, sequences, sequences[index])
  counts_as_sum(
    tree.children(node),
    child => tree.is_on_way(child, sequences, index),
    weights[index],
  )
}

proof fn children_share_total<Step: Key + Copy + Owned>(
  tree: Tree,
  node: NodeId,
  sequences: [List<Step>],
  weights: [Int],
) {
  total = tree.total_through(node, sequences, weights)

  require is_tree_of(tree.nodes, sequences), Int(node) < tree.nodes.size
  require weights.size == sequences.size, every weight in weights { weight >= 0 }

  claim tree.children(node).sum(child => tree.total_through(child, sequences, weights)) <= total
  claim tree.nodes[node].example < weights.size
    and weights[tree.nodes[node].example] <= total <= weights.sum()

  children = tree.children(node)
  indexes = range_list(0, sequences.size)
  has_term(indexes, tree.nodes[node].example, index => tree.share(node, sequences, weights, index))

  sum_by_rows_or_columns(
    children,
    indexes,
    (child, index) => tree.share(child, sequences, weights, index),
    child => tree.total_through(child, sequences, weights),
    index => children.sum(child => tree.share(child, sequences, weights, index)),
  )
  prove every index in indexes {
    children.sum(child => tree.share(child, sequences, weights, index))
      <= tree.share(node, sequences, weights, index)
  } by {
    children_share_one(tree, node, sequences, weights, index)
  }
}

// What it takes to restart and run each sequence, weighed as a Gain is.
spec fn separate_weights<Step: Key + Copy + Owned>(
  sequences: [List<Step>],
  costs: Costs,
  run_cost: pure fn(Step) -> Cost uses nothing,
) -> [Int] {
  sequences.map(
    sequence => weigh(
      costs.restart + sequence.sum(step => meaning.price(step, run_cost)),
      sequence.size,
    )
  )
}

proof fn weights_add_up<Step: Key + Copy + Owned>(
  sequences: [List<Step>],
  costs: Costs,
  run_cost: pure fn(Step) -> Cost uses nothing,
) {
  decreases sequences.size
  claim separate_weights(sequences, costs, run_cost).sum() == weigh(
    meaning.separate_cost(sequences, costs, run_cost),
    sequences.sum(sequence => sequence.size),
  )

  if sequences.size > 0 {
    weights_add_up(sequences[..sequences.size - 1], costs, run_cost)
  }
}

proof fn baseline_is_within_total<Step: Key + Copy + Owned>(
  tree: Tree,
  node: NodeId,
  sequences: [List<Step>],
  costs: Costs,
  weights: [Int],
) {
  require is_tree_of(tree.nodes, sequences), Int(node) < tree.nodes.size
  require weights.size == sequences.size, every weight in weights { weight >= 0 }
  require every id: NodeId, each in tree.nodes {
    weights.get(each.example) is some(weight) and tree.reach(costs, id) <= weight
  }

  decreases tree.nodes.size - Int(node)
  claim tree.baseline(costs, node) <= tree.total_through(node, sequences, weights)

  children_share_total(tree, node, sequences, weights)
  tree.unfold_baseline(costs, node)
  prove every child in tree.children(node) {
    tree.baseline(costs, child) <= tree.total_through(child, sequences, weights)
  } by {
    baseline_is_within_total(tree, child, sequences, costs, weights)
  }
}

proof fn baselines_fit<Step: Key + Copy + Owned>(
  tree: Tree,
  sequences: [List<Step>],
  costs: Costs,
  run_cost: pure fn(Step) -> Cost uses nothing,
) {
  separately = meaning.separate_cost(sequences, costs, run_cost)

  require is_tree_of(tree.nodes, sequences), node_costs_add_up(tree.nodes, sequences, run_cost)
  require separately <= Int.max_value(), sequences.sum(sequence => sequence.size) <= max_steps

  claim every id: NodeId, _ in tree.nodes { tree.baseline(costs, id) < weigh(separately + 1, 0) }
  claim tree.gains_fit(costs)

  weights = separate_weights(sequences, costs, run_cost)
  weights_add_up(sequences, costs, run_cost)

  // So a part of the sequences weighs no more than all of them.
  prove every weight in weights { weight >= 0 }

  prove every id: NodeId, _ in tree.nodes {
    tree.baseline(costs, id) < weigh(separately + 1, 0)
  } by {
    baseline_is_within_total(tree, id, sequences, costs, weights)
    children_share_total(tree, id, sequences, weights)
  }
}
