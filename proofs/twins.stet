// Proves that plans for any two trees of the same sequences cost the same, whatever order their
// branches are in. Two nodes are *twins* if the same steps lead to them.

part of snapwalk

spec fn Tree.is_for(self, marks: [List<Mark>]) -> Bool {
  is_tree_of(@nodes, marks)
    and node_costs_add_up(@nodes, marks, cost_of_mark)
    and are_needed(@nodes)
}

spec data Trees { left: Tree, right: Tree, marks: List<List<Mark>> }

spec fn Trees.are_twins(self, left: NodeId, right: NodeId) -> Bool {
  @left.is_for(@marks)
    and @right.is_for(@marks)
    and Int(left) < @left.nodes.size
    and Int(right) < @right.nodes.size
    and @left.opening_of(left, @marks) == @right.opening_of(right, @marks)
}

// The sequences through a node have no more steps in common.
proof fn Tree.has_all_shared(self, node: NodeId, steps: [Mark], marks: [List<Mark>]) {
  require @is_for(marks), Int(node) < @nodes.size
  require every sequence in marks {
    if @opening_of(node, marks).is_prefix_of(sequence) { steps.is_prefix_of(sequence) }
  }

  claim steps.is_prefix_of(@opening_of(node, marks))

  facts_of(self, node, marks)
  if @nodes[node].ends.first() is some(end) {
    prove @nodes[node].ends.count_of(end) > 0
  } else {
    (first, second) = (@children(node)[0], @children(node)[1])
    at = @nodes[node].length
    prove @opening_of(first, marks).get(at) != @opening_of(second, marks).get(at)
  }
}

// A sequence that takes a child's first step takes all of them.
proof fn Tree.follows_child(
  self,
  node: NodeId,
  child: NodeId,
  sequence: [Mark],
  marks: [List<Mark>],
) {
  require @is_for(marks), Int(node) < @nodes.size, @children(node).has(child)
  require any each in marks { each == sequence }
  require goes_past(@opening_of(node, marks), sequence)
  require sequence.get(@nodes[node].length) == @opening_of(child, marks).get(@nodes[node].length)
  claim @opening_of(child, marks).is_prefix_of(sequence)

  facts_of(self, node, marks)
}

proof fn Tree.opens_within(
  self,
  node: NodeId,
  child: NodeId,
  other: Tree,
  other_child: NodeId,
  marks: [List<Mark>],
) {
  at = @nodes[node].length

  require @is_for(marks), Int(node) < @nodes.size, @children(node).has(child)
  require other.is_for(marks), Int(other_child) < other.nodes.size
  require goes_past(@opening_of(node, marks), other.opening_of(other_child, marks))
  require other.opening_of(other_child, marks).get(at) == @opening_of(child, marks).get(at)

  claim @opening_of(child, marks).is_prefix_of(other.opening_of(other_child, marks))

  prove every sequence in marks {
    if other.opening_of(other_child, marks).is_prefix_of(sequence) {
      @opening_of(child, marks).is_prefix_of(sequence)
    }
  } by {
    @follows_child(node, child, sequence, marks)
  }

  other.has_all_shared(other_child, @opening_of(child, marks), marks)
}

proof fn Trees.child_has_twin(self, left: NodeId, right: NodeId, child: NodeId) {
  require @are_twins(left, right), @left.children(left).has(child)
  claim @right.children(right)
      .count(other => @right.opening_of(other, @marks) == @left.opening_of(child, @marks))
    == 1

  facts_of(@left, left, @marks)
  facts_of(@left, child, @marks)
  facts_of(@right, right, @marks)
  sequence = @marks[@left.nodes[child].example]
  takes_one_way(@right, right, @marks, sequence)
  prove every other in @right.children(right) {
    if @right.opening_of(other, @marks).is_prefix_of(sequence) {
      @right.opening_of(other, @marks) == @left.opening_of(child, @marks)
    }
  } by {
    @left.opens_within(left, child, @right, other, @marks)
    @right.opens_within(right, other, @left, child, @marks)
  }
}

// The child of `right` that's this node's twin.
spec fn Trees.twin_of(self, child: NodeId, right: NodeId) -> NodeId {
  @right.children(right)
      .first_where(other => @right.opening_of(other, @marks) == @left.opening_of(child, @marks))
    else right
}

proof fn Trees.children_are_twins(self, left: NodeId, right: NodeId) {
  twins = @left.children(left).map(child => @twin_of(child, right))

  require @are_twins(left, right)

  claim every child in @left.children(left) { @are_twins(child, @twin_of(child, right)) }
  claim is_permutation(twins, @right.children(right))

  prove every child in @left.children(left) {
    @are_twins(child, @twin_of(child, right)) and @right.children(right).has(@twin_of(child, right))
  } by {
    @child_has_twin(left, right, child)
  }

  prove every id: NodeId { twins.count_of(id) == @right.children(right).count_of(id) } by {
    if @right.children(right).has(id) {
      Trees { left: @right, right: @left, marks: @marks }.child_has_twin(right, left, id)
      facts_of(@right, right, @marks)
      unfold is_split(@right.nodes[right], @right.nodes, @marks)
      prove every child in @left.children(left) {
        (@twin_of(child, right) == id)
          == (@left.opening_of(child, @marks) == @right.opening_of(id, @marks))
      }

      prove twins.count_of(id) == 1
    }
  }
}

proof fn reordering_keeps_totals(numbers: [Int], reordered: [Int]) {
  require is_permutation(numbers, reordered)
  claim numbers.sum() == reordered.sum() and largest(numbers) == largest(reordered)
  claim slots_for(numbers) == slots_for(reordered)
}

// What's true of each pair of twins below two forks is true of their totals.
proof fn Trees.totals_alike(
  self,
  left: NodeId,
  right: NodeId,
  on_left: fn(NodeId) -> Int,
  on_right: fn(NodeId) -> Int,
) {
  require @are_twins(left, right)
  require every child in @left.children(left) { on_left(child) == on_right(@twin_of(child, right)) }
  claim @left.children(left).size == @right.children(right).size
  claim @left.children(left).sum(on_left) == @right.children(right).sum(on_right)
  claim largest(@left.children(left).map(on_left)) == largest(@right.children(right).map(on_right))
  claim slots_for(@left.children(left).map(on_left))
    == slots_for(@right.children(right).map(on_right))

  twins = @left.children(left).map(child => @twin_of(child, right))
  @children_are_twins(left, right)
  permutation_size(twins, @right.children(right))
  permutation_map(twins, @right.children(right), on_right)
  prove twins.map(on_right) == @left.children(left).map(on_left)
  reordering_keeps_totals(@left.children(left).map(on_left), @right.children(right).map(on_right))
}

proof fn Trees.needs_alike(self, costs: Costs, left: NodeId, right: NodeId) {
  require @are_twins(left, right)
  decreases @left.nodes_after(left)
  claim @left.baseline(costs, left) == @right.baseline(costs, right)
  claim @left.useful_slots(left) == @right.useful_slots(right)

  @children_are_twins(left, right)
  prove every child in @left.children(left) {
    @left.baseline(costs, child) == @right.baseline(costs, @twin_of(child, right))
      and @left.useful_slots(child) == @right.useful_slots(@twin_of(child, right))
  } by {
    @needs_alike(costs, child, @twin_of(child, right))
  }

  @totals_alike(left, right, id => @left.baseline(costs, id), id => @right.baseline(costs, id))
  @totals_alike(left, right, id => @left.useful_slots(id), id => @right.useful_slots(id))
  @left.unfold_baseline(costs, left)
  @left.unfold_useful_slots(left)
}

proof fn Trees.visits_alike(self, left: NodeId, right: NodeId) {
  require @are_twins(left, right)
  decreases @left.nodes_after(left)
  claim @left.visits_from(left) == @right.visits_from(right)

  @children_are_twins(left, right)
  prove every child in @left.children(left) {
    @left.visits_from(child) == @right.visits_from(@twin_of(child, right))
  } by {
    @visits_alike(child, @twin_of(child, right))
  }

  @totals_alike(left, right, id => @left.visits_from(id), id => @right.visits_from(id))
  @left.unfold_nodes_below(left, @left.children(left).size)
}

spec fn Trees.start_alike(self, costs: Costs, left: Anchor, right: Anchor) -> Bool {
  (left is none) == (right is none)
    and @left.head_start(costs, left) == @right.head_start(costs, right)
}

proof fn Trees.gain_alike(
  self,
  costs: Costs,
  left: NodeId,
  right: NodeId,
  on_left: Situation,
  on_right: Situation,
) {
  require @are_twins(left, right), @start_alike(costs, on_left.anchor, on_right.anchor)
  require on_left.free_slots == on_right.free_slots, on_left.owns_anchor == on_right.owns_anchor
  decreases (@left.nodes_after(left), 1)
  claim @left.gain(costs, left, on_left) == @right.gain(costs, right, on_right)

  @needs_alike(costs, left, right)
  @arrange_alike(
    costs,
    left,
    right,
    @left.anchors_at(left, on_left, false),
    @right.anchors_at(right, on_right, false),
  )
  @arrange_alike(
    costs,
    left,
    right,
    @left.anchors_at(left, on_left, true),
    @right.anchors_at(right, on_right, true),
  )
}

proof fn Trees.arrange_alike(
  self,
  costs: Costs,
  left: NodeId,
  right: NodeId,
  on_left: Anchors,
  on_right: Anchors,
) {
  require @are_twins(left, right), on_left.free_slots == on_right.free_slots
  require @start_alike(costs, on_left.near, on_right.near),
    @start_alike(costs, on_left.far, on_right.far)
  decreases (@left.nodes_after(left), 0)
  claim @left.arranged_gain(costs, left, on_left) == @right.arranged_gain(costs, right, on_right)

  @children_are_twins(left, right)
  prove every child in @left.children(left) {
    @left.side_gain(costs, child, on_left)
        == @right.side_gain(costs, @twin_of(child, right), on_right)
      and @left.heir_gain(costs, child, on_left)
        == @right.heir_gain(costs, @twin_of(child, right), on_right)
  } by {
    twin = @twin_of(child, right)
    @gain_alike(costs, child, twin, with_far(on_left), with_far(on_right))
    @gain_alike(costs, child, twin, with_near(on_left), with_near(on_right))
    @gain_alike(costs, child, twin, owning_near(on_left), owning_near(on_right))
  }

  @totals_alike(
    left,
    right,
    id => @left.side_gain(costs, id, on_left),
    id => @right.side_gain(costs, id, on_right),
  )
  @totals_alike(
    left,
    right,
    id => @left.bonus(costs, id, on_left),
    id => @right.bonus(costs, id, on_right),
  )
  @left.unfold_arranged_gain(costs, left, on_left)
  @right.unfold_arranged_gain(costs, right, on_right)
}

proof fn Trees.cost_alike(self, slots: Size, costs: Costs) {
  require @left.is_for(@marks), @right.is_for(@marks)
  claim @left.planned_cost(slots, costs) == @right.planned_cost(slots, costs)

  if @marks.size > 0 {
    root = NodeId(0)
    start = Situation { anchor: none, free_slots: slots }
    @left.has_all_shared(root, @right.opening_of(root, @marks), @marks)
    @right.has_all_shared(root, @left.opening_of(root, @marks), @marks)
    @needs_alike(costs, root, root)
    @gain_alike(costs, root, root, start, start)
    @visits_alike(root, root)
  }
}
