// Proves that with enough slots and free snapshots, a strategy gets the most gain that there is,
// and that it can only do so by going back no further than each fork.

part of snapwalk

spec fn is_free(costs: Costs) -> Bool { costs.save == 0 and costs.restore == 0 }

spec fn Strategy.is_roomy(self) -> Bool {
  is_free(@costs) and @slots >= @tree.useful_slots(NodeId(0))
}

// The gain from saving at every fork for free. A fork that takes nothing to reach isn't saved.
spec fn Tree.ideal(self, costs: Costs, node: NodeId) -> Int {
  opaque

  decreases (@nodes_after(node), @children(node).size + 1)

  @ideals(costs, node, @children(node).size).sum() + @ideal_at(costs, node)
}

spec fn Tree.ideals(self, costs: Costs, node: NodeId, count: Int) -> [Int] {
  decreases (@nodes_after(node), max(count, 0))

  if not 0 < count <= @children(node).size { return [] }
  @ideals(costs, node, count - 1) + [@ideal(costs, @children(node)[count - 1])]
}

spec fn Tree.is_worth_saving(self, costs: Costs, node: NodeId) -> Bool {
  @children(node).size > 1 and @reach(costs, node) > 0
}

spec fn Tree.ideal_at(self, costs: Costs, node: NodeId) -> Int {
  if @is_worth_saving(costs, node) {
    (@children(node).size - 1) * @reach(costs, node) - 1
  } else {
    0
  }
}

spec fn Tree.ideal_below(self, costs: Costs, node: NodeId) -> Int {
  @children(node).sum(child => @ideal(costs, child))
}

proof fn Tree.unfold_ideal(self, costs: Costs, node: NodeId) {
  claim @ideal(costs, node) == @ideal_below(costs, node) + @ideal_at(costs, node)

  prove every count in 0..=@children(node).size {
    @ideals(costs, node, count) == @children(node)[..count].map(child => @ideal(costs, child))
  }
}

proof fn Tree.no_fork_has_no_ideal(self, costs: Costs, node: NodeId) {
  require @useful_slots(node) == 0
  decreases @nodes_after(node)
  claim @ideal(costs, node) == 0

  @shares_useful_slots(node)
  if @children(node).size > 0 { @no_fork_has_no_ideal(costs, @children(node)[0]) }
}

// Compares two sums without one item, where each of the others differs by at least `margin`.
proof fn others_differ(low: [Int], high: [Int], at: Int, margin: Int) {
  require low.size == high.size, 0 <= at < low.size
  require every i, each in low { i == at or each + margin <= high[i] }
  claim low.sum() - low[at] + (low.size - 1) * margin <= high.sum() - high[at]
}

proof fn Tree.gain_is_at_most_ideal(self, costs: Costs, node: NodeId, situation: Situation) {
  require is_free(costs), Int(node) < @nodes.size, @is_above(situation.anchor, node)
  decreases (@nodes_after(node), 1)
  claim @gain(costs, node, situation) <= @ideal(costs, node)

  if @useful_slots(node) == 0 {
    @no_fork_has_no_ideal(costs, node)
  } else {
    @unfold_ideal(costs, node)
    @above_is_earlier(situation.anchor, node)
    reach = @reach(costs, node)
    @arranged_gain_is_at_most(costs, node, @anchors_at(node, situation, false), max(reach - 1, 0))
    @arranged_gain_is_at_most(costs, node, @anchors_at(node, situation, true), reach)
  }
}

proof fn Tree.arranged_gain_is_at_most(
  self,
  costs: Costs,
  node: NodeId,
  anchors: Anchors,
  per_trip: Int,
) {
  children = @children(node)

  require is_free(costs), @are_anchors_of(node, anchors), children.size > 0
  require @head_start(costs, anchors.near) <= per_trip, @head_start(costs, anchors.far) <= per_trip
  decreases (@nodes_after(node), 0)

  claim @arranged_gain(costs, node, anchors)
    <= @ideal_below(costs, node) + (children.size - 1) * per_trip

  @above_children(anchors.near, node)
  prove every child in children {
    @side_gain(costs, child, anchors) <= @ideal(costs, child) + per_trip
      and @heir_gain(costs, child, anchors) <= @ideal(costs, child)
  } by {
    @gain_is_at_most_ideal(costs, child, with_far(anchors))
  }

  others_differ(
    children.map(child => @side_gain(costs, child, anchors)),
    children.map(child => @ideal(costs, child)),
    @best_heir(costs, node, anchors),
    -per_trip,
  )
}

proof fn Tree.arranged_gain_is_at_least(
  self,
  costs: Costs,
  node: NodeId,
  anchors: Anchors,
  heir: Int,
  per_trip: Int,
) {
  children = @children(node)

  require 0 <= heir < children.size,
    @heir_gain(costs, children[heir], anchors) >= @ideal(costs, children[heir])
  require every i, child in children {
    i == heir or @side_gain(costs, child, anchors) >= @ideal(costs, child) + per_trip
  }

  claim @arranged_gain(costs, node, anchors)
    >= @ideal_below(costs, node) + (children.size - 1) * per_trip

  prove @bonus(costs, children[heir], anchors)
    <= @bonus(costs, children[@best_heir(costs, node, anchors)], anchors)
  others_differ(
    children.map(child => @ideal(costs, child)),
    children.map(child => @side_gain(costs, child, anchors)),
    heir,
    per_trip,
  )
}

proof fn Tree.enough_slots_reach_ideal(self, costs: Costs, node: NodeId, situation: Situation) {
  require is_free(costs), not situation.owns_anchor, situation.free_slots >= @useful_slots(node)
  decreases @nodes_after(node)
  claim @gain(costs, node, situation) >= @ideal(costs, node)

  unfold @gain(costs, node, situation)
  @shares_useful_slots(node)
  if @useful_slots(node) == 0 { return }

  // The hungriest branch is the heir, and each of the others can spare a slot for this fork.
  children = @children(node)
  should_save = @is_worth_saving(costs, node)
  anchors = @anchors_at(node, situation, should_save)
  per_trip = if should_save { @reach(costs, node) } else { 0 }
  heir = @hungriest(node)
  prove every i, child in children {
    @heir_gain(costs, child, anchors) >= @ideal(costs, child)
      and (i == heir or @side_gain(costs, child, anchors) >= @ideal(costs, child) + per_trip)
  } by {
    @enough_slots_reach_ideal(costs, child, with_far(anchors))
    if i != heir { @enough_slots_reach_ideal(costs, child, with_near(anchors)) }
  }

  @arranged_gain_is_at_least(costs, node, anchors, heir, per_trip)
  @unfold_ideal(costs, node)
}

spec fn Tree.hungriest(self, node: NodeId) -> Int {
  opaque

  require @children(node).size > 0
  claim 0 <= result < @children(node).size
  claim every i, child in @children(node) {
    i == result or @useful_slots(child) < @useful_slots(node)
  }

  needs = @children(node).map(child => @useful_slots(child))
  @unfold_useful_slots(node)
  only_first_needs_all(needs)
  prove every i, child in @children(node) { @useful_slots(child) == needs[i] }
  place_of_max(needs)
}

proof fn only_first_needs_all(needs: [Int]) {
  require needs.size > 0

  first = place_of_max(needs)
  claim every i, need in needs { i == first or need < slots_for(needs) }
}

// How many steps lead to a node's parent.
spec fn Tree.length_above(self, node: NodeId) -> Int {
  if Int(node) < @nodes.size and @nodes[node].parent is some(parent) and Int(parent) < @nodes.size {
    @nodes[parent].length
  } else {
    0
  }
}

// Whether a visit runs none of its parent's steps, and has the ideal gain below it.
spec fn Strategy.is_direct(self, visit: Visit) -> Bool {
  @tree.start_length(visit) == @tree.length_above(visit.node)
    and @tree.gain(@costs, visit.node, visit.situation) == @tree.ideal(@costs, visit.node)
}

// Whether a visit starts from its parent or above, and gains no more than the ideal.
spec fn Strategy.is_at_most_ideal(self, parent: NodeId, visit: Visit) -> Bool {
  @tree.children(parent).has(visit.node)
    and (start_of(visit) == parent or @tree.is_above(start_of(visit), parent))
    and @tree.gain(@costs, visit.node, visit.situation) <= @tree.ideal(@costs, visit.node)
    and @tree.credit(@costs, visit) <= @tree.reach(@costs, parent)
}

proof fn Strategy.next_is_at_most_ideal(
  self,
  visit: Visit,
  decision: Decision,
  visits: [Visit],
  at: Int,
) {
  require is_free(@costs), @follows(visit, decision, visits), 0 <= at < visits.size
  claim @is_at_most_ideal(visit.node, visits[at])
  claim at == 0 or decision.should_save or start_of(visits[at]) != visit.node

  @tree.branches_can_arrive(@costs, @slots, visit.node, visit.situation, decision)
  @tree.above_is_earlier(visit.situation.anchor, visit.node)
  @tree.gain_is_at_most_ideal(@costs, visits[at].node, visits[at].situation)
  prove is_approach(visits[at].approach, visit, decision.branches, at)
}

// The visits can fall short of the ideal by at most the 1 that a save weighs. A replay weighs far
// more, so there's none. Then the fork was saved, and they don't fall short at all.
proof fn Strategy.next_are_direct(self, visit: Visit, decision: Decision, visits: [Visit]) {
  require is_free(@costs), @follows(visit, decision, visits), @is_direct(visit)
  claim every next in visits { @is_direct(next) }

  if visits.is_empty() { return }
  node = visit.node
  reach = @tree.reach(@costs, node)
  @visits_are_children(visit, decision, visits)
  permutation_size(visits.map(each => each.node), @tree.children(node))
  permutation_sum(
    visits.map(each => each.node),
    @tree.children(node),
    id => @tree.ideal(@costs, id),
  )
  @visits_spare(visit, decision.branches, visits, visits.size)
  @tree.unfold_ideal(@costs, node)
  prove decision.branches[visits.size - 1].way_back
    == @tree.anchors_at(node, visit.situation, decision.should_save).far

  spared = visits.map(each => @spared(each))
  ideals = visits.map(each => @tree.ideal(@costs, each.node))
  shortfall = Int(@tree.is_worth_saving(@costs, node)) - Int(decision.should_save)
  prove ideals.sum() == @tree.ideal_below(@costs, node)
  prove spared.sum() == reach + @tree.ideal(@costs, node) + Int(decision.should_save)
  prove spared.sum() == ideals.sum() + visits.size * reach - shortfall
  prove every at, next in visits {
    @is_at_most_ideal(node, next) and spared[at] <= ideals[at] + reach
  } by {
    @next_is_at_most_ideal(visit, decision, visits, at)
  }

  prove every at, next in visits {
    @spared(next) >= @tree.ideal(@costs, next.node) + reach - shortfall
  } by {
    others_differ(spared, ideals, at, -reach)
  }

  prove every next in visits {
    start_of(next) == node or (start_of(next) is none and reach == 0)
  } by {
    if start_of(next) != node { @tree.above_is_earlier(start_of(next), node) }
  }

  if visits.size > 1 { @next_is_at_most_ideal(visit, decision, visits, 1) }

  // The second visit starts at this node, which takes a snapshot of it.
  prove shortfall <= 0
  @tree.links_of(node)
}
