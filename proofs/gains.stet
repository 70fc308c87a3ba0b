// Says what the numbers in a strategy's tables are, by recursion and with no tables, and proves
// how large they can be.

part of snapwalk

spec fn weigh(cost: Int, steps: Int) -> Int { cost * cost_weight + steps * step_weight }

// What it takes to restart and run a node's steps, weighed as a Gain is.
spec fn Tree.reach(self, costs: Costs, node: NodeId) -> Int {
  if Int(node) >= @nodes.size { return 0 }
  weigh(costs.restart + @nodes[node].run_cost, @nodes[node].length)
}

spec fn Tree.head_start(self, costs: Costs, anchor: Anchor) -> Int {
  if anchor is some(node) { max(@reach(costs, node) - costs.restore * cost_weight, 0) } else { 0 }
}

spec fn weight_of_save(costs: Costs) -> Int { costs.save * cost_weight + 1 }

spec fn Tree.children(self, node: NodeId) -> [NodeId] {
  claim every child in result { node < child and Int(child) < @nodes.size }

  if Int(node) >= @nodes.size { return [] }
  @links_of(node)
  @nodes[node].children
}

// A spec function can't call itself from a closure over ids. So each one here has a helper that
// counts its way along the children, and an `unfold_` lemma that says the same more plainly.
spec fn Tree.nodes_after(self, node: NodeId) -> Int { max(@nodes.size - Int(node), 0) }

// What it takes to reach each leaf below a node by a restart. A gain is a saving on this.
spec fn Tree.baseline(self, costs: Costs, node: NodeId) -> Int {
  opaque

  decreases (@nodes_after(node), @children(node).size + 1)

  if @children(node).is_empty() { return @reach(costs, node) }
  @baselines(costs, node, @children(node).size).sum()
}

spec fn Tree.baselines(self, costs: Costs, node: NodeId, count: Int) -> [Int] {
  decreases (@nodes_after(node), max(count, 0))

  if not 0 < count <= @children(node).size { return [] }
  @baselines(costs, node, count - 1) + [@baseline(costs, @children(node)[count - 1])]
}

proof fn Tree.unfold_baseline(self, costs: Costs, node: NodeId) {
  claim @baseline(costs, node)
    == if @children(node).is_empty() {
      @reach(costs, node)
    } else {
      @children(node).sum(child => @baseline(costs, child))
    }

  prove every count in 0..=@children(node).size {
    @baselines(costs, node, count) == @children(node)[..count].map(child => @baseline(costs, child))
  }
}

spec fn Tree.useful_slots(self, node: NodeId) -> Int {
  opaque

  decreases (@nodes_after(node), @children(node).size + 1)
  claim 0 <= result <= @nodes_after(node)

  slots_for(@needs(node, @children(node).size))
}

spec fn Tree.needs(self, node: NodeId, count: Int) -> [Int] {
  decreases (@nodes_after(node), max(count, 0))
  claim every need in result { 0 <= need < @nodes_after(node) }

  if not 0 < count <= @children(node).size { return [] }
  @needs(node, count - 1) + [@useful_slots(@children(node)[count - 1])]
}

// The slots that a fork can use, given what its branches can.
spec fn slots_for(needs: [Int]) -> Int {
  most = largest(needs)
  if needs.count(need => need == most) > 1 { most + 1 } else { most }
}

proof fn Tree.unfold_useful_slots(self, node: NodeId) {
  needs = @children(node).map(child => @useful_slots(child))
  claim @useful_slots(node) == slots_for(needs)

  prove every count in 0..=@children(node).size {
    @needs(node, count) == @children(node)[..count].map(child => @useful_slots(child))
  }
}

spec fn Tree.anchors_at(self, node: NodeId, situation: Situation, should_save: Bool) -> Anchors {
  free_slots = min(situation.free_slots, @useful_slots(node))
  if situation.owns_anchor {
    return Anchors { near: situation.anchor, far: none, free_slots }
  }

  Anchors { near: if should_save { node } else { none }, far: situation.anchor, free_slots }
}

spec fn Tree.may_save(self, costs: Costs, node: NodeId, situation: Situation) -> Bool {
  not situation.owns_anchor
    and situation.free_slots > 0
    and @useful_slots(node) > 0
    and @head_start(costs, node) > 0
}

// The best gain below a node.
spec fn Tree.gain(self, costs: Costs, node: NodeId, situation: Situation) -> Int {
  opaque

  decreases (@nodes_after(node), 2, 0)

  if @useful_slots(node) == 0 { return 0 }
  unsaved = @arranged_gain(costs, node, @anchors_at(node, situation, false))
  if not @may_save(costs, node, situation) { return unsaved }
  max(
    unsaved,
    @arranged_gain(costs, node, @anchors_at(node, situation, true)) - weight_of_save(costs),
  )
}

// The gain with these anchors, and the best heir.
spec fn Tree.arranged_gain(self, costs: Costs, node: NodeId, anchors: Anchors) -> Int {
  opaque

  decreases (@nodes_after(node), 1, 0)

  count = @children(node).size
  @side_gains(costs, node, anchors, count).sum() + largest(@bonuses(costs, node, anchors, count))
}

spec fn Tree.side_gains(self, costs: Costs, node: NodeId, anchors: Anchors, count: Int) -> [Int] {
  decreases (@nodes_after(node), 0, max(count, 0))

  if not 0 < count <= @children(node).size { return [] }
  @side_gains(costs, node, anchors, count - 1)
    + [@side_gain(costs, @children(node)[count - 1], anchors)]
}

spec fn Tree.bonuses(self, costs: Costs, node: NodeId, anchors: Anchors, count: Int) -> [Int] {
  decreases (@nodes_after(node), 0, max(count, 0))

  if not 0 < count <= @children(node).size { return [] }
  @bonuses(costs, node, anchors, count - 1) + [@bonus(costs, @children(node)[count - 1], anchors)]
}

proof fn Tree.unfold_arranged_gain(self, costs: Costs, node: NodeId, anchors: Anchors) {
  bonuses = @children(node).map(child => @bonus(costs, child, anchors))
  claim @arranged_gain(costs, node, anchors)
    == @children(node).sum(child => @side_gain(costs, child, anchors)) + largest(bonuses)

  children = @children(node)
  prove every count in 0..=children.size {
    @side_gains(costs, node, anchors, count)
      == children[..count].map(child => @side_gain(costs, child, anchors))
  }

  prove every count in 0..=children.size {
    @bonuses(costs, node, anchors, count)
      == children[..count].map(child => @bonus(costs, child, anchors))
  }
}

spec fn Tree.bonus(self, costs: Costs, node: NodeId, anchors: Anchors) -> Int {
  decreases (@nodes_after(node), 4, 0)

  @heir_gain(costs, node, anchors) - @side_gain(costs, node, anchors)
}

spec fn Tree.side_gain(self, costs: Costs, node: NodeId, anchors: Anchors) -> Int {
  opaque

  decreases (@nodes_after(node), 3, 0)

  from_far = @head_start(costs, anchors.far) + @gain(costs, node, with_far(anchors))
  if anchors.near is none { return from_far }
  max(from_far, @head_start(costs, anchors.near) + @gain(costs, node, with_near(anchors)))
}

spec fn Tree.heir_gain(self, costs: Costs, node: NodeId, anchors: Anchors) -> Int {
  opaque

  decreases (@nodes_after(node), 3, 0)

  released = @gain(costs, node, with_far(anchors))
  if anchors.near is none { return released }
  max(released, @gain(costs, node, owning_near(anchors)))
}

spec fn with_far(anchors: Anchors) -> Situation {
  Situation { anchor: anchors.far, free_slots: anchors.free_slots }
}

spec fn with_near(anchors: Anchors) -> Situation {
  Situation { anchor: anchors.near, free_slots: max(anchors.free_slots - 1, 0) }
}

spec fn owning_near(anchors: Anchors) -> Situation {
  Situation { anchor: anchors.near, free_slots: anchors.free_slots, owns_anchor: true }
}

spec fn Tree.gain_with_heir(self, costs: Costs, node: NodeId, anchors: Anchors, heir: Int) -> Int {
  chosen = @children(node).get(heir) else return 0
  @children(node).sum(child => @side_gain(costs, child, anchors)) + @bonus(costs, chosen, anchors)
}

spec fn Tree.branch_gain(self, costs: Costs, branch: Branch) -> Int {
  @head_start(costs, branch.way_back) + @gain(costs, branch.node, branch.situation)
}

// Whether both anchors are this node or above it.
spec fn Tree.are_anchors_of(self, node: NodeId, anchors: Anchors) -> Bool {
  Int(node) < @nodes.size
    and (anchors.near == node or @is_above(anchors.near, node))
    and @is_above(anchors.far, node)
}

proof fn Tree.has_best_heir(self, costs: Costs, node: NodeId, anchors: Anchors, heir: Int) {
  require 0 <= heir < @children(node).size
  require every child in @children(node) {
    @bonus(costs, child, anchors) <= @bonus(costs, @children(node)[heir], anchors)
  }

  claim @arranged_gain(costs, node, anchors) == @gain_with_heir(costs, node, anchors, heir)

  @unfold_arranged_gain(costs, node, anchors)
}

// The position of an heir that gives the best gain.
spec fn Tree.best_heir(self, costs: Costs, node: NodeId, anchors: Anchors) -> Int {
  opaque

  require @children(node).size > 0
  claim 0 <= result < @children(node).size
  claim @arranged_gain(costs, node, anchors) == @gain_with_heir(costs, node, anchors, result)
  claim every child in @children(node) {
    @bonus(costs, child, anchors) <= @bonus(costs, @children(node)[result], anchors)
  }

  bonuses = @children(node).map(child => @bonus(costs, child, anchors))
  heir = place_of_max(bonuses)
  prove every i, child in @children(node) { @bonus(costs, child, anchors) == bonuses[i] }
  @has_best_heir(costs, node, anchors, heir)
  heir
}

spec fn largest(numbers: [Int]) -> Int {
  if numbers.is_empty() { 0 } else { numbers[place_of_max(numbers)] }
}

spec fn place_of_max(numbers: [Int]) -> Int {
  opaque

  require numbers.size > 0
  decreases numbers.size
  claim 0 <= result < numbers.size and every number in numbers { number <= numbers[result] }

  last = numbers.size - 1
  if last == 0 { return 0 }
  earlier = place_of_max(numbers[..last])
  if numbers[last] > numbers[earlier] { last } else { earlier }
}

proof fn Tree.shares_useful_slots(self, node: NodeId) {
  claim every child in @children(node) { @useful_slots(child) <= @useful_slots(node) }
  claim @children(node).count(child => @useful_slots(child) == @useful_slots(node)) <= 1
  claim if @useful_slots(node) == 0 { @children(node).size <= 1 }
  claim if @children(node).is_empty() { @useful_slots(node) == 0 }

  @unfold_useful_slots(node)
}

proof fn Tree.no_fork_gains_nothing(self, costs: Costs, node: NodeId, anchor: Anchor) {
  anchors = Anchors { near: none, far: anchor, free_slots: 0 }
  claim if @useful_slots(node) == 0 and @children(node).size > 0 {
    @arranged_gain(costs, node, anchors) == 0
  }
}

// No gain is negative, and none is more than the replays that it spares.
proof fn Tree.gain_is_bounded(self, costs: Costs, node: NodeId, situation: Situation) {
  require Int(node) < @nodes.size, @is_above(situation.anchor, node)
  decreases (@nodes_after(node), 2, 0)
  claim 0 <= @gain(costs, node, situation) <= @baseline(costs, node) - @reach(costs, node)

  if @children(node).is_empty() {} else {
    @arranged_gain_is_bounded(costs, node, @anchors_at(node, situation, false))
  }
}

proof fn Tree.arranged_gain_is_bounded(self, costs: Costs, node: NodeId, anchors: Anchors) {
  require @are_anchors_of(node, anchors), @children(node).size > 0
  decreases (@nodes_after(node), 1, 0)
  claim 0 <= @arranged_gain(costs, node, anchors) <= @baseline(costs, node) - @reach(costs, node)

  children = @children(node)
  @links_of(node)
  prove every child in children { @has_bounded_gains(costs, child, anchors) } by {
    @child_gains_are_bounded(costs, child, anchors)
  }

  @unfold_baseline(costs, node)
  heir = @best_heir(costs, node, anchors)
  has_term(children, heir, child => @side_gain(costs, child, anchors))
  has_gap(
    children,
    heir,
    child => @side_gain(costs, child, anchors),
    child => @baseline(costs, child),
  )
}

spec fn Tree.has_bounded_gains(self, costs: Costs, node: NodeId, anchors: Anchors) -> Bool {
  0 <= @side_gain(costs, node, anchors) <= @baseline(costs, node)
    and 0 <= @heir_gain(costs, node, anchors) <= @baseline(costs, node) - @reach(costs, node)
}

proof fn Tree.child_gains_are_bounded(self, costs: Costs, node: NodeId, anchors: Anchors) {
  require Int(node) < @nodes.size, @is_above(anchors.near, node), @is_above(anchors.far, node)
  decreases (@nodes_after(node), 3, 0)
  claim @has_bounded_gains(costs, node, anchors)

  @above_is_earlier(anchors.near, node)
  @above_is_earlier(anchors.far, node)
  @gain_is_bounded(costs, node, with_far(anchors))
}

proof fn has_term<T: Exact>(items: [T], at: Int, f: fn(T) -> Int) {
  require 0 <= at < items.size, every item in items { f(item) >= 0 }
  claim f(items[at]) <= items.sum(f)
}

proof fn has_gap<T: Exact>(items: [T], at: Int, low: fn(T) -> Int, high: fn(T) -> Int) {
  require 0 <= at < items.size, every item in items { low(item) <= high(item) }
  claim items.sum(low) - low(items[at]) <= items.sum(high) - high(items[at])
}

// Whether every number that a strategy works out fits in a Gain.
spec fn Tree.gains_fit(self, costs: Costs) -> Bool {
  opaque
  every id: NodeId, _ in @nodes { @baseline(costs, id) < 1 << 127 }
}

proof fn Tree.reach_fits(self, costs: Costs, node: NodeId) {
  require @gains_fit(costs), Int(node) < @nodes.size
  claim @reach(costs, node) <= @baseline(costs, node) < 1 << 127

  @gain_is_bounded(costs, node, Situation { anchor: none, free_slots: 0 })
}

proof fn Tree.branch_fits(self, costs: Costs, branch: Branch) {
  require @gains_fit(costs), Int(branch.node) < @nodes.size
  require @is_above(branch.situation.anchor, branch.node), @is_above(branch.way_back, branch.node)
  claim 0 <= @branch_gain(costs, branch) < 1 << 127

  @above_is_earlier(branch.way_back, branch.node)
  @gain_is_bounded(costs, branch.node, branch.situation)
}

proof fn Tree.branches_fit(self, costs: Costs, node: NodeId, anchors: Anchors) {
  children = @children(node)

  require @gains_fit(costs), @are_anchors_of(node, anchors), children.size > 0

  claim every child in children {
    0 <= @side_gain(costs, child, anchors) and 0 <= @heir_gain(costs, child, anchors)
  }

  claim every count in 0..=children.size {
    0 <= children[..count].sum(child => @side_gain(costs, child, anchors)) < 1 << 127
  }

  claim 0 <= @arranged_gain(costs, node, anchors) < 1 << 127

  @reach_fits(costs, node)
  @arranged_gain_is_bounded(costs, node, anchors)
  prove every child in children { @has_bounded_gains(costs, child, anchors) } by {
    @child_gains_are_bounded(costs, child, anchors)
  }

  @unfold_baseline(costs, node)
  sum_le(children, child => @side_gain(costs, child, anchors), child => @baseline(costs, child))
}
