// Proves that a strategy's tables hold the gains, and says what its decisions are like.

part of snapwalk

// Whether the nodes from this position on have their tables.
spec fn Strategy.is_known_from(self, first: Int) -> Bool {
  @tree.gains_fit(@costs)
    and @outlooks.size == @tree.nodes.size
    and every at, outlook in @outlooks {
      outlook.head_start == @tree.head_start(@costs, NodeId(at))
        and if at >= first {
          outlook.useful_slots == @tree.useful_slots(NodeId(at))
            and @tree.is_table(@costs, @slots, NodeId(at), outlook.gains)
        }
    }
}

spec fn Strategy.knows_below(self, node: NodeId) -> Bool {
  Int(node) < @tree.nodes.size
    and @is_known_from(Int(node) + 1)
    and @outlooks[Int(node)].useful_slots == @tree.useful_slots(node)
}

spec fn Tree.starts_table(self, costs: Costs, node: NodeId, gains: [Gain]) -> Bool {
  opaque

  claim if gains.is_empty() { result }

  every at, gain in gains { gain == @gain(costs, node, @situation_at(node, at)) }
}

spec fn Tree.situation_at(self, node: NodeId, at: Int) -> Situation {
  opaque
  width = max(@anchors(node).size, 1)
  row = min(max(at / width, 0), 1 << 57)
  Situation {
    anchor: @anchors(node).get(at % width) else none,
    free_slots: (row + 1) / 2,
    owns_anchor: row % 2 == 1,
  }
}

spec fn Tree.is_table(self, costs: Costs, slots: Size, node: NodeId, gains: [Gain]) -> Bool {
  opaque
  @useful_slots(node) == 0
    or (gains.size == (2 * min(@useful_slots(node), slots) + 1) * @anchors(node).size
      and @starts_table(costs, node, gains))
}

proof fn Tree.extends_table(
  self,
  costs: Costs,
  node: NodeId,
  gains: [Gain],
  row: Int,
  column: Int,
  situation: Situation,
  gain: Gain,
) {
  require 0 <= row <= 1 << 57, 0 <= column < @anchors(node).size
  require @starts_table(costs, node, gains), gains.size == row * @anchors(node).size + column
  require situation.anchor == @anchors(node)[column],
    situation.free_slots == (row + 1) / 2,
    situation.owns_anchor == (row % 2 == 1)
  require gain == @gain(costs, node, situation)
  claim @starts_table(costs, node, gains + [gain])
}

proof fn Tree.reads_table(
  self,
  costs: Costs,
  slots: Size,
  node: NodeId,
  gains: [Gain],
  situation: Situation,
  row: Int,
) {
  require @can_look_up(node, situation, slots),
    @useful_slots(node) > 0,
    @is_table(costs, slots, node, gains)
  require row == 2 * min(situation.free_slots, @useful_slots(node)) - Int(situation.owns_anchor)
  claim if situation.anchor is some(id) { Int(id) < @nodes.size }
  claim 0 <= row * (@nodes[node].depth + 1)
  claim gains.get(row * (@nodes[node].depth + 1) + @column(situation.anchor)) is some(gain)
    and gain == @gain(costs, node, situation)

  @above_is_earlier(situation.anchor, node)
  @anchors_are_above(node)
  @above_has_column(situation.anchor, node)
  width = @nodes[node].depth + 1
  at = row * width + @column(situation.anchor)
  prove 0 <= at < gains.size
  capped = Situation { ..situation, free_slots: min(situation.free_slots, @useful_slots(node)) }
  prove @situation_at(node, at) == capped
  unfold @starts_table(costs, node, gains)
}

// Whether a node's table covers a situation.
spec fn Tree.can_look_up(self, node: NodeId, situation: Situation, slots: Size) -> Bool {
  Int(node) < @nodes.size
    and @is_above(situation.anchor, node)
    and Int(situation.owns_anchor) <= situation.free_slots <= slots
}

spec fn Tree.can_arrive(self, node: NodeId, situation: Situation, slots: Size) -> Bool {
  @can_look_up(node, situation, slots) and (@useful_slots(node) > 0 or not situation.owns_anchor)
}

spec fn Tree.can_follow(self, branch: Branch, slots: Size) -> Bool {
  @can_look_up(branch.node, branch.situation, slots) and @is_above(branch.way_back, branch.node)
}

spec fn Strategy.can_arrange(self, node: NodeId, anchors: Anchors) -> Bool {
  @tree.are_anchors_of(node, anchors)
    and @is_known_from(Int(node) + 1)
    and Int(anchors.near is not none) <= anchors.free_slots <= @slots
}

spec fn Strategy.can_branch(self, node: NodeId, anchors: Anchors) -> Bool {
  Int(node) < @tree.nodes.size
    and @is_known_from(Int(node))
    and @tree.is_above(anchors.near, node)
    and @tree.is_above(anchors.far, node)
    and Int(anchors.near is not none) <= anchors.free_slots <= @slots
}

spec fn is_near_branch(branch: Branch, anchors: Anchors) -> Bool {
  branch.holds_near
    and anchors.near is not none
    and branch.way_back == anchors.near
    and branch.situation == with_near(anchors)
}

spec fn is_far_branch(branch: Branch, anchors: Anchors) -> Bool {
  not branch.holds_near and branch.way_back == anchors.far and branch.situation == with_far(anchors)
}

spec fn Tree.keeps_near(self, branch: Branch, anchors: Anchors) -> Bool {
  not branch.holds_near
    and anchors.near is not none
    and branch.way_back == anchors.far
    and branch.situation == owning_near(anchors)
    and @useful_slots(branch.node) > 0
}

// Whether there's one branch for each child.
spec fn are_branches_of(children: [NodeId], branches: [Branch]) -> Bool {
  every id: NodeId {
    branches.count(branch => branch.node == id) == children.count(child => child == id)
  }
}

// Whether the near anchor is given up just once, and is never needed after that.
spec fn Tree.are_in_order(self, anchors: Anchors, branches: [Branch]) -> Bool {
  (every branch in branches {
    is_near_branch(branch, anchors)
      or is_far_branch(branch, anchors)
      or @keeps_near(branch, anchors)
  })
    and (every j in 0..branches.size {
      every i in 0..j {
        branches[i].holds_near or is_far_branch(branches[j], anchors)
      }
    })
    and if branches.last() is some(last) { not last.holds_near }
}

// Whether a decision is one that can be carried out, and gives the gain that the table promised.
spec fn Tree.is_decision(
  self,
  costs: Costs,
  node: NodeId,
  situation: Situation,
  decision: Decision,
) -> Bool {
  anchors = @anchors_at(node, situation, decision.should_save)
  are_branches_of(@children(node), decision.branches)
    and @are_in_order(anchors, decision.branches)
    and (not decision.should_save or @may_save(costs, node, situation))
    and if @children(node).is_empty() {
      decision.branches.is_empty() and not decision.should_save
    } else {
      @gain(costs, node, situation)
        == decision.branches.sum(branch => @branch_gain(costs, branch))
          - @head_start(costs, anchors.far)
          - if decision.should_save { weight_of_save(costs) } else { 0 }
    }
}

proof fn Tree.branches_can_arrive(
  self,
  costs: Costs,
  slots: Size,
  node: NodeId,
  situation: Situation,
  decision: Decision,
) {
  require @can_arrive(node, situation, slots), @is_decision(costs, node, situation, decision)
  claim every branch in decision.branches {
    @children(node).has(branch.node)
      and @can_arrive(branch.node, branch.situation, slots)
      and @is_above(branch.way_back, branch.node)
  }

  prove every branch in decision.branches { @children(node).has(branch.node) } by {
    id = branch.node
    prove decision.branches.count(each => each.node == id) > 0
  }
}
