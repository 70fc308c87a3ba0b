// Decides which forks get a snapshot, and in what order their branches are visited.
//
// Each leaf but the first is reached by going back to an *anchor*, which is a snapshot or a
// restart, and running on from there. So a plan is as good as the head starts that its snapshots
// give, less the cost of saving them. That's its *gain*. From the leaves up, each node gets a table
// of the best gain below it in each situation that the traversal could arrive in.

part of snapwalk

// A cost that's avoided, times `cost_weight`, plus the steps that aren't run again, times
// `step_weight`, less the number of saves. So the steps only settle ties in cost, which keeps a
// step that's free from being repeated for nothing, and the saves only settle ties in both.
type Gain = i128

// These leave 63 bits for a cost, 40 for a count of steps and 24 for a count of saves.
const cost_weight: Gain = 1 << 64
const step_weight: Gain = 1 << 24
const max_steps = (1 << 40) - 1

// The node whose snapshot to restore, or none to restart.
type Anchor = NodeId?

// What the traversal has to work with below a node: the nearest anchor, and the slots that it may
// fill. If it `owns_anchor`, the anchor is in the first of those slots, and can be used until it's
// replaced.
data Situation { anchor: Anchor, free_slots: Size, owns_anchor: Bool = false }

// What a fork's branches can go back to. `near` is in one of the free slots, so a branch that goes
// back to it has one fewer. `far` is outside them.
data Anchors { near: NodeId?, far: Anchor, free_slots: Size }

// How a fork's branches are visited. First come those that go back to the near anchor. Then comes
// the *heir*, which inherits that anchor's slot, and then those that go back to the far one. `heir`
// is a position among the fork's children.
data Arrangement { anchors: Anchors, heir: Size, gain: Gain }

// A branch to visit, and where to go back to for the next one. While `holds_near` is true, the
// fork's near anchor is still needed.
data Branch { node: NodeId, situation: Situation, way_back: Anchor, holds_near: Bool }

data Decision { should_save: Bool, branches: List<Branch> }

type Outlook {
  // The gain from each time that this node is restored, in place of a restart and a replay.
  head_start: Gain,

  // This many slots are enough to keep every fork from here down for as long as it's needed.
  useful_slots: Size = 0,

  // See `Strategy.table_for` for the order.
  gains: List<Gain> = [],
}

type Strategy { tree: Tree, slots: Size, costs: Costs, outlooks: List<Outlook> }

fn Strategy.new(take tree: Tree, slots: Size, costs: Costs) -> Strategy {
  proved require tree.gains_fit(costs)
  claim never panics
  claim terminates
  claim result.tree == tree and result.slots == slots and result.costs == costs
  claim result.is_known_from(0)

  var outlooks = List<Outlook>()
  for id: NodeId, node in tree.nodes {
    invariant outlooks.size == Int(id)

    proof tree.reach_fits(costs, id)
    avoided = i128(costs.restart) + node.run_cost - costs.restore

    // A snapshot that's slower than a replay gains nothing, so it's never saved.
    outlooks.push(Outlook { head_start: max(avoided * cost_weight + node.length * step_weight, 0) })
  }

  var strategy = Strategy { tree, slots, costs, outlooks }
  for at in reverse 0..strategy.outlooks.size {
    node = NodeId.at(strategy.tree.nodes, at)
    strategy.outlooks[at].useful_slots = strategy.count_useful_slots(node)
    strategy.outlooks[at].gains = strategy.table_for(node)
  }

  strategy
}

// Says what to do on arriving at a node.
fn Strategy.decide(self, node: NodeId, situation: Situation) -> Decision {
  proved require @is_known_from(0), @tree.can_arrive(node, situation, @slots)
  claim never panics
  claim terminates
  claim @tree.is_decision(@costs, node, situation, result)

  children = @tree.nodes[node].children
  if children.is_empty() { return Decision { should_save: false, branches: [] } }

  Arrangement { anchors, heir, .. } = @best_arrangement(node, situation)
  Decision { should_save: anchors.near == node, branches: @branches_in_order(node, anchors, heir) }
}

fn Strategy.branches_in_order(self, node: NodeId, anchors: Anchors, heir: Size) -> List<Branch> {
  proved require @can_arrange(node, anchors), heir < @tree.nodes[node].children.size
  claim never panics
  claim terminates
  claim are_branches_of(@tree.nodes[node].children, result)
  claim @tree.are_in_order(anchors, result)
  claim result.sum(branch => @tree.branch_gain(@costs, branch))
      - @tree.head_start(@costs, anchors.far)
    == @tree.gain_with_heir(@costs, node, anchors, heir)

  children = @tree.nodes[node].children
  proof {
    @tree.links_of(node)
    @tree.above_children(anchors.near, node)
    @tree.above_children(anchors.far, node)
  }

  var branches = List<Branch>(), later = List<Branch>()
  for at, child in children {
    invariant every branch in branches { is_near_branch(branch, anchors) }
    invariant every branch in later { is_far_branch(branch, anchors) }
    invariant every id: NodeId {
      branches.count(branch => branch.node == id)
          + later.count(branch => branch.node == id)
          + Int(heir < at and children[heir] == id)
        == children[..at].count(each => each == id)
    }

    invariant branches.sum(branch => @tree.branch_gain(@costs, branch))
        + later.sum(branch => @tree.branch_gain(@costs, branch))
        + (if heir < at { @tree.side_gain(@costs, children[heir], anchors) } else { 0 })
      == children[..at].sum(each => @tree.side_gain(@costs, each, anchors))

    if at == heir { continue }
    branch = @side_branch(child, anchors)
    if branch.holds_near { branches.push(branch) } else { later.push(branch) }
  }

  branches.push(@heir_branch(children[heir], anchors))
  branches.append(later)
  branches
}

// The branch that needs the most slots can go last, and the others need one more for this fork.
fn Strategy.count_useful_slots(self, node: NodeId) -> Size {
  proved require Int(node) < @tree.nodes.size, @is_known_from(Int(node) + 1)
  claim never panics
  claim terminates
  claim result == @tree.useful_slots(node)

  children = @tree.nodes[node].children
  proof @tree.links_of(node)
  prove every child in children { @outlook(child).useful_slots == @tree.useful_slots(child) }
  needs = children.map(child => @outlook(child).useful_slots)
  prove needs == children.map(child => @tree.useful_slots(child))
  proof @tree.unfold_useful_slots(node)
  most = needs.max() else return 0
  if needs.count(need => need == most) > 1 { most + 1 } else { most }
}

// Works out a node's table. There's a column for a restart and then for each node above, from the
// root down. There's a row for no free slots, and two for each number after that, of which the
// first owns its anchor. With no fork, there's no table.
fn Strategy.table_for(self, node: NodeId) -> List<Gain> {
  proved require @knows_below(node)
  claim never panics
  claim terminates
  claim @tree.is_table(@costs, @slots, node, result)

  useful_slots = @outlook(node).useful_slots
  if useful_slots == 0 { return [] }

  anchors = @tree.anchors_above(node)
  spec width = anchors.size
  proof @tree.anchors_are_above(node)

  var gains = List<Gain>()
  for row in 0..2 * min(useful_slots, @slots) + 1 {
    // The rows before this one are full, so `gain_below` can find an entry by its row and column.
    invariant gains.size == row * width

    for column, anchor in anchors {
      situation = Situation { anchor, free_slots: (row + 1) / 2, owns_anchor: row % 2 == 1 }
      gain = @best_arrangement(node, situation).gain
      proof @tree.extends_table(@costs, node, gains, row, column, situation, gain)
      gains.push(gain)
    }
  }

  // The tables are most of the memory on a deep tree.
  gains.shrink_to_fit()
  gains
}

// Looks up the best gain below a node.
fn Strategy.gain_below(self, node: NodeId, situation: Situation) -> Gain {
  proved require @is_known_from(Int(node)), @tree.can_look_up(node, situation, @slots)
  claim never panics
  claim result == @tree.gain(@costs, node, situation)

  outlook = @outlook(node)
  if outlook.useful_slots == 0 { return 0 }

  row = 2 * min(situation.free_slots, outlook.useful_slots) - Int(situation.owns_anchor)
  proof @tree.reads_table(@costs, @slots, node, outlook.gains, situation, row)
  column = situation.anchor.map(anchor => @tree.nodes[anchor].depth + 1) else 0
  outlook.gains[row * (@tree.nodes[node].depth + 1) + column]
}

// Chooses whether to save at a node that has children.
fn Strategy.best_arrangement(self, node: NodeId, situation: Situation) -> Arrangement {
  proved require @knows_below(node), @tree.can_look_up(node, situation, @slots)
  proved require @tree.nodes[node].children.size > 0
  proved require @tree.useful_slots(node) > 0 or not situation.owns_anchor
  spec should_save = result.anchors.near == node
  claim never panics
  claim terminates
  claim result.gain == @tree.gain(@costs, node, situation)
  claim result.anchors == @tree.anchors_at(node, situation, should_save)
  claim result.heir < @tree.nodes[node].children.size and @can_arrange(node, result.anchors)
  claim if should_save { @tree.may_save(@costs, node, situation) }
  claim result.gain
    == @tree.gain_with_heir(@costs, node, result.anchors, result.heir)
      - if should_save { weight_of_save(@costs) } else { 0 }

  free_slots = min(situation.free_slots, @outlook(node).useful_slots)
  proof {
    @tree.above_is_earlier(situation.anchor, node)
    @tree.no_fork_gains_nothing(@costs, node, situation.anchor)
  }

  if situation.owns_anchor {
    // This forgets any snapshot above the one that's owned, and so may restart where a restore
    // would do. Tables for pairs of anchors would find that, but would grow faster than the input.
    return @arrange(node, Anchors { near: situation.anchor, far: none, free_slots })
  }

  unsaved = @arrange(node, Anchors { near: none, far: situation.anchor, free_slots })
  if free_slots == 0 or @outlook(node).head_start == 0 { return unsaved }

  saved = @arrange(node, Anchors { near: node, far: situation.anchor, free_slots })

  // The 1 counts this save, to settle ties.
  gain = saved.gain - (i128(@costs.save) * cost_weight + 1)
  if gain > unsaved.gain { Arrangement { ..saved, gain } } else { unsaved }
}

// Chooses the heir. Each of the other branches accounts for one trip back to an anchor.
fn Strategy.arrange(self, node: NodeId, anchors: Anchors) -> Arrangement {
  proved require @can_arrange(node, anchors), @tree.nodes[node].children.size > 0
  claim never panics
  claim terminates
  claim result.anchors == anchors and result.heir < @tree.nodes[node].children.size
  claim 0 <= result.gain == @tree.arranged_gain(@costs, node, anchors)
  claim result.gain == @tree.gain_with_heir(@costs, node, anchors, result.heir)

  children = @tree.nodes[node].children
  proof {
    @tree.links_of(node)
    @tree.branches_fit(@costs, node, anchors)
    @tree.above_children(anchors.near, node)
    @tree.above_children(anchors.far, node)
  }

  var total: Gain = 0, heir: Size = 0, best_bonus: Gain = 0
  for at, child in children {
    invariant total == children[..at].sum(each => @tree.side_gain(@costs, each, anchors))
    invariant heir < max(at, 1)
    invariant if at > 0 { best_bonus == @tree.bonus(@costs, children[heir], anchors) }
    invariant every i in 0..at { @tree.bonus(@costs, children[i], anchors) <= best_bonus }

    as_side = @side_branch(child, anchors)
    side_gain = @gain_with_trip_back(as_side)
    prove total + side_gain
      == children[..at + 1].sum(each => @tree.side_gain(@costs, each, anchors))
    total += side_gain

    // Ties are settled so as to keep the branches in the caller's order.
    bonus = @gain_below(child, @heir_branch(child, anchors).situation) - side_gain
    if at == 0 or bonus > best_bonus or (bonus == best_bonus and as_side.holds_near) {
      heir = at
      best_bonus = bonus
    }
  }

  proof @tree.has_best_heir(@costs, node, anchors, heir)
  Arrangement { anchors, heir, gain: total + best_bonus }
}

// Chooses between the near anchor, and the far one with a slot more.
fn Strategy.side_branch(self, node: NodeId, anchors: Anchors) -> Branch {
  proved require @can_branch(node, anchors)
  claim never panics
  claim result.node == node and @tree.can_follow(result, @slots)
  claim is_near_branch(result, anchors) or is_far_branch(result, anchors)
  claim @tree.branch_gain(@costs, result) == @tree.side_gain(@costs, node, anchors)

  from_far = far_branch(node, anchors)
  near = anchors.near else return from_far
  situation = Situation { anchor: near, free_slots: anchors.free_slots - 1 }
  from_near = Branch { node, situation, way_back: near, holds_near: true }
  if @gain_with_trip_back(from_near) > @gain_with_trip_back(from_far) {
    from_near
  } else {
    from_far
  }
}

// Chooses whether the heir goes on using the near anchor, or has its slot for a new snapshot.
// Keeping it lets one snapshot serve a row of forks that aren't each worth a save.
fn Strategy.heir_branch(self, node: NodeId, anchors: Anchors) -> Branch {
  proved require @can_branch(node, anchors)
  claim never panics
  claim result.node == node and @tree.can_follow(result, @slots)
  claim is_far_branch(result, anchors) or @tree.keeps_near(result, anchors)
  claim @tree.gain(@costs, node, result.situation) == @tree.heir_gain(@costs, node, anchors)

  released = far_branch(node, anchors)
  near = anchors.near else return released
  kept = Situation { anchor: near, free_slots: anchors.free_slots, owns_anchor: true }
  if @gain_below(node, kept) > @gain_below(node, released.situation) {
    Branch { ..released, situation: kept }
  } else {
    released
  }
}

fn far_branch(node: NodeId, anchors: Anchors) -> Branch {
  situation = Situation { anchor: anchors.far, free_slots: anchors.free_slots }
  Branch { node, situation, way_back: anchors.far, holds_near: false }
}

fn Strategy.gain_with_trip_back(self, branch: Branch) -> Gain {
  proved require @is_known_from(Int(branch.node)), @tree.can_follow(branch, @slots)
  claim never panics
  claim result == @tree.branch_gain(@costs, branch)

  proof {
    @tree.branch_fits(@costs, branch)
    @tree.above_is_earlier(branch.way_back, branch.node)
  }

  head_start = branch.way_back.map(anchor => @outlook(anchor).head_start) else 0
  head_start + @gain_below(branch.node, branch.situation)
}

fn Strategy.outlook(self, node: NodeId) -> read Outlook { @outlooks[Int(node)] }
