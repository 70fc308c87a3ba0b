// Decides which forks get a snapshot, and in what order their branches are walked.
//
// Each leaf but the first is reached by going back to an *anchor*, which is a snapshot or a
// restart, and running on from there. So a plan is as good as the head starts that its snapshots
// give, less the cost of saving them. That's its *gain*. From the leaves up, each node gets a table
// of the best gain below it in each situation that the walk could arrive in.

part of snapwalk

// A cost that's avoided, times `cost_weight`, plus the steps that aren't run again, times
// `step_weight`, less the number of saves. So the steps only settle ties in cost, which keeps a
// step that's free from being repeated for nothing, and the saves only settle ties in both.
type Gain = i128

// These leave 63 bits for a cost, 40 for a count of steps and 24 for a count of saves.
const cost_weight: Gain = 1 << 64
const step_weight: Gain = 1 << 24

// The node whose snapshot to restore, or none to restart.
type Anchor = NodeId?

// What the walk has to work with below a node: the nearest anchor, and the slots that it may fill.
// If it `owns_anchor`, the anchor is in the first of those slots, and can be used until it's
// replaced.
data Situation { anchor: Anchor, free_slots: Size, owns_anchor: Bool = false }

// What a fork's branches can go back to. `near` is in one of the free slots, so a branch that goes
// back to it has one fewer. `far` is outside them.
data Anchors { near: NodeId?, far: Anchor, free_slots: Size }

// How a fork's branches are walked. First come those that go back to the near anchor. Then comes
// the *heir*, which inherits that anchor's slot, and then those that go back to the far one.
data Arrangement { anchors: Anchors, heir: NodeId, gain: Gain }

// A branch to walk, and where to go back to for the next one. While `holds_near` is true, the
// fork's near anchor is still needed.
data Branch { node: NodeId, situation: Situation, way_back: Anchor, holds_near: Bool }

data Decision { should_save: Bool, branches: List<Branch> }

type Outlook {
  // The gain from each time that this node is restored, in place of a restart and a replay.
  head_start: Gain,

  // This many slots are enough to keep every fork from here down for as long as it's needed.
  useful_slots: Size = 0,

  // See `Strategy.situations` for the order.
  gains: List<Gain> = [],
}

type Strategy { tree: Tree, slots: Size, save_cost: Gain, outlooks: List<Outlook> }

// The cost of running the sequences separately has to fit in an Int.
fn Strategy.new(take tree: Tree, slots: Size, costs: Costs) -> Strategy {
  outlooks = tree.nodes.map(node => {
    avoided: Gain = costs.restart + node.run_cost - costs.restore

    // A snapshot that's slower than a replay gains nothing, so it's never saved.
    Outlook { head_start: max(avoided * cost_weight + node.length * step_weight, 0) }
  })

  save_cost = i128(costs.save) * cost_weight + 1
  var strategy = Strategy { tree, slots, save_cost, outlooks }
  for at in reverse 0..strategy.outlooks.size {
    node = NodeId.at(strategy.tree.nodes, at)
    strategy.outlooks[at].useful_slots = strategy.count_useful_slots(node)
    strategy.outlooks[at].gains =
      strategy.situations(node).map(situation => strategy.best_arrangement(node, situation).gain)
  }

  strategy
}

// Says what to do on arriving at a node.
fn Strategy.decide(self, node: NodeId, situation: Situation) -> Decision {
  children = @tree.nodes[node].children
  if children.is_empty() { return Decision { should_save: false, branches: [] } }

  Arrangement { anchors, heir, .. } = @best_arrangement(node, situation)
  others = children.filter(child => child != heir).map(child => @side_branch(child, anchors))
  Decision {
    should_save: anchors.near == node,
    branches: others.filter(branch => branch.holds_near)
      + [@heir_branch(heir, anchors)]
      + others.filter(branch => not branch.holds_near),
  }
}

// The branch that needs the most slots can go last, and the others need one more for this fork.
fn Strategy.count_useful_slots(self, node: NodeId) -> Size {
  needs = @tree.nodes[node].children.map(child => @outlook(child).useful_slots).sorted()
  match needs {
    [] => 0
    [only] => only
    [.., second, most] => max(most, second + 1)
  }
}

// Lists the situations in a node's table. There's a column for a restart and then for each node
// above, from the root down. There's a row for no free slots, and two for each number after that,
// of which the first owns its anchor. With no fork, there's no table.
fn Strategy.situations(self, node: NodeId) -> List<Situation> {
  useful_slots = @outlook(node).useful_slots
  if useful_slots == 0 { return [] }

  anchors = [none] + @tree.ancestors(node).map(ancestor => some(ancestor))
  var situations = List<Situation>()
  for row in 0..=2 * min(useful_slots, @slots) {
    for anchor in anchors {
      situations.push(Situation { anchor, free_slots: (row + 1) / 2, owns_anchor: row % 2 == 1 })
    }
  }

  situations
}

// Looks up the best gain below a node.
fn Strategy.gain_below(self, node: NodeId, situation: Situation) -> Gain {
  outlook = @outlook(node)
  if outlook.useful_slots == 0 { return 0 }

  row = 2 * min(situation.free_slots, outlook.useful_slots) - Int(situation.owns_anchor)
  column = situation.anchor.map(anchor => @tree.nodes[anchor].depth + 1) else 0
  outlook.gains[row * (@tree.nodes[node].depth + 1) + column]
}

// Chooses whether to save at a node that has children.
fn Strategy.best_arrangement(self, node: NodeId, situation: Situation) -> Arrangement {
  free_slots = min(situation.free_slots, @outlook(node).useful_slots)
  if situation.owns_anchor {
    // This forgets any snapshot above the one that's owned, and so may restart where a restore
    // would do. Tables for pairs of anchors would find that, but would grow faster than the input.
    return @arrange(node, Anchors { near: situation.anchor, far: none, free_slots })
  }

  unsaved = @arrange(node, Anchors { near: none, far: situation.anchor, free_slots })
  if free_slots == 0 { return unsaved }

  saved = @arrange(node, Anchors { near: node, far: situation.anchor, free_slots })
  gain = saved.gain - @save_cost
  if gain > unsaved.gain { Arrangement { ..saved, gain } } else { unsaved }
}

// Chooses the heir. Each of the other branches accounts for one trip back to an anchor.
fn Strategy.arrange(self, node: NodeId, anchors: Anchors) -> Arrangement {
  children = @tree.nodes[node].children
  var total: Gain = 0, heir = children[0], best_bonus: Gain? = none
  for child in children {
    as_side = @side_branch(child, anchors)
    side_gain = @gain_with_trip_back(as_side)
    total += side_gain

    // Ties are settled so as to keep the branches in the caller's order.
    bonus = @gain_below(child, @heir_branch(child, anchors).situation) - side_gain
    if best_bonus is some(best) and (bonus < best or (bonus == best and not as_side.holds_near)) {
      continue
    }

    heir = child
    best_bonus = bonus
  }

  Arrangement { anchors, heir, gain: total + (best_bonus else panic("a fork has children")) }
}

// Chooses between the near anchor, and the far one with a slot more.
fn Strategy.side_branch(self, node: NodeId, anchors: Anchors) -> Branch {
  from_far = far_branch(node, anchors)
  near = anchors.near else return from_far
  situation = Situation { anchor: near, free_slots: anchors.free_slots - 1 }
  from_near = Branch { node, situation, way_back: near, holds_near: true }
  if @gain_with_trip_back(from_near) > @gain_with_trip_back(from_far) {
    from_near
  } else {
    from_far
  }
}

// Chooses whether the heir goes on using the near anchor, or has its slot for a new snapshot.
// Keeping it lets one snapshot serve a row of forks that aren't each worth a save.
fn Strategy.heir_branch(self, node: NodeId, anchors: Anchors) -> Branch {
  released = far_branch(node, anchors)
  near = anchors.near else return released
  kept = Situation { anchor: near, free_slots: anchors.free_slots, owns_anchor: true }
  if @gain_below(node, kept) > @gain_below(node, released.situation) {
    Branch { ..released, situation: kept }
  } else {
    released
  }
}

fn far_branch(node: NodeId, anchors: Anchors) -> Branch {
  situation = Situation { anchor: anchors.far, free_slots: anchors.free_slots }
  Branch { node, situation, way_back: anchors.far, holds_near: false }
}

fn Strategy.gain_with_trip_back(self, branch: Branch) -> Gain {
  head_start = branch.way_back.map(anchor => @outlook(anchor).head_start) else 0
  head_start + @gain_below(branch.node, branch.situation)
}

fn Strategy.outlook(self, node: NodeId) -> read Outlook { @outlooks[Int(node)] }
