// Follows a strategy down its tree, and writes out the instructions.

part of snapwalk

// How the walk gets to a node: by running on from its parent, or by first going back to an anchor.
type Approach = from_parent(NodeId) | from_anchor(Anchor)

// The slots below `first_free_slot` hold snapshots that are needed after this visit.
data Visit { node: NodeId, approach: Approach, situation: Situation, first_free_slot: Size }

fn walk<Step: Copy + Owned>(
  strategy: Strategy,
  sequences: [List<Step>],
) -> List<Instruction<Step>> {
  proved require strategy.is_known_from(0)

  tree = strategy.tree
  var out = List<Instruction<Step>>(), slot_of = Map<NodeId, Size>()
  if tree.nodes.is_empty() { return out }

  // This is a stack and not a recursion, since the caller decides how deep the tree is.
  var pending: List<Visit> = [
    Visit {
      node: NodeId.at(tree.nodes, 0),
      approach: :from_anchor(none),
      situation: Situation { anchor: none, free_slots: strategy.slots },
      first_free_slot: 0,
    },
  ]

  while pending.pop() is some(visit) {
    invariant every each in pending { tree.can_arrive(each.node, each.situation, strategy.slots) }

    steps_applied = match visit.approach {
      :from_parent(parent) => tree.nodes[parent].length
      :from_anchor(none) => {
        out.push(:restart)
        0
      }
      :from_anchor(some(anchor)) => {
        out.push(:restore(slot_of.get(anchor) else panic("an anchor was saved on the way down")))
        tree.nodes[anchor].length
      }
    }

    node = tree.nodes[visit.node]
    for step in sequences[node.example][steps_applied..node.length] { out.push(:run(step)) }
    for sequence in node.ends { out.push(:finish(sequence)) }

    decision = strategy.decide(visit.node, visit.situation)
    proof tree.branches_can_arrive(
      strategy.costs, strategy.slots, visit.node, visit.situation, decision,
    )
    if decision.should_save {
      out.push(:save(visit.first_free_slot))
      slot_of[visit.node] = visit.first_free_slot
    }

    for at, branch in reverse decision.branches {
      invariant every each in pending { tree.can_arrive(each.node, each.situation, strategy.slots) }

      pending.push(Visit {
        node: branch.node,
        approach: if at == 0 {
          :from_parent(visit.node)
        } else {
          :from_anchor(decision.branches[at - 1].way_back)
        },
        situation: branch.situation,
        first_free_slot: visit.first_free_slot + Int(branch.holds_near),
      })
    }
  }

  out
}
