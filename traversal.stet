// Traverses a tree as its strategy says, and writes out a fresh plan's instructions.

part of snapwalk

// How to get to a node: by running on from its parent, or by first going back to an anchor.
type Approach = from_parent(NodeId) | from_restart | from_snapshot(Snapshot)
data Snapshot { node: NodeId, slot: Size }

// The slots below `first_free_slot` hold snapshots that are needed after this visit. They fill like
// a stack, so the situation's anchor is in the last of them, unless the visit owns it.
data Visit { node: NodeId, approach: Approach, situation: Situation, first_free_slot: Size }

// The strategy already knows the costs, so `_run_cost` is only there for the claims.
fn write_instructions<Step: Key + Copy + Owned>(
  strategy: Strategy,
  sequences: [List<Step>],
  _run_cost: pure fn(Step) -> Cost uses nothing,
) -> List<Instruction<Step>> {
  proved require node_costs_add_up(strategy.tree.nodes, sequences, _run_cost)
  proved require strategy.is_known_from(0), is_tree_of(strategy.tree.nodes, sequences)
  claim never panics
  claim terminates
  claim plays(result, sequences) and slots_in(result) <= strategy.slot_limit()
  claim every index in 0..sequences.size { meaning.times_finished(index, result) == 1 }
  claim meaning.stays_in_tree(result, sequences)

  claim weight_of(result, strategy.costs, _run_cost)
    <= strategy.tree.baseline(strategy.costs, NodeId(0))
  claim weight_of(result, strategy.costs, _run_cost)
    == strategy.tree.least_weight(strategy.slots, strategy.costs)

  claim strategy.tree.bounds_counts(result, sequences)
  claim if strategy.is_roomy() { meaning.runs_each_step_once(result, sequences) }

  tree = strategy.tree
  var out = List<Instruction<Step>>()
  proof root_of(tree, sequences)
  proof tree.unfold_baseline(strategy.costs, NodeId(0))
  if tree.nodes.is_empty() { return out }

  // This is a stack and not a recursion, since the caller decides how deep the tree is.
  var pending: List<Visit> = [
    Visit {
      node: NodeId.at(tree.nodes, 0),
      approach: :from_restart,
      situation: Situation { anchor: none, free_slots: strategy.slots },
      first_free_slot: 0,
    },
  ]

  // The node whose snapshot is in each slot.
  spec var held = List<NodeId>()
  proof {
    starts_at_root(strategy, pending, out, sequences)
    tree.gain_is_bounded(strategy.costs, NodeId(0), pending[0].situation)
    starts_direct(strategy, pending, out, sequences)
    tree.starts_counting(out, pending, sequences)
  }

  while not pending.is_empty() {
    invariant strategy.are_ready(pending, held) and has_states(tree, out, pending, held, sequences)
    invariant plays(out, sequences) and slots_in(out) <= strategy.slot_limit()
    invariant will_finish_each(tree, out, pending, sequences)
    invariant meaning.stays_in_tree(out, sequences)
    invariant weight_of(out, strategy.costs, _run_cost)
        + pending.sum(each => strategy.weight_to_come(each))
      == tree.least_weight(strategy.slots, strategy.costs)
    invariant tree.will_bound_counts(out, pending, sequences)
    invariant if strategy.is_roomy() { will_run_each_once(strategy, out, pending, sequences) }
    decreases tree.visits_left(pending)

    spec waiting = pending
    spec before = out
    proof is_ready_to_visit(strategy, pending, held, out, sequences)
    visit = pending.remove(pending.size - 1)
    decision = strategy.decide(visit.node, visit.situation)
    proof strategy.decision_fits(visit, held, decision)

    node = tree.nodes[visit.node]
    steps = sequences[node.example][tree.steps_applied(visit)..node.length]
    arrive(edit out, visit.approach, steps, node.ends)
    spec arrived = out
    if decision.should_save { out.push(:save(visit.first_free_slot)) }

    var next = next_visits(visit, decision.branches)
    spec visits = next
    next.reverse()
    pending.append(next)

    // The rest of the loop is only for the proofs.
    spec held_before = held
    spec held = if decision.should_save {
      held[..visit.first_free_slot] + [visit.node]
    } else {
      held
    }

    proof {
      arrives(
        before,
        arrived,
        visit.approach,
        opening(node, sequences),
        tree.start_length(visit),
        node.ends,
        sequences,
      )
      if decision.should_save { adds_one(arrived, out, sequences) }
      prove strategy.is_step(waiting, decision, visits, pending)
      strategy.step_keeps_ready(waiting, held_before, decision, visits, pending, held)
      step_keeps_states(
        strategy, waiting, held_before, before, decision, visits, pending, held, out, sequences,
      )
      arrival_stays_in_tree(tree, visit, before, arrived, sequences)
      others_stay_in_tree(arrived, out, sequences)
      step_finishes_ends(strategy, waiting, before, decision, visits, pending, out, sequences)
      arrival_weighs(strategy, visit, held_before, before, arrived, sequences, _run_cost)
      strategy.step_keeps_weight(waiting, decision, visits, pending)
      arrival_counts(before, arrived, visit.approach, steps, node.ends)
      strategy.step_keeps_counts(waiting, before, decision, visits, pending, out, sequences)
      if strategy.is_roomy() {
        step_runs_new_steps(
          strategy, waiting, before, arrived, decision, visits, pending, out, sequences,
        )
      }

      strategy.step_leaves_fewer(waiting, decision, visits, pending)
    }
  }

  proof {
    unfold will_finish_each(tree, out, pending, sequences)
    tree.has_bounded_counts(out, pending, sequences)
    if strategy.is_roomy() { has_run_each_once(strategy, out, pending, sequences) }
  }

  out
}

// How many of a node's steps have been applied once the traversal has gone back for it.
fn Tree.steps_applied(self, visit: Visit) -> Size {
  match visit.approach {
    :from_parent(parent) => @nodes[parent].length
    :from_restart => 0
    :from_snapshot(snapshot) => @nodes[snapshot.node].length
  }
}

// Writes the instructions that get to a node, and finish the sequences that end there.
fn arrive<Step: Key + Copy + Owned>(
  edit out: List<Instruction<Step>>,
  approach: Approach,
  steps: [Step],
  ends: [Size],
) {
  claim never panics
  claim terminates
  claim is_arrival(old out, out, approach, steps, ends)

  match approach {
    :from_parent(_) => {}
    :from_restart => out.push(:restart)
    :from_snapshot(snapshot) => out.push(:restore(snapshot.slot))
  }

  for step in steps { out.push(:run(step)) }

  for sequence in ends { out.push(:finish(sequence)) }
}

// Returns a visit for each branch, in the order that they're visited.
fn next_visits(visit: Visit, branches: [Branch]) -> List<Visit> {
  proved require every branch in branches { has_slots(visit, branch) }
  claim never panics
  claim terminates
  claim result.size == branches.size and are_visits_for(visit, branches, result)

  var visits = List<Visit>(), approach = Approach.from_parent(visit.node)
  for branch in branches {
    first_free_slot = visit.first_free_slot + Int(branch.holds_near)
    visits.push(Visit { node: branch.node, approach, situation: branch.situation, first_free_slot })
    approach = match branch.way_back {
      some(node) => :from_snapshot(Snapshot { node, slot: first_free_slot - 1 })
      none => :from_restart
    }
  }

  visits
}
