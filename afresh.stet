// Makes fresh plans for a walk. Those use none of the states that the user has.

part of snapwalk

// Returns a walk's first plan.
fn Progress.plan_everything(self) -> Plan<Mark> fails CostOverflow {
  proved require @past.is_empty()
  claim fails == (meaning.separate_cost(@sequences, @costs, cost_of_mark) > Int.max_value())
  claim if succeeds { @is_plannable() and @is_plan_for_rest(result) }

  first = @fresh_plan(@sequences)
  proof @starts_with(first)
  first
}

// Plans some of the sequences that are left as if there were no others, but under their own
// numbers.
fn Progress.plan_chosen(self, indexes: [Size]) -> Plan<Mark> {
  proved require @is_plannable(), @are_left(indexes)
  claim never panics
  claim terminates
  claim @is_true_plan(result, @chosen(indexes)) and @finishes_just(indexes, result.instructions)
  claim @fresh_plan(@chosen(indexes)) returns _
  claim result.cost == @fresh_plan(@chosen(indexes)).cost

  chosen = indexes.map(index => @sequences[index])
  prove chosen == @chosen(indexes)
  proof @fewer_cost_less(indexes, @sequences.size)
  var afresh = @fresh_plan(chosen) catch _ {
    panic("some of the sequences cost more than all of them")
  }

  spec original = afresh
  for at, edit instruction in afresh.instructions {
    invariant afresh.instructions.size == original.instructions.size
    invariant is_renumbered(original.instructions[..at], indexes, afresh.instructions[..at])
    invariant every i in at..original.instructions.size {
      afresh.instructions[i] == original.instructions[i]
    }

    if instruction is :finish(place) { instruction = :finish(indexes[place]) }
  }

  proof @renumbered_plan_is_true(original, indexes, afresh)
  afresh
}

// The claims call this too, since a proof can't tell that two calls of `plan` pass the same
// function.
fn Progress.fresh_plan(self, sequences: [List<Mark>]) -> Plan<Mark> fails CostOverflow {
  claim if succeeds { @is_fresh_plan(result, sequences) }
  claim if succeeds {
    has_planned_cost(result, sequences, @slots, @costs, cost_of_mark)
  }

  plan(sequences, @slots, @costs, cost_of_mark)
}
