// A generic function is only proved for the types that it's given, or else just for Int. These
// calls have `plan` and `Walk` proved for other kinds of step too, each with any `run_cost`. The
// rules that compare two reports, or go by a walk's `run_cost`, are here too.

import ./snapwalk { Blocked, Cost, CostOverflow, Costs, Plan, Refusal, Report, Walk }

pub type Action = open(Text) | click(Int) | close
pub data SeededAction { action: Action, seed: u64? }

pub fn plan_of_texts(
  sequences: [List<Text>],
  slots: Size,
  costs: Costs,
  run_cost: pure fn(Text) -> Cost uses nothing,
) -> Plan<Text> fails CostOverflow {
  claim terminates

  snapwalk.plan(sequences, slots, costs, run_cost)
}

pub fn plan_of_records(
  sequences: [List<SeededAction>],
  slots: Size,
  costs: Costs,
  run_cost: pure fn(SeededAction) -> Cost uses nothing,
) -> Plan<SeededAction> fails CostOverflow {
  claim terminates

  snapwalk.plan(sequences, slots, costs, run_cost)
}

pub fn plan_of_ints(
  sequences: [List<Int>],
  slots: Size,
  costs: Costs,
  run_cost: pure fn(Int) -> Cost uses nothing,
) -> Plan<Int> fails CostOverflow {
  claim terminates

  snapwalk.plan(sequences, slots, costs, run_cost)
}

pub fn walk_of_texts(
  sequences: [List<Text>],
  slots: Size,
  costs: Costs,
  take run_cost: fn(Text) -> Cost,
  reports: [(Report, Size?)],
) -> Walk<Text> fails CostOverflow {
  claim terminates

  walk_with(sequences, slots, costs, run_cost, reports)
}

pub fn walk_of_records(
  sequences: [List<SeededAction>],
  slots: Size,
  costs: Costs,
  take run_cost: fn(SeededAction) -> Cost,
  reports: [(Report, Size?)],
) -> Walk<SeededAction> fails CostOverflow {
  claim terminates

  walk_with(sequences, slots, costs, run_cost, reports)
}

pub fn walk_of_ints(
  sequences: [List<Int>],
  slots: Size,
  costs: Costs,
  take run_cost: fn(Int) -> Cost,
  reports: [(Report, Size?)],
) -> Walk<Int> fails CostOverflow {
  claim terminates

  walk_with(sequences, slots, costs, run_cost, reports)
}

// Gives a walk any reports and numbers of slots, and goes on past the reports that it refuses.
fn walk_with<Step: Key + Copy + Owned>(
  sequences: [List<Step>],
  slots: Size,
  costs: Costs,
  take run_cost: fn(Step) -> Cost,
  reports: [(Report, Size?)],
) -> Walk<Step> fails CostOverflow {
  // The cost and the saving are what the plan's own instructions add up to.
  claim if succeeds { result.has_true_costs(run_cost) } by { result.costs_are_true(run_cost) }

  var walk = Walk<Step>.new(sequences, slots, costs, run_cost)
  for (report, new_slots) in reports {
    _ = same_number_is_like_none(walk, report)
    go_on(edit walk, report, new_slots, run_cost) catch _ { continue }
  }

  walk
}

// Going on never costs more than planning what's left afresh, with the slots now allowed.
fn go_on<Step: Key + Copy + Owned>(
  edit walk: Walk<Step>,
  report: Report,
  slots: Size?,
  _run_cost: pure fn(Step) -> Cost uses nothing,
) {
  proved require walk.uses_run_cost(_run_cost)
  claim walk.uses_run_cost(_run_cost)
  claim if succeeds { walk.is_within_fresh_plan(_run_cost) } by {
    walk.stays_within_fresh_plan(_run_cost)
  }

  _ = walk.report(report, slots)
}

// A report that gives the number of slots that's already allowed gets the same answer as one that
// gives none, and leaves the walk just the same.
fn same_number_is_like_none<Step: Key + Copy + Owned>(
  walk: Walk<Step>,
  report: Report,
) -> ProofOnly<Bool> {
  claim result

  var without = copy walk, with_number = copy walk
  first = answer(edit without, report, none)
  second = answer(edit with_number, report, walk.slots_allowed())
  proof_only(first == second and identical(without, with_number))
}

type Answer = accepted(Blocked?) | refused(Refusal)

fn answer<Step: Key + Copy + Owned>(edit walk: Walk<Step>, report: Report, slots: Size?) -> Answer {
  blocked = walk.report(report, slots) catch reason { return :refused(reason) }
  :accepted(blocked)
}
