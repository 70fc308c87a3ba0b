// A generic function is only proved for the types that it's given, or else just for Int. These
// calls have `plan` and `Walk` proved for other kinds of step too, each with any `run_cost`.

import ./snapwalk { Cost, CostOverflow, Costs, Plan, Report, Walk }

pub type Action = open(Text) | click(Int) | close
pub data SeededAction { action: Action, seed: u64? }

pub fn plan_of_texts(
  sequences: [List<Text>],
  slots: Size,
  costs: Costs,
  run_cost: pure fn(Text) -> Cost uses nothing,
) -> Plan<Text> fails CostOverflow {
  claim terminates

  snapwalk.plan(sequences, slots, costs, run_cost)
}

pub fn plan_of_records(
  sequences: [List<SeededAction>],
  slots: Size,
  costs: Costs,
  run_cost: pure fn(SeededAction) -> Cost uses nothing,
) -> Plan<SeededAction> fails CostOverflow {
  claim terminates

  snapwalk.plan(sequences, slots, costs, run_cost)
}

pub fn plan_of_ints(
  sequences: [List<Int>],
  slots: Size,
  costs: Costs,
  run_cost: pure fn(Int) -> Cost uses nothing,
) -> Plan<Int> fails CostOverflow {
  claim terminates

  snapwalk.plan(sequences, slots, costs, run_cost)
}

pub fn walk_of_texts(
  sequences: [List<Text>],
  slots: Size,
  costs: Costs,
  take run_cost: fn(Text) -> Cost,
  reports: [Report],
) -> Walk<Text> fails CostOverflow {
  claim terminates

  walk_with(sequences, slots, costs, run_cost, reports)
}

pub fn walk_of_records(
  sequences: [List<SeededAction>],
  slots: Size,
  costs: Costs,
  take run_cost: fn(SeededAction) -> Cost,
  reports: [Report],
) -> Walk<SeededAction> fails CostOverflow {
  claim terminates

  walk_with(sequences, slots, costs, run_cost, reports)
}

pub fn walk_of_ints(
  sequences: [List<Int>],
  slots: Size,
  costs: Costs,
  take run_cost: fn(Int) -> Cost,
  reports: [Report],
) -> Walk<Int> fails CostOverflow {
  claim terminates

  walk_with(sequences, slots, costs, run_cost, reports)
}

// Gives a walk any reports at all, and goes on past those that it refuses.
fn walk_with<Step: Key + Copy + Owned>(
  sequences: [List<Step>],
  slots: Size,
  costs: Costs,
  take run_cost: fn(Step) -> Cost,
  reports: [Report],
) -> Walk<Step> fails CostOverflow {
  var walk = Walk<Step>.new(sequences, slots, costs, run_cost)
  for report in reports {
    _ = walk.report(report) catch _ { continue }
  }

  walk
}
