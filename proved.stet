// A generic function is only proved for the types that it's given, or else just for Int. These
// calls have `plan` proved for other kinds of step too, each with any `run_cost`.

import ./snapwalk { Cost, CostOverflow, Costs, Plan }

pub type Action = open(Text) | click(Int) | close
pub data SeededAction { action: Action, seed: u64? }

pub fn plan_of_texts(
  sequences: [List<Text>],
  slots: Size,
  costs: Costs,
  run_cost: pure fn(Text) -> Cost uses nothing,
) -> Plan<Text> fails CostOverflow {
  claim terminates

  snapwalk.plan(sequences, slots, costs, run_cost)
}

pub fn plan_of_records(
  sequences: [List<SeededAction>],
  slots: Size,
  costs: Costs,
  run_cost: pure fn(SeededAction) -> Cost uses nothing,
) -> Plan<SeededAction> fails CostOverflow {
  claim terminates

  snapwalk.plan(sequences, slots, costs, run_cost)
}

pub fn plan_of_ints(
  sequences: [List<Int>],
  slots: Size,
  costs: Costs,
  run_cost: pure fn(Int) -> Cost uses nothing,
) -> Plan<Int> fails CostOverflow {
  claim terminates

  snapwalk.plan(sequences, slots, costs, run_cost)
}
