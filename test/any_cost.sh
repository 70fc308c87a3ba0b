#!/bin/sh
# A run_cost that can be released with a plan can be released with a walk. This tries each way in
# which a function may fail to return, under a claim that relies on the walk's own.
set -eu

package=$PWD
folder=$(mktemp -d)
trap 'rm -rf "$folder"' EXIT

stet new "$folder/user" tool empty
cd "$folder/user"
stet add "$package" local/snapwalk

cat > src/main.stet <<'END'
import local/snapwalk { Cost, Costs, Report, Walk }

fn by_index(step: Int, prices: List<Cost>) -> Cost { prices[step] }
fn by_panic(step: Int, prices: Map<Int, Cost>) -> Cost { prices.get(step) else panic("no price") }
fn by_product(step: Int) -> Cost { step * step }
fn by_quotient(step: Int) -> Cost { 60 / step }
fn by_recursion(step: Int) -> Cost { if step == 0 { 0 } else { 2 + by_recursion(step - 1) } }

fn by_contract(step: Int) -> Cost {
  require step < 9

  9 - step
}

fn by_loop(step: Int) -> Cost {
  var number = step, turns = 0
  while number != 1 {
    number = if number % 2 == 0 { number / 2 } else { 3 * number + 1 }
    turns += 1
  }

  turns
}

const costs = Costs { save: 4, restore: 2 }

fn cost_both_ways(sequences: [List<Int>], slots: Size, take run_cost: fn(Int) -> Cost) -> Cost {
  plan = snapwalk.plan(sequences, slots, costs, run_cost)
  if go_on(sequences, slots, run_cost) != plan { panic("the walk has another plan") }
  plan.cost
}

fn go_on(sequences: [List<Int>], slots: Size, take run_cost: fn(Int) -> Cost) -> snapwalk.Plan<Int> {
  claim if succeeds { result.slots_used <= slots and result.cost <= result.separate_cost }

  var walk = Walk<Int>.new(sequences, slots, costs, run_cost)
  _ = walk.report(Report { completed: 0 })
  walk.plan
}

fn main() {
  ways: List<fn(Int) -> Cost> = [
    by_index(_, [0, 10, 20, 30]),
    by_panic(_, Map.of_pairs([(1, Cost(5)), (2, Cost(6)), (3, Cost(70))])),
    by_product,
    by_quotient,
    by_recursion,
    by_contract,
    by_loop,
  ]

  Console.print("{ways.map(run_cost => cost_both_ways([[3, 1], [3, 2]], 1, run_cost))}")
}
END

stet release
test "$(out/main)" = '[66, 87, 20, 116, 18, 27, 14]'
