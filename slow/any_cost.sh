#!/bin/sh
# A run_cost that can be released with a plan can be released with a walk. This tries each way in
# which a function may fail to return, under a claim that relies on the walk's own. Each is
# in a program by itself, since a proof only looks inside a stored function that's the only one.
# It takes a few minutes. Run it from the project's top after a change to a claim or a proof.
set -eu

. test/user_project.sh

# Releases a program with this function and this run_cost, and expects its plans to cost so much.
release_with() {
  cat > src/main.stet <<END
import local/snapwalk { Cost, Costs, Plan, Report, Walk }

$1

const costs = Costs { save: 4, restore: 2 }

fn go_on(sequences: [List<Int>], slots: Size, take run_cost: fn(Int) -> Cost) -> Plan<Int> {
  claim if succeeds { result.slots_used <= slots and result.cost <= result.separate_cost }

  var walk = Walk<Int>.new(sequences, slots, costs, run_cost)
  _ = walk.report(Report { completed: 0 })
  walk.plan
}

fn main() {
  sequences: List<List<Int>> = [[3, 1], [3, 2]]
  run_cost: fn(Int) -> Cost = $2
  Console.print("{snapwalk.plan(sequences, 1, costs, run_cost).cost}")
  Console.print("{go_on(sequences, 1, run_cost).cost}")
}
END

  stet release --quiet
  test "$(out/main)" = "$(printf '%s\n%s' "$3" "$3")"
  echo "passed: $2"
}

release_with 'fn by_product(step: Int) -> Cost { step * step }' by_product 20
release_with 'fn by_quotient(step: Int) -> Cost { 60 / step }' by_quotient 116

release_with 'fn by_index(step: Int, prices: List<Cost>) -> Cost { prices[step] }' \
  'by_index(_, [0, 10, 20, 30])' 66

release_with 'fn by_panic(step: Int) -> Cost { if step > 0 { 7 } else { panic("no price") } }' \
  by_panic 27

release_with 'fn by_recursion(step: Int) -> Cost {
  if step == 0 { 0 } else { 2 + by_recursion(step - 1) }
}' by_recursion 18

release_with 'fn by_contract(step: Int) -> Cost {
  require step < 9

  9 - step
}' by_contract 27

release_with 'fn by_loop(step: Int) -> Cost {
  var number = step, turns = 0
  while number != 1 {
    number = if number % 2 == 0 { number / 2 } else { 3 * number + 1 }
    turns += 1
  }

  turns
}' by_loop 14

# Steps that are records, and a cost that could overflow.
cat > src/main.stet <<'END'
import local/snapwalk { Cost, Costs, Plan, Report, Walk }

data Step { name: Text, seconds: Cost }

fn milliseconds(step: Step) -> Cost { step.seconds * 1_000 }

fn go_on(sequences: [List<Step>], slots: Size) -> Plan<Step> {
  claim if succeeds { result.slots_used <= slots }

  var walk = Walk<Step>.new(sequences, slots, Costs { save: 4, restore: 2 }, milliseconds)
  _ = walk.report(Report { completed: 2 })
  walk.plan
}

fn main() {
  boot = Step { name: "boot", seconds: 60 }
  buy = Step { name: "buy", seconds: 10 }
  browse = Step { name: "browse", seconds: 10 }
  Console.print("{go_on([[boot, buy], [boot, browse]], 1).cost}")
}
END

stet release
test "$(out/main)" = 20006
