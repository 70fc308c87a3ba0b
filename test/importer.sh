#!/bin/sh
# Releases a user's program that relies on `plan`'s claims, and then one that relies on `Walk`'s. That
# proves them again, for the user's own type of step and without proofs/found/, so it can fail even
# when this package's proof passes.
# To try another type, pass its declaration, as slow/step_types.sh does.
set -eu

step=${1:-'data Step { name: Text, seed: Int }'}
. test/user_project.sh

cat > src/main.stet <<END
import local/snapwalk { Costs, Plan }

$step

fn schedule(sequences: [List<Step>], slots: Size) -> Plan<Step> {
  claim if succeeds { result.slots_used <= slots and result.cost <= result.separate_cost }

  snapwalk.plan(sequences, slots, Costs { save: 1, restore: 1 }, _ => 2)
}

fn main() { Console.print("{schedule([], 1).saving()}") }
END

# A release searches longer than this, and a proof that needs that may be lost for the next type.
stet prove
stet release

cat > src/main.stet <<END
import local/snapwalk { Cost, Costs, Plan, Report, Walk }

$step

fn two(_step: Step) -> Cost { 2 }

fn go_on(sequences: [List<Step>], slots: Size, report: Report) -> Plan<Step> {
  claim if succeeds { result.slots_used <= slots and result.cost <= result.separate_cost }
  claim if succeeds {
    result.cost == result.instructions.sum(instruction => match instruction {
      :run(step) => two(step)
      :save(_) | :restore(_) => 1
      else => 0
    })
  }

  var walk = Walk<Step>.new(sequences, slots, Costs { save: 1, restore: 1 }, two)
  _ = walk.report(report)
  walk.plan
}

fn main() { Console.print("{go_on([], 1, Report { completed: 0 }).saving()}") }
END

stet prove
stet release
