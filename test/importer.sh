#!/bin/sh
# Releases a user's program that relies on `plan`'s claims. That proves them again, for the user's
# own type of step and without proofs/found/, so it can fail even when this package's proof passes.
# To try another type, pass its declaration, as slow/step_types.sh does.
set -eu

step=${1:-'data Step { name: Text, seed: Int }'}
package=$PWD
folder=$(mktemp -d)
trap 'rm -rf "$folder"' EXIT

stet new "$folder/user" tool empty
cd "$folder/user"
stet add "$package" local/snapwalk

cat > src/main.stet <<END
import local/snapwalk { Costs, Plan }

$step

fn schedule(sequences: [List<Step>], slots: Size) -> Plan<Step> {
  claim if succeeds { result.slots_used <= slots and result.cost <= result.separate_cost }

  snapwalk.plan(sequences, slots, Costs { save: 1, restore: 1 }, _ => 2)
}

fn main() { Console.print("{schedule([], 1).saving()}") }
END

# A release searches longer than this, and a proof that needs that may be lost for the next type.
stet prove
stet release
