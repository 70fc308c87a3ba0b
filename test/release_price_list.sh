#!/bin/sh
# Releases a user's program that walks, and whose `run_cost` could panic for some step.
# slow/any_cost.sh has more.
set -eu

. test/user_project.sh

# A price list with no default, and a claim about something else. An argument drops buy's price.
cat > src/main.stet <<'END'
import local/snapwalk { Cost, Costs, Report, Walk }

fn look_up(step: Text, prices: Map<Text, Cost>) -> Cost { prices[step] }

fn half(n: Size) -> Size {
  claim result <= n

  n / 2
}

fn main() {
  sequences: List<List<Text>> = [["boot", "buy"], ["boot", "browse"]]
  var prices: Map<Text, Cost> = Map.of_pairs([("boot", Cost(60)), ("browse", Cost(10))])
  if Env.args().is_empty() { prices["buy"] = 10 }

  var walk = Walk.new(sequences, half(2), Costs { save: 4, restore: 2 }, look_up(_, prices))
  Console.print("{walk.plan.cost}")
  _ = walk.report(Report { completed: 2 })
  Console.print("{walk.plan.cost}")
}
END

stet release
test "$(out/main)" = "$(printf '86\n26')"
if out/main unpriced 2> stopped; then exit 1; fi
grep 'src/main.stet:3' stopped
