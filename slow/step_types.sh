#!/bin/sh
# Runs test/importer.sh for each kind of type that a step can be, since the proofs are searched for
# afresh with each. It takes a few minutes. Run it from the project's top after a change to a proof,
# or to the code that it's about.
set -u

status=0
while read -r step; do
  if output=$(test/importer.sh "$step" 2>&1 < /dev/null); then
    echo "passed: $step"
  else
    echo "FAILED: $step"
    echo "$output" | tail -n 12
    status=1
  fi
done <<'END'
type Step = Int
type Step = Bool
type Step = Char
type Step = Text
type Step = Int?
type Step = (Text, Int)
type Step = [u8; 4]
type Step = List<Text>
type Step = Frozen<Text>
data Step { command: Text, args: List<Text> }
type Step = boot | pay
type Step = boot | log_in(Text) | pay(Int)
type Step = boot | log_in(Text) | pay((Int, Bool)) | upload(List<u8>)
type Step = leaf(Text) | pair(Step, Step)
END

exit $status
