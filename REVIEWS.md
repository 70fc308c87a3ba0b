# Reviews

## 2027-01-09, of 0fb8100
**I found no bug.** Four things that the rules allow could still hurt a user, and are listed below.

### What I tried
All of it was from a separate program that imports the package.
- 150,000 random walks of up to 100 sequences, with many ties, empty and repeated sequences, failed
  steps, lost states and changing numbers of slots. Each of the 1.3 million answers was played against
  my own model, and held to the three limits on cost. With enough free snapshots, no step ran twice.
  No first plan got dearer with another slot, or changed its cost when the sequences were reversed.
- The same report with different numbers of slots, which found 1 below.
- 15 large trees, of up to two million sequences or 20 million steps: repeats, long shared runs before
  and after the forks, shuffled order and Text steps. The quickest of three reports took 1.2 to 5.4
  times as long as starting the walk. The slowest ratio was 10, for the first report on two million
  equal sequences, which took 0.6 s.
- No sequences, odd text, 2^56 slots, a count of 2^56, steps that are records or variants, and
  `look_up(_, prices)` as `run_cost`. I ran README.md's first example, and released a program with a
  claim of its own about lowering the number of slots.

### For the owner to decide
Each of these meets all your limits on cost. In the examples, load costs 1,000, boot 60, any other
step 10, a save 4 and a restore 2.

1. **Allowing more slots can make the rest of a walk many times dearer.** Should it never do so?
   README.md says that a plan may pass up a live state, but didn't say that fewer slots can do better.
   Take (load, buy), (load, browse), (sign up, buy) and (sign up, browse), where a restart costs 10.
   - Start with no slots, and complete 2, which are restart and load. Allow one slot, and the plan
     saves at once and costs **72**. Allow two instead, and it restarts, loads again and costs **1,078**.
   - Start with one slot, complete 3, and list slot 0 as lost. Give no number, and the plan saves again
     and costs **72**. Allow two or a thousand, and it costs **1,076**, and only uses one.

   It's rare on random walks: 3 of 270,000 raises cost more than giving no number.
2. **An added slot may not be used to keep a costly live state.** Should it be? Take (boot, load, buy),
   (boot, load, sell) and (boot, browse), with free restarts. Start with no slots, complete 3, and allow
   a thousand. The plan restarts, loads again and costs **1,102**. Saving at once would cost 96.
3. **Lowering the number can give up the only snapshot, while a slot that's allowed is empty.** This is
   NOTES.md's open question. Take boot, then load or sign up, then buy or browse, with free restarts.
   Start with two slots, complete 7, and list slot 0 as lost. Give no number, and the rest costs **108**.
   Allow one slot, and the loaded state in slot 1 is given up, so the rest costs **1,112**.
4. **"Enough slots throughout" goes by the sequences that the walk began with,** and not by those that
   are left. Is that what you meant? Take the sequences of 3, with two slots and free snapshots.
   Complete 7, and allow one slot, which is log2 of the three that are left. Load is then run again.

## 2027-01-09, of de4861d
**I found two bugs.** Neither gives a wrong plan. One stops a user's release, and one makes reports slow.

### Bugs
1. **A program that starts a `Walk` can't be released if it has a claim of its own, even an unrelated
   one, and its `run_cost` is a plain lookup.** Put this in a new project that has added the package:

   ```stet
   import local/snapwalk { Cost, Costs, Walk }

   fn look_up(step: Text, prices: Map<Text, Cost>) -> Cost { prices[step] }

   fn half(n: Size) -> Size {
     claim result <= n

     n / 2
   }

   fn main() {
     sequences: List<List<Text>> = [["boot", "buy"], ["boot", "browse"]]
     prices: Map<Text, Cost> =
       Map.of_pairs([("boot", Cost(60)), ("buy", Cost(10)), ("browse", Cost(10))])
     walk = Walk.new(sequences, half(2), Costs { save: 4, restore: 2 }, look_up(_, prices))
     Console.print("{walk.plan.cost}")
   }
   ```

   - **It should be released.** Its one claim is true, and every step has a price. README.md suggests
     `look_up(_, prices)`, says that the proofs hold "with any `run_cost`", and says that a user's release
     proves the rules that it relies on. It says that the proofs suppose that `run_cost` returns, but
     not that a user has to prove that for every possible step in order to ship.
   - **`stet run` prints 86, but `stet release` fails** with "5 claims aren't proved", or 9 if the program
     also calls `report`. They're the package's own, such as reports.stet:44, and no message names a line
     of the user's.
   - It fails too with `prices.get(step) else panic("no price")`, with a record step whose cost is
     `step.seconds * 1000`, and with the claim on the function that calls `report`, as README.md advises.
   - It's released if the claim is deleted, if it calls `plan` in place of `Walk.new`, or if the lookup is
     `prices.get(step) else 10`, which would hide a missing price.
2. **A report can take 600 times as long as the first planning, where steps are large and Frozen.**
   Steps are `Frozen<Text>`, which is one of the types in slow/step_types.sh. For each of two seeds, make
   `script = Frozen.of("x".repeat(10_000_000))`, as if a file were read once for each, and then 50,000
   sequences (seed, script, check i). Every step costs 10, a save 4 and a restore 2, and there's one slot.
   Complete 4, which ends with the first save, and report nothing wrong.
   - **It should take well under a second.** NOTES.md says that a report takes at most a few times as long
     as the first planning, and `Walk.new` took 0.07 s in a released program.
   - **It took 45 s,** and so did the next report, of 0 completed. With a script of 1 MB it took 3 s. If
     both seeds share one Frozen script, the input is equal, and it took 0.14 s.

### For the owner to decide
- **After a bad save, the plan may not save again, though the live state is still there.** Should it? This
  is like 2 in the review above, but the number of slots never changes, and README.md only warns of it for
  an added slot. It meets all your limits on cost. Take (load, browse), (sign up), (load, boot, buy) and
  (load, boot, sell), with that review's costs, one slot and free restarts. The eighth instruction is a
  save. Complete 8 and list slot 0 as lost, and the plan loads again and costs **1,090**. Complete 7 and
  list it, and the plan saves again and costs **36**. README.md doesn't say whether to count a bad save.

### What else I tried
All of it was from separate programs that import the package, and found nothing wrong.
- 60,000 random trees of up to 41 sequences, with 460,000 reports that give no number of slots.
  - First plans were the same as at 3011d76, and answers the same as at 6144356, before the last ticket.
  - With enough slots, each first plan cost just what my own model of unlimited slots did.
  - Scaling the costs up to the largest Int scaled each answer's cost exactly. Listing empty slots as lost
    changed nothing, and losing one more state never made a plan cheaper.
  - Reporting after every single instruction always ended, and never cost more than the first plan.
- 970,000 answers on trees of up to seven sequences, against a search of all plans from the same states.
  41 cost over twice the cheapest, and the worst 13 times, as in the question above. In the 290,000 where
  the live state was always lost, the worst cost 5% more.
- Report times with up to 14 slots in use, millions of repeated or empty sequences, and long Text steps.
  But for Frozen steps, a report took at most six times as long as starting the walk.
- Releasing a program with walks of two types of step, one under `must only panic explicitly`, and a
  library with a claim on a `Walk` that it's given. `stet prove deps` passes, and a Report encodes as JSON.
