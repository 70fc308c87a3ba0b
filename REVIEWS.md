# Reviews

## 2027-01-09, of 0fb8100
**I found no bug.** Four things that the rules allow could still hurt a user, and are listed below.

### What I tried
All of it was from a separate program that imports the package.
- 150,000 random walks of up to 100 sequences, with many ties, empty and repeated sequences, failed
  steps, lost states and changing numbers of slots. Each of the 1.3 million answers was played against
  my own model, and held to the three limits on cost. With enough free snapshots, no step ran twice.
  No first plan got dearer with another slot, or changed its cost when the sequences were reversed.
- The same report with different numbers of slots, which found 1 below.
- 15 large trees, of up to two million sequences or 20 million steps: repeats, long shared runs before
  and after the forks, shuffled order and Text steps. The quickest of three reports took 1.2 to 5.4
  times as long as starting the walk. The slowest ratio was 10, for the first report on two million
  equal sequences, which took 0.6 s.
- No sequences, odd text, 2^56 slots, a count of 2^56, steps that are records or variants, and
  `look_up(_, prices)` as `run_cost`. I ran README.md's first example, and released a program with a
  claim of its own about lowering the number of slots.

### For the owner to decide
Each of these meets all your limits on cost. In the examples, load costs 1,000, boot 60, any other
step 10, a save 4 and a restore 2.

1. **Allowing more slots can make the rest of a walk many times dearer.** Should it never do so?
   README.md says that a plan may pass up a live state, but didn't say that fewer slots can do better.
   Take (load, buy), (load, browse), (sign up, buy) and (sign up, browse), where a restart costs 10.
   - Start with no slots, and complete 2, which are restart and load. Allow one slot, and the plan
     saves at once and costs **72**. Allow two instead, and it restarts, loads again and costs **1,078**.
   - Start with one slot, complete 3, and list slot 0 as lost. Give no number, and the plan saves again
     and costs **72**. Allow two or a thousand, and it costs **1,076**, and only uses one.

   It's rare on random walks: 3 of 270,000 raises cost more than giving no number.
2. **An added slot may not be used to keep a costly live state.** Should it be? Take (boot, load, buy),
   (boot, load, sell) and (boot, browse), with free restarts. Start with no slots, complete 3, and allow
   a thousand. The plan restarts, loads again and costs **1,102**. Saving at once would cost 96.
3. **Lowering the number can give up the only snapshot, while a slot that's allowed is empty.** This is
   NOTES.md's open question. Take boot, then load or sign up, then buy or browse, with free restarts.
   Start with two slots, complete 7, and list slot 0 as lost. Give no number, and the rest costs **108**.
   Allow one slot, and the loaded state in slot 1 is given up, so the rest costs **1,112**.
4. **"Enough slots throughout" goes by the sequences that the walk began with,** and not by those that
   are left. Is that what you meant? Take the sequences of 3, with two slots and free snapshots.
   Complete 7, and allow one slot, which is log2 of the three that are left. Load is then run again.
