# Notes

## Open questions about the spec
- **How does a caller learn that a sequence's end is reached?** The spec lists four instructions,
  and none of them says so. There's a fifth, `finish`, which is free and leaves the state alone.
- **Does a restart cost anything?** The spec gives costs only for running, saving and restoring.
  A restart has a cost too, which is 0 unless the caller sets it.
- **Does the plan have to be the cheapest there is?** The spec asks only that it's no dearer than
  separate runs, so planning stays quick on large trees and doesn't search every possible plan.
  With too few slots and a price on saving, a plan can cost nearly twice the cheapest. Is that enough?
- **How large can the input be?** The spec gives no sizes. Long runs that fork at every step need the
  most memory, which was 2.3 GB for 9 million steps and 8 slots.

## Rules that must always hold
1. Every one of my sequences is finished once, with exactly its own steps applied, in order.
   A step is never run in a state where none of my sequences has it.
2. The plan never holds more snapshots than I allowed, and never restores one that it didn't save.
3. The plan never costs more than running each sequence separately.
4. With enough slots and free snapshots, each step in the tree runs once, even a step that's free.
5. The cost and the saving that I'm told are what the instructions really add up to.
6. Planning ends, with a plan or with `CostOverflow`, for any input within README.md's limits on size.

## Other rules
- Empty and repeated sequences are allowed, and each gets its own `finish`. No sequences give no
  instructions.
- Among the plans that it weighs, the planner settles a tie in cost by running fewer steps, and then
  by saving less often. Only 2^24 saves or more can outweigh a step. The same input always gives the
  same plan.
- The fresh state may be saved too, if restoring it is cheaper than a restart.
- Every snapshot takes one slot, and costs the same to save or restore, whatever its steps.
