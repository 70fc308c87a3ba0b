# Notes

## Open questions about the spec
None.

## Rules that must always hold
1. Over a whole walk, whatever I report, each sequence is either finished once, with exactly its own
   steps applied in order, or reported blocked once, and never both. A plan finishes every sequence
   that's left, and never runs a step in a state where none of those has it. Only a failed step
   blocks a sequence.
2. Over a whole walk, I never hold more snapshots than I allow at the time, and am never told to use a
   state that I don't have.
3. A plan never costs more than running each of its sequences separately. Going on also never costs
   more than any of these, with the number of slots that I now allow:
   - a fresh plan for the sequences that are left, however long it is;
   - running each of them from its best held snapshot or a restart;
   - what they need of the old plan, if that report listed no lost state and didn't lower the number;
   - a fresh plan for those that begin with the live state's steps, less its restart and those steps,
     and then a fresh plan for the others, if I have a live state and any begin with its steps.
4. With enough slots and free snapshots, each step in the tree runs once, even a step that's free.
   If steps fail but I list no lost state, and I've allowed enough slots throughout for the sequences
   that the walk began with, none is run twice in the whole walk.
5. The cost and the saving that I'm told are what the plan's own instructions really add up to.
6. Planning ends, with a plan or with `CostOverflow`, for any input within README.md's limits on size.
   A report ends with a plan or a refusal, and a refusal changes nothing, not even the number of slots.
7. The same input and reports always give the same plans. A report that gives the number of slots that
   I already allow is the same as one that gives none.
8. If my own claims are true and proved, I can release a program that walks, with any way of costing
   steps that I could release with a plan alone.
9. Answering a report takes at most a few times as long as the first planning would with the number of
   slots that I now allow, whatever my steps are, and however many reports came before.

## Other rules
- Empty and repeated sequences are allowed, and each gets its own `finish`. No sequences give no
  instructions.
- Among the plans that it weighs, the planner settles a tie in cost by running fewer steps, and then
  by saving less often. Only 2^24 saves or more can outweigh a step. After a report, any tie that
  remains goes to the old plan's order.
- The fresh state may be saved too, if restoring it is cheaper than a restart.
- A sequence is only finished once I've completed its `finish`.
- A failed step blocks its sequences even if it worked before and I hold a snapshot from after it.
- States are lost after the instructions that I completed. Losing an empty slot, or listing one twice,
  is harmless.
- A report with several faults is refused for the first of these: too many instructions, a failed
  step where the next instruction isn't a run, a slot that I didn't allow. Of several such slots, the
  refusal names the first that I listed.
