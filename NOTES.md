# Notes

## Open questions about the spec
None.

## Rules that must always hold
1. Over a whole walk, whatever I report, each sequence is either finished once, with exactly its own
   steps applied in order, or reported blocked once, and never both. A plan finishes every sequence
   that's left, and never runs a step in a state where none of those has it.
   Changing the number of slots never blocks a sequence, or has one finished twice.
2. Over a whole walk, I never hold more snapshots than I allow at the time, and am never told to use a
   state that I don't have.
3. A plan never costs more than running each of its sequences separately. Going on never costs more
   than planning what's left afresh, with the number of slots that I now allow. If I have a live state,
   it never costs more than finishing that state's sequences first, as README.md sets out.
4. With enough slots and free snapshots, each step in the tree runs once, even a step that's free.
   If steps fail but I list no lost state, and I've allowed enough slots throughout for the sequences
   that the walk began with, none is run twice in the whole walk.
5. The cost and the saving that I'm told are what the plan's own instructions really add up to.
6. Planning ends, with a plan or with `CostOverflow`, for any input within README.md's limits on size.
   A report ends with a plan or a refusal, and a refusal changes nothing, not even the number of slots.
7. A report that gives the number of slots that I already allow is answered just as one that gives
   none.
8. If my own claims are true and proved, I can release a program that walks, with any way of costing
   steps that I could release with a plan alone.
9. Answering a report takes at most a few times as long as the first planning would with the number of
   slots that I now allow, whatever my steps are, and however many reports came before.

## Other rules
- A fifth instruction, `finish`, says that a sequence's end is reached. It's free, and leaves the
  state alone.
- A restart has a cost, which is 0 unless I set it.
- A plan needn't be the cheapest there is. README.md gives the misses, the limits on size and the
  memory that's needed, and those are accepted.
- Empty and repeated sequences are allowed, and each gets its own `finish`. No sequences give no
  instructions.
- Among the plans that it weighs, the planner settles a tie in cost by running fewer steps, and then
  by saving less often. Only 2^24 saves or more can outweigh a step. After a report, any tie that
  remains goes to the old plan's order. The same input and reports always give the same plans.
- The fresh state may be saved too, if restoring it is cheaper than a restart.
- Every snapshot takes one slot, and costs the same to save or restore, whatever its steps.
- A failed step blocks each sequence that's left and has that step after the same earlier steps, even
  if the step worked before and I hold a snapshot from after it. Nothing else blocks any.
- A sequence is only finished once I've completed its `finish`.
- States are lost after the instructions that I completed. Losing an empty slot, or listing one twice,
  is harmless.
- A report may give any number of slots that I could have started with. That applies to the plan that
  answers it, which can use added slots at once, and to all later plans and reports, until I give
  another. The rest of that report, such as its lost slots, goes by the number that I allowed before.
- Lowering the number keeps the snapshots in the slots below it, and gives up the others for good, even
  if a lower slot is empty.
- Going on also costs no more than running each sequence that's left from its best held snapshot or a
  restart. If I listed no lost state and that report didn't lower the number of slots, it costs no
  more than what they need of the old plan.
- If no sequence that's left begins with the live state's steps, its limit is just the fresh plan's.
- A report with several faults is refused for the first of these: too many instructions, a failed
  step where the next instruction isn't a run, a slot that I didn't allow.
