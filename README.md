# snapwalk

Test scenarios and experiments often share their opening steps, but a step can't be undone and saved
states are large. Give snapwalk your sequences of steps, what things cost and how many snapshots you
have room for. It merges the sequences into a tree, and tells you where to run, save, restore and
restart. It only plans: you keep the states and carry out the steps.

Add it to your project with `stet add PATH_TO_THIS_FOLDER local/snapwalk`.

```stet
import local/snapwalk { Costs }

fn main() {
  sequences: List<List<Text>> = [
    ["boot", "log in", "buy"],
    ["boot", "log in", "log out"],
    ["boot", "browse"],
  ]

  slots = 1
  costs = Costs { save: 4, restore: 2 }
  plan = snapwalk.plan(sequences, slots, costs, step => if step == "boot" { 60 } else { 10 })

  for instruction in plan.instructions { Console.print("{instruction}") }
  Console.print("costs {plan.cost}, and saves {plan.saving()} of {plan.separate_cost}")
}
```

It prints these instructions, one on each line, and then `costs 112, and saves 118 of 230`.

    restart  run(boot)  save(0)  run(browse)  finish(2)
    restore(0)  run(log in)  save(0)  run(buy)  finish(0)
    restore(0)  run(log out)  finish(1)

| Instruction | What you do |
|-|-|
| `restart` | Replace the live state with a fresh one. A plan starts with this. |
| `run(step)` | Apply the step to the live state. |
| `save(slot)` | Copy the live state into the slot, in place of what it held. Slots are numbered from 0, and are below `plan.slots_used`. |
| `restore(slot)` | Replace the live state with a copy of the slot, which may be restored again. |
| `finish(index)` | The live state is the end of `sequences[index]`. Look at it, but don't change it. |

demo/main.stet is a program that carries out a plan.

- A step is any type that can be a Map's key and owns its data, so use Text and not Str. Equal steps
  from equal states have to have the same effect, since they're shared. To keep two apart, give them
  different values, such as a seed.
- Sequences are finished in whatever order is cheap. If checking an end changes the state, make the
  check the sequence's last step.
- Costs are whole numbers from 0 up, in any one unit. `Costs` also has `restart`, which is 0 unless
  you set it. `plan` fails with `CostOverflow` if the cost of separate runs doesn't fit in an Int.
- The live state doesn't take a slot. Any number of slots works, even 0, and log2 of the number of
  sequences, rounded down, is always enough. A plan uses no more than that.

## How good the plans are
The planner weighs saving at each fork against replaying from an earlier snapshot or a restart. It
walks a fork's hungriest branch last, so that it can reuse the fork's slot. It completes one branch
before it starts the next, so with too few slots and a price on saving, a plan can miss the cheapest.

The miss can be large. With one slot, the tests have six sequences whose plan costs 9% more than the
cheapest (120 against 110), and 12,000 whose plan costs 91% more than one made by hand (8,002 against
4,180). In both, many branches each have quick ends and a costly fork, and it would pay to finish all
the quick ends first. With more slots, the planner can also overlook an earlier snapshot where a later
one serves two forks in a row, which costs 17% in another test (420 against 359). Worse trees may
exist. The only bound is the cost of separate runs.

Random trees make the planner look better. On those in the tests, which have at most nine sequences,
a search of all possible plans finds nothing cheaper when saving is free or there are enough slots,
and nothing more than 2% cheaper otherwise.

Time and memory grow with the total length of the sequences, at worst times the useful slots. 131,072
sequences of 17 steps, or 4,000 of about 1,000 steps, took under a second and 350 MB on one machine.
The worst is a long run with a fork or an end after every step, where each slot that you allow, up to
log2 of the sequences, can take 32 bytes for each step in the input. One such tree, with 4,256
sequences of about 2,100 steps, took 7 seconds and 2.3 GB with 8 slots, and 550 MB with one.

## What's proved, checked and tested
**Proved,** of the planner itself, for any sequences, slots and costs:
- `plan` ends, and returns a plan. It fails with `CostOverflow` exactly when separate runs would cost
  too much for an Int. Its only panic is for more than 2^31 sequences, or 2^40 or more steps in all.
- Each sequence is finished once, with exactly its own steps applied, in order.
- A step is only run where one of your sequences has it, after the same earlier steps.
- No more slots are used than you allowed, or than log2 of the number of sequences. An empty slot is
  never restored.
- The plan costs no more than separate runs.
- If you allow log2 slots, and saving and restoring cost 0, each step in the tree runs exactly once.
- `cost` is what the instructions add up to, and `separate_cost` is what restarting for each sequence
  and running all its steps would cost. `saving()` is the difference, and is never negative.

The claims are on `plan` in snapwalk.stet, meaning.stet defines their terms, and proofs/ has the rest.

**Where the proofs stop.** They're checked for steps that are Ints, Texts and one kind of record, with
any `run_cost` (see proved.stet). Other types run the same code. If you put a claim on your own
function that calls `plan`, your release proves what it relies on for your type, as test/importer.sh
shows. slow/step_types.sh tries that for 14 types. The proofs suppose that `run_cost` returns and that
memory doesn't run out, and say nothing of how long planning takes. `stet add` still lists panics,
guards and loops, since it counts them without the claims. A `must` line would remove that notice, but
your release would then be refused.

**Checked on every call too,** whatever your type of step. `plan` plays its answer against your
sequences, and would panic rather than return one that has a wrong end, uses a slot too many or
costs more than separate runs. It doesn't check that each step runs once, or only where a sequence
has it.

**Only tested,** on examples, generated trees and large ones:
- How close a plan is to the cheapest. A plan that never saved would meet every proved rule, unless
  snapshots are free and there are enough slots.
- Ties go to fewer steps and then fewer saves. That's among the plans that the planner weighs, so one
  that it misses may cost the same and run fewer steps.
- Another slot never makes a plan dearer, and every snapshot that's saved is restored.
- How an instruction is printed.
