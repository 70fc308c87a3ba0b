# snapwalk

Test scenarios and experiments often share their opening steps, but a step can't be undone and saved
states are large. Give snapwalk your sequences of steps, what things cost and how many snapshots you
have room for. It merges the sequences into a tree, and tells you where to run, save, restore and
restart. It only plans: you keep the states and carry out the steps. If something goes wrong, it can
plan the rest.

Add it to your project with `stet add PATH_TO_THIS_FOLDER local/snapwalk`.

## Making a plan
```stet
import local/snapwalk { Costs }

fn main() {
  sequences: List<List<Text>> = [
    ["boot", "log in", "buy"],
    ["boot", "log in", "log out"],
    ["boot", "browse"],
  ]

  slots = 1
  costs = Costs { save: 4, restore: 2 }
  plan = snapwalk.plan(sequences, slots, costs, step => if step == "boot" { 60 } else { 10 })

  for instruction in plan.instructions { Console.print("{instruction}") }
  Console.print("costs {plan.cost}, and saves {plan.saving()} of {plan.separate_cost}")
}
```

It prints:

```text
restart
run(boot)
save(0)
run(browse)
finish(2)
restore(0)
run(log in)
save(0)
run(buy)
finish(0)
restore(0)
run(log out)
finish(1)
costs 112, and saves 118 of 230
```

You work on one *live* state, and each *slot* holds one snapshot. Slots and sequences count from 0.

| Instruction | What you do |
|-|-|
| `restart` | Replace the live state with a fresh one. A first plan starts with this. |
| `run(step)` | Apply the step to the live state. |
| `save(slot)` | Copy the live state into the slot, in place of what it held. |
| `restore(slot)` | Replace the live state with a copy of the slot, which may be restored again. |
| `finish(index)` | Look at the live state, but don't change it. It's the end of `sequences[index]`. |

- A step can be any type that can be a Map's key and owns its data, so use Text and not Str. Equal
  openings are shared, so give steps different values, such as a seed, to keep them apart.
- Costs are whole numbers from 0 up, in any one unit. All snapshots cost the same, `finish` is free,
  and so is a restart unless you set `restart` in `Costs`.
- Any number of slots works, even 0. Log2 of the number of sequences, rounded down, is always enough.
  Every slot that a plan names is below its `slots_used`.
- Sequences are finished in whatever order is cheap. If checking an end changes the state, make the
  check the sequence's last step.

## Carrying out a walk
If steps may fail or states be lost, start a `Walk`, whose first plan is the same as `plan`'s. Carry
that out until it ends or something goes wrong, report what happened, and then carry out the new plan.
The walk is over when the plan is empty. demo/main.stet has a longer example.

```stet
import local/snapwalk { Cost, Costs, Plan, Report, Walk }

// This stands for your real system. Here a state is just the steps that have been applied to it.
data Machine { live: List<Text> = [], slots: Map<Size, List<Text>> = Map() }

// Stops at the first thing that goes wrong. Browsing is broken, and deletes the snapshot too.
fn Machine.carry_out(edit self, plan: Plan<Text>) -> Report {
  for completed, instruction in plan.instructions {
    match instruction {
      :restart => @live = []
      :run(step) => {
        if step == "browse" {
          @slots.clear()
          return Report { completed, step_failed: true, lost_slots: [0] }
        }

        @live.push(step)
      }
      :save(slot) => @slots[slot] = @live
      :restore(slot) => @live = @slots[slot]
      :finish(index) => Console.print("finished {index}: {@live.join(", ")}")
    }
  }

  Report { completed: plan.instructions.size }
}

fn duration(step: Text) -> Cost { if step == "boot" { 60 } else { 10 } }

fn main() {
  sequences: List<List<Text>> = [
    ["boot", "log in", "buy"],
    ["boot", "log in", "log out"],
    ["boot", "browse"],
  ]

  var walk = Walk.new(sequences, 1, Costs { save: 4, restore: 2 }, duration)
  var machine = Machine {}
  while not walk.plan.instructions.is_empty() {
    Console.print("the plan costs {walk.plan.cost}, and saves {walk.plan.saving()}")
    report = machine.carry_out(walk.plan)
    if walk.report(report) is some(blocked) {
      Console.print("blocked {blocked.sequences} at position {blocked.position}")
    }
  }
}
```

It prints:

```text
the plan costs 112, and saves 118
blocked [2] at position 1
the plan costs 96, and saves 64
finished 0: boot, log in, buy
finished 1: boot, log in, log out
```

| In a `Report` | What it says |
|-|-|
| `completed` | You completed this many of the latest plan's instructions, counting each `finish`. |
| `step_failed` | The next instruction ran a step, and it failed. That spoils the live state. |
| `lost_live`, `lost_slots` | You no longer have these states. |

- A sequence is *left* until it's finished or blocked. A failed step blocks each one left that has
  that step after the same earlier steps. `report` returns those in rising order, with the step's
  position in them, counted from 0. It returns none if no step failed.
- The new plan finishes the sequences that are left, under their original numbers, from the states
  that you still have. Its cost and its saving cover just those. Keep every snapshot until it's
  replaced, since a later plan may restore one that this plan doesn't name.
- To retry a flaky step, report the live state as lost, and not the step as failed. After a bad restore,
  report the live state, and the slot if it's at fault. After a bad save, list its slot as lost,
  whether or not you count the save as completed.
- `report` fails with a `Refusal` if you count more instructions than the plan has, say that a step
  failed where no run comes next, or list a slot that you didn't allow. That changes nothing.
- A walk's `run_cost`, here `duration`, can't be a closure. Pass a named function, or a call such as
  `look_up(_, prices)`. It's only called as the walk starts, on your own steps.
- To get a walk back after your own program has crashed, start it again and repeat your reports.

## Changing the number of slots
Pass `slots` with any report, even if nothing went wrong. It can be any number, and holds from the plan
that answers that report until you give another.

```stet
import local/snapwalk { Cost, Costs, Report, Walk }

fn duration(step: Text) -> Cost { if step == "boot" { 60 } else { 10 } }

fn main() {
  sequences: List<List<Text>> = [
    ["boot", "log in", "buy"],
    ["boot", "log in", "log out"],
    ["boot", "browse"],
  ]

  var walk = Walk.new(sequences, 0, Costs { save: 4, restore: 2 }, duration)
  Console.print("with no slots, the plan costs {walk.plan.cost}")

  // You've restarted and booted, and now there's room for a snapshot.
  _ = walk.report(Report { completed: 2 }, slots: 1)
  Console.print("the rest costs {walk.plan.cost}, and begins with {walk.plan.instructions[0]}")
}
```

It prints:

```text
with no slots, the plan costs 230
the rest costs 52, and begins with save(0)
```

Once a lower number is accepted, **delete the snapshots in the slots from that number up.** The walk
gives them up for good, even if a lower slot is empty, and keeps the others. The report's own
`lost_slots` go by the number that you allowed before.

## What's proved and what's only tested
These are **proved** of every plan, whether it comes from `plan` or from a walk, after any reports:
- Planning ends, and only fails or panics beyond the limits below. A report never panics.
- Once you've completed the latest plan, each sequence has been either finished once, with exactly its
  own steps applied in order, or reported blocked once, and never both.
- A plan only runs a step where one of the sequences that it sets out to finish has that step.
- No plan uses a state that you don't have, or more slots than you now allow, or more than log2 of the
  number of sequences that you began with.
- The cost and the saving are what the instructions really add up to, and a plan never costs more than
  running its sequences separately.
- With enough slots, and free saves and restores, `plan` runs each step in the tree exactly once.
- A report blocks sequences and is refused exactly as described above, and a refusal changes nothing.
- The number of slots is the last that was accepted, and giving it again is just like giving none.
- Going on costs no more than what `plan` gives for the sequences that are left, with the slots that you
  now allow.

The proofs cover steps that are Ints, Texts and one kind of record, with any `run_cost`. They suppose
that it returns and that memory doesn't run out. For another type, put a claim on your function that
calls the package, as test/importer.sh does, and your release proves the rules that it relies on.
Whatever the type, a first plan's ends, slots and cost are also checked on every call.

These are **only tested,** on examples, generated trees and large ones:
- Plans are close to the cheapest, and ties go to fewer steps and then fewer saves.
- Another slot never makes a first plan dearer, and every snapshot that it saves is restored.
- A walk starts with `plan`'s plan, can use an added slot at once, and ends with an empty plan.
- Going on makes use of the states that you have. It costs no more than running each sequence from its
  best snapshot, or finishing the live state's sequences first. If you lost nothing and didn't lower
  the number of slots, it costs no more than what's needed of the old plan. NOTES.md has these in full.
- If snapshots are free, you always allow enough for the sequences that you began with, and you list no
  lost state, then no step is run twice in the whole walk.
- Reports are quick, a refusal gives the right reason, and instructions and failures print as they should.

## Limits, misses and memory
**Limits.** Planning fails with `CostOverflow` if the cost of separate runs doesn't fit in an Int. It
panics for more than 2^31 sequences, or 2^40 or more steps in all.

**A plan can miss the cheapest,** since the planner completes one branch before it starts the next.
On the tests' small random trees, it's within 2%. But they also have trees whose plans cost 9% and 91%
more than another with one slot, and 17% more with two. The only bound is the cost of separate runs.

After a report, the planner weighs just four ways of going on. So it may replace a snapshot that other
sequences could have used, even if a slot is free, or save one that it never restores. Allowing more
slots may then even cost more.

**Time and memory** grow with the total length of the sequences. The worst shape is a long run with a
fork after every step, where each useful slot can take 32 bytes for each step in the input. A walk also
keeps 16 bytes for each of those, and a copy of each step in the tree. These are from one machine:

| Input | Call | Time | Memory |
|-|-|-|-|
| 131,072 sequences of 17 steps | `plan` | 1 s | 350 MB |
| 4,256 of about 2,100 steps, in the worst shape, with 8 slots | `plan` | 7 s | 2.3 GB |
| Two million of 21 steps | `Walk.new` | 26 s | 5.2 GB |
| The same | `report`, with a live state | 71 s | 6.6 GB |

Starting a walk takes up to three times as long as `plan`. A report takes one to five times as long as
starting would with the slots that you now allow, whatever your steps are.

**Warnings.** `stet add` warns of this package's panics, guards and loops, since it doesn't read the
proofs. After you edit a `run_cost` that may panic, a plain `stet prove` may give up early on this
package's claims. A release searches on, and passes.
