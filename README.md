# snapwalk

Test scenarios and experiments often share their opening steps, but a step can't be undone and saved
states are large. Give snapwalk your sequences of steps, what things cost and how many snapshots you
have room for. It merges the sequences into a tree, and tells you where to run, save, restore and
restart. It only plans: you keep the states and carry out the steps. If a step fails, a state is
lost or your room for snapshots changes, you can report that and get a plan for the rest.

Add it to your project with `stet add PATH_TO_THIS_FOLDER local/snapwalk`.

```stet
import local/snapwalk { Costs }

fn main() {
  sequences: List<List<Text>> = [
    ["boot", "log in", "buy"],
    ["boot", "log in", "log out"],
    ["boot", "browse"],
  ]

  slots = 1
  costs = Costs { save: 4, restore: 2 }
  plan = snapwalk.plan(sequences, slots, costs, step => if step == "boot" { 60 } else { 10 })

  for instruction in plan.instructions { Console.print("{instruction}") }
  Console.print("costs {plan.cost}, and saves {plan.saving()} of {plan.separate_cost}")
}
```

It prints these instructions, one on each line, and then `costs 112, and saves 118 of 230`.

    restart  run(boot)  save(0)  run(browse)  finish(2)
    restore(0)  run(log in)  save(0)  run(buy)  finish(0)
    restore(0)  run(log out)  finish(1)

| Instruction | What you do |
|-|-|
| `restart` | Replace the live state with a fresh one. A first plan starts with this. |
| `run(step)` | Apply the step to the live state. |
| `save(slot)` | Copy the live state into the slot, in place of what it held. Slots are numbered from 0, and are below `plan.slots_used`. |
| `restore(slot)` | Replace the live state with a copy of the slot, which may be restored again. |
| `finish(index)` | The live state is the end of `sequences[index]`. Look at it, but don't change it. |

demo/main.stet is a program that carries out a plan, and then a walk in which a step fails.

- A step is any type that can be a Map's key and owns its data, so use Text and not Str. Equal steps
  from equal states have to have the same effect, since they're shared. To keep two apart, give them
  different values, such as a seed.
- Sequences are finished in whatever order is cheap. If checking an end changes the state, make the
  check the sequence's last step.
- Costs are whole numbers from 0 up, in any one unit. `Costs` also has `restart`, which is 0 unless
  you set it. `plan` fails with `CostOverflow` if the cost of separate runs doesn't fit in an Int.
- The live state doesn't take a slot. Any number of slots works, even 0, and log2 of the number of
  sequences, rounded down, is always enough. A plan uses no more than that.

## Going on when something goes wrong
Start a `Walk` in place of calling `plan`. Its first plan is the same. Carry that out until it ends or
something goes wrong, report what happened, and then carry out the new plan. The walk is over when the
plan is empty.

```stet
import local/snapwalk { Cost, Costs, Plan, Report, Walk }

// This stands for your real system. Here a state is just the steps that have been applied to it.
data Machine { live: List<Text> = [], slots: Map<Size, List<Text>> = Map() }

// Stops at the first thing that goes wrong. Browsing is broken, and deletes the snapshot too.
fn Machine.carry_out(edit self, plan: Plan<Text>) -> Report {
  for completed, instruction in plan.instructions {
    match instruction {
      :restart => @live = []
      :run(step) => {
        if step == "browse" {
          @slots.clear()
          return Report { completed, step_failed: true, lost_slots: [0] }
        }

        @live.push(step)
      }
      :save(slot) => @slots[slot] = @live
      :restore(slot) => @live = @slots[slot]
      :finish(index) => Console.print("finished {index}: {@live.join(", ")}")
    }
  }

  Report { completed: plan.instructions.size }
}

fn duration(step: Text) -> Cost { if step == "boot" { 60 } else { 10 } }

fn main() {
  sequences: List<List<Text>> = [
    ["boot", "log in", "buy"],
    ["boot", "log in", "log out"],
    ["boot", "browse"],
  ]

  var walk = Walk.new(sequences, 1, Costs { save: 4, restore: 2 }, duration)
  var machine = Machine {}
  while not walk.plan.instructions.is_empty() {
    Console.print("the plan costs {walk.plan.cost}, and saves {walk.plan.saving()}")
    report = machine.carry_out(walk.plan)
    if walk.report(report) is some(blocked) {
      Console.print("blocked {blocked.sequences} at position {blocked.position}")
    }
  }
}
```

It prints:

```text
the plan costs 112, and saves 118
blocked [2] at position 1
the plan costs 96, and saves 64
finished 0: boot, log in, buy
finished 1: boot, log in, log out
```

| In a `Report` | What it says |
|-|-|
| `completed` | How many of the latest plan's instructions you completed, counting each `finish`. |
| `step_failed` | The next instruction ran a step, and it failed. That spoils the live state. |
| `lost_live`, `lost_slots` | The states that you no longer have. Losing an empty slot is harmless. |

- A sequence is *left* until it's finished or blocked. A failed step blocks each one left that has
  that step after the same earlier steps. `report` returns those in rising order, with the step's
  position in them, counted from 0. It returns none if no step failed.
- To retry a flaky step, report the live state as lost, and not the step as failed. After a bad restore,
  report the live state, and the slot if it's at fault.
- After a bad save, list its slot as lost. So long as you do, you may count the save as completed or not.
- The new plan finishes the sequences that are left, under their original numbers. It starts from what
  you still have, so it needn't begin with a restart. Its `cost` is that of its own instructions, and
  its saving is against separate runs of what's left.
- Keep each snapshot until a plan replaces it or you take its slot away, since a later plan may restore
  one that this plan doesn't name. `slots_used` covers the slots that one plan names, so it can rise or
  fall.
- `report` fails with a `Refusal` if you count more instructions than the plan has, say that a step
  failed where the next instruction isn't a run, or name a slot beyond those that you allowed. That
  changes nothing, so you can report again.
- A walk's `run_cost` can't be a closure. Pass a named function, or a call with `_` for the step, such
  as `look_up(_, prices)`. It's only called as the walk starts, on your own steps. So a plain
  `prices[step]` needs no default, and a missing price stops your program there.
- The same reports always give the same plans. To get a walk back after your own program has crashed,
  start it again and repeat them, each with any number of slots that you gave.

Going on costs at most each of these:
- planning the sequences that are left afresh, with the number of slots that you now allow;
- running each on its own, from its best held snapshot or a restart;
- if you listed no lost state and didn't lower the number of slots in that report, the rest of the old
  plan, less what no sequence that's left depends on;
- if you have a live state, finishing its sequences first. Those are the ones left that begin with its
  steps. That's a fresh plan for just those, less its opening restart and the steps that the live state
  already has, plus a fresh plan for the others that are left. Both go by the slots that you now allow.

With free snapshots, if steps fail but you list no lost state, no step in the tree is run twice in the
whole walk. For that, always allow at least log2 of the number of sequences that you began with.

## Changing the number of slots
Pass `slots` with a report. It can be higher, lower or the same, and even 0. It holds from the plan
that answers that report, until you give another. Nothing has to have gone wrong, so you can stop after
any instruction to do this.

```stet
import local/snapwalk { Cost, Costs, Report, Walk }

fn duration(step: Text) -> Cost { if step == "boot" { 60 } else { 10 } }

fn main() {
  sequences: List<List<Text>> = [
    ["boot", "log in", "buy"],
    ["boot", "log in", "log out"],
    ["boot", "browse"],
  ]

  var walk = Walk.new(sequences, 0, Costs { save: 4, restore: 2 }, duration)
  Console.print("with no slots, the plan costs {walk.plan.cost}")

  // You've restarted and booted, and now there's room for a snapshot.
  _ = walk.report(Report { completed: 2 }, slots: 1)
  Console.print("the rest costs {walk.plan.cost}, and begins with {walk.plan.instructions[0]}")
}
```

It prints:

```text
with no slots, the plan costs 230
the rest costs 52, and begins with save(0)
```

- When you lower the number, **delete the snapshots in the slots from that number up.** The walk treats
  them as lost, even if you raise it again. Those in lower slots stay, whichever are more useful.
- The `Report` is still about the plan that you were carrying out. So its `lost_slots` may name a slot
  that you're taking away, but not one that you're adding.
- A report that's refused doesn't change the number, so don't delete anything until it's accepted.

## How good the plans are
The planner weighs saving at each fork against replaying from an earlier snapshot or a restart. It
walks a fork's hungriest branch last, so that it can reuse the fork's slot. It completes one branch
before it starts the next, so with too few slots and a price on saving, a plan can miss the cheapest.

The miss can be large. With one slot, the tests have six sequences whose plan costs 9% more than the
cheapest (120 against 110), and 12,000 whose plan costs 91% more than one made by hand (8,002 against
4,180). In both, many branches each have quick ends and a costly fork, and it would pay to finish all
the quick ends first. With more slots, the planner can also overlook an earlier snapshot where a later
one serves two forks in a row, which costs 17% in another test (420 against 359). Worse trees may
exist. The only bound is the cost of separate runs.

Random trees make the planner look better. On those in the tests, which have at most nine sequences,
a search of all possible plans finds nothing cheaper when saving is free or there are enough slots,
and nothing more than 2% cheaper otherwise.

After a report, it takes the order and the saves of each of the four plans above, gets from one save
or finish to the next in the cheapest way that your states allow, and keeps the best. It searches no
further, so a plan can still miss the cheapest, and nothing rules out more slots costing more:
- Only the live state gets its sequences finished first. After a loss, a plan can replace a held snapshot
  that another order would have used.
- The plan for the live state's sequences picks its slots as a fresh one would. So it can replace a
  snapshot that the other sequences need, even if another slot is free, and they then run its steps again.
- Rarely, a plan saves a snapshot that it never restores.

Time and memory grow with the total length of the sequences, at worst times the useful slots. 131,072
sequences of 17 steps, or 4,000 of about 1,000 steps, took under a second and 350 MB on one machine.
The worst is a long run with a fork or an end after every step, where each slot that you allow, up to
log2 of the sequences, can take 32 bytes for each step in the input. One such tree, with 4,256
sequences of about 2,100 steps, took 7 seconds and 2.3 GB with 8 slots, and 550 MB with one.

A walk numbers and prices your steps as it starts, and plans with those numbers. It keeps 16 bytes for
each step in the input, and a copy of each step in the tree. With steps as small as Ints, starting one
takes up to three times as long as `plan`. A report never compares your steps, and only copies those
that its plan runs, so it makes little difference what they are.

On large trees of nine shapes, a report usually took one to three times as long as starting the walk,
and at worst about five. Earlier reports don't slow it down. With two million sequences of 21 steps,
starting a walk took 26 seconds and 5.2 GB. A report with a live state, which plans what's left twice,
took 71 seconds and raised that to 6.6 GB.
A report plans with the number of slots that you now allow, so raising it makes reports slower. On a
tree like the worst above, starting with none took half a second, and a report that allowed 64 took 7.

## What's proved, checked and tested
**Proved,** of the planner itself, for any sequences, slots and costs:
- `plan` ends, and returns a plan. It fails with `CostOverflow` exactly when separate runs would cost
  too much for an Int. Its only panic is for more than 2^31 sequences, or 2^40 or more steps in all.
- Each sequence is finished once, with exactly its own steps applied, in order.
- A step is only run where one of your sequences has it, after the same earlier steps.
- No more slots are used than you allowed, or than log2 of the number of sequences. An empty slot is
  never restored.
- The plan costs no more than separate runs.
- If you allow at least that log2, and saving and restoring cost 0, each step in the tree runs exactly
  once.
- `cost` is what the instructions add up to, and `separate_cost` is what restarting for each sequence
  and running all its steps would cost. `saving()` is the difference, and is never negative.

**Proved of a walk,** for any reports, however many, and any numbers of slots that they give:
- `Walk.new` ends, and fails or panics only as `plan` does. `report` ends and never panics. It refuses
  a report exactly when it counts too many instructions, says that a step failed where no run comes
  next, or lists a slot that you didn't allow. A refusal changes nothing.
- The number of slots that you allow is the last one that you gave, at the start or with a report that
  was accepted. Giving the same number again gets just the same answer and walk as giving none.
- Once you've completed the latest plan, each sequence has been either finished once, with exactly its
  own steps applied in order, or reported blocked once, and never both.
- A failed step blocks exactly the sequences that are left and have it after the same earlier steps.
  You get them in rising order, with the step's position. Nothing else blocks any, not even a change in
  the number of slots.
- No plan uses a state that's spoiled, lost, given up with its slot or was never made. A step is only
  run where a sequence that was left at the start of that plan has it.
- Every slot that a plan names is below its `slots_used`, which is no more than you now allow, or than
  log2 of the number of sequences that the walk began with.
- Going on costs no more than what `plan` gives for the sequences that are left, with the slots that you
  now allow.
- `cost` is what the plan's own instructions add up to, and `separate_cost` is that of separate runs
  of the sequences that are left, which is never less.

The claims are on `plan` in snapwalk.stet, and on `Walk` in walk.stet, but for those that
compare two reports or go by a walk's `run_cost`, which are in proved.stet. meaning.stet defines their terms, and proofs/ has the
rest.

**Where the proofs stop.**
- They cover steps that are Ints, Texts and one kind of record, with any `run_cost` (see proved.stet).
  Other types run the same code. For your own type, put a claim on your function that calls `plan` or
  `report`, and your release proves the rules that it relies on. test/importer.sh shows how, and
  slow/step_types.sh tries it for 14 types.
- Your release doesn't have to prove that `run_cost` returns. test/release_price_list.sh and slow/any_cost.sh release
  programs with one that may panic, overflow or never end. After you edit such a function, a plain
  `stet prove` may give up early on this package's claims. A release searches on, and passes.
- They suppose that `run_cost` returns and that memory doesn't run out, and say nothing of how long
  planning takes.
- `stet add` warns of this package's panics, guards and loops, since it counts them without reading the
  proofs. The package has no `must` line to silence that, because one would get your release refused.

**Checked on every call too,** whatever your type of step. `plan` plays its answer against your
sequences, and would panic rather than return one that has a wrong end, uses a slot too many or
costs more than separate runs. It doesn't check that each step runs once, or only where a sequence
has it. A walk's first plan is played in the same way, but on the numbers that stand for your steps. A
plan that answers a report isn't played, but if it would cost more than the fresh plan, you get the
fresh one.

**Only tested,** on examples, generated trees and large ones:
- How close a plan is to the cheapest. A plan that never saved would meet every proved rule, unless
  snapshots are free and there are enough slots.
- Ties go to fewer steps and then fewer saves. That's among the plans that the planner weighs, so one
  that it misses may cost the same and run fewer steps.
- Another slot never makes a first plan dearer, and every snapshot that it saves is restored. Neither
  need hold after a report.
- Going on costs no more than running each sequence from its best snapshot, than what's needed of the
  old plan, or than finishing the live state's sequences first. With enough free snapshots and nothing
  lost, no step is run twice. A walk that always planned afresh would meet every proved rule.
- An added slot can be used at once, though it isn't always. Lowering the number leaves the lower slots'
  snapshots in use.
- A walk's first plan is the same as `plan`'s, and a plan is empty once nothing is left.
- How long a report takes, and which reason a refusal gives.
- How an instruction or a refusal is printed.
