// Changing the number of slots during a walk.
import snapwalk { Blocked, Costs, Report }
import ./shops {
  accounts, boot, browse, buy, failure_after, heavy_shop, load, log_in, sell, shop, sign_up, usual,
}
import ./users { User }
import ./worlds { Step, World }

test "with the same number of slots, or more than are useful, the plan carries on as it was" {
  slots: Size? = each(none, some(2), some(1_000), some(1 << 56))
  var user = User(accounts())
  _ = user.report(Report { completed: 5 }, slots)
  expect user.walk.plan.instructions == accounts().plan().instructions[5..]
  expect user.walk.plan.cost == 84
}

test "a slot that's added is used at once, and is allowed in later reports" {
  var user = User(World { ..shop, slots: 0 })
  expect user.walk.plan.cost == 230
  expect user.walk.plan.instructions[..3] == [:restart, :run(boot), :run(log_in)]

  expect user.report(Report { completed: 2 }, slots: 1) is none
  rest = user.walk.plan
  expect rest.instructions[0] == :save(0) and user.left() == [0, 1, 2]
  expect rest.cost == 52 and rest.saving() == 178

  _ = user.report(Report { completed: 1, lost_live: true, lost_slots: [0] })
  expect user.walk.plan.cost == 112
}

test "a slot that's added is used beside the snapshot that's held" {
  var user = User(World { ..accounts(), slots: 1 })
  expect user.walk.plan.instructions[..5]
    == [:restart, :run(boot), :save(0), :run(log_in), :run(buy)]

  var unchanged = copy user
  _ = unchanged.report(Report { completed: 4 })
  expect unchanged.walk.plan.cost == 104

  _ = user.report(Report { completed: 4 }, slots: 2)
  expect user.walk.plan.instructions[0] == :save(1)
  expect user.left().size == 6 and user.walk.plan.cost == 88
}

test "one report can fail a step and add a slot" {
  var user = User(World { ..accounts(), slots: 1 })
  expect user.report(failure_after(4), slots: 2) == Blocked { sequences: [0], position: 2 }
  expect user.left() == [1, 2, 3, 4, 5]
  expect user.walk.plan.slots_used == 2 and user.walk.plan.cost == 88
}

test "a slot that's added keeps the live state, though a fresh plan would start elsewhere" {
  sequences: List<List<Step>> = [[boot, load, buy], [boot, load, sell], [boot, browse]]
  var user = User(World { sequences, slots: 0, costs: usual })
  expect user.walk.plan.instructions[..3] == [:restart, :run(boot), :run(load)]

  _ = user.report(Report { completed: 3 }, slots: each(1, 1_000))
  expect user.walk.plan.cost == 96
}

test "the live state is kept with spare slots, as it is with one" {
  sequences: List<List<Step>> = [[load, buy], [load, browse], [sign_up, buy], [sign_up, browse]]
  costs = Costs { ..usual, restart: 10 }
  var user = User(World { sequences, slots: 0, costs })
  _ = user.report(Report { completed: 2 }, slots: each(1, 2, 1_000))
  expect user.walk.plan.cost == 72

  slots: Size? = each(none, some(2), some(1_000))
  user = User(World { sequences, slots: 1, costs })
  _ = user.report(Report { completed: 3, lost_slots: [0] }, slots)
  expect user.walk.plan.cost == 72
}

test "the live state's sequences are planned with all the slots that are now allowed" {
  (slots, cost) = each((2, 148), (1, 154))
  sequences: List<List<Step>> = [
    [boot, load, log_in, buy],
    [boot, load, log_in, sell],
    [boot, load, sign_up, buy],
    [boot, load, sign_up, sell],
    [boot, browse],
  ]

  var user = User(World { sequences, slots: 0, costs: usual })
  _ = user.report(Report { completed: 3 }, slots)
  expect user.walk.plan.cost == cost
}

test "a slot that's taken away isn't used, and is refused in later reports" {
  var user = User(accounts())
  expect user.report(Report { completed: 2 }, slots: 1) is none
  expect user.left().size == 6 and user.walk.plan.slots_used == 1 and user.walk.plan.cost == 118
  expect user.walk.report(Report { completed: 0, lost_slots: [1] }) fails :slot_not_allowed(1)
}

test "every slot can be taken away, and then given back" {
  var user = User(accounts())
  _ = user.report(Report { completed: 2 }, slots: 0)
  expect user.walk.plan.instructions.count(instruction => instruction == :run(boot)) == 5
  expect user.walk.plan.cost == 420

  _ = user.report(Report { completed: 0 }, slots: 2)
  expect user.walk.plan.cost == 102
}

test "a snapshot is given up with its slot, and doesn't come back with it" {
  var user = User(accounts())
  _ = user.report(Report { completed: 5, lost_live: true }, slots: 1)
  expect user.walk.plan.instructions[0] == :restore(0) and user.walk.plan.cost == 116

  _ = user.report(Report { completed: 0 }, slots: 2)
  expect user.walk.plan.instructions[..3] == [:restore(0), :run(log_in), :save(1)]
  expect user.walk.plan.cost == 100
}

test "lowering the number gives up a snapshot, even if a lower slot is empty" {
  (slots, cost) = each((none, 108), (some(Size(1)), 1_112))
  var user = User(heavy_shop)
  _ = user.report(Report { completed: 7, lost_slots: [0] }, slots)
  expect user.walk.plan.cost == cost
}
