// How a walk goes on when states are lost.
import snapwalk { Costs, Report }
import ./shops {
  accounts, boot, browse, buy, failure_after, heavy_shop, load, log_in, sell, shop, sign_up, usual,
}
import ./users { User }
import ./worlds { Step, World }

test "the cost of going on depends on what's lost" {
  (lost_live, lost_slot, cost) =
    each((false, false, 22), (true, false, 24), (false, true, 26), (true, true, 96))
  var user = User(shop)
  lost_slots: List<Size> = if lost_slot { [0] } else { [] }
  expect user.report(Report { completed: 8, lost_live, lost_slots }) is none
  expect user.left() == [0, 1] and user.walk.plan.cost == cost
}

test "a snapshot that's lost before the next instruction is saved again from the live state" {
  var user = User(shop)
  _ = user.report(Report { completed: 3 })
  expect user.walk.plan.instructions[0] == :run(browse) and user.walk.plan.cost == 48

  _ = user.report(Report { completed: 0, lost_slots: [0] })
  expect user.walk.plan.instructions[0] == :save(0) and user.walk.plan.cost == 52
}

test "a lost snapshot is made again from the one before it" {
  var user = User(accounts())
  expect user.walk.plan.instructions[..5]
    == [:restart, :run(boot), :save(0), :run(log_in), :save(1)]
  _ = user.report(Report { completed: 5, lost_live: true, lost_slots: [1] })
  expect user.left().size == 6 and user.walk.plan.cost == 100
  expect not user.walk.plan.instructions.has(:run(boot))
}

test "a snapshot is used up before the lost one above it is made again" {
  var user = User(accounts())
  _ = user.report(Report { completed: 5, lost_slots: [0] })
  expect user.left().size == 6 and user.walk.plan.cost == 142
}

test "a slot that a plan only restores counts as used" {
  var user = User(heavy_shop)
  _ = user.report(Report { completed: 5, lost_live: true, lost_slots: [0] })
  rest = user.walk.plan
  expect rest.instructions[0] == :restore(1) and rest.cost == 120
  expect Set.of(rest.instructions.filter(instruction => instruction is :save(_))).keys()
    == [:save(0)]
  expect rest.slots_used == 2
}

// A search of many thousands of walks found this one, where no other route is as cheap.
test "going on can be cheapest with no more saves, taking the sequences one by one" {
  prices: List<List<Int>> = [[9], [1, 5], [7, 1, 0], [0, 0, 0], [3, 8]]
  sequences = "01 010 0022 00020 0110 00201 0112".split(' ').map(word => {
    List.filled_by(word.size, at => {
      name = Int(word[at] - '0')
      Step { name, cost: prices[at][name] }
    })
  })

  var user = User(World { sequences, slots: 3, costs: Costs { save: 5, restore: 0 } })
  _ = user.report(Report { completed: 10, lost_live: true, lost_slots: [0] })
  _ = user.report(failure_after(3))
  expect user.walk.plan.cost == 2
}

test "a flaky step is retried from the last snapshot, and the plan then carries on" {
  var user = User(shop)
  _ = user.report(Report { completed: 3, lost_live: true })
  expect user.walk.plan.instructions == [:restore(0)] + shop.plan().instructions[3..]
}

test "losing an empty slot is harmless, even one that no plan would use" {
  var user = User(shop)
  expect user.report(Report { completed: 0, lost_slots: [0] }) is none
  expect user.walk.plan == shop.plan() and user.walk.plan.cost == 112

  roomy = World { ..shop, slots: 1 << 56 }
  user = User(roomy)
  expect user.report(Report { completed: 0, lost_slots: [9, 9, (1 << 56) - 1] }) is none
  expect user.walk.plan == roomy.plan()
}

test "after a bad save, counted as completed or not, the live state is saved again" {
  sequences: List<List<Step>> = [[load, browse], [sign_up], [load, boot, buy], [load, boot, sell]]
  var user = User(World { sequences, slots: 1, costs: usual })
  expect user.walk.plan.instructions[6..8] == [:run(boot), :save(0)]

  var unlucky = copy user
  _ = unlucky.report(Report { completed: 8, lost_live: true, lost_slots: [0] })
  expect unlucky.walk.plan.cost == 1_096

  _ = user.report(Report { completed: each(7, 8), lost_slots: [0] })
  expect user.walk.plan.instructions[0] == :save(0) and user.walk.plan.cost == 36
}
