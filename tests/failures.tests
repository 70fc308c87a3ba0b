// What a failed step blocks, and how the walk goes on.
import snapwalk { Blocked, Costs }
import ./shops { boot, browse, buy, failure_after, log_in, pay, refund, sell, ship, shop, usual }
import ./users { User }
import ./worlds { Step, World }

test "a shared step that fails blocks all that are left below it" {
  var user = User(shop)
  expect user.report(failure_after(6)) == Blocked { sequences: [0, 1], position: 1 }
  expect user.walk.plan.instructions.is_empty() and user.walk.plan.cost == 0

  user = User(shop)
  expect user.report(failure_after(1)) == Blocked { sequences: [0, 1, 2], position: 0 }
}

test "a failure doesn't block what's finished, or the same step after other ones" {
  sequences: List<List<Step>> = [
    [boot, pay],
    [boot, log_in, pay],
    [boot],
    [boot, pay, ship],
    [boot, pay, refund],
  ]
  var user = User(World { sequences, slots: 0, costs: usual })
  expect user.walk.plan.instructions[..10] == [
    :restart,
    :run(boot),
    :finish(2),
    :run(pay),
    :finish(0),
    :run(ship),
    :finish(3),
    :restart,
    :run(boot),
    :run(pay),
  ]

  is_early = each(true, false)
  expect user.report(failure_after(if is_early { 3 } else { 9 }))
    == Blocked { sequences: if is_early { [0, 3, 4] } else { [4] }, position: 1 }
  expect user.walk.plan.instructions == [:restart, :run(boot), :run(log_in), :run(pay), :finish(1)]
  expect user.walk.plan.cost == 80
}

test "after a failure, the walk goes on from a snapshot" {
  var user = User(shop)
  expect user.report(failure_after(3)) == Blocked { sequences: [2], position: 1 }
  rest = user.walk.plan
  expect rest.instructions[0] == :restore(0)
  expect rest.cost == 38 and rest.saving() == 122 and rest.separate_cost == 160

  expect rest.instructions[3] == :run(buy)
  expect user.report(failure_after(3)) == Blocked { sequences: [0], position: 2 }
  user.finish()
  expect user.rig.finished == [1]
  expect user.rig.runs
    == [[boot], [boot, browse], [boot, log_in], shop.sequences[0], shop.sequences[1]]
}

test "a failure blocks both of two equal sequences, and not the shorter ones" {
  sequences: List<List<Step>> = [[boot, buy], [], [boot, buy], [boot], [boot, browse]]
  var user = User(World { ..shop, sequences })
  expect user.walk.plan.cost == 86
  expect user.walk.plan.instructions[..6]
    == [:restart, :finish(1), :run(boot), :finish(3), :save(0), :run(buy)]

  expect user.report(failure_after(5)) == Blocked { sequences: [0, 2], position: 1 }
  rest = user.walk.plan
  expect rest.instructions == [:restore(0), :run(browse), :finish(4)]
  expect rest.cost == 12 and rest.saving() == 58
}

test "after a first step fails, a snapshot of the fresh state spares each restart" {
  costs = Costs { ..usual, restart: 100 }
  var user = User(World { sequences: [[buy], [sell], [browse]], slots: 1, costs })
  expect user.walk.plan.instructions[..2] == [:restart, :save(0)] and user.walk.plan.cost == 138

  expect user.report(failure_after(2)) == Blocked { sequences: [0], position: 0 }
  rest = user.walk.plan
  expect not rest.instructions.has(:restart)
  expect rest.instructions.count(instruction => instruction == :restore(0)) == 2
  expect rest.cost == 24 and rest.saving() == 196
}

test "where a free step fails wherever it's run, no step is run twice" {
  sequences = List.filled_by(64, leaf => {
    List.filled_by(3, level => Step { name: (leaf >> (4 - 2 * level)) & 3, cost: 0 })
  })

  d = Step { name: 3, cost: 0 }
  var user = User(World { sequences, slots: 6, costs: Costs { save: 0, restore: 0 } }), reports = 0
  while user.walk.plan.instructions.find(:run(d)) is some(completed) {
    blocked = user.report(failure_after(completed)) else panic("the failure blocked nothing")
    for index in blocked.sequences { expect sequences[index].find(d) == blocked.position }
    reports += 1
  }

  user.finish()
  expect reports == 13 and user.rig.runs.size == 52 and Set.of(user.rig.runs).size == 52
  expect user.rig.finished.size == 27
    and user.rig.finished.all(index => not sequences[index].has(d))
  expect user.blocked.size == 37 and Set.of(user.blocked).size == 37
}
