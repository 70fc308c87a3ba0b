// A walk in which nothing goes wrong. In these files, a User tests each answer against the rules.
import snapwalk { Cost, CostOverflow, Costs, Report, Walk }
import ./shops { accounts, boot, browse, buy, failure_after, log_in, log_out, shop }
import ./users { User }
import ./worlds { World }

test "a walk starts with the first plan" {
  first = User(shop).walk.plan
  expect first == shop.plan()
  expect first.instructions == [
    :restart,
    :run(boot),
    :save(0),
    :run(browse),
    :finish(2),
    :restore(0),
    :run(log_in),
    :save(0),
    :run(buy),
    :finish(0),
    :restore(0),
    :run(log_out),
    :finish(1),
  ]
}

test "if nothing went wrong, the plan carries on as it was" {
  world = each(shop, accounts(), World { ..accounts(), costs: Costs { save: 0, restore: 0 } })
  first = world.plan().instructions
  completed = each(0..=first.size)
  var user = User(world)
  _ = user.report(Report { completed })
  expect user.walk.plan.instructions == first[completed..]
}

test "a plan that's completed leaves an empty one, which can be reported on too" {
  var user = User(shop)
  expect user.report(Report { completed: 13 }) is none and user.walk.plan.instructions.is_empty()
  expect user.report(Report { completed: 0, lost_live: true, lost_slots: [0] }) is none
  expect user.walk.report(Report { completed: 1 }) fails :too_many_completed(1)
}

test "a walk with no sequences has an empty plan, which can be reported on" {
  var user = User(World { ..shop, sequences: [] })
  expect user.walk.plan.instructions.is_empty() and user.walk.plan.cost == 0
  expect user.report(Report { completed: 0, lost_live: true, lost_slots: [0] }) is none
  expect user.walk.plan.instructions.is_empty()
  expect user.walk.report(Report { completed: 1 }) fails :too_many_completed(1)
  expect user.walk.report(failure_after(0)) fails :no_step_to_fail(0)
}

fn own_value(step: Cost) -> Cost { step }

test "a walk's costs may add up to the largest Int, and no more" {
  most = Int.max_value()
  costs = Costs { save: each(0, 1, most), restore: each(0, 1, most) }
  expect Walk.new([[most], [1]], 1, costs, own_value) fails CostOverflow {}

  var walk = Walk.new([[most / 3, 0], [most / 3, 1], [most / 3]], 1, costs, own_value)
  expect walk.plan.separate_cost == most
  first_cost = walk.plan.cost
  _ = walk.report(Report { completed: each(0..5), lost_live: each(true, false), lost_slots: [0] })
  expect walk.plan.cost <= first_cost
}

test "a walk that costs too much says why it can't start" {
  _ = Walk.new([[Int.max_value()], [1]], 1, Costs { save: 4, restore: 2 }, own_value) catch e {
    expect "{e}" == "the sequences' total cost doesn't fit in an Int, so use a larger unit"
    return
  }

  panic("the walk started")
}
