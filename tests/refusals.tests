// Reports that can't be true.
import snapwalk { Report }
import ./shops { accounts, failure_after, shop }
import ./users { User }
import ./worlds { World }

test "a report that can't be true is refused, and changes nothing" {
  var user = User(shop)
  expect user.walk.report(Report { completed: 14 }) fails :too_many_completed(14)
  expect user.walk.report(failure_after(14)) fails :too_many_completed(14)
  expect user.walk.report(failure_after(2)) fails :no_step_to_fail(2)
  expect user.walk.report(failure_after(13)) fails :no_step_to_fail(13)
  expect user.walk.report(Report { completed: 8, lost_slots: [1] }) fails :slot_not_allowed(1)
  expect user.walk.report(Report {
    ..failure_after(8),
    lost_slots: [0, 99],
  }) fails :slot_not_allowed(99)

  expect user.walk.plan == shop.plan()
  user.finish()
}

test "a report with several faults is refused for the first" {
  var walk = User(shop).walk
  expect walk.report(Report { ..failure_after(2), lost_slots: [5] }) fails :no_step_to_fail(2)
  expect walk.report(Report { ..failure_after(14), lost_slots: [5] }) fails :too_many_completed(14)
  expect walk.report(Report { completed: 2, lost_slots: [7, 0, 3] }) fails :slot_not_allowed(7)
  expect walk.plan.cost == 112
}

test "a report that's refused doesn't change the number of slots" {
  var user = User(World { ..shop, slots: 0 })
  expect user.walk.report(Report { completed: 99 }, slots: 1) fails :too_many_completed(99)
  _ = user.report(Report { completed: 2 })
  expect user.walk.plan.slots_used == 0 and user.walk.plan.cost == 170
}

test "a report's lost slots go by the number that was allowed before it" {
  lose_second = Report { completed: 5, lost_slots: [1] }
  var user = User(World { ..accounts(), slots: 1 })
  expect user.walk.report(lose_second, slots: 2) fails :slot_not_allowed(1)

  user = User(accounts())
  expect user.report(lose_second, slots: 1) is none
  user.finish()
}

test "a refusal says why" {
  expect "{snapwalk.Refusal.too_many_completed(14)}"
    == "the plan has fewer instructions than the 14 completed"
  expect "{snapwalk.Refusal.no_step_to_fail(2)}"
    == "no step can have failed, since no run follows the 2 completed"
  expect "{snapwalk.Refusal.slot_not_allowed(1)}"
    == "slot 1 is beyond those that were allowed, which count from 0"
}
