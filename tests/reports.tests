// Walks in which things go wrong. A User tests each answer that it gets against the rules.
import random
import snapwalk { Blocked, Cost, CostOverflow, Costs, Report, Walk }
import ./users { User }
import ./worlds { Price, Prices, Sketch, Slots, Step, World }

const boot = Step { name: 0, cost: 60 }
const log_in = Step { name: 1, cost: 10 }
const log_out = Step { name: 2, cost: 10 }
const buy = Step { name: 3, cost: 10 }
const browse = Step { name: 4, cost: 10 }
const pay = Step { name: 5, cost: 10 }
const ship = Step { name: 6, cost: 10 }
const refund = Step { name: 7, cost: 10 }
const sign_up = Step { name: 8, cost: 10 }
const sell = Step { name: 9, cost: 10 }
const load = Step { name: 10, cost: 1_000 }

const usual = Costs { save: 4, restore: 2 }

const shop = World {
  sequences: [[boot, log_in, buy], [boot, log_in, log_out], [boot, browse]],
  slots: 1,
  costs: usual,
}

fn accounts() -> World {
  var sequences = List<List<Step>>()
  for entry in [log_in, sign_up] {
    for action in [buy, browse, log_out] { sequences.push([boot, entry, action]) }
  }

  World { sequences, slots: 2, costs: usual }
}

fn failure_after(completed: Size) -> Report { Report { completed, step_failed: true } }

test "a walk starts with the first plan" {
  first = User(shop).walk.plan
  expect first == shop.plan()
  expect first.instructions == [
    :restart,
    :run(boot),
    :save(0),
    :run(browse),
    :finish(2),
    :restore(0),
    :run(log_in),
    :save(0),
    :run(buy),
    :finish(0),
    :restore(0),
    :run(log_out),
    :finish(1),
  ]
}

test "a shared step that fails blocks all that are left below it" {
  var user = User(shop)
  expect user.report(failure_after(6)) == Blocked { sequences: [0, 1], position: 1 }
  expect user.walk.plan.instructions.is_empty() and user.walk.plan.cost == 0

  user = User(shop)
  expect user.report(failure_after(1)) == Blocked { sequences: [0, 1, 2], position: 0 }
}

test "a failure doesn't block what's finished, or the same step after other ones" {
  sequences: List<List<Step>> = [
    [boot, pay],
    [boot, log_in, pay],
    [boot],
    [boot, pay, ship],
    [boot, pay, refund],
  ]
  var user = User(World { sequences, slots: 0, costs: usual })
  expect user.walk.plan.instructions[..10] == [
    :restart,
    :run(boot),
    :finish(2),
    :run(pay),
    :finish(0),
    :run(ship),
    :finish(3),
    :restart,
    :run(boot),
    :run(pay),
  ]

  is_early = each(true, false)
  expect user.report(failure_after(if is_early { 3 } else { 9 }))
    == Blocked { sequences: if is_early { [0, 3, 4] } else { [4] }, position: 1 }
  expect user.walk.plan.instructions == [:restart, :run(boot), :run(log_in), :run(pay), :finish(1)]
  expect user.walk.plan.cost == 80
}

test "after a failure, the walk goes on from a snapshot" {
  var user = User(shop)
  expect user.report(failure_after(3)) == Blocked { sequences: [2], position: 1 }
  rest = user.walk.plan
  expect rest.instructions[0] == :restore(0)
  expect rest.cost == 38 and rest.saving() == 122 and rest.separate_cost == 160

  expect rest.instructions[3] == :run(buy)
  expect user.report(failure_after(3)) == Blocked { sequences: [0], position: 2 }
  user.finish()
  expect user.rig.finished == [1]
  expect user.rig.runs
    == [[boot], [boot, browse], [boot, log_in], shop.sequences[0], shop.sequences[1]]
}

test "the cost of going on depends on what's lost" {
  (lost_live, lost_slot, cost) =
    each((false, false, 22), (true, false, 24), (false, true, 26), (true, true, 96))
  var user = User(shop)
  lost_slots: List<Size> = if lost_slot { [0] } else { [] }
  expect user.report(Report { completed: 8, lost_live, lost_slots }) is none
  expect user.left() == [0, 1] and user.walk.plan.cost == cost
}

test "a lost snapshot is made again from the one before it" {
  var user = User(accounts())
  expect user.walk.plan.instructions[..5]
    == [:restart, :run(boot), :save(0), :run(log_in), :save(1)]
  _ = user.report(Report { completed: 5, lost_live: true, lost_slots: [1] })
  expect user.left().size == 6 and user.walk.plan.cost == 100
  expect not user.walk.plan.instructions.has(:run(boot))
}

test "a snapshot is used up before the lost one above it is made again" {
  var user = User(accounts())
  _ = user.report(Report { completed: 5, lost_slots: [0] })
  expect user.left().size == 6 and user.walk.plan.cost == 142
}

// A search of many thousands of walks found this one, where no other route is as cheap.
test "going on can be cheapest with no more saves, taking the sequences one by one" {
  prices: List<List<Int>> = [[9], [1, 5], [7, 1, 0], [0, 0, 0], [3, 8]]
  sequences = "01 010 0022 00020 0110 00201 0112".split(' ').map(word => {
    List.filled_by(word.size, at => {
      name = Int(word[at] - '0')
      Step { name, cost: prices[at][name] }
    })
  })

  var user = User(World { sequences, slots: 3, costs: Costs { save: 5, restore: 0 } })
  _ = user.report(Report { completed: 10, lost_live: true, lost_slots: [0] })
  _ = user.report(failure_after(3))
  expect user.walk.plan.cost == 2
}

test "a flaky step is retried from the last snapshot, and the plan then carries on" {
  var user = User(shop)
  _ = user.report(Report { completed: 3, lost_live: true })
  expect user.walk.plan.instructions == [:restore(0)] + shop.plan().instructions[3..]
}

test "if nothing went wrong, the plan carries on as it was" {
  world = each(shop, accounts(), World { ..accounts(), costs: Costs { save: 0, restore: 0 } })
  first = world.plan().instructions
  completed = each(0..=first.size)
  var user = User(world)
  _ = user.report(Report { completed })
  expect user.walk.plan.instructions == first[completed..]
}

test "a report that can't be true is refused, and changes nothing" {
  var user = User(shop)
  expect user.walk.report(Report { completed: 14 }) fails :too_many_completed(14)
  expect user.walk.report(failure_after(14)) fails :too_many_completed(14)
  expect user.walk.report(failure_after(2)) fails :no_step_to_fail(2)
  expect user.walk.report(failure_after(13)) fails :no_step_to_fail(13)
  expect user.walk.report(Report { completed: 8, lost_slots: [1] }) fails :slot_not_allowed(1)
  expect user.walk.report(Report {
    ..failure_after(8),
    lost_slots: [0, 99],
  }) fails :slot_not_allowed(99)

  expect user.walk.plan == shop.plan()
  user.finish()
}

test "a refusal says why" {
  expect "{snapwalk.Refusal.too_many_completed(14)}"
    == "the plan has fewer instructions than the 14 completed"
  expect "{snapwalk.Refusal.no_step_to_fail(2)}"
    == "no step can have failed, since no run follows the 2 completed"
  expect "{snapwalk.Refusal.slot_not_allowed(1)}"
    == "slot 1 is beyond those that were allowed, which count from 0"
}

test "a plan that's completed leaves an empty one, which can be reported on too" {
  var user = User(shop)
  expect user.report(Report { completed: 13 }) is none and user.walk.plan.instructions.is_empty()
  expect user.report(Report { completed: 0, lost_live: true, lost_slots: [0] }) is none
  expect user.walk.report(Report { completed: 1 }) fails :too_many_completed(1)
}

test "losing an empty slot is harmless, even one that no plan would use" {
  var user = User(shop)
  expect user.report(Report { completed: 0, lost_slots: [0] }) is none
  expect user.walk.plan == shop.plan() and user.walk.plan.cost == 112

  roomy = World { ..shop, slots: 1 << 56 }
  user = User(roomy)
  expect user.report(Report { completed: 0, lost_slots: [9, 9, (1 << 56) - 1] }) is none
  expect user.walk.plan == roomy.plan()
}

fn own_value(step: Cost) -> Cost { step }

test "a walk's costs may add up to the largest Int, and no more" {
  most = Int.max_value()
  costs = Costs { save: each(0, 1, most), restore: each(0, 1, most) }
  expect Walk.new([[most], [1]], 1, costs, own_value) fails CostOverflow {}

  var walk = Walk.new([[most / 3, 0], [most / 3, 1], [most / 3]], 1, costs, own_value)
  expect walk.plan.separate_cost == most
  first_cost = walk.plan.cost
  _ = walk.report(Report { completed: each(0..5), lost_live: each(true, false), lost_slots: [0] })
  expect walk.plan.cost <= first_cost
}

test "where a free step fails wherever it's run, no step is run twice" {
  sequences = List.filled_by(64, leaf => {
    List.filled_by(3, level => Step { name: (leaf >> (4 - 2 * level)) & 3, cost: 0 })
  })

  d = Step { name: 3, cost: 0 }
  var user = User(World { sequences, slots: 6, costs: Costs { save: 0, restore: 0 } }), reports = 0
  while user.walk.plan.instructions.find(:run(d)) is some(completed) {
    blocked = user.report(failure_after(completed)) else panic("the failure blocked nothing")
    for index in blocked.sequences { expect sequences[index].find(d) == blocked.position }
    reports += 1
  }

  user.finish()
  expect reports == 13 and user.rig.runs.size == 52 and Set.of(user.rig.runs).size == 52
  expect user.rig.finished.size == 27
    and user.rig.finished.all(index => not sequences[index].has(d))
  expect user.blocked.size == 37 and Set.of(user.blocked).size == 37
}

test "a slot that's added is used at once, and is allowed in later reports" {
  var user = User(World { ..shop, slots: 0 })
  expect user.walk.plan.cost == 230
  expect user.walk.plan.instructions[..3] == [:restart, :run(boot), :run(log_in)]

  expect user.report(Report { completed: 2 }, slots: 1) is none
  rest = user.walk.plan
  expect rest.instructions[0] == :save(0) and user.left() == [0, 1, 2]
  expect rest.cost == 52 and rest.saving() == 178

  _ = user.report(Report { completed: 1, lost_live: true, lost_slots: [0] })
  expect user.walk.plan.cost == 112
}

test "a report that's refused doesn't change the number of slots" {
  var user = User(World { ..shop, slots: 0 })
  expect user.walk.report(Report { completed: 99 }, slots: 1) fails :too_many_completed(99)
  _ = user.report(Report { completed: 2 })
  expect user.walk.plan.slots_used == 0 and user.walk.plan.cost == 170
}

test "a slot that's added is used beside the snapshot that's held" {
  var user = User(World { ..accounts(), slots: 1 })
  expect user.walk.plan.instructions[..5]
    == [:restart, :run(boot), :save(0), :run(log_in), :run(buy)]

  var unchanged = copy user
  _ = unchanged.report(Report { completed: 4 })
  expect unchanged.walk.plan.cost == 104

  _ = user.report(Report { completed: 4 }, slots: 2)
  expect user.walk.plan.instructions[0] == :save(1)
  expect user.left().size == 6 and user.walk.plan.cost == 88
}

test "one report can fail a step and add a slot" {
  var user = User(World { ..accounts(), slots: 1 })
  expect user.report(failure_after(4), slots: 2) == Blocked { sequences: [0], position: 2 }
  expect user.left() == [1, 2, 3, 4, 5]
  expect user.walk.plan.slots_used == 2 and user.walk.plan.cost == 88
}

test "a slot that's taken away isn't used, and is refused in later reports" {
  var user = User(accounts())
  expect user.report(Report { completed: 2 }, slots: 1) is none
  expect user.left().size == 6 and user.walk.plan.slots_used == 1 and user.walk.plan.cost == 118
  expect user.walk.report(Report { completed: 0, lost_slots: [1] }) fails :slot_not_allowed(1)
}

test "every slot can be taken away, and then given back" {
  var user = User(accounts())
  _ = user.report(Report { completed: 2 }, slots: 0)
  expect user.walk.plan.instructions.count(instruction => instruction == :run(boot)) == 5
  expect user.walk.plan.cost == 420

  _ = user.report(Report { completed: 0 }, slots: 2)
  expect user.walk.plan.cost == 102
}

test "with the same number of slots, or more than are useful, the plan carries on as it was" {
  slots: Size? = each(none, some(2), some(1_000), some(1 << 56))
  var user = User(accounts())
  _ = user.report(Report { completed: 5 }, slots)
  expect user.walk.plan.instructions == accounts().plan().instructions[5..]
  expect user.walk.plan.cost == 84
}

test "a report's lost slots go by the number that was allowed before it" {
  lose_second = Report { completed: 5, lost_slots: [1] }
  var user = User(World { ..accounts(), slots: 1 })
  expect user.walk.report(lose_second, slots: 2) fails :slot_not_allowed(1)

  user = User(accounts())
  expect user.report(lose_second, slots: 1) is none
  user.finish()
}

test "a snapshot is given up with its slot, and doesn't come back with it" {
  var user = User(accounts())
  _ = user.report(Report { completed: 5, lost_live: true }, slots: 1)
  expect user.walk.plan.instructions[0] == :restore(0) and user.walk.plan.cost == 116

  _ = user.report(Report { completed: 0 }, slots: 2)
  expect user.walk.plan.instructions[..3] == [:restore(0), :run(log_in), :save(1)]
  expect user.walk.plan.cost == 100
}

test "lowering the number gives up a snapshot, even if a lower slot is empty" {
  (slots, cost) = each((none, 108), (some(Size(1)), 1_112))
  sequences: List<List<Step>> = [
    [boot, load, buy],
    [boot, load, browse],
    [boot, sign_up, buy],
    [boot, sign_up, browse],
  ]

  var user = User(World { sequences, slots: 2, costs: usual })
  _ = user.report(Report { completed: 7, lost_slots: [0] }, slots)
  expect user.walk.plan.cost == cost
}

test "after a bad save, counted as completed or not, the live state is saved again" {
  sequences: List<List<Step>> = [[load, browse], [sign_up], [load, boot, buy], [load, boot, sell]]
  var user = User(World { sequences, slots: 1, costs: usual })
  expect user.walk.plan.instructions[6..8] == [:run(boot), :save(0)]

  var unlucky = copy user
  _ = unlucky.report(Report { completed: 8, lost_live: true, lost_slots: [0] })
  expect unlucky.walk.plan.cost == 1_096

  _ = user.report(Report { completed: each(7, 8), lost_slots: [0] })
  expect user.walk.plan.instructions[0] == :save(0) and user.walk.plan.cost == 36
}

test "a slot that's added keeps the live state, though a fresh plan would start elsewhere" {
  sequences: List<List<Step>> = [[boot, load, buy], [boot, load, sell], [boot, browse]]
  var user = User(World { sequences, slots: 0, costs: usual })
  expect user.walk.plan.instructions[..3] == [:restart, :run(boot), :run(load)]

  _ = user.report(Report { completed: 3 }, slots: each(1, 1_000))
  expect user.walk.plan.cost == 96
}

test "the live state is kept with spare slots, as it is with one" {
  sequences: List<List<Step>> = [[load, buy], [load, browse], [sign_up, buy], [sign_up, browse]]
  costs = Costs { ..usual, restart: 10 }
  var user = User(World { sequences, slots: 0, costs })
  _ = user.report(Report { completed: 2 }, slots: each(1, 2, 1_000))
  expect user.walk.plan.cost == 72

  slots: Size? = each(none, some(2), some(1_000))
  user = User(World { sequences, slots: 1, costs })
  _ = user.report(Report { completed: 3, lost_slots: [0] }, slots)
  expect user.walk.plan.cost == 72
}

test "the live state's sequences are planned with all the slots that are now allowed" {
  (slots, cost) = each((2, 148), (1, 154))
  sequences: List<List<Step>> = [
    [boot, load, log_in, buy],
    [boot, load, log_in, sell],
    [boot, load, sign_up, buy],
    [boot, load, sign_up, sell],
    [boot, browse],
  ]

  var user = User(World { sequences, slots: 0, costs: usual })
  _ = user.report(Report { completed: 3 }, slots)
  expect user.walk.plan.cost == cost
}

// Something that goes wrong, at whatever place in the plan `at` comes to.
data Mishap { at: u8, step_fails: Bool, loses_live: Bool, loses_slots: [Bool; 4] }

fn Mishap.report_for(self, user: User) -> Report {
  instructions = user.walk.plan.instructions
  completed = Int(@at) % (instructions.size + 1)
  slots: List<Size> = List.filled_by(user.world.slots, slot => slot)
  Report {
    completed,
    step_failed: @step_fails and instructions.get(completed) is some(:run(_)),
    lost_live: @loses_live,
    lost_slots: slots.filter(slot => @loses_slots[slot % 4]),
  }
}

test "whatever is reported, each sequence is finished or blocked once, and in the same way" (
  sketches: List<Sketch>,
  slots: Slots,
  prices: Prices,
  mishaps: List<Mishap>,
) {
  var user = User(World.sketched(sketches, slots, prices))
  var twin = User(user.world).walk
  for mishap in mishaps {
    report = mishap.report_for(user)
    expect user.report(report) == twin.report(report)
    expect user.walk.plan == twin.plan
  }

  user.finish()
  expect (user.rig.finished + user.blocked).sorted() == user.world.indexes()
}

test "with log2(sequences) free snapshots and nothing lost, no step is run twice" (
  sketches: List<Sketch>,
  restart: Price,
  mishaps: List<Mishap>,
) {
  var user = User(World.roomy(sketches, restart))
  for mishap in mishaps {
    _ = user.report(Report { ..mishap.report_for(user), lost_live: false, lost_slots: [] })
  }

  user.finish()
  expect Set.of(user.rig.runs).size == user.rig.runs.size
}

test "however the number of slots changes, giving the same number is like giving none" (
  sketches: List<Sketch>,
  slots: Slots,
  prices: Prices,
  turns: List<(Mishap, Slots?)>,
) {
  var user = User(World.sketched(sketches, slots, prices))
  var twin = User(user.world).walk
  for (mishap, new_slots) in turns {
    report = mishap.report_for(user)
    blocked = user.report(report, new_slots.map(number => Size(number)))
    expect twin.report(report, slots: user.world.slots) == blocked
    expect twin.plan == user.walk.plan
  }

  user.finish()
  expect (user.rig.finished + user.blocked).sorted() == user.world.indexes()
}

// A roomy world has log2(sequences) slots, and its snapshots are free.
fn bushy_world(edit rng: random.Rng, dearest: Int, is_roomy: Bool) -> World {
  prices = List.filled_by(18, _ => rng.below(dearest))
  sequences = List.filled_by(24, _ => List.filled_by(rng.below(7), level => {
    name = rng.below(2 + level % 2)
    Step { name, cost: prices[3 * level + name] }
  }))

  restart = rng.below(dearest)
  if is_roomy {
    return World { sequences, slots: 4, costs: Costs { save: 0, restore: 0, restart } }
  }

  costs = Costs { save: rng.below(dearest), restore: rng.below(dearest), restart }
  World { sequences, slots: rng.below(5), costs }
}

fn early_mishap(edit rng: random.Rng, may_lose: Bool) -> Mishap {
  var loses_slots = [false; 4]
  for edit is_lost in loses_slots { is_lost = may_lose and rng.below(8) == 0 }

  loses_live = may_lose and rng.below(5) == 0
  Mishap { at: u8(rng.below(12)), step_fails: rng.below(3) == 0, loses_live, loses_slots }
}

// The generated walks above are short, and seldom have a report that loses little or nothing.
test "the rules hold over long walks of bushy trees, with many ties" {
  set_time_limit(120s)
  seed = each(0..400)
  var rng = random.new(u64(seed))
  is_roomy = seed % 4 == 0
  var user = User(bushy_world(edit rng, [1, 3, 20][seed % 3], is_roomy))
  while not user.left().is_empty() {
    _ = user.report(early_mishap(edit rng, may_lose: not is_roomy).report_for(user))
  }

  if is_roomy { expect Set.of(user.rig.runs).size == user.rig.runs.size }
}

test "the rules hold over long walks whose number of slots keeps changing" {
  set_time_limit(120s)
  seed = each(0..300)
  var rng = random.new(u64(seed))
  is_roomy = seed % 4 == 0
  var user = User(bushy_world(edit rng, [1, 3, 20][seed % 3], is_roomy))
  while not user.left().is_empty() {
    report = early_mishap(edit rng, may_lose: not is_roomy).report_for(user)

    // A roomy walk's number falls as well as rises, but is always enough.
    slots: Size = rng.below(5) + if is_roomy { 4 } else { 0 }
    _ = user.report(report, if rng.below(2) == 0 { slots } else { none })
  }

  if is_roomy { expect Set.of(user.rig.runs).size == user.rig.runs.size }
}
