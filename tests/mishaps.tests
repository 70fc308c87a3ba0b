// Generated walks, in which anything may go wrong.
import random
import snapwalk { Costs, Report }
import ./users { User }
import ./worlds { Price, Prices, Sketch, Slots, Step, World }

// Something that goes wrong, at whatever place in the plan `at` comes to.
data Mishap { at: u8, step_fails: Bool, loses_live: Bool, loses_slots: [Bool; 4] }

fn Mishap.report_for(self, user: User) -> Report {
  instructions = user.walk.plan.instructions
  completed = Int(@at) % (instructions.size + 1)
  slots: List<Size> = List.filled_by(user.world.slots, slot => slot)
  Report {
    completed,
    step_failed: @step_fails and instructions.get(completed) is some(:run(_)),
    lost_live: @loses_live,
    lost_slots: slots.filter(slot => @loses_slots[slot % 4]),
  }
}

// Both twins have to get the user's answers. One repeats the user's reports, and the other gives
// the number of slots with every report, even if it hasn't changed.
test "whatever is reported, each sequence is finished or blocked once, and in the same way" (
  sketches: List<Sketch>,
  slots: Slots,
  prices: Prices,
  turns: List<(Mishap, Slots?)>,
) {
  world = World.sketched(sketches, slots, prices)
  for may_change_slots in [false, true] {
    var user = User(world), repeater = User(world).walk, reminder = User(world).walk
    for (mishap, number) in turns {
      report = mishap.report_for(user)
      new_slots = if may_change_slots { number.map(each => Size(each)) } else { none }
      blocked = user.report(report, new_slots)
      expect repeater.report(report, new_slots) == blocked and repeater.plan == user.walk.plan
      expect reminder.report(report, user.world.slots) == blocked
        and reminder.plan == user.walk.plan
    }

    user.finish()
    expect (user.rig.finished + user.blocked).sorted() == world.indexes()
  }
}

test "with log2(sequences) free snapshots and nothing lost, no step is run twice" (
  sketches: List<Sketch>,
  restart: Price,
  mishaps: List<Mishap>,
) {
  var user = User(World.roomy(sketches, restart))
  for mishap in mishaps {
    _ = user.report(Report { ..mishap.report_for(user), lost_live: false, lost_slots: [] })
  }

  user.finish()
  expect Set.of(user.rig.runs).size == user.rig.runs.size
}

// A roomy world has log2(sequences) slots, and its snapshots are free.
fn bushy_world(edit rng: random.Rng, dearest: Int, is_roomy: Bool) -> World {
  prices = List.filled_by(18, _ => rng.below(dearest))
  sequences = List.filled_by(24, _ => List.filled_by(rng.below(7), level => {
    name = rng.below(2 + level % 2)
    Step { name, cost: prices[3 * level + name] }
  }))

  restart = rng.below(dearest)
  if is_roomy {
    return World { sequences, slots: 4, costs: Costs { save: 0, restore: 0, restart } }
  }

  costs = Costs { save: rng.below(dearest), restore: rng.below(dearest), restart }
  World { sequences, slots: rng.below(5), costs }
}

fn early_mishap(edit rng: random.Rng, may_lose: Bool) -> Mishap {
  var loses_slots = [false; 4]
  for edit is_lost in loses_slots { is_lost = may_lose and rng.below(8) == 0 }

  loses_live = may_lose and rng.below(5) == 0
  Mishap { at: u8(rng.below(12)), step_fails: rng.below(3) == 0, loses_live, loses_slots }
}

// A roomy walk's number falls as well as rises, but is always enough.
fn any_slots(edit rng: random.Rng, is_roomy: Bool) -> Size? {
  slots: Size = rng.below(5) + if is_roomy { 4 } else { 0 }
  if rng.below(2) == 0 { slots } else { none }
}

// The generated walks above are short, and seldom have a report that loses little or nothing.
test "the rules hold over long walks of bushy trees, with many ties" {
  set_time_limit(120s)
  may_change_slots = each(false, true)
  seed = each(0..if may_change_slots { 300 } else { 400 })
  var rng = random.new(u64(seed))
  is_roomy = seed % 4 == 0
  var user = User(bushy_world(edit rng, [1, 3, 20][seed % 3], is_roomy))
  while not user.left().is_empty() {
    report = early_mishap(edit rng, may_lose: not is_roomy).report_for(user)
    _ = user.report(report, if may_change_slots { any_slots(edit rng, is_roomy) } else { none })
  }

  if is_roomy { expect Set.of(user.rig.runs).size == user.rig.runs.size }
}
