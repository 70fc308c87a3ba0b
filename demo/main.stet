// Tests a pretend shop. Its scenarios share slow opening steps, which can't be undone.
import snapwalk { Cost, Costs, Plan, Report, Walk }

type Step = migrate | import_catalog | sign_up | fill_cart | pay | refund | ship | close_account

// In seconds.
table duration(step: Step) -> Cost {
  :migrate        => 40
  :import_catalog => 90
  :pay            => 20
  else            => 5
}

// This stands for something large, such as a database or a virtual machine.
data Shop { history: List<Step> = [] }

const stocked: List<Step> = [:migrate, :import_catalog]
const paid: List<Step> = stocked + [:sign_up, :fill_cart, :pay]

const scenarios: List<(Text, List<Step>)> = [
  ("refund", paid + [:refund]),
  ("delivery", paid + [:ship]),
  ("return", paid + [:ship, :refund]),
  ("guest checkout", stocked + [:fill_cart, :pay]),
  ("change of mind", stocked + [:sign_up, :close_account]),
  ("empty shop", [:migrate, :sign_up]),
]

const costs = Costs { save: 8, restore: 3, restart: 10 }

data Rig { shop: Shop = Shop {}, slots: Map<Size, Shop> = Map() }

// Stops at the broken step, if it comes to one.
fn Rig.carry_out(edit self, plan: Plan<Step>, broken: Step?) -> Report {
  for completed, instruction in plan.instructions {
    match instruction {
      :restart => @shop = Shop {}
      :run(step) if step == broken => return Report { completed, step_failed: true }
      :run(step) => @shop.history.push(step)
      :save(slot) => @slots[slot] = @shop
      :restore(slot) => @shop = @slots[slot]
      :finish(index) => Console.print("{scenarios[index].0}: {@shop.history}")
    }
  }

  Report { completed: plan.instructions.size }
}

fn main() {
  sequences = scenarios.map(((_, steps)) => steps)
  plan = snapwalk.plan(sequences, 1, costs, duration)

  var rig = Rig {}
  _ = rig.carry_out(plan, none)
  Console.print("That took {plan.cost}s, and saved {plan.saving()}s of {plan.separate_cost}s.")

  Console.print("Now refunds are broken.")
  rig = Rig {}
  var walk = Walk.new(sequences, 1, costs, duration)
  while not walk.plan.instructions.is_empty() {
    blocked = walk.report(rig.carry_out(walk.plan, :refund)) else continue
    for index in blocked.sequences {
      Console.print("{scenarios[index].0}: blocked after {blocked.position} steps")
    }
  }
}
