// The steps and the small shops that the examples of walks use.
import snapwalk { Costs, Report }
import ./worlds { Step, World }

pub const boot = Step { name: 0, cost: 60 }
pub const log_in = Step { name: 1, cost: 10 }
pub const log_out = Step { name: 2, cost: 10 }
pub const buy = Step { name: 3, cost: 10 }
pub const browse = Step { name: 4, cost: 10 }
pub const pay = Step { name: 5, cost: 10 }
pub const ship = Step { name: 6, cost: 10 }
pub const refund = Step { name: 7, cost: 10 }
pub const sign_up = Step { name: 8, cost: 10 }
pub const sell = Step { name: 9, cost: 10 }
pub const load = Step { name: 10, cost: 1_000 }

pub const usual = Costs { save: 4, restore: 2 }

pub const shop = World {
  sequences: [[boot, log_in, buy], [boot, log_in, log_out], [boot, browse]],
  slots: 1,
  costs: usual,
}

pub const heavy_shop = World {
  sequences: [
    [boot, load, buy],
    [boot, load, browse],
    [boot, sign_up, buy],
    [boot, sign_up, browse],
  ],
  slots: 2,
  costs: usual,
}

pub fn accounts() -> World {
  var sequences = List<List<Step>>()
  for entry in [log_in, sign_up] {
    for action in [buy, browse, log_out] { sequences.push([boot, entry, action]) }
  }

  World { sequences, slots: 2, costs: usual }
}

pub fn failure_after(completed: Size) -> Report { Report { completed, step_failed: true } }
