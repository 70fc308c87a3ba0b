// Carries out instructions as a user would. A state is the steps that have been applied to it.
import snapwalk { Instruction }
import ./worlds { Step, World }

pub data Rig {
  live: List<Step>? = none,
  snapshots: Map<Size, List<Step>> = Map(),
  finished: List<Size> = [],

  // The state that each run led to.
  runs: List<List<Step>> = [],
}

// This panics for a slot that isn't allowed, a state that isn't there, or a `finish` that's untrue.
pub fn Rig.carry_out(edit self, instruction: Instruction<Step>, world: World) {
  if instruction is :save(slot) | :restore(slot) and slot >= world.slots {
    panic("slot {slot} isn't allowed")
  }

  match instruction {
    :restart => @live = List<Step>()
    :run(step) => {
      edit applied = @live else panic("there's no state to run a step in")
      applied.push(step)
      @runs.push(applied)
    }
    :save(slot) => @snapshots[slot] = @live else panic("there's no state to save")
    :restore(slot) => @live = copy @snapshots.get(slot) else panic("slot {slot} is empty")
    :finish(index) => {
      if @live != world.sequences[index] { panic("this isn't the end of sequence {index}") }
      @finished.push(index)
    }
  }
}

// Carries out a whole first plan.
pub fn play(instructions: [Instruction<Step>], world: World) -> Rig {
  var rig = Rig {}
  for instruction in instructions { rig.carry_out(instruction, world) }
  rig
}
