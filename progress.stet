// Keeps track of which sequences are left, and of the states that the user has. To a Progress,
// every step is a mark from the catalog.

part of snapwalk

// The steps that have been applied to each state that the user has.
data States { live: List<Mark>?, slots: Map<Size, List<Mark>> }

type Progress {
  sequences: List<List<Mark>>,
  slots: Size,
  costs: Costs,
  is_left: List<Bool>,
  states: States,

  // All that has happened. It's only there for the claims, and takes no memory.
  past: ProofOnly<List<meaning.Round<Mark>>>,
}
  claim @is_left.size == @sequences.size and are_left_after(@is_left, @past, [])
  claim @states.are_after(@past, []) and @states.fit_in(min(@slots, meaning.log2(@sequences.size)))

fn Progress.new(take sequences: List<List<Mark>>, slots: Size, costs: Costs) -> Progress {
  claim identical((result.sequences, result.slots, result.costs), (old sequences, slots, costs))
  claim result.past.is_empty()

  is_left = List.filled(sequences.size, true)
  states = States { live: none, slots: Map() }
  Progress { sequences, slots, costs, is_left, states, past: proof_only([]) }
}

// Returns the numbers of the sequences that are left, in rising order.
fn Progress.left(self) -> List<Size> {
  claim never panics
  claim @is_listing(result)

  var left = List<Size>()
  for index, is_left in @is_left {
    invariant every each in left { each < index and @is_left[each] }

    // They're in rising order, so none is listed twice.
    invariant every j in 0..left.size {
      every i in 0..j { left[i] < left[j] }
    }

    // They're the numbers of just the sequences that are left so far.
    invariant @chosen(left) == meaning.sequences_left(@sequences[..index], @past)

    if is_left { left.push(index) }
  }

  left
}

// Takes in a report on a plan's instructions, and the slots that are allowed from then on. Returns
// what the report blocks.
fn Progress.record(
  edit self,
  report: Report,
  slots: Size,
  instructions: [Instruction<Mark>],
) -> Blocked? {
  proved require @is_finished_by(instructions), report.completed <= instructions.size
  proved require if report.step_failed { instructions.get(report.completed) is some(:run(_)) }
  claim never panics
  claim terminates
  claim identical(self, Progress {
    ..old self,
    slots,
    is_left: @is_left,
    states: @states,
    past: @past,
  })

  claim @past == old @past + [meaning.round_of(report, slots, instructions, result)]
  claim meaning.is_answer(result, report, instructions, old @past, @sequences)

  done = instructions[..report.completed]
  proof plays_opening(report.completed, instructions, @past, @sequences)
  for at, instruction in done {
    invariant @states.live == meaning.steps_after(:live, @past, done[..at])
    invariant every slot: Size {
      @states.slots.get(slot) == meaning.steps_after(:slot(slot), @past, done[..at])
    }

    invariant @states.fit_in((old self).slot_limit())
    invariant @is_left.size == @sequences.size and are_left_after(@is_left, @past, done[..at])

    proof may_come_at(at, done, @past, @sequences)
    @states.apply(instruction)
    if instruction is :finish(sequence) { @is_left[sequence] = false }
  }

  var blocked: Blocked? = none
  if report.step_failed {
    proof may_come_at(report.completed, instructions, @past, @sequences)
    :run(step) = instructions[report.completed] else panic("a step failed outside a run")
    earlier = @states.live else panic("a step was run with no live state")
    blocked = block(earlier + [step], @sequences, edit @is_left)
  }

  @states.forget_lost(report, slots)
  @slots = slots

  // The rest is only for the proofs.
  spec round = meaning.round_of(report, slots, instructions, blocked)
  @past = proof_only(@past + [round])
  proof starts_next_round(old @past, round, @past)
  blocked
}

fn States.apply(edit self, instruction: Instruction<Mark>) {
  proved require if instruction is :run(_) | :save(_) { @live is not none }
  proved require if instruction is :restore(slot) { @slots.has(slot) }
  claim never panics

  match instruction {
    :restart => @live = List<Mark>()
    :run(step) => {
      edit applied = @live else panic("a step was run with no live state")
      applied.push(step)
    }
    :save(slot) => @slots[slot] = @live else panic("there was no state to save")
    :restore(slot) => @live = copy @slots[slot]
    :finish(_) => {}
  }
}

// Drops the states that a report spoils or loses, and those in slots that are no longer allowed.
fn States.forget_lost(edit self, report: Report, allowed: Size) {
  claim never panics
  claim @live == if report.step_failed or report.lost_live { none } else { old @live }
  claim every slot: Size {
    @slots.get(slot)
      == if report.lost_slots.has(slot) or slot >= allowed { none } else { (old @slots).get(slot) }
  }

  if report.step_failed or report.lost_live { @live = none }
  for at, slot in report.lost_slots {
    invariant every other: Size {
      @slots.get(other)
        == if report.lost_slots[..at].has(other) { none } else { (old @slots).get(other) }
    }

    _ = @slots.swap_remove(slot)
  }

  @slots.retain((slot, _) => slot < allowed)
}

// Blocks the sequences that are left and open with these steps, of which the last one failed.
fn block(steps: [Mark], sequences: [List<Mark>], edit is_left: List<Bool>) -> Blocked {
  proved require steps.size > 0, is_left.size == sequences.size
  claim never panics
  claim result.position == steps.size - 1 and meaning.is_rising(result.sequences)
  claim every index in result.sequences { index < sequences.size }
  claim is_left.size == sequences.size and every index in 0..sequences.size {
    is_blocked = (old is_left)[index] and steps.is_prefix_of(sequences[index])
    result.sequences.count(each => each == index) == Int(is_blocked)
      and is_left[index] == ((old is_left)[index] and not is_blocked)
  }

  var blocked = List<Size>()
  for index, sequence in sequences {
    invariant meaning.is_rising(blocked) and every each in blocked { each < index }

    if is_left[index] and opens_with(sequence, steps) {
      is_left[index] = false
      blocked.push(index)
    }
  }

  Blocked { sequences: blocked, position: steps.size - 1 }
}

fn opens_with(sequence: [Mark], steps: [Mark]) -> Bool {
  claim never panics
  claim result == steps.is_prefix_of(sequence)

  if steps.size > sequence.size { return false }

  // This goes backward, since two states of a walk usually differ only in their later steps.
  for at in reverse 0..steps.size {
    if steps[at] != sequence[at] { return false }
  }

  true
}
