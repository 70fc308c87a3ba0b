// Keeps track of which sequences are left, and of the states that the user has. To a Progress,
// every step is a mark from the catalog.

part of snapwalk

// The steps that have been applied to each state that the user has.
data States { live: List<Mark>?, slots: Map<Size, List<Mark>> }

type Progress {
  sequences: List<List<Mark>>,
  slots: Size,
  costs: Costs,
  is_left: List<Bool>,
  states: States,

  // All that has happened. It's only there for the claims, and takes no memory.
  past: ProofOnly<List<meaning.Round<Mark>>>,
}
  claim @is_left.size == @sequences.size and are_left_after(@is_left, @past, [])
  claim @states.are_after(@past, []) and @states.fit_in(min(@slots, meaning.log2(@sequences.size)))

fn Progress.new(take sequences: List<List<Mark>>, slots: Size, costs: Costs) -> Progress {
  is_left = List.filled(sequences.size, true)
  states = States { live: none, slots: Map() }
  Progress { sequences, slots, costs, is_left, states, past: proof_only([]) }
}

// Returns the numbers of the sequences that are left, in rising order.
fn Progress.left(self) -> List<Size> {
  claim never panics
  claim @is_listing(result)

  var left = List<Size>()
  for index, is_left in @is_left {
    invariant every each in left { each < index and @is_left[each] }

    // They're in rising order, so none is listed twice.
    invariant every j in 0..left.size {
      every i in 0..j { left[i] < left[j] }
    }

    invariant @are_chosen(left, meaning.sequences_left(@sequences[..index], @past))

    if is_left { left.push(index) }
  }

  left
}

// Takes in a report on a plan's instructions, and the slots that are allowed from then on. Returns
// what the report blocks.
fn Progress.record(
  edit self,
  report: Report,
  slots: Size,
  instructions: [Instruction<Mark>],
) -> Blocked? {
  proved require @is_finished_by(instructions), report.completed <= instructions.size
  proved require if report.step_failed { instructions.get(report.completed) is some(:run(_)) }
  claim never panics
  claim terminates
  claim identical(self, Progress {
    ..old self,
    slots,
    is_left: @is_left,
    states: @states,
    past: @past,
  })

  claim @past == old @past + [meaning.round_of(report, slots, instructions, result)]
  claim meaning.is_answer(result, report, instructions, old @past, @sequences)

  done = instructions[..report.completed]
  spec limit = @slot_limit()
  proof plays_opening(report.completed, instructions, @past, @sequences)
  play(done, edit @states, edit @is_left, @past, @sequences, proof_only(limit))
  spec was_left = @is_left
  spec had = @states

  var blocked: Blocked? = none
  if report.step_failed {
    proof may_come_at(report.completed, instructions, @past, @sequences)
    :run(step) = instructions[report.completed] else panic("a step failed outside a run")
    earlier = @states.live else panic("a step was run with no live state")
    blocked = block(earlier + [step], @sequences, edit @is_left)
  }

  if report.step_failed or report.lost_live { @states.live = none }
  for at, slot in report.lost_slots {
    invariant every other: Size {
      @states.slots.get(other)
        == if report.lost_slots[..at].has(other) { none } else { had.slots.get(other) }
    }

    _ = @states.slots.swap_remove(slot)
  }

  @slots = slots
  @states.slots.retain((slot, _) => slot < slots)

  spec earlier_rounds = @past
  spec round = meaning.round_of(report, slots, instructions, blocked)
  @past = proof_only(@past + [round])
  proof starts_next_round(earlier_rounds, round, @past)
  blocked
}

// Works out what the user has, and has finished, after these instructions. The last three
// parameters are only there for the claims.
fn play(
  instructions: [Instruction<Mark>],
  edit states: States,
  edit is_left: List<Bool>,
  past: ProofOnly<List<meaning.Round<Mark>>>,
  _sequences: [List<Mark>],
  limit: ProofOnly<Int>,
) {
  proved require states.are_after(past, []), states.fit_in(limit), is_left.size == _sequences.size
  proved require meaning.can_carry_out(instructions, past, _sequences)
  proved require meaning.names_slots_below(limit, instructions)
  claim never panics
  claim states.are_after(past, instructions) and states.fit_in(limit)
  claim is_left.size == _sequences.size and every index in 0..is_left.size {
    is_left[index] == ((old is_left)[index] and meaning.times_finished(index, instructions) == 0)
  }

  for at, instruction in instructions {
    invariant states.live == meaning.steps_after(:live, past, instructions[..at])
    invariant every slot: Size {
      states.slots.get(slot) == meaning.steps_after(:slot(slot), past, instructions[..at])
    }

    invariant states.fit_in(limit)
    invariant is_left.size == _sequences.size and every index in 0..is_left.size {
      is_left[index]
        == ((old is_left)[index] and meaning.times_finished(index, instructions[..at]) == 0)
    }

    proof may_come_at(at, instructions, past, _sequences)
    match instruction {
      :restart => states.live = List<Mark>()
      :run(step) => {
        edit applied = states.live else panic("a step was run with no live state")
        applied.push(step)
      }
      :save(slot) => states.slots[slot] = states.live else panic("there was no state to save")
      :restore(slot) => states.live = copy states.slots[slot]
      :finish(sequence) => is_left[sequence] = false
    }
  }
}

// Blocks the sequences that are left and open with these steps, of which the last one failed.
fn block(steps: [Mark], sequences: [List<Mark>], edit is_left: List<Bool>) -> Blocked {
  proved require steps.size > 0, is_left.size == sequences.size
  claim never panics
  claim result.position == steps.size - 1 and meaning.is_rising(result.sequences)
  claim every index in result.sequences { index < sequences.size }
  claim is_left.size == sequences.size and every index in 0..sequences.size {
    is_blocked = (old is_left)[index] and steps.is_prefix_of(sequences[index])
    result.sequences.count(each => each == index) == Int(is_blocked)
      and is_left[index] == ((old is_left)[index] and not is_blocked)
  }

  var blocked = List<Size>()
  for index, sequence in sequences {
    invariant meaning.is_rising(blocked) and every each in blocked { each < index }

    if is_left[index] and opens_with(sequence, steps) {
      is_left[index] = false
      blocked.push(index)
    }
  }

  Blocked { sequences: blocked, position: steps.size - 1 }
}

fn opens_with(sequence: [Mark], steps: [Mark]) -> Bool {
  claim never panics
  claim result == steps.is_prefix_of(sequence)

  if steps.size > sequence.size { return false }

  // This goes backward, since two states of a walk usually differ only in their later steps.
  for at in reverse 0..steps.size {
    if steps[at] != sequence[at] { return false }
  }

  true
}
