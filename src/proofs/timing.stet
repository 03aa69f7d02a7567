// Why kept code takes as many steps as it did: only an added call or return is a step that the
// original doesn't take, and the cutter meets neither while it's in kept code.
part of pasting

// `kept` has every instruction in the range of addresses, with all that they call. None of those is
// an added call, or is in an added subroutine.
pub spec fn Pasting.keeps(self, stacks: Stacks, range: Range<Addresses>, kept: Kept) -> Bool {
  kept.follows_calls(@code, stacks, @first_added) and every index in 0..@code.size {
    (if range.has(address_of(@code, index)) { kept.is_ranged[index] })
      and if kept.is_ranged[index] or kept.is_called[index] {
        index < @first_added and not @is_added_call(index)
      }
  }
}

spec fn Pair.keeps(self, range: Range<Addresses>, kept: Kept) -> Bool {
  @pasting.keeps(@stacks, range, kept)
}

pub proof fn keeps_timing(
  pasting: Pasting,
  shrunk: [u8],
  stacks: Stacks,
  entry: Int,
  range: Range<Addresses>,
  kept: Kept,
) {
  spec pair = Pair { pasting, shrunk, stacks }
  spec before = pair.before(entry)
  spec after = pair.after(entry)

  require pair.has_passed(),
    pair.may_start(entry),
    pair.keeps(range, kept),
    machine.never_faults(before)

  claim machine.keeps_time(after, before, range)

  prove every span: Span {
    if machine.stays_in_kept_code(after, range, span) { machine.is_in_step(after, before, span) }
  } by {
    Span { inputs, first, length } = span
    matched = pair.original_steps(entry, inputs, first)
    follows_run(pair, entry, inputs, first)
    prove every more in 0..=length {
      machine.are_alike(
        state_after(after, inputs, first + more),
        state_after(before, inputs, matched + more),
      )
    } by {
      gains_no_steps(pair, entry, range, kept, span, more)
      follows_run(pair, entry, inputs, first + more)
    }

    prove machine.is_in_step_from(after, before, span, matched)
  }
}

proof fn gains_no_steps(
  pair: Pair,
  entry: Int,
  range: Range<Addresses>,
  kept: Kept,
  span: Span,
  more: Int,
) {
  require pair.has_passed(), pair.may_start(entry), pair.keeps(range, kept)
  require machine.stays_in_kept_code(pair.after(entry), range, span), 0 <= more <= span.length
  claim pair.original_steps(entry, span.inputs, span.first + more)
    == pair.original_steps(entry, span.inputs, span.first) + more

  if more > 0 {
    gains_no_steps(pair, entry, range, kept, span, more - 1)
    steps = span.first + more - 1
    follows_kept_calls(pair, entry, range, kept, span.inputs, steps)
    foresees_run(pair.after(entry), pair.pasting.code, pair.stacks, entry, span.inputs, steps)
    state = state_after(pair.after(entry), span.inputs, steps)

    // The cutter is at a kept instruction.
    prove if state.status is :running { kept.has(pair.index(state)) }

    // So its next step is the original's too.
    prove pair.delay(state) == 0
  }
}

proof fn follows_kept_calls(
  pair: Pair,
  entry: Int,
  range: Range<Addresses>,
  kept: Kept,
  inputs: [i16],
  steps: Int,
) {
  require pair.has_passed(), pair.may_start(entry), pair.keeps(range, kept)

  spec program = pair.after(entry)
  spec code = pair.pasting.code
  spec state = state_after(program, inputs, steps)
  claim if state.status is :running
      and machine.kept_call_floor(program, range, inputs, steps) is some(floor) {
    pair.stacks.is_in_kept_call(code, kept.is_called, state, floor)
  }

  if state.status is :running
      and machine.kept_call_floor(program, range, inputs, steps) is some(floor) {
    follows_kept_calls(pair, entry, range, kept, inputs, steps - 1)
    foresees_run(program, code, pair.stacks, entry, inputs, steps - 1)
    previous = state_after(program, inputs, steps - 1)
    prove previous.status is :running
    prove pair.shrunk.get(previous.address) == code[pair.index(previous)].op.opcode
    stays_in_kept_call(
      pair.shrunk, code, pair.stacks, kept, pair.pasting.first_added, inputs, previous, floor,
    )
  }
}
