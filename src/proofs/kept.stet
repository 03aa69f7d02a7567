// Why the cutter runs only kept instructions until a kept call returns: that call can lead to the
// instruction that it's at, and to each call that's waiting above it.
part of stacks

// `below` is the return stack as the instruction's routine began, and `floor` is how deep that was
// just before the kept call.
spec fn Stacks.is_kept_above(
  self,
  code: [Instruction],
  is_called: [Bool],
  index: Int,
  below: [u16],
  floor: Int,
) -> Bool {
  decreases below.size

  address = below.last() else return false
  call = index_at(code, address) - 1
  is_called.get(index) == true
    and below.size > floor
    and (below.size == floor + 1
      or @is_kept_above(code, is_called, call, @below(below[..below.size - 1], call), floor))
}

pub spec fn Stacks.is_in_kept_call(
  self,
  code: [Instruction],
  is_called: [Bool],
  state: State,
  floor: Int,
) -> Bool {
  index = index_at(code, state.address)
  @is_kept_above(code, is_called, index, @below(state.saved, index), floor)
}

pub proof fn stays_in_kept_call(
  bytes: [u8],
  code: [Instruction],
  stacks: Stacks,
  kept: Kept,
  end: Int,
  inputs: [i16],
  state: State,
  floor: Int,
) {
  require is_image_of(bytes, code), bytes.size <= 65_535, stacks.describes(code)
  require state.status is :running,
    stacks.foresees(code, state),
    kept.follows_calls(code, stacks, end)

  spec index = index_at(code, state.address)

  require stacks.is_in_kept_call(code, kept.is_called, state, floor)
    or (kept.is_ranged[index] and code[index].op is :call and state.saved.size == floor)

  spec next = machine.step(bytes, inputs, state)
  claim if next.status is :running and next.saved.size > floor {
    stacks.is_in_kept_call(code, kept.is_called, next, floor)
  }

  foresees_step(bytes, code, stacks, inputs, state)
  image.steps_at(bytes, code, inputs, state, index)
  image.finds_index(code, index + 1)
}
