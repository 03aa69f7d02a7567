// Why the cutter runs only kept instructions until a kept call returns: the routine that it's in is
// kept whole, and so is each that's waiting above that call.
part of stacks

// Each reachable call that's kept leads to a routine that's kept whole.
pub spec fn Stacks.keeps_callees(self, code: [Instruction], is_kept: [Bool]) -> Bool {
  is_kept.size == code.size and every index, instruction in code {
    if is_kept[index] and @is_reached(index) and instruction.op is :call {
      @keeps_routine_of(instruction.operand, is_kept)
    }
  }
}

spec fn Stacks.keeps_routine_of(self, index: Int, is_kept: [Bool]) -> Bool {
  @is_reached(index) and every other in 0..is_kept.size {
    if @is_in(other, @sites[index].routine) { is_kept[other] }
  }
}

// `below` is the return stack as the instruction's routine began, and `floor` is how deep that was
// just before the kept call.
spec fn Stacks.is_kept_above(
  self,
  code: [Instruction],
  is_kept: [Bool],
  index: Int,
  below: [u16],
  floor: Int,
) -> Bool {
  decreases below.size

  address = below.last() else return false
  call = index_at(code, address) - 1
  @keeps_routine_of(index, is_kept)
    and below.size > floor
    and (below.size == floor + 1
      or @is_kept_above(code, is_kept, call, @below(below[..below.size - 1], call), floor))
}

pub spec fn Stacks.is_in_kept_call(
  self,
  code: [Instruction],
  is_kept: [Bool],
  state: State,
  floor: Int,
) -> Bool {
  index = index_at(code, state.address)
  is_kept.get(index) == true
    and @is_kept_above(code, is_kept, index, @below(state.saved, index), floor)
}

pub proof fn stays_in_kept_call(
  bytes: [u8],
  code: [Instruction],
  stacks: Stacks,
  is_kept: [Bool],
  inputs: [i16],
  state: State,
  floor: Int,
) {
  require is_image_of(bytes, code), bytes.size <= 65_535, stacks.describes(code)
  require state.status is :running,
    stacks.foresees(code, state),
    stacks.keeps_callees(code, is_kept)

  spec index = index_at(code, state.address)

  require stacks.is_in_kept_call(code, is_kept, state, floor)
    or (is_kept[index] and code[index].op is :call and state.saved.size == floor)

  spec next = machine.step(bytes, inputs, state)
  claim if next.status is :running and next.saved.size > floor {
    stacks.is_in_kept_call(code, is_kept, next, floor)
  }

  prove stacks.is_settled(code, index)
  foresees_step(bytes, code, stacks, inputs, state)
  image.steps_at(bytes, code, inputs, state, index)
  image.finds_index(code, index + 1)
  if code[index].op is :ret {
    prove stacks.is_settled(code, index_at(code, state.saved[state.saved.size - 1]) - 1)
  }
}
