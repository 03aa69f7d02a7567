// Why an image that the analysis describes never faults: at each step, the cutter's stacks are as
// deep as the analysis says, in the routine that's running and in each that's waiting for it.
part of stacks

// The cutter is at the start of a reachable instruction, with the stacks that it should have there.
pub spec fn Stacks.foresees(self, code: [Instruction], state: State) -> Bool {
  index = index_at(code, state.address)
  site = @sites.get(index) else return false
  state.address == address_of(code, index)
    and 0 <= site.stashed <= state.saved.size <= 8
    and state.work.data.size <= 32
    and @may_start(code, site.routine, @below(state.saved, index), state.work.data.size - site.data)
}

// The return stack as it was when the instruction's routine began.
pub spec fn Stacks.below(self, saved: [u16], index: Int) -> [u16] {
  site = @sites.get(index) else return saved
  if 0 <= site.stashed <= saved.size { saved[..saved.size - site.stashed] } else { saved }
}

// A routine may start with this return stack, and this many numbers on the data stack: both have
// room for it, and a return would go back to a call of it.
spec fn Stacks.may_start(self, code: [Instruction], number: Int, saved: [u16], data: Int) -> Bool {
  decreases saved.size

  routine = @routines.get(number) else return false
  if data < routine.takes or data + routine.data_peak > 32 { return false }
  if saved.size + routine.return_peak > 8 { return false }

  address = saved.last() else return number == 0
  call = index_at(code, address) - 1
  instruction = code.get(call) else return false
  site = @sites.get(call) else return false
  address == address_of(code, call + 1)
    and instruction.op is :call
    and @is_in(instruction.operand, number)
    and 0 <= site.stashed < saved.size
    and @may_start(code, site.routine, @below(saved[..saved.size - 1], call), data - site.data)
}

pub proof fn foresees_step(
  bytes: [u8],
  code: [Instruction],
  stacks: Stacks,
  inputs: [i16],
  state: State,
) {
  require is_image_of(bytes, code), bytes.size <= 65_535, stacks.describes(code)
  require state.status is :running, stacks.foresees(code, state)

  spec next = machine.step(bytes, inputs, state)
  claim next.status is not :faulted
  claim if next.status is :running { stacks.foresees(code, next) }

  // Only a call or a return touches what's below the routine's own numbers.
  spec index = index_at(code, state.address)
  spec below = stacks.below(state.saved, index)
  spec next_below = stacks.below(next.saved, index_at(code, next.address))
  claim state.saved.size - below.size >= code[index].op.takes_stashed
  claim if next.status is :running {
    match code[index].op {
      :call => next_below == next.saved
      :ret => below == state.saved
        and next_below == stacks.below(next.saved, index_at(code, next.address) - 1)
      else => next_below == below
    }
  }

  prove stacks.is_settled(code, index)
  image.steps_at(bytes, code, inputs, state, index)
  image.finds_index(code, index + 1)
  if code[index].op.has_target() { image.finds_index(code, code[index].operand) }
  if code[index].op is :ret {
    prove stacks.is_settled(code, index_at(code, state.saved[state.saved.size - 1]) - 1)
  }
}

pub proof fn foresees_run(
  program: Program,
  code: [Instruction],
  stacks: Stacks,
  entry: Int,
  inputs: [i16],
  steps: Int,
) {
  require is_image_of(program.image, code), program.image.size <= 65_535, stacks.describes(code)
  require stacks.is_entry(entry), program.start == address_of(code, entry)

  spec state = machine.state_after(program, inputs, steps)
  claim state.status is not :faulted
  claim if state.status is :running { stacks.foresees(code, state) }

  if steps <= 0 {
    image.finds_index(code, entry)
  } else {
    foresees_run(program, code, stacks, entry, inputs, steps - 1)
    previous = machine.state_after(program, inputs, steps - 1)
    if previous.status is :running { foresees_step(program.image, code, stacks, inputs, previous) }
  }
}

pub proof fn rules_out_faults(program: Program, code: [Instruction], stacks: Stacks, entry: Int) {
  require is_image_of(program.image, code), program.image.size <= 65_535, stacks.describes(code)
  require stacks.is_entry(entry), program.start == address_of(code, entry)
  claim machine.never_faults(program)

  prove every run: machine.Run {
    machine.state_after(program, run.inputs, run.steps).status is not :faulted
  } by {
    foresees_run(program, code, stacks, entry, run.inputs, run.steps)
  }
}
