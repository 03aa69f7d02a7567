// What the cutter does with an image, in the terms that the claims use. None of this is built.
// The simulated cutter is proved to do the same, for as long as nothing faults.
import ./cutter { Movement, Outcome, Stop }
import ./instructions { Op }
import ./marks { Addresses, Range }

// A fault is a stack that overflows or underflows, or a byte that isn't an instruction.
pub type Status = running | halted | out_of_input | faulted

// All that a call and its return leave alone.
pub spec data Work {
  data: List<i16>,
  memory: List<i16>,
  inputs_read: Int,
  movements: List<Movement>,
}

// `saved` is the return stack.
pub spec data State { status: Status, address: u16, saved: List<u16>, work: Work }

// An image, and the address at which the cutter starts it, with empty stacks and zeroed memory.
pub spec data Program { image: List<u8>, start: Int }

// Any input, and any number of steps.
pub spec data Run { inputs: List<i16>, steps: Int }

pub spec fn never_faults(program: Program) -> Bool {
  every run: Run {
    state_after(program, run.inputs, run.steps).status is not :faulted
  }
}

// Whatever the input, and however long the shrunken image has run, it has done just what the
// original had at some point, and has stopped only if that had. It never falls far behind, so it
// goes on to do all that the original does.
pub spec fn acts_like(shrunk: Program, original: Program) -> Bool {
  every run: Run { keeps_up(shrunk, original, run) }
}

// One step of the original can gain 8 returns and 8 calls.
pub spec fn keeps_up(shrunk: Program, original: Program, run: Run) -> Bool {
  state = state_after(shrunk, run.inputs, run.steps)
  run.steps < 0 or any steps in run.steps / 17..=run.steps {
    are_alike(state, state_after(original, run.inputs, steps))
  }
}

pub spec fn are_alike(a: State, b: State) -> Bool { a.status == b.status and a.work == b.work }

// Whatever the input, the two have done just the same after any number of steps.
pub spec fn goes_in_step(a: Program, b: Program) -> Bool {
  every run: Run {
    are_alike(state_after(a, run.inputs, run.steps), state_after(b, run.inputs, run.steps))
  }
}

// Whatever the input, the cutter never runs an instruction that starts in the range.
pub spec fn never_reaches(program: Program, range: Range<Addresses>) -> Bool {
  every run: Run {
    state = state_after(program, run.inputs, run.steps)
    not (state.status is :running and range.has(state.address))
  }
}

// The `length` steps of a run that come after its `first` steps.
pub spec data Span { inputs: List<i16>, first: Int, length: Int }

// For as long as the shrunken image stays in the range, or in calls that were made from there, it
// goes step for step with the original.
pub spec fn keeps_time(shrunk: Program, original: Program, range: Range<Addresses>) -> Bool {
  every span: Span {
    if stays_in_kept_code(shrunk, range, span) { is_in_step(shrunk, original, span) }
  }
}

pub spec fn stays_in_kept_code(program: Program, range: Range<Addresses>, span: Span) -> Bool {
  span.first >= 0 and every steps in span.first..span.first + span.length {
    range.has(state_after(program, span.inputs, steps).address)
      or kept_call_floor(program, range, span.inputs, steps) is not none
  }
}

// If a call from the range has yet to return, how deep the return stack was before the first such.
pub spec fn kept_call_floor(
  program: Program,
  range: Range<Addresses>,
  inputs: [i16],
  steps: Int,
) -> Int? {
  if steps <= 0 { return none }
  if kept_call_floor(program, range, inputs, steps - 1) is some(floor) {
    return if state_after(program, inputs, steps).saved.size > floor { floor } else { none }
  }

  State { address, saved, .. } = state_after(program, inputs, steps - 1)
  if range.has(address) and program.image.get(address) == Op.call.opcode {
    saved.size
  } else {
    none
  }
}

pub spec fn is_in_step(shrunk: Program, original: Program, span: Span) -> Bool {
  any matched in span.first / 17..=span.first { is_in_step_from(shrunk, original, span, matched) }
}

pub spec fn is_in_step_from(shrunk: Program, original: Program, span: Span, matched: Int) -> Bool {
  every more in 0..=span.length {
    are_alike(
      state_after(shrunk, span.inputs, span.first + more),
      state_after(original, span.inputs, matched + more),
    )
  }
}

pub spec fn state_after(program: Program, inputs: [i16], steps: Int) -> State {
  if steps > 0 {
    return step(program.image, inputs, state_after(program, inputs, steps - 1))
  }

  work = Work { data: [], memory: [i16(0); 256], inputs_read: 0, movements: [] }
  address = u16.of(program.start)
    else return State { status: :faulted, address: 0, saved: [], work }
  State { status: :running, address, saved: [], work }
}

// Whether this is what a run of the simulated cutter reports, if it ends in that state.
pub spec fn is_outcome_of(outcome: Outcome, state: State) -> Bool {
  outcome.movements == state.work.movements and is_stop_of(outcome.stop, state.status)
}

pub spec fn is_stop_of(stop: Stop, status: Status) -> Bool {
  match status {
    :running => stop is :out_of_steps
    :halted => stop is :halted
    :out_of_input => stop is :out_of_input
    :faulted => false
  }
}

pub spec fn step(image: [u8], inputs: [i16], state: State) -> State {
  opaque

  if state.status is not :running { return state }
  at = Int(state.address)
  op = Op.from_opcode(image.get(at) else 0) else return State { ..state, status: :faulted }
  if at + op.size() > min(image.size, 65_535) { return State { ..state, status: :faulted } }

  operand: Int = match op.operand {
    :nothing => 0
    :byte => image[at + 1]
    :word | :target => image[at + 1] + 256 * image[at + 2]
  }

  execute(State { ..state, address: u16(at + op.size()) }, op, u16(operand), inputs)
}

// The state's address is already that of the next instruction.
pub spec fn execute(state: State, op: Op, operand: u16, inputs: [i16]) -> State {
  State { address, saved, work, .. } = state
  if not has_room(op, work.data.size, saved.size) { return State { ..state, status: :faulted } }
  if op is :halt { return State { ..state, status: :halted } }
  if op is :input and inputs.get(work.inputs_read) is none {
    return State { ..state, status: :out_of_input }
  }

  (top, last) = (work.data.last() else 0, saved.last() else 0)
  State {
    status: :running,
    address: match op {
      :jump | :call => operand
      :jump_if_zero if top == 0 => operand
      :count_down if last != 1 => operand
      :ret => last
      else => address
    },
    saved: match op {
      :call => saved + [address]
      :stash => saved + [u16.wrap(top)]
      :unstash | :ret => saved[..saved.size - 1]
      :count_down => saved[..saved.size - 1] + [last -% 1]
      else => saved
    },
    work: worked(
      work,
      op,
      if op.operand is :byte | :word { operand } else if op is :unstash | :peek { last } else { 0 },
      inputs,
    ),
  }
}

// Whether stacks this deep have what the op takes, and room for what it leaves.
pub spec fn has_room(op: Op, data: Int, saved: Int) -> Bool {
  takes = op.takes_stashed + Int(op is :ret)
  leaves = op.leaves_stashed + Int(op is :call)
  op.takes <= data
    and data - op.takes + op.leaves <= 32
    and takes <= saved
    and saved - takes + leaves <= 8
}

// `given` is the number that the op has as its operand, or reads from the return stack.
pub spec fn worked(work: Work, op: Op, given: u16, inputs: [i16]) -> Work {
  opaque

  require op.takes <= work.data.size
  claim result.data.size == work.data.size - op.takes + op.leaves
  claim work.movements.is_prefix_of(result.movements)
  claim if op is :call | :ret { result == work }

  Work { data, memory, inputs_read, movements } = work
  (a, b) = (data.get(data.size - 2) else 0, data.last() else 0)
  left: List<i16> = match op {
    :push_byte | :push_word | :unstash | :peek => [i16.wrap(given)]
    :dup => [b, b]
    :swap => [b, a]
    :over => [a, b, a]
    :load => [memory.get(given) else 0]
    :add => [i16.wrap(a + b)]
    :subtract => [i16.wrap(a - b)]
    :multiply => [i16.wrap(a * b)]
    :percent => [i16.wrap(a * b / 100)]
    :negate => [i16.wrap(-b)]
    :less => [i16(Int(a < b))]
    :equal => [i16(Int(a == b))]
    :input => [inputs.get(inputs_read) else 0]
    else => []
  }

  Work {
    data: data[..data.size - op.takes] + left,
    memory: if op is :store and given < memory.size {
      memory.with_item_at(given, b)
    } else {
      memory
    },
    inputs_read: inputs_read + Int(op is :input),
    movements: match op {
      :lower => movements + [:lower]
      :raise => movements + [:raise]
      :move => movements + [:move(a, b)]
      else => movements
    },
  }
}

// The later state has all the movements of the earlier, and no more if that had stopped.
pub spec fn leads_up_to(earlier: State, later: State) -> Bool {
  earlier.work.movements.is_prefix_of(later.work.movements)
    and (earlier.status is :running
      or (later.status == earlier.status and later.work == earlier.work))
}

pub proof fn goes_forward(program: Program, inputs: [i16], steps: Int, more: Int) {
  require 0 <= steps <= more
  claim leads_up_to(state_after(program, inputs, steps), state_after(program, inputs, more))

  if more > steps { goes_forward(program, inputs, steps, more - 1) }
}

pub proof fn is_never_ahead_or_far_behind(
  shrunk: Program,
  original: Program,
  inputs: [i16],
  steps: Int,
) {
  require acts_like(shrunk, original), steps >= 0

  spec expected = state_after(original, inputs, steps)
  claim leads_up_to(state_after(shrunk, inputs, steps), expected)
  claim leads_up_to(expected, state_after(shrunk, inputs, 17 * steps))

  prove every fewer in 0..=steps {
    leads_up_to(state_after(original, inputs, fewer), expected)
  } by {
    goes_forward(original, inputs, fewer, steps)
  }

  prove every more in steps..=17 * steps {
    leads_up_to(expected, state_after(original, inputs, more))
  }
}

pub proof fn has_not_faulted(program: Program, run: Run) {
  require never_faults(program)
  claim state_after(program, run.inputs, run.steps).status is not :faulted
}

// What acts like the smaller image acts like its original too.
pub proof fn acts_like_both(shrunk: Program, remains: Program, original: Program) {
  require acts_like(shrunk, remains), goes_in_step(remains, original)
  claim acts_like(shrunk, original)
}

pub proof fn keeps_time_with_both(
  shrunk: Program,
  remains: Program,
  original: Program,
  range: Range<Addresses>,
) {
  require keeps_time(shrunk, remains, range), goes_in_step(remains, original)
  claim keeps_time(shrunk, original, range)
}
