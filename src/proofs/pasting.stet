// Why code that pastes back moves the blade as its original does. The shrunken image's return stack
// says which copy of a body the cutter is in, and so what state the original would be in. An added
// call or return leaves that state as it is, and any other step is the original's next step.
part of pasting

pub proof fn keeps_movements(pasting: Pasting, shrunk: [u8], stacks: Stacks, entry: Int) {
  spec pair = Pair { pasting, shrunk, stacks }
  spec before = pair.before(entry)
  spec after = pair.after(entry)

  require pair.has_passed(), pair.may_start(entry)

  claim if machine.never_faults(before) { machine.acts_like(after, before) }

  if machine.never_faults(before) {
    prove every run: Run { machine.keeps_up(after, before, run) } by {
      if run.steps >= 0 { follows_run(pair, entry, run.inputs, run.steps) }
    }
  }
}

// The two images, and the analysis of the shrunken one.
spec data Pair { pasting: Pasting, shrunk: List<u8>, stacks: Stacks }

spec fn Pair.has_passed(self) -> Bool {
  is_image_of(@shrunk, @pasting.code)
    and @shrunk.size <= 65_535
    and @stacks.describes(@pasting.code)
    and @pasting.gives_original()
}

spec fn Pair.may_start(self, entry: Int) -> Bool {
  @stacks.is_entry(entry) and entry < @pasting.first_added
}

// The shrunken image, started at one of its instructions.
spec fn Pair.after(self, entry: Int) -> Program {
  Program { image: @shrunk, start: address_of(@pasting.code, entry) }
}

// The original, started where that instruction is pasted.
spec fn Pair.before(self, entry: Int) -> Program {
  Program { image: @pasting.original, start: @pasting.place(outermost(), entry) }
}

spec fn Pair.index(self, state: State) -> Int { index_at(@pasting.code, state.address) }

// In what follows, `below` is the return stack as a routine begins, with its return address on top.
spec fn Pair.below(self, state: State) -> [u16] { @stacks.below(state.saved, @index(state)) }

spec fn Pair.call(self, below: [u16]) -> Int { index_at(@pasting.code, below.last() else 0) - 1 }

spec fn Pair.below_caller(self, below: [u16]) -> [u16] {
  claim below.size == 0 or result.size < below.size

  if below.size == 0 { below } else { @stacks.below(below[..below.size - 1], @call(below)) }
}

spec fn Pair.body(self, below: [u16]) -> Body {
  claim result.nesting >= 0
  decreases below.size

  if below.size == 0 or not @pasting.is_added_call(@call(below)) { return outermost() }
  @pasting.inner(@body(@below_caller(below)), @call(below))
}

// Each call that's waiting for a return is in a body that fits.
spec fn Pair.is_nested(self, below: [u16]) -> Bool {
  decreases below.size

  if below.size == 0 { return true }
  outer = @body(@below_caller(below))
  @pasting.fits(outer)
    and outer.entry <= @call(below) < @pasting.end(outer)
    and @is_nested(@below_caller(below))
}

spec fn Pair.is_in_body(self, state: State) -> Bool {
  body = @body(@below(state))
  @pasting.fits(body)
    and body.entry <= @index(state) <= @pasting.end(body)
    and @is_nested(@below(state))
}

// The original has no return address for an added call, and has its own for each of the others.
spec fn Pair.original_below(self, below: [u16]) -> [u16] {
  decreases below.size

  if below.size == 0 { return [] }
  (call, lower) = (@call(below), @below_caller(below))
  at_call = @original_below(lower) + below[lower.size..below.size - 1]
  if @pasting.is_added_call(call) { return at_call }
  at_call + [u16.wrap(@pasting.place(@body(lower), call + 1))]
}

spec fn Pair.original_state(self, state: State) -> State {
  below = @below(state)
  State {
    ..state,
    address: u16.wrap(@pasting.place(@body(below), @index(state))),
    saved: @original_below(below) + state.saved[below.size..],
  }
}

spec fn Pair.matches(self, state: State, original: State) -> Bool {
  state.status == original.status
    and state.work == original.work
    and if state.status is :running { @is_in_body(state) and original == @original_state(state) }
}

// The most added returns and calls that can come before the original's next step.
spec fn Pair.delay(self, state: State) -> Int {
  if state.status is not :running { return 0 }
  body = @body(@below(state))
  if body.nesting > 0 and @index(state) == @pasting.end(body) { return body.nesting + 8 }
  if @pasting.is_added_call(@index(state)) { 8 - body.nesting } else { 0 }
}

// How many of the shrunken image's first steps are the original's too.
spec fn Pair.original_steps(self, entry: Int, inputs: [i16], steps: Int) -> Int {
  claim 0 <= result <= max(steps, 0)

  if steps <= 0 { return 0 }
  @original_steps(entry, inputs, steps - 1)
    + Int(@delay(state_after(@after(entry), inputs, steps - 1)) == 0)
}

proof fn follows_run(pair: Pair, entry: Int, inputs: [i16], steps: Int) {
  require pair.has_passed(), pair.may_start(entry), machine.never_faults(pair.before(entry))
  require steps >= 0

  spec state = state_after(pair.after(entry), inputs, steps)
  spec count = pair.original_steps(entry, inputs, steps)
  claim pair.matches(state, state_after(pair.before(entry), inputs, count))
  claim 0 <= pair.delay(state) <= 17 * count + 16 - steps

  if steps == 0 {
    image.finds_index(pair.pasting.code, entry)
  } else {
    follows_run(pair, entry, inputs, steps - 1)
    foresees_run(pair.after(entry), pair.pasting.code, pair.stacks, entry, inputs, steps - 1)
    previous = state_after(pair.after(entry), inputs, steps - 1)
    done = pair.original_steps(entry, inputs, steps - 1)
    machine.has_not_faulted(pair.before(entry), Run { inputs, steps: done + 1 })
    if previous.status is :running {
      follows_step(pair, inputs, previous, state_after(pair.before(entry), inputs, done))
    }
  }
}

// The cutter is about to run an instruction of the shrunken image.
spec fn Pair.is_ready(self, state: State) -> Bool {
  @has_passed()
    and state.status is :running
    and @stacks.foresees(@pasting.code, state)
    and @is_in_body(state)
}

proof fn follows_step(pair: Pair, inputs: [i16], state: State, original: State) {
  require pair.is_ready(state), original == pair.original_state(state)
  require step(pair.pasting.original, inputs, original).status is not :faulted

  spec next = step(pair.shrunk, inputs, state)
  claim if pair.delay(state) == 0 {
    pair.matches(next, step(pair.pasting.original, inputs, original))
  } else {
    pair.matches(next, original) and pair.delay(next) < pair.delay(state)
  }

  (index, body) = (pair.index(state), pair.body(pair.below(state)))
  if index == pair.pasting.end(body) {
    // At the end of the outermost body, the original would run off its own end.
    prove body.nesting > 0
    follows_added_return(pair, inputs, state)
  } else if pair.pasting.is_added_call(index) {
    follows_added_call(pair, inputs, state)
  } else {
    follows_copied(pair, inputs, state)
  }
}

proof fn follows_added_call(pair: Pair, inputs: [i16], state: State) {
  require pair.is_ready(state), pair.pasting.is_added_call(pair.index(state))
  require pair.index(state) < pair.pasting.end(pair.body(pair.below(state)))

  spec next = step(pair.shrunk, inputs, state)
  claim pair.matches(next, pair.original_state(state))
  claim 0 <= pair.delay(next) < pair.delay(state)

  (code, index) = (pair.pasting.code, pair.index(state))
  inner = pair.pasting.inner(pair.body(pair.below(state)), index)
  foresees_step(pair.shrunk, code, pair.stacks, inputs, state)
  image.steps_at(pair.shrunk, code, inputs, state, index)
  image.finds_index(code, inner.entry)
  prove pair.call(next.saved) == index and pair.below_caller(next.saved) == pair.below(state)
  prove pair.body(next.saved) == inner and pair.pasting.fits(inner)
}

proof fn follows_added_return(pair: Pair, inputs: [i16], state: State) {
  require pair.is_ready(state), pair.body(pair.below(state)).nesting > 0
  require pair.index(state) == pair.pasting.end(pair.body(pair.below(state)))

  spec next = step(pair.shrunk, inputs, state)
  claim pair.matches(next, pair.original_state(state))
  claim 0 <= pair.delay(next) < pair.delay(state)

  (code, index) = (pair.pasting.code, pair.index(state))
  prove code[index].op is :ret
  foresees_step(pair.shrunk, code, pair.stacks, inputs, state)
  image.steps_at(pair.shrunk, code, inputs, state, index)
  prove pair.below(state) == state.saved and pair.index(next) == pair.call(state.saved) + 1
  prove pair.below(next) == pair.below_caller(state.saved)
}

proof fn follows_copied(pair: Pair, inputs: [i16], state: State) {
  require pair.is_ready(state), not pair.pasting.is_added_call(pair.index(state))
  require pair.index(state) < pair.pasting.end(pair.body(pair.below(state)))
  require step(pair.pasting.original, inputs, pair.original_state(state)).status is not :faulted

  spec next = step(pair.shrunk, inputs, state)
  spec original = pair.original_state(state)
  claim pair.matches(next, step(pair.pasting.original, inputs, original))

  (pasting, index, below) = (pair.pasting, pair.index(state), pair.below(state))
  (code, body) = (pasting.code, pair.body(below))
  Instruction { op, operand } = code[index]
  prove pasting.is_copied(body, index)
  prove pasting.place(body, index + 1) == pasting.place(body, index) + op.size()
  written = u16(pasting.written_operand(body, op, operand))
  foresees_step(pair.shrunk, code, pair.stacks, inputs, state)
  image.steps_at(pair.shrunk, code, inputs, state, index)
  image.steps_as_written(pasting.original, inputs, original, op, written)
  image.finds_index(code, index + 1)
  if op.has_target() { image.finds_index(code, operand) }
  if op is :call {
    prove pair.index(next) == operand and pair.below(next) == next.saved
    prove pair.call(next.saved) == index and pair.below_caller(next.saved) == below
    prove pair.body(next.saved) == outermost()
  } else if op is :ret {
    prove body.nesting == 0
    prove below == state.saved and pair.index(next) == pair.call(below) + 1
    prove pair.below(next) == pair.below_caller(below)
  } else {
    executes_alike(
      State { ..state, address: u16(address_of(code, index + 1)) },
      State { ..original, address: u16(original.address + op.size()) },
      (below, pair.original_below(below)),
      op,
      (if op.has_target() { u16(address_of(code, operand)) } else { operand }, written),
      inputs,
    )

    if next.status is :running {
      prove pair.below(next) == below
      prove pair.is_in_body(next)
    }
  }
}

// Apart from a call or a return, an op doesn't mind where it is, or what's below its routine's own
// numbers on the return stack.
pub proof fn executes_alike(
  a: State,
  b: State,
  below: ([u16], [u16]),
  op: Op,
  operands: (u16, u16),
  inputs: [i16],
) {
  require op is not :call | :ret, op.has_target() or operands.0 == operands.1, a.work == b.work
  require below.0.size + op.takes_stashed <= a.saved.size
  require b.saved == below.1 + a.saved[below.0.size..]

  spec next_a = machine.execute(a, op, operands.0, inputs)
  spec next_b = machine.execute(b, op, operands.1, inputs)
  claim if next_a.status is not :faulted and next_b.status is not :faulted {
    next_a.status == next_b.status
      and next_a.work == next_b.work
      and next_b.saved == below.1 + next_a.saved[below.0.size..]
      and ((next_a.address == a.address and next_b.address == b.address)
        or (op.is_jump() and next_a.address == operands.0 and next_b.address == operands.1))
  }
}
