// Why the smaller image goes step for step with its original. The cutter is always at an
// instruction that the analysis reached, which stays. So its state in the smaller image is the
// same, except that its address and its return addresses have moved.
part of dropping

spec fn are_places(stays: [Bool], places: [Int]) -> Bool {
  places.size == stays.size + 1 and every index, place in places { place == place_of(stays, index) }
}

spec fn bytes_dropped(code: [Instruction], stays: [Bool], end: Int) -> Int {
  if end <= 0 { return 0 }
  bytes_dropped(code, stays, end - 1)
    + if stays.get(end - 1) == false {
      address_of(code, end) - address_of(code, end - 1)
    } else {
      0
    }
}

spec fn Dropping.new_address(self, index: Int) -> Int {
  address_of(@smaller, place_of(@stays, index))
}

proof fn loses_bytes(dropping: Dropping, end: Int) {
  require dropping.is_closed_up(), 0 <= end <= dropping.code.size
  claim dropping.new_address(end)
    == address_of(dropping.code, end) - bytes_dropped(dropping.code, dropping.stays, end)
  claim bytes_dropped(dropping.code, dropping.stays, end) >= 0

  if end > 0 { loses_bytes(dropping, end - 1) }
}

// The two images, and the analysis of the original.
spec data Pair { dropping: Dropping, original: List<u8>, remains: List<u8>, stacks: Stacks }

spec fn Pair.is_sound(self) -> Bool {
  is_image_of(@original, @dropping.code)
    and is_image_of(@remains, @dropping.smaller)
    and @remains.size <= @original.size <= 65_535
    and @dropping.is_closed_up()
    and @stacks.describes(@dropping.code)
    and every index, does_stay in @dropping.stays {
      if @stacks.is_reached(index) { does_stay }
    }
}

// The original, started at one of its instructions.
spec fn Pair.before(self, entry: Int) -> Program {
  Program { image: @original, start: address_of(@dropping.code, entry) }
}

// The remains image, started where that instruction has gone.
spec fn Pair.after(self, entry: Int) -> Program {
  Program { image: @remains, start: @dropping.new_address(entry) }
}

spec fn Pair.index(self, address: Int) -> Int { index_at(@dropping.code, address) }

spec fn Pair.moved(self, address: Int) -> u16 { u16.wrap(@dropping.new_address(@index(address))) }

// `below` is the original's return stack as a routine begins, with its return address on top.
spec fn Pair.moved_below(self, below: [u16]) -> [u16] {
  claim result.size == below.size
  decreases below.size

  address = below.last() else return []
  lower = @stacks.below(below[..below.size - 1], @index(address) - 1)
  @moved_below(lower) + below[lower.size..below.size - 1] + [@moved(address)]
}

spec fn Pair.below(self, state: State) -> [u16] {
  @stacks.below(state.saved, @index(state.address))
}

spec fn Pair.moved_state(self, state: State) -> State {
  below = @below(state)
  State {
    ..state,
    address: @moved(state.address),
    saved: @moved_below(below) + state.saved[below.size..],
  }
}

spec fn Pair.matches(self, state: State, remains: State) -> Bool {
  machine.are_alike(remains, state)
    and if state.status is :running { remains == @moved_state(state) }
}

proof fn keeps_steps(pair: Pair, entry: Int) {
  require pair.is_sound(), pair.stacks.is_entry(entry)
  claim machine.goes_in_step(pair.after(entry), pair.before(entry))

  prove every run: Run {
    machine.are_alike(
      state_after(pair.after(entry), run.inputs, run.steps),
      state_after(pair.before(entry), run.inputs, run.steps),
    )
  } by {
    follows_run(pair, entry, run.inputs, run.steps)
  }
}

proof fn follows_run(pair: Pair, entry: Int, inputs: [i16], steps: Int) {
  require pair.is_sound(), pair.stacks.is_entry(entry)
  claim pair.matches(
    state_after(pair.before(entry), inputs, steps),
    state_after(pair.after(entry), inputs, steps),
  )

  Dropping { code, stays, smaller } = pair.dropping
  if steps <= 0 {
    image.finds_index(code, entry)
  } else {
    follows_run(pair, entry, inputs, steps - 1)
    foresees_run(pair.before(entry), code, pair.stacks, entry, inputs, steps - 1)
    previous = state_after(pair.before(entry), inputs, steps - 1)
    if previous.status is :running { follows_step(pair, inputs, previous) }
  }
}

proof fn follows_step(pair: Pair, inputs: [i16], state: State) {
  require pair.is_sound(), state.status is :running, pair.stacks.foresees(pair.dropping.code, state)

  spec next = step(pair.original, inputs, state)
  spec moved = pair.moved_state(state)
  claim pair.matches(next, step(pair.remains, inputs, moved))

  Dropping { code, stays, smaller } = pair.dropping
  (index, below) = (pair.index(state.address), pair.below(state))
  (place, op, operand) = (place_of(stays, index), code[index].op, code[index].operand)
  prove stays[index] and place_of(stays, index + 1) == place + 1
  prove place < smaller.size and smaller[place].op == op
  image.addresses_rise(smaller, 0, place)
  image.addresses_rise(smaller, place, smaller.size)
  foresees_step(pair.original, code, pair.stacks, inputs, state)
  image.steps_at(pair.original, code, inputs, state, index)
  image.steps_at(pair.remains, smaller, inputs, moved, place)
  image.finds_index(code, index + 1)
  if op.has_target() { image.finds_index(code, operand) }
  if op is :call {
    prove pair.below(next) == next.saved
    prove pair.moved_below(next.saved) == moved.saved + [u16(address_of(smaller, place + 1))]
  } else if op is :ret {
    prove below == state.saved
    prove moved.saved == pair.moved_state(next).saved + [pair.moved(next.address)]
  } else {
    pasting.executes_alike(
      State { ..state, address: u16(address_of(code, index + 1)) },
      State { ..moved, address: u16(address_of(smaller, place + 1)) },
      (below, pair.moved_below(below)),
      op,
      if op.has_target() {
        (u16(address_of(code, operand)), u16(pair.dropping.new_address(operand)))
      } else {
        (operand, operand)
      },
      inputs,
    )

    prove step(pair.remains, inputs, moved).status == next.status
    if next.status is :running { prove pair.below(next) == below }
  }
}

proof fn drops_nothing_reached(pair: Pair, entry: Int, dropped: [Range<Addresses>]) {
  spec code = pair.dropping.code

  require pair.is_sound(), pair.stacks.is_entry(entry)
  require are_dropped(code, pair.dropping.stays, dropped, code.size)

  claim every range in dropped { machine.never_reaches(pair.before(entry), range) }

  prove every range in dropped { machine.never_reaches(pair.before(entry), range) } by {
    prove every index in 0..code.size {
      if not pair.dropping.stays[index] and is_range_of(code, index, range) {
        machine.never_reaches(pair.before(entry), range)
      }
    } by {
      prove every run: Run {
        state = state_after(pair.before(entry), run.inputs, run.steps)
        not (state.status is :running and range.has(state.address))
      } by {
        foresees_run(pair.before(entry), code, pair.stacks, entry, run.inputs, run.steps)
        at = pair.index(state_after(pair.before(entry), run.inputs, run.steps).address)

        // The cutter is at an instruction that stays, so it's wholly before this one, or after it.
        if at < index {
          image.addresses_rise(code, at, index)
        } else if at > index {
          image.addresses_rise(code, index + 1, at)
        }
      }
    }
  }
}
