// What makes a tape sound, and why reading, filling and pinning it keep every target.
part of tape

// This is 0 if no jump in the list is at that slot.
spec fn target_of(jumps: [Jump], slot: Int) -> Int {
  opaque

  jumps.first_where(jump => jump.slot == slot)?.target else 0
}

spec fn is_listed(jumps: [Jump], slot: Int) -> Bool {
  any jump in jumps { jump.slot == slot }
}

spec fn are_in_order(jumps: [Jump]) -> Bool {
  every later in 0..jumps.size {
    every earlier in 0..later { jumps[earlier].slot < jumps[later].slot }
  }
}

proof fn finds_targets(jumps: [Jump]) {
  require are_in_order(jumps)
  claim every jump in jumps { target_of(jumps, jump.slot) == jump.target }
}

spec fn op_of(token: u32) -> Op? {
  opaque

  claim if token == gap or opcode_of(token) == pinned_opcode { result is none }
  claim if result is some(op) { op.opcode == opcode_of(token) }

  Op.from_opcode(opcode_of(token))
}

// All that a token refers to is there.
spec fn Tape.is_resolved(self, slot: Int) -> Bool {
  token = @tokens.get(slot) else return false
  op = op_of(token) else return token == gap or token & 0xffff < @pinned.size
  if op is :call {
    token & 0xffff < @routine_starts.size
  } else if op.is_jump() {
    is_listed(@jumps, slot)
  } else {
    true
  }
}

spec fn Tape.is_sound_at(self, slot: Int) -> Bool {
  @is_resolved(slot) and is_sized(@blocks, slot, @at(slot))
}

// The blocks have the instruction's size, and its target is an instruction, and not a gap.
spec fn is_sized(blocks: [Block], slot: Int, held: Placed?) -> Bool {
  placed = held else return size_at(blocks, slot) == 0
  size_at(blocks, slot) == placed.op.size()
    and (not placed.op.has_target() or size_at(blocks, placed.operand) > 0)
}

// Unless the jump has been pinned, its token says how many instructions it goes.
spec fn Tape.is_measured(self, jump: Jump) -> Bool {
  if jump.slot >= @width() { return false }
  token = @tokens[jump.slot]
  op = op_of(token) else return token != gap
  op.is_jump() and token & 0xffff == distance(@blocks, jump)
}

spec fn distance(blocks: [Block], jump: Jump) -> Int {
  (instructions_before(blocks, jump.target) - instructions_before(blocks, jump.slot)).floor_mod(
    65_536
  )
}

spec fn Tape.has_true_blocks(self) -> Bool {
  @width() >= 0
    and @blocks.size == @width() / 64 + 1
    and are_counted(@blocks)
    and every slot in @width()..64 * @blocks.size { size_at(@blocks, slot) == 0 }
}

// Each instruction that's in one of the first `end` slots is in `code`, in order.
spec fn Tape.is_listed_in(self, code: [Instruction], end: Int) -> Bool {
  code.size == instructions_before(@blocks, end) and every slot in 0..end {
    if @at(slot) is some(placed) {
      code.get(instructions_before(@blocks, slot)) is some(instruction)
        and @is_written_as(placed, instruction)
    }
  }
}

spec fn Tape.is_written_as(self, placed: Placed, instruction: Instruction) -> Bool {
  instruction.op == placed.op
    and instruction.operand
      == if placed.op.has_target() {
        instructions_before(@blocks, placed.operand)
      } else {
        placed.operand
      }
}

proof fn skips_gaps(blocks: [Block], start: Int, end: Int) {
  require 0 <= start <= end, every slot in start..end { size_at(blocks, slot) == 0 }
  claim instructions_before(blocks, end) == instructions_before(blocks, start)
  claim bytes_before(blocks, end) == bytes_before(blocks, start)
  decreases end - start

  if start < end { skips_gaps(blocks, start, end - 1) }
}

proof fn lists_gaps(tape: Tape, code: [Instruction], start: Int, end: Int) {
  require tape.is_sound(), tape.is_listed_in(code, start)
  require 0 <= start <= end, every slot in start..end { size_at(tape.blocks, slot) == 0 }
  claim tape.is_listed_in(code, end)
}

// The token has this op and operand, as it should if the op has no target.
spec fn is_plain_token(token: u32, instruction: Instruction) -> Bool {
  op_of(token) == instruction.op and plain_operand(instruction.op, token) == instruction.operand
}

spec fn has_small_operand(instruction: Instruction) -> Bool {
  instruction.op.operand is not :byte or instruction.operand <= 255
}

spec fn has_sizes_of(blocks: [Block], code: [Instruction], end: Int) -> Bool {
  every slot in 0..64 * blocks.size {
    size_at(blocks, slot) == if slot < min(end, code.size) { code[slot].op.size() } else { 0 }
  }
}

proof fn adds_sizes(blocks: [Block], code: [Instruction], end: Int) {
  require has_sizes_of(blocks, code, code.size), 0 <= end <= code.size <= 64 * blocks.size
  claim instructions_before(blocks, end) == end
  claim bytes_before(blocks, end) == code[..end].sum(instruction => instruction.op.size())

  if end > 0 { adds_sizes(blocks, code, end - 1) }
}

proof fn keeps_sizes(earlier: [Block], blocks: [Block]) {
  require blocks.size == earlier.size
  require every number, block in blocks {
    block == Block { ..earlier[number], before: block.before }
  }

  claim every slot in 0..64 * blocks.size { size_at(blocks, slot) == size_at(earlier, slot) }
  claim if are_totaled(earlier) { are_totaled(blocks) }
}

spec fn are_rising(slots: [u16], end: Int) -> Bool {
  every later in 0..slots.size {
    slots[later] < end and every earlier in 0..later { slots[earlier] < slots[later] }
  }
}

// The slot has its final token, on a tape that's being filled.
spec fn Tape.is_filled_at(self, code: [Instruction], slot: Int) -> Bool {
  Instruction { op, operand } = code.get(slot) else return false
  token = @tokens.get(slot) else return false
  if op_of(token) is none {
    return token != gap and @pinned.get(token & 0xffff) == Pinned { op, operand }
  }

  op_of(token) == op
    and if op is :call {
      @routine_starts.get(token & 0xffff) == u32(operand)
    } else if op.is_jump() {
      @jumps.has(Jump { slot: u32.wrap(slot), target: operand })
    } else {
      plain_operand(op, token) == operand
    }
}

spec fn Tape.has_first_jumps(self, end: Int) -> Bool {
  are_in_order(@jumps) and every jump in @jumps {
    jump.slot < min(end, @width())
      and op_of(@tokens[jump.slot]) is some(op)
      and op.is_jump()
      and @tokens[jump.slot] & 0xffff == (Int(jump.target) - jump.slot).floor_mod(65_536)
  }
}

proof fn is_sound_when_filled(tape: Tape, code: [Instruction]) {
  require is_decoded(code), tape.width() == code.size, tape.blocks.size == code.size / 64 + 1
  require are_totaled(tape.blocks), are_added_up(tape.blocks, tape.blocks.size)
  require has_sizes_of(tape.blocks, code, code.size), tape.has_first_jumps(code.size)
  require every slot in 0..code.size { tape.is_filled_at(code, slot) }
  claim tape.holds(code) and tape.is_sound()

  prove every slot in 0..=code.size { instructions_before(tape.blocks, slot) == slot }

  adds_sizes(tape.blocks, code, code.size)
  skips_gaps(tape.blocks, code.size, 64 * tape.blocks.size)
  prove tape.has_true_blocks()
}

spec fn are_plain_tokens(tokens: [u32], code: [Instruction], start: Int, end: Int) -> Bool {
  0 <= start and end <= min(tokens.size, code.size) and every slot in start..end {
    if has_small_operand(code[slot]) { is_plain_token(tokens[slot], code[slot]) }
  }
}

spec fn has_unplain(slots: [u16], code: [Instruction], end: Int) -> Bool {
  end <= min(code.size, 65_536)
    and every slot in 0..end { code[slot].op.is_plain() or slots.has(u16(slot)) }
}

spec fn Tape.has_written(self, empty: Tape, code: [Instruction], end: Int) -> Bool {
  @tokens.size == empty.tokens.size
    and @blocks.size == empty.blocks.size
    and are_plain_tokens(@tokens, code, 0, end)
    and has_sizes_of(@blocks, code, end)
    and every block in @blocks { block.is_totaled() and block.before == 0 }
}

spec fn Tape.has_routines_for(self, code: [Instruction], slots: [u16]) -> Bool {
  (every later in 0..@routine_starts.size {
    every earlier in 0..later { @routine_starts[earlier] < @routine_starts[later] }
  })
    and every slot in slots {
      slot < code.size and (code[slot].op is not :call or @routine_starts.has(code[slot].operand))
    }
}

spec fn Tape.is_filled(self, code: [Instruction], end: Int) -> Bool {
  end <= code.size and every slot in 0..end {
    if has_small_operand(code[slot]) { @is_filled_at(code, slot) }
  }
}
