// What it means for shrunken code to paste back to its original. This is for claims, and none of it
// is built. The audit is proved to establish it, and it's proved to keep the blade's movements.
import ./flow { Kept }
import ./image { address_of, index_at, is_image_of, is_written_at }
import ./instructions { Instruction, Op }
import ./machine { Program, Run, Span, State, state_after, step }
import ./marks { Addresses, Range }
import ./stacks { Stacks, foresees_run, foresees_step, stays_in_kept_call }

part proofs/pasting, proofs/timing

// The instructions from `first_added` on are the added subroutines.
pub spec data Pasting { original: List<u8>, code: List<Instruction>, first_added: Int }

// The body at `entry`, pasted at the address `start` inside `nesting` added calls.
pub spec data Body { entry: Int, start: Int, nesting: Int }

// All the code before the added subroutines counts as one body.
pub spec fn outermost() -> Body { Body { entry: 0, start: 0, nesting: 0 } }

pub spec fn Pasting.gives_original(self) -> Bool {
  @fits(outermost()) and @place(outermost(), @first_added) == @original.size <= 65_535
}

// The body isn't empty, and the original has all of it, with other bodies in place of its added
// calls.
pub spec fn Pasting.fits(self, body: Body) -> Bool {
  decreases 9 - body.nesting

  if not 0 <= body.nesting <= 8 { return false }
  end = @end(body)
  0 <= body.entry < end <= @code.size - Int(body.nesting > 0) and every index in body.entry..end {
    if @is_added_call(index) { @fits(@inner(body, index)) } else { @is_copied(body, index) }
  }
}

// The original has the instruction in its place. A jump stays in its own copy of the body.
pub spec fn Pasting.is_copied(self, body: Body, index: Int) -> Bool {
  Instruction { op, operand } = @code.get(index) else return false
  is_written_at(@original, @place(body, index), op, @written_operand(body, op, operand))
    and (not op.is_jump() or body.entry <= operand <= @end(body))
}

pub spec fn Pasting.written_operand(self, body: Body, op: Op, operand: Int) -> Int {
  if op.has_target() {
    @place(if op is :call { outermost() } else { body }, operand)
  } else {
    operand
  }
}

pub spec fn Pasting.is_added_call(self, index: Int) -> Bool {
  @code.get(index) is some(call) and call.op is :call and call.operand >= @first_added
}

// The body that's pasted over an added call.
pub spec fn Pasting.inner(self, body: Body, call: Int) -> Body {
  entry = @code.get(call)?.operand else 0
  Body { entry, start: @place(body, call), nesting: body.nesting + 1 }
}

pub spec fn Pasting.end(self, body: Body) -> Int {
  if body.nesting == 0 { @first_added } else { next_return(@code, body.entry) }
}

// The address in the original of one of a body's instructions, or of its end.
pub spec fn Pasting.place(self, body: Body, index: Int) -> Int {
  body.start + @pasted_size(body.entry, index, body.nesting)
}

pub spec fn Pasting.pasted_size(self, entry: Int, end: Int, nesting: Int) -> Int {
  claim result >= 0
  decreases (9 - nesting, end - entry)

  if end <= entry or nesting > 8 { return 0 }
  Instruction { op, operand } = @code.get(end - 1) else return 0
  @pasted_size(entry, end - 1, nesting)
    + if @is_added_call(end - 1) {
      @pasted_size(operand, next_return(@code, operand), nesting + 1)
    } else {
      op.size()
    }
}

// This is the end of the code if there's no return.
pub spec fn next_return(code: [Instruction], entry: Int) -> Int {
  claim entry <= result <= max(entry, code.size)
  claim if 0 <= entry and result < code.size { code[result].op is :ret }
  claim every index in entry..result { 0 <= index and code[index].op is not :ret }
  decreases code.size - entry

  instruction = code.get(entry) else return entry
  if instruction.op is :ret { entry } else { next_return(code, entry + 1) }
}
