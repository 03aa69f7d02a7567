// Ties the cutter, which reads bytes at addresses, to decoded code.
part of image

// Where an instruction starts. One past the last, that's the size of the image.
pub spec fn address_of(code: [Instruction], index: Int) -> Int {
  opaque

  if 0 <= index <= code.size { size_of(code[..index]) } else { -1 }
}

// The index of the instruction that has the byte at this address.
pub spec fn index_at(code: [Instruction], address: Int) -> Int {
  opaque

  claim 0 <= result <= code.size

  if code.size == 0 or size_of(code) <= address { return code.size }
  index_at(code[..code.size - 1], address)
}

pub proof fn finds_index(code: [Instruction], index: Int) {
  require 0 <= index <= code.size
  claim index_at(code, address_of(code, index)) == index

  if index < code.size { finds_index(code[..code.size - 1], index) }
}

pub proof fn addresses_rise(code: [Instruction], index: Int, later: Int) {
  require 0 <= index <= later <= code.size
  claim address_of(code, index) + later - index <= address_of(code, later)
  decreases later - index

  if index < later { addresses_rise(code, index, later - 1) }
}

pub proof fn steps_as_written(bytes: [u8], inputs: [i16], state: State, op: Op, operand: u16) {
  require state.status is :running, bytes.size <= 65_535
  require is_written_at(bytes, state.address, op, operand)
  claim machine.step(bytes, inputs, state) == machine.execute(
    State { ..state, address: u16(state.address + op.size()) },
    op,
    operand,
    inputs,
  )
}

pub proof fn steps_at(bytes: [u8], code: [Instruction], inputs: [i16], state: State, index: Int) {
  require is_image_of(bytes, code), bytes.size <= 65_535, 0 <= index < code.size
  require state.status is :running, state.address == address_of(code, index)

  spec op = code[index].op
  spec operand = if op.has_target() {
    address_of(code, code[index].operand)
  } else {
    Int(code[index].operand)
  }

  spec next = address_of(code, index + 1)
  claim 0 <= operand <= 65_535 and 0 <= next <= 65_535
  claim machine.step(bytes, inputs, state)
    == machine.execute(State { ..state, address: u16(next) }, op, u16(operand), inputs)

  steps_as_written(bytes, inputs, state, op, u16(operand))
}
