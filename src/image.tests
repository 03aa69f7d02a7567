test "targets are addresses in an image, and indexes once decoded" {
  bytes: List<u8> = [0x02, 0x34, 0x12, 0x01, 0xfe, 0x41, 0x03, 0x00, 0x45]
  code: List<Instruction> = [
    Instruction { op: :push_word, operand: 0x1234 },
    Instruction { op: :push_byte, operand: 0xfe },
    Instruction { op: :jump_if_zero, operand: 1 },
    Instruction { op: :halt },
  ]
  expect decode(bytes) == code
  expect encode(code) == bytes
  expect addresses(code) == [0, 3, 5, 8, 9]
}

test "bytes that aren't instructions are refused, with the address" {
  expect decode([]) fails Malformed { address: 0, problem: :empty }
  expect decode([0x21, 0xff]) fails Malformed { address: 1, problem: :unknown_opcode }
  expect decode([0x21, 0x01]) fails Malformed { address: 1, problem: :truncated }
  expect decode([0x21, 0x40, 0x00]) fails Malformed { address: 1, problem: :truncated }
  expect decode([0x21, 0x40, 0x04, 0x00]) fails Malformed { address: 1, problem: :target_outside }
  expect decode([0x21, 0x43, 0x02, 0x00]) fails Malformed {
    address: 1,
    problem: :target_misaligned,
  }
}

test "an image may fill the address space, and no more" {
  expect decode(List.filled(65_535, u8(0x45))).size == 65_535
  expect decode(List.filled(65_536, u8(0x45))) fails Malformed { problem: :too_large, .. }
}

test "any code reads back as it was written" (drawn: List<(Op, u16)>) {
  if drawn.is_empty() { return }
  code = drawn.map(((op, number)) => {
    choices = match op.operand {
      :nothing => 1
      :byte => 256
      :word => 65_536
      :target => drawn.size
    }

    Instruction { op, operand: u16(Int(number) % choices) }
  })

  expect decode(encode(code)) == code
}
