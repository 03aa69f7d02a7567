// Converts between an image's bytes and its instructions.
import ./instructions { Instruction, Op, has_targets_inside, max_image_size, size_for_opcode }
import ./machine { State }
import ./malformed { Malformed }

part proofs/image

// The instructions lie end to end and fill the image, and each jump or call holds the address at
// which its target starts.
pub spec fn is_image_of(bytes: [u8], code: [Instruction]) -> Bool {
  bytes.size == size_of(code) and every index, instruction in code {
    is_written_at(bytes, size_of(code[..index]), instruction.op, written_operand(code, instruction))
      and (not instruction.op.has_target() or instruction.operand < code.size)
  }
}

spec fn size_of(code: [Instruction]) -> Int { code.sum(instruction => instruction.op.size()) }

spec fn written_operand(code: [Instruction], instruction: Instruction) -> Int {
  if instruction.op.has_target() and instruction.operand < code.size {
    size_of(code[..instruction.operand])
  } else {
    instruction.operand
  }
}

pub spec fn is_written_at(bytes: [u8], address: Int, op: Op, operand: Int) -> Bool {
  0 <= address
    and address + op.size() <= bytes.size
    and bytes[address] == op.opcode
    and match op.operand {
      :nothing => true
      :byte => bytes[address + 1] == operand
      :word | :target => bytes[address + 1] + 256 * bytes[address + 2] == operand
    }
}

pub fn decode(bytes: [u8]) -> List<Instruction> fails Malformed {
  claim never panics
  claim if succeeds { is_image_of(bytes, result) and bytes.size <= 65_535 }

  if bytes.is_empty() { fail Malformed { address: 0, problem: :empty } }
  if bytes.size > max_image_size {
    fail Malformed { address: max_image_size, problem: :too_large }
  }

  var code = List<Instruction>(), address = 0
  code.reserve_exact(bytes.size)

  // This has one more than the index of the instruction that starts at each address, or else 0.
  var numbers = List.filled(bytes.size, u16(0))
  while address < bytes.size {
    invariant address == size_of(code) and code.size <= address <= bytes.size
    invariant every index, each in code {
      is_written_at(bytes, size_of(code[..index]), each.op, each.operand)
    }

    invariant every at, number in numbers {
      if number > 0 { number <= code.size and size_of(code[..number - 1]) == at }
    }

    code.push(read_instruction(bytes, address))
    numbers[address] = u16(code.size)
    address += size_for_opcode(bytes[address])
  }

  // Now that every start is known, the targets can become indexes.
  spec raw = code
  address = 0
  for index in 0..code.size {
    invariant every at in 0..index {
      written_operand(raw, code[at]) == raw[at].operand
        and (not code[at].op.has_target() or code[at].operand < code.size)
    }

    edit instruction = code[index]
    if instruction.op.has_target() {
      if instruction.operand >= bytes.size { fail Malformed { address, problem: :target_outside } }
      number = numbers[instruction.operand]
      if number == 0 { fail Malformed { address, problem: :target_misaligned } }
      instruction.operand = number - 1
    }

    address += instruction.op.size()
  }

  // Only operands changed, so no instruction moved.
  prove every count in 0..=code.size { size_of(code[..count]) == size_of(raw[..count]) }

  code
}

// Reads the instruction at an address. If it has a target, that's still an address.
inline fn read_instruction(bytes: [u8], address: Size) -> Instruction fails Malformed {
  require address < bytes.size
  claim if succeeds { is_written_at(bytes, address, result.op, result.operand) }
  claim if succeeds { result.op.size() == size_for_opcode(bytes[address]) }

  op = Op.from_opcode(bytes[address]) else fail Malformed { address, problem: :unknown_opcode }
  size = size_for_opcode(bytes[address])
  if address + size > bytes.size { fail Malformed { address, problem: :truncated } }

  // A byte that the operand doesn't have is read from within the instruction and ignored, which
  // spares a branch that's hard to predict.
  low = Int(bytes[address + Int(size > 1)]) * Int(size > 1)
  high = Int(bytes[address + size - 1]) * Int(size > 2)
  Instruction { op, operand: u16(low + 256 * high) }
}

// The code has to fit in `max_image_size` bytes, and each operand in its width.
pub fn encode(code: [Instruction]) -> List<u8> {
  require has_targets_inside(code)
  claim is_image_of(result, code)

  starts = addresses(code)
  var bytes = List<u8>()
  bytes.reserve_exact(starts[code.size])
  for index, instruction in code {
    invariant bytes.size == size_of(code[..index])
    invariant every at in 0..index {
      is_written_at(bytes, size_of(code[..at]), code[at].op, written_operand(code, code[at]))
    }

    bytes.push(instruction.op.opcode)
    match instruction.op.operand {
      :nothing => {}
      :byte => bytes.push(u8(instruction.operand))
      :word => bytes.put_le16(instruction.operand)
      :target => bytes.put_le16(u16(starts[instruction.operand]))
    }
  }

  bytes
}

// Returns the address of each instruction, and then the size of the image.
pub fn addresses(code: [Instruction]) -> List<Int> {
  claim result.size == code.size + 1
  claim every index, address in result { address == size_of(code[..index]) }

  var starts: List<Int> = [0], address = 0
  starts.reserve_exact(code.size)
  for instruction in code {
    address += instruction.op.size()
    starts.push(address)
  }

  starts
}
