// Converts between an image's bytes and its instructions.
import ./instructions { Instruction, Op, max_image_size }
import ./malformed { Malformed }

pub fn decode(bytes: [u8]) -> List<Instruction> fails Malformed {
  if bytes.is_empty() { fail Malformed { address: 0, problem: :empty } }
  if bytes.size > max_image_size {
    fail Malformed { address: max_image_size, problem: :too_large }
  }

  var code = List<Instruction>(), address = 0
  var index_at = List<u16?>.filled(bytes.size, none)
  while address < bytes.size {
    instruction = read_instruction(bytes, address)
    index_at[address] = u16(code.size)
    code.push(instruction)
    address += instruction.op.size()
  }

  address = 0
  for edit instruction in code {
    if instruction.op.has_target() {
      if instruction.operand >= bytes.size { fail Malformed { address, problem: :target_outside } }
      instruction.operand = index_at[instruction.operand]
        else fail Malformed { address, problem: :target_misaligned }
    }

    address += instruction.op.size()
  }

  code
}

// Reads the instruction at an address. If it has a target, that's still an address.
fn read_instruction(bytes: [u8], address: Size) -> Instruction fails Malformed {
  require address < bytes.size

  op = Op.from_opcode(bytes[address]) else fail Malformed { address, problem: :unknown_opcode }
  if address + op.size() > bytes.size { fail Malformed { address, problem: :truncated } }
  operand: u16 = match op.operand {
    :nothing => 0
    :byte => bytes[address + 1]
    :word | :target => bytes.load_le16(address + 1)
  }

  Instruction { op, operand }
}

pub fn encode(code: [Instruction]) -> List<u8> {
  starts = addresses(code)
  var bytes = List<u8>()
  for instruction in code {
    bytes.push(instruction.op.opcode)
    match instruction.op.operand {
      :nothing => {}
      :byte => bytes.push(u8(instruction.operand))
      :word => bytes.put_le16(instruction.operand)
      :target => bytes.put_le16(u16(starts[instruction.operand]))
    }
  }

  bytes
}

// Returns the address of each instruction, and then the size of the image.
pub fn addresses(code: [Instruction]) -> List<Int> {
  var starts: List<Int> = [0], address = 0
  for instruction in code {
    address += instruction.op.size()
    starts.push(address)
  }

  starts
}
