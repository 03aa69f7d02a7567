// The cutter's instruction set.
//
// The cutter has a data stack, a return stack and 256 cells of memory, all of 16-bit numbers. An
// instruction is one byte of opcode and then its operand, low byte first. Firmware starts at 0.

pub const rom_size = 8192
pub const data_stack_size = 32
pub const return_stack_size = 8

// Every address has to fit in 16 bits, including the one after the last instruction.
pub const max_image_size = 65_535

// Every message, report and map writes an address this way.
pub inline fn format_address(address: Int) -> Text { "0x{address.hex(4)}" }

pub type Count = Int where 0 <= it <= 3

pub table Operand | size: Count {
  nothing         | 0
  byte            | 1
  word            | 2
  target          | 2
}

// `takes` and `leaves` count items on the data stack. `takes_stashed` and `leaves_stashed` count
// the numbers that a routine keeps on the return stack, above its own return address.
// Neither 0x00 nor 0xff is an opcode, so blank memory isn't mistaken for code.
pub table Op | opcode: u8 | operand: Operand | takes: Count | leaves: Count | takes_stashed: Count
    | leaves_stashed: Count {
  push_byte    | 0x01 | :byte    | 0 | 1 | 0 | 0
  push_word    | 0x02 | :word    | 0 | 1 | 0 | 0
  dup          | 0x03 | :nothing | 1 | 2 | 0 | 0
  drop         | 0x04 | :nothing | 1 | 0 | 0 | 0
  swap         | 0x05 | :nothing | 2 | 2 | 0 | 0
  over         | 0x06 | :nothing | 2 | 3 | 0 | 0
  load         | 0x07 | :byte    | 0 | 1 | 0 | 0
  store        | 0x08 | :byte    | 1 | 0 | 0 | 0
  add          | 0x10 | :nothing | 2 | 1 | 0 | 0
  subtract     | 0x11 | :nothing | 2 | 1 | 0 | 0
  multiply     | 0x12 | :nothing | 2 | 1 | 0 | 0
  percent      | 0x13 | :nothing | 2 | 1 | 0 | 0
  negate       | 0x14 | :nothing | 1 | 1 | 0 | 0
  less         | 0x15 | :nothing | 2 | 1 | 0 | 0
  equal        | 0x16 | :nothing | 2 | 1 | 0 | 0
  input        | 0x20 | :nothing | 0 | 1 | 0 | 0
  lower        | 0x21 | :nothing | 0 | 0 | 0 | 0
  raise        | 0x22 | :nothing | 0 | 0 | 0 | 0
  move         | 0x23 | :nothing | 2 | 0 | 0 | 0
  stash        | 0x30 | :nothing | 1 | 0 | 0 | 1
  unstash      | 0x31 | :nothing | 0 | 1 | 1 | 0
  peek         | 0x32 | :nothing | 0 | 1 | 1 | 1
  jump         | 0x40 | :target  | 0 | 0 | 0 | 0
  jump_if_zero | 0x41 | :target  | 1 | 0 | 0 | 0
  count_down   | 0x42 | :target  | 0 | 0 | 1 | 1
  call         | 0x43 | :target  | 0 | 0 | 0 | 0
  ret          | 0x44 | :nothing | 0 | 0 | 0 | 0
  halt         | 0x45 | :nothing | 0 | 0 | 0 | 0
}

const ops_by_opcode: List<Op?> =
  List.filled_by(256, byte => Op.all.first_where(op => op.opcode == byte))

pub fn Op.from_opcode(opcode: u8) -> Op? { ops_by_opcode[opcode] }

pub fn Op.size(self) -> Count { 1 + @operand.size }

const sizes_by_opcode: List<Count> = List.filled_by(256, byte => ops_by_opcode[byte]?.size() else 0)

// An instruction's size in one step, where the next instruction waits on it. It's 0 for no opcode.
pub inline fn size_for_opcode(opcode: u8) -> Count { sizes_by_opcode[opcode] }

// Whether it leaves the return stack alone, and always goes on to the next instruction. The table
// lists all of those first.
pub fn Op.is_plain(self) -> Bool { Int(self) < Int(Op.stash) }

// Whether the operand is a place in the code, as it is for a jump or a call.
pub fn Op.has_target(self) -> Bool { @operand is :target }

// Whether the operand is a place in the same routine.
pub fn Op.is_jump(self) -> Bool { self is :jump | :jump_if_zero | :count_down }

// A target is kept as the index of an instruction, and becomes an address only in an image. So
// decoded code has no way to point into the middle of an instruction.
pub data Instruction { op: Op, operand: u16 = 0 }

// This holds of all decoded code.
pub fn has_targets_inside(code: [Instruction]) -> Bool {
  code.all(instruction => not instruction.op.has_target() or instruction.operand < code.size)
}

test "each op has an opcode of its own" {
  op = each(Op.all)
  expect Op.from_opcode(op.opcode) == op
}

expect Op.from_opcode(0x00) is none and Op.from_opcode(0xff) is none

test "the shortcuts agree with the table" {
  op = each(Op.all)
  expect size_for_opcode(op.opcode) == op.size()
  uses_stash = op.takes_stashed + op.leaves_stashed > 0
  expect op.is_plain() == not (uses_stash or op.has_target() or op is :ret | :halt)
}

// The claims and the code share the table, so a wrong opcode would get past every proof.
test "the opcodes and their sizes are those that README.md gives" {
  listed = Op.all.map(op => "{op.opcode.hex(2)}:{op.name}:{op.size()}")
  expect listed
    == """
      01:push_byte:2 02:push_word:3 03:dup:1 04:drop:1 05:swap:1 06:over:1 07:load:2 08:store:2
      10:add:1 11:subtract:1 12:multiply:1 13:percent:1 14:negate:1 15:less:1 16:equal:1
      20:input:1 21:lower:1 22:raise:1 23:move:1 30:stash:1 31:unstash:1 32:peek:1
      40:jump:3 41:jump_if_zero:3 42:count_down:3 43:call:3 44:ret:1 45:halt:1
      """.words()
      .map(word => "{word}")
}
