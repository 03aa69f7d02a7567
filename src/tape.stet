// Holds the code while it's being shrunk, in slots that never move.
//
// A call takes the first slot of the copy that it replaces, and the copy's other slots become gaps.
// The subroutine is added at the end, with whatever gaps the run had. So what's known about a slot
// stays true from round to round. And since every call to one subroutine has as many gaps after it,
// two runs are the same exactly when their slots are.
import masks
import sorted/numbers
import ./instructions { Instruction, Op, size_for_opcode }

part proofs/counts

// A token has an opcode in its third byte, and below it, what tells two such instructions apart: an
// operand, how many instructions a jump goes, or the rank of a call's routine. Tokens are equal
// if one instruction could stand for the other in a subroutine.
pub const gap: u32 = 0

// An instruction that can't move is pinned. It has a token of its own, which matches nothing.
const pinned_opcode: u32 = 0xff

// The tokens end with this, and then enough gaps for a whole vector to be read from any slot.
const end_mark: u32 = 1
pub const padding = 16

// A tape starts with under 2^16 slots, and none can be copied into more than eight nested
// subroutines.
pub type Slot = Int where 0 <= it < 1 << 20

// A run of `width` slots, and the places where a call is to replace it. Those are in order, and
// don't overlap.
pub data Choice { starts: List<u32>, width: Int, saving: Int }

// Each copy gives way to a call, and the subroutine costs one more copy and a return.
pub inline fn saving(copies: Int, run_size: Int) -> Int {
  copies * (run_size - Op.call.size()) - run_size - Op.ret.size()
}

pub data Jump { slot: u32, target: u32 }

// The sizes of the instructions in 64 slots, as two bits each. `within` and `before` count the
// instructions in their upper halves, and the bytes in their lower, so that one sum adds up both.
type Block { ones: u64 = 0, twos: u64 = 0, within: u32 = 0, before: u32 = 0 }

// `operand` is a slot if the instruction has a target.
type Pinned { op: Op, operand: u32 }

pub type Tape {
  pub readonly tokens: List<u32>,
  pub readonly jumps: List<Jump>,  // These are in order, and have every jump that isn't pinned.
  entries: List<u32>,              // where each routine that's called starts, by its rank
  pinned: List<Pinned> = [],
  blocks: List<Block> = [],
}

// Returns, halts and unreachable instructions start out pinned.
pub simd fn Tape.new(code: [Instruction], is_reachable: fn(Int) -> Bool) -> Tape {
  require code.size <= u16.max_value()

  var tape = Tape { tokens: room_for_slots(code.size), jumps: [], entries: [] }
  tape.tokens.grow_to(code.size, gap)
  tape.close()

  var others = List<u16>()
  for first in 0..code.size by 64 {
    end = min(first + 64, code.size)
    edit block = tape.blocks[first / 64]
    var is_other = write_plainly(code[first..end], edit tape.tokens[first..end], edit block)
    for slot in first..end {
      is_other |= u64(Int(not is_reachable(slot))) << ((slot - first) & 63)
    }

    while is_other != 0 {
      others.push(u16(first + is_other.trailing_zeros()))
      is_other &= is_other - 1
    }
  }

  tape.add_up_blocks(0)
  for slot in others {
    if code[slot].op is :call { tape.entries.push(code[slot].operand) }
  }

  numbers.sort_u32s(edit tape.entries)
  tape.entries.dedup()
  for slot in others {
    Instruction { op, operand } = code[slot]
    if op is :ret | :halt or not is_reachable(slot) {
      tape.tokens[slot] = tape.new_pin(op, operand)
    } else if op is :call {
      tape.tokens[slot] = token_for(op, u16(tape.entries.partition_point(entry => entry < operand)))
    } else if op.is_jump() {
      tape.jumps.push(Jump { slot, target: operand })
      tape.tokens[slot] = token_for(op, operand -% slot)
    }
  }

  tape
}

// Gives a block of instructions the tokens that they have if they're plain, and returns a bit for
// each that isn't.
inline fn write_plainly(code: [Instruction], edit tokens: [u32], edit block: Block) -> u64 {
  require tokens.size == code.size <= 64

  var ones: u64 = 0, twos: u64 = 0, others: u64 = 0
  for at in reverse 0..code.size {
    Instruction { op, operand } = code[at]
    size = u64(size_for_opcode(op.opcode))
    tokens[at] = (u32(op.opcode) << 16) | (u32(operand) << (8 * Int(size == 2)))
    (ones, twos) = ((ones <<% 1) | (size & 1), (twos <<% 1) | (size >> 1))
    others = (others <<% 1) | u64(Int(not op.is_plain()))
  }

  block = Block { ones, twos }
  block.within = block.totals(u64.max_value())
  others
}

// Returns an empty list that won't usually have to move as subroutines are added. Room that's never
// used costs no memory.
pub fn room_for_slots<T>(size: Size) -> List<T> {
  var list = List<T>()
  list.reserve_exact(size + size / 2 + 64)
  list
}

pub inline fn Tape.width(self) -> Int { @tokens.size - 1 - padding }

// How many bytes the slots from `start` up to `end` come to.
pub inline fn Tape.size_of(self, start: Int, end: Int) -> Int {
  Int(@address(end)) - @address(start)
}

// How many instructions there are from `start` up to `end`.
pub inline fn Tape.length_of(self, start: Int, end: Int) -> Int { Int(@index(end)) - @index(start) }

inline fn Tape.address(self, slot: Int) -> u32 {
  claim if are_counted(@blocks) { result == bytes_before(@blocks, slot) } by {
    unpacks(@blocks, slot)
  }

  Block { ones, twos, before, .. } = @blocks[slot >> 6]
  mask = (u64(1) << (slot & 63)) - 1
  (before & 0xffff) + u32((ones & mask).count_ones() + 2 * (twos & mask).count_ones())
}

inline fn Tape.index(self, slot: Int) -> u32 {
  claim if are_counted(@blocks) { result == instructions_before(@blocks, slot) } by {
    unpacks(@blocks, slot)
  }

  Block { ones, twos, before, .. } = @blocks[slot >> 6]
  (before >> 16) + u32(((ones | twos) & ((u64(1) << (slot & 63)) - 1)).count_ones())
}

// The slot of the instruction before, if there is one.
pub inline fn Tape.used_before(self, slot: Slot) -> Slot? {
  var number = slot >> 6, mask = (u64(1) << (slot & 63)) - 1
  while number >= 0 {
    used = (@blocks[number].ones | @blocks[number].twos) & mask
    if used != 0 { return 64 * number + used.bit_width() - 1 }
    (number, mask) = (number - 1, u64.max_value())
  }

  none
}

// Returns none for a gap or a pinned instruction.
pub inline fn Tape.movable_op(self, slot: Int) -> Op? { Op.from_opcode(opcode_of(@tokens[slot])) }

pub inline fn opcode_of(token: u32) -> u8 { u8((token >> 16) & 0xff) }

pub inline fn is_jump(token: u32) -> Bool {
  Op.jump.opcode <= opcode_of(token) <= Op.count_down.opcode
}

pub inline fn Tape.has_jump(self, slot: Int) -> Bool { is_jump(@tokens[slot]) }

// Where the call in a slot goes.
pub fn Tape.callee(self, slot: Int) -> Int { @entries[@tokens[slot] & 0xffff] }

pub fn Tape.pin(edit self, slot: Int) {
  op = @movable_op(slot) else panic("an instruction is only pinned once")
  operand = if op is :call {
    u32(@callee(slot))
  } else if op.is_jump() {
    @jumps[@jumps.partition_point(jump => jump.slot < slot)].target
  } else {
    plain_operand(op, @tokens[slot])
  }

  @tokens[slot] = @new_pin(op, operand)
}

// Puts a call in place of each copy, and the new subroutine at the end. Returns the other jumps
// whose tokens have changed, in order.
pub simd fn Tape.outline(edit self, choice: Choice) -> List<u32> {
  (first, width, entry) = (Int(choice.starts[0]), choice.width, @width())
  @tokens.grow_by(width + 1, gap)
  @tokens.copy_items(first, entry, width)
  @tokens[entry + width] = @new_pin(:ret, 0)
  @tokens.truncate(entry + width + 1)
  @close()
  for slot in entry..entry + width {
    if @movable_op(slot) is some(op) { @set_size(slot, op.size()) }
  }

  @set_size(entry + width, Op.ret.size())

  call = token_for(:call, u16(@entries.size))
  @entries.push(u32(entry))
  for start in choice.starts {
    @tokens[start..start + width].fill(gap)
    @clear_sizes(start, start + width)
    @tokens[start] = call
    @set_size(start, Op.call.size())
  }

  @add_up_blocks(first / 64)
  @repair_jumps(choice, u32(entry - first))
}

pub simd fn Tape.code(self) -> List<Instruction> {
  var code = List<Instruction>()
  code.reserve_exact(@index(@width()))
  for number, block in @blocks {
    var used = block.ones | block.twos
    while used != 0 {
      code.push(@instruction(64 * number + masks.first_set_bit(used), code.size))
      used = masks.clear_first_set_bit(used)
    }
  }

  code
}

inline fn Tape.instruction(self, slot: Int, index: Int) -> Instruction {
  token = @tokens[slot]
  op = @movable_op(slot) else {
    Pinned { op: pinned_op, operand } = @pinned[token & 0xffff]
    index_or_number = if pinned_op.has_target() { @index(operand) } else { operand }
    return Instruction { op: pinned_op, operand: u16(index_or_number) }
  }

  operand = if op is :call {
    u16(@index(@callee(slot)))
  } else if op.is_jump() {
    u16(index) +% u16.wrap(token)
  } else {
    u16(plain_operand(op, token))
  }

  Instruction { op, operand }
}

// The first copy's jumps move to the subroutine, `shift` slots on. A jump over a copy gets shorter.
simd fn Tape.repair_jumps(edit self, choice: Choice, shift: u32) -> List<u32> {
  var shortened = List<u32>(), kept = 0, passed = 0
  var last_start = -1, next_start = Int(choice.starts[0])
  old_count = @jumps.size
  for number in 0..old_count {
    Jump { slot, target } = @jumps[number]
    while next_start <= slot - choice.width {
      passed += 1
      last_start = next_start
      next_start = if passed < choice.starts.size { choice.starts[passed] } else { Int.max_value() }
    }

    if next_start <= slot {
      if passed == 0 {
        @jumps.push(Jump { slot: slot + shift, target: target + shift })
      }

      continue
    }

    if next_start < target or last_start >= target {
      op = @movable_op(slot) else continue
      @tokens[slot] = token_for(op, u16(@index(target)) -% u16(@index(slot)))
      shortened.push(slot)
    }

    @jumps[kept] = Jump { slot, target }
    kept += 1
  }

  @jumps.remove_range(kept, old_count)
  shortened
}

inline fn token_for(op: Op, detail: u16) -> u32 { (u32(op.opcode) << 16) | detail }

// An operand of one byte is kept next to the opcode.
inline fn plain_operand(op: Op, token: u32) -> u32 {
  (token & 0xffff) >> (8 * Int(op.operand is :byte))
}

fn Tape.new_pin(edit self, op: Op, operand: u32) -> u32 {
  @pinned.push(Pinned { op, operand })
  (pinned_opcode << 16) | u16(@pinned.size - 1)
}

fn Tape.close(edit self) {
  @blocks.grow_to(@tokens.size / 64 + 1, Block {})
  @tokens.push(end_mark)
  @tokens.grow_by(padding, gap)
}

inline fn Block.totals(self, mask: u64) -> u32 {
  claim result == @packed(mask)

  length = ((@ones | @twos) & mask).count_ones()
  u32((length << 16) + (@ones & mask).count_ones() + 2 * (@twos & mask).count_ones())
}

// The slot has to be a gap so far.
inline fn Tape.set_size(edit self, slot: Int, size: Int) {
  claim @has_only_resized(old self)
  claim if size_at(old @blocks, slot) == 0 and 1 <= size <= 3 {
    (if are_totaled(old @blocks) { are_totaled(@blocks) }) and every each in 0..64 * @blocks.size {
      size_at(@blocks, each) == if each == slot { size } else { size_at(old @blocks, each) }
    }
  }

  @blocks[slot >> 6].set_size(slot & 63, size)
}

inline fn Block.set_size(edit self, lane: Int, size: Int) {
  require 0 <= lane < 64
  claim @before == old @before
  claim if (old self).size_at(lane) == 0 and 1 <= size <= 3 {
    (if (old self).is_totaled() { @is_totaled() }) and every each in 0..64 {
      @size_at(each) == if each == lane { size } else { (old self).size_at(each) }
    }
  }

  proof if @size_at(lane) == 0 {
    adds_one(@ones, lane)
    adds_one(@twos, lane)
    adds_one(@ones | @twos, lane)
  }

  @ones |= u64(size & 1) << lane
  @twos |= u64(size >> 1) << lane
  @within += u32((1 << 16) + size)
  prove if 1 <= size <= 3 { @ones | @twos == (old @ones | old @twos) | (u64(1) << lane) }
}

inline fn Tape.clear_sizes(edit self, start: Int, end: Int) {
  claim @has_only_resized(old self)
  claim if are_totaled(old @blocks) { are_totaled(@blocks) }
  claim if start < end {
    every slot in 0..64 * @blocks.size {
      size_at(@blocks, slot) == if start <= slot < end { 0 } else { size_at(old @blocks, slot) }
    }
  }

  for number in start >> 6..((end - 1) >> 6) + 1 {
    invariant @has_only_resized(old self)
    invariant if are_totaled(old @blocks) { are_totaled(@blocks) }
    invariant if start < end {
      every slot in 0..64 * @blocks.size {
        size_at(@blocks, slot)
          == if start <= slot < min(end, 64 * number) { 0 } else { size_at(old @blocks, slot) }
      }
    }

    @blocks[number].clear_sizes(slots_in_block(64 * number, start, end))
  }
}

inline fn Block.clear_sizes(edit self, cleared: u64) {
  claim @before == old @before
  claim if (old self).is_totaled() { @is_totaled() }
  claim every lane in 0..64 {
    @size_at(lane) == if has_bit(cleared, lane) { 0 } else { (old self).size_at(lane) }
  }

  proof splits_ones(@ones, cleared)
  proof splits_ones(@twos, cleared)
  proof splits_ones(@ones | @twos, cleared)
  @within -= @totals(cleared)
  @ones &= ~cleared
  @twos &= ~cleared
  prove @ones | @twos == (old @ones | old @twos) & ~cleared
}

// Of the 64 slots from `first` on, those from `start` up to `end`. There has to be at least one.
pub inline fn slots_in_block(first: Int, start: Int, end: Int) -> u64 {
  claim if start < first + 64 and first < end {
    every lane in 0..64 { has_bit(result, lane) == (start <= first + lane < end) }
  }

  (u64.max_value() <<% max(start - first, 0)) & (u64.max_value() >> max(first + 64 - end, 0))
}

fn Tape.add_up_blocks(edit self, first: Int) {
  claim identical(self, Tape { ..old self, blocks: @blocks }) and @blocks.size == old @blocks.size
  claim every number, block in @blocks {
    block == Block { ..(old @blocks)[number], before: block.before }
  }

  claim if are_added_up(old @blocks, first + 1) { are_added_up(@blocks, @blocks.size) }

  var totals = @blocks[first].before
  for edit block in @blocks[first..] {
    block.before = totals
    totals += block.within
  }
}
