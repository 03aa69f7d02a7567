// Holds the code while it's being shrunk, in slots that never move.
//
// A call takes the first slot of the copy that it replaces, and the copy's other slots become gaps.
// The subroutine is added at the end, with whatever gaps the run had. So what's known about a slot
// stays true from round to round. And since every call to one subroutine has as many gaps after it,
// two runs are the same exactly when their slots are.
import masks
import sorted/numbers
import ./instructions { Instruction, Op, size_for_opcode }

part proofs/counts, proofs/outlining, proofs/tape

// A token has an opcode in its third byte, and below it, what tells two such instructions apart: an
// operand, how many instructions a jump goes, or the rank of a call's routine. Tokens are equal
// if one instruction could stand for the other in a subroutine.
pub const gap: u32 = 0

// An instruction that can't move is pinned. It has a token of its own, which matches nothing.
const pinned_opcode: u32 = 0xff

// The tokens end with this, and then enough gaps for a whole vector to be read from any slot.
const end_mark: u32 = 1
pub const padding = 16

// A tape starts with under 2^16 slots, and none can be copied into more than eight nested
// subroutines.
pub type Slot = Int where 0 <= it < 1 << 20

// A run of `width` slots, and the places where a call is to replace it. Those are in order, and
// don't overlap.
pub data Choice { starts: List<u32>, width: Int, saving: Int }

spec fn Choice.is_in_order(self) -> Bool {
  @width > 0 and @starts.size > 0 and are_apart(@starts, @width)
}

// Runs this wide at those starts are in order, and don't overlap.
pub spec fn are_apart(starts: [u32], width: Int) -> Bool {
  every later in 0..starts.size {
    every earlier in 0..later { starts[earlier] + width <= starts[later] }
  }
}

// Whether the slot is in one of the copies.
spec fn Choice.covers(self, slot: Int) -> Bool {
  any start in @starts { start <= slot < start + @width }
}

// Each copy gives way to a call, and the subroutine costs one more copy and a return.
pub inline fn saving(copies: Int, run_size: Int) -> Int {
  copies * (run_size - Op.call.size()) - run_size - Op.ret.size()
}

pub data Jump { slot: u32, target: u32 }

// The sizes of the instructions in 64 slots, as two bits each. `within` and `before` count the
// instructions in their upper halves, and the bytes in their lower, so that one sum adds up both.
type Block { ones: u64 = 0, twos: u64 = 0, within: u32 = 0, before: u32 = 0 }

// `operand` is a slot if the instruction has a target.
type Pinned { op: Op, operand: u32 }

pub type Tape {
  pub readonly tokens: List<u32>,
  pub readonly jumps: List<Jump>,  // These are in order, and have every jump that isn't pinned.
  routine_starts: List<u32>,       // These are of the routines that are called, by rank.
  pinned: List<Pinned> = [],
  blocks: List<Block> = [],
}

// An instruction, as the claims see it. If it has a target, `operand` is that one's slot.
spec data Placed { op: Op, operand: Int }

// What a slot holds. This is none for a gap.
spec fn Tape.at(self, slot: Int) -> Placed? {
  if not 0 <= slot < @width() or @tokens[slot] == gap { return none }
  token = @tokens[slot]
  op = op_of(token) else {
    pinned = try @pinned.get(token & 0xffff)
    return Placed { op: pinned.op, operand: pinned.operand }
  }

  operand: Int = if op is :call {
    try @routine_starts.get(token & 0xffff)
  } else if op.is_jump() {
    target_of(@jumps, slot)
  } else {
    plain_operand(op, token)
  }

  Placed { op, operand }
}

// The tokens, the jumps and the blocks all agree, and no jump or call leads to a gap.
pub spec fn Tape.is_sound(self) -> Bool {
  @has_true_blocks()
    and (every slot in 0..@width() { @is_sound_at(slot) })
    and are_in_order(@jumps)
    and every jump in @jumps { @is_measured(jump) }
}

// Each instruction is in the slot of its own index.
spec fn Tape.holds(self, code: [Instruction]) -> Bool {
  @width() == code.size and every slot, instruction in code {
    @at(slot) == Placed { op: instruction.op, operand: instruction.operand }
  }
}

// This holds of all code that comes from an image.
spec fn is_decoded(code: [Instruction]) -> Bool {
  code.sum(instruction => instruction.op.size()) <= 65_535 and every instruction in code {
    has_small_operand(instruction)
      and (not instruction.op.has_target() or instruction.operand < code.size)
  }
}

// Returns and halts start out pinned, and so does all that may not move.
pub simd fn Tape.new(code: [Instruction], may_move: fn(Int) -> Bool) -> Tape {
  require code.size <= u16.max_value()
  claim if is_decoded(code) { result.holds(code) and result.is_sound() }

  var tape = Tape { tokens: room_for_slots(code.size), jumps: [], routine_starts: [] }
  tape.tokens.grow_to(code.size, gap)
  tape.close()

  others = tape.write_all_plainly(code, may_move)
  spec unadded = tape.blocks
  tape.add_up_blocks(0)
  proof keeps_sizes(unadded, tape.blocks)
  tape.list_routines(code, others)
  tape.write_others(code, others, may_move)
  proof if is_decoded(code) { is_sound_when_filled(tape, code) }
  tape
}

// Gives every instruction the token that it has if it's plain, and returns the slots of those that
// aren't, or may not move.
inline fn Tape.write_all_plainly(
  edit self,
  code: [Instruction],
  may_move: fn(Int) -> Bool,
) -> List<u16> {
  proved require @width() == code.size <= 65_535 and @blocks.size == code.size / 64 + 1
  proved require every block in @blocks { block == Block {} }
  claim identical(self, Tape { ..old self, tokens: @tokens, blocks: @blocks })
  claim @has_written(old self, code, code.size)
  claim are_rising(result, code.size) and has_unplain(result, code, code.size)

  var others = List<u16>()
  for number in 0..code.size.ceil_div(64) {
    invariant @has_written(old self, code, min(64 * number, code.size))

    // So far, the others are in order, and have every instruction that isn't plain.
    invariant are_rising(others, min(64 * number, code.size))
      and has_unplain(others, code, min(64 * number, code.size))

    first = 64 * number
    end = min(first + 64, code.size)
    spec earlier = self
    var is_other = write_plainly(code[first..end], edit @tokens[first..end], edit @blocks[number])
    prove every slot in 0..64 * @blocks.size {
      size_at(@blocks, slot)
        == if first <= slot < first + 64 {
          @blocks[number].size_at(slot - first)
        } else {
          size_at(earlier.blocks, slot)
        }
    }

    for slot in first..end {
      is_other |= u64(Int(not may_move(slot))) << ((slot - first) & 63)
    }

    spec var done = first
    while is_other != 0 {
      invariant first <= done <= end
        and are_rising(others, done)
        and has_unplain(others, code, done)
      invariant every slot in first..first + 64 {
        if done <= slot < end {
          code[slot].op.is_plain() or has_bit(is_other, slot - first)
        } else {
          not has_bit(is_other, slot - first)
        }
      }

      slot = first + masks.first_set_bit(is_other)
      others.push(u16(slot))
      is_other = masks.clear_first_set_bit(is_other)
      spec done = slot + 1
    }
  }

  others
}

inline fn Tape.list_routines(edit self, code: [Instruction], others: [u16]) {
  claim identical(self, Tape { ..old self, routine_starts: @routine_starts })
  claim @has_routines_for(code, others)

  for number, slot in others {
    invariant every each in others[..number] {
      each < code.size and (code[each].op is not :call or @routine_starts.has(code[each].operand))
    }

    if code[slot].op is :call { @routine_starts.push(code[slot].operand) }
  }

  numbers.sort_u32s(edit @routine_starts)
  @routine_starts.dedup()
}

inline fn Tape.write_others(
  edit self,
  code: [Instruction],
  others: [u16],
  may_move: fn(Int) -> Bool,
) {
  proved require @width() == code.size and @jumps.is_empty() and @has_routines_for(code, others)
  proved require are_rising(others, code.size) and has_unplain(others, code, code.size)
  proved require are_plain_tokens(@tokens, code, 0, code.size)
  claim @blocks == old @blocks and @width() == code.size
  claim @has_first_jumps(code.size) and @is_filled(code, code.size)

  spec var done = 0
  for number, slot in others {
    invariant @width() == code.size and done == if number == 0 { 0 } else { others[number - 1] + 1 }
    invariant @has_first_jumps(done) and @is_filled(code, done)
    invariant are_plain_tokens(@tokens, code, done, code.size)

    // Those that were skipped are plain, so they have the right tokens already.
    prove every between in done..slot {
      not others.has(u16(between)) and code[between].op.is_plain()
    }

    Instruction { op, operand } = code[slot]
    if op is :ret | :halt or not may_move(slot) {
      @tokens[slot] = @new_pin(op, operand)
    } else if op is :call {
      @tokens[slot] = token_for(op, u16(@routine_starts.partition_point(start => start < operand)))
    } else if op.is_jump() {
      @jumps.push(Jump { slot, target: operand })
      @tokens[slot] = token_for(op, operand -% slot)
    }

    spec done = slot + 1
  }
}

// Gives a block of instructions the tokens that they have if they're plain, and returns a bit for
// each that isn't.
inline fn write_plainly(code: [Instruction], edit tokens: [u32], edit block: Block) -> u64 {
  require tokens.size == code.size <= 64
  claim are_plain_tokens(tokens, code, 0, code.size) and block.is_totaled() and block.before == 0
  claim every lane in 0..64 {
    block.size_at(lane) == (code.get(lane)?.op.size() else 0)
      and has_bit(result, lane) == (lane < code.size and not code[lane].op.is_plain())
  }

  var ones: u64 = 0, twos: u64 = 0, others: u64 = 0
  for at in reverse 0..code.size {
    Instruction { op, operand } = code[at]
    size = u64(size_for_opcode(op.opcode))
    prove size == op.size()
    tokens[at] = (u32(op.opcode) << 16) | (u32(operand) << (8 * Int(size == 2)))
    prove if has_small_operand(code[at]) { is_plain_token(tokens[at], code[at]) }
    (ones, twos) = ((ones <<% 1) | (size & 1), (twos <<% 1) | (size >> 1))
    others = (others <<% 1) | u64(Int(not op.is_plain()))
  }

  block = Block { ones, twos }
  block.within = block.totals(u64.max_value())
  others
}

// Returns an empty list that won't usually have to move as subroutines are added. Room that's never
// used costs no memory.
pub fn room_for_slots<T>(size: Size) -> List<T> {
  var list = List<T>()
  list.reserve_exact(size + size / 2 + 64)
  list
}

pub inline fn Tape.width(self) -> Int { @tokens.size - 1 - padding }

// How many bytes the slots from `start` up to `end` come to.
pub inline fn Tape.size_of(self, start: Int, end: Int) -> Int {
  Int(@address(end)) - @address(start)
}

// How many instructions there are from `start` up to `end`.
pub inline fn Tape.length_of(self, start: Int, end: Int) -> Int { Int(@index(end)) - @index(start) }

inline fn Tape.address(self, slot: Int) -> u32 {
  claim if are_counted(@blocks) { result == bytes_before(@blocks, slot) } by {
    unpacks(@blocks, slot)
  }

  Block { ones, twos, before, .. } = @blocks[slot >> 6]
  mask = (u64(1) << (slot & 63)) - 1
  (before & 0xffff) + u32((ones & mask).count_ones() + 2 * (twos & mask).count_ones())
}

inline fn Tape.index(self, slot: Int) -> u32 {
  claim if are_counted(@blocks) { result == instructions_before(@blocks, slot) } by {
    unpacks(@blocks, slot)
  }

  Block { ones, twos, before, .. } = @blocks[slot >> 6]
  (before >> 16) + u32(((ones | twos) & ((u64(1) << (slot & 63)) - 1)).count_ones())
}

// The slot of the instruction before, if there is one.
pub inline fn Tape.used_before(self, slot: Slot) -> Slot? {
  var number = slot >> 6, mask = (u64(1) << (slot & 63)) - 1
  while number >= 0 {
    used = (@blocks[number].ones | @blocks[number].twos) & mask
    if used != 0 { return 64 * number + used.bit_width() - 1 }
    (number, mask) = (number - 1, u64.max_value())
  }

  none
}

// Returns none for a gap or a pinned instruction.
pub inline fn Tape.movable_op(self, slot: Int) -> Op? {
  claim result == op_of(@tokens[slot])

  Op.from_opcode(opcode_of(@tokens[slot]))
}

pub inline fn opcode_of(token: u32) -> u8 { u8((token >> 16) & 0xff) }

pub inline fn is_jump(token: u32) -> Bool {
  Op.jump.opcode <= opcode_of(token) <= Op.count_down.opcode
}

pub inline fn Tape.has_jump(self, slot: Int) -> Bool { is_jump(@tokens[slot]) }

// Where the call in a slot goes.
pub fn Tape.callee(self, slot: Int) -> Int { @routine_starts[@tokens[slot] & 0xffff] }

pub fn Tape.pin(edit self, slot: Int) {
  claim if (old self).is_sound() and slot < @width() {
    @is_sound() and every each in 0..@width() { @at(each) == (old self).at(each) }
  }

  proof if @is_sound() { finds_targets(@jumps) }
  op = @movable_op(slot) else panic("an instruction is only pinned once")
  operand = if op is :call {
    u32(@callee(slot))
  } else if op.is_jump() {
    @jumps[@jumps.partition_point(jump => jump.slot < slot)].target
  } else {
    plain_operand(op, @tokens[slot])
  }

  @tokens[slot] = @new_pin(op, operand)
}

spec fn Tape.bytes_in(self, start: Int, width: Int) -> Int {
  bytes_before(@blocks, start + width) - bytes_before(@blocks, start)
}

// Each copy gives way to a call of 3 bytes, and the subroutine ends with a return of 1.
pub spec fn Tape.saving_by(self, choice: Choice) -> Int {
  size = @bytes_in(choice.starts.first() else 0, choice.width)
  choice.starts.size * (size - 3) - (size + 1)
}

// What the tape needs of a choice. The copies are in order, apart, of one size and worth a call.
// No jump or call that stays leads into the middle of one. The first starts with an instruction,
// and has none that's pinned or that jumps out of it.
pub spec fn Tape.can_outline(self, choice: Choice) -> Bool {
  first = choice.starts.first() else return false
  choice.is_in_order()
    and @at(first) is not none
    and @saving_by(choice) >= 0
    and (every start in choice.starts {
      start + choice.width <= @width()
        and @bytes_in(start, choice.width) == @bytes_in(first, choice.width)
    })
    and every slot in 0..@width() {
      if @at(slot) is some(placed) {
        is_in_first = first <= slot < first + choice.width
        if is_in_first and op_of(@tokens[slot]) is none {
          false
        } else if is_in_first and placed.op.is_jump() {
          first <= placed.operand <= first + choice.width
        } else if placed.op.has_target() and (is_in_first or not choice.covers(slot)) {
          every start in choice.starts { not start < placed.operand < start + choice.width }
        } else {
          true
        }
      }
    }
}

// What a slot should hold once the choice is outlined. Outside the copies, that's what it held, and
// with the same target. The run's jumps move with it, so one to its end lands on the return.
spec fn Tape.outlined_at(self, choice: Choice, slot: Int) -> Placed? {
  new_start = @width()
  shift = new_start - try choice.starts.first()
  if any start in choice.starts { start == slot } {
    return Placed { op: :call, operand: new_start }
  }

  if choice.covers(slot) { return none }
  if slot < new_start { return @at(slot) }
  if slot == new_start + choice.width { return Placed { op: :ret, operand: 0 } }
  Placed { op, operand } = try @at(slot - shift)
  Placed { op, operand: if op.is_jump() { operand + shift } else { operand } }
}

spec fn Tape.is_outlining_of(self, earlier: Tape, choice: Choice) -> Bool {
  @width() == earlier.width() + choice.width + 1
    and every slot in 0..@width() { @at(slot) == earlier.outlined_at(choice, slot) }
}

// Puts a call in place of each copy, and the new subroutine at the end. Returns the other jumps
// whose tokens have changed, in order.
pub simd fn Tape.outline(edit self, choice: Choice) -> List<u32> {
  // It's left to the search to choose a run that's safe.
  spec is_ready = (old self).is_sound() and (old self).can_outline(choice)
  claim if is_ready { @is_sound() and @is_outlining_of(old self, choice) }
  claim if is_ready {
    @bytes_in(0, @width())
      == (old self).bytes_in(0, (old self).width()) - (old self).saving_by(choice)
  }

  (first, new_start) = (Int(choice.starts[0]), @width())
  @add_subroutine(first, choice.width)
  call = token_for(:call, u16(@routine_starts.size))
  @routine_starts.push(u32(new_start))
  @replace_copies(choice, call)
  spec unadded = @blocks
  @add_up_blocks(first / 64)
  proof keeps_sizes(unadded, @blocks)
  proof if is_ready {
    saves(old self, self, choice)
    skips_gaps(@blocks, @width(), 64 * @blocks.size)
    counts_rise(old @blocks, new_start, 64 * old @blocks.size)
  }

  spec unrepaired = self
  shortened = @repair_jumps(choice, u32(new_start - first))
  proof if is_ready { repairs(old self, unrepaired, self, choice) }
  shortened
}

inline fn Tape.add_subroutine(edit self, first: Int, width: Int) {
  spec is_ready = (old self).has_true_blocks() and first + width <= (old self).width()
  claim if is_ready {
    @has_added(old self, first, width) and @has_sized(old self, @width())
  }

  new_start = @width()
  @tokens.grow_by(width + 1, gap)
  @tokens.copy_items(first, new_start, width)
  @tokens[new_start + width] = @new_pin(:ret, 0)
  @tokens.truncate(new_start + width + 1)
  @close()
  for slot in new_start..new_start + width {
    invariant if is_ready {
      @has_added(old self, first, width) and @has_sized(old self, slot)
    }

    if @movable_op(slot) is some(op) { @set_size(slot, op.size()) }
  }

  @set_size(new_start + width, Op.ret.size())
}

inline fn Tape.replace_copies(edit self, choice: Choice, call: u32) {
  spec is_ready = choice.is_in_order() and are_totaled(old @blocks)
  claim identical(self, Tape { ..old self, tokens: @tokens, blocks: @blocks })
  claim if is_ready { @has_replaced(old self, choice, choice.starts.size, call) }

  for start in choice.starts {
    @tokens[start..start + choice.width].fill(gap)
    @clear_sizes(start, start + choice.width)
    @tokens[start] = call
    @set_size(start, Op.call.size())
  }
}

pub simd fn Tape.code(self) -> List<Instruction> {
  // It has each instruction in order, and each target is the index of what's in the target's slot.
  claim if @is_sound() { @is_listed_in(result, 64 * @blocks.size) }

  var code = List<Instruction>()
  code.reserve_exact(@index(@width()))
  for number, block in @blocks {
    invariant if @is_sound() { @is_listed_in(code, 64 * number) }

    var used = block.ones | block.twos
    spec var done = 64 * number
    while used != 0 {
      invariant 64 * number <= done <= 64 * number + 64
      invariant every slot in 64 * number..64 * number + 64 {
        has_bit(used, slot - 64 * number) == (slot >= done and size_at(@blocks, slot) > 0)
      }

      invariant if @is_sound() { @is_listed_in(code, done) }

      slot = 64 * number + masks.first_set_bit(used)
      proof if @is_sound() { lists_gaps(self, code, done, slot) }
      code.push(@instruction(slot, code.size))
      used = masks.clear_first_set_bit(used)
      spec done = slot + 1
    }
  }

  code
}

inline fn Tape.instruction(self, slot: Int, index: Int) -> Instruction {
  claim if @is_sound()
      and @at(slot) is some(placed)
      and index == instructions_before(@blocks, slot) {
    @is_written_as(placed, result)
  }

  proof if @is_sound() { finds_targets(@jumps) }
  proof if @at(slot) is some(placed) and placed.operand <= 64 * @blocks.size {
    counts_rise(@blocks, placed.operand, 64 * @blocks.size)
  }

  token = @tokens[slot]
  op = @movable_op(slot) else {
    Pinned { op: pinned_op, operand } = @pinned[token & 0xffff]
    index_or_number = if pinned_op.has_target() { @index(operand) } else { operand }
    return Instruction { op: pinned_op, operand: u16(index_or_number) }
  }

  operand = if op is :call {
    u16(@index(@callee(slot)))
  } else if op.is_jump() {
    u16(index) +% u16.wrap(token)
  } else {
    u16(plain_operand(op, token))
  }

  Instruction { op, operand }
}

// The first copy's jumps move to the subroutine, `shift` slots on. A jump over a copy gets shorter.
simd fn Tape.repair_jumps(edit self, choice: Choice, shift: u32) -> List<u32> {
  spec is_ready = choice.is_in_order() and are_in_order(old @jumps) and are_counted(old @blocks)
  claim identical(self, Tape { ..old self, tokens: @tokens, jumps: @jumps })
    and @tokens.size == old @tokens.size
  claim if is_ready { @has_repaired(old self, choice, shift) }

  var shortened = List<u32>(), stayed_count = 0, passed = 0
  var last_start = -1, next_start = Int(choice.starts[0])
  old_count = @jumps.size
  spec var stayed = List<Jump>()
  spec var moved = List<Jump>()
  for number in 0..old_count {
    invariant @jumps[..stayed_count] == stayed and @jumps[old_count..] == moved
    invariant every later in number..old_count { @jumps[later] == (old @jumps)[later] }

    // The walk through the copies keeps pace with the jumps.
    invariant if is_ready { choice.is_between(passed, last_start, next_start) }

    invariant if is_ready { @has_only_remeasured(old self, choice, number) }
    invariant if is_ready { @has_stayed(old self, choice, number, stayed) }
    invariant if is_ready { has_moved(old @jumps, choice, number, moved, shift) }

    Jump { slot, target } = @jumps[number]
    while next_start <= slot - choice.width {
      // The two starts are those of the last copy that was passed, and of the one after it.
      invariant if is_ready { choice.is_between(passed, last_start, next_start) }
      invariant if is_ready and passed > 0 { last_start + choice.width <= slot }

      passed += 1
      last_start = next_start
      next_start = if passed < choice.starts.size { choice.starts[passed] } else { Int.max_value() }
    }

    // The copies are in order, so only the two on either side of the jump matter.
    prove if is_ready {
      choice.covers(slot) == (next_start <= slot)
        and (next_start <= slot
          or next_start < target
          or last_start >= target
          or not choice.is_spanned_by(Jump { slot, target }))
    }

    if next_start <= slot {
      if passed == 0 {
        @jumps.push(Jump { slot: slot + shift, target: target + shift })
        spec moved = moved + [@jumps[@jumps.size - 1]]
      }

      continue
    }

    if next_start < target or last_start >= target {
      op = @movable_op(slot) else continue
      @tokens[slot] = token_for(op, u16(@index(target)) -% u16(@index(slot)))
      shortened.push(slot)
    }

    @jumps[stayed_count] = Jump { slot, target }
    spec stayed = stayed + [Jump { slot, target }]
    stayed_count += 1
  }

  @jumps.remove_range(stayed_count, old_count)
  shortened
}

inline fn token_for(op: Op, detail: u16) -> u32 {
  claim op_of(result) == op and result & 0xffff == detail

  (u32(op.opcode) << 16) | detail
}

// An operand of one byte is kept next to the opcode.
inline fn plain_operand(op: Op, token: u32) -> u32 {
  (token & 0xffff) >> (8 * Int(op.operand is :byte))
}

fn Tape.new_pin(edit self, op: Op, operand: u32) -> u32 {
  claim identical(self, Tape { ..old self, pinned: old @pinned + [Pinned { op, operand }] })
  claim result != gap and op_of(result) is none and result & 0xffff == old @pinned.size

  @pinned.push(Pinned { op, operand })
  (pinned_opcode << 16) | u16(@pinned.size - 1)
}

fn Tape.close(edit self) {
  @blocks.grow_to(@tokens.size / 64 + 1, Block {})
  @tokens.push(end_mark)
  @tokens.grow_by(padding, gap)
}

inline fn Block.totals(self, mask: u64) -> u32 {
  claim result == @packed(mask)

  length = ((@ones | @twos) & mask).count_ones()
  u32((length << 16) + (@ones & mask).count_ones() + 2 * (@twos & mask).count_ones())
}

// The slot has to be a gap so far.
inline fn Tape.set_size(edit self, slot: Int, size: Int) {
  claim @has_only_resized(old self, slot)
  claim if size_at(old @blocks, slot) == 0 and 1 <= size <= 3 {
    (if are_totaled(old @blocks) { are_totaled(@blocks) }) and every each in 0..64 * @blocks.size {
      size_at(@blocks, each) == if each == slot { size } else { size_at(old @blocks, each) }
    }
  }

  @blocks[slot >> 6].set_size(slot & 63, size)
}

inline fn Block.set_size(edit self, lane: Int, size: Int) {
  require 0 <= lane < 64
  claim @before == old @before
  claim if (old self).size_at(lane) == 0 and 1 <= size <= 3 {
    (if (old self).is_totaled() { @is_totaled() }) and every each in 0..64 {
      @size_at(each) == if each == lane { size } else { (old self).size_at(each) }
    }
  }

  proof if @size_at(lane) == 0 {
    adds_one(@ones, lane)
    adds_one(@twos, lane)
    adds_one(@ones | @twos, lane)
  }

  @ones |= u64(size & 1) << lane
  @twos |= u64(size >> 1) << lane
  @within += u32((1 << 16) + size)
  prove if 1 <= size <= 3 { @ones | @twos == (old @ones | old @twos) | (u64(1) << lane) }
}

inline fn Tape.clear_sizes(edit self, start: Int, end: Int) {
  claim @has_only_resized(old self, start)
  claim if are_totaled(old @blocks) { are_totaled(@blocks) }
  claim if start < end {
    every slot in 0..64 * @blocks.size {
      size_at(@blocks, slot) == if start <= slot < end { 0 } else { size_at(old @blocks, slot) }
    }
  }

  for number in start >> 6..((end - 1) >> 6) + 1 {
    invariant if start < end {
      every slot in 0..64 * @blocks.size {
        size_at(@blocks, slot)
          == if start <= slot < min(end, 64 * number) { 0 } else { size_at(old @blocks, slot) }
      }
    }

    @blocks[number].clear_sizes(slots_in_block(64 * number, start, end))
  }
}

inline fn Block.clear_sizes(edit self, cleared: u64) {
  claim @before == old @before
  claim if (old self).is_totaled() { @is_totaled() }
  claim every lane in 0..64 {
    @size_at(lane) == if has_bit(cleared, lane) { 0 } else { (old self).size_at(lane) }
  }

  proof splits_ones(@twos, cleared)
  @within -= @totals(cleared)
  @ones &= ~cleared
  @twos &= ~cleared
  prove @ones | @twos == (old @ones | old @twos) & ~cleared
}

// Of the 64 slots from `first` on, those from `start` up to `end`. There has to be at least one.
pub inline fn slots_in_block(first: Int, start: Int, end: Int) -> u64 {
  claim if start < first + 64 and first < end {
    every lane in 0..64 { has_bit(result, lane) == (start <= first + lane < end) }
  }

  (u64.max_value() <<% max(start - first, 0)) & (u64.max_value() >> max(first + 64 - end, 0))
}

fn Tape.add_up_blocks(edit self, first: Int) {
  claim identical(self, Tape { ..old self, blocks: @blocks }) and @blocks.size == old @blocks.size
  claim every number, block in @blocks {
    block == Block { ..(old @blocks)[number], before: block.before }
  }

  claim if are_added_up(old @blocks, first + 1) { are_added_up(@blocks, @blocks.size) }

  var totals = @blocks[first].before
  for edit block in @blocks[first..] {
    block.before = totals
    totals += block.within
  }
}
