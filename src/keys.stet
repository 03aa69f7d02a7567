// A suffix's key is its first few instructions: as many as make four bytes, which is the least that
// can pay for a call. So two suffixes with different keys share nothing that's worth outlining.
//
// A key stops early at a jump's opcode. How far the jump goes can change, and leaving that out
// means that outlining only ever splits a set of suffixes with one key, and never joins two.
//
// The bytes are in the top 48 bits, so keys are in the order of their tokens.
import masks
import ./instructions { Op }
import ./tape { Tape, gap, padding }

// A suffix has this if a pinned instruction, or the end of the code, comes too soon.
pub const no_key: u64 = 0

pub const key_size = 4

pub inline fn key_at(tape: Tape, start: Int) -> u64 {
  var key: u64 = 0, size = 0, slot = start
  loop {
    op = tape.movable_op(slot) else return no_key
    key |= bytes_of(op, tape.tokens[slot]) >> (8 * size)
    size += op.size()
    if size >= key_size or op.is_jump() { return key }
    slot = skip_gaps(tape.tokens, slot + 1)
  }
}

// Returns each key of a tape that has no gaps yet, with its slot in the lowest 16 bits.
pub simd fn all_keys(tape: Tape) -> List<u64> {
  var keys = List<u64>()
  keys.reserve_exact(2 * tape.width())

  // Bit n of `stops` is set if a key could stop after n of the `bytes`.
  var bytes: u64 = 0, stops: u32 = 0
  for slot in reverse 0..tape.width() {
    op = tape.movable_op(slot) else {
      stops = 0
      continue
    }

    if op.is_jump() { (bytes, stops) = (0, u32.max_value()) }
    bytes = bytes_of(op, tape.tokens[slot]) | (bytes >> (8 * op.size()))
    stops = (stops | 1) <<% op.size()
    if stops >> key_size == 0 { continue }
    size = key_size + (stops >> key_size).trailing_zeros()
    keys.push((bytes & ~(u64.max_value() >> (8 * size))) | u16(slot))
  }

  keys
}

inline fn bytes_of(op: Op, token: u32) -> u64 {
  u64(if op.is_jump() { token & 0xff_0000 } else { token }) << 40
}

inline fn skip_gaps(tokens: [u32], start: Int) -> Int {
  var slot = start
  loop {
    ahead = tokens[slot..slot + padding]
    used = masks.bitmask_x16(lane => ahead[lane] != gap)
    if used != 0 { return slot + used.trailing_zeros() }
    slot += padding
  }
}
