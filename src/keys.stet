// A suffix's key is its first few instructions: as many as make four bytes, which is the least that
// can pay for a call. So two suffixes with different keys share nothing that's worth outlining.
//
// A key stops early at a jump's opcode. How far the jump goes can change, and leaving that out
// means that outlining only ever splits a set of suffixes with one key, and never joins two.
//
// The bytes are in the top 48 bits, which leaves room for a slot.
import masks
import ./instructions { Count, size_for_opcode }
import ./tape { Tape, gap, is_jump, opcode_of, padding, room_for_slots }

// A suffix has this if a pinned instruction, or the end of the code, comes too soon.
pub const no_key: u64 = 0

pub const key_size = 4

pub inline fn key_at(tape: Tape, start: Int) -> u64 {
  var key: u64 = 0, size = 0, slot = start
  loop {
    token = tape.tokens[slot]
    if is_jump(token) { return key | (bytes_of(token & opcode_bits) >> (8 * size)) }
    if size_of(token) == 0 { return no_key }
    key |= bytes_of(token) >> (8 * size)
    size += size_of(token)
    if size >= key_size { return key }
    slot += 1
    if tape.tokens[slot] == gap { slot = skip_gaps(tape.tokens, slot) }
  }
}

// Returns each key of a tape that has no gaps yet, with its slot in the lowest 16 bits.
pub simd fn all_keys(tape: Tape) -> List<u64> {
  tokens = tape.tokens[..tape.width()]
  var keys = room_for_slots<u64>(tokens.size)

  // Bit n of `stops` is set if a key could stop after n of the `bytes`.
  var bytes: u64 = 0, stops: u64 = 0
  for slot, token in reverse tokens {
    size = size_of(token)
    bytes = bytes_of(token) | (bytes >> (8 * size))
    stops = (stops | 1) <<% size
    if is_jump(token) {
      (bytes, stops) = (bytes_of(token & opcode_bits), u64.max_value())
    }

    if size == 0 { stops = 0 }
    late_stops = (stops >> key_size) & 7
    if late_stops == 0 { continue }
    keys.push(
      (bytes & ~(u64.max_value() >> (8 * (key_size + late_stops.trailing_zeros())))) | u16(slot)
    )
  }

  keys
}

const opcode_bits: u32 = 0xff_0000

inline fn bytes_of(token: u32) -> u64 { u64(token & 0xff_ffff) << 40 }

// This is 0 for what isn't a movable instruction.
inline fn size_of(token: u32) -> Count { size_for_opcode(opcode_of(token)) }

inline fn skip_gaps(tokens: [u32], start: Int) -> Int {
  var slot = start
  loop {
    ahead = tokens[slot..slot + padding]
    used = masks.bitmask_x16(lane => ahead[lane] != gap)
    if used != 0 { return slot + used.trailing_zeros() }
    slot += padding
  }
}
