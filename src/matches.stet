// Finds how many tokens two suffixes share.
//
// Where a long stretch has a copy, each suffix in it is compared with the one at the same place in
// the copy, and all those matches end together. So at every `stride` slots, the rest of a match is
// remembered, and a long stretch isn't gone through again for each of its suffixes.
import masks
import ./tape { padding }

const stride = 128

// What pairs of suffixes are known to share. It only holds until a token changes.
pub type Matches { known: Map<(u32, u32), u16> = Map() }

pub fn Matches.new() -> Matches { Matches {} }

pub fn Matches.forget(edit self) { @known.clear() }

// How many tokens two different suffixes share, given that they share `known`.
pub inline fn Matches.count(edit self, tokens: [u32], first: u32, second: u32, known: u16) -> u16 {
  first_difference(tokens, first, second, known)
    else @count_long(tokens, min(first, second), max(first, second), known + padding)
}

simd fn Matches.count_long(edit self, tokens: [u32], first: u32, second: u32, known: u16) -> u16 {
  head = u32((Int(first) + known + padding).round_up(stride) - first)
  for shared in Int(known)..head by padding {
    if first_difference(tokens, first, second, shared) is some(count) { return count }
  }

  rest = @known.get_or_insert_by(
    (first + head, second + head),
    () => count_shared(tokens, first + head, second + head, 0),
  )
  u16(head + rest)
}

// The same, with nothing remembered.
pub inline fn count_shared(tokens: [u32], first: u32, second: u32, known: u16) -> u16 {
  var shared = Int(known)
  loop {
    if first_difference(tokens, first, second, shared) is some(count) { return count }
    shared += padding
  }
}

// Looks at one vector of each suffix, from `offset` on.
inline fn first_difference(tokens: [u32], first: u32, second: u32, offset: Int) -> u16? {
  a = tokens[first + offset..first + offset + padding]
  b = tokens[second + offset..second + offset + padding]
  differences = masks.bitmask_x16(lane => a[lane] != b[lane])
  if differences == 0 { none } else { u16(offset + differences.trailing_zeros()) }
}
