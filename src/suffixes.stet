// Sorts suffixes of a list of tokens, and finds how many tokens each shares with the one before it.
// Suffixes that begin alike are then neighbors, so all the places where a run occurs are one slice.
//
// The tokens have to be below 2^24, and to end as a tape's do, with one that's unique and padding.
import masks
import sorted/numbers
import ./tape { padding }

// A suffix's start is in the lowest 20 bits, and what it shares is above that. Those are enough: a
// tape starts with under 2^16 slots, and none can be copied into more than eight nested
// subroutines.
pub type Suffix = u64

const start_bits = 20
const token_bits = 24

// No two suffixes share this much.
pub const everything = 0xffff

pub inline fn suffix(start: Int, shared: Int = 0) -> Suffix { u64((shared << start_bits) | start) }

pub inline fn start_of(suffix: Suffix) -> Int { Int(suffix & ((1 << start_bits) - 1)) }

pub inline fn shared_of(suffix: Suffix) -> Int { Int((suffix >> start_bits) & everything) }

// How many tokens two different suffixes share, given that they share `known`.
pub inline fn count_shared(tokens: [u32], first: Int, second: Int, known: Int) -> Int {
  var shared = known
  loop {
    a = tokens[first + shared..first + shared + padding]
    b = tokens[second + shared..second + shared + padding]
    differences = masks.bitmask_x16(lane => a[lane] != b[lane])
    if differences != 0 { return shared + differences.trailing_zeros() }
    shared += padding
  }
}

// Sorts suffixes that all share `known` tokens. The first is said to share none.
//
// Each is compared with one pivot, a vector at a time. Where it leaves the pivot, and by which
// token, gives its place, so only those that leave together have to be looked at again.
pub simd fn sort(tokens: [u32], edit suffixes: [Suffix], known: Int = 0) {
  if suffixes.is_empty() { return }
  rank_by_pivot(tokens, edit suffixes, known)
  numbers.sort_u64s(edit suffixes)

  var first = 0, last_with_pivot = 0
  while first < suffixes.size {
    place = suffixes[first] >> start_bits
    var end = first + 1
    while end < suffixes.size and suffixes[end] >> start_bits == place { end += 1 }

    distance = Int(place >> token_bits)
    with_pivot = min(distance, 2 * everything - distance)
    if end - first > 1 { sort(tokens, edit suffixes[first..end], with_pivot + 1) }
    suffixes[first] = suffix(start_of(suffixes[first]), min(last_with_pivot, with_pivot))
    (first, last_with_pivot) = (end, with_pivot)
  }
}

// Gives each suffix its place, above its start. Those that are less than the pivot are in the order
// of how much they share with it, and those that are greater, in the opposite order.
inline fn rank_by_pivot(tokens: [u32], edit suffixes: [Suffix], known: Int) {
  pivot = start_of(suffixes[suffixes.size / 2])
  var period = Period {}, last_start = 0, last_shared = 0
  for edit each in suffixes {
    start = start_of(each)
    if start == pivot {
      each = suffix(start, everything << token_bits)
      continue
    }

    // Where a stretch repeats itself, the last match covers much of this one. Without that, a long
    // stretch would take quadratic time.
    overlap = last_start + last_shared - start
    sure = if last_shared > 8 * padding and start > last_start and overlap > known {
      max(known, min(overlap, period.extent(tokens, pivot, start - last_start)))
    } else {
      known
    }

    shared = count_shared(tokens, pivot, start, sure)
    token = tokens[start + shared]
    distance = if token < tokens[pivot + shared] { shared } else { 2 * everything - shared }
    each = suffix(start, (distance << token_bits) | token)
    (last_start, last_shared) = (start, shared)
  }
}

// Remembers for how long the pivot matches itself, when it's moved on by `step`.
type Period { step: Int = 0, shared: Int = 0 }

inline fn Period.extent(edit self, tokens: [u32], pivot: Int, step: Int) -> Int {
  if step != @step {
    (@step, @shared) = (step, count_shared(tokens, pivot, pivot + step, 0))
  }

  @shared
}

// Merges two sorted lists. One is `more`, and the other is in `suffixes`, after as many free
// places.
//
// Whichever shares more with the last one out comes next, so tokens are only read when those tie.
pub simd fn merge(tokens: [u32], edit suffixes: [Suffix], more: [Suffix]) {
  var next = more.size, out = 0
  for each in more {
    start = start_of(each)
    var shared = shared_of(each)
    while next < suffixes.size {
      (rival, rival_shared) = (start_of(suffixes[next]), shared_of(suffixes[next]))
      if rival_shared < shared { break }
      if rival_shared == shared {
        between = count_shared(tokens, start, rival, shared)
        if tokens[start + between] < tokens[rival + between] {
          suffixes[next] = suffix(rival, between)
          break
        }

        shared = between
      }

      suffixes[out] = suffix(rival, rival_shared)
      (next, out) = (next + 1, out + 1)
    }

    suffixes[out] = suffix(start, shared)
    out += 1
  }
}
