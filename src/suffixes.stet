// Sorts suffixes of a list of tokens, and finds how many tokens each shares with the one before it.
// Suffixes that begin alike are then neighbors, so all the places where a run occurs are one slice.
//
// The tokens have to be below 2^24, and to end as a tape's do, with one that's unique and padding.
import sorted/numbers
import ./matches { Matches, count_shared }
import ./tape { Slot, padding }

// A suffix's start is in the lower half, and what it shares is in the upper.
pub type Suffix = u64

// While they are being sorted, suffixes are packed more tightly, under their places.
const start_bits = 20
const token_bits = 24

// No two suffixes share this much.
pub const everything = 0xffff

pub inline fn suffix(start: u32, shared: u16 = 0) -> Suffix { (u64(shared) << 32) | start }

pub inline fn start_of(suffix: Suffix) -> u32 { u32(suffix & 0xffff_ffff) }

pub inline fn shared_of(suffix: Suffix) -> u16 { u16((suffix >> 32) & 0xffff) }

// Whether one suffix comes before another, given just how much they share.
inline fn is_before(tokens: [u32], first: u32, second: u32, shared: u16) -> Bool {
  tokens[Int(first) + shared] < tokens[Int(second) + shared]
}

// Sorts suffixes that all share `known` tokens. The first is said to share none.
//
// Each is compared with one pivot, a vector at a time. Where it leaves the pivot, and by which
// token, gives its place, so only those that leave together have to be looked at again.
pub simd fn sort(tokens: [u32], edit matches: Matches, edit suffixes: [Suffix], known: u16 = 0) {
  if suffixes.size < 2 { return }
  if suffixes.size == 2 { return sort_pair(tokens, edit matches, edit suffixes, known) }
  if not rank_by_pivot(tokens, edit matches, edit suffixes, known) {
    numbers.sort_u64s(edit suffixes)
  }

  var first = 0, last_with_pivot = 0
  while first < suffixes.size {
    place = suffixes[first] >> start_bits
    var end = first
    while end < suffixes.size and suffixes[end] >> start_bits == place {
      suffixes[end] &= (1 << start_bits) - 1
      end += 1
    }

    distance = Int(place >> token_bits)
    with_pivot = min(distance, 2 * everything - distance)
    if end - first > 1 {
      sort(tokens, edit matches, edit suffixes[first..end], u16(with_pivot + 1))
    }

    suffixes[first] = suffix(start_of(suffixes[first]), u16(min(last_with_pivot, with_pivot)))
    (first, last_with_pivot) = (end, with_pivot)
  }
}

inline fn sort_pair(tokens: [u32], edit matches: Matches, edit suffixes: [Suffix], known: u16) {
  (a, b) = (start_of(suffixes[0]), start_of(suffixes[1]))
  shared = matches.count(tokens, a, b, known)
  first = if is_before(tokens, a, b, shared) { a } else { b }
  (suffixes[0], suffixes[1]) = (suffix(first), suffix(a ^ b ^ first, shared))
}

// Gives each suffix its place, above its start, and returns whether they're in that order already.
// Those that are less than the pivot are in the order of how much they share with it, and those
// that are greater, in the opposite order.
inline fn rank_by_pivot(
  tokens: [u32],
  edit matches: Matches,
  edit suffixes: [Suffix],
  known: u16,
) -> Bool {
  pivot = start_of(suffixes[pivot_among(suffixes.size)])
  var period = Period {}, last_start: u32 = 0, last_shared: u16 = 0
  var last_rank: u64 = 0, is_in_order = true
  for edit each in suffixes {
    start = start_of(each)
    if start == pivot {
      each = ranked(start, everything, 0)
    } else {
      // Where a stretch repeats itself, the last match covers much of this one. Without that, a
      // long stretch would take quadratic time.
      sure = if last_shared > 8 * padding and last_start < start < Int(last_start) + last_shared {
        step = u16(start - last_start)
        max(known, min(last_shared - step, period.extent(tokens, pivot, step)))
      } else {
        known
      }

      shared = matches.count(tokens, pivot, start, sure)
      is_greater = u32(Int(is_before(tokens, pivot, start, shared)))
      distance = u32(shared) + is_greater * 2 * (everything - u32(shared))
      each = ranked(start, distance, tokens[Int(start) + shared])
      (last_start, last_shared) = (start, shared)
    }

    (last_rank, is_in_order) = (each, is_in_order & (last_rank < each))
  }

  is_in_order
}

// This is a hash, since any fixed place is a bad one for some code. Where a kept instruction cuts a
// long stutter in half, the middle suffix is the longest time after time, and sets few others
// apart.
inline fn pivot_among(count: Size) -> Int { (Int(u32(count) *% 0x9e37_79b9) * count) >> 32 }

inline fn ranked(start: Slot, distance: u32, token: u32) -> u64 {
  (((u64(distance) << token_bits) | token) << start_bits) | u64(start)
}

// Remembers for how long the pivot matches itself, when it's moved on by `step`.
type Period { step: u16 = 0, shared: u16 = 0 }

inline fn Period.extent(edit self, tokens: [u32], pivot: u32, step: u16) -> u16 {
  if step != @step {
    (@step, @shared) = (step, count_shared(tokens, pivot, pivot + step, 0))
  }

  @shared
}

// Merging more runs than this costs more than sorting them into one.
const most_runs = 3

// Puts `loose` in among the sorted suffixes that follow as many free places in `suffixes`.
//
// They were sorted before the code changed, and it often changed all of them alike. So they're
// first checked for runs that are still in order.
pub simd fn put_back(
  tokens: [u32],
  edit matches: Matches,
  edit suffixes: [Suffix],
  edit loose: [Suffix],
) {
  var run_starts = [0; most_runs], runs = 1
  for at in 1..loose.size {
    (last, start) = (start_of(loose[at - 1]), start_of(loose[at]))
    shared = matches.count(tokens, last, start, 0)
    if is_before(tokens, last, start, shared) {
      loose[at] = suffix(start, shared)
    } else if runs < most_runs {
      run_starts[runs] = at
      runs += 1
    } else {
      sort(tokens, edit matches, edit loose)
      runs = 1
      break
    }
  }

  var end = loose.size
  for run in reverse 0..runs {
    merge(tokens, edit matches, edit suffixes[run_starts[run]..], loose[run_starts[run]..end])
    end = run_starts[run]
  }
}

// Merges two sorted lists. One is `more`, and the other is in `suffixes`, after as many free
// places.
//
// Whichever shares more with the last one out comes next, so tokens are only read when those tie.
inline fn merge(tokens: [u32], edit matches: Matches, edit suffixes: [Suffix], more: [Suffix]) {
  var next = more.size, out = 0
  for each in more {
    start = start_of(each)
    var shared = shared_of(each)
    while next < suffixes.size {
      (rival, rival_shared) = (start_of(suffixes[next]), shared_of(suffixes[next]))
      if rival_shared < shared { break }
      if rival_shared == shared {
        between = matches.count(tokens, start, rival, shared)
        if is_before(tokens, start, rival, between) {
          suffixes[next] = suffix(rival, between)
          break
        }

        shared = between
      }

      suffixes[out] = suffix(rival, rival_shared)
      (next, out) = (next + 1, out + 1)
    }

    suffixes[out] = suffix(start, shared)
    out += 1
  }
}
