// Well-formed images that are hard to search.
import random

pub type Shape =
  | noise
  | one_instruction
  | stutter_cut_in_half
  | repeats_within_repeats
  | overlapping_jumps
  | a_round_for_each_pair
  | two_halves_alike
  | short_stutters
  // This takes thousands of rounds, and all of them are ties.
  | shortest_stutters
  | nearly_full_stack
  | maze

const lower: u8 = 0x21
const raise: u8 = 0x22
const input: u8 = 0x20
const drop: u8 = 0x04
const push_word: u8 = 0x02
const stash: u8 = 0x30
const jump_if_zero: u8 = 0x41
const call: u8 = 0x43
const ret: u8 = 0x44
const halt: u8 = 0x45

// The image has `size` bytes, or a few less.
pub fn Shape.image(self, size: Size, seed: u64) -> List<u8> {
  var rng = random.new(seed)
  room = size - 1
  body = match self {
    :noise => noise(room, edit rng)
    :one_instruction => List.filled(room, lower)
    :stutter_cut_in_half => List.filled_by(room, at => if at == size / 2 { raise } else { lower })
    :repeats_within_repeats => fibonacci_word(room)
    :overlapping_jumps => {
      chain = List.filled_by(room / 8, n => [input] + with_word(jump_if_zero, 4 * n + 8)).flatten()
      chain + noise(room - chain.size, edit rng)
    }
    :a_round_for_each_pair => {
      var runs = stutters(room / 2, 2)
      in_order = runs.flatten()
      rng.shuffle(edit runs)
      in_order + runs.flatten()
    }
    :two_halves_alike => noise(room / 2, edit rng).repeat(2)
    :short_stutters => stutters(room, 8).flatten()
    :shortest_stutters => stutters(room, 4).flatten()
    :nearly_full_stack => [input, stash].repeat(7) + noise(room - 14, edit rng)
    :maze => maze(room, edit rng)
  }

  body + [halt]
}

fn with_word(opcode: u8, word: Int) -> List<u8> { [opcode] + u16(word).le_bytes() }

fn noise(size: Size, edit rng: random.Rng) -> List<u8> {
  List.filled_by(size, _ => if rng.chance(0.5) { lower } else { raise })
}

fn fibonacci_word(size: Size) -> List<u8> {
  var shorter: List<u8> = [lower], longer: List<u8> = [lower, raise]
  while longer.size < size { longer.append(replace(edit shorter, copy longer)) }
  copy longer[..size]
}

fn stutters(size: Size, copies: Size) -> List<List<u8>> {
  List.filled_by(size / (4 * copies), n => (with_word(push_word, n) + [drop]).repeat(copies))
}

// Seven routines of four-byte statements, with jumps near and far. Each calls the next, so the last
// has little room on the return stack.
fn maze(size: Size, edit rng: random.Rng) -> List<u8> {
  count = size / 7 / 4 - 1
  var bytes = List<u8>()
  for routine in 0..7 {
    entry = bytes.size
    for number in 0..count {
      skipped = rng.below(if rng.chance(0.05) { count / 4 } else { 4 })
      bytes.append(match rng.below(8) {
        0 => [input] + with_word(jump_if_zero, entry + 4 * min(number + 1 + skipped, count))
        1 | 2 | 3 => with_word(push_word, rng.below(4)) + [drop]
        else => noise(2, edit rng).repeat(2)
      })
    }

    bytes.append(if routine < 6 { with_word(call, bytes.size + 4) } else { noise(3, edit rng) })
    bytes.push(if routine == 0 { halt } else { ret })
  }

  bytes
}
