// Well-formed images that are hard to search.
import random
import ../src/image
import ../src/instructions { Op }
import ../src/sample

pub type Shape =
  | noise
  | one_instruction
  | stutter_cut_in_half
  | repeats_within_repeats
  | overlapping_jumps
  | a_round_for_each_pair
  | two_halves_alike
  | short_stutters
  // This takes thousands of rounds, and all of them are ties.
  | shortest_stutters
  | nearly_full_stack
  | maze

pub data Awkward { name: Text, original: List<u8> }

// Each shape and a sample, at the largest size and then at the spec's.
pub fn awkward_images() -> List<Awkward> {
  var images = List<Awkward>()
  for (size, styles) in [(65_535, 30), (12_288, 6)] {
    for shape in Shape.all {
      images.push(Awkward { name: "{shape.name}-{size}", original: shape.image(size, seed: 1) })
    }

    original = image.encode(sample.firmware(1, styles))
    images.push(Awkward { name: "sample-{styles}", original })
  }

  images
}

// The image has `size` bytes, or a few less.
pub fn Shape.image(self, size: Size, seed: u64) -> List<u8> {
  var rng = random.new(seed)
  room = size - 1
  body = match self {
    :noise => noise(room, edit rng)
    :one_instruction => opcodes([:lower]).repeat(room)
    :stutter_cut_in_half => {
      opcodes(List.filled_by(room, at => if at == size / 2 { :raise } else { :lower }))
    }
    :repeats_within_repeats => fibonacci_word(room)
    :overlapping_jumps => {
      chain = List.filled_by(room / 8, n => branch_to(4 * n + 8)).flatten()
      chain + noise(room - chain.size, edit rng)
    }
    :a_round_for_each_pair => {
      var runs = stutters(room / 2, 2)
      in_order = runs.flatten()
      rng.shuffle(edit runs)
      in_order + runs.flatten()
    }
    :two_halves_alike => noise(room / 2, edit rng).repeat(2)
    :short_stutters => stutters(room, 8).flatten()
    :shortest_stutters => stutters(room, 4).flatten()
    :nearly_full_stack => opcodes([:input, :stash]).repeat(7) + noise(room - 14, edit rng)
    :maze => maze(room, edit rng)
  }

  body + opcodes([:halt])
}

fn opcodes(ops: [Op]) -> List<u8> { ops.map(op => op.opcode) }

fn with_word(op: Op, word: Int) -> List<u8> { [op.opcode] + u16(word).le_bytes() }

// These two are statements of four bytes.
fn branch_to(address: Int) -> List<u8> { opcodes([:input]) + with_word(:jump_if_zero, address) }
fn push_and_drop(number: Int) -> List<u8> { with_word(:push_word, number) + opcodes([:drop]) }

fn noise(size: Size, edit rng: random.Rng) -> List<u8> {
  opcodes(List.filled_by(size, _ => if rng.chance(0.5) { :lower } else { :raise }))
}

fn fibonacci_word(size: Size) -> List<u8> {
  var shorter = opcodes([:lower]), longer = opcodes([:lower, :raise])
  while longer.size < size { longer.append(replace(edit shorter, copy longer)) }
  copy longer[..size]
}

fn stutters(size: Size, copies: Size) -> List<List<u8>> {
  List.filled_by(size / (4 * copies), n => push_and_drop(n).repeat(copies))
}

// Seven routines of four-byte statements, with jumps near and far. Each calls the next, so the last
// has little room on the return stack.
fn maze(size: Size, edit rng: random.Rng) -> List<u8> {
  count = size / 7 / 4 - 1
  var bytes = List<u8>()
  for routine in 0..7 {
    start = bytes.size
    for number in 0..count {
      skipped = rng.below(if rng.chance(0.05) { count / 4 } else { 4 })
      bytes.append(match rng.below(8) {
        0 => branch_to(start + 4 * min(number + 1 + skipped, count))
        1 | 2 | 3 => push_and_drop(rng.below(4))
        else => noise(2, edit rng).repeat(2)
      })
    }

    bytes.append(if routine < 6 { with_word(:call, bytes.size + 4) } else { noise(3, edit rng) })
    bytes.push(if routine == 0 { Op.halt.opcode } else { Op.ret.opcode })
  }

  bytes
}
