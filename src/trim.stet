// Drops the instructions that the cutter never reaches.
import ./image
import ./instructions { Instruction }
import ./malformed { Malformed }
import ./marks { Marks, Misplaced, Range, which_are_kept }
import ./stacks { Stacks }

pub data Trimmed {
  image: List<u8>,
  marks: Marks,          // These are addresses in the trimmed image.
  dropped: List<Range>,  // the original's addresses of each dropped instruction, in order
}

// `marks` has addresses in the original, which is checked as a whole.
pub fn trim(original: [u8], marks: Marks) -> Trimmed fails Malformed | Misplaced {
  code = image.decode(original)
  indexes = marks.to_indexes(code)
  depths = stacks.analyze(code, indexes.entries)
  stays = which_stay(code, depths, indexes.kept)
  places = new_indexes(stays)
  smaller = close_up(code, stays, places)
  Trimmed {
    image: image.encode(smaller),
    marks: indexes.moved(index => places[index]).to_addresses(smaller),
    dropped: dropped_ranges(code, stays),
  }
}

// An instruction stays if it's reachable or kept. Kept code that's unreachable may jump to others,
// or call them. That has to land where it did, so they stay too, with all that they lead to.
fn which_stay(code: [Instruction], depths: Stacks, ranges: [Range]) -> List<Bool> {
  var is_followed = List.filled_by(code.size, index => depths.stashed(index) is not none)
  is_kept = which_are_kept(code, depths, ranges)
  var stays = List.filled_by(code.size, index => is_followed[index] or is_kept[index])

  var pending = List<Int>()
  for index, instruction in code {
    if stays[index] and instruction.op.has_target() and not stays[instruction.operand] {
      pending.push(instruction.operand)
    }
  }

  // Nothing has checked this code's paths, so one may run off the end.
  while pending.pop() is some(index) {
    if index == code.size or is_followed[index] { continue }
    (is_followed[index], stays[index]) = (true, true)
    Instruction { op, operand } = code[index]
    if op.has_target() { pending.push(operand) }
    if op is not :jump | :ret | :halt { pending.push(index + 1) }
  }

  stays
}

// Returns how many instructions stay before each, and then how many stay in all.
fn new_indexes(stays: [Bool]) -> List<Int> {
  var places: List<Int> = [0]
  for index, does_stay in stays { places.push(places[index] + Int(does_stay)) }
  places
}

fn close_up(code: [Instruction], stays: [Bool], places: [Int]) -> List<Instruction> {
  var smaller = List<Instruction>()
  for index, instruction in code {
    if not stays[index] { continue }
    Instruction { op, operand } = instruction
    smaller.push(Instruction {
      op,
      operand: if op.has_target() { u16(places[operand]) } else { operand },
    })
  }

  smaller
}

fn dropped_ranges(code: [Instruction], stays: [Bool]) -> List<Range> {
  addresses = image.addresses(code)
  var dropped = List<Range>()
  for index, does_stay in stays {
    if not does_stay {
      dropped.push(Range { start: addresses[index], end: addresses[index + 1] })
    }
  }

  dropped
}
