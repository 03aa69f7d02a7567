// Drops the instructions that neither an entry nor kept code can lead to.
import ./flow
import ./image { address_of, index_at, is_image_of }
import ./instructions { Instruction }
import ./machine { Program, Run, State, state_after, step }
import ./malformed { Malformed }
import ./marks { Addresses, Indexes, Marks, Misplaced, Range, to_addresses, to_indexes }
import ./pasting
import ./stacks { Stacks, analyze, foresees_run, foresees_step, rules_out_faults }

part proofs/dropping

// What the user wants done with unreachable code.
pub type Unreachable = leave | drop

// The image that's left to outline, with its marks. `dropped` has the original's addresses of each
// dropped instruction, in order.
pub data Remains { image: List<u8>, marks: Marks<Addresses>, dropped: List<Range<Addresses>> }

pub fn remains_of(original: [u8], marks: Marks<Addresses>, unreachable: Unreachable) -> Remains
    fails Malformed | Misplaced {
  // `shrink` is judged against this answer, so it's pinned here.
  claim if succeeds and unreachable is :leave {
    result.image == original and result.marks == marks and result.dropped.is_empty()
  }

  claim if succeeds and unreachable is :drop { result == drop_unreachable(original, marks) }

  match unreachable {
    :leave => Remains { image: original, marks, dropped: [] }
    :drop => drop_unreachable(original, marks)
  }
}

// Some code, which of its instructions stay, and the code that those make up.
spec data Dropping { code: List<Instruction>, stays: List<Bool>, smaller: List<Instruction> }

// The smaller code has just those that stay, in order, and each has the target that it had.
spec fn Dropping.is_closed_up(self) -> Bool {
  has_every_target(@code, @stays)
    and @smaller.size == place_of(@stays, @code.size)
    and has_copies(@code, @stays, @smaller, @code.size)
}

spec fn Dropping.accounts_for(self, original: [u8], remains: Remains) -> Bool {
  is_image_of(original, @code)
    and is_image_of(remains.image, @smaller)
    and @is_closed_up()
    and are_dropped(@code, @stays, remains.dropped, @code.size)
}

// All that can come after an instruction that stays, stays too.
spec fn Dropping.cuts_no_path(self) -> Bool {
  any stacks: Stacks {
    stacks.describes(@code) and flow.is_closed(@code, stacks, @stays, @code.size)
  }
}

spec fn has_every_target(code: [Instruction], stays: [Bool]) -> Bool {
  stays.size == code.size and every index, instruction in code {
    if stays[index] and instruction.op.has_target() { stays.get(instruction.operand) == true }
  }
}

spec fn has_copies(code: [Instruction], stays: [Bool], smaller: [Instruction], end: Int) -> Bool {
  every index in 0..end {
    if stays.get(index) == true {
      code.get(index) is some(was)
        and smaller.get(place_of(stays, index)) is some(now)
        and now.op == was.op
        and now.operand
          == if was.op.has_target() { place_of(stays, was.operand) } else { was.operand }
    }
  }
}

// How many instructions stay before this one.
spec fn place_of(stays: [Bool], index: Int) -> Int {
  claim 0 <= result <= max(index, 0)

  if index <= 0 {
    0
  } else {
    place_of(stays, index - 1) + Int(stays.get(index - 1) == true)
  }
}

// The ranges are those of the instructions that don't stay.
spec fn are_dropped(
  code: [Instruction],
  stays: [Bool],
  ranges: [Range<Addresses>],
  end: Int,
) -> Bool {
  (every range in ranges {
    any index in 0..end {
      stays.get(index) == false and is_range_of(code, index, range)
    }
  })
    and every index in 0..end {
      if stays.get(index) == false {
        any range in ranges { is_range_of(code, index, range) }
      }
    }
}

spec fn is_range_of(code: [Instruction], index: Int, range: Range<Addresses>) -> Bool {
  range.start == address_of(code, index) and range.end == address_of(code, index + 1)
}

// The original is checked as a whole.
fn drop_unreachable(original: [u8], marks: Marks<Addresses>) -> Remains
    fails Malformed | Misplaced {
  // From every entry, the two images go step for step, and the original runs nothing that's
  // dropped.
  claim if succeeds {
    result.marks.entries.size == marks.entries.size and every number in 0..=marks.entries.size {
      was = marks.started(original, number)
      machine.never_faults(was)
        and machine.goes_in_step(result.marks.started(result.image, number), was)
        and every range in result.dropped { machine.never_reaches(was, range) }
    }
  }

  // Nor is anything dropped from a kept range.
  claim if succeeds {
    every range in result.dropped {
      every kept in marks.kept { not kept.has(range.start) }
    }
  }

  // All that isn't listed stays, and so does all that it can lead to. Every jump and call,
  // reachable or not, lands where it did.
  claim if succeeds {
    any dropping: Dropping {
      dropping.accounts_for(original, result) and dropping.cuts_no_path()
    }
  }

  claim if succeeds {
    result.image.size == original.size - result.dropped.sum(range => range.end - range.start)
      and result.image.size <= original.size
  }

  code = image.decode(original)
  indexes = to_indexes(marks, code)
  stacks = analyze(code, indexes.entries)
  stays = which_stay(code, stacks, indexes.kept)
  places = new_indexes(stays)
  smaller = close_up(code, stays, places)
  spec dropping = Dropping { code, stays, smaller }
  remains = Remains {
    image: image.encode(smaller),
    marks: to_addresses(indexes.moved(index => places[index]), smaller),
    dropped: dropped_ranges(code, stays),
  }

  prove dropping.accounts_for(original, remains) and dropping.cuts_no_path()
  proof loses_bytes(dropping, code.size)
  prove remains.marks.entries.size == marks.entries.size
  prove every number in 0..=marks.entries.size {
    was = marks.started(original, number)
    machine.never_faults(was)
      and machine.goes_in_step(remains.marks.started(remains.image, number), was)
      and every range in remains.dropped { machine.never_reaches(was, range) }
  } by {
    (was, entry) = (marks.started(original, number), indexes.start(number))
    pair = Pair { dropping, original, remains: remains.image, stacks }
    prove was == pair.before(entry)
    prove remains.marks.started(remains.image, number) == pair.after(entry)
    rules_out_faults(was, code, stacks, entry)
    keeps_steps(pair, entry)
    drops_nothing_reached(pair, entry, remains.dropped)
  }

  remains
}

// An instruction stays if it's reachable, or if kept code can lead to it.
fn which_stay(code: [Instruction], stacks: Stacks, ranges: [Range<Indexes>]) -> List<Bool> {
  claim flow.is_closed(code, stacks, result, code.size)
  claim every index, does_stay in result {
    if stacks.is_reached(index) or (any range in ranges { range.has(index) }) { does_stay }
  }

  is_ranged = flow.which_are_in(ranges, code.size)
  starts = List.filled_by(code.size, index => stacks.is_reachable(index) or is_ranged[index])
  flow.with_all_led_to(code, stacks, starts, code.size)
}

// Returns how many instructions stay before each, and then how many stay in all.
fn new_indexes(stays: [Bool]) -> List<Int> {
  claim are_places(stays, result)

  var places: List<Int> = [0]
  for index, does_stay in stays { places.push(places[index] + Int(does_stay)) }
  places
}

fn close_up(code: [Instruction], stays: [Bool], places: [Int]) -> List<Instruction> {
  proved require has_every_target(code, stays) and are_places(stays, places)
  claim Dropping { code, stays, smaller: result }.is_closed_up()

  var smaller = List<Instruction>()
  for index, instruction in code {
    // Each instruction that stays is pushed at its place.
    invariant smaller.size == place_of(stays, index) and has_copies(code, stays, smaller, index)

    if not stays[index] { continue }
    Instruction { op, operand } = instruction
    smaller.push(Instruction {
      op,
      operand: if op.has_target() { u16(places[operand]) } else { operand },
    })
  }

  smaller
}

fn dropped_ranges(code: [Instruction], stays: [Bool]) -> List<Range<Addresses>> {
  claim are_dropped(code, stays, result, stays.size)
  claim result.sum(range => range.end - range.start) == bytes_dropped(code, stays, stays.size)

  addresses = image.addresses(code)
  var dropped = List<Range<Addresses>>()
  for index, does_stay in stays {
    invariant are_dropped(code, stays, dropped, index)
    invariant dropped.sum(range => range.end - range.start) == bytes_dropped(code, stays, index)

    if not does_stay {
      dropped.push(Range { start: addresses[index], end: addresses[index + 1] })
    }
  }

  dropped
}
