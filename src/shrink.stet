// Drops unreachable code if that was asked for, outlines the best run until none saves anything,
// and audits the result.
import ./audit
import ./dropping { Remains, Unreachable, remains_of }
import ./image
import ./instructions { Instruction }
import ./machine
import ./malformed { Malformed }
import ./marks { Addresses, Indexes, Marks, Misplaced, Moves, Range, to_addresses, to_indexes }
import ./search { Search }
import ./stacks { Effect, Stacks, analyze, rules_out_faults }

// What one round did. `run_size` is the run's size in that round, which a later one may reduce.
pub data Round { run_size: Int, copies: Int, saving: Int }

pub data Outlined {
  code: List<Instruction>,
  first_added: Size,
  marks: Marks<Indexes>,
  rounds: List<Round>,
}

pub data Subroutine { round: Round, address: Int, effect: Effect }

pub data Shrunk {
  image: List<u8>,
  first_added: Size,        // The instructions from this index on are the added subroutines.
  added: List<Subroutine>,  // These are in the order of their rounds, and of their addresses.
  return_depth_before: Int,
  return_depth_after: Int,
  moves: Moves,
  unreachable: Unreachable,
  dropped: List<Range<Addresses>>,  // each dropped instruction in the original, in order
}

pub fn Shrunk.dropped_size(self) -> Int { @dropped.sum(range => range.end - range.start) }

// Started at any entry's new address, or at 0, it never faults, and acts as the original does from
// the old one. In kept code, it does so step for step. The original never runs what was dropped.
pub spec fn Shrunk.stands_in_for(self, original: [u8]) -> Bool {
  Moves { before, after } = @moves
  after.entries.size == before.entries.size and every number in 0..=before.entries.size {
    (was, now) = (before.started(original, number), after.started(@image, number))
    machine.never_faults(now)
      and machine.acts_like(now, was)
      and every range in after.kept { machine.keeps_time(now, was, range) }
      and every range in @dropped { machine.never_reaches(was, range) }
  }
}

pub fn shrink(
  original: [u8],
  marks: Marks<Addresses> = Marks {},
  unreachable: Unreachable = :leave,
) -> Shrunk fails Malformed | Misplaced {
  // An image that could fault on any input, from any entry, is refused.
  claim if succeeds {
    every number in 0..=marks.entries.size { machine.never_faults(marks.started(original, number)) }
  }

  // The rest hold because dropping is proved, and what the rounds then do is checked on every call.
  claim if succeeds {
    result.moves.before == marks
      and result.unreachable == unreachable
      and result.stands_in_for(original)
  }

  claim if succeeds {
    remains = remains_of(original, marks, unreachable)
    moves = Moves { ..result.moves, before: remains.marks }
    result.dropped == remains.dropped
      and audit.is_faithful(remains.image, result.image, result.first_added, moves)
  }

  claim if succeeds { result.image.size <= original.size }
  claim if succeeds {
    original.size - result.image.size
      == result.dropped_size() + result.added.sum(each => each.round.saving)
  }

  Remains { image: left, marks: left_marks, dropped } = remains_of(original, marks, unreachable)
  checked = check(left, left_marks) catch e {
    // Dropping has checked the whole input already, so a fault in what it left is a bug.
    if unreachable is :drop { panic("dropping broke the code") }
    fail e
  }

  return_depth_before = checked.stacks.return_depth()
  Outlined { code, first_added, marks: moved, rounds } =
    outline_repeatedly(take checked.code, take checked.stacks, checked.marks)
  bytes = image.encode(code)
  moves = Moves { before: left_marks, after: to_addresses(moved, code) }

  passed =
    audit.audit(left, bytes, first_added, moves) else panic("the shrunken image failed its audit")
  if bytes.size > left.size { panic("the image grew") }
  added = describe_added(passed.code, passed.stacks, first_added, rounds)
  if bytes.size != left.size - added.sum(each => each.round.saving) {
    panic("the rounds didn't save what the search expected")
  }

  // The new image acts like what was left, which goes step for step with the original.
  prove every number in 0..=marks.entries.size {
    (was, now) = (marks.started(original, number), moves.after.started(bytes, number))
    machine.acts_like(now, was)
      and every range in moves.after.kept { machine.keeps_time(now, was, range) }
  } by {
    (was, now) = (marks.started(original, number), moves.after.started(bytes, number))
    between = moves.before.started(left, number)
    machine.acts_like_both(now, between, was)
    prove every range in moves.after.kept { machine.keeps_time(now, was, range) } by {
      machine.keeps_time_with_both(now, between, was, range)
    }
  }

  Shrunk {
    image: bytes,
    first_added,
    added,
    return_depth_before,
    return_depth_after: passed.stacks.return_depth(),
    moves: Moves { ..moves, before: marks },
    unreachable,
    dropped,
  }
}

// Well-formed code, with its marks and its analysis.
type Checked { code: List<Instruction>, marks: Marks<Indexes>, stacks: Stacks }

fn check(bytes: [u8], marks: Marks<Addresses>) -> Checked fails Malformed | Misplaced {
  claim if succeeds {
    every number in 0..=marks.entries.size { machine.never_faults(marks.started(bytes, number)) }
  }

  code = image.decode(bytes)
  indexes = to_indexes(marks, code)
  stacks = analyze(code, indexes.entries)
  prove every number in 0..=marks.entries.size {
    machine.never_faults(marks.started(bytes, number))
  } by {
    rules_out_faults(marks.started(bytes, number), code, stacks, indexes.start(number))
  }

  Checked { code, marks: indexes, stacks }
}

fn outline_repeatedly(
  take code: List<Instruction>,
  take stacks: Stacks,
  marks: Marks<Indexes>,
) -> Outlined {
  var search = Search(code, stacks, marks), rounds = List<Round>()
  while search.best_run() is some(choice) {
    run_size = search.run_size(choice)
    rounds.push(Round { run_size, copies: choice.starts.size, saving: choice.saving })
    search.outline(choice)
  }

  Outlined { code: search.code(), first_added: search.first_added(), marks: search.marks(), rounds }
}

// No run has a return in it, so each added subroutine has just one, at its end.
fn describe_added(
  code: [Instruction],
  stacks: Stacks,
  first_added: Int,
  rounds: [Round],
) -> List<Subroutine> {
  var added = List<Subroutine>(), index = first_added
  var address = code[..index].sum(instruction => instruction.op.size())
  added.reserve_exact(rounds.size)
  for round in rounds {
    added.push(Subroutine { round, address, effect: stacks.effect(index) })
    for instruction in code[index..] {
      (index, address) = (index + 1, address + instruction.op.size())
      if instruction.op is :ret { break }
    }
  }

  added
}
