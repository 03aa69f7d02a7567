// Outlines the best run, again and again, until none saves anything.
import ./audit
import ./dropping { drop_unreachable }
import ./image
import ./instructions { Instruction }
import ./machine
import ./malformed { Malformed }
import ./marks { Addresses, Indexes, Marks, Misplaced, Moves, Range, to_addresses, to_indexes }
import ./search { Search }
import ./stacks { Effect, Stacks, analyze, rules_out_faults }

// What one round did. `run_size` is the run's size in that round, which a later one may reduce.
pub data Round { run_size: Int, copies: Int, saving: Int }

pub data Outlined {
  code: List<Instruction>,
  first_added: Size,
  marks: Marks<Indexes>,
  rounds: List<Round>,
}

pub data Subroutine { round: Round, address: Int, effect: Effect }

pub data Shrunk {
  image: List<u8>,
  first_added: Size,        // The instructions from this index on are the added subroutines.
  added: List<Subroutine>,  // These are in the order of their rounds, and of their addresses.
  return_depth_before: Int,
  return_depth_after: Int,
  moves: Moves,
  // The original's addresses of each dropped instruction, in order, if dropping was asked for.
  dropped: List<Range<Addresses>>? = none,
}

pub fn Shrunk.dropped_size(self) -> Int? { @dropped?.sum(range => range.end - range.start) }

// Started at any entry's new address, or at 0, it never faults, and acts as the original does from
// the old one. In kept code, it does so step for step. The original never runs what was dropped.
pub spec fn Shrunk.stands_in_for(self, original: [u8]) -> Bool {
  Moves { before, after } = @moves
  after.entries.size == before.entries.size and every number in 0..=before.entries.size {
    (was, now) = (before.started(original, number), after.started(@image, number))
    machine.never_faults(now)
      and machine.acts_like(now, was)
      and every range in after.kept { machine.keeps_time(now, was, range) }
      and every range in (@dropped else []) { machine.never_reaches(was, range) }
  }
}

pub fn shrink(
  original: [u8],
  marks: Marks<Addresses> = Marks {},
  drops_unreachable: Bool = false,
) -> Shrunk fails Malformed | Misplaced {
  // An image that could fault on any input, from any entry, is refused.
  claim if succeeds {
    every number in 0..=marks.entries.size { machine.never_faults(marks.started(original, number)) }
  }

  // The rest hold because dropping is proved, and what the rounds then do is checked on every call.
  claim if succeeds {
    result.moves.before == marks and result.stands_in_for(original)
  }

  claim if succeeds and not drops_unreachable {
    result.dropped is none
      and audit.is_faithful(original, result.image, result.first_added, result.moves)
  }

  claim if succeeds and drops_unreachable {
    remains = drop_unreachable(original, marks)
    moves = Moves { ..result.moves, before: remains.marks }
    result.dropped == remains.dropped
      and audit.is_faithful(remains.image, result.image, result.first_added, moves)
  }

  claim if succeeds { result.image.size <= original.size }
  claim if succeeds {
    original.size - result.image.size
      == (result.dropped_size() else 0) + result.added.sum(each => each.round.saving)
  }

  if not drops_unreachable { return shrink_whole(original, marks) }

  remains = drop_unreachable(original, marks)
  shrunk = shrink_whole(remains.image, remains.marks) catch _ { panic("dropping broke the code") }
  prove every number in 0..=marks.entries.size {
    (was, now) = (marks.started(original, number), shrunk.moves.after.started(shrunk.image, number))
    machine.acts_like(now, was)
      and every range in shrunk.moves.after.kept { machine.keeps_time(now, was, range) }
  } by {
    (was, now) = (marks.started(original, number), shrunk.moves.after.started(shrunk.image, number))
    between = remains.marks.started(remains.image, number)
    machine.acts_like_both(now, between, was)
    prove every range in shrunk.moves.after.kept { machine.keeps_time(now, was, range) } by {
      machine.keeps_time_with_both(now, between, was, range)
    }
  }

  Shrunk { ..shrunk, moves: Moves { ..shrunk.moves, before: marks }, dropped: remains.dropped }
}

// Drops nothing.
fn shrink_whole(original: [u8], marks: Marks<Addresses>) -> Shrunk fails Malformed | Misplaced {
  // An image that could fault on any input, from any entry, is refused.
  claim if succeeds {
    every number in 0..=marks.entries.size { machine.never_faults(marks.started(original, number)) }
  }

  // The rest hold because the answer is checked on every call.
  claim if succeeds {
    result.moves.before == marks and result.dropped is none and result.stands_in_for(original)
  }

  claim if succeeds {
    audit.is_faithful(original, result.image, result.first_added, result.moves)
  }

  claim if succeeds { result.image.size <= original.size }
  claim if succeeds {
    result.image.size == original.size - result.added.sum(each => each.round.saving)
  }

  decoded = image.decode(original)
  indexes = to_indexes(marks, decoded)
  stacks = analyze(decoded, indexes.entries)
  prove every number in 0..=marks.entries.size {
    machine.never_faults(marks.started(original, number))
  } by {
    rules_out_faults(marks.started(original, number), decoded, stacks, indexes.start(number))
  }

  return_depth_before = stacks.return_depth()
  Outlined { code, first_added, marks: moved, rounds } =
    outline_repeatedly(decoded, stacks, indexes)
  bytes = image.encode(code)
  moves = Moves { before: marks, after: to_addresses(moved, code) }

  passed = audit.audit(original, bytes, first_added, moves)
    else panic("the shrunken image failed its audit")
  if bytes.size > original.size { panic("the image grew") }
  added = describe_added(passed.code, passed.stacks, first_added, rounds)
  if bytes.size != original.size - added.sum(each => each.round.saving) {
    panic("the rounds didn't save what the search expected")
  }

  Shrunk {
    image: bytes,
    first_added,
    added,
    return_depth_before,
    return_depth_after: passed.stacks.return_depth(),
    moves,
  }
}

fn outline_repeatedly(
  take code: List<Instruction>,
  take stacks: Stacks,
  marks: Marks<Indexes>,
) -> Outlined {
  var search = Search(code, stacks, marks), rounds = List<Round>()
  while search.best_run() is some(choice) {
    run_size = search.run_size(choice)
    rounds.push(Round { run_size, copies: choice.starts.size, saving: choice.saving })
    search.outline(choice)
  }

  Outlined { code: search.code(), first_added: search.first_added(), marks: search.marks(), rounds }
}

// No run has a return in it, so each added subroutine has just one, at its end.
fn describe_added(
  code: [Instruction],
  stacks: Stacks,
  first_added: Int,
  rounds: [Round],
) -> List<Subroutine> {
  var added = List<Subroutine>(), entry = first_added
  var address = code[..entry].sum(instruction => instruction.op.size())
  added.reserve_exact(rounds.size)
  for round in rounds {
    added.push(Subroutine { round, address, effect: stacks.effect(entry) })
    for instruction in code[entry..] {
      (entry, address) = (entry + 1, address + instruction.op.size())
      if instruction.op is :ret { break }
    }
  }

  added
}
