// Outlines the best run, again and again, until none saves anything.
import ./audit
import ./image
import ./instructions { Instruction }
import ./machine { Program }
import ./malformed { Malformed }
import ./marks { Marks }
import ./search { Search }
import ./stacks { Effect, Stacks }

// What one round did. `run_size` is the run's size in that round, which a later one may reduce.
pub data Round { run_size: Int, copies: Int, saving: Int }

pub data Outlined { code: List<Instruction>, first_added: Size, marks: Marks, rounds: List<Round> }

pub data Subroutine { round: Round, address: Int, effect: Effect }

pub data Shrunk {
  image: List<u8>,
  first_added: Size,        // The instructions from this index on are the added subroutines.
  added: List<Subroutine>,  // These are in the order of their rounds, and of their addresses.
  return_depth_before: Int,
  return_depth_after: Int,
}

pub fn shrink(original: [u8]) -> Shrunk fails Malformed {
  // An image that could fault on any input is refused.
  claim if succeeds { machine.never_faults(Program { image: original, start: 0 }) }

  // The rest hold because the answer is checked on every call.
  claim if succeeds {
    machine.never_faults(Program { image: result.image, start: 0 })
  }

  claim if succeeds {
    machine.acts_like(
      Program { image: result.image, start: 0 },
      Program { image: original, start: 0 },
    )
  }

  claim if succeeds {
    audit.is_faithful(original, result.image, result.first_added)
  }

  claim if succeeds { result.image.size <= original.size }
  claim if succeeds {
    result.image.size == original.size - result.added.sum(each => each.round.saving)
  }

  decoded = image.decode(original)
  before = stacks.analyze(decoded)
  proof stacks.rules_out_faults(Program { image: original, start: 0 }, decoded, before, 0)
  return_depth_before = before.return_depth()
  Outlined { code, first_added, rounds, .. } = outline_repeatedly(decoded, before, Marks {})
  bytes = image.encode(code)

  passed =
    audit.audit(original, bytes, first_added) else panic("the shrunken image failed its audit")
  if bytes.size > original.size { panic("the image grew") }
  added = describe_added(passed.code, passed.depths, first_added, rounds)
  if bytes.size != original.size - added.sum(each => each.round.saving) {
    panic("the rounds didn't save what the search expected")
  }

  Shrunk {
    image: bytes,
    first_added,
    added,
    return_depth_before,
    return_depth_after: passed.depths.return_depth(),
  }
}

fn outline_repeatedly(take code: List<Instruction>, take depths: Stacks, marks: Marks) -> Outlined {
  var search = Search(code, depths, marks), rounds = List<Round>()
  while search.best_run() is some(choice) {
    run_size = search.run_size(choice)
    rounds.push(Round { run_size, copies: choice.starts.size, saving: choice.saving })
    search.outline(choice)
  }

  Outlined { code: search.code(), first_added: search.first_added(), marks: search.marks(), rounds }
}

// No run has a return in it, so each added subroutine has just one, at its end.
fn describe_added(
  code: [Instruction],
  depths: Stacks,
  first_added: Int,
  rounds: [Round],
) -> List<Subroutine> {
  var added = List<Subroutine>(), entry = first_added
  var address = code[..entry].sum(instruction => instruction.op.size())
  added.reserve_exact(rounds.size)
  for round in rounds {
    added.push(Subroutine { round, address, effect: depths.effect(entry) })
    for instruction in code[entry..] {
      (entry, address) = (entry + 1, address + instruction.op.size())
      if instruction.op is :ret { break }
    }
  }

  added
}
