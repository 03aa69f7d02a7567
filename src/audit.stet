// Checks a shrunken image against its original, from the bytes alone, and knows nothing of how the
// runs were chosen or moved.
//
// If the added subroutines leave their return addresses alone, and the stacks never overflow, then
// calling one does the same as having its body there. So it's enough to paste each body back over
// its calls, and find the original code again, with every jump and call going where it went, and
// every mark where it was.
import ./flow { Kept, which_are_kept }
import ./image
import ./instructions { Instruction, return_stack_size, size_for_opcode }
import ./machine
import ./marks { Addresses, Marks, Moves, to_indexes }
import ./pasting { Body, Pasting, keeps_movements, keeps_timing, next_return, outermost }
import ./stacks { Stacks, analyze, rules_out_faults }

part proofs/audit

// The shrunken image, as it was decoded and analyzed for the audit.
pub data Passed { code: List<Instruction>, stacks: Stacks }

// `first_added` is the index of the first instruction of the added subroutines. A wrong one can't
// get a bad image through.
pub fn audit(original: [u8], shrunk: [u8], first_added: Size, moves: Moves) -> Passed? {
  claim if result is not none { moves.after.entries.size == moves.before.entries.size }
  claim if result is not none {
    every number in 0..=moves.before.entries.size { keeps_entry(original, shrunk, moves, number) }
  }

  // Pasting gives the original again, with every jump and call going where it went.
  claim if result is some(passed) {
    image.is_image_of(shrunk, passed.code)
      and Pasting { original, code: passed.code, first_added }.gives_original()
  }

  // Nothing was added to a kept range, or to anything that a call there can lead to, whether or not
  // an entry reaches it.
  claim if result is some(passed) {
    pasting = Pasting { original, code: passed.code, first_added }
    passed.stacks.describes(passed.code) and any kept: Kept {
      every range in moves.after.kept { pasting.keeps(passed.stacks, range, kept) }
    }
  }

  code = image.decode(shrunk) catch _ { return none }
  marks = to_indexes(moves.after, code) catch _ { return none }
  stacks = analyze(code, marks.entries) catch _ { return none }
  if first_added > code.size or not marks.are_before(first_added) { return none }

  places = try paste_back(original, code, first_added)
  pasted_marks: Marks<Addresses> = marks.moved(index => places[index])
  if pasted_marks != moves.before { return none }
  kept = which_are_kept(code, stacks, marks.kept, first_added)
  if not keeps_nothing_added(code, first_added, kept) { return none }

  prove every number in 0..=marks.entries.size { keeps_entry(original, shrunk, moves, number) } by {
    (before, after) = (moves.before.started(original, number), moves.after.started(shrunk, number))
    (pasting, entry) = (Pasting { original, code, first_added }, marks.start(number))
    rules_out_faults(after, code, stacks, entry)
    keeps_movements(pasting, shrunk, stacks, entry)
    if machine.never_faults(before) {
      prove every range in moves.after.kept { machine.keeps_time(after, before, range) } by {
        keeps_timing(pasting, shrunk, stacks, entry, range, kept)
      }
    }
  }

  Passed { code, stacks }
}

pub spec fn keeps_entry(original: [u8], shrunk: [u8], moves: Moves, number: Int) -> Bool {
  (before, after) = (moves.before.started(original, number), moves.after.started(shrunk, number))
  machine.never_faults(after)
    and if machine.never_faults(before) {
      machine.acts_like(after, before)
        and every range in moves.after.kept { machine.keeps_time(after, before, range) }
    }
}

pub fn is_faithful(
  original: [u8],
  shrunk: [u8],
  first_added: Size,
  moves: Moves = Moves {},
) -> Bool {
  audit(original, shrunk, first_added, moves) is not none
}

// Only an added call, and its return, take steps that the original doesn't.
fn keeps_nothing_added(code: [Instruction], first_added: Size, kept: Kept) -> Bool {
  for index, instruction in code {
    if not kept.has(index) { continue }
    if index >= first_added { return false }
    if instruction.op is :call and instruction.operand >= first_added { return false }
  }

  true
}

// A jump or a call at `address` in the original, which has to lead to where `target` is pasted.
type Link { address: u16, target: u16 }

// Where a body was pasted, and inside how many calls. Until it has been, `nesting` is 0.
type Pasted { address: u16 = 0, size: u16 = 0, nesting: u8 = 0 }

// Nothing is really pasted: each instruction is compared with the original at the address where it
// would go. `places` is a stack of those addresses, for each body that's under way.
type Paster {
  first_added: Size,
  places: List<u16> = [],
  jumps: List<Link> = [],
  calls: List<Link> = [],
  jumps_seen: Int = 0,
  jumpless_bodies: List<Pasted>,  // by entry, counting from `first_added`
}

// Returns the original's address for each instruction before the added subroutines, and for their
// end.
fn paste_back(original: [u8], code: [Instruction], first_added: Size) -> List<u16>? {
  require first_added <= code.size
  spec pasting = Pasting { original, code, first_added }
  claim if result is some(places) {
    pasting.gives_original() and adds_places(pasting, outermost(), [], places, 0, first_added + 1)
  }

  if original.size > u16.max_value() { return none }

  var paster = Paster {
    first_added,
    jumpless_bodies: List.filled(code.size - first_added, Pasted {}),
  }

  paster.places.reserve_exact(code.size + 1)
  if paster.paste(original, code, 0, 0, 0) != original.size { return none }
  if not are_linked_at(original, paster.calls, 0, paster.places) { return none }
  paster.places
}

// Pastes the instructions from `entry` on at `start`, with the bodies of the added subroutines in
// place of their calls. That's up to the first subroutine if `nesting` is 0, and else up to a
// return. Returns the address where they end, or none if they aren't the original's.
fn Paster.paste(
  edit self,
  original: [u8],
  code: [Instruction],
  entry: Size,
  start: Size,
  nesting: Size,
) -> Size? {
  proved require @is_sound(Pasting { original, code, first_added: @first_added })
  spec pasting = Pasting { original, code, first_added: old @first_added }
  spec body = Body { entry, start, nesting }
  claim if result is some(reached) { @has_pasted(old self, pasting, body, reached) }
  claim if result is not none {
    adds_places(pasting, body, old @places, @places, entry, pasting.end(body) + 1)
  }

  if nesting > return_stack_size { return none }

  (first_place, first_jump) = (@places.size, @jumps.size)
  end = if nesting == 0 { @first_added } else { code.size }
  var index = entry, address = start
  loop {
    invariant @has_walked(old self, pasting, body, index) and address == pasting.place(body, index)
    invariant adds_places(pasting, body, old @places, @places, entry, index)

    (index, address) = try match_plain(
      original,
      code[..end],
      index,
      address,
      edit @places,
      proof_only((pasting, body)),
    )
    if index == end {
      if nesting == 0 { break } else { return none }
    }

    Instruction { op, operand } = code[index]
    if op is :ret and nesting > 0 { break }
    index += 1
    if op is :call and operand >= @first_added {
      address = try @paste_body(original, code, operand, address, nesting + 1)
      continue
    }

    if address + op.size() > original.size or original[address] != op.opcode { return none }
    link = Link { address: u16(address), target: operand }
    @jumps_seen += Int(op.is_jump())
    if op is :call { @calls.push(link) } else if op.is_jump() { @jumps.push(link) }
    address += op.size()
  }

  if index == entry { return none }

  // A jump can go to a body's end, but not to the end of the image.
  landings = @places[first_place..@places.size - Int(nesting == 0)]
  if not are_linked_at(original, @jumps[first_jump..], entry, landings) { return none }
  @jumps.truncate(first_jump)
  address
}

// A body with no jumps comes to the same bytes wherever it goes, so it's only walked again if it's
// nested more deeply than it has been.
inline fn Paster.paste_body(
  edit self,
  original: [u8],
  code: [Instruction],
  entry: Size,
  start: Size,
  nesting: Size,
) -> Size? {
  proved require nesting > 0 and @is_sound(Pasting { original, code, first_added: @first_added })
  spec pasting = Pasting { original, code, first_added: old @first_added }
  spec body = Body { entry, start, nesting }
  claim if result is some(reached) {
    @has_pasted(old self, pasting, body, reached) and @places == old @places
  }

  known = @jumpless_bodies[entry - @first_added]
  if nesting <= known.nesting {
    if not original[start..].starts_with(original[known.address..][..known.size]) { return none }
    proof reuses(pasting, body, known, @are_calls_right(pasting))
    return start + known.size
  }

  (first_place, jumps_before) = (@places.size, @jumps_seen)
  end = try @paste(original, code, entry, start, nesting)
  @places.truncate(first_place)
  if @jumps_seen == jumps_before {
    @jumpless_bodies[entry - @first_added] = Pasted {
      address: u16(start),
      size: u16(end - start),
      nesting: u8(nesting),
    }
  }

  end
}

// `places` has those of the instructions from `entry` on.
fn are_linked_at(original: [u8], links: [Link], entry: Size, places: [u16]) -> Bool {
  claim if result {
    every link in links {
      places.get(link.target - entry) is some(place) and leads_to(original, link, place)
    }
  }

  links.all(link => places.get(link.target - entry) == original.load_le16(link.address + 1))
}

// Matches plain instructions, and returns the index and address of the first other one, or of the
// end. That gets its place too.
inline fn match_plain(
  original: [u8],
  code: [Instruction],
  first: Size,
  start: Size,
  edit places: List<u16>,
  within_body: ProofOnly<(Pasting, Body)>,
) -> (Size, Size)? {
  spec pasting = within_body.0
  spec body = within_body.1
  proved require original == pasting.original and code.is_prefix_of(pasting.code)
  proved require body.nesting <= 8 and body.entry <= first and start == pasting.place(body, first)
  claim if result is some((end, reached)) {
    end <= code.size
      and (end == code.size or not code[end].op.is_plain())
      and are_plain_copies(pasting, body, first, end)
      and reached == pasting.place(body, end)
      and adds_places(pasting, body, old places, places, first, end + 1)
  }

  var index = first, address = start
  loop {
    invariant address == pasting.place(body, index)

    places.push(u16(address))
    if index == code.size or not code[index].op.is_plain() { return (index, address) }

    Instruction { op, operand } = code[index]
    size = size_for_opcode(op.opcode)
    if address + size > original.size { return none }

    // A byte that the operand doesn't have is read from within the instruction and ignored, which
    // spares a branch.
    low = u16(original[address + Int(size > 1)]) * u16(Int(size > 1))
    high = u16(original[address + size - 1]) * u16(Int(size > 2))
    if (original[address] != op.opcode) | (low + 256 * high != operand) { return none }
    (index, address) = (index + 1, address + size)
  }
}
