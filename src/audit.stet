// Checks a shrunken image against its original, from the bytes alone, and knows nothing of how the
// runs were chosen or moved.
//
// If the added subroutines leave their return addresses alone, and the stacks never overflow, then
// calling one does the same as having its body there. So it's enough to paste each body back over
// its calls, and find the original code again, with every jump and call going where it went.
import ./image
import ./instructions { Instruction, return_stack_size, size_for_opcode }
import ./machine
import ./stacks { Stacks }

// The shrunken image, as it was decoded and analyzed for the audit.
pub data Passed { code: List<Instruction>, depths: Stacks }

// `first_added` is the index of the first instruction of the added subroutines. A wrong one can't
// get a bad image through.
pub fn audit(original: [u8], shrunk: [u8], first_added: Size) -> Passed? {
  claim if result is not none { machine.never_faults(shrunk) }

  code = image.decode(shrunk) catch _ { return none }
  depths = stacks.analyze(code) catch _ { return none }
  proof stacks.rules_out_faults(shrunk, code, depths)
  if first_added > code.size or not pastes_back(original, code, first_added) { return none }
  Passed { code, depths }
}

pub fn is_faithful(original: [u8], shrunk: [u8], first_added: Size) -> Bool {
  audit(original, shrunk, first_added) is not none
}

// A jump or a call at `address` in the original, which has to lead to where `target` is pasted.
type Link { address: u16, target: u16 }

// Where a body was pasted, and inside how many calls. Until it has been, `nesting` is 0.
type Pasted { address: u16 = 0, size: u16 = 0, nesting: u8 = 0 }

// Nothing is really pasted: each instruction is compared with the original at the address where it
// would go. `places` has that address for each, or for one in a subroutine, the latest.
type Paster {
  first_added: Size,
  places: List<u16>,
  jumps: List<Link> = [],
  calls: List<Link> = [],
  jumps_seen: Int = 0,
  jumpless_bodies: List<Pasted>,  // by entry, counting from `first_added`
}

fn pastes_back(original: [u8], code: [Instruction], first_added: Size) -> Bool {
  if original.size > u16.max_value() { return false }

  var paster = Paster {
    first_added,
    places: List.filled(code.size + 1, u16(0)),
    jumpless_bodies: List.filled(code.size - first_added, Pasted {}),
  }

  paster.paste(original, code, 0, 0, 0) == original.size
    and paster.calls.all(call => paster.is_linked(original, call))
}

// Pastes the instructions from `entry` on at `start`, with the bodies of the added subroutines in
// place of their calls. That's up to the first subroutine if `nesting` is 0, and else up to a
// return. Returns the address where they end, or none if they aren't the original's.
fn Paster.paste(
  edit self,
  original: [u8],
  code: [Instruction],
  entry: Size,
  start: Size,
  nesting: Int,
) -> Size? {
  if nesting > return_stack_size { return none }

  (first_jump, end) = (@jumps.size, if nesting == 0 { @first_added } else { code.size })
  var index = entry, address = start
  loop {
    (index, address) = try match_plain(original, code[..end], index, address, edit @places)
    if index == end {
      if nesting == 0 { break } else { return none }
    }

    Instruction { op, operand } = code[index]
    if op is :ret and nesting > 0 { break }
    index += 1
    if op is :call and operand >= @first_added {
      address = try @paste_body(original, code, operand, address, nesting + 1)
      continue
    }

    if address + op.size() > original.size or original[address] != op.opcode { return none }
    @jumps_seen += Int(op.is_jump())
    link = Link { address: u16(address), target: operand }
    if op is :call { @calls.push(link) } else if op.is_jump() { @jumps.push(link) }
    address += op.size()
  }

  if index == entry { return none }

  // A jump can go to a body's end, but not to the end of the image.
  last_target = if nesting == 0 { index - 1 } else { index }
  for jump in @jumps[first_jump..] {
    if not entry <= jump.target <= last_target or not @is_linked(original, jump) { return none }
  }

  @jumps.truncate(first_jump)
  address
}

// A body with no jumps comes to the same bytes wherever it goes, so it's only walked again if it's
// nested more deeply than it has been.
inline fn Paster.paste_body(
  edit self,
  original: [u8],
  code: [Instruction],
  entry: Size,
  start: Size,
  nesting: Int,
) -> Size? {
  Pasted { address, size, nesting: deepest } = @jumpless_bodies[entry - @first_added]
  if nesting <= deepest {
    is_same = original[start..].starts_with(original[address..address + size])
    return if is_same { start + size } else { none }
  }

  jumps_before = @jumps_seen
  end = try @paste(original, code, entry, start, nesting)
  if @jumps_seen == jumps_before {
    @jumpless_bodies[entry - @first_added] = Pasted {
      address: u16(start),
      size: u16(end - start),
      nesting: u8(nesting),
    }
  }

  end
}

fn Paster.is_linked(self, original: [u8], link: Link) -> Bool {
  original.load_le16(link.address + 1) == @places[link.target]
}

// Matches plain instructions, and returns the index and address of the first other one, or of the
// end. That gets its place too.
inline fn match_plain(
  original: [u8],
  code: [Instruction],
  first: Size,
  start: Size,
  edit places: [u16],
) -> (Size, Size)? {
  var index = first, address = start
  loop {
    places[index] = u16(address)
    if index == code.size or not code[index].op.is_plain() { return (index, address) }

    Instruction { op, operand } = code[index]
    size = size_for_opcode(op.opcode)
    if address + size > original.size { return none }

    // A byte that the operand doesn't have is read from within the instruction and ignored, which
    // spares a branch.
    low = u16(original[address + Int(size > 1)]) * u16(Int(size > 1))
    high = u16(original[address + size - 1]) * u16(Int(size > 2))
    if (original[address] != op.opcode) | (low + 256 * high != operand) { return none }
    (index, address) = (index + 1, address + size)
  }
}
