// Says whether a run of instructions may be replaced by a call. It may if:
// - it has no kept instruction;
// - it's entered only at the top: its middle has no entry, and nothing outside jumps or calls
//   there;
// - it's left only at the bottom: it has no return or halt, and jumps only within itself or to its
//   end;
// - it takes nothing from the return stack that it didn't put there, and leaves nothing, since the
//   call's return address will be in the way;
// - the return stack has room for that address throughout, on every path to the run.
// The data stack needs no rule, since a call doesn't touch it. A run that ends the code is judged
// as if a subroutine came next.
//
// An instruction that no run may hold is pinned on the tape. The rest is worked out just once for
// each slot: outlining moves only what's tied to nothing outside it, so it changes no other run's
// answer, and a subroutine inherits the facts of the copy that it was made from.
import ./instructions { Instruction, return_stack_size }
import ./minima { Minima }
import ./nesting { Nesting }
import ./stacks { Stacks }
import ./tape { Choice, Tape, room_for_slots }

// Slots in a row that have the same facts. An instruction has a stretch to itself unless it's plain
// and reachable, isn't an entry, and nothing jumps to it or calls it.
type Stretch { first_slot: u32, routine: u16, stashed: i8 }

// This stands in for `stashed`.
const unreachable: i8 = -1

// A bit for each of 64 slots that starts a stretch, and how many stretches start before those.
type Block { starts: u64 = 0, before: u32 = 0 }

pub type Safety {
  widest: List<u16>,  // No run that starts at a slot may be wider than this.
  blocks: List<Block>,
  stretches: List<Stretch> = [],
  earliest_starts: Minima = Minima(),  // No run that ends in a stretch may start before this.
  nesting: Nesting,
  returns: List<Bool>,  // whether each routine can
}

// Where a stretch starts, and the first and last instructions that lead to it. Its own start stands
// in for the instruction before.
type Entrance { first_source: i32, slot: u16, last_source: u16 }

pub simd fn Safety.new(code: [Instruction], stacks: Stacks, entries: [Int]) -> Safety {
  require code.size <= u16.max_value()

  returns = stacks.which_routines_return()
  var safety = Safety {
    widest: room_for_slots(code.size),
    blocks: mark_stretches(code, stacks, entries),
    nesting: Nesting(returns.size),
    returns,
  }

  safety.list_stretches(stacks)
  safety.note_nesting(code)
  entrances = safety.find_entrances(code, entries)
  safety.widest.grow_to(code.size, 0)
  look_ahead(code, entrances, safety.stretches, edit safety.widest)
  safety.earliest_starts = look_behind(code, entrances, safety.stretches)
  safety.close()
  safety
}

fn mark_stretches(code: [Instruction], stacks: Stacks, entries: [Int]) -> List<Block> {
  var blocks = List.filled(code.size / 64 + 1, Block {})
  mark(edit blocks, 0)
  for entry in entries {
    mark(edit blocks, entry)
    if entry + 1 < code.size { mark(edit blocks, entry + 1) }
  }

  for slot, instruction in code {
    if instruction.op.is_plain() and stacks.is_reachable(slot) { continue }
    mark(edit blocks, slot)
    if slot + 1 < code.size { mark(edit blocks, slot + 1) }
    if not instruction.op.has_target() { continue }
    mark(edit blocks, instruction.operand)
    if instruction.operand < code.size - 1 { mark(edit blocks, instruction.operand + 1) }
  }

  blocks
}

// Gives each stretch that the blocks have marked its facts.
simd fn Safety.list_stretches(edit self, stacks: Stacks) {
  @stretches = room_for_slots(@blocks.sum(block => block.starts.count_ones()))
  for number in 0..@blocks.size {
    @blocks[number].before = u32(@stretches.size)
    var starts = @blocks[number].starts
    while starts != 0 {
      slot = u16(64 * number + starts.trailing_zeros())
      starts &= starts - 1
      (routine, stashed) =
        (stacks.routine_number(slot) else 0, stacks.stashed(slot) else unreachable)
      @stretches.push(Stretch { first_slot: slot, routine, stashed })
    }
  }
}

// Notes each stash and call, which has a stretch to itself.
simd fn Safety.note_nesting(edit self, code: [Instruction]) {
  for number in 0..@stretches.size {
    slot = @stretches[number].first_slot
    Instruction { op, operand } = code[slot]
    if op is :stash { @note_stash(slot) }
    if op is :call { @note_call(slot, operand) }
  }
}

// Returns one for each stretch.
simd fn Safety.find_entrances(self, code: [Instruction], entries: [Int]) -> List<Entrance> {
  var entrances = @stretches.map(stretch => {
    slot = u16(stretch.first_slot)
    Entrance { slot, first_source: slot, last_source: slot }
  })

  // Unreachable jumps count too, since they also have to land where they did.
  for number in 0..entrances.size {
    slot = entrances[number].slot
    Instruction { op, operand } = code[slot]
    if not op.has_target() { continue }

    // A call counts as coming from before every run, so a routine's start is never in one's middle.
    edit landing = entrances[@stretch_number(operand)]
    landing.first_source = if op is :call { -1 } else { min(landing.first_source, i32(slot)) }
    landing.last_source = max(landing.last_source, slot)
  }

  // The cutter comes to an entry from outside every run, as a call does.
  for entry in entries { entrances[@stretch_number(entry)].first_source = -1 }
  entrances
}

inline fn mark(edit blocks: [Block], slot: Int) {
  blocks[slot >> 6].starts |= u64(1) << (slot & 63)
}

inline fn Safety.stretch_number(self, slot: Int) -> Int {
  Block { starts, before } = @blocks[slot >> 6]
  before + (starts <<% (63 - (slot & 63))).count_ones() - 1
}

inline fn Safety.facts(self, slot: Int) -> Stretch { @stretches[@stretch_number(slot)] }

// Returns the most slots from `start`, up to `width`, that may be replaced by a call, given that
// none is pinned. If they end among a call's gaps, the run that's allowed stops before that call.
pub inline fn Safety.narrow(self, start: Int, width: Int) -> Int {
  end = start + min(width, @widest[start])
  last = @stretch_number(end)
  if start >= @earliest_starts.at(last) and @facts(start).stashed == @stretches[last].stashed {
    return end - start
  }

  // No earlier end has less stashed than the start, and `earliest_starts` rules out any with more.
  found = @earliest_starts.find_last(last, start) else panic("a run can end where it starts")
  @stretches[found + 1].first_slot - 1 - start
}

// Takes in the subroutine that the tape has just been given.
pub simd fn Safety.add_subroutine(edit self, tape: Tape, choice: Choice) {
  new_start = @widest.size
  @inherit(choice.starts[0], choice.width, @nesting.add_routine())

  var falls_through = true
  for slot in new_start..new_start + choice.width {
    op = tape.movable_op(slot) else continue
    if op is :stash { @note_stash(slot) }
    if op is :call { @note_call(slot, tape.callee(slot)) }
    falls_through = match op {
      :jump => false
      :call => @returns[@facts(tape.callee(slot)).routine]
      else => true
    }
  }

  for start in choice.starts { @note_call(start, new_start) }

  exit = new_start + choice.width
  own_jumps = tape.jumps[tape.jumps.partition_point(jump => jump.slot < new_start)..]
  returns = falls_through or own_jumps.any(jump => jump.target == exit)
  @returns.push(returns)
  if not returns { @stretches[@stretch_number(exit)].stashed = unreachable }
}

// Adds slots like those of the run at `first`, and one like the slot after it, for the return.
inline fn Safety.inherit(edit self, first: Int, width: Int, routine: u16) {
  new_start = @widest.size
  @widest.grow_by(width + 1, 0)
  @widest.copy_items(first, new_start, width)

  // The stretch that closed the code is now the subroutine's first.
  @stretches[@stretches.size - 1].routine = routine
  stashed_outside = @facts(first).stashed
  var last_number = @stretch_number(first)
  for offset in 1..=width {
    @cover(new_start + offset)
    number = @stretch_number(first + offset)
    if number == last_number and offset < width { continue }

    mark(edit @blocks, new_start + offset)
    stashed = @stretches[number].stashed - stashed_outside
    @stretches.push(Stretch { first_slot: u32(new_start + offset), routine, stashed })
    @earliest_starts.push(@earliest_starts.at(number) + u32(new_start - first))
    last_number = number
  }

  @close()
}

// Adds a stretch for the slot where the next subroutine will start, so that a run can end there.
// Nothing is stashed at a subroutine's start, and no jump is tied to it.
inline fn Safety.close(edit self) {
  slot = @widest.size
  @cover(slot)
  mark(edit @blocks, slot)
  @stretches.push(Stretch { first_slot: u32(slot), routine: 0, stashed: 0 })
  @earliest_starts.push(0)
}

// The slot before has to have a block already.
inline fn Safety.cover(edit self, slot: Int) {
  if slot == 64 * @blocks.size { @blocks.push(Block { before: u32(@stretches.size) }) }
}

// Pins each instruction during which the return stack can now be full, and returns their slots.
pub simd fn Safety.pin_crowded(edit self, edit tape: Tape) -> List<u32> {
  var pinned = List<u32>()
  if not @nesting.has_newly_filled() { return pinned }
  for slot in 0..tape.width() {
    op = tape.movable_op(slot) else continue
    facts = @facts(slot)
    growth = if op is :call {
      1 + @nesting.peak(@facts(tape.callee(slot)).routine)
    } else {
      Int(op is :stash)
    }

    if @nesting.base(facts.routine) + facts.stashed + growth >= return_stack_size {
      tape.pin(slot)
      pinned.push(u32(slot))
    }
  }

  pinned
}

inline fn Safety.note_stash(edit self, slot: Int) {
  Stretch { routine, stashed, .. } = @facts(slot)
  if stashed != unreachable { @nesting.raise_peak(routine, stashed + 1) }
}

inline fn Safety.note_call(edit self, slot: Int, callee: Int) {
  Stretch { routine, stashed, .. } = @facts(slot)
  if stashed != unreachable { @nesting.add_call(routine, stashed, @facts(callee).routine) }
}

// An instruction that a run can only take in if the run starts no later than `latest_start`, and
// with no more than `most_stashed`.
type Hurdle { latest_start: i32, slot: u16, most_stashed: i8 }

// Finds the first instruction that a run from each start can't take in. A hurdle that one start
// clears can be dropped: an earlier start clears it too, or else meets another first.
inline fn look_ahead(
  code: [Instruction],
  entrances: [Entrance],
  stretches: [Stretch],
  edit widest: [u16],
) {
  var next = Hurdle { slot: u16(code.size), latest_start: -1, most_stashed: 0 }
  var later = List<Hurdle>()
  var end = code.size
  for number, entrance in reverse entrances {
    (slot, stashed) = (Int(entrance.slot), Int(stretches[number].stashed))
    while slot <= next.latest_start and stashed <= next.most_stashed {
      next = later.pop() else panic("no start clears the end of the code")
    }

    Instruction { op, operand } = code[slot]
    is_stuck = stashed == unreachable or op is :ret | :halt
    target = if is_stuck { -1 } else if op.is_jump() { Int(operand) } else { slot }
    if target >= slot and op.takes_stashed == 0 {
      for start in slot..end { widest[start] = u16(next.slot - start) }
    }

    later.push(next)
    next = Hurdle {
      slot: entrance.slot,
      latest_start: min(i32(target), entrance.first_source),
      most_stashed: i8(stashed - op.takes_stashed),
    }

    end = slot
  }
}

// A jump that keeps a run from starting before `earliest_start`, if the run ends by `latest_end`.
type Tie { earliest_start: u16, latest_end: u16 }

// The mirror image: finds how far back from each end a run can begin, and not be tied to later
// code, by a jump or by a number that it leaves stashed.
fn look_behind(code: [Instruction], entrances: [Entrance], stretches: [Stretch]) -> Minima {
  var earliest_starts = Minima()
  var last = Tie { earliest_start: 0, latest_end: u16(code.size) }, earlier = List<Tie>()
  var stashed_since = List<u16>()  // the slot from which each stashed number has been there
  for number, entrance in entrances {
    Entrance { slot, last_source, .. } = entrance
    while last.latest_end < slot { last = earlier.pop() else panic("the first tie never ends") }
    stashed = max(Int(stretches[number].stashed), 0)
    stashed_since.truncate(stashed)
    stashed_since.grow_to(stashed, slot)
    earliest_starts.push(max(last.earliest_start, stashed_since.last() else 0))
    if last_source > slot {
      earlier.push(last)
      last = Tie { earliest_start: slot, latest_end: last_source }
    }

    Instruction { op, operand } = code[slot]
    if op.is_jump() and operand > slot {
      earlier.push(last)
      last = Tie { earliest_start: slot + 1, latest_end: operand - 1 }
    }
  }

  earliest_starts
}
