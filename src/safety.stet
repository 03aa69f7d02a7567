// Says whether a run of instructions may be replaced by a call. It may if:
// - it's entered only at the top: nothing outside jumps or calls into its middle;
// - it's left only at the bottom: it has no return or halt, and jumps only within itself or to its
//   end;
// - it takes nothing from the return stack that it didn't put there, and leaves nothing, since the
//   call's return address will be in the way;
// - the return stack has room for that address throughout, on every path to the run.
// The data stack needs no rule, since a call doesn't touch it.
//
// An instruction that no run may hold is pinned on the tape. The rest is worked out just once for
// each slot: outlining moves only what's tied to nothing outside it, so it changes no other run's
// answer, and a subroutine inherits the facts of the copy that it was made from.
import ./instructions { Instruction, return_stack_size }
import ./nesting { Nesting }
import ./stacks { Stacks }
import ./tape { Choice, Tape, room_for_slots }

// No run that starts here may be wider than `ahead`, and none that ends here, than `behind`.
// `is_plain` is for a reachable, plain instruction that nothing jumps to or calls.
type Facts { ahead: u16, behind: u16, routine: u16, stashed: i8, is_plain: Bool }

// This stands in for `stashed`.
const unreachable: i8 = -1

// `returns` says whether each routine can.
pub type Safety { facts: List<Facts>, nesting: Nesting, returns: List<Bool> }

pub fn Safety.new(code: [Instruction], stacks: Stacks) -> Safety {
  require code.size <= u16.max_value()

  returns = stacks.which_routines_return()
  var safety = Safety { facts: room_for_slots(code.size), nesting: Nesting(returns.size), returns }

  // At first, `ahead` holds one more than the first instruction that leads to the slot, and
  // `behind` holds the last. The slot itself stands in for the instruction before.
  for slot, instruction in code {
    stashed = stacks.stashed(slot) else unreachable
    safety.facts.push(Facts {
      ahead: u16(slot + 1),
      behind: u16(slot),
      routine: stacks.routine_number(slot) else 0,
      stashed,
      is_plain: instruction.op.is_plain() & (stashed != unreachable),
    })
  }

  // Unreachable jumps count too, since they also have to land where they did.
  for slot, instruction in code {
    Instruction { op, operand } = instruction
    if op.is_plain() { continue }
    if op is :stash { safety.note_stash(slot) }
    if not op.has_target() { continue }
    if op is :call { safety.note_call(slot, operand) }

    // A call counts as coming from before every run, so a routine's start is never in one's middle.
    edit landing = safety.facts[operand]
    landing.ahead = if op is :call { 0 } else { min(landing.ahead, u16(slot + 1)) }
    landing.behind = max(landing.behind, u16(slot))
    landing.is_plain = false
  }

  look_ahead(code, edit safety.facts)
  look_behind(code, edit safety.facts)
  safety
}

// Whether the slots from `start` up to `end` may be replaced by a call, if none is pinned.
pub inline fn Safety.allows(self, start: Int, end: Int) -> Bool {
  end - start <= @facts[start].ahead
    and end < @facts.size
    and end - start <= @facts[end].behind
    and @facts[start].stashed == @facts[end].stashed
}

// No run that begins at `start` and is wider than this is allowed.
pub inline fn Safety.widest_from(self, start: Int) -> u16 { @facts[start].ahead }

// Takes in the subroutine that the tape has just been given.
pub fn Safety.add_subroutine(edit self, tape: Tape, choice: Choice) {
  (first, entry) = (Int(choice.starts[0]), @facts.size)
  routine = @nesting.add_routine()
  stashed_outside = @facts[first].stashed
  for slot in first..=first + choice.width {
    facts = @facts[slot]
    @facts.push(Facts { ..facts, routine, stashed: facts.stashed - stashed_outside })
  }

  var falls_through = true
  for slot in entry..entry + choice.width {
    op = tape.movable_op(slot) else continue
    if op is :stash { @note_stash(slot) }
    if op is :call { @note_call(slot, tape.callee(slot)) }
    falls_through = match op {
      :jump => false
      :call => @returns[@facts[tape.callee(slot)].routine]
      else => true
    }
  }

  for start in choice.starts { @note_call(start, entry) }

  exit = entry + choice.width
  returns = falls_through or tape.jumps.any(jump => jump.target == exit)
  @returns.push(returns)
  if not returns { @facts[exit].stashed = unreachable }
}

// Pins each instruction during which the return stack can now be full, and returns their slots.
pub fn Safety.pin_crowded(edit self, edit tape: Tape) -> List<u32> {
  var pinned = List<u32>()
  if not @nesting.has_newly_filled() { return pinned }
  for slot, facts in @facts {
    op = tape.movable_op(slot) else continue
    growth = if op is :call {
      1 + @nesting.peak(@facts[tape.callee(slot)].routine)
    } else {
      Int(op is :stash)
    }

    if @nesting.base(facts.routine) + facts.stashed + growth >= return_stack_size {
      tape.pin(slot)
      pinned.push(u32(slot))
    }
  }

  pinned
}

fn Safety.note_stash(edit self, slot: Int) {
  Facts { routine, stashed, .. } = @facts[slot]
  if stashed != unreachable { @nesting.raise_peak(routine, stashed + 1) }
}

fn Safety.note_call(edit self, slot: Int, entry: Int) {
  Facts { routine, stashed, .. } = @facts[slot]
  if stashed != unreachable { @nesting.add_call(routine, stashed, @facts[entry].routine) }
}

// An instruction that a run can only take in if the run starts no later than `latest_start`, and
// with no more than `most_stashed`.
type Hurdle { slot: Int, latest_start: Int, most_stashed: Int }

// Finds the first instruction that a run from each start can't take in. A hurdle that one start
// clears can be dropped: an earlier start clears it too, or else meets another first.
fn look_ahead(code: [Instruction], edit facts: [Facts]) {
  require facts.size == code.size

  var next = Hurdle { slot: code.size, latest_start: -1, most_stashed: 0 }, later = List<Hurdle>()
  var slot = code.size
  while slot > 0 {
    slot -= 1
    Instruction { op, operand } = code[slot]
    stashed = Int(facts[slot].stashed)
    while slot <= next.latest_start and stashed <= next.most_stashed {
      next = later.pop() else panic("no start clears the end of the code")
    }

    is_stuck = stashed == unreachable or op is :ret | :halt
    target = if is_stuck { -1 } else if op.is_jump() { Int(operand) } else { slot }
    hurdle = Hurdle {
      slot,
      latest_start: min(target, Int(facts[slot].ahead) - 1),
      most_stashed: stashed - op.takes_stashed,
    }

    can_start = (target >= slot) & (op.takes_stashed == 0)
    facts[slot].ahead = if can_start { u16(next.slot - slot) } else { 0 }
    if slot > 0 and (hurdle.latest_start < slot or hurdle.most_stashed < facts[slot - 1].stashed) {
      later.push(next)
      next = hurdle
    }

    // Plain instructions in a row all meet the same hurdle.
    if not facts[slot].is_plain { continue }
    var ahead = facts[slot].ahead
    while slot > 0 and facts[slot - 1].is_plain {
      (slot, ahead) = (slot - 1, ahead + 1)
      facts[slot].ahead = ahead
    }
  }
}

// A jump that keeps a run from starting before `earliest_start`, if the run ends by `latest_end`.
type Tie { earliest_start: Int, latest_end: Int }

// The mirror image: finds how far back from each end a run can begin, and not be tied to later
// code.
fn look_behind(code: [Instruction], edit facts: [Facts]) {
  require facts.size == code.size

  var last = Tie { earliest_start: 0, latest_end: code.size }, earlier = List<Tie>()
  for slot, instruction in code {
    while last.latest_end < slot { last = earlier.pop() else panic("the first tie never ends") }
    last_source = Int(facts[slot].behind)
    facts[slot].behind = u16(slot - last.earliest_start)
    if facts[slot].is_plain { continue }
    if last_source > slot {
      earlier.push(last)
      last = Tie { earliest_start: slot, latest_end: last_source }
    }

    if instruction.op.is_jump() and instruction.operand > slot {
      earlier.push(last)
      last = Tie { earliest_start: slot + 1, latest_end: instruction.operand - 1 }
    }
  }
}
