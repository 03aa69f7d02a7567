// Where the cutter can go from each instruction, whether or not an entry reaches it, and so
// which instructions `--keep` keeps.
//
// `end` is where the original's instructions end, and any added subroutines begin. Nothing has
// checked unreachable code's paths, so one may run off that end, which leads nowhere.
import ./instructions { Instruction }
import ./marks { Indexes, Range }
import ./stacks { Stacks }

// Says of each instruction whether it's in a kept range, and whether a call in one can lead to it.
pub data Kept { is_ranged: List<Bool>, is_called: List<Bool> }

pub inline fn Kept.has(self, index: Int) -> Bool { @is_ranged[index] or @is_called[index] }

// Every call in a range counts, whether or not an entry reaches it.
pub spec fn Kept.follows_calls(self, code: [Instruction], stacks: Stacks, end: Int) -> Bool {
  is_closed(code, stacks, @is_called, end)
    and @is_ranged.size == code.size
    and every index, instruction in code {
      if @is_ranged[index] and instruction.op is :call {
        @is_called.get(instruction.operand) == true
      }
    }
}

pub fn which_are_kept(
  code: [Instruction],
  stacks: Stacks,
  ranges: [Range<Indexes>],
  end: Size,
) -> Kept {
  claim has_all_of(result.is_ranged, ranges) and result.follows_calls(code, stacks, end)

  is_ranged = which_are_in(ranges, code.size)
  var is_target = List.filled(code.size, false)
  if ranges.is_empty() { return Kept { is_ranged, is_called: is_target } }

  for index, instruction in code {
    if is_ranged[index] and instruction.op is :call { is_target[instruction.operand] = true }
  }

  Kept { is_ranged, is_called: with_all_led_to(code, stacks, is_target, end) }
}

// Says of each of `count` instructions whether it's in one of the ranges.
pub fn which_are_in(ranges: [Range<Indexes>], count: Size) -> List<Bool> {
  claim result.size == count and has_all_of(result, ranges)
  claim if ranges.is_empty() { not result.has(true) }

  var is_ranged = List.filled(count, false)
  for range in ranges { is_ranged[range.start..range.end].fill(true) }
  is_ranged
}

spec fn has_all_of(is_ranged: [Bool], ranges: [Range<Indexes>]) -> Bool {
  every range in ranges {
    every index in 0..is_ranged.size {
      if range.has(index) { is_ranged[index] }
    }
  }
}

// Returns the members, and all that they can lead to by a jump, a call or running on.
pub fn with_all_led_to(
  code: [Instruction],
  stacks: Stacks,
  take members: List<Bool>,
  end: Size,
) -> List<Bool> {
  require members.size == code.size
  claim is_closed(code, stacks, result, end)
  claim every index, is_member in old members {
    if is_member { result[index] }
  }

  var pending = List<Int>()
  for index, is_member in members {
    if is_member { pending.push(index) }
  }

  while pending.pop() is some(index) {
    // Each member is waiting its turn, or has been followed.
    invariant members.size == code.size and every at in 0..code.size {
      (if (old members)[at] { members[at] })
        and if members[at] {
          pending.has(at) or has_all_after(code, stacks, members, end, at)
        }
    }

    Instruction { op, operand } = code[index]
    if op.has_target() and not replace(edit members[operand], true) { pending.push(operand) }
    if runs_on(code, stacks, end, index) and not replace(edit members[index + 1], true) {
      pending.push(index + 1)
    }
  }

  members
}

// All that a member can lead to is a member too.
pub spec fn is_closed(code: [Instruction], stacks: Stacks, members: [Bool], end: Int) -> Bool {
  members.size == code.size and every index in 0..code.size {
    if members[index] { has_all_after(code, stacks, members, end, index) }
  }
}

spec fn has_all_after(
  code: [Instruction],
  stacks: Stacks,
  members: [Bool],
  end: Int,
  index: Int,
) -> Bool {
  Instruction { op, operand } = code.get(index) else return false
  (not op.has_target() or members.get(operand) == true)
    and (not may_run_on(code, stacks, end, index) or members.get(index + 1) == true)
}

// A call that an entry reaches runs on only if it can return. Every other call is taken to return.
spec fn may_run_on(code: [Instruction], stacks: Stacks, end: Int, index: Int) -> Bool {
  Instruction { op, operand } = code.get(index) else return false
  op is not :jump | :ret | :halt
    and if stacks.is_reached(index) {
      op is not :call or stacks.has_return(operand)
    } else {
      index + 1 < end
    }
}

fn runs_on(code: [Instruction], stacks: Stacks, end: Size, index: Int) -> Bool {
  claim result == may_run_on(code, stacks, end, index)

  Instruction { op, operand } = code[index]
  if op is :jump | :ret | :halt { return false }
  if not stacks.is_reachable(index) { return index + 1 < end }
  op is not :call or stacks.effect(operand).leaves is not none
}
