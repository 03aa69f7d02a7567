// Says whether a run of instructions may be replaced by a call. It may if:
// - it has no kept instruction;
// - it's entered only at the top: its middle has no entry, and nothing outside jumps or calls
//   there;
// - it's left only at the bottom: it has no return or halt, and jumps only within itself or to its
//   end;
// - it takes nothing from the return stack that it didn't put there, and leaves nothing, since the
//   call's return address will be in the way;
// - the return stack has room for that address throughout, on every path to the run.
// The data stack needs no rule, since a call doesn't touch it.
//
// Most of this is worked out once for each start and each end, so a question takes constant time.
import ../instructions { Instruction, return_stack_size }
import ../marks { Indexes, Marks }
import ../stacks { Stacks }
import ./depths { return_depths }

// What the rules need to know of one instruction. Where it has no target, or nothing leads to it
// but the instruction before, its own index stands in, as that's inside any run that it's in.
type Facts {
  is_movable: Bool,
  stashed: i8?,  // This is none if the instruction is unreachable.
  stashed_untouched: i8,
  target: u16,
  first_source: i32,
  last_source: u16,
}

pub type Safety { facts: List<Facts>, latest_ends: List<u16>, earliest_starts: List<u16> }

// The instructions from `first_added` on, if any, are subroutines that earlier rounds added.
pub fn survey(
  code: [Instruction],
  stacks: Stacks,
  marks: Marks<Indexes>,
  first_added: Int? = none,
) -> Safety {
  facts = gather_facts(code, stacks, marks, first_added else code.size)
  Safety { latest_ends: latest_ends(facts), earliest_starts: earliest_starts(facts), facts }
}

// Whether the instructions from `start` up to `end` may be replaced by a call.
pub fn Safety.allows(self, start: Int, end: Int) -> Bool {
  require 0 <= start < end <= @facts.size

  if end > @latest_ends[start] { return false }

  // A subroutine's start would come after the image. Nothing is stashed there, or tied to it.
  if end == @facts.size { return @facts[start].stashed == 0 }
  start >= @earliest_starts[end] and @facts[start].stashed == @facts[end].stashed
}

// No run that begins at `start` and is longer than this is allowed.
pub fn Safety.longest_from(self, start: Int) -> Int { @latest_ends[start] - start }

// If this is false, no run with the instruction in it is allowed.
pub fn Safety.is_movable(self, index: Int) -> Bool { @facts[index].is_movable }

fn gather_facts(
  code: [Instruction],
  stacks: Stacks,
  marks: Marks<Indexes>,
  first_added: Int,
) -> List<Facts> {
  depths = return_depths(code, stacks)
  kept = kept_instructions(code[..first_added], stacks, marks)
  var facts = List.filled_by(code.size, index => {
    Instruction { op, operand } = code[index]
    stashed = stacks.stashed(index)
    Facts {
      is_movable: depths[index] is some(depth)
        and depth < return_stack_size
        and op is not :ret | :halt
        and not kept.has(index),
      stashed,
      stashed_untouched: i8((stashed else 0) - op.takes_stashed),
      target: if op.is_jump() { operand } else { u16(index) },
      first_source: i32(index),
      last_source: u16(index),
    }
  })

  // Unreachable jumps count too, since they also have to land where they did.
  for index, instruction in code {
    if not instruction.op.has_target() { continue }
    edit landing = facts[instruction.operand]

    // A call counts as coming from before every run, so a routine's start is never in one's middle.
    source = if instruction.op is :call { -1 } else { i32(index) }
    landing.first_source = min(landing.first_source, source)
    landing.last_source = max(landing.last_source, u16(index))
  }

  for entry in marks.entries { facts[entry].first_source = -1 }
  facts
}

// `code` leaves out the added subroutines, which kept code never calls, or runs on into.
fn kept_instructions(code: [Instruction], stacks: Stacks, marks: Marks<Indexes>) -> Set<Int> {
  var ranged = Set<Int>(), called = Set<Int>(), pending = List<Int>()
  for range in marks.kept {
    for index in range.start..range.end {
      ranged.add(index)
      if code[index].op is :call { pending.push(code[index].operand) }
    }
  }

  while pending.pop() is some(index) {
    if index == code.size or called.has(index) { continue }
    called.add(index)
    Instruction { op, operand } = code[index]
    if op.has_target() { pending.push(operand) }
    is_last_call =
      op is :call and stacks.is_reachable(index) and stacks.effect(operand).leaves is none
    if op is not :jump | :ret | :halt and not is_last_call { pending.push(index + 1) }
  }

  ranged.union(called)
}

// For each start, the first instruction that a run from there can't take in, because it can't move,
// or is tied to earlier code by a jump or a stashed number. What suits a run that starts inside
// this one suits this one too, so the search leaps over it, and the whole pass is linear.
fn latest_ends(facts: [Facts]) -> List<u16> {
  var ends = List.filled(facts.size, u16(0))
  for start in reverse 0..facts.size {
    var end = start
    if facts[start].stashed is some(stashed) {
      while facts.get(end) is some(next)
          and next.is_movable
          and next.target >= start
          and next.stashed_untouched >= stashed
          and (end == start or next.first_source >= start) {
        end = max(Int(ends[end]), end + 1)
      }
    }

    ends[start] = u16(end)
  }

  ends
}

// The mirror image: for each end, how far back a run can begin without being tied to later code.
fn earliest_starts(facts: [Facts]) -> List<u16> {
  var starts = List.filled_by(facts.size, index => u16(index))
  for end in 0..facts.size {
    var start = end
    while start > 0
        and facts[start - 1].target <= end
        and (start == end or facts[start].last_source < end) {
      start = min(Int(starts[start]), start - 1)
    }

    starts[end] = u16(start)
  }

  starts
}
