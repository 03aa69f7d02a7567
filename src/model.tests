// The spec's rules, written in the slow and obvious way. It shares the shrinker's records and its
// table of instructions, and calls none of its logic.
import ./instructions { Instruction }
import ./marks { Indexes, Marks, Range }

type Entry = stashed_number | return_to(Int)

// Each instruction, with every return stack that it can start with.
pub type States = Set<(Int, List<Entry>)>

// Runs well-formed code down every path at once, from 0 and from each of `entries`.
pub fn reachable_states(code: [Instruction], entries: [Int] = []) -> States {
  var states = States(), pending: List<(Int, List<Entry>)> = [(0, [])]
  for entry in entries { pending.push((entry, [])) }
  while pending.pop() is some((index, stack)) {
    if states.has((index, stack)) { continue }
    states.add((index, stack))
    target = Int(code[index].operand)
    match code[index].op {
      :halt => {}
      :jump => pending.push((target, stack))
      :jump_if_zero | :count_down => pending.append([(target, stack), (index + 1, stack)])
      :call => pending.push((target, stack + [:return_to(index + 1)]))
      :stash => pending.push((index + 1, stack + [:stashed_number]))
      :unstash => pending.push((index + 1, copy stack[..stack.size - 1]))
      :ret => {
        :return_to(caller) = stack[stack.size - 1] else panic("a return found a stashed number")
        pending.push((caller, copy stack[..stack.size - 1]))
      }
      else => pending.push((index + 1, stack))
    }
  }

  states
}

pub fn deepest_return_stack(states: States) -> Int {
  states.map(((_, stack)) => stack.size).max() else 0
}

// A routine that's under way, and how deep the data stack was when it began. `entry` is where it
// was called, and is none for the one that the paths begin in.
type Frame { entry: Int?, return_to: Int, data_at_entry: Int, stashed: Int = 0 }

// Where a path has got to. The depth of the data stack counts from where the path began.
type Visit { index: Int, data: Int, frame: Frame, callers: List<Frame> }

// Follows every path from `starts`, until it halts, returns from there or `visit` refuses a step.
// Returns false for that last. The code may be malformed, if `visit` refuses what can't go on.
fn follow_paths(code: [Instruction], starts: [Int], visit: fn(Visit) -> Bool) -> Bool {
  first = Frame { entry: none, return_to: 0, data_at_entry: 0 }
  var seen = Set<Visit>()
  var pending = starts.map(index => Visit { index, data: 0, frame: first, callers: [] })
  while pending.pop() is some(now) {
    if seen.has(now) { continue }
    seen.add(now)
    if not visit(now) { return false }

    Instruction { op, operand } = code[now.index]
    var next = Visit { ..now, index: now.index + 1, data: now.data - op.takes + op.leaves }
    match op {
      :halt => continue
      :jump => next.index = operand
      :jump_if_zero | :count_down => pending.push(Visit { ..next, index: operand })
      :stash => next.frame.stashed += 1
      :unstash => next.frame.stashed -= 1
      :call => {
        next.callers.push(now.frame)
        next.frame = Frame { entry: operand, return_to: now.index + 1, data_at_entry: now.data }
        next.index = operand
      }
      :ret => {
        next.frame = next.callers.pop() else continue
        next.index = now.frame.return_to
      }
      else => {}
    }

    pending.push(next)
  }

  true
}

// The rules for paths in NOTES.md. Recursion needs none of its own, as it overflows the stack.
pub fn is_well_formed(code: [Instruction], entries: [Int] = []) -> Bool {
  var arrivals = Map<Int, (Int?, Int, Int)>(), changes = Map<Int?, Int>()
  follow_paths(code, [0] + entries, now => {
    Visit { index, data, frame, callers } = now
    op = code.get(index)?.op else return false
    change = data - frame.data_at_entry
    arrival = (frame.entry, change, frame.stashed)
    if arrivals.get_or_insert(index, arrival) != arrival { return false }
    if not op.takes <= data <= 32 { return false }
    if frame.stashed + callers.sum(caller => caller.stashed + 1) > 8 { return false }
    match op {
      :unstash | :peek | :count_down => frame.stashed > 0
      :ret => frame.stashed == 0
        and callers.size > 0
        and changes.get_or_insert(frame.entry, change) == change
      else => true
    }
  })
}

// How many of its caller's numbers a routine can reach, and how many it leaves in their place, if
// it can return.
pub fn takes_and_leaves(code: [Instruction], entry: Int) -> (Int, Int?) {
  var takes = 0, change: Int? = none
  _ = follow_paths(code, [entry], now => {
    op = code[now.index].op
    takes = max(takes, op.takes - now.data)
    if op is :ret and now.callers.is_empty() { change = now.data }
    true
  })

  (takes, change.map(amount => takes + amount))
}

// What decides whether a copy is safe, besides the code.
pub data Facts { states: States, entries: List<Int>, kept: Set<Int> }

// The instructions from `first_added` on, if any, are subroutines that earlier rounds added.
pub fn facts_of(code: [Instruction], marks: Marks<Indexes>, first_added: Int? = none) -> Facts {
  states = reachable_states(code, marks.entries)
  ranged = marks.kept.flat_map(range => indexes(range.start, range.end))

  // All that a call in one of the ranges can lead to is kept too.
  targets = ranged.filter(at => code[at].op is :call).map(at => Int(code[at].operand))
  kept = Set.of(ranged).union(all_led_to(code, states, targets, first_added else code.size))
  Facts { states, entries: marks.entries, kept }
}

// `starts`, and all that they can lead to by a jump, a call or running on. A call that an entry
// reaches runs on only if it can return, and every other call is taken to return. The original
// stops at `end`.
fn all_led_to(code: [Instruction], states: States, starts: [Int], end: Int) -> Set<Int> {
  var found = Set.of(starts), known = 0
  var never_return = Set.of(states.map(((index, _)) => index).filter(at => code[at].op is :call))
  for (index, stack) in states {
    if code[index].op is :ret and stack.last() is some(:return_to(after_call)) {
      _ = never_return.swap_remove(after_call - 1)
    }
  }

  while found.size > known {
    newest = copy found.keys()[known..]
    known = found.size
    for index in newest {
      Instruction { op, operand } = code[index]
      if op.has_target() { found.add(operand) }
      if op is :jump | :ret | :halt or never_return.has(index) { continue }
      if index + 1 < end { found.add(index + 1) }
    }
  }

  found
}

// What's left of some code and its marks, and the old indexes of the rest.
pub data Remains { code: List<Instruction>, marks: Marks<Indexes>, dropped: List<Int> }

pub fn without_unreachable(code: [Instruction], marks: Marks<Indexes>) -> Remains {
  Facts { states, kept, .. } = facts_of(code, marks)
  reached = Set.of(states.map(((index, _)) => index))
  stays = reached.union(all_led_to(code, states, kept.keys(), code.size))
  left = stays.keys().sorted()
  Remains {
    code: left.map(index => {
      Instruction { op, operand } = code[index]
      if not op.has_target() { return code[index] }
      Instruction { op, operand: u16(left.find(operand) else panic("the target was dropped")) }
    }),
    marks: Marks {
      entries: marks.entries.map(entry => count_before(left, entry)),
      kept: marks.kept.map(range => {
        Range { start: count_before(left, range.start), end: count_before(left, range.end) }
      }),
    },
    dropped: indexes(0, code.size).filter(index => not stays.has(index)),
  }
}

fn count_before(left: [Int], place: Int) -> Int { left.count(index => index < place) }

// A run of `length` instructions, and the copies of it that calls replace.
pub data Run { starts: List<Int>, length: Int }

// The greater score wins: it's the saving, then the run's bytes, then how early its first replaced
// copy is.
pub type Score = (Int, Int, Int)

// Every run that saves a byte scores more than this, and no other does.
pub const no_gain: Score = (0, Int.max_value(), 0)

pub fn score(code: [Instruction], run: Run) -> Score {
  first = run.starts.first() else return no_gain
  calls = run.starts.size
  size = code[first..first + run.length].sum(instruction => 1 + instruction.op.operand.size)
  (calls * size - (calls * 3 + size + 1), size, -first)
}

// Compares every safe run with every other, and returns the winner, if it saves anything.
pub fn best_run(code: [Instruction], marks: Marks<Indexes> = Marks {}) -> Run? {
  facts = facts_of(code, marks)
  var best: Run? = none, best_score = no_gain
  for length in 1..=code.size / 2 {
    starts = indexes(0, code.size - length + 1)
    for first in starts {
      twins = starts.filter(start => start >= first and is_same_run(code, first, start, length))
      if twins.size < 2 { continue }
      run = safe_copies(code, facts, twins, length)
      if score(code, run) > best_score { (best_score, best) = (score(code, run), run) }
    }
  }

  best
}

// Whether some safe run scores more than `to_beat`. This is quick enough for large code, as it only
// compares two runs if they were the same without their last instructions.
pub fn can_beat(code: [Instruction], facts: Facts, to_beat: Score) -> Bool {
  var pending: List<(Int, List<Int>)> = [(1, indexes(0, code.size))]
  while pending.pop() is some((length, starts)) {
    by_last = starts.filter(start => start + length <= code.size).group_by(start => {
      Instruction { op, operand } = code[start + length - 1]
      (op.opcode, Int(operand) - if op is :jump | :jump_if_zero | :count_down { start } else { 0 })
    })

    for _, twins in by_last {
      if twins.size < 2 { continue }
      if score(code, take_copies(twins, length, _ => true)) > to_beat
          and score(code, safe_copies(code, facts, twins, length)) > to_beat {
        return true
      }

      pending.push((length + 1, twins))
    }
  }

  false
}

// The copies that are replaced, if the run of `length` instructions at `start` is outlined.
pub fn run_at(code: [Instruction], facts: Facts, start: Int, length: Int) -> Run {
  twins = indexes(0, code.size - length + 1).filter(each => is_same_run(code, start, each, length))
  safe_copies(code, facts, twins, length)
}

fn safe_copies(code: [Instruction], facts: Facts, twins: [Int], length: Int) -> Run {
  take_copies(twins, length, start => is_safe_to_outline(code, facts, start, start + length))
}

// From the lowest up, takes each copy that's allowed, and doesn't overlap the last one taken.
fn take_copies(twins: [Int], length: Int, allows: fn(Int) -> Bool) -> Run {
  var starts = List<Int>(), free_from = 0
  for start in twins {
    if start >= free_from and allows(start) {
      starts.push(start)
      free_from = start + length
    }
  }

  Run { starts, length }
}

fn is_same_run(code: [Instruction], first: Int, second: Int, length: Int) -> Bool {
  for offset in 0..length {
    (a, b) = (code[first + offset], code[second + offset])
    is_jump = a.op is :jump | :jump_if_zero | :count_down
    if a.op != b.op or Int(b.operand) - a.operand != if is_jump { second - first } else { 0 } {
      return false
    }
  }

  true
}

pub fn is_safe_to_outline(code: [Instruction], facts: Facts, start: Int, end: Int) -> Bool {
  Facts { states, entries, kept } = facts
  if indexes(start, end).any(index => kept.has(index)) { return false }
  if entries.any(entry => start < entry < end) { return false }
  if not is_left_at_bottom(code, start, end) or not is_entered_at_top(code, start, end) {
    return false
  }

  var inside =
    Set.of(states.filter_map(state => if start <= state.0 <= end { state } else { none }))

  // A copy that ends the image is judged as if a subroutine, which something calls, came after it.
  if end == code.size { inside.add((end, [:return_to(1)])) }
  indexes(start, end + 1).all(index => inside.any(((at, _)) => at == index))
    and keeps_to_its_own_stash(code, inside, start, end)
    and has_room_for_a_call(states, start, end)
}

fn is_entered_at_top(code: [Instruction], start: Int, end: Int) -> Bool {
  for index, instruction in code {
    is_from_outside = match instruction.op {
      :call => true
      :jump | :jump_if_zero | :count_down => not start <= index < end
      else => false
    }

    if is_from_outside and start < instruction.operand < end { return false }
  }

  true
}

fn is_left_at_bottom(code: [Instruction], start: Int, end: Int) -> Bool {
  code[start..end].all(instruction => match instruction.op {
    :ret | :halt => false
    :jump | :jump_if_zero | :count_down => start <= instruction.operand <= end
    else => true
  })
}

fn keeps_to_its_own_stash(code: [Instruction], states: States, start: Int, end: Int) -> Bool {
  at_start = stashed_at(states, start)
  stashed_at(states, end) == at_start and indexes(start, end).all(index => {
    code[index].op is not :unstash | :peek | :count_down or stashed_at(states, index) > at_start
  })
}

fn stashed_at(states: States, index: Int) -> Int {
  for (at, stack) in states {
    if at != index { continue }
    return stack.size - 1 - (stack.find_last_where(entry => entry is :return_to(_)) else -1)
  }

  panic("the instruction is reachable")
}

// The stack can't be full while the cutter is in the run, or in anything that the run called.
fn has_room_for_a_call(states: States, start: Int, end: Int) -> Bool {
  states.all(((at, stack)) => {
    stack.size < 8
      or not (start <= at < end or stack.any(entry => {
        entry is :return_to(after_call) and start < after_call <= end
      }))
  })
}

fn indexes(start: Int, end: Int) -> List<Int> {
  List.filled_by(end - start, offset => start + offset)
}
