// Works out how deep both stacks are at each instruction, on every path, and refuses code that
// could break either. The main routine starts at 0 and at each entry, and any other at the target
// of a call.
import ./flow { Kept }
import ./image { address_of, index_at, is_image_of }
import ./instructions { Instruction, data_stack_size, return_stack_size }
import ./machine { Program, State }
import ./malformed { Malformed, Problem }

part proofs/stacks, proofs/faults, proofs/kept

// What a routine does to the data stack. `leaves` is none if the routine never returns.
pub data Effect { takes: Int, leaves: Int? }

// What holds whenever an instruction is about to run. Both depths count from its routine's start,
// so `data` is negative once the routine has used up some of its caller's numbers.
type Site { routine: u16, data: i8, stashed: i8 }

// This stands for a site that no path has got to. An optional Site would be half as large again.
const unreached = Site { routine: 0, data: 0, stashed: -1 }

inline fn Site.if_reached(self) -> Site? {
  if @stashed < 0 { none } else { self }
}

type Routine {
  entry: u16,
  is_finished: Bool = false,
  takes: i8 = 0,
  data_change: i8? = none,  // This is none until a return is found.
  data_peak: i8 = 0,        // The peaks count from the routine's start, and include what it calls.
  return_peak: i8 = 0,
}

pub type Stacks { sites: List<Site>, routines: List<Routine> = [] }

// `entries` has the indexes of the other instructions at which the cutter may start.
pub fn analyze(code: [Instruction], entries: [Int] = []) -> Stacks fails Malformed {
  require not code.is_empty()
  claim if succeeds { result.describes(code) }
  claim if succeeds {
    every entry in entries { result.is_entry(entry) }
  }

  var stacks = Stacks { sites: List.filled(code.size, unreached) }
  _ = stacks.walk_routine(code, 0, entries, 0)
  stacks
}

// Whether some path from an entry gets there.
pub inline fn Stacks.is_reachable(self, index: Int) -> Bool {
  @sites[index].if_reached() is not none
}

// How many numbers the instruction's routine has stashed. It's none if no path gets there.
pub inline fn Stacks.stashed(self, index: Int) -> i8? { @sites[index].if_reached()?.stashed }

// Routines are numbered from 0, which is the main one. It's none if no path gets there.
pub inline fn Stacks.routine_number(self, index: Int) -> u16? {
  @sites[index].if_reached()?.routine
}

pub fn Stacks.which_routines_return(self) -> List<Bool> {
  @routines.map(routine => routine.data_change is not none)
}

// The most that a routine and its callees put on the return stack.
pub fn Stacks.return_peak(self, entry: Int) -> Int { @routine_at(entry).return_peak }

// The deepest that the return stack can ever be.
pub fn Stacks.return_depth(self) -> Int { @routines[0].return_peak }

pub fn Stacks.effect(self, entry: Int) -> Effect {
  routine = @routine_at(entry)
  Effect {
    takes: routine.takes,
    leaves: routine.data_change.map(change => Int(routine.takes) + change),
  }
}

fn Stacks.site(self, index: Int) -> Site {
  @sites[index].if_reached() else panic("the instruction is reachable")
}

fn Stacks.routine_at(self, index: Int) -> read Routine { @routines[@site(index).routine] }

// Visits all that a new routine can reach, and returns its number. `nesting` counts the calls that
// led here. Only the main routine has `other_entries`.
fn Stacks.walk_routine(
  edit self,
  code: [Instruction],
  entry: Int,
  other_entries: [Int],
  nesting: Int,
) -> u16 fails Malformed {
  proved require @is_under_way(code) and not @is_reached(entry)
  proved require every other in other_entries { not @is_reached(other) }
  claim if succeeds {
    @is_under_way(code)
      and @extends(old self, old @routines.size)
      and @has_site(entry, old @routines.size, 0, 0)
      and (every other in other_entries { @has_site(other, old @routines.size, 0, 0) })
      and @is_settled_since(code, old self, [])
  }

  number = u16(@routines.size)
  @routines.push(Routine { entry: u16(entry) })
  var pending: List<Int> = other_entries + [entry]
  first_site = Site { routine: number, data: 0, stashed: 0 }
  for done, start in pending {
    invariant every index in pending[..done] { 0 <= index < code.size }
    invariant every index, site in @sites {
      site == if pending[..done].has(index) { first_site } else { (old @sites)[index] }
    }

    @sites[start] = first_site
  }

  while pending.pop() is some(start) {
    invariant @is_walking(code, number) and @extends(old self, number)
    invariant every index in pending { @is_in(index, number) }
    invariant @is_settled_since(code, old self, pending)

    spec at_start = self
    index = walk_straight(code, start, edit @sites, edit @routines[number])
    prove @is_walking(code, number)
    proof stays_settled(code, at_start, self, number)
    prove every passed in start..index { @is_settled(code, passed) }
    prove @is_settled_since(code, old self, pending + [index])

    spec at_index = self
    @visit(code, index, nesting, edit pending)
    proof stays_settled(code, at_index, self, number)
  }

  spec at_end = self
  @routines[number].is_finished = true
  proof stays_settled(code, at_end, self, number)
  number
}

// Follows one instruction to all that can come next, and adds those that are new to `pending`.
fn Stacks.visit(edit self, code: [Instruction], index: Int, nesting: Int, edit pending: List<Int>)
    fails Malformed {
  proved require @is_reached(index) and @is_walking(code, @sites[index].routine)
  spec number = (old @sites)[index].routine
  claim if succeeds { @is_walking(code, number) and @extends(old self, number) }
  claim if succeeds {
    @is_settled(code, index) and @is_settled_since(code, old self, pending)
  }

  claim if succeeds {
    every each in old pending { pending.has(each) }
  }

  claim if succeeds {
    every each in pending { (old pending).has(each) or @is_in(each, number) }
  }

  instruction = code[index]
  after = match instruction.op {
    :halt => return
    :ret => return @note_return(code, index)
    :call => @after_call(code, index, nesting) else return
    else => @after_plain(code, index)
  }

  spec noted = self
  if instruction.op.is_jump() and @arrive(code, instruction.operand, after) {
    pending.push(instruction.operand)
  }

  if instruction.op is not :jump {
    if index + 1 == code.size { fail fault(code, index, :runs_off_end) }
    if @arrive(code, index + 1, after) { pending.push(index + 1) }
  }

  proof stays_settled(code, noted, self, number)
}

// Most of the work, in a tight loop: goes through instructions that lead straight on to code that's
// new, and break no rule. Returns the index of the first that's any different.
fn walk_straight(
  code: [Instruction],
  start: Size,
  edit sites: [Site],
  edit routine: Routine,
) -> Int {
  require sites.size == code.size
  claim is_straight_walk(code, old sites, sites, start, result, -routine.takes, routine.data_peak)
  claim routine == Routine { ..old routine, takes: routine.takes, data_peak: routine.data_peak }
  claim old routine.takes
    <= routine.takes
    <= max(old routine.takes, if sites[start].routine == 0 { 0 } else { 32 })
  claim old routine.data_peak <= routine.data_peak <= max(old routine.data_peak, 32)

  site = sites[start].if_reached() else panic("a path got here")
  floor = if site.routine == 0 { 0 } else { -data_stack_size }
  var index = start
  var data = Int(site.data)
  var lowest = -Int(routine.takes)
  var highest = Int(routine.data_peak)
  while index + 1 < code.size {
    invariant data == sites[index].data

    op = code[index].op
    low = data - op.takes
    high = low + op.leaves
    if not op.is_plain()
        or low < floor
        or high > data_stack_size
        or sites[index + 1].if_reached() is not none {
      break
    }

    (data, lowest, highest) = (high, min(lowest, low), max(highest, high))
    index += 1
    sites[index] = Site { ..site, data: i8(data) }
  }

  (routine.takes, routine.data_peak) = (i8(-lowest), i8(highest))
  index
}

// Returns true if this is the first path to get there.
fn Stacks.arrive(edit self, code: [Instruction], index: Int, site: Site) -> Bool fails Malformed {
  known = @sites[index].if_reached() else {
    @sites[index] = site
    return true
  }

  if known.routine != site.routine { fail fault(code, index, :shared_code) }
  if known != site { fail fault(code, index, :uneven_stacks) }
  false
}

fn Stacks.after_plain(edit self, code: [Instruction], index: Int) -> Site fails Malformed {
  op = code[index].op
  site = @site(index)
  if site.stashed < op.takes_stashed { fail fault(code, index, :return_underflow) }
  data = site.data - op.takes + op.leaves
  stashed = site.stashed - op.takes_stashed + op.leaves_stashed
  @note_extremes(code, index, site.data - op.takes, data, stashed)
  Site { ..site, data: i8(data), stashed: i8(stashed) }
}

// Returns none if the callee never returns.
fn Stacks.after_call(edit self, code: [Instruction], index: Int, nesting: Int) -> Site?
    fails Malformed {
  proved require @is_reached(index) and @is_walking(code, @sites[index].routine)
  spec caller = (old @sites)[index]
  claim if succeeds {
    @is_walking(code, caller.routine) and @extends(old self, caller.routine)
  }

  claim if succeeds { @is_settled_since(code, old self, []) }
  claim if succeeds {
    @callee(code[index].operand) is some(callee)
      and @routines[caller.routine].covers_call(caller, callee)
      and match callee.data_change {
        none => result is none
        some(change) => result is some(next)
          and next.routine == caller.routine
          and next.stashed == caller.stashed
          and next.data == caller.data + change
      }
  }

  entry = code[index].operand
  if @sites[entry].if_reached() is none {
    // This also keeps a long chain of calls from overflowing the shrinker's own stack.
    if nesting == return_stack_size { fail fault(code, index, :return_overflow) }
    _ = @walk_routine(code, entry, [], nesting + 1)
  }

  Routine { entry: owner_entry, is_finished, takes, data_change, data_peak, return_peak, .. } =
    @routine_at(entry)
  if owner_entry != entry { fail fault(code, entry, :shared_code) }
  if not is_finished { fail fault(code, index, :recursion) }

  site = @site(index)
  spec walked = self
  @note_extremes(
    code,
    index,
    site.data - takes,
    site.data + data_peak,
    site.stashed + 1 + return_peak,
  )
  proof stays_settled(code, walked, self, caller.routine)
  Site { ..site, data: i8(site.data + try data_change) }
}

fn Stacks.note_return(edit self, code: [Instruction], index: Int) fails Malformed {
  site = @site(index)
  if site.routine == 0 { fail fault(code, index, :return_from_main) }
  if site.stashed > 0 { fail fault(code, index, :stash_left) }

  edit routine = @routines[site.routine]
  if routine.data_change is some(change) and change != site.data {
    fail fault(code, index, :uneven_returns)
  }

  routine.data_change = site.data
}

// Records how far an instruction takes the stacks. The main routine starts with both empty, and its
// calls bring in their callees' extremes, so the tests here end up covering every path.
fn Stacks.note_extremes(
  edit self,
  code: [Instruction],
  index: Int,
  data_low: Int,
  data_high: Int,
  return_high: Int,
) fails Malformed {
  number = @site(index).routine
  most_from_caller = if number == 0 { 0 } else { data_stack_size }
  if data_low < -most_from_caller { fail fault(code, index, :data_underflow) }
  if data_high > data_stack_size { fail fault(code, index, :data_overflow) }
  if return_high > return_stack_size { fail fault(code, index, :return_overflow) }

  edit routine = @routines[number]
  routine.takes = i8(max(Int(routine.takes), -data_low))
  routine.data_peak = i8(max(Int(routine.data_peak), data_high))
  routine.return_peak = i8(max(Int(routine.return_peak), return_high))
}

fn fault(code: [Instruction], index: Int, problem: Problem) -> Malformed {
  Malformed { address: image.addresses(code)[index], problem }
}
