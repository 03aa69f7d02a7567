// Tracks how deep the return stack gets in each routine, as calls are added.
//
// A call is never forgotten. When one moves into a subroutine, the path through that subroutine is
// the deeper one, so the old call no longer decides anything. Depths then only rise, and each can
// rise no more than eight times.
import ./instructions { return_stack_size }

// `base` is the deepest that the stack can be as the routine starts, and `peak` is the most that it
// and its callees add. The calls that it makes, and those that it gets, are two linked lists.
type Routine { base: u8 = 0, peak: u8 = 0, last_made: Link = no_call, last_got: Link = no_call }

type Link = i32

const no_call: Link = -1

// `depth` counts what the caller has stashed, and the return address.
type Call { caller: u16, callee: u16, depth: u8, earlier_made: Link, earlier_got: Link }

pub type Nesting { routines: List<Routine>, calls: List<Call> = [], has_filled: Bool = false }

pub fn Nesting.new(routine_count: Size) -> Nesting {
  Nesting { routines: List.filled(routine_count, Routine {}) }
}

pub fn Nesting.add_routine(edit self) -> u16 {
  @routines.push(Routine {})
  u16(@routines.size - 1)
}

pub fn Nesting.base(self, routine: u16) -> Int { @routines[routine].base }

pub fn Nesting.peak(self, routine: u16) -> Int { @routines[routine].peak }

// Whether some routine has come to fill the stack, or to fill it sooner, since this was last asked.
pub fn Nesting.has_newly_filled(edit self) -> Bool { replace(edit @has_filled, false) }

pub fn Nesting.add_call(edit self, caller: u16, stashed: Int, callee: u16) {
  depth = u8(stashed + 1)
  earlier_got = @routines[callee].last_got
  if earlier_got != no_call {
    earlier = @calls[earlier_got]
    if earlier.caller == caller and earlier.depth >= depth { return }
  }

  earlier_made = @routines[caller].last_made
  @routines[caller].last_made = Link(@calls.size)
  @routines[callee].last_got = Link(@calls.size)
  @calls.push(Call { caller, callee, depth, earlier_made, earlier_got })
  @raise_base(callee, @base(caller) + depth)
  @raise_peak(caller, @peak(callee) + depth)
}

pub fn Nesting.raise_peak(edit self, routine: u16, peak: Int) {
  if peak <= @peak(routine) { return }
  @routines[routine].peak = u8(peak)
  @note_if_full(routine)

  var link = @routines[routine].last_got
  while link != no_call {
    Call { caller, depth, earlier_got, .. } = @calls[link]
    @raise_peak(caller, peak + depth)
    link = earlier_got
  }
}

fn Nesting.raise_base(edit self, routine: u16, base: Int) {
  if base <= @base(routine) { return }
  @routines[routine].base = u8(base)
  @note_if_full(routine)

  var link = @routines[routine].last_made
  while link != no_call {
    Call { callee, depth, earlier_made, .. } = @calls[link]
    @raise_base(callee, base + depth)
    link = earlier_made
  }
}

fn Nesting.note_if_full(edit self, routine: u16) {
  if @base(routine) + @peak(routine) >= return_stack_size { @has_filled = true }
}

test "a call deepens its callee's callees, and its caller's callers" {
  var nesting = Nesting(4)
  nesting.add_call(0, 1, 1)
  nesting.add_call(2, 0, 3)
  nesting.raise_peak(3, 2)
  expect not nesting.has_newly_filled()

  nesting.add_call(1, 2, 2)
  expect List.filled_by(4, n => (nesting.base(u16(n)), nesting.peak(u16(n))))
    == [(0, 8), (2, 6), (5, 3), (6, 2)]
  expect nesting.has_newly_filled()
  expect not nesting.has_newly_filled()
}
