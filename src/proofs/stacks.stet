// What the analysis knows as it goes. Once an instruction's facts agree with those of all that can
// come next, nothing that the walk learns later can undo that.
part of stacks

// What a finished analysis has established. It's all about one instruction at a time.
pub spec fn Stacks.describes(self, code: [Instruction]) -> Bool {
  @sites.size == code.size > 0 and @is_sound() and @is_entry(0) and every index in 0..code.size {
    if @is_reached(index) { @is_settled(code, index) }
  }
}

// The cutter may start there: it's in the main routine, and both stacks are empty.
pub spec fn Stacks.is_entry(self, index: Int) -> Bool { @has_site(index, 0, 0, 0) }

pub spec fn Stacks.is_reached(self, index: Int) -> Bool {
  0 <= index < @sites.size and @sites[index].stashed >= 0
}

spec fn Stacks.has_site(self, index: Int, routine: Int, data: Int, stashed: Int) -> Bool {
  @is_reached(index)
    and @sites[index].routine == routine
    and @sites[index].data == data
    and @sites[index].stashed == stashed
}

// Each site has a routine, and the main routine fits the cutter's stacks.
spec fn Stacks.is_sound(self) -> Bool {
  (every site in @sites { site.stashed < 0 or site.routine < @routines.size })
    and every number, routine in @routines {
      0 <= routine.takes <= (if number == 0 { 0 } else { 32 })
        and 0 <= routine.data_peak <= 32
        and 0 <= routine.return_peak <= 8
    }
}

spec fn Routine.covers(self, data_low: Int, data_high: Int, return_high: Int) -> Bool {
  -@takes <= data_low and data_high <= @data_peak and return_high <= @return_peak
}

// The instruction keeps within its routine's extremes, and all that can follow it has the site that
// it leads to.
spec fn Stacks.is_settled(self, code: [Instruction], index: Int) -> Bool {
  opaque

  Instruction { op, operand } = code.get(index) else return false
  site = @sites.get(index) else return false
  routine = @routines.get(site.routine) else return false
  if op is :halt { return true }
  if op is :ret {
    return site.routine != 0 and site.stashed == 0 and routine.data_change == site.data
  }

  if op is :call {
    callee = @callee(operand) else return false
    return routine.covers_call(site, callee)
      and if callee.data_change is some(change) {
        @has_site(index + 1, site.routine, site.data + change, site.stashed)
      }
  }

  data = site.data - op.takes + op.leaves
  stashed = site.stashed - op.takes_stashed + op.leaves_stashed
  site.stashed >= op.takes_stashed
    and routine.covers(site.data - op.takes, data, if op is :stash { stashed } else { 0 })
    and (not op.is_jump() or @has_site(operand, site.routine, data, stashed))
    and (op is :jump or @has_site(index + 1, site.routine, data, stashed))
}

// The routine that starts there, if it has been walked to its end.
spec fn Stacks.callee(self, entry: Int) -> Routine? {
  site = try @sites.get(entry)
  routine = try @routines.get(site.routine)
  if site.data == 0 and site.stashed == 0 and routine.is_finished { routine } else { none }
}

spec fn Routine.covers_call(self, site: Site, callee: Routine) -> Bool {
  @covers(
    site.data - callee.takes,
    site.data + callee.data_peak,
    site.stashed + 1 + callee.return_peak,
  )
}

// This holds all through the walk.
spec fn Stacks.is_under_way(self, code: [Instruction]) -> Bool {
  @sites.size == code.size
    and @is_sound()
    and every number, routine in @routines { @has_site(routine.entry, number, 0, 0) }
}

spec fn Stacks.is_walking(self, code: [Instruction], number: Int) -> Bool {
  @is_under_way(code) and 0 <= number < @routines.size and not @routines[number].is_finished
}

spec fn Stacks.is_in(self, index: Int, number: Int) -> Bool {
  @is_reached(index) and @sites[index].routine == number
}

// Whether the routine that starts there can return.
pub spec fn Stacks.has_return(self, entry: Int) -> Bool {
  @sites.get(entry) is some(site) and @routines.get(site.routine)?.data_change is not none
}

spec fn Routine.extends(self, earlier: Routine) -> Bool {
  @entry == earlier.entry
    and @covers(-earlier.takes, earlier.data_peak, earlier.return_peak)
    and (earlier.data_change is none or @data_change == earlier.data_change)
}

// All that was known is still so, though more may be known of the routine that's being walked.
spec fn Stacks.extends(self, earlier: Stacks, walked: Int) -> Bool {
  @sites.size == earlier.sites.size
    and @routines.size >= earlier.routines.size
    and (every index, site in earlier.sites { site.stashed < 0 or @sites[index] == site })
    and every number, routine in earlier.routines {
      if number == walked {
        @routines[number].extends(routine)
      } else {
        @routines[number] == routine
      }
    }
}

// Each instruction that has been reached since then is settled, unless it's waiting its turn.
spec fn Stacks.is_settled_since(
  self,
  code: [Instruction],
  earlier: Stacks,
  waiting: [Int],
) -> Bool {
  every index in 0..code.size {
    if @is_reached(index) and not earlier.is_reached(index) {
      waiting.has(index) or @is_settled(code, index)
    }
  }
}

// The instructions from `start` up to `end` are plain, and each has given the next its first site.
spec fn is_straight_walk(
  code: [Instruction],
  earlier: [Site],
  sites: [Site],
  start: Int,
  end: Int,
  lowest: Int,
  highest: Int,
) -> Bool {
  0 <= start <= end < code.size
    and sites.size == code.size
    and earlier.size == code.size
    and sites[start].stashed >= 0
    and (every at in 0..code.size {
      if start < at <= end {
        earlier[at].stashed < 0
          and sites[at].routine == sites[start].routine
          and sites[at].stashed == sites[start].stashed
      } else {
        sites[at] == earlier[at]
      }
    })
    and every at in start..end {
      op = code[at].op
      op.is_plain()
        and lowest <= sites[at].data - op.takes
        and sites[at].data - op.takes + op.leaves == sites[at + 1].data <= highest
    }
}

proof fn stays_settled(code: [Instruction], earlier: Stacks, later: Stacks, walked: Int) {
  require earlier.is_walking(code, walked), later.extends(earlier, walked)
  claim every index in 0..code.size {
    if earlier.is_reached(index) and earlier.is_settled(code, index) {
      later.is_settled(code, index)
    }
  }
}
