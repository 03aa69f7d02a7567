// Finds the repeats in each group of suffixes, and bounds what each could save.
import ./groups { Group, Groups }
import ./instructions { Op }
import ./keys { key_at }
import ./leads { Bounded, Lead, Leads }
import ./safety { Safety }
import ./suffixes { count_shared, shared_of, start_of }
import ./tape { Tape }

// Each copy gives way to a call, and the subroutine costs one more copy and a return.
pub inline fn saving(copies: Int, run_size: Int) -> Int {
  copies * (run_size - Op.call.size()) - run_size - Op.ret.size()
}

// A repeat that may still take in more suffixes. `highest` and `second` are the two greatest widths
// that runs from its starts are allowed.
type Open { first: u16, width: u16, highest: u16, second: u16, leftmost: u32, rightmost: u32 }

// Copies that overlap can't all be used, so a bound can fall when the code between them gets
// shorter, though their group hasn't changed. It's looked at again once the code has lost more
// instructions than `expiry`. `outsider` is the suffix of another group that shares most with this
// one, if known.
type Watch { expiry: i32 = never_expires, outsider: Outsider? = none }

type Outsider { start: u32, shared: u16 }

const never_expires = i32.max_value()

pub type Repeats {
  watches: List<Watch> = [],  // by group
  soonest_expiry: i32 = never_expires,
  removed: i32 = 0,

  // These are only kept to save allocating them.
  outer: List<Open> = [],
  found: List<Bounded> = [],
}

pub fn Repeats.new() -> Repeats { Repeats {} }

// Brings the leads up to date, after `removed` instructions were taken out of the code.
pub simd fn Repeats.refresh(
  edit self,
  tape: Tape,
  safety: Safety,
  index: Groups,
  removed: Int,
  edit leads: Leads,
) {
  @removed += i32(removed)
  @watches.grow_to(index.groups.size, Watch {})
  for number in index.changed {
    @watches[number].outsider = none
    @scan(tape, safety, index, number, edit leads)
  }

  if @removed <= @soonest_expiry { return }
  @soonest_expiry = never_expires
  for number in 0..@watches.size {
    if @removed > @watches[number].expiry { @scan(tape, safety, index, number, edit leads) }
    @soonest_expiry = min(@soonest_expiry, @watches[number].expiry)
  }
}

// Repeats nest like brackets, with longer ones inside, so one pass with a stack finds them all.
simd fn Repeats.scan(
  edit self,
  tape: Tape,
  safety: Safety,
  index: Groups,
  number: Int,
  edit leads: Leads,
) {
  group = index.groups[number]
  members = index.members(number)
  @found.clear()
  @watches[number].expiry = never_expires

  var open = Open { first: 0, width: 0, highest: 0, second: 0, leftmost: 0, rightmost: 0 }
  for rank, member in members {
    width = if rank + 1 < members.size { u16(shared_of(members[rank + 1])) } else { 0 }
    start = u32(start_of(member))
    var inner = Open {
      first: u16(rank),
      width,
      highest: safety.widest_from(start),
      second: 0,
      leftmost: start,
      rightmost: start,
    }

    while open.width > width {
      closed = open.including(inner)
      open = @outer.pop() else panic("the outermost has width 0, and never closes")
      @consider(tape, group, number, closed, rank + 1 - closed.first, max(open.width, width))
      inner = Open { ..closed, width }
    }

    if open.width == width {
      open = open.including(inner)
    } else {
      @outer.push(open)
      open = inner
    }
  }

  @soonest_expiry = min(@soonest_expiry, @watches[number].expiry)
  leads.put(group.key, @found)
}

inline fn Open.including(self, inner: Open) -> Open {
  Open {
    ..self,
    highest: max(@highest, inner.highest),
    second: max(min(@highest, inner.highest), max(@second, inner.second)),
    leftmost: min(@leftmost, inner.leftmost),
    rightmost: max(@rightmost, inner.rightmost),
  }
}

// Makes a lead of a repeat, if it might save something. `parent_width` is 0 for the group's
// outermost.
inline fn Repeats.consider(
  edit self,
  tape: Tape,
  group: Group,
  number: Int,
  repeat: Open,
  count: Int,
  parent_width: u16,
) {
  width = min(repeat.width, repeat.second)
  if width <= parent_width { return }
  size = tape.size_of(repeat.leftmost, repeat.leftmost + width)
  if saving(count, size) <= 0 { return }

  may_overlap = group.closest <= if parent_width > 0 { parent_width } else { width }
  copies = if may_overlap {
    @most_copies(tape, group.key, number, repeat, count, parent_width)
  } else {
    count
  }

  bound = saving(copies, size)
  if bound <= 0 { return }

  first = group.first + repeat.first
  lead = Lead {
    key: group.key,
    first,
    count: u16(count),
    most_copies: u16(copies),
    parent_width,
    width,
  }

  @found.push(Bounded { lead, bound: i32(bound) })
}

// How many copies of the repeat's shortest run would fit from its first start to its last.
inline fn Repeats.most_copies(
  edit self,
  tape: Tape,
  key: u64,
  number: Int,
  repeat: Open,
  count: Int,
  parent_width: u16,
) -> Int {
  start = Int(repeat.leftmost)
  span = tape.length_of(start, repeat.rightmost)
  shortest = if parent_width > 0 {
    tape.length_of(start, start + parent_width) + 1
  } else {
    keys.key_size
  }

  slack = span - (count - 1) * shortest

  edit watch = @watches[number]
  watch.expiry = min(watch.expiry, @removed + i32(max(slack, 0)))
  if slack >= 0 { return count }
  if parent_width > 0 { return span / shortest + 1 }

  // The outermost's shortest run is one instruction more than any other group shares of it. That
  // can only go down while the group stays as it is.
  outsider = match watch.outsider {
    some(known)
      if known.shared == 0 or count_shared(tape.tokens, start, known.start, 0) == known.shared =>
        known
    else => closest_outsider(tape, key, start)
  }

  watch.outsider = outsider
  min(count, span / (tape.length_of(start, start + outsider.shared) + 1) + 1)
}

simd fn closest_outsider(tape: Tape, key: u64, start: Int) -> Outsider {
  var closest = Outsider { start: 0, shared: 0 }, other = 0
  while tape.tokens[other..].find(tape.tokens[start]) is some(skipped) {
    other += skipped
    if tape.tokens[other + closest.shared] == tape.tokens[start + closest.shared]
        and key_at(tape, other) != key {
      shared = count_shared(tape.tokens, start, other, 0)
      if shared > closest.shared {
        closest = Outsider { start: u32(other), shared: u16(shared) }
      }
    }

    other += 1
  }

  closest
}
