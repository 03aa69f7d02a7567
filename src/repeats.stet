// Finds the repeats in each group of suffixes, and bounds what each could save.
import masks
import ./groups { Group, Groups }
import ./keys { key_at }
import ./leads { Bounded, Lead, Leads }
import ./matches { count_shared }
import ./safety { Safety }
import ./suffixes { Suffix, shared_of, start_of }
import ./tape { Tape, saving }

// The two greatest of some widths. A run needs two copies, so it's the second that limits it.
type TopTwo { highest: u16 = 0, second: u16 = 0 }

inline fn TopTwo.including(self, other: TopTwo) -> TopTwo {
  TopTwo {
    highest: max(@highest, other.highest),
    second: max(min(@highest, other.highest), max(@second, other.second)),
  }
}

// The suffixes from rank `first` on that share `width` slots. Each has a limit on the runs from its
// start, and within that, a widest that's both safe and repeated.
type Open {
  first: u16 = 0,
  width: u16 = 0,
  limits: TopTwo = TopTwo {},
  safe_widths: TopTwo = TopTwo {},
  leftmost: u32 = 0,
  rightmost: u32 = 0,
}

// `parent_width` is 0 for a group's outermost. The bound goes by `width`, as the plain way's does,
// since bounds settle ties. But no run that's wider than `safe_width` has two safe copies.
type Repeat {
  first: u16,
  count: u16,
  parent_width: u16,
  width: u16,
  safe_width: u16,
  leftmost: u32,
  rightmost: u32,
}

// Copies that overlap can't all be used, so a bound can fall when the code between them gets
// shorter, though their group hasn't changed. The group is looked at again once the code has lost
// more instructions than its expiry.
const never_expires = i32.max_value()

// `outsider` is the suffix of another group that shares most with this one, if that's known.
type Notes { has_leads: Bool = false, outsider: Outsider? = none }

type Outsider { start: u32, shared: u16 }

pub type Repeats {
  // These go by group.
  notes: List<Notes> = [],
  expiries: List<i32> = [],
  soonest_expiry: i32 = never_expires,
  removed: i32 = 0,

  // These are only kept to save allocating them.
  outer: List<Open> = [],
  repeats: List<Repeat> = [],
  found: List<Bounded> = [],
}

const block_size = 32

pub fn Repeats.new() -> Repeats { Repeats {} }

// Replaces the leads of the groups that have just been mended.
pub simd fn Repeats.scan_mended(
  edit self,
  tape: Tape,
  safety: Safety,
  index: Groups,
  edit leads: Leads,
) {
  @notes.grow_to(index.groups.size, Notes {})
  @expiries.grow_to(index.groups.size.round_up(block_size), never_expires)
  for number in index.mended {
    @notes[number].outsider = none
    @scan(tape, safety, index, number, edit leads)
  }
}

pub fn Repeats.note_removal(edit self, instructions: Int) { @removed += i32(instructions) }

// Makes every bound exact, which only matters in a tie. No group may be stale.
pub simd fn Repeats.scan_expired(
  edit self,
  tape: Tape,
  safety: Safety,
  index: Groups,
  edit leads: Leads,
) {
  if @removed <= @soonest_expiry { return }
  now = @removed
  for first in 0..@expiries.size by block_size {
    expiries = @expiries[first..first + block_size]
    var expired = masks.bitmask_x32(lane => expiries[lane] < now)
    while expired != 0 {
      @scan(tape, safety, index, first + expired.trailing_zeros(), edit leads)
      expired &= expired - 1
    }
  }

  var soonest = never_expires
  for expiry in @expiries { soonest = min(soonest, expiry) }
  @soonest_expiry = soonest
}

simd fn Repeats.scan(
  edit self,
  tape: Tape,
  safety: Safety,
  index: Groups,
  number: Int,
  edit leads: Leads,
) {
  group = index.groups[number]
  @found.clear()
  @expiries[number] = never_expires
  if group.count > 0 {
    @repeats.clear()
    find_repeats(index.members(number), safety, edit @outer, edit @repeats)
    for at in 0..@repeats.size { @consider(tape, group, number, @repeats[at]) }
  }

  had_leads = replace(edit @notes[number].has_leads, not @found.is_empty())
  if had_leads or not @found.is_empty() { leads.put(group.key, @found) }
}

// Repeats nest like brackets, with longer ones inside, so one pass with a stack finds them all. One
// is left out unless a run of its own is allowed from two of its starts.
fn find_repeats(
  members: [Suffix],
  safety: Safety,
  edit outer: List<Open>,
  edit repeats: List<Repeat>,
) {
  require members.size <= u16.max_value()

  var open = Open {}
  for rank, member in members {
    width = if rank + 1 < members.size { shared_of(members[rank + 1]) } else { 0 }
    start = start_of(member)
    leaf = Open {
      first: u16(rank),
      width,
      limits: TopTwo { highest: safety.widest_from(start) },
      safe_widths: TopTwo { highest: u16(safety.narrow(start, max(shared_of(member), width))) },
      leftmost: start,
      rightmost: start,
    }

    if width > open.width {
      outer.push(open)
      open = leaf
      continue
    }

    open = open.including(leaf)
    while open.width > width {
      parent = outer[outer.size - 1]
      (parent_width, allowed) = (max(parent.width, width), min(open.width, open.limits.second))
      if allowed > parent_width {
        Open { first, leftmost, rightmost, .. } = open
        count = u16(rank + 1 - first)
        safe_width = min(allowed, open.safe_widths.second)
        repeats.push(Repeat {
          first,
          count,
          parent_width,
          width: allowed,
          safe_width,
          leftmost,
          rightmost,
        })
      }

      if parent.width < width {
        open.width = width
      } else {
        open = parent.including(open)
        outer.pop()
      }
    }
  }
}

inline fn Open.including(self, inner: Open) -> Open {
  Open {
    ..self,
    limits: @limits.including(inner.limits),
    safe_widths: @safe_widths.including(inner.safe_widths),
    leftmost: min(@leftmost, inner.leftmost),
    rightmost: max(@rightmost, inner.rightmost),
  }
}

// Makes a lead of a repeat, if it might save something.
inline fn Repeats.consider(edit self, tape: Tape, group: Group, number: Int, repeat: Repeat) {
  Repeat { first, count, parent_width, width, safe_width, leftmost, .. } = repeat
  size = u16(tape.size_of(leftmost, Int(leftmost) + width))
  if saving(count, size) <= 0 { return }

  may_overlap = group.closest <= if parent_width > 0 { parent_width } else { width }
  bound =
    saving(if may_overlap { @most_copies(tape, group.key, number, repeat) } else { count }, size)
  if bound <= 0 { return }

  lead = Lead {
    group: u16(number),
    first: group.first + first,
    count,
    parent_width,
    width: safe_width,
  }

  @found.push(Bounded { lead, bound: i32(bound) })
}

// How many copies of the repeat's shortest run would fit from its first start to its last.
simd fn Repeats.most_copies(edit self, tape: Tape, key: u64, number: Int, repeat: Repeat) -> u16 {
  Repeat { count, parent_width, leftmost: start, rightmost, .. } = repeat
  span = tape.length_of(start, rightmost)
  is_outermost = parent_width == 0
  shortest = if is_outermost {
    keys.key_size
  } else {
    tape.length_of(start, start + parent_width) + 1
  }

  slack = span - (count - 1) * shortest

  @expiries[number] = min(@expiries[number], @removed + i32(max(slack, 0)))
  @soonest_expiry = min(@soonest_expiry, @expiries[number])
  if slack >= 0 { return count }
  if not is_outermost { return u16(span / shortest + 1) }

  // The outermost's shortest run is one instruction more than any other group shares of it. That
  // can only go down while the group stays as it is.
  edit known = @notes[number].outsider
  outsider = if known is some(last) and last.still_shares(tape, start) {
    last
  } else {
    closest_outsider(tape, key, start)
  }

  known = outsider
  u16(min(Int(count), span / (tape.length_of(start, start + outsider.shared) + 1) + 1))
}

inline fn Outsider.still_shares(self, tape: Tape, member: u32) -> Bool {
  @shared == 0 or count_shared(tape.tokens, member, @start, 0) == @shared
}

simd fn closest_outsider(tape: Tape, key: u64, start: u32) -> Outsider {
  var closest = Outsider { start: 0, shared: 0 }, other = 0
  while tape.tokens[other..].find(tape.tokens[start]) is some(skipped) {
    other += skipped
    if tape.tokens[other + closest.shared] == tape.tokens[start + closest.shared]
        and key_at(tape, other) != key {
      shared = count_shared(tape.tokens, start, u32(other), 0)
      if shared > closest.shared { closest = Outsider { start: u32(other), shared } }
      if keys.is_last_of_key(tape, start, start + shared) { break }  // None can share more.
    }

    other += 1
  }

  closest
}
