// Finds the repeats in each group of suffixes, and bounds what each could save.
import ./groups { Groups }
import ./leads { Lead, Leads, Merit, worthless }
import ./safety { Safety }
import ./suffixes { Suffix, shared_of, start_of }
import ./tape { Tape, saving }

// The two greatest of some widths. A run needs two copies, so it's the second that limits it.
type TopTwo { highest: u16 = 0, second: u16 = 0 }

inline fn TopTwo.including(self, other: TopTwo) -> TopTwo {
  TopTwo {
    highest: max(@highest, other.highest),
    second: max(min(@highest, other.highest), max(@second, other.second)),
  }
}

// The suffixes from rank `first` on that share `width` slots. Each has a widest run from its start
// that's both safe and repeated.
type Open {
  first: u16 = 0,
  width: u16 = 0,
  safe_widths: TopTwo = TopTwo {},
  leftmost: u32 = 0,
  rightmost: u32 = 0,
}

// `parent_width` is 0 for a group's outermost. No run that's wider than `width` has two safe
// copies.
type Repeat { first: u16, count: u16, parent_width: u16, width: u16, leftmost: u32, rightmost: u32 }

// These are only here to save allocating them.
pub type Repeats { outer: List<Open> = [], repeats: List<Repeat> = [], found: List<Lead> = [] }

pub fn Repeats.new() -> Repeats { Repeats {} }

// Replaces the leads of the groups that have just been mended.
pub simd fn Repeats.scan_mended(
  edit self,
  tape: Tape,
  safety: Safety,
  index: Groups,
  edit leads: Leads,
) {
  for number in index.mended {
    @repeats.clear()
    find_repeats(index.members(number), safety, edit @outer, edit @repeats)

    @found.clear()
    for repeat in @repeats {
      ceiling = repeat.ceiling(tape)
      if ceiling.saving <= 0 { continue }
      Repeat { count, parent_width, width, .. } = repeat
      first = index.groups[number].first + repeat.first
      @found.push(Lead { ceiling, first, count, parent_width, width })
    }

    leads.put(number, @found)
  }
}

// Repeats nest like brackets, with longer ones inside, so one pass with a stack finds them all. One
// is left out unless a run of its own is allowed from two of its starts.
fn find_repeats(
  members: [Suffix],
  safety: Safety,
  edit outer: List<Open>,
  edit repeats: List<Repeat>,
) {
  require members.size <= u16.max_value()

  var open = Open {}
  for rank, member in members {
    width = if rank + 1 < members.size { shared_of(members[rank + 1]) } else { 0 }
    start = start_of(member)
    leaf = Open {
      first: u16(rank),
      width,
      safe_widths: TopTwo { highest: u16(safety.narrow(start, max(shared_of(member), width))) },
      leftmost: start,
      rightmost: start,
    }

    if width > open.width {
      outer.push(open)
      open = leaf
      continue
    }

    open = open.including(leaf)
    while open.width > width {
      parent = outer[outer.size - 1]
      (parent_width, allowed) = (max(parent.width, width), min(open.width, open.safe_widths.second))
      if allowed > parent_width {
        Open { first, leftmost, rightmost, .. } = open
        count = u16(rank + 1 - first)
        repeats.push(Repeat { first, count, parent_width, width: allowed, leftmost, rightmost })
      }

      if parent.width < width {
        open.width = width
      } else {
        open = parent.including(open)
        outer.pop()
      }
    }
  }
}

inline fn Open.including(self, inner: Open) -> Open {
  Open {
    ..self,
    safe_widths: @safe_widths.including(inner.safe_widths),
    leftmost: min(@leftmost, inner.leftmost),
    rightmost: max(@rightmost, inner.rightmost),
  }
}

// None of the repeat's runs beats this. Copies that overlap can't all be used, so it goes by how
// many would fit from the first start to the last.
inline fn Repeat.ceiling(self, tape: Tape) -> Merit {
  span = Int(@rightmost - @leftmost)
  if span >= (@count - 1) * Int(@width) { return @merit_with(tape, @count, @width) }

  most = min(Int(@count), span / (@parent_width + 1) + 1)
  if most < 2 { return worthless }

  // A run that's too wide to fit that many has at least one fewer.
  with_most = @merit_with(tape, most, min(span / (most - 1), Int(@width)))
  with_fewer = @merit_with(tape, most - 1, @width)
  if with_most.beats(with_fewer) { with_most } else { with_fewer }
}

inline fn Repeat.merit_with(self, tape: Tape, copies: Int, width: Int) -> Merit {
  size = tape.size_of(@leftmost, @leftmost + width)
  Merit { saving: i32(saving(copies, size)), size: u16(size), start: @leftmost }
}
