// Keeps the repeats that might save something, and finds the best.
//
// Each has a quick upper bound on its merit. It's only examined once that could win, and the answer
// is then kept. Outlining one run never gives another more copies, more bytes or an earlier first
// copy, so even when a group is stale, nothing that has become of it can beat its old leads.

// What decides between runs. `start` is the slot of the first copy that's replaced, and slots are
// in the order of their addresses. So no two runs have the same merit.
pub data Merit { saving: i32, size: u16, start: u32 }

pub const worthless = Merit { saving: 0, size: 0, start: 0 }

pub inline fn Merit.beats(self, other: Merit) -> Bool {
  // The greater saving wins, then the greater size, then the lower start.
  claim result == ((@saving, @size, other.start) > (other.saving, other.size, @start))

  if @saving != other.saving { return @saving > other.saving }
  if @size != other.size { return @size > other.size }
  @start < other.start
}

// The runs wider than `parent_width`, and up to `width`, that all occur at the same `count` places.
// Those are the index's suffixes from `first` on. None of the runs beats `ceiling`. Once the lead
// is examined, the best of them is `width` wide, and has just that merit.
pub data Lead {
  ceiling: Merit,
  first: u32,
  count: u16,
  parent_width: u16,
  width: u16,
  is_examined: Bool = false,
}

// A group, with the ceiling that its top lead had. It's out of date if that has changed since.
data Entry { ceiling: Merit, group: u16 }

// Mending a group replaces all its leads, and few of them ever come near winning. So each group has
// a heap of its own, and only its top lead is in the queue.
pub type Leads { by_group: List<Heap<Lead>> = [], queue: Heap<Entry> = Heap() }
  claim every heap in @by_group { is_heap(heap.items(), is_higher) }
  claim is_heap(@queue.items(), is_ahead)
    and every entry in @queue.items() { entry.ceiling.saving > 0 }

  // The queue is never out of date in a way that could hide a lead.
  claim every group, heap in @by_group { is_queued(heap.items(), group, @queue.items()) }

spec fn is_queued(leads: [Lead], group: Int, queue: [Entry]) -> Bool {
  leads.size == 0
    or leads[0].ceiling.saving <= 0
    or any entry in queue { entry.group == group and entry.ceiling == leads[0].ceiling }
}

// It's the same lead, though it may have been examined since.
spec fn Lead.follows(self, earlier: Lead) -> Bool {
  self == earlier
    or (not earlier.is_examined
      and self == Lead { ..earlier, ceiling: @ceiling, width: @width, is_examined: true })
}

spec fn Leads.keeps_all_of(self, earlier: Leads) -> Bool {
  @by_group.size == earlier.by_group.size and every group, heap in earlier.by_group {
    every before in heap.items() {
      any lead in @by_group[group].items() { lead.follows(before) }
    }
  }
}

inline fn is_higher(a: Lead, b: Lead) -> Bool { a.ceiling.beats(b.ceiling) }

inline fn is_ahead(a: Entry, b: Entry) -> Bool { a.ceiling.beats(b.ceiling) }

pub fn Leads.new() -> Leads { Leads {} }

// Replaces a group's leads.
pub fn Leads.put(edit self, group: u16, fresh: [Lead]) {
  claim group < @by_group.size and is_permutation(@by_group[group].items(), fresh)
  claim @by_group.size >= old @by_group.size and every other, heap in old @by_group {
    other == group or @by_group[other].items() == heap.items()
  }

  @by_group.grow_to(Int(group) + 1, Heap())
  @by_group[group] = Heap.of(copy fresh, is_higher)
  enqueue(edit @queue, group, @by_group[group])
}

inline fn enqueue(edit queue: Heap<Entry>, group: u16, leads: Heap<Lead>) {
  top = leads.peek() else return
  if top.ceiling.saving > 0 { queue.push(Entry { ceiling: top.ceiling, group }, is_ahead) }
}

pub type Verdict = nothing_saves | stale(group: u16) | won(Lead)

// Looks for the best lead, and stops if one that could be is in a stale group. `examine` returns
// the merit and the width of a lead's best run.
pub simd fn Leads.judge(edit self, is_stale: [Bool], examine: fn(Lead) -> (Merit, u16)) -> Verdict {
  claim @keeps_all_of(old self)
  claim if result is :nothing_saves {
    every heap in @by_group {
      every lead in heap.items() { lead.ceiling.saving <= 0 }
    }
  }

  // A winner is up to date, has been examined and saves something, and no lead could beat it.
  claim if result is :won(winner) {
    winner.is_examined
      and winner.ceiling.saving > 0
      and (any group, heap in @by_group {
        heap.items().has(winner) and is_stale.get(group) == false
      })
      and every heap in @by_group {
        every lead in heap.items() { not lead.ceiling.beats(winner.ceiling) }
      }
  }

  loop {
    invariant @keeps_all_of(old self)

    Entry { ceiling, group } = @queue.peek() else return :nothing_saves
    if @by_group[group].peek()?.ceiling != ceiling {
      @queue.pop(is_ahead)
      continue
    }

    if is_stale[group] { return :stale(group) }
    top = @by_group[group].peek() else panic("it has that ceiling")
    if top.is_examined { return :won(top) }

    (merit, width) = examine(top)
    @by_group[group].replace_first(
      Lead { ..top, ceiling: merit, width, is_examined: true },
      is_higher,
    )
    @queue.pop(is_ahead)
    enqueue(edit @queue, group, @by_group[group])
  }
}

// Returns every group's leads, in no order.
pub fn Leads.current(self) -> List<Lead> { @by_group.flat_map(heap => copy heap.unordered()) }
