// Keeps the repeats that might save something, and finds the best.
//
// Each has a quick upper bound on its merit. It's only examined once that could win, and the answer
// is then kept. Outlining one run never gives another more copies, more bytes or an earlier first
// copy, so even when a group is stale, nothing that has become of it can beat its old leads.

// What decides between runs. `start` is the slot of the first copy that's replaced, and slots are
// in the order of their addresses. So no two runs have the same merit.
pub data Merit { saving: i32, size: u16, start: u32 }

pub const worthless = Merit { saving: 0, size: 0, start: 0 }

pub inline fn Merit.beats(self, other: Merit) -> Bool {
  if @saving != other.saving { return @saving > other.saving }
  if @size != other.size { return @size > other.size }
  @start < other.start
}

// The runs wider than `parent_width`, and up to `width`, that all occur at the same `count` places.
// Those are the index's suffixes from `first` on. None of the runs beats `ceiling`. Once the lead
// is examined, the best of them is `width` wide, and has just that merit.
pub data Lead {
  ceiling: Merit,
  first: u32,
  count: u16,
  parent_width: u16,
  width: u16,
  is_examined: Bool = false,
}

// A group, with the ceiling that its top lead had. It's out of date if that has changed since.
data Entry { ceiling: Merit, group: u16 }

// Mending a group replaces all its leads, and few of them ever come near winning. So each group has
// a heap of its own, and only its top lead is in the queue.
pub type Leads { by_group: List<Heap<Lead>> = [], queue: Heap<Entry> = Heap() }

inline fn is_higher(a: Lead, b: Lead) -> Bool { a.ceiling.beats(b.ceiling) }

inline fn is_ahead(a: Entry, b: Entry) -> Bool { a.ceiling.beats(b.ceiling) }

pub fn Leads.new() -> Leads { Leads {} }

// Replaces a group's leads.
pub fn Leads.put(edit self, group: u16, fresh: [Lead]) {
  @by_group.grow_to(Int(group) + 1, Heap())
  @by_group[group] = Heap.of(copy fresh, is_higher)
  @enqueue(group)
}

inline fn Leads.enqueue(edit self, group: u16) {
  top = @by_group[group].peek() else return
  if top.ceiling.saving > 0 { @queue.push(Entry { ceiling: top.ceiling, group }, is_ahead) }
}

// Returns every group's leads, in no order.
pub fn Leads.current(self) -> List<Lead> { @by_group.flat_map(heap => copy heap.unordered()) }

pub type Verdict = nothing_saves | stale(group: u16) | won(Lead)

// Looks for the best lead, and stops if one that could be is in a stale group. `examine` narrows a
// lead to its best run, and returns that run's merit.
pub simd fn Leads.judge(edit self, is_stale: [Bool], examine: fn(edit Lead) -> Merit) -> Verdict {
  loop {
    Entry { ceiling, group } = @queue.peek() else return :nothing_saves
    if @by_group[group].peek()?.ceiling != ceiling {
      @queue.pop(is_ahead)
      continue
    }

    if is_stale[group] { return :stale(group) }
    var top = @by_group[group].peek() else panic("it has that ceiling")
    if top.is_examined { return :won(top) }

    top.ceiling = examine(edit top)
    top.is_examined = true
    @by_group[group].replace_first(top, is_higher)
    @queue.pop(is_ahead)
    @enqueue(group)
  }
}
