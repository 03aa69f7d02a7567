// Keeps the repeats that might save something, and finds the best.
//
// Each has a quick upper bound on its merit. It's only examined once that could win, and the answer
// is then kept. Outlining one run never gives another more copies, more bytes or an earlier first
// copy, so even when a group is stale, nothing that has become of it can beat its old leads.

// What decides between runs. `start` is the slot of the first copy that's replaced, and slots are
// in the order of their addresses. So no two runs have the same merit.
pub data Merit { saving: i32, size: u16, start: u32 }

pub const worthless = Merit { saving: 0, size: 0, start: 0 }

pub inline fn Merit.beats(self, other: Merit) -> Bool {
  if @saving != other.saving { return @saving > other.saving }
  if @size != other.size { return @size > other.size }
  @start < other.start
}

// The runs wider than `parent_width`, and up to `width`, that all occur at the same `count` places.
// Those are the index's suffixes from `first` on. None of the runs beats `ceiling`. Once the lead
// is examined, the best of them is `width` wide, and has just that merit.
pub data Lead {
  ceiling: Merit,
  group: u16,
  first: u32,
  count: u16,
  parent_width: u16,
  width: u16,
  is_examined: Bool = false,
}

// A group's leads are replaced by starting a new edition. The old ones are dropped as they're met.
data Entry { lead: Lead, edition: u32 }

pub type Leads {
  heap: Heap<Entry> = Heap(),
  editions: List<u32> = [],  // These go by group.
  sweep_at: Int = 0,         // the size at which the heap is next rid of old editions
}

inline fn is_ahead(a: Entry, b: Entry) -> Bool { a.lead.ceiling.beats(b.lead.ceiling) }

inline fn Entry.is_current(self, editions: [u32]) -> Bool { @edition == editions[@lead.group] }

pub fn Leads.new(room: Size) -> Leads {
  var leads = Leads { sweep_at: room }
  leads.heap.reserve(room)
  leads
}

// Replaces a group's leads.
pub fn Leads.put(edit self, group: u16, fresh: [Lead]) {
  @editions.grow_to(Int(group) + 1, 0)
  @editions[group] += 1
  if @heap.size > @sweep_at { @sweep() }
  for lead in fresh {
    @heap.push(Entry { lead, edition: @editions[group] }, is_ahead)
  }
}

// Returns every group's leads, in no order.
pub fn Leads.current(self) -> List<Lead> {
  @heap.unordered().filter(entry => entry.is_current(@editions)).map(entry => entry.lead)
}

fn Leads.sweep(edit self) {
  @heap.retain(entry => entry.is_current(@editions), is_ahead)
  @sweep_at = max(@sweep_at, 2 * @heap.size)
}

pub type Verdict = nothing_saves | stale(group: u16) | won(Lead)

// Looks for the best lead, and stops if one that could be is in a stale group. `examine` narrows a
// lead to its best run, and returns that run's merit.
pub simd fn Leads.judge(edit self, is_stale: [Bool], examine: fn(edit Lead) -> Merit) -> Verdict {
  loop {
    var top = @heap.peek() else return :nothing_saves
    if not top.is_current(@editions) or top.lead.ceiling.saving <= 0 {
      @heap.pop(is_ahead)
      continue
    }

    if is_stale[top.lead.group] { return :stale(top.lead.group) }
    if top.lead.is_examined { return :won(top.lead) }

    top.lead.ceiling = examine(edit top.lead)
    top.lead.is_examined = true
    @heap.replace_first(top, is_ahead)
  }
}
