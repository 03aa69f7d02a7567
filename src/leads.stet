// Keeps the repeats that might save something, in the order of their tokens, and finds the best.
//
// Each has a quick upper bound on its saving. It's only examined once that could win, and the
// answer is then kept. Outlining one run never lets another save more, so even when a group is
// stale, nothing that has become of it can beat its old leads.
import masks
import ./ties { Rival }

// The runs wider than `parent_width`, and up to `width`, that all occur at the same `count` places.
// Those are the index's suffixes from `first` on.
pub data Lead {
  group: u16,
  first: u32,
  count: u16,
  parent_width: u16,
  width: u16,
  is_examined: Bool = false,
}

pub data Bounded { lead: Lead, bound: i32 }

// `ceilings` has a lead's saving once it's examined, and till then its bound. Both are 0 for a lead
// that's gone but still has its place, and in the block of padding at the end.
pub type Leads {
  keys: List<u64> = [],
  leads: List<Lead> = [],
  pub readonly bounds: List<i32> = List.filled(block_size, i32(0)),
  ceilings: List<i32> = List.filled(block_size, i32(0)),
  gone: Int = 0,

  // Each block's highest ceiling, for as many blocks as haven't moved since it was worked out.
  highs: List<i32> = [],
}

const block_size = 32

pub fn Leads.new(room: Size) -> Leads {
  var leads = Leads {}
  leads.keys.reserve_exact(room)
  leads.leads.reserve_exact(room)
  leads.bounds.reserve_exact(room)
  leads.ceilings.reserve_exact(room)
  leads
}

// Replaces the leads that have this key. Keys are in the order of the tokens that leads start with.
pub simd fn Leads.put(edit self, key: u64, fresh: [Bounded]) {
  if @keys.is_empty() or @keys[@keys.size - 1] < key {
    @highs.truncate(@keys.size / block_size)
    for each in fresh { @push(key, each) }
    return
  }

  first = count_below(@keys, key)
  var end = first, gone = @gone - fresh.size
  while end < @keys.size and @keys[end] == key {
    gone += Int(@bounds[end] > 0)
    (@bounds[end], @ceilings[end]) = (0, 0)
    end += 1
  }

  extra = fresh.size - (end - first)
  if extra > 0 {
    open_up(edit @keys, end, extra, key)
    open_up(edit @leads, end, extra, fresh[0].lead)
    open_up(edit @bounds, end, extra, 0)
    open_up(edit @ceilings, end, extra, 0)
    gone += extra
    @highs.truncate(first / block_size)
  }

  @gone = gone
  for number, each in fresh {
    (@keys[first + number], @leads[first + number]) = (key, each.lead)
    (@bounds[first + number], @ceilings[first + number]) = (each.bound, each.bound)
  }

  for block in first / block_size..min(end.ceil_div(block_size), @highs.size) {
    @highs[block] = @high_in(block)
  }
}

inline fn Leads.push(edit self, key: u64, fresh: Bounded) {
  (@bounds[@keys.size], @ceilings[@keys.size]) = (fresh.bound, fresh.bound)
  @keys.push(key)
  @leads.push(fresh.lead)
  @bounds.push(0)
  @ceilings.push(0)
}

// A binary search that doesn't branch on what it reads.
inline fn count_below(keys: [u64], key: u64) -> Int {
  require not keys.is_empty()

  var low = 0, size = keys.size
  while size > 1 {
    half = size >> 1
    low += half & -Int(keys[low + half - 1] < key)
    size -= half
  }

  low + Int(keys[low] < key)
}

pub type Verdict = nothing_saves | stale(group: u16) | won(Lead) | tied(saving: i32)

// Looks for the lead that saves most, and stops if one that could is in a stale group. `examine`
// returns a lead's best saving, or 0, and narrows the lead to the width that gives that.
pub simd fn Leads.judge(edit self, is_stale: [Bool], examine: fn(edit Lead) -> Int) -> Verdict {
  if 4 * @gone > @leads.size + block_size { @close_up() }

  for block in @highs.size..@leads.size.ceil_div(block_size) { @highs.push(@high_in(block)) }
  loop {
    most = highest(@highs)
    if most == 0 { return :nothing_saves }

    var winner: Lead? = none
    for block in 0..@highs.size {
      if @highs[block] < most { continue }
      ceilings = @ceilings[block_size * block..][..block_size]
      var lanes = masks.bitmask_x32(lane => ceilings[lane] == most)
      while lanes != 0 {
        place = block_size * block + lanes.trailing_zeros()
        lanes &= lanes - 1
        if is_stale[@leads[place].group] { return :stale(@leads[place].group) }
        if @saving(place, examine) < most { continue }
        if winner is not none { return :tied(most) }
        winner = @leads[place]
      }
    }

    if winner is some(lead) { return :won(lead) }
  }
}

inline fn Leads.saving(edit self, place: Int, examine: fn(edit Lead) -> Int) -> i32 {
  if not @leads[place].is_examined {
    @ceilings[place] = i32(examine(edit @leads[place]))
    @leads[place].is_examined = true
    if place / block_size < @highs.size {
      @highs[place / block_size] = @high_in(place / block_size)
    }
  }

  @ceilings[place]
}

// Chooses among the leads that save `most`, which none can beat. No group may be stale.
pub simd fn Leads.settle_tie(edit self, most: i32, examine: fn(edit Lead) -> Int) -> Lead {
  var rivals = List<Rival>(), places = List<u32>(), lead_count = 0
  rivals.reserve(block_size)
  places.reserve(block_size)
  for first in 0..@leads.size by block_size {
    bounds = @bounds[first..first + block_size]
    present = masks.bitmask_x32(lane => bounds[lane] > 0)
    var high = masks.bitmask_x32(lane => bounds[lane] >= most)
    while high != 0 {
      lane = high.trailing_zeros()
      rank = lead_count + (present & ((u32(1) << lane) - 1)).count_ones()
      rivals.push(Rival { rank: u16(rank), bound: bounds[lane] })
      places.push(u32(first + lane))
      high &= high - 1
    }

    lead_count += present.count_ones()
  }

  winner = ties.first_out(rivals, lead_count, number => {
    @ceilings[places[number]] >= most and @saving(places[number], examine) == most
  })

  @leads[places[winner]]
}

inline fn Leads.high_in(self, block: Int) -> i32 {
  highest(@ceilings[block_size * block..][..block_size])
}

inline fn highest(numbers: [i32]) -> i32 {
  var high: i32 = 0
  for number in numbers { high = max(high, number) }
  high
}

fn Leads.close_up(edit self) {
  var kept = 0
  for place in 0..@leads.size {
    bound = @bounds[place]
    (@leads[kept], @bounds[kept], @ceilings[kept]) = (@leads[place], bound, @ceilings[place])
    @keys[kept] = @keys[place]
    kept += Int(bound > 0)
  }

  @bounds.remove_range(kept, @leads.size)
  @ceilings.remove_range(kept, @leads.size)
  @keys.truncate(kept)
  @leads.truncate(kept)
  @highs.clear()
  @gone = 0
}

// Makes room for `count` items at `place`, which the caller is to fill.
inline fn open_up<T: Plain + Copy>(edit list: List<T>, place: Int, count: Int, filler: T) {
  later = list.size - place
  list.grow_by(count, filler)
  list.copy_items(place, place + count, later)
}
