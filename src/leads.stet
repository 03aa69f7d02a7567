// Keeps the repeats that might save something, in the order of their tokens, and finds the best.
//
// Each has a quick upper bound on its saving. It's only examined once that could win, and the
// answer is then kept. Outlining one run never lets another save more, so even when a group is
// stale, nothing that has become of it can beat its old leads.
import masks
import ./ties { Rival }

part proofs/leads

// The runs wider than `parent_width`, and up to `width`, that all occur at the same `count` places.
// Those are the index's suffixes from `first` on. A lead with no such runs saves nothing, but its
// bound still counts in a tie.
pub data Lead {
  group: u16,
  first: u32,
  count: u16,
  parent_width: u16,
  width: u16,
  is_examined: Bool = false,
}

pub data Bounded { lead: Lead, bound: i32 }

// `ceilings` has a lead's saving once it's examined, and till then its bound. Both are 0 for a lead
// that's gone but still has its place, and in the block of padding at the end.
pub type Leads {
  keys: List<u64> = [],
  leads: List<Lead> = [],
  pub readonly bounds: List<i32> = List.filled(block_size, i32(0)),
  ceilings: List<i32> = List.filled(block_size, i32(0)),
  gone: Int = 0,

  // Each block's highest ceiling, for as many blocks as haven't moved since it was worked out.
  highs: List<i32> = [],
}
  claim @keys.size == @leads.size and @bounds.size == @ceilings.size == @leads.size + block_size
  claim are_in_order(@keys)
  claim every place, lead in @leads { lead.is_examined or @ceilings[place] == @bounds[place] }

  // A block's high is never out of date in a way that could hide a lead.
  claim @highs.size <= @leads.size.ceil_div(block_size)
    and are_under_highs(@ceilings, @highs, @leads.size)

// All that's known of the lead in one place.
spec data Entry { key: u64, lead: Lead, bound: i32, ceiling: i32 }

spec fn Leads.entry(self, place: Int) -> Entry {
  require 0 <= place < @leads.size

  Entry { key: @keys[place], lead: @leads[place], bound: @bounds[place], ceiling: @ceilings[place] }
}

spec fn new_entry(key: u64, fresh: Bounded) -> Entry {
  Entry { key, lead: fresh.lead, bound: fresh.bound, ceiling: fresh.bound }
}

spec fn Leads.has(self, entry: Entry) -> Bool {
  any place in 0..@leads.size { @entry(place) == entry }
}

// It's the same lead, though it may have been examined since.
spec fn Entry.follows(self, earlier: Entry) -> Bool {
  self == earlier
    or (@key == earlier.key
      and @bound == earlier.bound
      and @lead.is_examined
      and not earlier.lead.is_examined)
}

spec fn Leads.keeps_all_of(self, earlier: Leads) -> Bool {
  every before in 0..earlier.leads.size {
    earlier.bounds[before] <= 0
      or any place in 0..@leads.size { @entry(place).follows(earlier.entry(before)) }
  }
}

const block_size = 32

pub fn Leads.new(room: Size) -> Leads {
  var leads = Leads {}
  leads.keys.reserve_exact(room)
  leads.leads.reserve_exact(room)
  leads.bounds.reserve_exact(room)
  leads.ceilings.reserve_exact(room)
  leads
}

// Replaces the leads that have this key. Keys are in the order of the tokens that leads start with.
pub simd fn Leads.put(edit self, key: u64, fresh: [Bounded]) {
  claim every place in 0..old @leads.size {
    (old @keys)[place] == key or @has((old self).entry(place))
  }

  claim every each in fresh { @has(new_entry(key, each)) }
  claim every place, lead in @leads {
    @keys[place] != key
      or @ceilings[place] == 0
      or fresh.has(Bounded { lead, bound: @bounds[place] })
  }

  if @keys.is_empty() or @keys[@keys.size - 1] < key {
    @highs.truncate(@keys.size / block_size)
    for each in fresh { @push(key, each) }
    return
  }

  first = count_below(@keys, key)
  var end = first, gone = @gone - fresh.size
  while end < @keys.size and @keys[end] == key {
    invariant first <= end <= @keys.size and @has_replaced(old self, key, first, end, 0, [])

    gone += Int(@bounds[end] > 0)
    (@bounds[end], @ceilings[end]) = (0, 0)
    end += 1
  }

  prove every place in end..@keys.size { @keys[place] > key }
  extra = fresh.size - (end - first)
  spec shift = max(extra, 0)
  if extra > 0 {
    open_up(edit @keys, end, extra, key)
    open_up(edit @leads, end, extra, fresh[0].lead)
    open_up(edit @bounds, end, extra, 0)
    open_up(edit @ceilings, end, extra, 0)
    gone += extra
    @highs.truncate(first / block_size)
  }

  @gone = gone
  for number, each in fresh {
    invariant @has_replaced(old self, key, first, end, shift, fresh[..number])

    (@keys[first + number], @leads[first + number]) = (key, each.lead)
    (@bounds[first + number], @ceilings[first + number]) = (each.bound, each.bound)
  }

  prove @has_replaced(old self, key, first, end, shift, fresh)
  for block in first / block_size..min(end.ceil_div(block_size), @highs.size) {
    invariant every place in 0..min(@leads.size, block_size * @highs.size) {
      @ceilings[place] <= @highs[place / block_size]
        or max(first, block_size * block) <= place < end
    }

    @highs[block] = high_in(@ceilings, block)
  }

  prove every place in end..old @leads.size { @entry(place + shift) == (old self).entry(place) }
}

inline fn Leads.push(edit self, key: u64, fresh: Bounded) {
  proved require block_size * @highs.size <= @keys.size and every each in @keys { each <= key }
  claim @leads.size == old @leads.size + 1 and @highs == old @highs
  claim every place in 0..old @leads.size { @entry(place) == (old self).entry(place) }
  claim @entry(old @leads.size) == new_entry(key, fresh)

  (@bounds[@keys.size], @ceilings[@keys.size]) = (fresh.bound, fresh.bound)
  @keys.push(key)
  @leads.push(fresh.lead)
  @bounds.push(0)
  @ceilings.push(0)
}

// A binary search that doesn't branch on what it reads.
inline fn count_below(keys: [u64], key: u64) -> Int {
  require not keys.is_empty()
  claim 0 <= result <= keys.size
  claim if are_in_order(keys) {
    every place, each in keys { (each < key) == (place < result) }
  }

  var low = 0, size = keys.size
  while size > 1 {
    invariant if are_in_order(keys) {
      every place, each in keys {
        if place < low { each < key } else { place < low + size or each >= key }
      }
    }

    half = size >> 1
    low += half & -Int(keys[low + half - 1] < key)
    size -= half
  }

  low + Int(keys[low] < key)
}

pub type Verdict = nothing_saves | stale(group: u16) | won(Lead) | tied(saving: i32)

// Looks for the lead that saves most, and stops if one that could is in a stale group. `examine`
// returns a lead's best saving, or 0, and narrows the lead to the width that gives that.
pub simd fn Leads.judge(edit self, is_stale: [Bool], examine: fn(edit Lead) -> Int) -> Verdict {
  claim @keeps_all_of(old self)
  claim if result is :nothing_saves {
    every place in 0..@leads.size { @ceilings[place] <= 0 }
  }

  // A winner has been examined, and no other lead could match it.
  claim if result is :won(winner) {
    winner.is_examined and any chosen in 0..@leads.size {
      @leads[chosen] == winner and @ceilings[chosen] > 0 and every place in 0..@leads.size {
        place == chosen or @ceilings[place] < @ceilings[chosen]
      }
    }
  }

  // No lead could save more than those that tie, unless it has beaten its own bound.
  claim if result is :tied(most) {
    every place in 0..@leads.size {
      @ceilings[place] <= most or @ceilings[place] > @bounds[place]
    }
  }

  if 4 * @gone > @leads.size + block_size { @close_up() }

  spec closed = self
  for block in @highs.size..@leads.size.ceil_div(block_size) {
    invariant @highs.size == block and are_under_highs(@ceilings, @highs, @leads.size)

    @highs.push(high_in(@ceilings, block))
  }

  loop {
    invariant @has_only_examined(closed) and block_size * @highs.size >= @leads.size

    most = highest(@highs)
    if most == 0 { return :nothing_saves }

    var winner: Lead? = none
    spec var chosen = -1
    spec count = @highs.size
    for block in 0..@highs.size {
      invariant @has_only_examined(closed) and @highs.size == count
      invariant @has_passed(block_size * block, most, chosen)
        and @is_chosen(chosen, winner, most)
        and chosen < block_size * block

      if @highs[block] < most { continue }
      ceilings = @ceilings[block_size * block..][..block_size]
      var lanes = masks.bitmask_x32(lane => ceilings[lane] == most)
      spec var done = block_size * block
      while lanes != 0 {
        invariant @has_only_examined(closed) and @highs.size == count
        invariant block_size * block <= done <= block_size * (block + 1)
        invariant @has_passed(done, most, chosen)
          and @is_chosen(chosen, winner, most)
          and chosen < done
        invariant every place in block_size * block..block_size * (block + 1) {
          has_bit(lanes, place - block_size * block) == (place >= done and @ceilings[place] == most)
        }

        place = block_size * block + lanes.trailing_zeros()
        prove place >= done and @ceilings[place] == most
        prove @has_passed(place, most, chosen)
        spec done = place + 1
        spec with_first = lanes
        lanes &= lanes - 1
        prove every lane in 0..32 {
          has_bit(lanes, lane) == (has_bit(with_first, lane) and lane != place - block_size * block)
        }

        if is_stale[@leads[place].group] { return :stale(@leads[place].group) }
        if @saving(place, examine) < most { continue }
        if winner is not none { return :tied(most) }
        winner = @leads[place]
        spec chosen = place
      }
    }

    if winner is some(lead) { return :won(lead) }
  }
}

inline fn Leads.saving(edit self, place: Int, examine: fn(edit Lead) -> Int) -> i32 {
  claim @has_only_examined(old self) and @highs.size == old @highs.size
  claim @leads[place].is_examined and @ceilings == (old @ceilings).with_item_at(place, result)
  claim every other, lead in @leads { other == place or lead == (old @leads)[other] }

  if not @leads[place].is_examined {
    @ceilings[place] = i32(examine(edit @leads[place]))
    @leads[place].is_examined = true
    if place / block_size < @highs.size {
      @highs[place / block_size] = high_in(@ceilings, place / block_size)
    }
  }

  @ceilings[place]
}

// Chooses among the leads that save `most`, which none can beat. No group may be stale.
pub simd fn Leads.settle_tie(edit self, most: i32, examine: fn(edit Lead) -> Int) -> Lead {
  claim result.is_examined
    and any place in 0..@leads.size { @leads[place] == result and @ceilings[place] == most }

  var rivals = List<Rival>(), places = List<u32>(), lead_count = 0
  rivals.reserve(block_size)
  places.reserve(block_size)
  for first in 0..@leads.size by block_size {
    bounds = @bounds[first..first + block_size]
    present = masks.bitmask_x32(lane => bounds[lane] > 0)
    var high = masks.bitmask_x32(lane => bounds[lane] >= most)
    while high != 0 {
      lane = high.trailing_zeros()
      rank = lead_count + (present & ((u32(1) << lane) - 1)).count_ones()
      rivals.push(Rival { rank: u16(rank), bound: bounds[lane] })
      places.push(u32(first + lane))
      high &= high - 1
    }

    lead_count += present.count_ones()
  }

  winner = ties.first_out(rivals, lead_count, number => {
    @ceilings[places[number]] >= most and @saving(places[number], examine) == most
  })

  @leads[places[winner]]
}

inline fn high_in(ceilings: [i32], block: Int) -> i32 {
  claim every place in block_size * block..block_size * (block + 1) { ceilings[place] <= result }

  highest(ceilings[block_size * block..][..block_size])
}

inline fn highest(numbers: [i32]) -> i32 {
  claim result >= 0 and every number in numbers { number <= result }

  var high: i32 = 0
  for number in numbers { high = max(high, number) }
  high
}

fn Leads.close_up(edit self) {
  claim every place in 0..old @leads.size {
    (old @bounds)[place] <= 0 or @has((old self).entry(place))
  }

  var kept = 0
  spec var sources = List<Int>()
  for place in 0..@leads.size {
    invariant kept == sources.size <= place
    invariant every at, source in sources {
      0 <= source < place and @entry(at) == (old self).entry(source)
    }

    bound = @bounds[place]
    (@leads[kept], @bounds[kept], @ceilings[kept]) = (@leads[place], bound, @ceilings[place])
    @keys[kept] = @keys[place]
    kept += Int(bound > 0)
    spec sources = if bound > 0 { sources + [place] } else { sources }
  }

  @bounds.remove_range(kept, @leads.size)
  @ceilings.remove_range(kept, @leads.size)
  @keys.truncate(kept)
  @leads.truncate(kept)
  @highs.clear()
  @gone = 0
}

// Makes room for `count` items at `place`, which the caller is to fill.
inline fn open_up<T: Plain + Copy>(edit list: List<T>, place: Int, count: Int, filler: T) {
  require count >= 0
  claim list.size == old list.size + count
  claim every at in 0..place { identical(list[at], (old list)[at]) }
  claim every at in place + count..list.size { identical(list[at], (old list)[at - count]) }

  later = list.size - place
  list.grow_by(count, filler)
  list.copy_items(place, place + count, later)
}
