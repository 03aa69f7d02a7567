// A suffix array that's kept up to date as runs are outlined.
//
// It's in groups, one for each key that two or more suffixes have. A change to the code can only
// move a suffix whose match with its neighbors reaches that far. So just those are sorted again,
// and a round's work depends on what it changed, and hardly on the size of the code.
import masks
import sorted/numbers
import ./keys { key_at, no_key }
import ./suffixes { Suffix, everything, shared_of, start_of, suffix }
import ./tape { Choice, Tape, room_for_slots }

// The members are `count` of the suffixes, from `first` on. No two start within `closest` slots of
// each other, unless they're in different routines.
pub data Group { key: u64, first: u32, count: u16, closest: u16, is_changed: Bool = true }

const block_size = 32

pub type Groups {
  pub readonly groups: List<Group> = [],
  pub readonly suffixes: List<Suffix>,
  pub readonly changed: List<u16> = [],  // the groups that are new, different or gone in this round
  unused: List<u16> = [],

  // These go by slot. A suffix's reach is how many tokens decide its place, or 0 if it's in no
  // group.
  reaches: List<u16>,
  owners: List<u16>,
  misplaced: List<u32> = [],  // a bit for each slot
  longest_reach: Int = 0,

  // These are only kept to save allocating them.
  staying: List<Suffix> = [],
  leaving: List<u32> = [],
}

// The tape can't have gaps yet. This also pins the jumps that can never be in a repeated run.
pub simd fn Groups.new(edit tape: Tape) -> Groups {
  var index = Groups {
    suffixes: keys.all_keys(tape),
    reaches: room_for_slots(tape.width()),
    owners: room_for_slots(tape.width()),
  }

  index.cover(tape)
  index.form_groups(0, number => number)
  index.pin_lone_loops(edit tape)
  for number in 0..index.groups.size { index.sort(tape, number) }
  index
}

pub inline fn Groups.members(self, number: Int) -> [Suffix] {
  Group { first, count, .. } = @groups[number]
  @suffixes[first..first + count]
}

// Catches up with the tape, which has outlined `choice`. `altered` has the other slots whose tokens
// are different, in order.
pub simd fn Groups.update(edit self, tape: Tape, choice: Choice, altered: [u32]) {
  for number in copy @changed {
    @groups[number].is_changed = false
    if @groups[number].count == 0 { @unused.push(number) }
  }

  @changed.clear()
  @cover(tape)

  // A suffix that only differs from its neighbors at the changed token still does, unless it's a
  // jump, which can come to match another by chance.
  entry = tape.width() - 1 - choice.width
  var done = 0
  for start in choice.starts {
    @touch(done, start, start + choice.width, may_match: tape.is_jump(entry))
    done = start + choice.width
  }

  done = 0
  for slot in altered {
    @touch(done, slot, slot + 1, may_match: true)
    done = slot + 1
  }

  @leaving.clear()
  for at in 0..@changed.size {
    @mend(tape, @changed[at], choice.starts[0], entry, choice.width)
  }

  @regroup_leavers(tape)
}

fn Groups.cover(edit self, tape: Tape) {
  blocks = tape.width() / block_size + 1
  @reaches.grow_to(block_size * blocks, 0)
  @owners.grow_to(block_size * blocks, 0)
  @misplaced.grow_to(blocks, 0)
}

// Turns the suffixes from `first` on into groups. Till then, each is a key and a number, which
// `slot_of` turns into a slot and keeps in order.
inline fn Groups.form_groups(edit self, first: Int, slot_of: fn(Int) -> Int) {
  numbers.sort_u64s(edit @suffixes[first..])
  var next = first, kept = first
  while next < @suffixes.size {
    key = @suffixes[next] & ~0xffff
    var end = next + 1
    while end < @suffixes.size and @suffixes[end] & ~0xffff == key { end += 1 }
    if end - next > 1 {
      number = @unused.pop() else u16(@groups.size)
      var group = Group { key, first: u32(kept), count: u16(end - next), closest: everything }
      var last_slot = -everything
      for at in next..end {
        slot = slot_of(Int(@suffixes[at] & 0xffff))
        group.closest = u16(min(Int(group.closest), slot - last_slot))
        (@suffixes[kept], @owners[slot], @reaches[slot]) = (suffix(slot), number, 1)
        (kept, last_slot) = (kept + 1, slot)
      }

      if number == @groups.size { @groups.push(group) } else { @groups[number] = group }
      @changed.push(number)
    }

    next = end
  }

  @suffixes.truncate(kept)
}

// A run can only hold a jump back if it holds the whole loop, and a loop can't be repeated if it
// has a suffix that's in no group. Pinning such a jump saves following it as it gets shorter.
fn Groups.pin_lone_loops(self, edit tape: Tape) {
  var last_alone = -1, searched = 0
  for number in 0..tape.jumps.size {
    jump = tape.jumps[number]

    // A token has only 16 bits for the distance, so a long way back can match a long way forward.
    if jump.target > jump.slot or jump.slot - jump.target + tape.width() > 1 << 16 { continue }
    if @reaches[searched..jump.slot + 1].find_last(0) is some(at) { last_alone = searched + at }
    searched = jump.slot + 1
    if last_alone >= jump.target and tape.is_jump(jump.slot) { tape.pin(jump.slot) }
  }
}

inline fn Groups.sort(edit self, tape: Tape, number: Int) {
  Group { first, count, .. } = @groups[number]
  suffixes.sort(tape.tokens, edit @suffixes[first..first + count])
  @note_reaches(first, count)
}

inline fn Groups.note_reaches(edit self, first: Int, count: Int) {
  var with_next = 0, longest = @longest_reach
  for member in reverse @suffixes[first..first + count] {
    reach = max(shared_of(member), with_next) + 1
    @reaches[start_of(member)] = u16(reach)
    (with_next, longest) = (shared_of(member), max(longest, reach))
  }

  @longest_reach = longest
}

// The tokens from `start` up to `end` have changed. The suffixes before `done` that reach them also
// reach an earlier change, and have been seen to.
inline fn Groups.touch(edit self, done: Int, start: Int, end: Int, may_match: Bool) {
  for block in max(done, start - @longest_reach) / block_size..=(end - 1) / block_size {
    first = block_size * block
    reaches = @reaches[first..first + block_size]
    distance = i32(start - first)
    var reached = masks.bitmask_x32(lane => i32(reaches[lane]) > max(distance -% i32(lane), 0))
    reached &= u32.max_value() >> max(first + block_size - end, 0)
    @misplaced[block] |= reached
    while reached != 0 {
      slot = first + reached.trailing_zeros()
      reached &= reached - 1
      edit group = @groups[@owners[slot]]
      if group.is_changed or (slot + @reaches[slot] - 1 == start and not may_match) { continue }
      group.is_changed = true
      @changed.push(@owners[slot])
    }
  }
}

// Takes out a group's misplaced members, and puts back those that still have its key. One that was
// in the first copy of the run, at `origin`, now has a twin in the subroutine, at `entry`.
inline fn Groups.mend(edit self, tape: Tape, number: Int, origin: Int, entry: Int, width: Int) {
  Group { key, first, count, .. } = @groups[number]
  edit members = @suffixes[first..first + count]
  @staying.clear()
  var kept = 0, shared = 0
  for at in 0..members.size {
    start = start_of(members[at])
    shared = min(shared, shared_of(members[at]))
    bit = u32(1) << (start % block_size)
    if @misplaced[start / block_size] & bit == 0 {
      members[kept] = suffix(start, shared)
      (kept, shared) = (kept + 1, everything)
      continue
    }

    @misplaced[start / block_size] ^= bit
    @reaches[start] = 0
    new_key = key_at(tape, start)
    if new_key == key {
      @staying.push(suffix(start))
    } else if new_key != no_key {
      @leaving.push(u32(start))
    }

    twin = start - origin + entry
    if origin <= start < origin + width and key_at(tape, twin) == key {
      @staying.push(suffix(twin))
      @owners[twin] = u16(number)
    }
  }

  size = kept + @staying.size
  if size < 2 {
    if kept == 1 { @reaches[start_of(members[0])] = 0 }
    @groups[number].count = 0
    return
  }

  if not @staying.is_empty() {
    suffixes.sort(tape.tokens, edit @staying)
    members.copy_items(0, @staying.size, kept)
    suffixes.merge(tape.tokens, edit members[..size], @staying)
  }

  @groups[number].count = u16(size)
  @note_reaches(first, size)
}

// Their keys have the new call in them, so they can only be grouped with each other.
inline fn Groups.regroup_leavers(edit self, tape: Tape) {
  var leaving = @leaving.take()
  numbers.sort_u32s(edit leaving)
  (first, first_new) = (@suffixes.size, @changed.size)
  for number, slot in leaving { @suffixes.push(key_at(tape, slot) | u16(number)) }
  @form_groups(first, number => leaving[number])
  for at in first_new..@changed.size { @sort(tape, @changed[at]) }
  @leaving = leaving
}
