// A suffix array that's kept up to date as runs are outlined.
//
// It's in groups, one for each key that two or more suffixes have. A change to the code can only
// move a suffix whose match with its neighbors reaches that far. So just those are sorted again,
// and a round's work depends on what it changed, and hardly on the size of the code.
import masks
import sorted/numbers
import ./keys { key_at, no_key }
import ./suffixes { Suffix, everything, shared_of, start_of, suffix }
import ./tape { Choice, Slot, Tape, room_for_slots, saving }

// The members are `count` of the suffixes, from `first` on. No two start within `closest` slots of
// each other, unless they're in different routines.
pub data Group { key: u64, first: u32, count: u16, closest: u16, is_changed: Bool = true }

const block_size = 32

pub type Groups {
  pub readonly groups: List<Group> = [],
  pub readonly suffixes: List<Suffix>,
  pub readonly changed: List<u16> = [],  // the groups that are new, different or gone in this round
  unused: List<u16> = [],

  // These go by slot. A suffix's reach is where the tokens that decide its place end, counted from
  // the start of its block. It's 0 if the suffix is in no group.
  reaches: List<u16>,
  owners: List<u16>,
  is_misplaced: List<Bool>,
  most_shared: u16 = 0,

  // These are only kept to save allocating them.
  loose: List<Suffix> = [],
  leavers: List<u32> = [],
}

// The tape can't have gaps yet. This also pins the jumps that can never be in a repeated run.
pub simd fn Groups.new(edit tape: Tape) -> Groups {
  var index = Groups {
    suffixes: keys.all_keys(tape),
    reaches: room_for_slots(tape.width()),
    owners: room_for_slots(tape.width()),
    is_misplaced: room_for_slots(tape.width()),
  }

  index.cover(tape)
  index.form_groups(0, number => number)
  index.pin_lone_loops(edit tape)
  for number in 0..index.groups.size { index.sort(tape, number) }
  index
}

pub inline fn Groups.members(self, number: Int) -> [Suffix] {
  Group { first, count, .. } = @groups[number]
  @suffixes[first..first + count]
}

// Catches up with the tape, which has outlined `choice`. `altered` has the other slots whose tokens
// are different, in order.
pub simd fn Groups.update(edit self, tape: Tape, choice: Choice, altered: [u32]) {
  for at in 0..@changed.size {
    edit group = @groups[@changed[at]]
    group.is_changed = false
    if group.count == 0 { @unused.push(@changed[at]) }
  }

  @changed.clear()
  @leavers.clear()
  @cover(tape)

  var done = 0
  first_leaver = @suffixes.size
  for start in choice.starts {
    @touch(done, start, start + choice.width, may_match: false)
    @change_keys(tape, start)
    @reaches[start..start + choice.width].fill(0)
    done = start + choice.width
  }

  done = 0
  for slot in altered {
    @touch(done, slot, slot + 1, may_match: true)
    if not tape.is_jump(slot) { @change_keys(tape, slot) }
    done = slot + 1
  }

  first_new = @changed.size
  for at in 0..first_new { @mend(tape, @changed[at], choice) }

  // The leavers' keys have the new call in them, so they can only be grouped with each other.
  leavers = @leavers.take()
  @form_groups(first_leaver, number => leavers[number])
  @leavers = leavers
  for at in first_new..@changed.size { @sort(tape, @changed[at]) }
}

fn Groups.cover(edit self, tape: Tape) {
  blocks = tape.width() / block_size + 1
  @reaches.grow_to(block_size * blocks, 0)
  @owners.grow_to(block_size * blocks, 0)
  @is_misplaced.grow_to(block_size * blocks, false)
}

// Turns the suffixes from `first` on into groups. Till then, each is a key and a number, which
// `slot_of` turns into a slot and keeps in order.
inline fn Groups.form_groups(edit self, first: Int, slot_of: fn(Int) -> Int) {
  numbers.sort_u64s(edit @suffixes[first..])
  var next = first, kept = first
  while next < @suffixes.size {
    key = @suffixes[next] & ~0xffff
    var end = next + 1
    while end < @suffixes.size and @suffixes[end] & ~0xffff == key { end += 1 }
    if end - next > 1 {
      number = @unused.pop() else u16(@groups.size)
      var group = Group { key, first: u32(kept), count: u16(end - next), closest: everything }
      var last_slot = -everything
      for at in next..end {
        slot = slot_of(Int(@suffixes[at] & 0xffff))
        group.closest = u16(min(Int(group.closest), slot - last_slot))
        (@suffixes[kept], @owners[slot], @reaches[slot]) = (suffix(u32(slot)), number, 1)
        (kept, last_slot) = (kept + 1, slot)
      }

      if number == @groups.size { @groups.push(group) } else { @groups[number] = group }
      @changed.push(number)
    }

    next = end
  }

  @suffixes.truncate(kept)
}

// A run can only hold a jump back if it holds the whole loop, and a loop can't be repeated if it
// has a suffix that's in no group. Pinning such a jump saves following it as it gets shorter.
fn Groups.pin_lone_loops(self, edit tape: Tape) {
  var last_alone = -1, searched = 0
  for number in 0..tape.jumps.size {
    jump = tape.jumps[number]

    // A token has only 16 bits for the distance, so a long way back can match a long way forward.
    if jump.target > jump.slot or jump.slot - jump.target + tape.width() > 1 << 16 { continue }
    if @reaches[searched..jump.slot + 1].find_last(0) is some(at) { last_alone = searched + at }
    searched = jump.slot + 1
    if last_alone >= jump.target and tape.is_jump(jump.slot) { tape.pin(jump.slot) }
  }
}

inline fn Groups.sort(edit self, tape: Tape, number: Int) {
  Group { first, count, .. } = @groups[number]
  suffixes.sort(tape.tokens, edit @suffixes[first..first + count])
  @settle(tape, number)
}

// Notes how far a sorted group's members reach, or else breaks it up if it can never save anything.
simd fn Groups.settle(edit self, tape: Tape, number: Int) {
  edit group = @groups[number]
  members = @suffixes[group.first..group.first + group.count]
  if is_hopeless(tape, members) {
    for member in members { @reaches[start_of(member)] = 0 }
    group.count = 0
    return
  }

  @most_shared = max(@most_shared, note_reaches(members, edit @reaches))
}

// Returns the most that any two share.
inline fn note_reaches(members: [Suffix], edit reaches: [u16]) -> u16 {
  var with_next: u16 = 0, most: u16 = 0
  for member in reverse members {
    (start, shared) = (start_of(member), shared_of(member))
    reaches[start] = u16(Int(start % block_size) + max(shared, with_next) + 1)
    (with_next, most) = (shared, max(most, shared))
  }

  most
}

// Outlining never gives a run more copies or more bytes, unless two jumps come to match.
inline fn is_hopeless(tape: Tape, members: [Suffix]) -> Bool {
  if saving(members.size, keys.key_size) > 0 { return false }
  for rank in 1..members.size {
    (start, shared) = (Int(start_of(members[rank])), shared_of(members[rank]))
    if saving(members.size, tape.size_of(start, start + shared)) > 0 { return false }
    if tape.is_jump(start + shared) { return false }
  }

  true
}

inline fn Groups.note_change(edit self, slot: Int) {
  number = @owners[slot]
  if not replace(edit @groups[number].is_changed, true) { @changed.push(number) }
}

// The tokens from `start` up to `end` have changed. The suffixes before `done` that reach them also
// reach an earlier change, and have been seen to.
//
// A suffix that differs from its neighbors just at `start` still does, unless the new token may
// match another. So its group has the same repeats, and it can wait to be put in its place.
inline fn Groups.touch(edit self, done: Slot, start: Slot, end: Slot, may_match: Bool) {
  for block in max(done, start - @most_shared) / block_size..=(end - 1) / block_size {
    first = block_size * block
    reaches = @reaches[first..first + block_size]

    // Every reach is above a distance that's negative, and none above one that's too large for it.
    distance = u16((start - first).clamp(0, u16.max_value()))
    reached = masks.bitmask_x32(lane => reaches[lane] > distance)
    if reached == 0 { continue }

    count = u8(min(end - first, block_size))
    edit is_misplaced = @is_misplaced[first..first + block_size]
    for lane in 0..block_size {
      is_misplaced[lane] = is_misplaced[lane] | ((reaches[lane] > distance) & (u8(lane) < count))
    }

    var changed = reached & (u32.max_value() >> (block_size - count))
    if not may_match and start >= first and distance < u16.max_value() {
      just_past = distance + 1
      changed &= masks.bitmask_x32(lane => reaches[lane] != just_past)
    }

    while changed != 0 {
      @note_change(first + changed.trailing_zeros())
      changed &= changed - 1
    }
  }
}

// The instruction in a slot is now a call, or is pinned. The suffixes whose keys took it in leave
// their groups. Those that have new keys go on the end of `suffixes`, with their numbers as
// leavers.
inline fn Groups.change_keys(edit self, tape: Tape, changed_slot: Int) {
  var slot = changed_slot, size = 0
  while size < keys.key_size {
    if @reaches[slot] > 0 {
      @note_change(slot)
      @reaches[slot] = 0
      key = key_at(tape, slot)
      if key != no_key {
        @suffixes.push(key | u16(@leavers.size))
        @leavers.push(u32(slot))
      }
    }

    slot = tape.used_before(slot) else return
    op = tape.movable_op(slot) else return
    if op.is_jump() { return }
    size += op.size()
  }
}

// Takes out a group's misplaced members, and puts back those that are still its own. One that was
// in the first copy of the run has a twin in the subroutine, which may take its place.
simd fn Groups.mend(edit self, tape: Tape, number: Int, choice: Choice) {
  Group { key, first, count, .. } = @groups[number]
  edit members = @suffixes[first..first + count]
  @loose.grow_to(count, 0)
  kept = take_out(edit members, edit @is_misplaced, edit @loose)

  (origin, entry) = (choice.starts[0], u32(tape.width() - 1 - choice.width))
  edit loose = @loose[..count - kept]
  var staying = 0
  for at in 0..loose.size {
    start = start_of(loose[at])
    if @reaches[start] > 0 {
      loose[staying] = suffix(start)
      staying += 1
    } else if (origin <= start) & (start < origin + choice.width) {
      twin = start - origin + entry
      if key_at(tape, twin) != key { continue }
      (loose[staying], @owners[twin]) = (suffix(twin), u16(number))
      staying += 1
    }
  }

  @groups[number].count = u16(kept + staying)
  if staying > 0 and kept + staying > 1 {
    members.copy_items(0, staying, kept)
    suffixes.put_back(tape.tokens, edit members[..kept + staying], edit loose[..staying])
  } else if staying > 0 {
    members[0] = loose[0]
  }

  @settle(tape, number)
}

// Moves the misplaced members to `loose`, closes up the others, and returns how many those are.
inline fn take_out(edit members: [Suffix], edit is_misplaced: [Bool], edit loose: [Suffix]) -> Int {
  require loose.size >= members.size

  var kept = 0, shared: u16 = 0
  for at in 0..members.size {
    start = start_of(members[at])
    shared = min(shared, shared_of(members[at]))
    if is_misplaced[start] {
      (loose[at - kept], is_misplaced[start]) = (suffix(start), false)
    } else {
      members[kept] = suffix(start, shared)
      (kept, shared) = (kept + 1, everything)
    }
  }

  kept
}
