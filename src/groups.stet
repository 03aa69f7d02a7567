// A suffix array that's kept up to date as runs are outlined.
//
// It's in groups, one for each key that two or more suffixes have. A change to the code can only
// move a suffix whose match with its neighbors reaches that far. Such a suffix is marked, and its
// group is stale until someone needs it, and has it mended. So a round's work depends on what it
// changed, and hardly on the size of the code.
import masks
import sorted/numbers
import ./keys { key_at, no_key }
import ./matches { Matches }
import ./suffixes { Suffix, everything, shared_of, start_of, suffix }
import ./tape { Choice, Slot, Tape, gap, room_for_slots, saving }

// The members are `count` of the suffixes, from `first` on.
pub data Group { key: u64, first: u32, count: u16 }

// A member of a run's first copy has a twin in the subroutine, which joins its group when that's
// mended. Each group's twins are a linked list.
type Twin { start: u32, earlier: Link }

type Link = i32

const no_twin: Link = -1
const block_size = 32

pub type Groups {
  pub readonly suffixes: List<Suffix>,

  // These go by group.
  pub readonly groups: List<Group> = [],
  pub readonly is_stale: List<Bool> = [],
  last_twins: List<Link> = [],

  pub readonly mended: List<u16> = [],  // the groups that the latest mending made, changed or ended
  unused: List<u16> = [],
  twins: List<Twin> = [],
  matches: Matches = Matches(),

  // These go by slot. A suffix's reach is where the tokens that decide its place end, counted from
  // the start of its block. It's 0 if the suffix is in no group.
  reaches: List<u16>,
  owners: List<u16>,
  is_misplaced: List<Bool>,
  most_shared: u16 = 0,

  // These are only here to save allocating them.
  loose: List<Suffix> = [],
  leavers: List<u32> = [],
}

// The tape can't have gaps yet. This also pins the jumps that can never be in a repeated run.
pub simd fn Groups.new(edit tape: Tape) -> Groups {
  var index = Groups {
    suffixes: keys.all_keys(tape),
    reaches: room_for_slots(tape.width()),
    owners: room_for_slots(tape.width()),
    is_misplaced: room_for_slots(tape.width()),
  }

  index.cover(tape)
  index.form_groups(0, slot => slot)
  index.pin_lone_loops(edit tape)
  index.sort_all(tape)
  for number in 0..index.groups.size { index.settle(tape, number) }
  index
}

pub inline fn Groups.members(self, number: Int) -> [Suffix] {
  Group { first, count, .. } = @groups[number]
  @suffixes[first..first + count]
}

// Marks what the tape has disturbed by outlining `choice`. `altered` has the other slots whose
// tokens are different, in order.
pub simd fn Groups.note_outlining(edit self, tape: Tape, choice: Choice, altered: [u32]) {
  @cover(tape)
  @matches.forget()
  (origin, new_start) = (choice.starts[0], u32(tape.width() - 1 - choice.width))
  for offset in 0..u32(choice.width) {
    if @reaches[origin + offset] > 0 { @add_twin(@owners[origin + offset], new_start + offset) }
  }

  // A key can end at a jump that's no part of the match, and then it changes along with the jump.
  may_end_keys = tape.has_jump(new_start) or tape.movable_op(new_start) is none
  var done = 0
  for start in choice.starts {
    @touch(done, start, start + choice.width, even_at_mismatch: may_end_keys)
    @reaches[start + 1..start + choice.width].fill(0)
    done = start + choice.width
  }

  // A jump that gets shorter can come to match another.
  done = 0
  for slot in altered {
    @touch(done, slot, slot + 1, even_at_mismatch: true)
    done = slot + 1
  }
}

// Takes out a stale group's misplaced members, and puts back those that still have its key. The
// others' keys have new calls in them, so they can only be grouped with each other.
pub simd fn Groups.mend(edit self, tape: Tape, number: u16) {
  for at in 0..@mended.size {
    if @groups[@mended[at]].count == 0 { @unused.push(@mended[at]) }
  }

  @mended.clear()
  @mended.push(number)
  @is_stale[number] = false

  Group { key, first, count } = @groups[number]
  @loose.grow_to(count, 0)
  in_place = take_out(edit @suffixes[first..first + count], edit @is_misplaced, edit @loose)
  @loose.truncate(count - in_place)
  var link = replace(edit @last_twins[number], no_twin)
  while link != no_twin {
    Twin { start, earlier } = @twins[link]
    @loose.push(suffix(start))
    (@is_misplaced[start], link) = (false, earlier)
  }

  first_leaver = @suffixes.size
  @leavers.clear()
  staying = @sift_loose(tape, key)
  @groups[number].count = u16(in_place + staying)
  if staying > 0 {
    edit members = @suffixes[first..first + in_place + staying]
    members.copy_items(0, staying, in_place)
    suffixes.put_back(tape.tokens, edit @matches, edit members, edit @loose[..staying])
  }

  @settle(tape, number)
  if @leavers.size < 2 { @suffixes.truncate(first_leaver) } else { @regroup(tape, first_leaver) }
}

// Keeps the loose suffixes that have this key, and returns how many. Those with another go on the
// end of `suffixes`, as their keys and their numbers among the leavers.
inline fn Groups.sift_loose(edit self, tape: Tape, key: u64) -> Int {
  var staying = 0
  for at in 0..@loose.size {
    start = start_of(@loose[at])
    if tape.tokens[start] == gap { continue }
    new_key = key_at(tape, start)
    if new_key == key {
      @loose[staying] = suffix(start)
      staying += 1
      continue
    }

    @reaches[start] = 0
    if new_key != no_key {
      @suffixes.push(new_key | u16(@leavers.size))
      @leavers.push(start)
    }
  }

  staying
}

simd fn Groups.regroup(edit self, tape: Tape, first_leaver: Int) {
  leavers = @leavers.take()
  @form_groups(first_leaver, number => leavers[number])
  @leavers = leavers
  for at in 1..@mended.size {
    Group { first, count, .. } = @groups[@mended[at]]
    edit members = @suffixes[first..first + count]
    @loose[..count].copy_from(members)
    suffixes.put_back(tape.tokens, edit @matches, edit members, edit @loose[..count])
    @settle(tape, @mended[at])
  }
}

fn Groups.cover(edit self, tape: Tape) {
  size = (tape.width() + 1).round_up(block_size)
  @reaches.grow_to(size, 0)
  @owners.grow_to(size, 0)
  @is_misplaced.grow_to(size, false)
}

// Turns the suffixes from `first` on into groups. Till then, each is a key and a number, which
// `slot_of` turns into a slot.
inline fn Groups.form_groups(edit self, first: Int, slot_of: fn(u16) -> u32) {
  numbers.sort_u64s(edit @suffixes[first..])
  var next = first, filled = first
  while next < @suffixes.size {
    key = @suffixes[next] & ~0xffff
    var end = next + 1
    while end < @suffixes.size and @suffixes[end] & ~0xffff == key { end += 1 }
    if end - next > 1 {
      number = @add_group(Group { key, first: u32(filled), count: u16(end - next) })
      for at in next..end {
        slot = slot_of(u16(@suffixes[at] & 0xffff))
        (@suffixes[filled], @owners[slot], @reaches[slot]) = (suffix(slot), number, 1)
        filled += 1
      }
    }

    next = end
  }

  @suffixes.truncate(filled)
}

fn Groups.add_group(edit self, group: Group) -> u16 {
  number = @unused.pop() else {
    @groups.push(group)
    @is_stale.push(false)
    @last_twins.push(no_twin)
    u16(@groups.size - 1)
  }

  @groups[number] = group
  @mended.push(number)
  number
}

// Takes the groups in the order of their first starts, so that one which always follows another can
// copy that one's order.
inline fn Groups.sort_all(edit self, tape: Tape) {
  var order = List<u32>()
  order.reserve_exact(@groups.size)
  for number in 0..@groups.size {
    order.push((start_of(@members(number)[0]) << 16) | u16(number))
  }

  numbers.sort_u32s(edit order)
  var is_sorted = List.filled(@groups.size, false)
  for each in order {
    number = each & 0xffff
    Group { first, count, .. } = @groups[number]
    if not is_sorted[number] {
      suffixes.sort(tape.tokens, edit @matches, edit @suffixes[first..first + count])
    }

    @pass_order_on(first, first + count, edit is_sorted)
  }
}

// Suffixes that share their first token are in the same order without it. So where some neighbors
// in a sorted group are followed by the whole of another group, that one needs no sorting.
inline fn Groups.pass_order_on(edit self, first: Int, end: Int, edit is_sorted: [Bool]) {
  var rank = first
  while rank < end {
    (run_start, next_slot) = (rank, start_of(@suffixes[rank]) + 1)
    rank += 1
    if @reaches[next_slot] == 0 { continue }

    number = @owners[next_slot]
    while rank < end
        and shared_of(@suffixes[rank]) > 0
        and @is_in(number, start_of(@suffixes[rank]) + 1) {
      rank += 1
    }

    follower = @groups[number]
    if rank - run_start < follower.count { continue }
    is_sorted[number] = true
    @suffixes[follower.first] = suffix(next_slot)
    for at in 1..follower.count {
      leader = @suffixes[run_start + at]
      @suffixes[follower.first + at] = suffix(start_of(leader) + 1, shared_of(leader) - 1)
    }
  }
}

inline fn Groups.is_in(self, number: u16, slot: Int) -> Bool {
  (@reaches[slot] > 0) & (@owners[slot] == number)
}

inline fn Groups.add_twin(edit self, number: u16, start: u32) {
  @twins.push(Twin { start, earlier: @last_twins[number] })
  @last_twins[number] = Link(@twins.size - 1)
  (@owners[start], @reaches[start]) = (number, u16(start % block_size) + 1)
}

// A run can only hold a jump back if it holds the whole loop, and a loop can't be repeated if it
// has a suffix that's in no group. Pinning such a jump saves following it as it gets shorter.
fn Groups.pin_lone_loops(self, edit tape: Tape) {
  var last_alone = -1, searched = 0
  for number in 0..tape.jumps.size {
    jump = tape.jumps[number]

    // A token has only 16 bits for the distance, so a long way back can match a long way forward.
    if jump.target > jump.slot or jump.slot - jump.target + tape.width() > 1 << 16 { continue }
    if @reaches[searched..jump.slot + 1].find_last(0) is some(at) { last_alone = searched + at }
    searched = jump.slot + 1
    if last_alone >= jump.target and tape.has_jump(jump.slot) { tape.pin(jump.slot) }
  }
}

// Notes how far a sorted group's members reach, or else breaks it up if it can never save anything.
simd fn Groups.settle(edit self, tape: Tape, number: Int) {
  edit group = @groups[number]
  members = @suffixes[group.first..group.first + group.count]
  if is_hopeless(tape, members) {
    for member in members { @reaches[start_of(member)] = 0 }
    group.count = 0
    return
  }

  @most_shared = max(@most_shared, note_reaches(members, edit @reaches))
}

// Returns the most that any two share.
inline fn note_reaches(members: [Suffix], edit reaches: [u16]) -> u16 {
  var with_next: u16 = 0, most: u16 = 0
  for member in reverse members {
    (start, shared) = (start_of(member), shared_of(member))
    reaches[start] = u16(Int(start % block_size) + max(shared, with_next) + 1)
    (with_next, most) = (shared, max(most, shared))
  }

  most
}

// Outlining never gives a run more copies or more bytes, unless two jumps come to match.
inline fn is_hopeless(tape: Tape, members: [Suffix]) -> Bool {
  if saving(members.size, keys.key_size) > 0 { return false }
  for rank in 1..members.size {
    (start, shared) = (Int(start_of(members[rank])), shared_of(members[rank]))
    if saving(members.size, tape.size_of(start, start + shared)) > 0 { return false }
    if tape.has_jump(start + shared) { return false }
  }

  true
}

// The tokens from `start` up to `end` have changed. The suffixes before `done` that reach them also
// reach an earlier change, and have been seen to.
//
// A suffix whose mismatch with its neighbors is just at `start` usually still differs there. Its
// group then has the same repeats, and isn't stale, unless `even_at_mismatch` says so.
inline fn Groups.touch(edit self, done: Slot, start: Slot, end: Slot, even_at_mismatch: Bool) {
  for block in max(done, start - @most_shared) / block_size..=(end - 1) / block_size {
    first = block_size * block
    reaches = @reaches[first..first + block_size]

    // Every reach is above a distance that's negative, and none above one that's too large for it.
    distance = u16((start - first).clamp(0, u16.max_value()))
    reached = masks.bitmask_x32(lane => reaches[lane] > distance)
    if reached == 0 { continue }

    count = u8(min(end - first, block_size))
    edit is_misplaced = @is_misplaced[first..first + block_size]
    for lane in 0..block_size {
      is_misplaced[lane] = is_misplaced[lane] | ((reaches[lane] > distance) & (u8(lane) < count))
    }

    var changed = reached & (u32.max_value() >> (block_size - count))
    if not even_at_mismatch and start >= first and distance < u16.max_value() {
      just_past = distance + 1
      changed &= masks.bitmask_x32(lane => reaches[lane] != just_past)
    }

    while changed != 0 {
      @is_stale[@owners[first + changed.trailing_zeros()]] = true
      changed &= changed - 1
    }
  }
}

// Moves the misplaced members to `loose`, closes up the others, and returns how many those are.
inline fn take_out(edit members: [Suffix], edit is_misplaced: [Bool], edit loose: [Suffix]) -> Int {
  require loose.size >= members.size

  var in_place = 0, shared: u16 = 0
  for at in 0..members.size {
    start = start_of(members[at])
    shared = min(shared, shared_of(members[at]))
    if is_misplaced[start] {
      (loose[at - in_place], is_misplaced[start]) = (suffix(start), false)
    } else {
      members[in_place] = suffix(start, shared)
      (in_place, shared) = (in_place + 1, everything)
    }
  }

  in_place
}
