// Why outlining a run leaves the tape sound, with every jump and call going where it went.
part of tape

spec fn Choice.is_in_first(self, slot: Int) -> Bool {
  @starts.first() is some(first) and first <= slot < first + @width
}

// Whether a copy lies between a jump and its target.
spec fn Choice.is_spanned_by(self, jump: Jump) -> Bool {
  any start in @starts {
    jump.slot < start < jump.target or jump.target <= start < jump.slot
  }
}

// The subroutine has been added, and nothing else has changed.
spec fn Tape.has_added(self, earlier: Tape, first: Int, width: Int) -> Bool {
  new_start = earlier.width()
  0 <= first
    and 0 <= width
    and first + width <= new_start
    and @width() == new_start + width + 1
    and @blocks.size == @width() / 64 + 1
    and @jumps == earlier.jumps
    and @routine_starts == earlier.routine_starts
    and @pinned == earlier.pinned + [Pinned { op: :ret, operand: 0 }]
    and (every slot in 0..new_start { @tokens[slot] == earlier.tokens[slot] })
    and (every slot in new_start..new_start + width {
      @tokens[slot] == earlier.tokens[slot - new_start + first]
    })
    and @tokens[new_start + width] != gap
    and op_of(@tokens[new_start + width]) is none
    and @tokens[new_start + width] & 0xffff == earlier.pinned.size
}

// The blocks have the sizes of the subroutine's slots up to `end`.
spec fn Tape.has_sized(self, earlier: Tape, end: Int) -> Bool {
  new_start = earlier.width()
  end <= @tokens.size
    and 0 <= new_start
    and are_totaled(@blocks)
    and are_unchanged_before(@blocks, earlier.blocks, new_start)
    and every slot in 0..64 * @blocks.size {
      size_at(@blocks, slot)
        == if slot < new_start {
          size_at(earlier.blocks, slot)
        } else if slot >= end {
          0
        } else if slot == @width() - 1 {
          1
        } else {
          op_of(@tokens[slot])?.size() else 0
        }
    }
}

// A call stands in place of each of the first `count` copies, and nothing else has changed.
spec fn Tape.has_replaced(self, earlier: Tape, choice: Choice, count: Int, call: u32) -> Bool {
  0 <= count <= choice.starts.size
    and @tokens.size == earlier.tokens.size
    and @blocks.size == earlier.blocks.size
    and are_totaled(@blocks)
    and are_unchanged_before(@blocks, earlier.blocks, choice.starts.first() else 0)
    and every slot in 0..64 * @blocks.size {
      is_replaced =
        choice.covers(slot) and (count == choice.starts.size or slot < choice.starts[count])
      is_start = any start in choice.starts { start == slot }
      size_at(@blocks, slot)
          == (if not is_replaced {
            size_at(earlier.blocks, slot)
          } else if is_start {
            3
          } else {
            0
          })
        and (slot >= @tokens.size
          or @tokens[slot]
            == if not is_replaced { earlier.tokens[slot] } else if is_start { call } else { gap })
    }
}

// What has become of the first `count` jumps. `stayed` has those outside the copies, though a
// pinned one may have been dropped.
spec fn Tape.has_stayed(self, earlier: Tape, choice: Choice, count: Int, stayed: [Jump]) -> Bool {
  jumps = earlier.jumps
  0 <= count <= jumps.size
    and are_in_order(stayed)
    and (every jump in stayed {
      jumps.has(jump)
        and not choice.covers(jump.slot)
        and (count == jumps.size or jump.slot < jumps[count].slot)
    })
    and every jump in jumps[..count] { @accounts_for_jump(earlier, choice, jump, stayed) }
}

// `moved` has those of the first `count` jumps that are in the first copy, `shift` slots on.
spec fn has_moved(jumps: [Jump], choice: Choice, count: Int, moved: [Jump], shift: Int) -> Bool {
  0 <= count <= jumps.size
    and are_in_order(moved)
    and (every jump in moved {
      choice.is_in_first(jump.slot - shift)
        and (count == jumps.size or jump.slot - shift < jumps[count].slot)
        and any source in jumps { is_shifted(source, jump, shift) }
    })
    and every source in jumps[..count] {
      if choice.is_in_first(source.slot) {
        any jump in moved { is_shifted(source, jump, shift) }
      }
    }
}

spec fn is_shifted(source: Jump, jump: Jump, shift: Int) -> Bool {
  jump.slot == source.slot + shift and jump.target == source.target + shift
}

// The only tokens that have changed are those of movable jumps outside the copies, among the first
// `count`.
spec fn Tape.has_only_remeasured(self, earlier: Tape, choice: Choice, count: Int) -> Bool {
  identical(self, Tape { ..earlier, tokens: @tokens, jumps: @jumps })
    and 0 <= count <= earlier.jumps.size
    and @tokens.size == earlier.tokens.size
    and every slot, token in earlier.tokens {
      @tokens[slot] == token
        or (op_of(token) is not none
          and not choice.covers(slot)
          and is_listed(earlier.jumps, slot)
          and (count == earlier.jumps.size or slot < earlier.jumps[count].slot))
    }
}

spec fn Tape.has_repaired(self, earlier: Tape, choice: Choice, shift: Int) -> Bool {
  jumps = earlier.jumps
  @has_only_remeasured(earlier, choice, jumps.size)
    and (if every jump in jumps { jump.slot < (choice.starts.first() else 0) + shift } {
      are_in_order(@jumps)
    })
    and (every jump in @jumps {
      (jumps.has(jump) and not choice.covers(jump.slot)) or any source in jumps {
        choice.is_in_first(source.slot) and is_shifted(source, jump, shift)
      }
    })
    and (every source in jumps {
      if choice.is_in_first(source.slot) {
        any jump in @jumps { is_shifted(source, jump, shift) }
      }
    })
    and every jump in jumps { @accounts_for_jump(earlier, choice, jump, @jumps) }
}

// A movable jump outside the copies is still listed, and it's measured again if it has to be.
spec fn Tape.accounts_for_jump(
  self,
  earlier: Tape,
  choice: Choice,
  jump: Jump,
  listed: [Jump],
) -> Bool {
  if not choice.covers(jump.slot) and op_of(earlier.tokens.get(jump.slot) else gap) is some(op) {
    listed.has(jump)
      and @tokens.get(jump.slot) is some(token)
      and if choice.is_spanned_by(jump) or token != earlier.tokens[jump.slot] {
        op_of(token) == op and token & 0xffff == distance(@blocks, jump)
      }
  }
}

// All of the outlining has been done, apart from the repair of jumps.
spec fn Tape.awaits_repair(self, earlier: Tape, choice: Choice) -> Bool {
  @has_true_blocks()
    and @width() == earlier.width() + choice.width + 1
    and @jumps == earlier.jumps
    and @routine_starts == earlier.routine_starts + [u32.wrap(earlier.width())]
    and 0 <= earlier.width() <= u32.max_value()
    and @pinned == earlier.pinned + [Pinned { op: :ret, operand: 0 }]
    and every slot in 0..@width() { @awaits_repair_at(earlier, choice, slot) }
}

spec fn Tape.awaits_repair_at(self, earlier: Tape, choice: Choice, slot: Int) -> Bool {
  token = @tokens.get(slot) else return false
  (size, new_start) = (size_at(@blocks, slot), earlier.width())
  if any start in choice.starts { start == slot } {
    op_of(token) == Op.call and token & 0xffff == earlier.routine_starts.size and size == 3
  } else if choice.covers(slot) {
    token == gap and size == 0
  } else if slot == new_start + choice.width {
    token != gap and op_of(token) is none and token & 0xffff == earlier.pinned.size and size == 1
  } else {
    source = if slot < new_start { slot } else { slot - new_start + (choice.starts.first() else 0) }
    earlier.tokens.get(source) == token and size == size_at(earlier.blocks, source)
  }
}

spec fn is_outlined_by(earlier: Tape, unrepaired: Tape, tape: Tape, choice: Choice) -> Bool {
  earlier.is_sound()
    and earlier.can_outline(choice)
    and unrepaired.awaits_repair(earlier, choice)
    and tape.has_repaired(unrepaired, choice, earlier.width() - choice.starts[0])
}

// The first `count` copies have each lost all but the 3 bytes of a call.
proof fn shortens(earlier: Tape, tape: Tape, choice: Choice, count: Int, end: Int) {
  require earlier.can_outline(choice), 0 <= count <= choice.starts.size
  require every slot in 0..earlier.width() { tape.awaits_repair_at(earlier, choice, slot) }

  spec gap_start = if count == 0 { 0 } else { choice.starts[count - 1] + choice.width }

  require gap_start <= end <= earlier.width(),
    count == choice.starts.size or end <= choice.starts[count]

  claim tape.bytes_in(0, end)
    == earlier.bytes_in(0, end) - count * (earlier.bytes_in(choice.starts[0], choice.width) - 3)

  decreases count

  counts_alike(earlier.blocks, gap_start, tape.blocks, 0, end)
  if count > 0 {
    spec start = Int(choice.starts[count - 1])
    shortens(earlier, tape, choice, count - 1, start)

    skips_gaps(tape.blocks, start + 1, gap_start)
  }
}

proof fn saves(earlier: Tape, tape: Tape, choice: Choice) {
  require earlier.can_outline(choice), tape.width() == earlier.width() + choice.width + 1
  require every slot in 0..tape.width() { tape.awaits_repair_at(earlier, choice, slot) }
  claim tape.bytes_in(0, tape.width())
    == earlier.bytes_in(0, earlier.width()) - earlier.saving_by(choice)

  spec first = choice.starts[0]
  spec shift = earlier.width() - first
  shortens(earlier, tape, choice, choice.starts.size, earlier.width())

  counts_alike(earlier.blocks, first, tape.blocks, shift, first + choice.width)
  prove size_at(tape.blocks, tape.width() - 1) == 1
}

// A jump that no copy lies under goes as far as it did.
proof fn keeps_distance(earlier: Tape, tape: Tape, choice: Choice, jump: Jump) {
  require earlier.can_outline(choice), tape.awaits_repair(earlier, choice)
  require jump.slot < earlier.width(), jump.target < earlier.width()
  require not choice.covers(jump.slot), not choice.is_spanned_by(jump)
  require every start in choice.starts { not start < jump.target < start + choice.width }
  claim distance(tape.blocks, jump) == distance(earlier.blocks, jump)

  spec low = min(jump.slot, jump.target)
  spec high = max(jump.slot, jump.target)

  // Neither end is inside a copy, so no slot between them has changed.
  prove every slot in low..high { not choice.covers(slot) }
  counts_alike(earlier.blocks, low, tape.blocks, 0, high)
}

// So does one that moves with the run.
proof fn moves_distance(earlier: Tape, tape: Tape, choice: Choice, source: Jump, jump: Jump) {
  require earlier.can_outline(choice), tape.awaits_repair(earlier, choice)

  spec first = choice.starts[0]
  spec shift = earlier.width() - first

  require choice.is_in_first(source.slot), first <= source.target <= first + choice.width
  require is_shifted(source, jump, shift)

  claim distance(tape.blocks, jump) == distance(earlier.blocks, source)

  spec low = min(source.slot, source.target)
  spec high = max(source.slot, source.target)

  counts_alike(earlier.blocks, low, tape.blocks, shift, high)
}

proof fn measures(earlier: Tape, unrepaired: Tape, tape: Tape, choice: Choice, jump: Jump) {
  require is_outlined_by(earlier, unrepaired, tape, choice), tape.jumps.has(jump)
  claim tape.is_measured(jump)

  spec shift = earlier.width() - choice.starts[0]
  finds_targets(earlier.jumps)
  if earlier.jumps.has(jump) and not choice.covers(jump.slot) {
    prove earlier.is_measured(jump) and earlier.is_sound_at(jump.slot)
    prove tape.accounts_for_jump(unrepaired, choice, jump, tape.jumps)
    if op_of(earlier.tokens[jump.slot]) is some(op) and not choice.is_spanned_by(jump) {
      keeps_distance(earlier, unrepaired, choice, jump)
    }
  } else if earlier.jumps.first_where(
    each => choice.is_in_first(each.slot) and is_shifted(each, jump, shift)
  ) is some(source) {
    prove earlier.is_measured(source) and earlier.is_sound_at(source.slot)
    moves_distance(earlier, unrepaired, choice, source, jump)
  }
}

proof fn keeps_order(earlier: Tape, unrepaired: Tape, tape: Tape, choice: Choice) {
  require is_outlined_by(earlier, unrepaired, tape, choice)
  claim are_in_order(tape.jumps)
}

proof fn keeps_slot(earlier: Tape, unrepaired: Tape, tape: Tape, choice: Choice, slot: Int) {
  require is_outlined_by(earlier, unrepaired, tape, choice), 0 <= slot < earlier.width()
  claim tape.is_resolved(slot) and tape.at(slot) == earlier.outlined_at(choice, slot)

  finds_targets(tape.jumps)
  prove unrepaired.awaits_repair_at(earlier, choice, slot) and earlier.is_sound_at(slot)
  if not choice.covers(slot)
      and earlier.jumps.first_where(each => each.slot == slot) is some(jump) {
    prove earlier.is_measured(jump) and tape.accounts_for_jump(unrepaired, choice, jump, tape.jumps)
  }
}

proof fn moves_slot(earlier: Tape, unrepaired: Tape, tape: Tape, choice: Choice, slot: Int) {
  require is_outlined_by(earlier, unrepaired, tape, choice), earlier.width() <= slot < tape.width()
  claim tape.is_resolved(slot) and tape.at(slot) == earlier.outlined_at(choice, slot)

  spec shift = earlier.width() - choice.starts[0]
  keeps_order(earlier, unrepaired, tape, choice)
  finds_targets(earlier.jumps)
  prove not choice.covers(slot) and unrepaired.awaits_repair_at(earlier, choice, slot)
  prove not is_listed(earlier.jumps, slot)
  if slot < tape.width() - 1 {
    prove earlier.is_sound_at(slot - shift) and choice.is_in_first(slot - shift)
    if earlier.jumps.first_where(each => each.slot == slot - shift) is some(source) {
      prove any jump in tape.jumps { is_shifted(source, jump, shift) }
    }
  }
}

// Each slot has its instruction's size, and no target has become a gap.
proof fn sizes_slot(earlier: Tape, tape: Tape, choice: Choice, slot: Int) {
  require earlier.is_sound(), earlier.can_outline(choice), tape.awaits_repair(earlier, choice)
  require 0 <= slot < tape.width()
  claim is_sized(tape.blocks, slot, earlier.outlined_at(choice, slot))

  spec shift = earlier.width() - choice.starts[0]
  spec source = if slot < earlier.width() { slot } else { slot - shift }
  if not choice.covers(slot) and slot < tape.width() - 1 { prove earlier.is_sound_at(source) }
}

proof fn repairs(earlier: Tape, unrepaired: Tape, tape: Tape, choice: Choice) {
  require is_outlined_by(earlier, unrepaired, tape, choice)
  claim tape.is_sound() and tape.is_outlining_of(earlier, choice)

  prove every jump in tape.jumps { tape.is_measured(jump) } by {
    measures(earlier, unrepaired, tape, choice, jump)
  }

  prove every slot in 0..tape.width() {
    tape.is_sound_at(slot) and tape.at(slot) == earlier.outlined_at(choice, slot)
  } by {
    if slot < earlier.width() {
      keeps_slot(earlier, unrepaired, tape, choice, slot)
    } else {
      moves_slot(earlier, unrepaired, tape, choice, slot)
    }

    sizes_slot(earlier, unrepaired, choice, slot)
  }
}

// Where two stretches of slots have the same sizes, they have as many instructions and bytes.
proof fn counts_alike(a: [Block], start: Int, b: [Block], shift: Int, end: Int) {
  require 0 <= start <= end, 0 <= start + shift
  require every slot in start..end { size_at(b, slot + shift) == size_at(a, slot) }
  claim instructions_before(a, end) - instructions_before(a, start)
    == instructions_before(b, end + shift) - instructions_before(b, start + shift)
  claim bytes_before(a, end) - bytes_before(a, start)
    == bytes_before(b, end + shift) - bytes_before(b, start + shift)
  decreases end - start

  if start < end { counts_alike(a, start, b, shift, end - 1) }
}

// The two are the starts of the copies on either side, once `passed` of them have gone by.
spec fn Choice.is_between(self, passed: Int, last_start: Int, next_start: Int) -> Bool {
  0 <= passed <= @starts.size
    and last_start == (@starts.get(passed - 1).map(start => Int(start)) else -1)
    and next_start == (@starts.get(passed).map(start => Int(start)) else Int.max_value())
}
