import random
import ./plain/outline { outline }
import ./plain/search
import ./stacks { analyze }
import ./testing/assembler { assemble }
import ./testing/generators { tangled_code }
import ./testing/slots { in_slots, used_slots }

fn shared_between(tape: Tape, first: Int, second: Int) -> Int {
  tape.tokens[first..].common_prefix(tape.tokens[second..]).size
}

// Any two suffixes with one key are in one group, which says how much they share. They can only be
// in none if all the suffixes with that key couldn't save anything by it.
fn expect_up_to_date(index: Groups, tape: Tape) {
  var places = Map<Int, (Int, Int)>()
  for number in 0..index.groups.size {
    for rank, member in index.members(number) { places[Int(start_of(member))] = (number, rank) }
  }

  slots = used_slots(tape).filter(slot => key_at(tape, slot) != no_key)
  for first in slots {
    for second in slots {
      if first == second or key_at(tape, first) != key_at(tape, second) { continue }
      if not places.has(first) {
        count = slots.count(slot => key_at(tape, slot) == key_at(tape, first))
        size = tape.size_of(first, first + shared_between(tape, first, second))
        expect saving(count, size) <= 0 and not places.has(second)
        continue
      }

      ((number, rank), (other_number, other_rank)) = (places[first], places[second])
      expect number == other_number and index.groups[number].key == key_at(tape, first)
      if rank > other_rank { continue }
      between = index.members(number)[rank + 1..other_rank + 1]
      expect between.map(member => shared_of(member)).min() == shared_between(tape, first, second)
    }
  }
}

fn caught_up(take index: Groups, tape: Tape) -> Groups {
  while index.is_stale.find(true) is some(number) { index.mend(tape, u16(number)) }
  index
}

test "round after round, the groups hold every repeat, however late they're mended" (seed: u64) {
  var rng = random.new(seed)
  var code = tangled_code(edit rng) + assemble("halt")
  var tape = Tape(code, _ => true)
  var index = Groups(edit tape)
  expect_up_to_date(index, tape)
  while search.best_run(code, analyze(code)) is some(choice) {
    placed = in_slots(tape, choice)
    altered = tape.outline(placed)
    index.note_outlining(tape, placed, altered)
    code = outline(code, choice)
    for number in 0..index.groups.size {
      if index.is_stale[number] and rng.chance(0.3) { index.mend(tape, u16(number)) }
    }

    expect_up_to_date(caught_up(index, tape), tape)
  }
}

test "a jump back isn't pinned if its whole loop might be repeated" {
  twice = "lower raise lower raise"
  code = assemble("a: {twice} jump=a b: {twice} jump=b c: dup {twice} jump=c")
  var tape = Tape(code, _ => true)
  _ = Groups(edit tape)
  expect [4, 9, 15].map(slot => tape.has_jump(slot)) == [true, true, false]
}

test "a jump back isn't pinned if a jump forward could have its token" {
  code = assemble("a: dup " + "lower ".repeat(33_000) + "jump=a")
  var tape = Tape(code, _ => true)
  _ = Groups(edit tape)
  expect tape.has_jump(code.size - 1)
}
