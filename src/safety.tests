import random
import ./marks { Marks }
import ./plain/outline { outline }
import ./plain/safety as plain
import ./plain/search
import ./stacks { analyze }
import ./testing/assembler { assemble }
import ./testing/generators { forked_code, tangled_code }
import ./testing/slots { in_slots, used_slots }

// Makes the plain search's choices, and asks about every run before each of them.
fn expect_plain_answers(original: [Instruction]) {
  var code = copy original
  stacks = analyze(code)
  var tape = Tape(code, index => stacks.is_reachable(index))
  var safety = Safety(code, stacks, [])
  loop {
    _ = safety.pin_crowded(edit tape)
    expected = plain.survey(code, analyze(code), Marks {})
    slots = used_slots(tape) + [u32(tape.width())]
    for start in 0..code.size {
      var is_movable = true, widest_allowed = 0
      for end in start + 1..=code.size {
        is_movable = is_movable and tape.movable_op(slots[end - 1]) is not none
        width = Int(slots[end] - slots[start])
        narrowed = safety.narrow(slots[start], width)
        expect (is_movable and narrowed == width) == expected.allows(start, end)
        if expected.allows(start, end) { widest_allowed = width }

        // One question finds the widest. Going down a width at a time would be slow on long runs.
        if is_movable {
          last_end = slots.last_where(slot => slot <= slots[start] + narrowed)
          expect last_end == slots[start] + widest_allowed
        }
      }
    }

    choice = search.best_run(code, analyze(code)) else return
    placed = in_slots(tape, choice)
    _ = tape.outline(placed)
    safety.add_subroutine(tape, placed)
    code = outline(code, choice)
  }
}

test "round after round, it allows just the runs that a fresh survey does" (seed: u64) {
  var rng = random.new(seed)
  expect_plain_answers(tangled_code(edit rng))
  expect_plain_answers(forked_code(edit rng))
}

test "no run may end at a return that's never reached" {
  run = "push_word=1 push_word=2 move push_word=1 push_word=2 move"
  start = "input jump_if_zero=b input jump_if_zero=c"
  expect_plain_answers(assemble("{start} a: {run} jump=a b: {run} jump=b c: halt"))
  expect_plain_answers(assemble("{start} {run} call=f b: {run} call=f c: halt f: halt"))
}
