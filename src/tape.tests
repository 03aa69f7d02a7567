import random
import ./image
import ./plain/outline { outline }
import ./plain/search
import ./stacks { analyze }
import ./testing/assembler { assemble }
import ./testing/generators { tangled_code }
import ./testing/slots { in_slots, used_slots }

test "slots keep their places, and a jump over a copy is reported" {
  var tape = Tape(assemble("jump=b a: lower raise dup b: lower raise dup c: jump=c"), _ => true)
  expect tape.outline(Choice { starts: [1, 4], width: 3, saving: 0 }) == [0]
  expect used_slots(tape) == [0, 1, 4, 7, 8, 9, 10, 11]
  expect tape.code() == assemble("jump=b call=new b: call=new c: jump=c new: lower raise dup ret")
}

test "pinned instructions match nothing, and come back as they were" {
  code = assemble("a: load=7 load=7 call=a call=a b: jump=b c: jump=c push_word=513 ret ret")
  var tape = Tape(code, _ => true)
  expect Set.of(tape.tokens[..code.size]).size == 6
  for slot in 0..7 { tape.pin(slot) }
  expect Set.of(tape.tokens[..code.size]).size == 9
  expect tape.code() == code
}

test "round after round, it holds the code that the plain way makes" (seed: u64) {
  var rng = random.new(seed)
  var code = tangled_code(edit rng)
  stacks = analyze(code)
  var tape = Tape(code, index => stacks.is_reachable(index))
  while search.best_run(code, analyze(code)) is some(choice) {
    _ = tape.outline(in_slots(tape, choice))
    code = outline(code, choice)
    expect tape.code() == code

    addresses = image.addresses(code)
    for index, slot in used_slots(tape) {
      expect tape.length_of(0, slot) == index and tape.size_of(0, slot) == addresses[index]
    }
  }
}
