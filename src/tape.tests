import random
import ./helpers { assemble, tangled_code }
import ./image
import ./plain/outline { outline }
import ./plain/search
import ./stacks { analyze }

fn Tape.used_slots(self) -> List<u32> {
  List.filled_by(@width(), slot => u32(slot)).filter(slot => @tokens[slot] != gap)
}

test "slots keep their places, and a jump over a copy is reported" {
  var tape = Tape(assemble("jump=b a: lower raise dup b: lower raise dup c: jump=c"), _ => true)
  expect tape.outline(Choice { starts: [1, 4], width: 3, saving: 0 }) == [0]
  expect tape.used_slots() == [0, 1, 4, 7, 8, 9, 10, 11]
  expect tape.code() == assemble("jump=b call=new b: call=new c: jump=c new: lower raise dup ret")
}

test "pinned instructions match nothing, and come back as they were" {
  code = assemble("a: load=7 load=7 call=a call=a b: jump=b c: jump=c push_word=513 ret ret")
  var tape = Tape(code, _ => true)
  expect Set.of(tape.tokens[..code.size]).size == 6
  for slot in 0..7 { tape.pin(slot) }
  expect Set.of(tape.tokens[..code.size]).size == 9
  expect tape.code() == code
}

test "round after round, it holds the code that the plain way makes" (seed: u64) {
  var rng = random.new(seed)
  var code = tangled_code(edit rng)
  original = analyze(code)
  var tape = Tape(code, index => original.stashed(index) is not none)
  while search.best_run(code, analyze(code)) is some(choice) {
    slots = tape.used_slots()
    starts = choice.starts.map(start => slots[start])
    width = Int(slots[choice.starts[0] + choice.length] - starts[0])
    _ = tape.outline(Choice { starts, width, saving: choice.saving })
    code = outline(code, choice)
    expect tape.code() == code

    addresses = image.addresses(code)
    for index, slot in tape.used_slots() {
      expect tape.length_of(0, slot) == index and tape.size_of(0, slot) == addresses[index]
    }
  }
}
