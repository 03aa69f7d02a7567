import random
import ./testing/assembler { assemble }
import ./testing/generators { tangled_code }

fn first_key(text: Str) -> Text { (key_at(Tape(assemble(text), _ => true), 0) >> 16).hex(12) }

test first_key {
  "lower raise dup drop add"     => "212203040000"
  "load=7 dup push_word=258 add" => "070703020102"
  "dup jump_if_zero=0 add add"   => "034100000000"
  "lower raise dup halt lower"   => "000000000000"
  "lower raise dup"              => "000000000000"
}

test "all the keys at once are those that are found one by one" (seed: u64) {
  var rng = random.new(seed)
  tape = Tape(tangled_code(edit rng), _ => true)
  one_by_one = List.filled_by(tape.width(), slot => key_at(tape, slot) | u16(slot))
  expect all_keys(tape).reversed() == one_by_one.filter(key => key >> 16 != no_key)
}
