import random
import ./model
import ./stacks { analyze }
import ./testing/assembler { assemble, label_index }
import ./testing/generators { Marked, littered_code, tangled_code, with_marks }

// Keeps the instruction at the label "k", and shows a # for each that's kept.
fn kept_in(text: Str) -> Text {
  (code, start) = (assemble(text), label_index(text, "k"))
  kept = which_are_kept(code, analyze(code), [Range { start, end: start + 1 }], code.size)
  List.filled_by(code.size, index => if kept.has(index) { "#" } else { "." }).join("")
}

test kept_in {
  "lower k: jump=x x: halt"                     => ".#."
  "call=f halt f: lower k: raise ret"           => "...#."
  "jump=k g: ret f: call=g ret k: call=f halt"  => ".####."
  "k: call=f jump=x f: jump=y x: halt y: ret"   => "#.#.#"
  "call=f halt k: call=f f: ret"                => "..##"
  "halt k: call=f lower halt f: ret"            => ".#..#"
  "call=f halt k: call=x f: lower x: raise ret" => "..#.##"
  "lower x: call=f raise f: halt k: call=x"     => ".#.##"
  "f: halt k: call=g g: call=f lower ret drop"  => "#####."
  "halt f: lower k: call=f jump=x drop x: ret"  => ".###.#"
  "halt k: call=f halt f: lower"                => ".#.#"
}

test "the kept instructions are just those that the model keeps" (seed: u64) {
  var rng = random.new(seed)
  for marked in [with_marks(tangled_code(edit rng), edit rng), littered_code(edit rng)] {
    Marked { code, marks } = marked
    expected = model.facts_of(code, marks).kept
    kept = which_are_kept(code, analyze(code, marks.entries), marks.kept, code.size)
    for index in 0..code.size { expect kept.has(index) == expected.has(index) }
  }
}
