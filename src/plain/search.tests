import random
import ../model
import ../stacks { analyze }
import ../testing/assembler { assemble }
import ../testing/generators { tangled_code }

fn choose(text: Str) -> Choice? {
  code = assemble(text)
  best_run(code, analyze(code))
}

test "a run has to pay for its calls and its return" {
  seven_bytes = "push_word=1 push_word=2 move "
  expect choose("{seven_bytes} {seven_bytes} halt") is none
  expect choose("{seven_bytes} lower {seven_bytes} lower halt")
    == Choice { starts: [0, 4], length: 4, saving: 1 }
}

test "many short copies can beat two long ones" {
  short = "push_word=1 push_word=2 move "
  long = "push_word=3 push_word=4 move push_word=5 push_word=6 move "
  code = "{long} load=1 {long} load=2 {short} load=3 {short} load=4 {short}"
  expect choose("{code} halt") == Choice { starts: [0, 7], length: 6, saving: 7 }
  expect choose("{code} load=5 {short} halt")
    == Choice { starts: [14, 18, 22, 26], length: 3, saving: 8 }
}

test "copies that overlap aren't counted twice" {
  expect choose("lower ".repeat(15) + "halt") is none
  expect choose("lower ".repeat(100) + "halt")?.saving == 64
}

test "a copy that's entered in the middle is left where it is" {
  head = "push_word=1 push_word=2"
  tail = "move lower raise"
  expect choose("{head} {tail} {head} {tail} {head} x: {tail} halt jump=x")
    == Choice { starts: [0, 5], length: 5, saving: 2 }
}

test "a whole loop can be a run" {
  looping = "a: input jump_if_zero=z lower raise jump=a z:"
  other = looping.replace("a:", "b:").replace("=a", "=b").replace("z:", "y:").replace("=z", "=y")
  expect choose("{looping} {other} halt") == Choice { starts: [0, 5], length: 5, saving: 2 }
}

test "it picks the run that comparing every pair of runs does" (seed: u64) {
  var rng = random.new(seed)
  code = tangled_code(edit rng)
  choice = best_run(code, analyze(code))
  expected = model.best_run(code)
  expect choice.map(each => model.Run { starts: each.starts, length: each.length }) == expected
  expect choice?.saving == expected.map(run => model.score(code, run).0)
}
