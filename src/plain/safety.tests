import random
import ../model
import ../stacks { analyze }
import ../testing/assembler { assemble }
import ../testing/generators { Marked, forked_code, tangled_code, with_marks }

// Asks about the run between the brackets.
fn allows_marked(text: Str) -> Bool {
  words = text.words().filter(word => not word.ends_with(":"))
  (some(open), some(close)) = (words.find("["), words.find("]")) else panic("no run is marked")
  code = assemble(text.replace("[", "").replace("]", ""))
  survey(code, analyze(code), Marks {}).allows(open, close - 1)
}

test allows_marked {
  "input [ dup add ] halt"                                     => true
  "[ top: input jump_if_zero=end lower jump=top ] end: halt"   => true
  "[ top: lower raise ] jump=top"                              => true
  "[ input stash top: peek drop count_down=top unstash ] halt" => true
  "input jump_if_zero=x [ lower x: raise ] halt"               => false
  "[ lower x: raise ] jump=x"                                  => false
  "[ lower x: raise ] halt jump=x"                             => false
  "[ input jump_if_zero=x lower ] raise x: halt"               => false
  "x: lower [ input jump_if_zero=x ] halt"                     => false
  "[ input jump_if_zero=x halt x: lower ] halt"                => false
  "input stash [ peek drop ] halt"                             => false
  "input stash [ unstash stash ] halt"                         => false
  "[ input stash ] unstash halt"                               => false
  "halt [ lower raise ] halt"                                  => false
  "[ top: lower jump=top ]"                                    => true
  "[ top: lower jump=top ] halt"                               => false
  "jump=m f: halt m: [ input stash call=f ]"                   => true
  "jump=m f: halt m: input stash [ lower call=f ]"             => false
}

test "a run needs one free place on the return stack, however it's reached" {
  expect allows_marked("input stash ".repeat(7) + "[ lower ] halt")
  expect not allows_marked("input stash ".repeat(8) + "[ lower ] halt")
  expect not allows_marked("input stash ".repeat(7) + "[ input stash unstash ] halt")
  expect not allows_marked("input stash ".repeat(7) + "[ call=f ] halt f: ret")
  expect allows_marked("call=f " + "input stash ".repeat(6) + "call=f halt f: [ lower ] ret")
  expect not allows_marked("call=f " + "input stash ".repeat(7) + "call=f halt f: [ lower ] ret")
}

fn expect_model_answers(code: [Instruction], marks: Marks<Indexes>) {
  safety = survey(code, analyze(code, marks.entries), marks)
  facts = model.facts_of(code, marks)
  for start in 0..code.size {
    for end in start + 1..=code.size {
      expect safety.allows(start, end) == model.is_safe_to_outline(code, facts, start, end)
    }
  }
}

test "the plain survey allows just the runs that the model does" (seed: u64) {
  var rng = random.new(seed)
  expect_model_answers(tangled_code(edit rng), Marks {})
  expect_model_answers(forked_code(edit rng), Marks {})
}

test "in marked code, the plain survey allows just the runs that the model does" (seed: u64) {
  var rng = random.new(seed)
  Marked { code, marks } = with_marks(tangled_code(edit rng), edit rng)
  expect_model_answers(code, marks)
}
