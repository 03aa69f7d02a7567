import random
import ./cutter
import ./model
import ./testing/assembler { assemble, label_index }
import ./testing/generators { mutated, random_inputs, tangled_code, wild_code }

fn verdict(text: Str, entries: [Int] = []) -> Text {
  stacks = analyze(assemble(text), entries) catch e { return "{e.problem.name} at {e.address}" }
  "depth {stacks.return_depth()}"
}

test verdict {
  "halt"                                    => "depth 0"
  "top: jump=top"                           => "depth 0"
  "halt drop ret lower"                     => "depth 0"
  "input stash call=f halt f: input stash unstash ret" => "depth 3"
  "jump=m f: halt m: call=f"                => "depth 1"
  "lower"                                   => "runs_off_end at 0"
  "top: input jump_if_zero=top"             => "runs_off_end at 1"
  "input add halt"                          => "data_underflow at 1"
  "input call=f halt f: add ret"            => "data_underflow at 1"
  "input stash call=f halt f: peek ret"     => "return_underflow at 6"
  "call=f halt f: unstash stash ret"        => "return_underflow at 4"
  "call=f halt f: input stash ret"          => "stash_left at 6"
  "ret"                                     => "return_from_main at 0"
  "top: input jump=top"                     => "uneven_stacks at 0"
  "top: input stash jump=top"               => "uneven_stacks at 0"
  "call=f halt f: input jump_if_zero=x input ret x: ret" => "uneven_returns at 10"
  "top: call=top halt"                      => "recursion at 0"
  "call=f halt f: call=g ret g: call=f ret" => "recursion at 8"
  "call=f call=g halt f: lower g: ret"      => "shared_code at 8"
  "call=g call=f halt f: lower g: ret"      => "shared_code at 8"
}

fn verdict_with_entry(text: Str) -> Text { verdict(text, [label_index(text, "e")]) }

test verdict_with_entry {
  "e: halt"                                => "depth 0"
  "halt e: input stash call=f halt f: ret" => "depth 2"
  "lower e: raise halt"                    => "depth 0"
  "input x: drop halt e: input jump=x"     => "depth 0"
  "input x: drop halt e: jump=x"           => "uneven_stacks at 1"
  "input e: halt"                          => "uneven_stacks at 1"
  "input stash e: halt"                    => "uneven_stacks at 2"
  "halt e: drop halt"                      => "data_underflow at 1"
  "halt e: lower"                          => "runs_off_end at 1"
  "halt e: ret"                            => "return_from_main at 1"
  "call=e halt e: ret"                     => "shared_code at 4"
  "call=e e: halt"                         => "shared_code at 3"
  "call=f f: lower e: halt"                => "shared_code at 4"
  "call=f f: halt e: jump=f"               => "shared_code at 3"
  "top: halt e: call=top"                  => "recursion at 1"
}

// The main routine calls the first of these, and each calls the next.
fn chain_of_calls(length: Int) -> Text {
  var text = "call=f1 halt"
  for n in 1..length { text.add(" f{n}: call=f{n + 1} ret") }
  "{text} f{length}: ret"
}

test "the stacks may be filled, and no more" {
  expect verdict("input ".repeat(31) + "call=f halt f: dup drop ret") == "depth 1"
  expect verdict("input ".repeat(32) + "call=f halt f: dup drop ret") == "data_overflow at 32"
  expect verdict("input ".repeat(33) + "halt") == "data_overflow at 32"
  expect verdict("call=f halt f: " + "drop ".repeat(200) + "ret") == "data_underflow at 36"
  expect verdict("input stash ".repeat(8) + "halt") == "depth 8"
  expect verdict("input stash ".repeat(9) + "halt") == "return_overflow at 17"
  expect verdict(chain_of_calls(8)) == "depth 8"
  expect verdict("input stash " + chain_of_calls(8)) == "return_overflow at 2"
  expect verdict(chain_of_calls(10_000)) == "return_overflow at 32"
}

test "a routine's effect includes what its callees take" {
  stacks =
    analyze(assemble("input input input call=f call=h f: drop call=g ret g: swap over ret h: halt"))
  expect stacks.effect(5) == Effect { takes: 3, leaves: 3 }
  expect stacks.effect(8) == Effect { takes: 2, leaves: 3 }
  expect stacks.effect(11) == Effect { takes: 0, leaves: none }
}

test "code that's accepted never faults on the cutter" (seed: u64) {
  var rng = random.new(seed)
  for _ in 0..300 {
    code = wild_code(edit rng)
    _ = analyze(code) catch _ { continue }
    stop = cutter.run(image.encode(code), random_inputs(edit rng), 200).stop
    expect stop is :halted | :out_of_input | :out_of_steps
  }
}

fn expect_model_verdict(code: [Instruction], entries: [Int] = []) {
  stacks = analyze(code, entries) catch _ {
    expect not model.is_well_formed(code, entries)
    return
  }

  expect model.is_well_formed(code, entries)
  expect stacks.return_depth() == model.deepest_return_stack(model.reachable_states(code, entries))
  for routine in stacks.routines {
    Effect { takes, leaves } = stacks.effect(routine.entry)
    expect (takes, leaves) == model.takes_and_leaves(code, routine.entry)
  }
}

test "the analysis refuses what the model does, and finds its depths and effects" (seed: u64) {
  var rng = random.new(seed)
  for _ in 0..100 { expect_model_verdict(wild_code(edit rng)) }

  var code = tangled_code(edit rng)
  for _ in 0..50 {
    changed = mutated(code, edit rng)
    expect_model_verdict(changed)
    if model.is_well_formed(changed) { code = changed }
  }
}

test "the analysis agrees with the model, with entries anywhere" (seed: u64) {
  var rng = random.new(seed)
  tangled = tangled_code(edit rng)
  for number in 0..120 {
    code = if number < 20 { tangled } else { wild_code(edit rng) }
    expect_model_verdict(code, List.filled_by(rng.between(1, 3), _ => rng.below(code.size)))
  }
}

test "the analysis agrees with the model on any four of each kind of op, with any one entry" {
  entries: List<Int> = each([], [1], [2], [3])
  var choices = assemble("input drop stash unstash ret halt")
  for target in 0..4 {
    choices.append(
      assemble("jump={target} jump_if_zero={target} count_down={target} call={target}")
    )
  }

  for number in 0..choices.size.pow(4) {
    expect_model_verdict(
      List.filled_by(4, at => choices[number / choices.size.pow(at) % choices.size]),
      entries,
    )
  }
}
