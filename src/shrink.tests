import random
import ./cutter
import ./instructions { rom_size }
import ./model
import ./plain/shrink as plain
import ./sample
import ./testing/assembler { assemble }
import ./testing/generators {
  Marked, forked_code, littered_code, patchy_code, random_inputs, tangled_code, with_marks,
}

// The shrunken firmware takes more steps. So if the original is cut off at the limit, the other
// gets far longer, and has to begin with the same movements.
fn expect_same_movements(
  original: [u8],
  shrunk: [u8],
  inputs: [i16],
  max_steps: Size,
  old_start: u16 = 0,
  new_start: u16 = 0,
) {
  before = cutter.run(original, inputs, max_steps, old_start)

  // A step can gain 8 calls and 8 returns.
  after = cutter.run(shrunk, inputs, 17 * max_steps, new_start)
  if before.stop is :out_of_steps {
    expect after.movements.first_items(before.movements.size) == before.movements
    expect after.stop is :halted | :out_of_input | :out_of_steps
  } else {
    expect after == before
  }
}

test "tangled code moves the blade as it did, and keeps within the return stack" (seed: u64) {
  var rng = random.new(seed)
  original = image.encode(tangled_code(edit rng))
  shrunk = shrink(original)
  for _ in 0..4 {
    expect_same_movements(original, shrunk.image, random_inputs(edit rng), 500)
  }

  code = image.decode(shrunk.image)
  deepest = model.deepest_return_stack(model.reachable_states(code))
  expect deepest <= 8 and deepest == shrunk.return_depth_after
  expect shrunk.image.size == original.size - shrunk.added.sum(added => added.round.saving)
  expect model.best_run(code) is none
}

fn expect_same_from_every_entry(marked: Marked, unreachable: Unreachable, edit rng: random.Rng) {
  Marked { code, marks } = marked
  (original, before) = (image.encode(code), to_addresses(marks, code))
  shrunk = shrink(original, before, unreachable)
  new_starts = [0] + shrunk.moves.after.entries
  for number, start in [0] + before.entries {
    inputs = random_inputs(edit rng)
    expect_same_movements(original, shrunk.image, inputs, 500, u16(start), u16(new_starts[number]))
  }

  small = image.decode(shrunk.image)
  states = model.reachable_states(small, to_indexes(shrunk.moves.after, small).entries)
  expect shrunk.return_depth_after == model.deepest_return_stack(states) <= 8
  expect shrunk.return_depth_before
    == model.deepest_return_stack(model.reachable_states(code, marks.entries))
}

test "marked code moves the blade as it did, from every entry" (seed: u64) {
  var rng = random.new(seed)
  for unmarked in [tangled_code(edit rng), patchy_code(edit rng)] {
    expect_same_from_every_entry(with_marks(unmarked, edit rng), :leave, edit rng)
  }
}

test "after dropping, marked code moves the blade as it did, from every entry" (seed: u64) {
  var rng = random.new(seed)
  expect_same_from_every_entry(littered_code(edit rng), :drop, edit rng)
}

test "code that ends with a repeat shrinks the plain way, and moves the blade alike" (seed: u64) {
  var rng = random.new(seed)
  marked = with_marks(forked_code(edit rng), edit rng)
  expect_plain_result(marked.code, marked.marks)
  for unreachable in Unreachable.all { expect_same_from_every_entry(marked, unreachable, edit rng) }
}

test "the sample fits the ROM, and cuts every piece as it did" {
  original = image.encode(sample.firmware(1, sample.default_styles))
  shrunk = shrink(original)
  expect original.size > 12_000 and shrunk.image.size <= rom_size

  jobs = List.filled_by(36, index => i16(36 - index)) + [99, 0]
  for size in [i16(100), 69, 137, 0, -32_768] {
    before = cutter.run(original, [size] + jobs, 1_000_000)
    expect before.stop == :halted
    expect cutter.run(shrunk.image, [size] + jobs, 1_000_000) == before
  }
}

test "subroutines nest only as deep as the return stack has room" {
  stashed = each(0..=8)
  original = image.encode(assemble("input stash ".repeat(stashed) + "lower ".repeat(3000) + "halt"))
  shrunk = shrink(original)

  // Given room, the first subroutine gets two levels inside it, and its calls get two around them.
  expect shrunk.return_depth_after == min(stashed + 5, 8)
  expect_same_movements(original, shrunk.image, List.filled(8, i16(0)), 4000)
}

test "each added subroutine is described" {
  run = "push_word=1 add push_word=2 add move "
  shrunk = shrink(image.encode(assemble("input input {run} input dup {run} halt")))
  expect shrunk.added == [
    Subroutine {
      round: Round { run_size: 9, copies: 2, saving: 2 },
      address: 11,
      effect: Effect { takes: 2, leaves: 0 },
    },
  ]
}

test "code with nothing to gain is left as it is" {
  original = image.encode(assemble("lower input input move raise halt"))
  expect shrink(original).image == original
}

test "a damaged image is refused, or else shrinks to one that acts the same" (seed: u64) {
  var rng = random.new(seed)
  sound = image.encode(tangled_code(edit rng))
  for _ in 0..10 {
    var damaged = copy sound
    at = rng.below(damaged.size)
    if rng.chance(0.1) { damaged.truncate(at) } else { damaged[at] ^= u8(1 << rng.below(8)) }
    shrunk = shrink(damaged) catch _ { continue }
    expect_same_movements(damaged, shrunk.image, random_inputs(edit rng), 500)
  }
}

test "a run that loops forever becomes a subroutine that never returns" {
  run = "push_word=1 push_word=2 move"
  original = image.encode(
    assemble("input jump_if_zero=b input jump_if_zero=c a: {run} jump=a b: {run} jump=b c: halt")
  )
  shrunk = shrink(original)
  expect shrunk.added.map(added => added.effect) == [Effect { takes: 0, leaves: none }]
  for inputs in [[i16(0), 0], [i16(1), 0], [i16(1), 1]] {
    expect_same_movements(original, shrunk.image, inputs, 100)
  }
}

fn expect_plain_result(code: [Instruction], marks: Marks<Indexes> = Marks {}) {
  expect outline_repeatedly(code, analyze(code, marks.entries), marks)
    == plain.outline_repeatedly(code, marks)
}

test "tangled code shrinks just as it does the plain way" (seed: u64) {
  var rng = random.new(seed)
  expect_plain_result(tangled_code(edit rng))
}

test "code with many rounds, ties and overlaps shrinks as it does the plain way" (seed: u64) {
  var rng = random.new(seed)
  expect_plain_result(patchy_code(edit rng))
}

test "marked code shrinks, and its marks move, as they do the plain way" (seed: u64) {
  var rng = random.new(seed)
  for unmarked in [tangled_code(edit rng), patchy_code(edit rng)] {
    Marked { code, marks } = with_marks(unmarked, edit rng)
    expect_plain_result(code, marks)
  }
}

test "marked code with unreachable pieces shrinks as it does the plain way" (seed: u64) {
  var rng = random.new(seed)
  Marked { code, marks } = littered_code(edit rng)
  expect_plain_result(code, marks)
}

test "the sample shrinks as it does the plain way" {
  set_time_limit(120s)
  expect_plain_result(sample.firmware(each(1, 2), sample.default_styles))
}

test "after dropping, the rounds are the plain way's on what the model leaves" (seed: u64) {
  var rng = random.new(seed)
  Marked { code, marks } = littered_code(edit rng)
  (original, before) = (image.encode(code), to_addresses(marks, code))
  shrunk = shrink(original, before, unreachable: :drop)

  remains = model.without_unreachable(code, marks)
  expected = plain.outline_repeatedly(remains.code, remains.marks)
  expect shrunk.image == image.encode(expected.code)
  expect shrunk.added.map(added => added.round) == expected.rounds
  expect shrunk.moves == Moves { before, after: to_addresses(expected.marks, expected.code) }
  expect shrunk.dropped_size() == original.size - image.encode(remains.code).size
}
