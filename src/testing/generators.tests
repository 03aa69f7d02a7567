// Makes random code, marks and input for the tests of several modules.
import random
import ../builder { Builder, Label }
import ../instructions { Instruction, Op, return_stack_size }
import ../marks { Indexes, Marks, Range }
import ../stacks { analyze }
import ./assembler { assemble }

// Returns a few instructions that jump and call anywhere. Most such code is malformed.
pub fn wild_code(edit rng: random.Rng) -> List<Instruction> {
  ops: List<Op> =
    [:push_byte, :push_byte, :input, :input, :stash, :call, :call, :ret, :ret, :halt] + Op.all
  size = rng.between(1, 12)
  List.filled_by(size, _ => {
    op = ops[rng.below(ops.size)]
    Instruction { op, operand: if op.operand is :nothing { 0 } else { u16(rng.below(size)) } }
  })
}

// Returns small numbers, so that branches on them go both ways.
pub fn random_inputs(edit rng: random.Rng) -> List<i16> {
  List.filled_by(rng.below(200), _ => i16(rng.below(3)))
}

// Returns well-formed code that's awkward to shrink. It repeats a few phrases, has jumps that go
// astray, and comes close to filling the return stack.
pub fn tangled_code(edit rng: random.Rng) -> List<Instruction> {
  loop {
    var code = phrased_code(edit rng)
    var depth = analyze(code).return_depth() catch _ { continue }
    for _ in 0..rng.below(30) {
      changed = with_stray_exit(code, edit rng)
      depth = analyze(changed).return_depth() catch _ { continue }
      code = changed
    }

    return after_stashing(max(return_stack_size - depth - rng.below(4), 0), code)
  }
}

fn phrased_code(edit rng: random.Rng) -> List<Instruction> {
  var b = Builder()
  phrases = List.filled_by(rng.between(1, 3), _ => rng.next())
  routines = List.filled_by(rng.between(1, 3), _ => b.label())
  for number, routine in routines {
    b.place(routine)
    for _ in 0..rng.between(1, 4) {
      var phrase = random.new(phrases[rng.below(phrases.size)])
      add_phrase(edit b, edit phrase, routines[number + 1..], 2)
    }

    b.ops([if number == 0 { :halt } else { :ret }])
  }

  b.finish()
}

// Adds statements that leave both stacks as deep as they found them.
fn add_phrase(edit b: Builder, edit rng: random.Rng, callees: [Label], nesting: Int) {
  for _ in 0..rng.between(1, 2) {
    match rng.below(if nesting == 0 { 4 } else { 8 }) {
      0 => b.ops([:lower, :raise])
      1 => {
        b.push(rng.below(2) * 300)
        b.ops([:input, :move])
      }
      2 => {
        b.load(0)
        b.ops([:input, :add, :dup, :dup, :move])
        b.store(0)
      }
      3 => if callees.last() is some(callee) { b.go(:call, callee) }
      4 => {
        b.ops([:input])
        b.when((edit then) => add_phrase(edit then, edit rng, callees, nesting - 1))
      }
      5 => b.repeat(2, (edit body) => {
        add_phrase(edit body, edit rng, callees, nesting - 1)
        body.ops([:peek, :dup, :move])
      })
      6 => {
        top = b.here()
        b.ops([:input])
        b.when((edit then) => {
          add_phrase(edit then, edit rng, callees, nesting - 1)
          then.go(:jump, top)
        })
      }
      else => if callees.first() is some(callee) { b.go(:call, callee) }
    }
  }
}

// Returns well-formed code that takes many rounds to shrink, with ties between them. It's made of a
// few short statements, which stutter, and has jumps that come to match by chance.
pub fn patchy_code(edit rng: random.Rng) -> List<Instruction> {
  var b = Builder()
  patch = Patch {
    kinds: rng.between(2, 8),
    numbers: rng.between(1, 6),
    phrases: List.filled_by(rng.between(1, 12), _ => rng.next()),
  }

  (helper, stopper, top) = (b.label(), b.label(), b.label())
  b.go(:jump, top)
  b.place(helper)
  add_patches(edit b, edit rng, patch, [], rng.below(6), 1)
  b.ops([:ret])
  b.place(stopper)
  b.ops([:halt])
  b.place(top)
  for _ in 0..rng.below(4) { b.ops([:input, :stash]) }
  again = b.here()
  add_patches(edit b, edit rng, patch, [helper, stopper], rng.between(1, 60), 2)
  last = b.here()
  add_patches(edit b, edit rng, patch, [], rng.below(3), 0)
  match rng.below(4) {
    0 => b.go(:jump, again)
    1 => b.go(:jump, last)
    2 => b.go(:call, stopper)
    else => b.ops([:halt])
  }

  b.finish()
}

// `phrases` has the seeds of the statements that recur.
type Patch { kinds: Int, numbers: Int, phrases: List<u64> }

fn add_patches(
  edit b: Builder,
  edit rng: random.Rng,
  patch: Patch,
  callees: [Label],
  count: Int,
  nesting: Int,
) {
  for _ in 0..count {
    seed = if rng.chance(0.6) { patch.phrases[rng.below(patch.phrases.size)] } else { rng.next() }
    for _ in 0..if rng.chance(0.1) { rng.between(2, 9) } else { 1 } {
      if b.length() > 10_000 { return }  // Much more might not fit in an image.
      var own = random.new(seed)
      for _ in 0..own.between(1, 3) { add_patch(edit b, edit own, patch, callees, nesting) }
    }
  }
}

fn add_patch(edit b: Builder, edit rng: random.Rng, patch: Patch, callees: [Label], nesting: Int) {
  count = rng.below(3)
  match rng.below(if nesting == 0 { min(patch.kinds, 4) } else { patch.kinds }) {
    0 => b.ops([if rng.below(patch.numbers) == 0 { :lower } else { :raise }])
    1 => {
      b.push(rng.below(patch.numbers) * 100)
      b.ops([:drop])
    }
    2 => {
      b.load(u8(rng.below(patch.numbers)))
      b.ops([:dup, :move])
    }
    3 => if callees.first() is some(helper) { b.go(:call, helper) }
    4 => {
      b.ops([:input])
      b.when((edit then) => add_patches(edit then, edit rng, patch, callees, count, nesting - 1))
    }
    5 => b.repeat(
      2,
      (edit body) => add_patches(edit body, edit rng, patch, callees, count, nesting - 1),
    )
    6 => {
      top = b.here()
      b.ops([:input])
      b.when((edit then) => {
        add_patches(edit then, edit rng, patch, callees, count, nesting - 1)
        then.go(:jump, top)
      })
    }
    else => if callees.last() is some(stopper) {
      b.ops([:input])
      b.when((edit then) => then.go(:call, stopper))
    }
  }
}

// Returns well-formed code whose branches end alike, by looping or by calling a routine that halts.
// The last of them ends the image. Any may begin with a number stashed, or leave one.
pub fn forked_code(edit rng: random.Rng) -> List<Instruction> {
  var b = Builder()
  (stopper, top) = (b.label(), b.label())
  b.go(:jump, top)
  b.place(stopper)
  b.ops([:halt])
  b.place(top)
  (phrase, ending) = (rng.next(), rng.next())
  for _ in 0..rng.below(3) {
    add_seeded_phrase(edit b, if rng.chance(0.5) { phrase } else { ending })
  }

  for later_branches in reverse 0..rng.between(2, 4) {
    next = b.label()
    if later_branches > 0 {
      b.ops([:input])
      b.go(:jump_if_zero, next)
    }

    if rng.chance(0.2) { b.ops([:input, :stash]) }
    add_ending(edit b, ending, stopper)
    if later_branches > 0 { b.place(next) }
  }

  b.finish()
}

fn add_seeded_phrase(edit b: Builder, seed: u64) {
  var rng = random.new(seed)
  add_phrase(edit b, edit rng, [], 1)
}

fn add_ending(edit b: Builder, seed: u64, stopper: Label) {
  var rng = random.new(seed)
  add_seeded_phrase(edit b, seed)
  if rng.chance(0.2) { b.ops([:input, :stash]) }
  again = b.here()
  add_seeded_phrase(edit b, rng.next())
  if rng.chance(0.5) { b.go(:call, stopper) } else { b.go(:jump, again) }
}

// Well-formed code, and its marks.
pub data Marked { code: List<Instruction>, marks: Marks<Indexes> }

// Marks well-formed code at random. It often gains a service routine, which is much like the rest,
// and which nothing leads to unless it has an entry.
pub fn with_marks(take code: List<Instruction>, edit rng: random.Rng) -> Marked {
  var marks = Marks<Indexes> {}
  if rng.chance(0.5) {
    if rng.chance(0.8) { marks.entries.push(code.size) }
    code = joined(code, if rng.chance(0.5) { copy code } else { tangled_code(edit rng) })
  }

  for _ in 0..rng.below(20) {
    entries = marks.entries + [rng.below(code.size)]
    _ = analyze(code, entries) catch _ { continue }
    marks.entries = entries
  }

  for _ in 0..rng.below(5) {
    // Many ranges start at a call, so that whole routines are kept.
    var start = rng.below(code.size)
    if rng.chance(0.3) and code[start..].find_where(each => each.op is :call) is some(at) {
      start += at
    }

    end = start + rng.between(1, if rng.chance(0.2) { 60 } else { 4 })
    marks.kept.push(Range { start, end: min(end, code.size) })
  }

  Marked { code, marks }
}

// Returns marked code with unreachable pieces all through it, which may jump and call anywhere.
pub fn littered_code(edit rng: random.Rng) -> Marked {
  var code = if rng.chance(0.5) { tangled_code(edit rng) } else { patchy_code(edit rng) }
  for _ in 0..rng.below(8) {
    (at, from) = (rng.between(1, code.size), rng.below(code.size))
    litter = if rng.chance(0.5) { wild_code(edit rng) } else { copy code[from..].first_items(12) }
    var piece = litter.map(each => Instruction {
      ..each,
      operand: if each.op.has_target() {
        u16(rng.below(code.size + litter.size))
      } else {
        each.operand
      },
    })

    // If the cutter could run into the piece, it has to jump over.
    if at < code.size and code[at - 1].op is not :jump | :ret | :halt {
      piece.insert(0, Instruction { op: :jump, operand: u16(at + piece.size + 1) })
    }

    for edit each in code {
      if each.op.has_target() and each.operand >= at { each.operand += u16(piece.size) }
    }

    code = code[..at] + piece + code[at..]
  }

  var marked = with_marks(code, edit rng)
  if rng.chance(0.5) { marked.keep_some_litter(edit rng) }
  marked
}

// Adds ranges that start in unreachable code, often at a call.
fn Marked.keep_some_litter(edit self, edit rng: random.Rng) {
  stacks = analyze(@code, @marks.entries) catch e { panic("the code is malformed: {e}") }
  litter = List.filled_by(@code.size, at => at).filter(at => not stacks.is_reachable(at))
  calls = litter.filter(at => @code[at].op is :call)
  for _ in 0..rng.between(1, 3) {
    start = rng.choice(if rng.chance(0.5) { calls } else { litter }) else continue
    @marks.kept.push(Range { start, end: min(start + rng.between(1, 3), @code.size) })
  }
}

// Gives one instruction a new way out, which may well make the code malformed.
fn with_stray_exit(take code: List<Instruction>, edit rng: random.Rng) -> List<Instruction> {
  target = u16(rng.below(code.size))
  edit victim = code[rng.below(code.size)]
  if victim.op.has_target() {
    victim.operand = target
  } else if victim.op is :drop | :store {
    victim = Instruction { op: :jump_if_zero, operand: target }
  } else if victim.op is :raise {
    victim = [Instruction { op: :jump, operand: target }, Instruction { op: :ret }][rng.below(2)]
  }

  code
}

// Returns code that still decodes, with one instruction replaced, moved or given another operand.
pub fn mutated(take code: List<Instruction>, edit rng: random.Rng) -> List<Instruction> {
  at = rng.below(code.size)
  if rng.chance(0.2) {
    code.swap(at, (at + 1) % code.size)
    return code
  }

  op = if rng.chance(0.5) { code[at].op } else { Op.all[rng.below(Op.all.size)] }
  operand = match op.operand {
    :nothing => 0
    :byte => rng.below(3)
    :word => rng.below(3) * 256
    :target if rng.chance(0.5) => (code[at].operand + rng.between(-2, 2)).floor_mod(code.size)
    :target => rng.below(code.size)
  }

  code[at] = Instruction { op, operand: u16(operand) }
  code
}

fn after_stashing(count: Int, code: [Instruction]) -> List<Instruction> {
  joined(assemble("push_byte=1 stash ".repeat(count)), code)
}

fn joined(first: [Instruction], second: [Instruction]) -> List<Instruction> {
  first + second.map(instruction => {
    shift = if instruction.op.has_target() { first.size } else { 0 }
    Instruction { ..instruction, operand: u16(instruction.operand + shift) }
  })
}
