import random
import ./marks { Addresses, Marks, Range }
import ./plain/audit as plain
import ./sample
import ./shrink { Shrunk, shrink }
import ./testing/assembler { assemble, label_index }
import ./testing/generators { mutated, patchy_code, tangled_code }

// In `shrunk`, the added subroutines start at the label "new".
fn accepts(original: Str, shrunk: Str) -> Bool {
  first_added = label_index(shrunk, "new")
  (before, after) = (image.encode(assemble(original)), image.encode(assemble(shrunk)))
  verdict = is_faithful(before, after, first_added)
  expect verdict == plain.is_faithful(before, after, first_added)
  verdict
}

test "it accepts nested subroutines, with jumps and calls in them" {
  expect accepts(
    "a: input jump_if_zero=b call=f b: lower input jump_if_zero=c call=f c: jump=a f: raise ret",
    """
      a: call=new lower call=new jump=a
      f: call=inner ret
      new: input jump_if_zero=end call=f end: ret
      inner: raise ret
      """,
  )
}

test "it rejects a changed instruction, and a jump or a call that lands elsewhere" {
  original = "a: lower raise b: call=f jump=b f: lower ret g: ret"
  expect accepts(original, "a: call=new b: call=f jump=b f: lower ret g: ret new: lower raise ret")
  for wrong in [
    "a: call=new b: call=f jump=b f: lower ret g: ret new: lower lower ret",
    "a: call=new b: call=f jump=b f: lower ret g: ret new: lower ret",
    "a: call=new b: call=f jump=a f: lower ret g: ret new: lower raise ret",
    "a: call=new b: call=g jump=b f: lower ret g: ret new: lower raise ret",
  ] {
    expect not accepts(original, wrong)
  }
}

test "it rejects a subroutine that pastes back well, but isn't safe to call" {
  expect not accepts("input stash peek halt", "input stash call=new halt new: peek ret")
  expect not accepts("input stash halt", "call=new halt new: input stash ret")
  expect not accepts("a: lower jump=a halt", "a: call=new halt new: lower jump=a ret")
  for stashed in 7..=8 {
    fill = "input stash ".repeat(stashed)
    expect accepts("{fill} lower halt", "{fill} call=new halt new: lower ret") == (stashed == 7)
  }
}

test "it rejects an unreachable subroutine that calls itself, or has no end" {
  expect not accepts("halt lower", "halt call=new new: call=new ret")
  expect not accepts("halt lower", "halt call=new new: lower")
}

test "it rejects bytes that don't decode, and a wrong start for the added subroutines" {
  expect is_faithful([0x21, 0x45], [0x21, 0x45], 2)
  expect not is_faithful([0x21, 0x45], [0x21, 0xff], 2)
  expect not is_faithful([0x21, 0xff], [0x21, 0x45], 2)
  expect not is_faithful([0x21, 0x45], [0x21, 0x45], each(0, 1, 3))
}

test "it rejects a later copy that differs from the first, or whose jump goes to the first" {
  shrunk = "call=new call=new halt new: lower raise ret"
  expect accepts("lower raise lower raise halt", shrunk)
  expect not accepts("lower raise lower lower halt", shrunk)

  looping = "call=outer call=outer halt new: input jump_if_zero=new ret outer: call=new ret"
  expect accepts("a: input jump_if_zero=a b: input jump_if_zero=b halt", looping)
  expect not accepts("a: input jump_if_zero=a input jump_if_zero=a halt", looping)
}

test "it agrees with really pasting the subroutines back" (seed: u64) {
  var rng = random.new(seed)
  original = image.encode(tangled_code(edit rng))
  Shrunk { image: shrunk, first_added, .. } = shrink(original)
  expect plain.is_faithful(original, shrunk, first_added)
  for _ in 0..20 {
    var before = copy original, after = copy shrunk
    edit victim = if rng.chance(0.5) { before } else { after }
    victim[rng.below(victim.size)] ^= u8(1 << rng.below(8))
    expect is_faithful(before, after, first_added) == plain.is_faithful(before, after, first_added)
  }
}

// The main routine halts, so the analysis has nothing to say about these calls.
test "it rejects bodies nested nine deep, even if it has seen the innermost before" {
  depth = each(8, 9)
  var shrunk = "call=new halt call=f{depth} new: f1: lower ret"
  for n in 2..=depth { shrunk.add(" f{n}: call=f{n - 1} ret") }
  expect accepts("lower halt lower", shrunk) == (depth == 8)
}

test "it rejects an empty subroutine, which could hold the cutter up for any length of time" {
  expect not accepts("lower halt", "call=new lower halt new: ret")
}

test "only an unreachable subroutine may start inside another, and its jumps still count" {
  shrunk = "call=new halt new: call=tail tail: input jump_if_zero=tail ret"
  expect not accepts("a: input jump_if_zero=a b: input jump_if_zero=b halt", shrunk)
  expect accepts("halt a: input jump_if_zero=a b: input jump_if_zero=b halt", "halt {shrunk}")
  expect not accepts("halt a: input jump_if_zero=a input jump_if_zero=a halt", "halt {shrunk}")
}

// A flipped bit often stops at the decoder. These changes never do.
fn expect_plain_verdicts(code: [Instruction], tries: Int, edit rng: random.Rng) {
  Shrunk { image: shrunk, first_added, .. } = shrink(image.encode(code))
  expect plain.is_faithful(image.encode(code), shrunk, first_added)
  for _ in 0..tries {
    var before = copy code, after = image.decode(shrunk), boundary = Int(first_added)
    for _ in 0..rng.between(1, 2) {
      match rng.below(5) {
        0 => boundary = max(boundary + rng.between(-8, 8), 0)
        1 | 2 => before = mutated(before, edit rng)
        else => after = mutated(after, edit rng)
      }
    }

    (big, small) = (image.encode(before), image.encode(after))
    expect is_faithful(big, small, boundary) == plain.is_faithful(big, small, boundary)
  }
}

test "the two audits agree when whole instructions change, in small code and large" (seed: u64) {
  var rng = random.new(seed)
  expect_plain_verdicts(tangled_code(edit rng), 20, edit rng)
  expect_plain_verdicts(patchy_code(edit rng), 10, edit rng)
}

test "the two audits agree on the largest sample" {
  var rng = random.new(1)
  expect_plain_verdicts(sample.firmware(1, 30), 30, edit rng)
}

fn accepts_moves(
  original: Str,
  shrunk: Str,
  before: Marks<Addresses>,
  after: Marks<Addresses>,
) -> Bool {
  expect accepts(original, shrunk)
  (big, small) = (image.encode(assemble(original)), image.encode(assemble(shrunk)))
  is_faithful(big, small, label_index(shrunk, "new"), Moves { before, after })
}

test "an entry has to move to its own instruction, or to the call of a copy that it starts" {
  (original, shrunk) = ("halt lower raise halt", "halt call=new halt new: lower raise ret")
  (was, now) = (each(0..5), each(0..9))
  expect accepts_moves(original, shrunk, Marks { entries: [was] }, Marks { entries: [now] })
    == [(0, 0), (1, 1), (3, 4)].has((was, now))
  expect not accepts_moves(original, shrunk, Marks { entries: [was] }, Marks {})
}

test "it rejects a call that overflows the return stack only from an entry" {
  stashed = each(7, 8)
  (start, marks) = ("halt " + "input stash ".repeat(stashed), Marks<Addresses> { entries: [1] })
  expect accepts_moves("{start} lower halt", "{start} call=new halt new: lower ret", marks, marks)
    == (stashed == 7)
}

fn keeping(start: Int, end: Int) -> Marks<Addresses> { Marks { kept: [Range { start, end }] } }

test "it rejects a kept range that's misplaced, has an added call, or leads to one" {
  original = "raise call=f halt f: call=g ret g: load=1 drop ret"
  shrunk = "raise call=f halt f: call=g ret g: call=new ret new: load=1 drop ret"
  expect accepts_moves(original, shrunk, keeping(0, 1), keeping(0, 1))
  expect accepts_moves(original, shrunk, keeping(12, 13), keeping(12, 13))
  expect not accepts_moves(original, shrunk, keeping(12, 13), keeping(8, 9))
  expect not accepts_moves(original, shrunk, keeping(9, 12), keeping(13, 16))
  expect not accepts_moves(original, shrunk, keeping(9, 12), keeping(9, 12))
  expect not accepts_moves(original, shrunk, keeping(1, 4), keeping(1, 4))
}

test "a kept call counts even if no entry reaches it" {
  original = "call=f halt call=f halt f: load=1 drop ret"
  shrunk = "call=f halt call=f halt f: call=new ret new: load=1 drop ret"
  expect accepts_moves(original, shrunk, keeping(7, 8), keeping(7, 8))
  expect not accepts_moves(original, shrunk, keeping(4, 7), keeping(4, 7))
}

test "kept code that runs off the original's end doesn't lead to the first subroutine" {
  original = "load=1 drop halt call=f f: lower"
  shrunk = "call=new halt call=f f: lower new: load=1 drop ret"
  expect accepts_moves(original, shrunk, keeping(4, 7), keeping(4, 7))
}
