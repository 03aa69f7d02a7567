import random
import ./dropping { Unreachable }
import ./marks { Marks, Moves, to_addresses }
import ./model
import ./shrink { shrink }
import ./testing/assembler { assemble }
import ./testing/generators { Marked, littered_code, patchy_code, tangled_code, with_marks }

test "unreachable instructions have lines too, and so do the original's calls" {
  original = image.encode(assemble("call=f call=f call=f ".repeat(2) + "halt load=1 f: ret"))
  expect map_of(shrink(original)) == """
    0x0000 0x000a via 0x0000
    0x0003 0x000d via 0x0000
    0x0006 0x0010 via 0x0000
    0x0009 0x000a via 0x0003
    0x000c 0x000d via 0x0003
    0x000f 0x0010 via 0x0003
    0x0012 0x0006
    0x0013 0x0007
    0x0015 0x0009

    """
}

test "dropped instructions have lines, at the end, or inside a run that has closed up" {
  run = "jump=next load=1 next: load=2 load=3 move raise"
  original = image.encode(assemble("{run} {run.replace("next", "later")} halt drop ret"))
  expect map_of(shrink(original, unreachable: :drop)) == """
    0x0000 0x0007 via 0x0000
    0x0003 dropped
    0x0005 0x000a via 0x0000
    0x0007 0x000c via 0x0000
    0x0009 0x000e via 0x0000
    0x000a 0x000f via 0x0000
    0x000b 0x0007 via 0x0003
    0x000e dropped
    0x0010 0x000a via 0x0003
    0x0012 0x000c via 0x0003
    0x0014 0x000e via 0x0003
    0x0015 0x000f via 0x0003
    0x0016 0x0006
    0x0017 dropped
    0x0018 dropped

    """
}

// One path through an image. `calls` has the indexes of those that are waiting for a return.
type Walk { code: List<Instruction>, addresses: List<Int>, index: Int, calls: List<Int> = [] }

fn Walk.new(bytes: [u8], start: Int) -> Walk {
  code = image.decode(bytes)
  addresses = image.addresses(code)
  Walk { index: addresses.find(start) else panic("no instruction starts there"), code, addresses }
}

fn Walk.now(self) -> Instruction { @code[@index] }

// Returns false if the path ends. Unless it began at an entry, it may return from there, or run off
// the end.
fn Walk.step(edit self, takes_branch: Bool) -> Bool {
  Instruction { op, operand } = @now()
  if op is :call { @calls.push(@index) }
  @index = match op {
    :jump | :call => Int(operand)
    :jump_if_zero | :count_down if takes_branch => Int(operand)
    :ret => 1 + (@calls.pop() else return false)
    :halt => return false
    else => @index + 1
  }

  @index < @code.size
}

fn Walk.hex(self, index: Int) -> Text { "0x{@addresses[index].hex(4)}" }

fn Walk.is_in_kept_code(self, marks: Marks<Addresses>) -> Bool {
  ([@index] + @calls).any(
    index => marks.kept.any(range => range.start <= @addresses[index] < range.end)
  )
}

// Takes the same branches through both images. The map has to say where the shrunken one is at each
// of the original's steps, and no other step may come between two of kept code.
fn expect_true_on_a_path(
  original: [u8],
  shrunk: Shrunk,
  lines: Set<Str>,
  starts: (Int, Int),
  edit rng: random.Rng,
) {
  var big = Walk(original, starts.0), small = Walk(shrunk.image, starts.1), was_kept = false
  for _ in 0..300 {
    is_kept = big.is_in_kept_code(shrunk.moves.before)
    while (small.now().op is :call and small.now().operand >= shrunk.first_added)
        or (small.now().op is :ret and small.index >= shrunk.first_added) {
      expect not (was_kept and is_kept)
      expect small.step(false)
    }

    // One of the original's routines has just one copy, whichever subroutine calls it.
    own_call = small.calls.find_last_where(call => small.code[call].operand < shrunk.first_added)
    via = small.calls[(own_call else -1) + 1..]
    line = "{big.hex(big.index)} {small.hex(small.index)} via {via.map(call => small.hex(call)).join(" ")}"
    expect lines.has(line.trim_suffix(" via ")) and small.now().op == big.now().op

    takes_branch = rng.chance(0.5)
    if not big.step(takes_branch) { return }
    expect small.step(takes_branch)
    was_kept = is_kept
  }
}

fn expect_true_map(marked: Marked, unreachable: Unreachable, edit rng: random.Rng) {
  Marked { code, marks } = marked
  original = image.encode(code)
  shrunk = shrink(original, to_addresses(marks, code), unreachable)
  text = map_of(shrunk)
  lines = text.lines()
  expect lines.map(line => address_in(line, 0)) + [original.size] == image.addresses(code)

  dropped = if unreachable is :drop { model.without_unreachable(code, marks).dropped } else { [] }
  for index, line in lines { expect line.ends_with(" dropped") == dropped.has(index) }

  Moves { before, after } = shrunk.moves
  var starts: List<(Int, Int)> = [(0, 0)]
  for number, entry in before.entries { starts.push((entry, after.entries[number])) }

  // A kept range moves as a whole, to where the report says.
  for number, range in marks.kept {
    (was, now) = (before.kept[number], after.kept[number])
    expect now.end - now.start == was.end - was.start
    for line in lines[range.start..range.end] {
      expect address_in(line, 1) - now.start == address_in(line, 0) - was.start
    }

    for line in [lines[range.start], lines[rng.between(range.start, range.end - 1)]] {
      starts.push((address_in(line, 0), address_in(line, 1)))
    }
  }

  line_set = Set.of(lines)
  for pair in starts {
    expect_true_on_a_path(original, shrunk, line_set, pair, edit rng)
  }
}

test "the map is true on paths from entries and kept code, and that gains no steps" (seed: u64) {
  var rng = random.new(seed)
  for unmarked in [tangled_code(edit rng), patchy_code(edit rng)] {
    expect_true_map(with_marks(unmarked, edit rng), :leave, edit rng)
  }
}

test "the map is true with unreachable code, whether or not that's dropped" (seed: u64) {
  var rng = random.new(seed)
  marked = littered_code(edit rng)
  for unreachable in Unreachable.all { expect_true_map(marked, unreachable, edit rng) }
}

fn address_in(line: Str, column: Int) -> Int {
  line.words().list()[column][2..].parse_digits(16) else panic("it isn't an address")
}
