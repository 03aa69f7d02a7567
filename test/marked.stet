// Awkward images have to shrink in time with hundreds of entries and kept ranges, and a map, at the
// spec's size and the largest. At the spec's, they have to give the plain way's bytes and
// addresses. So it is once they have unreachable code in them, and that's dropped.
import cores
import exec { any_argument }
import io
import random
import ../src/image
import ../src/instructions { Instruction }
import ../src/marks { Indexes, Marks, Range, format_range, to_addresses }
import ../src/plain/shrink { outline_repeatedly }
import ../src/stacks
import ./sections { firmware, random_sections }
import ./shapes { Shape, awkward_images }
import ./timed { Outcome, check, run_in_time }

// `litter` is how many bytes of unreachable code the input gains.
type Case {
  name: Text,
  is_large: Bool,
  code: List<Instruction>,
  marks: Marks<Indexes>,
  litter: Size = 0,
}

fn main() {
  var rng = random.new(1)
  var cases = awkward_images().map(each => marked(each.name, each.original, edit rng))
  for _ in 0..20 {
    sections = random_sections(edit rng)
    cases.push(marked("{sections}", firmware(sections, 12_288), edit rng))
  }

  // At the largest size, the search's slowest shapes are above. The maze has the most to repair.
  for (shape, size) in Shape.all.map(each => (each, 12_288)) + [(Shape.maze, 65_535)] {
    var bytes = shape.image(size - 1000, seed: 1)

    // Nothing reaches the maze's last halt, and only the litter may be dropped.
    if shape is :maze { _ = bytes.pop() }
    cases.push(Case { ..marked("littered {shape.name}-{size}", bytes, edit rng), litter: 1000 })
  }

  // The timed runs go first, so that the plain way doesn't slow them.
  runs = cases.map(case => (case, shrink_with_marks(case)))
  _ = cores.map(runs.filter(run => not run.0.is_large), ((case, outcome)) => compare(case, outcome))
}

// Marks that crowd one half are the slowest, since the other's long repeats then look better than
// they are.
fn marked(name: Str, original: [u8], edit rng: random.Rng) -> Case {
  code = image.decode(original)
  var marks = Marks<Indexes> {}
  for _ in 0..1500 {
    entry = rng.below(code.size / 2)
    _ = stacks.analyze(code, [entry]) catch _ { continue }
    marks.entries.push(entry)
  }

  for _ in 0..300 {
    start = rng.below(code.size / 8)
    marks.kept.push(Range { start, end: start + rng.between(1, 4) })
  }

  Case { name, is_large: original.size > 16_384, code, marks }
}

// Shares the litter out among the places after a return or a halt that isn't kept.
fn littered(case: Case) -> (List<Instruction>, Marks<Indexes>) {
  gaps = List.filled_by(case.code.size, index => index).filter(index => {
    case.code[index].op is :ret | :halt
      and not case.marks.kept.any(range => range.start <= index < range.end)
  })

  var code = List<Instruction>(), places = List<Int>()
  for index, instruction in case.code {
    places.push(code.size)
    code.push(instruction)
    if gaps.has(index) {
      code.grow_by(case.litter / gaps.size, Instruction { op: :lower })
    }
  }

  for edit each in code {
    if each.op.has_target() { each.operand = u16(places[each.operand]) }
  }

  (code, case.marks.moved(index => places[index]))
}

fn shrink_with_marks(case: Case) -> Outcome {
  (code, marks) = littered(case)
  program = Env.get("PROGRAM") else panic("PROGRAM isn't set")
  addresses = to_addresses(marks, code)
  entries = addresses.entries.map(entry => "{entry}")
  kept = addresses.kept.map(range => format_range(range))
  command: Command = if case.litter > 0 {
    "{program} shrink big.bin small.bin --map map --drop-unreachable --entry={any_argument(entries)} --keep={any_argument(kept)}"
  } else {
    "{program} shrink big.bin small.bin --map map --entry={any_argument(entries)} --keep={any_argument(kept)}"
  }

  // The limits leave room for a slow, busy machine.
  timeout = if case.is_large { 10s } else { 2s }
  outcome = run_in_time(case.name, image.encode(code), command, timeout)
  check(case.name, io.read_text("map").lines().size == code.size, "the map's length is wrong")
  outcome
}

fn compare(case: Case, outcome: Outcome) {
  Outcome { shrunk, report, .. } = outcome
  expected = outline_repeatedly(case.code, case.marks)
  check(case.name, shrunk == image.encode(expected.code), "the plain way gives other bytes")

  Marks { entries, kept } = to_addresses(expected.marks, expected.code)
  places = entries.map(entry => "0x{entry.hex(4)}") + kept.map(range => format_range(range))
  reported = report.lines().filter_map(line => line.cut_text(" is now ").1)
  check(case.name, reported.join(" ") == places.join(" "), "the plain way gives other addresses")
}
