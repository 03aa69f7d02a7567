// Well-formed firmware in which long stretches match, but branches make them unsafe to call. The
// short runs inside them are safe, and take a round each.
import random
import ../src/builder { Builder, Label }
import ../src/image

pub type Branching =
  | to_one_exit  // Each check skips the rest of the section.
  | to_cases     // Each check goes to a case of its own, after the statements.

// A list of statements, which is pasted `pastes` times, with a different ending each time. Each
// statement has some checks, which branch, and then `stutters` copies of a run of its own.
pub data Section { branching: Branching?, pastes: Int = 1, checks: Int = 1, stutters: Int = 0 }

// The sections share `size` bytes equally.
pub fn firmware(sections: [Section], size: Size) -> List<u8> {
  var b = Builder(), rng = random.new(1)
  for section in sections {
    overhead = section.size_with(0)
    count = (size / sections.size - overhead) / (section.size_with(1) - overhead)
    section.add_to(edit b, count, edit rng)
  }

  b.ops([:halt])
  image.encode(b.finish())
}

fn Section.size_with(self, count: Int) -> Int {
  var b = Builder(), rng = random.new(1)
  @add_to(edit b, count, edit rng)
  b.finish().sum(instruction => instruction.op.size())
}

fn Section.add_to(self, edit b: Builder, count: Int, edit rng: random.Rng) {
  for paste in 0..@pastes {
    exit = b.label()
    var cases = List<Label>()
    for statement in 0..count {
      for _ in 0..@checks {
        match @branching else break {
          :to_one_exit => add_check(edit b, exit)
          :to_cases => {
            case = b.label()
            add_check(edit b, case)
            cases.push(case)
          }
        }
      }

      for _ in 0..@stutters { add_run(edit b, 256 + statement) }
    }

    add_run(edit b, -1 - paste)
    for case in cases {
      b.place(case)
      for _ in 0..2 {
        b.ops([if rng.chance(0.5) { :lower } else { :raise }])
      }
    }

    b.place(exit)
  }
}

fn add_check(edit b: Builder, target: Label) {
  b.ops([:input])
  b.go(:jump_if_zero, target)
}

fn add_run(edit b: Builder, number: Int) {
  b.push(number)
  b.ops([:drop])
}
