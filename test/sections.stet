// Well-formed firmware in which long stretches match, but branches or the return stack make them
// unsafe to call. The short runs inside them are safe, and take a round each.
import random
import ../src/builder { Builder, Label }
import ../src/image

// The ways in which a check can tie a statement to other code.
pub type CheckKind =
  | to_one_exit
  | to_the_top
  | to_own_end
  | past_next_check
  | to_cases          // Each goes to a case of its own, after the statements.
  | from_later_table  // Each is a landing place for a branch after the statements.
  | to_stashed_number

// A list of statements, which is pasted `pastes` times, with a different ending each time. Each
// statement has some checks, and then `stutters` copies of a run of its own.
pub data Section {
  kind: CheckKind?,
  pastes: Int = 1,
  checks: Int = 1,
  stutters: Int = 0,
  first_number: Int = 256,       // Sections that start from the same number have the same runs.
  is_nested: Bool = false,       // whether the cases, or the table, are in reverse order
  is_run_guarded: Bool = false,  // whether each run starts as a check does, with a branch around it
}

pub fn random_sections(edit rng: random.Rng) -> List<Section> {
  List.filled_by(rng.between(1, 3), _ => {
    kind = CheckKind.all.get(rng.below(CheckKind.all.size + 2))
    Section {
      kind,
      pastes: rng.between(1, 3),
      checks: rng.between(1, 4),
      stutters: rng.between(Int(kind is none), 4),
      first_number: [256, 9000][rng.below(2)],
      is_nested: rng.chance(0.5),
      is_run_guarded: rng.chance(0.3),
    }
  })
}

// The sections share `size` bytes equally.
pub fn firmware(sections: [Section], size: Size) -> List<u8> {
  var b = Builder(), rng = random.new(1)
  for section in sections {
    overhead = section.size_with(0)
    count = (size / sections.size - overhead) / (section.size_with(1) - overhead)
    for paste in 0..section.pastes { section.add_paste(edit b, count, paste, edit rng) }
  }

  b.ops([:halt])
  image.encode(b.finish())
}

fn Section.size_with(self, count: Int) -> Int {
  var b = Builder(), rng = random.new(1)
  @add_paste(edit b, count, 0, edit rng)
  @pastes * b.finish().sum(instruction => instruction.op.size())
}

fn Section.add_paste(self, edit b: Builder, count: Int, paste: Int, edit rng: random.Rng) {
  if @kind is some(:to_stashed_number) { b.ops([:input, :stash]) }
  (top, exit) = (b.here(), b.label())

  // The checks' other ends, which come after the statements.
  var loose_ends = List<Label>()
  for statement in 0..count {
    if @kind is some(kind) {
      for _ in 0..@checks { add_check(edit b, kind, top, exit, edit loose_ends) }
    }

    for _ in 0..@stutters {
      if @is_run_guarded {
        b.ops([:input])
        b.when((edit then) => add_run(edit then, @first_number + statement))
      } else {
        add_run(edit b, @first_number + statement)
      }
    }
  }

  add_run(edit b, -1 - paste)
  if @is_nested { loose_ends.reverse() }
  for label in loose_ends {
    if @kind is some(:from_later_table) { add_branch(edit b, label) } else { b.place(label) }

    if @kind is some(:to_cases) {
      for _ in 0..2 {
        b.ops([if rng.chance(0.5) { :lower } else { :raise }])
      }
    }
  }

  b.place(exit)
  if @kind is some(:to_stashed_number) { b.ops([:unstash, :drop]) }
}

fn add_check(
  edit b: Builder,
  kind: CheckKind,
  top: Label,
  exit: Label,
  edit loose_ends: List<Label>,
) {
  match kind {
    :to_one_exit => add_branch(edit b, exit)
    :to_the_top => add_branch(edit b, top)
    :to_own_end => {
      end = b.label()
      add_branch(edit b, end)
      b.place(end)
    }
    :past_next_check | :to_cases => {
      target = b.label()
      add_branch(edit b, target)
      if kind is :past_next_check and loose_ends.pop() is some(earlier) { b.place(earlier) }
      loose_ends.push(target)
    }
    :from_later_table => {
      loose_ends.push(b.here())
      b.ops([:lower])
    }
    :to_stashed_number => b.ops([:peek, :drop])
  }
}

fn add_branch(edit b: Builder, target: Label) {
  b.ops([:input])
  b.go(:jump_if_zero, target)
}

fn add_run(edit b: Builder, number: Int) {
  b.push(number)
  b.ops([:drop])
}
