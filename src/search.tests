import random
import ./model
import ./plain/search as plain
import ./sample
import ./testing/assembler { assemble }
import ./testing/generators { Marked, forked_code, patchy_code, tangled_code, with_marks }
import ./testing/slots { in_slots, used_slots }

fn Search.catch_up(edit self) {
  while @index.is_stale.find(true) is some(group) { @mend(u16(group)) }
}

// Examines every lead, and returns the merits of those that save anything.
fn Search.all_merits(take self) -> List<Merit> {
  @catch_up()
  var merits = List<Merit>()
  for lead in @leads.current() {
    (merit, _) = examine(@tape, @safety, @index.suffixes, lead)
    expect not merit.beats(lead.ceiling) and (merit == lead.ceiling or not lead.is_examined)
    if merit.saving > 0 { merits.push(merit) }
  }

  merits
}

fn merit_of(tape: Tape, choice: Choice) -> Merit {
  start = choice.starts[0]
  Merit { saving: i32(choice.saving), size: u16(tape.size_of(start, start + choice.width)), start }
}

fn in_order(merits: [Merit]) -> List<Merit> { merits.sorted_by(merit => (merit.start, merit.size)) }

// A wrong lead only changes the result if it comes to win. So this compares them all in each round.
// It catches up on a copy, and only now and then on the search itself.
fn expect_plain_leads(code: [Instruction], edit rng: random.Rng, marks: Marks<Indexes> = Marks {}) {
  var search = Search(code, analyze(code, marks.entries), marks)
  loop {
    if rng.chance(0.3) { search.catch_up() }
    (current, moved, first_added) = (search.code(), search.marks(), search.first_added())
    stacks = analyze(current, moved.entries)
    expected = plain.best_of_each_repeat(current, stacks, moved, first_added)
    expect in_order(search.all_merits())
      == in_order(expected.map(each => merit_of(search.tape, in_slots(search.tape, each))))
    choice = search.best_run()
    best = plain.best_run(current, stacks, moved, first_added)
    expect choice == best.map(each => in_slots(search.tape, each))
    search.outline(choice else return)
  }
}

test "in each round, the leads are those of a fresh index" (seed: u64) {
  var rng = random.new(seed)
  expect_plain_leads(tangled_code(edit rng), edit rng)
  expect_plain_leads(patchy_code(edit rng), edit rng)
  expect_plain_leads(forked_code(edit rng), edit rng)
}

test "in each round of marked code, the leads are those of a fresh index" (seed: u64) {
  var rng = random.new(seed)
  for unmarked in [tangled_code(edit rng), patchy_code(edit rng)] {
    Marked { code, marks } = with_marks(unmarked, edit rng)
    expect_plain_leads(code, edit rng, marks)
  }
}

test "the leads stay right when the start of a stutter stops occurring anywhere else" {
  var rng = random.new(1)
  run = "lower push_word=1 push_word=2 move push_word=3 push_word=4 move "
  stutter = "lower raise ".repeat(20)
  code = "{run} load=1 {run} load=2 {run} load=3 lower raise {run} input {stutter} halt"
  expect_plain_leads(assemble(code), edit rng)
}

test "the leads stay right for a run that ends the image, before and after a subroutine follows" {
  var rng = random.new(1)
  run = "push_word=1 push_word=2 move push_word=3 push_word=4 move"
  stop = "push_word=5 dup move raise call=f"
  code = """
    jump=m f: halt
    m: input jump_if_zero=a {run} a: load=1 {run} load=2 {run}
    input jump_if_zero=b {stop} b: drop {stop}
    """
  expect_plain_leads(assemble(code), edit rng)
}

// This asks nothing of the model or the plain way, so it can't share a mistake with them.
test "the winner is the same as if a subroutine had already been added after the image" (
  seed: u64,
) {
  var rng = random.new(seed)
  code = forked_code(edit rng)

  // The subroutine is called by way of an entry, and has nothing in it to outline.
  longer = code + assemble("ret call={code.size} halt")
  marks = Marks<Indexes> { entries: [code.size + 1] }
  var search = Search(code, analyze(code), Marks {})
  var followed = Search(longer, analyze(longer, marks.entries), marks)
  expect search.best_run() == followed.best_run()
}

// Has the model judge the search's own choice, with no help from the plain way. It does so in one
// round out of every `stride`, and when the search stops.
fn expect_best_choices(original: [Instruction], stride: Int, marks: Marks<Indexes> = Marks {}) {
  var search = Search(original, analyze(original, marks.entries), marks), round = 0
  while search.best_run() is some(choice) {
    if round % stride == 0 { expect_best_choice(search, choice) }
    search.outline(choice)
    round += 1
  }

  expect not model.can_beat(search.code(), search.model_facts(), model.no_gain)
}

fn Search.model_facts(self) -> model.Facts { model.facts_of(@code(), @marks(), @first_added()) }

fn as_run(tape: Tape, choice: Choice) -> model.Run {
  slots = used_slots(tape)
  model.Run {
    starts: choice.starts.map(start => Int(slots.find(start) else panic("a copy starts in a gap"))),
    length: slots.count(slot => choice.starts[0] <= slot < choice.starts[0] + choice.width),
  }
}

// No two runs have the same score, so one that none beats is the winner.
fn expect_best_choice(search: Search, choice: Choice) {
  (code, run, facts) = (search.code(), as_run(search.tape, choice), search.model_facts())
  expect run == model.run_at(code, facts, run.starts[0], run.length)

  score = model.score(code, run)
  expect choice.saving == score.0 and choice.saving > 0
  expect not model.can_beat(code, facts, score)
}

test "each round's winner is the one that comparing every pair of runs gives" (seed: u64) {
  var rng = random.new(seed)
  original = tangled_code(edit rng)
  var search = Search(original, analyze(original), Marks {})
  loop {
    code = search.code()
    (best, facts) = (model.best_run(code), model.facts_of(code, Marks {}))
    choice = search.best_run()
    expect choice.map(each => as_run(search.tape, each)) == best

    // The quicker model, which judges larger code, agrees too.
    (saving, size, earliness) = best.map(run => model.score(code, run)) else model.no_gain
    expect (choice?.saving else 0) == saving
    expect not model.can_beat(code, facts, (saving, size, earliness))
    expect best is none or model.can_beat(code, facts, (saving, size, earliness - 1))
    search.outline(choice else return)
  }
}

test "each round outlines the safe run that saves most, then the longest, then the first" (
  seed: u64,
) {
  set_time_limit(120s)
  var rng = random.new(seed)
  expect_best_choices(tangled_code(edit rng), stride: 1)
  expect_best_choices(patchy_code(edit rng), stride: 1)
  expect_best_choices(forked_code(edit rng), stride: 1)
}

test "each round in marked code outlines the model's winner" (seed: u64) {
  set_time_limit(120s)
  var rng = random.new(seed)
  unmarked = if rng.chance(0.5) { tangled_code(edit rng) } else { patchy_code(edit rng) }
  Marked { code, marks } = with_marks(unmarked, edit rng)
  expect_best_choices(code, 1, marks)
}

test "each round on the sample outlines the model's winner" {
  set_time_limit(120s)
  expect_best_choices(sample.firmware(1, sample.default_styles), stride: 1)
}

test "rounds all through the largest sample outline the model's winner" {
  set_time_limit(120s)
  expect_best_choices(sample.firmware(1, 30), stride: 25)
}

// The tape's proofs suppose this of the search, so a run that broke it would be outside them.
test "each choice is one that the tape is proved to outline well" (seed: u64) {
  set_time_limit(120s)
  var rng = random.new(seed)
  code = if rng.chance(0.5) { tangled_code(edit rng) } else { patchy_code(edit rng) }
  var search = Search(code, analyze(code), Marks {})
  loop {
    choice = search.best_run() else return
    claim search.tape.is_sound() and search.tape.can_outline(choice)
    search.outline(choice)
  }
}
