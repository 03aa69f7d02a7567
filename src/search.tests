import random
import ./helpers { assemble, patchy_code, tangled_code, used_slots }
import ./model
import ./plain/search as plain
import ./sample
import ./stacks { analyze }

fn Search.catch_up(edit self) {
  @mend_all()
  @repeats.scan_expired(@tape, @safety, @index, edit @leads)
}

// A wrong lead seldom changes the result, since it only matters in a tie. So this compares them all
// in each round. It catches up on a copy, and only now and then on the search itself.
fn expect_plain_leads(code: [Instruction], edit rng: random.Rng) {
  var search = Search(code, analyze(code))
  loop {
    if rng.chance(0.3) { search.catch_up() }
    var caught_up = copy search
    caught_up.catch_up()
    current = search.code()
    bounds = caught_up.leads.bounds.filter(bound => bound > 0).map(bound => Int(bound))
    expect bounds == plain.bounds(current, analyze(current))
    choice = search.best_run()
    expect choice?.saving == plain.best_run(current, analyze(current))?.saving
    search.outline(choice else return)
  }
}

test "in each round, the leads are those of a fresh index" (seed: u64) {
  var rng = random.new(seed)
  expect_plain_leads(tangled_code(edit rng), edit rng)
  expect_plain_leads(patchy_code(edit rng), edit rng)
}

test "so they are when the start of a stutter stops occurring anywhere else" {
  var rng = random.new(1)
  run = "lower push_word=1 push_word=2 move push_word=3 push_word=4 move "
  stutter = "lower raise ".repeat(20)
  code = "{run} load=1 {run} load=2 {run} load=3 lower raise {run} input {stutter} halt"
  expect_plain_leads(assemble(code), edit rng)
}

test "a run at the end of the image can be outlined once a subroutine follows it" {
  var rng = random.new(1)
  run = "push_word=1 push_word=2 move push_word=3 push_word=4 move"
  stop = "push_word=5 dup move raise call=f"
  code = """
    jump=m f: halt
    m: input jump_if_zero=a {run} a: load=1 {run} load=2 {run}
    input jump_if_zero=b {stop} b: drop {stop}
    """
  expect_plain_leads(assemble(code), edit rng)
}

// Has the model judge the search's own choice, with no help from the plain way. It does so in one
// round out of every `stride`, and when the search stops.
fn expect_best_choices(original: [Instruction], stride: Int) {
  var search = Search(original, analyze(original)), round = 0
  while search.best_run() is some(choice) {
    if round % stride == 0 { expect_best_choice(search.tape, choice) }
    search.outline(choice)
    round += 1
  }

  code = search.code()
  expect not model.can_save_more(code, model.reachable_states(code), 0)
}

fn expect_best_choice(tape: Tape, choice: Choice) {
  (code, slots) = (tape.code(), used_slots(tape))
  states = model.reachable_states(code)
  starts = choice.starts.map(start => Int(slots.find(start) else panic("a copy starts in a gap")))
  length = slots.count(slot => choice.starts[0] <= slot < choice.starts[0] + choice.width)
  for n, start in starts {
    expect model.is_same_run(code, starts[0], start, length)
    expect model.is_safe_to_outline(code, states, start, start + length)
    expect n == 0 or start >= starts[n - 1] + length
  }

  expect choice.saving == model.saving_of(code, starts, length, _ => true) and choice.saving > 0
  expect not model.can_save_more(code, states, choice.saving)
}

test "each round saves as much as comparing every pair of runs does" (seed: u64) {
  var rng = random.new(seed)
  original = tangled_code(edit rng)
  var search = Search(original, analyze(original))
  loop {
    code = search.code()
    (best, states) = (model.best_saving(code), model.reachable_states(code))
    choice = search.best_run()
    expect (choice?.saving else 0) == best

    // The quicker model, which judges larger code, agrees too.
    expect not model.can_save_more(code, states, best)
    expect best == 0 or model.can_save_more(code, states, best - 1)
    search.outline(choice else return)
  }
}

test "each round outlines a safe run, and no safe run saves more" (seed: u64) {
  set_time_limit(120s)
  var rng = random.new(seed)
  expect_best_choices(tangled_code(edit rng), stride: 1)
  expect_best_choices(patchy_code(edit rng), stride: 1)
}

test "so does each round on the sample" {
  set_time_limit(120s)
  expect_best_choices(sample.firmware(1, sample.default_styles), stride: 1)
}

test "so do rounds all through the largest sample" {
  set_time_limit(120s)
  expect_best_choices(sample.firmware(1, 30), stride: 25)
}

// The tape's proofs suppose this of the search, so a run that broke it would be outside them.
test "each choice is one that the tape is proved to outline well" (seed: u64) {
  set_time_limit(120s)
  var rng = random.new(seed)
  code = if rng.chance(0.5) { tangled_code(edit rng) } else { patchy_code(edit rng) }
  var search = Search(code, analyze(code))
  loop {
    choice = search.best_run() else return
    claim search.tape.is_sound() and search.tape.can_outline(choice)
    search.outline(choice)
  }
}
