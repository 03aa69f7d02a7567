import random
import ./helpers { assemble, patchy_code, tangled_code }
import ./plain/search as plain
import ./stacks { analyze }

fn Search.catch_up(edit self) {
  @mend_all()
  @repeats.scan_expired(@tape, @safety, @index, edit @leads)
}

// A wrong lead seldom changes the result, since it only matters in a tie. So this compares them all
// in each round. It catches up on a copy, and only now and then on the search itself.
fn expect_plain_leads(code: [Instruction], edit rng: random.Rng) {
  var search = Search(code, analyze(code))
  loop {
    if rng.chance(0.3) { search.catch_up() }
    var caught_up = copy search
    caught_up.catch_up()
    current = search.code()
    bounds = caught_up.leads.bounds.filter(bound => bound > 0).map(bound => Int(bound))
    expect bounds == plain.bounds(current, analyze(current))
    choice = search.best_run()
    expect choice?.saving == plain.best_run(current, analyze(current))?.saving
    search.outline(choice else return)
  }
}

test "in each round, the leads are those of a fresh index" (seed: u64) {
  var rng = random.new(seed)
  expect_plain_leads(tangled_code(edit rng), edit rng)
  expect_plain_leads(patchy_code(edit rng), edit rng)
}

test "so they are when the start of a stutter stops occurring anywhere else" {
  var rng = random.new(1)
  run = "lower push_word=1 push_word=2 move push_word=3 push_word=4 move "
  stutter = "lower raise ".repeat(20)
  code = "{run} load=1 {run} load=2 {run} load=3 lower raise {run} input {stutter} halt"
  expect_plain_leads(assemble(code), edit rng)
}

test "a run at the end of the image can be outlined once a subroutine follows it" {
  var rng = random.new(1)
  run = "push_word=1 push_word=2 move push_word=3 push_word=4 move"
  stop = "push_word=5 dup move raise call=f"
  code = """
    jump=m f: halt
    m: input jump_if_zero=a {run} a: load=1 {run} load=2 {run}
    input jump_if_zero=b {stop} b: drop {stop}
    """
  expect_plain_leads(assemble(code), edit rng)
}
