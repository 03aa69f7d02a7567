// Lists each run that the index knows of, with its starts.
fn indexed_runs(tokens: [u32], limits: [u16]) -> Map<List<u32>, List<u16>> {
  found = index(tokens, limits)
  var runs = Map<List<u32>, List<u16>>()
  for repeat in found.repeats {
    starts = found.starts(repeat)
    expect starts.first() == repeat.leftmost and starts.last() == repeat.rightmost
    for length in repeat.shortest..=repeat.longest {
      run = copy tokens[starts[0]..starts[0] + length]
      expect not runs.has(run)
      runs[run] = starts
    }
  }

  runs
}

fn plain_runs(tokens: [u32], limits: [u16]) -> Map<List<u32>, List<u16>> {
  var runs = Map<List<u32>, List<u16>>()
  for start in 0..tokens.size {
    for end in start + 1..=tokens.size {
      runs.get_or_insert(copy tokens[start..end], []).push(u16(start))
    }
  }

  runs.retain((run, starts) => starts.count(start => run.size <= limits[start]) >= 2)
  runs
}

fn no_limits(size: Size) -> List<u16> { List.filled(size, u16.max_value()) }

type Token = u32 where it < 3

test "the index has each repeated run once, with all its starts" (drawn: List<Token>) {
  tokens = drawn.map(token => u32(token))
  limits = no_limits(tokens.size)
  expect indexed_runs(tokens, limits) == plain_runs(tokens, limits)
}

test "it leaves out a run that's within the limits of fewer than two starts" (
  drawn: List<(Token, u8)>,
) {
  tokens = drawn.map(((token, _)) => u32(token))
  limits = drawn.map(((_, limit)) => u16(limit % 4))
  expect indexed_runs(tokens, limits) == plain_runs(tokens, limits)
}

test "the index has each repeated run of every short list of two tokens" {
  for size in 0..=9 {
    for bits in 0..1 << size {
      tokens = List.filled_by(size, at => u32((bits >> at) & 1))
      expect indexed_runs(tokens, no_limits(size)) == plain_runs(tokens, no_limits(size))
    }
  }
}

test "the longest list of one token has a repeat of each length" {
  found = index(List.filled(65_535, u32.max_value()), no_limits(65_535))
  expect found.repeats.size == 65_534
  expect found.repeats.all(repeat => Int(repeat.count) + repeat.longest == 65_536)
}
