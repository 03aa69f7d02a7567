// Lists each run that the index knows of, with its starts.
fn indexed_runs(tokens: [u32]) -> Map<List<u32>, List<u16>> {
  found = index(tokens)
  var runs = Map<List<u32>, List<u16>>()
  for repeat in found.repeats {
    starts = found.starts(repeat)
    expect starts.first() == repeat.leftmost and starts.last() == repeat.rightmost
    for length in repeat.shortest..=repeat.longest {
      run = copy tokens[starts[0]..starts[0] + length]
      expect not runs.has(run)
      runs[run] = starts
    }
  }

  runs
}

fn plain_runs(tokens: [u32]) -> Map<List<u32>, List<u16>> {
  var runs = Map<List<u32>, List<u16>>()
  for start in 0..tokens.size {
    for end in start + 1..=tokens.size {
      runs.get_or_insert(copy tokens[start..end], []).push(u16(start))
    }
  }

  runs.retain((_, starts) => starts.size > 1)
  runs
}

type Token = u32 where it < 3

test "the index has each repeated run once, with all its starts" (drawn: List<Token>) {
  tokens = drawn.map(token => u32(token))
  expect indexed_runs(tokens) == plain_runs(tokens)
}

test "the same holds for every short list of two tokens" {
  for size in 0..=9 {
    for bits in 0..1 << size {
      tokens = List.filled_by(size, at => u32((bits >> at) & 1))
      expect indexed_runs(tokens) == plain_runs(tokens)
    }
  }
}

test "the longest list of one token has a repeat of each length" {
  found = index(List.filled(65_535, u32.max_value()))
  expect found.repeats.size == 65_534
  expect found.repeats.all(repeat => Int(repeat.count) + repeat.longest == 65_536)
}
