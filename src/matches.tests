import random

test "long matches are counted right, remembered or not, as the tokens change" (seed: u64) {
  var rng = random.new(seed), matches = Matches()
  period = rng.between(1, 300)
  var tokens = List.filled_by(period, _ => u32(rng.below(3))).repeat(900 / period)
  size = tokens.size
  tokens.extend([u32(99)] + List.filled(padding, u32(0)))
  for _ in 0..4 {
    for _ in 0..30 {
      first = rng.below(size)
      second = (first + period * rng.between(1, 2)) % size
      expected = tokens[first..].common_prefix(tokens[second..]).size
      known = u16(rng.between(0, expected))
      expect matches.count(tokens, u32(first), u32(second), known) == expected
    }

    tokens[rng.below(size)] = 3
    matches.forget()
  }
}
