// Indexes every repeat in a list of tokens, with a suffix array. Suffixes that begin alike are
// neighbors once they're sorted, so all the places where a run occurs are one slice of the array.

// The runs of `shortest` to `longest` tokens that all occur at the same places. There are fewer
// Repeats than tokens, though there can be far more runs.
pub data Repeat {
  first_rank: u16,
  count: u16,
  shortest: u16,
  longest: u16,
  leftmost: u16,
  rightmost: u16,
}

pub type Index { suffixes: List<u16>, pub readonly repeats: List<Repeat> }

// `limits` has the length of the longest run that's of any use from each start. A run is left out
// unless it's within the limits of at least two of its starts.
pub fn index(tokens: [u32], limits: [u16]) -> Index {
  require tokens.size <= u16.max_value(), limits.size == tokens.size

  (suffixes, ranks) = sort_suffixes(tokens)
  repeats = find_repeats(suffixes, shared_lengths(tokens, suffixes, ranks), limits)
  Index { suffixes, repeats }
}

// Returns the places where a repeat starts, from left to right. They may overlap.
pub fn Index.starts(self, repeat: Repeat) -> List<u16> {
  var starts = copy @suffixes[repeat.first_rank..repeat.first_rank + repeat.count]
  starts.sort_by_int(start => start)
  starts
}

// Returns the suffixes in order, and each one's position in that order. Each pass doubles the
// number of tokens that they're sorted by. Till the end, suffixes that tie have the rank of the
// first.
fn sort_suffixes(tokens: [u32]) -> (List<u16>, List<u16>) {
  size = tokens.size
  var suffixes = List.filled_by(size, start => u16(start)), ranks = List.filled(size, u16(0))
  suffixes.sort_by_int(start => tokens[start])
  var has_ties = assign_ranks(suffixes, edit ranks, start => tokens[start])

  var spare = List.filled(size, u16(0)), width = 1
  while has_ties {
    // The suffixes are dealt to the groups for their first halves, in the order of their second
    // halves. One that has no second half goes first.
    var next_slots = List.filled_by(size, rank => u16(rank))
    for start in size - width..size { deal(start, edit next_slots[ranks[start]], edit spare) }
    for second_half in suffixes {
      start = Int(second_half) - width
      if start >= 0 { deal(start, edit next_slots[ranks[start]], edit spare) }
    }

    swap(edit suffixes, edit spare)
    has_ties = assign_ranks(suffixes, edit spare, start => {
      second = if start + width < size { u32(ranks[start + width]) + 1 } else { 0 }
      (u32(ranks[start]) << 16) | second
    })

    swap(edit ranks, edit spare)
    width *= 2
  }

  (suffixes, ranks)
}

fn deal(start: Int, edit slot: u16, edit sorted: [u16]) {
  sorted[slot] = u16(start)
  slot += 1
}

// Ranks suffixes that are sorted by `key`, and returns whether any tie.
fn assign_ranks(suffixes: [u16], edit ranks: [u16], key: fn(Int) -> u32) -> Bool {
  var groups = 0, rank = 0, previous = -1
  for position, start in suffixes {
    current = Int(key(start))
    is_new = current != previous
    rank = if is_new { position } else { rank }
    groups += Int(is_new)
    ranks[start] = u16(rank)
    previous = current
  }

  groups < suffixes.size
}

// For each rank, how many tokens its suffix shares with the one before (Kasai's algorithm). An
// extra 0 at the end closes the last repeats.
fn shared_lengths(tokens: [u32], suffixes: [u16], ranks: [u16]) -> List<u16> {
  var shared = List.filled(tokens.size + 1, u16(0)), length = 0
  for start, rank in ranks {
    if rank == 0 { continue }
    other = Int(suffixes[rank - 1])
    most = tokens.size - max(start, other)
    while length < most and tokens[start + length] == tokens[other + length] { length += 1 }
    shared[rank] = u16(length)
    length = max(length - 1, 0)
  }

  shared
}

// A repeat that may still take in more suffixes. `limits` has the two highest of their limits.
type Open { first_rank: u16, length: u16, leftmost: u16, rightmost: u16, limits: (u16, u16) }

// Repeats nest like brackets, with longer ones inside, so one pass with a stack finds them all.
fn find_repeats(suffixes: [u16], shared: [u16], limits: [u16]) -> List<Repeat> {
  var repeats = List<Repeat>(), outer = List<Open>()
  var open = Open { first_rank: 0, length: 0, leftmost: 0, rightmost: 0, limits: (0, 0) }
  for rank, start in suffixes {
    length = shared[rank + 1]
    var inner = Open {
      first_rank: u16(rank),
      length,
      leftmost: start,
      rightmost: start,
      limits: (limits[start], 0),
    }

    while open.length > length {
      inner = Open { ..open.including(inner), length }
      longest = min(open.length, inner.limits.1)
      open = outer.pop() else panic("the outermost has length 0, and never closes")
      shortest = max(open.length, length) + 1
      if shortest > longest { continue }
      repeats.push(Repeat {
        first_rank: inner.first_rank,
        count: u16(rank + 1 - inner.first_rank),
        shortest,
        longest,
        leftmost: inner.leftmost,
        rightmost: inner.rightmost,
      })
    }

    if open.length == length {
      open = open.including(inner)
    } else {
      outer.push(open)
      open = inner
    }
  }

  repeats
}

fn Open.including(self, inner: Open) -> Open {
  (highest, second) = @limits
  (other_highest, other_second) = inner.limits
  Open {
    ..self,
    leftmost: min(@leftmost, inner.leftmost),
    rightmost: max(@rightmost, inner.rightmost),
    limits: (
      max(highest, other_highest),
      max(min(highest, other_highest), max(second, other_second)),
    ),
  }
}
