// A growing list of numbers, in which the last that's low enough is found in logarithmic time.
//
// Each number also keeps the lowest of a span that ends with it, so a search can skip the whole
// span. Two neighboring spans of one size are joined by the number after them.

type Entry { number: u32, lowest: u32, span_start: u32 }

pub type Minima { entries: List<Entry> = [] }
  claim every place, entry in @entries {
    entry.span_start <= place
      and every inside in entry.span_start..=place { entry.lowest <= @entries[inside].number }
  }

pub fn Minima.new() -> Minima { Minima {} }

pub inline fn Minima.at(self, place: Int) -> u32 { @entries[place].number }

pub fn Minima.push(edit self, number: u32) {
  end = u32(@entries.size)
  var entry = Entry { number, lowest: number, span_start: end }
  if @entries.last() is some(near)
      and @entries.get(Int(near.span_start) - 1) is some(far)
      and end - near.span_start == near.span_start - far.span_start {
    entry.lowest = min(number, min(near.lowest, far.lowest))
    entry.span_start = far.span_start
  }

  @entries.push(entry)
}

// Returns the last place before `end` whose number is at most `limit`.
pub fn Minima.find_last(self, end: Size, limit: Int) -> Size? {
  require end <= @entries.size
  claim if result is some(found) { found < end and @entries[found].number <= limit }
  claim every place in (result else -1) + 1..end { @entries[place].number > limit }

  var rest = end
  while rest > 0 {
    // All that has been passed or skipped is too high.
    invariant rest <= end and every place in rest..end { @entries[place].number > limit }

    entry = @entries[rest - 1]
    if entry.number <= limit { return rest - 1 }
    rest = if entry.lowest > limit { entry.span_start } else { rest - 1 }
  }

  none
}

test "it finds what a plain search does" (numbers: List<u8>, limit: u8) {
  var minima = Minima()
  for number in numbers { minima.push(number) }
  for end in 0..=numbers.size {
    expect minima.find_last(end, limit) == numbers[..end].find_last_where(number => number <= limit)
  }
}

test "a few spans cover the whole list" {
  var minima = Minima()
  for number in 0..u32(1000) {
    minima.push(number)
    var rest = minima.entries.size, spans = 0
    while rest > 0 {
      (rest, spans) = (minima.entries[rest - 1].span_start, spans + 1)
    }

    expect spans <= minima.entries.size.bit_width()
  }
}
