// Settles which of several runs is outlined, when they save the same.
//
// The choice changes the output, so it's the one that shrinking has always made: with all the leads
// in a binary heap by their bounds, the first to come out wins. A lead with a lower bound than the
// winner's only takes up a place in that heap. So just the few with high bounds are followed here.

// `rank` is the lead's place among all the leads, before they're made into a heap.
pub data Rival { rank: u16, bound: i32 }

// Returns the number of the first rival to come out that `is_winner` accepts. The rivals are in
// order of rank, and their bounds are above 0, and above those of the other leads.
pub fn first_out(rivals: [Rival], lead_count: Size, is_winner: fn(Int) -> Bool) -> Int {
  // Where none is above another, the first to come out is the first in the tree's preorder.
  if rivals.all(rival => rival.bound == rivals[0].bound) {
    first = rivals.find_min_by(rival => preorder(rival.rank)) else panic("there's a rival")
    if is_winner(first) { return first }
  }

  var heap = SparseHeap(rivals, lead_count)
  loop {
    number = heap.pop()
    if is_winner(number) { return number }
  }
}

// Sorts the places of a heap by their paths from the root. A place ties with those straight down to
// its left, which come after it in rank.
inline fn preorder(rank: u16) -> u32 {
  path = u32(rank) + 1
  path << path.leading_zeros()
}

// A place holds one more than a rival's number, or 0 for any other lead. `bounds` goes by the same.
type SparseHeap { places: List<u16>, bounds: List<i32>, size: Size }

fn SparseHeap.new(rivals: [Rival], size: Size) -> SparseHeap {
  bounds = List.filled_by(rivals.size + 1, n => if n == 0 { i32(0) } else { rivals[n - 1].bound })
  var heap = SparseHeap { places: List.filled(size + 1, u16(0)), bounds, size }
  var is_above_rival = List.filled(size / 128 + 1, u64(0))
  for number, rival in rivals {
    heap.places[rival.rank] = u16(number + 1)
    var place = Int(rival.rank)
    while place > 0 {
      place = (place - 1) >> 1
      bit = u64(1) << (place & 63)
      if is_above_rival[place >> 6] & bit != 0 { break }
      is_above_rival[place >> 6] |= bit
    }
  }

  for number, word in reverse is_above_rival {
    var left = word
    while left != 0 {
      bit = left.bit_width() - 1
      left ^= u64(1) << bit
      item = heap.places[64 * number + bit]
      heap.sink(64 * number + bit, item, heap.bounds[item] + 1)
    }
  }

  heap
}

// The last item takes the first one's place, and sinks below those that it ties with.
fn SparseHeap.pop(edit self) -> Int {
  first = @places[0]
  if first == 0 { panic("one of the rivals wins") }
  @size -= 1
  last = replace(edit @places[@size], 0)
  if @size > 0 { @sink(0, last, max(@bounds[last], 1)) }
  first - 1
}

// Puts the item at or below `top`, under all with bounds of `outranked_by` or more. Of two children
// that tie, the left one rises.
inline fn SparseHeap.sink(edit self, top: Int, item: u16, outranked_by: i32) {
  var place = top
  while 2 * place + 1 < @size {
    left = 2 * place + 1
    child = left + Int(@bounds[@places[left + 1]] > @bounds[@places[left]])
    if @bounds[@places[child]] < outranked_by { break }
    @places[place] = @places[child]
    place = child
  }

  @places[place] = item
}
