// The places in an image that matter to its owner.
import ./image { address_of }
import ./instructions { Instruction, format_address }
import ./machine { Program }

// The instructions from `start` up to `end`.
pub data Range { start: Int, end: Int }

pub spec fn Range.has(self, place: Int) -> Bool { @start <= place < @end }

pub fn format_range(range: Range) -> Text {
  "{format_address(range.start)}-{format_address(range.end)}"
}

// The cutter may start at each of `entries`, as well as at 0. Like a jump's target, a mark is an
// address in an image, and an instruction's index in decoded code.
pub data Marks { entries: List<Int> = [], kept: List<Range> = [] }

// The same marks, as addresses in the original and in the shrunken image.
pub data Moves { before: Marks = Marks {}, after: Marks = Marks {} }

// The entry with that number. The number after the last stands for 0, which is always an entry.
pub spec fn Marks.start(self, number: Int) -> Int { @entries.get(number) else 0 }

pub spec fn Marks.started(self, bytes: [u8], number: Int) -> Program {
  Program { image: bytes, start: @start(number) }
}

pub fn Marks.moved(self, new_place: fn(Int) -> Int) -> Marks {
  Marks {
    entries: @entries.map(entry => new_place(entry)),
    kept: @kept.map(range => Range { start: new_place(range.start), end: new_place(range.end) }),
  }
}

pub fn Marks.are_before(self, end: Int) -> Bool {
  @entries.all(entry => entry < end) and @kept.all(range => range.start < range.end <= end)
}

// A mark whose address isn't the start of an instruction. A range may also end with the image.
pub type Misplaced = entry(address: Int) | kept(address: Int)

pub fn Marks.to_indexes(self, code: [Instruction]) -> Marks fails Misplaced {
  // Each entry is the instruction at its address, and each range has just the instructions in it.
  claim if succeeds {
    result.entries.size == @entries.size and every number, index in result.entries {
      0 <= index < code.size and address_of(code, index) == @entries[number]
    }
  }

  claim if succeeds {
    result.kept.size == @kept.size and every number, range in result.kept {
      every index in 0..code.size {
        range.has(index) == @kept[number].has(address_of(code, index))
      }
    }
  }

  if self == Marks {} { return self }

  addresses = image.addresses(code)
  indexes = @moved(address => addresses.partition_point(each => each < address))
  starts = addresses[..code.size]
  for number, entry in @entries {
    if starts.get(indexes.entries[number]) != entry { fail :entry(entry) }
  }

  for number, range in @kept {
    Range { start, end } = indexes.kept[number]
    if starts.get(start) != range.start { fail :kept(range.start) }
    if addresses.get(end) != range.end { fail :kept(range.end) }
  }

  indexes
}

pub fn Marks.to_addresses(self, code: [Instruction]) -> Marks {
  if self == Marks {} { return self }

  addresses = image.addresses(code)
  @moved(index => addresses[index])
}
