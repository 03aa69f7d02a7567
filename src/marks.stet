// The places in an image that matter to its owner.
import ./image { address_of }
import ./instructions { Instruction, format_address }
import ./machine { Program }

// What the numbers in a Range or in Marks count, so that one kind can't be passed for another.
pub data Addresses {}  // bytes in an image
pub data Indexes {}    // instructions in decoded code
pub data Slots {}      // places on the search's tape

// The instructions from `start` up to `end`.
pub data Range<Unit> { start: Int, end: Int }

pub spec fn Range.has(self, place: Int) -> Bool { @start <= place < @end }

pub fn format_range(range: Range<Addresses>) -> Text {
  "{format_address(range.start)}-{format_address(range.end)}"
}

// The cutter may start at each of `entries`, as well as at 0.
pub data Marks<Unit> { entries: List<Int> = [], kept: List<Range<Unit>> = [] }

// The same marks, in the original and in the shrunken image.
pub data Moves { before: Marks<Addresses> = Marks {}, after: Marks<Addresses> = Marks {} }

// The entry with that number. The number after the last stands for 0, which is always an entry.
pub spec fn Marks.start(self, number: Int) -> Int { @entries.get(number) else 0 }

// The marks have to be addresses in those bytes.
pub spec fn Marks.started(self, bytes: [u8], number: Int) -> Program {
  Program { image: bytes, start: @start(number) }
}

pub fn Marks.moved<Unit, NewUnit>(self, new_place: fn(Int) -> Int) -> Marks<NewUnit> {
  Marks {
    entries: @entries.map(entry => new_place(entry)),
    kept: @kept.map(range => Range { start: new_place(range.start), end: new_place(range.end) }),
  }
}

pub fn Marks.are_before(self, end: Int) -> Bool {
  @entries.all(entry => entry < end) and @kept.all(range => range.start < range.end <= end)
}

// A mark whose address isn't the start of an instruction. A range may also end with the image.
pub type Misplaced = entry(address: Int) | kept(address: Int)

pub fn to_indexes(marks: Marks<Addresses>, code: [Instruction]) -> Marks<Indexes> fails Misplaced {
  // Each entry is the instruction at its address, and each range has just the instructions in it.
  claim if succeeds {
    result.entries.size == marks.entries.size and every number, index in result.entries {
      0 <= index < code.size and address_of(code, index) == marks.entries[number]
    }
  }

  claim if succeeds {
    result.kept.size == marks.kept.size and every number, range in result.kept {
      every index in 0..code.size {
        range.has(index) == marks.kept[number].has(address_of(code, index))
      }
    }
  }

  if marks == Marks {} { return Marks {} }

  addresses = image.addresses(code)
  indexes: Marks<Indexes> =
    marks.moved(address => addresses.partition_point(each => each < address))
  starts = addresses[..code.size]
  for number, entry in marks.entries {
    if starts.get(indexes.entries[number]) != entry { fail :entry(entry) }
  }

  for number, range in marks.kept {
    Range { start, end } = indexes.kept[number]
    if starts.get(start) != range.start { fail :kept(range.start) }
    if addresses.get(end) != range.end { fail :kept(range.end) }
  }

  indexes
}

pub fn to_addresses(marks: Marks<Indexes>, code: [Instruction]) -> Marks<Addresses> {
  if marks == Marks {} { return Marks {} }

  addresses = image.addresses(code)
  marks.moved(index => addresses[index])
}
