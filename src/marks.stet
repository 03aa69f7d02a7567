// The places in an image that matter to its owner.
import ./image
import ./instructions { Instruction }

// An address on the command line, in decimal or as 0x and hex digits.
pub data Address { value: Int }

pub Address is Shown {
  fn text(self) -> Text { "0x{@value.hex(4)}" }
}

pub Address is FromText {
  misfit = "has to be an address, such as 31 or 0x1f"

  fn read(text: Str) -> Address? { Address { value: try parse_address(text) } }
}

fn parse_address(text: Str) -> Int? {
  if text.strip_prefix("0x") is some(digits) {
    digits.parse_digits(16)
  } else {
    text.parse_digits(10)
  }
}

test parse_address {
  "0"                   => 0
  "010"                 => 10
  "0x1f"                => 31
  "0x000aB"             => 171
  "70000"               => 70_000
  ""                    => none
  "0x"                  => none
  "0X1f"                => none
  "1f"                  => none
  "+1"                  => none
  "-1"                  => none
  "0x-1"                => none
  " 1"                  => none
  "1_0"                 => none
  "9223372036854775808" => none
}

// The cutter may start at each of `entries`, as well as at 0. Like a jump's target, a mark is an
// address in an image, and an instruction's index in decoded code.
pub data Marks { entries: List<Int> = [] }

pub fn Marks.moved(self, new_place: fn(Int) -> Int) -> Marks {
  Marks { entries: @entries.map(entry => new_place(entry)) }
}

// A mark whose address isn't the start of an instruction.
pub type Misplaced = | entry(Address)

pub fn Marks.to_indexes(self, code: [Instruction]) -> Marks fails Misplaced {
  if self == Marks {} { return self }

  addresses = image.addresses(code)
  indexes = @moved(address => addresses.partition_point(each => each < address))
  for number, entry in @entries {
    if addresses[..code.size].get(indexes.entries[number]) != entry {
      fail :entry(Address { value: entry })
    }
  }

  indexes
}
