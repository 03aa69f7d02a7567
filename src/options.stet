// The command line, and how its addresses and ranges are written. The comments on the commands and
// their options are what `--help` prints.
import cli
import ./dropping { Unreachable }
import ./instructions { format_address }
import ./marks { Addresses, Marks, Range, format_range }
import ./sample

// Shrinks a pattern cutter's firmware to fit its ROM.
pub data Options { command: Command }

pub type Command =
  | shrink(image: cli.File, output: cli.File, ShrinkOptions)  // move repeated runs into subroutines
  | sample(output: cli.File, SampleOptions)                   // write repetitive sample firmware
  // print a simulated cutter's blade movements
  | run(image: cli.File, inputs: List<i16>, RunOptions)

pub data ShrinkOptions {
  entries: List<Address>,  // the cutter may also start there
  // keep the timing of the code from START up to END, and of all that it calls
  kept: List<KeptRange>,
  map: cli.File?,          // write each instruction's old and new address there
  drop_unreachable: Bool,  // drop the code that no entry reaches, unless it's kept
}

pub data SampleOptions {
  seed: u64 = 1,                                  // chooses the measurements
  styles: sample.Styles = sample.default_styles,  // garment styles, of about 2 KB each
  force: Bool,                                    // replace the output if it's an existing file
}

pub data RunOptions {
  max_steps: Size = 10_000_000,           // give up after this many instructions
  start: Address = Address { value: 0 },  // where the cutter starts
}

Options is cli.Cli { command as "COMMAND" }

ShrinkOptions is cli.Cli {
  entries as "--entry ADDRESS",
  kept as "--keep START-END",
  map as "--map FILE",
  drop_unreachable as "--drop-unreachable"
}

SampleOptions is cli.Cli {
  seed as "--seed N", styles as "--styles N", force as "--force"
}

RunOptions is cli.Cli { max_steps as "--max-steps N", start as "--start ADDRESS" }

pub fn ShrinkOptions.marks(self) -> Marks<Addresses> {
  Marks { entries: @entries.map(entry => entry.value), kept: @kept.map(range => range.value) }
}

pub fn ShrinkOptions.unreachable(self) -> Unreachable {
  if @drop_unreachable { :drop } else { :leave }
}

// An address on the command line, in decimal or as 0x and hex digits.
pub data Address { value: Int }

pub Address is Shown {
  fn text(self) -> Text { format_address(@value) }
}

pub Address is FromText {
  misfit = "has to be an address, such as 31 or 0x1f"

  fn read(text: Str) -> Address? { Address { value: try parse_address(text) } }
}

fn parse_address(text: Str) -> Int? {
  if text.strip_prefix("0x") is some(digits) {
    digits.parse_digits(16)
  } else {
    text.parse_digits(10)
  }
}

test parse_address {
  "0"                   => 0
  "010"                 => 10
  "0x1f"                => 31
  "0x000aB"             => 171
  "70000"               => 70_000
  ""                    => none
  "0x"                  => none
  "0X1f"                => none
  "1f"                  => none
  "+1"                  => none
  "-1"                  => none
  "0x-1"                => none
  " 1"                  => none
  "1_0"                 => none
  "9223372036854775808" => none
}

// START-END on the command line.
pub data KeptRange { value: Range<Addresses> }

pub KeptRange is Shown {
  fn text(self) -> Text { format_range(@value) }
}

pub KeptRange is FromText {
  misfit = "has to be START-END, with START below END, such as 21-30 or 0x15-0x1e"

  fn read(text: Str) -> KeptRange? { KeptRange { value: try parse_range(text) } }
}

fn parse_range(text: Str) -> Range<Addresses>? {
  (first, second) = text.cut('-')
  (start, end) = (try parse_address(first), try parse_address(try second))
  if start < end { Range { start, end } } else { none }
}

test parse_range {
  "8-0xb" => Range { start: 8, end: 11 }
  "8-8"   => none
  "9-8"   => none
  "8"     => none
  "8-"    => none
  "-8"    => none
  "1-2-3" => none
}
