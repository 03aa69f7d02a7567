// Writes out the report that a test expects, so that the test only has to give its own figures. It
// shares nothing with src/report.stet.

// `leaves` is none if the subroutine never returns.
pub data Row { at: Int, takes: Int, leaves: Int?, run_bytes: Int, copies: Int, saved: Int }

pub data Report {
  rows: List<Row> = [],
  dropped: Int? = none,
  depth_before: Int = 0,  // These two are of the return stack.
  depth_after: Int = 0,
  mark_lines: List<Text> = [],
}

// The whole report, for files of those sizes. The shrunken one has to fit the ROM.
pub fn Report.for_sizes(self, original: Int, shrunken: Int) -> Text {
  saved = original - shrunken
  subroutines = @rows.size.with_noun("subroutine", "subroutines")
  var lines = if @rows.is_empty() {
    ["No safe repeat is worth a subroutine."]
  } else {
    ["Subroutine  Takes  Leaves  Run bytes  Copies  Saved"] + @rows.map(row => row.line())
  }

  lines.push("")
  lines.push("Original:      {in_bytes(original)}")
  lines.push("Shrunken:      {in_bytes(shrunken)}")
  lines.push("Saved:         {in_bytes(saved)} ({100 * saved / original}%), with {subroutines}")
  if @dropped is some(size) {
    lines.push("Dropped:       {in_bytes(size)} of unreachable code")
  }

  lines.push("Return stack:  {@depth_after} of 8 places at the deepest, and {@depth_before} before")
  lines.extend(@mark_lines)
  lines.push("")
  lines.push("The image fits the 8,192-byte ROM, with {in_bytes(8192 - shrunken)} to spare.\n")
  lines.join("\n")
}

fn Row.line(self) -> Text {
  "0x{@at.hex(4)}"
    + cell(@takes, 11)
    + cell(@leaves, 8)
    + cell(@run_bytes, 11)
    + cell(@copies, 8)
    + cell(@saved, 7)
}

fn cell(number: Int?, width: Size) -> Text { (number?.with_commas() else "-").pad_start(width) }

fn in_bytes(count: Int) -> Text {
  noun = if count == 1 { "byte" } else { "bytes" }
  "{count.with_commas()} {noun}"
}
