// Tells the user what shrinking saved, and whether that was enough.
import unicode
import ./instructions { return_stack_size, rom_size }
import ./shrink { Shrunk, Subroutine }

pub type Fit = spare(Int) | over(Int)

pub fn fit(size: Size) -> Fit {
  claim match result {
    :spare(bytes) => bytes >= 0 and size + bytes == 8 * 1024
    :over(bytes) => bytes > 0 and size - bytes == 8 * 1024
  }

  if size <= rom_size { :spare(rom_size - size) } else { :over(size - rom_size) }
}

pub fn report(original_size: Size, shrunk: Shrunk) -> Text {
  require original_size > 0

  size = shrunk.image.size
  saved = original_size - size
  subroutines = shrunk.added.size.with_noun("subroutine", "subroutines")
  depth = "{shrunk.return_depth_after} of {return_stack_size} places at the deepest"
  rounds = if shrunk.added.is_empty() {
    "No safe repeat is worth a subroutine.\n"
  } else {
    table_of(shrunk.added)
  }

  """
    {rounds}
    Original:      {in_bytes(original_size)}
    Shrunken:      {in_bytes(size)}
    Saved:         {in_bytes(saved)} ({100 * saved / original_size}%), with {subroutines}
    Return stack:  {depth}, and {shrunk.return_depth_before} before

    {verdict(size)}

    """
}

fn verdict(size: Size) -> Text {
  rom = "the {rom_size.with_commas()}-byte ROM"
  match fit(size) {
    :spare(bytes) => "The image fits {rom}, with {in_bytes(bytes)} to spare."
    :over(bytes) => "The image still DOES NOT FIT {rom}. It is {in_bytes(bytes)} too large."
  }
}

fn table_of(added: [Subroutine]) -> Text {
  var rows: List<List<Text>> = [["Subroutine", "Takes", "Leaves", "Run bytes", "Copies", "Saved"]]
  for subroutine in added {
    Subroutine { round, address, effect } = subroutine
    rows.push([
      "0x{address.hex(4)}",
      "{effect.takes}",
      if effect.leaves is some(count) { "{count}" } else { "-" },
      round.run_size.with_commas(),
      round.copies.with_commas(),
      round.saving.with_commas(),
    ])
  }

  unicode.format_table(rows, [:left, :right, :right, :right, :right, :right])
}

fn in_bytes(count: Int) -> Text {
  if count == 1 { "1 byte" } else { "{count.with_commas()} bytes" }
}

test verdict {
  8191 => "The image fits the 8,192-byte ROM, with 1 byte to spare."
  8192 => "The image fits the 8,192-byte ROM, with 0 bytes to spare."
  8193 => "The image still DOES NOT FIT the 8,192-byte ROM. It is 1 byte too large."
}
