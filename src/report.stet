// Tells the user what shrinking saved, and whether that was enough.
import ./instructions { format_address, return_stack_size, rom_size }
import ./marks { Moves, format_range }
import ./shrink { Shrunk, Subroutine }

pub type Fit = spare(Int) | over(Int)

pub fn fit(size: Size) -> Fit {
  claim match result {
    :spare(bytes) => bytes >= 0 and size + bytes == 8 * 1024
    :over(bytes) => bytes > 0 and size - bytes == 8 * 1024
  }

  if size <= rom_size { :spare(rom_size - size) } else { :over(size - rom_size) }
}

pub fn report(original_size: Size, shrunk: Shrunk) -> Text {
  require original_size > 0

  size = shrunk.image.size
  saved = original_size - size
  subroutines = shrunk.added.size.with_noun("subroutine", "subroutines")
  depth = "{shrunk.return_depth_after} of {return_stack_size} places at the deepest"
  rounds = if shrunk.added.is_empty() {
    "No safe repeat is worth a subroutine.\n"
  } else {
    table_of(shrunk.added)
  }

  dropped = match shrunk.unreachable {
    :leave => ""
    :drop => "\nDropped:       {in_bytes(shrunk.dropped_size())} of unreachable code"
  }

  """
    {rounds}
    Original:      {in_bytes(original_size)}
    Shrunken:      {in_bytes(size)}
    Saved:         {in_bytes(saved)} ({100 * saved / original_size}%), with {subroutines}{dropped}
    Return stack:  {depth}, and {shrunk.return_depth_before} before
    {lines_for(shrunk.moves)}
    {verdict(size)}

    """
}

fn lines_for(moves: Moves) -> Text {
  var text = ""
  for number, entry in moves.before.entries {
    (was, now) = (format_address(entry), format_address(moves.after.entries[number]))
    text.add("Entry:         {was} is now {now}\n")
  }

  for number, range in moves.before.kept {
    (was, now) = (format_range(range), format_range(moves.after.kept[number]))
    text.add("Kept:          {was} is now {now}\n")
  }

  text
}

fn verdict(size: Size) -> Text {
  rom = "the {rom_size.with_commas()}-byte ROM"
  match fit(size) {
    :spare(bytes) => "The image fits {rom}, with {in_bytes(bytes)} to spare."
    :over(bytes) => "The image still DOES NOT FIT {rom}. It is {in_bytes(bytes)} too large."
  }
}

const headings: [Str; 5] = ["Takes", "Leaves", "Run bytes", "Copies", "Saved"]

// An address is under the first heading, and each number is set to the right under one of the
// others.
fn table_of(added: [Subroutine]) -> Text {
  var widths = headings.map(heading => heading.size)
  for subroutine in added {
    for column, number in figures(subroutine) {
      widths[column] = max(widths[column], width_of(number))
    }
  }

  var text = "Subroutine"
  text.reserve((added.size + 1) * (text.size + widths.sum(width => 2 + width) + 1))
  for column, heading in headings { text.add(heading.pad_start(2 + widths[column])) }
  for subroutine in added {
    text.add("\n{format_address(subroutine.address)}    ")
    for column, number in figures(subroutine) {
      text.add(spaces[..2 + widths[column] - width_of(number)])
      match number {
        none => text.push('-')
        some(count) if count < 1000 => text.add_int(count)
        some(count) => text.add(count.with_commas())
      }
    }
  }

  text.push('\n')
  text
}

// This is enough for the widest column, and the gap before it.
const spaces = "           "

inline fn figures(subroutine: Subroutine) -> [Int?; 5] {
  Subroutine { round, effect, .. } = subroutine
  [effect.takes, effect.leaves, round.run_size, round.copies, round.saving]
}

inline fn width_of(number: Int?) -> Int {
  count = number else return 1
  if count < 1000 { 1 + Int(count >= 10) + Int(count >= 100) } else { count.with_commas().size }
}

fn in_bytes(count: Int) -> Text {
  if count == 1 { "1 byte" } else { "{count.with_commas()} bytes" }
}

test verdict {
  8191 => "The image fits the 8,192-byte ROM, with 1 byte to spare."
  8192 => "The image fits the 8,192-byte ROM, with 0 bytes to spare."
  8193 => "The image still DOES NOT FIT the 8,192-byte ROM. It is 1 byte too large."
}
