// Traces each of the original's instructions to the one that now does its work.
//
// The audit has found that pasting the added subroutines over their calls gives the original, less
// what was dropped. So going through the shrunken image that way meets the rest, in order.
import ./image
import ./instructions { Instruction, format_address }
import ./marks { Addresses, Range }
import ./shrink { Shrunk }

type Tracer {
  code: [Instruction],
  addresses: List<Int>,
  first_added: Size,
  dropped: [Range<Addresses>],  // those that have no line yet
  old_address: Int = 0,
  text: Text = "",
}

pub fn map_of(shrunk: Shrunk) -> Text {
  code = image.decode(shrunk.image) catch e { panic("an audited image doesn't decode: {e}") }
  var tracer = Tracer {
    code,
    addresses: image.addresses(code),
    first_added: shrunk.first_added,
    dropped: shrunk.dropped,
  }

  for index in 0..shrunk.first_added { tracer.add_lines(index, "") }
  tracer.text
}

// Adds a line for the instruction, or for all that it stands for if it's an added call. `via` lists
// the added calls that led to it.
fn Tracer.add_lines(edit self, index: Int, via: Str) {
  Instruction { op, operand } = @code[index]
  address = format_address(@addresses[index])
  if op is not :call or operand < @first_added {
    @text.add("{format_address(@old_address)} {address}{via}\n")
    @old_address += op.size()
    @add_dropped_lines()
    return
  }

  deeper = if via.is_empty() { " via {address}" } else { "{via} {address}" }
  var inner = Int(operand)
  while @code[inner].op is not :ret {
    @add_lines(inner, deeper)
    inner += 1
  }
}

// Adds a line for each dropped instruction that comes next. The one at 0 is never dropped.
fn Tracer.add_dropped_lines(edit self) {
  while @dropped.first() is some(range) and range.start == @old_address {
    @text.add("{format_address(range.start)} dropped\n")
    (@old_address, @dropped) = (range.end, @dropped[1..])
  }
}
