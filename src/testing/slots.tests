// Converts the plain way's indexes to a tape's slots, so that tests can compare the two.
import ../plain/search
import ../tape { Choice, Tape, gap }

// Returns the slot of each instruction.
pub fn used_slots(tape: Tape) -> List<u32> {
  List.filled_by(tape.width(), slot => u32(slot)).filter(slot => tape.tokens[slot] != gap)
}

// Says where the plain search's choice is on a tape that holds the same code.
pub fn in_slots(tape: Tape, choice: search.Choice) -> Choice {
  slots = used_slots(tape)
  starts = choice.starts.map(start => slots[start])
  Choice {
    starts,
    width: slots[choice.starts[0] + choice.length] - starts[0],
    saving: choice.saving,
  }
}
