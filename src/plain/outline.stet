// Moves one run into a subroutine.
import ../instructions { Instruction }
import ./search { Choice }

// Returns the code with a call in place of each copy, and the new subroutine at its end.
pub fn outline(code: [Instruction], choice: Choice) -> List<Instruction> {
  Choice { starts, length, .. } = choice
  new_start = code.size - starts.size * (length - 1)
  new_indexes = renumber(code.size, starts, length)
  var output = List<Instruction>(), copied_to = 0
  for start in starts {
    add_repaired(code[copied_to..start], new_indexes, edit output)
    output.push(Instruction { op: :call, operand: u16(new_start) })
    copied_to = start + length
  }

  add_repaired(code[copied_to..], new_indexes, edit output)

  // The run's jumps move with it, and one to the run's end lands on the return.
  for instruction in code[starts[0]..starts[0] + length] {
    output.push(
      if instruction.op.is_jump() {
        Instruction { ..instruction, operand: u16(instruction.operand - starts[0] + new_start) }
      } else {
        repaired(instruction, new_indexes)
      }
    )
  }

  output.push(Instruction { op: :ret })
  output
}

// Says where each instruction goes. A copy's first becomes the call, and its others go nowhere.
fn renumber(size: Size, starts: [Int], length: Int) -> List<u16?> {
  var indexes = List<u16?>(), removed = 0
  for start in starts {
    for index in indexes.size..=start { indexes.push(u16(index - removed)) }
    indexes.grow_by(length - 1, none)
    removed += length - 1
  }

  for index in indexes.size..size { indexes.push(u16(index - removed)) }
  indexes
}

fn add_repaired(code: [Instruction], new_indexes: [u16?], edit output: List<Instruction>) {
  for instruction in code { output.push(repaired(instruction, new_indexes)) }
}

fn repaired(instruction: Instruction, new_indexes: [u16?]) -> Instruction {
  if not instruction.op.has_target() { return instruction }
  operand = new_indexes[instruction.operand] else panic("a run is entered only at its top")
  Instruction { ..instruction, operand }
}
