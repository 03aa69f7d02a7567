// The plain audit, which pastes the subroutines back and compares the code with the original.
import ../image
import ../instructions { Instruction, return_stack_size }
import ../stacks

// `first_added` is the index of the first instruction of the added subroutines. A wrong one can't
// get a bad image through.
pub fn is_faithful(original: [u8], shrunk: [u8], first_added: Size) -> Bool {
  expected = image.decode(original) catch _ { return false }
  code = image.decode(shrunk) catch _ { return false }
  _ = stacks.analyze(code) catch _ { return false }
  if first_added > code.size { return false }

  var pasted = List<Instruction>()
  places = paste(code, first_added, 0, first_added, 0, edit pasted) else return false
  for edit instruction in pasted {
    if instruction.op is :call {
      instruction.operand = u16.of(places[instruction.operand]) else return false
    }
  }

  pasted == expected
}

// Adds the instructions from `start` up to `end` to `pasted`, with the bodies of the added
// subroutines in place of their calls. Returns where each instruction went, and then where they
// end, or none if they can't be pasted. The other calls' targets are left for the caller to repair.
fn paste(
  code: [Instruction],
  first_added: Size,
  start: Size,
  end: Size,
  nesting: Int,
  edit pasted: List<Instruction>,
) -> List<Int>? {
  if nesting > return_stack_size or start == end or pasted.size > u16.max_value() { return none }

  var places = List<Int>()
  for instruction in code[start..end] {
    places.push(pasted.size)
    if instruction.op is :call and instruction.operand >= first_added {
      entry = Int(instruction.operand)
      length = try code[entry..].find_where(each => each.op is :ret)
      _ = try paste(code, first_added, entry, entry + length, nesting + 1, edit pasted)
    } else {
      pasted.push(instruction)
    }
  }

  places.push(pasted.size)
  for offset, instruction in code[start..end] {
    if instruction.op.is_jump() {
      pasted[places[offset]].operand = try u16.of(try places.get(instruction.operand - start))
    }
  }

  places
}
