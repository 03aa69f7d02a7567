// Where the cutter can go from each instruction, whether or not an entry reaches it.
import ./instructions { Instruction }
import ./stacks { Stacks }

// All that a member can lead to, by a jump, a call or running on, is a member too.
pub spec fn is_closed(code: [Instruction], depths: Stacks, members: [Bool]) -> Bool {
  members.size == code.size and every index, instruction in code {
    if members[index] {
      (not instruction.op.has_target() or members.get(instruction.operand) == true)
        and (not runs_on(code, depths, index) or members.get(index + 1) == true)
    }
  }
}

// A call that an entry reaches runs on only if it can return. Every other call is taken to return.
// Nothing has checked unreachable code's paths, so one may run off the end, which leads nowhere.
spec fn runs_on(code: [Instruction], depths: Stacks, index: Int) -> Bool {
  Instruction { op, operand } = code.get(index) else return false
  op is not :jump | :ret | :halt
    and if depths.is_reached(index) {
      op is not :call or depths.has_return(operand)
    } else {
      index + 1 < code.size
    }
}
