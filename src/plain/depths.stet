// Works out how deep the return stack can be at each instruction.
import ../instructions { Instruction, return_stack_size }
import ../stacks { Stacks }

// The deepest that it can be from the start of each instruction to its end, or none if the
// instruction is unreachable. For a call, that covers all that the callee does.
pub fn return_depths(code: [Instruction], stacks: Stacks) -> List<Int?> {
  // The deepest that it can be as each routine starts. No chain of calls is longer than the stack.
  var bases = List.filled(stacks.which_routines_return().size, 0)
  for _ in 0..return_stack_size {
    for index, instruction in code {
      if instruction.op is not :call { continue }
      depth = depth_before(stacks, bases, index) else continue
      callee = stacks.routine_number(instruction.operand) else panic("the call is reachable")
      bases[callee] = max(bases[callee], depth + 1)
    }
  }

  List.filled_by(code.size, index => {
    Instruction { op, operand } = code[index]
    depth = try depth_before(stacks, bases, index)
    depth
      + if op is :call {
        1 + stacks.return_peak(operand)
      } else {
        max(op.leaves_stashed - op.takes_stashed, 0)
      }
  })
}

fn depth_before(stacks: Stacks, bases: [Int], index: Int) -> Int? {
  bases[try stacks.routine_number(index)] + try stacks.stashed(index)
}
