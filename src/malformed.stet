// The reasons for which an image is refused.
import ./instructions { format_address }

pub table Problem   | message: Str {
  empty             | "the image is empty"
  too_large         | "the image is too large for 16-bit addresses"
  unknown_opcode    | "there's no such opcode"
  truncated         | "the image ends inside this instruction"
  target_outside    | "the target is outside the image"
  target_misaligned | "the target is in the middle of an instruction"
  runs_off_end      | "the code runs off the end of the image"
  data_underflow    | "the data stack can underflow"
  data_overflow     | "the data stack can overflow"
  return_underflow  | "the routine reaches below what it stashed on the return stack"
  return_overflow   | "the return stack can overflow"
  stash_left        | "the routine returns with a number still stashed"
  return_from_main  | "there's no caller to return to"
  uneven_stacks     | "two paths arrive with stacks of different depths"
  uneven_returns    | "two returns leave the data stack at different depths"
  recursion         | "the call is recursive, so the return stack has no bound"
  shared_code       | "two routines run into the same code"
}

pub data Malformed { address: Int, problem: Problem }

pub Malformed is Shown {
  fn text(self) -> Text { "at {format_address(@address)}, {@problem.message}" }
}
