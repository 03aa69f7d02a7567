// The reasons for which an image is refused.

pub table Problem   | message: Str {
  empty             | "the image is empty"
  too_large         | "the image is too large for 16-bit addresses"
  unknown_opcode    | "there's no such opcode"
  truncated         | "the image ends inside this instruction"
  target_outside    | "the target is outside the image"
  target_misaligned | "the target is in the middle of an instruction"
}

pub data Malformed { address: Int, problem: Problem }

pub Malformed is Shown {
  fn text(self) -> Text { "at 0x{@address.hex(4)}, {@problem.message}" }
}
