import ./helpers { assemble }

// In `shrunk`, the added subroutines start at the label "new".
fn accepts(original: Str, shrunk: Str) -> Bool {
  first_added = assemble("{shrunk} jump=new").last()?.operand else panic("it ends with the jump")
  is_faithful(image.encode(assemble(original)), image.encode(assemble(shrunk)), first_added)
}

test "it accepts nested subroutines, with jumps and calls in them" {
  expect accepts(
    "a: input jump_if_zero=b call=f b: lower input jump_if_zero=c call=f c: jump=a f: raise ret",
    """
      a: call=new lower call=new jump=a
      f: call=inner ret
      new: input jump_if_zero=end call=f end: ret
      inner: raise ret
      """,
  )
}

test "it rejects a changed instruction, and a jump or a call that lands elsewhere" {
  original = "a: lower raise b: call=f jump=b f: lower ret g: ret"
  expect accepts(original, "a: call=new b: call=f jump=b f: lower ret g: ret new: lower raise ret")
  for wrong in [
    "a: call=new b: call=f jump=b f: lower ret g: ret new: lower lower ret",
    "a: call=new b: call=f jump=b f: lower ret g: ret new: lower ret",
    "a: call=new b: call=f jump=a f: lower ret g: ret new: lower raise ret",
    "a: call=new b: call=g jump=b f: lower ret g: ret new: lower raise ret",
  ] {
    expect not accepts(original, wrong)
  }
}

test "it rejects a subroutine that pastes back well, but isn't safe to call" {
  expect not accepts("input stash peek halt", "input stash call=new halt new: peek ret")
  expect not accepts("input stash halt", "call=new halt new: input stash ret")
  expect not accepts("a: lower jump=a halt", "a: call=new halt new: lower jump=a ret")
  for stashed in 7..=8 {
    fill = "input stash ".repeat(stashed)
    expect accepts("{fill} lower halt", "{fill} call=new halt new: lower ret") == (stashed == 7)
  }
}

test "it rejects an unreachable subroutine that calls itself, or has no end" {
  expect not accepts("halt lower", "halt call=new new: call=new ret")
  expect not accepts("halt lower", "halt call=new new: lower")
}

test "it rejects bytes that don't decode, and a wrong start for the added subroutines" {
  expect is_faithful([0x21, 0x45], [0x21, 0x45], 2)
  expect not is_faithful([0x21, 0x45], [0x21, 0xff], 2)
  expect not is_faithful([0x21, 0xff], [0x21, 0x45], 2)
  expect not is_faithful([0x21, 0x45], [0x21, 0x45], each(0, 1, 3))
}
