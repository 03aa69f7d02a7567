import ../testing/assembler { assemble }

test "jumps to a copy, over one and to its end are repaired" {
  code = assemble("jump=b a: lower raise dup b: lower raise dup c: jump=a jump=b jump=c")
  expect outline(code, Choice { starts: [1, 4], length: 3, saving: 0 })
    == assemble("jump=b a: call=new b: call=new c: jump=a jump=b jump=c new: lower raise dup ret")
}

test "a run's own jumps move with it, and its calls still reach their routines" {
  code = assemble("""
    a: jump_if_zero=b call=f jump=a
    b: jump_if_zero=c call=f jump=b
    c: halt
    f: ret
    """)
  expect outline(code, Choice { starts: [0, 3], length: 3, saving: 0 })
    == assemble("call=new call=new halt f: ret new: jump_if_zero=end call=f jump=new end: ret")
}
