import ../stacks { analyze }
import ../testing/assembler { assemble }

test "an instruction's depth is that of its deepest caller" {
  code = assemble("call=g input stash call=f halt f: call=g ret g: lower ret")
  expect return_depths(code, analyze(code)) == [1, 0, 1, 3, 1, 3, 2, 3, 3]
}
