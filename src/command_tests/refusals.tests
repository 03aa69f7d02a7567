// The inputs, options and names that `shrink` refuses.
import server/scenarios { CommandResult, read_file_bytes, run_command, write_file }
import ../image
import ../main { cut, refusal, repetitive, with_tool, write_code }
import ../testing/assembler { assemble }

test "shrink refuses malformed bytecode, and writes nothing" with scenarios {
  cases: List<(List<u8>, Str)> = [
    ([], "at 0x0000, the image is empty"),
    ([0x21, 0xff], "at 0x0001, there's no such opcode"),
    ([0x40, 0x01, 0x00], "at 0x0000, the target is in the middle of an instruction"),
    ([0x21], "at 0x0000, the code runs off the end of the image"),
    (List.filled(70_000, u8(0x45)), "at 0xffff, the image is too large for 16-bit addresses"),
  ]

  with_tool(() => {
    for (bytes, problem) in cases {
      write_file("in.bin", bytes)
      expect refusal(3) == "shrinker: malformed bytecode: {problem}\n"
    }
  })
}

test "shrink refuses two routines that call each other" with scenarios {
  with_tool(() => {
    write_code("in.bin", "call=f halt f: call=g ret g: call=f ret")
    expect refusal(3).contains("at 0x0008, the call is recursive")
  })
}

test "a mark that's badly written or misplaced is refused by its option's name" with scenarios {
  with_tool(() => {
    write_code("in.bin", "{cut} {cut} halt")
    for address in ["", "x", "0x", "0X2", "-2", "1", "17", "65536", "9".repeat(30)] {
      expect refusal(2, "--keep 0-2 --entry={address}").contains("--entry")
    }

    for range in ["", "2", "2-", "2-2", "4-2", "1-4", "0-18", "17-18"] {
      expect refusal(2, "--entry 0 --keep={range}").contains("--keep")
    }

    expect refusal(2, "--keep 0-3").contains("--keep: 0x0003 isn't the start of an instruction")
  })
}

test "the bytes are checked first, then the addresses, and then the paths" with scenarios {
  with_tool(() => {
    write_code("in.bin", "call=f halt f: {cut} ret")
    expect refusal(3, "--entry 4 --map out.map").contains("malformed")
    expect refusal(2, "--entry 4 --keep 0-1").contains("--keep")
    write_file("in.bin", [u8(0x40), 0x01, 0x00])
    expect refusal(3, "--entry 70000 --keep 0-1").contains("malformed")
  })
}

test "shrink never replaces the original" with scenarios {
  with_tool(() => {
    original = each(repetitive, "lower raise halt")
    write_code("big", original)
    expect run_command("shrink big ./big")
      == CommandResult { exit_code: 2, stderr: "shrinker: the output would replace the original\n" }
    expect read_file_bytes("big") == image.encode(assemble(original))
  })
}

test "a map can't be the input, or an output that doesn't exist yet" with scenarios {
  with_tool(() => {
    write_code("in.bin", "lower raise halt")
    map = each("in.bin", "./in.bin", "out.bin", "./out.bin")
    expect refusal(2, "--map {map}").contains("--map")
  })
}

test "a folder is refused as the output, and the map stays as it was" with scenarios {
  with_tool(() => {
    write_code("in.bin", "raise halt")
    write_code("build/fw.map", "lower raise halt")
    output = each("build", "build/", "build/.", ".", "./")
    expect run_command("shrink in.bin {output} --map build/fw.map")
      == CommandResult { exit_code: 2, stderr: "shrinker: \"{output}\": it's a folder\n" }
    expect run_command("run build/fw.map") == CommandResult { stdout: "lower\nraise\n" }
  })
}
