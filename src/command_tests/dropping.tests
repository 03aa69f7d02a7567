// `shrink --drop-unreachable`.
import server/scenarios { CommandResult, read_file, read_file_bytes, run_command, write_file }
import ../image
import ../main { cut, expect_shrunk, refusal, with_tool, write_code }
import ../testing/assembler { assemble }
import ../testing/reports { Report, Row }

test "a routine is dropped if only dropped code calls it, and the map says so" with scenarios {
  report = Report { dropped: 10, depth_before: 1, depth_after: 1 }

  with_tool(() => {
    unused = "call=g lower ret g: push_byte=5 dup move ret"
    expect_shrunk(
      "call=f raise halt {unused} f: input dup move lower ret",
      "call=f raise halt f: input dup move lower ret",
      report,
      "--drop-unreachable --map out.map",
    )
    text = read_file("out.map") else panic("nothing was written")
    expect text.lines().size == 15 and text.contains("\n0x000e dropped\n0x000f 0x0005\n")
    expect run_command("run out.bin 7") == CommandResult { stdout: "move 7 7\nlower\nraise\n" }
  })
}

test "a dropped jump no longer stops a run being outlined" with scenarios {
  report = Report {
    rows: [Row { at: 0x09, takes: 0, leaves: 0, run_bytes: 8, copies: 2, saved: 1 }],
    dropped: 4,
    depth_after: 1,
  }

  with_tool(() => {
    expect_shrunk(
      "{cut} input drop {cut.replace("20", "20 x:")} halt raise jump=x",
      "call=c input drop call=c halt c: {cut} ret",
      report,
      "--drop-unreachable",
    )
  })
}

test "what follows a call that never returns is dropped" with scenarios {
  report = Report { dropped: 1, depth_before: 1, depth_after: 1 }

  with_tool(() => {
    expect_shrunk(
      "lower call=f lower f: raise halt",
      "lower call=f f: raise halt",
      report,
      "--drop-unreachable",
    )
  })
}

test "neither way of a branch is dropped, and the report says that 0 bytes were" with scenarios {
  report = Report { dropped: 0 }

  code = "push_byte=1 jump_if_zero=x lower halt x: raise halt"
  with_tool(() => expect_shrunk(code, code, report, "--drop-unreachable"))
}

test "what an entry reaches isn't dropped, and its old address is the input's" with scenarios {
  report = Report {
    rows: [Row { at: 0x0c, takes: 0, leaves: 0, run_bytes: 8, copies: 3, saved: 6 }],
    dropped: 4,
    depth_after: 1,
    mark_lines: ["Entry:         0x000c is now 0x0004"],
  }

  with_tool(() => {
    expect_shrunk(
      "{cut} halt lower raise halt {cut} raise {cut} halt negate",
      "call=c halt call=c raise call=c halt c: {cut} ret",
      report,
      "--drop-unreachable --entry 12",
    )
  })
}

test "a kept range isn't dropped, and there's no warning that nothing reaches it" with scenarios {
  report = Report {
    rows: [Row { at: 0x16, takes: 0, leaves: 0, run_bytes: 8, copies: 2, saved: 1 }],
    dropped: 4,
    depth_after: 1,
    mark_lines: ["Kept:          0x0015-0x0022 is now 0x0009-0x0016"],
  }

  service = "k: {cut} input jump_if_zero=k halt"
  with_tool(() => {
    expect_shrunk(
      "{cut} input drop {cut} halt raise halt {service} lower halt",
      "call=c input drop call=c halt {service} c: {cut} ret",
      report,
      "--drop-unreachable --keep 21-34",
    )
  })
}

test "a kept call's routine isn't dropped, though nothing reaches either" with scenarios {
  with_tool(() => {
    write_code("in.bin", "halt drop call=f halt drop f: lower raise ret drop")
    result = run_command("shrink in.bin out.bin --drop-unreachable --keep 2-6")
    expect result.stderr == "" and result.stdout.contains("Dropped:       3 bytes")
    expect read_file_bytes("out.bin")
      == image.encode(assemble("halt call=f halt f: lower raise ret"))
    expect run_command("run out.bin --start 1") == CommandResult { stdout: "lower\nraise\n" }
  })
}

test "what a kept range runs on into isn't dropped" with scenarios {
  report = Report {
    dropped: 0,
    mark_lines: [
      "Entry:         0x0008 is now 0x0008",
      "Kept:          0x0001-0x0006 is now 0x0001-0x0006",
    ],
  }

  with_tool(() => {
    code = "halt lower push_byte=5 dup move raise halt push_byte=99 dup move halt"
    expect_shrunk(code, code, report, "--keep 1-6 --entry 8 --drop-unreachable")
    expect run_command("run out.bin --start 1")
      == CommandResult { stdout: "lower\nmove 5 5\nraise\n" }
  })
}

test "what follows a kept call stays, unless an entry reaches it and it can't return"
    with scenarios {
  report = Report {
    dropped: 4,
    depth_before: 1,
    depth_after: 1,
    mark_lines: [
      "Kept:          0x0000-0x0004 is now 0x0000-0x0004",
      "Kept:          0x0006-0x0009 is now 0x0005-0x0008",
      "Kept:          0x000e-0x0011 is now 0x000c-0x000f",
    ],
  }

  with_tool(() => {
    expect_shrunk(
      "lower call=f raise f: halt call=g raise jump=f negate jump=f dup g: lower ret drop",
      "lower call=f f: halt call=g raise jump=f jump=f g: lower ret",
      report,
      "--keep 0-4 --keep 6-9 --keep 14-17 --drop-unreachable",
    )
  })
}

test "an input is refused even for a fault in what would be dropped" with scenarios {
  with_tool(() => {
    write_file("in.bin", [u8(0x21), 0x22, 0x45, 0x7f])
    expect refusal(3, "--drop-unreachable --map out.map").contains("malformed bytecode: at 0x0003")
    write_file("in.bin", [u8(0x45), 0x40, 0x02, 0x00])
    expect refusal(3, "--drop-unreachable").contains("malformed bytecode: at 0x0001")
    write_code("in.bin", "jump=x load=1 x: drop halt")
    expect refusal(3, "--drop-unreachable").contains("malformed bytecode: at 0x0005")
    expect refusal(2, "--drop-unreachable --keep 3-4").contains("--keep: 0x0004")
  })
}
