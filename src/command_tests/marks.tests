// `shrink` with `--entry` and `--keep`, and where the report and the map say that code has gone.
import server/scenarios { CommandResult, read_file, run_command, write_file }
import ../main { cut, expect_shrunk, with_tool, write_code }
import ../testing/reports { Report, Row }

test "an entry's code is outlined, and runs from its new address" with scenarios {
  report = Report {
    rows: [Row { at: 0x10, takes: 0, leaves: 0, run_bytes: 8, copies: 3, saved: 6 }],
    depth_after: 1,
    mark_lines: ["Entry:         0x000a is now 0x0005"],
  }

  with_tool(() => {
    expect_shrunk(
      "raise {cut} halt {cut} input dup move {cut} raise halt",
      "raise call=c halt call=c input dup move call=c raise halt c: {cut} ret",
      report,
      "--entry 0x0A",
    )
    cuts = "move 20 30\nlower\nraise\nlower\n"
    expect run_command("run out.bin 7 --start 0x5")
      == CommandResult { stdout: "{cuts}move 7 7\n{cuts}raise\n" }
  })
}

test "a copy stays if an entry is in its middle, or fills the stack before it" with scenarios {
  full = "input stash ".repeat(8)
  report = Report {
    rows: [Row { at: 0x2b, takes: 0, leaves: 0, run_bytes: 8, copies: 2, saved: 1 }],
    depth_before: 8,
    depth_after: 8,
    mark_lines: ["Entry:         0x001c is now 0x0012", "Entry:         0x000f is now 0x000a"],
  }

  with_tool(() => {
    expect_shrunk(
      "{cut} input drop {cut} raise {cut} halt {full} {cut} halt",
      "call=c input drop {cut} raise call=c halt {full} {cut} halt c: {cut} ret",
      report,
      "--entry 28 --entry 15",
    )
  })
}

test "a copy stays if it has a kept instruction, or if a kept call leads to it" with scenarios {
  (head, routines) = (cut.trim_suffix("lower"), "f: {cut} call=g ret g: {cut} ret lower ret")
  report = Report {
    rows: [Row { at: 0x29, takes: 0, leaves: 0, run_bytes: 7, copies: 3, saved: 4 }],
    depth_before: 2,
    depth_after: 2,
    mark_lines: [
      "Kept:          0x0008-0x000b is now 0x0004-0x0007",
      "Kept:          0x001c-0x001d is now 0x0010-0x0011",
      "Kept:          0x0033-0x0035 is now 0x0027-0x0029",
    ],
  }

  with_tool(() => {
    expect_shrunk(
      "{cut} call=f {cut} input drop {cut} halt {routines}",
      "call=h lower call=f call=h lower input drop call=h lower halt {routines} h: {head} ret",
      report,
      "--keep 8-0xb --keep 28-29 --keep 0x33-0x35",
    )
  })
}

test "a kept call keeps its routine's timing, though no entry reaches the call" with scenarios {
  report = Report {
    depth_before: 1,
    depth_after: 1,
    mark_lines: ["Kept:          0x0004-0x0008 is now 0x0004-0x0008"],
  }

  code = "call=f halt call=f halt f: {cut} {cut} ret"
  with_tool(() => expect_shrunk(code, code, report, "--keep 4-8"))
}

test "a kept call keeps the timing of what its unreachable routine calls in turn" with scenarios {
  report = Report {
    rows: [Row { at: 0x1b, takes: 0, leaves: 0, run_bytes: 8, copies: 2, saved: 1 }],
    depth_before: 1,
    depth_after: 1,
    mark_lines: ["Kept:          0x0014-0x0017 is now 0x000a-0x000d"],
  }

  rest = "halt call=g halt g: call=f ret f: {cut} ret"
  with_tool(() => {
    expect_shrunk(
      "{cut} call=f {cut} {rest}",
      "call=c call=f call=c {rest} c: {cut} ret",
      report,
      "--keep 20-23",
    )
  })
}

const two_cuts = "{cut} push_word=300 store=9 {cut}"
const with_service = "{two_cuts} input {cut} halt {two_cuts} raise halt"

const service_shrunk = "call=t input {cut} halt call=t raise halt "
  + "t: call=c push_word=300 store=9 call=c ret c: {cut} ret"

const service_report = Report {
  rows: [
    Row { at: 0x12, takes: 0, leaves: 0, run_bytes: 21, copies: 2, saved: 14 },
    Row { at: 0x1e, takes: 0, leaves: 0, run_bytes: 8, copies: 2, saved: 1 },
  ],
  depth_after: 2,
  mark_lines: [
    "Entry:         0x001f is now 0x000d",
    "Kept:          0x0015-0x001e is now 0x0003-0x000c",
  ],
}

test "the report has the entries first, whatever the order of the options" with scenarios {
  with_tool(() => {
    expect_shrunk(with_service, service_shrunk, service_report, "--keep 21-30 --entry 31")
  })
}

test "marks may repeat and overlap, and each has its line" with scenarios {
  with_tool(() => {
    write_code("in.bin", with_service)
    options = "--entry 31 --keep 22-31 --entry 0 --keep 21-30 --entry 31 --keep 22-31"
    expect run_command("shrink in.bin out.bin {options}").stdout.contains("""
      Entry:         0x001f is now 0x000d
      Entry:         0x0000 is now 0x0000
      Entry:         0x001f is now 0x000d
      Kept:          0x0016-0x001f is now 0x0004-0x000d
      Kept:          0x0015-0x001e is now 0x0003-0x000c
      Kept:          0x0016-0x001f is now 0x0004-0x000d

      """)
  })
}

test "the map replaces its file, and has a line for each original instruction" with scenarios {
  with_tool(() => {
    write_file("out.map", "stale\n".repeat(500))
    options = "--keep 21-30 --entry 31 --map out.map"
    expect_shrunk(with_service, service_shrunk, service_report, options)
    text = read_file("out.map") else panic("nothing was written")
    expect text.lines().size == 38
    for line in ["0x0008 0x0015 via 0x0000", "0x000d 0x001e via 0x0000 0x001a", "0x0015 0x0003"] {
      expect text.lines().has(line)
    }
  })
}
