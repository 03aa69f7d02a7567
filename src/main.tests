// These tests run the real main on a simulated machine.
import random
import sim
import server/scenarios {
  CommandResult, check_all_or_nothing, check_concurrent, main_host, read_file, read_file_bytes,
  run_command, write_file,
}
import ./instructions { Instruction }
import ./model
import ./testing/assembler { assemble }
import ./testing/generators { littered_code, patchy_code, tangled_code }
import ./testing/reports { Report, Row }

fn with_tool(scene: fn()) { scenarios.run(main, autostart: false, scene) }

fn write_code(name: Str, text: Str) { write_file(name, image.encode(assemble(text))) }

test "run prints the movements, and says if the cutter didn't halt" with scenarios {
  with_tool(() => {
    write_code("slit", "lower input input move raise halt")
    expect run_command("run slit 30 -4") == CommandResult { stdout: "lower\nmove 30 -4\nraise\n" }
    expect run_command("run slit 30") == CommandResult {
      exit_code: 1,
      stdout: "lower\n",
      stderr: "shrinker: the cutter is waiting for more input\n",
    }

    expect run_command("run slit 32768 0").exit_code == 2

    write_code("stuck", "top: raise jump=top")
    expect run_command("run stuck --max-steps 4") == CommandResult {
      exit_code: 1,
      stdout: "raise\nraise\n",
      stderr: "shrinker: the cutter was still running at the step limit\n",
    }
  })
}

test "run refuses an image that's malformed or missing" with scenarios {
  with_tool(() => {
    write_code("bad", "lower move halt")
    expect run_command("run bad") == CommandResult {
      exit_code: 3,
      stderr: "shrinker: malformed bytecode: at 0x0001, the data stack can underflow\n",
    }

    expect run_command("run gone")
      == CommandResult { exit_code: 2, stderr: "shrinker: \"gone\": no such file or folder\n" }
  })
}

test "run starts where it's told, and checks the image from there and from 0" with scenarios {
  with_tool(() => {
    write_code("fw", "load=1 halt raise halt drop halt")
    expect run_command("run fw --start {each("3", "0x03")}") == CommandResult { stdout: "raise\n" }
    expect run_command("run fw --start 5") == CommandResult {
      exit_code: 3,
      stderr: "shrinker: malformed bytecode: at 0x0005, the data stack can underflow\n",
    }

    write_code("bad", "drop halt raise halt")
    expect run_command("run bad --start 2").exit_code == 3
  })
}

test "run refuses a start that isn't an instruction's, once the bytes have decoded" with scenarios {
  with_tool(() => {
    write_code("fw", "load=1 halt")
    address = each("0x0001", "0x0003", "0x10000")
    expect run_command("run fw --start {address}") == CommandResult {
      exit_code: 2,
      stderr: "shrinker: --start: {address} isn't the start of an instruction\n",
    }

    write_file("bad", [u8(0x07), 0x01, 0xff])
    expect run_command("run bad --start {address}").exit_code == 3
    result = run_command("run bad --start 1f")
    expect result.exit_code == 2 and result.stderr.contains("--start")
  })
}

test "sample writes firmware that runs" with scenarios {
  with_tool(() => {
    result = run_command("sample fw --styles 1 --seed 7")
    size = (read_file_bytes("fw") else panic("nothing was written")).size
    expect result
      == CommandResult { stdout: "Wrote {size.with_commas()} bytes, which cut pieces 1 to 6.\n" }
    expect run_command("run fw 100 6 0").stdout.starts_with("lower\nmove ")
    expect run_command("sample fw --styles 31").exit_code == 2
  })
}

const default_sample_written = "Wrote 12,297 bytes, which cut pieces 1 to 36.\n"

const not_replaced = CommandResult {
  exit_code: 2,
  stderr: "shrinker: \"real.bin\": it already exists, and --force replaces it\n",
}

test "sample leaves an existing file as it is, even an empty one" with scenarios {
  with_tool(() => {
    contents = each("", "!\"E")
    write_file("real.bin", contents)
    expect run_command("sample real.bin") == not_replaced
    expect read_file_bytes("real.bin") == contents.bytes
  })
}

test "sample --force writes the sample whether or not the file exists" with scenarios {
  with_tool(() => {
    if each(false, true) { write_code("real.bin", "lower raise halt") }
    expect run_command("sample real.bin --force")
      == CommandResult { stdout: default_sample_written }
    expect read_file_bytes("real.bin") == image.encode(sample.firmware(1, sample.default_styles))
  })
}

test "sample never replaces a file that appears while it runs" with scenarios {
  with_tool(() => {
    operation = each(1..=20)
    (result, was_free) = sim.pause_at_file_operation(
      operation,
      1m,
      () => run_command("sample real.bin --styles 1"),
      _ => {
        if read_file_bytes("real.bin") is not none { return false }
        write_code("real.bin", "lower raise halt")
        true
      },
    )

    if operation == 20 { expect was_free is none }  // So no operation was left out.
    if was_free == true {
      expect result == not_replaced and run_command("run real.bin").stdout == "lower\nraise\n"
    } else {
      expect result.exit_code == 0
    }
  })
}

test "of two samples for one new file, only one is written" with scenarios {
  with_tool(() => check_concurrent("sample fw --styles 1", "sample fw --styles 1 --seed 2"))
}

const repetitive =
  "input input " + "push_word=1 add push_word=2 add move input dup ".repeat(3) + "halt"

test "shrink writes the image, and reports what it saved" with scenarios {
  with_tool(() => {
    write_code("big", repetitive)
    stdout = """
      Subroutine  Takes  Leaves  Run bytes  Copies  Saved
      0x000c          2       2         11       3     12

      Original:      36 bytes
      Shrunken:      24 bytes
      Saved:         12 bytes (33%), with 1 subroutine
      Return stack:  1 of 8 places at the deepest, and 0 before

      The image fits the 8,192-byte ROM, with 8,168 bytes to spare.

      """
    expect run_command("shrink big small") == CommandResult { stdout }
    expect read_file_bytes("small")?.size == 24
    expect run_command("run small 1 2 3 4 5") == run_command("run big 1 2 3 4 5")
  })
}

// Shrinks the code `before` from in.bin to out.bin, and expects the code `after` and all of the
// report.
fn expect_shrunk(before: Str, after: Str, report: Report, options: Str = "") {
  (original, shrunk) = (image.encode(assemble(before)), image.encode(assemble(after)))
  write_file("in.bin", original)
  expect run_command("shrink in.bin out.bin {options}")
    == CommandResult { stdout: report.for_sizes(original.size, shrunk.size) }
  expect read_file_bytes("out.bin") == shrunk
}

// These have eight bytes each, so two copies of either save one.
const cut = "push_byte=20 push_byte=30 move lower raise lower"
const scale = "push_byte=1 add push_byte=2 multiply push_byte=3"

test "of runs that save the same, the one with the most bytes wins" with scenarios {
  short = "push_byte=5 push_byte=6 move lower"
  long = "push_byte=9 push_word=300 move raise push_byte=7"
  report = Report {
    rows: [
      Row { at: 0x14, takes: 0, leaves: 1, run_bytes: 9, copies: 2, saved: 2 },
      Row { at: 0x1e, takes: 0, leaves: 0, run_bytes: 6, copies: 3, saved: 2 },
    ],
    depth_after: 1,
  }

  with_tool(() => {
    expect_shrunk(
      "{short} raise {short} input {short} {long} add {long} move halt",
      "call=s raise call=s input call=s call=l add call=l move halt l: {long} ret s: {short} ret",
      report,
    )
  })
}

test "of runs with the same saving and bytes, the one that starts first wins" with scenarios {
  report = Report {
    rows: [
      Row { at: 0x11, takes: 0, leaves: 0, run_bytes: 8, copies: 2, saved: 1 },
      Row { at: 0x1a, takes: 1, leaves: 2, run_bytes: 8, copies: 2, saved: 1 },
    ],
    depth_after: 1,
  }

  with_tool(() => {
    expect_shrunk(
      "input {cut} {scale} move input {scale} subtract {cut} halt",
      "input call=c call=s move input call=s subtract call=c halt c: {cut} ret s: {scale} ret",
      report,
    )
  })
}

test "in a tie, a copy that's left in place doesn't count as the first" with scenarios {
  entered = "input input jump_if_zero=x " + cut.replace("move", "move x:")
  report = Report {
    rows: [
      Row { at: 0x1d, takes: 1, leaves: 2, run_bytes: 8, copies: 2, saved: 1 },
      Row { at: 0x26, takes: 0, leaves: 0, run_bytes: 8, copies: 2, saved: 1 },
    ],
    depth_after: 1,
  }

  with_tool(() => {
    expect_shrunk(
      "{entered} {scale} move {cut} input {cut} negate {scale} halt",
      "{entered} call=s move call=c input call=c negate call=s halt s: {scale} ret c: {cut} ret",
      report,
    )
  })
}

test "in a tie, a run that has moved to a subroutine counts where it now stands" with scenarios {
  middle = "push_word=300 store=9"
  report = Report {
    rows: [
      Row { at: 0x10, takes: 0, leaves: 0, run_bytes: 21, copies: 2, saved: 14 },
      Row { at: 0x1c, takes: 1, leaves: 2, run_bytes: 8, copies: 2, saved: 1 },
      Row { at: 0x25, takes: 0, leaves: 0, run_bytes: 8, copies: 2, saved: 1 },
    ],
    depth_after: 2,
  }

  with_tool(() => {
    expect_shrunk(
      "{cut} {middle} {cut} input {cut} {middle} {cut} {scale} move input {scale} halt",
      "call=t input call=t call=s move input call=s halt "
        + "t: call=c {middle} call=c ret s: {scale} ret c: {cut} ret",
      report,
    )
  })
}

test "a copy that ends the image is outlined" with scenarios {
  ending = "push_byte=20 push_byte=30 move raise call=f"
  report = Report {
    rows: [Row { at: 0x0e, takes: 0, leaves: none, run_bytes: 9, copies: 2, saved: 2 }],
    depth_before: 1,
    depth_after: 2,
  }

  with_tool(() => {
    expect_shrunk(
      "jump=m f: halt m: input jump_if_zero=x {ending} x: {ending}",
      "jump=m f: halt m: input jump_if_zero=x call=e x: call=e e: {ending} ret",
      report,
    )
  })
}

test "an entry's code is outlined, and runs from its new address" with scenarios {
  report = Report {
    rows: [Row { at: 0x10, takes: 0, leaves: 0, run_bytes: 8, copies: 3, saved: 6 }],
    depth_after: 1,
    mark_lines: ["Entry:         0x000a is now 0x0005"],
  }

  with_tool(() => {
    expect_shrunk(
      "raise {cut} halt {cut} input dup move {cut} raise halt",
      "raise call=c halt call=c input dup move call=c raise halt c: {cut} ret",
      report,
      "--entry 0x0A",
    )
    cuts = "move 20 30\nlower\nraise\nlower\n"
    expect run_command("run out.bin 7 --start 0x5")
      == CommandResult { stdout: "{cuts}move 7 7\n{cuts}raise\n" }
  })
}

test "a copy stays if an entry is in its middle, or fills the stack before it" with scenarios {
  full = "input stash ".repeat(8)
  report = Report {
    rows: [Row { at: 0x2b, takes: 0, leaves: 0, run_bytes: 8, copies: 2, saved: 1 }],
    depth_before: 8,
    depth_after: 8,
    mark_lines: ["Entry:         0x001c is now 0x0012", "Entry:         0x000f is now 0x000a"],
  }

  with_tool(() => {
    expect_shrunk(
      "{cut} input drop {cut} raise {cut} halt {full} {cut} halt",
      "call=c input drop {cut} raise call=c halt {full} {cut} halt c: {cut} ret",
      report,
      "--entry 28 --entry 15",
    )
  })
}

test "a copy stays if it has a kept instruction, or if a kept call leads to it" with scenarios {
  (head, routines) = (cut.trim_suffix("lower"), "f: {cut} call=g ret g: {cut} ret lower ret")
  report = Report {
    rows: [Row { at: 0x29, takes: 0, leaves: 0, run_bytes: 7, copies: 3, saved: 4 }],
    depth_before: 2,
    depth_after: 2,
    mark_lines: [
      "Kept:          0x0008-0x000b is now 0x0004-0x0007",
      "Kept:          0x001c-0x001d is now 0x0010-0x0011",
      "Kept:          0x0033-0x0035 is now 0x0027-0x0029",
    ],
  }

  with_tool(() => {
    expect_shrunk(
      "{cut} call=f {cut} input drop {cut} halt {routines}",
      "call=h lower call=f call=h lower input drop call=h lower halt {routines} h: {head} ret",
      report,
      "--keep 8-0xb --keep 28-29 --keep 0x33-0x35",
    )
  })
}

test "a kept call keeps its routine's timing, though no entry reaches the call" with scenarios {
  report = Report {
    depth_before: 1,
    depth_after: 1,
    mark_lines: ["Kept:          0x0004-0x0008 is now 0x0004-0x0008"],
  }

  code = "call=f halt call=f halt f: {cut} {cut} ret"
  with_tool(() => expect_shrunk(code, code, report, "--keep 4-8"))
}

test "a kept call keeps the timing of what its unreachable routine calls in turn" with scenarios {
  report = Report {
    rows: [Row { at: 0x1b, takes: 0, leaves: 0, run_bytes: 8, copies: 2, saved: 1 }],
    depth_before: 1,
    depth_after: 1,
    mark_lines: ["Kept:          0x0014-0x0017 is now 0x000a-0x000d"],
  }

  rest = "halt call=g halt g: call=f ret f: {cut} ret"
  with_tool(() => {
    expect_shrunk(
      "{cut} call=f {cut} {rest}",
      "call=c call=f call=c {rest} c: {cut} ret",
      report,
      "--keep 20-23",
    )
  })
}

const two_cuts = "{cut} push_word=300 store=9 {cut}"
const with_service = "{two_cuts} input {cut} halt {two_cuts} raise halt"

const service_shrunk = "call=t input {cut} halt call=t raise halt "
  + "t: call=c push_word=300 store=9 call=c ret c: {cut} ret"

const service_report = Report {
  rows: [
    Row { at: 0x12, takes: 0, leaves: 0, run_bytes: 21, copies: 2, saved: 14 },
    Row { at: 0x1e, takes: 0, leaves: 0, run_bytes: 8, copies: 2, saved: 1 },
  ],
  depth_after: 2,
  mark_lines: [
    "Entry:         0x001f is now 0x000d",
    "Kept:          0x0015-0x001e is now 0x0003-0x000c",
  ],
}

test "the report has the entries first, whatever the order of the options" with scenarios {
  with_tool(() => {
    expect_shrunk(with_service, service_shrunk, service_report, "--keep 21-30 --entry 31")
  })
}

test "marks may repeat and overlap, and each has its line" with scenarios {
  with_tool(() => {
    write_code("in.bin", with_service)
    options = "--entry 31 --keep 22-31 --entry 0 --keep 21-30 --entry 31 --keep 22-31"
    expect run_command("shrink in.bin out.bin {options}").stdout.contains("""
      Entry:         0x001f is now 0x000d
      Entry:         0x0000 is now 0x0000
      Entry:         0x001f is now 0x000d
      Kept:          0x0016-0x001f is now 0x0004-0x000d
      Kept:          0x0015-0x001e is now 0x0003-0x000c
      Kept:          0x0016-0x001f is now 0x0004-0x000d

      """)
  })
}

// Shrinks in.bin to out.bin, expects a refusal that writes nothing, and returns its message.
fn refusal(exit_code: Int, options: Str = "") -> Text {
  original = read_file_bytes("in.bin")
  result = run_command("shrink in.bin out.bin {options}")
  expect result.exit_code == exit_code and result.stdout == ""
  expect read_file_bytes("in.bin") == original and read_file_bytes("out.bin") is none
  expect read_file_bytes("out.map") is none
  result.stderr
}

test "a mark that's badly written or misplaced is refused by its option's name" with scenarios {
  with_tool(() => {
    write_code("in.bin", "{cut} {cut} halt")
    for address in ["", "x", "0x", "0X2", "-2", "1", "17", "65536", "9".repeat(30)] {
      expect refusal(2, "--keep 0-2 --entry={address}").contains("--entry")
    }

    for range in ["", "2", "2-", "2-2", "4-2", "1-4", "0-18", "17-18"] {
      expect refusal(2, "--entry 0 --keep={range}").contains("--keep")
    }

    expect refusal(2, "--keep 0-3").contains("--keep: 0x0003 isn't the start of an instruction")
  })
}

test "the bytes are checked first, then the addresses, and then the paths" with scenarios {
  with_tool(() => {
    write_code("in.bin", "call=f halt f: {cut} ret")
    expect refusal(3, "--entry 4 --map out.map").contains("malformed")
    expect refusal(2, "--entry 4 --keep 0-1").contains("--keep")
    write_file("in.bin", [u8(0x40), 0x01, 0x00])
    expect refusal(3, "--entry 70000 --keep 0-1").contains("malformed")
  })
}

test "the map replaces its file, and has a line for each original instruction" with scenarios {
  with_tool(() => {
    write_file("out.map", "stale\n".repeat(500))
    options = "--keep 21-30 --entry 31 --map out.map"
    expect_shrunk(with_service, service_shrunk, service_report, options)
    text = read_file("out.map") else panic("nothing was written")
    expect text.lines().size == 38
    for line in ["0x0008 0x0015 via 0x0000", "0x000d 0x001e via 0x0000 0x001a", "0x0015 0x0003"] {
      expect text.lines().has(line)
    }
  })
}

test "the map is written even if the image doesn't fit" with scenarios {
  with_tool(() => {
    write_code("in.bin", "lower ".repeat(9000) + "halt")
    result = run_command("shrink in.bin out.bin --keep 0-9001 --map out.map")
    expect result.exit_code == 1 and result.stdout.contains("0x0000-0x2329 is now 0x0000-0x2329")
    expect read_file("out.map")?.ends_with("\n0x2328 0x2328\n") == true
  })
}

test "a map can't be the input, or an output that doesn't exist yet" with scenarios {
  with_tool(() => {
    write_code("in.bin", "lower raise halt")
    map = each("in.bin", "./in.bin", "out.bin", "./out.bin")
    expect refusal(2, "--map {map}").contains("--map")
  })
}

test "if the map can't be written, the output stays as it was" with scenarios {
  with_tool(() => {
    write_code("in.bin", repetitive)
    write_file("out.bin", "old")
    result = run_command("shrink in.bin out.bin --map missing/out.map")
    expect result.exit_code == 2 and result.stdout == "" and read_file("out.bin") == "old"
  })
}

test "a folder is refused as the output, and the map stays as it was" with scenarios {
  with_tool(() => {
    write_code("in.bin", "raise halt")
    write_code("build/fw.map", "lower raise halt")
    output = each("build", "build/", "build/.", ".", "./")
    expect run_command("shrink in.bin {output} --map build/fw.map")
      == CommandResult { exit_code: 2, stderr: "shrinker: \"{output}\": it's a folder\n" }
    expect run_command("run build/fw.map") == CommandResult { stdout: "lower\nraise\n" }
  })
}

test "if the disk fills up, the map and the output are both old or both new" with scenarios {
  with_tool(() => {
    write_code("in.bin", "lower raise halt")
    for name in ["out.bin", "out.map"] { write_file(name, "") }
    room = each(0..=50)
    main_host().edit_disk((edit disk) => { disk.free_bytes = room })

    // The image has 3 bytes, and the map 42.
    exit_code = run_command("shrink in.bin out.bin --map out.map").exit_code
    sizes = ["out.bin", "out.map"].filter_map(name => read_file_bytes(name)?.size)
    if room < 45 {
      expect exit_code == 2 and sizes == [0, 0]
    } else {
      expect exit_code == 0 and sizes == [3, 42]
    }
  })
}

test "whatever fails, neither the map nor the output is half written" with scenarios {
  set_time_limit(120s)
  with_tool(() => {
    write_code("in.bin", repetitive)
    expect run_command("shrink in.bin out.bin --map out.map").exit_code == 0

    // A crash can come between the two files, so each is tried with the other up to date.
    write_file(each("out.map", "out.bin"), "old")
    check_all_or_nothing("shrink in.bin out.bin --map out.map")
  })
}

test "a routine is dropped if only dropped code calls it, and the map says so" with scenarios {
  report = Report { dropped: 10, depth_before: 1, depth_after: 1 }

  with_tool(() => {
    unused = "call=g lower ret g: push_byte=5 dup move ret"
    expect_shrunk(
      "call=f raise halt {unused} f: input dup move lower ret",
      "call=f raise halt f: input dup move lower ret",
      report,
      "--drop-unreachable --map out.map",
    )
    text = read_file("out.map") else panic("nothing was written")
    expect text.lines().size == 15 and text.contains("\n0x000e dropped\n0x000f 0x0005\n")
    expect run_command("run out.bin 7") == CommandResult { stdout: "move 7 7\nlower\nraise\n" }
  })
}

test "a dropped jump no longer stops a run being outlined" with scenarios {
  report = Report {
    rows: [Row { at: 0x09, takes: 0, leaves: 0, run_bytes: 8, copies: 2, saved: 1 }],
    dropped: 4,
    depth_after: 1,
  }

  with_tool(() => {
    expect_shrunk(
      "{cut} input drop {cut.replace("20", "20 x:")} halt raise jump=x",
      "call=c input drop call=c halt c: {cut} ret",
      report,
      "--drop-unreachable",
    )
  })
}

test "what an entry reaches isn't dropped, and its old address is the input's" with scenarios {
  report = Report {
    rows: [Row { at: 0x0c, takes: 0, leaves: 0, run_bytes: 8, copies: 3, saved: 6 }],
    dropped: 4,
    depth_after: 1,
    mark_lines: ["Entry:         0x000c is now 0x0004"],
  }

  with_tool(() => {
    expect_shrunk(
      "{cut} halt lower raise halt {cut} raise {cut} halt negate",
      "call=c halt call=c raise call=c halt c: {cut} ret",
      report,
      "--drop-unreachable --entry 12",
    )
  })
}

test "a kept range isn't dropped, and there's no warning that nothing reaches it" with scenarios {
  report = Report {
    rows: [Row { at: 0x16, takes: 0, leaves: 0, run_bytes: 8, copies: 2, saved: 1 }],
    dropped: 4,
    depth_after: 1,
    mark_lines: ["Kept:          0x0015-0x0022 is now 0x0009-0x0016"],
  }

  service = "k: {cut} input jump_if_zero=k halt"
  with_tool(() => {
    expect_shrunk(
      "{cut} input drop {cut} halt raise halt {service} lower halt",
      "call=c input drop call=c halt {service} c: {cut} ret",
      report,
      "--drop-unreachable --keep 21-34",
    )
  })
}

test "what follows a call that never returns is dropped" with scenarios {
  report = Report { dropped: 1, depth_before: 1, depth_after: 1 }

  with_tool(() => {
    expect_shrunk(
      "lower call=f lower f: raise halt",
      "lower call=f f: raise halt",
      report,
      "--drop-unreachable",
    )
  })
}

test "neither way of a branch is dropped, and the report says that 0 bytes were" with scenarios {
  report = Report { dropped: 0 }

  code = "push_byte=1 jump_if_zero=x lower halt x: raise halt"
  with_tool(() => expect_shrunk(code, code, report, "--drop-unreachable"))
}

test "a kept call's routine isn't dropped, though nothing reaches either" with scenarios {
  with_tool(() => {
    write_code("in.bin", "halt drop call=f halt drop f: lower raise ret drop")
    result = run_command("shrink in.bin out.bin --drop-unreachable --keep 2-6")
    expect result.stderr == "" and result.stdout.contains("Dropped:       3 bytes")
    expect read_file_bytes("out.bin")
      == image.encode(assemble("halt call=f halt f: lower raise ret"))
    expect run_command("run out.bin --start 1") == CommandResult { stdout: "lower\nraise\n" }
  })
}

test "what a kept range runs on into isn't dropped" with scenarios {
  report = Report {
    dropped: 0,
    mark_lines: [
      "Entry:         0x0008 is now 0x0008",
      "Kept:          0x0001-0x0006 is now 0x0001-0x0006",
    ],
  }

  with_tool(() => {
    code = "halt lower push_byte=5 dup move raise halt push_byte=99 dup move halt"
    expect_shrunk(code, code, report, "--keep 1-6 --entry 8 --drop-unreachable")
    expect run_command("run out.bin --start 1")
      == CommandResult { stdout: "lower\nmove 5 5\nraise\n" }
  })
}

test "what follows a kept call stays, unless an entry reaches it and it can't return"
    with scenarios {
  report = Report {
    dropped: 4,
    depth_before: 1,
    depth_after: 1,
    mark_lines: [
      "Kept:          0x0000-0x0004 is now 0x0000-0x0004",
      "Kept:          0x0006-0x0009 is now 0x0005-0x0008",
      "Kept:          0x000e-0x0011 is now 0x000c-0x000f",
    ],
  }

  with_tool(() => {
    expect_shrunk(
      "lower call=f raise f: halt call=g raise jump=f negate jump=f dup g: lower ret drop",
      "lower call=f f: halt call=g raise jump=f jump=f g: lower ret",
      report,
      "--keep 0-4 --keep 6-9 --keep 14-17 --drop-unreachable",
    )
  })
}

test "an input is refused even for a fault in what would be dropped" with scenarios {
  with_tool(() => {
    write_file("in.bin", [u8(0x21), 0x22, 0x45, 0x7f])
    expect refusal(3, "--drop-unreachable --map out.map").contains("malformed bytecode: at 0x0003")
    write_file("in.bin", [u8(0x45), 0x40, 0x02, 0x00])
    expect refusal(3, "--drop-unreachable").contains("malformed bytecode: at 0x0001")
    write_code("in.bin", "jump=x load=1 x: drop halt")
    expect refusal(3, "--drop-unreachable").contains("malformed bytecode: at 0x0005")
    expect refusal(2, "--drop-unreachable --keep 3-4").contains("--keep: 0x0004")
  })
}

fn model_depth(code: [Instruction]) -> Int {
  model.deepest_return_stack(model.reachable_states(code))
}

fn figure(word: Str) -> Int? { word.replace(",", "").to_int() }

// Works out what the report should say from the two files, by the model.
fn expect_true_report(original: [Instruction], drops_unreachable: Bool = false) {
  big = image.encode(original)
  write_file("big", big)
  options = if drops_unreachable { "--drop-unreachable" } else { "" }
  stdout = run_command("shrink big small {options}").stdout
  small = read_file_bytes("small") else panic("nothing was written")
  code = image.decode(small)
  expect stdout.contains("Original:      {big.size.with_commas()} byte")
  expect stdout.contains("Shrunken:      {small.size.with_commas()} byte")
  expect stdout.contains("Saved:         {(big.size - small.size).with_commas()} byte")
  expect stdout.contains(
    "{model_depth(code)} of 8 places at the deepest, and {model_depth(original)} before"
  )

  left = if drops_unreachable {
    model.without_unreachable(original, Marks {}).code
  } else {
    original
  }

  dropped = big.size - image.encode(left).size
  expect stdout.contains("Dropped:       {dropped.with_commas()} byte") == drops_unreachable

  // The subroutines lie end to end, at the end of the image.
  rows = stdout.lines().filter(line => line.starts_with("0x"))
  expect rows.size == code.count(each => each.op is :ret) - left.count(each => each.op is :ret)
  addresses = image.addresses(code)
  var end = code.size, total = 0
  for row in reverse rows {
    [address, takes, leaves, size, copies, saved] =
      row.words().list() else panic("a row has 6 columns")
    entry = addresses.find_where(each => each == address[2..].parse_digits(16))
      else panic("no such start")
    expect code[entry..].find_where(each => each.op is :ret) == end - entry - 1
    (expected_takes, expected_leaves) = model.takes_and_leaves(code, entry)
    expect figure(takes) == expected_takes and figure(leaves) == expected_leaves

    (some(bytes), some(calls)) = (figure(size), figure(copies)) else panic("these are numbers")
    saving = calls * bytes - (calls * 3 + bytes + 1)
    expect figure(saved) == saving
    (end, total) = (entry, total + saving)
  }

  expect dropped + total == big.size - small.size
}

test "the report's figures are true of the files" (seed: u64) with scenarios {
  with_tool(() => {
    var rng = random.new(seed)
    expect_true_report(tangled_code(edit rng))
    expect_true_report(patchy_code(edit rng))
    expect_true_report(littered_code(edit rng).code, drops_unreachable: true)
  })
}

test "the report's figures are true of the sample's files" with scenarios {
  with_tool(() => expect_true_report(sample.firmware(1, sample.default_styles)))
}

test "shrink says so if the image still doesn't fit, and writes it anyway" with scenarios {
  with_tool(() => {
    var text = ""
    for number in 0..2048 { text.add("push_word={number} drop ") }
    write_code("big", "{text} halt")
    result = run_command("shrink big small")
    expect result.exit_code == 1
    expect result.stdout.starts_with("No safe repeat is worth a subroutine.\n")
    expect result.stdout.ends_with("DOES NOT FIT the 8,192-byte ROM. It is 1 byte too large.\n")
    expect read_file_bytes("small") == read_file_bytes("big")
  })
}

test "an image that just fills the ROM gives 0, with or without a map" with scenarios {
  with_tool(() => {
    size = each(8191..=8193)
    write_code("big", "halt ".repeat(size))
    result = run_command("shrink big small {each("", "--map map")}")
    expect result.exit_code == Int(size > 8192) and read_file_bytes("small")?.size == size
  })
}

test "shrink refuses malformed bytecode, and writes nothing" with scenarios {
  cases: List<(List<u8>, Str)> = [
    ([], "at 0x0000, the image is empty"),
    ([0x21, 0xff], "at 0x0001, there's no such opcode"),
    ([0x40, 0x01, 0x00], "at 0x0000, the target is in the middle of an instruction"),
    ([0x21], "at 0x0000, the code runs off the end of the image"),
    (List.filled(70_000, u8(0x45)), "at 0xffff, the image is too large for 16-bit addresses"),
  ]

  with_tool(() => {
    for (bytes, problem) in cases {
      write_file("in.bin", bytes)
      expect refusal(3) == "shrinker: malformed bytecode: {problem}\n"
    }
  })
}

test "shrink never replaces the original" with scenarios {
  with_tool(() => {
    write_code("big", repetitive)
    expect run_command("shrink big ./big")
      == CommandResult { exit_code: 2, stderr: "shrinker: the output would replace the original\n" }
    expect read_file_bytes("big")?.size == 36
  })
}

test "whatever fails, the output is never half an image" with scenarios {
  with_tool(() => {
    write_code("big", repetitive)
    write_code("small", "halt")
    check_all_or_nothing("shrink big small")
  })
}

test "the default sample has just these subroutines, with its ties in order" with scenarios {
  with_tool(() => {
    expect run_command("sample real.bin") == CommandResult { stdout: default_sample_written }
    expect run_command("shrink real.bin small.bin")
      == CommandResult { stdout: default_sample_report }
    expect read_file_bytes("small.bin")?.size == 3255
  })
}

const default_sample_report = """
  Subroutine  Takes  Leaves  Run bytes  Copies  Saved
  0x0885          2       0         16     324  4,195
  0x088c          0       0         19      48    748
  0x0896          1       0          8      72    351
  0x089d          2       0         14      30    315
  0x08ac          1       1         58       6    271
  0x08cb          1       1         47       6    216
  0x08e6          1       0         42       6    191
  0x08fd          2       1         99       3    188
  0x0928          1       0         40       6    181
  0x0938          2       1          9      30    170
  0x0942          1       1         76       3    142
  0x096a          2       0         32       6    141
  0x0980          2       0         16      12    139
  0x0991          0       0         11      16    116
  0x099d          1       1          5      61    116
  0x09a3          1       0          6      36    101
  0x09aa          2       1         19       7     92
  0x09ba          3       0         10      14     87
  0x09c5          1       0         20       6     81
  0x09da          2       0         40       3     70
  0x09f1          0       0         11      10     68
  0x09fd          0       1          5      37     68
  0x0a03          1       1          9      12     62
  0x0a0d          2       1          8      14     61
  0x0a16          2       1         67       2     60
  0x0a41          1       1         64       2     57
  0x0a69          1       0         13       6     46
  0x0a73          1       1         10       7     38
  0x0a7d          2       1          5      22     38
  0x0a83          1       0         11       6     36
  0x0a8f          2       1          8       9     36
  0x0a98          3       0         10       6     31
  0x0aa3          2       1          6      12     29
  0x0aaa          2       0          7       8     24
  0x0ab2          1       0         30       2     23
  0x0acc          1       1          8       6     21
  0x0ad5          2       1          8       6     21
  0x0ade          1       1          8       6     21
  0x0ae7          2       1          8       6     21
  0x0af0          1       1          8       6     21
  0x0af9          2       1          8       6     21
  0x0b02          2       1         11       4     20
  0x0b0e          1       0         24       2     17
  0x0b21          1       0         24       2     17
  0x0b34          0       1          7       6     16
  0x0b3c          1       0          7       6     16
  0x0b44          2       2         12       3     14
  0x0b51          1       1          6       7     14
  0x0b58          2       1         20       2     13
  0x0b6b          0       1          7       5     12
  0x0b73          1       0          6       6     11
  0x0b7a          2       1          6       6     11
  0x0b81          1       0          6       6     11
  0x0b88          3       0          6       6     11
  0x0b8f          0       0         17       2     10
  0x0ba1          0       0         17       2     10
  0x0bb3          0       0         17       2     10
  0x0bc5          0       0         17       2     10
  0x0bd7          0       0         17       2     10
  0x0be9          0       0         17       2     10
  0x0bfb          2       1         10       3     10
  0x0c06          3       0          6       5      8
  0x0c0d          1       0         14       2      7
  0x0c1c          1       0          4      12      7
  0x0c21          1       0         13       2      6
  0x0c2f          2       0         13       2      6
  0x0c3d          1       2          5       6      6
  0x0c43          1       1         12       2      5
  0x0c50          2       1          6       4      5
  0x0c57          1       1          7       3      4
  0x0c5f          2       1          9       2      2
  0x0c69          2       0          9       2      2
  0x0c73          0       2          9       2      2
  0x0c7d          1       0          9       2      2
  0x0c87          1       1          6       3      2
  0x0c8e          1       2          6       3      2
  0x0c95          1       1          6       3      2
  0x0c9c          2       2          6       3      2
  0x0ca3          1       2          5       4      2
  0x0ca9          1       1          4       7      2
  0x0cae          0       2          8       2      1

  Original:      12,297 bytes
  Shrunken:      3,255 bytes
  Saved:         9,042 bytes (73%), with 81 subroutines
  Return stack:  6 of 8 places at the deepest, and 3 before

  The image fits the 8,192-byte ROM, with 4,937 bytes to spare.

  """
