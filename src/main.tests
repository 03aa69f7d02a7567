// These tests run the real main on a simulated machine.
import random
import sim
import server/scenarios {
  CommandResult, check_all_or_nothing, check_concurrent, read_file_bytes, run_command, write_file,
}
import ./helpers { assemble, patchy_code, tangled_code }
import ./instructions { Instruction }
import ./model

fn with_tool(scene: fn()) { scenarios.run(main, autostart: false, scene) }

fn write_code(name: Str, text: Str) { write_file(name, image.encode(assemble(text))) }

test "run prints the movements, and says if the cutter didn't halt" with scenarios {
  with_tool(() => {
    write_code("slit", "lower input input move raise halt")
    expect run_command("run slit 30 -4") == CommandResult { stdout: "lower\nmove 30 -4\nraise\n" }
    expect run_command("run slit 30") == CommandResult {
      exit_code: 1,
      stdout: "lower\n",
      stderr: "shrinker: the cutter is waiting for more input\n",
    }

    expect run_command("run slit 32768 0").exit_code == 2

    write_code("stuck", "top: raise jump=top")
    expect run_command("run stuck --max-steps 4") == CommandResult {
      exit_code: 1,
      stdout: "raise\nraise\n",
      stderr: "shrinker: the cutter was still running at the step limit\n",
    }
  })
}

test "run refuses an image that's malformed or missing" with scenarios {
  with_tool(() => {
    write_code("bad", "lower move halt")
    expect run_command("run bad") == CommandResult {
      exit_code: 3,
      stderr: "shrinker: malformed bytecode: at 0x0001, the data stack can underflow\n",
    }

    expect run_command("run gone")
      == CommandResult { exit_code: 2, stderr: "shrinker: \"gone\": no such file or folder\n" }
  })
}

test "sample writes firmware that runs" with scenarios {
  with_tool(() => {
    result = run_command("sample fw --styles 1 --seed 7")
    size = (read_file_bytes("fw") else panic("nothing was written")).size
    expect result
      == CommandResult { stdout: "Wrote {size.with_commas()} bytes, which cut pieces 1 to 6.\n" }
    expect run_command("run fw 100 6 0").stdout.starts_with("lower\nmove ")
    expect run_command("sample fw --styles 31").exit_code == 2
  })
}

const default_sample_written = "Wrote 12,297 bytes, which cut pieces 1 to 36.\n"

const not_replaced = CommandResult {
  exit_code: 2,
  stderr: "shrinker: \"real.bin\": it already exists, and --force replaces it\n",
}

test "sample leaves an existing file as it is, even an empty one" with scenarios {
  with_tool(() => {
    contents = each("", "!\"E")
    write_file("real.bin", contents)
    expect run_command("sample real.bin") == not_replaced
    expect read_file_bytes("real.bin") == contents.bytes
  })
}

test "with --force, it writes the sample whether or not the file exists" with scenarios {
  with_tool(() => {
    if each(false, true) { write_code("real.bin", "lower raise halt") }
    expect run_command("sample real.bin --force")
      == CommandResult { stdout: default_sample_written }
    expect read_file_bytes("real.bin") == image.encode(sample.firmware(1, sample.default_styles))
  })
}

test "sample never replaces a file that appears while it runs" with scenarios {
  with_tool(() => {
    operation = each(1..=20)
    (result, was_free) = sim.pause_at_file_operation(
      operation,
      1m,
      () => run_command("sample real.bin --styles 1"),
      _ => {
        if read_file_bytes("real.bin") is not none { return false }
        write_code("real.bin", "lower raise halt")
        true
      },
    )

    if operation == 20 { expect was_free is none }  // So no operation was left out.
    if was_free == true {
      expect result == not_replaced and run_command("run real.bin").stdout == "lower\nraise\n"
    } else {
      expect result.exit_code == 0
    }
  })
}

test "of two samples for one new file, only one is written" with scenarios {
  with_tool(() => check_concurrent("sample fw --styles 1", "sample fw --styles 1 --seed 2"))
}

const repetitive =
  "input input " + "push_word=1 add push_word=2 add move input dup ".repeat(3) + "halt"

test "shrink writes the image, and reports what it saved" with scenarios {
  with_tool(() => {
    write_code("big", repetitive)
    stdout = """
      Subroutine  Takes  Leaves  Run bytes  Copies  Saved
      0x000c          2       2         11       3     12

      Original:      36 bytes
      Shrunken:      24 bytes
      Saved:         12 bytes (33%), with 1 subroutine
      Return stack:  1 of 8 places at the deepest, and 0 before

      The image fits the 8,192-byte ROM, with 8,168 bytes to spare.

      """
    expect run_command("shrink big small") == CommandResult { stdout }
    expect read_file_bytes("small")?.size == 24
    expect run_command("run small 1 2 3 4 5") == run_command("run big 1 2 3 4 5")
  })
}

fn model_depth(code: [Instruction]) -> Int {
  model.deepest_return_stack(model.reachable_states(code))
}

fn figure(word: Str) -> Int? { word.replace(",", "").to_int() }

// Works out what the report should say from the two files, by the model.
fn expect_true_report(original: [Instruction]) {
  big = image.encode(original)
  write_file("big", big)
  stdout = run_command("shrink big small").stdout
  small = read_file_bytes("small") else panic("nothing was written")
  code = image.decode(small)
  expect stdout.contains("Original:      {big.size.with_commas()} byte")
  expect stdout.contains("Shrunken:      {small.size.with_commas()} byte")
  expect stdout.contains("Saved:         {(big.size - small.size).with_commas()} byte")
  expect stdout.contains(
    "{model_depth(code)} of 8 places at the deepest, and {model_depth(original)} before"
  )

  // The subroutines lie end to end, at the end of the image.
  rows = stdout.lines().filter(line => line.starts_with("0x"))
  expect rows.size == code.count(each => each.op is :ret) - original.count(each => each.op is :ret)
  addresses = image.addresses(code)
  var end = code.size, total = 0
  for row in reverse rows {
    [address, takes, leaves, size, copies, saved] =
      row.words().list() else panic("a row has 6 columns")
    entry = addresses.find_where(each => each == address[2..].parse_digits(16))
      else panic("no such start")
    expect code[entry..].find_where(each => each.op is :ret) == end - entry - 1
    (expected_takes, expected_leaves) = model.takes_and_leaves(code, entry)
    expect figure(takes) == expected_takes and figure(leaves) == expected_leaves

    (some(bytes), some(calls)) = (figure(size), figure(copies)) else panic("these are numbers")
    saving = calls * bytes - (calls * 3 + bytes + 1)
    expect figure(saved) == saving
    (end, total) = (entry, total + saving)
  }

  expect total == big.size - small.size
}

test "the report's figures are true of the files" (seed: u64) with scenarios {
  with_tool(() => {
    var rng = random.new(seed)
    expect_true_report(tangled_code(edit rng))
    expect_true_report(patchy_code(edit rng))
  })
}

test "so they are for the sample" with scenarios {
  with_tool(() => expect_true_report(sample.firmware(1, sample.default_styles)))
}

test "shrink says so if the image still doesn't fit, and writes it anyway" with scenarios {
  with_tool(() => {
    var text = ""
    for number in 0..2048 { text.add("push_word={number} drop ") }
    write_code("big", "{text} halt")
    result = run_command("shrink big small")
    expect result.exit_code == 1
    expect result.stdout.starts_with("No safe repeat is worth a subroutine.\n")
    expect result.stdout.ends_with("DOES NOT FIT the 8,192-byte ROM. It is 1 byte too large.\n")
    expect read_file_bytes("small") == read_file_bytes("big")
  })
}

fn refusal(bytes: [u8]) -> Text {
  write_file("bad", bytes)
  result = run_command("shrink bad out")
  expect result.exit_code == 3 and result.stdout == "" and read_file_bytes("out") is none
  result.stderr.trim_prefix("shrinker: malformed bytecode: ").trim()
}

test "shrink refuses malformed bytecode, and writes nothing" with scenarios {
  with_tool(() => {
    expect refusal([]) == "at 0x0000, the image is empty"
    expect refusal([0x21, 0xff]) == "at 0x0001, there's no such opcode"
    expect refusal([0x40, 0x01, 0x00]) == "at 0x0000, the target is in the middle of an instruction"
    expect refusal([0x21]) == "at 0x0000, the code runs off the end of the image"
    expect refusal(List.filled(70_000, u8(0x45)))
      == "at 0xffff, the image is too large for 16-bit addresses"
  })
}

test "shrink never replaces the original" with scenarios {
  with_tool(() => {
    write_code("big", repetitive)
    expect run_command("shrink big ./big")
      == CommandResult { exit_code: 2, stderr: "shrinker: the output would replace the original\n" }
    expect read_file_bytes("big")?.size == 36
  })
}

test "whatever fails, the output is never half an image" with scenarios {
  with_tool(() => {
    write_code("big", repetitive)
    write_code("small", "halt")
    check_all_or_nothing("shrink big small")
  })
}
