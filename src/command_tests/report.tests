// What the report and the exit code of `shrink` say of the files.
import random
import server/scenarios { CommandResult, read_file_bytes, run_command, write_file }
import ../dropping { Unreachable }
import ../image
import ../instructions { Instruction }
import ../main { cut, with_tool, write_code }
import ../marks { Marks }
import ../model
import ../sample
import ../testing/generators { littered_code, patchy_code, tangled_code }

test "shrink says so if the image still doesn't fit, and writes it anyway" with scenarios {
  with_tool(() => {
    var text = ""
    for number in 0..2048 { text.add("push_word={number} drop ") }
    write_code("big", "{text} halt")
    result = run_command("shrink big small")
    expect result.exit_code == 1
    expect result.stdout.starts_with("No safe repeat is worth a subroutine.\n")
    expect result.stdout.ends_with("DOES NOT FIT the 8,192-byte ROM. It is 1 byte too large.\n")
    expect read_file_bytes("small") == read_file_bytes("big")
  })
}

test "an image that shrinks to a byte too many is reported, and still runs" with scenarios {
  stdout = """
    Subroutine  Takes  Leaves  Run bytes  Copies  Saved
    0x1ff8          0       0          8       2      1

    Original:      8,194 bytes
    Shrunken:      8,193 bytes
    Saved:         1 byte (0%), with 1 subroutine
    Return stack:  1 of 8 places at the deepest, and 0 before

    The image still DOES NOT FIT the 8,192-byte ROM. It is 1 byte too large.

    """
  with_tool(() => {
    write_code("in.bin", "{cut} input drop {cut} " + "halt ".repeat(8176))
    expect run_command("shrink in.bin out.bin") == CommandResult { exit_code: 1, stdout }
    expect run_command("run out.bin 7")
      == CommandResult { stdout: "move 20 30\nlower\nraise\nlower\n".repeat(2) }
  })
}

test "an image that just fills the ROM gives 0, with or without a map" with scenarios {
  with_tool(() => {
    size = each(8191..=8193)
    write_code("big", "halt ".repeat(size))
    result = run_command("shrink big small {each("", "--map map")}")
    expect result.exit_code == Int(size > 8192) and read_file_bytes("small")?.size == size
  })
}

fn model_depth(code: [Instruction]) -> Int {
  model.deepest_return_stack(model.reachable_states(code))
}

fn figure(word: Str) -> Int? { word.replace(",", "").to_int() }

// Works out what the report should say from the two files, by the model.
fn expect_true_report(original: [Instruction], unreachable: Unreachable = :leave) {
  big = image.encode(original)
  write_file("big", big)
  options = if unreachable is :drop { "--drop-unreachable" } else { "" }
  stdout = run_command("shrink big small {options}").stdout
  small = read_file_bytes("small") else panic("nothing was written")
  code = image.decode(small)
  expect stdout.contains("Original:      {big.size.with_commas()} byte")
  expect stdout.contains("Shrunken:      {small.size.with_commas()} byte")
  expect stdout.contains("Saved:         {(big.size - small.size).with_commas()} byte")
  expect stdout.contains(
    "{model_depth(code)} of 8 places at the deepest, and {model_depth(original)} before"
  )

  left = if unreachable is :drop {
    model.without_unreachable(original, Marks {}).code
  } else {
    original
  }

  dropped = big.size - image.encode(left).size
  expect stdout.contains("Dropped:       {dropped.with_commas()} byte") == (unreachable is :drop)

  // The subroutines lie end to end, at the end of the image.
  rows = stdout.lines().filter(line => line.starts_with("0x"))
  expect rows.size == code.count(each => each.op is :ret) - left.count(each => each.op is :ret)
  addresses = image.addresses(code)
  var end = code.size, total = 0
  for row in reverse rows {
    [address, takes, leaves, size, copies, saved] =
      row.words().list() else panic("a row has 6 columns")
    entry = addresses.find_where(each => each == address[2..].parse_digits(16))
      else panic("no such start")
    expect code[entry..].find_where(each => each.op is :ret) == end - entry - 1
    (expected_takes, expected_leaves) = model.takes_and_leaves(code, entry)
    expect figure(takes) == expected_takes and figure(leaves) == expected_leaves

    (some(bytes), some(calls)) = (figure(size), figure(copies)) else panic("these are numbers")
    saving = calls * bytes - (calls * 3 + bytes + 1)
    expect figure(saved) == saving
    (end, total) = (entry, total + saving)
  }

  expect dropped + total == big.size - small.size
}

test "the report's figures are true of the files" (seed: u64) with scenarios {
  with_tool(() => {
    var rng = random.new(seed)
    expect_true_report(tangled_code(edit rng))
    expect_true_report(patchy_code(edit rng))
    expect_true_report(littered_code(edit rng).code, unreachable: :drop)
  })
}

test "the report's figures are true of the sample's files" with scenarios {
  with_tool(() => expect_true_report(sample.firmware(1, sample.default_styles)))
}
