// The `sample` command.
import sim
import server/scenarios {
  CommandResult, check_concurrent, read_file_bytes, run_command, write_file,
}
import ../image
import ../main { default_sample_written, with_tool, write_code }
import ../sample

test "sample writes firmware that runs" with scenarios {
  with_tool(() => {
    result = run_command("sample fw --styles 1 --seed 7")
    size = (read_file_bytes("fw") else panic("nothing was written")).size
    expect result
      == CommandResult { stdout: "Wrote {size.with_commas()} bytes, which cut pieces 1 to 6.\n" }
    expect run_command("run fw 100 6 0").stdout.starts_with("lower\nmove ")
    expect run_command("sample fw --styles 31").exit_code == 2
  })
}

const not_replaced = CommandResult {
  exit_code: 2,
  stderr: "shrinker: \"real.bin\": it already exists, and --force replaces it\n",
}

test "sample leaves an existing file as it is, even an empty one" with scenarios {
  with_tool(() => {
    contents = each("", "!\"E")
    write_file("real.bin", contents)
    expect run_command("sample real.bin") == not_replaced
    expect read_file_bytes("real.bin") == contents.bytes
  })
}

test "sample --force writes the sample whether or not the file exists" with scenarios {
  with_tool(() => {
    if each(false, true) { write_code("real.bin", "lower raise halt") }
    expect run_command("sample real.bin --force")
      == CommandResult { stdout: default_sample_written }
    expect read_file_bytes("real.bin") == image.encode(sample.firmware(1, sample.default_styles))
  })
}

test "sample never replaces a file that appears while it runs" with scenarios {
  with_tool(() => {
    operation = each(1..=20)
    (result, was_free) = sim.pause_at_file_operation(
      operation,
      1m,
      () => run_command("sample real.bin --styles 1"),
      _ => {
        if read_file_bytes("real.bin") is not none { return false }
        write_code("real.bin", "lower raise halt")
        true
      },
    )

    if operation == 20 { expect was_free is none }  // So no operation was left out.
    if was_free == true {
      expect result == not_replaced and run_command("run real.bin").stdout == "lower\nraise\n"
    } else {
      expect result.exit_code == 0
    }
  })
}

test "of two samples for one new file, only one is written" with scenarios {
  with_tool(() => check_concurrent("sample fw --styles 1", "sample fw --styles 1 --seed 2"))
}
