// The `run` command.
import server/scenarios { CommandResult, run_command, write_file }
import ../main { with_tool, write_code }

test "run prints the movements, and says if the cutter didn't halt" with scenarios {
  with_tool(() => {
    write_code("slit", "lower input input move raise halt")
    expect run_command("run slit 30 -4") == CommandResult { stdout: "lower\nmove 30 -4\nraise\n" }
    expect run_command("run slit 30") == CommandResult {
      exit_code: 1,
      stdout: "lower\n",
      stderr: "shrinker: the cutter is waiting for more input\n",
    }

    expect run_command("run slit 32768 0").exit_code == 2

    write_code("stuck", "top: raise jump=top")
    expect run_command("run stuck --max-steps 4") == CommandResult {
      exit_code: 1,
      stdout: "raise\nraise\n",
      stderr: "shrinker: the cutter was still running at the step limit\n",
    }
  })
}

test "run rounds a percentage toward zero, and wraps a sum" with scenarios {
  with_tool(() => {
    write_code("in.bin", "top: input push_byte=33 percent input push_byte=1 add move jump=top")
    expect run_command("run in.bin -10 32767 10 -1 5") == CommandResult {
      exit_code: 1,
      stdout: "move -3 -32768\nmove 3 0\n",
      stderr: "shrinker: the cutter is waiting for more input\n",
    }
  })
}

test "run counts a jump as a step, and can stop partway round a loop" with scenarios {
  with_tool(() => {
    write_code("in.bin", "top: lower raise jump=top")
    expect run_command("run in.bin --max-steps 4") == CommandResult {
      exit_code: 1,
      stdout: "lower\nraise\nlower\n",
      stderr: "shrinker: the cutter was still running at the step limit\n",
    }
  })
}

test "run refuses an image that's malformed or missing" with scenarios {
  with_tool(() => {
    write_code("bad", "lower move halt")
    expect run_command("run bad") == CommandResult {
      exit_code: 3,
      stderr: "shrinker: malformed bytecode: at 0x0001, the data stack can underflow\n",
    }

    expect run_command("run gone")
      == CommandResult { exit_code: 2, stderr: "shrinker: \"gone\": no such file or folder\n" }
  })
}

test "run starts where it's told, and checks the image from there and from 0" with scenarios {
  with_tool(() => {
    write_code("fw", "load=1 halt raise halt drop halt")
    expect run_command("run fw --start {each("3", "0x03")}") == CommandResult { stdout: "raise\n" }
    expect run_command("run fw --start 5") == CommandResult {
      exit_code: 3,
      stderr: "shrinker: malformed bytecode: at 0x0005, the data stack can underflow\n",
    }

    write_code("bad", "drop halt raise halt")
    expect run_command("run bad --start 2").exit_code == 3
  })
}

test "run refuses a start that isn't an instruction's, once the bytes have decoded" with scenarios {
  with_tool(() => {
    write_code("fw", "load=1 halt")
    address = each("0x0001", "0x0003", "0x10000")
    expect run_command("run fw --start {address}") == CommandResult {
      exit_code: 2,
      stderr: "shrinker: --start: {address} isn't the start of an instruction\n",
    }

    write_file("bad", [u8(0x07), 0x01, 0xff])
    expect run_command("run bad --start {address}").exit_code == 3
    result = run_command("run bad --start 1f")
    expect result.exit_code == 2 and result.stderr.contains("--start")
  })
}
