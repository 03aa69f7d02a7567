// These tests run the real main on a simulated machine.
import server/scenarios { CommandResult, read_file_bytes, run_command, write_file }
import ./helpers { assemble }

fn with_tool(scene: fn()) { scenarios.run(main, autostart: false, scene) }

fn write_code(name: Str, text: Str) { write_file(name, image.encode(assemble(text))) }

test "run prints the movements, and says if the cutter didn't halt" with scenarios {
  with_tool(() => {
    write_code("slit", "lower input input move raise halt")
    expect run_command("run slit 30 -4") == CommandResult { stdout: "lower\nmove 30 -4\nraise\n" }
    expect run_command("run slit 30") == CommandResult {
      exit_code: 1,
      stdout: "lower\n",
      stderr: "shrinker: the cutter is waiting for more input\n",
    }

    expect run_command("run slit 32768 0").exit_code == 2

    write_code("stuck", "top: raise jump=top")
    expect run_command("run stuck --max-steps 4") == CommandResult {
      exit_code: 1,
      stdout: "raise\nraise\n",
      stderr: "shrinker: the cutter was still running at the step limit\n",
    }
  })
}

test "run refuses an image that's malformed or missing" with scenarios {
  with_tool(() => {
    write_code("bad", "lower move halt")
    expect run_command("run bad") == CommandResult {
      exit_code: 3,
      stderr: "shrinker: malformed bytecode: at 0x0001, the data stack can underflow\n",
    }

    expect run_command("run gone")
      == CommandResult { exit_code: 2, stderr: "shrinker: \"gone\": no such file or folder\n" }
  })
}

test "sample writes firmware that runs" with scenarios {
  with_tool(() => {
    result = run_command("sample fw --styles 1 --seed 7")
    size = (read_file_bytes("fw") else panic("nothing was written")).size
    expect result
      == CommandResult { stdout: "Wrote {size.with_commas()} bytes, which cut pieces 1 to 6.\n" }
    expect run_command("run fw 100 6 0").stdout.starts_with("lower\nmove ")
    expect run_command("sample fw --styles 31").exit_code == 2
  })
}
