// Runs the built program against a time limit, for the scripts. It works in the current folder.
import exec
import io

pub data Outcome { shrunk: List<u8>, report: Text, took: Duration }

// Fails if the program takes too long, and panics if it ends wrongly.
pub fn shrink_in_time(name: Str, original: [u8], timeout: Duration) -> Outcome {
  program = Env.get("PROGRAM") else panic("PROGRAM isn't set")
  run_in_time(name, original, "{program} shrink big.bin small.bin", timeout)
}

// The same, for any command that shrinks big.bin to small.bin.
pub fn run_in_time(name: Str, original: [u8], command: Command, timeout: Duration) -> Outcome {
  io.save("big.bin", original, durable: false)
  began = Clock.monotonic()
  result = exec.run(command, timeout: timeout)
  took = Clock.monotonic() - began
  check(name, result.status is :exited(0 | 1), "it ended with {result.status}")

  shrunk = io.read("small.bin")
  check(name, result.status == :exited(Int(shrunk.size > 8192)), "the exit code is wrong")
  Outcome { shrunk, report: result.unchecked_output.utf8_lossy(), took }
}

pub fn check(name: Str, holds: Bool, problem: Str) {
  if not holds { panic("{name}: {problem}") }
}
