// Twelve kilobytes have to shrink in about a second, however they branch.
import exec
import io
import ./sections { Section, firmware }

// This leaves room for a slow, busy machine.
const time_limit = 2s

fn main() {
  cases: List<List<Section>> = [
    [Section { branching: :to_one_exit, pastes: 2, checks: 4, stutters: 2 }],
    [Section { branching: :to_cases }, Section { branching: none, stutters: 4 }],
  ]

  failures = cases.count(case => not shrinks_in_time(case))
  if failures > 0 {
    panic("{failures} of {cases.size} images didn't shrink in time")
  }
}

fn shrinks_in_time(case: [Section]) -> Bool {
  io.save("big.bin", firmware(case, 12_288), durable: false)
  program = Env.get("PROGRAM") else panic("PROGRAM isn't set")
  result = exec.run("{program} shrink big.bin small.bin", timeout: time_limit) catch e {
    Log.line("{case}: {e}")
    return false
  }

  if result.status is not :exited(0 | 1) { panic("{case}: it ended with {result.status}") }
  true
}
