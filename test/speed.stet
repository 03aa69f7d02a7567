// Twelve kilobytes have to shrink in about a second, however they branch.
import exec
import io
import random
import ../src/image
import ../src/plain/shrink { outline_repeatedly }
import ./sections { Section, firmware, random_sections }

// This leaves room for a slow, busy machine.
const time_limit = 2s

fn main() {
  var rng = random.new(1)
  var cases: List<List<Section>> = [
    [Section { kind: :to_one_exit, pastes: 2, checks: 4, stutters: 2 }],
    [Section { kind: :to_cases }, Section { kind: none, stutters: 4 }],
  ]

  for _ in 0..300 { cases.push(random_sections(edit rng)) }
  failures = cases.count(case => shrink_in_time(case, 12_288) is none)
  if failures > 0 {
    panic("{failures} of {cases.size} images didn't shrink in time")
  }

  // Speed mustn't come from missing a run. The plain way is too slow to show that at full size.
  for case in cases {
    expected = outline_repeatedly(image.decode(firmware(case, 1500)))
    if shrink_in_time(case, 1500) != image.encode(expected.code) {
      panic("{case}: the plain way gives other bytes")
    }
  }
}

fn shrink_in_time(case: [Section], size: Size) -> List<u8>? {
  io.save("big.bin", firmware(case, size), durable: false)
  program = Env.get("PROGRAM") else panic("PROGRAM isn't set")
  result = exec.run("{program} shrink big.bin small.bin", timeout: time_limit) catch e {
    Log.line("{case}: {e}")
    return none
  }

  if result.status is not :exited(0 | 1) { panic("{case}: it ended with {result.status}") }
  io.read("small.bin")
}
