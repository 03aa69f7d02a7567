// Twelve kilobytes have to shrink in about a second, however they branch.
import exec
import random
import ../src/image
import ../src/plain/shrink { outline_repeatedly }
import ./sections { Section, firmware, random_sections }
import ./timed { check, shrink_in_time }

// This leaves room for a slow, busy machine.
const time_limit = 2s

fn main() {
  var rng = random.new(1)
  var cases: List<List<Section>> = [
    [Section { kind: :to_one_exit, pastes: 2, checks: 4, stutters: 2 }],
    [Section { kind: :to_cases }, Section { kind: none, stutters: 4 }],
  ]

  for _ in 0..300 { cases.push(random_sections(edit rng)) }
  failures = cases.count(case => not is_in_time(case))
  if failures > 0 {
    panic("{failures} of {cases.size} images didn't shrink in time")
  }

  // Speed mustn't come from missing a run. The plain way is too slow to show that at full size.
  for case in cases {
    original = firmware(case, 1500)
    expected = image.encode(outline_repeatedly(image.decode(original)).code)
    shrunk = shrink_in_time("{case}", original, time_limit).shrunk
    check("{case}", shrunk == expected, "the plain way gives other bytes")
  }
}

fn is_in_time(case: [Section]) -> Bool {
  _ = shrink_in_time("{case}", firmware(case, 12_288), time_limit) catch exec.RunError(e) {
    Log.line("{case}: {e}")
    return false
  }

  true
}
