// The slowest kinds of firmware that are known have to shrink in time at the largest size. The
// gate doesn't run this. Run it in an empty folder, with PROGRAM naming what `stet build` made.
import ../src/image
import ../src/instructions { Instruction }
import ../test/sections { Section, firmware }
import ../test/timed { shrink_in_time }

fn main() {
  cases: List<List<Section>> = [
    [Section { kind: :to_one_exit, pastes: 2, stutters: 2 }],
    [Section { kind: :to_cases }, Section { kind: none, stutters: 4 }],
    [Section { kind: :to_stashed_number, pastes: 2, stutters: 2 }],
    [Section { kind: :to_the_top, checks: 2, stutters: 2, is_run_guarded: true }],
    [Section { kind: none, stutters: 4, is_run_guarded: true }],
    [
      Section { kind: :to_cases, pastes: 2, stutters: 3, is_nested: true },
      Section { kind: :to_stashed_number, checks: 2, stutters: 4, first_number: 9000 },
    ],
  ]

  for case in cases {
    Console.print("{shrink_in_time("{case}", firmware(case, 65_534), 10s).took}")
  }

  Console.print("{shrink_in_time("stray jumps", stray_jumps(65_535, 5900), 60s).took}")
}

// A stutter that unreachable jumps cut up, spread evenly over its first 60%.
fn stray_jumps(size: Size, jumps: Size) -> List<u8> {
  length = size - 1 - 3 * jumps
  var code = List.filled(length, Instruction { op: :lower })
  code.push(Instruction { op: :halt })
  for number in 0..jumps {
    code.push(Instruction { op: :jump, operand: u16(number * length * 6 / (10 * jumps)) })
  }

  image.encode(code)
}
