// The slowest kinds of firmware that are known have to shrink in seconds at the largest size. The
// gate doesn't run this. Run it in an empty folder, with PROGRAM naming what `stet build` made.
import exec
import io
import ../test/sections { Section, firmware }

fn main() {
  cases: List<List<Section>> = [
    [Section { kind: :to_one_exit, pastes: 2, stutters: 2 }],
    [Section { kind: :to_cases }, Section { kind: none, stutters: 4 }],
    [Section { kind: :to_stashed_number, pastes: 2, stutters: 2 }],
    [Section { kind: :to_the_top, checks: 2, stutters: 2, is_run_guarded: true }],
    [Section { kind: none, stutters: 4, is_run_guarded: true }],
    [
      Section { kind: :to_cases, pastes: 2, stutters: 3, is_nested: true },
      Section { kind: :to_stashed_number, checks: 2, stutters: 4, first_number: 9000 },
    ],
  ]

  program = Env.get("PROGRAM") else panic("PROGRAM isn't set")
  for case in cases {
    io.save("big.bin", firmware(case, 65_534), durable: false)
    began = Clock.monotonic()
    status = exec.run("{program} shrink big.bin small.bin", timeout: 10s).status
    if status is not :exited(0 | 1) { panic("{case}: it ended with {status}") }
    Console.print("{Clock.monotonic() - began}")
  }
}
