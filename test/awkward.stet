// Takes images that are hard to search through the built program, at the spec's size and the
// largest. Each has to shrink in time, to the plain way's bytes, and move the blade as it did.
import cores
import exec
import io
import ../src/cutter
import ../src/image
import ../src/plain/audit
import ../src/plain/shrink { outline_repeatedly }
import ../src/sample
import ./shapes { Shape }

type Case { name: Text, original: List<u8> }

fn main() {
  var cases = List<Case>()
  for (size, styles) in [(65_535, 30), (12_288, 6)] {
    for shape in Shape.all {
      cases.push(Case { name: "{shape.name}-{size}", original: shape.image(size, seed: 1) })
    }

    cases.push(Case { name: "sample-{styles}", original: image.encode(sample.firmware(1, styles)) })
  }

  // The timed runs go first, so that the plain way doesn't slow them.
  for case in cases { shrink_in_time(case) }
  _ = cores.map(cases, case => compare(case))
}

fn shrink_in_time(case: Case) {
  io.save("big.bin", case.original, durable: false)
  program = Env.get("PROGRAM") else panic("PROGRAM isn't set")

  // The limits leave room for a slow, busy machine.
  timeout = if case.original.size < 16_384 { 2s } else { 5s }
  status = exec.run("{program} shrink big.bin small.bin", timeout: timeout).status
  check(case, status is :exited(0 | 1), "it ended with {status}")

  io.rename("small.bin", "./{case.name}", durable: false)
  size = io.read("./{case.name}").size
  check(case, status == :exited(Int(size > 8192)), "the exit code is wrong")
  check(case, size < case.original.size, "nothing was saved")
}

fn compare(case: Case) {
  shrunk = io.read("./{case.name}")
  expected = outline_repeatedly(image.decode(case.original))
  check(case, shrunk == image.encode(expected.code), "the plain way gives other bytes")
  check(
    case,
    audit.is_faithful(case.original, shrunk, expected.first_added),
    "it fails the plain audit",
  )

  inputs = List.filled_by(9000, n => i16((n + 1) % 3))
  outcome = cutter.run(case.original, inputs, 10_000_000)
  check(case, outcome.stop is :halted, "the original doesn't halt")
  check(case, cutter.run(shrunk, inputs, 10_000_000) == outcome, "the blade moves differently")
}

fn check(case: Case, holds: Bool, problem: Str) {
  if not holds { panic("{case.name}: {problem}") }
}
