// Takes images that are hard to search through the built program, at the spec's size and the
// largest. Each has to shrink in time, to the plain way's bytes, and move the blade as it did.
import cores
import ../src/cutter
import ../src/image
import ../src/plain/audit
import ../src/plain/shrink { outline_repeatedly }
import ./shapes { Awkward, awkward_images }
import ./timed { check, shrink_in_time }

fn main() {
  // The timed runs go first, so that the plain way doesn't slow them. The limits leave room for a
  // slow, busy machine.
  runs = awkward_images().map(case => {
    timeout = if case.original.size < 16_384 { 2s } else { 5s }
    (case, shrink_in_time(case.name, case.original, timeout).shrunk)
  })

  _ = cores.map(runs, ((case, shrunk)) => compare(case, shrunk))
}

fn compare(case: Awkward, shrunk: [u8]) {
  Awkward { name, original } = case
  check(name, shrunk.size < original.size, "nothing was saved")

  expected = outline_repeatedly(image.decode(original))
  check(name, shrunk == image.encode(expected.code), "the plain way gives other bytes")
  check(name, audit.is_faithful(original, shrunk, expected.first_added), "it fails the plain audit")

  inputs = List.filled_by(9000, n => i16((n + 1) % 3))
  outcome = cutter.run(original, inputs, 10_000_000)
  check(name, outcome.stop is :halted, "the original doesn't halt")
  check(name, cutter.run(shrunk, inputs, 10_000_000) == outcome, "the blade moves differently")
}
