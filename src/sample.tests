import ./cutter
import ./image
import ./stacks

test "the usual sample is well formed, and about twelve kilobytes" (seed: u64) {
  code = firmware(seed, default_styles)
  expect stacks.analyze(code).return_depth() == 3
  expect 11_500 <= image.encode(code).size <= 13_000
}

test "the largest sample has 16-bit addresses" (seed: u64) {
  expect image.encode(firmware(seed, 30)).size <= 65_535
}

test "every cut ends where it began, in any size" (size: u8) {
  jobs = List.filled_by(piece_count(1), index => i16(index + 1))
  outcome = cutter.run(image.encode(firmware(1, 1)), [i16(size)] + jobs + [99, 0], 100_000)
  expect outcome.stop == :halted

  var x = 0, y = 0, cuts = 0
  for movement in outcome.movements {
    match movement {
      :lower => (x, y) = (0, 0)
      :move(dx, dy) => (x, y) = (x + dx, y + dy)
      :raise => {
        expect (x, y) == (0, 0)
        cuts += 1
      }
    }
  }

  expect cuts == if size < 70 { 6 } else { 12 }  // Six outlines, and six buttonholes.
}
