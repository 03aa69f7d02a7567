import ./testing/assembler { assemble }

test "a mark has to be at an instruction's start, but a range may end with the image" {
  code = assemble("load=1 drop jump=0")
  expect to_indexes(Marks { entries: [3, 0, 3], kept: [Range { start: 2, end: 6 }] }, code)
    == Marks { entries: [2, 0, 2], kept: [Range { start: 1, end: 3 }] }
  expect to_indexes(Marks { entries: [0, each(1, 4, 6, 7)] }, code) fails :entry(_)

  for (start, end) in [(1, 2), (0, 1), (4, 5), (3, 7), (6, 7)] {
    expect to_indexes(Marks { kept: [Range { start, end }] }, code) fails :kept(_)
  }
}
