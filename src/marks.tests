import ./testing/assembler { assemble }

test "a mark has to be at an instruction's start, but a range may end with the image" {
  code = assemble("load=1 drop jump=0")
  expect Marks { entries: [3, 0, 3], kept: [Range { start: 2, end: 6 }] }.to_indexes(code)
    == Marks { entries: [2, 0, 2], kept: [Range { start: 1, end: 3 }] }
  expect Marks { entries: [0, each(1, 4, 6, 7)] }.to_indexes(code) fails :entry(_)

  for (start, end) in [(1, 2), (0, 1), (4, 5), (3, 7), (6, 7)] {
    expect Marks { kept: [Range { start, end }] }.to_indexes(code) fails :kept(_)
  }
}
