import unicode
import ./shrink { Round }
import ./stacks { Effect }

fn plain_table_of(added: [Subroutine]) -> Text {
  var rows: List<List<Text>> = [["Subroutine", "Takes", "Leaves", "Run bytes", "Copies", "Saved"]]
  for subroutine in added {
    Subroutine { round, address, effect } = subroutine
    rows.push([
      "0x{address.hex(4)}",
      "{effect.takes}",
      if effect.leaves is some(count) { "{count}" } else { "-" },
      round.run_size.with_commas(),
      round.copies.with_commas(),
      round.saving.with_commas(),
    ])
  }

  unicode.format_table(rows, [:left, :right, :right, :right, :right, :right])
}

test "the table is laid out as the library would lay it out" (drawn: List<([u16; 4], u8, u8?)>) {
  added = drawn.map(((numbers, takes, leaves)) => Subroutine {
    round: Round { run_size: numbers[0], copies: numbers[1], saving: numbers[2] },
    address: numbers[3],
    effect: Effect { takes, leaves: leaves.map(count => Int(count)) },
  })

  expect table_of(added) == plain_table_of(added)
}
