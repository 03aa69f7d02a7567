// Which run each round of `shrink` outlines.
import server/scenarios { CommandResult, read_file_bytes, run_command }
import ../main { cut, default_sample_written, expect_shrunk, with_tool }
import ../testing/reports { Report, Row }

// This has as many bytes as `cut`.
const scale = "push_byte=1 add push_byte=2 multiply push_byte=3"

test "of runs that save the same, the one with the most bytes wins" with scenarios {
  short = "push_byte=5 push_byte=6 move lower"
  long = "push_byte=9 push_word=300 move raise push_byte=7"
  report = Report {
    rows: [
      Row { at: 0x14, takes: 0, leaves: 1, run_bytes: 9, copies: 2, saved: 2 },
      Row { at: 0x1e, takes: 0, leaves: 0, run_bytes: 6, copies: 3, saved: 2 },
    ],
    depth_after: 1,
  }

  with_tool(() => {
    expect_shrunk(
      "{short} raise {short} input {short} {long} add {long} move halt",
      "call=s raise call=s input call=s call=l add call=l move halt l: {long} ret s: {short} ret",
      report,
    )
  })
}

test "of runs with the same saving and bytes, the one that starts first wins" with scenarios {
  report = Report {
    rows: [
      Row { at: 0x11, takes: 0, leaves: 0, run_bytes: 8, copies: 2, saved: 1 },
      Row { at: 0x1a, takes: 1, leaves: 2, run_bytes: 8, copies: 2, saved: 1 },
    ],
    depth_after: 1,
  }

  with_tool(() => {
    expect_shrunk(
      "input {cut} {scale} move input {scale} subtract {cut} halt",
      "input call=c call=s move input call=s subtract call=c halt c: {cut} ret s: {scale} ret",
      report,
    )
  })
}

test "in a tie, a copy that's left in place doesn't count as the first" with scenarios {
  entered = "input input jump_if_zero=x " + cut.replace("move", "move x:")
  report = Report {
    rows: [
      Row { at: 0x1d, takes: 1, leaves: 2, run_bytes: 8, copies: 2, saved: 1 },
      Row { at: 0x26, takes: 0, leaves: 0, run_bytes: 8, copies: 2, saved: 1 },
    ],
    depth_after: 1,
  }

  with_tool(() => {
    expect_shrunk(
      "{entered} {scale} move {cut} input {cut} negate {scale} halt",
      "{entered} call=s move call=c input call=c negate call=s halt s: {scale} ret c: {cut} ret",
      report,
    )
  })
}

test "in a tie, a run that has moved to a subroutine counts where it now stands" with scenarios {
  middle = "push_word=300 store=9"
  report = Report {
    rows: [
      Row { at: 0x10, takes: 0, leaves: 0, run_bytes: 21, copies: 2, saved: 14 },
      Row { at: 0x1c, takes: 1, leaves: 2, run_bytes: 8, copies: 2, saved: 1 },
      Row { at: 0x25, takes: 0, leaves: 0, run_bytes: 8, copies: 2, saved: 1 },
    ],
    depth_after: 2,
  }

  with_tool(() => {
    expect_shrunk(
      "{cut} {middle} {cut} input {cut} {middle} {cut} {scale} move input {scale} halt",
      "call=t input call=t call=s move input call=s halt "
        + "t: call=c {middle} call=c ret s: {scale} ret c: {cut} ret",
      report,
    )
  })
}

test "a copy that ends the image is outlined" with scenarios {
  ending = "push_byte=20 push_byte=30 move raise call=f"
  report = Report {
    rows: [Row { at: 0x0e, takes: 0, leaves: none, run_bytes: 9, copies: 2, saved: 2 }],
    depth_before: 1,
    depth_after: 2,
  }

  with_tool(() => {
    expect_shrunk(
      "jump=m f: halt m: input jump_if_zero=x {ending} x: {ending}",
      "jump=m f: halt m: input jump_if_zero=x call=e x: call=e e: {ending} ret",
      report,
    )
  })
}

// `top` labels the loop's body, so each copy needs its own.
fn counted_loop(top: Str) -> Text {
  "push_byte=2 stash {top}: peek dup move count_down={top} unstash drop"
}

test "a whole counted loop is outlined, and still counts" with scenarios {
  report = Report {
    rows: [Row { at: 0x09, takes: 0, leaves: 0, run_bytes: 11, copies: 2, saved: 4 }],
    depth_before: 1,
    depth_after: 2,
  }

  with_tool(() => {
    expect_shrunk(
      "lower {counted_loop("a")} raise {counted_loop("b")} halt",
      "lower call=l raise call=l halt l: {counted_loop("a")} ret",
      report,
    )
    expect run_command("run out.bin")
      == CommandResult { stdout: "lower\nmove 2 2\nmove 1 1\nraise\nmove 2 2\nmove 1 1\n" }
  })
}

test "the default sample has just these subroutines, with its ties in order" with scenarios {
  with_tool(() => {
    expect run_command("sample real.bin") == CommandResult { stdout: default_sample_written }
    expect run_command("shrink real.bin small.bin")
      == CommandResult { stdout: default_sample_report }
    expect read_file_bytes("small.bin")?.size == 3255
  })
}

const default_sample_report = """
  Subroutine  Takes  Leaves  Run bytes  Copies  Saved
  0x0885          2       0         16     324  4,195
  0x088c          0       0         19      48    748
  0x0896          1       0          8      72    351
  0x089d          2       0         14      30    315
  0x08ac          1       1         58       6    271
  0x08cb          1       1         47       6    216
  0x08e6          1       0         42       6    191
  0x08fd          2       1         99       3    188
  0x0928          1       0         40       6    181
  0x0938          2       1          9      30    170
  0x0942          1       1         76       3    142
  0x096a          2       0         32       6    141
  0x0980          2       0         16      12    139
  0x0991          0       0         11      16    116
  0x099d          1       1          5      61    116
  0x09a3          1       0          6      36    101
  0x09aa          2       1         19       7     92
  0x09ba          3       0         10      14     87
  0x09c5          1       0         20       6     81
  0x09da          2       0         40       3     70
  0x09f1          0       0         11      10     68
  0x09fd          0       1          5      37     68
  0x0a03          1       1          9      12     62
  0x0a0d          2       1          8      14     61
  0x0a16          2       1         67       2     60
  0x0a41          1       1         64       2     57
  0x0a69          1       0         13       6     46
  0x0a73          1       1         10       7     38
  0x0a7d          2       1          5      22     38
  0x0a83          1       0         11       6     36
  0x0a8f          2       1          8       9     36
  0x0a98          3       0         10       6     31
  0x0aa3          2       1          6      12     29
  0x0aaa          2       0          7       8     24
  0x0ab2          1       0         30       2     23
  0x0acc          1       1          8       6     21
  0x0ad5          2       1          8       6     21
  0x0ade          1       1          8       6     21
  0x0ae7          2       1          8       6     21
  0x0af0          1       1          8       6     21
  0x0af9          2       1          8       6     21
  0x0b02          2       1         11       4     20
  0x0b0e          1       0         24       2     17
  0x0b21          1       0         24       2     17
  0x0b34          0       1          7       6     16
  0x0b3c          1       0          7       6     16
  0x0b44          2       2         12       3     14
  0x0b51          1       1          6       7     14
  0x0b58          2       1         20       2     13
  0x0b6b          0       1          7       5     12
  0x0b73          1       0          6       6     11
  0x0b7a          2       1          6       6     11
  0x0b81          1       0          6       6     11
  0x0b88          3       0          6       6     11
  0x0b8f          0       0         17       2     10
  0x0ba1          0       0         17       2     10
  0x0bb3          0       0         17       2     10
  0x0bc5          0       0         17       2     10
  0x0bd7          0       0         17       2     10
  0x0be9          0       0         17       2     10
  0x0bfb          2       1         10       3     10
  0x0c06          3       0          6       5      8
  0x0c0d          1       0         14       2      7
  0x0c1c          1       0          4      12      7
  0x0c21          1       0         13       2      6
  0x0c2f          2       0         13       2      6
  0x0c3d          1       2          5       6      6
  0x0c43          1       1         12       2      5
  0x0c50          2       1          6       4      5
  0x0c57          1       1          7       3      4
  0x0c5f          2       1          9       2      2
  0x0c69          2       0          9       2      2
  0x0c73          0       2          9       2      2
  0x0c7d          1       0          9       2      2
  0x0c87          1       1          6       3      2
  0x0c8e          1       2          6       3      2
  0x0c95          1       1          6       3      2
  0x0c9c          2       2          6       3      2
  0x0ca3          1       2          5       4      2
  0x0ca9          1       1          4       7      2
  0x0cae          0       2          8       2      1

  Original:      12,297 bytes
  Shrunken:      3,255 bytes
  Saved:         9,042 bytes (73%), with 81 subroutines
  Return stack:  6 of 8 places at the deepest, and 3 before

  The image fits the 8,192-byte ROM, with 4,937 bytes to spare.

  """
