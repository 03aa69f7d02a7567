// Runs the real main on a simulated machine. The tests in command_tests/ do so with these helpers,
// and have a file for each subject.
import server/scenarios { CommandResult, read_file_bytes, run_command, write_file }
import ./testing/assembler { assemble }
import ./testing/reports { Report }

pub fn with_tool(scene: fn()) { scenarios.run(main, autostart: false, scene) }

pub fn write_code(name: Str, text: Str) { write_file(name, image.encode(assemble(text))) }

pub const default_sample_written = "Wrote 12,297 bytes, which cut pieces 1 to 36.\n"

pub const repetitive =
  "input input " + "push_word=1 add push_word=2 add move input dup ".repeat(3) + "halt"

// This has eight bytes, so two copies save one.
pub const cut = "push_byte=20 push_byte=30 move lower raise lower"

// Shrinks the code `before` from in.bin to out.bin, and expects the code `after` and all of the
// report.
pub fn expect_shrunk(before: Str, after: Str, report: Report, options: Str = "") {
  (original, shrunk) = (image.encode(assemble(before)), image.encode(assemble(after)))
  write_file("in.bin", original)
  expect run_command("shrink in.bin out.bin {options}")
    == CommandResult { stdout: report.for_sizes(original.size, shrunk.size) }
  expect read_file_bytes("out.bin") == shrunk
}

// Shrinks in.bin to out.bin, expects a refusal that writes nothing, and returns its message.
pub fn refusal(exit_code: Int, options: Str = "") -> Text {
  original = read_file_bytes("in.bin")
  result = run_command("shrink in.bin out.bin {options}")
  expect result.exit_code == exit_code and result.stdout == ""
  expect read_file_bytes("in.bin") == original and read_file_bytes("out.bin") is none
  expect read_file_bytes("out.map") is none
  result.stderr
}

test "shrink writes the image, and reports what it saved" with scenarios {
  with_tool(() => {
    write_code("big", repetitive)
    stdout = """
      Subroutine  Takes  Leaves  Run bytes  Copies  Saved
      0x000c          2       2         11       3     12

      Original:      36 bytes
      Shrunken:      24 bytes
      Saved:         12 bytes (33%), with 1 subroutine
      Return stack:  1 of 8 places at the deepest, and 0 before

      The image fits the 8,192-byte ROM, with 8,168 bytes to spare.

      """
    expect run_command("shrink big small") == CommandResult { stdout }
    expect read_file_bytes("small")?.size == 24
    expect run_command("run small 1 2 3 4 5") == run_command("run big 1 2 3 4 5")
  })
}
