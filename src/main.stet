// The command line. This is the only module that touches files.
import cli
import file_changes { Writer, save_by_writer }
import file_details
import io
import system
import ./cutter
import ./image
import ./instructions { max_image_size }
import ./machine
import ./malformed { Malformed }
import ./map { map_of }
import ./marks { Address, Marks, Misplaced, Range }
import ./report
import ./sample
import ./shrink
import ./stacks

// Shrinks a pattern cutter's firmware to fit its ROM.
data Options { command: Command }

type Command =
  | shrink(image: cli.File, output: cli.File, ShrinkOptions)  // move repeated runs into subroutines
  | sample(output: cli.File, SampleOptions)                   // write repetitive sample firmware
  // print a simulated cutter's blade movements
  | run(image: cli.File, inputs: List<i16>, RunOptions)

data ShrinkOptions {
  entries: List<Address>,  // the cutter may also start there
  kept: List<Range>,  // keep the timing of the code from START up to END, and of all that it calls
  map: cli.File?,  // write each instruction's old and new address there
  drop_unreachable: Bool,  // drop the code that no entry reaches, unless it's kept
}

data SampleOptions {
  seed: u64 = 1,                                  // chooses the measurements
  styles: sample.Styles = sample.default_styles,  // garment styles, of about 2 KB each
  force: Bool,                                    // replace the output if it's an existing file
}

data RunOptions {
  max_steps: Size = 10_000_000,           // give up after this many instructions
  start: Address = Address { value: 0 },  // where the cutter starts
}

Options is cli.Cli { command as "COMMAND" }

ShrinkOptions is cli.Cli {
  entries as "--entry ADDRESS",
  kept as "--keep START-END",
  map as "--map FILE",
  drop_unreachable as "--drop-unreachable"
}

SampleOptions is cli.Cli {
  seed as "--seed N", styles as "--styles N", force as "--force"
}

RunOptions is cli.Cli { max_steps as "--max-steps N", start as "--start ADDRESS" }

const exit_fell_short: u8 = 1
const exit_bad_argument: u8 = 2
const exit_malformed: u8 = 3

fn main() -> u8 {
  options = cli.read<Options>("shrinker") catch e { return cli.report(e) }
  perform(options.command) catch e {
    match e {
      io.Error(reason) => complain(exit_bad_argument, "{reason}")
      Misplaced(:entry(address)) => refuse_address("--entry", address)
      Misplaced(:kept(address)) => refuse_address("--keep", address)
      Malformed(reason) => complain(exit_malformed, "malformed bytecode: {reason}")
    }
  }
}

fn perform(command: Command) -> u8 {
  match command {
    :shrink(file, output, options) => {
      marks = Marks { entries: options.entries.map(entry => entry.value), kept: options.kept }
      shrink_file(file.path(), output.path(), options.map?.path(), marks, options.drop_unreachable)
    }
    :sample(output, options) => write_sample(output.path(), options)
    :run(file, inputs, options) => simulate_cutter(file.path(), inputs, options)
  }
}

fn shrink_file(file: Path, output: Path, map: Path?, marks: Marks, drops_unreachable: Bool) -> u8 {
  // All that's ever written is the image that shrinking made of the file's bytes, to `output`, and
  // its map. So nothing is written for a malformed image, or for a result that failed its audit.
  claim never uses files except [files.read, io.save, save_by_writer, Writer.add, Writer.sync]
  claim before io.save(path, saved) {
    any io.read(from, _) returned bytes {
      from == file and any shrink.shrink(given, _) returned made {
        given == bytes
          and made.moves.before == marks
          and made.stands_in_for(bytes)
          and ((path == output and saved == made.image)
            or (map == path
              and any map_of(traced) returned text { traced == made and saved == text.bytes }))
      }
    }
  }

  // A save by a writer keeps to the same rule: it's of that image, once, and to `output`.
  claim before save_by_writer(path, _) { path == output }
  claim Writer.add.calls.size <= 1 and save_by_writer.calls.size <= 1
  claim Writer.add returned _ or not (save_by_writer returned _)
  claim before Writer.add(_, saved) {
    any io.read(from, _) returned bytes {
      from == file and any shrink.shrink(given, _) returned made {
        given == bytes
          and made.moves.before == marks
          and made.stands_in_for(bytes)
          and saved == made.image
      }
    }
  }

  // The report is asked for with the size that was read, and the image that was saved.
  claim before report.report(size, described) {
    (any io.read(_, _) returned bytes { size == bytes.size }) and has_saved(output, described.image)
  }

  // Unless it meets an error, it gives 0 exactly when it has saved an image that fits. So a build
  // script can go by the exit code, and burn the file into the ROM.
  claim if succeeds {
    (result == 0) == any shrink.shrink(_, _) returned made {
      made.image.size <= 8 * 1024 and has_saved(output, made.image)
    }
  }

  // And exactly when it has reported on one that fits.
  claim if succeeds {
    (result == 0) == any report.report(_, described) returned _ { described.image.size <= 8 * 1024 }
  }

  if io.is_same_file(file, output) {
    return complain(exit_bad_argument, "the output would replace the original")
  }

  if map is some(path) {
    if is_same_place(path, file) {
      return complain(exit_bad_argument, "--map would replace the original")
    }

    if is_same_place(path, output) { return complain(exit_bad_argument, "--map names the output") }
  }

  original = read_image(file)
  shrunk = shrink.shrink(original, marks, drops_unreachable)

  // A save only says that it's a folder if that's written as a bare name, and not as `build/`.
  if is_folder(output) { fail io.error(output, :is_folder) }
  if map is some(path) and is_folder(path) { fail io.error(path, :is_folder) }

  match map {
    none => io.save(output, shrunk.image)
    some(path) => save_with_map(output, shrunk.image, path, map_of(shrunk))
  }

  io.write_stdout(report.report(original.size, shrunk))
  if report.fit(shrunk.image.size) is :spare(_) { 0 } else { exit_fell_short }
}

// A writer's path is left to the claim that it's always the output.
spec fn has_saved(output: Path, bytes: [u8]) -> Bool {
  (any io.save(path, saved) returned _ { path == output and saved == bytes })
    or (save_by_writer returned _ and any Writer.add(_, saved) returned _ { saved == bytes })
}

fn is_folder(path: Path) -> Bool { io.stat(path)?.kind == :folder }

// The image is written out before the map is saved, and takes the output's name after. So if either
// can't be written, both files stay as they were, and an old map still fits its image.
fn save_with_map(output: Path, bytes: [u8], map: Path, text: Str) {
  var has_begun = false
  save_by_writer(output, (edit writer) => {
    has_begun = true
    writer.add(bytes)
    writer.sync()
    io.save(map, text)
  }) catch e {
    if has_begun or e.reason is not :invalid or io.stat(output) is none { fail e }

    // The name leads to something, and that's no folder. A device can only be written directly.
    io.save(map, text)
    io.save(output, bytes)
  }
}

// Whether two names are one file, or would be once it's saved. Only a file that exists can be
// compared as such, and `is_within` doesn't follow a link that leads nowhere, though a save does.
fn is_same_place(first: Path, second: Path) -> Bool {
  (a, b) = (place_of(first), place_of(second))
  io.is_same_file(a, b) or (io.is_within(a, b) and io.is_within(b, a))
}

// A link that a save wouldn't follow is denied, but one to a folder is left to be refused as that.
fn place_of(path: Path) -> Path {
  if is_folder(path) { path } else { file_details.resolve_link(path) }
}

fn write_sample(output: Path, options: SampleOptions) -> u8 {
  // Without --force, the only write that could replace anything comes after a look that found the
  // name taken by something other than a file.
  claim never uses files except [files.read, io.save, io.save_new]
  claim before io.save(path, _) {
    options.force or (io.exists(path) returned true and leads_to_a_file(path) returned false)
  }

  bytes = image.encode(sample.firmware(options.seed, options.styles))
  if options.force {
    io.save(output, bytes)
  } else if not save_unless_a_file(output, bytes) {
    return complain(exit_bad_argument, "{io.error(output, :exists)}, and --force replaces it")
  }

  pieces = sample.piece_count(options.styles)
  io.write_stdout("Wrote {bytes.size.with_commas()} bytes, which cut pieces 1 to {pieces}.\n")
  0
}

// Returns false, and writes nothing, if `output` is a file or a link to one.
fn save_unless_a_file(output: Path, bytes: [u8]) -> Bool {
  if not io.exists(output) {
    // Another program may take the name meanwhile.
    io.save_new(output, bytes) catch io.Error { reason: :exists, .. } { return false }
    return true
  }

  if leads_to_a_file(output) { return false }

  // It's a folder, a pipe, a device or a link that leads nowhere, which a save writes or refuses.
  io.save(output, bytes)
  true
}

fn leads_to_a_file(path: Path) -> Bool {
  claim if succeeds {
    result == any io.stat(seen) returned found { seen == path and found?.kind == :file }
  }

  // Links that go round in a circle are invalid.
  found = io.stat(path) catch io.Error { reason: :invalid, .. } { return false }
  found?.kind == :file
}

fn simulate_cutter(file: Path, inputs: [i16], options: RunOptions) -> u8 {
  bytes = read_image(file)
  code = image.decode(bytes)
  marks = Marks { entries: [options.start.value] }.to_indexes(code) catch _ {
    return refuse_address("--start", options.start)
  }

  _ = stacks.analyze(code, marks.entries)
  outcome = cutter.run(bytes, inputs, options.max_steps, u16(options.start.value))
  io.with_stdout(add => for movement in outcome.movements { add("{movement}\n") })
  if outcome.stop is :halted { 0 } else { complain(exit_fell_short, outcome.stop.message) }
}

fn read_image(file: Path) -> List<u8> {
  io.read(file, max_bytes: max_image_size) catch io.Error { reason: :too_large, .. } {
    fail Malformed { address: max_image_size, problem: :too_large }
  }
}

fn refuse_address(option: Str, address: Address) -> u8 {
  complain(exit_bad_argument, "{option}: {address} isn't the start of an instruction")
}

fn complain(exit_code: u8, message: Str) -> u8 {
  io.report(exit_code, "shrinker: {system.unquoted_line(message)}")
}
