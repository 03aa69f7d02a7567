// Carries out each command, and chooses its exit code.
import cli
import io
import system
import ./cutter
import ./disk { Clash, Destinations }
import ./dropping { Unreachable }
import ./image
import ./instructions { format_address }
import ./malformed { Malformed }
import ./marks { Addresses, Marks, Misplaced, to_indexes }
import ./options { Command, Options, RunOptions, SampleOptions }
import ./report
import ./sample
import ./shrink { Shrunk }
import ./stacks

const exit_fell_short: u8 = 1
const exit_bad_argument: u8 = 2
const exit_malformed: u8 = 3

fn main() -> u8 {
  options = cli.read<Options>("shrinker") catch e { return cli.report(e) }
  perform(options.command) catch e {
    match e {
      io.Error(reason) => complain(exit_bad_argument, "{reason}")
      Misplaced(:entry(address)) => refuse_address("--entry", address)
      Misplaced(:kept(address)) => refuse_address("--keep", address)
      Malformed(reason) => complain(exit_malformed, "malformed bytecode: {reason}")
    }
  }
}

fn perform(command: Command) -> u8 {
  match command {
    :shrink(file, output, options) => {
      marks = options.marks()
      shrink_file(file.path(), output.path(), options.map?.path(), marks, options.unreachable())
    }
    :sample(output, options) => write_sample(output.path(), options)
    :run(file, inputs, options) => simulate_cutter(file.path(), inputs, options)
  }
}

fn shrink_file(
  file: Path,
  output: Path,
  map: Path?,
  marks: Marks<Addresses>,
  unreachable: Unreachable,
) -> u8 {
  // All that's ever saved is what shrinking made of the file's bytes, and where it was asked for.
  // So nothing is written for a malformed image, or for a result that failed its audit.
  claim never uses files except [files.read, Destinations.save]
  claim Destinations.save.calls.size <= 1
  claim before Destinations.save(places, saved) {
    places.output == output and places.map == map and is_shrunken_file(saved, file, marks)
  }

  // It reports on just what it has saved, with the size that it read.
  claim after Destinations.save(_, saved) returned _ { report.report(shrunk: saved) returned _ }
  claim before report.report(size, described) {
    Destinations.save(shrunk: described) returned _
      and any io.read(_, _) returned bytes { size == bytes.size }
  }

  // Unless it meets an error, it gives 0 exactly when it has saved an image that fits. So a build
  // script can go by the exit code, and burn the file into the ROM.
  claim if succeeds {
    (result == 0) == any Destinations.save(_, saved) returned _ { saved.image.size <= 8 * 1024 }
  }

  destinations = disk.check_names(file, output, map) catch Clash(clash) {
    return complain(exit_bad_argument, clash.message)
  }

  original = disk.read_image(file)
  shrunk = shrink.shrink(original, marks, unreachable)
  destinations.save(shrunk)
  io.write_stdout(report.report(original.size, shrunk))
  if report.fit(shrunk.image.size) is :spare(_) { 0 } else { exit_fell_short }
}

// Shrinking made it, with those marks, of bytes that were read from the file.
spec fn is_shrunken_file(shrunk: Shrunk, file: Path, marks: Marks<Addresses>) -> Bool {
  any io.read(from, _) returned bytes {
    from == file
      and shrink.shrink(original: bytes) returned shrunk
      and shrunk.moves.before == marks
      and shrunk.stands_in_for(bytes)
  }
}

fn write_sample(output: Path, options: SampleOptions) -> u8 {
  // It only writes by way of the save that's proved to spare a file without --force.
  claim never uses files except [files.read, disk.save_sample]
  claim before disk.save_sample(_, _, force) { force == options.force }

  bytes = image.encode(sample.firmware(options.seed, options.styles))
  if not disk.save_sample(output, bytes, options.force) {
    return complain(exit_bad_argument, "{io.error(output, :exists)}, and --force replaces it")
  }

  pieces = sample.piece_count(options.styles)
  io.write_stdout("Wrote {bytes.size.with_commas()} bytes, which cut pieces 1 to {pieces}.\n")
  0
}

fn simulate_cutter(file: Path, inputs: [i16], options: RunOptions) -> u8 {
  bytes = disk.read_image(file)
  code = image.decode(bytes)
  marks = to_indexes(Marks { entries: [options.start.value] }, code) catch _ {
    return refuse_address("--start", options.start.value)
  }

  _ = stacks.analyze(code, marks.entries)
  outcome = cutter.run(bytes, inputs, options.max_steps, u16(options.start.value))
  io.with_stdout(add => for movement in outcome.movements { add("{movement}\n") })
  if outcome.stop is :halted { 0 } else { complain(exit_fell_short, outcome.stop.message) }
}

fn refuse_address(option: Str, address: Int) -> u8 {
  complain(
    exit_bad_argument,
    "{option}: {format_address(address)} isn't the start of an instruction",
  )
}

fn complain(exit_code: u8, message: Str) -> u8 {
  io.report(exit_code, "shrinker: {system.unquoted_line(message)}")
}
