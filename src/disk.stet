// Reads and saves the files that the command line names. No other module touches files.
import file_changes { Writer, save_by_writer }
import file_details
import io
import ./instructions { max_image_size }
import ./malformed { Malformed }
import ./map { map_of }
import ./shrink { Shrunk }

pub fn read_image(file: Path) -> List<u8> {
  io.read(file, max_bytes: max_image_size) catch io.Error { reason: :too_large, .. } {
    fail Malformed { address: max_image_size, problem: :too_large }
  }
}

// A name that `shrink` was given, and what it leads to.
//
// A folder is compared with the other names as it's written, and isn't refused until the save, so
// that the input's own faults come first.
type Place { path: Path, found: Found }

type Found = nothing | folder | file_or_device

fn Place.new(path: Path) -> Place {
  claim if succeeds { result.path == path }

  stat = io.stat(path) else return Place { path, found: :nothing }
  Place { path, found: if stat.kind is :folder { :folder } else { :file_or_device } }
}

// The name that a save would really write. This fails for a link that a save wouldn't follow.
fn Place.target(self) -> Path {
  if @found is :folder { @path } else { file_details.resolve_link(@path) }
}

// A save only says that it's a folder if that's written as a bare name, and not as `build/`.
fn Place.for_saving(path: Path) -> Place {
  claim if succeeds { result.path == path }

  place = Place(path)
  if place.found is :folder { fail io.error(path, :is_folder) }
  place
}

// Whether a writer refused the name because it can only be written directly. A look alone can't
// tell: /dev/stdout is such a name even if it leads to a file, and a pipe outside /dev isn't.
fn Place.is_device(self, refusal: io.Error) -> Bool {
  @found is :file_or_device and refusal.reason is :invalid
}

pub table Clash   | message: Str {
  output_is_input | "the output would replace the original"
  map_is_input    | "--map would replace the original"
  map_is_output   | "--map names the output"
}

// Where `shrink` saves. Only `check_names` makes one, so neither is the input, or the other.
pub type Destinations { pub readonly output: Path, pub readonly map: Path? }

pub fn check_names(input: Path, output: Path, map: Path?) -> Destinations fails Clash | io.Error {
  claim if succeeds { result.output == output and result.map == map }

  if io.is_same_file(input, output) { fail Clash.output_is_input }
  if map is some(path) {
    target = Place(path).target()
    if is_same_target(target, Place(input).target()) { fail Clash.map_is_input }
    if is_same_target(target, Place(output).target()) { fail Clash.map_is_output }
  }

  Destinations { output, map }
}

// Whether two names are one file, or would be once it's saved. Only a file that exists can be
// compared as such, and `is_within` doesn't follow a link that leads nowhere, though a save does.
fn is_same_target(a: Path, b: Path) -> Bool {
  io.is_same_file(a, b) or (io.is_within(a, b) and io.is_within(b, a))
}

pub fn Destinations.save(self, shrunk: Shrunk) {
  // All that's ever written is the image, to the output, and its map, to the map's file.
  claim never uses files except [files.read, io.save, save_by_writer, Writer.add, Writer.sync]
  claim before io.save(path, saved) {
    (path == @output and saved == shrunk.image)
      or (@map == path
        and any map_of(traced) returned text { traced == shrunk and saved == text.bytes })
  }

  claim before save_by_writer(path, _) { path == @output }
  claim before Writer.add(_, saved) { saved == shrunk.image }
  claim Writer.add.calls.size <= 1 and save_by_writer.calls.size <= 1
  claim Writer.add returned _ or not (save_by_writer returned _)

  // Unless it fails, the image has been saved.
  claim if succeeds {
    save_by_writer returned _
      or any io.save(path, saved) returned _ { path == @output and saved == shrunk.image }
  }

  output = Place.for_saving(@output)
  match @map {
    none => io.save(output.path, shrunk.image)
    some(path) => save_with_map(output, shrunk.image, Place.for_saving(path), map_of(shrunk))
  }
}

// Sets a failure to write the two files apart from a writer's refusal of the output's name.
type Unwritten { cause: io.Error }

// The image is written out before the map is saved, and takes the output's name after. So if either
// can't be written, both files stay as they were, and an old map still fits its image.
fn save_with_map(output: Place, bytes: [u8], map: Place, text: Str) {
  save_by_writer(output.path, (edit writer) => {
    {
      writer.add(bytes)
      writer.sync()
      io.save(map.path, text)
    } catch cause {
      fail Unwritten { cause }
    }
  }) catch e {
    match e {
      Unwritten(failure) => fail failure.cause
      io.Error(refusal) if not output.is_device(refusal) => fail refusal
      io.Error(_) => {
        // A device can't be tried without writing to it, so it comes after the map.
        io.save(map.path, text)
        io.save(output.path, bytes)
      }
    }
  }
}

// Returns false, and writes nothing, if `output` is a file or a link to one, and `force` is false.
pub fn save_sample(output: Path, bytes: [u8], force: Bool) -> Bool {
  // Without `force`, the only write that could replace anything comes after a look that found the
  // name taken by something other than a file.
  claim never uses files except [files.read, io.save, io.save_new]
  claim before io.save(path, _) {
    force or (io.exists(path) returned true and leads_to_a_file(path) returned false)
  }

  if not force {
    if not io.exists(output) {
      // Another program may take the name meanwhile.
      io.save_new(output, bytes) catch io.Error { reason: :exists, .. } { return false }
      return true
    }

    // A folder, a pipe, a device or a link that leads nowhere is left for the save to write or
    // refuse.
    if leads_to_a_file(output) { return false }
  }

  io.save(output, bytes)
  true
}

fn leads_to_a_file(path: Path) -> Bool {
  claim if succeeds {
    result == any io.stat(seen) returned found { seen == path and found?.kind == :file }
  }

  // Links that go round in a circle are invalid.
  found = io.stat(path) catch io.Error { reason: :invalid, .. } { return false }
  found?.kind == :file
}
