// Finds the run whose outlining saves most, then the longest, then the first, round after round.
//
// The repeats are indexed once. After that, a part of the index that a round has disturbed is only
// mended when it might hold the winner.
import sorted/numbers
import ./flow { which_are_kept }
import ./groups { Groups }
import ./instructions { Instruction }
import ./leads { Lead, Leads, Merit, worthless }
import ./marks { Indexes, Marks, Slots }
import ./repeats { Repeats }
import ./safety { Safety }
import ./stacks { Stacks, analyze }
import ./suffixes { Suffix, start_of }
import ./tape { Choice, Tape, are_apart, saving }

pub type Search {
  tape: Tape,
  safety: Safety,
  index: Groups,
  repeats: Repeats,
  leads: Leads,
  first_added_slot: Int,
  marked_slots: Marks<Slots>,
}

pub fn Search.new(
  take code: List<Instruction>,
  take stacks: Stacks,
  marks: Marks<Indexes>,
) -> Search {
  first_added = code.size
  resume(code, stacks, marks, first_added)
}

// The instructions from `first_added` on are subroutines that earlier rounds added.
fn resume(
  take code: List<Instruction>,
  take stacks: Stacks,
  marks: Marks<Indexes>,
  first_added: Size,
) -> Search {
  var (tape, safety) = survey(code, stacks, marks, first_added)
  _ = safety.pin_crowded(edit tape)
  index = Groups(edit tape)
  var repeats = Repeats(), leads = Leads()
  repeats.scan_mended(tape, safety, index, edit leads)

  // Each instruction starts in the slot of its own index.
  Search {
    first_added_slot: first_added,
    marked_slots: marks.moved(slot => slot),
    tape,
    safety,
    index,
    repeats,
    leads,
  }
}

// The code and its analysis are freed here, so that the index can have their memory.
fn survey(
  take code: List<Instruction>,
  take stacks: Stacks,
  marks: Marks<Indexes>,
  first_added: Size,
) -> (Tape, Safety) {
  kept = which_are_kept(code, stacks, marks.kept, first_added)
  tape = Tape(code, index => stacks.is_reachable(index) and not kept.has(index))
  (tape, Safety(code, stacks, marks.entries))
}

pub fn Search.code(self) -> List<Instruction> { @tape.code() }

// The instructions from this index on are the added subroutines.
pub fn Search.first_added(self) -> Size { @tape.length_of(0, @first_added_slot) }

// A call takes its copy's first slot, so an entry there has moved to the call.
pub fn Search.marks(self) -> Marks<Indexes> {
  @marked_slots.moved(slot => @tape.length_of(0, slot))
}

pub fn Search.run_size(self, choice: Choice) -> Int {
  @tape.size_of(choice.starts[0], choice.starts[0] + choice.width)
}

// Returns none if no safe run saves anything.
pub simd fn Search.best_run(edit self) -> Choice? {
  // No two copies overlap, each is one that the safety rules allow, and the saving is the true one.
  claim if result is some(choice) {
    are_apart(choice.starts, choice.width)
      and (every start in choice.starts { @safety.narrow(start, choice.width) == choice.width })
      and if @tape.is_sound() { choice.saving == @tape.saving_by(choice) }
  }

  lead = try @best_lead()
  starts = usable_starts(@safety, sorted_starts(@index.suffixes, lead), lead.width)
  size = @tape.size_of(starts[0], starts[0] + lead.width)
  Choice { width: lead.width, saving: saving(starts.size, size), starts }
}

fn Search.best_lead(edit self) -> Lead? {
  loop {
    match @leads.judge(@index.is_stale, each => examine(@tape, @safety, @index.suffixes, each)) {
      :nothing_saves => return none
      :won(lead) => return lead
      :stale(group) => @mend(group)
    }
  }
}

fn Search.mend(edit self, group: u16) {
  @index.mend(@tape, group)
  @repeats.scan_mended(@tape, @safety, @index, edit @leads)
}

pub simd fn Search.outline(edit self, choice: Choice) {
  is_open_ended = @tape.movable_op(@tape.width() - 1) is not none
  var altered = @tape.outline(choice)

  // A repeat might now run on from the last instruction into the subroutine, which the index can't
  // follow. That's only so in the first round, since the code then ends with a return.
  if is_open_ended { return @start_over() }

  @safety.add_subroutine(@tape, choice)
  pinned = @safety.pin_crowded(edit @tape)
  if not pinned.is_empty() {
    altered.append(pinned)
    numbers.sort_u32s(edit altered)
  }

  @index.note_outlining(@tape, choice, altered)
}

// Lays the code out and indexes it afresh.
fn Search.start_over(edit self) {
  (code, first_added, marks) = (@code(), @first_added(), @marks())
  stacks = analyze(code, marks.entries) catch e { panic("outlining broke the code: {e}") }
  self = resume(code, stacks, marks, first_added)
}

// Returns the merit and the width of the lead's best run. The widest may be unsafe, or overlap
// itself, where a narrower one isn't. So this tries each width that could still be the best.
simd fn examine(tape: Tape, safety: Safety, suffixes: [Suffix], lead: Lead) -> (Merit, u16) {
  starts = sorted_starts(suffixes, lead)
  first = Int(starts[0])
  var best = worthless, best_width: u16 = 0, widest = Int(lead.width)
  while tape.used_before(first + widest + 1) is some(end) and end > first + lead.parent_width {
    // A narrower run has fewer bytes, so it loses a tie.
    (width, size) = (end - first, tape.size_of(first, end))
    if saving(starts.size, size) <= best.saving { break }

    var picker = Picker(width), copies = 0, first_taken: u32 = 0
    for start in starts {
      if not picker.takes(safety, start) { continue }
      if copies == 0 { first_taken = start }
      copies += 1
    }

    if saving(copies, size) > best.saving {
      best = Merit { saving: i32(saving(copies, size)), size: u16(size), start: first_taken }
      best_width = u16(width)
    }

    widest = picker.widest_better
  }

  (best, best_width)
}

fn sorted_starts(suffixes: [Suffix], lead: Lead) -> List<u32> {
  claim result.is_sorted()
  claim every rank in lead.first..lead.first + lead.count { result.has(start_of(suffixes[rank])) }

  var starts = suffixes[lead.first..lead.first + lead.count].map(each => start_of(each))
  numbers.sort_u32s(edit starts)
  starts
}

// Taking each safe copy that doesn't overlap the last one gives the most, as all are equally wide.
inline fn usable_starts(safety: Safety, starts: [u32], width: Size) -> List<u32> {
  proved require starts.is_sorted()
  claim are_apart(result, width)
  claim every start in result { starts.has(start) and safety.narrow(start, width) == width }

  // A copy is only left out if it isn't safe, or if it overlaps an earlier one that was taken.
  claim every start in starts {
    result.has(start)
      or (any taken in result { taken <= start < taken + width })
      or safety.narrow(start, width) != width
  }

  var usable = List<u32>(), picker = Picker(width)
  for number, start in starts {
    invariant picker.width == width
      and picker.last == if usable.is_empty() { -width } else { usable[usable.size - 1] }
    invariant every each in usable {
      starts[..number].has(each) and safety.narrow(each, width) == width
    }

    invariant every each in starts[..number] {
      usable.has(each)
        or (any taken in usable { taken <= each < taken + width })
        or safety.narrow(each, width) != width
    }

    if picker.takes(safety, start) { usable.push(start) }
  }

  usable
}

// Goes through a run's copies in order. `widest_better` is the greatest width at which more of them
// might be usable, or 0.
type Picker { width: Int, last: Int, widest_better: Int = 0 }

inline fn Picker.new(width: Int) -> Picker { Picker { width, last: -width } }

inline fn Picker.takes(edit self, safety: Safety, start: u32) -> Bool {
  room = if start - @last < @width { start - @last } else { safety.narrow(start, @width) }
  if room == @width { @last = start } else { @widest_better = max(@widest_better, room) }
  room == @width
}
