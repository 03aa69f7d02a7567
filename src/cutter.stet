// A simulated cutter. Like the real one, it runs an image's bytes as it finds them, and keeps
// return addresses and stashed numbers on one stack. It shares no reasoning with the shrinker, so
// it can judge the shrinker's work.
import ./instructions { Op, data_stack_size, return_stack_size }
import ./machine { Program, Run, State, Work, is_outcome_of, is_stop_of, state_after }

// A move is in millimeters, from wherever the blade is.
pub type Movement = lower | raise | move(i16, i16)

pub Movement is Shown {
  fn text(self) -> Text {
    match self {
      :lower => "lower"
      :raise => "raise"
      :move(dx, dy) => "move {dx} {dy}"
    }
  }
}

// Why a run ended.
pub table Stop     | message: Str {
  halted           | "the cutter halted"
  out_of_input     | "the cutter is waiting for more input"
  out_of_steps     | "the cutter was still running at the step limit"
  bad_instruction  | "the cutter ran into something that isn't an instruction"
  data_underflow   | "the data stack underflowed"
  data_overflow    | "the data stack overflowed"
  return_underflow | "the return stack underflowed"
  return_overflow  | "the return stack overflowed"
}

pub data Outcome { movements: List<Movement>, stop: Stop }

type Cutter {
  address: u16 = 0,
  data: List<i16> = [],
  returns: List<u16> = [],
  memory: [i16; 256] = [0; 256],
  inputs_read: Size = 0,
  movements: List<Movement> = [],
}

pub fn run(image: [u8], inputs: [i16], max_steps: Size, start: u16 = 0) -> Outcome {
  claim never panics

  // It does what the claims about shrinking suppose that a cutter does.
  spec program = Program { image, start }
  spec end = state_after(program, inputs, max_steps)
  claim end.status is :faulted or is_outcome_of(result, end)

  var cutter = Cutter { address: start }
  for steps in 0..max_steps {
    invariant end.status is :faulted or cutter.state() == state_after(program, inputs, steps)

    proof machine.goes_forward(program, inputs, steps + 1, max_steps)
    cutter.step(image, inputs) catch stop { return Outcome { movements: cutter.movements, stop } }
  }

  Outcome { movements: cutter.movements, stop: :out_of_steps }
}

// `shrink` claims all that this requires. So whatever the input, the simulation never shows a
// movement that's lost, one that's added, a different ending or a stack that overflows.
pub proof fn cuts_the_same(
  original: [u8],
  old_start: u16,
  shrunk: [u8],
  new_start: u16,
  inputs: [i16],
  steps: u32,
) {
  spec before = Program { image: original, start: old_start }
  spec after = Program { image: shrunk, start: new_start }

  require machine.acts_like(after, before)
  require machine.never_faults(before), machine.never_faults(after)

  claim if run(original, inputs, steps, old_start) returns expected
      and run(shrunk, inputs, steps, new_start) returns cut {
    cut.movements.is_prefix_of(expected.movements)
      and (cut.stop is :out_of_steps or cut == expected)
      and cut.stop is :halted | :out_of_input | :out_of_steps
  }

  claim if run(original, inputs, steps, old_start) returns expected
      and run(shrunk, inputs, 17 * steps, new_start) returns cut {
    expected.movements.is_prefix_of(cut.movements)
      and (expected.stop is :out_of_steps or cut == expected)
  }

  machine.is_never_ahead_or_far_behind(after, before, inputs, steps)
}

spec fn Cutter.state(self) -> State {
  work = Work { data: @data, memory: @memory, inputs_read: @inputs_read, movements: @movements }
  State { status: :running, address: @address, saved: @returns, work }
}

fn Cutter.step(edit self, image: [u8], inputs: [i16]) fails Stop {
  spec next = machine.step(image, inputs, old @state())
  claim if succeeds and next.status is not :faulted { @state() == next }
  claim if fails stop and next.status is not :faulted {
    is_stop_of(stop, next.status) and @movements == next.work.movements
  }

  op = Op.from_opcode(@fetch(image)) else fail :bad_instruction
  match op {
    :push_byte => @push(@fetch(image))
    :push_word => @push(i16.wrap(@fetch_word(image)))
    :dup => {
      top = @pop()
      @push(top)
      @push(top)
    }
    :drop => _ = @pop()
    :swap => {
      (under, top) = @pop_two()
      @push(top)
      @push(under)
    }
    :over => {
      (under, top) = @pop_two()
      @push(under)
      @push(top)
      @push(under)
    }
    :load => {
      cell = @fetch(image)
      @push(@memory[cell])
    }
    :store => {
      cell = @fetch(image)
      @memory[cell] = @pop()
    }
    :add => @combine((a, b) => a + b)
    :subtract => @combine((a, b) => a - b)
    :multiply => @combine((a, b) => a * b)
    :percent => @combine((a, b) => a * b / 100)
    :negate => @push(i16.wrap(-Int(@pop())))
    :less => @combine((a, b) => Int(a < b))
    :equal => @combine((a, b) => Int(a == b))
    :input => {
      @push(inputs.get(@inputs_read) else fail :out_of_input)
      @inputs_read += 1
    }
    :lower => @movements.push(:lower)
    :raise => @movements.push(:raise)
    :move => {
      (dx, dy) = @pop_two()
      @movements.push(:move(dx, dy))
    }
    :stash => @push_return(u16.wrap(@pop()))
    :unstash => @push(i16.wrap(@pop_return()))
    :peek => @push(i16.wrap(@returns.last() else fail :return_underflow))
    :jump => @address = @fetch_word(image)
    :jump_if_zero => {
      target = @fetch_word(image)
      if @pop() == 0 { @address = target }
    }
    :count_down => {
      target = @fetch_word(image)
      left = @pop_return() -% 1
      @push_return(left)
      if left != 0 { @address = target }
    }
    :call => {
      target = @fetch_word(image)
      @push_return(@address)
      @address = target
    }
    :ret => @address = @pop_return()
    :halt => fail :halted
  }
}

fn Cutter.fetch(edit self, image: [u8]) -> u8 fails Stop {
  byte = image.get(@address) else fail :bad_instruction
  @address = @address.checked_add(1) else fail :bad_instruction
  byte
}

fn Cutter.fetch_word(edit self, image: [u8]) -> u16 fails Stop {
  low = @fetch(image)
  u16(low) | (u16(@fetch(image)) << 8)
}

// Replaces the top two numbers with one. The cutter's arithmetic wraps at 16 bits.
fn Cutter.combine(edit self, operation: fn(Int, Int) -> Int) fails Stop {
  (under, top) = @pop_two()
  @push(i16.wrap(operation(under, top)))
}

fn Cutter.push(edit self, number: i16) fails Stop {
  if @data.size >= data_stack_size { fail :data_overflow }
  @data.push(number)
}

fn Cutter.pop(edit self) -> i16 fails Stop { @data.pop() else fail :data_underflow }

// Returns the two in the order that they were pushed.
fn Cutter.pop_two(edit self) -> (i16, i16) fails Stop {
  top = @pop()
  (@pop(), top)
}

fn Cutter.push_return(edit self, word: u16) fails Stop {
  if @returns.size >= return_stack_size { fail :return_overflow }
  @returns.push(word)
}

fn Cutter.pop_return(edit self) -> u16 fails Stop { @returns.pop() else fail :return_underflow }
