// Builds firmware by calls, so that nobody has to count addresses.
import ./instructions { Instruction, Op }

// A place in the code, which can be used before it has been placed.
pub type Label { number: u16 }

// Until `finish`, the operand of a jump or a call is the number of its label.
pub type Builder { code: List<Instruction> = [], places: List<u16?> = [] }

pub fn Builder.new() -> Builder { Builder {} }

// How many instructions there are so far.
pub fn Builder.length(self) -> Int { @code.size }

// Adds instructions that have no operands.
pub fn Builder.ops(edit self, ops: [Op]) {
  require ops.all(op => op.operand is :nothing)

  for op in ops { @code.push(Instruction { op }) }
}

// Pushes a signed number, with the shortest instruction that holds it.
pub fn Builder.push(edit self, number: Int) {
  op: Op = if 0 <= number <= 255 { :push_byte } else { :push_word }
  @code.push(Instruction { op, operand: u16.wrap(i16(number)) })
}

pub fn Builder.load(edit self, cell: u8) { @code.push(Instruction { op: :load, operand: cell }) }

pub fn Builder.store(edit self, cell: u8) { @code.push(Instruction { op: :store, operand: cell }) }

pub fn Builder.label(edit self) -> Label {
  @places.push(none)
  Label { number: u16(@places.size - 1) }
}

// Makes the label stand for the next instruction.
pub fn Builder.place(edit self, label: Label) {
  require @places[label.number] is none

  @places[label.number] = u16(@code.size)
}

// Returns a new label for the next instruction.
pub fn Builder.here(edit self) -> Label {
  label = @label()
  @place(label)
  label
}

// Adds a jump or a call.
pub fn Builder.go(edit self, op: Op, label: Label) {
  require op.has_target()

  @code.push(Instruction { op, operand: label.number })
}

// Pops a number, and runs the body unless it's zero.
pub fn Builder.when(edit self, body: fn(edit Builder)) {
  end = @label()
  @go(:jump_if_zero, end)
  body(edit self)
  @place(end)
}

// Runs the body several times. The count that's left is on the return stack, where `peek` finds it.
pub fn Builder.repeat(edit self, times: Int, body: fn(edit Builder)) {
  require times >= 1

  @push(times)
  @ops([:stash])
  top = @here()
  body(edit self)
  @go(:count_down, top)
  @ops([:unstash, :drop])
}

pub fn Builder.finish(self) -> List<Instruction> {
  @code.map(instruction => {
    if not instruction.op.has_target() { return instruction }
    operand = @places[instruction.operand] else panic("a label was used, but never placed")
    Instruction { ..instruction, operand }
  })
}

test "a label can be used before or after its place" {
  var b = Builder()
  top = b.here()
  b.push(-1)
  b.when((edit inner) => inner.go(:jump, top))
  b.ops([:halt])
  expect b.finish() == [
    Instruction { op: :push_word, operand: 0xffff },
    Instruction { op: :jump_if_zero, operand: 3 },
    Instruction { op: :jump, operand: 0 },
    Instruction { op: :halt },
  ]
}
