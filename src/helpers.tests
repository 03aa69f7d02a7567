// Makes code for the tests of several modules.
import random
import ./instructions { Instruction, Op }

// Reads code such as "push_byte=1 top: dup jump_if_zero=top halt".
pub fn assemble(text: Str) -> List<Instruction> {
  var labels = Map<Str, Int>(), words = List<Str>()
  for word in text.words() {
    if word.strip_suffix(":") is some(name) { labels[name] = words.size } else { words.push(word) }
  }

  words.map(word => {
    (name, rest) = word.cut('=')
    op = Op.from_name(name) else panic("no op is called {name}")
    argument = rest else return Instruction { op }
    operand =
      argument.to_int() else labels.get(argument) else panic("no label is called {argument}")
    Instruction { op, operand: u16(operand) }
  })
}

// Returns a few instructions that jump and call anywhere. Most such code is malformed.
pub fn wild_code(edit rng: random.Rng) -> List<Instruction> {
  ops: List<Op> =
    [:push_byte, :push_byte, :input, :input, :stash, :call, :call, :ret, :ret, :halt] + Op.all
  size = rng.between(1, 12)
  List.filled_by(size, _ => {
    op = ops[rng.below(ops.size)]
    Instruction { op, operand: if op.operand is :nothing { 0 } else { u16(rng.below(size)) } }
  })
}

// Returns small numbers, so that branches on them go both ways.
pub fn random_inputs(edit rng: random.Rng) -> List<i16> {
  List.filled_by(rng.below(200), _ => i16(rng.below(3)))
}
