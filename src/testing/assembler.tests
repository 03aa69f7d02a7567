// Lets a test write its code as text.
import ../instructions { Instruction, Op }

// Reads code such as "push_byte=1 top: dup jump_if_zero=top halt".
pub fn assemble(text: Str) -> List<Instruction> {
  var labels = Map<Str, Int>(), words = List<Str>()
  for word in text.words() {
    if word.strip_suffix(":") is some(name) { labels[name] = words.size } else { words.push(word) }
  }

  words.map(word => {
    (name, rest) = word.cut('=')
    op = Op.from_name(name) else panic("no op is called {name}")
    argument = rest else return Instruction { op }
    operand =
      argument.to_int() else labels.get(argument) else panic("no label is called {argument}")
    Instruction { op, operand: u16(operand) }
  })
}

// The index of the instruction that has the label.
pub fn label_index(text: Str, label: Str) -> Int {
  assemble("{text} jump={label}").last()?.operand else panic("it ends with the jump")
}
