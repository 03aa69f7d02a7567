import ./builder { Builder }
import ./image

fn run_built(inputs: [i16], build: fn(edit Builder)) -> Outcome {
  var b = Builder()
  build(edit b)
  b.ops([:halt])
  run(image.encode(b.finish()), inputs, 1000)
}

// Pushes the numbers, runs the op, and shows the top two of the stack as a move.
fn top_two_after(numbers: [Int], op: Op) -> Text {
  outcome = run_built([], (edit b) => {
    for number in numbers { b.push(number) }
    b.ops([op, :move])
  })

  "{outcome.movements[0]}"
}

test top_two_after {
  [1, 2], :dup             => "move 2 2"
  [1, 2, 3], :drop         => "move 1 2"
  [1, 2], :swap            => "move 2 1"
  [1, 2], :over            => "move 2 1"
  [9, 200, -3], :add       => "move 9 197"
  [9, 32_767, 1], :add     => "move 9 -32768"
  [9, 2, 5], :subtract     => "move 9 -3"
  [9, -4, 5], :multiply    => "move 9 -20"
  [9, -999, 150], :percent => "move 9 -1498"
  [9, 7], :negate          => "move 9 -7"
  [9, -32_768], :negate    => "move 9 -32768"
  [9, -1, 1], :less        => "move 9 1"
  [9, 1, 1], :less         => "move 9 0"
  [9, 1, 1], :equal        => "move 9 1"
  [9, 1, 2], :equal        => "move 9 0"
}

test "loops, calls, branches, memory and input work together" {
  outcome = run_built([7, 1, 0], (edit b) => {
    dip = b.label()
    b.ops([:input])
    b.store(200)
    b.repeat(2, (edit body) => {
      body.load(200)
      body.ops([:peek, :move, :input])
      body.when((edit then) => then.go(:call, dip))
    })

    b.ops([:halt])
    b.place(dip)
    b.ops([:lower, :raise, :ret])
  })

  expect outcome.movements == [:move(7, 2), :lower, :raise, :move(7, 1)]
  expect outcome.stop == :halted
}

fn stop_of(bytes: [u8]) -> Stop { run(bytes, [], 1000).stop }

test stop_of {
  [0x45]             => :halted
  [0x20]             => :out_of_input
  [0x40, 0x00, 0x00] => :out_of_steps
  [0xff]             => :bad_instruction
  [0x21]             => :bad_instruction
  [0x02, 0x00]       => :bad_instruction
  [0x04]             => :data_underflow
  [0x44]             => :return_underflow
  [0x32]             => :return_underflow
  [0x43, 0x00, 0x00] => :return_overflow
}

fn stop_after_filling(pushed: Int, stashed: Int) -> Stop {
  run_built([], (edit b) => {
    for _ in 0..pushed { b.push(0) }
    for _ in 0..stashed { b.ops([:stash]) }
  }).stop
}

test stop_after_filling {
  32, 8 => :halted
  33, 0 => :data_overflow
  32, 9 => :return_overflow
}

test "each op changes the stacks by what the instruction set says" {
  op = each(Op.all.filter(op => op is not :call | :ret | :halt))
  var cutter = Cutter {
    data: List.filled(op.takes, i16(1)),
    returns: List.filled(op.takes_stashed, u16(1)),
  }

  cutter.step([op.opcode, 3, 0], [5])
  expect cutter.data.size == op.leaves and cutter.returns.size == op.leaves_stashed
  expect cutter.address == op.size()
}
