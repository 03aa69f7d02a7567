import random
import ./model
import ./testing/assembler { assemble, label_index }
import ./testing/generators { Marked, littered_code }

// Keeps the instruction at the label "k", and shows a # for each that stays.
fn staying_in(text: Str) -> Text {
  (code, start) = (assemble(text), label_index(text, "k"))
  stays = which_stay(code, analyze(code), [Range { start, end: start + 1 }])
  stays.map(each => if each { "#" } else { "." }).join("")
}

test staying_in {
  "k: halt lower ret"                               => "#.."
  "k: push_byte=1 jump_if_zero=x halt x: halt"      => "####"
  "k: call=f lower f: halt"                         => "#.#"
  "k: jump=x call=f x: halt f: ret"                 => "#.#."
  "halt lower k: raise halt"                        => "#.##"
  "x: halt k: jump=x lower"                         => "##."
  "halt k: jump=x lower x: raise halt lower"        => "##.##."
  "halt g: ret ret f: call=g ret ret k: call=f ret" => "##.##.##"
  "halt f: lower k: call=f ret ret"                 => "####."
  "halt k: jump=x ret x: jump_if_zero=x lower"      => "##.##"
  "halt k: jump=k lower"                            => "##."
  "f: halt k: call=f lower halt raise"              => "####."
  "x: call=f lower f: halt k: jump=x"               => "#.##"
  "halt drop k: lower raise"                        => "#.##"
}

test "targets and marks move with their instructions, and a range may end at a dropped one" {
  original = image.encode(assemble("jump=x load=1 x: call=f halt raise ret drop f: ret halt halt"))
  marks = Marks<Addresses> { entries: [14], kept: [Range { start: 9, end: 11 }] }
  expect drop_unreachable(original, marks) == Remains {
    image: image.encode(assemble("jump=x x: call=f halt raise ret f: ret halt")),
    marks: Marks { entries: [10], kept: [Range { start: 7, end: 9 }] },
    dropped: [
      Range { start: 3, end: 5 },
      Range { start: 11, end: 12 },
      Range { start: 13, end: 14 },
    ],
  }
}

test "dropping leaves just what the model does, and lists the rest" (seed: u64) {
  var rng = random.new(seed)
  Marked { code, marks } = littered_code(edit rng)
  remains = drop_unreachable(image.encode(code), to_addresses(marks, code))
  expected = model.without_unreachable(code, marks)
  expect remains.image == image.encode(expected.code)
  expect remains.marks == to_addresses(expected.marks, expected.code)

  addresses = image.addresses(code)
  expect remains.dropped == expected.dropped.map(index => Range<Addresses> {
    start: addresses[index],
    end: addresses[index + 1],
  })
}
