// The plain way to shrink, which works everything out afresh in each round. The tests compare the
// real one with it, so this folder shares none of that one's search.
import ../instructions { Instruction }
import ../marks { Indexes, Marks }
import ../shrink { Outlined, Round }
import ../stacks { analyze }
import ./outline { outline }
import ./search

// The code has to be well formed.
pub fn outline_repeatedly(
  original: [Instruction],
  take marks: Marks<Indexes> = Marks {},
) -> Outlined {
  var code = copy original, first_added = original.size, rounds = List<Round>()
  loop {
    stacks = analyze(code, marks.entries) catch e { panic("outlining broke the code: {e}") }
    choice = search.best_run(code, stacks, marks, first_added) else break
    run = code[choice.starts[0]..choice.starts[0] + choice.length]
    rounds.push(Round {
      run_size: run.sum(instruction => instruction.op.size()),
      copies: choice.starts.size,
      saving: choice.saving,
    })

    first_added = index_after(choice, first_added)
    marks = marks.moved(index => index_after(choice, index))
    code = outline(code, choice)
  }

  Outlined { code, first_added, marks, rounds }
}

// Where an instruction goes, if it isn't in a copy's middle.
fn index_after(choice: search.Choice, index: Int) -> Int {
  index - choice.starts.count(start => start < index) * (choice.length - 1)
}
