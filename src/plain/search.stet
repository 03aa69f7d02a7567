// Finds the run whose outlining saves most, then the longest of those, then the first.
//
// Each repeat in the index gets a quick upper bound on its saving. They're then examined from the
// highest bound down, until no bound that's left reaches the best saving so far. That's usually
// after a handful, and the answer is still exact.
import ../image
import ../instructions { Instruction, Op }
import ../marks { Indexes, Marks }
import ./repeats { Index, Repeat }
import ./safety { Safety }
import ../stacks { Stacks }

// A run of `length` instructions, and the places where a call is to replace it. Those are in order,
// and don't overlap.
pub data Choice { starts: List<Int>, length: Int, saving: Int }

// Each copy gives way to a call, and the subroutine costs one more copy and a return.
pub fn saving(copies: Int, run_size: Int) -> Int {
  copies * (run_size - Op.call.size()) - run_size - Op.ret.size()
}

type Lead { repeat: Repeat, bound: Int }

type Search { safety: Safety, addresses: List<Int>, best: Choice? = none }

// Returns none if no safe run saves anything.
pub fn best_run(
  code: [Instruction],
  stacks: Stacks,
  marks: Marks<Indexes> = Marks {},
  first_added: Int? = none,
) -> Choice? {
  var (search, index, all_leads) = prepare(code, stacks, marks, first_added)
  var leads = Heap.of(all_leads, is_more_promising)
  while leads.pop(is_more_promising) is some(lead) and lead.bound >= search.saving_needed() {
    search.examine(lead.repeat, index.starts(lead.repeat))
  }

  search.best
}

// Returns the best run of each repeat that can save anything.
pub fn best_of_each_repeat(
  code: [Instruction],
  stacks: Stacks,
  marks: Marks<Indexes>,
  first_added: Int,
) -> List<Choice> {
  var (search, index, leads) = prepare(code, stacks, marks, first_added)
  leads.filter_map(lead => {
    search.examine(lead.repeat, index.starts(lead.repeat))
    search.best.take()
  })
}

fn prepare(
  code: [Instruction],
  stacks: Stacks,
  marks: Marks<Indexes>,
  first_added: Int?,
) -> (Search, Index, List<Lead>) {
  search = Search {
    safety: safety.survey(code, stacks, marks, first_added),
    addresses: image.addresses(code),
  }

  limits = List.filled_by(code.size, start => u16(search.safety.longest_from(start)))
  index = repeats.index(tokens(code, search.safety), limits)
  leads = index.repeats.filter_map(repeat => {
    bound = search.bound(repeat, repeat.longest)
    if bound > 0 { Lead { repeat, bound } } else { none }
  })

  (search, index, leads)
}

fn is_more_promising(a: Lead, b: Lead) -> Bool { a.bound > b.bound }

// Two instructions get the same token if one could stand for the other in a subroutine. So a jump
// is known by how far it goes, and an instruction that can't move matches nothing.
fn tokens(code: [Instruction], safety: Safety) -> List<u32> {
  List.filled_by(code.size, index => {
    Instruction { op, operand } = code[index]
    if not safety.is_movable(index) { return u32(index) }  // No opcode is 0.
    detail = if op.is_jump() { operand -% u16(index) } else { operand }
    (u32(op.opcode) << 16) | detail
  })
}

// A run that saves less than this can't win.
fn Search.saving_needed(self) -> Int { @best?.saving else 1 }

fn Search.beats_best(self, choice: Choice) -> Bool {
  if choice.saving < @saving_needed() { return false }
  best = @best else return true
  @standing(choice) > @standing(best)
}

fn Search.standing(self, choice: Choice) -> (Int, Int, Int) {
  address = @addresses[choice.starts[0]]
  (choice.saving, @addresses[choice.starts[0] + choice.length] - address, -address)
}

fn Search.run_size(self, repeat: Repeat, length: Int) -> Int {
  @addresses[repeat.leftmost + length] - @addresses[repeat.leftmost]
}

// None of the repeat's runs of up to `length` instructions saves more than this, if any saves at
// all.
fn Search.bound(self, repeat: Repeat, length: Int) -> Int {
  most_without_overlap = (repeat.rightmost - repeat.leftmost) / repeat.shortest + 1
  saving(min(repeat.count, most_without_overlap), @run_size(repeat, length))
}

// The longest run may be unsafe, or overlap itself, where a shorter one isn't. So this tries each
// length that could still win.
fn Search.examine(edit self, repeat: Repeat, starts: [u16]) {
  for length in reverse Int(repeat.shortest)..Int(repeat.longest) + 1 {
    if @bound(repeat, length) < @saving_needed() { break }
    usable = @usable_starts(starts, length)
    saved = saving(usable.size, @run_size(repeat, length))
    choice = Choice { starts: usable, length, saving: saved }
    if @beats_best(choice) { @best = choice }
  }
}

// Taking each safe copy that doesn't overlap the last one gives the most, as all are equally long.
fn Search.usable_starts(self, starts: [u16], length: Int) -> List<Int> {
  var usable = List<Int>(), free_from = 0
  for start in starts {
    if start >= free_from and @safety.allows(start, start + length) {
      usable.push(start)
      free_from = start + length
    }
  }

  usable
}
