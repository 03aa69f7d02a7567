# Pattern cutter firmware shrinker
Moves repeated runs of stack bytecode into shared subroutines, so that a fabric cutter's firmware fits its 8,192-byte ROM again.

    stet build -o tmp/shrinker

    tmp/shrinker sample tmp/big.bin                   # 12 KB of repetitive firmware
    tmp/shrinker shrink tmp/big.bin tmp/small.bin     # writes the image, and prints the report
    tmp/shrinker run tmp/small.bin 100 1 6 0          # at size 100%, cuts pieces 1 and 6

`sample` refuses to replace an existing file, or the file that a link leads to, unless it's given `--force`. `shrink` replaces its output without asking, but refuses a folder, however that's written.

The report has a row for each new subroutine: its address, what it takes from the data stack and leaves there, and the size, copies and saving of its run. It ends like this:

    Original:      12,297 bytes
    Shrunken:      3,255 bytes
    Saved:         9,042 bytes (73%), with 81 subroutines
    Return stack:  6 of 8 places at the deepest, and 3 before

    The image fits the 8,192-byte ROM, with 4,937 bytes to spare.

A run on 12 KB takes about 5 ms, of which about 1.5 ms is starting up and saving durably, and one on 60 KB takes about 17 ms. The slowest image that's known is 8,987 `lower`s, a `halt`, and 1,100 unreachable jumps spread evenly over the first 60% of the `lower`s. It takes about 0.8 s, and up to 1 s on a busy machine. That shape takes about 26 s, and up to 34 s, at the largest size, 65,535 bytes, with 5,900 jumps. Images with a round for every few bytes, and thousands of short repeats that each round disturbs, take about 0.1 s at 12 KB, and about 3 s at the largest size. Ties cost nothing extra: an image of that size with 4,000 tied rounds takes about 20 ms. `bench/load.py OLD NEW` times two builds, and checks that they write the same. `sample --styles 30` makes firmware that's too large to fit even when shrunk.

| Exit code | Meaning |
|-|-|
| 0 | The image fits, or the simulated cutter halted |
| 1 | The image still doesn't fit, or the cutter ran out of input or steps |
| 2 | A wrong argument or address, a file that can't be read or written, including standard output, or one that `sample` would need `--force` to replace |
| 3 | Malformed bytecode. The message gives the address and the reason |

If only the report can't be printed, the exit code is 2, and the files have been saved. If the output is standard output, what the command prints follows the image, so the stream isn't an image that can be burned or piped on.

## Entries, kept code and the map
    tmp/shrinker shrink in.bin out.bin --entry 31 --keep 21-30 --map out.map
    tmp/shrinker run out.bin --start 0x0d

An address is in decimal, or is `0x` and hex digits. It has to be the start of an instruction in the image that the command reads, though END may be that image's size. `--entry` and `--keep` may be given many times, and may repeat or overlap.

| Option | What it does |
|-|-|
| `--entry ADDRESS` | Says that the cutter may also start there, with empty stacks and zeroed memory, as it may at 0. All that an entry reaches is checked and outlined. Each is a start of the main routine, so it can't lead to a return, or run into a called routine |
| `--keep START-END` | Keeps the timing of the instructions from START up to, but not including, END, and of all that a call among them can lead to, whether or not an entry reaches that call. They may move, but are never outlined. The range's own jumps, and running on past its end, keep no timing, and keeping makes nothing reachable |
| `--map FILE` | Writes a line for every original instruction, even if the image doesn't fit. FILE can't be the input or the output |
| `run --start ADDRESS` | Starts there, after checking the image as that one `--entry` would |

The cutter is only vouched for from 0 and the entries, so a service routine needs its `--entry` as well as its `--keep`. There's no warning of a range that no entry reaches.

The report says where each entry, and then each range, has gone:

    Entry:         0x001f is now 0x000d
    Kept:          0x0015-0x001e is now 0x0003-0x000c

A line of the map has the old address, and that of the instruction that now does its work. If that's in an added subroutine, `via` gives the added calls that lead there for this copy, outermost first:

    0x000d 0x001e via 0x0000 0x001a
    0x0015 0x0003

Each file is replaced whole or not at all, and the map goes first. If either can't be written, both are left as they were. But a new map can end up beside the old image if the program is killed between the two, if the disk fails just then, or if the output is a device or a pipe that refuses the write. A map doesn't name its image, and two runs at once with the same output and map may leave one's image with the other's map.

Entries and ranges can slow an image as those unreachable jumps do. With 900 of them, the slowest that were tried take up to 0.5 s at 12 KB, and about 4 s at the largest size. There, an entry at each of the first 32,000 `lower`s takes up to 9 s.

## Dropping unreachable code
    tmp/shrinker shrink in.bin out.bin --drop-unreachable

The whole input is checked first, as it is without the option. Then every instruction that no entry reaches is dropped, unless `--keep` keeps it, and the rest is shrunk as if it had been the input. Every branch is taken to go both ways. So give an `--entry` for each place where the cutter may start, or the code there will be dropped.

All that kept code can lead to stays too, whether by a jump, a call or running on. A call that an entry reaches runs on only if it can return, and every other call is taken to return. Staying makes nothing reachable or kept.

The report gains a line after "Saved", which includes these bytes:

    Dropped:       10 bytes of unreachable code

"Original", and the old addresses in the options, the report and the map, are still the input's. A dropped instruction's line in the map is like `0x000e dropped`. Dropping takes about 10 ms at the largest size.

## The cutter
It has a data stack of 32 numbers, a return stack of 8, and 256 cells of memory that start at zero. Numbers are signed, and wrap at 16 bits. An image is just its instructions, and starts at address 0, or at another entry. An instruction is an opcode and then its operand, low byte first. A target is a two-byte address.

| Opcodes, in hex | What they do |
|-|-|
| 01 `push_byte`, 02 `push_word` | Push the operand, of one byte (0 to 255) or two |
| 03 `dup`, 04 `drop`, 05 `swap`, 06 `over` | As in Forth |
| 07 `load`, 08 `store` | Push from, or pop to, the cell that the one-byte operand names |
| 10 `add`, 11 `subtract`, 12 `multiply`, 13 `percent` | Replace a and b, with b on top, by a + b, a − b, a × b or a × b / 100 (toward zero) |
| 14 `negate`, 15 `less`, 16 `equal` | Negate the top, or replace a and b by 1 if a < b or a = b, and else by 0 |
| 20 `input` | Push the next number of the input |
| 21 `lower`, 22 `raise`, 23 `move` | Lower or raise the blade, or pop dy and then dx and move it that far |
| 30 `stash`, 31 `unstash`, 32 `peek` | Move a number to the return stack, move it back, or copy it back |
| 40 `jump`, 41 `jump_if_zero` | Go to the target, or pop a number and go if it's zero |
| 42 `count_down` | Subtract 1 from the top of the return stack, and go to the target unless it's now zero |
| 43 `call`, 44 `ret`, 45 `halt` | Call the target, return, or stop |

## Which run is outlined
A run's copies are taken from the lowest address up: each safe one that doesn't overlap the last one taken. A copy that unreachable code follows isn't safe, and one that ends the image is judged as if a subroutine had already been added after it. In every round:
1. The run that saves most wins, at 3 bytes for each call and 1 for the return.
2. Of runs that save the same, the one with the most bytes wins, since it adds the fewest calls.
3. If those are the same size too, the winner is the one whose first replaced copy has the lowest address. That's its address in the image as it stands in that round, with the subroutines made so far at its end. A copy that's left in place because it isn't safe doesn't count.

## How it shrinks
With `--drop-unreachable`, src/dropping.stet makes the smaller image, and all of this is done to that.

First, just once:
1. Follow both stacks along every path from every entry (src/stacks.stet).
2. Lay the code out in slots that outlining never moves (src/tape.stet), and pin what's kept (src/marks.stet and src/flow.stet).
3. Work out which runs are safe to call (src/safety.stet). A run may hold calls, branches and whole loops, but a copy can't have an entry after its first instruction.
4. Index the repeats with a suffix array, in groups by their first four bytes (src/groups.stet), and bound what each could save (src/repeats.stet).

Then each round does this, until no run saves a byte (src/search.stet):
1. Pick the winner (src/leads.stet). A repeat is only examined once its bound could win.
2. Move it to the end of the image, and repair the targets.
3. Mark the groups that this disturbed. One is only mended when it might hold a later round's winner.

src/plain has the plain way, which works everything out afresh in each round. Only the tests use it.

## How sure it is
The proofs are about the cutter that src/machine.stet describes, and take the opcode table in src/instructions.stet as given. The longer ones are in src/proofs. They all share two limits:
- They cover a cutter that starts at 0 or at an `--entry`. They promise nothing if it starts anywhere else, even in a kept range.
- They begin once the command line has been read. That `--entry`, `--keep` and `--drop-unreachable` are passed on as you gave them is only tested.

**Checked on every run, before anything is written** (src/audit.stet and src/shrink.stet):
- The new bytes decode, and no path from any entry can overflow or misuse either stack.
- Pasting the new subroutines back over their calls gives exactly the original bytes.
- Each entry's new address, and both ends of each kept range, paste back to the old ones.
- There's no added call in a kept range, or in anything that a call there can lead to, whether or not an entry reaches it.
- The image hasn't grown, and has lost just the bytes that the report's rows add up to.

With `--drop-unreachable`, the original in this check is the smaller image that dropping left. A failure would be a bug, and stops the program with exit code 101. That good firmware never fails the check is only tested.

**Proved, of any image that passes that check,** with or without dropping:
- Started at 0 or at an entry's new address, it moves the blade as the original does from the old one, and ends the same way, on any input. It takes at most 17 steps for each of the original's.
- It never overflows or underflows either stack, and never runs into bytes that aren't an instruction.
- Every jump and call lands on the start of the instruction that it was meant for.
- While the cutter is within a kept range's new addresses, or in a call that was made from there, it goes step for step with the original. With dropping, that those are the right addresses for your range is only tested.

**Proved, of dropping** (src/dropping.stet):
- No instruction is dropped that the cutter can reach, on any input. Nor is any in a kept range, or any that such a range can lead to. That the other unreachable code does get dropped is only tested.
- What stays is in order, and each jump and call in it lands on the instruction that it did, even if it's unreachable.
- What stays goes step for step with the input, from every entry.
- The image loses just the bytes that were dropped. So, given the check above, those and the table's savings add up to the difference between the two files.

**Proved, of the command:**
- All that `shrink` can save is the checked image of its input, to the output file, and that image's map, to the map's file. That the map does get saved, and what it says, are only tested. So is the refusal to write over the input.
- The report is made from the size that was read and the image that was saved. What it says is only tested, including the new addresses of entries and kept ranges.
- Unless it meets an error, `shrink` gives 0 exactly when it has saved an image of at most 8,192 bytes, with or without a map. The other codes, and `main` passing the result on as the exit code, are only tested.
- `shrink` refuses bytes that aren't whole instructions, a target that isn't the start of one, and code that some input could make overflow or underflow a stack, or run off the end. That it refuses the other things that NOTES.md calls malformed, such as two routines that share code, and that it accepts every good image, are only tested.
- Without `--force`, `sample` doesn't replace a file, or one that a link leads to. There's one exception: if the name is taken by something else, such as a link that leads nowhere, and another program puts a file there just after `sample` has looked, that file is replaced. Its message and exit code are only tested.
- The simulated cutter does what src/machine.stet says, up to any overflow, underflow or bad instruction. No bytes can crash it, or the decoder.

**Proved, of parts of the search.** These don't join up into one proof. So it's only tested that each round picks the best run, that the rounds go on until no run saves a byte, and that the search never crashes.
- Laying the code out for the search, marking an instruction as not to be moved, and reading the code back keep every instruction and its target (src/tape.stet).
- Outlining a run keeps every target right, and saves just the bytes that were expected. That supposes that its copies are of one size and worth a call, that it's entered only at the top, and that it has no jump out and nothing that mustn't move.
- The chosen copies don't overlap, and the rules in src/safety.stet allow each. A copy that was found is left out only if they don't allow it, or if it overlaps one that was taken. Finding the copies, and those rules themselves, are only tested.
- The queue of candidate runs loses none. It names a winner only if no other candidate is rated higher, by saving, then by bytes, then by first copy. It says that there's none only if no candidate is rated as saving a byte (src/leads.stet). Finding and rating the candidates are only tested.

**Only tested:**
- In every round, the run that's chosen is the exact winner, with just the right copies, by a slow model that shares none of the search. That's on generated code, with and without entries and kept ranges, and the 12 KB sample, and on every 25th round of the largest sample.
- The result is exactly that of the plain way, ties included. That's on generated code and the samples, and on eleven awkward shapes at 12 KB and at the largest size (test/awkward.stet), and at 12 KB with hundreds of entries and ranges (test/marked.stet).
- A copy that ends the image is chosen just as it is when a subroutine follows it, in generated code that ends with a repeat.
- No more is kept than the ranges and what they call, by a model that follows every path.
- Dropping leaves just what that model does, and the rounds are then the plain way's on what's left. That's on generated code with unreachable pieces all through it. The awkward shapes are tried with unreachable code too, at 12 KB (test/marked.stet).
- The map has each original instruction in order, says which were dropped, and says where the shrunken image is at each step, on random paths from every entry and kept range of generated code.
- Kept code that no entry reaches takes as many steps as it did, on those same paths.
- The options are read and refused as above, a map is refused by any name of the input or the output (test/map_names.sh), and a failure leaves the two files as above. A folder is refused by any name, and a refused name changes neither file (test/refused_outputs.sh).
- The stack analysis refuses just what a model that follows every path does, and finds the same depths.
- The audit gives the plain audit's verdicts, when bits or whole instructions are changed, in small code and large.
- The report's figures, including each row's Takes and Leaves, and the dropped bytes, match what a model works out from the two files.
- The files are saved even if the report can't be printed, and the report follows an image that goes to standard output (test/standard_output.sh).
- The opcodes are those above, `run` refuses malformed bytecode, and the output is never half an image.
- `sample` leaves a file alone that was there, or that takes a free name while it runs, and treats what isn't a file as it does with `--force`.
- The speed: on those shapes, with and without entries, ranges and dropping, and on 300 mixes of branches and repeats at 12 KB (test/speed.stet). slow/largest.stet, which is run by hand, times the slowest at the largest size.
