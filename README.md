# Pattern cutter firmware shrinker
Moves repeated runs of stack bytecode into shared subroutines, so that a fabric cutter's firmware fits its 8,192-byte ROM again.

    stet build -o tmp/shrinker

    tmp/shrinker sample tmp/big.bin                   # 12 KB of repetitive firmware
    tmp/shrinker shrink tmp/big.bin tmp/small.bin     # writes the image, and prints the report
    tmp/shrinker run tmp/small.bin 100 1 6 0          # at size 100%, cuts pieces 1 and 6

The report has a row for each new subroutine: its address, what it takes from the data stack and leaves there, and the size, copies and saving of its run. It ends like this:

    Original:      12,297 bytes
    Shrunken:      3,255 bytes
    Saved:         9,042 bytes (73%), with 81 subroutines
    Return stack:  6 of 8 places at the deepest, and 3 before

    The image fits the 8,192-byte ROM, with 4,937 bytes to spare.

A run on 12 KB takes about 2.5 ms, of which about 0.7 ms is starting up and saving durably, and one on 60 KB takes about 15 ms. The most awkward image that was tried has thousands of rounds, all of them ties. It takes 0.2 s at 12 KB, and about 5 s at the largest size, 65,535 bytes, since that time grows with the square of the size. `bench/load.py OLD NEW` times two builds, and checks that they write the same. `sample --styles 30` makes firmware that's too large to fit even when shrunk.

| Exit code | Meaning |
|-|-|
| 0 | The image fits, or the simulated cutter halted |
| 1 | The image still doesn't fit, or the cutter ran out of input or steps |
| 2 | A wrong argument, or a file that can't be read or written |
| 3 | Malformed bytecode. The message gives the address and the reason |

## The cutter
It has a data stack of 32 numbers, a return stack of 8, and 256 cells of memory that start at zero. Numbers are signed, and wrap at 16 bits. An image is just its instructions, and starts at address 0. An instruction is an opcode and then its operand, low byte first. A target is a two-byte address.

| Opcodes, in hex | What they do |
|-|-|
| 01 `push_byte`, 02 `push_word` | Push the operand, of one byte (0 to 255) or two |
| 03 `dup`, 04 `drop`, 05 `swap`, 06 `over` | As in Forth |
| 07 `load`, 08 `store` | Push from, or pop to, the cell that the one-byte operand names |
| 10 `add`, 11 `subtract`, 12 `multiply`, 13 `percent` | Replace a and b, with b on top, by a + b, a − b, a × b or a × b / 100 (toward zero) |
| 14 `negate`, 15 `less`, 16 `equal` | Negate the top, or replace a and b by 1 if a < b or a = b, and else by 0 |
| 20 `input` | Push the next number of the input |
| 21 `lower`, 22 `raise`, 23 `move` | Lower or raise the blade, or pop dy and then dx and move it that far |
| 30 `stash`, 31 `unstash`, 32 `peek` | Move a number to the return stack, move it back, or copy it back |
| 40 `jump`, 41 `jump_if_zero` | Go to the target, or pop a number and go if it's zero |
| 42 `count_down` | Subtract 1 from the top of the return stack, and go to the target unless it's now zero |
| 43 `call`, 44 `ret`, 45 `halt` | Call the target, return, or stop |

## How it shrinks
First, just once:
1. Follow both stacks along every path (src/stacks.stet).
2. Lay the code out in slots that outlining never moves (src/tape.stet).
3. Work out which runs are safe to call (src/safety.stet). A run may hold calls, branches and whole loops.
4. Index the repeats with a suffix array, in groups by their first four bytes (src/groups.stet), and bound what each could save (src/repeats.stet).

Then each round does this, until no run saves a byte (src/search.stet):
1. Pick the run that saves most, at 3 bytes for each call and 1 for the return (src/leads.stet and src/ties.stet).
2. Move it to the end of the image, and repair the targets.
3. Mark the groups that this disturbed. One is only mended when it might hold a later round's winner, or when there's a tie.

src/plain has the plain way, which works everything out afresh in each round. Only the tests use it.

## How sure it is
**Proved:**
- When an image is decoded, each jump or call is tied to the instruction that starts at its address. When code is encoded, each one gets the address at which that instruction now starts. That the decoder accepts every good image is only tested.
- No bytes can crash the decoder or the simulated cutter.
- `shrink` saves a file only after shrinking, which includes the audit below, has succeeded.
- A size counts as fitting exactly when it's at most 8,192 bytes.

**Checked on every run, before anything is written** (src/audit.stet): the new bytes are decoded afresh, no path may overflow or misuse either stack, and pasting the new subroutines back over their calls has to give exactly the original bytes, with every target. The image also can't be larger than it was. A failure would be a bug, and stops the program with exit code 101.

**Only tested:**
- The blade moves as it did, on the simulated cutter, for the sample and for generated and damaged firmware.
- The stack analysis and the audit are right, and so malformed bytecode is refused and the return stack never overflows.
- The result is exactly that of the plain way, ties included, and so are the safe runs and the audit's verdicts.
- The plain way's safe runs, and its best saving, match those of a slow model that compares every pair of runs.
- The report's figures, and the speed.
