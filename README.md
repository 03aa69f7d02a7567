# Pattern cutter firmware shrinker
A fabric cutter's firmware has outgrown its 8,192-byte ROM. This command makes it fit again. It finds runs of bytecode that are repeated, moves each into a shared subroutine, and puts a call in place of every copy, which is called *outlining* the run. It can also write sample firmware, and run firmware on a simulated cutter.

You can rely on these things:
- The shrunken firmware moves the blade exactly as the original does, on any input, and never overflows a stack. Every result is checked before it's saved, and that check is proved to be enough.
- Addresses and timing do change, since code moves and each added call costs two more steps. You can follow the addresses that matter, and mark code whose timing has to be kept.
- Malformed bytecode is refused, and nothing is written.
- The report says plainly if the image still doesn't fit, and so does the exit code.

"What is proved, and what is only tested" says where each of these stops.

## Shrinking firmware
Run the examples in order, from the top of the project. These build the command, write 12 KB of sample firmware, and shrink it:

    stet build -o tmp/shrinker
    tmp/shrinker sample tmp/big.bin --force
    tmp/shrinker shrink tmp/big.bin tmp/small.bin

The report has a row for each new subroutine. That gives its address, what it takes from the data stack and leaves there, and the size, copies and saving of its run. The report ends like this:

    Original:      12,297 bytes
    Shrunken:      3,255 bytes
    Saved:         9,042 bytes (73%), with 81 subroutines
    Return stack:  6 of 8 places at the deepest, and 3 before

    The image fits the 8,192-byte ROM, with 4,937 bytes to spare.

`run` prints the blade's movements on a simulated cutter. The sample reads a size as a percentage, and then piece numbers up to a 0. So both of these cut pieces 1 and 6 at full size, and print the same:

    tmp/shrinker run tmp/big.bin 100 1 6 0
    tmp/shrinker run tmp/small.bin 100 1 6 0

`shrink` replaces its output without asking, but refuses its own input, and a folder. `sample` refuses to replace an existing file, or the file that a link leads to, unless it's given `--force`. With `--styles 30`, it makes firmware that's too large to fit even when shrunk.

| Exit code | Meaning |
|-|-|
| 0 | The image fits, or the simulated cutter halted. |
| 1 | The image was saved but still doesn't fit, or the cutter ran out of input or steps. |
| 2 | An argument or an address is wrong, a file or standard output can't be read or written, or `sample` would need `--force`. |
| 3 | The bytecode is malformed, by the rules in NOTES.md. The message gives the address and the reason. |

If only the report can't be printed, the exit code is 2, and the files have been saved. If the output is standard output, what the command prints follows the image, so the stream isn't an image that can be burned or piped on.

## Entries, kept code and the map
Shrinking moves code, so tell it of any addresses that matter. This writes a small image to try that on. Its main routine makes one cut twice, a service routine at address 18 makes the same cut, and nothing leads to the last three bytes.

    cut='\001\024\001\036\043\041\042\041'
    printf "$cut\042$cut\105$cut\105\041\042\105" > tmp/in.bin

This shrinks it, lets the cutter start at the service routine, and keeps that routine's timing:

    tmp/shrinker shrink tmp/in.bin tmp/out.bin --entry 18 --keep 18-27 --map tmp/out.map

The report says where each entry, and then each range, has gone:

    Entry:         0x0012 is now 0x0008
    Kept:          0x0012-0x001b is now 0x0008-0x0011

So the service routine now runs from its new address:

    tmp/shrinker run tmp/out.bin --start 0x08

| Option | What it does |
|-|-|
| `--entry ADDRESS` | It says that the cutter may also start there, with empty stacks and zeroed memory, as it may at 0. All that an entry reaches is checked and outlined. Each is a start of the main routine, so it can't lead to a return, or run into a called routine. |
| `--keep START-END` | It keeps the timing of the instructions from START up to, but not including, END, and of all that a call among them can lead to, whether or not an entry reaches that call. They may move, but are never outlined. The range's own jumps, and running on past its end, keep no timing, and keeping makes nothing reachable. |
| `--map FILE` | It writes a line for every original instruction, even if the image doesn't fit. FILE can't be the input or the output. |
| `run --start ADDRESS` | It starts the cutter there, after checking the image as that one `--entry` would. |

An address is in decimal, or is `0x` and hex digits. It has to be the start of an instruction in the image that the command reads, though END may be that image's size. `--entry` and `--keep` may be given many times, and may repeat or overlap.

The cutter is only vouched for from 0 and the entries, so a service routine needs its `--entry` as well as its `--keep`. There's no warning of a range that no entry reaches, or that jumps or runs on out of itself.

A line of the map has the old address, and that of the instruction that now does its work. If that's in an added subroutine, `via` gives the added calls that lead there for this copy, outermost first. These are two lines of tmp/out.map:

    0x0009 0x0014 via 0x0004
    0x0012 0x0008

Each file is replaced whole or not at all, and the map goes first. If either can't be written, both are left as they were. But a new map can end up beside the old image if the program is killed between the two, if the disk fails just then, or if the output is a device or a pipe that refuses the write. A map doesn't name its image, and two runs at once with the same output and map may leave one's image with the other's map.

## Dropping unreachable code
`--drop-unreachable` drops every instruction that no entry reaches, unless `--keep` keeps it, and shrinks the rest as if it had been the input. The whole input is still checked first, and every branch is taken to go both ways. Give an `--entry` for each place where the cutter may start, or the code there will be dropped.

    tmp/shrinker shrink tmp/in.bin tmp/out.bin --entry 18 --drop-unreachable --map tmp/out.map

The report gains a line after "Saved", even for 0 bytes, and "Saved" includes these bytes:

    Dropped:       3 bytes of unreachable code

"Original", and the old addresses in the options, the report and the map, are still the input's. A dropped instruction has a line like this in the map:

    0x001b dropped

All that kept code can lead to stays too, whether by a jump, a call or running on. A call that an entry reaches runs on only if it can return, and every other call is taken to return. Staying makes nothing reachable or kept.

## What is proved, and what is only tested
The proofs are about the cutter that src/machine.stet describes, started at 0 or at an `--entry`. They promise nothing if it starts anywhere else, even in a kept range. They take the table of opcodes as given, and begin once the command line has been read, so it's only tested that the options are passed on as you gave them.

**Every result is checked before it's saved.** The check pastes the new subroutines back over their calls, and has to get exactly the bytes that were to be outlined, with each entry and kept range where it was. It also finds that no path can misuse a stack, that kept code has gained no call, and that the image has lost just the bytes that the report's rows add up to. A failure would be a bug, and stops the program with exit code 101. That good firmware never fails the check is only tested.

**These are proved of an image that passes the check,** with or without dropping:
- Started at 0 or at an entry's new address, it moves the blade as the original does from the old one, and ends the same way, on any input. It takes at most 17 steps for each of the original's.
- It never overflows or underflows either stack, or runs into bytes that aren't an instruction. Every jump and call lands on the start of the instruction that it was meant for, even if it's unreachable.
- While the cutter is within a kept range's new addresses, or in a call that was made from there, it goes step for step with the original. With dropping, it's only tested that those are the right addresses for your range.
- Nothing was dropped that the cutter can reach, that's in a kept range, or that such a range can lead to, and the rest stayed in order. The dropped bytes and the rows' savings add up to the difference between the two files. That the other unreachable code does get dropped is only tested.

**These are proved of the commands:**
- All that `shrink` can save is the checked image of its input, to the output file, and that image's map, to the map's file. It reports on the size that it read and the image that it saved. Unless it meets an error, it gives 0 exactly when it has saved an image of at most 8,192 bytes. The other codes, and passing the result on as the exit code, are only tested.
- `shrink` refuses bytes that aren't whole instructions, a target that isn't the start of one, and code that some input could make overflow or underflow a stack, or run off the end. That it refuses the other things that NOTES.md calls malformed, and accepts every good image, is only tested.
- Without `--force`, `sample` doesn't replace a file, or one that a link leads to. There's one exception: if the name is taken by something else, such as a link that leads nowhere, and another program puts a file there just after `sample` has looked, that file is replaced.
- The simulated cutter does what src/machine.stet says, up to any overflow, underflow or bad instruction. No bytes can crash it, or the decoder.

**The search is only proved in parts,** which don't join up. Given a safe run, outlining it keeps every target right and saves what was expected. The chosen copies are apart and pass the safety rules, no copy that was found is left out without cause, and no candidate is lost or rated above the winner. Finding the copies, rating them and the safety rules themselves are only tested.

**Everything else is only tested:**
- Each round picks the best run, the rounds go on until no run saves a byte, and the search never crashes. The tests compare it with a slow model and with a plain version of the search, on generated code, the samples, and awkward images up to the largest size.
- The map gets saved, and it and the report are true, including the new addresses of entries and kept ranges.
- No more is kept than the ranges and what they call, and kept code that no entry reaches takes as many steps as it did.
- Wrong options and names are refused, including an output that's the input, and `run` refuses malformed bytecode. A failure leaves the files as described above, and never half written.
- The opcodes are those below, and the program keeps near the times below.

## How long it takes
Ordinary firmware shrinks in a few milliseconds. An image can have at most 65,535 bytes, and images that were built to be slow take much longer:

| Image | At 12 KB | At the largest size |
|-|-|-|
| Ordinary firmware | about 5 ms | about 17 ms, at 60 KB |
| Thousands of rounds that are all ties | | about 20 ms |
| A round for every few bytes, and thousands of short repeats that each round disturbs | about 0.1 s | about 3 s |
| The slowest that were tried with 900 entries and ranges | up to 0.5 s | about 4 s |
| An entry at each of the first 32,000 `lower`s | | up to 9 s |
| The slowest that's known | about 0.8 s, and up to 1 s on a busy machine | about 26 s, and up to 34 s |

At 12 KB, that last image is 8,987 `lower`s, a `halt`, and 1,100 unreachable jumps spread evenly over the first 60% of the `lower`s. At the largest size it has 5,900 jumps. Dropping takes about 10 ms at the largest size.

## The cutter
It has a data stack of 32 numbers, a return stack of 8, and 256 cells of memory that start at zero. Numbers are signed, and wrap at 16 bits. An image is just its instructions, and starts at address 0, or at another entry. An instruction is an opcode and then its operand, low byte first. A target is a two-byte address.

| Opcodes, in hex | What they do |
|-|-|
| 01 `push_byte`, 02 `push_word` | Push the operand, of one byte (0 to 255) or two |
| 03 `dup`, 04 `drop`, 05 `swap`, 06 `over` | As in Forth |
| 07 `load`, 08 `store` | Push from, or pop to, the cell that the one-byte operand names |
| 10 `add`, 11 `subtract`, 12 `multiply`, 13 `percent` | Replace a and b, with b on top, by a + b, a − b, a × b or a × b / 100 (toward zero) |
| 14 `negate`, 15 `less`, 16 `equal` | Negate the top, or replace a and b by 1 if a < b or a = b, and else by 0 |
| 20 `input` | Push the next number of the input |
| 21 `lower`, 22 `raise`, 23 `move` | Lower or raise the blade, or pop dy and then dx and move it that far |
| 30 `stash`, 31 `unstash`, 32 `peek` | Move a number to the return stack, move it back, or copy it back |
| 40 `jump`, 41 `jump_if_zero` | Go to the target, or pop a number and go if it's zero |
| 42 `count_down` | Subtract 1 from the top of the return stack, and go to the target unless it's now zero |
| 43 `call`, 44 `ret`, 45 `halt` | Call the target, return, or stop |

## Which run is outlined
A run's copies are taken from the lowest address up: each safe one that doesn't overlap the last one taken. A copy that unreachable code follows isn't safe, and one that ends the image is judged as if a subroutine had already been added after it. In every round:
1. The run that saves most wins, at 3 bytes for each call and 1 for the return.
2. Of runs that save the same, the one with the most bytes wins, since it adds the fewest calls.
3. If those are the same size too, the winner is the one whose first replaced copy has the lowest address. That's its address in the image as it stands in that round, with the subroutines made so far at its end. A copy that's left in place because it isn't safe doesn't count.

## Finding your way in the code
src/main.stet carries out the commands. It has src/options.stet read the command line, and src/disk.stet read and save the files. src/shrink.stet does the rest, in this order:
1. With `--drop-unreachable`, it makes the smaller image (src/dropping.stet).
2. It follows both stacks along every path from every entry (src/stacks.stet).
3. It lays the code out in slots that outlining never moves (src/tape.stet), and pins what's kept (src/flow.stet).
4. It works out which runs are safe to call (src/safety.stet). A run may hold calls, branches and whole loops, but a copy can't have an entry after its first instruction.
5. It indexes the repeats with a suffix array, in groups by their first four bytes (src/groups.stet), and bounds what each could save (src/repeats.stet).
6. In each round (src/search.stet), it picks the winner (src/leads.stet), moves it to the end of the image, and repairs the targets. A repeat is only examined, and a group that a round disturbed is only mended, once it might win.
7. It checks the result (src/audit.stet).

The longer proofs are in src/proofs. A module's tests are beside it, the command's are in src/command_tests, and the helpers that they share are in src/testing. src/model.tests is the slow model, and src/plain is the plain search, which works everything out afresh in each round. Only the tests use those two, and they share none of the real search.

The scripts in test/ try the built program, and `stet test --scripts` runs them with the other tests. slow/largest.stet is run by hand, and times the slowest images at the largest size. bench/load.py times the builds that it's given, and checks that they write the same.
