# Notes
## Open questions
- Should a device or a pipe that refuses the image, such as /dev/full, leave the map alone too? Rule 11 suggests so, but the owner asked that those work as they did. A device can't be tried without writing to it, and the map has to go first in case that can't be written. So the map may be replaced, and the exit code is 2.

## Rules that must always hold
1. Started at any entry's new address, the shrunken firmware moves the blade exactly as the original does from the old one, for the same input, and never overflows a stack. Address 0 is always an entry.
2. Every jump and call lands on the start of the instruction that it was meant for.
3. An added call never overflows the return stack.
4. Malformed bytecode is refused, and nothing is written.
5. Each round outlines the safe run that saves most, then the one of those with the most bytes, then the one whose first replaced copy has the lowest address. The image never grows.
6. The report's sizes are those of the files, and it says plainly if the image doesn't fit.
7. Twelve kilobytes of firmware shrink within a second, even with hundreds of entries and kept ranges.
8. Without `--force`, `sample` never changes a file that was already there.
9. Kept code, with all that it calls, takes exactly as many steps as before, whether or not an entry reaches it.
10. Every address in the report and the map is true of the saved image.
11. A refusal writes nothing, and prints nothing on standard output. If the map can't be written, the output stays as it was, and if the output is refused, the map stays as it was (but see the open question).
12. No instruction that the cutter can reach from an entry is dropped, and nothing that kept code can lead to.
13. The dropped bytes and the table's savings add up to the difference between the two files.
14. A `shrink` that meets no error gives 0 exactly when it has saved an image that fits, with or without a map.

## Settled by the owner
- Padding, with 0xff or anything else that isn't an instruction, is malformed, and is never stripped.
- A run never includes a return or a halt, and isn't outlined if unreachable code follows it.
- A copy that ends the image is safe just when it would be if a subroutine had already been added after it. So it has to begin with nothing stashed.
- An image that doesn't fit is still written, with exit code 1.
- Shrinking goes on after the image fits, until no run saves a byte.
- `--keep` gives no warning of a range that no entry reaches, with or without `--drop-unreachable`.
- Code can lead on by a jump, a call or running on. A call that an entry reaches runs on only if it can return, and every other call is taken to return.
- Every call in a kept range counts, and all that its target can lead to is kept. A range's own jumps, and running on past its end, keep no timing, and there's no warning of that.
- What stays because kept code can lead to it isn't made reachable or kept by that.
- The cutter is only vouched for from 0 and the entries, so a service routine needs its `--entry` as well as its `--keep`.
- A map doesn't name its image. Two runs at once with the same output and map may leave one's image with the other's map.
- If only the report can't be printed, the exit code is 2, and the files have been saved.
- If the output is standard output, what the command prints follows the image.

## Other rules
- Bytecode is malformed if it's empty, is over 65,535 bytes, or has an unknown opcode, a cut-off operand or a target that isn't the start of an instruction. That goes for unreachable code too, so an image can't hold data.
- It's also malformed if any path could run off the end, overflow or underflow a stack, touch a return address, return with a number stashed or return from the main routine. Every branch is taken to go both ways.
- So that the stacks' depths can be known, recursion is refused, and so are two routines that share code, and paths or returns that meet with different depths.
- Every entry is a start of the main routine, with empty stacks. So it's malformed for one to lead to a return, to be called, to run into a called routine, or to be reached by another path with anything on either stack.
- Code is reachable if any entry reaches it. Keeping it doesn't make it so.
- Unreachable code that isn't dropped has its targets repaired, but it's never outlined. A run may call a routine that halts.
- `--drop-unreachable` checks the whole input first. It then drops every instruction that no entry reaches, unless it's kept, or kept code can lead to it. The rest stay in order, and the rounds go as they would on that smaller image.
- What follows a reachable call that never returns is unreachable, unless something else leads there.
- With that option, the report has a "Dropped" line, even for 0 bytes, and "Saved" includes those bytes. "Original", and every old address, are the input's. A dropped instruction's line in the map says `dropped`.
- Unreachable code may run off the end of the input, even if it's kept. That leads nowhere, so it keeps nothing more, though the first added subroutine then follows it.
- A run's copies are taken from the lowest address up: each safe one that doesn't overlap the last one taken. The others are left where they are, and don't count in a tie.
- A tie goes by sizes and addresses in the image as it stands in that round, with the subroutines made so far at its end.
- The movements stay the same, but not their timing: each added call costs two more steps.
- `shrink` refuses to write over its own input, and refuses a map that's the input or the output, even through a link that leads nowhere yet. Any other output or map is replaced without asking, whole or not at all.
- If the output turns out to be unwritable, the map is left as it was too, unless the output is a device.
- An output or a map that's an existing folder is refused as one, however it's written. Like any other failure to save, that comes after the input's own faults.
- An address has no sign, spaces or separators, and `0X` isn't `0x`. Leading zeros don't make it octal. A number of 2^63 or more counts as badly written.
- The first fault is the one that's reported, in this order: how the options are written, which files they name, bytes that don't decode, addresses that aren't an instruction's start, and paths through the code.
- If `sample`'s output is an existing file, even an empty one, or a link to one, it exits with 2, prints nothing on standard output, and names the file and `--force` in its message. A folder, a pipe, a device or a link that leads nowhere isn't such a file, so `--force` makes no difference to those.
- `run` refuses malformed bytecode as `shrink` does, but doesn't mind an image that's too large for the ROM. It stops after 10,000,000 steps, unless `--max-steps` says otherwise.
- The sample firmware reads a size as a percentage, and then piece numbers up to a 0. It skips a number that it has no piece for.
