# Notes
## Rules that must always hold
1. Started at any entry's new address, the shrunken firmware moves the blade exactly as the original does from the old one, for the same input, and never overflows a stack. Address 0 is always an entry.
2. Every jump and call lands on the start of the instruction that it was meant for.
3. An added call never overflows the return stack.
4. Malformed bytecode is refused, and nothing is written.
5. Each round outlines the safe run that saves most, then the one of those with the most bytes, then the one whose first replaced copy has the lowest address. Sizes and addresses are those of the image as it stands in that round. The rounds go on until no run saves a byte, even once the image fits, and the image never grows.
6. The report's sizes are those of the files, and the dropped bytes and the table's savings add up to the difference between them. It says plainly if the image doesn't fit.
7. Twelve kilobytes of firmware shrink within a second, even with hundreds of entries and kept ranges.
8. Without `--force`, `sample` never changes a file that was already there, even an empty one or one that a link leads to. It exits with 2, and its message names the file and `--force`. A folder, a pipe, a device or a link that leads nowhere isn't such a file, so `--force` makes no difference to those.
9. Kept code, with all that it calls, takes exactly as many steps as before, whether or not an entry reaches it.
10. Every address in the report and the map is true of the saved image.
11. A refusal writes nothing, and prints nothing on standard output. If the map can't be written, the output stays as it was, and if the output is refused or can't be written, the map stays as it was. The exception is a device or a pipe that refuses the image, which may leave a new map, with exit code 2.
12. `--drop-unreachable` drops no instruction that the cutter can reach from an entry, and nothing that's kept or that kept code can lead to. It drops all the others, and leaves the rest in order.
13. A `shrink` that meets no error gives 0 exactly when it has saved an image that fits, with or without a map.

## Other rules
- Bytecode is malformed if it's empty, is over 65,535 bytes, or has an unknown opcode, a cut-off operand or a target that isn't the start of an instruction. That goes for unreachable code too, so an image can't hold data. Padding, with 0xff or anything else that isn't an instruction, is never stripped.
- It's also malformed if any path could run off the end, overflow or underflow a stack, touch a return address, return with a number stashed or return from the main routine. Every branch is taken to go both ways.
- So that the stacks' depths can be known, recursion is refused, and so are two routines that share code, and paths or returns that meet with different depths. Every entry is a start of the main routine, so it can't be called, or be reached by another path with anything on either stack.
- Code is reachable only if an entry reaches it. What follows a call that never returns is unreachable, unless something else leads there.
- Unreachable code that isn't dropped has its targets repaired, but it's never outlined. It may run off the end of the input, even if it's kept. That leads nowhere, so it keeps nothing more, though the first added subroutine then follows it.
- A run never includes a return or a halt, though it may call a routine that halts. A copy that ends the image has to begin with nothing stashed.
- A map that's the input or the output is refused by any name, even through a link that leads nowhere yet. Any other map is replaced without asking.
- An address has no sign, spaces or separators, and `0X` isn't `0x`. Leading zeros don't make it octal. A number of 2^63 or more counts as badly written.
- The first fault is the one that's reported, in this order: how the options are written, which files they name, bytes that don't decode, addresses that aren't an instruction's start, paths through the code, and a failure to save. An output or a map that's a folder, however it's written, is refused as one, and that counts as a failure to save.
- `run` refuses malformed bytecode as `shrink` does, but doesn't mind an image that's too large for the ROM. It stops after 10,000,000 steps, unless `--max-steps` says otherwise.
- The sample firmware skips a number that it has no piece for.
