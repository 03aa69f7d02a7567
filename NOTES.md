# Notes
## Open questions
- **Should an image that still doesn't fit be written?** The spec only asks the report to say so. It is written, and the exit code is 1, so that a build script stops before it burns a ROM.
- **Should shrinking stop as soon as the image fits?** It doesn't. It goes round until no run saves a byte, which leaves the most room and costs the cutter some extra calls.
- **Does it matter which run wins a tie?** The spec doesn't say, but it changes the output's bytes, and sometimes its size. So ties go as they always have. Settling them takes most of the time on awkward images, which is up to 15 s at 65,535 bytes. A simpler rule should be faster, and would change the output once.

## Rules that must always hold
1. The shrunken firmware moves the blade exactly as the original does, for the same input.
2. Every jump and call lands on the start of the instruction that it was meant for.
3. An added call never overflows the return stack.
4. Malformed bytecode is refused, and nothing is written.
5. Each round outlines the safe run that saves most, and the image never grows.
6. The report's sizes are those of the files, and it says plainly if the image doesn't fit.
7. Twelve kilobytes of firmware shrink in about a second, or less.

## Other rules
- Bytecode is malformed if it's empty, is over 65,535 bytes, or has an unknown opcode, a cut-off operand or a target that isn't the start of an instruction. That goes for unreachable code too, so an image can't hold data or padding.
- It's also malformed if any path could run off the end, overflow or underflow a stack, touch a return address, return with a number stashed or return from the main routine. Every branch is taken to go both ways.
- So that the stacks' depths can be known, recursion is refused, and so are two routines that share code, and paths or returns that meet with different depths.
- Unreachable code is kept and its targets are repaired, but it's never outlined. Nor is a run that has a return or a halt, or that unreachable code follows. A run may call a routine that halts.
- A copy of a run that isn't safe where it stands is left there, and the other copies are still outlined.
- If two runs save the same, the winner is the one that src/plain/search.stet chooses, so the same image always gives the same result.
- The movements stay the same, but not their timing: each added call costs two more steps.
- `shrink` refuses to write over its own input. Any other output file is replaced whole or not at all.
- `run` refuses malformed bytecode as `shrink` does, but doesn't mind an image that's too large for the ROM. It stops after 10,000,000 steps, unless `--max-steps` says otherwise.
- The sample firmware reads a size as a percentage, and then piece numbers up to a 0. It skips a number that it has no piece for.
