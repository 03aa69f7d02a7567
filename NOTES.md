# Notes
## Open questions
- **Should an image that still doesn't fit be written?** The spec only asks the report to say so. It is written, and the exit code is 1, so that a build script stops before it burns a ROM.
- **Should shrinking stop as soon as the image fits?** It doesn't. It goes round until no run saves a byte, which leaves the most room and costs the cutter some extra calls.

## Rules that must always hold
1. The shrunken firmware moves the blade exactly as the original does, for the same input.
2. Every jump and call lands on the start of the instruction that it was meant for.
3. An added call never overflows the return stack.
4. Malformed bytecode is refused, and nothing is written.
5. Each round outlines the safe run that saves most, and the image never grows.
6. The report's sizes are those of the files, and it says plainly if the image doesn't fit.
7. Twelve kilobytes of firmware shrink in about a second, or less.
