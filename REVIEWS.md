# Reviews
## 2027-01-07, at commit 9ae425d
**No bug found.**

### What was tried
- About 19,000 generated images of up to 1,500 bytes, against a separate model written for this review. They had loops, crossing jumps, calls that never return, nearly full return stacks, dead code, entries and kept ranges, and half used `--drop-unreachable`. The image, the map, the report's words and figures, and about 900 refusals all matched.
- About 4,800 larger images, for crashes and time, most of them bred to be slow. None crashed. The slowest at 12 KB took 0.6 s.
- The limits: inputs of 1, 65,535 and 65,536 bytes, results of 8,191 to 8,193 bytes, 16,000 routines, a chain of 21,000 dead jumps, and an entry at every instruction.
- Files: one cut short, links and hard links, other spellings of the input's name, pipes, /dev/stdout, a full or closed standard output, two runs at once, and shrinking a shrunken image.

### For the owner to decide
None of these counts as a bug, but each could hurt a user. Images are in hex.

1. **Dropping can make kept code run on into another routine, with no warning.** This is the second open question in NOTES.md. Take `45 21 01 05 03 23 22 45 01 63 03 23 45`, with `--keep 1-6 --entry 8 --drop-unreachable`. Started at 1, the input lowers the blade, moves 5 5, raises it and halts. The `raise` and `halt` are dropped, so the output lowers, moves 5 5, and then cuts 99 99 with the blade still down. The exit code is 0. Address 1 wasn't given as an entry, so the ticket allows this. Should that code stay, or such a range be refused?
2. **A kept range that no entry reaches doesn't keep the timing of what it calls.** Take `43 08 00 45 43 08 00 45`, then `01 14 01 1e 23 21 22 21` twice, and `44`. With `--keep 4-8`, the routine at 8 gains two calls, and the report still has its "Kept" line. Adding `--entry 4` prevents that. You've settled that there's no warning. Should such a range's calls be kept anyway?
3. **A map can end up beside the wrong image.** Two runs at once, on different inputs but with the same output and map, left one's image with the other's map in 193 of 300 tries, and neither complained. README.md doesn't list that way. One that it does list also happened: with /dev/full as the output, the exit code is 2, but the old map has been replaced. Nothing in a map says which image it's for. Should it?
4. **Exit code 2 doesn't always mean that nothing was written.** With `shrink in.bin out.bin > /dev/full`, out.bin is replaced, and the report, with the entries' new addresses, is lost. Is that acceptable to your build scripts?
5. **Kept code that jumps to dead code keeps all that it leads to,** where the ticket would drop it. This is the first open question in NOTES.md. It's safe, but costs room: keeping one dead jump at the head of a chain of 21,000 kept all 63 KB.

### Noticed
- README.md's 0.2 s for 900 entries at 12 KB is a little low. 12,287 `lower`s and a `halt`, with 900 entries scattered over the first half, took 0.47 s. At 65,535 bytes, with an entry at each of the first 32,000, it took 9 s.
- With /dev/stdout as the output, what the command prints follows the image in the same stream, so `sample /dev/stdout | shrink /dev/stdin out.bin` is refused as malformed.
