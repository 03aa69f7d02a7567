# Reviews
## 2027-01-07, at commit 9ae425d
**No bug found.**

### What was tried
- About 19,000 generated images of up to 1,500 bytes, against a separate model written for this review. They had loops, crossing jumps, calls that never return, nearly full return stacks, dead code, entries and kept ranges, and half used `--drop-unreachable`. The image, the map, the report's words and figures, and about 900 refusals all matched.
- About 4,800 larger images, for crashes and time, most of them bred to be slow. None crashed. The slowest at 12 KB took 0.6 s.
- The limits: inputs of 1, 65,535 and 65,536 bytes, results of 8,191 to 8,193 bytes, 16,000 routines, a chain of 21,000 dead jumps, and an entry at every instruction.
- Files: one cut short, links and hard links, other spellings of the input's name, pipes, /dev/stdout, a full or closed standard output, two runs at once, and shrinking a shrunken image.

### For the owner to decide
None of these counts as a bug, but each could hurt a user. Images are in hex.

1. **Dropping can make kept code run on into another routine, with no warning.** This is the second open question in NOTES.md. Take `45 21 01 05 03 23 22 45 01 63 03 23 45`, with `--keep 1-6 --entry 8 --drop-unreachable`. Started at 1, the input lowers the blade, moves 5 5, raises it and halts. The `raise` and `halt` are dropped, so the output lowers, moves 5 5, and then cuts 99 99 with the blade still down. The exit code is 0. Address 1 wasn't given as an entry, so the ticket allows this. Should that code stay, or such a range be refused?
2. **A kept range that no entry reaches doesn't keep the timing of what it calls.** Take `43 08 00 45 43 08 00 45`, then `01 14 01 1e 23 21 22 21` twice, and `44`. With `--keep 4-8`, the routine at 8 gains two calls, and the report still has its "Kept" line. Adding `--entry 4` prevents that. You've settled that there's no warning. Should such a range's calls be kept anyway?
3. **A map can end up beside the wrong image.** Two runs at once, on different inputs but with the same output and map, left one's image with the other's map in 193 of 300 tries, and neither complained. README.md doesn't list that way. One that it does list also happened: with /dev/full as the output, the exit code is 2, but the old map has been replaced. Nothing in a map says which image it's for. Should it?
4. **Exit code 2 doesn't always mean that nothing was written.** With `shrink in.bin out.bin > /dev/full`, out.bin is replaced, and the report, with the entries' new addresses, is lost. Is that acceptable to your build scripts?
5. **Kept code that jumps to dead code keeps all that it leads to,** where the ticket would drop it. This is the first open question in NOTES.md. It's safe, but costs room: keeping one dead jump at the head of a chain of 21,000 kept all 63 KB.

### Noticed
- README.md's 0.2 s for 900 entries at 12 KB is a little low. 12,287 `lower`s and a `halt`, with 900 entries scattered over the first half, took 0.47 s. At 65,535 bytes, with an entry at each of the first 32,000, it took 9 s.
- With /dev/stdout as the output, what the command prints follows the image in the same stream, so `sample /dev/stdout | shrink /dev/stdin out.bin` is refused as malformed.

## 2027-01-07, a second review, at commit c60107d
**One bug found.**

### Bug: a refused output can still replace the map
It happens when the output is a folder that exists, written as `build/`, `build/.`, `.`, `./` or `..`. That's an easy slip, since it's how `cp` is used, and how a shell completes a folder's name.

    mkdir build
    shrinker sample a.bin
    shrinker sample b.bin --seed 2
    shrinker shrink a.bin build/fw.bin --map build/fw.map
    shrinker shrink b.bin build/ --map build/fw.map

- **The right answer:** the last command exits with 2, and leaves both files alone, as it does for `build` without the slash. NOTES.md says "A refusal writes nothing" (rule 11), and "If the output turns out to be unwritable, the map is left as it was too". README.md's exceptions are a kill, a failing disk and a device, and this is none of those.
- **What it did:** it exited with 2, and said only `"build/": the path or the operation is invalid`. But build/fw.map was replaced by the map for b.bin, whose image was never saved. build/fw.bin is still a.bin's, and only 44 of the 7,811 lines beside it are now the same as in its own map. A map that didn't exist is created too, and with `--map /dev/stdout` the refusal prints the whole map.

### What else was tried
- About 7,500 larger images than the first review compared, of about 2 to 64 KB, against a new model. They had long repeats with small differences, repeats within repeats, stray jumps, nearly full return stacks, entries and kept ranges, and half used `--drop-unreachable`. Every saved image matched, over 417,000 rounds. The model was too slow for 9 others.
- 1,200 samples, with seeds up to 2^64 − 1 and up to 30 styles. Each was run before and after shrinking, against a separate simulator, with inputs from −32,768 to 32,767. The movements and exit codes all matched.
- A failure at each sync and rename of a save with a map, and a limit on file sizes. No file was left half written, and the map only got ahead of the image when the disk failed, as README.md says.
- Names of 255 bytes, names that aren't UTF-8, a socket, `-`, open descriptors that lead to the input or the output, and misspelt options.
- About 6,600 images of 12 KB that were built to be slow (see "Noticed").

### For the owner to decide
1. **A copy that ends the image isn't outlined in the first round, and neither NOTES.md nor README.md says so.** Take `40 04 00 45 20 41 11 00`, and then `01 14 01 1e 23 22 43 03 00` twice. That's two branches that each end by calling a routine that halts. The report says "No safe repeat is worth a subroutine", though outlining those nine bytes saves 2, and the program does that if the halting routine comes last. With more code in front, an image of 8,193 bytes "DOES NOT FIT" where 8,191 was possible. The tests expect this, and it's close to what you settled for a run that unreachable code follows, so I haven't called it a bug. But rule 5 alone gives the other answer. Should such a copy be outlined, or the exception be written down?

### Noticed
- The slowest 12 KB image now known takes 0.8 to 1.0 s, with no options, which leaves rule 7 no margin. It's 8,987 `lower`s, a `halt`, and 1,100 unreachable jumps whose targets are spread evenly over the first 60% of the `lower`s. The same shape at 65,535 bytes, with 5,900 jumps, took 34 s. README.md gives 0.1 s and 3 s for the most awkward that were tried. Real firmware is unlikely to look like this.
