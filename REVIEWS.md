# Reviews

## 2027-01-07, at 9276377
**No bug was found.** The cases below all follow README.md, but could hurt a user.

### For the owner to decide, worst first
Each exits with 0 and gives no warning. "The box" runs from (0, 0, 0) to (100, 100, 100), holds 1,000,000, and has a face with four corners on each side. The options are `--size 1 --show volume`.

1. **Should a doubled solid that the check misses be caught?** Follow the box with a copy in triangles that are cut along the other diagonals. It has no inside, and a max volume of 120,016. It's still accepted with a side left out of both copies. Two exact copies that share a corner with a small, sound box are missed too, with a max volume of 121,736.
2. **Should `#` inside a part's name start a comment?** With `--parts`, name the box `o Body#1`, and a box from 10 to 90 inside it `o Body#2`. They become one part, `Body`, so the inner one is a void, and `all parts` has a max volume of 586,656. Named `Body1` and `Body2`, they get 1,061,208.
3. **Should overlapping solids get a warning?** Those two boxes also get 586,656 without `--parts`, and with it if they're named by `g` lines.
4. **Should the two sides of a thin, twisted solid be folded alike?** Each face picks its own diagonal, so moving one corner by 1 can change the volume fourfold. With `--refine 2`, this plate gets bounds of 167,387.75 and 177,895.5. With its fifth corner at `0 0 4`, it holds 40,000, and gets 34,650.875 and 45,441.125. Cutting both sides along matching diagonals by hand, either way, also gives 34,000 to 46,000.

       v 0 0 0
       v 100 0 40
       v 100 100 0
       v 0 100 40
       v 1 0 4
       v 100 0 44
       v 100 100 4
       v 0 100 44
       f 1 2 3 4
       f 5 6 7 8
       f 1 2 6 5
       f 2 3 7 6
       f 3 4 8 7
       f 4 1 5 8

5. **Should corners that no face uses get a warning?** Two files that count their corners from 1 can't be joined with `cat`, since the second's faces then name the first's corners. With `--parts`, a file for the box and one for the inner box are accepted that way. The inner part takes the outer one's shape, with a min volume of 941,192 where it holds 512,000.
6. **Should a bow tie be refused?** NOTES.md asks this too. A prism on (0, 0), (100, 100), (100, 0), (0, 100) has one notch of each end filled with surface cubes. That only loosens the max volume.

### What was tried
- 1,200 drawn models against a separate exact version, which clips triangles to cubes and counts crossings along z. They had bent, notched, crossed and collapsed faces, mixed with triangles, in up to three parts, with mixed line endings, fractional sizes, refining and coordinates near 10¹². All three views matched for 1,069, and the other 131 were rightly refused as doubled.
- Sizes, refinements, coordinates and corner numbers at and past their limits. A box's file cut at every byte, a byte-order mark, UTF-16, odd part names, a link, pipes, a folder, a full disk, and the program's own output as its input. A core that exactly fills a hollow is refused, as README.md says.
- Half a million faces with four corners took 3.3 s and 160 MB, against 3.6 s and 160 MB as triangles. Shuffling them, ending their lines with CR, or changing part at every face cost no more time. With `--parts`, 83,000 boxes in a line and 199 nested ones took about as long as without.
- A large box, wide plates, long rods, and boxes 10¹² apart. Only a rod five million cubes long passed README.md's memory estimate, by about a fifth. It took 26 s.
