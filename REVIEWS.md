# Reviews

## 2027-01-07, second review, at e5092b2
**No bug was found.** This review looked where the one below didn't, and that one's six cases are still open. The cases here also follow README.md and NOTES.md, but could hurt a user.

### For the owner to decide, worst first
Each exits with 0 and gives no warning. The options are `--size 1 --show volume`, unless a case says otherwise.

1. **Should a face that's far from flat get a warning?** The ticket speaks of rounded corners, but any bend is accepted, and the fold then decides the solid. This block gets bounds of 271,842 and 329,858. Mirrored in x, or turned a quarter about z, it gets 169,971 and 231,868, so a left-hand part and its right-hand twin differ by half.

       v 0 0 0
       v 100 0 0
       v 100 100 0
       v 0 100 0
       v 0 0 70
       v 100 0 10
       v 100 100 10
       v 0 100 10
       f 1 2 3 4
       f 5 6 7 8
       f 1 2 6 5
       f 2 3 7 6
       f 3 4 8 7
       f 4 1 5 8

   - It can open a void between parts. Mirror the block, and add a second part that fills the space above it up to z = 100. With `--parts`, `all parts` has a max volume of 1,061,208 if both give the shared face four corners. If the upper one has it as `f 5 6 7` and `f 5 7 8`, that falls to 979,926, where the two should fill 1,000,000.
   - It can put inside cubes over an arrowhead's notch. Keep those faces, but stand the block on (0, 0), (100, 10), (0, 20), (60, 10), with its top corners at z = 10, 10, 10 and 31. `--show cubes` then has `30,10,15,1,inside`, which is beyond the block's walls. With 29 for 31, that cube is outside.
2. **Should a part that ends up with no cubes get a warning?** With `--parts`, list a box from 10 to 90 as `o chip`, and then one from 0 to 100 as `o resin`. The chip's table is all zeros, and the list has no line for it. The order is often the exporter's choice, and not the user's.
3. **Should two whole solids with one name be one part?** Name both of those boxes `o Body1`, as bodies from different components may be. The inner one is a void, and `all parts` has a max volume of 586,656.
4. **Should a file that's cut short between solids be noticed?** With `--parts --size 4`, the first 22 to 31 lines of examples/potted.obj are accepted as resin with no chip. From line 23 on, the file has a part with no faces, and from line 24, corners that no face uses. So a warning for case 5 of the review below would catch most of these too.
5. **Should a part's name be printed raw?** The file may be someone else's. A name with the bytes ESC `[8m` reaches the terminal as it is, and that code hides the text after it. `o =1+1` reaches the CSV list as `=1+1`, which a spreadsheet takes for a formula.

### What was tried
Most runs used the program that `stet release` writes. The timings used that of `stet build`.
- **Refusals.** 6,000 drawn files against a separate exact check, with missing and repeated faces, long edges that meet short ones, shuffled parts and bad lines. All 3,851 refusals had the right exit code, and came in the order that NOTES.md gives. Each line number, part name and doubled corner was right, and each gap was a real one.
- **Units.** 3,000 drawn sizes, with up to 45 halvings and coordinates at and just past the limit. The 1,401 within the limits printed every position, size and volume exactly, and the rest were refused.
- **Many parts.** 150 assemblies of 20 to 60 overlapping boxes, with exact copies, odd names and up to three halvings. All three views matched a separate version line for line, including the letters past Z and the list's order.
- **Old answers.** 500 models of triangles alone got the same bytes and exit codes as at d801e11, before faces with four corners were read.
- **Input and output.** Repeated and malformed options, odd file names, closed and non-blocking streams, input that comes a byte at a time, and a CR LF at the edge of a buffer. A file that was replaced during a run gave the old file's answer, and one that was emptied was refused.
- **Time and memory.** 250,000 parts, 20,001 copies of one, 79,507 blocks that share faces, corners at multiples of 2³², a chain of 200,000 solids in both orders, and rods and plates along different axes. None took over 13 s. A thousand overlapping rods, each 3,000 cubes long, took 55 s, which is README.md's cost of long, thin triangles. The 250,000 parts with `--refine 12` took 441 MB, against 199 MB without `--parts`, a little over README.md's "about twice".

## 2027-01-07, at 9276377
**No bug was found.** The cases below all follow README.md, but could hurt a user.

### For the owner to decide, worst first
Each exits with 0 and gives no warning. "The box" runs from (0, 0, 0) to (100, 100, 100), holds 1,000,000, and has a face with four corners on each side. The options are `--size 1 --show volume`.

1. **Should a doubled solid that the check misses be caught?** Follow the box with a copy in triangles that are cut along the other diagonals. It has no inside, and a max volume of 120,016. It's still accepted with a side left out of both copies. Two exact copies that share a corner with a small, sound box are missed too, with a max volume of 121,736.
2. **Should `#` inside a part's name start a comment?** With `--parts`, name the box `o Body#1`, and a box from 10 to 90 inside it `o Body#2`. They become one part, `Body`, so the inner one is a void, and `all parts` has a max volume of 586,656. Named `Body1` and `Body2`, they get 1,061,208.
3. **Should overlapping solids get a warning?** Those two boxes also get 586,656 without `--parts`, and with it if they're named by `g` lines.
4. **Should the two sides of a thin, twisted solid be folded alike?** Each face picks its own diagonal, so moving one corner by 1 can change the volume fourfold. With `--refine 2`, this plate gets bounds of 167,387.75 and 177,895.5. With its fifth corner at `0 0 4`, it holds 40,000, and gets 34,650.875 and 45,441.125. Cutting both sides along matching diagonals by hand, either way, also gives 34,000 to 46,000.

       v 0 0 0
       v 100 0 40
       v 100 100 0
       v 0 100 40
       v 1 0 4
       v 100 0 44
       v 100 100 4
       v 0 100 44
       f 1 2 3 4
       f 5 6 7 8
       f 1 2 6 5
       f 2 3 7 6
       f 3 4 8 7
       f 4 1 5 8

5. **Should corners that no face uses get a warning?** Two files that count their corners from 1 can't be joined with `cat`, since the second's faces then name the first's corners. With `--parts`, a file for the box and one for the inner box are accepted that way. The inner part takes the outer one's shape, with a min volume of 941,192 where it holds 512,000.
6. **Should a bow tie be refused?** NOTES.md asks this too. A prism on (0, 0), (100, 100), (100, 0), (0, 100) has one notch of each end filled with surface cubes. That only loosens the max volume.

### What was tried
- 1,200 drawn models against a separate exact version, which clips triangles to cubes and counts crossings along z. They had bent, notched, crossed and collapsed faces, mixed with triangles, in up to three parts, with mixed line endings, fractional sizes, refining and coordinates near 10¹². All three views matched for 1,069, and the other 131 were rightly refused as doubled.
- Sizes, refinements, coordinates and corner numbers at and past their limits. A box's file cut at every byte, a byte-order mark, UTF-16, odd part names, a link, pipes, a folder, a full disk, and the program's own output as its input. A core that exactly fills a hollow is refused, as README.md says.
- Half a million faces with four corners took 3.3 s and 160 MB, against 3.6 s and 160 MB as triangles. Shuffling them, ending their lines with CR, or changing part at every face cost no more time. With `--parts`, 83,000 boxes in a line and 199 nested ones took about as long as without.
- A large box, wide plates, long rods, and boxes 10¹² apart. Only a rod five million cubes long passed README.md's memory estimate, by about a fifth. It took 26 s.
