# Notes

## Rules that must always hold
These hold for the triangles that the faces are cut into. With `--parts`, rules 1 to 3 hold for each part alone.

1. A cube is surface just if the surface touches it, even at one corner. So a face that lies between two cubes makes both of them surface, and a box that is exactly one cube gets 27.
2. Crossings decide which of the other cubes are inside, whichever way the triangles face, so the space where two solids overlap is outside. A row that passes exactly through an edge or a corner never flips inside and outside by mistake.
3. A closed model is refused as doubled just when it has a doubled piece, whatever the order of its faces and their corners. README.md says what that is.
4. A model or a part that has a hole, or numbers too large to handle exactly, is refused, and never gets a wrong answer. Each part is checked by itself, so different parts may overlap, share faces or be exact copies.
5. Where parts overlap, the later one wins. A cube belongs to a part just when it's inside that part or on its surface, and is inside no later one. It's inside just when it's inside some part and outside every later one, and outside just when it's outside them all.
6. The true volume, as rule 2 defines it, is between the bounds. For a part, that's its volume less what later parts take, and for `all parts`, the volume that they fill together.
7. Halving the cube size never loosens any table's bounds, and refining gives the same cubes, parts and counts as starting with the smaller cubes.
8. Cutting a face with four corners keeps its edges, so it never opens or closes a gap.
9. A flat face is refused if two of its edges cross at a single point that isn't a corner. Any other is covered exactly, even if a corner points inward. So a box gets the same cubes and bounds whether each side is one face or two triangles.
10. A face gives the same triangles, or the same refusal, whichever corner it starts at, and whichever way round it goes. So solids that share a bent face still meet along all of it.
11. A run warns just when it's neither refused nor cut off, and a corner is unused or a part has no cubes of the smallest size. A warning changes neither the output nor the exit code.
12. No part's name has a byte below 32 or the byte 127, so none reaches the output.

## Other rules
Reading:
- Each statement is on one line, which ends with LF, CR LF or CR. A backslash doesn't continue it.
- Any `#` starts a comment, except among the words after `o`. So `o#lid` has no name.
- OBJ's textures, normals, colors, groups, materials, lines and points are ignored. Any other statement but `v`, `f` and `o` is refused.
- A coordinate may be written as `3.000`, but `3.5` and `3e0` are refused.
- Whatever follows a corner's three coordinates is ignored, since it's usually a weight or a color.
- Spaces, tabs and form feeds separate words, so they never count as control characters in a name. Any other is refused even if its `o` line has no faces.
- A part's name is compared and printed byte for byte, even if it isn't UTF-8. Only a refusal or a warning replaces such bytes, and escapes Unicode's control characters and direction marks.
- `o unnamed` names the same part as the faces that have no name.

Which models are accepted:
- A model with no triangles is refused.
- Corners are matched by position, not by their number in the file.
- A long edge may meet two short ones, and solids may share an edge. A face that they share is still surface.
- A triangle with no area is accepted, and the cubes that it touches are surface.
- In a piece that isn't doubled, two copies of a face cancel: they close each other's edges, and enclose nothing. Rules 4 and 6 go by that, even for the doubling that rule 3 misses.

Which fault is reported:
- In a face, a wrong number of corners is reported ahead of one that isn't listed, and that ahead of edges that cross.
- A doubled piece is reported after a malformed line or a gap, and ahead of a size that's too fine for the model's coordinates.
- The first bad part is reported whatever its fault. That comes after a malformed line or a file with no triangles, and ahead of a size that's too fine for any part's coordinates.

Output and warnings:
- The layers cover the smallest block that holds all the surface cubes.
- The table counts in cubes of each line's size, so an inside cube counts as eight on the next line.
- The list of cubes has the inside ones first, largest first, and then the surface. Each group is ordered by z, then y, then x.
- Only a face uses a corner. A line or a point that names it doesn't.
- A part that shares even one surface cube with a later one, as an exact copy does, has cubes and gets no warning.
