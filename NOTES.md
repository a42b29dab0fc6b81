# Notes

## Open questions about the spec
- Should a run that's cut off, as by `| head`, still warn? It doesn't. A run can be refused until its last byte is written, as on a full disk, so the warnings wait until then.
- Should a name also be refused for one of Unicode's control characters, such as U+009B, which some terminals take for ESC `[`? The ticket names only the bytes below 32 and 127, so such a name is printed as it is in the tables and the list.

## Rules that must always hold
1. Every cube that the surface touches is marked as surface, and no other cube is.
2. A row that passes exactly through an edge or a corner never flips inside and outside by mistake.
3. Halving the cube size never loosens the volume bounds.
4. The model's true volume is between the bounds.
5. Refining the surface cubes gives the same answer as starting with the smaller cubes.
6. A model that has a hole, or numbers too large to handle exactly, is refused. I never get a wrong answer for it.
7. A closed model is refused as doubled just when it has a doubled piece, whatever the order of its faces and their corners. README.md says what that is.
8. The check for doubling changes no answer or refusal for a model with no doubled piece.
9. A cube that the surface only grazes is surface, even at one corner. So a face that lies between two cubes makes both of them surface, and a box that is exactly one cube gets 27.
10. Crossings decide what's inside, whichever way the triangles face. So where two solids overlap is outside, and isn't part of the volume in rule 4.

With `--parts`, those rules hold for each part alone, and these for the assembly:

11. Where parts overlap, the later one wins. A cube inside a part becomes inside, and belongs to that part only. A cube on its surface becomes surface, and belongs to it as well as to any that had it. So a face that's buried in a later part is no longer surface, and a hollow doesn't erase what's in it.
12. A cube is inside and belongs to a part just when it's inside that part and outside every later one.
13. A part's volume, less what later parts take, is between its bounds. The volume that the parts fill together is between those of `all parts`.
14. Halving the size never loosens any table's bounds, and refining gives the same cubes, parts and counts as starting with the smaller cubes.
15. An assembly is refused unless each part by itself is closed and has no doubled piece. Different parts may overlap, share faces or be exact copies.

A face with four corners is cut into triangles as it's read, and all those rules hold for the triangles. These hold for the cut:

16. It keeps the face's edges, so it never opens or closes a gap.
17. A flat face is refused if two of its edges cross at a single point that isn't a corner. Any other is covered exactly, even if a corner points inward. So a box gets the same cubes and bounds whether each side is one face or two triangles.
18. A face gives the same triangles, or the same refusal, whichever corner it starts at, and whichever way round it goes. So rule 7 holds for such faces, and solids that share a bent face still meet along all of it.
19. A face with three corners is left as it is, so a model that has only triangles isn't affected.

For slips in a file:

20. A run warns just when it isn't refused, and a corner is unused or a part has no cubes of the smallest size. A warning changes neither the output nor the exit code.
21. No part's name has a byte below 32 or the byte 127, so none reaches the output.

## Other rules
- A part that shares even one surface cube with a later one, as an exact copy does, has cubes and gets no warning.
- Only a face uses a corner. A line or a point that names it doesn't.
- A model is closed if every stretch of every edge borders an even number of triangles. So a long edge may meet two short ones, and solids may share an edge or a face. A shared face is still surface.
- In a piece that isn't doubled, two copies of a face cancel: they close each other's edges, and enclose nothing. Rules 4 and 6 go by that, even for the doubling that rule 7 misses.
- A doubled piece is reported after a malformed line or a gap, and ahead of a size that's too fine for the model's coordinates.
- With `--parts`, the first bad part is reported, whatever its fault. That comes after a malformed line or a file with no triangles, and ahead of a size that's too fine for any part's coordinates.
- Corners are matched by position, not by their number in the file, and it doesn't matter which way a triangle faces.
- A triangle with no area is accepted, and the cubes that it touches are surface.
- A model with no triangles is refused.
- A coordinate may be written as `3.000`, but `3.5` and `3e0` are refused.
- A face has three or four corners, all listed above it. A wrong number of corners is reported ahead of one that isn't listed, and that ahead of edges that cross.
- Each statement is on one line, which ends with LF, CR LF or CR. A backslash doesn't continue it.
- Whatever follows a corner's three coordinates is ignored, since it's usually a weight or a color.
- OBJ's textures, normals, colors, groups, materials, lines and points are ignored, and so are objects without `--parts`. Any other statement is refused.
- A part's name is compared and printed byte for byte, even if it isn't UTF-8. Only a refusal or a warning replaces such bytes, and escapes Unicode's control characters and direction marks.
- Spaces, tabs and form feeds separate words, so they never count as control characters in a name. Any other is refused even if its `o` line has no faces.
- Any `#` starts a comment, except among the words after `o`. So `o#lid` has no name.
- `o unnamed` names the same part as the faces that have no name.
- The layers cover the smallest block that holds all the surface cubes.
- The table counts in cubes of each line's size, so an inside cube counts as eight on the next line.
- The list of cubes has the inside ones first, largest first, and then the surface. Each group is ordered by z, then y, then x.
