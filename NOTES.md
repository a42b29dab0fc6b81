# Notes

## Open questions about the spec
- **What is inside where two solids overlap?** The spec has crossings flip inside and outside, so the overlap counts as outside, just as a solid within a solid is a hollow. Two boxes of side 100 that are offset by 10 fill 1,100,000 together, and get a max volume of 320,096 at size 1, with no warning. The alternative is to count crossings by the way that they face, which would give the union, but needs every triangle to face outward.
- **Should a model whose faces are listed twice be refused?** A two-sided export is one, and so is a file joined to itself. Today it's accepted with no warning. Each crossing counts twice, so nothing is inside, and a hole isn't noticed. Doubled, examples/diamond.obj gets a max volume of 98.03125 at size 0.125, where one copy holds 457⅓. So rules 4 and 6 hold only if two copies of a face are meant to cancel. The alternative is to refuse faces that coincide, which would also refuse solids that share a face.
- **Does a cube that the surface only grazes count as touched?** Yes, even at one corner. So a face that lies between two cubes makes both of them surface, and a box that is exactly one cube gets 27. The alternative gives tighter bounds, but leaves some touched cubes unmarked.

## Rules that must always hold
1. Every cube that the surface touches is marked as surface, and no other cube is.
2. A row that passes exactly through an edge or a corner never flips inside and outside by mistake.
3. Halving the cube size never loosens the volume bounds.
4. The model's true volume is between the bounds.
5. Refining the surface cubes gives the same answer as starting with the smaller cubes.
6. A model that has a hole, or numbers too large to handle exactly, is refused. I never get a wrong answer for it.

## Other rules
- A model is closed if every stretch of every edge borders an even number of triangles. So a long edge may meet two short ones, and solids may share an edge or a face. A shared face is still surface.
- Corners are matched by position, not by their number in the file, and it doesn't matter which way a triangle faces.
- A triangle with no area is accepted, and the cubes that it touches are surface.
- A model with no triangles is refused.
- A coordinate may be written as `3.000`, but `3.5` and `3e0` are refused.
- A face has exactly three corners, all listed above it.
- Each statement is on one line, which ends with LF, CR LF or CR. A backslash doesn't continue it.
- Whatever follows a corner's three coordinates is ignored, since it's usually a weight or a color.
- OBJ's textures, normals, colors, groups, materials, lines and points are ignored. Any other statement is refused.
- The layers cover the smallest block that holds all the surface cubes.
- The table counts in cubes of each line's size, so an inside cube counts as eight on the next line.
- The list of cubes has the inside ones first, largest first, and then the surface. Each group is ordered by z, then y, then x.
