# Notes

## Open questions about the spec
- **What is inside where two solids overlap?** The spec has crossings flip inside and outside, so the overlap counts as outside, just as a solid within a solid is a hollow. Join overlapping parts before converting them.
- **Does a cube that the surface only grazes count as touched?** Yes, even at one corner. So a face that lies between two cubes makes both of them surface.

## Rules that must always hold
1. Every cube that the surface touches is marked as surface, and no other cube is.
2. A row that passes exactly through an edge or a corner never flips inside and outside by mistake.
3. Halving the cube size never loosens the volume bounds.
4. The model's true volume is between the bounds.
5. Refining the surface cubes gives the same answer as starting with the smaller cubes.
6. A model that has a hole, or numbers too large to handle exactly, is refused. I never get a wrong answer for it.
