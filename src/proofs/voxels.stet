// Why the rows and the tally are the model's true ones.
part of voxels

proof fn patches_give_true_kinds(rows: Rows, patches: [Patch], side: Side) {
  require every patch in patches { patch.side == side }
  require rows.is_made_of(patches)
  claim every cube: Cube {
    rows.kind_of(cube) == true_kind(triangles_of(patches), cube, side)
  }

  triangles = triangles_of(patches)
  prove every cube: Cube { rows.kind_of(cube) == true_kind(triangles, cube, side) } by {
    prove solid.is_touched(triangles, cube, side) == patches.any(patch => patch.cubes.has(cube))
    prove triangles.count(triangle => crossing.is_before(triangle, cube, side))
      == patches.count(patch => crossing.is_before(patch.triangle, cube, patch.side))
  }
}
