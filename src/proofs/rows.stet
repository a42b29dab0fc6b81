// Why the rows hold each touched cube, and each crossing just once.
part of rows

// Whether the patch crosses the cube's row before it, in one of these cubes.
spec fn crosses_among(cubes: [Cube], patch: Patch, cube: Cube) -> Bool {
  any other in cubes { crosses_in(other, patch, cube) }
}

spec fn crosses_in(other: Cube, patch: Patch, cube: Cube) -> Bool {
  other.y == cube.y
    and other.z == cube.z
    and other.x < cube.x
    and crossing.crossing_x(patch.triangle, cube.y, cube.z, patch.side) == other.x
}

proof fn patch_has_its_crossings(patch: Patch, cube: Cube) {
  require not patch.cubes.has(cube)
  claim crosses_among(patch.cubes, patch, cube)
    == crossing.is_before(patch.triangle, cube, patch.side)

  crossing.crossed_cube_is_touched(patch.triangle, cube, patch.side)
  crossing.crossing_is_on_its_true_side(patch.triangle, cube, patch.side)
  if crossing.crossing_x(patch.triangle, cube.y, cube.z, patch.side) is some(x) {
    prove patch.cubes.has(Cube { ..cube, x })
  }
}

spec fn has_marks_of(touched: Map<(Int, Int), Row>, patches: [Patch], cube: Cube) -> Bool {
  is_marked(touched, cube) == patches.any(patch => patch.cubes.has(cube))
    and (is_marked(touched, cube)
      or count_before(touched, cube)
        == patches.count(patch => crossing.is_before(patch.triangle, cube, patch.side)))
}

proof fn ends_are_outside(row: Row) {
  require row.is_finished()
  claim every x: Int {
    if row.kind_of(x) == :inside {
      row.surface.size > 0 and row.surface[0] < x < row.surface[row.surface.size - 1]
    }
  } by {
    prove any other in row.crossings { other < x }
    prove any other in row.crossings { other >= x }
  }
}

proof fn gap_is_all_alike(row: Row, at: Int) {
  require row.is_in_order(), 1 <= at < row.surface.size
  claim every x in row.surface[at - 1] + 1..row.surface[at] {
    row.kind_of(x) == row.kind_of(row.surface[at - 1] + 1)
  } by {
    prove every other in row.surface { other <= row.surface[at - 1] or other >= row.surface[at] }
    prove row.crossings_before(x) == row.crossings_before(row.surface[at - 1] + 1)
  }
}

spec fn run_symbol(runs: [Run], x: Int) -> u8 {
  if runs_have(runs, x) { 'o' } else { '.' }
}
