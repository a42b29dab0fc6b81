// Why no touched cube is lost by splitting: a point of a cube is also a point of its parent.
part of patch

// The list has the touched cubes that a scan by z, then y, then x reaches before this position.
spec fn covers_before(
  cubes: [Cube],
  triangle: Triangle,
  side: Int,
  x: Int,
  y: Int,
  z: Int,
) -> Bool {
  every cube: Cube {
    if touches(triangle, cube, side) and (cube.z, cube.y, cube.x) < (z, y, x) { cubes.has(cube) }
  }
}

spec fn has_no_extras(cubes: [Cube], triangle: Triangle, side: Int) -> Bool {
  has_no_repeats(cubes) and every cube in cubes { touches(triangle, cube, side) }
}

spec fn all_before(cubes: [Cube], x: Int, y: Int, z: Int) -> Bool {
  every cube in cubes { (cube.z, cube.y, cube.x) < (z, y, x) }
}

spec fn covers_children(cubes: [Cube], triangle: Triangle, side: Int, parents: [Cube]) -> Bool {
  every cube: Cube {
    if touches(triangle, cube, side) and parents.has(space.parent_of(cube)) { cubes.has(cube) }
  }
}

proof fn parent_cell_holds(weights: Weights, a: Int, b: Int, c: Int, index: Int, side: Int) {
  require side > 0, weights.total() > 0, is_in_cell(weights, a, b, c, index, side)
  claim is_in_cell(weights, a, b, c, index.floor_div(2), 2 * side)
}

pub proof fn parent_is_touched(triangle: Triangle, cube: Cube, side: Int) {
  require side > 0, touches(triangle, cube, side)
  claim touches(triangle, space.parent_of(cube), 2 * side)

  Triangle { a, b, c } = triangle
  prove every weights: Weights {
    if meets_at(weights, triangle, cube, side) {
      meets_at(weights, triangle, space.parent_of(cube), 2 * side)
    }
  } by {
    parent_cell_holds(weights, a.x, b.x, c.x, cube.x, side)
    parent_cell_holds(weights, a.y, b.y, c.y, cube.y, side)
    parent_cell_holds(weights, a.z, b.z, c.z, cube.z, side)
  }
}
