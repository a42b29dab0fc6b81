import ./reference { Corner, SmallSide, point }

test "a patch lists each touched cube once, and no others" (
  a: Corner,
  b: Corner,
  c: Corner,
  side: SmallSide,
) {
  triangle = reference.triangle_of(a, b, c)
  cubes = Patch(triangle, side).cubes.sorted_by(cube => (cube.z, cube.y, cube.x))
  expect cubes
    == reference.nearby_cubes(side).filter(cube => reference.shares_a_point(triangle, cube, side))
}

test "a long diagonal isn't tested against its whole bounding box" {
  length = 2000
  end = point(length, length, length)
  patch = Patch(Triangle { a: point(0, 0, 0), b: end, c: end }, 1)

  // It touches the eight cubes around each grid point on it, and neighboring points share a cube.
  expect patch.cubes.size == 8 * (length + 1) - length
}
