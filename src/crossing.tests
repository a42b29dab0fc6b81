import ./near_miss
import ./reference { Corner, SmallSide }

fn crossed_cubes(triangles: [Triangle], y: Int, z: Int, side: Side) -> List<Int> {
  triangles.filter_map(triangle => crossed_cube(triangle, y, z, side)).sorted()
}

test "a row through an edge or a corner crosses the surface once there, or only grazes it" {
  side = each(1, 250_000_000_000)
  triangles = reference.octahedron(4 * side)
  expect crossed_cubes(triangles, 1, 1, side) == [-2, 2]  // through two faces
  expect crossed_cubes(triangles, 1, 0, side) == [-3, 3]  // through two edges
  expect crossed_cubes(triangles, 0, 0, side) == [-4, 4]  // through two corners
  expect crossed_cubes(triangles, 2, 2, side) == []       // grazing an edge
  expect crossed_cubes(triangles, -2, -2, side) == [0, 0]
  expect crossed_cubes(triangles, 0, -4, side) == []  // grazing a corner
  expect crossed_cubes(triangles, -4, 0, side) == [0, 0]
}

test "every row leaves a solid as often as it enters" (corners: [Corner; 4], side: SmallSide) {
  [a, b, c, d] = corners
  triangles = reference.tetrahedron(a, b, c, d)
  for z in -5..=5 {
    for y in -5..=5 { expect crossed_cubes(triangles, y, z, side).size % 2 == 0 }
  }
}

test "a crossing is in a cube that the triangle touches" (
  a: Corner,
  b: Corner,
  c: Corner,
  side: SmallSide,
) {
  triangle = reference.triangle_of(a, b, c)
  for z in -5..=5 {
    for y in -5..=5 {
      x = crossed_cube(triangle, y, z, side) else continue
      expect reference.shares_a_point(triangle, space.Cube { x, y, z }, side)
    }
  }
}

fn expect_exact(near_misses: [near_miss.NearMiss]) {
  for near in near_misses {
    near_miss.NearMiss { triangle, cube, side } = near
    crossed = crossed_cube(triangle, cube.y, cube.z, side)
    expect (crossed is not none)
      == reference.nudged_line_hits(triangle, cube.y * side, cube.z * side)
    if crossed is some(x) {
      expect reference.cuts_lowest_edge(triangle, space.Cube { ..cube, x }, side)
    }
  }
}

test "one step decides whether a row crosses a huge triangle, and in which cube" (seed: u64) {
  expect_exact(near_miss.at_all_sizes(seed))
}

test "the closest miss of a row's line is still a miss" {
  expect_exact(near_miss.closest(each(1, 999_983, space.max_coordinate)))
}
