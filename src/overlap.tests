import ./near_miss
import ./reference { Corner, SmallSide, point }

test "the overlap test agrees with a search for a shared point" (
  a: Corner,
  b: Corner,
  c: Corner,
  side: SmallSide,
) {
  triangle = reference.triangle_of(a, b, c)
  outline = Outline(triangle)
  for cube in reference.nearby_cubes(side) {
    expect outline.overlaps(cube, side) == reference.shares_a_point(triangle, cube, side)
  }
}

test "a triangle that grazes one corner touches the cube, however large they are" {
  side = each(1, 333_333_333_333)
  cube = Cube { x: 0, y: 0, z: 0 }
  a = point(3 * side, 0, 0)
  b = point(0, 3 * side, 0)
  expect Outline(Triangle { a, b, c: point(0, 0, 3 * side) }).overlaps(cube, side)
  expect not Outline(Triangle { a, b, c: point(0, 0, 3 * side + 1) }).overlaps(cube, side)
}

test "a triangle with no area touches only the cubes along it" {
  outline = Outline(Triangle { a: point(0, 5, 1), b: point(5, 0, 1), c: point(2, 3, 1) })
  expect outline.overlaps(Cube { x: 1, y: 0, z: 0 }, 2)
  expect not outline.overlaps(Cube { x: 0, y: 0, z: 0 }, 2)
}

fn expect_exact(near_misses: [near_miss.NearMiss]) {
  for near in near_misses {
    outline = Outline(near.triangle)
    for cube in reference.cubes_around(near.cube, 1) {
      expect outline.overlaps(cube, near.side)
        == reference.shares_a_point(near.triangle, cube, near.side)
    }
  }
}

test "one step decides whether a huge triangle touches a cube" (seed: u64) {
  expect_exact(near_miss.at_all_sizes(seed))
}

test "the closest miss of a cube is still a miss" {
  expect_exact(near_miss.closest(each(1, 999_983, space.max_coordinate)))
}
