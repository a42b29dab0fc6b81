// Why a triangle and a cube whose shadows are apart have no point in common. This holds along any
// direction, so the proof doesn't depend on which ones are tried.
part of overlap

spec fn along(direction: Vector, x: Int, y: Int, z: Int) -> Int {
  direction.x * x + direction.y * y + direction.z * z
}

spec fn holds_corners(shadow: Shadow, triangle: Triangle) -> Bool {
  Triangle { a, b, c } = triangle
  shadow.low <= along(shadow.direction, a.x, a.y, a.z) <= shadow.high
    and shadow.low <= along(shadow.direction, b.x, b.y, b.z) <= shadow.high
    and shadow.low <= along(shadow.direction, c.x, c.y, c.z) <= shadow.high
}

// The least and the most that `factor * t` can be, for a t in the grid's cell at `index`.
spec fn least(factor: Int, index: Int, side: Int) -> Int {
  factor * index * side + min(factor, 0) * side
}

spec fn most(factor: Int, index: Int, side: Int) -> Int {
  factor * index * side + max(factor, 0) * side
}

spec fn cube_low(direction: Vector, cube: Cube, side: Int) -> Int {
  least(direction.x, cube.x, side)
    + least(direction.y, cube.y, side)
    + least(direction.z, cube.z, side)
}

spec fn cube_high(direction: Vector, cube: Cube, side: Int) -> Int {
  most(direction.x, cube.x, side)
    + most(direction.y, cube.y, side)
    + most(direction.z, cube.z, side)
}

spec fn is_apart(shadow: Shadow, cube: Cube, side: Int) -> Bool {
  cube_high(shadow.direction, cube, side) < shadow.low
    or shadow.high < cube_low(shadow.direction, cube, side)
}

proof fn cell_casts_shadow(factor: Int, index: Int, side: Int, sum: Int, total: Int) {
  require index * side * total <= sum <= (index + 1) * side * total
  claim least(factor, index, side) * total <= factor * sum <= most(factor, index, side) * total
}

proof fn shared_point_joins_shadows(
  shadow: Shadow,
  triangle: Triangle,
  cube: Cube,
  side: Int,
  weights: Weights,
) {
  require holds_corners(shadow, triangle), meets_at(weights, triangle, cube, side)
  claim not is_apart(shadow, cube, side)

  Triangle { a, b, c } = triangle
  direction = shadow.direction
  total = weights.total()
  x = weights.mix(a.x, b.x, c.x)
  y = weights.mix(a.y, b.y, c.y)
  z = weights.mix(a.z, b.z, c.z)
  shared = along(direction, x, y, z)

  cell_casts_shadow(direction.x, cube.x, side, x, total)
  cell_casts_shadow(direction.y, cube.y, side, y, total)
  cell_casts_shadow(direction.z, cube.z, side, z, total)

  // So the shared point is in the cube's shadow.
  prove cube_low(direction, cube, side) * total
    <= shared
    <= cube_high(direction, cube, side) * total

  at_a = along(direction, a.x, a.y, a.z)
  at_b = along(direction, b.x, b.y, b.z)
  at_c = along(direction, c.x, c.y, c.z)

  // Its shadow is the same average of the corners' shadows.
  prove shared == weights.mix(at_a, at_b, at_c)

  // The shared point is in the triangle's shadow as well as the cube's.
  space.average_is_between(weights, at_a, at_b, at_c, shadow.low, shadow.high)
  space.cancel_factor(cube_low(direction, cube, side), shadow.high, total)
  space.cancel_factor(shadow.low, cube_high(direction, cube, side), total)
}

proof fn apart_never_touches(shadow: Shadow, triangle: Triangle, cube: Cube, side: Int) {
  require holds_corners(shadow, triangle), is_apart(shadow, cube, side)
  claim not touches(triangle, cube, side)

  prove every weights: Weights { not meets_at(weights, triangle, cube, side) } by {
    if meets_at(weights, triangle, cube, side) {
      shared_point_joins_shadows(shadow, triangle, cube, side, weights)
    }
  }
}
