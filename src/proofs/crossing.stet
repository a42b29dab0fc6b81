// Why the nudged line meets a triangle just if it turns the same way about all three edges. The
// three turns are the weights of the point where they meet.
part of crossing

// Twice the signed area of the edge and the line through y and z, as seen along x.
spec fn area_about(from: Point, to: Point, y: Int, z: Int) -> Int {
  (to.y - from.y) * (z - from.z) - (to.z - from.z) * (y - from.y)
}

// The same for the nudged line, times the nudge squared.
spec fn nudged_turn(from: Point, to: Point, y: Int, z: Int) -> Int {
  area_about(from, to, y, z) * nudge * nudge - (to.z - from.z) * nudge + (to.y - from.y)
}

spec fn turns_about(triangle: Triangle, y: Int, z: Int) -> Weights {
  Triangle { a, b, c } = triangle
  Weights { a: nudged_turn(b, c, y, z), b: nudged_turn(c, a, y, z), c: nudged_turn(a, b, y, z) }
}

spec fn is_enclosed(triangle: Triangle, y: Int, z: Int) -> Bool {
  Weights { a, b, c } = turns_about(triangle, y, z)
  (a > 0 and b > 0 and c > 0) or (a < 0 and b < 0 and c < 0)
}

proof fn only_parallel_edges_tie(from: Point, to: Point, y: Int, z: Int) {
  claim if nudged_turn(from, to, y, z) == 0 { from.y == to.y and from.z == to.z }
}

// The turn about an edge is in proportion to the weight of the opposite corner.
proof fn turn_follows_weight(weights: Weights, triangle: Triangle, y: Int, z: Int) {
  require is_on_line(weights, triangle, y, z)

  spec turns = turns_about(triangle, y, z)
  spec total = weights.total()
  spec area = turns.total()
  claim turns.a * total == weights.a * area
  claim turns.b * total == weights.b * area
  claim turns.c * total == weights.c * area
}

proof fn same_signs(turn: Int, total: Int, weight: Int, area: Int) {
  require total > 0, weight >= 0, turn * total == weight * area
  claim (turn > 0) == (weight > 0 and area > 0)
  claim (turn < 0) == (weight > 0 and area < 0)
}

proof fn line_is_off_the_grid(weights: Weights, triangle: Triangle, y: Int, z: Int) {
  require triangle.a.y == triangle.b.y, triangle.b.y == triangle.c.y
  claim not is_on_line(weights, triangle, y, z)
}

proof fn point_on_line_is_enclosed(weights: Weights, triangle: Triangle, y: Int, z: Int) {
  require is_on_line(weights, triangle, y, z)
  claim is_enclosed(triangle, y, z)
  claim weights.a > 0 and weights.b > 0 and weights.c > 0

  Triangle { a, b, c } = triangle
  turn_follows_weight(weights, triangle, y, z)
  turns = turns_about(triangle, y, z)
  total = weights.total()
  area = turns.total()

  // No turn has the opposite sign to the area.
  same_signs(turns.a, total, weights.a, area)
  same_signs(turns.b, total, weights.b, area)
  same_signs(turns.c, total, weights.c, area)

  // If an edge is parallel to the line, the triangle is seen edge on, and so has no area.
  if turns.a == 0 or turns.b == 0 or turns.c == 0 {
    // The nudge is too small for any other edge to have a turn of zero.
    only_parallel_edges_tie(a, b, y, z)
    only_parallel_edges_tie(b, c, y, z)
    only_parallel_edges_tie(c, a, y, z)
    prove area == 0
    prove a.y == b.y and b.y == c.y
    line_is_off_the_grid(weights, triangle, y, z)
  }
}

proof fn enclosed_means_crossed(triangle: Triangle, y: Int, z: Int) {
  claim is_enclosed(triangle, y, z) == any weights: Weights { is_on_line(weights, triangle, y, z) }

  prove every weights: Weights {
    if is_on_line(weights, triangle, y, z) { is_enclosed(triangle, y, z) }
  } by {
    point_on_line_is_enclosed(weights, triangle, y, z)
  }

  if is_enclosed(triangle, y, z) {
    turns = turns_about(triangle, y, z)
    if turns.a > 0 {
      prove is_on_line(turns, triangle, y, z)
    } else {
      prove is_on_line(Weights { a: -turns.a, b: -turns.b, c: -turns.c }, triangle, y, z)
    }
  }
}

spec fn areas_about(triangle: Triangle, y: Int, z: Int) -> Weights {
  Triangle { a, b, c } = triangle
  Weights { a: area_about(b, c, y, z), b: area_about(c, a, y, z), c: area_about(a, b, y, z) }
}

spec fn crossing_at(triangle: Triangle, y: Int, z: Int, side: Int) -> Int? {
  require side > 0

  if not is_enclosed(triangle, y, z) { return none }
  areas = areas_about(triangle, y, z)
  convex.xs(triangle).at(areas).floor_div(areas.total() * side)
}

proof fn nudge_only_settles_ties(from: Point, to: Point, y: Int, z: Int) {
  claim if nudged_turn(from, to, y, z) > 0 { area_about(from, to, y, z) >= 0 }
  claim if nudged_turn(from, to, y, z) < 0 { area_about(from, to, y, z) <= 0 }
}

proof fn quotient_is_floor(dividend: Int, total: Int, side: Int, x: Int) {
  require total != 0, side > 0, x == dividend.floor_div(total * side)
  claim if total > 0 { x * side * total <= dividend < (x + 1) * side * total }
  claim if total < 0 { x * side * total >= dividend > (x + 1) * side * total }
}

// Where the nudged line meets a triangle, so does the line itself, at the point whose weights are
// its three areas.
spec fn unnudged_crossing(triangle: Triangle, y: Int, z: Int, side: Int, x: Int) -> Weights {
  opaque

  require side > 0, crossing_at(triangle, y, z, side) == x
  claim is_on_stretch(result, triangle, y, z, side, x)

  areas = areas_about(triangle, y, z)
  proof {
    nudge_only_settles_ties(triangle.a, triangle.b, y, z)
    nudge_only_settles_ties(triangle.b, triangle.c, y, z)
    nudge_only_settles_ties(triangle.c, triangle.a, y, z)
    quotient_is_floor(convex.xs(triangle).at(areas), areas.total(), side, x)
  }

  if areas.total() > 0 { areas } else { Weights { a: -areas.a, b: -areas.b, c: -areas.c } }
}

proof fn nudge_passes_no_cube(
  nudged: Weights,
  unnudged: Weights,
  triangle: Triangle,
  cube: Cube,
  side: Int,
  x: Int,
) {
  require side > 0, not touches(triangle, cube, side)
  require is_on_line(nudged, triangle, cube.y * side, cube.z * side)
  require is_on_stretch(unnudged, triangle, cube.y * side, cube.z * side, side, x)

  spec face = convex.xs(triangle).above(cube.x * side)
  claim (face.at(nudged) < 0) == (x < cube.x)

  prove convex.is_in_row(unnudged, triangle, cube, side)
  prove (face.at(unnudged) < 0) == (x < cube.x)
  if face.at(nudged) < 0 <= face.at(unnudged) {
    convex.passing_touches(nudged, unnudged, triangle, cube, side)
  }

  if face.at(unnudged) < 0 <= face.at(nudged) {
    convex.passing_touches(unnudged, nudged, triangle, cube, side)
  }
}

// The nudge isn't scaled, but it's too small for that to matter.
proof fn scaling_keeps_turn(
  from: Point,
  to: Point,
  scaled_from: Point,
  scaled_to: Point,
  factor: Int,
  y: Int,
  z: Int,
) {
  require factor > 0, scaled_from.is_scaled(from, factor), scaled_to.is_scaled(to, factor)
  claim area_about(scaled_from, scaled_to, y * factor, z * factor)
    == area_about(from, to, y, z) * factor * factor
  claim nudged_turn(scaled_from, scaled_to, y * factor, z * factor).sign()
    == nudged_turn(from, to, y, z).sign()

  // A tie goes by which way the edge runs, and scaling keeps that too.
  prove (scaled_to.y - scaled_from.y).sign() == (to.y - from.y).sign()
  prove (scaled_to.z - scaled_from.z).sign() == (to.z - from.z).sign()
}

proof fn common_factor_cancels(dividend: Int, divisor: Int, factor: Int) {
  require divisor != 0, factor > 0
  claim (dividend * factor).floor_div(divisor * factor) == dividend.floor_div(divisor)
}

proof fn scaling_keeps_cell(
  triangle: Triangle,
  scaled: Triangle,
  factor: Int,
  y: Int,
  z: Int,
  side: Int,
) {
  require factor > 0, side > 0, scaled.is_scaled(triangle, factor)
  claim crossing_at(scaled, y * factor, z * factor, side * factor)
    == crossing_at(triangle, y, z, side)

  scaling_keeps_turn(triangle.a, triangle.b, scaled.a, scaled.b, factor, y, z)
  scaling_keeps_turn(triangle.b, triangle.c, scaled.b, scaled.c, factor, y, z)
  scaling_keeps_turn(triangle.c, triangle.a, scaled.c, scaled.a, factor, y, z)
  prove is_enclosed(scaled, y * factor, z * factor) == is_enclosed(triangle, y, z)
  if is_enclosed(triangle, y, z) {
    (areas, scaled_areas) =
      (areas_about(triangle, y, z), areas_about(scaled, y * factor, z * factor))
    cubed = factor * factor * factor
    prove convex.xs(scaled).at(scaled_areas) == convex.xs(triangle).at(areas) * cubed
    prove scaled_areas.total() * (side * factor) == areas.total() * side * cubed
    common_factor_cancels(convex.xs(triangle).at(areas), areas.total() * side, cubed)
  }
}
