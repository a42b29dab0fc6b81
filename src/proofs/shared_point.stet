// Why a triangle and a cube whose 13 shadows all meet have a point in common. A cube is where eight
// octants overlap, one with its tip at each corner. The triangle has a point in each of those, and
// so it has one between them that's in all eight.
part of overlap

spec fn needed_directions(triangle: Triangle) -> [SpecVector] {
  Triangle { a, b, c } = triangle
  octant.directions(SpecVector.of_point(a), SpecVector.of_point(b), SpecVector.of_point(c))
}

spec fn corners_along(direction: SpecVector, triangle: Triangle) -> Heights {
  Heights {
    a: direction.dot(SpecVector.of_point(triangle.a)),
    b: direction.dot(SpecVector.of_point(triangle.b)),
    c: direction.dot(SpecVector.of_point(triangle.c)),
  }
}

spec fn is_cast_along(shadow: Shadow, direction: SpecVector, triangle: Triangle) -> Bool {
  Heights { a, b, c } = corners_along(direction, triangle)
  exact(shadow.direction) == direction
    and shadow.low == min(a, min(b, c))
    and shadow.high == max(a, max(b, c))
}

// One of a cube's corners. Each field says whether it's at the upper end of that axis.
spec data Tip { x: Bool, y: Bool, z: Bool }

spec fn outward(length: Int, is_upper: Bool) -> Int {
  if is_upper { length } else { -length }
}

// Mirrors space, so that the cube is toward lower x, y and z from its tip.
spec fn mirrored(v: SpecVector, tip: Tip) -> SpecVector {
  SpecVector { x: outward(v.x, tip.x), y: outward(v.y, tip.y), z: outward(v.z, tip.z) }
}

spec fn end_of_cell(index: Int, side: Int, is_upper: Bool) -> Int {
  if is_upper { (index + 1) * side } else { index * side }
}

spec fn tip_place(cube: Cube, side: Int, tip: Tip) -> SpecVector {
  SpecVector {
    x: end_of_cell(cube.x, side, tip.x),
    y: end_of_cell(cube.y, side, tip.y),
    z: end_of_cell(cube.z, side, tip.z),
  }
}

spec fn seen_from(origin: SpecVector, tip: Tip, corner: space.Point) -> SpecVector {
  mirrored(origin.to(SpecVector.of_point(corner)), tip)
}

spec fn separates_octant(
  direction: SpecVector,
  triangle: Triangle,
  origin: SpecVector,
  tip: Tip,
) -> Bool {
  opaque
  Triangle { a, b, c } = triangle
  octant.separates(
    direction,
    seen_from(origin, tip, a),
    seen_from(origin, tip, b),
    seen_from(origin, tip, c),
  )
}

spec fn is_mirror_of(image: SpecVector, direction: SpecVector, tip: Tip) -> Bool {
  image == mirrored(direction, tip) or image == mirrored(direction, tip).times(-1)
}

// The octant holds the cube, so a shadow that's clear of the one is clear of the other.
proof fn clear_of_cube_too(
  shadow: Shadow,
  direction: SpecVector,
  image: SpecVector,
  triangle: Triangle,
  cube: Cube,
  side: Int,
  tip: Tip,
) {
  require is_cast_along(shadow, direction, triangle), is_mirror_of(image, direction, tip)
  require separates_octant(image, triangle, tip_place(cube, side, tip), tip)
  claim is_apart(shadow, cube, side)

  origin = tip_place(cube, side, tip)
  mirroring_keeps_heights(direction, origin, tip, triangle.a)
  mirroring_keeps_heights(direction, origin, tip, triangle.b)
  mirroring_keeps_heights(direction, origin, tip, triangle.c)
  tip_ends_shadow(shadow.direction, cube, side, tip)
  prove separates_octant(mirrored(direction, tip), triangle, origin, tip)
}

proof fn mirroring_keeps_heights(
  direction: SpecVector,
  origin: SpecVector,
  tip: Tip,
  corner: space.Point,
) {
  claim mirrored(direction, tip).dot(seen_from(origin, tip, corner))
    == direction.dot(SpecVector.of_point(corner)) - direction.dot(origin)
}

// Along a direction that points out of the octant, or into it, the cube's shadow ends at the tip.
proof fn tip_ends_shadow(direction: Vector, cube: Cube, side: Int, tip: Tip) {
  spec image = mirrored(exact(direction), tip)
  spec at_tip = exact(direction).dot(tip_place(cube, side, tip))
  claim if image.x >= 0 and image.y >= 0 and image.z >= 0 {
    at_tip == cube_high(direction, cube, side)
  }

  claim if image.x <= 0 and image.y <= 0 and image.z <= 0 {
    at_tip == cube_low(direction, cube, side)
  }
}

spec fn octant_directions(triangle: Triangle, origin: SpecVector, tip: Tip) -> [SpecVector] {
  Triangle { a, b, c } = triangle
  octant.directions(seen_from(origin, tip, a), seen_from(origin, tip, b), seen_from(origin, tip, c))
}

proof fn directions_are_mirrored(triangle: Triangle, origin: SpecVector, tip: Tip, at: Int) {
  require 0 <= at < 13
  claim is_mirror_of(
    octant_directions(triangle, origin, tip)[at],
    needed_directions(triangle)[at],
    tip,
  )

  cases at, tip.x, tip.y, tip.z
}

spec fn all_meet(shadows: [Shadow], triangle: Triangle, cube: Cube, side: Int) -> Bool {
  every direction in needed_directions(triangle) {
    any shadow in shadows {
      is_cast_along(shadow, direction, triangle) and not is_apart(shadow, cube, side)
    }
  }
}

// How far the corners are beyond one end of a cell.
spec fn beyond(corners: Heights, index: Int, side: Int, is_upper: Bool) -> Heights {
  end = end_of_cell(index, side, is_upper)
  Heights {
    a: outward(corners.a - end, is_upper),
    b: outward(corners.b - end, is_upper),
    c: outward(corners.c - end, is_upper),
  }
}

spec fn in_octant(
  shadows: [Shadow],
  triangle: Triangle,
  cube: Cube,
  side: Int,
  tip: Tip,
) -> Weights {
  opaque

  require all_meet(shadows, triangle, cube, side)
  claim result.is_point()
  claim beyond(convex.xs(triangle), cube.x, side, tip.x).at(result) <= 0
  claim beyond(convex.ys(triangle), cube.y, side, tip.y).at(result) <= 0
  claim beyond(convex.zs(triangle), cube.z, side, tip.z).at(result) <= 0

  Triangle { a, b, c } = triangle
  origin = tip_place(cube, side, tip)
  images = octant_directions(triangle, origin, tip)
  prove every at in 0..13 { not separates_octant(images[at], triangle, origin, tip) } by {
    directions_are_mirrored(triangle, origin, tip, at)
    direction = needed_directions(triangle)[at]
    prove every shadow in shadows {
      if is_cast_along(shadow, direction, triangle) { is_apart(shadow, cube, side) }
    } by {
      clear_of_cube_too(shadow, direction, images[at], triangle, cube, side, tip)
    }
  }

  octant.shared_point(
    seen_from(origin, tip, a),
    seen_from(origin, tip, b),
    seen_from(origin, tip, c),
  )
}

// Between a point that isn't under a cell and one that isn't over it, there's one that's in it.
spec fn into_cell(
  not_under: Weights,
  not_over: Weights,
  corners: Heights,
  index: Int,
  side: Int,
) -> Weights {
  opaque

  require side > 0, not_under.is_point(), not_over.is_point()
  require beyond(corners, index, side, false).at(not_under) <= 0
  require beyond(corners, index, side, true).at(not_over) <= 0
  claim result.is_point(), convex.is_between(result, not_over, not_under)
  claim is_within(result, corners, index, side)

  top = beyond(corners, index, side, true)
  if top.at(not_under) <= 0 { not_under } else { convex.meeting(not_over, not_under, top) }
}

spec fn is_within(point: Weights, corners: Heights, index: Int, side: Int) -> Bool {
  beyond(corners, index, side, false).at(point) <= 0
    and beyond(corners, index, side, true).at(point) <= 0
}

spec fn in_two_octants(
  shadows: [Shadow],
  triangle: Triangle,
  cube: Cube,
  side: Int,
  y: Bool,
  z: Bool,
) -> Weights {
  opaque

  require side > 0, all_meet(shadows, triangle, cube, side)
  claim result.is_point(), is_within(result, convex.xs(triangle), cube.x, side)
  claim beyond(convex.ys(triangle), cube.y, side, y).at(result) <= 0
  claim beyond(convex.zs(triangle), cube.z, side, z).at(result) <= 0

  not_under = in_octant(shadows, triangle, cube, side, Tip { x: false, y, z })
  not_over = in_octant(shadows, triangle, cube, side, Tip { x: true, y, z })
  into_cell(not_under, not_over, convex.xs(triangle), cube.x, side)
}

spec fn in_four_octants(
  shadows: [Shadow],
  triangle: Triangle,
  cube: Cube,
  side: Int,
  z: Bool,
) -> Weights {
  opaque

  require side > 0, all_meet(shadows, triangle, cube, side)
  claim result.is_point(), is_within(result, convex.xs(triangle), cube.x, side)
  claim is_within(result, convex.ys(triangle), cube.y, side)
  claim beyond(convex.zs(triangle), cube.z, side, z).at(result) <= 0

  not_under = in_two_octants(shadows, triangle, cube, side, false, z)
  not_over = in_two_octants(shadows, triangle, cube, side, true, z)
  into_cell(not_under, not_over, convex.ys(triangle), cube.y, side)
}

proof fn meeting_shadows_mean_touching(
  shadows: [Shadow],
  triangle: Triangle,
  cube: Cube,
  side: Int,
) {
  require side > 0, all_meet(shadows, triangle, cube, side)
  claim touches(triangle, cube, side)

  not_under = in_four_octants(shadows, triangle, cube, side, false)
  not_over = in_four_octants(shadows, triangle, cube, side, true)
  point = into_cell(not_under, not_over, convex.zs(triangle), cube.z, side)
  convex.point_in_cube_touches(point, triangle, cube, side)
}
