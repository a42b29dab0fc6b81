// Compares two rays that run back along x from x = 0, in the plane z = 0, at y = 0 and y = width.
// If a triangle keeps clear of the way between their starts, then it hits just one of them exactly
// when just one of its edges pierces the strip between them. Only proofs use this.
import ./convex { Heights, SpecVector }
import ./space { Weights }

pub spec data Corners { a: SpecVector, b: SpecVector, c: SpecVector }

pub spec fn Corners.xs(self) -> Heights { Heights { a: @a.x, b: @b.x, c: @c.x } }
pub spec fn Corners.ys(self) -> Heights { Heights { a: @a.y, b: @b.y, c: @c.y } }
pub spec fn Corners.zs(self) -> Heights { Heights { a: @a.z, b: @b.z, c: @c.z } }

// Whether this point of the triangle is in the rays' plane, with a y from `low` to `high`.
pub spec fn Corners.is_in_band(self, point: Weights, low: Int, high: Int) -> Bool {
  point.is_point() and @zs().is_within(point, 0, 0) and @ys().is_within(point, low, high)
}

pub spec fn Corners.hit_ray(self, y: Int) -> Bool {
  opaque
  any point: Weights { @is_in_band(point, y, y) and @xs().at(point) < 0 }
}

pub spec fn Corners.edges_miss_line(self, y: Int) -> Bool {
  opaque
  every point: Weights {
    if @is_in_band(point, y, y) { point.a > 0 and point.b > 0 and point.c > 0 }
  }
}

pub spec fn Corners.miss_starts(self, width: Int) -> Bool {
  opaque
  every point: Weights {
    if @is_in_band(point, 0, width) { @xs().at(point) != 0 }
  }
}

pub spec fn Corners.have_no_ties(self, width: Int) -> Bool {
  width > 0
    and @a.z != 0
    and @b.z != 0
    and @c.z != 0
    and @edges_miss_line(0)
    and @edges_miss_line(width)
    and @miss_starts(width)
}

// Whether the whole line through this corner pierces the strip.
spec fn pierces(corner: SpecVector, line: SpecVector, width: Int) -> Bool {
  x = corner.x * line.z - line.x * corner.z
  y = corner.y * line.z - line.y * corner.z
  (line.z > 0 and x < 0 and 0 < y < width * line.z)
    or (line.z < 0 and x > 0 and 0 > y > width * line.z)
}

// An edge pierces the strip just if this is true of one of its ends, and not of the other.
pub spec fn hangs_over(corner: SpecVector, line: SpecVector, width: Int) -> Bool {
  opaque
  corner.z > 0 and pierces(corner, line, width)
}

pub spec fn hanging_ends(p: SpecVector, q: SpecVector, width: Int) -> Int {
  Int(hangs_over(p, p.to(q), width)) + Int(hangs_over(q, q.to(p), width))
}

pub spec fn Corners.hanging_ends(self, width: Int) -> Int {
  hanging_ends(@a, @b, width) + hanging_ends(@b, @c, width) + hanging_ends(@c, @a, width)
}

pub proof fn only_the_line_matters(corner: SpecVector, u: SpecVector, v: SpecVector, width: Int) {
  require hangs_over(corner, u, width), v.z != 0, u.x * v.z == v.x * u.z, u.y * v.z == v.y * u.z
  claim hangs_over(corner, v, width)
}

// Where the edge from a to b passes through the rays' plane, if it does.
spec fn Corners.cut(self) -> Weights { Weights { a: @b.z.abs(), b: @a.z.abs(), c: 0 } }

spec fn Corners.is_in_strip(self, point: Weights, width: Int) -> Bool {
  @xs().at(point) < 0 and @ys().above(0).at(point) > 0 and @ys().above(width).at(point) < 0
}

proof fn one_end_hangs_if_edge_pierces(corners: Corners, width: Int) {
  require corners.a.z != 0, corners.b.z != 0
  claim (hanging_ends(corners.a, corners.b, width) % 2 == 1)
    == ((corners.a.z > 0) != (corners.b.z > 0) and corners.is_in_strip(corners.cut(), width))
}

// All of the triangle that's between the rays' lines is behind their starts, or all of it is ahead.
proof fn band_is_on_one_side(corners: Corners, width: Int, behind: Weights, other: Weights) {
  require corners.miss_starts(width), corners.xs().at(behind) < 0
  require corners.is_in_band(behind, 0, width), corners.is_in_band(other, 0, width)
  claim corners.xs().at(other) < 0

  if corners.xs().at(other) >= 0 {
    point = convex.meeting(behind, other, corners.xs())
    convex.stays_within(point, behind, other, corners.ys(), 0, width)
    convex.stays_within(point, behind, other, corners.zs(), 0, 0)
    prove corners.is_in_band(point, 0, width)
  }
}

spec fn Corners.are_behind(self, width: Int) -> Bool {
  opaque
  any point: Weights { @is_in_band(point, 0, width) and @xs().at(point) < 0 }
}

proof fn any_point_tells_the_side(corners: Corners, width: Int, point: Weights) {
  require corners.miss_starts(width)
  claim if corners.is_in_band(point, 0, width) {
    corners.are_behind(width) == (corners.xs().at(point) < 0)
  }

  if corners.is_in_band(point, 0, width) {
    prove every behind: Weights {
      if corners.is_in_band(behind, 0, width) and corners.xs().at(behind) < 0 {
        corners.xs().at(point) < 0
      }
    } by {
      band_is_on_one_side(corners, width, behind, point)
    }
  }
}

// The corner a is on one side of the rays' plane, and the other two are on the other.
spec fn Corners.a_is_alone(self) -> Bool {
  (@a.z > 0 and @b.z < 0 and @c.z < 0) or (@a.z < 0 and @b.z > 0 and @c.z > 0)
}

// Where the edge from a to c passes through the plane.
spec fn Corners.other_cut(self) -> Weights { Weights { a: @c.z.abs(), b: 0, c: @a.z.abs() } }

proof fn plane_is_met_between_cuts(corners: Corners, point: Weights, plane: Heights) {
  require corners.a_is_alone(), point.is_point(), corners.zs().at(point) == 0, plane.at(point) == 0

  spec first = plane.at(corners.cut())
  spec second = plane.at(corners.other_cut())
  claim not (first > 0 and second > 0), not (first < 0 and second < 0)

  prove point.b + point.c > 0
  prove point.b * first + point.c * second == 0
}

proof fn ray_is_hit_between_cuts(corners: Corners, width: Int, y: Int) {
  require corners.a_is_alone(),
    corners.miss_starts(width),
    corners.edges_miss_line(y),
    0 <= y <= width

  spec line = corners.ys().above(y)
  spec is_between = (line.at(corners.cut()) > 0) != (line.at(corners.other_cut()) > 0)
  claim line.at(corners.cut()) != 0, line.at(corners.other_cut()) != 0
  claim corners.hit_ray(y) == (is_between and corners.are_behind(width))

  (first, second) = (corners.cut(), corners.other_cut())
  prove not corners.is_in_band(first, y, y), not corners.is_in_band(second, y, y)
  prove corners.zs().is_within(first, 0, 0), corners.zs().is_within(second, 0, 0)
  prove every point: Weights {
    if corners.is_in_band(point, y, y) {
      is_between and corners.are_behind(width) == (corners.xs().at(point) < 0)
    }
  } by {
    plane_is_met_between_cuts(corners, point, line)
    prove corners.is_in_band(point, 0, width)
    any_point_tells_the_side(corners, width, point)
  }

  if is_between {
    (below, above) = if line.at(first) < 0 { (first, second) } else { (second, first) }
    point = convex.meeting(below, above, line)
    prove corners.is_in_band(point, y, y)
  }
}

pub spec fn Corners.ends_explain_rays(self, width: Int) -> Bool {
  (@hit_ray(0) != @hit_ray(width)) == (@hanging_ends(width) % 2 == 1)
}

spec fn Corners.turned(self) -> Corners { Corners { a: @b, b: @c, c: @a } }

proof fn when_a_is_alone(corners: Corners, width: Int) {
  require corners.have_no_ties(width), corners.a_is_alone()
  claim corners.ends_explain_rays(width)

  // The two edges at a pass through the plane, at the cuts, and the third doesn't.
  one_end_hangs_if_edge_pierces(corners, width)
  one_end_hangs_if_edge_pierces(corners.turned(), width)
  one_end_hangs_if_edge_pierces(corners.turned().turned(), width)
  cuts_explain_rays(corners, width)
}

proof fn cuts_explain_rays(corners: Corners, width: Int) {
  require corners.have_no_ties(width), corners.a_is_alone()
  claim (corners.hit_ray(0) != corners.hit_ray(width))
    == (corners.is_in_strip(corners.cut(), width)
      != corners.is_in_strip(corners.other_cut(), width))

  ray_is_hit_between_cuts(corners, width, 0)
  ray_is_hit_between_cuts(corners, width, width)
  strip_is_between_lines(corners, width, corners.cut())
  strip_is_between_lines(corners, width, corners.other_cut())
}

proof fn strip_is_between_lines(corners: Corners, width: Int, point: Weights) {
  spec near = corners.ys().above(0).at(point)
  spec far = corners.ys().above(width).at(point)

  require width > 0,
    corners.miss_starts(width),
    point.is_point(),
    corners.zs().at(point) == 0,
    near != 0,
    far != 0

  claim corners.is_in_strip(point, width) == (corners.are_behind(width) and (near > 0) != (far > 0))

  any_point_tells_the_side(corners, width, point)
}

proof fn turning_changes_nothing(corners: Corners, width: Int) {
  require corners.have_no_ties(width)
  claim corners.turned().have_no_ties(width)
  claim corners.turned().ends_explain_rays(width) == corners.ends_explain_rays(width)

  turned = corners.turned()
  turning_keeps_ray(corners, 0)
  prove every point: Weights {
    if turned.is_in_band(point, 0, width) { turned.xs().at(point) != 0 }
  } by {
    prove corners.is_in_band(Weights { a: point.c, b: point.a, c: point.b }, 0, width)
  }
}

proof fn turning_keeps_ray(corners: Corners, y: Int) {
  require corners.edges_miss_line(y)
  claim corners.turned().edges_miss_line(y), corners.turned().hit_ray(y) == corners.hit_ray(y)

  turned = corners.turned()
  prove every point: Weights {
    if turned.is_in_band(point, y, y) {
      point.a > 0
        and point.b > 0
        and point.c > 0
        and (turned.xs().at(point) >= 0 or corners.hit_ray(y))
    }
  } by {
    prove corners.is_in_band(Weights { a: point.c, b: point.a, c: point.b }, y, y)
  }

  prove every point: Weights {
    if corners.is_in_band(point, y, y) and corners.xs().at(point) < 0 { turned.hit_ray(y) }
  } by {
    prove turned.is_in_band(Weights { a: point.b, b: point.c, c: point.a }, y, y)
  }
}

proof fn when_none_is_alone(corners: Corners, width: Int) {
  require corners.a.z != 0,
    corners.a.z.sign() == corners.b.z.sign(),
    corners.b.z.sign() == corners.c.z.sign()
  claim corners.ends_explain_rays(width)

  // None of the three edges passes through the plane.
  one_end_hangs_if_edge_pierces(corners, width)
  one_end_hangs_if_edge_pierces(corners.turned(), width)
  one_end_hangs_if_edge_pierces(corners.turned().turned(), width)
  prove every point: Weights {
    if point.is_point() { not corners.zs().is_within(point, 0, 0) }
  }
}

pub proof fn rays_differ_by_hanging_ends(corners: Corners, width: Int) {
  require corners.have_no_ties(width)
  claim corners.ends_explain_rays(width)

  (once, twice) = (corners.turned(), corners.turned().turned())
  turning_changes_nothing(corners, width)
  turning_changes_nothing(once, width)

  // If the plane splits the corners, turn the triangle so that the lone one is a.
  alone = if corners.a_is_alone() { corners } else if once.a_is_alone() { once } else { twice }
  if alone.a_is_alone() {
    when_a_is_alone(alone, width)
  } else {
    when_none_is_alone(corners, width)
  }
}
