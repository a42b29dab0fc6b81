// The separating axis theorem, for a triangle and the octant where x, y and z are all at most 0. If
// none of the 13 directions separates them, this finds a point that they share. Only proofs use it.
import ./convex { SpecVector }
import ./space { Weights }

// Whether the triangle's shadow along this direction is clear of the octant's.
pub spec fn separates(direction: SpecVector, a: SpecVector, b: SpecVector, c: SpecVector) -> Bool {
  SpecVector { x, y, z } = direction
  (at_a, at_b, at_c) = (direction.dot(a), direction.dot(b), direction.dot(c))
  (x >= 0 and y >= 0 and z >= 0 and at_a > 0 and at_b > 0 and at_c > 0)
    or (x <= 0 and y <= 0 and z <= 0 and at_a < 0 and at_b < 0 and at_c < 0)
}

// The directions that the theorem needs.
pub spec fn directions(a: SpecVector, b: SpecVector, c: SpecVector) -> [SpecVector] {
  x = SpecVector { x: 1, y: 0, z: 0 }
  y = SpecVector { x: 0, y: 1, z: 0 }
  z = SpecVector { x: 0, y: 0, z: 1 }
  (ab, bc, ca) = (a.to(b), b.to(c), c.to(a))
  [
    ab.cross(a.to(c)),
    x,
    y,
    z,
    ab.cross(x),
    ab.cross(y),
    ab.cross(z),
    bc.cross(x),
    bc.cross(y),
    bc.cross(z),
    ca.cross(x),
    ca.cross(y),
    ca.cross(z),
  ]
}

pub spec fn is_in_octant(point: Weights, a: SpecVector, b: SpecVector, c: SpecVector) -> Bool {
  is_in_quadrant(point, a, b, c) and point.mix(a.z, b.z, c.z) <= 0
}

// The quadrant is the octant as it's seen along z.
spec fn is_in_quadrant(point: Weights, a: SpecVector, b: SpecVector, c: SpecVector) -> Bool {
  point.is_point() and point.mix(a.x, b.x, c.x) <= 0 and point.mix(a.y, b.y, c.y) <= 0
}

// Whether one of the five directions that are at right angles to z separates them.
spec fn looks_apart(a: SpecVector, b: SpecVector, c: SpecVector) -> Bool {
  z = SpecVector { x: 0, y: 0, z: 1 }
  separates(SpecVector { x: 1, y: 0, z: 0 }, a, b, c)
    or separates(SpecVector { x: 0, y: 1, z: 0 }, a, b, c)
    or separates(a.to(b).cross(z), a, b, c)
    or separates(b.to(c).cross(z), a, b, c)
    or separates(c.to(a).cross(z), a, b, c)
}

// The first point is beyond the quadrant only in x, and the second only in y.
spec fn flanks(p: SpecVector, q: SpecVector) -> Bool {
  p.x > 0 and p.y <= 0 and q.x <= 0 and q.y > 0
}

spec fn cuts_quadrant(p: SpecVector, q: SpecVector) -> Bool {
  (flanks(p, q) and p.cross(q).z <= 0) or (flanks(q, p) and q.cross(p).z <= 0)
}

// If a corner isn't in the quadrant, an edge cuts it.
spec fn quadrant_point(a: SpecVector, b: SpecVector, c: SpecVector) -> Weights {
  opaque

  require not looks_apart(a, b, c)
  claim is_in_quadrant(result, a, b, c)

  if a.x <= 0 and a.y <= 0 { return Weights { a: 1, b: 0, c: 0 } }
  if b.x <= 0 and b.y <= 0 { return Weights { a: 0, b: 1, c: 0 } }
  if c.x <= 0 and c.y <= 0 { return Weights { a: 0, b: 0, c: 1 } }
  if cuts_quadrant(a, b) { return Weights { a: b.x.abs(), b: a.x.abs(), c: 0 } }
  if cuts_quadrant(b, c) { return Weights { a: 0, b: c.x.abs(), c: b.x.abs() } }
  proof some_edge_cuts(a, b, c)
  Weights { a: c.x.abs(), b: 0, c: a.x.abs() }
}

// The edge from p to q passes beyond the quadrant, and the third corner is on that side too.
spec fn shields(p: SpecVector, q: SpecVector, far: SpecVector) -> Bool {
  flanks(p, q) and p.cross(q).z > 0 and p.cross(far).z + far.cross(q).z > 0
}

proof fn edge_is_no_shield(p: SpecVector, q: SpecVector, far: SpecVector) {
  require not separates(p.to(q).cross(SpecVector { x: 0, y: 0, z: 1 }), p, q, far)
  claim not shields(p, q, far), not shields(q, p, far)
  claim if far.x > 0 and far.y > 0 and (flanks(p, q) or flanks(q, p)) { cuts_quadrant(p, q) }
}

proof fn some_edge_cuts(a: SpecVector, b: SpecVector, c: SpecVector) {
  require not looks_apart(a, b, c), a.x > 0 or a.y > 0, b.x > 0 or b.y > 0, c.x > 0 or c.y > 0
  claim cuts_quadrant(a, b) or cuts_quadrant(b, c) or cuts_quadrant(c, a)

  edge_is_no_shield(a, b, c)
  edge_is_no_shield(b, c, a)
  edge_is_no_shield(c, a, b)
}

// These rename the axes, so that the same argument serves for the view along x or y.
spec fn along_x(v: SpecVector) -> SpecVector { SpecVector { x: v.y, y: v.z, z: v.x } }
spec fn along_y(v: SpecVector) -> SpecVector { SpecVector { x: v.z, y: v.x, z: v.y } }

// Where a point is, times its total weight.
spec fn place(point: Weights, a: SpecVector, b: SpecVector, c: SpecVector) -> SpecVector {
  SpecVector {
    x: point.mix(a.x, b.x, c.x),
    y: point.mix(a.y, b.y, c.y),
    z: point.mix(a.z, b.z, c.z),
  }
}

// Each point is beyond the octant along just one axis: p in x, q in y and r in z.
spec fn surround(p: SpecVector, q: SpecVector, r: SpecVector) -> Bool {
  flanks(p, q) and flanks(along_x(q), along_x(r)) and flanks(along_y(r), along_y(p))
}

// Three such points pass above the octant's tip.
spec fn clear_the_tip(p: SpecVector, q: SpecVector, r: SpecVector) -> Bool {
  p.cross(q).z > 0 and p.cross(q).dot(r) > 0
}

spec fn point_among(p: SpecVector, q: SpecVector, r: SpecVector) -> Weights {
  opaque

  require surround(p, q, r), not clear_the_tip(p, q, r)
  claim is_in_octant(result, p, q, r)

  if p.cross(q).z <= 0 { return Weights { a: -q.x, b: p.x, c: 0 } }
  Weights { a: q.cross(r).z, b: r.cross(p).z, c: p.cross(q).z }
}

// If they do pass above it, any direction that has them all ahead points away from the octant.
proof fn points_away(direction: SpecVector, p: SpecVector, q: SpecVector, r: SpecVector) {
  require surround(p, q, r), clear_the_tip(p, q, r)
  require direction.dot(p) > 0, direction.dot(q) > 0, direction.dot(r) > 0
  claim direction.x > 0, direction.y > 0, direction.z > 0

  // Cramer's rule gives z. What's left at p and q then settles x and y.
  prove q.cross(r).z >= 0, r.cross(p).z >= 0

  is_positive(
    direction.z,
    p.cross(q).dot(r),
    Weights { a: q.cross(r).z, b: r.cross(p).z, c: p.cross(q).z },
    direction.dot(p),
    direction.dot(q),
    direction.dot(r),
  )
  at_p = direction.x * p.x + direction.y * p.y
  at_q = direction.x * q.x + direction.y * q.y
  prove at_p > 0, at_q > 0
}

proof fn is_positive(number: Int, factor: Int, weights: Weights, a: Int, b: Int, c: Int) {
  require factor > 0,
    weights.is_point(),
    a > 0,
    b > 0,
    c > 0,
    number * factor == weights.mix(a, b, c)
  claim number > 0
}

proof fn normal_separates(
  u: Weights,
  v: Weights,
  w: Weights,
  a: SpecVector,
  b: SpecVector,
  c: SpecVector,
) {
  spec p = place(u, a, b, c)
  spec q = place(v, a, b, c)
  spec r = place(w, a, b, c)
  spec normal = a.to(b).cross(a.to(c))

  require u.is_point(), v.is_point(), w.is_point(), surround(p, q, r), clear_the_tip(p, q, r)

  claim separates(normal, a, b, c)

  // The triangle's plane misses the tip, since the three points in it span a volume.
  height = normal.dot(a)
  if height == 0 { points_span_no_volume(u, v, w, a, b, c) }
  level_with_corners(normal, u, a, b, c)
  level_with_corners(normal, v, a, b, c)
  level_with_corners(normal, w, a, b, c)
  if height > 0 { points_away(normal, p, q, r) } else { points_away(normal.times(-1), p, q, r) }
}

proof fn level_with_corners(
  normal: SpecVector,
  point: Weights,
  a: SpecVector,
  b: SpecVector,
  c: SpecVector,
) {
  require point.is_point(), normal.dot(b) == normal.dot(a), normal.dot(c) == normal.dot(a)
  claim normal.dot(place(point, a, b, c)).sign() == normal.dot(a).sign()
}

// If the corners span no volume with the origin, nor do any three points.
proof fn points_span_no_volume(
  u: Weights,
  v: Weights,
  w: Weights,
  a: SpecVector,
  b: SpecVector,
  c: SpecVector,
) {
  require a.cross(b).dot(c) == 0
  claim span_no_volume(place(u, a, b, c), place(v, a, b, c), place(w, a, b, c))
}

spec fn span_no_volume(p: SpecVector, q: SpecVector, r: SpecVector) -> Bool {
  p.cross(q).dot(r) == 0
}

// A point of the smaller triangle u, v, w, as a point of the whole one.
spec fn nested(inner: Weights, u: Weights, v: Weights, w: Weights) -> Weights {
  require inner.is_point(), u.is_point(), v.is_point(), w.is_point()
  claim result.is_point()

  Weights { a: inner.mix(u.a, v.a, w.a), b: inner.mix(u.b, v.b, w.b), c: inner.mix(u.c, v.c, w.c) }
}

proof fn nested_is_in_octant(
  inner: Weights,
  u: Weights,
  v: Weights,
  w: Weights,
  a: SpecVector,
  b: SpecVector,
  c: SpecVector,
) {
  require u.is_point(), v.is_point(), w.is_point()
  require is_in_octant(inner, place(u, a, b, c), place(v, a, b, c), place(w, a, b, c))
  claim is_in_octant(nested(inner, u, v, w), a, b, c)

  point = nested(inner, u, v, w)
  prove place(point, a, b, c)
    == place(inner, place(u, a, b, c), place(v, a, b, c), place(w, a, b, c))
}

// Each of the three views gives a point that's right in two coordinates. Either one of those is
// right in the third too, or there's a point among them, or else the normal would separate.
pub spec fn shared_point(a: SpecVector, b: SpecVector, c: SpecVector) -> Weights {
  opaque

  require every direction in directions(a, b, c) { not separates(direction, a, b, c) }
  claim is_in_octant(result, a, b, c)

  u = quadrant_point(along_x(a), along_x(b), along_x(c))
  v = quadrant_point(along_y(a), along_y(b), along_y(c))
  w = quadrant_point(a, b, c)
  (p, q, r) = (place(u, a, b, c), place(v, a, b, c), place(w, a, b, c))
  if p.x <= 0 { return u }
  if q.y <= 0 { return v }
  if r.z <= 0 { return w }
  proof if clear_the_tip(p, q, r) { normal_separates(u, v, w, a, b, c) }
  inner = point_among(p, q, r)
  proof nested_is_in_octant(inner, u, v, w, a, b, c)
  nested(inner, u, v, w)
}
