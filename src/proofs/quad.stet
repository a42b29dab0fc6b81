// The steps behind quad.stet's claims.
part of quad

// Both triangles have the diagonal as an edge, and an edge with no length has no ends.
proof fn cuts_keep_edges(face: Quad, joint: Joint) {
  spec a = face.a
  spec b = face.b
  spec c = face.c
  spec d = face.d
  spec outline = face.ends_at(joint)

  claim if a == b or b == c { ends_at([Triangle { a, b: c, c: d }], joint) == outline }
  claim if c == d or d == a { ends_at([Triangle { a, b, c }], joint) == outline }
  claim ends_at([Triangle { a, b, c }, Triangle { a, b: c, c: d }], joint)
    == outline + 2 * ends(a, c, joint)
  claim ends_at([Triangle { a, b, c: d }, Triangle { a: b, b: c, c: d }], joint)
    == outline + 2 * ends(b, d, joint)
}

spec fn largest_component(v: SpecVector) -> Int { max(v.x.abs(), max(v.y.abs(), v.z.abs())) }

// Both are zero, or their signs are opposite.
spec fn oppose(u: Int, v: Int) -> Bool { (u > 0) == (v < 0) and (u < 0) == (v > 0) }

spec fn agree(u: Int, v: Int) -> Bool { (u >= 0 and v >= 0) or (u <= 0 and v <= 0) }

proof fn sign_follows(u: Int, v: Int, product: Int, square: Int) {
  require square > 0, u * product == v * square
  claim if product < 0 { oppose(u, v) } else { agree(u, v) }
}

proof fn components_follow_direction(u: SpecVector, v: SpecVector) {
  require are_in_line(u, v)
  claim if u.dot(v) < 0 {
    largest_component(u) > 0 and oppose(u.x, v.x) and oppose(u.y, v.y) and oppose(u.z, v.z)
  } else {
    agree(u.x, v.x) and agree(u.y, v.y) and agree(u.z, v.z)
  }

  if largest_component(u) > 0 {
    sign_follows(u.x, v.x, u.dot(v), u.dot(u))
    sign_follows(u.y, v.y, u.dot(v), u.dot(u))
    sign_follows(u.z, v.z, u.dot(v), u.dot(u))
  }
}

// The two triangles of either cut add up to the face. Those of a cut that's inside it are each
// within it, but one that's outside takes a triangle away from a larger one.
proof fn opposed_are_larger(p: SpecVector, q: SpecVector, r: SpecVector, s: SpecVector) {
  require p.x + q.x == r.x + s.x, p.y + q.y == r.y + s.y, p.z + q.z == r.z + s.z
  require are_in_line(p, q), are_in_line(r, s)
  claim if p.dot(q) < 0 <= r.dot(s) {
    max(largest_component(p), largest_component(q))
      > max(largest_component(r), largest_component(s))
  }

  components_follow_direction(p, q)
  components_follow_direction(r, s)
}

proof fn size_follows_facing(a: Point, b: Point, c: Point) {
  claim size(Triangle { a, b, c }) == largest_component(facing(a, b, c))

  normal = Triangle { a, b, c }.normal()
  prove facing(a, b, c) == SpecVector { x: normal.x, y: normal.y, z: normal.z }
}

proof fn flat_faces_one_way(a: Point, b: Point, c: Point, d: Point) {
  require Quad { a, b, c, d }.is_flat()
  claim are_in_line(facing(a, b, c), facing(a, c, d)), are_in_line(facing(a, b, d), facing(b, c, d))
  claim are_in_line(facing(a, b, c), facing(a, b, d))

  (at_a, at_b) = (SpecVector.of_point(a), SpecVector.of_point(b))
  (at_c, at_d) = (SpecVector.of_point(c), SpecVector.of_point(d))
  prove facing(a, b, c).cross(facing(a, c, d)) == at_a.to(at_c).times(volume(a, b, c, d))
  prove facing(a, b, d).cross(facing(b, c, d)) == at_b.to(at_d).times(volume(a, b, c, d))
  prove facing(a, b, c).cross(facing(a, b, d)) == at_a.to(at_b).times(volume(a, b, c, d))
}

// For each diagonal, being outside means that its two triangles face opposite ways.
proof fn outside_means_opposed(a: Point, b: Point, c: Point, d: Point) {
  claim is_outside(a, c, b, d) == (facing(a, b, c).dot(facing(a, c, d)) < 0)
  claim is_outside(b, d, a, c) == (facing(a, b, d).dot(facing(b, c, d)) < 0)

  (p, q, r, s) = (facing(a, b, c), facing(a, c, d), facing(a, b, d), facing(b, c, d))
  prove facing(a, c, b) == p.times(-1), facing(b, d, a) == r, facing(b, d, c) == s.times(-1)
}

proof fn outside_is_larger(a: Point, b: Point, c: Point, d: Point) {
  spec from_a = max(size(Triangle { a, b, c }), size(Triangle { a, b: c, c: d }))
  spec from_b = max(size(Triangle { a, b, c: d }), size(Triangle { a: b, b: c, c: d }))

  require Quad { a, b, c, d }.is_flat()

  claim if is_outside(a, c, b, d) and not is_outside(b, d, a, c) { from_a > from_b }
  claim if is_outside(b, d, a, c) and not is_outside(a, c, b, d) { from_b > from_a }

  (p, q, r, s) = (facing(a, b, c), facing(a, c, d), facing(a, b, d), facing(b, c, d))
  outside_means_opposed(a, b, c, d)
  flat_faces_one_way(a, b, c, d)
  opposed_are_larger(p, q, r, s)
  opposed_are_larger(r, s, p, q)

  // That's what the code compares, for each of the four triangles.
  size_follows_facing(a, b, c)
  size_follows_facing(a, c, d)
  size_follows_facing(a, b, d)
  size_follows_facing(b, c, d)
}

// p and q are opposed, and so are r and s.
spec fn split_evenly(p: Int, q: Int, r: Int, s: Int) -> Bool {
  p != 0 and r != 0 and oppose(p, q) and oppose(r, s)
}

spec fn split_along_an_axis(p: SpecVector, q: SpecVector, r: SpecVector, s: SpecVector) -> Bool {
  opaque
  split_evenly(p.x, q.x, r.x, s.x)
    or split_evenly(p.y, q.y, r.y, s.y)
    or split_evenly(p.z, q.z, r.z, s.z)
}

// What the code tests for a bow tie, in exact numbers.
spec fn Quad.turns_both_ways(self) -> Bool {
  opaque
  Quad { a, b, c, d } = self
  @is_flat()
    and split_along_an_axis(facing(a, b, c), facing(a, c, d), facing(a, b, d), facing(b, c, d))
}

spec fn exact(v: space.Vector) -> SpecVector { SpecVector { x: v.x, y: v.y, z: v.z } }

proof fn normals_follow_facing(a: Point, b: Point, c: Point, d: Point) {
  spec p = Triangle { a, b, c }.normal()
  spec q = Triangle { a, b: c, c: d }.normal()
  spec r = Triangle { a, b, c: d }.normal()
  spec s = Triangle { a: b, b: c, c: d }.normal()

  claim Quad { a, b, c, d }.turns_both_ways()
    == (p.dot(a.to(d)) == 0 and split_along_an_axis(exact(p), exact(q), exact(r), exact(s)))

  prove exact(p) == facing(a, b, c), exact(q) == facing(a, c, d)
  prove exact(r) == facing(a, b, d), exact(s) == facing(b, c, d)
}

proof fn turns_ignore_listing(a: Point, b: Point, c: Point, d: Point) {
  claim Quad { a: b, b: c, c: d, d: a }.turns_both_ways() == Quad { a, b, c, d }.turns_both_ways()
  claim Quad { a, b: d, c, d: b }.turns_both_ways() == Quad { a, b, c, d }.turns_both_ways()

  (p, q, r, s) = (facing(a, b, c), facing(a, c, d), facing(a, b, d), facing(b, c, d))
  prove volume(b, c, d, a) == -volume(a, b, c, d), volume(a, d, c, b) == -volume(a, b, c, d)
  prove facing(b, d, a) == r, facing(b, c, a) == p, facing(c, d, a) == q

  // Going the other way round turns all four triangles over.
  prove facing(a, d, c) == q.times(-1), facing(a, c, b) == p.times(-1)
  prove facing(a, d, b) == r.times(-1), facing(d, c, b) == s.times(-1)
  split_ignores_order(p, q, r, s)
}

proof fn split_ignores_order(p: SpecVector, q: SpecVector, r: SpecVector, s: SpecVector) {
  claim split_along_an_axis(s, r, p, q) == split_along_an_axis(p, q, r, s)
  claim split_along_an_axis(q.times(-1), p.times(-1), r.times(-1), s.times(-1))
    == split_along_an_axis(p, q, r, s)
}

proof fn opposed_share_an_axis(p: SpecVector, q: SpecVector, r: SpecVector, s: SpecVector) {
  require are_in_line(p, q), are_in_line(r, s), are_in_line(p, r)
  claim split_along_an_axis(p, q, r, s) == (p.dot(q) < 0 and r.dot(s) < 0)

  components_follow_direction(p, q)
  components_follow_direction(r, s)
  prove if largest_component(r) > 0 {
    (p.x == 0 or r.x != 0) and (p.y == 0 or r.y != 0) and (p.z == 0 or r.z != 0)
  }
}

proof fn bow_tie_has_no_diagonal(a: Point, b: Point, c: Point, d: Point) {
  require Quad { a, b, c, d }.is_flat()
  claim Quad { a, b, c, d }.turns_both_ways() == (is_outside(a, c, b, d) and is_outside(b, d, a, c))

  flat_faces_one_way(a, b, c, d)
  outside_means_opposed(a, b, c, d)
  opposed_share_an_axis(facing(a, b, c), facing(a, c, d), facing(a, b, d), facing(b, c, d))
}
