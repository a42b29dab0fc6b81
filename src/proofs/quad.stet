// Why cutting a face keeps its edges, and why a diagonal that's outside it is never chosen.
part of quad

// Both triangles have the diagonal as an edge, and an edge with no length has no ends.
proof fn cuts_keep_edges(face: Quad, joint: Joint) {
  spec a = face.a
  spec b = face.b
  spec c = face.c
  spec d = face.d
  spec outline = face.ends_at(joint)

  claim if a == b or b == c { ends_at([Triangle { a, b: c, c: d }], joint) == outline }
  claim if c == d or d == a { ends_at([Triangle { a, b, c }], joint) == outline }
  claim ends_at([Triangle { a, b, c }, Triangle { a, b: c, c: d }], joint)
    == outline + 2 * ends(a, c, joint)
  claim ends_at([Triangle { a, b, c: d }, Triangle { a: b, b: c, c: d }], joint)
    == outline + 2 * ends(b, d, joint)
}

spec fn largest_component(v: SpecVector) -> Int { max(v.x.abs(), max(v.y.abs(), v.z.abs())) }

// Both are zero, or their signs are opposite.
spec fn oppose(u: Int, v: Int) -> Bool { (u > 0) == (v < 0) and (u < 0) == (v > 0) }

spec fn agree(u: Int, v: Int) -> Bool { (u >= 0 and v >= 0) or (u <= 0 and v <= 0) }

proof fn sign_follows(u: Int, v: Int, product: Int, square: Int) {
  require square > 0, u * product == v * square
  claim if product < 0 { oppose(u, v) } else { agree(u, v) }
}

proof fn components_follow_direction(u: SpecVector, v: SpecVector) {
  require are_in_line(u, v)
  claim if u.dot(v) < 0 {
    largest_component(u) > 0 and oppose(u.x, v.x) and oppose(u.y, v.y) and oppose(u.z, v.z)
  } else {
    agree(u.x, v.x) and agree(u.y, v.y) and agree(u.z, v.z)
  }

  if largest_component(u) > 0 {
    sign_follows(u.x, v.x, u.dot(v), u.dot(u))
    sign_follows(u.y, v.y, u.dot(v), u.dot(u))
    sign_follows(u.z, v.z, u.dot(v), u.dot(u))
  }
}

// The two triangles of either cut add up to the face. Those of a cut that's inside it are each
// within it, but one that's outside takes a triangle away from a larger one.
proof fn opposed_are_larger(p: SpecVector, q: SpecVector, r: SpecVector, s: SpecVector) {
  require p.x + q.x == r.x + s.x, p.y + q.y == r.y + s.y, p.z + q.z == r.z + s.z
  require are_in_line(p, q), are_in_line(r, s)
  claim if p.dot(q) < 0 <= r.dot(s) {
    max(largest_component(p), largest_component(q))
      > max(largest_component(r), largest_component(s))
  }

  components_follow_direction(p, q)
  components_follow_direction(r, s)
}

proof fn size_follows_facing(a: Point, b: Point, c: Point) {
  claim size(Triangle { a, b, c }) == largest_component(facing(a, b, c))

  prove facing(a, b, c) == exact(Triangle { a, b, c }.normal())
}

proof fn flat_faces_one_way(a: Point, b: Point, c: Point, d: Point) {
  require Quad { a, b, c, d }.is_flat()
  claim are_in_line(facing(a, b, c), facing(a, c, d)), are_in_line(facing(a, b, d), facing(b, c, d))
  claim are_in_line(facing(a, b, c), facing(a, b, d))

  prove facing(a, b, c).cross(facing(a, c, d)) == way(a, c).times(volume(a, b, c, d))
  prove facing(a, b, d).cross(facing(b, c, d)) == way(b, d).times(volume(a, b, c, d))
  prove facing(a, b, c).cross(facing(a, b, d)) == way(a, b).times(volume(a, b, c, d))
}

// For each diagonal, being outside means that its two triangles face opposite ways.
proof fn outside_means_opposed(a: Point, b: Point, c: Point, d: Point) {
  claim is_outside(a, c, b, d) == (facing(a, b, c).dot(facing(a, c, d)) < 0)
  claim is_outside(b, d, a, c) == (facing(a, b, d).dot(facing(b, c, d)) < 0)

  (p, q, r, s) = (facing(a, b, c), facing(a, c, d), facing(a, b, d), facing(b, c, d))
  prove facing(a, c, b) == p.times(-1), facing(b, d, a) == r, facing(b, d, c) == s.times(-1)
}

proof fn cuts_add_up(a: Point, b: Point, c: Point, d: Point) {
  claim facing(a, b, c).to(facing(a, b, d)) == facing(b, c, d).to(facing(a, c, d))
}

proof fn outside_is_larger(a: Point, b: Point, c: Point, d: Point) {
  spec from_a = max(size(Triangle { a, b, c }), size(Triangle { a, b: c, c: d }))
  spec from_b = max(size(Triangle { a, b, c: d }), size(Triangle { a: b, b: c, c: d }))

  require Quad { a, b, c, d }.is_flat()

  claim if is_outside(a, c, b, d) and not is_outside(b, d, a, c) { from_a > from_b }
  claim if is_outside(b, d, a, c) and not is_outside(a, c, b, d) { from_b > from_a }

  (p, q, r, s) = (facing(a, b, c), facing(a, c, d), facing(a, b, d), facing(b, c, d))
  outside_means_opposed(a, b, c, d)
  flat_faces_one_way(a, b, c, d)
  cuts_add_up(a, b, c, d)
  opposed_are_larger(p, q, r, s)
  opposed_are_larger(r, s, p, q)

  // That's what the code compares, for each of the four triangles.
  size_follows_facing(a, b, c)
  size_follows_facing(a, c, d)
  size_follows_facing(a, b, d)
  size_follows_facing(b, c, d)
}
