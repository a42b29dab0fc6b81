// Why the test for a bow tie doesn't depend on how a face is listed, and finds just the faces that
// have no diagonal inside them, which are those with two edges that cross.
part of quad

// p and q are opposed, and so are r and s.
spec fn split_evenly(p: Int, q: Int, r: Int, s: Int) -> Bool {
  p != 0 and r != 0 and oppose(p, q) and oppose(r, s)
}

spec fn split_along_an_axis(p: SpecVector, q: SpecVector, r: SpecVector, s: SpecVector) -> Bool {
  opaque
  split_evenly(p.x, q.x, r.x, s.x)
    or split_evenly(p.y, q.y, r.y, s.y)
    or split_evenly(p.z, q.z, r.z, s.z)
}

// What the code tests for a bow tie, in exact numbers.
spec fn Quad.turns_both_ways(self) -> Bool {
  opaque
  Quad { a, b, c, d } = self
  @is_flat()
    and split_along_an_axis(facing(a, b, c), facing(a, c, d), facing(a, b, d), facing(b, c, d))
}

proof fn normals_follow_facing(a: Point, b: Point, c: Point, d: Point) {
  spec p = Triangle { a, b, c }.normal()
  spec q = Triangle { a, b: c, c: d }.normal()
  spec r = Triangle { a, b, c: d }.normal()
  spec s = Triangle { a: b, b: c, c: d }.normal()

  claim Quad { a, b, c, d }.turns_both_ways()
    == (p.dot(a.to(d)) == 0 and split_along_an_axis(exact(p), exact(q), exact(r), exact(s)))

  prove exact(p) == facing(a, b, c), exact(q) == facing(a, c, d)
  prove exact(r) == facing(a, b, d), exact(s) == facing(b, c, d)
}

// Starting at the next corner, or going the other way round, only changes the volume's sign.
proof fn relisting_negates_volume(a: Point, b: Point, c: Point, d: Point) {
  claim volume(b, c, d, a) == -volume(a, b, c, d), volume(a, d, c, b) == -volume(a, b, c, d)
}

proof fn turns_ignore_listing(a: Point, b: Point, c: Point, d: Point) {
  claim Quad { a: b, b: c, c: d, d: a }.turns_both_ways() == Quad { a, b, c, d }.turns_both_ways()
  claim Quad { a, b: d, c, d: b }.turns_both_ways() == Quad { a, b, c, d }.turns_both_ways()

  (p, q, r, s) = (facing(a, b, c), facing(a, c, d), facing(a, b, d), facing(b, c, d))
  relisting_negates_volume(a, b, c, d)
  prove facing(b, d, a) == r, facing(b, c, a) == p, facing(c, d, a) == q

  // Going the other way round turns all four triangles over.
  prove facing(a, d, c) == q.times(-1), facing(a, c, b) == p.times(-1)
  prove facing(a, d, b) == r.times(-1), facing(d, c, b) == s.times(-1)
  split_ignores_order(p, q, r, s)
}

proof fn split_ignores_order(p: SpecVector, q: SpecVector, r: SpecVector, s: SpecVector) {
  claim split_along_an_axis(s, r, p, q) == split_along_an_axis(p, q, r, s)
  claim split_along_an_axis(q.times(-1), p.times(-1), r.times(-1), s.times(-1))
    == split_along_an_axis(p, q, r, s)
}

proof fn opposed_share_an_axis(p: SpecVector, q: SpecVector, r: SpecVector, s: SpecVector) {
  require are_in_line(p, q), are_in_line(r, s), are_in_line(p, r)
  claim split_along_an_axis(p, q, r, s) == (p.dot(q) < 0 and r.dot(s) < 0)

  components_follow_direction(p, q)
  components_follow_direction(r, s)
  prove if largest_component(r) > 0 {
    (p.x == 0 or r.x != 0) and (p.y == 0 or r.y != 0) and (p.z == 0 or r.z != 0)
  }
}

proof fn bow_tie_has_no_diagonal(a: Point, b: Point, c: Point, d: Point) {
  require Quad { a, b, c, d }.is_flat()
  claim Quad { a, b, c, d }.turns_both_ways() == (is_outside(a, c, b, d) and is_outside(b, d, a, c))

  flat_faces_one_way(a, b, c, d)
  outside_means_opposed(a, b, c, d)
  opposed_share_an_axis(facing(a, b, c), facing(a, c, d), facing(a, b, d), facing(b, c, d))
}

// In a shadow, c and d are on opposite sides of the line from a to b, and a and b are on opposite
// sides of that from c to d. The arguments are the triangles abc, acd, abd and bcd.
spec fn straddle(p: Int, q: Int, r: Int, s: Int) -> Bool {
  split_evenly(p, q, r, s) and oppose(p, r)
}

spec fn first_edges_straddle(a: Point, b: Point, c: Point, d: Point) -> Bool {
  opaque
  (p, q, r, s) = (facing(a, b, c), facing(a, c, d), facing(a, b, d), facing(b, c, d))
  straddle(p.x, q.x, r.x, s.x) or straddle(p.y, q.y, r.y, s.y) or straddle(p.z, q.z, r.z, s.z)
}

proof fn edges_and_facings(a: Point, b: Point, c: Point, d: Point) {
  spec p = facing(a, b, c)
  spec q = facing(a, c, d)
  spec r = facing(a, b, d)
  spec s = facing(b, c, d)

  claim way(a, b).cross(way(c, d)) == p.to(r), p.to(r) == s.to(q)
}

// The triangle that leaves out a corner gives that corner's share of the crossing point.
spec fn balance(a: Point, b: Point, c: Point, d: Point, p: Int, q: Int, r: Int, s: Int) -> Bool {
  p + q == r + s
    and s * a.x - q * b.x == p * d.x - r * c.x
    and s * a.y - q * b.y == p * d.y - r * c.y
    and s * a.z - q * b.z == p * d.z - r * c.z
}

proof fn flat_ways_balance(u: SpecVector, v: SpecVector, w: SpecVector) {
  spec p = u.cross(v)
  spec q = v.cross(w)
  spec r = u.cross(w)

  require p.dot(w) == 0

  claim w.times(p.x) == u.times(q.x).to(v.times(r.x))
  claim w.times(p.y) == u.times(q.y).to(v.times(r.y))
  claim w.times(p.z) == u.times(q.z).to(v.times(r.z))
}

proof fn flat_face_balances(a: Point, b: Point, c: Point, d: Point) {
  spec p = facing(a, b, c)
  spec q = facing(a, c, d)
  spec r = facing(a, b, d)
  spec s = facing(b, c, d)

  require volume(a, b, c, d) == 0

  claim balance(a, b, c, d, p.x, q.x, r.x, s.x)
  claim balance(a, b, c, d, p.y, q.y, r.y, s.y)
  claim balance(a, b, c, d, p.z, q.z, r.z, s.z)

  // That's Cramer's rule for the three ways from a.
  flat_ways_balance(way(a, b), way(a, c), way(a, d))
}

proof fn straddling_meets(a: Point, b: Point, c: Point, d: Point, p: Int, q: Int, r: Int, s: Int) {
  require balance(a, b, c, d, p, q, r, s)
  claim if straddle(p, q, r, s) {
    any shares: Shares { shares.meet(a, b, c, d) }
  }

  if straddle(p, q, r, s) {
    if p > 0 {
      prove Shares { a: s, b: -q, c: -r, d: p }.meet(a, b, c, d)
    } else {
      prove Shares { a: -s, b: q, c: r, d: -p }.meet(a, b, c, d)
    }
  }
}

proof fn straddling_crosses(a: Point, b: Point, c: Point, d: Point) {
  require volume(a, b, c, d) == 0, first_edges_straddle(a, b, c, d)
  claim edges_cross(a, b, c, d)

  (p, q, r, s) = (facing(a, b, c), facing(a, c, d), facing(a, b, d), facing(b, c, d))
  edges_and_facings(a, b, c, d)
  flat_face_balances(a, b, c, d)
  straddling_meets(a, b, c, d, p.x, q.x, r.x, s.x)
  straddling_meets(a, b, c, d, p.y, q.y, r.y, s.y)
  straddling_meets(a, b, c, d, p.z, q.z, r.z, s.z)
}

// The common point is on the line of each edge, so the other edge's ends are on both sides of it.
proof fn meeting_weighs_facings(shares: Shares, a: Point, b: Point, c: Point, d: Point) {
  require shares.meet(a, b, c, d)
  claim facing(a, b, c).times(shares.c) == facing(a, b, d).times(-shares.d)
  claim facing(a, c, d).times(shares.a) == facing(b, c, d).times(-shares.b)
  claim volume(a, b, c, d) == 0

  prove way(a, d).times(shares.d) == way(a, c).times(shares.c).to(way(a, b).times(shares.b))
  prove way(c, a).times(shares.a) == way(c, b).times(shares.b).to(way(c, d).times(shares.d))

  // For each edge, that gives one triangle on it in terms of the other.
  prove facing(a, b, d).times(shares.d) == way(a, b).cross(way(a, d).times(shares.d))
  prove facing(a, c, d).times(shares.a) == way(c, d).cross(way(c, a).times(shares.a))
  prove volume(a, b, c, d) * shares.d == facing(a, b, c).dot(way(a, d).times(shares.d))
}

proof fn weighed_straddle(shares: Shares, p: Int, q: Int, r: Int, s: Int) {
  require min(min(shares.a, shares.b), min(shares.c, shares.d)) > 0
  require p * shares.c == r * -shares.d, q * shares.a == s * -shares.b, r - p == q - s
  claim p == r or straddle(p, q, r, s)
}

proof fn crossing_straddles(a: Point, b: Point, c: Point, d: Point) {
  require edges_cross(a, b, c, d)
  claim volume(a, b, c, d) == 0 and first_edges_straddle(a, b, c, d)

  (p, q, r, s) = (facing(a, b, c), facing(a, c, d), facing(a, b, d), facing(b, c, d))
  edges_and_facings(a, b, c, d)
  prove every shares: Shares {
    if shares.meet(a, b, c, d) { volume(a, b, c, d) == 0 and first_edges_straddle(a, b, c, d) }
  } by {
    meeting_weighs_facings(shares, a, b, c, d)

    // The same holds in the shadow along each axis.
    weighed_straddle(shares, p.x, q.x, r.x, s.x)
    weighed_straddle(shares, p.y, q.y, r.y, s.y)
    weighed_straddle(shares, p.z, q.z, r.z, s.z)
  }
}

proof fn crossing_turns_both_ways(a: Point, b: Point, c: Point, d: Point) {
  claim Quad { a, b, c, d }.turns_both_ways()
    == (edges_cross(a, b, c, d) or edges_cross(b, c, d, a))

  relisting_negates_volume(a, b, c, d)
  prove facing(b, d, a) == facing(a, b, d), facing(b, c, a) == facing(a, b, c)
  prove facing(c, d, a) == facing(a, c, d)
  prove split_along_an_axis(facing(a, b, c), facing(a, c, d), facing(a, b, d), facing(b, c, d))
    == (first_edges_straddle(a, b, c, d) or first_edges_straddle(b, c, d, a))

  // Each direction is shown for both pairs of opposite edges.
  if edges_cross(a, b, c, d) { crossing_straddles(a, b, c, d) }
  if edges_cross(b, c, d, a) { crossing_straddles(b, c, d, a) }
  if volume(a, b, c, d) == 0 {
    if first_edges_straddle(a, b, c, d) { straddling_crosses(a, b, c, d) }
    if first_edges_straddle(b, c, d, a) { straddling_crosses(b, c, d, a) }
  }
}
