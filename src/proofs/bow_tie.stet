// Why the test for a bow tie finds just the faces that have two edges that cross.
part of quad

// In a shadow, c and d are on opposite sides of the line from a to b, and a and b are on opposite
// sides of that from c to d. The arguments are the triangles abc, acd, abd and bcd.
spec fn straddle(p: Int, q: Int, r: Int, s: Int) -> Bool {
  split_evenly(p, q, r, s) and oppose(p, r)
}

spec fn first_edges_straddle(a: Point, b: Point, c: Point, d: Point) -> Bool {
  opaque
  (p, q, r, s) = (facing(a, b, c), facing(a, c, d), facing(a, b, d), facing(b, c, d))
  straddle(p.x, q.x, r.x, s.x) or straddle(p.y, q.y, r.y, s.y) or straddle(p.z, q.z, r.z, s.z)
}

proof fn edges_and_facings(a: Point, b: Point, c: Point, d: Point) {
  spec p = facing(a, b, c)
  spec q = facing(a, c, d)
  spec r = facing(a, b, d)
  spec s = facing(b, c, d)

  claim way(a, b).cross(way(c, d)) == p.to(r), p.to(r) == s.to(q)
}

// The triangle that leaves out a corner gives that corner's share of the crossing point.
spec fn balance(a: Point, b: Point, c: Point, d: Point, p: Int, q: Int, r: Int, s: Int) -> Bool {
  p + q == r + s
    and s * a.x - q * b.x == p * d.x - r * c.x
    and s * a.y - q * b.y == p * d.y - r * c.y
    and s * a.z - q * b.z == p * d.z - r * c.z
}

proof fn flat_face_balances(a: Point, b: Point, c: Point, d: Point) {
  spec p = facing(a, b, c)
  spec q = facing(a, c, d)
  spec r = facing(a, b, d)
  spec s = facing(b, c, d)

  require volume(a, b, c, d) == 0

  claim balance(a, b, c, d, p.x, q.x, r.x, s.x)
  claim balance(a, b, c, d, p.y, q.y, r.y, s.y)
  claim balance(a, b, c, d, p.z, q.z, r.z, s.z)
}

proof fn straddling_meets(a: Point, b: Point, c: Point, d: Point, p: Int, q: Int, r: Int, s: Int) {
  require balance(a, b, c, d, p, q, r, s)
  claim if straddle(p, q, r, s) {
    any shares: Shares { shares.meet(a, b, c, d) }
  }

  if straddle(p, q, r, s) {
    if p > 0 {
      prove Shares { a: s, b: -q, c: -r, d: p }.meet(a, b, c, d)
    } else {
      prove Shares { a: -s, b: q, c: r, d: -p }.meet(a, b, c, d)
    }
  }
}

proof fn straddling_crosses(a: Point, b: Point, c: Point, d: Point) {
  require volume(a, b, c, d) == 0, first_edges_straddle(a, b, c, d)
  claim edges_cross(a, b, c, d)

  (p, q, r, s) = (facing(a, b, c), facing(a, c, d), facing(a, b, d), facing(b, c, d))
  edges_and_facings(a, b, c, d)
  flat_face_balances(a, b, c, d)
  straddling_meets(a, b, c, d, p.x, q.x, r.x, s.x)
  straddling_meets(a, b, c, d, p.y, q.y, r.y, s.y)
  straddling_meets(a, b, c, d, p.z, q.z, r.z, s.z)
}

// The common point is on the line of each edge, so the other edge's ends are on both sides of it.
proof fn meeting_weighs_facings(shares: Shares, a: Point, b: Point, c: Point, d: Point) {
  require shares.meet(a, b, c, d)
  claim facing(a, b, c).times(shares.c) == facing(a, b, d).times(-shares.d)
  claim facing(a, c, d).times(shares.a) == facing(b, c, d).times(-shares.b)
  claim volume(a, b, c, d) == 0

  prove way(a, d).times(shares.d) == way(a, c).times(shares.c).to(way(a, b).times(shares.b))
  prove way(c, a).times(shares.a) == way(c, b).times(shares.b).to(way(c, d).times(shares.d))

  // For each edge, that gives one triangle on it in terms of the other.
  prove facing(a, b, d).times(shares.d) == way(a, b).cross(way(a, d).times(shares.d))
  prove facing(a, c, d).times(shares.a) == way(c, d).cross(way(c, a).times(shares.a))
  prove volume(a, b, c, d) * shares.d == facing(a, b, c).dot(way(a, d).times(shares.d))
}

proof fn weighed_straddle(shares: Shares, p: Int, q: Int, r: Int, s: Int) {
  require min(min(shares.a, shares.b), min(shares.c, shares.d)) > 0
  require p * shares.c == r * -shares.d, q * shares.a == s * -shares.b, r - p == q - s
  claim p == r or straddle(p, q, r, s)
}

proof fn crossing_straddles(a: Point, b: Point, c: Point, d: Point) {
  require edges_cross(a, b, c, d)
  claim volume(a, b, c, d) == 0 and first_edges_straddle(a, b, c, d)

  (p, q, r, s) = (facing(a, b, c), facing(a, c, d), facing(a, b, d), facing(b, c, d))
  edges_and_facings(a, b, c, d)
  prove every shares: Shares {
    if shares.meet(a, b, c, d) { volume(a, b, c, d) == 0 and first_edges_straddle(a, b, c, d) }
  } by {
    meeting_weighs_facings(shares, a, b, c, d)
    weighed_straddle(shares, p.x, q.x, r.x, s.x)
    weighed_straddle(shares, p.y, q.y, r.y, s.y)
    weighed_straddle(shares, p.z, q.z, r.z, s.z)
  }
}

proof fn crossing_turns_both_ways(a: Point, b: Point, c: Point, d: Point) {
  claim Quad { a, b, c, d }.turns_both_ways()
    == (edges_cross(a, b, c, d) or edges_cross(b, c, d, a))

  prove volume(b, c, d, a) == -volume(a, b, c, d)
  prove facing(b, d, a) == facing(a, b, d), facing(b, c, a) == facing(a, b, c)
  prove facing(c, d, a) == facing(a, c, d)
  prove split_along_an_axis(facing(a, b, c), facing(a, c, d), facing(a, b, d), facing(b, c, d))
    == (first_edges_straddle(a, b, c, d) or first_edges_straddle(b, c, d, a))

  // Each direction is shown for both pairs of opposite edges.
  if edges_cross(a, b, c, d) { crossing_straddles(a, b, c, d) }
  if edges_cross(b, c, d, a) { crossing_straddles(b, c, d, a) }
  if volume(a, b, c, d) == 0 {
    if first_edges_straddle(a, b, c, d) { straddling_crosses(a, b, c, d) }
    if first_edges_straddle(b, c, d, a) { straddling_crosses(b, c, d, a) }
  }
}
