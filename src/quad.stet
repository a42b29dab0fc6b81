// Cuts a face with four corners into triangles.
import ./closed { Edge, Joint, count_at, ends_at }
import ./convex { SpecVector, exact, facing, way }
import ./piece { are_copies }
import ./space { Point, Triangle }

part proofs/quad, proofs/bow_tie

// Its edges join the corners in order, and the last to the first. It needn't be flat.
pub data Quad { a: Point, b: Point, c: Point, d: Point }

// How many of the face's edges lie on the joint's line and have an end at its corner.
spec fn Quad.ends_at(self, joint: Joint) -> Int {
  ends(@a, @b, joint) + ends(@b, @c, joint) + ends(@c, @d, joint) + ends(@d, @a, joint)
}

spec fn ends(one: Point, other: Point, joint: Joint) -> Int {
  opaque
  count_at([Edge { from: one, to: other }, Edge { from: other, to: one }], joint)
}

// A point of the edge from a to b, and one of the edge from c to d, as weighted averages.
spec data Shares { a: Int, b: Int, c: Int, d: Int }

// They're the same point, and it's no end of either edge.
spec fn Shares.meet(self, a: Point, b: Point, c: Point, d: Point) -> Bool {
  min(min(@a, @b), min(@c, @d)) > 0
    and @a + @b == @c + @d
    and @a * a.x + @b * b.x == @c * c.x + @d * d.x
    and @a * a.y + @b * b.y == @c * c.y + @d * d.y
    and @a * a.z + @b * b.z == @c * c.z + @d * d.z
}

// The edges from a to b and from c to d have just one point in common, and it isn't a corner. That
// puts all four corners in one plane.
spec fn edges_cross(a: Point, b: Point, c: Point, d: Point) -> Bool {
  opaque
  not are_in_line(way(a, b), way(c, d)) and any shares: Shares { shares.meet(a, b, c, d) }
}

spec fn are_in_line(u: SpecVector, v: SpecVector) -> Bool {
  u.cross(v) == SpecVector { x: 0, y: 0, z: 0 }
}

// Returns none if two of its edges cross, since no triangles between its corners cover just that.
pub fn Quad.triangles(self) -> List<Triangle>? {
  claim never panics
  claim (result is none) == (edges_cross(@a, @b, @c, @d) or edges_cross(@b, @c, @d, @a)) by {
    crossing_turns_both_ways(@a, @b, @c, @d)
  }

  // It's one triangle just if a corner comes twice in a row.
  claim if result is some(cut) {
    cut.size == if @a == @b or @b == @c or @c == @d or @d == @a { 1 } else { 2 }
  }

  // The cut never opens or closes a gap: any edges that it adds pair up.
  claim if result is some(cut) {
    every joint: Joint { ends_at(cut, joint) % 2 == @ends_at(joint) % 2 }
  } by {
    cuts_keep_edges(self, joint)
  }

  // That's the corner that a doubled piece's refusal names.
  claim if result is some(cut) { cut[0].a == @a }

  if @is_bow_tie() { return none }
  Quad { a, b, c, d } = self
  if a == b or b == c { return [Triangle { a, b: c, c: d }] }
  if c == d or d == a { return [Triangle { a, b, c }] }

  // Where a corner points inward, the diagonal that's outside the face makes the largest triangle
  // of all. Ties go by position, so that two copies of a face are cut alike however they're listed.
  from_a: List<Triangle> = [Triangle { a, b, c }, Triangle { a, b: c, c: d }]
  from_b: List<Triangle> = [Triangle { a, b, c: d }, Triangle { a: b, b: c, c: d }]
  if (larger_size(from_a), lower(a, c)) < (larger_size(from_b), lower(b, d)) {
    from_a
  } else {
    from_b
  }
}

// A flat face's edges cross just if each diagonal cuts it into triangles that face opposite ways.
// That shows in its shadow along some axis. The normals' dot products wouldn't fit in an i128.
fn Quad.is_bow_tie(self) -> Bool {
  claim result == @turns_both_ways()

  Quad { a, b, c, d } = self
  proof normals_follow_facing(a, b, c, d)
  p = Triangle { a, b, c }.normal()
  if p.dot(a.to(d)) != 0 { return false }
  q = Triangle { a, b: c, c: d }.normal()
  r = Triangle { a, b, c: d }.normal()
  s = Triangle { a: b, b: c, c: d }.normal()
  (are_opposed(p.x, q.x) and are_opposed(r.x, s.x))
    or (are_opposed(p.y, q.y) and are_opposed(r.y, s.y))
    or (are_opposed(p.z, q.z) and are_opposed(r.z, s.z))
}

fn are_opposed(one: i128, other: i128) -> Bool { one < 0 < other or other < 0 < one }

fn larger_size(halves: [Triangle]) -> i128 { max(size(halves[0]), size(halves[1])) }

// Twice the area of the triangle's largest shadow along an axis. In one plane that's in proportion
// to the true area, whose square wouldn't fit in an i128.
fn size(triangle: Triangle) -> i128 {
  normal = triangle.normal()
  max(normal.x.abs(), max(normal.y.abs(), normal.z.abs()))
}

fn lower(one: Point, other: Point) -> (Int, Int, Int) {
  min((one.x, one.y, one.z), (other.x, other.y, other.z))
}

spec fn have_same_corners(one: Triangle, other: Triangle) -> Bool {
  [one.a, one.b, one.c].all(corner => [other.a, other.b, other.c].has(corner))
    and [other.a, other.b, other.c].all(corner => [one.a, one.b, one.c].has(corner))
}

// Both are refused, or they're the same one or two triangles, in either order.
spec fn are_same_cut(ones: List<Triangle>?, others: List<Triangle>?) -> Bool {
  match (ones, others) {
    (none, none) => true
    (some([p]), some([r])) => have_same_corners(p, r)
    (some([p, q]), some([r, s])) =>
      (are_copies(p, r) and are_copies(q, s)) or (are_copies(p, s) and are_copies(q, r))
    else => false
  }
}

// Starting at the next corner, or going the other way round, changes no triangle and no refusal.
// Those two steps lead to every other way of listing the face.
pub proof fn listing_is_ignored(a: Point, b: Point, c: Point, d: Point) {
  claim are_same_cut(Quad { a, b, c, d }.triangles(), Quad { a: b, b: c, c: d, d: a }.triangles())
  claim are_same_cut(Quad { a, b, c, d }.triangles(), Quad { a, b: d, c, d: b }.triangles())

  turns_ignore_listing(a, b, c, d)
}

// Six times the signed volume between four points.
spec fn volume(a: Point, b: Point, c: Point, d: Point) -> Int { facing(a, b, c).dot(way(a, d)) }

spec fn Quad.is_flat(self) -> Bool { volume(@a, @b, @c, @d) == 0 }

// In a flat face, the diagonal from a to c is outside if the other two corners are on the same side
// of it. The two triangles then overlap, and take in points that aren't the face's.
spec fn is_outside(a: Point, c: Point, b: Point, d: Point) -> Bool {
  opaque
  facing(a, c, b).dot(facing(a, c, d)) > 0
}

// A flat face is cut along a diagonal that's inside it, and is refused only if it has none.
pub proof fn cut_stays_inside(a: Point, b: Point, c: Point, d: Point) {
  spec face = Quad { a, b, c, d }

  require face.is_flat(), a != b, b != c, c != d, d != a

  claim (face.triangles() is none and is_outside(a, c, b, d) and is_outside(b, d, a, c))
    or (face.triangles() == [Triangle { a, b, c }, Triangle { a, b: c, c: d }]
      and not is_outside(a, c, b, d))
    or (face.triangles() == [Triangle { a, b, c: d }, Triangle { a: b, b: c, c: d }]
      and not is_outside(b, d, a, c))

  outside_is_larger(a, b, c, d)
  bow_tie_has_no_diagonal(a, b, c, d)
}
