// What the claims mean by a doubled piece.
import ./convex { SpecVector }
import ./space { Point, Triangle }

pub spec fn has_area(triangle: Triangle) -> Bool {
  opaque
  a = SpecVector.of_point(triangle.a)
  normal = a.to(SpecVector.of_point(triangle.b)).cross(a.to(SpecVector.of_point(triangle.c)))
  normal != SpecVector { x: 0, y: 0, z: 0 }
}

// They have the same three corners, in any order.
pub spec fn are_copies(one: Triangle, other: Triangle) -> Bool {
  Triangle { a, b, c } = one
  corners = (other.a, other.b, other.c)
  corners == (a, b, c)
    or corners == (b, c, a)
    or corners == (c, a, b)
    or corners == (c, b, a)
    or corners == (b, a, c)
    or corners == (a, c, b)
}

pub spec fn times_listed(triangles: [Triangle], triangle: Triangle) -> Int {
  triangles.count(other => are_copies(triangle, other))
}

spec fn has_corner(triangle: Triangle, corner: Point) -> Bool {
  triangle.a == corner or triangle.b == corner or triangle.c == corner
}

pub spec fn share_a_corner(one: Triangle, other: Triangle) -> Bool {
  has_corner(other, one.a) or has_corner(other, one.b) or has_corner(other, one.c)
}

pub spec data Chain { links: List<Triangle> }

// Each link is one of the model's triangles, has an area, and shares a corner with the next.
pub spec fn Chain.joins(self, triangles: [Triangle], first: Triangle, last: Triangle) -> Bool {
  @links.size > 0
    and @links[0] == first
    and @links[@links.size - 1] == last
    and (every link in @links { triangles.has(link) and has_area(link) })
    and every at in 1..@links.size { share_a_corner(@links[at - 1], @links[at]) }
}

pub spec fn are_in_one_piece(triangles: [Triangle], one: Triangle, other: Triangle) -> Bool {
  opaque
  any chain: Chain { chain.joins(triangles, one, other) }
}

// Each triangle of its piece is listed an even number of times. One with no area is in no piece.
pub spec fn is_in_doubled_piece(triangles: [Triangle], triangle: Triangle) -> Bool {
  opaque
  has_area(triangle) and every other in triangles {
    if are_in_one_piece(triangles, triangle, other) { times_listed(triangles, other) % 2 == 0 }
  }
}

pub spec fn has_doubled_piece(triangles: [Triangle]) -> Bool {
  any triangle in triangles { is_in_doubled_piece(triangles, triangle) }
}
