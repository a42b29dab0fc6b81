// Cuts a face with four corners into triangles.
import ./space { Point, Triangle }

// Its edges join the corners in order, and the last to the first. It needn't be flat.
pub data Quad { a: Point, b: Point, c: Point, d: Point }

// The first triangle starts at the face's first corner, which is the one that a refusal names.
pub fn Quad.triangles(self) -> List<Triangle> {
  Quad { a, b, c, d } = self
  if a == b or b == c { return [Triangle { a, b: c, c: d }] }
  if c == d or d == a { return [Triangle { a, b, c }] }

  // Where a corner points inward, the diagonal that's outside the face makes the largest triangle
  // of all. Ties go by position, so that two copies of a face are cut alike however they're listed.
  from_a: List<Triangle> = [Triangle { a, b, c }, Triangle { a, b: c, c: d }]
  from_b: List<Triangle> = [Triangle { a, b, c: d }, Triangle { a: b, b: c, c: d }]
  if (larger_size(from_a), lower(a, c)) < (larger_size(from_b), lower(b, d)) {
    from_a
  } else {
    from_b
  }
}

fn larger_size(halves: [Triangle]) -> i128 { max(size(halves[0]), size(halves[1])) }

// Twice the area of the triangle's largest shadow along an axis. In one plane that's in proportion
// to the true area, whose square wouldn't fit in an i128.
fn size(triangle: Triangle) -> i128 {
  normal = triangle.normal()
  max(normal.x.abs(), max(normal.y.abs(), normal.z.abs()))
}

fn lower(one: Point, other: Point) -> (Int, Int, Int) {
  min((one.x, one.y, one.z), (other.x, other.y, other.z))
}
