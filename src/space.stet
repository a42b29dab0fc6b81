// Points, triangles and the grid's cubes. All of them are whole numbers, so nothing is rounded.

// The tests on triangles multiply three lengths together, and this keeps the products in an i128.
pub const max_coordinate = 1_000_000_000_000

pub type Coordinate = Int where -max_coordinate <= it <= max_coordinate
pub data Point { x: Coordinate, y: Coordinate, z: Coordinate }

// A triangle's corners may be in a line, or even all the same.
pub data Triangle { a: Point, b: Point, c: Point }

// The length of a cube's edges.
pub type Side = Int where 1 <= it <= max_coordinate

// A cube's place in the grid. It runs from `x * side` to `(x + 1) * side`, and likewise in y and z.
// So the grid is fixed to the origin, and each cube is exactly eight cubes of half its side.
pub data Cube { x: Int, y: Int, z: Int }

pub data Vector { x: i128, y: i128, z: i128 }

pub fn Point.vector(self) -> Vector { Vector { x: @x, y: @y, z: @z } }

pub fn Point.to(self, end: Point) -> Vector {
  Vector { x: end.x - @x, y: end.y - @y, z: end.z - @z }
}

pub fn Vector.dot(self, other: Vector) -> i128 { @x * other.x + @y * other.y + @z * other.z }

pub fn Vector.cross(self, other: Vector) -> Vector {
  Vector {
    x: @y * other.z - @z * other.y,
    y: @z * other.x - @x * other.z,
    z: @x * other.y - @y * other.x,
  }
}

// Returns a vector at right angles to the triangle, which is zero if the triangle has no area.
pub fn Triangle.normal(self) -> Vector { @a.to(@b).cross(@a.to(@c)) }

pub fn Cube.lowest_corner(self, side: Side) -> Vector {
  Vector { x: @x * side, y: @y * side, z: @z * side }
}

// A point of a triangle, as a weighted average of its corners. A triangle and a cube that meet
// always share such a point, since their own corners are whole numbers.
pub spec data Weights { a: Int, b: Int, c: Int }

// Whether the weighted average of a, b and c is in the grid's cell at `index`, or on its border.
pub spec fn is_in_cell(weights: Weights, a: Int, b: Int, c: Int, index: Int, side: Int) -> Bool {
  total = weights.a + weights.b + weights.c
  index * side * total
    <= weights.a * a + weights.b * b + weights.c * c
    <= (index + 1) * side * total
}

pub spec fn meets_at(weights: Weights, triangle: Triangle, cube: Cube, side: Int) -> Bool {
  weights.a >= 0
    and weights.b >= 0
    and weights.c >= 0
    and weights.a + weights.b + weights.c > 0
    and is_in_cell(weights, triangle.a.x, triangle.b.x, triangle.c.x, cube.x, side)
    and is_in_cell(weights, triangle.a.y, triangle.b.y, triangle.c.y, cube.y, side)
    and is_in_cell(weights, triangle.a.z, triangle.b.z, triangle.c.z, cube.z, side)
}

// What the claims mean by touching: the triangle and the cube have a point in common.
pub spec fn touches(triangle: Triangle, cube: Cube, side: Int) -> Bool {
  any weights: Weights { meets_at(weights, triangle, cube, side) }
}

pub proof fn average_is_between(weights: Weights, a: Int, b: Int, c: Int, low: Int, high: Int) {
  require weights.a >= 0, weights.b >= 0, weights.c >= 0
  require low <= a <= high, low <= b <= high, low <= c <= high

  spec total = weights.a + weights.b + weights.c
  claim low * total <= weights.a * a + weights.b * b + weights.c * c <= high * total
}

pub proof fn cancel_factor(a: Int, b: Int, factor: Int) {
  require factor > 0, a * factor <= b * factor
  claim a <= b
}
