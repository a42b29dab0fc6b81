// Points, triangles and the grid's cubes. All of them are whole numbers, so nothing is rounded.

// The tests on triangles multiply three lengths together, and this keeps the products in an i128.
pub const max_coordinate = 1_000_000_000_000

pub type Coordinate = Int where -max_coordinate <= it <= max_coordinate
pub data Point { x: Coordinate, y: Coordinate, z: Coordinate }

pub Point is Shown {
  fn text(self) -> Text { "({@x}, {@y}, {@z})" }
}

// A triangle's corners may be in a line, or even all the same.
pub data Triangle { a: Point, b: Point, c: Point }

pub spec fn Point.is_scaled(self, original: Point, factor: Int) -> Bool {
  @x == original.x * factor and @y == original.y * factor and @z == original.z * factor
}

pub spec fn Triangle.is_scaled(self, original: Triangle, factor: Int) -> Bool {
  @a.is_scaled(original.a, factor)
    and @b.is_scaled(original.b, factor)
    and @c.is_scaled(original.c, factor)
}

// The length of a cube's edges.
pub type Side = Int where 1 <= it <= max_coordinate

// A cube's place in the grid. It runs from `x * side` to `(x + 1) * side`, and likewise in y and z.
// So the grid is fixed to the origin, and each cube is exactly eight cubes of half its side.
pub data Cube { x: Int, y: Int, z: Int }

// The cubes from `first` to `last` along each axis, including both.
pub data Block { first: Cube, last: Cube }

pub data Vector { x: i128, y: i128, z: i128 }

pub fn Point.vector(self) -> Vector { Vector { x: @x, y: @y, z: @z } }

pub fn Point.to(self, end: Point) -> Vector {
  Vector { x: end.x - @x, y: end.y - @y, z: end.z - @z }
}

pub fn Vector.dot(self, other: Vector) -> i128 { @x * other.x + @y * other.y + @z * other.z }

pub fn Vector.cross(self, other: Vector) -> Vector {
  Vector {
    x: @y * other.z - @z * other.y,
    y: @z * other.x - @x * other.z,
    z: @x * other.y - @y * other.x,
  }
}

// Returns a vector at right angles to the triangle, which is zero if the triangle has no area.
pub fn Triangle.normal(self) -> Vector { @a.to(@b).cross(@a.to(@c)) }

pub fn Cube.lowest_corner(self, side: Side) -> Vector {
  Vector { x: @x * side, y: @y * side, z: @z * side }
}

// The eight cubes of half the side that make up this one.
pub fn Cube.children(self) -> [Cube; 8] {
  claim if @is_in_range() { result == @exact_children() }
  claim has_no_repeats(result), every cube: Cube { result.has(cube) == (parent_of(cube) == self) }

  (x, y, z) = (2 * @x, 2 * @y, 2 * @z)
  [
    Cube { x, y, z },
    Cube { x: x + 1, y, z },
    Cube { x, y: y + 1, z },
    Cube { x: x + 1, y: y + 1, z },
    Cube { x, y, z: z + 1 },
    Cube { x: x + 1, y, z: z + 1 },
    Cube { x, y: y + 1, z: z + 1 },
    Cube { x: x + 1, y: y + 1, z: z + 1 },
  ]
}

// The same, for proofs. No cube of a solid is out of range, where its children's places might
// overflow.
pub spec fn Cube.exact_children(self) -> [Cube] {
  opaque

  claim has_no_repeats(result)
  claim if @is_in_range() {
    result.size == 8 and every cube: Cube { result.has(cube) == (parent_of(cube) == self) }
  }

  if not @is_in_range() { return [] }
  [@child(0), @child(1), @child(2), @child(3), @child(4), @child(5), @child(6), @child(7)]
}

spec fn Cube.child(self, at: Int) -> Cube {
  require @is_in_range(), 0 <= at < 8

  Cube { x: 2 * @x + at % 2, y: 2 * @y + at / 2 % 2, z: 2 * @z + at / 4 }
}

pub spec fn has_no_repeats(cubes: [Cube]) -> Bool { cubes.all_distinct(cube => cube) }

pub spec fn parent_of(cube: Cube) -> Cube {
  Cube { x: cube.x.floor_div(2), y: cube.y.floor_div(2), z: cube.z.floor_div(2) }
}

pub spec fn Block.has(self, cube: Cube) -> Bool {
  @first.x <= cube.x <= @last.x and @first.y <= cube.y <= @last.y and @first.z <= cube.z <= @last.z
}

// Returns the smallest block that holds both.
pub fn Block.joined(self, other: Block) -> Block {
  Block { first, last } = other
  Block {
    first: Cube { x: min(@first.x, first.x), y: min(@first.y, first.y), z: min(@first.z, first.z) },
    last: Cube { x: max(@last.x, last.x), y: max(@last.y, last.y), z: max(@last.z, last.z) },
  }
}

// Returns the cubes that the triangle's bounding box touches.
pub fn Triangle.block(self, side: Side) -> Block {
  claim every cube: Cube {
    if touches(self, cube, side) { result.has(cube) }
  }

  (first_x, last_x) = cells_between(@a.x, @b.x, @c.x, side)
  (first_y, last_y) = cells_between(@a.y, @b.y, @c.y, side)
  (first_z, last_z) = cells_between(@a.z, @b.z, @c.z, side)
  prove every cube: Cube {
    every weights: Weights {
      if meets_at(weights, self, cube, side) {
        first_x <= cube.x <= last_x and first_y <= cube.y <= last_y and first_z <= cube.z <= last_z
      }
    }
  } by {
    cell_is_between(weights, @a.x, @b.x, @c.x, cube.x, side, first_x, last_x)
    cell_is_between(weights, @a.y, @b.y, @c.y, cube.y, side, first_y, last_y)
    cell_is_between(weights, @a.z, @b.z, @c.z, cube.z, side, first_z, last_z)
  }

  Block {
    first: Cube { x: first_x, y: first_y, z: first_z },
    last: Cube { x: last_x, y: last_y, z: last_z },
  }
}

fn cells_between(a: Coordinate, b: Coordinate, c: Coordinate, side: Side) -> (Int, Int) {
  claim result.0 * side < min(a, min(b, c)) <= (result.0 + 1) * side
  claim result.1 * side <= max(a, max(b, c)) < (result.1 + 1) * side

  (min(a, min(b, c)).ceil_div(side) - 1, max(a, max(b, c)).floor_div(side))
}

// A point of a triangle, as a weighted average of its corners. A triangle and a cube that meet
// always share such a point, since their own corners are whole numbers.
pub spec data Weights { a: Int, b: Int, c: Int }

pub spec fn Weights.total(self) -> Int { @a + @b + @c }
pub spec fn Weights.is_point(self) -> Bool { @a >= 0 and @b >= 0 and @c >= 0 and @total() > 0 }

// The weighted average of the three numbers, times the total.
pub spec fn Weights.mix(self, a: Int, b: Int, c: Int) -> Int { @a * a + @b * b + @c * c }

// Whether the weighted average of a, b and c is in the grid's cell at `index`, or on its border.
pub spec fn is_in_cell(weights: Weights, a: Int, b: Int, c: Int, index: Int, side: Int) -> Bool {
  index * side * weights.total() <= weights.mix(a, b, c) <= (index + 1) * side * weights.total()
}

pub spec fn meets_at(weights: Weights, triangle: Triangle, cube: Cube, side: Int) -> Bool {
  weights.is_point()
    and is_in_cell(weights, triangle.a.x, triangle.b.x, triangle.c.x, cube.x, side)
    and is_in_cell(weights, triangle.a.y, triangle.b.y, triangle.c.y, cube.y, side)
    and is_in_cell(weights, triangle.a.z, triangle.b.z, triangle.c.z, cube.z, side)
}

// What the claims mean by touching: the triangle and the cube have a point in common.
pub spec fn touches(triangle: Triangle, cube: Cube, side: Int) -> Bool {
  any weights: Weights { meets_at(weights, triangle, cube, side) }
}

pub proof fn average_is_between(weights: Weights, a: Int, b: Int, c: Int, low: Int, high: Int) {
  require weights.is_point(), low <= a <= high, low <= b <= high, low <= c <= high
  claim low * weights.total() <= weights.mix(a, b, c) <= high * weights.total()
}

pub proof fn cancel_factor(a: Int, b: Int, factor: Int) {
  require factor > 0, a * factor <= b * factor
  claim a <= b
}

proof fn cell_is_between(
  weights: Weights,
  a: Int,
  b: Int,
  c: Int,
  index: Int,
  side: Int,
  first: Int,
  last: Int,
) {
  require weights.is_point(), side > 0, is_in_cell(weights, a, b, c, index, side)
  require first * side < min(a, min(b, c)), max(a, max(b, c)) < (last + 1) * side
  claim first <= index <= last

  total = weights.total()
  low = min(a, min(b, c))
  high = max(a, max(b, c))

  // The point that's in the cell is also between the corners.
  average_is_between(weights, a, b, c, low, high)
  cancel_factor(index * side, high, total)
  cancel_factor(low, (index + 1) * side, total)
}

// No triangle reaches a cell that's much further out than the largest coordinate.
pub proof fn cell_is_in_range(
  weights: Weights,
  a: Coordinate,
  b: Coordinate,
  c: Coordinate,
  index: Int,
  side: Int,
) {
  require weights.is_point(), side > 0, is_in_cell(weights, a, b, c, index, side)
  claim index.abs() <= max_coordinate + 1

  cell_is_between(weights, a, b, c, index, side, -max_coordinate - 1, max_coordinate)
}

pub spec fn Cube.is_in_range(self) -> Bool {
  max(@x.abs(), max(@y.abs(), @z.abs())) <= max_coordinate + 1
}

pub proof fn touched_cube_is_in_range(triangle: Triangle, cube: Cube, side: Int) {
  require side > 0, touches(triangle, cube, side)
  claim cube.is_in_range()

  Triangle { a, b, c } = triangle
  prove every weights: Weights {
    if meets_at(weights, triangle, cube, side) { cube.is_in_range() }
  } by {
    cell_is_in_range(weights, a.x, b.x, c.x, cube.x, side)
    cell_is_in_range(weights, a.y, b.y, c.y, cube.y, side)
    cell_is_in_range(weights, a.z, b.z, c.z, cube.z, side)
  }
}

pub proof fn scaling_keeps_touching(
  triangle: Triangle,
  scaled: Triangle,
  factor: Int,
  cube: Cube,
  side: Int,
) {
  require factor > 0, scaled.is_scaled(triangle, factor)
  claim touches(scaled, cube, side * factor) == touches(triangle, cube, side)

  Triangle { a, b, c } = triangle
  prove every weights: Weights {
    meets_at(weights, scaled, cube, side * factor) == meets_at(weights, triangle, cube, side)
  } by {
    // The same weights are in the same cell along each axis.
    scaling_keeps_cell(weights, a.x, b.x, c.x, cube.x, side, factor)
    scaling_keeps_cell(weights, a.y, b.y, c.y, cube.y, side, factor)
    scaling_keeps_cell(weights, a.z, b.z, c.z, cube.z, side, factor)
  }
}

proof fn scaling_keeps_cell(
  weights: Weights,
  a: Int,
  b: Int,
  c: Int,
  index: Int,
  side: Int,
  factor: Int,
) {
  require factor > 0
  claim is_in_cell(weights, a * factor, b * factor, c * factor, index, side * factor)
    == is_in_cell(weights, a, b, c, index, side)
}
