// Geometry that only proofs use. A triangle has every point between any two of its points, so if it
// has points on both sides of a plane, it has one on that plane.
import ./space { Cube, Point, Triangle, Vector, Weights, meets_at, touches }

// How far a triangle's three corners are above some plane, in any unit.
pub spec data Heights { a: Int, b: Int, c: Int }

pub spec fn xs(triangle: Triangle) -> Heights {
  Heights { a: triangle.a.x, b: triangle.b.x, c: triangle.c.x }
}

pub spec fn ys(triangle: Triangle) -> Heights {
  Heights { a: triangle.a.y, b: triangle.b.y, c: triangle.c.y }
}

pub spec fn zs(triangle: Triangle) -> Heights {
  Heights { a: triangle.a.z, b: triangle.b.z, c: triangle.c.z }
}

// Has the sign of that point's height.
pub spec fn Heights.at(self, point: Weights) -> Int { point.mix(@a, @b, @c) }

// No plane has both ends on or below it, and the point above.
pub spec fn is_between(point: Weights, start: Weights, end: Weights) -> Bool {
  every plane: Heights {
    if plane.at(start) <= 0 and plane.at(end) <= 0 { plane.at(point) <= 0 }
  }
}

// Where the way from one point to another meets a plane.
pub spec fn meeting(below: Weights, above: Weights, plane: Heights) -> Weights {
  opaque

  require below.is_point(), above.is_point(), plane.at(below) <= 0 <= plane.at(above)
  claim result.is_point(), plane.at(result) == 0, is_between(result, below, above)

  if plane.at(below) == 0 { return below }
  blend(below, plane.at(above), above, -plane.at(below))
}

spec fn blend(start: Weights, of_start: Int, end: Weights, of_end: Int) -> Weights {
  require start.is_point(), end.is_point(), of_start >= 0, of_end > 0
  claim result.is_point()
  claim every plane: Heights {
    plane.at(result) == of_start * plane.at(start) + of_end * plane.at(end)
  }

  claim is_between(result, start, end)

  Weights {
    a: of_start * start.a + of_end * end.a,
    b: of_start * start.b + of_end * end.b,
    c: of_start * start.c + of_end * end.c,
  }
}

pub spec fn Heights.above(self, level: Int) -> Heights {
  Heights { a: @a - level, b: @b - level, c: @c - level }
}

pub spec fn Heights.below(self, level: Int) -> Heights {
  Heights { a: level - @a, b: level - @b, c: level - @c }
}

// Whether the point's height is from `low` to `high`.
pub spec fn Heights.is_within(self, point: Weights, low: Int, high: Int) -> Bool {
  @below(low).at(point) <= 0 and @above(high).at(point) <= 0
}

// Whether this point of the triangle is in any cube of that cube's row.
pub spec fn is_in_row(point: Weights, triangle: Triangle, cube: Cube, side: Int) -> Bool {
  point.is_point()
    and ys(triangle).is_within(point, cube.y * side, (cube.y + 1) * side)
    and zs(triangle).is_within(point, cube.z * side, (cube.z + 1) * side)
}

// A triangle can't get past a cube, along its row, without touching it.
pub proof fn passing_touches(
  start: Weights,
  end: Weights,
  triangle: Triangle,
  cube: Cube,
  side: Int,
) {
  spec face = xs(triangle).above(cube.x * side)

  require side > 0, is_in_row(start, triangle, cube, side), is_in_row(end, triangle, cube, side)
  require face.at(start) <= 0 <= face.at(end)

  claim touches(triangle, cube, side)

  point = meeting(start, end, face)
  point_in_cube_touches(point, triangle, cube, side)
}

pub proof fn stays_within(
  point: Weights,
  start: Weights,
  end: Weights,
  corners: Heights,
  low: Int,
  high: Int,
) {
  require is_between(point, start, end),
    corners.is_within(start, low, high),
    corners.is_within(end, low, high)
  claim corners.is_within(point, low, high)
}

pub proof fn point_in_cube_touches(point: Weights, triangle: Triangle, cube: Cube, side: Int) {
  require is_in_row(point, triangle, cube, side)
  require xs(triangle).is_within(point, cube.x * side, (cube.x + 1) * side)
  claim touches(triangle, cube, side)

  within_is_in_cell(point, xs(triangle), cube.x, side)
  within_is_in_cell(point, ys(triangle), cube.y, side)
  within_is_in_cell(point, zs(triangle), cube.z, side)
}

proof fn within_is_in_cell(point: Weights, corners: Heights, index: Int, side: Int) {
  require corners.is_within(point, index * side, (index + 1) * side)
  claim space.is_in_cell(point, corners.a, corners.b, corners.c, index, side)
}

// A vector whose numbers have no limit.
pub spec data SpecVector { x: Int, y: Int, z: Int }

pub spec fn SpecVector.of_point(point: Point) -> SpecVector {
  SpecVector { x: point.x, y: point.y, z: point.z }
}

pub spec fn exact(vector: Vector) -> SpecVector {
  SpecVector { x: vector.x, y: vector.y, z: vector.z }
}

pub spec fn SpecVector.to(self, end: SpecVector) -> SpecVector {
  SpecVector { x: end.x - @x, y: end.y - @y, z: end.z - @z }
}

pub spec fn SpecVector.dot(self, other: SpecVector) -> Int {
  @x * other.x + @y * other.y + @z * other.z
}

pub spec fn SpecVector.cross(self, other: SpecVector) -> SpecVector {
  SpecVector {
    x: @y * other.z - @z * other.y,
    y: @z * other.x - @x * other.z,
    z: @x * other.y - @y * other.x,
  }
}

pub spec fn SpecVector.times(self, factor: Int) -> SpecVector {
  SpecVector { x: @x * factor, y: @y * factor, z: @z * factor }
}

pub spec fn way(from: Point, to: Point) -> SpecVector {
  SpecVector.of_point(from).to(SpecVector.of_point(to))
}

// At right angles to the triangle with these corners, and zero if it has no area.
pub spec fn facing(a: Point, b: Point, c: Point) -> SpecVector { way(a, b).cross(way(a, c)) }
