// Geometry that only proofs use. A triangle has every point between any two of its points, so if it
// has points on both sides of a plane, it has one on that plane.
import ./space { Point, Triangle, Weights }

// How far a triangle's three corners are above some plane, in any unit.
pub spec data Heights { a: Int, b: Int, c: Int }

pub spec fn xs(triangle: Triangle) -> Heights {
  Heights { a: triangle.a.x, b: triangle.b.x, c: triangle.c.x }
}

pub spec fn ys(triangle: Triangle) -> Heights {
  Heights { a: triangle.a.y, b: triangle.b.y, c: triangle.c.y }
}

pub spec fn zs(triangle: Triangle) -> Heights {
  Heights { a: triangle.a.z, b: triangle.b.z, c: triangle.c.z }
}

// Has the sign of that point's height.
pub spec fn Heights.at(self, point: Weights) -> Int { point.mix(@a, @b, @c) }

// No plane has both ends on or below it, and the point above.
pub spec fn is_between(point: Weights, start: Weights, end: Weights) -> Bool {
  every plane: Heights {
    if plane.at(start) <= 0 and plane.at(end) <= 0 { plane.at(point) <= 0 }
  }
}

// Where the way from one point to another meets a plane.
pub spec fn meeting(below: Weights, above: Weights, plane: Heights) -> Weights {
  opaque

  require below.is_point(), above.is_point(), plane.at(below) <= 0 <= plane.at(above)
  claim result.is_point(), plane.at(result) == 0, is_between(result, below, above)

  if plane.at(below) == 0 { return below }
  blend(below, plane.at(above), above, -plane.at(below))
}

spec fn blend(start: Weights, of_start: Int, end: Weights, of_end: Int) -> Weights {
  require start.is_point(), end.is_point(), of_start >= 0, of_end > 0
  claim result.is_point()
  claim every plane: Heights {
    plane.at(result) == of_start * plane.at(start) + of_end * plane.at(end)
  }

  claim is_between(result, start, end)

  Weights {
    a: of_start * start.a + of_end * end.a,
    b: of_start * start.b + of_end * end.b,
    c: of_start * start.c + of_end * end.c,
  }
}

// A vector whose numbers have no limit.
pub spec data SpecVector { x: Int, y: Int, z: Int }

pub spec fn SpecVector.of_point(point: Point) -> SpecVector {
  SpecVector { x: point.x, y: point.y, z: point.z }
}

pub spec fn SpecVector.to(self, end: SpecVector) -> SpecVector {
  SpecVector { x: end.x - @x, y: end.y - @y, z: end.z - @z }
}

pub spec fn SpecVector.dot(self, other: SpecVector) -> Int {
  @x * other.x + @y * other.y + @z * other.z
}

pub spec fn SpecVector.cross(self, other: SpecVector) -> SpecVector {
  SpecVector {
    x: @y * other.z - @z * other.y,
    y: @z * other.x - @x * other.z,
    z: @x * other.y - @y * other.x,
  }
}

pub spec fn SpecVector.times(self, factor: Int) -> SpecVector {
  SpecVector { x: @x * factor, y: @y * factor, z: @z * factor }
}
