// The exact test of whether a triangle touches a cube. By the separating axis theorem, they're
// apart just if their shadows are apart along one of 13 directions: the cube's three edges, the
// triangle's normal, and the nine directions at right angles to an edge of each.
import ./convex { Heights, SpecVector, exact }
import ./octant
import ./space { Cube, Side, Triangle, Vector, Weights, meets_at, touches }

part proofs/overlap, proofs/shared_point

// The range that a triangle covers along a direction.
type Shadow { direction: Vector, low: i128, high: i128 }

// A triangle's shadows, which are worked out once and then tested against many cubes.
pub type Outline { pub readonly triangle: Triangle, shadows: List<Shadow> }
  claim every shadow in @shadows { holds_corners(shadow, @triangle) }
  claim every direction in needed_directions(@triangle) {
    any shadow in @shadows { is_cast_along(shadow, direction, @triangle) }
  }

fn directions(triangle: Triangle) -> List<Vector> {
  claim every needed in needed_directions(triangle) {
    any found in result { exact(found) == needed }
  }

  cube_edges = [
    Vector { x: 1, y: 0, z: 0 },
    Vector { x: 0, y: 1, z: 0 },
    Vector { x: 0, y: 0, z: 1 },
  ]

  // The normal comes first, since it rules out most of the cubes near a large triangle.
  var found: List<Vector> = [triangle.normal()]
  found.extend(cube_edges)
  for edge in [triangle.a.to(triangle.b), triangle.b.to(triangle.c), triangle.c.to(triangle.a)] {
    for cube_edge in cube_edges { found.push(edge.cross(cube_edge)) }
  }

  found
}

fn Shadow.new(triangle: Triangle, direction: Vector) -> Shadow {
  claim holds_corners(result, triangle), is_cast_along(result, exact(direction), triangle)

  a = direction.dot(triangle.a.vector())
  b = direction.dot(triangle.b.vector())
  c = direction.dot(triangle.c.vector())
  Shadow { direction, low: min(a, min(b, c)), high: max(a, max(b, c)) }
}

fn Shadow.misses(self, cube: Cube, side: Side) -> Bool {
  claim result == is_apart(self, cube, side)

  Vector { x, y, z } = @direction
  start = @direction.dot(cube.lowest_corner(side))
  low = start + (min(x, 0) + min(y, 0) + min(z, 0)) * side
  high = start + (max(x, 0) + max(y, 0) + max(z, 0)) * side
  high < @low or @high < low
}

pub fn Outline.new(triangle: Triangle) -> Outline {
  claim result.triangle == triangle

  Outline { triangle, shadows: directions(triangle).map(direction => Shadow(triangle, direction)) }
}

pub fn Outline.overlaps(self, cube: Cube, side: Side) -> Bool {
  claim result == touches(@triangle, cube, side)

  for shadow in @shadows {
    if shadow.misses(cube, side) {
      proof apart_never_touches(shadow, @triangle, cube, side)
      return false
    }
  }

  proof meeting_shadows_mean_touching(@shadows, @triangle, cube, side)
  true
}
