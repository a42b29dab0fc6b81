// What the claims mean by a closed model.
import ./convex { SpecVector }
import ./space { Point, Triangle }

pub spec data Edge { from: Point, to: Point }

// A corner, and a line through it.
pub spec data Joint { corner: SpecVector, line: SpecVector }

// Each edge is here twice, starting once from each end.
pub spec fn edges_of(triangle: Triangle) -> [Edge] {
  Triangle { a, b, c } = triangle
  [
    Edge { from: a, to: b },
    Edge { from: b, to: a },
    Edge { from: b, to: c },
    Edge { from: c, to: b },
    Edge { from: c, to: a },
    Edge { from: a, to: c },
  ]
}

pub spec fn Edge.joint(self) -> Joint {
  corner = SpecVector.of_point(@from)
  Joint { corner, line: corner.to(SpecVector.of_point(@to)) }
}

// They may point opposite ways, but neither is zero.
pub spec fn are_parallel(u: SpecVector, v: SpecVector) -> Bool {
  opaque
  zero = SpecVector { x: 0, y: 0, z: 0 }
  u != zero and v != zero and u.cross(v) == zero
}

pub spec fn Edge.starts_at(self, joint: Joint) -> Bool {
  @joint().corner == joint.corner and are_parallel(@joint().line, joint.line)
}

// How many edges lie on the joint's line and have an end at its corner.
pub spec fn ends_at(triangles: [Triangle], joint: Joint) -> Int {
  triangles.sum(triangle => count_at(edges_of(triangle), joint))
}

pub spec fn count_at(edges: [Edge], joint: Joint) -> Int {
  edges.count(edge => edge.starts_at(joint))
}

// On every line, the ends of the edges pair up.
pub spec fn is_closed(triangles: [Triangle]) -> Bool {
  opaque
  every joint: Joint { ends_at(triangles, joint) % 2 == 0 }
}

pub proof fn parallel_to_both(u: SpecVector, v: SpecVector, other: SpecVector) {
  require are_parallel(u, v)
  claim are_parallel(v, u), are_parallel(other, u) == are_parallel(other, v)

  if are_parallel(other, u) { parallel_is_transitive(other, u, v) }
  if are_parallel(other, v) { parallel_is_transitive(other, v, u) }
}

proof fn parallel_is_transitive(u: SpecVector, v: SpecVector, w: SpecVector) {
  require are_parallel(u, v), are_parallel(v, w)
  claim are_parallel(u, w)

  zero = SpecVector { x: 0, y: 0, z: 0 }
  prove u.cross(w).times(v.x) == zero, u.cross(w).times(v.y) == zero, u.cross(w).times(v.z) == zero
}
