// What the claims mean by a closed model.
import ./convex { SpecVector }
import ./space { Point, Triangle }

pub spec data Edge { from: Point, to: Point }

// A corner, and a line through it.
pub spec data Joint { corner: SpecVector, line: SpecVector }

// Each edge is here twice, starting once from each end.
pub spec fn edges_of(triangle: Triangle) -> [Edge] {
  Triangle { a, b, c } = triangle
  [
    Edge { from: a, to: b },
    Edge { from: b, to: a },
    Edge { from: b, to: c },
    Edge { from: c, to: b },
    Edge { from: c, to: a },
    Edge { from: a, to: c },
  ]
}

pub spec fn Edge.joint(self) -> Joint {
  corner = SpecVector.of_point(@from)
  Joint { corner, line: corner.to(SpecVector.of_point(@to)) }
}

// They may point opposite ways, but neither is zero.
pub spec fn are_parallel(u: SpecVector, v: SpecVector) -> Bool {
  opaque
  zero = SpecVector { x: 0, y: 0, z: 0 }
  u != zero and v != zero and u.cross(v) == zero
}

pub spec fn Edge.starts_at(self, joint: Joint) -> Bool {
  @joint().corner == joint.corner and are_parallel(@joint().line, joint.line)
}

// How many edges lie on the joint's line and have an end at its corner.
pub spec fn ends_at(triangles: [Triangle], joint: Joint) -> Int {
  triangles.sum(triangle => count_at(edges_of(triangle), joint))
}

pub spec fn count_at(edges: [Edge], joint: Joint) -> Int {
  edges.count(edge => edge.starts_at(joint))
}

// On every line, the ends of the edges pair up.
pub spec fn is_closed(triangles: [Triangle]) -> Bool {
  opaque
  every joint: Joint { ends_at(triangles, joint) % 2 == 0 }
}

pub proof fn parallel_to_both(u: SpecVector, v: SpecVector, other: SpecVector) {
  require are_parallel(u, v)
  claim are_parallel(v, u), are_parallel(other, u) == are_parallel(other, v)

  if are_parallel(other, u) { parallel_is_transitive(other, u, v) }
  if are_parallel(other, v) { parallel_is_transitive(other, v, u) }
}

proof fn parallel_is_transitive(u: SpecVector, v: SpecVector, w: SpecVector) {
  require are_parallel(u, v), are_parallel(v, w)
  claim are_parallel(u, w)

  zero = SpecVector { x: 0, y: 0, z: 0 }
  prove u.cross(w).times(v.x) == zero, u.cross(w).times(v.y) == zero, u.cross(w).times(v.z) == zero
}

pub spec fn edge_at(triangles: [Triangle], joint: Joint) -> Edge {
  opaque

  require ends_at(triangles, joint) != 0
  claim result.starts_at(joint), result.from != result.to

  edges_of(triangles[0]).first_where(edge => edge.starts_at(joint))
    else edge_at(triangles[1..], joint)
}

// It doesn't matter which vector along a line names it.
pub proof fn same_ends_at(triangles: [Triangle], edge: Edge, joint: Joint) {
  require edge.starts_at(joint)
  claim every other: Edge { other.starts_at(joint) == other.starts_at(edge.joint()) }
  claim ends_at(triangles, joint) == ends_at(triangles, edge.joint())

  prove every other: Edge { other.starts_at(joint) == other.starts_at(edge.joint()) } by {
    parallel_to_both(edge.joint().line, joint.line, other.joint().line)
  }
}

proof fn scaled_edge_starts_at(edge: Edge, scaled: Edge, factor: Int, joint: Joint) {
  require factor > 0, scaled.from.is_scaled(edge.from, factor), scaled.to.is_scaled(edge.to, factor)
  claim scaled.starts_at(joint)
    == (is_multiple(joint, factor) and edge.starts_at(shrunk(joint, factor)))

  prove scaled.joint().line == edge.joint().line.times(factor)

  scaled_is_parallel(edge.joint().line, joint.line, factor)
}

proof fn scaled_is_parallel(u: SpecVector, v: SpecVector, factor: Int) {
  require factor > 0
  claim are_parallel(u.times(factor), v) == are_parallel(u, v)

  prove u.times(factor).cross(v) == u.cross(v).times(factor)
}

spec fn shrunk(joint: Joint, factor: Int) -> Joint {
  require factor > 0

  SpecVector { x, y, z } = joint.corner
  Joint { ..joint, corner: SpecVector { x: x / factor, y: y / factor, z: z / factor } }
}

spec fn is_multiple(joint: Joint, factor: Int) -> Bool {
  require factor > 0

  shrunk(joint, factor).corner.times(factor) == joint.corner
}

proof fn scaled_triangle_ends_at(triangle: Triangle, scaled: Triangle, factor: Int, joint: Joint) {
  require factor > 0, scaled.is_scaled(triangle, factor)
  claim count_at(edges_of(scaled), joint)
    == if is_multiple(joint, factor) {
      count_at(edges_of(triangle), shrunk(joint, factor))
    } else {
      0
    }

  prove every at in 0..6 {
    edges_of(scaled)[at].starts_at(joint)
      == (is_multiple(joint, factor) and edges_of(triangle)[at].starts_at(shrunk(joint, factor)))
  } by {
    scaled_edge_starts_at(edges_of(triangle)[at], edges_of(scaled)[at], factor, joint)
  }
}

pub proof fn scaling_leaves_closed(triangles: [Triangle], scaled: [Triangle], factor: Int) {
  require factor > 0, is_closed(triangles), scaled.size == triangles.size
  require every at, triangle in triangles { scaled[at].is_scaled(triangle, factor) }
  claim is_closed(scaled)

  prove every joint: Joint { ends_at(scaled, joint) % 2 == 0 } by {
    small = shrunk(joint, factor)
    prove every at in 0..scaled.size {
      count_at(edges_of(scaled[at]), joint)
        == if is_multiple(joint, factor) { count_at(edges_of(triangles[at]), small) } else { 0 }
    } by {
      scaled_triangle_ends_at(triangles[at], scaled[at], factor, joint)
    }

    prove ends_at(scaled, joint)
      == if is_multiple(joint, factor) { ends_at(triangles, small) } else { 0 }
  }
}
