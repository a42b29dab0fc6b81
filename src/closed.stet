// What the claims mean by a closed model.
import ./convex { SpecVector, way }
import ./space { Point, Triangle }

part proofs/closed

pub spec data Edge { from: Point, to: Point }

// A corner, and a line through it.
pub spec data Joint { corner: SpecVector, line: SpecVector }

// Each edge is here twice, starting once from each end.
pub spec fn edges_of(triangle: Triangle) -> [Edge] {
  Triangle { a, b, c } = triangle
  [
    Edge { from: a, to: b },
    Edge { from: b, to: a },
    Edge { from: b, to: c },
    Edge { from: c, to: b },
    Edge { from: c, to: a },
    Edge { from: a, to: c },
  ]
}

pub spec fn Edge.joint(self) -> Joint {
  Joint { corner: SpecVector.of_point(@from), line: way(@from, @to) }
}

// They may point opposite ways, but neither is zero.
pub spec fn are_parallel(u: SpecVector, v: SpecVector) -> Bool {
  opaque
  zero = SpecVector { x: 0, y: 0, z: 0 }
  u != zero and v != zero and u.cross(v) == zero
}

pub spec fn Edge.starts_at(self, joint: Joint) -> Bool {
  @joint().corner == joint.corner and are_parallel(@joint().line, joint.line)
}

// How many edges lie on the joint's line and have an end at its corner.
pub spec fn ends_at(triangles: [Triangle], joint: Joint) -> Int {
  triangles.sum(triangle => count_at(edges_of(triangle), joint))
}

pub spec fn count_at(edges: [Edge], joint: Joint) -> Int {
  edges.count(edge => edge.starts_at(joint))
}

// On every line, the ends of the edges pair up.
pub spec fn is_closed(triangles: [Triangle]) -> Bool {
  opaque
  every joint: Joint { ends_at(triangles, joint) % 2 == 0 }
}

pub proof fn parallel_to_both(u: SpecVector, v: SpecVector, other: SpecVector) {
  require are_parallel(u, v)
  claim are_parallel(v, u), are_parallel(other, u) == are_parallel(other, v)

  if are_parallel(other, u) { parallel_is_transitive(other, u, v) }
  if are_parallel(other, v) { parallel_is_transitive(other, v, u) }
}

pub spec fn edge_at(triangles: [Triangle], joint: Joint) -> Edge {
  opaque

  require ends_at(triangles, joint) != 0
  claim result.starts_at(joint), result.from != result.to

  edges_of(triangles[0]).first_where(edge => edge.starts_at(joint))
    else edge_at(triangles[1..], joint)
}

// It doesn't matter which vector along a line names it.
pub proof fn same_ends_at(triangles: [Triangle], edge: Edge, joint: Joint) {
  require edge.starts_at(joint)
  claim every other: Edge { other.starts_at(joint) == other.starts_at(edge.joint()) }
  claim ends_at(triangles, joint) == ends_at(triangles, edge.joint())

  prove every other: Edge { other.starts_at(joint) == other.starts_at(edge.joint()) } by {
    parallel_to_both(edge.joint().line, joint.line, other.joint().line)
  }
}

pub proof fn scaling_leaves_closed(triangles: [Triangle], scaled: [Triangle], factor: Int) {
  require factor > 0, is_closed(triangles), scaled.size == triangles.size
  require every at, triangle in triangles { scaled[at].is_scaled(triangle, factor) }
  claim is_closed(scaled)

  prove every joint: Joint { ends_at(scaled, joint) % 2 == 0 } by {
    small = shrunk(joint, factor)
    prove every at in 0..scaled.size {
      count_at(edges_of(scaled[at]), joint)
        == if is_multiple(joint, factor) { count_at(edges_of(triangles[at]), small) } else { 0 }
    } by {
      scaled_triangle_ends_at(triangles[at], scaled[at], factor, joint)
    }

    prove ends_at(scaled, joint)
      == if is_multiple(joint, factor) { ends_at(triangles, small) } else { 0 }
  }
}

// Choose edges' ends by any test that only looks at the corner and the line. A closed model has an
// even number of them.
pub proof fn chosen_ends_pair_up(triangles: [Triangle], is_chosen: fn(Edge) -> Bool) {
  require is_closed(triangles), goes_by_joint(is_chosen)
  claim triangles.sum(triangle => edges_of(triangle).count(is_chosen)) % 2 == 0

  edges = triangles.flat_map(triangle => edges_of(triangle))
  prove every joint: Joint { count_at(edges, joint) % 2 == 0 } by {
    count_by_triangles(triangles, edge => edge.starts_at(joint))
    prove ends_at(triangles, joint) % 2 == 0
  }

  count_by_triangles(triangles, is_chosen)
  pair_off(edges, is_chosen)
}

spec fn goes_by_joint(is_chosen: fn(Edge) -> Bool) -> Bool {
  (every edge: Edge {
    if is_chosen(edge) { edge.from != edge.to }
  })
    and every edge: Edge {
      every partner: Edge {
        if partner.starts_at(edge.joint()) { is_chosen(partner) == is_chosen(edge) }
      }
    }
}
