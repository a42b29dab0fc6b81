// The steps behind closed.stet's lemmas.
part of closed

proof fn parallel_is_transitive(u: SpecVector, v: SpecVector, w: SpecVector) {
  require are_parallel(u, v), are_parallel(v, w)
  claim are_parallel(u, w)

  zero = SpecVector { x: 0, y: 0, z: 0 }
  prove u.cross(w).times(v.x) == zero, u.cross(w).times(v.y) == zero, u.cross(w).times(v.z) == zero
}

spec fn shrunk(joint: Joint, factor: Int) -> Joint {
  require factor > 0

  SpecVector { x, y, z } = joint.corner
  Joint { ..joint, corner: SpecVector { x: x / factor, y: y / factor, z: z / factor } }
}

spec fn is_multiple(joint: Joint, factor: Int) -> Bool {
  require factor > 0

  shrunk(joint, factor).corner.times(factor) == joint.corner
}

proof fn scaled_is_parallel(u: SpecVector, v: SpecVector, factor: Int) {
  require factor > 0
  claim are_parallel(u.times(factor), v) == are_parallel(u, v)

  prove u.times(factor).cross(v) == u.cross(v).times(factor)
}

proof fn scaled_edge_starts_at(edge: Edge, scaled: Edge, factor: Int, joint: Joint) {
  require factor > 0, scaled.from.is_scaled(edge.from, factor), scaled.to.is_scaled(edge.to, factor)
  claim scaled.starts_at(joint)
    == (is_multiple(joint, factor) and edge.starts_at(shrunk(joint, factor)))

  prove scaled.joint().line == edge.joint().line.times(factor)

  scaled_is_parallel(edge.joint().line, joint.line, factor)
}

proof fn scaled_triangle_ends_at(triangle: Triangle, scaled: Triangle, factor: Int, joint: Joint) {
  require factor > 0, scaled.is_scaled(triangle, factor)
  claim count_at(edges_of(scaled), joint)
    == if is_multiple(joint, factor) {
      count_at(edges_of(triangle), shrunk(joint, factor))
    } else {
      0
    }

  prove every at in 0..6 {
    edges_of(scaled)[at].starts_at(joint)
      == (is_multiple(joint, factor) and edges_of(triangle)[at].starts_at(shrunk(joint, factor)))
  } by {
    scaled_edge_starts_at(edges_of(triangle)[at], edges_of(scaled)[at], factor, joint)
  }
}

proof fn count_by_triangles(triangles: [Triangle], is_chosen: fn(Edge) -> Bool) {
  claim triangles.flat_map(triangle => edges_of(triangle)).count(is_chosen)
    == triangles.sum(triangle => edges_of(triangle).count(is_chosen))
}

// Takes away all the ends at one chosen joint, which are an even number, until none is left.
proof fn pair_off(edges: [Edge], is_chosen: fn(Edge) -> Bool) {
  require goes_by_joint(is_chosen), every joint: Joint { count_at(edges, joint) % 2 == 0 }
  decreases edges.size
  claim edges.count(is_chosen) % 2 == 0

  if edges.first_where(is_chosen) is some(chosen) {
    taken = chosen.joint()
    rest = edges.filter(edge => not edge.starts_at(taken))
    prove chosen.starts_at(taken)
    prove every joint: Joint { count_at(rest, joint) % 2 == 0 } by {
      other_joints_are_kept(edges, chosen, joint)
    }

    pair_off(rest, is_chosen)
    prove edges.count(is_chosen) == rest.count(is_chosen) + count_at(edges, taken)
  }
}

proof fn other_joints_are_kept(edges: [Edge], chosen: Edge, joint: Joint) {
  spec rest = edges.filter(edge => not edge.starts_at(chosen.joint()))

  require chosen.starts_at(chosen.joint())

  claim count_at(rest, joint) == if chosen.starts_at(joint) { 0 } else { count_at(edges, joint) }

  if chosen.starts_at(joint) { same_ends_at([], chosen, joint) }
}
