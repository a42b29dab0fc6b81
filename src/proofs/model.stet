// Why the ends that are left unpaired are just those where the model is open.
part of model

spec fn EdgeEnd.joint(self) -> Joint {
  Joint { corner: SpecVector.of_point(@corner), line: as_vector(@direction) }
}

// The map has the ends that these triangles and edges leave without a partner.
spec fn has_odd_ends(unpaired: Map<EdgeEnd, Point>, triangles: [Triangle], edges: [Edge]) -> Bool {
  every end: EdgeEnd {
    count = closed.ends_at(triangles, end.joint()) + closed.count_at(edges, end.joint())
    unpaired.has(end) == (is_reduced(as_vector(end.direction)) and count % 2 == 1)
  }
}

proof fn edge_has_one_end(edge: Edge, end: EdgeEnd) {
  require is_reduced(as_vector(end.direction)), edge.starts_at(end.joint())
  claim every other: EdgeEnd {
    (other == end) == (is_reduced(as_vector(other.direction)) and edge.starts_at(other.joint()))
  } by {
    if is_reduced(as_vector(other.direction)) and edge.starts_at(other.joint()) {
      closed.parallel_to_both(
        edge.joint().line,
        as_vector(other.direction),
        as_vector(end.direction),
      )
      reduced_is_unique(as_vector(end.direction), as_vector(other.direction))
    }
  }
}

proof fn closed_if_none_are_left(unpaired: Map<EdgeEnd, Point>, triangles: [Triangle]) {
  require has_odd_ends(unpaired, triangles, []), unpaired.is_empty()
  claim is_closed(triangles)

  prove every joint: Joint { closed.ends_at(triangles, joint) % 2 == 0 } by {
    edge = closed.edge_at(triangles, joint)
    end = EdgeEnd { corner: edge.from, direction: line_direction(edge.from, edge.to) }
    closed.same_ends_at(triangles, edge, joint)
    closed.same_ends_at(triangles, edge, end.joint())
  }
}
