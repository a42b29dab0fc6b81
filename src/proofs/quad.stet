// The steps behind quad.stet's claims.
part of quad

proof fn triangle_ends(a: Point, b: Point, c: Point, joint: Joint) {
  claim count_at(closed.edges_of(Triangle { a, b, c }), joint)
    == ends(a, b, joint) + ends(b, c, joint) + ends(c, a, joint)
}

proof fn edge_ends(one: Point, other: Point, joint: Joint) {
  claim ends(one, other, joint) == ends(other, one, joint), ends(one, one, joint) == 0
}

// Both triangles have the diagonal as an edge, and an edge with no length has no ends.
proof fn cuts_keep_edges(face: Quad, joint: Joint) {
  spec a = face.a
  spec b = face.b
  spec c = face.c
  spec d = face.d
  spec outline = face.ends_at(joint)

  claim if a == b or b == c { ends_at([Triangle { a, b: c, c: d }], joint) == outline }
  claim if c == d or d == a { ends_at([Triangle { a, b, c }], joint) == outline }
  claim ends_at([Triangle { a, b, c }, Triangle { a, b: c, c: d }], joint)
    == outline + 2 * ends(a, c, joint)
  claim ends_at([Triangle { a, b, c: d }, Triangle { a: b, b: c, c: d }], joint)
    == outline + 2 * ends(b, d, joint)

  triangle_ends(a, b, c, joint)
  triangle_ends(a, c, d, joint)
  triangle_ends(a, b, d, joint)
  triangle_ends(b, c, d, joint)
  edge_ends(a, c, joint)
  edge_ends(c, a, joint)
  edge_ends(b, d, joint)
  edge_ends(d, b, joint)
}
