// Why the sets of numbered corners are just the model's pieces.
part of piece

proof fn copies_have_one_area(one: Triangle, other: Triangle) {
  claim if are_copies(one, other) { has_area(one) == has_area(other) }
}

proof fn area_follows_normal(triangle: Triangle) {
  claim has_area(triangle) == (triangle.normal() != Vector { x: 0, y: 0, z: 0 })
}

proof fn neighbors_are_in_one_piece(triangles: [Triangle], one: Triangle, other: Triangle) {
  require triangles.has(one), triangles.has(other), has_area(one), has_area(other)
  require share_a_corner(one, other)
  claim are_in_one_piece(triangles, one, other)

  prove Chain { links: [one, other] }.joins(triangles, one, other)
}

proof fn chains_join_up(triangles: [Triangle], first: Triangle, middle: Triangle, last: Triangle) {
  require are_in_one_piece(triangles, first, middle), are_in_one_piece(triangles, middle, last)
  claim are_in_one_piece(triangles, first, last)

  prove every start: Chain {
    every end: Chain {
      if start.joins(triangles, first, middle) and end.joins(triangles, middle, last) {
        are_in_one_piece(triangles, first, last)
      }
    }
  } by {
    prove Chain { links: start.links + end.links }.joins(triangles, first, last)
  }
}

// No two positions have the same number.
spec fn is_numbering(numbers: Map<Point, u32>) -> Bool {
  every corner: Point {
    if numbers.get(corner) is some(given) { numbers.position(corner) == Int(given) }
  }
}

spec fn is_numbered(face: Face?, triangle: Triangle, numbers: Map<Point, u32>) -> Bool {
  opaque
  numbers.get(triangle.a) is some(a)
    and numbers.get(triangle.b) is some(b)
    and numbers.get(triangle.c) is some(c)
    and if has_area(triangle) { face == Face(a, b, c) } else { face is none }
}

spec fn keeps_numbers(before: Map<Point, u32>, after: Map<Point, u32>) -> Bool {
  every corner: Point {
    if before.has(corner) { after.get(corner) == before.get(corner) }
  }
}

proof fn stays_numbered(
  face: Face?,
  triangle: Triangle,
  before: Map<Point, u32>,
  after: Map<Point, u32>,
) {
  require is_numbered(face, triangle, before), keeps_numbers(before, after)
  claim is_numbered(face, triangle, after)
}

spec fn has_number(listed: Face?, corner: u32) -> Bool {
  listed is some(face) and (corner == face.low or corner == face.middle or corner == face.high)
}

// The faces are equal just if the triangles are copies, and share a corner just if those do.
spec fn compare_alike(face: Face, listed: Face?, one: Triangle, other: Triangle) -> Bool {
  opaque
  meets =
    has_number(listed, face.low) or has_number(listed, face.middle) or has_number(listed, face.high)
  (listed == face) == are_copies(one, other)
    and meets == (has_area(other) and share_a_corner(one, other))
}

spec fn stand_for(faces: [Face?], triangles: [Triangle]) -> Bool {
  faces.size == triangles.size
    and (every at in 0..faces.size { (faces[at] is not none) == has_area(triangles[at]) })
    and every i in 0..faces.size {
      every j in 0..faces.size {
        if faces[i] is some(face) { compare_alike(face, faces[j], triangles[i], triangles[j]) }
      }
    }
}

proof fn numbers_compare_alike(
  face: Face,
  listed: Face?,
  one: Triangle,
  other: Triangle,
  numbers: Map<Point, u32>,
) {
  require is_numbering(numbers),
    is_numbered(face, one, numbers),
    is_numbered(listed, other, numbers)
  claim compare_alike(face, listed, one, other)

  copies_have_one_area(one, other)
  (a, b, c) = (numbers[one.a], numbers[one.b], numbers[one.c])
  (d, e, f) = (numbers[other.a], numbers[other.b], numbers[other.c])
  prove (a == d) == (one.a == other.a),
    (a == e) == (one.a == other.b),
    (a == f) == (one.a == other.c)
  prove (b == d) == (one.b == other.a),
    (b == e) == (one.b == other.b),
    (b == f) == (one.b == other.c)
  prove (c == d) == (one.c == other.a),
    (c == e) == (one.c == other.b),
    (c == f) == (one.c == other.c)
  prove (Face(a, b, c) == Face(d, e, f)) == are_copies(one, other)
}

proof fn numbers_stand_for_corners(
  faces: [Face?],
  triangles: [Triangle],
  numbers: Map<Point, u32>,
) {
  require is_numbering(numbers), faces.size == triangles.size
  require every at in 0..faces.size { is_numbered(faces[at], triangles[at], numbers) }
  claim stand_for(faces, triangles)

  prove every i in 0..faces.size {
    every j in 0..faces.size {
      if faces[i] is some(face) { compare_alike(face, faces[j], triangles[i], triangles[j]) }
    }
  } by {
    if faces[i] is some(own) {
      numbers_compare_alike(own, faces[j], triangles[i], triangles[j], numbers)
    }
  }
}

spec fn are_joined(pieces: UnionFind, one: u32, other: u32) -> Bool {
  pieces.smallest_in_set(one) == pieces.smallest_in_set(other)
}

spec fn have_same_sets(one: UnionFind, other: UnionFind) -> Bool {
  every corner: u32 { one.smallest_in_set(corner) == other.smallest_in_set(corner) }
}

// Each of the first `count` faces has all its corners in one set.
spec fn keeps_faces_whole(pieces: UnionFind, faces: [Face?], count: Int) -> Bool {
  every at in 0..faces.size {
    if at < count and faces[at] is some(face) {
      are_joined(pieces, face.low, face.middle) and are_joined(pieces, face.low, face.high)
    }
  }
}

// Whether the face has a corner in the set with this root.
spec fn reaches(pieces: UnionFind, listed: Face?, root: Int) -> Bool {
  listed is some(face)
    and (pieces.smallest_in_set(face.low) == root
      or pieces.smallest_in_set(face.middle) == root
      or pieces.smallest_in_set(face.high) == root)
}

spec fn share_a_set(pieces: UnionFind, one: Face?, other: Face?) -> Bool {
  opaque
  one is some(face)
    and (reaches(pieces, other, pieces.smallest_in_set(face.low))
      or reaches(pieces, other, pieces.smallest_in_set(face.middle))
      or reaches(pieces, other, pieces.smallest_in_set(face.high)))
}

spec fn keeps_pieces_apart(pieces: UnionFind, faces: [Face?], triangles: [Triangle]) -> Bool {
  opaque
  faces.size == triangles.size and every i in 0..faces.size {
    every j in 0..faces.size {
      if share_a_set(pieces, faces[i], faces[j]) {
        are_in_one_piece(triangles, triangles[i], triangles[j])
      }
    }
  }
}

proof fn pieces_start_apart(pieces: UnionFind, faces: [Face?], triangles: [Triangle]) {
  require stand_for(faces, triangles),
    every corner: Int { pieces.smallest_in_set(corner) == corner }
  claim keeps_pieces_apart(pieces, faces, triangles)

  prove every i in 0..faces.size {
    every j in 0..faces.size {
      if share_a_set(pieces, faces[i], faces[j]) {
        are_in_one_piece(triangles, triangles[i], triangles[j])
      }
    }
  } by {
    neighbors_are_in_one_piece(triangles, triangles[i], triangles[j])
  }
}

// The sets that have this face's corners have become one, and the others are as they were.
spec fn joins_just(face: Face, before: UnionFind, after: UnionFind) -> Bool {
  every one: u32 {
    every other: u32 {
      are_joined(after, one, other)
        == (are_joined(before, one, other)
          or (reaches(before, face, before.smallest_in_set(one))
            and reaches(before, face, before.smallest_in_set(other))))
    }
  }
}

proof fn shared_through(face: Face, before: UnionFind, after: UnionFind, one: Face?, other: Face?) {
  require joins_just(face, before, after),
    share_a_set(after, one, other),
    not share_a_set(before, one, other)
  claim share_a_set(before, one, face), share_a_set(before, face, other)
}

proof fn joining_one_face(
  before: UnionFind,
  after: UnionFind,
  faces: [Face?],
  triangles: [Triangle],
  at: Size,
  face: Face,
) {
  require at < faces.size,
    faces[at] == face,
    faces.size == triangles.size,
    joins_just(face, before, after)
  require keeps_faces_whole(before, faces, at), keeps_pieces_apart(before, faces, triangles)
  claim keeps_faces_whole(after, faces, at + 1), keeps_pieces_apart(after, faces, triangles)

  prove every i in 0..faces.size {
    every j in 0..faces.size {
      if share_a_set(after, faces[i], faces[j]) {
        are_in_one_piece(triangles, triangles[i], triangles[j])
      }
    }
  } by {
    if not share_a_set(before, faces[i], faces[j]) {
      shared_through(face, before, after, faces[i], faces[j])
      chains_join_up(triangles, triangles[i], triangles[at], triangles[j])
    }
  }
}

// The triangle is listed, and has a corner in the set with this root.
spec fn is_in_set(
  pieces: UnionFind,
  faces: [Face?],
  triangles: [Triangle],
  triangle: Triangle,
  root: Int,
) -> Bool {
  opaque
  faces.size == triangles.size and any at in 0..faces.size {
    triangles[at] == triangle and reaches(pieces, faces[at], root)
  }
}

proof fn neighbor_is_in_set(
  pieces: UnionFind,
  faces: [Face?],
  triangles: [Triangle],
  triangle: Triangle,
  root: Int,
  j: Int,
) {
  require stand_for(faces, triangles), keeps_faces_whole(pieces, faces, faces.size)
  require is_in_set(pieces, faces, triangles, triangle, root)
  require 0 <= j < faces.size, has_area(triangles[j]), share_a_corner(triangle, triangles[j])
  claim reaches(pieces, faces[j], root)
}

proof fn chain_stays_in_set(
  pieces: UnionFind,
  faces: [Face?],
  triangles: [Triangle],
  chain: Chain,
  root: Int,
  step: Int,
) {
  require stand_for(faces, triangles), keeps_faces_whole(pieces, faces, faces.size)
  require 0 <= step < chain.links.size
  require chain.joins(triangles, chain.links[0], chain.links[chain.links.size - 1])
  require is_in_set(pieces, faces, triangles, chain.links[0], root)
  decreases step
  claim is_in_set(pieces, faces, triangles, chain.links[step], root)

  if step > 0 and triangles.find(chain.links[step]) is some(at) {
    chain_stays_in_set(pieces, faces, triangles, chain, root, step - 1)
    neighbor_is_in_set(pieces, faces, triangles, chain.links[step - 1], root, at)
  }
}

proof fn sets_are_pieces(
  pieces: UnionFind,
  faces: [Face?],
  triangles: [Triangle],
  i: Int,
  j: Int,
  root: Int,
) {
  require stand_for(faces, triangles), keeps_faces_whole(pieces, faces, faces.size)
  require keeps_pieces_apart(pieces, faces, triangles)
  require 0 <= i < faces.size, 0 <= j < faces.size, reaches(pieces, faces[i], root)
  claim are_in_one_piece(triangles, triangles[i], triangles[j]) == reaches(pieces, faces[j], root)

  prove every chain: Chain {
    if chain.joins(triangles, triangles[i], triangles[j]) { reaches(pieces, faces[j], root) }
  } by {
    chain_stays_in_set(pieces, faces, triangles, chain, root, chain.links.size - 1)
  }
}

proof fn faces_count_copies(faces: [Face?], triangles: [Triangle], at: Int, face: Face) {
  require stand_for(faces, triangles), 0 <= at < faces.size, faces[at] == face
  claim faces.count(other => other == face) == times_listed(triangles, triangles[at])

  prove every j in 0..faces.size {
    (faces[j] == face) == are_copies(triangles[at], triangles[j])
  }
}

proof fn doubled_unless_sound(
  pieces: UnionFind,
  faces: [Face?],
  triangles: [Triangle],
  unpaired: Set<Face>,
  sound: Set<Int>,
  at: Size,
) {
  require stand_for(faces, triangles), keeps_faces_whole(pieces, faces, faces.size)
  require keeps_pieces_apart(pieces, faces, triangles), at < faces.size
  require every face: Face {
    unpaired.has(face) == (faces.count(other => other == face) % 2 == 1)
  }

  require every face in unpaired { sound.has(pieces.smallest_in_set(face.low)) }
  require every root in sound {
    any face in unpaired { pieces.smallest_in_set(face.low) == root }
  }

  claim is_in_doubled_piece(triangles, triangles[at])
    == (faces[at] is some(face) and not sound.has(pieces.smallest_in_set(face.low)))

  if faces[at] is some(own) {
    root = pieces.smallest_in_set(own.low)
    prove every j in 0..faces.size {
      (are_in_one_piece(triangles, triangles[at], triangles[j])
          and times_listed(triangles, triangles[j]) % 2 != 0)
        == (faces[j] is some(odd) and unpaired.has(odd) and pieces.smallest_in_set(odd.low) == root)
    } by {
      sets_are_pieces(pieces, faces, triangles, at, j, root)
      if faces[j] is some(counted) { faces_count_copies(faces, triangles, j, counted) }
    }

    prove every odd in unpaired {
      if pieces.smallest_in_set(odd.low) == root {
        not is_in_doubled_piece(triangles, triangles[at])
      }
    } by {
      prove faces.count(other => other == odd) > 0
      prove faces.find_where(other => other == odd) is some(j)
        and are_in_one_piece(triangles, triangles[at], triangles[j])
        and times_listed(triangles, triangles[j]) % 2 != 0
    }
  }
}

proof fn copies_are_alike(one: Triangle, other: Triangle, third: Triangle) {
  require are_copies(one, other)
  claim are_copies(other, one)
  claim are_copies(third, one) == are_copies(third, other),
    are_copies(one, third) == are_copies(other, third)
  claim share_a_corner(third, one) == share_a_corner(third, other),
    share_a_corner(one, third) == share_a_corner(other, third)
}

proof fn copies_count_alike(triangles: [Triangle], one: Triangle, other: Triangle) {
  require are_copies(one, other)
  claim times_listed(triangles, one) == times_listed(triangles, other)

  prove every third in triangles { are_copies(one, third) == are_copies(other, third) } by {
    copies_are_alike(one, other, third)
  }
}

spec fn have_same_counts(from: [Triangle], to: [Triangle]) -> Bool {
  every counted: Triangle { times_listed(from, counted) == times_listed(to, counted) }
}

// One of the triangle's copies in the other list.
spec fn counterpart(from: [Triangle], to: [Triangle], triangle: Triangle) -> Triangle {
  opaque

  require have_same_counts(from, to), from.has(triangle)
  claim to.has(result), are_copies(triangle, result)

  prove are_copies(triangle, triangle),
    times_listed(from, triangle) > 0,
    times_listed(to, triangle) > 0

  to.first_where(other => are_copies(triangle, other)) else triangle
}

proof fn counterparts_are_linked(from: [Triangle], to: [Triangle], chain: Chain, step: Int) {
  require have_same_counts(from, to), 0 <= step < chain.links.size
  require chain.joins(from, chain.links[0], chain.links[chain.links.size - 1])
  decreases step
  claim are_in_one_piece(
    to,
    counterpart(from, to, chain.links[0]),
    counterpart(from, to, chain.links[step]),
  )

  (previous, link) = (chain.links[max(step - 1, 0)], chain.links[step])
  (previous_copy, link_copy) = (counterpart(from, to, previous), counterpart(from, to, link))
  copies_have_one_area(previous, previous_copy)
  copies_are_alike(previous, previous_copy, link)

  // The two copies share a corner, as the two links do.
  copies_are_alike(link, link_copy, previous_copy)
  neighbors_are_in_one_piece(to, previous_copy, link_copy)
  if step > 0 {
    counterparts_are_linked(from, to, chain, step - 1)
    chains_join_up(to, counterpart(from, to, chain.links[0]), previous_copy, link_copy)
  }
}

proof fn copy_is_doubled(from: [Triangle], to: [Triangle], triangle: Triangle, start: Triangle) {
  require have_same_counts(to, from), from.has(triangle), is_in_doubled_piece(from, triangle)
  require to.has(start), are_copies(triangle, start)
  claim is_in_doubled_piece(to, start)

  back = counterpart(to, from, start)
  copies_have_one_area(triangle, start)
  neighbors_are_in_one_piece(from, triangle, back)
  prove every end in to {
    every chain: Chain {
      if chain.joins(to, start, end) { times_listed(to, end) % 2 == 0 }
    }
  } by {
    end_copy = counterpart(to, from, end)
    counterparts_are_linked(to, from, chain, chain.links.size - 1)
    chains_join_up(from, triangle, back, end_copy)
    copies_count_alike(from, end, end_copy)
  }
}

proof fn doubling_goes_by_counts(from: [Triangle], to: [Triangle]) {
  require have_same_counts(from, to)
  claim every triangle in from {
    if is_in_doubled_piece(from, triangle) { has_doubled_piece(to) }
  } by {
    copy_is_doubled(from, to, triangle, counterpart(from, to, triangle))
  }
}
