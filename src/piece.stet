// Finds a piece of a model whose faces are all listed twice. Its edges pair up even around a hole,
// and its crossings cancel, so it would pass for closed and have nothing inside.
import graph { UnionFind }
import ./convex { SpecVector, facing }
import ./space { Point, Triangle, Vector }

part proofs/piece

pub spec fn has_area(triangle: Triangle) -> Bool {
  opaque
  facing(triangle.a, triangle.b, triangle.c) != SpecVector { x: 0, y: 0, z: 0 }
}

// They have the same three corners, in any order.
pub spec fn are_copies(one: Triangle, other: Triangle) -> Bool {
  Triangle { a, b, c } = one
  corners = (other.a, other.b, other.c)
  corners == (a, b, c)
    or corners == (b, c, a)
    or corners == (c, a, b)
    or corners == (c, b, a)
    or corners == (b, a, c)
    or corners == (a, c, b)
}

pub spec fn times_listed(triangles: [Triangle], triangle: Triangle) -> Int {
  triangles.count(other => are_copies(triangle, other))
}

spec fn has_corner(triangle: Triangle, corner: Point) -> Bool {
  triangle.a == corner or triangle.b == corner or triangle.c == corner
}

pub spec fn share_a_corner(one: Triangle, other: Triangle) -> Bool {
  has_corner(other, one.a) or has_corner(other, one.b) or has_corner(other, one.c)
}

pub spec data Chain { links: List<Triangle> }

// Each link is one of the model's triangles, has an area, and shares a corner with the next.
pub spec fn Chain.joins(self, triangles: [Triangle], first: Triangle, last: Triangle) -> Bool {
  @links.size > 0
    and @links[0] == first
    and @links[@links.size - 1] == last
    and (every link in @links { triangles.has(link) and has_area(link) })
    and every at in 1..@links.size { share_a_corner(@links[at - 1], @links[at]) }
}

pub spec fn are_in_one_piece(triangles: [Triangle], one: Triangle, other: Triangle) -> Bool {
  opaque
  any chain: Chain { chain.joins(triangles, one, other) }
}

// Each triangle of its piece is listed an even number of times. One with no area is in no piece.
pub spec fn is_in_doubled_piece(triangles: [Triangle], triangle: Triangle) -> Bool {
  opaque
  has_area(triangle) and every other in triangles {
    if are_in_one_piece(triangles, triangle, other) { times_listed(triangles, other) % 2 == 0 }
  }
}

pub spec fn has_doubled_piece(triangles: [Triangle]) -> Bool {
  any triangle in triangles { is_in_doubled_piece(triangles, triangle) }
}

// Neither the order of the faces nor that of their corners decides whether a piece is doubled.
pub proof fn order_is_ignored(triangles: [Triangle], shuffled: [Triangle], turned: [Triangle]) {
  require is_permutation(triangles, shuffled), turned.size == shuffled.size
  require every at in 0..turned.size { are_copies(shuffled[at], turned[at]) }
  claim has_doubled_piece(turned) == has_doubled_piece(triangles)

  prove every counted: Triangle {
    times_listed(triangles, counted) == times_listed(turned, counted)
  } by {
    prove every at in 0..turned.size {
      are_copies(counted, shuffled[at]) == are_copies(counted, turned[at])
    } by {
      copies_are_alike(shuffled[at], turned[at], counted)
    }
  }

  doubling_goes_by_counts(triangles, turned)
  doubling_goes_by_counts(turned, triangles)
}

// A triangle's corners by number, lowest first, so that copies are equal. It's a sixth of the size
// of a Triangle, which matters in a set of a million.
data Face { low: u32, middle: u32, high: u32 }

fn Face.new(a: u32, b: u32, c: u32) -> Face {
  (low, high) = (min(a, b), max(a, b))
  Face { low: min(low, c), middle: max(low, min(high, c)), high: max(high, c) }
}

// Returns each triangle's face, or none if it has no area.
fn faces_of(triangles: [Triangle]) -> List<Face?> {
  claim stand_for(result, triangles)

  var numbers = Map<Point, u32>(), faces = List<Face?>()
  for at, triangle in triangles {
    // A position keeps its number, so the earlier faces stay right.
    invariant every done in 0..at { is_numbered(faces[done], triangles[done], numbers) }

    spec before = numbers
    a = number(edit numbers, triangle.a)
    b = number(edit numbers, triangle.b)
    c = number(edit numbers, triangle.c)
    has_no_area = triangle.normal() == Vector { x: 0, y: 0, z: 0 }
    faces.push(if has_no_area { none } else { Face(a, b, c) })
    prove is_numbered(faces[at], triangle, numbers) by { area_follows_normal(triangle) }
    prove every done in 0..at { is_numbered(faces[done], triangles[done], numbers) } by {
      stays_numbered(faces[done], triangles[done], before, numbers)
    }
  }

  proof numbers_stand_for_corners(faces, triangles, numbers)
  faces
}

// A position that's new gets the next number.
fn number(edit numbers: Map<Point, u32>, corner: Point) -> u32 {
  proved require is_numbering(numbers)
  claim is_numbering(numbers), numbers.get(corner) == result
  claim keeps_numbers(old numbers, numbers)

  numbers.get_or_insert(corner, u32(numbers.size))
}

// Puts the corners of each piece in a set of their own.
fn join_corners(faces: [Face?], triangles: ProofOnly<[Triangle]>) -> UnionFind {
  proved require stand_for(faces, triangles)
  claim keeps_faces_whole(result, faces, faces.size), keeps_pieces_apart(result, faces, triangles)

  var pieces = UnionFind.new()
  proof pieces_start_apart(pieces, faces, triangles)
  for at, listed in faces {
    invariant keeps_faces_whole(pieces, faces, at), keeps_pieces_apart(pieces, faces, triangles)

    face = listed else continue
    spec before = pieces
    _ = pieces.union(face.low, face.middle)
    _ = pieces.union(face.low, face.high)
    proof joining_one_face(before, pieces, faces, triangles, at, face)
  }

  pieces
}

// Returns the faces that are listed an odd number of times.
fn unpaired_faces(faces: [Face?]) -> Set<Face> {
  claim every face: Face {
    result.has(face) == (faces.count(other => other == face) % 2 == 1)
  }

  var unpaired = Set<Face>()
  for at, listed in faces {
    invariant every face: Face {
      unpaired.has(face) == (faces[..at].count(other => other == face) % 2 == 1)
    }

    face = listed else continue
    if not unpaired.add(face) { unpaired.swap_remove(face) }
  }

  unpaired
}

// Returns the position of the first triangle that's in a doubled piece.
pub fn find_doubled(triangles: [Triangle]) -> Size? {
  claim result == triangles.find_where(triangle => is_in_doubled_piece(triangles, triangle))

  faces = faces_of(triangles)
  var pieces = join_corners(faces, proof_only(triangles)), sound = Set<Int>()
  spec joined = pieces
  unpaired = unpaired_faces(faces)
  for face in unpaired { sound.add(pieces.find(face.low)) }

  for at, listed in faces {
    invariant have_same_sets(pieces, joined)
    invariant every done in 0..at { not is_in_doubled_piece(triangles, triangles[done]) }

    proof doubled_unless_sound(joined, faces, triangles, unpaired, sound, at)
    if listed is some(face) and not sound.has(pieces.find(face.low)) { return at }
  }

  none
}
