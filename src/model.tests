import random { Rng }
import ./reference { Corner, Tetrahedra, point, stretched }

fn refusal_of(triangles: [Triangle]) -> BadModel {
  _ = Model(triangles) catch refusal { return refusal }
  panic("the model is refused")
}

fn expect_accepted_unless_doubled(triangles: [Triangle]) {
  if reference.first_doubled(triangles) is some(first) {
    expect refusal_of(triangles) == :doubled(first.a)
  } else {
    expect Model(triangles).triangles == triangles
  }
}

test "tetrahedra are closed, even flat ones" (tetrahedra: Tetrahedra) {
  expect_accepted_unless_doubled(reference.triangles_of(tetrahedra))
}

test "a model with any one triangle missing or doubled is refused" {
  var triangles = each(reference.box(0, 3), reference.octahedron(space.max_coordinate))
  at = each(0..triangles.size)
  if each(true, false) { _ = triangles.remove(at) } else { triangles.push(triangles[at]) }
  expect Model(triangles) fails :gap(_, _)
}

test "a long edge may meet two short ones, but only exactly" {
  (a, b, c, d) = (point(0, 0, 0), point(6, 6, 0), point(0, 6, 0), point(0, 0, 6))
  is_on_edge = each(true, false)
  middle = if is_on_edge { point(2, 2, 0) } else { point(2, 3, 0) }
  triangles: List<Triangle> = [
    Triangle { a, b: middle, c },
    Triangle { a: middle, b, c },
    Triangle { a, b, c: d },
    Triangle { a, b: c, c: d },
    Triangle { a: b, b: c, c: d },
  ]

  if is_on_edge {
    expect Model(triangles).triangles == triangles
  } else {
    expect Model(triangles) fails :gap(_, _)
  }
}

expect Model([]) fails :no_triangles

// A change to one triangle. Splitting and turning leave a model closed, and the rest may open it.
type Change = remove | double | turn | split(sixths: Sixths) | move(to: Corner) | bend(by: Corner)
type Sixths = Int where 0 <= it <= 6
type Changes = List<(u8, Change)> where it.size <= 4

fn apply(edit triangles: List<Triangle>, at: Size, change: Change) {
  Triangle { a, b, c } = triangles[at]
  match change {
    :remove => _ = triangles.remove(at)
    :double => triangles.push(Triangle { a: b, b: a, c })
    :turn => triangles[at] = Triangle { a: b, b: c, c: a }
    :split(sixths) => {
      middle = point(
        a.x + (b.x - a.x) * sixths / 6,
        a.y + (b.y - a.y) * sixths / 6,
        a.z + (b.z - a.z) * sixths / 6,
      )
      triangles[at].b = middle
      triangles.push(Triangle { a: middle, b, c })
    }
    :move(to) => triangles[at].a = point(6 * to.x, 6 * to.y, 6 * to.z)
    :bend(by) => triangles[at].a = point(a.x + by.x.sign(), a.y + by.y.sign(), a.z + by.z.sign())
  }
}

fn lie_on_one_line(a: Point, b: Point, c: Point) -> Bool {
  Triangle { a, b, c }.normal() == space.Vector { x: 0, y: 0, z: 0 }
}

// Also expects a refusal to name a corner and a line where there really is a gap.
fn expect_judged_rightly(triangles: [Triangle]) {
  open = reference.open_stretches(triangles)
  if open.is_empty() {
    expect_accepted_unless_doubled(triangles)
  } else {
    :gap(corner, line_through) = refusal_of(triangles) else panic("there's a gap")
    expect open.any(((from, to)) => from == corner and lie_on_one_line(from, to, line_through))
    expect corner != line_through
  }
}

test "a changed model has a gap just if some stretch of an edge is open" (
  tetrahedra: Tetrahedra,
  changes: Changes,
) {
  var triangles = stretched(reference.triangles_of(tetrahedra) + reference.box(0, 1), [6; 3])
  for (at, change) in changes {
    apply(edit triangles, Int(at) % triangles.size, change)
    expect_judged_rightly(triangles)

    // Stretching it to near the limit opens no gap, and closes none.
    huge = stretched(triangles, [35_000_000_001, -34_999_999_999, 35_000_000_003])
    if reference.open_stretches(triangles).is_empty() {
      expect_accepted_unless_doubled(huge)
    } else {
      expect Model(huge) fails :gap(_, _)
    }
  }
}

test "every set of triangles on five points, three of them in line, is judged rightly" {
  points = [point(-2, 0, 4), point(0, 0, 0), point(1, 0, -2), point(0, 3, 0), point(1, 1, 1)]
  var all = List<Triangle>()
  for k, c in points {
    for j, b in points[..k] {
      for a in points[..j] { all.push(Triangle { a, b, c }) }
    }
  }

  for chosen in 1..(1 << all.size) {
    var triangles = List<Triangle>()
    for at, triangle in all {
      if (chosen >> at) % 2 == 1 { triangles.push(triangle) }
    }

    expect_judged_rightly(triangles)
  }
}

test "the thinnest gap along the longest edge is refused" {
  n = space.max_coordinate - 1
  (a, b, middle) = (point(-n, 1 - n, 0), point(n + 1, n, 0), point(0, 0, 0))
  c = point(0, 0, n)
  triangles: List<Triangle> = [
    Triangle { a, b, c },
    Triangle { a, b: middle, c },
    Triangle { a: middle, b, c },
  ]
  expect Model(triangles) fails :gap(_, _)
  expect Model(triangles + [Triangle { a, b, c: middle }]) succeeds
}

test "a tetrahedron with two equal corners is one face listed twice" {
  corners = [point(0, 0, 0), point(0, 0, 0), point(0, 0, 1), point(0, 1, 0)]
  expect Model(List.filled_by(4, at => reference.face_opposite(corners, at))) fails :doubled(_)
}

test "the rule misses two sides that are cut into different triangles" {
  (a, b, c, d) = (point(0, 0, 0), point(4, 0, 0), point(4, 4, 0), point(0, 4, 0))
  front: List<Triangle> = [Triangle { a, b, c }, Triangle { a, b: c, c: d }]
  back: List<Triangle> = [Triangle { a, b: d, c: b }, Triangle { a: b, b: d, c }]
  expect Model(front + back) succeeds
}

test "the rule misses a doubled solid that shares a corner with a sound one" {
  expect Model(reference.box(0, 3) + reference.box(0, 3) + reference.box(3, 6)) succeeds
}

test "a core that fills a hollow with the same triangles is refused" {
  hollow_box = reference.box(0, 9) + reference.box(3, 6)
  expect refusal_of(hollow_box + reference.box(3, 6)) == :doubled(point(3, 3, 3))
}

// Draws tetrahedra and lone triangles, each listed up to four times. They have few points to choose
// from, so they often share corners or faces, or have no area.
fn drawn_triangles(edit rng: Rng) -> List<Triangle> {
  var triangles = List<Triangle>()
  for _ in 0..=rng.below(6) {
    corners = List.filled_by(4, _ => Corner { x: rng.below(4), y: rng.below(3), z: rng.below(2) })
    faces = reference.tetrahedron(corners[0], corners[1], corners[2], corners[3])
    face_count = if rng.below(3) == 0 { 1 } else { 4 }
    copies = rng.choice([1, 2, 2, 2, 3, 4]) else panic("there are counts")
    for _ in 0..copies { triangles.extend(faces[..face_count]) }
  }

  triangles
}

fn shuffle_faces_and_corners(edit triangles: List<Triangle>, edit rng: Rng) {
  rng.shuffle(edit triangles)
  for edit triangle in triangles {
    var corners = [triangle.a, triangle.b, triangle.c]
    rng.shuffle(edit corners)
    triangle = Triangle { a: corners[0], b: corners[1], c: corners[2] }
  }
}

test "a closed model is refused just if it has a doubled piece, in any order" (seed: u64) {
  var rng = random.new(seed)
  for _ in 0..10 {
    var triangles = drawn_triangles(edit rng)
    is_doubled = reference.first_doubled(triangles) is not none
    for _ in 0..3 {
      expect_judged_rightly(triangles)
      shuffle_faces_and_corners(edit triangles, edit rng)
      expect (piece.find_doubled(triangles) is not none) == is_doubled
    }
  }
}
