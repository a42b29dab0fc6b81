import ./reference { Corner, point }
import ./space { max_coordinate }

fn cut(corners: [Point]) -> List<Triangle>? {
  Quad { a: corners[0], b: corners[1], c: corners[2], d: corners[3] }.triangles()
}

fn triangle(a: Point, b: Point, c: Point) -> Triangle { Triangle { a, b, c } }

// Whether they're the same triangles, whatever their order and that of their corners. One with just
// two different corners is the same line, whichever of them it repeats.
fn are_alike(ones: [Triangle], others: [Triangle]) -> Bool {
  corner_sets(ones) == corner_sets(others) or corner_sets(ones) == corner_sets(others.reversed())
}

fn corner_sets(triangles: [Triangle]) -> List<Set<Point>> { triangles.map(reference.corners_of) }

// Every way to list the face gives these triangles.
fn expect_cut(corners: [Point], expected: [Triangle]) {
  for listed in reference.listings(corners) {
    triangles = cut(listed) else panic("the face is refused")
    expect are_alike(triangles, expected) and triangles[0].a == listed[0]
  }
}

fn expect_refused(corners: [Point]) {
  for listed in reference.listings(corners) { expect cut(listed) is none }
}

fn expect_reference(corners: [Point]) {
  if reference.has_crossed_edges(corners) {
    expect_refused(corners)
  } else {
    expect_cut(corners, reference.cut_face(corners))
  }
}

test "a corner that comes twice in a row leaves one triangle" {
  (a, b, c) = (point(0, 0, 0), point(5, 0, 1), point(0, 7, 2))
  expect cut(each([a, a, b, c], [a, b, b, c], [a, b, c, c], [a, b, c, a])) == [triangle(a, b, c)]
  expect_cut([a, b, b, a], [triangle(a, b, b)])
  expect cut([a, a, a, a]) == [triangle(a, a, a)]
}

test "a face that runs out and back along two edges has no area" {
  (a, b, c) = (point(3, 3, 3), point(5, 0, 1), point(0, 7, 2))
  expect_cut([a, b, a, c], [triangle(a, a, b), triangle(a, a, c)])
}

test "a rectangle is cut from its lowest corner, even if another is raised a little" {
  (a, b, d) = (point(0, 9, 0), point(9, 9, 0), point(0, 0, 0))
  c = point(9, 0, each(-1, 0, 1))
  expect_cut([a, b, c, d], [triangle(d, a, b), triangle(d, c, b)])
}

test "an arrowhead is cut from its notch, though that's the longer diagonal" {
  (tip, left, right) = (point(0, 20, 0), point(-3, 0, 0), point(3, 0, 0))
  notch = point(0, 4, each(-1, 0, 1))
  expect_cut([tip, left, notch, right], [triangle(notch, tip, left), triangle(notch, tip, right)])
}

test "a notch of one step is found among the largest coordinates" {
  far = max_coordinate
  (tip, left, right) = (point(far, far, far), point(-far, far, -far), point(far, -far, far))
  notch = point(0, 1, 0)
  expect_cut([tip, left, notch, right], [triangle(notch, tip, left), triangle(notch, tip, right)])
}

test "a face is cut from a corner that's on a straight edge, so both triangles have an area" {
  (a, straight, c, d) = (point(0, 0, 0), point(1, 0, 0), point(8, 0, 0), point(2, 5, 0))
  expect_cut([a, straight, c, d], [triangle(straight, d, a), triangle(straight, d, c)])
}

test "a flat bow tie is refused, and a bent one is folded like any other face" {
  (a, b, c) = (point(0, 0, 0), point(4, 4, 0), point(4, 0, 0))
  expect_refused([a, b, c, point(0, 4, 0)])
  d = point(0, 4, each(-1, 1))
  expect_cut([a, b, c, d], [triangle(a, c, b), triangle(a, c, d)])
}

test "edges that cross by one step are found among the largest coordinates" {
  far = max_coordinate
  (a, b, c) = (point(-far, -far, -far), point(far, far, far), point(far, -far, far))
  expect_refused([a, b, c, point(0, 1, 0)])

  // These end on the other edge, stop short of it, and pass over it.
  d = each(point(0, 0, 0), point(0, -1, 0), point(0, 1, 1))
  expect_cut([a, b, c, d], reference.cut_face([a, b, c, d]))
}

test "any face is cut as the README says, however it's listed" (corners: [Point; 4]) {
  expect_reference(corners)
}

test "so is a small one, where ties and repeated corners are common" (corners: [Corner; 4]) {
  expect_reference(corners.map(corner => point(corner.x, corner.y, corner.z)))
}

test "so is a flat one in any plane, where crossed edges are common" (
  u: Corner,
  v: Corner,
  places: [(reference.Small, reference.Small); 4],
) {
  expect_reference(
    places.map(((i, j)) => point(i * u.x + j * v.x, i * u.y + j * v.y, i * u.z + j * v.z))
  )
}

// Twice the signed area that the three points enclose.
fn turn(a: (Int, Int), b: (Int, Int), c: (Int, Int)) -> Int {
  (b.0 - a.0) * (c.1 - a.1) - (b.1 - a.1) * (c.0 - a.0)
}

fn shadow(a: Point, b: Point, c: Point) -> Int { turn((a.x, a.y), (b.x, b.y), (c.x, c.y)).abs() }

fn edges_cross(a: (Int, Int), b: (Int, Int), c: (Int, Int), d: (Int, Int)) -> Bool {
  turn(a, b, c) * turn(a, b, d) < 0 and turn(c, d, a) * turn(c, d, b) < 0
}

// Triangles with the face's edges cover all of it, so any that spill over have more area than it.
test "every flat face on a small grid is covered exactly, or refused if its edges cross" {
  (per_x, per_y) = each((0, 0), (3, -1), (-1, 2))
  grid = List.filled_by(16, at => (at % 4, at / 4))
  for number in 0..16.pow(4) {
    (a, b) = (grid[number % 16], grid[number / 16 % 16])
    (c, d) = (grid[number / 256 % 16], grid[number / 4096])
    outcome = cut([a, b, c, d].map(((x, y)) => point(x, y, per_x * x + per_y * y)))
    expect (outcome is none) == (edges_cross(a, b, c, d) or edges_cross(b, c, d, a))
    triangles = outcome else continue
    expect triangles.sum(half => shadow(half.a, half.b, half.c))
      == (turn(a, b, c) + turn(a, c, d)).abs()
  }
}
