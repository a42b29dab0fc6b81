// Slow, plain answers for the tests to compare with. They use other methods than the program does,
// and call none of its code.
import big { Integer }
import ./obj { Faces, Name }
import ./rows { Kind }
import ./space { Cube, Point, Triangle }

// Corners are drawn from few values, so that they often lie exactly on the grid or on each other.
pub type Small = Int where -4 <= it <= 4
pub type SmallSide = Int where 1 <= it <= 4
pub data Corner { x: Small, y: Small, z: Small }

pub fn point(x: Int, y: Int, z: Int) -> Point { Point { x, y, z } }

pub fn triangle_of(a: Corner, b: Corner, c: Corner) -> Triangle {
  Triangle { a: point(a.x, a.y, a.z), b: point(b.x, b.y, b.z), c: point(c.x, c.y, c.z) }
}

// Returns the cubes that small corners can reach, and some beyond those.
pub fn nearby_cubes(side: Int) -> List<Cube> {
  cubes_around(Cube { x: 0, y: 0, z: 0 }, 4 / side + 2)
}

// Returns the cubes that are up to `reach` deep on each side of this one's lowest corner.
pub fn cubes_around(cube: Cube, reach: Int) -> List<Cube> {
  var cubes = List<Cube>()
  for z in -reach..reach {
    for y in -reach..reach {
      for x in -reach..reach {
        cubes.push(Cube { x: cube.x + x, y: cube.y + y, z: cube.z + z })
      }
    }
  }

  cubes
}

// The condition `u * per_u + v * per_v <= limit`.
data HalfPlane { per_u: i128, per_v: i128, limit: i128 }

// The triangle's points are `a + u(b - a) + v(c - a)`. Its edges and the cube's faces put nine
// conditions on u and v. If any point meets them all, so does one where two of their borders cross.
pub fn shares_a_point(triangle: Triangle, cube: Cube, side: Int) -> Bool {
  Triangle { a, b, c } = triangle
  var conditions: List<HalfPlane> = [
    HalfPlane { per_u: -1, per_v: 0, limit: 0 },
    HalfPlane { per_u: 0, per_v: -1, limit: 0 },
    HalfPlane { per_u: 1, per_v: 1, limit: 1 },
  ]

  axes: [(Int, Int, Int, Int); 3] = [
    (a.x, b.x, c.x, cube.x),
    (a.y, b.y, c.y, cube.y),
    (a.z, b.z, c.z, cube.z),
  ]
  for (start, second, third, index) in axes {
    low = index * side
    if max(start, max(second, third)) < low or min(start, min(second, third)) > low + side {
      return false
    }

    conditions.push(HalfPlane {
      per_u: second - start,
      per_v: third - start,
      limit: low + side - start,
    })

    conditions.push(HalfPlane { per_u: start - second, per_v: start - third, limit: start - low })
  }

  for p in conditions {
    for q in conditions {
      divisor = p.per_u * q.per_v - p.per_v * q.per_u
      if divisor <= 0 { continue }
      u = p.limit * q.per_v - p.per_v * q.limit
      v = p.per_u * q.limit - p.limit * q.per_u
      if conditions.all(r => u * r.per_u + v * r.per_v <= r.limit * divisor) { return true }
    }
  }

  false
}

pub fn tetrahedron(a: Corner, b: Corner, c: Corner, d: Corner) -> List<Triangle> {
  [triangle_of(a, b, c), triangle_of(a, b, d), triangle_of(a, c, d), triangle_of(b, c, d)]
}

// Has its six corners on the axes.
pub fn octahedron(radius: Int) -> List<Triangle> {
  var triangles = List<Triangle>()
  for x in [-radius, radius] {
    for y in [-radius, radius] {
      for z in [-radius, radius] {
        triangles.push(Triangle { a: point(x, 0, 0), b: point(0, y, 0), c: point(0, 0, z) })
      }
    }
  }

  triangles
}

// Any set of tetrahedra is a closed model. They may be flat, overlap or share faces.
pub type Tetrahedra = List<[Corner; 4]> where 1 <= it.size <= 3

// Leaves out the models that are refused as doubled, such as a tetrahedron with two equal corners.
pub type SoundTetrahedra = Tetrahedra where first_doubled(triangles_of(it)) is none
pub type SoundCorners = [Corner; 4] where first_doubled(triangles_of([it])) is none

pub fn triangles_of(tetrahedra: Tetrahedra) -> List<Triangle> {
  tetrahedra.flat_map(corners => tetrahedron(corners[0], corners[1], corners[2], corners[3]))
}

pub fn determinant(u: [Int; 3], v: [Int; 3], w: [Int; 3]) -> i128 {
  u[0] * (v[1] * w[2] - v[2] * w[1])
    - u[1] * (v[0] * w[2] - v[2] * w[0])
    + u[2] * (v[0] * w[1] - v[1] * w[0])
}

// The way from a cube's middle to a corner, doubled to keep it whole.
fn from_middle(corner: Point, cube: Cube, side: Int) -> [Int; 3] {
  [
    2 * corner.x - (2 * cube.x + 1) * side,
    2 * corner.y - (2 * cube.y + 1) * side,
    2 * corner.z - (2 * cube.z + 1) * side,
  ]
}

// Whether a ray from the middle of an untouched cube hits the triangle. The ray isn't along a row,
// and is so skew that it can't meet a small model's edges.
fn ray_hits(triangle: Triangle, cube: Cube, side: Int) -> Bool {
  ray = [1, 10_007, 100_140_053]
  a = from_middle(triangle.a, cube, side)
  b = from_middle(triangle.b, cube, side)
  c = from_middle(triangle.c, cube, side)
  facing = determinant(a, b, c).sign()
  shares = [determinant(ray, b, c), determinant(a, ray, c), determinant(a, b, ray)]
  shares.all(share => share * facing > 0)
}

pub fn kind(triangles: [Triangle], cube: Cube, side: Int) -> Kind {
  if triangles.any(triangle => shares_a_point(triangle, cube, side)) { return :surface }
  hits = triangles.count(triangle => ray_hits(triangle, cube, side))
  if hits % 2 == 1 { :inside } else { :outside }
}

// Takes the parts in order. Returns the cube's kind, and the parts that it belongs to.
pub fn kind_and_parts(parts: [List<Triangle>], cube: Cube, side: Int) -> (Kind, List<Int>) {
  var so_far: (Kind, List<Int>) = (:outside, [])
  for part, triangles in parts {
    so_far = match kind(triangles, cube, side) {
      :inside => (:inside, [part])
      :surface => (:surface, so_far.1 + [part])
      :outside => so_far
    }
  }

  so_far
}

// Six times the signed volume between a triangle and a point.
fn volume_to(triangle: Triangle, x: Int, y: Int, z: Int) -> i128 {
  Triangle { a, b, c } = triangle
  determinant(
    [b.x - a.x, b.y - a.y, b.z - a.z],
    [c.x - a.x, c.y - a.y, c.z - a.z],
    [x - a.x, y - a.y, z - a.z],
  )
}

// Counts no crossings, and works at any size. An untouched cube is inside a tetrahedron if it's on
// the same side of each face as the fourth corner.
pub fn kind_in_tetrahedron(corners: [Point; 4], cube: Cube, side: Int) -> Kind {
  var is_inside = true
  for at, tip in corners {
    face = face_opposite(corners, at)
    if shares_a_point(face, cube, side) { return :surface }
    to_cube = volume_to(face, cube.x * side, cube.y * side, cube.z * side)
    if to_cube.sign() * volume_to(face, tip.x, tip.y, tip.z).sign() <= 0 { is_inside = false }
  }

  if is_inside { :inside } else { :outside }
}

pub fn face_opposite(corners: [Point; 4], at: Size) -> Triangle {
  Triangle { a: corners[(at + 1) % 4], b: corners[(at + 2) % 4], c: corners[(at + 3) % 4] }
}

// Whether a line along x passes through the triangle, once it's really moved, by 10⁻¹⁵ in y and
// 10⁻³⁰ in z. It does if the three areas around it add up to no more than the triangle's.
pub fn nudged_line_hits(triangle: Triangle, y: Int, z: Int) -> Bool {
  (one, zoom) = (Integer.from_int(1), Integer.from_int(10.pow(15)))
  corners = [triangle.a, triangle.b, triangle.c]
  ys = corners.map(corner => Integer.from_int(corner.y - y).mul(zoom).sub(one))
  zs = corners.map(corner => Integer.from_int(corner.z - z).mul(zoom).mul(zoom).sub(one))
  var whole = Integer.from_int(0), around = Integer.from_int(0)
  for at in 0..3 {
    area = ys[at].mul(zs[(at + 1) % 3]).sub(zs[at].mul(ys[(at + 1) % 3]))
    whole = whole.add(area)
    around = around.add(area.abs())
  }

  not whole.is_zero() and around == whole.abs()
}

// Whether the triangle's plane cuts the cube's lowest edge along x, short of that edge's far end.
pub fn cuts_lowest_edge(triangle: Triangle, cube: Cube, side: Int) -> Bool {
  near = volume_to(triangle, cube.x * side, cube.y * side, cube.z * side)
  far = volume_to(triangle, (cube.x + 1) * side, cube.y * side, cube.z * side)
  far != 0 and near.sign() != far.sign()
}

// The whole-number points of an edge, in order.
fn points_along(from: Point, to: Point) -> List<Point> {
  (x, y, z) = (to.x - from.x, to.y - from.y, to.z - from.z)
  steps = max(x.abs(), max(y.abs(), z.abs()))
  var points: List<Point> = [from]
  for step in 1..=steps {
    if [x, y, z].all(length => length * step % steps == 0) {
      points.push(
        point(from.x + x * step / steps, from.y + y * step / steps, from.z + z * step / steps)
      )
    }
  }

  points
}

// Cuts each edge at all its whole-number points, and returns the stretches that border an odd
// number of triangles, in both directions. A closed model has none.
pub fn open_stretches(triangles: [Triangle]) -> List<(Point, Point)> {
  var borders = Map<(Point, Point), Int>()
  for triangle in triangles {
    Triangle { a, b, c } = triangle
    for points in [points_along(a, b), points_along(b, c), points_along(c, a)] {
      for at in 1..points.size {
        borders.increment((points[at - 1], points[at]))
        borders.increment((points[at], points[at - 1]))
      }
    }
  }

  borders.keys().filter(stretch => borders[stretch] % 2 == 1)
}

pub fn corners_of(triangle: Triangle) -> Set<Point> { Set.of([triangle.a, triangle.b, triangle.c]) }

// If it has a plane, a step along one of the axes leaves that plane.
fn has_area(triangle: Triangle) -> Bool {
  Point { x, y, z } = triangle.a
  volume_to(triangle, x + 1, y, z) != 0
    or volume_to(triangle, x, y + 1, z) != 0
    or volume_to(triangle, x, y, z + 1) != 0
}

// Takes in the triangles that share a corner with the piece, until there are no more.
fn piece_around(start: Triangle, triangles: [Triangle]) -> List<Triangle> {
  var corners = corners_of(start)
  loop {
    piece = triangles.filter(triangle => corners.has_any(corners_of(triangle)))
    if piece.all(triangle => corners.has_all(corners_of(triangle))) { return piece }
    for triangle in piece { corners.add_all(corners_of(triangle)) }
  }
}

// Returns the first triangle whose piece has an even number of copies of each of its triangles.
pub fn first_doubled(triangles: [Triangle]) -> Triangle? {
  faces = triangles.filter(has_area)
  faces.first_where(
    face => piece_around(face, faces)
      .all(member => faces.count(other => corners_of(other) == corners_of(member)) % 2 == 0)
  )
}

// The eight ways to list a face with four corners: from each of them, in each direction.
pub fn listings(corners: [Point]) -> List<List<Point>> {
  [1, 3].flat_map(
    step => List.filled_by(4, start => List.filled_by(4, at => corners[(start + step * at) % 4]))
  )
}

fn largest_shadow(triangle: Triangle) -> i128 {
  Point { x, y, z } = triangle.a
  along_x = volume_to(triangle, x + 1, y, z).abs()
  max(along_x, max(volume_to(triangle, x, y + 1, z).abs(), volume_to(triangle, x, y, z + 1).abs()))
}

// Whether the line from a to b meets the one from c to d at one point, between the ends of both.
// Cramer's rule gives how far along each that is, as a share of `whole`.
fn lines_cross(a: Point, b: Point, c: Point, d: Point) -> Bool {
  [one, other, gap] = [(a, b), (c, d), (a, c)].map(((from, to)) => [
    to.x - from.x,
    to.y - from.y,
    to.z - from.z,
  ]) else panic("there are three ways")
  determinant(one, other, gap) == 0 and [[1, 0, 0], [0, 1, 0], [0, 0, 1]].any(axis => {
    whole = determinant(one, other, axis)
    [determinant(gap, other, axis), determinant(gap, one, axis)].all(
      share => 0 < share < whole or whole < share < 0
    )
  })
}

pub fn has_crossed_edges(corners: [Point]) -> Bool {
  listings(corners).any(listed => lines_cross(listed[0], listed[1], listed[2], listed[3]))
}

// Tries a cut from each of a face's four corners, lowest first, and keeps the first that's best.
pub fn cut_face(corners: [Point]) -> List<Triangle> {
  var cuts = List<List<Triangle>>()
  for listed in listings(corners).sorted_by(listed => (listed[0].x, listed[0].y, listed[0].z)) {
    [a, b, c, d] = listed else panic("a face has four corners")
    if c == d { return [Triangle { a, b, c }] }
    cuts.push([Triangle { a, b, c }, Triangle { a, b: c, c: d }])
  }

  cuts.sorted_by(cut => max(largest_shadow(cut[0]), largest_shadow(cut[1])))[0]
}

// The box from `low` to `high` along all three axes.
pub fn box(low: Int, high: Int) -> List<Triangle> {
  var triangles = List<Triangle>()
  for face in [low, high] {
    for (u, v) in [(low, high), (high, low)] {
      triangles.push(Triangle {
        a: point(face, low, low),
        b: point(face, high, high),
        c: point(face, u, v),
      })

      triangles.push(Triangle {
        a: point(low, face, low),
        b: point(high, face, high),
        c: point(u, face, v),
      })

      triangles.push(Triangle {
        a: point(low, low, face),
        b: point(high, high, face),
        c: point(u, v, face),
      })
    }
  }

  triangles
}

// The box between two opposite corners.
pub fn brick(low: Point, high: Point) -> List<Triangle> {
  with_corners(
    box(0, 1),
    at => point([low.x, high.x][at.x], [low.y, high.y][at.y], [low.z, high.z][at.z]),
  )
}

// Each of these takes a number for x, y and z.
pub fn stretched(triangles: [Triangle], factors: [Int; 3]) -> List<Triangle> {
  with_corners(triangles, at => point(at.x * factors[0], at.y * factors[1], at.z * factors[2]))
}

pub fn shifted(triangles: [Triangle], way: [Int; 3]) -> List<Triangle> {
  with_corners(triangles, at => point(at.x + way[0], at.y + way[1], at.z + way[2]))
}

fn with_corners(triangles: [Triangle], place: fn(Point) -> Point) -> List<Triangle> {
  triangles.map(face => Triangle { a: place(face.a), b: place(face.b), c: place(face.c) })
}

// Small tetrahedra seldom have a cube inside them, so parts are also drawn as boxes.
pub type Reach = Int where 1 <= it <= 4
pub type Shape = tetrahedra(SoundTetrahedra) | brick([Reach; 6]) | hollow_box
pub type Shapes = List<Shape> where 1 <= it.size <= 4

pub fn Shape.triangles(self) -> List<Triangle> {
  match self {
    :tetrahedra(tetrahedra) => triangles_of(tetrahedra)
    :brick([a, b, c, x, y, z]) => brick(point(-a, -b, -c), point(x, y, z))
    :hollow_box => box(-4, 4) + box(-1, 2)
  }
}

// Names the parts by their positions.
pub fn numbered(parts: [List<Triangle>]) -> Faces {
  Map.of_pairs(List.filled_by(parts.size, at => (Name(copy "{at}".bytes), copy parts[at])))
}

pub fn obj_text(triangles: [Triangle]) -> Text {
  var text = ""
  for triangle in triangles {
    for corner in [triangle.a, triangle.b, triangle.c] {
      text.add("v {corner.x} {corner.y} {corner.z}\n")
    }

    text.add("f -3 -2 -1\n")
  }

  text
}
