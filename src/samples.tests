// The solids that the tests of the command share, and ways to write them in an OBJ file.
import ./reference { point }
import ./space { Point, Triangle }

// Gives a name to a solid that's already written as OBJ text.
pub fn part(name: Str, solid: Str) -> Text { "o {name}\n{solid}" }

pub fn corner_lines(corners: [Point]) -> Text {
  corners.map(at => "v {at.x} {at.y} {at.z}\n").join("")
}

pub fn face_lines(faces: [[Int; 4]], offset: Int = 0) -> Text {
  faces.map(face => "f {face.map(number => "{number + offset}").join(" ")}\n").join("")
}

// The bottom, the top, and then the sides, of a solid whose last four corners are over its first.
pub const prism_faces = [
  [-8, -7, -6, -5],
  [-4, -1, -2, -3],
  [-8, -5, -1, -4],
  [-7, -3, -2, -6],
  [-8, -4, -3, -7],
  [-5, -6, -2, -1],
]

// Each of its faces has four corners. They're counted back from the last, unless `first` is 1.
pub fn prism(corners: [Point], first: Int = -8) -> Text {
  corner_lines(corners) + face_lines(prism_faces, offset: first + 8)
}

// The box between two opposite corners.
pub data Brick { low: Point, high: Point }

pub fn brick(low: Point, high: Point) -> Brick { Brick { low, high } }
pub fn box(low: Int, high: Int) -> Brick { brick(point(low, low, low), point(high, high, high)) }

// In the order that `prism` takes them.
pub fn Brick.corners(self) -> List<Point> {
  outline = [(@low.x, @low.y), (@low.x, @high.y), (@high.x, @high.y), (@high.x, @low.y)]
  [@low.z, @high.z].flat_map(z => outline.map(((x, y)) => point(x, y, z)))
}

// These write it with one face for each side, and with two.
pub fn Brick.as_quads(self) -> Text { prism(@corners()) }
pub fn Brick.as_triangles(self) -> Text { reference.obj_text(reference.brick(@low, @high)) }

// The two parts of examples/potted.obj.
pub const resin = brick(point(0, 0, 0), point(40, 40, 20))
pub const chip = brick(point(10, 10, 5), point(30, 30, 15))

// The model of examples/diamond.obj.
pub const diamond = """
  v 7 0 0
  v -7 0 0
  v 0 7 0
  v 0 -7 0
  v 0 0 7
  v 0 0 -7
  f 1 3 5
  f 3 2 5
  f 2 4 5
  f 4 1 5
  f 3 1 6
  f 2 3 6
  f 4 2 6
  f 1 4 6
  """

// The last four corners, as a tetrahedron.
pub const tetrahedron_faces = "f -4 -3 -2\nf -4 -2 -1\nf -4 -1 -3\nf -2 -3 -1\n"

// A tetrahedron that starts at this x, with the same ending on each of its lines.
pub fn peg_at(x: Int, ending: Str = "") -> Text {
  corners = corner_lines([point(x, 1, 1), point(x, 3, 1), point(x + 2, 1, 1), point(x, 1, 3)])
  "{corners}{tetrahedron_faces}".replace("\n", "{ending}\n")
}

// It touches none of the boxes that it's tested with.
pub fn distant_tetrahedron() -> List<Triangle> {
  corners = [point(20, 1, 8), point(20, 1, 2), point(20, 7, 2), point(26, 1, 2)]
  List.filled_by(4, at => reference.face_opposite(corners, at))
}

pub fn two_sided(triangles: [Triangle]) -> List<Triangle> {
  triangles.flat_map(front => [front, Triangle { a: front.c, b: front.b, c: front.a }])
}
