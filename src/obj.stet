// Reads the faces of a Wavefront OBJ file, as triangles.
import ./quad { Quad }
import ./space { Coordinate, Point, Triangle }

pub table Problem | message: Str {
  bad_corner      | "a corner needs three whole numbers"
  distant_corner  | "a coordinate is more than 1,000,000,000,000 from zero"
  corner_count    | "a face needs three or four corners"
  unknown_corner  | "a face names a corner that isn't listed above it"
  crossed_edges   | "a face's edges cross"
  control_in_name | "a part's name has a control character"
  unknown_keyword | "expected an OBJ corner (v) or face (f)"
}

pub data BadLine { number: Int, problem: Problem }

pub BadLine is Shown {
  fn text(self) -> Text { "line {@number}: {@problem.message}" }
}

// These say nothing about the solid's shape. Any other keyword might, so it's refused.
const ignored_keywords: List<Text> = ["vt", "vn", "g", "s", "l", "p", "mtllib", "usemtl"]

// A part's name is kept as bytes, so that two names in another encoding are never taken for one.
// It's printed as it is, so it has no control character for a terminal to act on.
pub type Name = List<u8> where it.all(byte => byte >= 32 and byte != 127)

const unnamed: Name = copy "unnamed".bytes

// The triangles of each part that has any, in the order of the parts' first faces.
pub type Faces = Map<Name, List<Triangle>>

pub type Parser {
  reads_names: Bool,
  corners: List<Point> = [],
  is_used: List<Bool> = [],  // for each corner, whether a face has named it
  faces: Faces = Map(),
  name: Name = unnamed,   // the part that the next face is in
  position: Int? = none,  // where that is in `faces`, so that it isn't looked up for every face
  line_number: Int = 0,
}

// Unless it reads names, every face is in the part `unnamed`.
pub fn Parser.new(reads_names: Bool = false) -> Parser { Parser { reads_names } }

pub fn Parser.into_faces(take self) -> Faces {
  // The spare room of many lists adds up, but a lone one isn't worth copying.
  if @faces.size > 1 {
    for _, edit triangles in @faces { triangles.shrink_to_fit() }
  }

  @faces
}

// Returns the number of the first corner that no face has named, counting from 1.
pub fn Parser.first_unused_corner(self) -> Int? { @is_used.find(false).map(index => index + 1) }

// Returns the triangles as one list, whichever parts they're in.
pub fn all_triangles(take faces: Faces) -> List<Triangle> {
  var all = List<Triangle>()
  for _, triangles in take faces { all.append(triangles) }

  all
}

// Takes the text up to an LF or a CR LF. That may be many lines, since a lone CR ends one too.
pub fn Parser.add_lines(edit self, text: [u8]) {
  for line in text.split('\r') { @add_line(line) }
}

fn Parser.add_line(edit self, line: [u8]) {
  @line_number += 1
  @add_statement(line) catch problem { fail BadLine { number: @line_number, problem } }
}

fn Parser.add_statement(edit self, line: [u8]) {
  words = line.cut('#').0.words().list()
  keyword = words.first() else return
  if keyword == "v" {
    // Some programs write a weight or a color after the position.
    [_, x, y, z, ..] = words else fail Problem.bad_corner
    @corners.push(Point { x: coordinate(x), y: coordinate(y), z: coordinate(z) })
    @is_used.push(false)
  } else if keyword == "f" {
    @add_face(words[1..])
  } else if keyword == "o" {
    if not @reads_names { return }
    @name = part_name(line)
    @position = none
  } else if not ignored_keywords.any(ignored => keyword == ignored.bytes) {
    fail Problem.unknown_keyword
  }
}

fn Parser.add_face(edit self, corners: [[u8]]) {
  match corners {
    [a, b, c] => {
      face = Triangle { a: @use_corner(a), b: @use_corner(b), c: @use_corner(c) }
      @add_triangles([face])
    }
    [a, b, c, d] => {
      face = Quad { a: @use_corner(a), b: @use_corner(b), c: @use_corner(c), d: @use_corner(d) }
      triangles = face.triangles() else fail Problem.crossed_edges
      @add_triangles(triangles)
    }
    else => fail Problem.corner_count
  }
}

fn Parser.add_triangles(edit self, triangles: [Triangle]) {
  position = @position else @faces.position_or_insert(@name, [])
  @position = position
  @faces.value_at(position).extend(triangles)
}

// A name may have a # in it, so only one that's joined to the `o`, or is a word by itself, starts a
// comment.
fn part_name(line: [u8]) -> Name {
  words = line.words().list()
  end = words.find_where(word => word == "#") else words.size
  if words[0] != "o" or end == 1 { return unnamed }
  Name.of(words[1..end].join(" ")) else fail Problem.control_in_name
}

// Most programs write 3 as 3.000000, so a fraction of zeros is allowed.
fn coordinate(word: [u8]) -> Coordinate {
  (whole, fraction) = word.cut('.')
  digits = whole.strip_prefix("-") else whole.strip_prefix("+") else whole
  if digits.is_empty() or not digits.all(byte => byte.is_digit()) { fail Problem.bad_corner }
  if fraction is some(places) and places.any(byte => byte != '0') { fail Problem.bad_corner }
  number = whole.to_int() else fail Problem.distant_corner
  Coordinate.of(number) else fail Problem.distant_corner
}

// Corners count from 1, or back from -1. A texture and a normal may follow, as in 7/2/5.
fn Parser.use_corner(edit self, word: [u8]) -> Point {
  (digits, _) = word.cut('/')
  number = digits.to_int() else fail Problem.unknown_corner
  index = if number < 0 { @corners.size + number } else { number - 1 }
  corner = @corners.get(index) else fail Problem.unknown_corner
  @is_used[index] = true
  corner
}
