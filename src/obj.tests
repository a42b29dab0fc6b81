import ./reference { point }

fn parse(text: [u8]) -> List<Triangle> {
  var parser = Parser()
  for line in text.split('\n') { parser.add_lines(line) }
  parser.triangles
}

const exported = """
  # A comment
  mtllib part.mtl
  o Part
  v 1.000000 -0.000000 -3.000000
  v\t4 +5 6 0.5 0.5 0.5

  v 7 8 9 # the last corner
  vt 0.25 0.5
  vn 0.0 0.7071 0.7071
  usemtl Steel
  s off
  f 1/1/1 2//1 -1/1
  """

expect parse(exported) == [Triangle { a: point(1, 0, -3), b: point(4, 5, 6), c: point(7, 8, 9) }]

test "any triangles read back as they were written" (triangles: List<Triangle>) {
  expect parse(reference.obj_text(triangles)) == triangles
}

test "a bad line is refused with its number" {
  cases: List<(Text, Problem)> = [
    ("v 1 2", :bad_corner),
    ("v 1 2 3.5", :bad_corner),
    ("v 1 2 1.0e3", :bad_corner),
    ("v 1 2 -", :bad_corner),
    ("v 1 2 1000000000001", :distant_corner),
    ("v -99999999999999999999 2 3", :distant_corner),
    ("f 1 1", :not_triangle),
    ("f 1 1 1 1", :not_triangle),
    ("f 1 1 0", :unknown_corner),
    ("f 1 1 2", :unknown_corner),
    ("f 1 1 -2", :unknown_corner),
    ("f 1 1 -9223372036854775808", :unknown_corner),
    ("f 1 1 x", :unknown_corner),
    ("surf 0 1 0 1 1", :unknown_keyword),
  ]

  (line, problem) = cases[each(0..cases.size)]
  expect parse("v 0 0 0\n\n{line}\n") fails BadLine { number: 3, problem }
}

test "a damaged file is read or refused, and never causes a panic" (position: u16, byte: u8) {
  var text = copy exported.bytes
  text[Int(position) % text.size] = byte
  _ = parse(text) catch BadLine(_) { return }
}
