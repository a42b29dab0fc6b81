import ./reference { point }

fn parse(text: [u8]) -> List<Triangle> {
  var parser = Parser()
  for line in text.split('\n') { parser.add_lines(line) }
  all_triangles(parser.into_faces())
}

const exported = """
  # A comment
  mtllib part.mtl
  o Part
  v 1.000000 -0.000000 -3.000000
  v\t4 +5 6 0.5 0.5 0.5

  v 7 8 9 # the last corner
  vt 0.25 0.5
  vn 0.0 0.7071 0.7071
  usemtl Steel
  s off
  f 1/1/1 2//1 -1/1
  """

expect parse(exported) == [Triangle { a: point(1, 0, -3), b: point(4, 5, 6), c: point(7, 8, 9) }]

test "any triangles read back as they were written" (triangles: List<Triangle>) {
  expect parse(reference.obj_text(triangles)) == triangles
}

test "a face's four corners are written as a triangle's are" {
  (a, b, c, d) = (point(0, 0, 0), point(2, 0, 0), point(2, 3, 0), point(0, 3, 0))
  face = each("f 1 2 3 4", "f -4 -3 -2 -1", "f 1/7 -3//2 3/1/1 -1/2/3 # 5")
  expect parse("v 0 0 0\nv 2 0 0\nv 2 3 0\nv 0 3 0\n{face}")
    == [Triangle { a, b, c }, Triangle { a, b: c, c: d }]
}

test "a bad line is refused with its number" {
  cases: List<(Text, Problem)> = [
    ("v 1 2", :bad_corner),
    ("v 1 2 3.5", :bad_corner),
    ("v 1 2 1.0e3", :bad_corner),
    ("v 1 2 -", :bad_corner),
    ("v 1 2 1000000000001", :distant_corner),
    ("v -99999999999999999999 2 3", :distant_corner),
    ("f", :corner_count),
    ("f 1 1", :corner_count),
    ("f 1 1 1 1 1", :corner_count),
    ("f 1 2 3 4 5", :corner_count),
    ("f 2 1 1 1", :unknown_corner),
    ("f 1 1 1 2", :unknown_corner),
    ("f 1 1 0", :unknown_corner),
    ("f 1 1 2", :unknown_corner),
    ("f 1 1 -2", :unknown_corner),
    ("f 1 1 -9223372036854775808", :unknown_corner),
    ("f 1 1 x", :unknown_corner),
    ("surf 0 1 0 1 1", :unknown_keyword),
  ]

  (line, problem) = cases[each(0..cases.size)]
  expect parse("v 0 0 0\n\n{line}\n") fails BadLine { number: 3, problem }
}

test "a face's unlisted corner is reported ahead of its crossed edges" {
  corners = "v 0 0 0\nv 4 4 0\nv 4 0 0\nv 0 4 0\n"
  expect parse("{corners}f 1 2 3 4") fails BadLine { number: 5, problem: :crossed_edges }
  expect parse("{corners}f 1 2 3 5") fails BadLine { number: 5, problem: :unknown_corner }
}

test "a damaged file is read or refused, and never causes a panic" (position: u16, byte: u8) {
  var text = copy exported.bytes
  text[Int(position) % text.size] = byte
  _ = parse(text) catch BadLine(_) { return }
}

// Returns each part's name, and the x of each of its faces' first corners.
fn parts_in(statements: [u8]) -> List<(Name, List<Int>)> {
  var parser = Parser(reads_names: true)
  for x in 1..=9 { parser.add_lines("v {x} 0 0") }
  for line in statements.split('\n') { parser.add_lines(line) }
  parser.into_faces().map((name, faces) => (name, faces.map(face => Int(face.a.x))))
}

fn named(name: [u8], xs: List<Int>) -> (Name, List<Int>) { (copy name, xs) }

test "a name is the line's other words, and its case matters" {
  expect parts_in("o  heat \t sink # copper\nf 1 1 1\no Heat sink\nf 2 1 1\no heat sink #\nf 3 1 1")
    == [named("heat sink", [1, 3]), named("Heat sink", [2])]
}

test "a # that's joined to a name is part of it, but one that's joined to the o is a comment" {
  expect parts_in("o sink#\nf 1 1 1\no sink #copper\nf 2 1 1\no#lid 2\nf 3 1 1")
    == [named("sink#", [1]), named("sink #copper", [2]), named("unnamed", [3])]
}

test "faces with no name are in one part" {
  expect parts_in("f 1 1 1\no lid\nf 2 1 1\no # none\nf 3 1 1\no unnamed\nf 4 1 1\ng lid\nf 5 1 1")
    == [named("unnamed", [1, 3, 4, 5]), named("lid", [2])]
}

test "parts are ordered by their first faces, and a name with none makes no part" {
  expect parts_in("o late\no empty\no early\nf 1 1 1\no late\nf 2 1 1\no early\nf -1 1 1\no last")
    == [named("early", [1, 9]), named("late", [2])]
  expect parts_in("o empty").is_empty()
}

test "names that aren't UTF-8 stay apart" {
  (one, other): (Name, Name) = (['b', 0xe4], ['b', 0xf6])
  expect parts_in(concat(["o ", one, "\nf 1 1 1\no ", other, "\nf 2 1 1"]))
    == [named(one, [1]), named(other, [2])]
}

// Few bytes are drawn, so that names are often alike, and a # comes anywhere in a word.
type Letter = u8 where it is 'a' | 'o' | '#' | '2' | 0xe4
type Word = List<Letter> where 1 <= it.size <= 3 and it != ['#']
data Heading { words: List<Word>, comment: List<Word>? } where words.size <= 3
type Headings = List<Heading> where it.size <= 6

fn joined(words: [Word], gap: Str) -> List<u8> {
  words.map(word => word.map(letter => u8(letter))).join(gap)
}

test "any names read back whole, so faces share a part only if their names are the same" (
  headings: Headings,
) {
  var text = List<u8>(), expected = Map<Name, List<Int>>()
  for at, heading in headings {
    text.append(concat([" o\t", joined(heading.words, " \t")]))
    if heading.comment is some(words) { text.append(concat(["\t# ", joined(words, " ")])) }
    text.extend("\nf {at + 1} 1 1#o x\n")
    name = if heading.words.is_empty() { copy "unnamed".bytes } else { joined(heading.words, " ") }
    expected.get_or_insert(name, []).push(at + 1)
  }

  expect parts_in(text) == expected.map((name, xs) => named(name, xs))
}

test "a name is refused just if it has a control character, wherever that is" {
  byte = u8(each(0..256))
  if byte is '\n' | '\r' { return }
  (before, after) = each(("", "id"), ("l", "d"), ("li", ""), ("my lid ", "2"))
  line = concat(["o ", before, [byte], after])
  if byte is 0..=8 | 11 | 14..=31 | 127 {
    expect parts_in(line) fails BadLine { number: 10, problem: :control_in_name }
  } else {
    expect parts_in(concat([line, "\nf 1 1 1"])).size == 1
  }

  // It's harmless in a comment, or where names are ignored.
  expect parts_in(concat(["o lid # ", [byte], "\nf 1 1 1"])) == [named("lid", [1])]
  expect parse(line).is_empty()
}
