import ./reference { Tetrahedra, point }

fn assembly_of(parts: [(Str, List<Triangle>)]) -> Assembly {
  Assembly(Map.of(parts, ((name, triangles)) => (copy name.bytes, triangles)))
}

fn refusal(parts: [(Str, List<Triangle>)]) -> Text? {
  _ = assembly_of(parts) catch e { return "{e}" }
  none
}

expect refusal([]) == "the model has no triangles"

test "different parts may be exact copies" {
  box = reference.box(0, 8)
  expect assembly_of([("one", box), ("other", box)]).parts.map(part => part.model.triangles)
    == [box, box]
}

test "one part doesn't close another" {
  box = reference.box(0, 8)
  expect refusal([("tray", copy box[1..]), ("lid", [box[0]])])
    == "part tray: the model isn't closed: there's a gap at (0, 8, 8), on the line through (0, 0, 0)"
}

test "an earlier part's doubled piece is reported ahead of a later one's gap" {
  box = reference.box(0, 8)
  expect assembly_of([("sound", box), ("peg", box + box), ("lid", [box[0]])]) fails BadPart {
    name: ['p', 'e', 'g'],
    reason: :doubled(point(0, 0, 0)),
  }
}

data Drawn { tetrahedra: Tetrahedra, has_hole: Bool }
type DrawnParts = List<Drawn> where 1 <= it.size <= 4

test "the first bad part gets the message that it would get alone" (drawn: DrawnParts) {
  names = List.filled_by(drawn.size, at => "no. {at}")
  var parts = List<(Str, List<Triangle>)>(), messages = List<Text>()
  for at, part in drawn {
    triangles = copy reference.triangles_of(part.tetrahedra)[Int(part.has_hole)..]
    parts.push((names[at], triangles))
    _ = Model(triangles) catch reason { messages.push("part no. {at}: {reason}") }
  }

  expect refusal(parts) == messages.first()
}
