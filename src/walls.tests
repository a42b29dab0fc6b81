import ./reference { Shapes, point }
import ./rows { Rows }
import ./space { Cube, Triangle }

// The row just above the x axis, in cubes of side 1.
fn row_through(parts: [List<Triangle>]) -> Walls {
  var walls = Walls()
  for part, triangles in parts {
    if Rows(triangles, 1).touched.get((0, 0)) is some(row) { walls.add(u32(part), row) }
  }

  walls
}

fn bar(low: Int, high: Int) -> List<Triangle> {
  reference.brick(point(low, -2, -2), point(high, 2, 2))
}

// Writes each cube's parts by number, after a # if it's surface.
fn described(parts: [List<Triangle>]) -> Text {
  var words = List<Text>()
  for stretch in row_through(parts).stretches() {
    numbers = stretch.fill.parts.map(part => "{part}").join("")
    word = if stretch.fill.kind == :inside {
      numbers
    } else {
      "{Char(stretch.fill.kind.symbol)}{numbers}"
    }

    for _ in stretch.start..stretch.end { words.push(word) }
  }

  words.join(" ")
}

expect described([]) == ""
expect described([bar(0, 3), bar(6, 7)]) == "#0 #0 0 #0 #0 . #1 #1 #1"

test "a later part's surface is shared with the part that it's set in" {
  expect described([bar(0, 9), bar(3, 6)]) == "#0 #0 0 #01 #01 1 #01 #01 0 #0 #0"
}

test "a face that's buried in a later part is no longer surface" {
  expect described([bar(3, 6), bar(0, 9)]) == "#1 #1 1 1 1 1 1 1 1 #1 #1"
}

test "a hollow doesn't erase what's in it" {
  shell = bar(-3, 12) + reference.brick(point(0, -1, -1), point(9, 3, 3))
  expect described([bar(3, 6), shell]) == "#1 #1 1 #1 #1 . #0 #0 0 #0 #0 . #1 #1 1 #1 #1"
}

test "a row matches the reference, cube for cube" (shapes: Shapes) {
  parts = shapes.map(shape => shape.triangles())
  stretches = row_through(parts).stretches()
  for x in -6..6 {
    fills = stretches.filter(stretch => stretch.start <= x < stretch.end).map(found => found.fill)
    fill = fills.first() else Fill {}
    expect fills.size <= 1
    expect (fill.kind, fill.parts) == reference.kind_and_parts(parts, Cube { x, y: 0, z: 0 }, 1)
  }
}
