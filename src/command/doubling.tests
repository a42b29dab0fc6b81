// Which models are refused for a doubled piece, and which only look doubled.
import server/scenarios { CommandResult, run_command, write_file }
import ../main { View, on_machine, printed, refused, refused_as_doubled }
import ../reference { obj_text, point }
import ../samples { diamond, distant_tetrahedron, two_sided }
import ../space { Triangle }

fn run_volume(triangles: [Triangle], refinements: Int = 0) -> CommandResult {
  input = obj_text(triangles)
  run_command("- --size 2 --refine {refinements} --show volume", input: input)
}

test "a file that's joined to itself is refused, in every view" with scenarios {
  view = each(View.all)
  on_machine(() => {
    write_file("joined.obj", "{diamond}\n{diamond}\n")
    expect run_command("joined.obj --size 2 --refine 4 --show {view.name}")
      == refused_as_doubled(point(7, 0, 0))
  })
}

test "a two-sided export with a hole is refused" with scenarios {
  input = obj_text(two_sided(reference.octahedron(7)[..7]))
  on_machine(() => {
    expect run_command("- --size 2", input: input) == refused_as_doubled(point(-7, 0, 0))
  })
}

test "a doubled piece beside a sound one is refused, in the file's own units" with scenarios {
  input = obj_text(reference.box(1, 9) + two_sided(distant_tetrahedron()))
  on_machine(() => {
    expect run_command("- --size 0.5 --show cubes", input: input)
      == refused_as_doubled(point(20, 1, 2))
  })
}

test "a triangle with no area links no pieces" with scenarios {
  var triangles = reference.box(1, 9)
  triangles.push(Triangle { a: point(9, 9, 9), b: point(9, 9, 9), c: point(26, 1, 2) })
  for _ in 0..4 { triangles.append(distant_tetrahedron()) }
  on_machine(() => {
    expect run_volume(triangles) == refused_as_doubled(point(20, 1, 2))
  })
}

test "a gap is reported ahead of a doubled piece" with scenarios {
  on_machine(() => {
    expect run_volume(two_sided(distant_tetrahedron()) + reference.box(1, 9)[1..]) == refused(
      1,
      "the model isn't closed: there's a gap at (1, 9, 9), on the line through (1, 1, 1)",
    )
  })
}

test "a doubled piece is reported ahead of a size that's too fine for its corners" with scenarios {
  input = obj_text(two_sided(reference.octahedron(1_000_000_000_000)))
  on_machine(() => {
    expect run_command("- --size 400000000000.5", input: input)
      == refused_as_doubled(point(-1_000_000_000_000, 0, 0))
  })
}

test "a triangle with no area may be listed twice" with scenarios {
  no_area = Triangle { a: point(21, 1, 1), b: point(23, 1, 1), c: point(25, 1, 1) }
  on_machine(() => {
    expect run_volume(reference.box(1, 9) + [no_area, no_area]) == printed("""
      size  inside  surface  min volume  max volume
      2         27      101         216        1024
      """)
  })
}

test "solids may share a face" with scenarios {
  solid = reference.box(1, 9)
  neighbor = reference.shifted(solid, [8, 0, 0])
  on_machine(() => {
    expect run_volume(solid + neighbor, refinements: 1) == printed("""
      size  inside  surface  min volume  max volume
      2         54      171         432        1800
      1        432     1368         432        1800
      """)
  })
}

test "a solid may be listed three times" with scenarios {
  solid = reference.octahedron(7)
  on_machine(() => {
    expect run_volume(solid + solid + solid, refinements: 1) == printed("""
      size  inside  surface  min volume  max volume
      2          8      152          64        1280
      1        160      800         160         960
      """)
  })
}
