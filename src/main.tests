// These tests run the real main on a simulated machine.
import server/scenarios { CommandResult, run_command, write_file }
import ./reference { SmallSide, SoundTetrahedra, point }
import ./space { Cube, Point, Triangle }

fn with_models(scene: fn()) {
  scenarios.run(main, autostart: false, () => {
    write_file("box.obj", reference.obj_text(reference.box(0, 8)))
    write_file("open.obj", reference.obj_text(reference.box(0, 8)[1..]))
    write_file("huge.obj", reference.obj_text(reference.octahedron(1_000_000_000_000)))
    scene()
  })
}

fn printed(lines: Str) -> CommandResult { CommandResult { stdout: "{lines}\n" } }

fn refused(exit_code: u8, message: Str) -> CommandResult {
  CommandResult { exit_code, stderr: "voxels: {message}\n" }
}

test "the volume bounds are printed exactly" with scenarios {
  with_models(() => {
    expect run_command("box.obj --size 1.5 --show volume") == printed("""
      size  inside  surface  min volume  max volume
      1.5       64      279         216    1157.625
      """)
  })
}

test "each refinement adds a line of bounds, even past whole-number sizes" with scenarios {
  with_models(() => {
    expect run_command("box.obj --size 2 --refine 2 --show volume") == printed("""
      size  inside  surface  min volume  max volume
      2          8      208          64        1728
      1        216      784         216        1000
      0.5     2744     3088         343         729
      """)
  })
}

const wedge = """
  v 1 1 1
  v 10 1 1
  v 1 6 1
  v 1 1 3
  f 1 3 2
  f 1 2 4
  f 1 4 3
  f 2 3 4
  """

test "layers go upward, with x to the right and y toward the top" with scenarios {
  with_models(() => {
    expect run_command("- --size 2", input: wedge) == printed("""
      size 2: # surface, o inside, . outside
      x 0 to 12, from left to right
      y 0 to 8, from bottom to top

      z 0 to 2
      #.....
      ###...
      #####.
      ######

      z 2 to 4
      ......
      ......
      ##....
      ###...

      size  inside  surface  min volume  max volume
      2          0       20           0         160
      """)
  })
}

test "refined layers are those of the smallest cubes" with scenarios {
  with_models(() => {
    refined = run_command("- --size 3 --refine 2", input: wedge).stdout
    direct = run_command("- --size 0.75", input: wedge).stdout
    expect refined.starts_with("size 0.75: ")
    expect refined.cut_text("\nsize  ").0 == direct.cut_text("\nsize  ").0
  })
}

// The box fixes the grid's extent, and makes hollows of the tetrahedra.
test "the layers match the reference, cube for cube" (tetrahedra: SoundTetrahedra, side: SmallSide)
    with scenarios {
  triangles = reference.triangles_of(tetrahedra) + reference.box(-4 * side, 4 * side)
  var expected = ""
  for z in -5..5 {
    expected.add("z {z * side} to {(z + 1) * side}\n")
    for y in reverse -5..5 {
      for x in -5..5 {
        expected.add(match reference.kind(triangles, Cube { x, y, z }, side) {
          :outside => "."
          :inside => "o"
          :surface => "#"
        })
      }

      expected.add("\n")
    }

    expected.add("\n")
  }

  with_models(() => {
    outcome = run_command("- --size {side}", input: reference.obj_text(triangles))
    expect outcome.exit_code == 0 and outcome.stdout.contains("top\n\n{expected}size ")
  })
}

// In quarters of a unit, the cubes of size 1.5 and 0.75 have sides of 6 and 3.
fn quarters(text: Str) -> Int {
  number = 4.0 * (text.to_float() else panic("that's a number"))
  expect number == number.floor()
  number.to_int() else panic("that's a small number")
}

test "the table, the layers and the list agree at a fractional size" (tetrahedra: SoundTetrahedra)
    with scenarios {
  input = reference.obj_text(reference.triangles_of(tetrahedra) + reference.box(-5, 5))
  with_models(() => {
    layers = run_command("- --size 1.5 --refine 1", input: input).stdout
    drawn = layers.lines().filter(line => not line.has(' ')).join("")
    (inside, surface) = (drawn.count("o"), drawn.count("#"))
    bounds = [inside, inside + surface].map(count => F64(count) * 0.75 * 0.75 * 0.75)
    last_line = layers.lines().last() else panic("there's a table")
    expect last_line.words().list().join(" ") == "0.75 {inside} {surface} {bounds[0]} {bounds[1]}"

    list = run_command("- --size 1.5 --refine 1 --show cubes", input: input).stdout
    var volumes = Map.of_pairs([("inside", 0), ("surface", 0)])
    for line in list.lines()[1..] {
      [x, y, z, size, kind] = line.split(',').list() else panic("a line has five cells")
      expect [x, y, z].all(start => quarters(start) % quarters(size) == 0)
      volumes[kind] += quarters(size).pow(3)
    }

    expect volumes.values() == [27 * inside, 27 * surface]
  })
}

test "the list of cubes gives each one's lowest corner" with scenarios {
  with_models(() => {
    input = reference.obj_text(reference.box(-2, -1))
    expect run_command("- --size 2.5 --show cubes", input: input)
      == printed("x,y,z,size,kind\n-2.5,-2.5,-2.5,2.5,surface")
  })
}

test "a part whose lines end in a lone carriage return is read" with scenarios {
  first = reference.obj_text(reference.box(1, 2))
  second = reference.obj_text(reference.box(4, 5)).replace("\n", "\r")
  with_models(() => {
    expect run_command("- --size 3 --show volume", input: first + second) == printed("""
      size  inside  surface  min volume  max volume
      3          0        2           0          54
      """)
  })
}

table LineEnding | text: Str {
  lf             | "\n"
  cr_lf          | "\r\n"
  cr             | "\r"
}

// What an exporter may write after a statement.
data Layout { has_comment: Bool, has_group: Bool, ending: LineEnding }
type Layouts = List<Layout> where 1 <= it.size <= 8

fn laid_out(statements: [Str], layouts: Layouts) -> Text {
  var text = ""
  for at, statement in statements {
    layout = layouts[at % layouts.size]
    text.add(statement)
    if layout.has_comment { text.add(" # f 1 2 3") }
    if layout.has_group { text.add("{layout.ending.text}g part") }
    text.add(layout.ending.text)
  }

  text
}

test "no layout hides a statement, or shifts a line's number" (
  tetrahedra: SoundTetrahedra,
  layouts: Layouts,
) with scenarios {
  plain = reference.obj_text(reference.triangles_of(tetrahedra))
  text = laid_out(plain.lines(), layouts)
  line_count = text.count("\n") + text.count("\r") - text.count("\r\n")
  with_models(() => {
    expected = run_command("- --size 2", input: plain)
    expect expected.exit_code == 0
    expect run_command("- --size 2", input: text) == expected
    expect run_command("- --size 2", input: "{text}f 1 2")
      == refused(1, "line {line_count + 1}: a face needs exactly three corners")
  })
}

test "a bad model is refused with exit code 1" with scenarios {
  with_models(() => {
    expect run_command("open.obj --size 0.5") == refused(
      1,
      "the model isn't closed: there's a gap at (0, 8, 8), on the line through (0, 0, 0)",
    )
    expect run_command("- --size 1", input: "v 0 0 0\r\nv 1 2.5 3\r\n")
      == refused(1, "line 2: a corner needs three whole numbers")
    expect run_command("- --size 1", input: "") == refused(1, "the model has no triangles")
  })
}

fn refused_as_doubled(at: Point) -> CommandResult {
  refused(1, "the model has a piece whose faces are all listed twice, at ({at.x}, {at.y}, {at.z})")
}

const diamond = """
  v 7 0 0
  v -7 0 0
  v 0 7 0
  v 0 -7 0
  v 0 0 7
  v 0 0 -7
  f 1 3 5
  f 3 2 5
  f 2 4 5
  f 4 1 5
  f 3 1 6
  f 2 3 6
  f 4 2 6
  f 1 4 6
  """

test "a file that's joined to itself is refused, in every view" with scenarios {
  view = each(View.all)
  with_models(() => {
    write_file("joined.obj", "{diamond}\n{diamond}\n")
    expect run_command("joined.obj --size 2 --refine 4 --show {view.name}")
      == refused_as_doubled(point(7, 0, 0))
  })
}

fn two_sided(triangles: [Triangle]) -> List<Triangle> {
  triangles.flat_map(front => [front, Triangle { a: front.c, b: front.b, c: front.a }])
}

test "a two-sided export with a hole is refused" with scenarios {
  input = reference.obj_text(two_sided(reference.octahedron(7)[..7]))
  with_models(() => {
    expect run_command("- --size 2", input: input) == refused_as_doubled(point(-7, 0, 0))
  })
}

// It touches none of the boxes that it's tested with.
fn distant_tetrahedron() -> List<Triangle> {
  corners = [point(20, 1, 8), point(20, 1, 2), point(20, 7, 2), point(26, 1, 2)]
  List.filled_by(4, at => reference.face_opposite(corners, at))
}

test "a doubled piece beside a sound one is refused, in the file's own units" with scenarios {
  input = reference.obj_text(reference.box(1, 9) + two_sided(distant_tetrahedron()))
  with_models(() => {
    expect run_command("- --size 0.5 --show cubes", input: input)
      == refused_as_doubled(point(20, 1, 2))
  })
}

fn run_volume(triangles: [Triangle], refinements: Int = 0) -> CommandResult {
  input = reference.obj_text(triangles)
  run_command("- --size 2 --refine {refinements} --show volume", input: input)
}

test "a triangle with no area links no pieces" with scenarios {
  var triangles = reference.box(1, 9)
  triangles.push(Triangle { a: point(9, 9, 9), b: point(9, 9, 9), c: point(26, 1, 2) })
  for _ in 0..4 { triangles.append(distant_tetrahedron()) }
  with_models(() => {
    expect run_volume(triangles) == refused_as_doubled(point(20, 1, 2))
  })
}

test "a triangle with no area may be listed twice" with scenarios {
  flat = Triangle { a: point(21, 1, 1), b: point(23, 1, 1), c: point(25, 1, 1) }
  with_models(() => {
    expect run_volume(reference.box(1, 9) + [flat, flat]) == printed("""
      size  inside  surface  min volume  max volume
      2         27      101         216        1024
      """)
  })
}

test "a gap is reported ahead of a doubled piece" with scenarios {
  with_models(() => {
    expect run_volume(two_sided(distant_tetrahedron()) + reference.box(1, 9)[1..]) == refused(
      1,
      "the model isn't closed: there's a gap at (1, 9, 9), on the line through (1, 1, 1)",
    )
  })
}

test "a doubled piece is reported ahead of a size that's too fine for its corners" with scenarios {
  input = reference.obj_text(two_sided(reference.octahedron(1_000_000_000_000)))
  with_models(() => {
    expect run_command("- --size 400000000000.5", input: input)
      == refused_as_doubled(point(-1_000_000_000_000, 0, 0))
  })
}

test "solids may share a face" with scenarios {
  box = reference.box(1, 9)
  neighbor = box.map(triangle => {
    corners = [triangle.a, triangle.b, triangle.c].map(at => point(at.x + 8, at.y, at.z))
    Triangle { a: corners[0], b: corners[1], c: corners[2] }
  })

  with_models(() => {
    expect run_volume(box + neighbor, refinements: 1) == printed("""
      size  inside  surface  min volume  max volume
      2         54      171         432        1800
      1        432     1368         432        1800
      """)
  })
}

test "a solid may be listed three times" with scenarios {
  solid = reference.octahedron(7)
  with_models(() => {
    expect run_volume(solid + solid + solid, refinements: 1) == printed("""
      size  inside  surface  min volume  max volume
      2          8      152          64        1280
      1        160      800         160         960
      """)
  })
}

test "a bad command line or a missing file is refused with exit code 2" with scenarios {
  with_models(() => {
    expect run_command("none.obj --size 1") == refused(2, "\"none.obj\": no such file or folder")
    expect run_command("huge.obj --size 400000000000.5") == refused(2, "{scale.TooFine {}}")
    expect run_command("box.obj --size 1 --refine 1000000") == refused(2, "{scale.TooFine {}}")
    for arguments in ["box.obj", "box.obj --size 0", "box.obj --size big"] {
      outcome = run_command(arguments)
      expect outcome.exit_code == 2 and outcome.stdout == "" and outcome.stderr.contains("--size")
    }
  })
}
