// Faces with four corners: how they're cut, and which are refused.
import server/scenarios { CommandResult, run_command }
import ../main { View, on_machine, printed, refused, refused_as_doubled }
import ../reference { obj_text, point }
import ../samples { box, brick, chip, corner_lines, face_lines, part, prism, prism_faces, resin }
import ../space { Cube, Point }

const exported_cube = """
  # Exported cube
  mtllib cube.mtl
  o Cube
  v 4.000000 4.000000 -4.000000
  v 4.000000 -4.000000 -4.000000
  v 4.000000 4.000000 4.000000
  v 4.000000 -4.000000 4.000000
  v -4.000000 4.000000 -4.000000
  v -4.000000 -4.000000 -4.000000
  v -4.000000 4.000000 4.000000
  v -4.000000 -4.000000 4.000000
  vn 0.0000 1.0000 0.0000
  vt 0.625000 0.500000
  s 0
  usemtl Material
  f 1/1/1 5/1/1 7/1/1 3/1/1
  f 4/1/1 3/1/1 7/1/1 8/1/1
  f 8/1/1 7/1/1 5/1/1 6/1/1
  f 6/1/1 2/1/1 4/1/1 8/1/1
  f 2/1/1 1/1/1 3/1/1 4/1/1
  f 6/1/1 5/1/1 1/1/1 2/1/1
  """

test "an exported cube's faces have four corners" with scenarios {
  on_machine(() => {
    expect run_command("- --size 3", input: exported_cube) == printed("""
      size 3: # surface, o inside, . outside
      x -6 to 6, from left to right
      y -6 to 6, from bottom to top

      z -6 to -3
      ####
      ####
      ####
      ####

      z -3 to 0
      ####
      #oo#
      #oo#
      ####

      z 0 to 3
      ####
      #oo#
      #oo#
      ####

      z 3 to 6
      ####
      ####
      ####
      ####

      size  inside  surface  min volume  max volume
      3          8       56         216        1728
      """)
  })
}

const pyramid_base = "v 1 11 1\nv 13 11 1\nv 13 1 1\nv 1 1 1\nv 7 6 14\nf -5 -4 -3 -2\n"

test "a solid may mix faces of three and four corners" with scenarios {
  input = "{pyramid_base}f -2 -3 -1\nf -3 -4 -1\nf -4 -5 -1\nf -5 -2 -1\n"
  on_machine(() => {
    expect run_command("- --size 2 --refine 2 --show volume", input: input) == printed("""
      size  inside  surface  min volume  max volume
      2         14      132         112        1168
      1        268      684         268         952
      0.5     2996     2688       374.5       710.5
      """)
  })
}

// A line for each layer, and a word for each of its rows.
const pyramid_cubes = """
  ####### ####### ####### ####### ####### #######
  ####### ####### ##ooo## ##ooo## ####### #######
  ....... .#####. .#ooo#. .#ooo#. .#####. .......
  ....... .#####. .##o##. .##o##. .#####. .......
  ....... ..###.. ..###.. ..###.. ..###.. .......
  ....... ....... ..###.. ..###.. ....... .......
  ....... ....... ...#... ...#... ....... .......
  ....... ....... ...#... ...#... ....... .......
  """

test "a face that names a corner twice in a row is a triangle" with scenarios {
  input = "{pyramid_base}f -2 -3 -1 -1\nf -3 -3 -4 -1\nf -1 -4 -5 -1\nf -5 -2 -2 -1\n"
  var inside = "", surface = ""
  for z, layer in pyramid_cubes.lines() {
    for y, row in layer.words().list() {
      for x, symbol in row.bytes {
        if symbol == 'o' { inside.add("{2 * x},{2 * y},{2 * z},2,inside\n") }
        if symbol == '#' { surface.add("{2 * x},{2 * y},{2 * z},2,surface\n") }
      }
    }
  }

  on_machine(() => {
    expect run_command("- --size 4 --refine 1 --show cubes", input: input)
      == CommandResult { stdout: "x,y,z,size,kind\n{inside}{surface}" }
  })
}

test "parts may have faces with four corners" with scenarios {
  mixed = corner_lines(chip.corners())
    + face_lines(prism_faces[..3])
    + "f -7 -3 -2\nf -7 -2 -6\nf -8 -4 -3\nf -8 -3 -7\nf -5 -6 -2\nf -5 -2 -1\n"
  input = part("resin", resin.as_quads()) + part("chip", mixed)
  on_machine(() => {
    expect run_command("- --parts --size 4 --refine 1 --show volume", input: input) == printed("""
      part A: resin
      size  inside  surface  min volume  max volume
      4         84      908        5376       63488
      2       1728     3824       13824       44416

      part B: chip
      size  inside  surface  min volume  max volume
      4         16       92        1024        6912
      2        256      608        2048        6912

      all parts
      size  inside  surface  min volume  max volume
      4        100      908        6400       64512
      2       1984     3824       15872       46464
      """)
  })
}

// For each of a prism's faces, one of the eight ways to list it.
type Listing = Int where 0 <= it < 8

fn relisted_prism(corners: [Point], listings: [Listing; 6]) -> Text {
  var text = ""
  for at, face in prism_faces {
    listed = reference.listings(face.map(number => corners[8 + number]))[listings[at]]
    text.add("{corner_lines(listed)}f -4 -3 -2 -1\n")
  }

  text
}

test "a box is the same whether each side is one face or two triangles" (
  reach: [reference.Reach; 6],
  listings: [Listing; 6],
  view: View,
  has_parts: Bool,
) with scenarios {
  (low, high) = (point(-reach[0], -reach[1], -reach[2]), point(reach[3], reach[4], reach[5]))
  command = "- --size 1.5 --refine 1 --show {view.name}{if has_parts { " --parts" } else { "" }}"
  on_machine(() => {
    expected = run_command(command, input: brick(low, high).as_triangles())
    expect expected.exit_code == 0
    expect run_command(command, input: relisted_prism(brick(low, high).corners(), listings))
      == expected
  })
}

test "an arrowhead's notch stays outside" (listings: [Listing; 6]) with scenarios {
  outline = [(1, 1), (15, 9), (1, 17), (11, 9)]
  corners = [1, 3].flat_map(z => outline.map(((x, y)) => point(x, y, z)))

  // The ends are cut by hand, from the tip to the notch.
  by_hand =
    corner_lines(corners) + "f 2 4 1\nf 2 4 3\nf 6 8 5\nf 6 8 7\n" + face_lines(prism_faces[2..])
  on_machine(() => {
    outcome = run_command("- --size 2", input: relisted_prism(corners, listings))
    expect outcome.stdout.contains("\n....####\n")
    expect outcome == run_command("- --size 2", input: by_hand)
  })
}

test "a face that isn't flat is accepted" with scenarios {
  var corners = box(1, 10).corners()
  corners[6].z = 11
  on_machine(() => {
    expect run_command("- --size 4", input: prism(corners)) == printed("""
      size 4: # surface, o inside, . outside
      x 0 to 12, from left to right
      y 0 to 12, from bottom to top

      z 0 to 4
      ###
      ###
      ###

      z 4 to 8
      ###
      #o#
      ###

      z 8 to 12
      ###
      ###
      ###

      size  inside  surface  min volume  max volume
      4          1       26          64        1728
      """)
  })
}

// How far each of a box's corners is moved, which bends its faces.
type Nudges = [reference.Corner; 8]

fn bent_box(nudges: Nudges) -> List<Point> {
  var corners = box(0, 10).corners()
  for at, nudge in nudges {
    Point { x, y, z } = corners[at]
    corners[at] = point(x + nudge.x, y + nudge.y, z + nudge.z)
  }

  corners
}

test "a solid with bent faces is refused if it's doubled, however each copy is listed" (
  nudges: Nudges,
  front: [Listing; 6],
  back: [Listing; 6],
) with scenarios {
  corners = bent_box(nudges)
  first = reference.listings(corners[..4])[front[0]][0]
  on_machine(() => {
    expect run_command("- --size 4", input: relisted_prism(corners, front)).exit_code == 0
    input = relisted_prism(corners, front) + relisted_prism(corners, back)
    expect run_command("- --size 4", input: input) == refused_as_doubled(first)
  })
}

test "solids that share a bent face have no gap between them" (listings: [Listing; 6])
    with scenarios {
  var lower = brick(point(0, 0, 0), point(12, 12, 6)).corners()
  lower[6].z = 14
  upper = lower[4..] + brick(point(0, 0, 0), point(12, 12, 20)).corners()[4..]
  input = prism(lower) + relisted_prism(upper, listings)
  on_machine(() => {
    together = run_command("- --size 1", input: input).stdout
    whole = run_command("- --size 1", input: prism(lower[..4] + upper[4..])).stdout
    expect whole.has('#') and together.count(".") == whole.count(".")
  })
}

test "a bow tie that's bent is still cut, and so is an arrowhead" with scenarios {
  bent = "v 0 40 2\nv 40 0 1\nv 40 40 1\nv 0 0 1\nv 0 0 9\nv 40 40 9\nv 40 0 9\nv 0 40 10\n"
  arrowhead =
    "v 70 10 1\nv 50 20 1\nv 90 10 1\nv 50 0 1\nv 50 0 9\nv 90 10 9\nv 50 20 9\nv 70 10 9\n"
  faces = "f -8 -7 -6 -5\nf -4 -3 -2 -1\nf -5 -6 -3 -4\n"
    + "f -6 -7 -2 -3\nf -7 -8 -1 -2\nf -8 -5 -4 -1\n"
  on_machine(() => {
    expect run_command("- --size 2 --show volume", input: "{bent}{faces}{arrowhead}{faces}")
      == printed("""
        size  inside  surface  min volume  max volume
        2        372     1852        2976       17792
        """)
  })
}

test "a prism with a bow tie at each end is refused" with scenarios {
  outline = [(0, 0), (40, 40), (40, 0), (0, 40)]
  input = prism([1, 9].flat_map(z => outline.map(((x, y)) => point(x, y, z))))
  options = each("", " --parts")
  on_machine(() => {
    expect run_command("- --size 2 --show volume{options}", input: input)
      == refused(1, "line 9: a face's edges cross")
  })
}

test "a missing side, a fifth corner and an unlisted one are refused" with scenarios {
  corners = corner_lines(box(0, 4).corners())
  five_sides = face_lines(prism_faces[..5])
  on_machine(() => {
    expect run_command("- --size 1", input: corners + five_sides) == refused(
      1,
      "the model isn't closed: there's a gap at (4, 0, 0), on the line through (4, 0, 4)",
    )
    expect run_command("- --size 1", input: "{corners}f 1 2 3 4 5\n")
      == refused(1, "line 9: a face needs three or four corners")
    expect run_command("- --size 1", input: "{corners}f 1 2 3 9\n")
      == refused(1, "line 9: a face names a corner that isn't listed above it")
  })
}
