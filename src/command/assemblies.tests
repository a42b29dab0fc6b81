// What `--parts` prints, and how it refuses a bad part.
import server/scenarios { CommandResult, run_command, write_file }
import ../main { View, on_machine, printed, refused, warned }
import ../reference { obj_text, point }
import ../samples { brick, chip, diamond, distant_tetrahedron, part, resin, two_sided }
import ../scale

test "a chip that's set in resin has its own table" with scenarios {
  on_machine(() => {
    write_file(
      "potted.obj",
      part("resin", resin.as_triangles()) + part("chip", chip.as_triangles()),
    )
    expect run_command("potted.obj --parts --size 4 --refine 2 --show volume") == printed("""
      part A: resin
      size  inside  surface  min volume  max volume
      4         84      908        5376       63488
      2       1728     3824       13824       44416
      1      20184    16032       20184       36216

      part B: chip
      size  inside  surface  min volume  max volume
      4         16       92        1024        6912
      2        256      608        2048        6912
      1       2592     3216        2592        5808

      all parts
      size  inside  surface  min volume  max volume
      4        100      908        6400       64512
      2       1984     3824       15872       46464
      1      22776    16032       22776       38808
      """)
  })
}

test "without --parts, names are ignored and the chip is a void" with scenarios {
  on_machine(() => {
    named = run_command(
      "- --size 4",
      input: part("resin", resin.as_triangles()) + part("chip", chip.as_triangles()),
    )
    expect named.exit_code == 0
    expect named == run_command("- --size 4", input: resin.as_triangles() + chip.as_triangles())
  })
}

test "the layers show an inside cube by its part's letter" with scenarios {
  input = part("pin", brick(point(5, 5, 3), point(21, 11, 7)).as_triangles())
    + part("wall", brick(point(1, 1, 1), point(13, 15, 9)).as_triangles())
  on_machine(() => {
    expect run_command("- --parts --size 2", input: input) == printed("""
      size 2: # surface, letters inside, . outside
      x 0 to 22, from left to right
      y 0 to 16, from bottom to top

      z 0 to 2
      #######....
      #######....
      #######....
      #######....
      #######....
      #######....
      #######....
      #######....

      z 2 to 4
      #######....
      #BBBBB#....
      #BBBBB#####
      #BBBBB#####
      #BBBBB#####
      #BBBBB#####
      #BBBBB#....
      #######....

      z 4 to 6
      #######....
      #BBBBB#....
      #BBBBB#####
      #BBBBB#AAA#
      #BBBBB#AAA#
      #BBBBB#####
      #BBBBB#....
      #######....

      z 6 to 8
      #######....
      #BBBBB#....
      #BBBBB#####
      #BBBBB#####
      #BBBBB#####
      #BBBBB#####
      #BBBBB#....
      #######....

      z 8 to 10
      #######....
      #######....
      #######....
      #######....
      #######....
      #######....
      #######....
      #######....

      part A: pin
      size  inside  surface  min volume  max volume
      2          6       54          48         480

      part B: wall
      size  inside  surface  min volume  max volume
      2         90      190         720        2240

      all parts
      size  inside  surface  min volume  max volume
      2         96      232         768        2624
      """)
  })
}

test "the list has a line for each part that a cube belongs to" with scenarios {
  input = part(`bolt, 2" long`, brick(point(1, 1, 1), point(9, 5, 5)).as_triangles())
    + part("nut", brick(point(5, 1, 1), point(11, 5, 5)).as_triangles())
  bolt = `"bolt, 2"" long"`
  var expected =
    "x,y,z,size,kind,part\n2,2,2,2,inside,{bolt}\n6,2,2,2,inside,nut\n8,2,2,2,inside,nut\n"
  for z in [0, 2, 4] {
    for y in [0, 2, 4] {
      for x in [0, 2, 4, 6, 8, 10] {
        if (y, z) == (2, 2) and x is 2 | 6 | 8 { continue }
        if x <= 8 { expected.add("{x},{y},{z},2,surface,{bolt}\n") }
        if x >= 4 { expected.add("{x},{y},{z},2,surface,nut\n") }
      }
    }
  }

  on_machine(() => {
    expect run_command("- --parts --size 4 --refine 1 --show cubes", input: input)
      == CommandResult { stdout: expected }
  })
}

test "a part that's buried, or copied by a later one, still has a table" with scenarios {
  input = part("chip", chip.as_triangles())
    + part("resin", resin.as_triangles())
    + part("Resin", resin.as_triangles())
  on_machine(() => {
    tables = printed("""
      part A: chip
      size  inside  surface  min volume  max volume
      5          0       72           0        9000
      2.5        0        0           0           0

      part B: resin
      size  inside  surface  min volume  max volume
      5          0      528           0       66000
      2.5        0     2064           0       32250

      part C: Resin
      size  inside  surface  min volume  max volume
      5         72      528        9000       75000
      2.5     1176     2064       18375       50625

      all parts
      size  inside  surface  min volume  max volume
      5         72      528        9000       75000
      2.5     1176     2064       18375       50625
      """)
    expect run_command("- --parts --size 5 --refine 1 --show volume", input: input)
      == warned(tables, ["later parts cover all of part chip"])
  })
}

test "a core may exactly fill a later part's hollow" with scenarios {
  core = reference.box(3, 9)
  input = part("core", obj_text(core)) + part("case", obj_text(reference.box(0, 12) + core))
  on_machine(() => {
    expect run_command("- --parts --size 2 --refine 1 --show volume", input: input) == printed("""
      part A: core
      size  inside  surface  min volume  max volume
      2          8       56          64         512
      1         64      448          64         512

      part B: case
      size  inside  surface  min volume  max volume
      2          0      504           0        4032
      1        488     2192         488        2680

      all parts
      size  inside  surface  min volume  max volume
      2          8      504          64        4096
      1        552     2192         552        2744
      """)
  })
}

fn unpadded(output: Str) -> List<Text> { output.lines().map(line => line.words().list().join(" ")) }

test "a refined assembly ends as one that starts with the smaller cubes" (shapes: reference.Shapes)
    with scenarios {
  input = List.filled_by(shapes.size, at => part("{at}", obj_text(shapes[at].triangles()))).join("")
  on_machine(() => {
    refined = unpadded(run_command("- --parts --size 3 --refine 2", input: input).stdout)
    direct = unpadded(run_command("- --parts --size 0.75", input: input).stdout)
    expect direct.size > 0
    expect refined.filter(line => not line.starts_with("3 ") and not line.starts_with("1.5 "))
      == direct
  })
}

test "the first bad part is refused, by name" with scenarios {
  sides = reference.box(1, 9)
  lid = part("lid", obj_text(sides[..1]))
  tray = part("tray", obj_text(sides[1..]))
  peg = part("peg", obj_text(distant_tetrahedron()))
  view = each(View.all)
  command = "- --parts --size 2 --show {view.name}"
  on_machine(() => {
    expect run_command(command, input: "{diamond}\n{lid}{peg}{peg}{tray}") == refused(
      1,
      "part lid: the model isn't closed: there's a gap at (1, 1, 1), on the line through (1, 9, 9)",
    )
    expect run_command(command, input: peg + lid + peg) == refused(
      1,
      "part peg: the model has a piece whose faces are all listed twice, at (20, 1, 2)",
    )
  })
}

test "a bad part is reported after a bad line, and ahead of a size that's too fine" with scenarios {
  huge = part("huge", obj_text(reference.octahedron(1_000_000_000_000)))
  peg = part("a peg", obj_text(two_sided(distant_tetrahedron())))
  command = "- --parts --size 400000000000.5"
  on_machine(() => {
    expect run_command(command, input: "o empty\n") == refused(1, "the model has no triangles")
    expect run_command(command, input: "{peg}o next\nf 1 2")
      == refused(1, "line 35: a face needs three or four corners")
    expect run_command(command, input: huge + peg) == refused(
      1,
      "part a peg: the model has a piece whose faces are all listed twice, at (20, 1, 2)",
    )
    expect run_command(command, input: huge) == refused(2, "{scale.TooFine {}}")
  })
}
